// Reads the middle of a citation, which is its title and its source: a journal or a publisher.
import ./breaks { Break }
import ./imprint { Imprint }
import ./places
import ./vocabulary {
  firm_words, is_ordinary, is_proper_name, journal_words, max_source_words, names_publisher,
}
import ./volumes
import ./words { Word, as_typed, first_part, join, split, stops, word_set }
import ./work { Kind }

const edition_words = word_set("ed edn edition")

const edition_names =
  word_set("first second third fourth fifth sixth seventh eighth ninth tenth rev revised")

// The title ends before the word `title_end`, and the source begins at `source_start`. Any words
// between them are a book's edition and volume.
pub data Body {
  title_end: Int = 0,
  source_start: Int = 0,
  kind: Kind,
  title: Text? = none,
  source: Text? = none,
  place: Text? = none,
  edition: Text? = none,
  volume: Text? = none,
}

// What the rest of the entry says about its middle.
pub data Context {
  // There's a volume or an issue, as a journal has.
  has_volume: Bool = false,
  // There's no issue or page beside the volume, so it could be a book's.
  is_volume_alone: Bool = false,
  // A comma ended the authors, so one may end the title too.
  uses_commas: Bool = false,
  // The words are the book that a chapter is in, so their source is never a journal.
  is_chapter: Bool = false,
  // Braces hold the title, and not a name, so a journal's own stops may follow.
  is_title_braced: Bool = false,
}

// The last stop is kept if it belongs to an abbreviation, as in "U.S." or "J. Biol. Chem."
fn field_text(words: [Word]) -> Text {
  last = words[words.size - 1]
  is_abbreviated = last.trail == ".,"
    or (last.is_dotted_initials() and last.core.has('.'))
    or (breaks.is_abbreviation(last) and words[..words.size - 1].any(word => word.has_stop()))

  if is_abbreviated { "{join(words)}." } else { join(words) }
}

pub fn title_text(words: [Word]) -> Text {
  inner = breaks.unquoted(words) else return field_text(words)
  field_text(split(inner))
}

pub fn names_journal(source: [Word]) -> Bool {
  source.any(
    word => word.is_in(journal_words) or (breaks.is_abbreviation(word) and source.size > 1)
  )
}

// Counts the signs that these words are a book's source: a place in front, and a publisher's word.
pub fn signs_of_publisher(words: [Word]) -> Int {
  if not is_proper_name(words) { return 0 }
  Int(places.after_place(words) is not none) + Int(names_publisher(words))
}

// `may_have_stops` allows PubMed's "Nature reviews. Neuroscience".
fn could_be_source(source: [Word], may_have_stops: Bool = false) -> Bool {
  if source.size > max_source_words or not source.any(word => word.has_letter()) { return false }
  last = source[source.size - 1]

  // These would be numbers that we couldn't read, and not a part of the name.
  if source[1..].any(word => word.begins_with_digit()) or volumes.are_among(source) { return false }
  if source[0].trail == ","
      and source[0].has_digit()
      and not source[0].has_letter()
      and not source[0].is_braced {
    return false
  }

  if last.has_digit() and last.ends_with(",") and not last.is_braced { return false }

  if breaks.after_quotation(source) is some(end) and end < source.size { return false }  // A title.

  // "A review" is a subtitle. So is a sentence that ends as prose does, and has more after it.
  if source is [first, second, ..] and first.core is "A" | "An" and is_ordinary(second) {
    return false
  }

  may_have_stops
    or breaks.at_sentences(source)
      .all(at => not is_ordinary(source[at - 1]) and not source[at - 1].ends_sentence())
}

// Returns the kinds of work that a source could belong to. With no volume and no place, only its
// name tells a journal from a publisher.
fn kinds_of(source: [Word], is_title_quoted: Bool, context: Context) -> List<Kind> {
  if context.is_chapter { return [:book] }
  has_place = places.after_place(source) is not none
  if context.has_volume {
    if has_place and names_publisher(source) { return [:book] }
    could_be_book = context.is_volume_alone
      and (has_place or (names_publisher(source) and not names_journal(source)))
    return if could_be_book { [:article, :book] } else { [:article] }
  }

  if has_place { return [:book] }

  is_journal = names_journal(source)
  is_publisher =
    is_proper_name(source) and (names_publisher(source) or source[source.size - 1].ends_with(";"))
  if is_publisher and not is_journal { return [:book] }
  if not is_publisher and (is_journal or is_title_quoted) { return [:article] }
  [:article, :book]
}

// Returns the publisher and the place, which may be empty.
fn publisher_and_place(source: [Word]) -> ([Word], [Word]) {
  if places.after_place(source) is some(start) { return (source[start..], source[..start]) }
  start = places.after_publisher(source) else source.size
  (source[..start], source[start..])
}

fn with_source(title: [Word], source: [Word], kind: Kind) -> Body {
  (name, place) = if kind is :book { publisher_and_place(source) } else { (source, source[..0]) }
  Body {
    title_end: title.size,
    source_start: title.size,
    kind,
    title: if title.is_empty() { none } else { title_text(title) },
    source: if name.is_empty() { none } else { field_text(name) },
    place: if place.is_empty() { none } else { field_text(place) },
  }
}

// "Sleep, Memory and Time." is a title. To end one at a comma takes more than a name after it.
fn could_follow_comma(source: [Word], context: Context) -> Bool {
  is_proper_name(source)
    and not source[0].is_lower_case()
    and (context.uses_commas
      or source[source.size - 1].trail != "."
      or names_journal(source)
      or names_publisher(source))
}

fn read_at(words: [Word], found: Break, context: Context) -> List<Body> {
  title = words[..found.at]
  source = words[found.at..]
  is_journal = context.is_title_braced
    and not names_publisher(source)
    and (context.has_volume or breaks.begins_with_journal(source))
  if not could_be_source(source, may_have_stops: is_journal)
      or (found.is_weak and not could_follow_comma(source, context)) {
    return []
  }

  kinds_of(source, breaks.unquoted(title) is not none, context)
    .map(kind => with_source(title, source, kind))
}

// Reads words that have no break, so that either the title or the source is missing.
fn read_whole(words: [Word], context: Context) -> List<Body> {
  kind: Kind = if context.has_volume { :article } else { :book }
  as_title = with_source(words, [], kind)
  if breaks.opens_quote(words[0])
      or words[0].is_braced
      or not is_proper_name(words)
      or not could_be_source(words) {
    return [as_title]
  }

  as_source = with_source([], words, kind)
  match kind {
    :article => if names_journal(words) { [as_source] } else { [as_source, as_title] }
    :book | :chapter => if places.after_place(words) is not none and names_publisher(words) {
      [as_source]
    } else {
      [as_title]
    }
  }
}

// Returns the "2nd" of "2nd ed." or "(2nd edn)".
pub fn edition_of(first: Word, second: Word) -> Text? {
  is_bracketed = first.core.starts_with("(")
  if is_bracketed != second.core.ends_with(")") { return none }
  number = first.core.trim_prefix("(")
  is_number = (number.size <= 4 and number.get(0)?.is_digit() == true)
    or edition_names.has(number.lower_ascii())
  is_edition = edition_words.has(second.core.trim_suffix(")").trim_suffix(".").lower_ascii())
  if is_number and is_edition { number } else { none }
}

// Returns the edition that begins at the word `at`, if it's set off from the title before it.
fn edition_at(words: [Word], at: Int) -> Text? {
  if at < 1 or not breaks.is_set_off(words, at) { return none }
  edition_of(words[at], words[at + 1])
}

// An edition shows that the work is a book, and where its title ends. Before a volume it takes a
// source that could be a publisher, since a journal's review of a book may name its edition too.
fn read_around_edition(words: [Word], context: Context) -> Body? {
  for at in reverse 1..max(words.size - 1, 1) {
    edition = edition_at(words, at) else continue
    source = words[at + 2..]
    is_source = if source.is_empty() {
      not context.has_volume
    } else {
      could_be_source(source)
        and is_proper_name(source)
        and (not context.has_volume
          or kinds_of(source, false, context).has(:book)
          or (context.is_volume_alone and shows_publisher(source)))
    }

    if is_source {
      return Body { ..with_source(words[..at], source, :book), source_start: at + 2, edition }
    }
  }

  none
}

// Returns true if the words after a volume could begin with its own title, as "Loss. Leeds: Ash",
// "Loss, Leeds: Ash" and "Loss, Ash Press" could.
fn may_begin_with_title(source: [Word]) -> Bool {
  sentences = breaks.at_sentences(source)
  if places.after_place(source) is some(start) {
    verdict = places.judge_after_title(source)
    return sentences.any(at => at < start)
      or verdict is :title
      or (verdict is :either and places.town_after_comma(source) is not none)
  }

  first_size = first_part(source, ",").size
  sentences.any(at => not source[at - 1].is_dotted_initials())
    or (not names_publisher(source[..first_size])
      and names_publisher(source[first_size..].filter(word => not word.is_in(firm_words))))
}

// Returns true for `"Sleep." Brain,`, which has a quoted title and more.
fn may_end_with_journal(words: [Word]) -> Bool {
  breaks.after_quotation(words) is some(end)
    and end < words.size
    and words[words.size - 1].ends_with(",")
}

// Reads "Sleep. 2nd ed., vol. 2, Oxford UP", whose volume has a comma and a publisher after it.
fn read_around_volume(words: [Word], context: Context) -> List<Body> {
  if context.has_volume or context.is_chapter { return [] }
  for at in reverse max(words.size - max_source_words, 0)..words.size {
    volume = volumes.read(words[at..]) else continue
    edition = edition_at(words, at - 2)
    title = words[..if edition is none { at } else { at - 2 }]
    source = words[at + volume.size..]

    // With no stop in it or before it, the "Volume 2" of "Sleep, Volume 2, Penguin" is the title's.
    is_apart = words[at].has_stop()
      or (words.get(at - 1) is some(last) and (last.trail == "." or last.ends_sentence()))
    is_book = (is_apart or edition is not none)
      and words[at + volume.size - 1].trail == ","
      and could_be_source(source)
      and is_proper_name(source)
      and not may_begin_with_title(source)
      and not may_end_with_journal(title)
    if not is_book { return [] }

    // A name with no sign of a publisher could be the "Supplement" of "Sleep. Brain, vol. 2,".
    is_plain = context.is_volume_alone
      and breaks.at_sentences(title).is_empty()
      and not names_journal(source)
    kinds: List<Kind> = if edition is not none or is_plain or shows_publisher(source) {
      [:book]
    } else {
      [:article, :book]
    }

    return kinds.map(kind => Body {
      ..with_source(title, source, kind),
      source_start: at + volume.size,
      edition,
      volume: volume.number,
    })
  }

  []
}

// Returns the edition that comes just before a bracket, as in "Sleep 2nd edn (Ash Press, 1998)".
pub fn closing_edition(words: [Word]) -> Text? {
  [.., before, first, second] = words else return none
  is_set_off = not before.trail.is_empty() or first.core.starts_with("(")
  if is_set_off or first.begins_with_digit() { edition_of(first, second) } else { none }
}

// Returns none if the bracket doesn't show which of its words are the publisher.
pub fn in_brackets(imprint: Imprint) -> Body? {
  rest = imprint.rest
  if not could_be_source(rest) { return none }
  place = imprint.place else {
    return if names_publisher(rest) { with_source([], rest, :book) } else { none }
  }

  if volumes.are_among(place) { return none }
  if not place.any(word => word.has_letter()) or place.any(word => word.has_digit()) { return none }
  Body { kind: :book, source: field_text(rest), place: field_text(place) }
}

// Returns true if a place, a publisher's word or Vancouver's semicolon shows that these words are a
// publisher.
pub fn shows_publisher(source: [Word]) -> Bool { kinds_of(source, false, Context {}) == [:book] }

// Reads words that come where a chapter's publisher does. Returns none if they're something else,
// such as just a place, or have a place that can't be told from the name.
pub fn as_publisher(source: [Word]) -> Body? {
  if source.is_empty() { return none }
  if as_typed(source).trim_end_chars(stops).strip_prefix("(")?.strip_suffix(")") is some(inside) {
    return if inside.has('(') { none } else { as_publisher(split(inside)) }  // It has no year.
  }

  name = source[(places.after_place(source) else 0)..]
  is_publisher = could_be_source(source)
    and not name.any(word => word.ends_with(":"))
    and not places.is_town_and_state(name)
  if is_publisher { with_source([], source, :book) } else { none }
}

// Keeps the bodies that a place speaks for. "Leeds:" shows where a source begins, but the place in
// "Springer, Cambridge, MA" only shows that none begins at its commas.
fn settled_by_place(words: [Word], bodies: [Body]) -> List<Body> {
  placed = bodies.filter(body => body.place is not none)
  leading = placed.filter(body => places.after_place(words[body.source_start..]) is not none)
  if not leading.is_empty() {
    return bodies.filter(body => leading.any(other => other.source_start == body.source_start))
  }

  place_start = placed
      .filter_map(
        body => body.source_start + try places.after_publisher(words[body.source_start..])
      )
      .min()
    else words.size
  bodies.filter(
    body => body.source_start < place_start or not words[body.source_start - 1].ends_with(",")
  )
}

// Returns every plausible way to divide the words into a title and a source.
pub fn readings(words: [Word], context: Context) -> List<Body> {
  if words.is_empty() {
    return [with_source([], [], if context.has_volume { :article } else { :book })]
  }

  if read_around_edition(words, context) is some(body) { return [body] }
  around_volume = read_around_volume(words, context)
  if not around_volume.is_empty() { return around_volume }

  at_town = places.possible_starts(words)
    .flat_map(at => read_at(words, Break { at, is_weak: false }, context))
  if at_town.any(body => body.kind is :book) { return at_town }

  found = breaks.find(words, context.uses_commas, context.has_volume)
  bodies = found.flat_map(each => read_at(words, each, context))
  if bodies.is_empty() and found.all(each => each.is_weak) {
    read_whole(words, context)
  } else {
    settled_by_place(words, bodies)
  }
}
