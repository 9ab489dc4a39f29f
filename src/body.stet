// Reads the middle of a citation, which is its title and its source: a journal or a publisher.
import ./breaks { Break }
import ./details { Run }
import ./imprint { Imprint }
import ./numbers { Numbering }
import ./places
import ./vocabulary {
  firm_words, is_ordinary, is_proper_name, journal_words, max_source_words, names_publisher,
}
import ./volumes
import ./words { Word, as_typed, first_part, join, split, stops }
import ./work { Kind }

// The title ends before the word `title_end`, and the source begins at `source_start`. Any words
// between them are a book's edition and volume.
pub data Body {
  title_end: Int = 0,
  source_start: Int = 0,
  kind: Kind,
  title: Text? = none,
  source: Text? = none,
  place: Text? = none,
  edition: Text? = none,
  volume: Text? = none,
}

// What the rest of the entry says about its middle.
pub data Context {
  numbering: Numbering = :nothing,
  // A comma ended the authors, so one may end the title too.
  uses_commas: Bool = false,
  // The words are the book that a chapter is in, so their source is never a journal.
  is_chapter: Bool = false,
  // Braces hold the title, and not a name, so a journal's own stops may follow.
  is_title_braced: Bool = false,
}

// The last stop is kept if it belongs to an abbreviation, as in "U.S." or "J. Biol. Chem."
fn field_text(words: [Word]) -> Text {
  last = words[words.size - 1]
  is_abbreviated = last.trail == ".,"
    or (last.is_dotted_initials() and last.core.has('.'))
    or (breaks.is_abbreviation(last) and words[..words.size - 1].any(word => word.has_stop()))

  if is_abbreviated { "{join(words)}." } else { join(words) }
}

pub fn title_text(words: [Word]) -> Text {
  inner = breaks.unquoted(words) else return field_text(words)
  field_text(split(inner))
}

pub fn names_journal(source: [Word]) -> Bool {
  source.any(
    word => word.is_in(journal_words) or (breaks.is_abbreviation(word) and source.size > 1)
  )
}

// Counts the signs that these words are a book's source: a place in front, and a publisher's word.
pub fn signs_of_publisher(words: [Word]) -> Int {
  if not is_proper_name(words) { return 0 }
  Int(places.after_place(words) is not none) + Int(names_publisher(words))
}

// `may_have_stops` allows PubMed's "Nature reviews. Neuroscience".
fn could_be_source(source: [Word], may_have_stops: Bool = false) -> Bool {
  if source.size > max_source_words or not source.any(word => word.has_letter()) { return false }
  last = source[source.size - 1]

  // These would be numbers that we couldn't read, and not a part of the name.
  if source[1..].any(word => word.begins_with_digit()) or volumes.are_among(source) { return false }
  if source[0].trail == ","
      and source[0].has_digit()
      and not source[0].has_letter()
      and not source[0].is_braced {
    return false
  }

  if last.has_digit() and last.ends_with(",") and not last.is_braced { return false }

  if breaks.after_quotation(source) is some(end) and end < source.size { return false }  // A title.

  // "A review" is a subtitle. So is a sentence that ends as prose does, and has more after it.
  if source is [first, second, ..] and first.core is "A" | "An" and is_ordinary(second) {
    return false
  }

  may_have_stops
    or breaks.at_sentences(source)
      .all(at => not is_ordinary(source[at - 1]) and not source[at - 1].ends_sentence())
}

// Returns the kinds of work that a source could belong to. With no volume and no place, only its
// name tells a journal from a publisher.
fn kinds_of(source: [Word], is_title_quoted: Bool, context: Context) -> List<Kind> {
  if context.is_chapter { return [:book] }
  has_place = places.after_place(source) is not none
  if context.numbering.has_volume {
    if has_place and names_publisher(source) { return [:book] }
    could_be_book = context.numbering is :volume_alone
      and (has_place or (names_publisher(source) and not names_journal(source)))
    return if could_be_book { [:article, :book] } else { [:article] }
  }

  if has_place { return [:book] }

  is_journal = names_journal(source)
  is_publisher =
    is_proper_name(source) and (names_publisher(source) or source[source.size - 1].ends_with(";"))
  if is_publisher and not is_journal { return [:book] }
  if not is_publisher and (is_journal or is_title_quoted) { return [:article] }
  [:article, :book]
}

// Returns the publisher and the place, which may be empty.
fn publisher_and_place(source: [Word]) -> ([Word], [Word]) {
  if places.after_place(source) is some(start) { return (source[start..], source[..start]) }
  start = places.after_publisher(source) else source.size
  (source[..start], source[start..])
}

fn with_source(title: [Word], source: [Word], kind: Kind) -> Body {
  (name, place) = if kind is :book { publisher_and_place(source) } else { (source, source[..0]) }
  Body {
    title_end: title.size,
    source_start: title.size,
    kind,
    title: if title.is_empty() { none } else { title_text(title) },
    source: if name.is_empty() { none } else { field_text(name) },
    place: if place.is_empty() { none } else { field_text(place) },
  }
}

// "Sleep, Memory and Time." is a title. To end one at a comma takes more than a name after it.
fn could_follow_comma(source: [Word], context: Context) -> Bool {
  is_proper_name(source)
    and not source[0].is_lower_case()
    and (context.uses_commas
      or source[source.size - 1].trail != "."
      or names_journal(source)
      or names_publisher(source))
}

fn read_at(words: [Word], found: Break, context: Context) -> List<Body> {
  title = words[..found.at]
  source = words[found.at..]
  is_journal = context.is_title_braced
    and not names_publisher(source)
    and (context.numbering.has_volume or breaks.begins_with_journal(source))
  if not could_be_source(source, may_have_stops: is_journal)
      or (found.is_weak and not could_follow_comma(source, context)) {
    return []
  }

  kinds_of(source, breaks.unquoted(title) is not none, context)
    .map(kind => with_source(title, source, kind))
}

// Reads words that have no break, so that either the title or the source is missing.
fn read_whole(words: [Word], context: Context) -> List<Body> {
  kind: Kind = if context.numbering.has_volume { :article } else { :book }
  as_title = with_source(words, [], kind)
  if breaks.opens_quote(words[0])
      or words[0].is_braced
      or not is_proper_name(words)
      or not could_be_source(words) {
    return [as_title]
  }

  as_source = with_source([], words, kind)
  match kind {
    :article => if names_journal(words) { [as_source] } else { [as_source, as_title] }
    :book | :chapter => if places.after_place(words) is not none and names_publisher(words) {
      [as_source]
    } else {
      [as_title]
    }
  }
}

// Before a volume it takes a source that could be a publisher, since a journal's review of a book
// may name its edition too.
fn may_follow_edition(source: [Word], context: Context) -> Bool {
  if source.is_empty() { return not context.numbering.has_volume }
  could_be_source(source)
    and is_proper_name(source)
    and (not context.numbering.has_volume
      or kinds_of(source, false, context).has(:book)
      or (context.numbering is :volume_alone and shows_publisher(source)))
}

// Returns true if the words after a volume could begin with its own title, as "Loss. Leeds: Ash",
// "Loss, Leeds: Ash" and "Loss, Ash Press" could.
fn may_begin_with_title(source: [Word]) -> Bool {
  sentences = breaks.at_sentences(source)
  if places.after_place(source) is some(start) {
    verdict = places.judge_after_title(source)
    return sentences.any(at => at < start)
      or verdict is :title
      or (verdict is :either and places.town_after_comma(source) is not none)
  }

  first_size = first_part(source, ",").size
  sentences.any(at => not source[at - 1].is_dotted_initials())
    or (not names_publisher(source[..first_size])
      and names_publisher(source[first_size..].filter(word => not word.is_in(firm_words))))
}

// Returns true for `"Sleep." Brain,`, which has a quoted title and more.
fn may_end_with_journal(words: [Word]) -> Bool {
  breaks.after_quotation(words) is some(end)
    and end < words.size
    and words[words.size - 1].ends_with(",")
}

// Returns the kinds of work that could have this run, which has a volume, before their source.
fn kinds_around_volume(words: [Word], run: Run, context: Context) -> List<Kind> {
  (title, source) = (words[..run.span.start], words[run.span.end..])
  is_between_fields = could_be_source(source)
    and is_proper_name(source)
    and not may_begin_with_title(source)
    and not may_end_with_journal(title)
  if not is_between_fields { return [] }

  // A name with no sign of a publisher could be the "Supplement" of "Sleep. Brain, vol. 2,".
  is_plain = context.numbering is :nothing
    and breaks.at_sentences(title).is_empty()
    and not names_journal(source)
  is_book = run.details.edition is not none or is_plain or shows_publisher(source)
  if is_book { [:book] } else { [:article, :book] }
}

// Returns the reading that has this run between its title and its source.
fn around(words: [Word], run: Run, kind: Kind) -> Body {
  Body {
    ..with_source(words[..run.span.start], words[run.span.end..], kind),
    source_start: run.span.end,
    edition: run.details.edition,
    volume: run.details.volume,
  }
}

// An edition or a volume before the source shows where the title ends. Returns nothing if there's
// neither.
fn read_around_details(words: [Word], context: Context) -> List<Body> {
  for at in reverse 1..max(words.size - 1, 1) {
    run = details.edition_after_title(words, at) else continue
    if may_follow_edition(words[run.span.end..], context) { return [around(words, run, :book)] }
  }

  // A work has only one volume, and that of a chapter's book has been read with its other details.
  if context.numbering.has_volume or context.is_chapter { return [] }
  run = details.volume_after_title(words) else return []
  kinds_around_volume(words, run, context).map(kind => around(words, run, kind))
}

// Returns none if the bracket doesn't show which of its words are the publisher.
pub fn in_brackets(imprint: Imprint) -> Body? {
  rest = imprint.rest
  if not could_be_source(rest) { return none }
  place = imprint.place else {
    return if names_publisher(rest) { with_source([], rest, :book) } else { none }
  }

  if volumes.are_among(place) { return none }
  if not place.any(word => word.has_letter()) or place.any(word => word.has_digit()) { return none }
  Body { kind: :book, source: field_text(rest), place: field_text(place) }
}

// Returns true if a place, a publisher's word or Vancouver's semicolon shows that these words are a
// publisher.
pub fn shows_publisher(source: [Word]) -> Bool { kinds_of(source, false, Context {}) == [:book] }

// Reads words that come where a chapter's publisher does. Returns none if they're something else,
// such as just a place, or have a place that can't be told from the name.
pub fn as_publisher(source: [Word]) -> Body? {
  if source.is_empty() { return none }
  if as_typed(source).trim_end_chars(stops).strip_prefix("(")?.strip_suffix(")") is some(inside) {
    return if inside.has('(') { none } else { as_publisher(split(inside)) }  // It has no year.
  }

  name = source[(places.after_place(source) else 0)..]
  is_publisher = could_be_source(source)
    and not name.any(word => word.ends_with(":"))
    and not places.is_town_and_state(name)
  if is_publisher { with_source([], source, :book) } else { none }
}

// Keeps the bodies that a place speaks for. "Leeds:" shows where a source begins, but the place in
// "Springer, Cambridge, MA" only shows that none begins at its commas.
fn settled_by_place(words: [Word], bodies: [Body]) -> List<Body> {
  placed = bodies.filter(body => body.place is not none)
  leading = placed.filter(body => places.after_place(words[body.source_start..]) is not none)
  if not leading.is_empty() {
    return bodies.filter(body => leading.any(other => other.source_start == body.source_start))
  }

  place_start = placed
      .filter_map(
        body => body.source_start + try places.after_publisher(words[body.source_start..])
      )
      .min()
    else words.size
  bodies.filter(
    body => body.source_start < place_start or not words[body.source_start - 1].ends_with(",")
  )
}

// Returns every plausible way to divide the words into a title and a source.
pub fn readings(words: [Word], context: Context) -> List<Body> {
  if words.is_empty() {
    return [with_source([], [], if context.numbering.has_volume { :article } else { :book })]
  }

  around_details = read_around_details(words, context)
  if not around_details.is_empty() { return around_details }

  at_town = places.possible_starts(words)
    .flat_map(at => read_at(words, Break { at, is_weak: false }, context))
  if at_town.any(body => body.kind is :book) { return at_town }

  found = breaks.find(words, context.uses_commas, context.numbering.has_volume)
  bodies = found.flat_map(each => read_at(words, each, context))
  if bodies.is_empty() and found.all(each => each.is_weak) {
    read_whole(words, context)
  } else {
    settled_by_place(words, bodies)
  }
}
