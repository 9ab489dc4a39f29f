// Finds where a book was published, and tells that place from the title or the publisher beside it.
import ./breaks
import ./names
import ./vocabulary {
  divisions, is_ordinary, is_proper_name, is_publisher_word, journal_words, linking_words,
  max_source_words, max_town_words, names_publisher, regions, short_forms, towns,
}
import ./words { Span, Word, first_part, join, parts, word_set }

const max_parts = 3  // A town, a state and a country.
const separators = ascii_set(",;")

// These are in the names of towns, as in Newcastle upon Tyne. "In" and "of" are likelier a title's.
const town_prepositions = word_set("am im on sur upon")

// Where some words stand, which decides what else they could be.
pub type Position = beside_region | after_title | after_quotation

// What the words before a publisher are.
pub type Verdict = place | title | either

// Returns true for "MA", "N.Y." or "UK".
pub fn is_state(word: Word) -> Bool { word.initials()?.size == 2 }

fn key(name: Str) -> Text { name.lower_ascii().replace(" ", "-") }

// Returns true for "Leeds" or "London and New York".
pub fn is_known_town(words: [Word]) -> Bool {
  named = join(words).replace(" and ", "/").replace(" & ", "/")
  not words.any(word => word.is_braced) and named.split('/').all(name => towns.has(key(name)))
}

// Returns true for the "MA, USA:", "Mass.:" or "New Jersey:" that follows a town.
fn are_regions(words: [Word]) -> Bool {
  words.all(word => word.is_in_capitals() or word.has_stop())
    or regions.has(key(join(words).cut(',').0))
}

fn may_be_in_place(word: Word) -> Bool {
  not word.has_digit() and not word.is_in(divisions) and not word.is_in(journal_words)
}

// Returns true if the words could be a town that we don't know. Every town is short, and has no
// number or braces. The rest differs on purpose, since each position has to rule out another field.
pub fn has_town_shape(words: [Word], position: Position) -> Bool {
  if words.size > max_town_words or words.any(word => word.is_braced or word.has_digit()) {
    return false
  }

  match position {
    // A region is a sign of a place already, so any name will do, even "Isle of Man". But
    // punctuation inside it, other than that of "St. Louis", would be the end of another field.
    :beside_region => is_proper_name(words)
      and words.all(word => word.has_letter())
      and words[..words.size - 1].all(word => word.trail.is_empty() or word.is_in(short_forms))
    // The words could be the end of that title, which runs on as prose does. So "Army in Rome" and
    // "A History" aren't towns, but "The Bronx" could be.
    :after_title => {
      name = if words is [first, _] and first.typed == "The" { words[1..] } else { words }
      name.first()?.is_lower_case() == false
        and name.all(word => may_be_in_place(word) and not is_prose(word))
        and name[..name.size - 1].all(
          word => word.is_in(short_forms) or not (word.has_stop() or word.ends_sentence())
        )
    }
    // They could be the whole title of a chapter's book, which often begins with "The" or "A". So
    // "The Bronx" isn't a town, but "Army in Rome" could be.
    :after_quotation => is_proper_name(words) and words[0].typed is not "The" | "A"
  }
}

fn is_prose(word: Word) -> Bool {
  breaks.opens_quote(word)
    or ((is_ordinary(word) or word.is_in(linking_words)) and not word.is_in(town_prepositions))
}

// Returns where the publisher begins in "London: Penguin".
pub fn after_place(source: [Word]) -> Int? {
  start = 1 + try source.find_where(word => word.ends_with(":"))
  is_place = source[..start].all(word => may_be_in_place(word))

  // "Rats: A History" is a subtitle.
  is_publisher =
    source.get(start) is some(first) and first.typed is not "A" | "An" and is_proper_name(source)
  is_one_sentence = breaks.at_sentences(source).all(at => source[at - 1].is_dotted_initials())
  if is_place and is_publisher and is_one_sentence { start } else { none }
}

// Returns where the place begins in "Springer, New York". "In Rest, Springer, Berlin" is left
// whole, since its first word is what shows that the entry is a chapter.
pub fn after_publisher(source: [Word]) -> Int? {
  if source.is_empty() or source[0].core is "In" | "in" { return none }
  for start in reverse 1..source.size {
    if not (source[start - 1].ends_with(",") and is_publisher_word(source, start - 1)) { continue }
    is_place = not names_publisher(source[start..]) and not names.is_conjunction(source[start])
    return if is_place { start } else { none }
  }

  none
}

// Returns true for a town, and the one or two regions that follow it.
fn are_town_and_regions(pieces: [[Word]]) -> Bool {
  2 <= pieces.size <= max_parts and pieces.all(name => has_town_shape(name, :beside_region))
}

// Returns the last place before a colon, if a stop comes before it and its state or country is in
// capitals: "Sleep. Cambridge, MA, USA: MIT Press".
pub fn before_colon(words: [Word]) -> Span? {
  end = 1 + try words.find_last_where(word => word.ends_with(":"))
  for start in max(end - max_parts * max_town_words, 1)..end {
    if not words[start - 1].has_stop() { continue }
    pieces = parts(words[start..end], ",")
    if are_town_and_regions(pieces)
        and pieces[1..].all(region => region.all(word => word.is_in_capitals())) {
      return Span { start, end }
    }
  }

  none
}

// Returns true if the place that follows a publisher couldn't as well be a title and a source, or
// hide the start of another entry. `may_follow_person` says that the publisher could be an author.
pub fn is_unmistakable(place: [Word], may_follow_person: Bool) -> Bool {
  pieces = parts(place, ",")
  if not are_town_and_regions(pieces) { return false }
  (town, later) = (pieces[0], pieces[1..])

  // A source may be in capitals too, as OUP is.
  has_state = later.any(region => region is [word] and (is_state(word) or word.core == "USA"))
  has_state
    or (not may_follow_person and later.size == 1 and town.all(word => word.initials() is none))
}

// Returns true for the "NY:" of "New York, NY: Knopf", or the "NY," of "New York, NY, USA: Knopf".
pub fn begins_with_state(words: [Word]) -> Bool {
  [first, ..] = words else return false
  is_state(first)
    and first.trail is ":" | ".:" | "," | ".,"
    and words.any(word => word.ends_with(":"))
}

// Returns true for the "Long Beach, CA" that stands where a publisher would.
pub fn is_town_and_state(words: [Word]) -> Bool {
  [town, region, ..] = parts(words, ",")[..] else return false
  not is_publisher_word(town, town.size - 1) and region is [state] and is_state(state)
}

// Returns true if the `title` could be the "Cambridge," of "Cambridge, MA: MIT Press". This only
// casts doubt, so it asks less than `has_town_shape`, and allows a number or a state like "Mass."
pub fn may_be_town_before_state(title: [Word], next: Word) -> Bool {
  last = title.last() else return false
  (next.trail == ".:" or (next.trail == ":" and is_state(next)))
    and last.trail == ","
    and not last.is_braced
    and title.size <= max_town_words
    and is_proper_name(title)
}

// Unlike a list of names, a place is only joined by a plain "and" in lower case.
fn is_and(word: Word) -> Bool { word.typed is "and" | "&" }

// An "and" only joins two places if one is a known town or a state, as in "London and Armonk".
fn could_be_place(words: [Word]) -> Bool {
  at = words.find_where(word => is_and(word)) else return has_town_shape(words, :after_title)
  sides = [words[..at], words[at + 1..]]
  sides.all(side => has_town_shape(side, :after_title))
    and sides.any(side => is_known_town(side) or (side is [state] and is_state(state)))
}

// Returns true if the words up to the first colon could be a place, and begin with a known town.
fn begins_with_known_town(words: [Word]) -> Bool {
  pieces = parts(first_part(words, ":"), separators)
  first = pieces[0][..pieces[0].find_where(word => is_and(word)) else pieces[0].size]
  is_known_town(first) and pieces.all(name => could_be_place(name))
}

// Judges the words up to the first colon. The "Garden City," of "Garden City, New York:" is a
// place, and the "Kennedy and Europe," of "Kennedy and Europe, London:" is a title's.
pub fn judge_after_title(words: [Word]) -> Verdict {
  place = first_part(words, ":")
  if words.get(place.size)?.typed is some("A" | "An") { return :title }  // "Kennedy: A Life"
  pieces = parts(place, separators)
  could_be = pieces.all(name => could_be_place(name))
  if is_known_town(pieces[0]) {
    return if could_be { :place } else { :either }
  }

  if not could_be { return :title }
  has_state = pieces is [_, next, ..] and are_regions(next) and not is_known_town(next)
  if has_state { :place } else { :either }
}

// Judges the words before the colon of "Cambridge, MA: MIT Press" or "Poems, London: Penguin",
// which follow a quoted title.
pub fn judge_after_quotation(place: [Word]) -> Verdict {
  first = first_part(place, ",")
  if is_known_town(first) or are_regions(place[first.size..]) { return :place }
  if has_town_shape(first, :after_quotation) { :either } else { :title }
}

// Returns the first known town that comes after a comma, and begins a place and a publisher.
pub fn town_after_comma(words: [Word]) -> Int? {
  for at in max(words.size - max_source_words, 1)..words.size {
    if words[at - 1].ends_with(",")
        and begins_with_known_town(words[at..])
        and after_place(words[at..]) is not none {
      return at
    }
  }

  none
}

// Returns where the place could begin in a book that has a comma and a known town before its colon,
// as "John F. Kennedy and Europe, London: Penguin" does. That's nothing for any other words.
pub fn possible_starts(words: [Word]) -> List<Int> {
  known = town_after_comma(words) else return []
  if words[0].is_braced and words[0].trail is "." | "," { return [] }
  is_braced = breaks.is_braced_sentence(words[0])
  sentences = breaks.at_sentences(words)

  // With no stop in the words, a town may begin a book that has no title, or end a list in a title.
  if sentences.is_empty()
      and not is_braced
      and (judge_after_title(words) is not :title or town_after_comma(words[known..]) is not none) {
    return []
  }

  enclosed_end = if is_braced { 1 } else { breaks.after_quotation(words) else 0 }
  if enclosed_end > known { return [] }
  var starts = List<Int>()
  for at in max(words.size - max_source_words, max(enclosed_end, 1))..known {
    follows_comma = words[at - 1].ends_with(",") or words[at - 1].core.contains(",")
    if not (follows_comma or at == enclosed_end or sentences.has(at)) { continue }
    verdict = judge_after_title(words[at..])
    if verdict is :title { continue }

    starts.push(at)
    if verdict is :place or (at == enclosed_end and (follows_comma or is_braced)) { return starts }
  }

  starts + [known].list()
}
