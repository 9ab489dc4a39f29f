// Knows the shape of a place that has commas, such as "Cambridge, MA, USA". Each of its parts could
// also pass for a title or a source.
import ./breaks { max_town_words }
import ./vocabulary { is_proper_name, regions, short_forms, towns }
import ./words { Span, Word, join, parts }

const max_parts = 3  // A town, a state and a country.

// Returns true for "MA", "N.Y." or "UK".
pub fn is_state(word: Word) -> Bool { word.initials()?.size == 2 }

// Returns true for "Upper Saddle River", "St. Louis" or "MA".
fn is_name(words: [Word]) -> Bool {
  words.size <= max_town_words
    and is_proper_name(words)
    and words.all(word => word.has_letter() and not word.has_digit() and not word.is_braced)
    and words[..words.size - 1].all(word => word.trail.is_empty() or word.is_in(short_forms))
}

// Returns true for a town, and the one or two regions that follow it.
fn are_town_and_regions(names: [[Word]]) -> Bool {
  2 <= names.size <= max_parts and names.all(name => is_name(name))
}

// Returns the last place before a colon, if a stop comes before it and its state or country is in
// capitals: "Sleep. Cambridge, MA, USA: MIT Press".
pub fn before_colon(words: [Word]) -> Span? {
  end = 1 + try words.find_last_where(word => word.ends_with(":"))
  for start in max(end - max_parts * max_town_words, 1)..end {
    if not words[start - 1].has_stop() { continue }
    names = parts(words[start..end], ",")
    if are_town_and_regions(names)
        and names[1..].all(region => region.all(word => word.is_in_capitals())) {
      return Span { start, end }
    }
  }

  none
}

// Returns true if the place that follows a publisher couldn't as well be a title and a source, or
// hide the start of another entry. `may_follow_person` says that the publisher could be an author.
pub fn is_unmistakable(place: [Word], may_follow_person: Bool) -> Bool {
  names = parts(place, ",")
  if not are_town_and_regions(names) { return false }
  (town, later) = (names[0], names[1..])

  // A source may be in capitals too, as OUP is.
  has_state = later.any(region => region is [word] and (is_state(word) or word.core == "USA"))
  has_state
    or (not may_follow_person and later.size == 1 and town.all(word => word.initials() is none))
}

// Returns true for the "NY:" of "New York, NY: Knopf", or the "NY," of "New York, NY, USA: Knopf".
pub fn begins_with_state(words: [Word]) -> Bool {
  [first, ..] = words else return false
  is_state(first)
    and first.trail is ":" | ".:" | "," | ".,"
    and words.any(word => word.ends_with(":"))
}

fn key(name: Str) -> Text { name.lower_ascii().replace(" ", "-") }

// Returns true for "Leeds" or "London and New York".
pub fn is_known_town(words: [Word]) -> Bool {
  named = join(words).replace(" and ", "/").replace(" & ", "/")
  not words.any(word => word.is_braced) and named.split('/').all(name => towns.has(key(name)))
}

// Returns true for the "MA, USA:", "Mass.:" or "New Jersey:" that follows a town.
pub fn are_regions(words: [Word]) -> Bool {
  words.all(word => word.is_in_capitals() or word.has_stop())
    or regions.has(key(join(words).cut(',').0))
}
