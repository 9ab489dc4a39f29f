// Knows the shape of a place that has commas, such as "Cambridge, MA, USA". Each of its parts could
// also pass for a title or a source.
import ./breaks { max_town_words }
import ./vocabulary { is_proper_name, regions, short_forms, towns }
import ./words { Span, Word, join }

const max_parts = 3  // A town, a state and a country.

// Returns true for "Upper Saddle River", "St. Louis" or "MA".
fn is_name(words: [Word]) -> Bool {
  words.size <= max_town_words
    and is_proper_name(words)
    and words.all(word => word.has_letter() and not word.has_digit() and not word.is_braced)
    and words[..words.size - 1].all(word => word.trail.is_empty() or word.is_in(short_forms))
}

// Returns the town, and the one or two regions that follow it. That's none for any other shape.
fn parts(place: [Word]) -> List<List<Word>>? {
  var found = List<List<Word>>(), start = 0
  for at, word in place {
    if not word.ends_with(",") and at + 1 < place.size { continue }
    if not is_name(place[start..at + 1]) { return none }
    found.push(copy place[start..at + 1])
    start = at + 1
  }

  if 2 <= found.size <= max_parts { found } else { none }
}

// Returns the last place before a colon, if a stop comes before it and its state or country is in
// capitals: "Sleep. Cambridge, MA, USA: MIT Press".
pub fn before_colon(words: [Word]) -> Span? {
  end = 1 + try words.find_last_where(word => word.ends_with(":"))
  for start in max(end - max_parts * max_town_words, 1)..end {
    if words[start - 1].has_stop()
        and parts(words[start..end]) is some(found)
        and found[1..].all(region => region.all(word => word.is_in_capitals())) {
      return Span { start, end }
    }
  }

  none
}

// Returns true if the place that follows a publisher couldn't as well be a title and a source, or
// hide the start of another entry. `may_follow_person` says that the publisher could be an author.
pub fn is_unmistakable(place: [Word], may_follow_person: Bool) -> Bool {
  found = parts(place) else return false
  (town, later) = (found[0], found[1..])

  // A source may be in capitals too, as OUP is.
  has_state =
    later.any(region => region is [word] and (word.initials()?.size == 2 or word.core == "USA"))
  has_state
    or (not may_follow_person and later.size == 1 and town.all(word => word.initials() is none))
}

// Returns true for the "NY:" of "New York, NY: Knopf", or the "NY," of "New York, NY, USA: Knopf".
pub fn begins_with_state(words: [Word]) -> Bool {
  [first, ..] = words else return false
  first.initials()?.size == 2
    and first.trail is ":" | ".:" | "," | ".,"
    and words.any(word => word.ends_with(":"))
}

fn key(name: Str) -> Text { name.lower_ascii().replace(" ", "-") }

// Returns true for "Leeds" or "London and New York".
pub fn is_known_town(words: [Word]) -> Bool {
  named = join(words).replace(" and ", "/").replace(" & ", "/")
  not words.any(word => word.is_braced) and named.split('/').all(name => towns.has(key(name)))
}

// Returns true for the "MA, USA:", "Mass.:" or "New Jersey:" that follows a town.
pub fn are_regions(words: [Word]) -> Bool {
  words.all(word => word.is_in_capitals() or word.has_stop())
    or regions.has(key(join(words).cut(',').0))
}
