// Tells a place from the end of a title, where a comma and a known town come before a colon. The
// "Garden City," of "Garden City, New York:" is a place, and "Kennedy and Europe," is a title's.
import ./breaks { max_town_words }
import ./places
import ./vocabulary { divisions, is_ordinary, journal_words, linking_words, short_forms }
import ./words { Word, first_part, parts, word_set }

// These are in the names of towns, as in Newcastle upon Tyne. "In" and "of" are likelier a title's.
const town_links = word_set("am im on sur upon")

const separators = ascii_set(",;")

pub type Verdict = place | title | either

pub fn may_be_in_place(word: Word) -> Bool {
  not word.has_digit() and not word.is_in(divisions) and not word.is_in(journal_words)
}

// Returns true for "Armonk", "St. Louis" or "The Bronx", but not for "A History" or "Army in Rome".
fn has_town_shape(words: [Word]) -> Bool {
  name = if words is [first, _] and first.typed == "The" { words[1..] } else { words }
  1 <= name.size <= max_town_words
    and not name[0].is_lower_case()
    and name.all(word => {
      is_prose = (is_ordinary(word) or word.is_in(linking_words)) and not word.is_in(town_links)
      may_be_in_place(word) and not is_prose and not word.is_braced and not breaks.opens_quote(word)
    })
    and name[..name.size - 1].all(
      word => word.is_in(short_forms) or not (word.has_stop() or word.ends_sentence())
    )
}

fn is_and(word: Word) -> Bool { word.typed is "and" | "&" }

// An "and" only joins two places if one is a known town or a state, as in "London and Armonk".
fn could_be_place(words: [Word]) -> Bool {
  at = words.find_where(word => is_and(word)) else return has_town_shape(words)
  sides = [words[..at], words[at + 1..]]
  sides.all(side => has_town_shape(side))
    and sides.any(
      side => places.is_known_town(side) or (side is [state] and places.is_state(state))
    )
}

// Returns true if the words up to the first colon could be a place, and begin with a known town.
pub fn begins_with_known(words: [Word]) -> Bool {
  names = parts(first_part(words, ":"), separators)
  first = names[0][..names[0].find_where(word => is_and(word)) else names[0].size]
  places.is_known_town(first) and names.all(name => could_be_place(name))
}

// Judges the words up to the first colon.
pub fn judge(words: [Word]) -> Verdict {
  place = first_part(words, ":")
  if words.get(place.size)?.typed is some("A" | "An") { return :title }  // "Kennedy: A Life"
  names = parts(place, separators)
  could_be = names.all(name => could_be_place(name))
  if places.is_known_town(names[0]) {
    return if could_be { :place } else { :either }
  }

  if not could_be { return :title }
  has_state = names is [_, next, ..] and places.are_regions(next) and not places.is_known_town(next)
  if has_state { :place } else { :either }
}
