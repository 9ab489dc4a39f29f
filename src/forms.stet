// Knows the usual forms that have enough punctuation to settle where the authors end. They're only
// asked about an entry that would otherwise be set aside, or have its town in its title.
import ./breaks
import ./byline
import ./links
import ./opening { Opening }
import ./places
import ./reading { Reading }
import ./tokens
import ./words { Word, as_typed, join, split }
import ./work { Authors }

// Returns true if the numbers end as "(1973): 1360-80" does.
fn has_year_before_colon(words: [Word], found: Reading) -> Bool {
  numbers = words[found.numbers_span.start..found.numbers_span.end]
  items = tokens.items(numbers) else return false
  [.., year, _] = items else return false
  found.work.pages is not none
    and year.is_bracketed
    and year.year() is not none
    and as_typed(numbers).replace(" :", ":").contains("):")
    and not as_typed(numbers).has(';')  // Vancouver's "1998;12(1998):451" has an issue there.
}

// Returns the first word that opens a quotation after a comma.
fn quotation_start(words: [Word]) -> Int? {
  for at in 1..words.size {
    if words[at - 1].ends_with(",") and breaks.opens_quote(words[at]) { return at }
  }

  none
}

// Returns the openings of a note whose title is quoted, and whose names are read as in a book's
// note. That's nothing unless they all end at the quotation.
pub fn before_quotation(words: [Word]) -> List<Opening> {
  title_start = quotation_start(words) else return []

  // The quotation mark shows that a title begins, so its words have no say in where the names end.
  head = words[..title_start] + split("Title")
  openings = byline.readings(head, Authors {}, has_place: true)
  if openings.all(start => start.end == title_start) { openings } else { [] }
}

// Returns the readings of Chicago's note of an article:
// `Mark S. Granovetter, "Ties," Brain 78 (1973): 1360-80`.
fn article_note(words: [Word]) -> List<Reading> {
  found = before_quotation(words).flat_map(start => reading.after(words, start))
  is_note = found.all(each => {
    breaks.unquoted(words[each.opening.end..each.title_end]) is not none
      and has_year_before_colon(words, each)
      // A second quoted title would be the next entry's.
      and quotation_start(words[each.title_end..each.numbers_span.start]) is none
  })

  if is_note { found } else { [] }
}

// The LI of "LI X" has the shape of initials too, but is read as a surname.
fn begins_with_initials(words: [Word], start: Opening) -> Bool {
  start.list.authors.names.first() is some(name)
    and words[0].initials() is some(initials)
    and name.given.first_items(initials.size) == initials
}

// Returns true for the "Ash J. Orr, Rest, Penguin" of a book that has run into the next entry.
fn has_author(publisher: [Word]) -> Bool {
  start = publisher.find_where(word => word.initials() is none) else return false
  initial = publisher[start..].find_where(word => word.is_dotted_initials()) else return false
  publisher[start + initial..publisher.size - 1].any(word => word.ends_with(","))
}

// Returns the readings of IEEE's book, in which no part of the place is the title:
// "I. Goodfellow, Deep Learning. Cambridge, MA, USA: MIT Press, 2016".
pub fn ieee_book(words: [Word]) -> List<Reading> {
  span = places.before_colon(words[..links.start(words)]) else return []
  place = join(words[span.start..span.end])
  (opening.readings(words) + opening.before_title(words[..span.start]))
    .filter(start => begins_with_initials(words, start))
    .flat_map(start => reading.after(words, start))
    .filter(each => each.work.title is not none and each.work.place?.trim_suffix(".") == place)
    .filter(each => not has_author(words[span.end..max(each.numbers_span.start, span.end)]))
}

// Returns true if `found` has the Boston of "Sleep. Boston, USA: Ash" in its title.
pub fn has_town_in_title(words: [Word], found: Reading) -> Bool {
  found.work.kind is :book
    and places.before_colon(words[..links.start(words)]) is some(place)
    and place.start < found.title_end
}

// Returns nothing unless the entry is in one of these forms.
pub fn readings(words: [Word]) -> List<Reading> { article_note(words) + ieee_book(words) }
