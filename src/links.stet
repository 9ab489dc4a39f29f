// Finds the DOI, address or other identifiers that end an entry.
import ./opening
import ./tokens { months }
import ./words { Word, join, word_set }
import ./work { Year }

const identifier_names = word_set("doi pmid pmcid isbn issn epub")
const leads = word_set("available retrieved accessed")

// No link takes more words than this, even with the date on which it was read.
const max_link_words = 20

// An identifier has at least this many digits, in at most as many words.
const min_digits = 4

// Returns true for the "0 19 852663 6" after ISBN, but not for the "13 standard" of a title.
fn begins_with_identifier(words: [Word]) -> Bool {
  var digits = 0
  for word in words.first_items(min_digits) {
    digits += word.core.bytes.count(byte => byte.is_digit())
    if not word.trail.is_empty() { break }
  }

  digits >= min_digits
}

fn is_address(word: Word) -> Bool {
  text = word.core.lower_ascii().trim_prefix("<")
  ["http://", "https://", "doi:"].any(prefix => text.starts_with(prefix))
}

fn is_link(words: [Word], at: Int) -> Bool {
  is_address(words[at])
    or (words[at].is_in(identifier_names)
      and words.get(at + 1)?.has_digit() == true
      and (words[at].trail == ":" or begins_with_identifier(words[at + 1..])))
}

fn is_doi(word: Word) -> Bool { word.core.starts_with("10.") and word.core.has('/') }

// Returns true for "Retrieved 4 Jan. 2020, from", but not for "Available Light. Leeds: Ash."
fn is_lead(words: [Word]) -> Bool {
  if not words[0].is_in(leads) or words[0].is_lower_case() { return false }
  for at, word in words[..words.size - 1] {
    if word.trail == "." and not words[at + 1].has_digit() { return false }
  }

  true
}

// Returns true for "12(3)" or "1998;12:451", but not for "1914-1918", "3:16", "25(OH)D" or a DOI.
pub fn is_volume_and_pages(word: Word) -> Bool {
  word.begins_with_digit()
    and (word.core.has(';') or word.core.has('('))
    and (word.core.has(':') or not word.has_letter())
    and not is_doi(word)
}

// Returns where the link begins, or the entry's size if it has none.
pub fn start(words: [Word]) -> Int {
  after_numbers = 1 + (words.find_last_where(word => is_volume_and_pages(word)) else 0)
  earliest = max(words.size - max_link_words, after_numbers)
  for at in earliest..words.size {
    if not is_link(words, at) { continue }
    for lead in earliest..at {
      if words[lead - 1].ends_with(".") and is_lead(words[lead..at]) { return lead }
    }

    return at
  }

  words.size
}

// A link takes in whatever comes after it. Returns true if that may be another entry, since it has
// a capitalized word that no link needs.
pub fn may_hide_entry(words: [Word]) -> Bool {
  words[start(words)..].any(word => {
    name = word.core.trim_prefix("(").lower_ascii()
    is_keyword = identifier_names.has(name) or leads.has(name) or months.has(name)
    word.has_letter()
      and not (is_keyword or is_address(word) or word.has_digit() or word.is_lower_case())
  })
}

// Returns the year that Nature puts after an address, as in "https://doi.org/10.1000/x (2020)".
fn closing_year(link: [Word]) -> Year? {
  [.., address, _] = link else return none
  date = try opening.date_at(link, link.size - 1)
  if date.is_bracketed and (is_address(address) or is_doi(address)) { date.year } else { none }
}

// Both are none if the entry has no link. The year is the work's own.
pub data Link { text: Text?, year: Year? }

// Reads the words from the start of a link on. A year after it is only the work's if the numbers
// before it have none, and is otherwise a part of the link.
pub fn read(words: [Word], has_year: Bool) -> Link {
  year = if has_year { none } else { closing_year(words) }
  typed = words[..words.size - Int(year is not none)]
  Link { text: if typed.is_empty() { none } else { join(typed) }, year }
}
