// Notices an initial of two letters, such as the Yu. of "A. Yu. Kitaev", that was taken for a
// surname or for the start of a title. We can't read those, since Yu is a surname too.
import unicode
import ./breaks
import ./names { NameList }
import ./vocabulary { is_ordinary, long_initials, russian_endings, surnames_like_initials }
import ./words { Span, Word }
import ./work { Name }

// Returns true for "Th", "YuA" or "X-m", but not for "JA" or "McD".
fn has_long_initial(word: Word) -> Bool {
  if not word.begins_with_capital() or word.is_braced or word.is_in_capitals() { return false }
  chars = word.core.char_list()
  for at, c in chars {
    is_second = at > 0
      and unicode.is_lower(c)
      and (chars[at - 1] == '-' or long_initials.has("{chars[at - 1]}{c}"))
    if not (is_second or unicode.is_upper(c) or c is '.' | '-') { return false }
  }

  true
}

fn is_dotted(word: Word) -> Bool { word.has_stop() and has_long_initial(word) }

// The length leaves out given names such as Lev and Eva.
fn is_russian_surname(word: Word) -> Bool {
  word.core.size > 4 and russian_endings.any(ending => word.core.ends_with(ending))
}

// Returns true if the given names are like "Lee B.", which could be a whole name.
fn has_name_and_initial(name: Name) -> Bool {
  name.given is [first, .., last] and not first.ends_with(".") and last.ends_with(".")
}

// Returns true for "B. Lee" or "and B. Lee", but not for "E. coli" or "D.C.: Ash".
fn begins_with_author(words: [Word]) -> Bool {
  [initial, next, ..] = words[Int(names.is_conjunction(words[0]))..] else return false
  initial.is_dotted_initials() and initial.trail == "." and not is_ordinary(next)
}

// Returns true if the words could be the surname that an initial was cut off from, and the `size`
// of them that were taken for one field have more than that. `is_alone` says that the initial was
// taken for a whole name. Many a title begins as "Sleep, Dreams" does, so otherwise it takes a
// sign.
fn begins_with_surname(rest: [Word], size: Int, is_alone: Bool) -> Bool {
  start = rest[..size].find_where(word => not names.is_particle(word)) else return false
  [surname, next, ..] = rest[start..size] else return false
  after = rest[start + 1..]
  if not surname.begins_with_capital() or (surname.trail == "" and not names.follows_name(after)) {
    return false
  }

  is_alone
    or is_russian_surname(surname)
    or (surname.ends_with(",") and breaks.opens_quote(next))
    or (surname.trail is "" | "," and begins_with_author(after))
    or (names.follows_name(after) and not names.is_conjunction(next))
}

// Returns the word in `span` that the list has in a surname, if it could be an initial. The field
// that comes next may have the real surname, and ends before the word `next_end`.
pub fn in_surname(words: [Word], span: Span, list: NameList, next_end: Int) -> Int? {
  // Each word of a surname, and the last name that has it.
  var owners = Map<Text, Int>()
  for index, name in list.authors.names {
    for part in name.surname.words() { owners[part] = index }
  }

  for at in span.start..span.end {
    word = words[at]
    if not has_long_initial(word) { continue }
    name = list.authors.names[owners.get(word.core) else continue]
    is_alone = name.given.is_empty()
    if is_alone and name.surname != word.core { continue }  // It's an organization.
    if not surnames_like_initials.has(word.core) { return at }

    // The "Manin Yu, Lee B" of PubMed's list has the shape of one inverted name.
    is_after_surname = at > span.start
      and words[at - 1].trail == ""
      and (is_russian_surname(words[at - 1])
        or (name.surname.ends_with(" {word.core}") and has_name_and_initial(name)))
    is_before_surname = at + 1 == span.end
      and word.trail == "."
      and list.authors.names.last() == name
      and begins_with_surname(words[span.end..], next_end - span.end, is_alone)
    if is_after_surname or is_before_surname { return at }
  }

  none
}

// Returns the initial, if the words after a list of authors go on with it, as "Yu. & Lee, B." and
// "Manin, Yu. & Lee, B." do. `may_be_name` says that a whole name could begin there too.
pub fn in_title(rest: [Word], may_be_name: Bool) -> Int? {
  at = Int(rest.first()?.trail == ",")
  if not is_dotted(try rest.get(at)) { return none }
  if (at == 0 and (may_be_name or rest[0].ends_with(","))) or names.follows_name(rest[at + 1..]) {
    at
  } else {
    none
  }
}

// Returns the "Yu." of "Rest, Yu. A. Ivanov, Ed.", if it ends these words.
pub fn ending(words: [Word]) -> Int? {
  [.., before, last] = words else return none
  if before.ends_with(",") and is_dotted(last) { words.size - 1 } else { none }
}
