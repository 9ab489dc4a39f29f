// Finds the editors of the book that a chapter is in.
import ./breaks
import ./details { without_brackets }
import ./editor_marks
import ./names { NameList }
import ./opening
import ./places
import ./vocabulary { short_forms, trade_words }
import ./words { Span, Word, as_typed, between, split, stops, word_set }

const translator_marks = word_set("tr trans transl translator translators")
const translation_words = word_set("translated translation")
const short_marks = word_set("ed eds")

// `span` has the names and their mark. `is_leading` says that they come before the book's title.
pub data Credit { list: NameList, span: Span, is_leading: Bool = false }

fn is_edited_by(words: [Word], at: Int) -> Bool {
  words[at].typed is "edited" | "Edited" | "ed." | "Ed."
    and words.get(at + 1)?.typed == "by"
    and (breaks.is_set_off(words, at) or words[at - 1].typed is "In" | "in")
}

fn first_mark(words: [Word], start: Int) -> Int? {
  for at in start..words.size {
    if editor_marks.is_in_book(words, at) or is_edited_by(words, at) { return at }
  }

  none
}

pub fn has_editors(words: [Word]) -> Bool { first_mark(words, 0) is not none }

// Returns true if the first editors come after an "edited by".
pub fn has_edited_by(words: [Word]) -> Bool {
  first_mark(words, 0) is some(mark) and is_edited_by(words, mark)
}

// Returns true for "translated by", "(J. Orr, Trans.)" or "Orr J, translator.", but not for "The
// Task of the Translator" or "Trans fats".
fn is_translator_mark(words: [Word], at: Int) -> Bool {
  word = without_brackets(words[at])
  is_set_off = breaks.is_set_off(words, at) or names.is_conjunction(words[at - 1])
  if word.is_in(translator_marks) {
    is_bracketed = word.core != words[at].core
    return is_set_off
      and (word.has_stop() or is_bracketed or (word.is_lower_case() and word.trail != ""))
  }

  word.is_in(translation_words)
    and (is_set_off or word.core == "translated")
    and words.get(at + 1) is some(next)
    and (next.typed is "by" | "from" or names.is_conjunction(next))
}

pub fn translator(words: [Word]) -> Int? {
  for at in 0..words.size {
    if is_translator_mark(words, at) { return at }
  }

  none
}

// Returns true if a title or a publisher has taken in somebody's credit.
pub fn has_credit(words: [Word]) -> Bool {
  for at, word in words {
    if editor_marks.is_in_book(words, at) or is_edited_by(words, at) { return true }
    if word.typed is "ed." | "eds." | "ed.," | "eds.," { return true }

    // This is the "by Bo Lee" or the "compiled by Bo Lee" of a book's own author.
    is_byline = word.typed == "by"
      and words.get(at + 1)?.begins_with_capital() == true
      and (breaks.is_set_off(words, at)
        or (words[at - 1].is_lower_case() and breaks.is_set_off(words, at - 1)))
    if is_byline { return true }
  }

  translator(words) is not none
}

// Returns every way to read all of these words as names. Their mark isn't among them.
fn lists(words: [Word]) -> List<NameList> {
  if opening.name_word_count(words) < words.size { return [] }
  names.readings(words).filter(list => not list.authors.are_editors)
}

// Reads "In: Lee B, editor." or "In B. Lee (Ed.),".
fn leading(words: [Word], start: Int, mark: Int) -> List<Credit> {
  lists(words[start..mark])
    .map(list => Credit { list, span: between(start, mark + 1), is_leading: true })
}

// Returns true for the Lee of "Lee, Bo" or the Farrar of "{Acme}, Farrar, Straus and Giroux".
// Beside a comma, a word by itself is likelier to be a part of a name than a whole one.
fn has_stray_surname(words: [Word], span: Span, list: NameList) -> Bool {
  typed = words[span.start..span.end]
  if not names.are_surnames(typed, list) or typed.all(word => word.is_braced) { return false }
  comma = typed.find_where(word => word.ends_with(",")) else return false
  comma + 1 < typed.size or (list.spans.size == 1 and words.get(span.end)?.has_digit() == false)
}

// Returns true if punctuation before the word `at` could part two fields, as that of an initial,
// of "Univ." and of a place or a subtitle can't.
fn is_between_fields(words: [Word], at: Int) -> Bool {
  last = words[at - 1]
  is_shortened = last.trail == "." and (last.is_dotted_initials() or last.is_in(short_forms))
  breaks.is_set_off(words, at) and not is_shortened and not last.ends_with(":")
}

fn may_end_names(words: [Word], end: Int) -> Bool {
  // The "2nd" of an edition isn't a suffix, and the New York of "New York, NY:" isn't a person.
  goes_on = names.follows_name(words[end..]) and details.edition(words[end..]) is none
  is_before_state = words[end - 1].ends_with(",") and places.begins_with_state(words[end..])
  is_between_fields(words, end) and not goes_on and not is_before_state
}

// Reads the names from `first` on, which follow the "edited by" or the "ed." at `mark`. A comma may
// be all that's between them and a publisher.
fn after_mark(words: [Word], mark: Int, first: Int) -> List<Credit> {
  var ends = List<Int>()
  for end in first + 1..=first + opening.name_word_count(words[first..]) {
    if words[end - 1].ends_with(":") { break }
    if end == words.size or may_end_names(words, end) { ends.push(end) }
  }

  var found = List<Credit>()
  for end in ends.last_items(opening.ends_to_try) {
    typed = words[first..end]
    read = names.with_given_names_first(typed)
      .filter(list => not has_stray_surname(words, between(first, end), list))
      .map(list => Credit { list, span: between(mark, end) })
    if read.any(credit => names.is_complete(typed, credit.list)) { return read }

    // "Penguin Books" has the shape of one more editor.
    if found.is_empty() or not typed.any(word => word.is_in(trade_words)) { found.append(read) }
  }

  found
}

// Reads Nature's "(eds Lee, B. & Orr, C.)", whose bracket opens at the word `mark`.
fn in_brackets(words: [Word], mark: Int) -> List<Credit> {
  size = 1 + (words[mark..].find_where(word => word.core.ends_with(")")) else return [])
  inside = split(as_typed(words[mark + 1..mark + size]).trim_end_chars(stops).trim_suffix(")"))
  lists(inside).map(list => Credit { list, span: between(mark, mark + size) })
}

// An "ed." may have the names on either side of it: "In: Lee B, ed. Rest" or "in Rest, ed. Bo Lee".
fn beside_mark(words: [Word], start: Int, mark: Int, is_note: Bool) -> List<Credit> {
  before = leading(words, start, mark)
  may_introduce = words[mark].typed is "ed." | "eds." | "eds" | "Ed." | "Eds."
    and not words[start - 1].ends_with(":")
  if not may_introduce { return before }
  after = after_mark(words, mark, mark + 1)
  if after.is_empty() { return before }

  // Many a title has the shape of a name. In a note it takes initials to cast doubt on one.
  has_initials = before.any(credit => credit.list.authors.has_only_initials())
  is_dotted = words[start..mark].any(word => word.is_dotted_initials())
  if has_initials and is_dotted and not is_note { return before }
  if not has_initials and (is_note or mark == start + 1) { after } else { before + after }
}

// Returns the words at which the editors of "Rest, J. Peters and B. Lee, Eds." could begin. A title
// doesn't go on past a comma and an initial.
fn trailing_starts(words: [Word], start: Int, mark: Int) -> List<Int> {
  var starts = List<Int>()
  for at in start + 1..mark {
    if not is_between_fields(words, at) { continue }
    starts.push(at)
    if words[at].is_dotted_initials() { break }
  }

  starts.last_items(opening.ends_to_try)
}

// Returns every way to read IEEE's editors, who come between the book's title and their "Ed."
pub fn trailing(words: [Word], start: Int) -> List<Credit> {
  mark = first_mark(words, start) else return []
  if mark == start or not words[mark].is_in(short_marks) or not words[mark - 1].ends_with(",") {
    return []
  }

  is_plural = words[mark].core.ends_with("s")
  is_all_names = is_plural
    and opening.name_word_count(words[start..mark]) == mark - start
    and names.with_given_names_first(words[start..mark])
      .any(list => list.authors.has_only_initials())
  if is_all_names or words[start - 1].ends_with(":") { return [] }

  found = trailing_starts(words, start, mark).flat_map(at => {
    typed = words[at..mark]
    if opening.name_word_count(typed) < typed.size { return List<Credit>() }
    names.with_given_names_first(typed)
      .filter(list => not names.are_surnames(typed, list) or typed.all(word => word.is_braced))
      .map(list => Credit { list, span: between(at, mark + 1) })
  })

  // The mark shows that the Deep Rest of "Sleep, Deep Rest, J. Peters, Ed." isn't an editor.
  fitting = found.filter(credit => credit.list.authors.are_several() == is_plural)
  if fitting.is_empty() { found } else { fitting }
}

// Returns every other way to read the editors of a book that begins at the word `start`. `is_note`
// says that its publisher comes after these words, in brackets.
pub fn find(words: [Word], start: Int, is_note: Bool) -> List<Credit> {
  mark = first_mark(words, start) else return []
  if is_edited_by(words, mark) { return after_mark(words, mark, mark + 2) }
  is_open = words[mark].typed.starts_with("(") and not words[mark].core.ends_with(")")
  if is_open { in_brackets(words, mark) } else { beside_mark(words, start, mark, is_note) }
}

// Returns true for "edited and translated by" or "translated and edited by".
fn is_edited_and_more(words: [Word]) -> Bool {
  at = words.find_where(word => word.typed is "edited" | "Edited") else return false
  words[max(at - 1, 0)..].first_items(3).any(word => names.is_conjunction(word))
    and words[at..].any(word => word.typed == "by")
}

// Returns true if there are editors from the word `start` on, even if they can't be read. The mark
// in "enl. ed." or "Engl. Lang. Ed." needs names beside it.
pub fn names_editors(words: [Word], start: Int) -> Bool {
  mark = first_mark(words, start) else return is_edited_and_more(words[start..])
  may_end_phrase = words[mark].is_in(short_marks)
    and not is_edited_by(words, mark)
    and not words[mark - 1].ends_with(",")
    and words[mark - 1].initials() is none
  not may_end_phrase
    or not (leading(words, start, mark) + after_mark(words, mark, mark + 1)).is_empty()
}

// Returns true if "Lee, B. (ed.)" or "John A. Smith, editor" begins at the word `start`, but not
// for IEEE's "North America, J. Peters, Ed."
pub fn begins_with_initialed_editors(words: [Word], start: Int) -> Bool {
  mark = first_mark(words, start) else return false

  // Before a bracket, the names needn't be ones that we can read.
  ends_with_initial = words[mark].typed.starts_with("(") and words[mark - 1].is_dotted_initials()
  if ends_with_initial
      and words[start].begins_with_capital()
      and opening.name_word_count(words[start..mark]) == mark - start {
    return true
  }

  find(words, start, is_note: false).any(credit => {
    credit.is_leading
      and credit.list.authors.names.first_where(name => not name.given.is_empty()) is some(person)
      and person.given.last() == person.initials().last()
  })
}
