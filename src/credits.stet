// Finds the editors of the book that a chapter is in.
import ./breaks
import ./details { without_brackets }
import ./names { NameList }
import ./opening
import ./words { Span, Word, word_set }

const marks = word_set("ed eds editor editors")

// `span` has the names and their mark.
pub data Credit { list: NameList, span: Span }

// Returns true for "(Eds.)" or the "editor." of "Lee B, editor.", but not for "2nd ed.", "letters
// to the editor", "Authors, Editors, and Readers" or the initials ED.
fn is_mark(words: [Word], at: Int) -> Bool {
  word = without_brackets(words[at])
  if not word.is_in(marks) or not breaks.is_set_off(words, at) { return false }
  words[at].typed.starts_with("(")
    or word.is_lower_case()
    or (word.has_stop() and word.core is not "ED" | "EDS")
}

// Returns true if a title or a publisher has taken in somebody's credit.
pub fn has_credit(words: [Word]) -> Bool {
  for at, word in words {
    if is_mark(words, at) or word.typed is "ed." | "eds." | "ed.," | "eds.," { return true }
  }

  false
}

// Returns every way to read all of these words as names. Their mark isn't among them.
fn lists(words: [Word]) -> List<NameList> {
  if opening.name_word_count(words) < words.size { return [] }
  names.readings(words).filter(list => not list.authors.are_editors)
}

// Returns every way to read the editors of a book that begins at the word `start`.
pub fn find(words: [Word], start: Int) -> List<Credit> {
  for mark in start..words.size {
    if not is_mark(words, mark) { continue }
    return lists(words[start..mark])
      .map(list => Credit { list, span: Span { start, end: mark + 1 } })
  }

  []
}
