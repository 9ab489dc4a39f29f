// Tells an editor's mark, such as "(Eds.)" or "editor". Which test to use depends on where the word
// is.
// - Straight after names, use `is_after_names`. They show what it is, so its spelling is enough.
// - Among the words of a chapter's book, use `is_in_book`. A title, an edition or a journal may
//   have the same word, and editors will be read around it, so it looks at the words beside it too.
// - In an entry that couldn't be read as a chapter, use `last_hint`. It only sets the entry aside,
//   so it asks less, and takes "edited" too.
import ./breaks
import ./details { without_brackets }
import ./words { Word, word_set }

const marks = word_set("ed eds editor editors")
const bracketed_marks = word_set("(ed) (eds) (ed.) (eds.) (editor) (editors)")

// "ED" and "EDS" are initials and "Ed" is a name, unless they're in brackets.
pub fn is_after_names(word: Word) -> Bool {
  if word.core.starts_with("(") { return word.is_in(bracketed_marks) }
  word.is_in(marks) and (word.is_lower_case() or word.core.size > 3 or word.core == "Eds")
}

// Returns true for the "Ed.," of "B. Lee, Ed., Sleep", which is only a mark after a whole name.
pub fn may_be_after_names(word: Word) -> Bool {
  word.trail == ".," and (word.is_in(marks) or word.is_in(bracketed_marks))
}

// Returns true for "(Eds.)" or the "editor." of "Lee B, editor.", but not for "rev. ed.", "letters
// to the editor", "Authors, Editors, and Readers" or the initials ED.
pub fn is_in_book(words: [Word], at: Int) -> Bool {
  if not words[at].core.trim_prefix("(").first_bytes(2).equals_no_case_ascii("ed") { return false }
  word = without_brackets(words[at])
  if not word.is_in(marks) or not breaks.is_set_off(words, at) { return false }
  if at > 0 and details.edition(words[at - 1..]) is not none { return false }

  // Nor is the "Ed." of "Angew. Chem. Int. Ed." a mark.
  if at > 0
      and breaks.is_abbreviation(words[at - 1])
      and words[at - 1].initials() is none
      and words[at].core == "Ed" {
    return false
  }

  words[at].typed.starts_with("(")
    or word.is_lower_case()
    or (word.has_stop() and word.core is not "ED" | "EDS")
}

// Returns the last word that is spelled as a mark or is "edited", if punctuation comes before it.
// That tells "Lee B, editor." from "2nd ed." and "letters to the editor".
pub fn last_hint(words: [Word]) -> Int? {
  at = try words.find_last_where(word => word.core is "edited" | "Edited" or is_after_names(word))
  is_set_off = at > 0 and (words[at].core.starts_with("(") or not words[at - 1].trail.is_empty())
  if is_set_off { at } else { none }
}
