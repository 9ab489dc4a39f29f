// Finds a book's volume among words, as in "Sleep. Vol. 2, Oxford UP".
import ./words { Word, word_set }

const short_labels = word_set("vol vols")
const number_words = word_set("one two three four five six seven eight nine ten eleven twelve")

// It was typed in `size` words.
pub data Volume { number: Text, size: Int }

fn is_number(text: Str) -> Bool {
  first = text.get(0) else return false
  is_roman = ["IVXLC-–", "ivxlc-–"].any(digits => text.char_list().all(c => digits.contains("{c}")))
  first.is_digit() or (first.is_letter() and is_roman) or number_words.has(text.lower_ascii())
}

// Reads the "vol. 2", "Vol.II" or "Volume Two" that begins the words.
pub fn read(words: [Word]) -> Volume? {
  first = words[0]
  text = first.core.trim_prefix("(")
  if first.is_braced or not text.first_bytes(3).equals_no_case_ascii("vol") { return none }
  (typed, joined) = text.cut('.')
  label = typed.lower_ascii()
  is_label = (short_labels.has(label) and first.trail is "" | ".")
    or (label == "volume" and first.trail == "")
  if joined is some(number) {
    return if short_labels.has(label) and is_number(number) {
      Volume { number, size: 1 }
    } else {
      none
    }
  }

  next = try words.get(1)
  if is_label and not next.is_braced and is_number(next.core) {
    Volume { number: next.core, size: 2 }
  } else {
    none
  }
}

pub fn are_among(words: [Word]) -> Bool {
  for at in 0..words.size {
    if read(words[at..]) is not none { return true }
  }

  false
}
