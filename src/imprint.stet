// Finds the bracket that ends a book in Chicago's notes or in Nature: "(Leeds: Ash, 1998)" or
// "(Ash Press, 1998)".
import ./opening
import ./tokens
import ./words { Span, Word, as_typed, split, stops }
import ./work { Year }

// `place` has the words before the colon, if there is one, and `rest` has the others up to the
// year.
pub data Imprint { span: Span, place: List<Word>?, rest: List<Word>, year: Year }

// Returns the word that opens the bracket which the last word closes.
fn bracket_start(words: [Word]) -> Int? {
  last = try words.last()
  if last.is_braced or not last.core.ends_with(")") { return none }
  var depth = 0
  for at, word in reverse words {
    depth += word.core.count(")") - word.core.count("(")
    if depth <= 0 {
      return if word.typed.starts_with("(") { at } else { none }
    }
  }

  none
}

// Returns none unless the words end with a bracket that has some text, a comma and a year.
pub fn find(words: [Word]) -> Imprint? {
  start = try bracket_start(words)
  inside = as_typed(words[start..]).trim_end_chars(stops).trim_prefix("(").trim_suffix(")")
  (before, some(last)) = inside.cut_last(',') else return none
  year = try opening.parse_year(last.trim())
  if start == 0 or tokens.items(words[start..]) is not none { return none }  // "(March 4, 1998)"

  // The comma is kept, since it shows that the stop of "Inc.," is a part of the name.
  span = Span { start, end: words.size }
  match before.cut(':') {
    (place, some(rest)) => Imprint { span, place: split(place), rest: split("{rest},"), year }
    (rest, none) => Imprint { span, place: none, rest: split("{rest},"), year }
  }
}
