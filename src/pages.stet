// Expands page spans that were typed short, such as 451-9.
import unicode

// No page number has more digits than this, and an Int can hold any that has as many.
const max_digits = 18

type Page = Int where 0 <= it < 1_000_000_000_000_000_000
type Scale = Int where 1 <= it <= 1_000_000_000_000_000_000

// A single page has no `last`.
pub data Pages { first: Text, last: Text? = none }

pub fn Pages.joined_by(self, dash: Str) -> Text {
  if @last is some(last) { "{@first}{dash}{last}" } else { @first }
}

// Returns the page that a shortened span ends on. `scale` is 10 if one digit of it was typed, 100
// if two were, and so on. Nothing is carried, since 498-02 is as likely to be a slip as to
// mean 502.
fn last_page(first: Page, ending: Page, scale: Scale) -> Int? {
  require ending < scale
  claim (result is none) == (ending <= first % scale)
  claim if result is some(last) { last % scale == ending and last / scale == first / scale }

  // The span runs forwards, and no nearer page has that ending.
  claim if result is some(last) { first < last < first + scale }

  last = first - first % scale + ending
  if last > first { last } else { none }
}

fn has_digit(text: Str) -> Bool { text.bytes.any(byte => byte.is_digit()) }

// Splits "S45" or "45S" into its digits and the letters on each side of them.
fn split_page(page: Str) -> (Str, Str, Str) {
  (prefix, rest) = unicode.split_prefix_where(page, c => not c.is_digit())
  (digits, suffix) = unicode.split_prefix_where(rest, c => c.is_digit())
  (prefix, digits, suffix)
}

fn parse_page(digits: Str) -> Page? {
  if digits.size > max_digits { return none }
  Page.of(try digits.parse_digits(10))
}

table roman_digit(byte: u8) -> Int? {
  'i'  => 1
  'v'  => 5
  'x'  => 10
  'l'  => 50
  'c'  => 100
  else => none
}

fn parse_roman(page: Str) -> Int? {
  var total = 0, largest = 0
  for _, byte in reverse page.bytes {
    digit = try roman_digit(byte.lower_ascii())
    total += if digit < largest { -digit } else { digit }
    largest = max(largest, digit)
  }

  total
}

// Orders the parts of one page, such as the "a" of 12a and the "b15" of 1094b15.
fn part_key(suffix: Str) -> (Text, Int, Text) {
  (column, line, _) = split_page(suffix)
  (column.lower_ascii(), line.size, line)
}

pub type Refusal = backwards | ambiguous

// Returns the span in full, or fails unless there's one way to expand it, which runs forwards.
// Roman numerals, and pages that aren't in one series, as in A12-B3, are kept as they were typed.
pub fn expand(first: Str, last: Str) -> Pages {
  if parse_roman(first) is some(from) and parse_roman(last) is some(to) and to < from {
    fail Refusal.backwards
  }

  (prefix, first_digits, first_suffix) = split_page(first)
  (last_prefix, last_digits, suffix) = split_page(last)
  as_typed = Pages { first, last }
  if not (last_prefix.is_empty() or last_prefix.equals_no_case_ascii(prefix)) { return as_typed }
  start = parse_page(first_digits) else return as_typed
  ending = parse_page(last_digits) else return as_typed

  if last_digits.size >= first_digits.size {
    if ending < start or (ending == start and part_key(suffix) < part_key(first_suffix)) {
      fail Refusal.backwards
    }

    is_one_page = ending == start and suffix == first_suffix
    return Pages { first, last: if is_one_page { none } else { "{prefix}{last_digits}{suffix}" } }
  }

  // The 5 of 1094a1-5 could be a line, or the end of page 1095.
  if has_digit(first_suffix) and not has_digit(suffix) { fail Refusal.ambiguous }
  end = last_page(start, ending, Int(10).pow(last_digits.size)) else fail Refusal.backwards
  Pages { first, last: "{prefix}{end.zero_pad(first_digits.size)}{suffix}" }
}
