// Expands page spans that were typed short, such as 451-9.
import unicode

// No page number has more digits than this, and an Int can hold any that has as many.
const max_digits = 18

type Page = Int where 0 <= it < 1_000_000_000_000_000_000
type Scale = Int where 1 <= it <= 1_000_000_000_000_000_000

// A single page has no `last`.
pub data Pages { first: Text, last: Text? = none }

pub fn Pages.joined_by(self, dash: Str) -> Text {
  if @last is some(last) { "{@first}{dash}{last}" } else { @first }
}

// Returns the page that a shortened span ends on. `scale` is 10 if one digit of it was typed, 100
// if two were, and so on. Nothing is carried, since 498-02 is as likely to be a slip as to
// mean 502.
fn last_page(first: Page, ending: Page, scale: Scale) -> Int? {
  require ending < scale
  claim (result is none) == (ending <= first % scale)
  claim if result is some(last) { last % scale == ending and last / scale == first / scale }

  // The span runs forwards, and no nearer page has that ending.
  claim if result is some(last) { first < last < first + scale }

  last = first - first % scale + ending
  if last > first { last } else { none }
}

// Splits "S45" or "45S" into its digits and the letters on each side of them.
fn split_page(page: Str) -> (Str, Str, Str) {
  (prefix, rest) = unicode.split_prefix_where(page, c => not c.is_digit())
  (digits, suffix) = unicode.split_prefix_where(rest, c => c.is_digit())
  (prefix, digits, suffix)
}

fn parse_page(digits: Str) -> Page? {
  if digits.size > max_digits { return none }
  Page.of(try digits.parse_digits(10))
}

// Returns the span in full, or none if it can't be expanded to one that runs forwards. Pages that
// aren't numbered in one series, as in xi-xiv or A12-B3, are kept as they were typed.
pub fn expand(first: Str, last: Str) -> Pages? {
  (prefix, first_digits, first_suffix) = split_page(first)
  (last_prefix, last_digits, suffix) = split_page(last)
  as_typed = Pages { first, last }
  if last_prefix != prefix and not last_prefix.is_empty() { return as_typed }
  start = parse_page(first_digits) else return as_typed
  ending = parse_page(last_digits) else return as_typed

  if last_digits.size >= first_digits.size {
    if ending < start { return none }
    is_one_page = ending == start and suffix == first_suffix
    return Pages { first, last: if is_one_page { none } else { "{prefix}{last_digits}{suffix}" } }
  }

  end = try last_page(start, ending, Int(10).pow(last_digits.size))
  Pages { first, last: "{prefix}{end.zero_pad(first_digits.size)}{suffix}" }
}
