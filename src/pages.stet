// Expands page spans that were typed short, such as 451-9, and cuts them short again for printing.

// No page number has more digits than this, and an Int can hold any that has as many.
const max_digits = 18

const decimal_digits = ascii_set("0123456789")

type Page = Int where 0 <= it < 1_000_000_000_000_000_000
type Scale = Int where 1 <= it <= 1_000_000_000_000_000_000
pub type DigitCount = Int where it >= 1

// A single page has no `last`.
pub data Pages { first: Text, last: Text? = none }

pub fn Pages.joined_by(self, dash: Str) -> Text {
  if @last is some(last) { "{@first}{dash}{last}" } else { @first }
}

// Returns the page that a shortened span ends on. `scale` is 10 if one digit of it was typed, 100
// if two were, and so on. Nothing is carried, since 498-02 is as likely to be a slip as to
// mean 502.
fn last_page(first: Page, ending: Page, scale: Scale) -> Int? {
  require ending < scale
  claim (result is none) == (ending <= first % scale)
  claim if result is some(last) { last % scale == ending and last / scale == first / scale }

  // The span runs forwards, and no nearer page has that ending.
  claim if result is some(last) { first < last < first + scale }

  last = first - first % scale + ending
  if last > first { last } else { none }
}

fn has_digit(text: Str) -> Bool { text.bytes.any(byte => byte.is_digit()) }

// Splits "S45" or "45S" into its digits and the letters on each side of them.
fn split_page(page: Str) -> (Str, Str, Str) {
  claim result.0.bytes + result.1.bytes + result.2.bytes == page.bytes
  claim not has_digit(result.0) and every byte in result.1.bytes { byte.is_digit() }
  claim result.2.is_empty() or (not result.1.is_empty() and not result.2[0].is_digit())

  start = page.bytes.find_in(decimal_digits) else page.size
  end = page.bytes.skip(start, decimal_digits)
  (page[..start], page[start..end], page[end..])
}

fn parse_page(digits: Str) -> Page? {
  proved require every byte in digits.bytes { byte.is_digit() }
  claim (result is not none) == (1 <= digits.size <= max_digits)
  claim if result is some(page) { page == value_of_digits(digits, 10) }

  if digits.size > max_digits { return none }
  Page.of(try digits.parse_digits(10))
}

table roman_digit(byte: u8) -> Int? {
  'i'  => 1
  'v'  => 5
  'x'  => 10
  'l'  => 50
  'c'  => 100
  else => none
}

fn parse_roman(page: Str) -> Int? {
  var total = 0, largest = 0
  for _, byte in reverse page.bytes {
    digit = try roman_digit(byte.lower_ascii())
    total += if digit < largest { -digit } else { digit }
    largest = max(largest, digit)
  }

  total
}

// Orders the parts of one page, such as the "a" of 12a and the "b15" of 1094b15.
fn part_key(suffix: Str) -> (Text, Int, Text) {
  (column, line, _) = split_page(suffix)
  (column.lower_ascii(), line.size, line)
}

pub type Refusal = backwards | ambiguous

// Both pages have a number, and the last has the same letters before it as the first, or none.
spec fn are_in_one_series(first: (Str, Str, Str), last: (Str, Str, Str)) -> Bool {
  1 <= first.1.size <= max_digits
    and 1 <= last.1.size <= max_digits
    and (last.0.is_empty() or last.0.equals_no_case_ascii(first.0))
}

// Returns the span in full, or fails unless there's one way to expand it, which runs forwards.
// Roman numerals, and pages that aren't in one series, as in A12-B3, are kept as they were typed.
pub fn expand(first: Str, last: Str) -> Pages {
  spec head = split_page(first)
  spec tail = split_page(last)
  spec begin = value_of_digits(head.1, 10)
  spec typed = value_of_digits(tail.1, 10)
  spec scale = Int(10).power(tail.1.size)
  claim if succeeds { result.first == first }

  // A short span ends on the nearest later page that ends with the typed digits. It's only refused
  // if that takes a carry, or if the digits could belong to a second number in the first page.
  claim if are_in_one_series(head, tail) and tail.1.size < head.1.size {
    fails == (typed <= begin % scale or (has_digit(head.2) and not has_digit(tail.2)))
      and if succeeds {
        any page: Int {
          result.last is some(printed)
            and printed.bytes == head.0.bytes + zero_padded(page, head.1.size) + tail.2.bytes
            and page % scale == typed
            and begin < page < begin + scale
        }
      }
  }

  // A full span keeps its digits, and is refused just if it runs backwards.
  claim if are_in_one_series(head, tail) and tail.1.size >= head.1.size {
    fails == (typed < begin or (typed == begin and part_key(tail.2) < part_key(head.2)))
      and if succeeds {
        match result.last {
          some(printed) => printed.bytes == head.0.bytes + tail.1.bytes + tail.2.bytes
          none => typed == begin and tail.2 == head.2
        }
      }
  }

  // Any other is kept as it was typed, unless it runs backwards in Roman numerals.
  claim if not are_in_one_series(head, tail) {
    fails == (parse_roman(first) is some(a) and parse_roman(last) is some(b) and b < a)
      and if succeeds { result.last == last }
  }

  if parse_roman(first) is some(from) and parse_roman(last) is some(to) and to < from {
    fail Refusal.backwards
  }

  (prefix, first_digits, first_suffix) = split_page(first)
  (last_prefix, last_digits, suffix) = split_page(last)
  as_typed = Pages { first, last }
  if not (last_prefix.is_empty() or last_prefix.equals_no_case_ascii(prefix)) { return as_typed }
  start = parse_page(first_digits) else return as_typed
  ending = parse_page(last_digits) else return as_typed

  if last_digits.size >= first_digits.size {
    if ending < start or (ending == start and part_key(suffix) < part_key(first_suffix)) {
      fail Refusal.backwards
    }

    is_one_page = ending == start and suffix == first_suffix
    return Pages { first, last: if is_one_page { none } else { "{prefix}{last_digits}{suffix}" } }
  }

  // The 5 of 1094a1-5 could be a line, or the end of page 1095.
  if has_digit(first_suffix) and not has_digit(suffix) { fail Refusal.ambiguous }
  end = last_page(start, ending, Int(10).pow(last_digits.size)) else fail Refusal.backwards
  Pages { first, last: "{prefix}{end.zero_pad(first_digits.size)}{suffix}" }
}

// The pages differ in nothing but their last `size` digits, and both have more digits than that.
spec fn can_be_cut_to(first: (Str, Str, Str), last: (Str, Str, Str), size: Int) -> Bool {
  first.0 == last.0
    and first.2.is_empty()
    and last.2.is_empty()
    and 1 <= size < last.1.size <= max_digits
    and first.1.size == last.1.size
    and first.1.bytes[..first.1.size - size] == last.1.bytes[..last.1.size - size]
}

// A number is its last `size` digits, and those before them at their own scale.
proof fn split_value(digits: [u8], size: Int) {
  require 0 <= size <= digits.size, every byte in digits { byte.is_digit() }

  spec front = value_of_digits(digits[..digits.size - size], 10)
  spec ending = value_of_digits(digits[digits.size - size..], 10)
  claim value_of_digits(digits, 10) == front * Int(10).power(size) + ending
  claim ending < Int(10).power(size)

  if size > 0 { split_value(digits[..digits.size - 1], size - 1) }
}

// Returns the last page of a full span as it's printed short. Only digits that the first page has
// in the same places are dropped, so 498-502 stays whole, and at least `fewest` are left.
fn cut_last_page(first: Str, last: Str, fewest: DigitCount) -> Str {
  spec head = split_page(first)
  spec tail = split_page(last)

  // It's left whole just if no ending could stand for it, and is otherwise the shortest that can.
  claim if result == last {
    every size in fewest..tail.1.size { not can_be_cut_to(head, tail, size) }
  } else {
    result.size >= fewest
      and can_be_cut_to(head, tail, result.size)
      and result.bytes == tail.1.bytes[tail.1.size - result.size..]
      and every size in fewest..result.size { not can_be_cut_to(head, tail, size) }
  }

  // No reader is sent to another page. The last is the nearest after the first that has this
  // ending.
  spec begin = value_of_digits(head.1, 10)
  spec end = value_of_digits(tail.1, 10)
  claim if result != last and begin < end {
    end % Int(10).power(result.size) == value_of_digits(result, 10)
      and end < begin + Int(10).power(result.size)
  } by {
    split_value(head.1, result.size)
    split_value(tail.1, result.size)
  }

  (prefix, first_digits, first_suffix) = split_page(first)
  (last_prefix, last_digits, suffix) = split_page(last)
  if last_prefix != prefix or not first_suffix.is_empty() or not suffix.is_empty() { return last }
  if last_digits.size != first_digits.size or last_digits.size > max_digits { return last }

  dropped = min(first_digits.common_prefix(last_digits).size, last_digits.size - fewest)
  if dropped > 0 { last_digits[dropped..] } else { last }
}

pub fn Pages.shortened(self, fewest: DigitCount) -> Pages {
  claim result.first == @first
  claim match @last {
    some(last) => result.last == cut_last_page(@first, last, fewest)
    none => result.last is none
  }

  last = @last else return self
  Pages { first: @first, last: cut_last_page(@first, last, fewest) }
}
