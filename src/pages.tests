fn expanded(first: Str, last: Str) -> Text {
  expand(first, last).joined_by("-") catch :backwards { "refused" }
}

test "a short span is filled in from its first page" {
  expect expanded("451", "9") == "451-459"
  expect expanded("451", "62") == "451-462"
  expect expanded("1101", "09") == "1101-1109"
  expect expanded("0451", "9") == "0451-0459"
  expect expanded("451S", "9S") == "451S-459S"
  expect expanded("S45", "9") == "S45-S49"
  expect expanded("e1451", "e62") == "e1451-e1462"
}

test "a full span is kept" {
  expect expanded("99", "102") == "99-102"
  expect expanded("451", "459") == "451-459"
  expect expanded("451", "451") == "451"
  expect expanded("xi", "xiv") == "xi-xiv"
  expect expanded("A12", "B3") == "A12-B3"
}

test "a span that would run backwards is refused" {
  expect expanded("459", "1") == "refused"
  expect expanded("451", "1") == "refused"
  expect expanded("498", "02") == "refused"
  expect expanded("459", "451") == "refused"
}

test "a span that runs backwards in Roman numerals, or within a page, is refused" {
  (first, last) = each(
    ("xi", "xiv"),
    ("iv", "xxi"),
    ("IX", "X"),
    ("xlix", "l"),
    ("xcix", "ci"),
    ("12a", "12b"),
    ("12a", "12B"),
    ("1094a9", "1094a10"),
    ("1094a20", "1094b3"),
  )
  expect expanded(first, last) == "{first}-{last}"
  expect expanded(last, first) == "refused"
}

test "a page's letter is the same in either case" {
  expect expanded("E451", "e9") == "E451-E459"
  expect expanded("s49", "S41") == "refused"
}

test "a short span isn't guessed if its first page has two numbers" {
  expect expand(each("1094a1", "1094a18", "041301/1"), each("5", "22")) fails :ambiguous
  expect expanded("1094a1", "5b3") == "1094a1-1095b3"
  expect expanded("1094a1", "1095") == "1094a1-1095"
}

test "every way to shorten a span gives it back" (start: u16, length: u8) {
  first = "{start}"
  last = "{Int(start) + length + 1}"
  shared = if first.size == last.size { first.common_prefix(last).size } else { 0 }
  for dropped in 0..=shared { expect expanded(first, last[dropped..]) == "{first}-{last}" }
}

// Returns the span as it's printed with two digits at the fewest, and with one.
fn cut_short(first: Str, last: Str) -> (Text, Text) {
  full = expand(first, last)
  (full.shortened(2).joined_by("-"), full.shortened(1).joined_by("-"))
}

test "a last page is cut down to the fewest digits, and a zero is one" {
  expect cut_short("451", each("459", "9")) == ("451-59", "451-9")
  expect cut_short("21", "28") == ("21-28", "21-8")
  expect cut_short("3", "9") == ("3-9", "3-9")
  expect cut_short("101", "108") == ("101-08", "101-8")
  expect cut_short("1100", "1108") == ("1100-08", "1100-8")
  expect cut_short("0451", "0459") == ("0451-59", "0451-9")
  expect cut_short("451", "451") == ("451", "451")
}

test "every digit from the first that differs is kept" {
  expect cut_short("451", "462") == ("451-62", "451-62")
  expect cut_short("451", "461") == ("451-61", "451-61")
  expect cut_short("1096", "1101") == ("1096-101", "1096-101")
  expect cut_short("1451", "1559") == ("1451-559", "1451-559")
}

test "a last page loses its letter just if it's cut" {
  expect cut_short("e451", each("e459", "E9", "459")) == ("e451-59", "e451-9")
  expect cut_short("S12", "S19") == ("S12-S19", "S12-9")
  expect cut_short("S12", "29") == ("S12-S29", "S12-S29")
  expect cut_short("ii112", "ii119") == ("ii112-19", "ii112-9")
}

test "a span that can't be cut is printed in full" {
  (first, last) = each(
    ("498", "502"),
    ("99", "102"),
    ("10", "100"),
    ("12", "112"),
    ("123", "1234"),
    ("xxi", "xxiv"),
    ("ix", "112"),
    ("A112", "B113"),
    ("112", "S113"),
    ("451a", "459b"),
    ("451a", "459"),
    ("451", "459b"),
    ("451S", "459S"),
    ("1094a11", "1094a15"),
    ("1000000000000000451", "1000000000000000459"),
  )
  expect cut_short(first, last) == ("{first}-{last}", "{first}-{last}")
}

// This works by arithmetic, and not on the text: it tries each ending in turn, from the shortest,
// until a reader would take it for the last page.
fn shortest_ending(first: Int, last: Int, fewest: Int) -> Text? {
  for size in fewest.."{last}".size {
    scale = Int(10).pow(size)
    if first / scale == last / scale { return (last % scale).zero_pad(size) }
  }

  none
}

test "a span is printed with its shortest ending, and is read back" (start: u16, length: u8) {
  (letter, fewest) = (each("", "S"), each(1, 2))
  end = Int(start) + length + 1
  full = Pages { first: "{letter}{start}", last: "{letter}{end}" }
  ending = shortest_ending(start, end, fewest) else "{letter}{end}"
  expect full.shortened(fewest) == Pages { first: full.first, last: ending }
  expect expand(full.first, ending) == full
}
