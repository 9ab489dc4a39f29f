fn expanded(first: Str, last: Str) -> Text {
  expand(first, last).joined_by("-") catch :backwards { "refused" }
}

test "a short span is filled in from its first page" {
  expect expanded("451", "9") == "451-459"
  expect expanded("451", "62") == "451-462"
  expect expanded("1101", "09") == "1101-1109"
  expect expanded("0451", "9") == "0451-0459"
  expect expanded("451S", "9S") == "451S-459S"
  expect expanded("S45", "9") == "S45-S49"
  expect expanded("e1451", "e62") == "e1451-e1462"
}

test "a full span is kept" {
  expect expanded("99", "102") == "99-102"
  expect expanded("451", "459") == "451-459"
  expect expanded("451", "451") == "451"
  expect expanded("xi", "xiv") == "xi-xiv"
  expect expanded("A12", "B3") == "A12-B3"
}

test "a span that would run backwards is refused" {
  expect expanded("459", "1") == "refused"
  expect expanded("451", "1") == "refused"
  expect expanded("498", "02") == "refused"
  expect expanded("459", "451") == "refused"
}

test "so is one in Roman numerals, or within a page" {
  (first, last) = each(
    ("xi", "xiv"),
    ("iv", "xxi"),
    ("IX", "X"),
    ("xlix", "l"),
    ("xcix", "ci"),
    ("12a", "12b"),
    ("12a", "12B"),
    ("1094a9", "1094a10"),
    ("1094a20", "1094b3"),
  )
  expect expanded(first, last) == "{first}-{last}"
  expect expanded(last, first) == "refused"
}

test "a page's letter is the same in either case" {
  expect expanded("E451", "e9") == "E451-E459"
  expect expanded("s49", "S41") == "refused"
}

test "a short span isn't guessed if its first page has two numbers" {
  expect expand(each("1094a1", "1094a18", "041301/1"), each("5", "22")) fails :ambiguous
  expect expanded("1094a1", "5b3") == "1094a1-1095b3"
  expect expanded("1094a1", "1095") == "1094a1-1095"
}

test "every way to shorten a span gives it back" (start: u16, length: u8) {
  first = "{start}"
  last = "{Int(start) + length + 1}"
  shared = if first.size == last.size { first.common_prefix(last).size } else { 0 }
  for dropped in 0..=shared { expect expanded(first, last[dropped..]) == "{first}-{last}" }
}
