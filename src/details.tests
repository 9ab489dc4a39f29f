fn shown(found: Details) -> Text {
  [found.year?.text(), found.edition, found.volume, found.pages?.joined_by("-")]
    .map(field => field else "")
    .join("|")
}

test "each form's run of details is read" {
  (typed, expected) = each(
    ("2002. p. 93-113.", "2002|||93-113"),
    ("2002:93.", "2002|||93"),
    ("(4th ed., Vol. 2, pp. 451-9).", "|4th|2|451-9"),
    ("(Vol. II, Rev. ed.).", "|Rev|II|"),
    ("(2nd edn)", "|2nd||"),
    ("2nd ed., vol. 3,", "|2nd|3|"),
    ("pp 1101-9", "|||1101-9"),
    ("vii–xii.", "|||vii-xii"),
    ("n.d., pp. 1-9.", "n.d.|||1-9"),
    ("1998, 1501-20.", "1998|||1501-20"),
  )
  expect read(split(typed), :publisher).map(found => shown(found)) == expected
}

test "a lone number or a span like years is only pages after editors or a note's bracket" {
  pages = each("45", "1914-18")
  expect read(split(pages), :publisher) is none
  expect read(split(pages), :credit)?.pages?.joined_by("-") == pages
}

test "an article's numbers, a count of pages and pages in two parts aren't details" {
  typed =
    each("1998;12:451-9", "12(3)", "vol. 12 (3)", "no. 3", "320pp", "pp. 451, 459-62", "pp. 1-9)")
  expect read(split(typed), each(After.all)) is none
}

test "a number that runs on from a title or a publisher is a part of it" {
  typed = split(each("Europe since 1945", "Psalms 1-50", "U of Chicago P"))
  expect at_end(typed, :publisher).span.start == typed.size
  expect shown(at_end(split("U of Chicago P, 2000"), :publisher).details) == "2000|||"
  expect shown(at_end(split("Rest 2nd edn 21-8"), :title).details) == "|2nd||21-8"
  expect shown(at_end(split("Rest 21-8"), :run_on_title).details) == "|||21-8"
}

test "a run ends where the publisher begins" {
  expect at(split("Rest (pp. 1-9). Leeds: Ash"), 1, :title).span == Span { start: 1, end: 3 }
  expect at(split("Rest. Leeds: Ash"), 1, :title).span == Span { start: 1, end: 1 }
}

test "a year that ends a title stays in it" {
  expect at_end(split("Europe, 1945, 2nd ed.,"), :title).span.start == 2
}
