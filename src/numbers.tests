import ./words { as_typed, split }

fn describe(numbers: Numbers) -> Text {
  fields = [numbers.year?.text(), numbers.volume, numbers.issue, numbers.pages?.joined_by("-")]
  fields.map(field => field else "_").join(" ")
}

// Shows the text before the numbers, and then each reading's year, volume, issue and pages.
fn shown(text: Str, has_year: Bool = false) -> Text {
  typed = split(text)
  ending = read(typed, has_year)
  "{as_typed(typed[..ending.start])} | {ending.readings.map(each => describe(each)).join(" or ")}"
}

test "each style's numbers" {
  typed = each(
    "1998;12(3):451-9.",
    "1998 Mar 4;12(3):451–9.",
    "1998 Mar-Apr; 12 (3): 451 - 9",
    "12, no. 3 (Spring 1998): 451-9.",
    "vol. 12, no. 3, 4 March 1998, pp. 451--9.",
    "Vol. 12, No. 3, pp.451-9, Mar. 1998.",
    "12:3 (1998), 451-9",
    "12.3 (1998): 451-9",
    "12, 3, 451-9 (1998).",
    "12 (3) (1998) 451-9.",
  )
  expect shown("Brain {typed}") == "Brain | 1998 12 3 451-9"
}

test "a month or a season in brackets changes no number" {
  (volume, numbers) = each(
    ("12", "12 _"),
    ("vol. 12", "12 _"),
    ("12, no. 3", "12 3"),
    ("12(3)", "12 3"),
    ("12, nos. 3-4", "12 3-4"),
  )

  month = each("April", "Sept.", "spring", "May 4", "April–June", "Fall/Winter")
  before_pages = each(": ", ", ", ", pp. ")
  expect shown("Brain {volume} ({month}){before_pages}451-9.", has_year: true)
    == "Brain | _ {numbers} 451-9"
}

test "what wasn't typed stays empty" {
  expect shown("Brain 12(3):451-9") == "Brain | _ 12 3 451-9"
  expect shown("Brain 12, 451 (1998).") == "Brain | 1998 12 _ 451"
  expect shown("Brain, 451-9.") == "Brain, | _ _ _ 451-9"
  expect shown("Penguin; 1998.") == "Penguin; | 1998 _ _ _"
  expect shown("Penguin.") == "Penguin. | _ _ _ _"
}

test "supplements, double issues and lettered pages" {
  expect shown("Gut. 1998;12(Suppl 2):S45-9.") == "Gut. | 1998 12 Suppl 2 S45-9"
  expect shown("Gut. 1998;12 Suppl 2:S45-9.") == "Gut. | 1998 12 Suppl 2 S45-9"
  expect shown("Gut. 1998;12(3 Pt 1):xi-xiv.") == "Gut. | 1998 12 3 Pt 1 xi-xiv"
  expect shown("Gut. 1998;12(3-4 Pt 1):5.") == "Gut. | 1998 12 3-4 Pt 1 5"
  expect shown("Gut. 1998;12(3-4):e1234.") == "Gut. | 1998 12 3-4 e1234"
  expect shown("Gut. 1998;(3):CD001234.") == "Gut. | 1998 _ 3 CD001234"
}

test "a number that only looks like a year" {
  expect shown("Gut. 2001;12:1998-2003.") == "Gut. | 2001 12 _ 1998-2003"
  expect shown("Gut 10, 1734 (2019).") == "Gut | 2019 10 _ 1734"
  expect shown("Gut, 10, 1734.", has_year: true) == "Gut, | _ 10 _ 1734"
  expect shown("Science, 61(1580), 1-2.", has_year: true) == "Science, | _ 61 1580 1-2"
}

test "a number or a month in the text before them" {
  expect shown("Europe since 1945.") == "Europe since 1945. | _ _ _ _"
  expect shown("The War, 1914-1918.") == "The War, 1914-1918. | _ _ _ _"
  expect shown("MIT P, 1998.") == "MIT P, | 1998 _ _ _"
  expect shown("Ash. P. 451.") == "Ash. | _ _ _ 451"
  expect shown("Census 2001. 2003.") == "Census 2001. | 2003 _ _ _"
  expect shown("October 12 (1980): 3-10.") == "October | 1980 12 _ 3-10"
  expect shown("Seasons (Spring), 1998.") == "Seasons (Spring), | 1998 _ _ _"
}

test "a small number after the volume may be an issue or a page" {
  expect shown("Brain, 12, 3.") == "Brain, | _ 12 3 _ or _ 12 _ 3"
}

test "a day isn't taken for an issue, or an issue or a page for a day" {
  expect shown("Brain 12 (4 March 1998): 451-9.") == "Brain | 1998 12 _ 451-9"
  expect shown("Brain 12(3) March 1998, 451-9.") == "Brain | 1998 12 3 451-9"
  expect shown("Brain 12, pp. 21-9 March 1998.") == "Brain | 1998 12 _ 21-9"
}

type Small = Int where 1 <= it <= 30

// Each of the numbers is small enough to be a day.
test "a date changes no other number, wherever it stands" (issue: Small, page: Small, day: Small) {
  pages = "{page}-{page + 1}"
  for before_year in [
    "March",
    "Spring",
    "Mar-Apr",
    "{day} March",
    "{day}th Mar.",
    "{day}-{day + 1} March",
    "March {day},",
    "March {day}-{day + 1},",
  ] {
    date = "{before_year} 1998"
    for (typed, shown_issue) in [
      ("12", "_"),
      ("12({issue})", "{issue}"),
      ("12, no. {issue}", "{issue}"),
      ("12, nos. {issue}-{issue + 1}", "{issue}-{issue + 1}"),
      ("12 Suppl {issue}", "Suppl {issue}"),
    ].list() {
      expected = "Brain | 1998 12 {shown_issue} {pages}"
      expect shown("Brain {typed} ({date}): {pages}.") == expected
      expect shown("Brain {typed} (1998 March) {pages}.") == expected
      expect shown("Brain {typed}, {pages} ({date}).") == expected
      expect shown("Brain vol. {typed}, {date}, pp. {pages}.") == expected
      expect shown("Brain vol. {typed} {date}, pp. {pages}.") == expected
      expect shown("Brain vol. {typed}, pp. {pages} {date}.") == expected
      expect shown("Brain {typed}: {pages} {date}.") == expected

      // The entry has no pages, and gave its year after the authors too.
      expect shown("Brain {typed}, {date}.", has_year: true) == "Brain | 1998 12 {shown_issue} _"
    }
  }
}

test "a season or a run of months has no day, so the number before it is an issue" {
  expect shown("Brain 12 (3 {each("Spring", "Mar-Apr", "March/April")} 1998): 451-9.")
    == "Brain | 1998 12 3 451-9"
}

test "the year of a date is never a page" {
  expect shown("Brain, 12, March 1998.", has_year: true) == "Brain, | 1998 12 _ _"
  expect shown("Brain, 12(3):21-29 March 1998.") == "Brain, | 1998 12 3 21-29"
}
