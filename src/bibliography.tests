import ./report

// Returns the references, and then the report's first line for each flag.
fn restyled(lines: [Str]) -> List<Text> {
  brief = style.parse("article = \{label}: \{title}\nbook = \{label}: \{title}")
  result = restyle(lines.join("\n"), brief)
  result.texts() + result.flags.map(flag => report.describe(flag).cut('\n').0)
}

test "a work that was typed twice is listed once" {
  expect restyled(["Lee BA. Sleep. Gut. 1998;4:11-9.", "Lee, B. A. (1998). SLEEP. Gut, 4, 11-19."])
    == ["Lee 1998: Sleep", "line 2: left out, since it repeats line 1"]
}

test "works that differ in any detail are both kept" {
  other = each("Lee BA. Sleep. Gut. 1998;4:21-9.", "Lee BA. Sleep. Mind. 1998;4:11-9.")
  expect restyled(["Lee BA. Sleep. Gut. 1998;4:11-9.", other]) == [
    "Lee 1998a: Sleep",
    "Lee 1998b: Sleep",
    "line 2: kept, but it has the same authors, year and title as line 1",
  ]
  expect restyled([
    "Lee BA. Using C. Leeds: Ash; 1998.",
    "Lee BA. Using C++. Leeds: Ash; 1998.",
  ])[..2] == ["Lee 1998a: Using C", "Lee 1998b: Using C++"]
}

test "the editor is told when a typed letter changes" {
  typed = [
    "Lee B (1998a) Bats. Gut 4:1",
    "Lee B (1998b) Ants. Gut 4:2",
    "Lee B (1998c) Cats. Gut 4:3",
  ]
  expect restyled(typed)[3..] == [
    "line 1: typed as 1998a, and is now Lee 1998b",
    "line 2: typed as 1998b, and is now Lee 1998a",
  ]
}

test "dashes stand for the authors of the entry above" {
  typed = [
    "Orr, Jo, and Bo Lee. 1998. Ants. Penguin.",
    "———. 1999. Bats. Penguin.",
    "---, ed. Cats. Penguin, 2000.",
  ]
  expect restyled(typed)
    == ["Orr and Lee 1998: Ants", "Orr and Lee 1999: Bats", "Orr and Lee 2000: Cats"]
}

test "dashes never reach past an entry that was set aside" {
  typed = [
    "Orr, Jo. 1998. Ants. Penguin.",
    "Lee, Bo. 1998. Bats. Nature.",
    "———. 1999. Cats. Penguin.",
  ]
  expect restyled(typed) == [
    "Orr 1998: Ants",
    "line 2: set aside: this could be a journal or a publisher",
    "line 3: set aside: the authors can't be read",
  ]
}

// Lines that have the same `work` cite the same one. Those that have 0 cite none.
table Line    | text: Str                                  | work: Int {
  blank       | ""                                         | 0
  doubtful    | "Lee BA. Sleep. Part II. Gut. 1998;4:11-9." | 0
  plain       | "Lee BA. Sleep. Gut. 1998;4:11-9."         | 1
  retyped     | "Lee, B. A. (1998). SLEEP. Gut, 4, 11-19." | 1
  other_name  | "Lee BC. Sleep. Gut. 1998;4:11-9."         | 2
  other_year  | "Lee BA. Sleep. Gut. 1999;4:11-9."         | 3
  other_issue | "Lee BA. Sleep. Gut. 1998;4(2):11-9."      | 4
  other_end   | "Lee BA. Sleep. Gut. 1998;4:11-8."         | 5
  linked      | "Lee BA. Sleep. Gut. 1998;4:11-9. doi:10.1/a" | 6
  book        | "Lee BA. Sleep. Leeds: Ash; 1998."         | 7
  edition     | "Lee BA. Sleep. 2nd ed. Leeds: Ash; 1998." | 8
}

test "each line of a list is listed, set aside or reported as a repeat, once" (lines: List<Line>) {
  result = restyle(
    lines.map(line => line.text).join("\n"),
    style.parse("article = \{label}\nbook = \{label}"),
  )
  for at, line in lines {
    first = lines.find_where(other => other.work == line.work) else at
    findings = result.flags.filter(flag => flag.line == at + 1).map(flag => flag.finding)
    repeated = findings.filter_map(finding => if finding is :repeats(other) { other } else { none })
    expect result.references.count(each => each.line == at + 1)
      == Int(line.work > 0 and first == at)
    expect findings.count(finding => finding is :set_aside(_, _)) == Int(line is :doubtful)
    if line.work > 0 and first < at {
      expect repeated == [first + 1]
    } else {
      expect repeated == []
    }
  }
}

test "the editor is told why a span wasn't expanded" {
  expect restyled([
    "Lee B (1998) 'Ants', Gut, 4, pp. xxi-iv.",
    "Lee B (1998) 'Bats', Gut, 4, pp. 1094a1-5.",
  ])
    == [
      "line 1: set aside: the pages run backwards",
      "line 2: set aside: the numbers can be read in more than one way",
    ]
}

test "an entry that is indented by mistake doesn't vanish into the one above" {
  (first, second) = each(
    ("Lee, B. (1998) Sleep. London: Penguin.", "Orr, C. (1999) Rest. London: Penguin."),
    ("Lee, B. (1998) Sleep. London: Penguin.", "(1999) Rest. London: Penguin."),
    ("Lee B (1998) Sleep in rats. Brain 12:451-9", "Orr C (1999) Rest in bed. Gut 3:1-9"),
    ("Lee, B. (1998). Sleep. Gut, 3, 1-9. doi:10.1/a", "Orr, C. (1999). Rest. Gut, 4, 1-9."),
  )
  expect restyled([first, " {second}"]) == ["line 1: set aside: it seems to be two entries"]
}

test "dashes don't give a work to the wrong authors, or become a part of its title" {
  above = "Lee, Bo. Sleep. Leeds: Ash, 1998."
  expect restyled([above, "— — —. Rest. Leeds: Ash, 1999."])
    == ["Lee 1998: Sleep", "Lee 1999: Rest"]

  typed = each("– Orr, Cy.", "———, Cy Orr, and Al Poe.", "Idem.")
  expect restyled([above, "{typed} Rest. Leeds: Ash, 1999."])[1].starts_with("line 2: set aside")
}

test "an entry with many authors doesn't vanish into the one above" {
  second = " Cruz, M., {"P. van der Berg, ".repeat(30)}and Bo Lee. Rest. Leeds: Ash, n.d."
  expect restyled(["Lee, B. (n.d.). Sleep. Leeds: Ash.", second])
    == ["line 1: set aside: it seems to be two entries"]
}

test "the first author who differs decides the order, however many come before" (shared: u8) {
  names = "Lee A, ".repeat(Int(shared) + 1)
  typed = [
    "{names}Zed C. Ants. Gut. 1998;4:1-9.",
    "{names}Poe D. Bats. Gut. 1999;4:1-9.",
    "{names}Poe C, Abel E. Cats. Gut. 2000;4:1-9.",
    "{names}Poe C. Dogs. Gut. 2001;4:1-9.",
  ]
  listed = restyle(typed.join("\n"), style.parse("article = \{label}\nbook = \{label}")).references
  expect listed.map(reference => reference.line) == [4, 3, 2, 1]
}

fn with_chapters(lines: [Str]) -> List<Text> {
  brief = style.parse("article = \{label}\nbook = \{label}\nchapter = \{label}")
  restyle(lines.join("\n"), brief).texts()
}

test "dashes below a chapter stand for its authors, unless the style sets it aside" {
  typed = [
    "Orr C. Naps. In: Lee B, editor. Rest. Leeds: Ash; 1998.",
    "———. Bats. Leeds: Ash, 1999.",
  ]
  expect with_chapters(typed) == ["Orr 1998", "Orr 1999"]
  expect restyled(typed) == [
    "line 1: set aside: the style has no chapter line",
    "line 2: set aside: the authors can't be read",
  ]
}

test "a chapter is another work if its editors or its book differ, and so is the book itself" {
  first = "Orr C. Rest. In: Lee B, editor. Rest. Leeds: Ash; 1998."
  other = each(
    "Orr C. Rest. In: Poe B, editor. Rest. Leeds: Ash; 1998.",
    "Orr C. Rest. In: Lee B, et al., editors. Rest. Leeds: Ash; 1998.",
    "Orr C. Rest. In: Lee B, editor. Naps. Leeds: Ash; 1998.",
    "Orr C. Rest. Leeds: Ash; 1998.",
  )
  expect with_chapters([first, other]) == ["Orr 1998a", "Orr 1998b"]
}
