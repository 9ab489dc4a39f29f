// Wraps known works across lines, and checks which of the breaks are reported.
import server/scenarios
import ./report
import ./tests/command { expect_list }
import ./tests/samples { Sample, Source, Span, Typing, run }

fn reports(typed: Str) -> List<Text> { run(typed).flags.map(flag => report.describe(flag)) }

fn report_of(before: Str, after: Str) -> Text {
  "line 1: may be broken across lines at \"{before} {after}\""
}

test "a break at the hyphen of a word is reported, whatever the hyphen and the line's end" {
  sample = Sample { source: each(Source.word, :imprint), typing: each(Typing.all) }
  (start, end) = each(
    ("long", "term"),
    ("café", "bars"),
    ("COVID", "19"),
    ("12", "month"),
    ("T1", "T2"),
    ("U.S.", "born"),
    ("кто", "то"),
  )

  for title in ["Sleep in _ rats", `{Sleep in _ rats}`] {
    typed = sample.typed().replace(sample.title.text, title)
    for hyphen in ["-", "\u{2010}", "\u{2011}", "\u{ad}"] {
      for (before, after) in [("{start}{hyphen}", "{end}"), ("{start}", "{hyphen}{end}")] {
        for line_end in ["\n  ", " \u{a0}\r\n\t"] {
          wrapped = typed.replace("_", before + line_end + after)
          spaced = typed.replace("_", "{before} {after}")
          expect run(wrapped).texts() == run(spaced).texts()
          expect reports(wrapped) == [report_of(before, after)].list() + reports(spaced)
        }
      }
    }
  }
}

table Link | lead: Str                      | text: Str {
  address  | ""                             | "https://doi.org/10.1037/ppm-0000185"
  dated    | "Retrieved May 4, 2020, from " | "HTTP://a.example/b?c=d"
  angled   | ""                             | "<https://a.example/b>"
  prefixed | ""                             | "doi:10.1016/0006-8993(98)00123-4"
  bare     | "DOI "                         | "10.1016/j.brain.2004"
}

// `cuts` has the positions in the link at which a line ends. A title in braces takes any link.
fn check_cut_link(link: Link, cuts: [Int]) {
  var pieces = List<Text>(), start = 0
  for end in cuts + [link.text.size] {
    if end > start { pieces.push(link.text[start..end]) }
    start = end
  }

  var expected = List<Text>()
  for at in 1..pieces.size {
    expected.push(report_of(pieces[at - 1], pieces[at].trim_end_chars(ascii_set(".:"))))
  }

  wrapped = link.lead + pieces.join("\n ")
  expect reports("Lee, B. (1998). \{On {wrapped} and rats}. Brain, 12, 1-9.") == expected
  at_end = "Lee, B. (1998). Sleep. Brain, 12, 1-9. {wrapped}"
  if not run(at_end).references.is_empty() {
    expect reports(at_end) == expected + reports(at_end.replace("\n", ""))
  }
}

test "a break at any position in a link is reported" {
  link = each(Link.all)
  for at in 1..link.text.size { check_cut_link(link, [at]) }
}

test "each break in a link is reported, if it has several" (link: Link, cuts: List<u8>) {
  check_cut_link(link, cuts.map(cut => Int(cut) % link.text.size).sorted())
}

test "a link that its breaks have made unreadable is reported" {
  check_cut_link(:prefixed, [1, 21])
}

test "a break at a space or inside the pages changes nothing, and isn't reported" {
  sample = Sample {
    others: [:muller],
    source: each(Source.word, :press),
    span: Span { dropped: each(u8(0), 2), is_supplement: each(false, true) },
    typing: each(Typing.all),
  }

  typed = "{sample.typed()} Retrieved May 4, 2020, from https://a.example/b"
  for wrapped in [typed.replace(" ", "\n "), typed.replace("451-", "451-\n ")] {
    expect run(wrapped).texts() == [sample.expected()] and reports(wrapped) == []
  }
}

test "a break at a dash, or one that comes some words after a link, isn't reported" {
  typed = each(
    "Lee, B. (1998). Sleep -\n a history. Brain, 12, 1-9.",
    "Lee, B. (1998). Sleep--\n a history. Brain, 12, 1-9.",
    "Lee, B. (1998). Sleep. Brain, 12, 1-10.\n https://a.example/b",
    "Lee, B. (1998). Sleep. Brain, 12, 1-9. https://a.example/b (Accessed: 4 May\n 2021)",
  )
  expect reports(typed) == []
}

test "an entry that isn't listed has only its own report" {
  typed = "Lee, B. (1998). Long-\n term sleep. Brain, 12, 1-9.\n"
  expect reports("{typed}{typed}Long-\n term").map(text => text.cut('\n').0) == [
    report_of("Long-", "term"),
    "line 3: left out, since it repeats line 1",
    "line 5: set aside: the authors can't be read",
  ]
}

test "an address in a title is known by any of its usual starts" {
  start = each("www.a.", "ftp://a.", "(dx.doi.org/", "at:https://a.")
  expect reports("Lee, B. (1998). \{On {start}\n example rats}. Brain, 12, 1-9.")
    == [report_of(start, "example")]
}

test "a word or a link that is broken across lines is reported" with scenarios {
  expect_list(
    typed: ["Lloyd-", "    Jones, J. (1998). Sleep in rats. Brain, 12, 451-9."],
    listed: ["A | Lloyd- Jones 1998 | Lloyd- Jones, J. | Sleep in rats | Brain | 12 | 451–459"],
    reported: [`line 1: may be broken across lines at "Lloyd- Jones"`],
  )
  expect_list(
    typed: [
      "Lee, B. (2001). Dreams. Mind, 7, 21-8.",
      "Smith, J. (1998). Sleep in rats. Brain, 12, 451-9. https://doi.org/10.1037/",
      "    ppm0000185",
    ],
    listed: [
      "A | Lee 2001 | Lee, B. | Dreams | Mind | 7 | 21–28",
      "A | Smith 1998 | Smith, J. | Sleep in rats | Brain | 12 | 451–459 | https://doi.org/10.1037/ ppm0000185",
    ],
    reported: [`line 2: may be broken across lines at "https://doi.org/10.1037/ ppm0000185"`],
  )
}
