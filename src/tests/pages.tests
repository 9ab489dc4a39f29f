// How pages are read and printed, and how an article's number is told from a span.
import server/scenarios { CommandResult, run_command, write_file }
import ../bibliography
import ../citation
import ../style
import ../words { split }
import ./command { by_field, expect_list, house_style, refusal, with_tool }
import ./samples { Page, Sample, Span, Typing, run }

test "a page or a count of pages isn't taken for an issue or a volume" {
  typed = each(
    "Lee B. Sleep. J Biol Chem. 1997;272:451, 459-62.",
    "Lee B. Sleep. Am J Obstet Gynecol. 2010;202:45.e1-8.",
    "Lee, B. (1997). Sleep. J Geophys Res, 102, 12,451-9.",
    "Lee B. Sleep. Leeds: Ash Press; 1998. 320p.",
  )
  expect citation.read(split(typed)) fails _
}

test "however the pages are typed, no part of them becomes an issue" (page: Page, more: u8) {
  usual = Sample { source: :bare, typing: :vancouver, gap: :issue }
  (first, next) = (page, page + more + 1)
  for typing in [Typing.vancouver, :chicago, :note] {
    typed = Sample { ..usual, typing, span: Span { first: 7, length: 0 } }.typed()
    for pages in ["{first}, {next}", "{first}, {next}-{next + 1}", "{first}.e1-8"] {
      expect run(typed.replace("7.", "{pages}.")).references.all(each => each.work.issue is none)
    }
  }

  for typing in Typing.all {
    typed = Sample { ..usual, typing, span: Span { first: 7, length: 0 } }.typed()
    expect run(typed.replace("7", (page + 1000).with_commas())).references
      .all(each => each.work.issue is none)
  }
}

fn with_page_digits(value: Str, other_lines: Str = "") -> Text {
  lines: List<Text> = [
    `article = {authors}. {title}. {journal}. {year};{volume}[({issue})]:{pages}.`,
    `book = {authors}. {title}. {place}: {publisher}; {year}.[ {pages}.]`,
    `chapter = {authors}. {title}. In: {book_title}. {place}: {publisher}; {year}. {pages}.`,
    `name = {surname} {bare_initials}`,
    "page_digits = {value}",
    other_lines,
  ]

  lines.join("\n")
}

test "a style may print spans short, however they were typed" with scenarios {
  (style_text, naps, sleep, dreams) = each(
    (with_page_digits("1", "dash = -"), "21-8", "451-9", "1101-8"),
    (with_page_digits("2"), "21–28", "451–59", "1101–08"),
    (with_page_digits("all"), "21–28", "451–459", "1101–1108"),
  )
  expect_list(
    typed: [
      "Orr, J. (2001). Dreams. Mind, 7, 1101-1108.",
      "Lee B. Sleep in rats. Brain Res. 1998;12(3):451-9.",
      "Abel, N. (1999) 'Naps', Gut, 4, pp. 21-8.",
    ],
    listed: [
      "Abel N. Naps. Gut. 1999;4:{naps}.",
      "Lee B. Sleep in rats. Brain Res. 1998;12(3):{sleep}.",
      "Orr J. Dreams. Mind. 2001;7:{dreams}.",
    ],
    style_text: style_text,
  )
}

test "spans are printed short in books and chapters too, after the usual prefix" with scenarios {
  expect_list(
    typed: [
      "Abel, N. (1998) 'Naps', in Lee, B. (ed.) Rest. Leeds: Ash, pp. 241-258.",
      "Lee, B. (1999) Sleep. London: Penguin, pp. 312-8.",
      "Orr, J. (2001) 'Dreams', Mind, 7, p. 451.",
      "Poe, A. (2002) 'Waking', Mind, 8, pp. 3-9.",
    ],
    listed: [
      "Abel N. Naps. In: Rest. Leeds: Ash; 1998. pp. 241–58.",
      "Lee B. Sleep. London: Penguin; 1999. pp. 312–18.",
      "Orr J. Dreams. Mind. 2001;7:p. 451.",
      "Poe A. Waking. Mind. 2002;8:pp. 3–9.",
    ],
    style_text: with_page_digits("2", "page_prefix = \"p. \"\npages_prefix = \"pp. \""),
  )
}

test "a cut page loses the letter before it, and one with a letter after it isn't cut"
    with scenarios {
  (value, naps, sleep) = each(("1", "e451–9", "S12–9"), ("2", "e451–59", "S12–S19"))
  expect_list(
    typed: [
      "Abel N. Naps. Gut. 1999;4:e451-9.",
      "Lee B. Sleep. Gut. 1998;12:S12-S19.",
      "Orr J. Dreams. Mind. 2001;7:xxi-xxiv.",
      "Poe A. Waking. Mind. 2002;8:451a-459b.",
    ],
    listed: [
      "Abel N. Naps. Gut. 1999;4:{naps}.",
      "Lee B. Sleep. Gut. 1998;12:{sleep}.",
      "Orr J. Dreams. Mind. 2001;7:xxi–xxiv.",
      "Poe A. Waking. Mind. 2002;8:451a–459b.",
    ],
    style_text: with_page_digits(value),
  )
}

test "a style whose page_digits isn't all, 2 or 1 can't be used" with scenarios {
  with_tool(() => {
    write_file("three", with_page_digits("3"))
    expect run_command("-s three list") == refusal("three: line 5: expected all, 2 or 1")
  })
}

test "page_digits leaves the labels, the order, the report and the exit code alone" with scenarios {
  // In full, 451-459 comes before 451-462, but 451-9 would come after 451-62.
  input = """
    Lee B. Sleep. Gut. 1998;4:451-62.
    Lee B. Sleep. Gut. 1998;4:451-9.
    Lee, B. (1998). Sleep. Gut, 4, 451-459.
    Orr J. Dreams. Gut. 1998;4:459-1.
    Poe, A. (1998). Waking. Gut, 451, 451-459 (1999).
    Roy E. Rest in bed. Gut, 4, 498-502.
    """

  (value, ending) = each(("2", "59"), ("1", "9"))
  with_tool(() => {
    write_file("full", house_style)
    write_file("short", "{house_style}\npage_digits = {value}")
    full = run_command("-s full", input: input)
    expect full.exit_code == 1 and full.stdout.lines().size == 3
    stdout = full.stdout.replace("–459", "–{ending}").replace("–462", "–62")
    expect run_command("-s short", input: input) == CommandResult { ..full, stdout }
  })
}

test "an article's number is printed as typed, as one page" with scenarios {
  expect_list(
    typed: [
      "Abel, N. (2020). Sleep in rats. mBio, 11(3), Article e00512-20.",
      "Baum A. Sleep in rats. J Clin Microbiol. 2018;56(3):e01405-17.",
      "Cole D. Sleep in rats. mBio. 2020;11(3):e00534-20.",
      "Dunn, E. (2020). Sleep in rats. Brain, 11(3), Article 512-20.",
      "Fox D. Sleep in rats. Pediatrics. 2020;11(3):e512-20.",
    ],
    listed: [
      "A | Abel 2020 | Abel, N. | Sleep in rats | mBio | 11(3) | p. e00512-20",
      "A | Baum 2018 | Baum, A. | Sleep in rats | J Clin Microbiol | 56(3) | p. e01405-17",
      "A | Cole 2020 | Cole, D. | Sleep in rats | mBio | 11(3) | p. e00534-20",
      "A | Dunn 2020 | Dunn, E. | Sleep in rats | Brain | 11(3) | p. 512-20",
      "A | Fox 2020 | Fox, D. | Sleep in rats | Pediatrics | 11(3) | pp. e512–20",
    ],
    style_text: "{by_field}\npage_prefix = \"p. \"\npages_prefix = \"pp. \"\npage_digits = 1",
  )
}

type FourDigits = Int where 0 <= it <= 9999

type TwoDigits = Int where 0 <= it <= 99

// Returns the entry with these words in place of its pages and any "pp."
fn with_pages(typing: Typing, pages: Str) -> Text {
  sample = Sample { source: :word, typing, span: Span { first: 7, length: 0 } }
  sample.typed().replace("pp. 7", "7").replace("7", pages)
}

test "an article number comes back as typed from every form, whatever the style says of spans" (
  serial: FourDigits,
  year: TwoDigits,
  first: Page,
) {
  set_time_limit(120s)
  coded = "e0{serial.zero_pad(4)}-{year.zero_pad(2)}"
  for (label, number) in [
    ("", coded),
    ("", coded.replace("-", "–")),
    ("pp. ", coded),
    ("Article ", coded),
    ("Article ", "{first}-{year}"),
    ("article ", "{year}-{first}-{serial}"),
  ].list() {
    for digits in ["all", "2", "1"] {
      house = style.parse(
        "article = \{year} \{pages}\nbook = \{year}\ndash = +\npage_prefix = p\npages_prefix = pp\npage_digits = {digits}"
      )
      for typing in Typing.all {
        result = bibliography.restyle(with_pages(typing, "{label}{number}"), house)
        expect result.texts() == ["1998 p{number}"] and result.flags.is_empty()
      }
    }
  }
}

test "a span that only looks like an article number is expanded" {
  (typed, full) = each(
    ("e512-20", "e512–e520"),
    ("e0512-20", "e0512–e0520"),
    ("e10512-20", "e10512–e10520"),
    ("e000512-20", "e000512–e000520"),
    ("e00512-9", "e00512–e00519"),
    ("e00512-520", "e00512–e00520"),
    ("S00512-20", "S00512–S00520"),
  )
  expect run(with_pages(each(Typing.all), typed)).texts()[0].ends_with("|12|3|{full}")
}
