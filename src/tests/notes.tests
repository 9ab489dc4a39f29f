// Chicago's notes, and books that end with their publisher in brackets, as Nature's do too.
import server/scenarios
import ../citation
import ../words { split }
import ./book_samples { Byline }
import ./command { expect_list }
import ./outcomes { expect_doubt, read }

test "a book may end with its publisher and year in brackets" with scenarios {
  expect_list(
    typed: [
      "Peter Brown, The Body and Society (New York: Columbia University Press, 1988).",
      "Zadie Smith, Swing Time (New York: Penguin Press, 2016).",
      "B. Readings, The University in Ruins (Cambridge, MA: Harvard University Press, 1996).",
      "Jones, R. A. L. Soft Machines: Nanotechnology and Life (Oxford Univ. Press, 2004).",
    ],
    listed: [
      "B | Brown 1988 | Brown, P. | The Body and Society | New York | Columbia University Press",
      "B | Jones 2004 | Jones, R. A. L. | Soft Machines: Nanotechnology and Life | Oxford Univ. Press",
      "B | Readings 1996 | Readings, B. | The University in Ruins | Cambridge, MA | Harvard University Press",
      "B | Smith 2016 | Smith, Z. | Swing Time | New York | Penguin Press",
    ],
  )
}

test "a bracket that names no publisher is set aside" with scenarios {
  expect_list(
    typed: [
      "Brown, P., The Body and Society (New York, 1988).",
      "Ginzburg, Carlo. The Cheese and the Worms (London: Routledge, 1980).",
    ],
    listed: ["B | Ginzburg 1980 | Ginzburg, C. | The Cheese and the Worms | London | Routledge"],
    reported: [">>(New York, 1988).<<"],
  )
}

test "a bracket has to show its publisher" {
  expect_doubt(:imprint, "Lee, B. Sleep >>(New York, 1998).<<")
  expect_doubt(:imprint, "Lee, B. Sleep >>(2nd ed.; Leeds: Ash, 1998).<<")
  expect_doubt(:imprint, "Lee, B. Sleep >>(Leeds:, 1998).<<")
  expect_doubt(:two_years, "Lee, B. >>(1999).<< Sleep (Leeds: Ash, >>1998).<<")
  expect read("Lee, B. Sleep. Brain 12, 451 (March 4, 1998).").source == "Brain"
  expect read("Lee, B. Art (Paris, 1913). Leeds: Ash, 1998.").title == "Art (Paris, 1913)"
}

test "a book with a bracket keeps its edition, its link and the authors above" {
  work = read("Bo Lee, Sleep, 2nd ed. (Washington (DC): Ash, n.d.). https://a.example/b")
  expect work.title == "Sleep" and work.edition == "2nd" and work.place == "Washington (DC)"
  expect work.year == :undated and work.link == "https://a.example/b"
  expect read("Lee, B. Sleep 4th edn (Ash Press, 1998).").edition == "4th"
  expect citation.read(split("———, Rest (Leeds: Ash, 1999)."), above: work.authors).authors
    == work.authors
}

test "before a bracket, words that could be a name or a title are set aside" {
  expect_doubt(:authors_end, "Peter Brown, >>Zadie Smith,<< Swing Time (Leeds: Ash, 1998).")
  expect_doubt(:authors_end, "García Márquez, >>Gabriel,<< Leaf Storm (Leeds: Ash, 1998).")
  expect_doubt(:authors_end, "Peter Ackroyd, >>T. S.<< Eliot (Leeds: Ash, 1998).")
  expect_doubt(:authors_end, "Fitzgerald, F. >>Scott,<< The Great Gatsby (Leeds: Ash, 1998).")
  expect_doubt(:names, ">>Von Mises,<< Human Action (Leeds: Ash, 1998).")
  expect_doubt(:particle, ">>Beauvoir, Simone De,<< The Second Sex (Leeds: Ash, 1998).")
  expect_doubt(:unreadable_head, ">>Eats, Shoots and Leaves<< (Leeds: Ash, 1998).")
  expect_doubt(
    :unreadable_head,
    ">>Bo Lee, Sleep (Leeds: Ash, 1998); Jo Orr, Rest<< (Ash Press, 1999).",
  )
}

test "before a bracket, an author may have one name or two surnames, or be missing" {
  expect read("Homer, The Odyssey (Leeds: Ash, 1998).").title == "The Odyssey"
  expect read("OECD, Education (Leeds: Ash, 1998).").title == "Education"
  expect read("Maynard Smith, J. Evolution (Ash Press, 1998).").title == "Evolution"
  expect read("The Body, A History (Leeds: Ash, 1998).").authors.names.is_empty()
}

test "five authors and a title aren't taken for three inverted names" {
  expect_doubt(
    :authors_end,
    "Bo Lee, Jo Orr, Ann Poe, Tom Sim, and Kim Tao, >>Sleep.<< Part II (Leeds: Ash, 1998).",
  )
}

// An entry with a hard title may be set aside, but must never be misread.
table Title | text: Str                                   | is_hard: Bool {
  plain     | "Sleep in rats"                             | false
  name      | "Swing Time"                                | false
  word      | "Beloved"                                   | false
  society   | "The Body and Society: Men, Women, and Sex" | false
  subtitle  | "Late Antiquity: A Guide"                   | false
  serial    | "Guns, Germs, and Steel"                    | false
  period    | "Modern Europe, 1789–1848"                  | false
  number    | "1984"                                      | false
  question  | "Why Do We Sleep?"                          | false
  honorific | "Mrs. Dalloway"                             | false
  nouns     | "Power, Truth, Strategy"                    | true
  names     | "Soft Machines, Hard Facts"                 | true
  joined    | "Ancient Rome and Modern Europe, A History" | true
  civil     | "Civil Society, Past and Present"           | true
  sentences | "Late Antiquity. A Guide"                   | true
  life      | "John F. Kennedy"                           | true
}

fn authors_and_title(text: Str) -> Text? {
  work = citation.read(split(text)) catch _ { return none }
  expect work.kind is :book and work.year == :dated(1998, "")
  expect work.place == "Oxford" and work.source == "Oxford Univ. Press"
  authors = work.authors.names.map(name => "{name.surname} {name.initials().join("")}")
  "{authors.join("+")}|{work.title else ""}"
}

test "before a bracket, no title is taken for an author, or an author for a title" {
  (byline, title) = (each(Byline.all), each(Title.all))
  expected = "{byline.authors}|{title.text}"
  bracket = "(Oxford: Oxford Univ. Press, 1998)."
  found = authors_and_title("{byline.text} {title.text} {bracket}")
  if found is not none or not title.is_hard { expect found == expected }

  // Braces around the title settle any doubt.
  expect authors_and_title("{byline.text} \{{title.text}} {bracket}") == expected
}

test "a bracket that can't be read never ends up in a name" {
  (byline, title) = (each(Byline.all), each(Title.all))
  bracket = each("(Leeds: Ash, 1998), 45-50.", "(Cambridge, MA: MIT Press, 1998–99).")
  work = citation.read(split("{byline.text} {title.text} {bracket}")) catch _ { return }
  expect not work.authors.names.any(name => name.surname.has('(') or name.surname.has(':'))
}

test "Chicago's note of an article is read, whatever the shape of its names" with scenarios {
  expect_list(
    typed: [
      `Mark S. Granovetter, "The Strength of Weak Ties," American Journal of Sociology 78, no. 6 (1973): 1360-80.`,
      `Shao-Hsun Keng, Chun-Hung Lin, and Peter F. Orazem, "Expanding College Access in Taiwan," Journal of Human Capital 11, no. 1 (Spring 2017): 1-34.`,
      "Michael C. Jensen and William H. Meckling, “Theory of the Firm,” Journal of Financial Economics 3, no. 4 (1976): 305–60.",
      `Smith J. Pain, "the fifth vital sign". Brain. 1998;12:451-9.`,
    ],
    listed: [
      "A | Granovetter 1973 | Granovetter, M. S. | The Strength of Weak Ties | American Journal of Sociology | 78(6) | 1360–1380",
      "A | Jensen and Meckling 1976 | Jensen, M. C. and Meckling, W. H. | Theory of the Firm | Journal of Financial Economics | 3(4) | 305–360",
      "A | Keng et al. 2017 | Keng, S.-H., Lin, C.-H. and Orazem, P. F. | Expanding College Access in Taiwan | Journal of Human Capital | 11(1) | 1–34",
    ],
    reported: ["line 4: set aside"],
  )
}

test "the names before a quoted title are read as in a book's note" {
  byline = each(Byline.all.filter(each => each.text.ends_with(",")))
  (quoted, title) = each(
    (`"Swing Time,"`, "Swing Time"),
    ("“Guns, and Steel,”", "Guns, and Steel"),
    ("'Sleep. Part II',", "Sleep. Part II"),
    ("“Why Sleep?”", "Why Sleep?"),
    ("“p53 in Sleep,”", "p53 in Sleep"),
  )

  authors = read("{byline.text} Beloved (Leeds: Ash, 1998).").authors
  for numbers in [
    "12, no. 3 (1998): 451-9.",
    "12 (Spring 1998):451-9, https://doi.org/10.1/a.",
    "12 (March 4, 1998): pp. 451-9. Accessed May 4, 2020. http://a.example/b",
  ] {
    work = read("{byline.text} {quoted} Journal of Money, Credit and Banking {numbers}")
    expect work.authors == authors and work.title == title and work.year == :dated(1998, "")
    expect work.source == "Journal of Money, Credit and Banking"
    expect work.pages?.joined_by("-") == "451-459"
  }
}

test "a quoted title only settles where the names end, and only in Chicago's note" {
  typed = each(
    `John A. Smith, "Sleep," Brain. 1998;12(1998):451-9.`,
    `John A. Smith, "Sleep," Brain 12 (1998), 451-9.`,
    `John A. Smith, "Sleep," Brain, 1998, 12(3): 451-9.`,
    `John A. Smith, 'Sleep', Boys', Girls' and Men's Health 12 (1998): 451-9.`,
    `John A. Smith, "Sleep," in Rest, ed. Bo Lee (1998): 451-9.`,
    `Smith, J. Pain, "The Fifth Sign," Brain 12 (1998): 451-9.`,
    `John Maynard Keynes, "Sleep," Brain 12 (1998): 451-9.`,
    `Bo Lee, Jo Orr, "Sleep," Brain 12 (1998): 451-9.`,
  )
  expect citation.read(split(typed)) fails _
}
