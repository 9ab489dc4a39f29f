// Types names that have an initial of two letters in each form, by hand.
import server/scenarios
import ./citation
import ./tests/command { expect_list }
import ./tests/samples { joined }
import ./words { split }

data Person { given: Text, surname: Text }

const lee = Person { given: "B.", surname: "Lee" }
const orr = Person { given: "C.", surname: "Orr" }

// NAMES has given names first, INVERTED has them after a comma, and BARE has them as PubMed does.
const forms: List<Text> = [
  `NAMES, "TITLE," Brain, vol. 3, pp. 2-30, 2003.`,
  `NAMES, "TITLE," Brain 12 (2003): 1-9.`,
  `NAMES, "TITLE," in Rest, ed. Jo Fox (Leeds: Ash, 2003), 21-8.`,
  "NAMES, TITLE (New York: Holt, 2003).",
  "NAMES, TITLE. London: Penguin, 2003.",
  "NAMES, TITLE, Brain 12 (2003) 1-9.",
  "NAMES. TITLE. Brain, 12(3):451-9, 2003.",
  "NAMES: TITLE. Brain 12, 1-9 (2003).",
  "INVERTED. TITLE. Brain 12, 451-459 (2003).",
  "INVERTED. TITLE (Ash Press, 2003).",
  "INVERTED (2003). TITLE. Brain, 12, 1-9.",
  "INVERTED, TITLE, Brain 12, 1-9 (2003).",
  "BARE. TITLE. Brain. 2003;12:451-9.",
  "BARE (2003) TITLE. Brain 12:451-9",
  "Abel N. TITLE. In: BARE, editors. Rest. Leeds: Ash; 2003. p. 21-8.",
  `Abel, Nina. "TITLE." Rest, edited by NAMES, Ash Press, 2003, pp. 21-8.`,
  `Abel, N. "TITLE," in Rest, NAMES, Eds. Leeds: Ash, 2003, pp. 21-8.`,
]

fn typed(form: Str, people: [Person], title: Str) -> Text {
  bare = people.map(each => "{each.surname} {each.given.replace(".", "").replace(" ", "")}")
  form
    .replace("NAMES", joined(people.map(each => "{each.given} {each.surname}"), " and "))
    .replace("INVERTED", joined(people.map(each => "{each.surname}, {each.given}"), " & "))
    .replace("BARE", bare.join(", "))
    .replace("TITLE", title)
    .replace("..", ".")
}

// Returns the surnames and the title. That's none if the entry is set aside or has no authors.
fn shown(text: Str) -> Text? {
  work = citation.read(split(text)) catch _ { return none }
  people = if text.starts_with("Abel") { work.editors } else { work.authors }
  if work.authors.names.is_empty() { return none }
  "{people.names.map(name => name.surname).join("+")}|{work.title else ""}|{work.book_title else "Rest"}"
}

fn expected(people: [Person], title: Str) -> Text {
  "{people.map(each => each.surname).join("+")}|{title}|Rest"
}

test "whatever their initials, everybody keeps their surname, or the entry is set aside" {
  (given, surname) = each(
    ("A. Yu.", "Kitaev"),
    ("Yu. A.", "Ivanov"),
    ("Ya.", "Zeldovich"),
    ("Wm.", "James"),
    ("H. Th.", "Meyer"),
    ("Zh. I.", "Alferov"),
    ("X.-m.", "Wang"),
  )

  person = Person { given, surname }
  lists: List<List<Person>> = [[person], [person, lee], [lee, person], [lee, person, orr]]
  for people in lists {
    for form in forms {
      for title in ["Anyons", "Sleep in rats"] {
        if shown(typed(form, people, title)) is some(found) {
          expect found == expected(people, title)
        }
      }
    }
  }
}

test "an author called Yu or Ye is read just as one called Poe is" {
  surname = each("Yu", "Ye", "Li")
  title = each(
    "Anyons",
    "Sleep in rats",
    "Sleep, Dreams and Time",
    "Sleep: A History",
    "Sleep. A review",
    "Markov chains",
    "Stress, E. coli and growth",
  )

  for given in ["A.", "Kevin"] {
    person = Person { given, surname: "Poe" }
    lists: List<List<Person>> = [[person], [person, lee], [lee, person]]
    for people in lists {
      for form in forms.filter(each => given == "A." or not each.contains("BARE")) {
        text = typed(form, people, title)
        expect shown(text.replace(person.surname, surname))
          == shown(text).map(found => found.replace(person.surname, surname))
      }
    }
  }
}

test "one capital settles an initial of two letters, and braces settle a surname like one" {
  (text, surnames) = each(
    (`A. Y. Kitaev, "Anyons," Brain, vol. 3, pp. 2-30, 2003.`, "Kitaev"),
    ("Manin Y, Wang X-M. Anyons. Brain. 2003;12:451-9.", "Manin+Wang"),
    (`A. {Th}, "Anyons," Brain, vol. 3, pp. 2-30, 2003.`, "Th"),
    ("Wang, X-m. (2003). Anyons. Brain, 12, 1-9.", "Wang"),
    ("PhD Research Group (2003). Anyons. Brain, 12, 1-9.", "PhD Research Group"),
  )
  expect shown(text) == "{surnames}|Anyons|Rest"
  expect shown("Manin Yu, Lee B. Anyons. Brain. 2003;12:451-9.") is none
}

test "an initial of two letters is set aside, and an author called Yu isn't" with scenarios {
  expect_list(
    typed: [
      `A. Yu. Kitaev, "Anyons," Ann. Phys., vol. 303, pp. 2-30, 2003.`,
      "Ivanov, A. Yu. & Lee, B. Sleep in rats. Brain 12, 451-459 (1998).",
      "Wm. James, Psychology (New York: Holt, 1890).",
      "Ovchinnikov YuA, Abdulaev NG. Sleep in rats. Brain. 1998;12:451-9.",
      "Wang X-m. Sleep in rats. Brain. 1998;12:451-9.",
      `A. Yu, "Anyons," Brain, vol. 303, pp. 2-30, 2003.`,
      "J. Smith and B. Yu. Sleep in rats. Brain, 12(3):451-9, 1998.",
      "Kitaev, A. Yu. (2003). Anyons. Annals of Physics, 303, 2-30.",
    ],
    listed: [
      "A | Kitaev 2003 | Kitaev, A. Y. | Anyons | Annals of Physics | 303 | 2–30",
      "A | Smith and Yu 1998 | Smith, J. and Yu, B. | Sleep in rats | Brain | 12(3) | 451–459",
      "A | Yu 2003 | Yu, A. | Anyons | Brain | 303 | 2–30",
    ],
    reported: [">>Yu.<< Kitaev", ">>Yu.<< & Lee", ">>Wm.<<", ">>YuA,<<", ">>X-m.<<"],
  )
}
