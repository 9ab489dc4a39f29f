// Dates, second years and spans of years.
import server/scenarios
import ../citation
import ../words { split }
import ./book_samples { Byline }
import ./command { expect_list }
import ./outcomes { read }
import ./samples { Sample, Source, Typing, Year, run }

test "a month or a season after the volume is dropped" with scenarios {
  expect_list(
    typed: [
      `Satterfield, Susan. 2016. "Livy and the Pax Deum." Classical Philology 111, no. 2 (April): 165–76.`,
      `Lee, Ann. 2001. "Dreams." Mind 7 (Spring): 21-8.`,
    ],
    listed: [
      "A | Lee 2001 | Lee, A. | Dreams | Mind | 7 | 21–28",
      "A | Satterfield 2016 | Satterfield, S. | Livy and the Pax Deum | Classical Philology | 111(2) | 165–176",
    ],
  )
}

test "a reprint's two years set it aside" {
  typed = each(
    "Lee, Bo. (1950) 1998. Sleep. London: Penguin.",
    "Lee, B. (1998) [1950]. Sleep. London: Penguin.",
    "Lee, Bo. Sleep. 1950. Reprint, London: Penguin, 1998.",
  )
  expect citation.read(split(typed)) fails _
}

test "a second year that stands by itself never joins the title" (original: Year) {
  for typing in Typing.all {
    for source in [Source.word, :imprint] {
      sample = Sample { source, typing }
      typed = sample.typed()
      for reprint in [
        typed.replace("(1998).", "(1998)").replace("(1998)", "({original}) 1998."),
        typed.replace("(1998)", "(1998) [{original}]"),
        typed.replace("Sleep in rats. ", "Sleep in rats. {original}. "),
      ] {
        expect run(reprint).references.all(each => each.work.title == sample.title.text)
      }
    }
  }
}

test "a book with a span of years doesn't give its title to its author" with scenarios {
  expect_list(
    typed: [
      "Smith, J. Sleep. London: Penguin, 1998-99.",
      `Smith J. Pain, "the fifth vital sign". Brain. 1998;12:451-9.`,
      "Lee B (1998) Sleep: a history. MIT Press, Cambridge, MA",
      "  Orr C (1999) Rest: a history. MIT Press, Cambridge, MA",
      "Smith, J. Europe at war, 1914-18. London: Penguin, 1998.",
    ],
    listed: ["B | Smith 1998 | Smith, J. | Europe at war, 1914-18 | London | Penguin"],
    reported: [
      "Smith, J. >>Sleep. London: Penguin, 1998-99.<<",
      "line 2: set aside",
      "line 3: set aside: it seems to be two entries",
    ],
  )
}

test "a book that is read with one year is set aside with a span of them" {
  (byline, title) = (each(Byline.all), each("Sleep", "Swing Time", "Sleep: A History"))
  source = each("London: Penguin", "Leeds: Ash", "Cambridge, MA: MIT Press", "Oxford UP")
  typed = "{byline.text} {title}. {source}"

  // With no bracket, a comma doesn't end every byline.
  usual = citation.read(split("{typed}, 1998.")) catch _ { return }
  if usual.title != title { return }
  for years in [", 1998-99", "; 1998–1999", ", 1998-", " 1998-99", ", 1998-99, p. 4"] {
    expect citation.read(split("{typed}{years}.")) fails _
  }
}

test "a title may end with a span of years, even if no source follows" {
  title = each("Europe at war, 1914-18", "Europe, 1914-18", "Britain: War and Peace, 1914-18")
  for rest in ["", " London: Penguin, 1998."] {
    expect read("Smith, J. {title}.{rest}").title == title
  }

  expect read("Fitzgerald, F. Scott. Letters, 1914-18.").title == "Letters, 1914-18"
}

test "a span of years is never a volume or an issue" (year: Year) {
  next = "{year + 1}"
  for typing in Typing.all {
    typed = Sample { source: :bare, typing, gap: :issue }.typed()
    for years in ["{year}-{next[2..]}", "{year}–{next}", "{year}/{next[2..]}"] {
      for entry in [typed.replace("1998", years), typed.replace("12", "12 ({years})")] {
        expect run(entry).references
          .all(each => each.work.issue is none and (each.work.volume else "12") == "12")
      }
    }
  }
}
