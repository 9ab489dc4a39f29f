// Where a title ends, when it or its journal has quotation marks or stops of its own.
import server/scenarios
import ./command { expect_list }
import ./outcomes { expect_doubt, expect_right_or_marked, read }
import ./samples { Sample, Source, Title, Typing, run }

test "a second sentence could be the title's, even after a comma ended the authors" {
  expect_doubt(:title_end, "J. A. Smith, Sleep. >>Part II.<< MIT Press, 1998.")
}

test "a semicolon between numbers may be the title's" {
  expect read("Rowley JD. The t(9;22) translocation. Blood. 1973;243:290-3.").title
    == "The t(9;22) translocation"
}

// The author has one initial, since a second could begin such a title, as in "E. coli".
test "a title may begin in lower case, or with a sign" {
  sample = Sample { first: :cruz, source: :word, typing: each(Typing.all) }
  for title in [
    "p53 Mutations", "c-myc Expression", "mTOR Signals", "de novo synthesis", "« Sleep » now",
  ] {
    expect run(sample.typed().replace(sample.title.text, title)).texts()
      == [sample.expected().replace(sample.title.text, title)]
  }
}

test "a quotation mark inside a title doesn't cut the title or lose its partner" {
  expect read("Lee, B. (1998). 'Sleep' and 'rest'. Brain, 12, 1-9.").title == "'Sleep' and 'rest'"
  expect read("Lee, B. (1998) 'Parents', teachers' and pupils' views', Brain, 12, pp. 1-9.").title
    == "Parents', teachers' and pupils' views"
}

test "a title doesn't take in a part of its source, or give one up, at a quotation mark" {
  expect_doubt(
    :title_end,
    "Lee, B. (1998) 'Sleep', >>Boys',<< Girls' and Men's Health, 12, pp. 1-9.",
  )
  expect read("Lee, B. (1998) 'Sleep', Annali 'Alcide Cervi', 12, pp. 1-9.").source
    == "Annali 'Alcide Cervi'"
  expect read(`Lee, B. (1998). "Sleep," She Said. London: Penguin.`).title == `"Sleep," She Said`
}

test "a title keeps its apostrophes and its own quotations, in every style" {
  sample = Sample { source: each(Source.word, :dotted, :imprint), typing: each(Typing.all) }
  for straight in [
    "Parents', teachers' and pupils' views",
    "The Boys', Girls' and Men's Beds",
    "The boys' club in the '60s",
    "On 'Hamlet', again",
    "'Sleep' and 'rest'",
    "'Sleep' isn't rest",
  ] {
    curly = " {straight}".replace(" '", " ‘").replace("'", "’")
    for title in [straight[..], curly[1..]] {
      for typed in [sample.typed(), sample.typed().replace("‘", "'").replace("’", "'")] {
        expect_right_or_marked(
          typed.replace(sample.title.text, title),
          sample.expected().replace(sample.title.text, title),
        )
      }
    }
  }
}

test "a source keeps its apostrophes and its own quotations, in every style" {
  sample = Sample { source: each(Source.word, :imprint), typing: each(Typing.all) }
  name = if sample.source.is_journal { "Brain" } else { "W. W. Norton" }
  for straight in ["Boys', Girls' and Men's Health", "Annali 'Alcide Cervi'", "Criminalita'"] {
    for source in [straight[..], straight.replace(" '", " ‘").replace("'", "’")[..]] {
      for typed in [sample.typed(), sample.typed().replace("‘", "'").replace("’", "'")] {
        expect_right_or_marked(typed.replace(name, source), sample.expected().replace(name, source))
      }
    }
  }
}

test "a book's title may go on after a quotation" {
  sample = Sample { source: each(Source.imprint, :press), typing: each(Typing.all) }
  for title in [
    `"Sleep," She Said`,
    "“Sleep”, Rest and Time",
    "'Sleep', She Said",
    "‘Sleep?’ A Guide",
  ] {
    expect_right_or_marked(
      sample.typed().replace(sample.title.text, title),
      sample.expected().replace(sample.title.text, title),
    )
  }
}

test "numbers that can't be read aren't taken for the end of a journal's name" {
  expect_doubt(:unreadable_rest, "Smith JA. >>Sleep in rats. J Biol Chem. in press;12(3):451-9.<<")
}

test "a title whose last sentence could begin its journal is set aside" with scenarios {
  expect_list(
    typed: [
      "Abel, N. (1998). Sleep in rats. Nature reviews. Neuroscience, 12(3), 451-459.",
      "Baum, A. (1998). Who sleeps? Journal of experimental psychology. General, 12(3), 451-459.",
      "Cole, D. (1998). Sleep in rats. American journal of physiology. Renal physiology, 12(3), 451-459.",
      "Dunn, E. (1998). Sleep in rats. A review. Neuroscience, 12(3), 451-459.",
      "Fox, D. (1998). Sleep in rats. Journal of experimental psychology, 12(3), 451-459.",
      "Gray, H. (1998). Peer reviews of sleep research. Brain, 12(3), 451-459.",
    ],
    listed: [
      "A | Dunn 1998 | Dunn, E. | Sleep in rats. A review | Neuroscience | 12(3) | 451–459",
      "A | Fox 1998 | Fox, D. | Sleep in rats | Journal of experimental psychology | 12(3) | 451–459",
      "A | Gray 1998 | Gray, H. | Peer reviews of sleep research | Brain | 12(3) | 451–459",
    ],
    reported: [">>Nature reviews.<<", "line 2: set aside", "line 3: set aside"],
  )
}

test "braces settle where a title ends, though a sentence has a journal's word" with scenarios {
  expect_list(
    typed: [
      `Abel, N. (1998). {Sleep in rats}. Nature reviews. Neuroscience, 12(3), 451-459.`,
      `Baum, A. (1998). {Sleep in rats. Two reviews}. Neuroscience, 12(3), 451-459.`,
      `Cole, D. (1998). {Sleep in rats}. Physical review. E, 12(3), 451-459.`,
    ],
    listed: [
      "A | Abel 1998 | Abel, N. | Sleep in rats | Nature reviews. Neuroscience | 12(3) | 451–459",
      "A | Baum 1998 | Baum, A. | Sleep in rats. Two reviews | Neuroscience | 12(3) | 451–459",
      "A | Cole 1998 | Cole, D. | Sleep in rats | Physical review. E | 12(3) | 451–459",
    ],
  )
}

// PubMed writes these with a stop. Only those with "journal", "journals" or "reviews" are noticed.
table Sectioned | text: Str                      | is_noticed: Bool {
  reviews       | "Nature reviews. Neuroscience" | true
  capitals      | "NATURE REVIEWS. Neuroscience" | true
  first         | "Journal of experimental psychology. Learning, memory" | true
  inside        | "American journal of physiology. Renal physiology" | true
  plural        | "The journals of gerontology. Series A, Social sciences" | true
  review        | "Physical review. E"           | false
}

test "a journal with a stop in its name is kept whole, or else set aside until its title is braced" {
  (journal, title) = (each(Sectioned.all), each(Title.plain, :question, :letter, :subtitle))
  for typing in Typing.all {
    sample = Sample { first: :cruz, title, source: :word, typing }
    typed = sample.typed().replace("Brain", journal.text)
    expected = sample.expected().replace("Brain", journal.text)
    if journal.is_noticed { expect_right_or_marked(typed, expected) }

    // The braces take the place of any quotation marks.
    braced = ["‘T’,", "“T.”", "“T,”", "\"T,\"", "“T”", "\"T\"", "T"]
        .map(shape => shape.replace("T", title.text))
        .first_where(shape => typed.contains(shape))
      else panic("it has a title")
    mark = if braced == title.text { "" } else if braced.contains(".”") { "." } else { "," }
    result = run(typed.replace(braced, "\{{title.text}}{mark}"))
    expect result.texts() == [expected] and result.flags.is_empty()
  }
}

test "a title that ends with a journal's word is set aside just if it has several sentences" {
  word = each("journal", "Journals", "REVIEWS", "(reviews)", "review", "journalism")
  sample = Sample { source: each(Source.bare, :imprint), typing: each(Typing.apa, :vancouver) }
  for first in ["Sleep in rats. ", "Who sleeps? ", "Sleep in rats: "] {
    for end in ["", "?"] {
      title = "{first}On {word} of rest{end}"
      around = sample.typed().replace("rats.", if end == "" { "rats." } else { "rats" })
      expected = [sample.expected().replace(sample.title.text, title)].list()
      is_in_doubt = not first.has(':') and word is not "review" | "journalism"
      expect run(around.replace(sample.title.text, title)).texts()
        == if is_in_doubt { [] } else { expected }
      expect run(around.replace(sample.title.text, "\{{title}}")).texts() == expected
    }
  }
}

test "an author in braces isn't taken for the title before a journal with a stop" {
  (names, shown) = each(
    (`Lee B, {Acme}`, "Lee B+Acme"),
    (`John A. {García Márquez}`, "García Márquez JA"),
    (`{Acme}`, "Acme"),
  )
  expect run("{names}. Sleep in rats. Brain. 1998;12(3):451-9.").texts()
    == ["{shown}|1998|Sleep in rats|Brain|12|3|451–459"]
}

test "a surname in braces isn't taken for a title, though it or the title has a sign of that" {
  (surname, title) = (each("García Márquez", "aan het Rot"), each("Sleep in rats", "Peer reviews"))
  expect run("John A. \{{surname}}. {title}. Brain, 12(3):451-9, 1998.").texts()
    == ["{surname} JA|1998|{title}|Brain|12|3|451–459"]
}

test "a particle in braces isn't taken for a title" {
  [listed] = run(`Rot, M. {aan het}. Sleep in rats. Brain 12, 1-9 (1998).`).references
    else panic("expected one work")
  expect listed.work.title == "Sleep in rats" and listed.work.source == "Brain"
}
