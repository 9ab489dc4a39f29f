import ./words { split }

fn works(text: Str) -> List<Work> {
  typed = split(text)
  likeliest(opening.readings(typed).flat_map(start => after(typed, start))).map(each => each.work)
}

fn shown(text: Str) -> Text {
  works(text)
    .map(work => {
      authors = work.authors.names.map(name => name.surname).join("+")
      fields = [
        work.year?.text(),
        work.title,
        work.source,
        work.volume,
        work.issue,
        work.pages?.joined_by("-"),
      ]
      "{authors}|{fields.map(field => field else "").join("|")}"
    })
    .join(" or ")
}

test "an article in each common style" {
  typed = each(
    "Smith JA, van der Berg P. Sleep in rats. Brain Res. 1998 Mar;12(3):451-9.",
    "Smith, J. A., & van der Berg, P. (1998). Sleep in rats. Brain Res, 12(3), 451–9.",
    "Smith, J.A. and van der Berg, P. (1998) 'Sleep in rats', Brain Res, 12(3), pp. 451-9.",
    `Smith, John A., and Piet van der Berg. 1998. "Sleep in rats." Brain Res 12 (3): 451-9.`,
    `Smith, John A., and Piet van der Berg. "Sleep in rats." Brain Res 12, no. 3 (1998): 451-9.`,
    `J. A. Smith and P. van der Berg, "Sleep in rats," Brain Res, vol. 12, no. 3, pp. 451-9, 1998.`,
    "J.A. Smith, P. van der Berg, Sleep in rats, Brain Res. 12 (3) (1998) 451-9.",
    "Smith, J.A. and P. van der Berg, Sleep in rats. Brain Res, 1998. 12(3): p. 451-9.",
  )
  expect shown(typed) == "Smith+van der Berg|1998|Sleep in rats|Brain Res|12|3|451-9"
}

test "a book in each common style" {
  typed = each(
    "Smith JA. Sleep in rats. 2nd ed. London: Penguin; 1998.",
    "Smith, J. A. (1998). Sleep in rats. Penguin.",
    "Smith, John A. Sleep in rats. Penguin, 1998.",
    "Smith, John. 1998. Sleep in rats. London: Penguin.",
    "J. Smith, Sleep in rats. London: Penguin, 1998.",
  )
  expect shown(typed) == "Smith|1998|Sleep in rats|Penguin|||"
}

test "the reading that fills more fields wins" {
  expect shown("Orwell G. 1984. London: Secker; 1949.") == "Orwell|1949|1984|Secker|||"
  expect shown("J. Smith, Quantum Mechanics. London: Penguin, 1998.")
    == "Smith|1998|Quantum Mechanics|Penguin|||"
}

test "a missing field stays empty" {
  expect shown("Sleep in rats. Brain. 1998;12:451-9.") == "|1998|Sleep in rats|Brain|12||451-9"
  expect shown("Smith J. Sleep in rats. Brain 12:451-9.") == "Smith||Sleep in rats|Brain|12||451-9"
  expect shown("Smith J. Europe since 1945.") == "Smith||Europe since 1945||||"
  expect shown("J. Smith, Phys. Rev. Lett. 12, 451 (1998).")
    == "Smith|1998||Phys. Rev. Lett.|12||451"
}

test "a year that is given twice, or as words" {
  expect shown("Jo Lee. 1978. Time and clocks. Commun. ACM 21, 7 (July 1978), 558-65.")
    == "Lee|1978|Time and clocks|Commun. ACM|21|7|558-65"
  expect shown("Lee BA. Sleep in rats. Brain J. In press.")
    == "Lee|in press|Sleep in rats|Brain J|||"
  expect shown("Lee, Jo. Sleep in rats. Leeds: Ash, n.d.") == "Lee|n.d.|Sleep in rats|Ash|||"
}

test "a heading or a label isn't a citation" {
  expect shown(each("References", "Lee (1998).")) == ""
}

test "a link is kept apart" {
  link = each(
    "doi: 10.1000/x1. PMID: 123",
    "https://doi.org/10.1000/x1",
    "Retrieved 4 May 2020, from http://a.example/b",
  )
  [work] =
    works("Smith, J. (1998). Sleep. Brain, 12, 451-9. {link}.") else panic("expected one work")
  expect work.link == link and work.source == "Brain"
}

test "a title never takes in an author or another entry" {
  expect shown("Smith, J. Jones, B. (1998). Sleep. Brain, 12, 451-9.") == ""
  expect shown("Smith JA. Jones B. Sleep in rats. Brain. 1998;12:451-9.") == ""
  expect shown("Smith J, Suharto. Sleep in rats. Brain. 1998;12:451-9.") == ""
  expect shown("Le, T. 1984. Brain 12(3), 451–459 (998).") == ""
  expect shown("smith j, jones b. Sleep in rats. Brain. 1998;12:451-9.") == ""
  expect shown("Smith JA. Sleep. Brain. 1998;12:451-9. Lee B. Rest. Gut. 1999;1:2-3.") == ""
  expect shown("Smith JA. Sleep. Leeds: Ash, 1998. Lee B. Rest. Leeds: Ash, 1999.") == ""
}

test "a link takes in no year, title or publisher, and gives up none of its own numbers" {
  expect shown("Lee, B. Sleep. Nat. Commun. https://doi.org/10.1038/s41586 (2020).")
    == "Lee|2020|Sleep|Nat. Commun.|||"
  expect shown("Garrish, M. (2013). Accessible EPUB 3. Sebastopol: O'Reilly.")
    == "Garrish|2013|Accessible EPUB 3|O'Reilly|||"
  expect shown("Geertz, C. (2000). Available Light. Leeds: Ash. https://doi.org/10.1/a")
    == "Geertz|2000|Available Light|Ash|||"
  expect shown("Lee B. Sleep. Brain. 1998;12(3):451-9. doi: 10.1016/0006-8993(98)00123-4.")
    == "Lee|1998|Sleep|Brain|12|3|451-9"
}
