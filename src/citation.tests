import ./tests/outcomes { expect_doubt }
import ./words { split }

test "a clear entry is read, and its pages are expanded" {
  work = read(split("Smith JA. Sleep in rats. Brain. 1998;12(3):451-9."))
  expect work.pages?.joined_by("-") == "451-459"
}

test "an entry with two readings is set aside with the doubtful part marked" {
  expect_doubt(:authors_end, "Smith, J. >>E.<< coli in milk. Gut 12, 451-9 (1998).")
  expect_doubt(
    :authors_end,
    "Fitzgerald, F. >>Scott.<< The Great Gatsby. New York: Scribner, 1925.",
  )
  expect_doubt(:names, "Lee, Ann, and >>Gabriel García Márquez.<< 1998. Sleep. Leeds: Ash.")
  expect_doubt(:numbers, "Smith, J. (1998). Sleep. Brain, >>12, 3.<<")
  expect_doubt(:title_end, "Smith JA. Sleep. >>Part II.<< Brain. 1998;12:451-9.")
  expect_doubt(:title_or_source, "Smith JA. >>Memory.<< 1998;12:451-9.")
  expect_doubt(:kind, "Smith, J. (1998). Sleep. >>Rats: A History.<<")
  expect_doubt(:kind, "Smith, J. (1998). Sleep. >>Nature.<<")
}

test "braces settle a doubt" {
  expect read(split(`Smith, J. {E. coli in milk}. Gut 12, 451-9 (1998).`)).title
    == "E. coli in milk"
  expect read(split(`Smith JA. {Sleep. Part II}. Brain. 1998;12:451-9.`)).title == "Sleep. Part II"
  work = read(split(`Fitzgerald, F. Scott. {The Great Gatsby}. New York: Scribner, 1925.`))
  expect work.authors.names[0].given == ["F.", "Scott"]
}

test "an entry that contradicts itself is set aside" {
  expect_doubt(:two_years, "Smith, J. >>(1998).<< Sleep. Brain. >>1999;12:451-9.<<")
  expect_doubt(:backward_pages, "Smith JA. Sleep. Brain. >>1998;12:459-1.<<")
}

test "an entry that can't be read is set aside" {
  expect_doubt(:unreadable_authors, ">>Smith JA, Jones, B.<< (1998). Sleep. Brain, 12, 451-9.")
  expect_doubt(:unreadable_rest, "Berg, P. >>v.d. Sleep in rats. Brain 12, 451-9 (1998).<<")
  expect_doubt(:unreadable_rest, "Smith JA. >>Sleep. Brain. 1998;12:1,451-9.<<")
  expect_doubt(:unreadable_rest, "Smith JA. >>Sleep. Brain. 1998;12:451-9, 462.<<")
}
