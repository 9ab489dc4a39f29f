import ./citation
import ./tests/outcomes { expect_doubt, read }
import ./words { split }

fn names_of(people: Authors) -> Text {
  listed = people.names.map(
    name => [name.surname, name.initials().join("")].filter(part => part != "").join(" ")
  )
  listed.join("+") + if people.has_more { " et al." } else { "" }
}

// Returns a chapter's title, editors, book, place and publisher, or else what the entry is instead.
fn outcome(typed: Str) -> Text {
  entry = split(typed)
  work = citation.read(entry) catch doubt { return "{doubt.reason.name}: {doubt.mark(entry)}" }
  if work.kind is not :chapter { return "{work.kind.name}: {work.title else ""}" }
  [work.title, names_of(work.editors), work.book_title, work.place, work.source]
    .map(field => field else "")
    .join("|")
}

fn expect_chapter(typed: Str) {
  work = read(typed)
  expect work.kind is :chapter and work.book_title == "Rest"
}

test "a chapter isn't mistaken for a book or an article" {
  expect_chapter("Smith JA. Sleep. In: Lee B, editor. Rest. Leeds: Ash; 1998. p. 1-9.")
  expect_chapter("Smith, J. (1998). Sleep. In B. Lee (Ed.), Rest (pp. 1-9). Ash Press.")
  expect_chapter(`Smith, Jo. "Sleep." Rest, edited by Bo Lee, Ash, 1998, pp. 1-9.`)
  expect_doubt(:chapter, `J. Smith, "Sleep," >>in Proc. Rest Conf.,<< 1998, pp. 1-9.`)
  expect_doubt(:chapter, "Smith, J. (1998). Sleep. >>In Rest, Springer, Berlin.<<")
  expect read("Capote, T. (1966). In Cold Blood (2nd ed.). Penguin.").title == "In Cold Blood"
  expect read("Smith JA. Sleep. In Vivo. 1998;12:1-9.").source == "In Vivo"
}

test "a chapter with a bracket isn't mistaken for a book" {
  expect_doubt(:chapter, `Bo Lee, "Sleep," >>in Rest (Leeds: Ash, 1998).<<`)
  expect_doubt(:chapter, `Bo Lee, "Sleep," >>Rest (Leeds: Ash, 1998).<<`)
  expect_chapter("Lee, B. in Rest (ed. Orr, C.) 1-9 (Ash Press, 1998).")
  expect_chapter("Lee, B. Sleep. In Rest 1-9 (Ash Press, 1998).")
  expect read("Truman Capote, In Cold Blood (Leeds: Ash, 1966).").title == "In Cold Blood"
}

test "after edited by, given names come first, and end where the publisher or the pages begin" {
  (typed, editors) = each(
    ("Bo Lee", "Lee B."),
    ("Piet van der Berg and Jo Orr", "van der Berg P.+Orr J."),
    ("Bo Lee, Jo Orr, and Sean T. Mitchell", "Lee B.+Orr J.+Mitchell S.T."),
    ("Bo Lee, Jo Orr and William Press", "Lee B.+Orr J.+Press W."),
    ("Lee and Orr", "Lee+Orr"),
    ("Bo Lee et al.", "Lee B. et al."),
    (`Gabriel {García Márquez}`, "García Márquez G."),
    (`{Acme}`, "Acme"),
  )
  (source, expected) = each(
    ("Heinemann", "|Heinemann"),
    ("Random House", "|Random House"),
    ("W. W. Norton", "|W. W. Norton"),
    ("Annual Reviews", "|Annual Reviews"),
    ("Farrar, Straus and Giroux", "|Farrar, Straus and Giroux"),
    ("U of Chicago P", "|U of Chicago P"),
    ("Penguin Books, London", "London|Penguin Books"),
    ("Cambridge Univ. Press", "|Cambridge Univ. Press"),
    ("New York, NY: Knopf", "New York, NY|Knopf"),
    ("Boston: Little, Brown", "Boston|Little, Brown"),
    ("Bedford/St. Martin's", "|Bedford/St. Martin's"),
    ("New York: Knopf", "New York|Knopf"),
  )
  for rest in [
    "Rest, edited by {typed}, {source}, 1998, pp. 21-8.",
    "In Rest, edited by {typed}, 21-8. {source}, 1998.",
  ] {
    expect outcome("Abel, Nina. \"Naps.\" {rest}") == "Naps|{editors}|Rest|{expected}"
  }
}

test "two names and a comma are two editors, and not one who is inverted" {
  expect outcome(`Abel, N. "Naps." In Rest, edited by Bo Lee, Jo Orr, 21-8. Leeds: Ash, 1998.`)
    == "Naps|Lee B.+Orr J.|Rest|Leeds|Ash"
  expect outcome(`Abel, N. "Naps." Rest, edited by Lee, Bo, Ash, 1998.`).starts_with("chapter: ")
}

test "editors who can be read in more than one way are marked" {
  expect_doubt(:editors, `Abel, N. "Naps." Rest, >>edited by Bo Lee, Jo Orr,<< Ash, 1998, pp. 1-9.`)
  expect_doubt(:editors, `Abel, N. "Naps." Rest, >>edited by John Maynard Keynes,<< Ash, 1998.`)
  expect_doubt(:editors, "Abel, N. (1998). Naps. In >>Bo Lee, Jo Orr (Eds.),<< Rest. Leeds: Ash.")
  expect_doubt(:editors, "Abel, N. (1998). Naps. In >>王小明, 李四 (Eds.),<< Rest. Leeds: Ash.")
  expect_doubt(
    :particle,
    "Abel, N. (1998) Naps, in >>Beauvoir, Simone De (ed.)<< Rest. Leeds: Ash.",
  )
}

test "an editor who can't be read isn't left in the publisher" {
  expect_doubt(
    :chapter,
    `Abel, N. "Naps." >>Rest, edited by Bo Lee, Madonna, and Jo Orr, Ash, 1998.<<`,
  )
}

test "a book with an editor stays a book" {
  expect outcome("Capote, T. In Cold Blood, edited by Bo Lee. London: Penguin, 1998, pp. 1-9.")
    == "book: In Cold Blood, edited by Bo Lee"
  expect outcome("Abel, Nina. Naps. In Beds. Edited by Bo Lee. 2nd ed. London: Penguin, 1998.")
    == "book: Naps. In Beds. Edited by Bo Lee"
  expect outcome(`Abel, N. "Naps," edited by Bo Lee, 2nd ed., Penguin, 1998.`).starts_with("book: ")
}

test "in a note, a title that looks like a name isn't taken for the editor" {
  (names, surname) = each(("Peter Brown", "Brown"), ("Mark S. Granovetter", "Granovetter"))
  typed = "{names}, “Naps,” in Animal Sleep, ed. Bo Lee (Leeds: Ash, 1998), 45."
  expect outcome(typed) == "Naps|Lee B.|Animal Sleep|Leeds|Ash"
  work = citation.read(split(typed))
  expect work.authors.names.map(name => name.surname) == [surname] and work.pages?.first == "45"
}

test "outside a note, an ed. between two names needs a sign of which is the editor" {
  rest = "21-8. Leeds: Ash, 1998."
  expect_doubt(:editors, "Abel, Nina. Naps. In >>Animal Sleep, ed. Bo Lee,<< {rest}")
  expect outcome("Abel, Nina. Naps. In Rest, ed. Bo Lee, {rest}") == "Naps|Lee B.|Rest|Leeds|Ash"
  expect outcome("Abel N. Naps. {each("In: Lee B", "In B. Lee")}, ed. Animal Sleep, {rest}")
    == "Naps|Lee B.|Animal Sleep|Leeds|Ash"
}

test "Nature's bracket may have any list of editors, but the last has to show its publisher" {
  start = "Fox, D. Naps. in Rest"
  expect outcome("{start} (eds van der Berg, P. et al.) 21-8 (Springer, Berlin, 2004).")
    == "Naps|van der Berg P. et al.|Rest|Berlin|Springer"
  expect outcome("{start} (ed. \{Acme}) 21-8 (2004).") == "Naps|Acme|Rest||"
  expect_doubt(:imprint, "{start} (ed. Lee, B.) 21-8 >>(New York, 2004).<<")
}

test "IEEE's editors take no part of the book's title, and leave none of their own in it" {
  (typed, editors) = each(
    ("J. Peters, Ed.", "Peters J."),
    ("T. Le and B. Lee, Eds.", "Le T.+Lee B."),
    ("J. Peters et al., Eds.,", "Peters J. et al."),
    ("A. Lee, P. van der Berg, and C. Orr, Eds.", "Lee A.+van der Berg P.+Orr C."),
  )
  edition = each("", ", rev. ed., vol. 3")
  for title in ["Plastics", "Animal Sleep", "Guns, Germs, and Steel", "Rest: A Guide", "St. Paul"] {
    for place in ["Leeds", "Berlin, Germany", "New York, NY, USA"] {
      expect outcome(`G. Young, "Naps," in ` + "{title}{edition}, {typed} {place}: Ash, 1964.")
        == "Naps|{editors}|{title}|{place}|Ash"
    }
  }
}

test "a title's end that looks like one of IEEE's editors is marked, unless there's just one" {
  start = `G. Young, "Naps," in Sleep,`
  expect outcome("{start} Deep Rest, J. Peters, Ed. Leeds: Ash, 1964.")
    == "Naps|Peters J.|Sleep, Deep Rest|Leeds|Ash"
  expect outcome("{start} Deep Rest, J. Peters and B. Lee, Eds. Leeds: Ash, 1964.")
    .starts_with("editors: ")
}

test "an edition after the editors isn't a suffix of the last one" {
  work = citation.read(split(`Abel, N. "Naps." Rest, edited by Bo Lee, 2nd ed., Ash, 1998.`))
  expect work.edition == "2nd" and work.editors.names[0].suffix is none and work.source == "Ash"
}

test "an ed. after a volume or a title's year isn't an edition" {
  expect outcome("Fox, D. Naps. in Rest Vol. 3 (ed. Le, T.) 21-8 (Springer, 2004).")
    == "Naps|Le T.|Rest||Springer"
  expect outcome(`Dan Fox, "Naps," in Europe since 1945, ed. Bo Lee (Leeds: Ash, 2004), 21-8.`)
    == "Naps|Lee B.|Europe since 1945|Leeds|Ash"
}

test "the Ed. of a journal's name isn't an editor" {
  journal =
    each("Angew. Chem. Int. Ed. Engl.", "J. Chem. Ed.", "Sleep, Polymer Ed.", "Res. Ed. Sci.")
  for title in [`"Naps,"`, `"Naps, in Brief,"`, "Naps, in Brief."] {
    typed = "Abel, N. (1998). {title} {journal}, vol. 12, pp. 1-9."
    expect not outcome(typed).contains("|")
  }

  expect outcome(`N. Abel, "Naps," Int. Ed. Engl., vol. 12, pp. 1-9, 1998.`) == "article: Naps"
}

test "a book's editors in front of a chapter aren't taken for its authors" {
  typed = each(
    "Lee, B. (Ed.). (1998). Naps. In Rest (pp. 1-9). Leeds: Ash.",
    `Lee, Bo, ed. "Naps." In Rest, 1-9. Leeds: Ash, 1998.`,
    "In B. Lee (Ed.), Rest (pp. 1-9). Leeds: Ash.",
  )
  expect outcome(typed).contains(">>")
}

test "a chapter that names a translator is set aside" {
  marked = each(
    `Dunn, Eve. "Sleep." In Rest, edited by Bo Lee, >>translated<< by Jo Orr, 21-8. Leeds: Ash, 1998.`,
    `Dunn, Eve. "Sleep." In Rest, edited and >>translated<< by Bo Lee, 21-8. Leeds: Ash, 1998.`,
    `Dunn, Eve. "Sleep." In Rest, >>translated<< and edited by Bo Lee, 21-8. Leeds: Ash, 1998.`,
    `Dunn, Eve. "Sleep." >>Translated<< by Jo Orr. Rest, edited by Bo Lee, Ash, 1998, pp. 1-9.`,
    `Dunn, Eve. "Sleep." Rest, edited by Bo Lee, >>Trans.<< Jo Orr, 2nd ed., Ash, 1998, pp. 1-9.`,
    `Eve Dunn, "Sleep," in Rest, >>trans.<< Jo Orr (Leeds: Ash, 1998).`,
    "Dunn, E. (1998). Sleep (J. Orr, >>Trans.).<< In B. Lee (Ed.), Rest (pp. 1-9). Ash.",
    "Dunn, E. (1998). Sleep. In Rest (J. Orr, >>Trans.)<< (pp. 1-9). Leeds: Ash.",
    "Dunn E. Sleep. In: Lee B, editor. Rest. Orr J, >>translator.<< Leeds: Ash; 1998. p. 1-9.",
  )
  expect_doubt(:translator, marked)
}

test "a chapter whose editor is its translator too is set aside" {
  expect_doubt(
    :unreadable_rest,
    "Dunn, E. (1998). >>Sleep. In B. Lee (Ed. & Trans.), Rest (pp. 1-9). Ash.<<",
  )
}

test "a title may speak of translators and editors" {
  title = each(
    "The Task of the Translator",
    "Trans fats",
    "Authors, Editors, and Readers",
    "A letter to the editor",
  )
  expect outcome("Dunn, E. (1998). {title}. In B. Lee (Ed.), {title} (pp. 1-9). Ash.")
    == "{title}|Lee B.|{title}||Ash"
}

test "a title with a name in it isn't given to the author or the editor" {
  expect_doubt(
    :authors_end,
    "Le, T. >>Reading John F.<< Kennedy. in Rest (ed. Lee, B.) 1-9 (Wiley, 2004).",
  )
  expect_doubt(:editors, `Jo Orr, "Naps," in >>T. S. Eliot, ed. Bo Lee<< (Leeds: Ash, 1998), 45.`)
}

test "a title in braces after a comma isn't one more author" {
  expect outcome(
    "{each("J. Orr", "Jo Orr")}, \{Naps}, in \{T. S. Eliot}, ed. Bo Lee (Leeds: Ash, 1998), 45."
  ) == "Naps|Lee B.|T. S. Eliot|Leeds|Ash"
}

test "a middle initial among many authors casts no doubt on a quoted title" {
  names = "Lee, Bo, Jo Orr, Kate L. O'Neil, John A. Smith, and Ann Poe."
  expect outcome("{names} \"Naps.\" In Rest, edited by Bo Lee, 1-9. Leeds: Ash, 1998.")
    == "Naps|Lee B.|Rest|Leeds|Ash"
}

test "a book's title that could end in two places is marked, and braces settle it" {
  start = "Abel N (1998) Naps. In: Lee B (ed)"
  expect_doubt(:book_title, "{start} Rest, >>Sleep and Time,<< Springer, pp 1-9")
  expect outcome("{start} \{Rest, Sleep and Time}, Springer, pp 1-9")
    == "Naps|Lee B.|Rest, Sleep and Time||Springer"
  expect_doubt(:book_title, "{start} Rest. >>Wm.<< Morrow, pp 1-9")
  expect_doubt(:title_or_source, "{start} >>Cambridge,<< MA: MIT Press, pp 1-9")
}

test "in MLA's form, an In that could begin the book's title is marked" {
  (start, end) = (`Abel, Nina. "Naps."`, "edited by Bo Lee, Ash, 1998, pp. 1-9.")
  expect_doubt(:book_title, "{start} >>In<< {each("Search of Rest", "the Dark")}, {end}")
  expect outcome("{start} \{In the Dark}, {end}") == "Naps|Lee B.|In the Dark||Ash"
  expect outcome("{start} In Rest, {end}") == "Naps|Lee B.|Rest||Ash"
}

test "a field that is missing isn't made up from its neighbors" {
  (typed, expected) = each(
    ("Abel N. Naps. In: Lee B, editor. Leeds: Ash; 1998. p. 1-9.", "Naps|Lee B.||Leeds|Ash"),
    ("Abel N (1998) Naps. In: Lee B (ed) vol 3. Ash, pp 1-9", "Naps|Lee B.|||Ash"),
    (`Abel, Nina. "Naps." In edited by Bo Lee, 1-9. Leeds: Ash, 1998.`, "Naps|Lee B.||Leeds|Ash"),
    (`Abel, Nina. "Naps," edited by Bo Lee, Ash, 1998, pp. 1-9.`, "Naps|Lee B.|||Ash"),
    (`Nina Abel, "Naps," in Rest, ed. Bo Lee (Leeds: Ash), 1-9.`, "Naps|Lee B.|Rest|Leeds|Ash"),
    (`Nina Abel, "Naps," in Deep Rest, ed. Bo A. Lee (1998), 1-9.`, "Naps|Lee B.A.|Deep Rest||"),
    (
      "Abel, N. (1998). Naps. In B. Lee (Ed.), Rest. Part Two (pp. 1-9).",
      "Naps|Lee B.|Rest. Part Two||",
    ),
    ("Abel, N. (1998) in Lee, B. (ed.) Rest. Leeds: Ash, pp. 1-9.", "|Lee B.|Rest|Leeds|Ash"),
  )
  expect outcome(typed) == expected
  expect_doubt(:book_title, "Abel, N. (1998) 'Naps', in Lee, B. (ed.) >>Leeds: Ash,<< pp. 1-9.")
}

test "with no editors, pages and a publisher make a chapter of what has In and a capital" {
  typed = each(
    "Abel N. Naps. In: Rest. Leeds: Ash; 1998. p. 21-8.",
    "Abel, N. (1998). Naps. In Rest (2nd ed., pp. 21-8). Leeds: Ash.",
    "Abel, N. (1998) 'Naps', in Rest. Leeds: Ash, pp. 21-8.",
    `Abel, Nina. "Naps." In Rest, 21-8. Leeds: Ash, 1998.`,
    `Nina Abel, "Naps," in Rest (Leeds: Ash, 1998), 21-8.`,
    `N. Abel, "Naps," in Rest, vol. 2. Leeds: Ash, 1998, pp. 21-8.`,
  )
  expect outcome(typed) == "Naps||Rest|Leeds|Ash"
  expect not outcome(typed.replace("Rest", "rest")).starts_with("Naps|")
}

test "with no editors or place, a publisher is known by its name or by where it comes" {
  expect outcome("Abel, N. (1998) 'Naps', in Rest. Annual Reviews, pp. 21-8.")
    == "Naps||Rest||Annual Reviews"
  expect outcome("Abel, N. (1998). Naps. In Rest (pp. 21-8). Ash.") == "Naps||Rest||Ash"
  expect outcome("Abel N. Naps. In: Rest. Ash; 1998:21-8.") == "Naps||Rest||Ash"
  expect outcome("Abel N (1998) Naps. In: Rest. Springer, Berlin, pp 21-8")
    == "Naps||Rest|Berlin|Springer"
}

test "a book or an article with In in it stays what it is" {
  (typed, expected) = each(
    ("Abel, N. (1998). Naps. In Beds. Leeds: Ash.", "book: Naps. In Beds"),
    ("Abel, N. (1998). Naps in Beds. Leeds: Ash, pp. 1-9.", "book: Naps in Beds"),
    ("Abel, N. (1998). Naps: In Beds. Leeds: Ash, pp. 1-9.", "book: Naps: In Beds"),
    ("Abel, N. (1998). Naps. In beds. Leeds: Ash, pp. 1-9.", "book: Naps. In beds"),
    ("Abel, N. (1998). Naps. In War, 1914-18. Leeds: Ash.", "book: Naps. In War, 1914-18"),
    (`Abel, N. (1998). {Naps. In Beds}. Leeds: Ash, pp. 1-9.`, "book: Naps. In Beds"),
    (`Abel, N. (1998). "Naps. In Beds." Leeds: Ash, pp. 1-9.`, "book: Naps. In Beds"),
    ("Truman Capote. In Cold Blood. Leeds: Ash, 1998, pp. 1-9.", "book: In Cold Blood"),
    ("Abel, N. (1998). Naps, in Brief. Br Med J, 1-9.", "article: Naps, in Brief"),
    ("Abel, N. (1998). Naps. In Vitro, 12, 451-9.", "article: Naps"),
    (`N. Abel, "Naps," In Vitro Cell. Dev. Biol., vol. 12, pp. 451-9, 1998.`, "article: Naps"),
  )
  expect outcome(typed) == expected
}

test "a paper with neither editors nor a publisher is set aside" {
  paper = each(
    `K. He, "Nets," in Proc. NeurIPS, 2017, pp. 1-9.`,
    `K. He, "Nets," in Proc. IEEE Conf. CVPR, Las Vegas, NV, USA, 2016, pp. 1-9.`,
    `K. He, "Nets," in Adv. Neural Inf. Process. Syst., 2017, pp. 1-9.`,
    "He K. Nets. In: Proceedings of NeurIPS. Long Beach; 2017. p. 1-9.",
    "He, K. (2017). Nets. In Proceedings of NeurIPS (pp. 1-9).",
    "He, K. (2017). Nets. In Proceedings of NeurIPS (pp. 1-9). Paris, France.",
    "He, K. (2017). Nets. In Advances in Nets (pp. 1-9). Long Beach, CA.",
    "Kai He. Nets. In Proceedings of NeurIPS, pages 1-9, Barcelona, 2016.",
  )
  expect outcome(paper).contains(">>")
}

test "a chapter with no editors is set aside, and not listed as a book, if it can't be read" {
  start = "Abel, N. (1998). Naps."
  expect_doubt(:title_end, "{start} >>In Rats.<< In Mice (pp. 1-9). Leeds: Ash.")
  expect_doubt(:unreadable_rest, "Abel, N. (1998). >>Naps. In B. Lee, Rest (pp. 1-9). Ash Press.<<")
  expect_doubt(:chapter, "{start} >>In Rest, by Bo Lee, 1-9. Leeds: Ash.<<")
  expect_doubt(:chapter, "{start} >>In Rest (pp. 451, 459-62). Leeds: Ash.<<")
  expect_doubt(:backward_pages, "{start} In Rest >>(pp. 459-1).<< Leeds: Ash.")
  expect outcome("{start} In \{Rats. In Mice} (pp. 1-9). Leeds: Ash.")
    == "Naps||Rats. In Mice|Leeds|Ash"
}

test "with no comma, an in is the title's own unless editors follow it" {
  (typed, expected) = each(
    ("'Hamlet' In: Performance. Leeds: Ash, pp. 1-9.", "book: 'Hamlet' In: Performance"),
    ("'Hamlet' in Art, rev. and enl. ed. Leeds: Ash.", "book: 'Hamlet' in Art, rev. and enl. ed"),
    (
      "On 'Hamlet' in Art, edited by Bo Lee. Leeds: Ash.",
      "book: On 'Hamlet' in Art, edited by Bo Lee",
    ),
    (
      "Naps in North America, J. Peters, Ed. Leeds: Ash.",
      "book: Naps in North America, J. Peters, Ed",
    ),
    (`"Naps in Lee, B. (ed.) Rest." Gut, 12, 1-9.`, "article: Naps in Lee, B. (ed.) Rest"),
    (
      "'Hamlet' in Art. In Rest, edited by Bo Lee, 1-9. Leeds: Ash.",
      "'Hamlet' in Art|Lee B.|Rest|Leeds|Ash",
    ),
    (
      "'On 'Hamlet' in Art' in Rest, edited by Bo Lee. Leeds: Ash.",
      "On 'Hamlet' in Art|Lee B.|Rest|Leeds|Ash",
    ),
  )
  expect outcome("Abel, N. (1998) {typed}") == expected
  expect outcome("Lee, B. (ed.) (1998) 'Hamlet' in Art. Leeds: Ash.") == "book: 'Hamlet' in Art"
}

test "a chapter with no comma before its in isn't listed as anything else" {
  start = "Abel, N. (1998)"
  expect_doubt(:chapter, "{start} 'Naps' >>in Lee, B. (ed.) Rest, 12, 1-9.<<")
  expect_doubt(:chapter, "{start} 'Naps' >>in Rest. Ed. Bo Lee. Leeds: Ash.<<")
  expect_doubt(:chapter, "{start} Naps >>in Lee, B. and Orr J. (eds) Rest. Leeds: Ash.<<")
  expect_doubt(:translator, "{start} Naps in Lee, B. (ed. and >>trans.)<< Rest. Leeds: Ash.")
  expect_doubt(:chapter, "{start} Naps >>in Smith, John A. (ed.) Rest. Leeds: Ash.<<")
  expect_doubt(
    :translator,
    "{start} 'Naps' in Rest, edited and >>translated<< by Bo Lee. Leeds: Ash.",
  )
  expect outcome(`N. Abel, {Naps} In Rest, edited by Bo Lee. Leeds: Ash, 1998.`).contains(">>")
}

test "single quotation marks don't make one title of two chapters that have run together" {
  (word, title) = (each("', in", "' in"), each("Parents' views", "1984"))
  book = "Lee, B. (ed.) Rest. Leeds: Ash, pp. 1-9."
  typed = "Abel, N. (1998) 'Naps{word} {book} Orr, J. (2001) '{title}{word} {book}"
  expect outcome(typed).contains(">>")
}

test "a chapter with pages before its in is set aside if they or its book can't be read" {
  start = `Abel, N. 1998. "Naps."`
  expect_doubt(:backward_pages, "{start} >>Pp. 459-1<< in Rest. Leeds: Ash.")
  rest = each(
    "Pp. 1-9, 21-8 in Rest, edited by Bo Lee. Leeds: Ash.",
    "Pp. 1-9 and 21-8 in Rest, edited by Bo Lee. Leeds: Ash.",
    "Pp. 1-9 in Rest, edited by Bo Lee, 1-9. Leeds: Ash.",
    "Pp. 1-9 in Rest, edited by Bo Lee, translated by Jo Orr. Leeds: Ash.",
    "Pp. 1-9 in Proceedings of NeurIPS. Barcelona.",
    "Pages 1-9 in Rest.",
  )
  expect outcome("{start} {rest}").contains(">>")
  expect outcome("Abel, N. 1998. Naps. {rest}").contains(">>")
}

test "pages and an in may be a title's own, or end an article" {
  (typed, expected) = each(
    ("(1998) Naps. Pages in History. Leeds: Ash.", "book: Naps. Pages in History"),
    (`"Naps. Pp. 1-9 in Kant." Gut, 12, 1-9.`, "article: Naps. Pp. 1-9 in Kant"),
    (`"Naps," Gut, vol. 12, pp. 1-9, in press.`, "article: Naps"),
    ("Naps. Pp. xi - xx in Ages 12-18 (Springer, 1998).", "Naps||Ages 12-18||Springer"),
  )
  expect outcome("Abel, N. {typed}") == expected
}

fn after_naps(middle: Str) -> Text { outcome("Abel, Nina. \"Naps.\" {middle}, 1998, pp. 1-9.") }

test "with no In and no editors, a title before a publisher's word is the book's" {
  (middle, expected) = each(
    ("The Norton Reader, Norton", "The Norton Reader||Norton"),
    ("Handbook of sleep, Penguin, London", "Handbook of sleep|London|Penguin"),
    ("Selected Letters, John Wiley & Sons", "Selected Letters||John Wiley & Sons"),
    ("The Poems, London: Penguin", "The Poems|London|Penguin"),
    ("Great Books, 2nd ed., Little, Brown and Co.", "Great Books||Little, Brown and Co."),
    (`{Freedom of the Press}, W. W. Norton`, "Freedom of the Press||W. W. Norton"),
  )
  expect after_naps(middle) == "Naps||{expected}"
}

test "one publisher with its place stays a book, whatever commas they have" {
  source = each(
    "Harper & Row, Publishers, Inc.",
    "Boston: Little, Brown and Co.",
    "Sudbury, Mass.: Ash Press",
    "Upper Saddle River, New Jersey: Prentice Hall",
    "Berlin, Heidelberg: Springer",
    "2nd ed., Ash Press, Leeds",
  )
  expect after_naps(source) == "book: Naps"
}

test "a book's title that could be a publisher, a place or a journal is marked" {
  middle = each(
    ">>Clarendon Press,<< Oxford UP",
    ">>Little,<< Brown and Co.",
    ">>London and New York,<< Routledge",
    ">>Poems,<< Sudbury: Ash Press",
    ">>Journal of Sleep,<< vol. 2, Sage",
  )
  expect_doubt(:book_or_source, "Abel, Nina. \"Naps.\" {middle}, 1998, pp. 1-9.")
}

test "MLA's chapter with no editors isn't listed as anything else if it can't be read" {
  middle = each(
    "50 Essays, Penguin",
    "Poems, W. W. Norton",
    "Poems, translated by Jo Orr, Penguin",
    "In Our Time, Scribner",
    "In the Dark, Scribner",
  )
  expect after_naps(middle).contains(">>")
}

test "MLA's chapter with no editors needs its quotation, year and pages, and no article's numbers" {
  (typed, expected) = each(
    (`"Naps." Poems, Penguin, 1998.`, "book: Naps"),
    (`(1998) "Naps." Poems, Penguin, pp. 1-9.`, "book: Naps"),
    (`{Naps}. Poems, Penguin, 1998, pp. 1-9.`, "book: Naps"),
    (`"Naps." Wired, Ash Publications, Mar. 1998, pp. 1-9.`, "book: Naps"),
    (`"Naps." Sleep, Sage Open, 12(3), 1998, pp. 1-9.`, "article: Naps"),
    (`"Naps." Sleep, Sage Open, vol. 12, 1998, pp. 1-9.`, "article: Naps"),
    (`"Naps." Journal of sleep, Sage, 1998, pp. 1-9.`, "article: Naps"),
  )
  expect outcome("Abel, Nina. {typed}") == expected
}
