// A book's place and publisher, and where its title ends before them.
import server/scenarios
import ../citation
import ../words { split }
import ../work { Work }
import ./book_samples { Place, Publisher, book }
import ./command { by_field, expect_list }
import ./outcomes { book_fields, expect_doubt, read }

// Fills in a form. A field that ends with a stop takes no second one.
fn typed(form: Str, publisher: Publisher, place: Place) -> Text {
  form.replace("PUBLISHER", publisher.text).replace("PLACE", place.text).replace("..", ".")
}

// The last stop of "Inc." can't be told from the end of a sentence.
fn without_last_stop(work: Work) -> Work {
  Work { ..work, source: work.source.map(source => source.trim_suffix(".")) }
}

test "a publisher, a place and a year come back from every form" {
  form = each(
    "Lee B. Sleep in Rats. PLACE: PUBLISHER, 1998.",
    "Lee B (1998) Sleep in Rats. PUBLISHER, PLACE",
    "Lee, B., 1998. Sleep in Rats. PUBLISHER, PLACE.",
    "Lee, B. Sleep in Rats. PUBLISHER, PLACE (1998).",
    "B. Lee, Sleep in Rats (PLACE: PUBLISHER, 1998).",
    "Lee, B. Sleep in Rats (PUBLISHER, PLACE, 1998).",
    "Lee, B. (1998). Sleep in Rats. (PLACE: PUBLISHER, 1998)",
  )

  (publisher, place) = (each(Publisher.all), each(Place.all))
  expect without_last_stop(read(typed(form, publisher, place)))
    == without_last_stop(book(publisher, place))
}

test "a publisher with no place is a book's, and is kept as typed" {
  form = each(
    "Lee, B. Sleep in Rats. PUBLISHER, 1998.",
    "Lee, B. Sleep in Rats. PUBLISHER. 1998.",
    "Lee, B. (1998). Sleep in Rats. PUBLISHER.",
    "Lee, B. Sleep in Rats (PUBLISHER, 1998).",
  )

  publisher = each(Publisher.all)
  expect without_last_stop(read(typed(form, publisher, :city)))
    == without_last_stop(Work { ..book(publisher, :city), place: none })
}

// A publisher's own comma could end the title here.
test "a publisher and a place come back when commas are all that separate the fields" {
  publisher = each(Publisher.all.filter(each => not each.text.has(',')))
  place = each(Place.all)
  expect read(typed("B. Lee, Sleep in Rats, PUBLISHER, PLACE, 1998.", publisher, place))
    == book(publisher, place)
}

test "a university press may be shortened as in MLA" with scenarios {
  expect_list(
    typed: [
      "Smith, John. Sleep in Rats. Oxford UP, 1999.",
      "Kuhn, Thomas. The Essential Tension. U of Chicago P, 1977.",
    ],
    listed: [
      "B | Kuhn 1977 | Kuhn, T. | The Essential Tension | U of Chicago P",
      "B | Smith 1999 | Smith, J. | Sleep in Rats | Oxford UP",
    ],
  )
}

// The place is required, and a stop follows the publisher unless it ends with one.
const with_place = by_field.replace(`[{place} | ]{publisher}`, `{place} | {publisher}.`)

test "a place may follow the publisher" with scenarios {
  expect_list(
    typed: [
      "Vapnik V (1995) The nature of statistical learning theory. Springer, New York",
      "Mayr, E., 1963. Animal Species and Evolution. Harvard University Press, Cambridge, MA.",
      "Cox, D. R. (1958). Planning of Experiments. John Wiley & Sons, Inc., New York.",
      "Goffman, E. (1961). Asylums. Garden City, NY: Anchor Books, Doubleday.",
    ],
    listed: [
      "B | Cox 1958 | Cox, D. R. | Planning of Experiments | New York | John Wiley & Sons, Inc.",
      "B | Goffman 1961 | Goffman, E. | Asylums | Garden City, NY | Anchor Books, Doubleday.",
      "B | Mayr 1963 | Mayr, E. | Animal Species and Evolution | Cambridge, MA | Harvard University Press.",
      "B | Vapnik 1995 | Vapnik, V. | The nature of statistical learning theory | New York | Springer.",
    ],
    style_text: with_place,
  )
}

test "the end of a publisher's name isn't a place" with scenarios {
  expect_list(
    typed: ["Yin, R. K. (2009). Case study research. Sage Publications, Inc."],
    listed: [
      "B | Yin 2009 | Yin, R. K. | Case study research | [place?] | Sage Publications, Inc.",
    ],
    reported: ["has no place"],
    style_text: with_place,
  )
}

test "an abbreviation or a volume doesn't cost a book its place" {
  expect read("Lee, B. (1998). Sleep. Frankfurt a. M.: Suhrkamp.").place == "Frankfurt a. M"
  expect read("Lee, B. (1998). Sleep. Ft. Worth: Harcourt.").place == "Ft. Worth"
  expect read("Homer. The Odyssey. Trans. Robert Fagles. New York: Viking, 1996.").place
    == "New York"
  expect citation.read(split("Lee, Bo. Sleep. Leeds: Ash, 1998. Vol. 2.")) fails _
}

test "a book with its place in front is listed as that book, or else set aside" {
  title = each(
    "Sleep",
    "Sleep. Trans. Jo Orr",
    "Sleep. Comp. Jo Orr",
    "Sleep. Edited by F. J. Stafford",
    "Sleep. Translated by Jo Orr. Penguin Classics",
  )

  place = each("Leeds", "Cambridge, MA", "Ft. Worth", "Frankfurt a. M", "Freiburg i. Br")
  stop = if place is "Frankfurt a. M" | "Freiburg i. Br" { "." } else { "" }
  for publisher in ["Ash", "MIT Press"] {
    for volume in ["", ", vol. 2", ". Vol. 2"] {
      typed = "Lee, Bo. {title}. {place}{stop}: {publisher}, 1998{volume}."
      work = citation.read(split(typed)) catch _ {
        expect volume != "" or title != "Sleep"
        continue
      }

      expect work.kind is :book and work.title == title and work.source == publisher
      expect work.place?.trim_suffix(".") == place
    }
  }
}

test "the stop of Univ. or Sta. doesn't end a title" {
  expect read("Lee, B. (1998). Sleep. Univ. Park: Penn State Press.").place == "Univ. Park"
  expect read("Lee, B. (1998). Sleep. Sta. Barbara: Ash Press.").place == "Sta. Barbara"
  expect read("B. Lee, Sleep. Cambridge, U.K.: Cambridge Univ. Press, 1998.").source
    == "Cambridge Univ. Press"
}

test "a subtitle or an edition changes neither the publisher nor the place that follows it" {
  form = each(
    "Lee B (1998) TITLE. PUBLISHER, PLACE",
    "Lee, B., 1998. TITLE. PUBLISHER, PLACE. https://doi.org/10.1/a",
    "Lee, B.: TITLE. PUBLISHER, PLACE (1998)",
    "B. Lee. TITLE. PUBLISHER, PLACE, 1998.",
  )

  (title, edition) = each(("Sleep: a history", ""), ("Sleep", ". 2nd ed"), ("Sleep", ", 2nd edn"))
  with_state = ["Boca Raton, FL", "St. Louis, MO", "Cambridge, MA, USA", "Washington, D.C."].list()
  others = ["Leeds", "Cambridge, Mass", "Boca Raton, Florida", "Delft, The Netherlands"].list()
  for publisher in ["Springer", "MIT Press", "IEEE Press", "SAGE Publications", "W. H. Freeman"] {
    // Without a state, "W. H. Freeman, Delft, The Netherlands" has the very shape of an entry.
    for place in if publisher == "W. H. Freeman" { with_state } else { with_state + others } {
      text = form.replace("TITLE", title + edition).replace("PUBLISHER", publisher)
      work = read(text.replace("PLACE", place).replace("..", "."))
      expect work.title == title and work.source == publisher and work.place == place
    }
  }
}

test "a title with a stop, a bracket or a species stays whole before a publisher in capitals" {
  title = each("Sleep. A history", "Genes of E. coli: a guide", "Sleep (REM): a guide")
  expect read("Lee B (1998) {title}. ASM Press, Washington, DC").title == title
}

test "a book with two publishers keeps its title" {
  expect read("Lee, B. (1998) Sleep. London: Penguin, New York: Viking.").title == "Sleep"
}

test "IEEE's book is read with its town, state and country" with scenarios {
  expect_list(
    typed: [
      "I. Goodfellow, Y. Bengio, and A. Courville, Deep Learning. Cambridge, MA, USA: MIT Press, 2016.",
      "C. M. Bishop, Pattern Recognition and Machine Learning. New York, NY, USA: Springer, 2006.",
      "S. Boyd and L. Vandenberghe, Convex Optimization. Cambridge, U.K.: Cambridge Univ. Press, 2004.",
      `R. S. Sutton and A. G. Barto, {Reinforcement Learning}. Cambridge, MA, USA: MIT Press, 1998.`,
    ],
    listed: [
      "B | Bishop 2006 | Bishop, C. M. | Pattern Recognition and Machine Learning | New York, NY, USA | Springer",
      "B | Boyd and Vandenberghe 2004 | Boyd, S. and Vandenberghe, L. | Convex Optimization | Cambridge, U.K. | Cambridge Univ. Press",
      "B | Goodfellow et al. 2016 | Goodfellow, I., Bengio, Y. and Courville, A. | Deep Learning | Cambridge, MA, USA | MIT Press",
      "B | Sutton and Barto 1998 | Sutton, R. S. and Barto, A. G. | Reinforcement Learning | Cambridge, MA, USA | MIT Press",
    ],
  )
}

test "after initials, a title and a stop, a town and its state or country are one place" {
  names = each("B. Lee", "B. Lee and J.-P. van der Berg", "B. A. Lee, C. Orr, and D. Poe")
  (typed_title, title) = each(
    ("Deep Learning", "Deep Learning"),
    (`{Deep Learning}`, "Deep Learning"),
    ("Deep Learning, 2nd ed", "Deep Learning"),
    ("Sleep: A History", "Sleep: A History"),
    ("Pattern Recognition and Machine Learning", "Pattern Recognition and Machine Learning"),
    ("Neural Network Design", "Neural Network Design"),
    ("Sleep in rats", "Sleep in rats"),
  )

  authors = read("{names} (1998). Sleep. Leeds: Ash.").authors
  for town in ["Cambridge", "St. Louis", "Upper Saddle River"] {
    for region in ["MA", "USA", "MA, USA", "U.K.", "D.C., U.S.A.", "NSW, AUSTRALIA"] {
      for publisher in ["MIT Press", "Prentice-Hall"] {
        place = "{town}, {region}"
        expect read("{names}, {typed_title}. {place}: {publisher}, 1998.") == Work {
          ..book(:word, :city),
          authors,
          title,
          edition: if typed_title.ends_with(" ed") { "2nd" } else { none },
          place,
          source: publisher,
        }
      }
    }
  }
}

test "IEEE's town and country are one place with no year after them" {
  work = read(`B. Lee, {Deep Learning}. Boston, USA: Ash.`)
  expect work.authors.names.size == 1 and work.title == "Deep Learning" and work.source == "Ash"
}

test "IEEE's place doesn't make a title of an organization that has a title after it" {
  work = read("B. Lee, {each(`{Acme}`, "World Bank")}. Sleep. Boston, USA: Ash, 1998.")
  expect work.authors.names.size == 2 and work.title == "Sleep" and work.place == "Boston, USA"
}

test "without IEEE's initials, title, stop or capitals, a town could be the title" {
  typed = each(
    "Lee, B. Deep Learning. Cambridge, MA, USA: MIT Press, 1998.",
    "LI X, WANG Y. Cambridge, MA, USA: MIT Press, 1998.",
    "B. Lee, C. Orr. Cambridge, MA, USA: MIT Press, 1998.",
    "B. Lee and C. Orr. Cambridge, MA: MIT Press, 1998.",
    "B. Lee, Deep Learning, Cambridge, MA, USA: MIT Press, 1998.",
    "B. Lee, Deep Learning. Berlin, Germany: Springer, 1998.",
  )
  expect citation.read(split(typed)) fails _
}

test "a town isn't taken for a missing title" {
  expect_doubt(:title_or_source, "Smith JA. >>Cambridge,<< {each("MA", "Mass.")}: MIT Press; 1998.")
  for title in ["Sleep in rats", "\{Sleep}"] {
    expect read("Smith, J. {title}, NY: Knopf, 1998.").place == "NY"
  }
}

test "a title with a stop in it runs to the comma before a known town" with scenarios {
  expect_list(
    typed: [
      "Smith, J. (1998) John F. Kennedy and Europe, London: Penguin.",
      "Dahl, R. (1961) Who Governs? Democracy and Power in an American City, New Haven: Yale University Press.",
      "Orr, C. (2001) The U.S. Army in Europe, Cambridge, MA: MIT Press.",
      "Smith, J. (1998) John F. Dulles and the Cold War, New York: Holt.",
    ],
    listed: [
      "B | Dahl 1961 | Dahl, R. | Who Governs? Democracy and Power in an American City | New Haven | Yale University Press",
      "B | Orr 2001 | Orr, C. | The U.S. Army in Europe | Cambridge, MA | MIT Press",
      "B | Smith 1998a | Smith, J. | John F. Dulles and the Cold War | New York | Holt",
      "B | Smith 1998b | Smith, J. | John F. Kennedy and Europe | London | Penguin",
    ],
  )
}

test "words that could be a town or the end of a title set a book aside" with scenarios {
  expect_list(
    typed: [
      "Abel, N. (1998). Sleep. Armonk, New York: Sharpe.",
      `Baum, A. (1998). {Sleep}. Armonk, New York: Sharpe.`,
      "Cole, D. (1998). Sleep. Garden City, New York: Doubleday.",
      "Dunn, E. (1998). Who Sleeps? Armonk, NY: Sharpe.",
    ],
    listed: [
      "B | Baum 1998 | Baum, A. | Sleep | Armonk, New York | Sharpe",
      "B | Cole 1998 | Cole, D. | Sleep | Garden City, New York | Doubleday",
      "B | Dunn 1998 | Dunn, E. | Who Sleeps? | Armonk, NY | Sharpe",
    ],
    reported: ["Sleep. >>Armonk,<< New York"],
  )
}

// Each has a stop or a question mark inside it. The end of a hard one has the shape of a town.
table LongTitle | text: Str                                      | is_hard: Bool {
  initial       | "John F. Kennedy and Europe"                   | false
  dotted        | "The U.S. Army in Europe"                      | false
  question      | "Who Governs? Democracy in an American City"   | false
  lower_case    | "Who governs? Democracy and power"             | false
  serial        | "Who Governs? Money, Votes and Power"          | false
  number        | "Who Governs? Power in 1961"                   | false
  subtitle      | "Sleep. A History"                             | false
  part          | "Sleep. Part II"                               | false
  colon         | "John F. Kennedy: A Life"                      | false
  long_colon    | "John F. Kennedy and Europe: Friends and Foes" | false
  quotation     | "'Who Sleeps?' Rats and Their Beds"            | false
  surname       | "John F. Kennedy"                              | true
  word          | "Who Sleeps? Essays"                           | true
  words         | "Sleep. Myth, Fact"                            | true
  short_colon   | "John F. Kennedy: Friends and Foes"            | true
}

// A chapter's book whose title has several sentences can seem to hold a second entry.
fn seems_to_be_two(text: Str) -> Bool {
  _ = citation.read(split(text)) catch doubt { return doubt.reason is :two_entries }
  false
}

test "no part of a title goes into the place that a comma parts it from" {
  form = each(
    "Lee, B. (1998) BOOK.",
    "Lee, Bo. 1998. BOOK, pp. 1-9.",
    "Abel, N. (1998) 'Naps', in Lee, B. (ed.) BOOK, pp. 21-8.",
  )

  title = each(LongTitle.all)
  for place in ["Leeds", "Cambridge, MA", "London and New York", "Garden City, New York"] {
    for publisher in ["Ash", "MIT Press", "Alfred A. Knopf"] {
      expected: List<Text?> = [title.text, place, publisher]
      entry = form.replace("BOOK", "{title.text}, {place}: {publisher}")

      // A chapter's publisher never has a colon, so there "Kennedy:" can't be its place.
      is_chapter = form.contains("Naps")
      is_in_doubt = title.is_hard and not (is_chapter and title is :short_colon)
      if not (is_chapter and seems_to_be_two(entry)) {
        expect book_fields(entry) == if is_in_doubt { none } else { expected }
      }

      // Braces around the title settle any doubt.
      expect book_fields(form.replace("BOOK", "\{{title.text}}, {place}: {publisher}")) == expected
    }
  }
}

test "no town goes into the title, and it's only in doubt if nothing shows it to be a town" {
  form = each("Lee, B. (1998) BOOK: Ash.", "B. Lee, BOOK: Ash, 1998.")
  (typed, braced, title) = each(
    ("Sleep in rats.", `{Sleep in rats}.`, "Sleep in rats"),
    ("Who Sleeps?", `{Who Sleeps?}`, "Who Sleeps?"),
  )

  (place, is_shown) = each(
    ("Garden City, New York", true),
    ("Berlin, Göttingen, Heidelberg", true),
    ("Cambridge, Mass., London", true),
    ("Armonk, NY, London", true),
    ("Oxford, UK; Malden, MA, London", true),
    ("Armonk, New York", false),
    ("Cold Spring Harbor, New York", false),
    ("Croton on Hudson, New York", false),
    ("The Bronx, New York", false),
    ("London and Armonk, New York", false),
    ("Milton Park, Abingdon, Oxon", false),
  )

  expected: List<Text?> = [title, place, "Ash"]
  expect book_fields(form.replace("BOOK", "{typed} {place}"))
    == if is_shown { expected } else { none }

  // After a comma, braces could hold one more author, so it takes a stop after the names too.
  with_braces = form.replace("BOOK", "{braced} {place}")
  expect (book_fields(with_braces) else expected) == expected
  expect book_fields(with_braces.replace("B. Lee,", "B. Lee.")) == expected
}

test "a town before a known one is never given to a title that has a stop or a comma too" {
  title = each("John F. Kennedy and Europe", "Sleep in Rats")
  expect book_fields("Lee, B. (1998) {title}, Armonk, New York: Ash Press.") is none
}

test "a known town may have an unknown one beside it" {
  expect read("Lee, B. (1998) Who Sleeps? Rats and Mice, Oxford and Malden, MA: Blackwell.").title
    == "Who Sleeps? Rats and Mice"
}

test "the start of a title with a stop in it isn't given to an author who has initials" {
  title = each(LongTitle.all)
  for names in ["Lee, B.", "Lee B.", "B. Lee.", "B. Lee,", "Lee, Bo."] {
    for source in [", London: Penguin", ". Vol. 2, Leeds: Ash", ", vol. 2, Random House"] {
      // With its title missing, the entry is flagged.
      if book_fields("{names} {title.text}{source}, 1998.") is some([some(found), ..]) {
        expect found == title.text
      }
    }
  }
}

test "a short title doesn't run on to an initial in its publisher" {
  expect read("Lee, B. (1998) Sleep, New York: Alfred A. Knopf.").title == "Sleep"
}

// places.has_town_shape gives the reasons.
test "what could be a town after a quoted title differs from what could be one after any other"
    with scenarios {
  expect_list(
    typed: [
      `Abel, Nina. "Naps." The Bronx, London: Penguin, 1998, pp. 1-9.`,
      "Baum, A. (1998) Sleep. The Bronx, London: Penguin.",
      `Cole, Dan. "Naps." Army in Rome, London: Penguin, 1998, pp. 1-9.`,
      "Dunn, E. (1998) Sleep. Army in Rome, London: Penguin.",
    ],
    listed: [
      "C | Abel 1998 | Naps | The Bronx | London: Penguin",
      "B | Dunn 1998 | Sleep. Army in Rome | London: Penguin",
    ],
    reported: [
      "line 2: set aside: the title could end in more than one place",
      "line 3: set aside: this could be the title of a chapter's book",
    ],
    style_text: [
      `article = A | {label} | {title}`,
      `book = B | {label} | {title} | [{place}: ]{publisher}`,
      `chapter = C | {label} | {title} | {book_title} | [{place}: ]{publisher}`,
    ].join("\n"),
  )
}
