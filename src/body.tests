fn describe(body: Body) -> Text {
  fields = [body.title, body.place, body.source].map(field => field else "_")
  edition = if body.edition is some(text) { " ({text})" } else { "" }
  "{body.kind.name} {fields.join("|")}{edition}"
}

fn shown(text: Str, numbering: Numbering = :nothing) -> Text {
  readings(split(text), Context { numbering }).map(body => describe(body)).join(" or ")
}

fn before_volume(text: Str) -> Text { shown(text, numbering: :of_journal) }

test "a title and a journal" {
  for typed in [
    "Sleep in rats. Brain.",
    `"Sleep in rats." Brain`,
    "‘Sleep in rats’, Brain,",
    "Sleep in rats, Brain,",
  ] {
    expect before_volume(typed) == "article Sleep in rats|_|Brain"
  }

  expect before_volume("Does it work? A trial. eLife.") == "article Does it work? A trial|_|eLife"
  expect before_volume("Sleep in the U.S. J. Biol. Chem.")
    == "article Sleep in the U.S.|_|J. Biol. Chem."
  expect before_volume(`"Sleep," IOP Conf. Ser.: Mater. Sci. Eng.,`)
    == "article Sleep|_|IOP Conf. Ser.: Mater. Sci. Eng."
  expect before_volume("Sleep. J Exp Psychol: General.") == "article Sleep|_|J Exp Psychol: General"
}

test "a title and a publisher" {
  expect shown("Sleep: A History. Cambridge, MA: MIT Press,")
    == "book Sleep: A History|Cambridge, MA|MIT Press"
  expect shown("Life of John F. Kennedy. New York: Alfred A. Knopf.")
    == "book Life of John F. Kennedy|New York|Alfred A. Knopf"
  expect shown("Sleep. New York: A. A. Knopf.") == "book Sleep|New York|A. A. Knopf"
  expect shown("Sleep. Penguin.") == "book Sleep|_|Penguin"
  expect shown("Sleep. UP of Kentucky,") == "book Sleep|_|UP of Kentucky"
  expect shown("Sleep. Lexington: UP of Kentucky,") == "book Sleep|Lexington|UP of Kentucky"
  expect shown("Sleep, London: Penguin.") == "book Sleep|London|Penguin"
}

test "a place after the publisher" {
  expect shown("Sleep. Macmillan, Collier and Co., London.")
    == "book Sleep|London|Macmillan, Collier and Co."
  expect shown("Sleep, 2nd edn. Springer, Berlin") == "book Sleep|Berlin|Springer (2nd)"
  expect shown("Sleep. Anchor Books, Vintage Classics.")
    == "book Sleep|_|Anchor Books, Vintage Classics"
  expect shown("Sleep. Prentice Hall, London.") == "book Sleep|_|Prentice Hall, London"
  expect shown("Sleep. UP of Kentucky, Lexington.") == "book Sleep|_|UP of Kentucky, Lexington"
  expect before_volume("Sleep. Books, Leeds") == "article Sleep|_|Books, Leeds"
}

test "a place after the publisher doesn't show where the title ends" {
  expect shown("Sleep. Books, Dreams and Time. Ash.").contains(" or ")
  expect shown("Men, Books, and Libraries, Ash,").contains(" or ")
}

test "an edition is read only if it's set off from the title" {
  expect shown("Sleep (2nd ed.). Ash.") == "book Sleep|_|Ash (2nd)"
  expect shown("Sleep. Third edition. Leeds: Ash;") == "book Sleep|Leeds|Ash (Third)"
  expect shown("Collecting the first edition. Leeds: Ash.")
    == "book Collecting the first edition|Leeds|Ash"
}

test "a missing title or source isn't made out of the other" {
  expect before_volume("Sleep in rats, mice and men.") == "article Sleep in rats, mice and men|_|_"
  expect before_volume("Phys. Rev. Lett.") == "article _|_|Phys. Rev. Lett."
  expect shown("Eats, Shoots and Leaves.") == "book Eats, Shoots and Leaves|_|_"
  expect shown("Sleep: A History.") == "book Sleep: A History|_|_"
  expect shown("London: Penguin.") == "book _|London|Penguin"
}

test "words that could be divided or named in two ways have both readings" {
  expect before_volume("Sleep. Part II. Brain.")
    == "article Sleep|_|Part II. Brain or article Sleep. Part II|_|Brain"
  expect before_volume("Memory.") == "article _|_|Memory or article Memory|_|_"
  expect shown("Sleep. Growing Up.") == "article Sleep|_|Growing Up or book Sleep|_|Growing Up"
  expect shown("Sleep. Series P.") == "article Sleep|_|Series P or book Sleep|_|Series P"
  expect shown("Sleep. Nature.") == "article Sleep|_|Nature or book Sleep|_|Nature"
}

test "a subtitle or a stray number isn't read as a journal" {
  expect before_volume("Sleep. A review.") == ""
  expect before_volume("Sleep. Brain 12,") == ""
}
