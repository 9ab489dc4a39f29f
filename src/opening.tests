import ./words { as_typed, split }

// Shows the surnames, the year and the remaining text of each opening that has authors.
fn shown(text: Str) -> Text {
  typed = split(text)
  readings(typed)
    .filter(each => each.has_authors())
    .map(each => {
      surnames = each.list.authors.names.map(name => name.surname).join("+")
      "{surnames}|{each.date?.year.text() else "_"}|{as_typed(typed[each.end..])}"
    })
    .join(" or ")
}

test "the authors end at a year" {
  expect shown("Smith, J., & Lee, B. (1998a). Sleep") == "Smith+Lee|1998|Sleep"
  expect shown("Smith J (1998, March 4) Sleep") == "Smith|1998|Sleep"
  expect shown("Smith, J. (Ed.). (n.d.). Sleep") == "Smith|n.d.|Sleep"
  expect shown("Smith, J. (in press). Sleep") == "Smith|in press|Sleep"
}

test "the authors end at a stop, a colon or a quotation" {
  expect shown("Smith JA, Lee B, et al. Sleep in rats") == "Smith+Lee|_|Sleep in rats"
  expect shown("Smith, J. A. Sleep in rats") == "Smith|_|Sleep in rats"
  expect shown("Smith, J. Sleep: a history") == "Smith|_|Sleep: a history"
  expect shown("Smith, J. A. and T. Le. Sleep in rats") == "Smith+Le|_|Sleep in rats"
  expect shown("Berg, P. van der. Sleep in rats") == "van der Berg|_|Sleep in rats"
  expect shown("Smith, J., Lee, B.: Sleep in rats") == "Smith+Lee|_|Sleep in rats"
  expect shown(`J. Smith and B. Lee, "Sleep"`) == `Smith+Lee|_|"Sleep"`
}

test "the authors end at a comma" {
  expect shown("J. Smith, B. Lee, Sleep, dreams") == "Smith+Lee|_|Sleep, dreams"
  expect shown("Smith, J. and B. Lee, Sleep in rats") == "Smith+Lee|_|Sleep in rats"
  expect shown("Smith J, Sleep Study Group. Rats") == "Smith+Sleep Study Group|_|Rats"
}

test "an initial or a number that may belong to the title" {
  expect shown("Smith, J. E. coli in milk") == "Smith|_|E. coli in milk or Smith|_|coli in milk"
  expect shown("Orwell G. 1984. London") == "Orwell|1984|London or Orwell|_|1984. London"
}
