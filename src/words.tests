fn cores(text: Str) -> Text { split(text).map(word => word.core).join("|") }
fn initials_of(text: Str) -> Text { split(text)[0].initials()?.join(" ") else "none" }

test "punctuation is kept apart from its word" {
  expect cores("Smith,\u{a0}J.A.,  (1998).") == "Smith|J.A|(1998)"
  expect join(split("London : Penguin")) == "London: Penguin"
  expect join(split("J. Biol. Chem.,")) == "J. Biol. Chem"
}

test "braces hold words together" {
  expect cores(`by {Acme Inc.}, 1998`) == "by|Acme Inc.|1998"
  expect join(split(`{Sleep. Part II}. Brain`)) == "Sleep. Part II. Brain"
}

test "braces that aren't around whole words are ordinary characters" {
  expect cores(`{a b`) == `{a|b`
  expect cores(`{a b}c {} d}`) == `{a|b}c|{}|d}`
}

test "initials are read however they're punctuated" {
  for typed in ["JA", "J.A.", "J.A", "JA,"] { expect initials_of(typed) == "J. A." }
  for typed in ["J-P", "J.-P."] { expect initials_of(typed) == "J.-P." }
  expect initials_of("É.") == "É."
  for typed in ["Jo", "UNESCO", "-J", "J-", "...", `{JA}`] { expect initials_of(typed) == "none" }
}

test "splitting loses nothing but spaces" (text: Text) {
  expect as_typed(split(text)) == unicode.words(text).join(" ")
}

test "words are cut after each of the marks, and at no other punctuation" {
  typed = split("Oxford, U.K.; St. Louis, MO: Ash")
  expect parts(typed, ascii_set(",;")).map(part => as_typed(part))
    == ["Oxford,", "U.K.;", "St. Louis,", "MO: Ash"]
  expect as_typed(first_part(typed, ":")) == "Oxford, U.K.; St. Louis, MO:"
  expect first_part(typed[..3], ":").size == 3 and parts([], ",").is_empty()
}
