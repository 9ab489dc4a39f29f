import ./words { as_typed, split }

// Shows a strong break as | and a weak one as /.
fn shown(text: Str, uses_commas: Bool = false) -> Text {
  var typed = split(text)
  for found in find(typed, uses_commas) {
    typed[found.at - 1].typed.add(if found.is_weak { " /" } else { " |" })
  }

  as_typed(typed)
}

fn expect_breaks(marked: Str) {
  expect shown(marked.replace(" |", "").replace(" /", "")) == marked
}

test "a title can end with any sentence" {
  expect_breaks("Does it work? | A trial. | Lancet")
  expect_breaks("Lack of vitamin D. | J. Nutr.")
  expect_breaks("Social behaviour. | I. | J Theor Biol")
  expect_breaks("Fatigue in MS. | Brain")
  expect_breaks("Raging Bull. | Film Quarterly")
}

test "the stop of an abbreviation is not a break" {
  expect_breaks("Growth of E. coli vs. yeast. | N. Engl. J. Med.")
  expect_breaks("Dr. Jekyll and Mr. Hyde. | New York: W. W. Norton")
  expect_breaks("Moths. | J. Lepid. Soc.")
  expect_breaks("Phys. Rev. Lett.")
}

test "quotation marks and braces hold a title together" {
  expect_breaks(`"Sleep. Part II." | Acarol. Scr.`)
  expect_breaks(`"Signals," | Bell Syst. Tech. J.`)
  expect_breaks("'The boys' club. A study', | Brain")
  expect_breaks(`{Sleep. Part II}. | Brain. Supplement`)
  expect_breaks(`"Who Am I?" | Identity in Teens. | Brain`)
}

test "commas count only where they seem to separate fields" {
  expect_breaks("Sleep, / dreams and time, / Brain")
  expect_breaks("Sleep, dreams. | Learning, Memory, and Cognition")
  expect shown("Moths. Austin, TX: Ash", uses_commas: true) == "Moths. | Austin, TX: Ash"
  expect shown("Moths, Acarol. Scr.", uses_commas: true) == "Moths, / Acarol. | Scr."
}

test "only a title's outer quotation marks are removed" {
  expect unquoted(split("“On “Hamlet” again”,")) == "On “Hamlet” again"
  expect unquoted(split("'The boys' club',")) == "The boys' club"
  expect unquoted(split(`"Nature" and "Nurture"`)) is none
  expect unquoted(split(`"Nature" in Wordsworth`)) is none
  expect unquoted(split("''")) is none
}
