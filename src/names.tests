import ./words { split }

fn describe(name: Name) -> Text {
  suffix = if name.suffix is some(text) { "/{text}" } else { "" }
  if name.given.is_empty() { name.surname } else { "{name.surname}/{name.given.join(" ")}{suffix}" }
}

// Shows each reading as "surname/given + surname/given", with "or" between readings.
fn shown(text: Str) -> Text {
  readings(split(text))
    .map(list => list.authors.names.map(name => describe(name)).join(" + "))
    .join(" or ")
}

test "each layout gives the same authors" {
  typed = each(
    "Smith JA, van der Berg P.",
    "Smith J.A., van der Berg P.",
    "Smith, J. A., & van der Berg, P.",
    "Smith, JA; Berg, P. van der",
    "Smith, J.A. and P. van der Berg",
    "J. A. Smith and P. van der Berg,",
  )
  expect shown(typed) == "Smith/J. A. + van der Berg/P."
}

test "particles stay with the surname" {
  expect shown("Beethoven, Ludwig van") == "van Beethoven/Ludwig"
  expect shown("Ludwig van Beethoven") == "van Beethoven/Ludwig"
  expect shown("P. Van Der Berg") == "Van Der Berg/P."
  expect shown("José Ortega y Gasset") == "Ortega y Gasset/José"
  expect shown("d'Alembert J, al-Farabi A, St. John K")
    == "d'Alembert/J. + al-Farabi/A. + St. John/K."
  expect shown("DE LA CRUZ J, WANG XY") == "DE LA CRUZ/J. + WANG/X. Y."
}

test "particles after the initials of a name that has no comma" {
  expect shown("Berg P Van der, Smith J") == "Van der Berg/P. + Smith/J."
  expect shown("Mises L Von") == "Von/Mises L. or Von Mises/L."
  expect shown("Quoc V. Le") == "Le/Quoc V."
}

test "a name that is also a particle or a keyword" {
  expect shown("Le T, Du DA, Bank ED") == "Le/T. + Du/D. A. + Bank/E. D."
  expect shown("Smith, Al, and Ben Jones") == "Smith/Al + Jones/Ben"
  expect shown("Smith, Ed") == "Smith/Ed"
  expect shown("Smith, J. Ben") == "Smith/J. Ben"
  expect shown("John E. Smith") == "Smith/John E."
}

test "a suffix such as Jr. stays with its name" {
  for typed in ["King ML Jr", "King, M. L., Jr.", "King Jr., M. L.", "M. L. King, Jr."] {
    expect shown(typed) == "King/M. L./Jr."
  }

  expect shown("Ivanov II, Ford H II, Smith JR") == "Ivanov/I. I. + Ford/H./II + Smith/J. R."
}

test "organizations and lone surnames" {
  expect shown("Food and Drug Administration.") == "Food and Drug Administration"
  expect shown("Smith J; ALLHAT Study Group") == "Smith/J. + ALLHAT Study Group"
  expect shown(`{Acme Widgets}`) == "Acme Widgets"
  expect shown(`{Acme Widgets}, Lee, J.`) == "Acme Widgets + Lee/J."
  expect shown("OECD") == "OECD"
  expect shown("Smith, Jones and de Vries") == "Smith + Jones + de Vries"
}

test "et al. and editors" {
  [list] = readings(split("Smith J, et al., editors.")) else panic("expected one reading")
  expect list.authors.names.size == 1 and list.authors.has_more and list.authors.are_editors
}

test "a name that can be read two ways gives both, unless braces settle it" {
  expect shown("Gabriel García Márquez") == "Márquez/Gabriel García or García Márquez/Gabriel"
  expect shown("John Smith, Mary Jones") == "John Smith/Mary Jones or Smith/John + Jones/Mary"
  expect shown("SMITH, IAN") == "SMITH/I. A. N. or SMITH/IAN"
  expect shown(`Gabriel {García Márquez}`) == "García Márquez/Gabriel"
  expect shown(`John Maynard {Keynes}`) == "Keynes/John Maynard"
}

test "text with no name's shape isn't a list of names" {
  for typed in ["", "Sleep in rats", "Smith J and", "& Smith J", "J. A.", "et al.", "Jr."] {
    expect shown(typed) == ""
  }
}

test "Ed. after a lone surname is a given name" { expect shown("Meyer, Ed.,") == "Meyer/Ed" }

test "a surname that is also a particle doesn't take in its initials" {
  expect shown("Vander AJ, Sherman JH") == "Vander/A. J. + Sherman/J. H."
  expect shown("Du XY") == "Du/X. Y."
  expect shown("Le GOFF, Jacques") == "Le GOFF/Jacques"
}
