fn filled(text: Str) -> Text {
  values =
    Map<Field, Text>.of_pairs([(:title, "Why sleep?"), (:journal, "Brain Res."), (:volume, "12")])
  template = parse(text, [:title, :journal, :volume, :issue]) catch e { return e.message }
  template.fill(values)
}

test "an optional part is left out with its missing field" {
  expect filled(`[vol. {volume}][, no. {issue}].`) == "vol. 12."
}

test "a missing field that isn't optional leaves a mark" {
  expect filled(`{volume}({issue}).`) == "12([issue?])."
}

test "a stop isn't doubled" {
  expect filled(`{title}. {journal}[ {issue}]. {volume}.`) == "Why sleep? Brain Res. 12."
}

test "a doubled bracket stands for itself" {
  expect filled(`[[{volume}]] \emph{{{title}}}`) == `[12] \emph{Why sleep?}`
}

test "a template with a mistake is refused" {
  expect filled(`{titel}`)
    == `{titel} isn't a field here. The fields are title, journal, volume, issue`
  expect filled(`{title`) == `a { isn't closed`
  expect filled(`[{title}`) == "a [ isn't closed"
  expect filled(`{title}]`) == "a ] is out of place. To print one, write ]]"
  expect filled(`[a [b] c]`) == "a [ is out of place. To print one, write [["
}
