const minimal = "article = \{year}\nbook = \{label}\n"

fn mistake_in(text: Str) -> Text {
  _ = parse(text) catch e { return e.message }
  "none"
}

test "settings have defaults, and quotation marks keep spaces" {
  style =
    parse("# A comment\n\n{minimal}last_separator = \", & \"\ndash = --\nsort_by_particles = no")
  expect style.separator == ", "
    and style.last_separator == ", & "
    and style.author_names.pair_separator == ", & "
  expect style.dash == "--" and style.skips_particles
  expect not parse(minimal).skips_particles
}

test "a mistake is reported with its line" {
  expect mistake_in(`article = {year}`) == "there's no line for book"
  expect mistake_in("{minimal}dash") == "line 3: expected SETTING = VALUE"
  expect mistake_in("{minimal}book = x") == "line 3: book is set twice"
  expect mistake_in("{minimal}sort_by_particles = maybe") == "line 3: expected yes or no"
  expect mistake_in("{minimal}dashes = -").starts_with("line 3: dashes isn't a setting")
  expect mistake_in(`article = {year} {place}`).starts_with(`line 1: {place} isn't a field here`)
}

test "a style can't leave out the surnames or the letters" {
  expect mistake_in("{minimal}name = \{initials}")
    == `line 3: this needs {surname}, outside any optional part`
  expect mistake_in(`article = {title}[ {year}]`)
    == `line 1: this needs {year} or {label}, outside any optional part`
}

test "a chapter's three fields are allowed on its line alone" {
  field = each(`{book_title}`, `{editors}`, `{editor_mark}`)
  expect mistake_in("{minimal}chapter = \{year} \{place} \{edition} {field}") == "none"
  expect mistake_in("article = {field}").starts_with("line 1: {field} isn't a field here")
  expect mistake_in("article = \{year}\nbook = {field}")
    .starts_with("line 2: {field} isn't a field")
}

test "a chapter's line has the rules of a book's, and an editor's name those of an author's" {
  expect mistake_in("{minimal}chapter = \{title}")
    == `line 3: this needs {year} or {label}, outside any optional part`
  expect mistake_in("{minimal}chapter = \{journal}").starts_with(`line 3: {journal} isn't a field`)
  expect mistake_in("{minimal}editor_name = \{initials}")
    == `line 3: this needs {surname}, outside any optional part`
}

test "page_digits is all, 2 or 1" {
  expect parse(minimal).page_digits is none
  expect parse("{minimal}page_digits = all").page_digits is none
  expect parse("{minimal}page_digits = 2").page_digits == 2
  expect parse("{minimal}page_digits = 1").page_digits == 1

  value = each("0", "3", "-1", "+1", "01", "1.0", "All", "one", "")
  expect mistake_in("{minimal}page_digits = {value}") == "line 3: expected all, 2 or 1"
}
