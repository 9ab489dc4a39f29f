fn shown(text: Str) -> Text {
  split(text).map(entry => "{entry.line}:{words.as_typed(entry.words)}").join("|")
}

test "each line is an entry, whatever ends it" {
  expect shown("a b\n\nc\r\nd\re") == "1:a b|3:c|4:d|5:e"
  expect shown(" \n\u{a0}\n") == ""
}

test "a line that is indented further continues its entry" {
  expect shown("a\n  b\n\tc\nd") == "1:a b c|4:d"
  expect shown("  a\n  b\n    c\n\n    d") == "1:a|2:b c|5:d"
}

test "list numbers and bullets are dropped" {
  expect shown(" 9. a\n10) b\n[11] c\n• d\n12 e\n(1998). f\n13.")
    == "1:a|2:b|3:c|4:d|5:12 e|6:(1998). f|7:13."
}

type Indent = Int where 0 <= it <= 3

test "every line's words are in an entry, once and in order" (lines: List<(Indent, Bool)>) {
  var text = "", typed = List<Text>()
  for at, (indent, is_blank) in lines {
    text.add(" ".repeat(indent) + (if is_blank { "\n" } else { "line{at + 1}\n" }))
    if not is_blank { typed.push("line{at + 1}") }
  }

  expect split(text).flat_map(entry => entry.words.map(word => word.typed)) == typed
  for entry in split(text) { expect entry.words[0].typed == "line{entry.line}" }
}
