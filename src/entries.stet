// Divides a typed bibliography into entries.
import unicode
import ./words { Word }

// `line` is the number of the entry's first line. Its `lines` have no space at their ends.
pub data Entry { line: Int, lines: List<Text>, words: List<Word> } where not words.is_empty()

// Returns true for a bullet, or the "12.", "12)" or "[12]" of a numbered list.
fn is_list_mark(word: Word) -> Bool {
  number = word.typed.trim_prefix("[").trim_end_chars(ascii_set(".)]"))
  word.typed is "-" | "*" | "•" or (number != word.typed and number.parse_digits(10) is not none)
}

// Each line is an entry, unless it's indented further than the entry above and so continues it.
pub fn split(text: Str) -> List<Entry> {
  // An entry is known by its line, so no two may share one.
  claim every j in 0..result.size {
    every i in 0..j { result[i].line < result[j].line }
  }

  var texts = List<(Int, List<Text>)>(), entry_indent: Int? = none
  for index, line in text.replace("\r\n", "\n").replace("\r", "\n").lines() {
    invariant every each in texts { each.0 <= index }
    invariant every j in 0..texts.size {
      every i in 0..j { texts[i].0 < texts[j].0 }
    }

    (space, rest) = unicode.split_prefix_where(line, c => c.is_space())
    typed = unicode.nfc(unicode.trim_where(rest, c => c.is_space()))
    if typed.is_empty() {
      entry_indent = none
    } else if entry_indent is some(indent) and space.char_count() > indent {
      texts[texts.size - 1].1.push(typed)
    } else {
      texts.push((index + 1, [typed]))
      entry_indent = space.char_count()
    }
  }

  texts.map(((line, lines)) => {
    var all = words.split(lines.join(" "))
    if all.size > 1 and is_list_mark(all[0]) { _ = all.remove(0) }
    Entry { line, lines, words: all }
  })
}
