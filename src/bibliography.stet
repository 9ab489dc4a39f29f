// Restyles a whole list: reads each entry, and then sorts, labels and writes those that are clear.
import unicode
import ./citation { Doubt }
import ./entries { Entry }
import ./labels
import ./order
import ./style { Style }
import ./template { Field }
import ./work { Authors, Work }
import ./writer

pub type Finding =
  | set_aside(Entry, Doubt)
  | missing(label: Text, fields: List<Field>)
  | repeats(line: Int)
  | resembles(line: Int)
  // The text may still cite the work by the letter that it was typed with.
  | relettered(typed: Text, label: Text)

// Something that the editor has to look at, in the entry that begins on `line`.
pub data Flag { line: Int, finding: Finding }

// The flags are in order of their lines.
pub data Restyled { references: List<Text>, flags: List<Flag> }

data Cited { line: Int, work: Work }

// Returns the entries that have one reading, and a flag for each of the others.
fn read_entries(entries: [Entry]) -> (List<Cited>, List<Flag>) {
  claim every entry in entries {
    result.0.any(cited => cited.line == entry.line) or result.1.any(flag => flag.line == entry.line)
  }

  var read = List<Cited>(), flags = List<Flag>(), above = Authors {}
  for entry in entries {
    work = citation.read(entry.words, above) catch doubt {
      above = Authors {}
      flags.push(Flag { line: entry.line, finding: :set_aside(entry, doubt) })
      continue
    }

    above = work.authors
    read.push(Cited { line: entry.line, work })
  }

  (read, flags)
}

// Two entries are one work only if they agree on everything but case and the old list's letter.
fn identity(work: Work) -> Text {
  unicode.name_key("{Work { ..work, year: none }} {work.year?.text() else ""}")
}

// Keeps the first of each work. Entries that differ in a detail may be different works, so both
// stay, and the editor is asked to look.
fn without_repeats(list: [Cited], edit flags: List<Flag>) -> List<Cited> {
  var kept = List<Cited>(), identical = Map<Text, Int>(), similar = Map<Text, Int>()
  for cited in list {
    Cited { line, work } = cited
    first_line = identical.get_or_insert(identity(work), line)
    if first_line != line {
      flags.push(Flag { line, finding: :repeats(first_line) })
      continue
    }

    kept.push(cited)
    if work.title is none { continue }
    similar_line = similar.get_or_insert("{order.work_key(work, skips_particles: false)}", line)
    if similar_line != line { flags.push(Flag { line, finding: :resembles(similar_line) }) }
  }

  kept
}

pub fn restyle(text: Str, style: Style) -> Restyled {
  var (read, flags) = read_entries(entries.split(text))
  var list = without_repeats(read, edit flags)
  list.sort_by(
    cited => (order.work_key(cited.work, style.skips_particles), order.tie_key(cited.work))
  )

  var references = List<Text>()
  for at, label in labels.assign(list.map(cited => cited.work), style.label_separator) {
    Cited { line, work } = list[at]
    written = writer.write(work, label, style)
    references.push(written.text)
    if work.year is some(:dated(number, typed)) and not typed.is_empty() and typed != label.suffix {
      flags.push(Flag { line, finding: :relettered("{number}{typed}", label.text()) })
    }

    if not written.missing.is_empty() {
      flags.push(Flag { line, finding: :missing(label.text(), written.missing) })
    }
  }

  flags.sort_by(flag => flag.line)
  Restyled { references, flags }
}
