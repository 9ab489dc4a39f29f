// Restyles a whole list: reads each entry, and then sorts, labels and writes those that are clear.
import ./citation { Doubt }
import ./entries { Entry }
import ./labels
import ./order
import ./style { Style }
import ./template { Field }
import ./work { Work }
import ./writer

pub type Finding = set_aside(Entry, Doubt) | missing(label: Text, fields: List<Field>)

// Something that the editor has to look at, in the entry that begins on `line`.
pub data Flag { line: Int, finding: Finding }

// The flags are in order of their lines.
pub data Restyled { references: List<Text>, flags: List<Flag> }

data Cited { line: Int, work: Work }

// Returns the entries that have one reading, and a flag for each of the others.
fn read_entries(entries: [Entry]) -> (List<Cited>, List<Flag>) {
  claim every entry in entries {
    result.0.any(cited => cited.line == entry.line) or result.1.any(flag => flag.line == entry.line)
  }

  var read = List<Cited>(), flags = List<Flag>()
  for entry in entries {
    work = citation.read(entry.words) catch doubt {
      flags.push(Flag { line: entry.line, finding: :set_aside(entry, doubt) })
      continue
    }

    read.push(Cited { line: entry.line, work })
  }

  (read, flags)
}

pub fn restyle(text: Str, style: Style) -> Restyled {
  var (list, flags) = read_entries(entries.split(text))
  list.sort_by(
    cited => (order.work_key(cited.work, style.skips_particles), order.tie_key(cited.work))
  )

  var references = List<Text>()
  for at, label in labels.assign(list.map(cited => cited.work), style.label_separator) {
    Cited { line, work } = list[at]
    written = writer.write(work, label, style)
    references.push(written.text)
    if not written.missing.is_empty() {
      flags.push(Flag { line, finding: :missing(label.text(), written.missing) })
    }
  }

  flags.sort_by(flag => flag.line)
  Restyled { references, flags }
}
