// Restyles a whole list: reads each entry, and then sorts, labels and writes those that are clear.
import unicode
import ./citation
import ./doubt { Doubt }
import ./entries { Entry }
import ./labels { Label, full_text }
import ./order
import ./style { Style }
import ./template { Field }
import ./words { between }
import ./work { Authors, Work }
import ./wraps
import ./writer

pub type Finding =
  | set_aside(Entry, Doubt)
  | missing(label: Text, fields: List<Field>)
  | repeats(line: Int)
  | resembles(line: Int)
  // These two words may be one, which the end of a line has cut.
  | broken(words: Text)
  // The text may still cite the work by the letter that it was typed with.
  | relettered(typed: Text, label: Text)

// Something that the editor has to look at, in the entry that begins on `line`.
pub data Flag { line: Int, finding: Finding }

// A work in the finished list, from the entry that begins on `line`.
pub data Reference { line: Int, work: Work, label: Label, text: Text }

// The flags are in order of their lines.
pub data Restyled { references: List<Reference>, flags: List<Flag> }

pub fn Restyled.texts(self) -> List<Text> { @references.map(reference => reference.text) }

// `broken` has the words around each line break that may be inside a word or a link.
data Cited { line: Int, work: Work, broken: List<Text> }

spec fn is_set_aside(flags: [Flag], line: Int) -> Bool {
  any flag in flags { flag.line == line and flag.finding is :set_aside(_, _) }
}

spec fn is_repeat_of(flags: [Flag], line: Int, first_line: Int) -> Bool {
  any flag in flags {
    flag.line == line and flag.finding is :repeats(other) and other == first_line
  }
}

spec fn is_reported_missing(flags: [Flag], line: Int, missing: [Field]) -> Bool {
  any flag in flags {
    flag.line == line and flag.finding is :missing(_, fields) and fields == missing
  }
}

// Fails with a Doubt unless the entry has one reading, and the style has a line for it.
fn read_entry(entry: Entry, above: Authors, style: Style) -> Work {
  // A clear entry is refused just if it's a chapter, and the style has no line for one.
  claim if citation.read(entry.words, above) returns clear {
    fails == (clear.kind is :chapter and style.chapter is none) and if succeeds { result == clear }
  }

  work = citation.read(entry.words, above)
  if style.template_for(work.kind) is none {
    fail Doubt.at(:no_chapter_line, between(0, entry.words.size))
  }

  work
}

// Returns the entries that can be listed, and a flag for each of the others.
fn read_entries(entries: [Entry], style: Style) -> (List<Cited>, List<Flag>) {
  claim every entry in entries {
    result.0.any(cited => cited.line == entry.line) or is_set_aside(result.1, entry.line)
  }

  var read = List<Cited>(), flags = List<Flag>(), above = Authors {}
  for entry in entries {
    work = read_entry(entry, above, style) catch doubt {
      above = Authors {}
      flags.push(Flag { line: entry.line, finding: :set_aside(entry, doubt) })
      continue
    }

    above = work.authors
    read.push(Cited { line: entry.line, work, broken: wraps.find(entry.lines, work.pages) })
  }

  (read, flags)
}

// Two entries are one work only if they agree on everything but case and the old list's letter.
fn identity(work: Work) -> Text {
  unicode.name_key("{Work { ..work, year: none }} {work.year?.text() else ""}")
}

// Keeps the first of each work. Entries that differ in a detail may be different works, so both
// stay, and the editor is asked to look.
fn without_repeats(list: [Cited]) -> (List<Cited>, List<Flag>) {
  claim every kept in result.0 { list.has(kept) }

  // A work is only left out for one that is the same, and that one is kept.
  claim every cited in list {
    result.0.has(cited) or any kept in result.0 {
      is_repeat_of(result.1, cited.line, kept.line) and identity(kept.work) == identity(cited.work)
    }
  }

  claim every j in 0..result.0.size {
    every i in 0..j { identity(result.0[i].work) != identity(result.0[j].work) }
  }

  var kept = List<Cited>(), flags = List<Flag>()
  var identical = Map<Text, Int>(), similar = Map<Text, Int>()
  for at, cited in list {
    invariant every each in kept { list.has(each) and identical.has(identity(each.work)) }
    invariant every known, first_line in identical {
      any each in kept { each.line == first_line and identity(each.work) == known }
    }

    invariant every done in list[..at] {
      kept.has(done) or any each in kept {
        is_repeat_of(flags, done.line, each.line) and identity(each.work) == identity(done.work)
      }
    }

    Cited { line, work, .. } = cited
    key = identity(work)
    if identical.get(key) is some(first_line) {
      flags.push(Flag { line, finding: :repeats(first_line) })
      continue
    }

    identical[key] = line
    kept.push(cited)
    if work.title is none { continue }
    similar_line = similar.get_or_insert("{order.work_key(work, skips_particles: false)}", line)
    if similar_line != line { flags.push(Flag { line, finding: :resembles(similar_line) }) }
  }

  (kept, flags)
}

// Labels and writes each work, and flags what it lacks, a broken word or a letter that has changed.
fn write_list(take list: List<Cited>, style: Style) -> (List<Reference>, List<Flag>) {
  claim result.0.size == (old list).size
  claim every at, cited in old list {
    result.0[at].line == cited.line and result.0[at].work == cited.work
  }

  claim result.0.map(listed => listed.label)
    == labels.assign((old list).map(cited => cited.work), style.label_separator)
  claim every listed in result.0 {
    if writer.write(listed.work, listed.label, style) returns written {
      listed.text == written.text
        and (written.missing.is_empty()
          or is_reported_missing(result.1, listed.line, written.missing))
    }
  }

  assigned = labels.assign(list.map(cited => cited.work), style.label_separator)
  var references = List<Reference>(), flags = List<Flag>()
  for at, cited in take list {
    Cited { line, work, broken } = take cited
    label = assigned[at]
    written = writer.write(work, label, style)
    flags.append(broken.map(words => Flag { line, finding: :broken(words) }))
    if work.year is some(:dated(number, typed)) and not typed.is_empty() and typed != label.suffix {
      flags.push(Flag { line, finding: :relettered("{number}{typed}", label.text()) })
    }

    if not written.missing.is_empty() {
      flags.push(Flag { line, finding: :missing(label.text(), written.missing) })
    }

    references.push(Reference { line, work, label, text: written.text })
  }

  (references, flags)
}

fn in_filing_order(take list: List<Cited>, style: Style) -> List<Cited> {
  claim is_permutation(result, old list)

  list.sort_by(
    cited => (order.work_key(cited.work, style.skips_particles), order.tie_key(cited.work))
  )
  list
}

fn in_line_order(take flags: List<Flag>) -> List<Flag> {
  claim is_permutation(result, old flags)
  claim every line: Int { is_set_aside(result, line) == is_set_aside(old flags, line) }
  claim every line: Int {
    every first_line: Int {
      is_repeat_of(result, line, first_line) == is_repeat_of(old flags, line, first_line)
    }
  }

  flags.sort_by(flag => flag.line)
  flags
}

pub fn restyle(text: Str, style: Style) -> Restyled {
  // No entry vanishes. It's listed, or set aside, or reported to repeat one that is listed.
  claim every entry in entries.split(text) {
    is_set_aside(result.flags, entry.line) or any listed in result.references {
      listed.line == entry.line or is_repeat_of(result.flags, entry.line, listed.line)
    }
  }

  // What was read from an entry is in the list, under its own line or the one that it repeats.
  claim every cited in read_entries(entries.split(text), style).0 {
    any listed in result.references {
      (listed.line == cited.line and listed.work == cited.work)
        or (is_repeat_of(result.flags, cited.line, listed.line)
          and identity(listed.work) == identity(cited.work))
    }
  }

  // Each work has the label that it was assigned, and no two have the same.
  claim result.references.map(listed => listed.label)
    == labels.assign(result.references.map(listed => listed.work), style.label_separator)
  claim every j in 0..result.references.size {
    every i in 0..j {
      full_text(result.references[i].label) != full_text(result.references[j].label)
    }
  }

  // It's written with that label, and what it lacks is reported.
  claim every listed in result.references {
    if writer.write(listed.work, listed.label, style) returns written {
      listed.text == written.text
        and (written.missing.is_empty()
          or is_reported_missing(result.flags, listed.line, written.missing))
    }
  }

  (read, doubts) = read_entries(entries.split(text), style)
  (kept, repeats) = without_repeats(read)
  spec (unsorted, left_out) = (kept, repeats)
  (references, gaps) = write_list(in_filing_order(kept, style), style)
  flags = in_line_order(doubts + repeats + gaps)
  prove every cited in unsorted {
    any listed in references { listed.line == cited.line and listed.work == cited.work }
  }

  prove every line: Int {
    every first_line: Int {
      if is_repeat_of(left_out, line, first_line) { is_repeat_of(flags, line, first_line) }
    }
  }

  Restyled { references, flags }
}
