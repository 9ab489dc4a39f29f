// Checks the whole of what comes back from known works, in each style.
import ../bibliography { Restyled }
import ../report
import ./samples { Field, Sample, Source, Span, Title, Typing, is_like_year, run }

// With no bracket or quotation, a comma doesn't end names that are spelled out. Returns true if the
// entry was misread in one of the two ways that README.md warns of.
fn is_known_misreading(sample: Sample, result: Restyled) -> Bool {
  if not sample.is_spelled_out or sample.typing is not :ieee or sample.source.is_journal {
    return false
  }

  [listed] = result.references else return false
  names = sample.typed_authors()
  if listed.work.title?.starts_with("{names}, ") == true {
    return result.flags.any(flag => report.describe(flag).contains("has no authors"))
  }

  // "Thanh Le, Sleep. Part II" has the very shape of "García Márquez, Gabriel. Part II".
  listed.work.title == "Part II" and listed.work.authors.names.map(name => name.surname) == [names]
}

fn Sample.has_second_year(self) -> Bool {
  @title is :number
    or (@source.is_journal and [@volume, @issue, @span.first].any(number => is_like_year(number)))
}

// Returns true if another field has the very shape of the one that was left out, and may be taken
// for it. "Sleep. Part II" is like "Aristotle. Poetics", and "1984." is like a list's number.
fn Sample.has_stand_in(self) -> Bool {
  match @gap {
    some(:authors) => @title is :part | :name | :number
    some(:year) => @has_second_year()
    some(:title) => (is_like_year(@volume) and is_like_year(@issue))
      or @has_unclear_names()
      or (@is_spelled_out
        and (@typing is :ieee | :note or (@typing is :chicago | :nature and @source is :dotted)))
    some(:source) => @title is :part | :number or (@has_unclear_names() and @typing is :chicago)
    some(:volume | :issue) if @title is :name and @typing is :nature => @has_second_year()
    some(:volume) => @typing is :vancouver and is_like_year(@issue)
    else => false
  }
}

// Returns true if the gap has to be flagged, but the fields beside it may be divided wrongly.
fn Sample.blurs_fields(self) -> Bool {
  match @gap {
    some(:year) => @typing is :note and not @source.is_journal  // The bracket is known by its year.
    // The N of "Le T. N. Engl. J. Med." could be an initial.
    some(:title) => @source is :dotted
    some(:volume) => @source.is_journal and is_like_year(@issue)
    else => false
  }
}

// The names of the fields that have to be reported. The style makes an issue and a place optional.
fn Sample.missing(self) -> List<Text> {
  match @gap {
    none | some(:issue | :place) => []
    some(:volume | :pages) if not @source.is_journal => []
    some(:source) => [if @source.is_journal { "journal" } else { "publisher" }]
    some(field) => [field.name]
  }
}

fn check_gap(sample: Sample) {
  result = run(sample.typed())
  [listed] = result.references else {
    expect result.flags.size == 1 and report.describe(result.flags[0]).contains(">>")
    return
  }

  if sample.has_stand_in() or is_known_misreading(sample, result) { return }
  reports = result.flags.map(flag => report.describe(flag))
  if sample.blurs_fields() {
    expect reports is [only] and only.contains("no {sample.missing()[0]}")
  } else {
    expect listed.text == sample.expected()
    expect reports == sample.missing().map(name => "line 1: {listed.label.text()} has no {name}")
  }
}

fn check_round_trip(sample: Sample) {
  result = run(sample.typed())
  if is_known_misreading(sample, result) { return }
  if sample.is_hard() and result.references.is_empty() {
    expect result.flags.size == 1 and report.describe(result.flags[0]).contains(">>")
  } else {
    expect result.flags.map(flag => report.describe(flag)) == []
    expect result.texts() == [sample.expected()]
    expect result.references[0].work.authors.names.map(name => name.given.join(" "))
      == sample.authors().map(author => sample.given(author))
  }
}

test "every title and source comes back from every style" {
  check_round_trip(Sample {
    is_spelled_out: each(false, true),
    title: each(Title.all),
    source: each(Source.all),
    typing: each(Typing.all),
  })
}

test "any authors come back in order with their particles, and so do any year and numbers" (
  sample: Sample,
) {
  check_round_trip(Sample { ..sample, gap: none })
}

test "a plain entry that lacks one field is listed, and the gap is flagged" {
  sample = Sample {
    source: each(Source.bare, :imprint),
    typing: each(Typing.all),
    gap: each(Field.all),
  }

  check_gap(sample)

  // With no title, only a year between them keeps the source from looking like a part of the names.
  if sample.gap == :title and sample.typing is not :apa | :harvard { return }
  expect run(sample.typed()).references.size == 1
}

test "no title or source hides a gap" {
  (typing, gap) = (each(Typing.all), each(Field.all))
  for title in Title.all {
    for source in Source.all { check_gap(Sample { title, source, typing, gap }) }
  }
}

test "a field that's left out of any entry is flagged, or the entry is set aside" (
  sample: Sample,
  gap: Field,
) {
  check_gap(Sample { ..sample, gap })
}

test "a number that looks like a year or an issue stays in its own field" {
  usual = Sample { source: :word, typing: each(Typing.all) }
  for number in [1, 31, 99, 1399, 1400, 1998, 2099, 2100] {
    check_round_trip(Sample { ..usual, volume: number })
    check_round_trip(Sample { ..usual, issue: number })
    for length in [u8(0), 1, 12] {
      check_round_trip(Sample { ..usual, span: Span { first: number, length } })
    }
  }
}

test "the list doesn't depend on the order in which it was typed" (samples: List<Sample>) {
  lines = samples.map(sample => sample.typed())
  expect run(lines.join("\n")).texts() == run(lines.reversed().join("\n")).texts()
}
