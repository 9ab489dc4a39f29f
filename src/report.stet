// Words the flags for the editor.
import ./bibliography { Flag }
import ./work { Authors, Name, Work }

// An entry that has more readings than this needs its punctuation mended, and not a longer report.
const max_choices_shown = 4

fn describe_name(name: Name) -> Text {
  if name.given.is_empty() { name.surname } else { "{name.surname}, {name.given.join(" ")}" }
}

fn describe_names(people: Authors) -> Text? {
  if people.names.is_empty() { return none }
  people.names.map(name => describe_name(name)).join("; ")
}

fn describe_fields(work: Work) -> List<Text> {
  fields: List<(Str, Text?)> = [
    ("authors", describe_names(work.authors)),
    ("year", work.year?.text()),
    ("title", work.title),
    ("editors", describe_names(work.editors)),
    ("book", work.book_title),
    ("place", work.place),
    (if work.kind is :article { "journal" } else { "publisher" }, work.source),
    ("volume", work.volume),
    ("issue", work.issue),
    ("pages", work.pages?.joined_by("-")),
  ]

  fields.filter_map(((name, value)) => "{name} \"{try value}\"")
}

// Returns a line for each reading, with the fields that the others don't all share.
fn describe_choices(choices: [Work]) -> List<Text> {
  shown = choices.first_items(max_choices_shown).map(work => describe_fields(work))
  var lines = List<Text>()
  for at, fields in shown {
    own = fields.filter(field => not shown.all(other => other.has(field)))
    listed = if own.is_empty() { fields } else { own }
    lead = if at == 0 { "either" } else { "or" }
    lines.push("{lead} {listed.join(", ")}")
  }

  if choices.size > shown.size { lines.push("or one of {choices.size - shown.size} more") }
  lines
}

pub fn describe(flag: Flag) -> Text {
  message = match flag.finding {
    :set_aside(entry, doubt) => {
      lines: List<Text> = ["set aside: {doubt.reason.message}", doubt.mark(entry.words)]
      (lines + describe_choices(doubt.choices)).join("\n    ")
    }
    :repeats(line) => "left out, since it repeats line {line}"
    :resembles(line) => "kept, but it has the same authors, year and title as line {line}"
    :broken(words) => "may be broken across lines at \"{words}\""
    :relettered(typed, label) => "typed as {typed}, and is now {label}"
    :missing(label, fields) => "{label} has no {fields.map(field => field.name).join(", no ")}"
  }

  "line {flag.line}: {message}"
}
