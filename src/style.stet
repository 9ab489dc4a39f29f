// Reads a house style, which has a "setting = value" on each line.
import ./pages { DigitCount }
import ./template { Field, Mistake, Template }
import ./work { Kind }

const shared_fields: List<Field> = [:label, :authors, :year, :title, :volume, :issue, :pages, :link]
const book_fields: List<Field> = [:publisher, :place, :edition]
const chapter_fields: List<Field> = [:book_title, :editors, :editor_mark]
const name_fields: List<Field> = [:surname, :given, :initials, :bare_initials]

// How to write a list of authors, or of a chapter's editors.
pub data NameStyle {
  name: Template,
  // This is for every name but the first.
  later_name: Template,
  // This goes between the names if there are just two.
  pair_separator: Text,
}

pub data Style {
  article: Template,
  book: Template,
  chapter: Template?,
  author_names: NameStyle,
  editor_names: NameStyle,
  separator: Text,
  last_separator: Text,
  et_al: Text,
  editor: Text,
  editors: Text,
  label_separator: Text,
  // These go before a single page and before a span, as "p. " and "pp. " do.
  page_prefix: Text,
  pages_prefix: Text,
  dash: Text,
  // The fewest digits that a span's last page is cut down to, or none to print it in full.
  page_digits: DigitCount?,
  skips_particles: Bool,
}

// Returns none for a chapter, if the style has no line for one.
pub fn Style.template_for(self, kind: Kind) -> read Template? {
  match kind {
    :article => @article
    :book => @book
    :chapter => if @chapter is some(chapter) { chapter } else { none }
  }
}

type Setting =
  | article
  | book
  | chapter
  | name
  | later_name
  | editor_name
  | separator
  | last_separator
  | pair_separator
  | editor_pair_separator
  | et_al
  | editor
  | editors
  | label_separator
  | page_prefix
  | pages_prefix
  | dash
  | page_digits
  | sort_by_particles

data Line { number: Int, value: Text }

fn mistake_at(line_number: Int, message: Str) -> Mistake {
  Mistake { message: "line {line_number}: {message}" }
}

// Quotation marks around a value keep the spaces at its ends.
fn unquote(value: Str) -> Str {
  inner = value.strip_prefix("\"")?.strip_suffix("\"") else return value
  if inner.has('"') { value } else { inner }
}

fn read_lines(text: Str) -> Map<Setting, Line> {
  var lines = Map<Setting, Line>()
  for index, line in text.lines() {
    number = index + 1
    if line.is_blank() or line.trim().starts_with("#") { continue }
    (key, some(value)) = line.cut('=') else fail mistake_at(number, "expected SETTING = VALUE")
    setting = Setting.from_name(key.trim()) else {
      choices = Setting.all.map(each => each.name).join(", ")
      fail mistake_at(number, "{key.trim()} isn't a setting. The settings are {choices}")
    }

    if lines.has(setting) { fail mistake_at(number, "{setting.name} is set twice") }
    lines[setting] = Line { number, value: unquote(value.trim()) }
  }

  lines
}

// The template has to have one of the `needed` fields, outside square brackets.
fn read_template(line: Line, allowed: [Field], needed: [Field]) -> Template {
  parsed = template.parse(line.value, allowed) catch e { fail mistake_at(line.number, e.message) }
  if not needed.any(field => parsed.requires(field)) {
    choices = needed.map(field => "\{{field.name}}").join(" or ")
    fail mistake_at(line.number, "this needs {choices}, outside any optional part")
  }

  parsed
}

// Without a year or a label, the letters that tell works apart wouldn't be printed.
fn work_template(lines: Map<Setting, Line>, setting: Setting, own_fields: List<Field>) -> Template {
  line = lines.get(setting) else fail Mistake { message: "there's no line for {setting.name}" }
  read_template(line, shared_fields + own_fields, [:year, :label])
}

fn read_flag(line: Line) -> Bool {
  match line.value[..] {
    "yes" => true
    "no" => false
    else => fail mistake_at(line.number, "expected yes or no")
  }
}

fn read_page_digits(line: Line) -> DigitCount? {
  match line.value[..] {
    "all" => none
    "2" => 2
    "1" => 1
    else => fail mistake_at(line.number, "expected all, 2 or 1")
  }
}

// Whatever isn't set for a chapter's editors is as it is for authors.
fn read_editor_names(lines: Map<Setting, Line>, authors: NameStyle) -> NameStyle {
  pair_separator = lines.get(:editor_pair_separator)?.value else authors.pair_separator
  line = lines.get(:editor_name) else return NameStyle { ..authors, pair_separator }
  name = read_template(line, name_fields, [:surname])
  NameStyle { name, later_name: name, pair_separator }
}

pub fn parse(text: Str) -> Style {
  lines = read_lines(text)
  name = lines.get(:name) else Line { number: 0, value: `{surname}, {initials}` }
  last_separator = lines.get(:last_separator)?.value else " and "
  article = work_template(lines, :article, [:journal])
  book = work_template(lines, :book, book_fields)
  author_names = NameStyle {
    name: read_template(name, name_fields, [:surname]),
    later_name: read_template(lines.get(:later_name) else name, name_fields, [:surname]),
    pair_separator: lines.get(:pair_separator)?.value else last_separator,
  }

  Style {
    article,
    book,
    chapter: if lines.has(:chapter) {
      work_template(lines, :chapter, book_fields + chapter_fields)
    } else {
      none
    },
    author_names,
    editor_names: read_editor_names(lines, author_names),
    separator: lines.get(:separator)?.value else ", ",
    last_separator,
    et_al: lines.get(:et_al)?.value else " et al.",
    editor: lines.get(:editor)?.value else " (ed.)",
    editors: lines.get(:editors)?.value else " (eds.)",
    label_separator: lines.get(:label_separator)?.value else " and ",
    page_prefix: lines.get(:page_prefix)?.value else "",
    pages_prefix: lines.get(:pages_prefix)?.value else "",
    dash: lines.get(:dash)?.value else "–",
    page_digits: if lines.get(:page_digits) is some(line) { read_page_digits(line) } else { none },
    skips_particles: lines.get(:sort_by_particles) is some(line) and not read_flag(line),
  }
}
