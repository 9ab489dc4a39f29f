// Writes a work in a house style.
import ./labels { Label }
import ./pages { Pages }
import ./style { NameStyle, Style }
import ./template { Field, Template }
import ./work { Authors, Name, Work }

// `missing` lists the fields that the editor has to be told about.
pub data Written { text: Text, missing: List<Field> }

// An organization, or a person with one name, is written as it was typed.
fn write_name(name: Name, template: Template) -> Text {
  initials = name.initials()
  values = Map<Field, Text>.of_pairs([
    (:surname, name.surname),
    (:given, name.given.join(" ")),
    (:initials, initials.join(" ")),
    (
      :bare_initials,
      initials
        .map(each => if each.ends_with(".") { each.replace(".", "") } else { " {each} " })
        .join("")
        .replace("  ", " ")
        .trim(),
    ),
  ])

  text = if name.given.is_empty() { name.surname } else { template.fill(values) }
  if name.suffix is some(suffix) { "{text}, {suffix}" } else { text }
}

fn separator_before(at: Int, people: Authors, names: NameStyle, style: Style) -> Str {
  if at == 0 { return "" }
  if at + 1 < people.names.size or people.has_more { return style.separator }
  if at == 1 { names.pair_separator } else { style.last_separator }
}

fn write_names(people: Authors, names: NameStyle, style: Style) -> Text {
  var text = ""
  for at, name in people.names {
    text.add(separator_before(at, people, names, style))
    text.add(write_name(name, if at == 0 { names.name } else { names.later_name }))
  }

  if people.has_more { text.add(style.et_al) }
  text
}

fn editor_mark(editors: Authors, style: Style) -> Text {
  if editors.are_several() { style.editors } else { style.editor }
}

fn write_authors(authors: Authors, style: Style) -> Text {
  text = write_names(authors, style.author_names, style)
  if authors.are_editors { text + editor_mark(authors, style) } else { text }
}

fn write_pages(pages: Pages, style: Style) -> Text {
  prefix = if pages.last is none { style.page_prefix } else { style.pages_prefix }
  printed = if style.page_digits is some(fewest) { pages.shortened(fewest) } else { pages }
  "{prefix}{printed.joined_by(style.dash)}"
}

fn is_present(work: Work, field: Field) -> Bool {
  match field {
    :label => true
    :authors => not work.authors.names.is_empty()
    :year => work.year is not none
    :title => work.title is not none
    :editors | :editor_mark => not work.editors.names.is_empty()
    :book_title => work.book_title is not none
    :journal | :publisher => work.source is not none
    :volume => work.volume is not none
    :issue => work.issue is not none
    :pages => work.pages is not none
    :place => work.place is not none
    :edition => work.edition is not none
    :link => work.link is not none
    :surname | :given | :initials | :bare_initials => false
  }
}

// Returns the fields that every citation needs or that the template prints, and that the work
// lacks.
fn missing_fields(work: Work, template: Template) -> List<Field> {
  claim result.has(:authors) == work.authors.names.is_empty()
  claim result.has(:year) == (work.year is none)
  claim result.has(:title) == (work.title is none)
  claim (result.has(:journal) or result.has(:publisher)) == (work.source is none)
  claim if work.kind is :chapter { result.has(:book_title) == (work.book_title is none) }
  claim every field: Field {
    if template.requires(field) { result.has(field) == not is_present(work, field) }
  }

  source: Field = if work.kind is :article { :journal } else { :publisher }
  Field.all.filter(field => {
    is_needed = field is :authors | :year | :title
      or field == source
      or (field is :book_title and work.kind is :chapter)
    (is_needed or template.requires(field)) and not is_present(work, field)
  })
}

fn field_values(work: Work, label: Label, style: Style) -> Map<Field, Text> {
  has_editors = is_present(work, :editors)
  fields: List<(Field, Text?)> = [
    (:label, label.text()),
    (:authors, if is_present(work, :authors) { write_authors(work.authors, style) } else { none }),
    // A missing year has its mark in the label, so that it can have a letter too.
    (:year, label.dated()),
    (:title, work.title),
    (
      :editors,
      if has_editors { write_names(work.editors, style.editor_names, style) } else { none },
    ),
    (:editor_mark, if has_editors { editor_mark(work.editors, style) } else { none }),
    (:book_title, work.book_title),
    (:journal, work.source),
    (:publisher, work.source),
    (:volume, work.volume),
    (:issue, work.issue),
    (:pages, work.pages.map(pages => write_pages(pages, style))),
    (:place, work.place),
    (:edition, work.edition),
    (:link, work.link),
  ]

  Map.of_pairs(fields.filter_map(((field, value)) => (field, try value)))
}

pub fn write(work: Work, label: Label, style: Style) -> Written {
  claim style.template_for(work.kind) is some(own) and result.missing == missing_fields(work, own)

  template = style.template_for(work.kind) else panic("a work with no line is set aside")
  Written {
    text: template.fill(field_values(work, label, style)),
    missing: missing_fields(work, template),
  }
}
