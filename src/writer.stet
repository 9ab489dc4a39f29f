// Writes a work in a house style.
import ./labels { Label }
import ./pages { Pages }
import ./style { Style }
import ./template { Field, Template }
import ./work { Authors, Name, Work }

// `missing` lists the fields that the editor has to be told about.
pub data Written { text: Text, missing: List<Field> }

// An organization, or a person with one name, is written as it was typed.
fn write_name(name: Name, template: Template) -> Text {
  initials = name.initials()
  values = Map<Field, Text>.of_pairs([
    (:surname, name.surname),
    (:given, name.given.join(" ")),
    (:initials, initials.join(" ")),
    (
      :bare_initials,
      initials
        .map(each => if each.ends_with(".") { each.replace(".", "") } else { " {each} " })
        .join("")
        .replace("  ", " ")
        .trim(),
    ),
  ])

  text = if name.given.is_empty() { name.surname } else { template.fill(values) }
  if name.suffix is some(suffix) { "{text}, {suffix}" } else { text }
}

fn separator_before(at: Int, authors: Authors, style: Style) -> Str {
  if at == 0 { return "" }
  if at + 1 < authors.names.size or authors.has_more { return style.separator }
  if at == 1 { style.pair_separator } else { style.last_separator }
}

fn write_authors(authors: Authors, style: Style) -> Text {
  var text = ""
  for at, name in authors.names {
    text.add(separator_before(at, authors, style))
    text.add(write_name(name, if at == 0 { style.name } else { style.later_name }))
  }

  if authors.has_more { text.add(style.et_al) }
  if authors.are_editors {
    text.add(if authors.names.size > 1 or authors.has_more { style.editors } else { style.editor })
  }

  text
}

fn write_pages(pages: Pages, style: Style) -> Text {
  prefix = if pages.last is none { style.page_prefix } else { style.pages_prefix }
  "{prefix}{pages.joined_by(style.dash)}"
}

fn is_present(work: Work, field: Field) -> Bool {
  match field {
    :label => true
    :authors => not work.authors.names.is_empty()
    :year => work.year is not none
    :title => work.title is not none
    :journal | :publisher => work.source is not none
    :volume => work.volume is not none
    :issue => work.issue is not none
    :pages => work.pages is not none
    :place => work.place is not none
    :edition => work.edition is not none
    :link => work.link is not none
    :surname | :given | :initials | :bare_initials => false
  }
}

// Returns the fields that every citation needs or that the template prints, and that the work
// lacks.
fn missing_fields(work: Work, template: Template) -> List<Field> {
  claim result.has(:authors) == work.authors.names.is_empty()
  claim result.has(:year) == (work.year is none)
  claim result.has(:title) == (work.title is none)
  claim (result.has(:journal) or result.has(:publisher)) == (work.source is none)
  claim every field: Field {
    if template.requires(field) { result.has(field) == not is_present(work, field) }
  }

  source: Field = if work.kind is :article { :journal } else { :publisher }
  Field.all.filter(field => {
    (field is :authors | :year | :title or field == source or template.requires(field))
      and not is_present(work, field)
  })
}

fn field_values(work: Work, label: Label, style: Style) -> Map<Field, Text> {
  fields: List<(Field, Text?)> = [
    (:label, label.text()),
    (:authors, if is_present(work, :authors) { write_authors(work.authors, style) } else { none }),
    // A missing year has its mark in the label, so that it can have a letter too.
    (:year, label.dated()),
    (:title, work.title),
    (:journal, work.source),
    (:publisher, work.source),
    (:volume, work.volume),
    (:issue, work.issue),
    (:pages, work.pages.map(pages => write_pages(pages, style))),
    (:place, work.place),
    (:edition, work.edition),
    (:link, work.link),
  ]

  Map.of_pairs(fields.filter_map(((field, value)) => (field, try value)))
}

pub fn write(work: Work, label: Label, style: Style) -> Written {
  claim result.missing
    == missing_fields(work, if work.kind is :article { style.article } else { style.book })

  template = if work.kind is :article { style.article } else { style.book }
  Written {
    text: template.fill(field_values(work, label, style)),
    missing: missing_fields(work, template),
  }
}
