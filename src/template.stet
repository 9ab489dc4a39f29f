// A line of a style, such as "{title}. {journal} {volume}[({issue})]". Square brackets make a part
// optional, and a doubled bracket or brace stands for itself.
import unicode
import ./words { is_closing_quote }

pub type Field =
  | label
  | authors
  | year
  | title
  | editors
  | editor_mark
  | book_title
  | journal
  | volume
  | issue
  | pages
  | publisher
  | place
  | edition
  | link
  | surname
  | given
  | initials
  | bare_initials

type Piece = literal(Text) | field(Field)

// An optional part is left out if any of its fields is missing.
data Part { pieces: List<Piece> = [], is_optional: Bool = false }

pub type Template { parts: List<Part> }

pub data Mistake { message: Text }

fn Part.add_literal(edit self, text: Str) {
  if edit @pieces.last() is some(:literal(last)) {
    last.add(text)
  } else {
    @pieces.push(:literal(text))
  }
}

// Reads the name of a field, after its opening brace.
fn parse_field(edit rest: Str, allowed: [Field]) -> Field {
  (name, some(after)) = rest.cut('}') else fail Mistake { message: "a \{ isn't closed" }
  rest = after
  if Field.from_name(name) is some(field) and allowed.has(field) { return field }
  choices = allowed.map(field => field.name).join(", ")
  fail Mistake { message: "\{{name}} isn't a field here. The fields are {choices}" }
}

pub fn parse(text: Str, allowed: [Field]) -> Template {
  var parts = List<Part>(), part = Part {}, rest = text
  while rest.next_char() is some(c) {
    if c is '{' | '}' | '[' | ']' and rest.strip_prefix("{c}") is some(after) {
      rest = after
      part.add_literal("{c}")
      continue
    }

    match c {
      '{' => part.pieces.push(:field(parse_field(edit rest, allowed)))
      '[' if not part.is_optional => parts.push(replace(edit part, Part { is_optional: true }))
      ']' if part.is_optional => parts.push(replace(edit part, Part {}))
      '}' | '[' | ']' => fail Mistake {
        message: "a {c} is out of place. To print one, write {c}{c}",
      }
      else => part.add_literal("{c}")
    }
  }

  if part.is_optional { fail Mistake { message: "a [ isn't closed" } }
  parts.push(part)
  Template { parts }
}

// Returns true if the field is outside all square brackets.
pub fn Template.requires(self, field: Field) -> Bool {
  @parts.any(part => not part.is_optional and part.pieces.has(:field(field)))
}

// Returns a field's own value, or else a mark that shows the gap.
fn value_or_mark(field: Field, values: Map<Field, Text>) -> Text {
  values.get(field) else "[{field.name}?]"
}

// "J. A.", "Why sleep?" and "The word “rest.”" need no second stop.
fn ends_with_stop(text: Str) -> Bool {
  unicode.trim_where(text, c => is_closing_quote(c)).bytes.last() is some('.' | '?' | '!')
}

pub fn Template.fill(self, values: Map<Field, Text>) -> Text {
  var text = "", follows_field = false
  for part in @parts {
    if part.is_optional
        and part.pieces.any(piece => piece is :field(field) and not values.has(field)) {
      continue
    }

    for piece in part.pieces {
      match piece {
        :field(field) => text.add(value_or_mark(field, values))
        :literal(literal) => {
          has_stop = follows_field and ends_with_stop(text)
          text.add(if has_stop { literal.trim_prefix(".") } else { literal })
        }
      }

      follows_field = piece is :field(_)
    }
  }

  text
}
