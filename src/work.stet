// What is known of a cited work, whatever style it was typed in.
import unicode
import ./pages { Pages }

pub data Name {
  // This includes any particles, as in "van der Berg", so that no style can leave them out. It's
  // the whole name of an organization.
  surname: Text,
  // Each is a name, or an initial with its stop.
  given: List<Text> = [],
  suffix: Text? = none,
}

// Returns "J.-P." for "Jean-Paul". A particle among the given names is kept whole.
fn initial_of(given: Str) -> Text {
  if not given.char_list().any(c => unicode.is_upper(c)) { return given }
  parts = given.split('-').list().filter(part => not part.is_empty())
  parts.map(part => "{unicode.first_graphemes(part, 1)}.").join("-")
}

pub fn Name.initials(self) -> List<Text> { @given.map(given => initial_of(given)) }

pub data Authors {
  names: List<Name> = [],
  // The list was typed with "et al."
  has_more: Bool = false,
  are_editors: Bool = false,
}

pub fn Authors.are_several(self) -> Bool { @names.size > 1 or @has_more }

pub fn Authors.has_only_initials(self) -> Bool {
  @names.all(name => not name.given.is_empty() and name.given == name.initials())
}

// `typed_suffix` is the letter of "1998b". It belongs to the old list, and isn't carried over.
pub type Year = dated(number: Int, typed_suffix: Text) | undated | in_press

// Reads "1998" or "1998b". A number outside these centuries is taken for something else.
pub fn Year.parse(text: Str) -> Year? {
  number = try (try text.slice(0, 4)).parse_digits(10)
  suffix = text[4..]
  is_suffix = suffix.size <= 2 and suffix.bytes.all(byte => byte is 'a'..='z')
  if 1400 <= number <= 2099 and is_suffix { :dated(number, suffix) } else { none }
}

// This leaves out the suffix.
pub fn Year.text(self) -> Text {
  match self {
    :dated(number, _) => "{number}"
    :undated => "n.d."
    :in_press => "in press"
  }
}

pub type Kind = article | book | chapter

// A field that wasn't typed is none.
pub data Work {
  kind: Kind,
  authors: Authors = Authors {},
  year: Year? = none,
  title: Text? = none,
  // The journal, or the publisher.
  source: Text? = none,
  place: Text? = none,
  edition: Text? = none,
  volume: Text? = none,
  issue: Text? = none,
  pages: Pages? = none,
  // A DOI, an address or the like.
  link: Text? = none,
  // These two are of the book that a chapter is in. Its editors are never among the `authors`.
  book_title: Text? = none,
  editors: Authors = Authors {},
}

// Returns true if the source is like "In Rest", and no volume shows that to be a journal. Such a
// work is a chapter that couldn't be read as one.
pub fn Work.has_in_before_source(self) -> Bool {
  named_first = @place else @source else ""
  @volume is none and (named_first.starts_with("In ") or named_first.starts_with("in "))
}
