// Types known works in each style, by hand and with none of the program's code.
import ../bibliography { Restyled, restyle }
import ../style

pub table Author | surname: Str   | initials: Str | given: Str {
  smith          | "Smith"        | "JA"          | "John A."
  berg           | "van der Berg" | "P"           | "Piet"
  cruz           | "de la Cruz"   | "M"           | "María"
  neil           | "O'Neil"       | "KL"          | "Kate L."
  le             | "Le"           | "T"           | "Thanh"
  muller         | "Müller-Lyer"  | "É"           | "Émile"
}

// An entry with a hard title may be set aside, but must never be misread.
pub table Title | text: Str                   | is_hard: Bool {
  plain         | "Sleep in rats"             | false
  colon         | "Sleep: a history"          | false
  commas        | "Ants, bees and wasps"      | false
  question      | "Why do we sleep?"          | false
  species       | "Growth of E. coli in milk" | false
  year          | "Europe since 1945"         | false
  letter        | "Lack of vitamin D"         | false
  subtitle      | "Sleep in rats. A review"   | true
  part          | "Sleep. Part II"            | true
  initial       | "E. coli in milk"           | true
  name          | "Quantum Mechanics"         | true
  number        | "1984"                      | true
}

pub table Source | text: Str                      | is_journal: Bool {
  word           | "Brain"                        | true
  bare           | "J Biol Chem"                  | true
  dotted         | "N. Engl. J. Med."             | true
  long           | "Journal of the Royal Society" | true
  imprint        | "New York: W. W. Norton"       | false
  press          | "Cambridge, MA: MIT Press"     | false
}

// How each style types a work. Each capital stands for a field. If that's left out, so is the rest
// of its part between bars.
pub table Typing | book: Str          | article: Str {
  vancouver      | `A. |T. |S; |Y`    | `A. |T. |S. |Y;|V|(I)|:P`
  apa            | `A| (Y)|. |T. |S`  | `A| (Y)|. |T. |S, |V|(I)|, P`
  harvard        | `A| (Y)| T.| S`    | `A| (Y)| |‘T’, |S, |V|(I)|, pp. P`
  chicago        | `A. |T. |S, |Y`    | `A.| “T.”| S| V|, no. I| (Y)|: P`
  ieee           | `A, |T. |S, |Y`    | `A, |"T," |S, |vol. V, |no. I, |pp. P, |Y`
  nature         | `A. |T. |S |(Y)`   | `A. |T. |S |V|(I)|, P| (Y)`
  note           | `A|, T| (|S, |Y|)` | `A,| “T,”| S| V|, no. I| (Y)|: P`
}

pub type Year = Int where 1400 <= it <= 2099
pub type Date = dated(Year) | undated | in_press
pub type Volume = Int where 1 <= it <= 2500
pub type Issue = Int where 1 <= it <= 9999
pub type Page = Int where 1 <= it <= 99_999

// A span of `length` more pages, which is typed without `dropped` of the digits that its ends
// share.
pub data Span { first: Page = 451, length: u8 = 8, dropped: u8 = 2, is_supplement: Bool = false }

// A book's source includes its place, so the place has no letter of its own.
pub table Field | letter: Str {
  authors       | "A"
  year          | "Y"
  title         | "T"
  source        | "S"
  place         | ""
  volume        | "V"
  issue         | "I"
  pages         | "P"
}

pub data Sample {
  first: Author = :smith,
  others: List<Author> = [],
  is_spelled_out: Bool = false,
  date: Date = :dated(1998),
  title: Title = :plain,
  source: Source,
  volume: Volume = 12,
  issue: Issue = 3,
  span: Span = Span {},
  typing: Typing,
  gap: Field? = none,
}

fn Date.text(self) -> Text {
  match self {
    :dated(year) => "{year}"
    :undated => "n.d."
    :in_press => "in press"
  }
}

pub fn Span.text(self, dash: Str) -> Text {
  prefix = if @is_supplement { "S" } else { "" }
  (first, last) = ("{@first}", "{@first + @length}")
  if @length == 0 { return "{prefix}{first}" }
  shared = if first.size == last.size { first.common_prefix(last).size } else { 0 }
  dropped = min(Int(@dropped), shared)
  "{prefix}{first}{dash}{if dropped == 0 { prefix } else { "" }}{last[dropped..]}"
}

pub fn Sample.authors(self) -> List<Author> { [@first].list() + @others }

// Vancouver has only initials.
pub fn Sample.given(self, author: Author) -> Text {
  if @is_spelled_out and @typing is not :vancouver { return author.given }
  author.initials.char_list().map(c => "{c}.").join(" ")
}

fn closed(text: Str, mark: Str) -> Text {
  if text.ends_with("?") or text.ends_with(mark) { text } else { "{text}{mark}" }
}

// Returns "A, B and C" if the last separator is " and ".
pub fn joined(names: List<Text>, last_separator: Str) -> Text {
  if names.size == 1 { return names[0] }
  "{names[..names.size - 1].join(", ")}{last_separator}{names[names.size - 1]}"
}

pub fn Sample.typed_authors(self) -> Text {
  inverted = @authors().map(author => "{author.surname}, {@given(author)}")
  natural = @authors().map(author => "{@given(author)} {author.surname}")
  match @typing {
    :vancouver => @authors().map(author => "{author.surname} {author.initials}").join(", ")
    :apa => joined(inverted, ", & ")
    :harvard => joined(inverted, " and ")
    :chicago => joined(inverted[..1] + natural[1..], ", and ")
    :ieee => joined(natural, " and ")
    :note => joined(natural, ", and ")
    :nature => joined(inverted, " & ")
  }
}

fn Sample.typed_source(self) -> Text {
  if @gap == :place and @source.text.cut(':').1 is some(publisher) {
    publisher.trim()
  } else {
    @source.text
  }
}

fn Sample.typed_field(self, field: Field) -> Text {
  match field {
    :authors => @typed_authors()
    :year => @date.text()
    :title => @title.text
    :source | :place => @typed_source()
    :volume => "{@volume}"
    :issue => "{@issue}"
    :pages => @span.text(if @typing is :vancouver | :harvard | :ieee { "-" } else { "–" })
  }
}

pub fn Sample.typed(self) -> Text {
  var pattern: Text = if @source.is_journal { @typing.article } else { @typing.book }
  if @gap == :year { pattern = pattern.replace("A| (Y)", "A.") }

  var text = ""
  for part in pattern.split('|') {
    letters = part.char_list().map(c => "{c}")
    if letters.any(letter => letter == @gap?.letter) { continue }
    for letter in letters {
      if Field.all.first_where(field => field.letter == letter) is some(field) {
        text.add(@typed_field(field))
      } else {
        text = if letter is "." | "," { closed(text, letter) } else { text + letter }
      }
    }
  }

  closed(text.replace(", )", ")").trim_chars(ascii_set(" ,;")), ".")
}

fn Sample.shown(self, field: Field, text: Str) -> Text {
  if @gap == field { "[{field.name}?]" } else { text }
}

pub fn Sample.expected(self) -> Text {
  authors = @authors().map(author => "{author.surname} {author.initials}").join("+")
  head = "{@shown(:authors, authors)}|{@shown(:year, @date.text())}|{@shown(:title, @title.text)}"
  if not @source.is_journal {
    return "{head}|{if @gap == :source { "[publisher?]" } else { @typed_source() }}"
  }

  journal = if @gap == :source { "[journal?]" } else { @source.text }
  issue = if @gap == :issue { "" } else { "{@issue}" }
  pages = @shown(:pages, Span { ..@span, dropped: 0 }.text("–"))
  "{head}|{journal}|{@shown(:volume, "{@volume}")}|{issue}|{pages}"
}

pub fn is_like_year(number: Int) -> Bool { Year.of(number) is not none }

// "John A." has the shape of "Smith J.", and "Bo Lee, Jo Orr, and" that of one inverted name.
pub fn Sample.has_unclear_names(self) -> Bool {
  if not @is_spelled_out { return false }
  match @typing {
    :ieee | :note => @others.size > 1 or @authors().any(author => author.given.ends_with("."))
    :chicago => @others.size > 2 and @others[1..].any(author => author.given.ends_with("."))
    else => false
  }
}

// Returns true for the entries that may be set aside. They still mustn't be misread.
pub fn Sample.is_hard(self) -> Bool {
  is_article_note = @typing is :note and @source.is_journal
  if @title.is_hard or (@has_unclear_names() and not is_article_note) { return true }
  if not @source.is_journal { return @is_spelled_out and @typing is :ieee }

  // "n.d." isn't read before an article's pages, and in "1998;1850(3)" either could be the year.
  (@date is not :dated(_) and @typing is :vancouver | :chicago | :note)
    or (is_like_year(@volume) and (@typing is :vancouver or is_like_year(@issue)))
}

pub const articles_and_books = [
  `article = {authors}|{year}|{title}|{journal}|{volume}|[{issue}]|{pages}`,
  `book = {authors}|{year}|{title}|[{place}: ]{publisher}`,
].join("\n")

// Restyles the text with these lines of a style, and writes names as "Smith JA+Le T".
pub fn run(text: Str, templates: Str = articles_and_books) -> Restyled {
  names = "name = \{surname} \{bare_initials}\nseparator = +\nlast_separator = +"
  restyle(text, style.parse("{templates}\n{names}"))
}
