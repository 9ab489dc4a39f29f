// Types known works in each style, by hand and with none of the program's code, and checks the
// whole of what comes back. Then it damages them.
import unicode
import ./bibliography { Restyled, restyle }
import ./report
import ./style
import ./vocabulary { particles }

table Author | surname: Str   | initials: Str | given: Str {
  smith      | "Smith"        | "JA"          | "John A."
  berg       | "van der Berg" | "P"           | "Piet"
  cruz       | "de la Cruz"   | "M"           | "María"
  neil       | "O'Neil"       | "KL"          | "Kate L."
  le         | "Le"           | "T"           | "Thanh"
  muller     | "Müller-Lyer"  | "É"           | "Émile"
}

// An entry with a hard title may be set aside, but must never be misread.
table Title | text: Str                   | is_hard: Bool {
  plain     | "Sleep in rats"             | false
  colon     | "Sleep: a history"          | false
  commas    | "Ants, bees and wasps"      | false
  question  | "Why do we sleep?"          | false
  species   | "Growth of E. coli in milk" | false
  year      | "Europe since 1945"         | false
  letter    | "Lack of vitamin D"         | false
  subtitle  | "Sleep in rats. A review"   | true
  part      | "Sleep. Part II"            | true
  initial   | "E. coli in milk"           | true
  name      | "Quantum Mechanics"         | true
  number    | "1984"                      | true
}

table Source | text: Str                      | is_journal: Bool {
  word       | "Brain"                        | true
  bare       | "J Biol Chem"                  | true
  dotted     | "N. Engl. J. Med."             | true
  long       | "Journal of the Royal Society" | true
  imprint    | "New York: W. W. Norton"       | false
  press      | "Cambridge, MA: MIT Press"     | false
}

// How each style types a work. Each capital stands for a field. If that's left out, so is the rest
// of its part between bars.
table Typing | book: Str          | article: Str {
  vancouver  | `A. |T. |S; |Y`    | `A. |T. |S. |Y;|V|(I)|:P`
  apa        | `A| (Y)|. |T. |S`  | `A| (Y)|. |T. |S, |V|(I)|, P`
  harvard    | `A| (Y)| T.| S`    | `A| (Y)| |‘T’, |S, |V|(I)|, pp. P`
  chicago    | `A. |T. |S, |Y`    | `A.| “T.”| S| V|, no. I| (Y)|: P`
  ieee       | `A, |T. |S, |Y`    | `A, |"T," |S, |vol. V, |no. I, |pp. P, |Y`
  nature     | `A. |T. |S |(Y)`   | `A. |T. |S |V|(I)|, P| (Y)`
  note       | `A|, T| (|S, |Y|)` | `A,| “T,”| S| V|, no. I| (Y)|: P`
}

type Year = Int where 1400 <= it <= 2099
type Date = dated(Year) | undated | in_press
type Volume = Int where 1 <= it <= 2500
type Issue = Int where 1 <= it <= 9999
type Page = Int where 1 <= it <= 99_999

// A span of `length` more pages, which is typed without `dropped` of the digits that its ends
// share.
data Span { first: Page = 451, length: u8 = 8, dropped: u8 = 2, is_supplement: Bool = false }

// A book's source includes its place, so the place has no letter of its own.
table Field | letter: Str {
  authors   | "A"
  year      | "Y"
  title     | "T"
  source    | "S"
  place     | ""
  volume    | "V"
  issue     | "I"
  pages     | "P"
}

data Sample {
  first: Author = :smith,
  others: List<Author> = [],
  is_spelled_out: Bool = false,
  date: Date = :dated(1998),
  title: Title = :plain,
  source: Source,
  volume: Volume = 12,
  issue: Issue = 3,
  span: Span = Span {},
  typing: Typing,
  gap: Field? = none,
}

fn Date.text(self) -> Text {
  match self {
    :dated(year) => "{year}"
    :undated => "n.d."
    :in_press => "in press"
  }
}

fn Span.text(self, dash: Str) -> Text {
  prefix = if @is_supplement { "S" } else { "" }
  (first, last) = ("{@first}", "{@first + @length}")
  if @length == 0 { return "{prefix}{first}" }
  shared = if first.size == last.size { first.common_prefix(last).size } else { 0 }
  dropped = min(Int(@dropped), shared)
  "{prefix}{first}{dash}{if dropped == 0 { prefix } else { "" }}{last[dropped..]}"
}

fn Sample.authors(self) -> List<Author> { [@first].list() + @others }

// Vancouver has only initials.
fn Sample.given(self, author: Author) -> Text {
  if @is_spelled_out and @typing is not :vancouver { return author.given }
  author.initials.char_list().map(c => "{c}.").join(" ")
}

fn closed(text: Str, mark: Str) -> Text {
  if text.ends_with("?") or text.ends_with(mark) { text } else { "{text}{mark}" }
}

fn listed(names: List<Text>, last_separator: Str) -> Text {
  if names.size == 1 { return names[0] }
  "{names[..names.size - 1].join(", ")}{last_separator}{names[names.size - 1]}"
}

fn Sample.typed_authors(self) -> Text {
  inverted = @authors().map(author => "{author.surname}, {@given(author)}")
  natural = @authors().map(author => "{@given(author)} {author.surname}")
  match @typing {
    :vancouver => @authors().map(author => "{author.surname} {author.initials}").join(", ")
    :apa => listed(inverted, ", & ")
    :harvard => listed(inverted, " and ")
    :chicago => listed(inverted[..1] + natural[1..], ", and ")
    :ieee => listed(natural, " and ")
    :note => listed(natural, ", and ")
    :nature => listed(inverted, " & ")
  }
}

fn Sample.typed_source(self) -> Text {
  if @gap == :place and @source.text.cut(':').1 is some(publisher) {
    publisher.trim()
  } else {
    @source.text
  }
}

fn Sample.typed_field(self, field: Field) -> Text {
  match field {
    :authors => @typed_authors()
    :year => @date.text()
    :title => @title.text
    :source | :place => @typed_source()
    :volume => "{@volume}"
    :issue => "{@issue}"
    :pages => @span.text(if @typing is :vancouver | :harvard | :ieee { "-" } else { "–" })
  }
}

fn Sample.typed(self) -> Text {
  var pattern: Text = if @source.is_journal { @typing.article } else { @typing.book }
  if @gap == :year { pattern = pattern.replace("A| (Y)", "A.") }

  var text = ""
  for part in pattern.split('|') {
    letters = part.char_list().map(c => "{c}")
    if letters.any(letter => letter == @gap?.letter) { continue }
    for letter in letters {
      if Field.all.first_where(field => field.letter == letter) is some(field) {
        text.add(@typed_field(field))
      } else {
        text = if letter is "." | "," { closed(text, letter) } else { text + letter }
      }
    }
  }

  closed(text.replace(", )", ")").trim_chars(ascii_set(" ,;")), ".")
}

fn Sample.shown(self, field: Field, text: Str) -> Text {
  if @gap == field { "[{field.name}?]" } else { text }
}

fn Sample.expected(self) -> Text {
  authors = @authors().map(author => "{author.surname} {author.initials}").join("+")
  head = "{@shown(:authors, authors)}|{@shown(:year, @date.text())}|{@shown(:title, @title.text)}"
  if not @source.is_journal {
    return "{head}|{if @gap == :source { "[publisher?]" } else { @typed_source() }}"
  }

  journal = if @gap == :source { "[journal?]" } else { @source.text }
  issue = if @gap == :issue { "" } else { "{@issue}" }
  pages = @shown(:pages, Span { ..@span, dropped: 0 }.text("–"))
  "{head}|{journal}|{@shown(:volume, "{@volume}")}|{issue}|{pages}"
}

const field_by_field = [
  `article = {authors}|{year}|{title}|{journal}|{volume}|[{issue}]|{pages}`,
  `book = {authors}|{year}|{title}|[{place}: ]{publisher}`,
  `name = {surname} {bare_initials}`,
  `separator = +`,
  `last_separator = +`,
].join("\n")

fn run(text: Str) -> Restyled { restyle(text, style.parse(field_by_field)) }

// "John A." has the shape of "Smith J.", and "Bo Lee, Jo Orr, and" that of one inverted name.
fn Sample.has_unclear_names(self) -> Bool {
  if not @is_spelled_out { return false }
  match @typing {
    :ieee | :note => @others.size > 1 or @authors().any(author => author.given.ends_with("."))
    :chicago => @others.size > 2 and @others[1..].any(author => author.given.ends_with("."))
    else => false
  }
}

// Returns true for the entries that may be set aside. They still mustn't be misread.
fn Sample.is_hard(self) -> Bool {
  if @title.is_hard or @has_unclear_names() { return true }
  if not @source.is_journal { return @is_spelled_out and @typing is :ieee }

  // "n.d." isn't read before an article's pages, and in "1998;1850(3)" either could be the year.
  (@date is not :dated(_) and @typing is :vancouver | :chicago | :note)
    or (@typing is :vancouver and Year.of(@volume) is not none)
}

// With no bracket or quotation, a comma doesn't end names that are spelled out. Returns true if the
// entry was misread in one of the two ways that README.md warns of.
fn is_known_misreading(sample: Sample, result: Restyled) -> Bool {
  if not sample.is_spelled_out or sample.typing is not :ieee or sample.source.is_journal {
    return false
  }

  [listed] = result.references else return false
  names = sample.typed_authors()
  if listed.work.title?.starts_with("{names}, ") == true {
    return result.flags.any(flag => report.describe(flag).contains("has no authors"))
  }

  // "Thanh Le, Sleep. Part II" has the very shape of "García Márquez, Gabriel. Part II".
  listed.work.title == "Part II" and listed.work.authors.names.map(name => name.surname) == [names]
}

fn Sample.has_second_year(self) -> Bool {
  @title is :number
    or (@source.is_journal
      and [@volume, @issue, @span.first].any(number => Year.of(number) is not none))
}

// Returns true if another field has the very shape of the one that was left out, and may be taken
// for it. "Sleep. Part II" is like "Aristotle. Poetics", and "1984." is like a list's number.
fn Sample.has_stand_in(self) -> Bool {
  match @gap {
    some(:authors) => @title is :part | :name | :number
    some(:year) => @has_second_year()
    some(:title) => @has_unclear_names() or (@is_spelled_out and @typing is :ieee | :note)
    some(:source) => @title is :part
    some(:volume) => @typing is :vancouver and Year.of(@issue) is not none
    else => false
  }
}

// Returns true if the gap has to be flagged, but the fields beside it may be divided wrongly.
fn Sample.blurs_fields(self) -> Bool {
  match @gap {
    some(:year) => @typing is :note and not @source.is_journal  // The bracket is known by its year.
    some(:title) => @source is :dotted  // The N of "Le T. N. Engl. J. Med." could be an initial.
    else => false
  }
}

// The names of the fields that have to be reported. The style makes an issue and a place optional.
fn Sample.missing(self) -> List<Text> {
  match @gap {
    none | some(:issue | :place) => []
    some(:volume | :pages) if not @source.is_journal => []
    some(:source) => [if @source.is_journal { "journal" } else { "publisher" }]
    some(field) => [field.name]
  }
}

fn check_gap(sample: Sample) {
  result = run(sample.typed())
  [listed] = result.references else {
    expect result.flags.size == 1 and report.describe(result.flags[0]).contains(">>")
    return
  }

  if sample.has_stand_in() or is_known_misreading(sample, result) { return }
  reports = result.flags.map(flag => report.describe(flag))
  if sample.blurs_fields() {
    expect reports is [only] and only.contains("no {sample.missing()[0]}")
  } else {
    expect listed.text == sample.expected()
    expect reports == sample.missing().map(name => "line 1: {listed.label.text()} has no {name}")
  }
}

fn check_round_trip(sample: Sample) {
  result = run(sample.typed())
  if is_known_misreading(sample, result) { return }
  if sample.is_hard() and result.references.is_empty() {
    expect result.flags.size == 1 and report.describe(result.flags[0]).contains(">>")
  } else {
    expect result.flags.map(flag => report.describe(flag)) == []
    expect result.texts() == [sample.expected()]
    expect result.references[0].work.authors.names.map(name => name.given.join(" "))
      == sample.authors().map(author => sample.given(author))
  }
}

test "every title and source comes back from every style" {
  check_round_trip(Sample {
    is_spelled_out: each(false, true),
    title: each(Title.all),
    source: each(Source.all),
    typing: each(Typing.all),
  })
}

test "any authors come back in order with their particles, and so do any year and numbers" (
  sample: Sample,
) {
  check_round_trip(Sample { ..sample, gap: none })
}

test "a plain entry that lacks one field is listed, and the gap is flagged" {
  sample = Sample {
    source: each(Source.bare, :imprint),
    typing: each(Typing.all),
    gap: each(Field.all),
  }

  check_gap(sample)

  // With no title, only a year between them keeps the source from looking like a part of the names.
  if sample.gap == :title and sample.typing is not :apa | :harvard { return }
  expect run(sample.typed()).references.size == 1
}

test "no title or source hides a gap" {
  (typing, gap) = (each(Typing.all), each(Field.all))
  for title in Title.all {
    for source in Source.all { check_gap(Sample { title, source, typing, gap }) }
  }
}

test "a field that's left out of any entry is flagged, or the entry is set aside" (
  sample: Sample,
  gap: Field,
) {
  check_gap(Sample { ..sample, gap })
}

test "a number that looks like a year or an issue stays in its own field" {
  usual = Sample { source: :word, typing: each(Typing.all) }
  for number in [1, 31, 99, 1399, 1400, 1998, 2099, 2100] {
    check_round_trip(Sample { ..usual, volume: number })
    check_round_trip(Sample { ..usual, issue: number })
    for length in [u8(0), 1, 12] {
      check_round_trip(Sample { ..usual, span: Span { first: number, length } })
    }
  }
}

test "the list doesn't depend on the order in which it was typed" (samples: List<Sample>) {
  lines = samples.map(sample => sample.typed())
  expect run(lines.join("\n")).texts() == run(lines.reversed().join("\n")).texts()
}

// Each way to go on from the last word of a name, with the authors that it adds.
table Sequel | text: Str                         | authors: Str {
  year       | " (1998). Sleep. Penguin."        | ""
  bare_year  | ", 1998. Sleep. Penguin."         | ""
  stop       | ". Sleep. Penguin, 1998."         | ""
  comma      | ", Sleep. Penguin, 1998."         | ""
  colon      | ": Sleep. Penguin, 1998."         | ""
  quotation  | ", “Sleep,” Penguin, 1998."       | ""
  coauthor   | " & Lee, B. Sleep. Penguin, 1998" | "+Lee B"
  serial     | ", and Bo Lee. Sleep. Sage, 1998" | "+Lee B"
  others     | " et al. Sleep. Penguin, 1998."   | " et al."
  editor     | ", ed. Sleep. Penguin, 1998."     | " (ed.)"
}

test "particles after an initial come back in front, whatever follows them" {
  typed = each("von", "Von", "VON", "Du", "Van der", "van Der", "De La")
  (given, initials) = each(("P.", "P"), ("P.J.", "PJ"), ("Piet J.", "PJ"))
  sequel = each(Sequel.all)
  result = run("Berg, {given} {typed}{sequel.text}")
  if sequel is :comma and given == "Piet J." {
    // A comma only ends names that have nothing but initials.
    expect result.references.is_empty() and report.describe(result.flags[0]).contains(">>")
    return
  }

  expect result.flags.map(flag => report.describe(flag)) == []
  expect result.texts()[0].starts_with("{typed} Berg {initials}{sequel.authors}|1998|Sleep|")
}

// A name's first word may be a given name, as in Van Morrison, and so may Al, Ben and Bin.
test "a particle anywhere else in a name is kept whole, or the name is marked" {
  word = each(particles.keys().filter(each => each is not "al" | "ben" | "bin"))
  capitalized = word.first_bytes(1).upper_ascii() + word.trim_prefix(word.first_bytes(1))
  for particle in [word, capitalized] {
    for shape in [
      "Berg, P. _",
      "Berg, Piet _",
      "Berg, P. _ J.",
      "Berg, Piet _ Jan",
      "Berg, _ der",
      "Berg P _",
      "Piet _ Berg",
      "Piet _ J. Berg",
    ] {
      name = shape.replace("_", particle)
      result = run("{name} (1998). Sleep. Penguin.")
      if result.texts() is [reference] {
        expect reference.cut('|').0.words().has(particle)
      } else {
        // "Berg, van der" has no given name, so it can't be read at all.
        is_name = shape != "Berg, _ der" or particle != word
        expect report.describe(result.flags[0]).contains(if is_name { ">>{name}<<" } else { ">>" })
      }
    }
  }
}

type Damage = drop(u8) | double(u8) | cut(u8) | insert(u8, Scrap)

table Scrap   | text: Str {
  stop        | "."
  comma       | ","
  colon       | ":"
  space       | " "
  open        | "("
  close       | ")"
  quote       | "\""
  brace       | " \{"
  end_brace   | "} "
  dash        | "-"
  conjunction | " and "
  suffix      | " Jr., "
  editor      | " (Ed.) "
  edition     | " 2nd ed. "
  year        | " 2001. "
  supplement  | " Suppl "
  link        | " doi:1 "
  collection  | ". In "
}

fn damaged(text: Str, damages: [Damage]) -> Text {
  var chars = text.char_list().map(c => "{c}")
  for damage in damages {
    match damage {
      :drop(at) => chars[Int(at) % chars.size] = ""
      :double(at) => chars[Int(at) % chars.size] = chars[Int(at) % chars.size].repeat(2)
      :cut(at) => chars.truncate(Int(at) % chars.size + 1)
      :insert(at, scrap) => chars[Int(at) % chars.size].add(scrap.text)
    }
  }

  chars.join("")
}

fn letters_and_digits(text: Str) -> Text {
  text.char_list().filter(c => unicode.is_letter(c) or c.is_digit()).map(c => "{c}").join("")
}

test "a damaged entry is listed or set aside, and nothing in it is invented" (
  sample: Sample,
  damages: List<Damage>,
) {
  typed = damaged(sample.typed(), damages.first_items(6))
  if typed.is_blank() { return }
  result = run(typed)
  set_aside = result.flags.filter(flag => flag.finding is :set_aside(_, _))
  expect result.references.size + set_aside.size == 1
  for flag in set_aside { expect report.describe(flag).contains(">>") }

  for reference in result.texts() {
    // The authors are rearranged and the pages are expanded. The rest has to be there as typed.
    for field in reference.split('|').list()[1..].first_items(5) {
      if field.ends_with("?]") {
        expect result.flags.any(flag => flag.finding is :missing(_, _))
      } else {
        expect letters_and_digits(typed).contains(letters_and_digits(field))
      }
    }
  }
}

test "each line of any text is listed or set aside" (text: Text) {
  line = text.replace("\n", " ").replace("\r", " ")
  result = run("x{line}")
  expect result.references.size + result.flags.count(flag => flag.finding is :set_aside(_, _)) == 1
  for flag in result.flags { expect report.describe(flag).starts_with("line 1: ") }
}

test "a stray hyphen doesn't join numbers that a word comes between" {
  numbers = each("12, no-. 3 (1998): 451-9", "vol. 12, no. 3, pp-451, 1998", "12 (May)-3 (1998): 4")
  expect run("Lee, B. “Sleep.” Brain {numbers}.").texts() == []
}

test "a supplement doesn't join an issue that a label comes after" {
  expect run("Lee, B. (1998) ‘Sleep’, Brain, 12(3), p Suppl p. 451-59.")
    .texts()
    .all(reference => not reference.contains("3 Suppl"))
}
