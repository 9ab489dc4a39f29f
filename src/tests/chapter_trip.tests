// Types known chapters in each form, by hand, and checks the whole of what comes back.
import ../report
import ../work { Work }
import ./outcomes { check_joined, read }
import ./samples { Author, Sample, Source, Span, Title, Typing, Year, run }

// Each capital after a $ stands for a field. If that's left out, so is the rest of its part between
// bars. A $s is the plural of an editor's mark.
table Form  | authors: Typing | editors: Typing | pattern: Str {
  vancouver | :vancouver      | :vancouver      | `$A. |$T. |In: |$E, editor$s. |$B. |$N ed. |Vol. $V. |$L: |$S; |$Y. |p. $P.`
  apa       | :apa            | :ieee           | `$A |($Y). |$T. |In |$E (Ed$s.), |$B |(|$N ed., |Vol. $V, |pp. $P|). |$L: |$S.`
  harvard   | :harvard        | :harvard        | `$A |($Y) |‘$T’, |in |$E (ed$s.) |$B. |$N edn. |Vol. $V. |$L: |$S, |pp. $P.`
  springer  | :vancouver      | :vancouver      | `$A| ($Y)|. |$T. |In: |$E (ed$s) |$B|, $N edn|, vol $V|. |$S, |$L, |pp $P`
  chicago   | :chicago        | :note           | `$A. |“$T.” |In |$B, |$N ed., |vol. $V, |edited by $E, |$P|. |$L: |$S, |$Y.`
  note      | :note           | :note           | `$A, |“$T,” |in |$B|, $N ed.|, vol. $V|, ed. $E| (|$L: |$S, |$Y|)|, $P|.`
  mla       | :chicago        | :note           | `$A. |“$T.” |$B, |edited by $E, |$N ed., |vol. $V, |$L: |$S, |$Y, |pp. $P.`
  ieee      | :ieee           | :ieee           | `$A, |"$T," |in |$B|, $N ed.|, vol. $V|, $E, Ed$s|. |$L: |$S, |$Y, |pp. $P.`
  nature    | :nature         | :nature         | `$A |$T. |in |$B |$N edn |Vol. $V |(ed$s. $E) |$P |(|$S, |$L, |$Y|).`
  sociology | :chicago        | :note           | `$A. |$Y. |“$T.” |Pp. $P |in |$B|, $N ed.|, vol. $V|, edited by $E|. |$L: |$S.`
  ecology   | :chicago        | :ieee           | `$A. |$Y. |$T. |Pages $P |in |$E, editor$s. |$B. |$N edition. |Volume $V. |$S|, $L|.`
}

table Part   | letter: Str | is_needed: Bool {
  authors    | "$A"        | true
  year       | "$Y"        | true
  title      | "$T"        | true
  editors    | "$E"        | false
  book_title | "$B"        | true
  edition    | "$N"        | false
  volume     | "$V"        | false
  place      | "$L"        | false
  publisher  | "$S"        | true
  pages      | "$P"        | false
}

table Publisher | text: Str {
  word          | "Springer"
  press         | "MIT Press"
  person        | "W. W. Norton"
  company       | "John Wiley & Sons"
}

data Chapter {
  form: Form,
  author: Author = :smith,
  co_authors: List<Author> = [],
  editor: Author = :berg,
  co_editors: List<Author> = [:cruz],
  year: Year = 1998,
  title: Title = :plain,
  book: Title = :colon,
  publisher: Publisher = :word,
  span: Span = Span {},
  gaps: List<Part> = [],
}

fn people(first: Author, others: List<Author>, typing: Typing) -> Sample {
  Sample { first, others, is_spelled_out: typing is :chicago | :note, source: :word, typing }
}

// In the style below, a list of names is written as an article's authors are in samples.tests.
fn shown(sample: Sample) -> Text { sample.expected().cut('|').0 }

// Returns a part as it's typed, and as it has to come back.
fn Chapter.part(self, part: Part) -> (Text, Text) {
  (authors, editors) =
    (people(@author, @co_authors, @form.authors), people(@editor, @co_editors, @form.editors))
  same = match part {
    :authors => return (authors.typed_authors(), shown(authors))
    :editors => return (editors.typed_authors(), shown(editors))
    :pages => return (@span.text("-"), Span { ..@span, dropped: 0 }.text("–"))
    :year => "{@year}"
    :title => "{@title.text}"
    :book_title => "{@book.text}"
    :edition => "2nd"
    :volume => "3"
    :place => "New York"
    :publisher => "{@publisher.text}"
  }

  (same, same)
}

// These mend the punctuation where a field is left out, or ends with a mark of its own.
const tidied: List<(Text, Text)> = [
  ("..", "."),
  ("in , ", "in "),
  ("In , ", "In "),
  ("In: , ", "In: "),
  (") , ", ") "),
  ("?.", "?"),
  ("?,”", "?”"),
  ("?,\"", "?\""),
  (", )", ")"),
  (" ()", ""),
  (", .", "."),
]

// `joint` takes the place of the form's own title and "In".
fn Chapter.typed(self, joint: Str? = none) -> Text {
  var text = @form.pattern.split('|')
    .filter(piece => not @gaps.any(gap => piece.contains(gap.letter)))
    .filter(piece => joint is none or piece is not "In " | "In: " | "in " | "Pp. $P " | "Pages $P ")
    .map(piece => if piece.contains("$T") { joint else piece } else { piece })
    .join("")
    .replace("$s", if @co_editors.is_empty() { "" } else { "s" })
  for part in Part.all { text = text.replace(part.letter, @part(part).0) }
  for (untidy, tidy) in tidied { text = text.replace(untidy, tidy) }

  // Springer has no stop after a bracket, so those in its pattern only show when a word comes
  // before them. Other forms keep theirs, as in APA's "(1998). Sleep".
  if @form is :springer { text = text.replace("). ", ") ") }
  text.trim_chars(ascii_set(" ,"))
}

fn Chapter.expected(self) -> Text {
  Part.all
    .map(part => if not @gaps.has(part) {
      @part(part).1
    } else if part.is_needed {
      "[{part.name}?]"
    } else {
      ""
    })
    .join("|")
}

// An article or a book is only written as its label.
const chapter_templates = [
  `article = {label}`,
  `book = {label}`,
  `chapter = {authors}|{year}|{title}|[{editors}]|{book_title}|[{edition}]|[{volume}]|[{place}]|{publisher}|[{pages}]`,
].join("\n")

// Expects the chapter to come back with just its gaps reported. One that `is_hard` may be set
// aside.
fn check(chapter: Chapter, is_hard: Bool) {
  result = run(chapter.typed(), chapter_templates)
  reports = result.flags.map(flag => report.describe(flag))
  if is_hard and result.references.is_empty() {
    expect reports is [only] and only.contains(">>")
    return
  }

  needed = chapter.gaps.filter(gap => gap.is_needed)
  expect (chapter.typed(), result.texts()) == (chapter.typed(), [chapter.expected()])
  expect reports
    == needed.map(gap => "line 1: {result.references[0].label.text()} has no {gap.name}")
  if not chapter.gaps.has(:authors) {
    expect result.references[0].label.authors.starts_with(chapter.author.surname)
  }
}

test "every title comes back from every form, as the chapter's and as the book's" {
  (form, title) = (each(Form.all), each(Title.all))
  check(Chapter { form, title }, title.is_hard)
  check(Chapter { form, book: title }, title.is_hard)
}

test "every publisher comes back from every form, with or without a chapter's optional fields" {
  (form, publisher) = (each(Form.all), each(Publisher.all))
  for gap in [Part.editors, :edition, :volume, :place, :pages] {
    check(Chapter { form, publisher, gaps: [gap] }, is_hard: false)
    check(Chapter { form, publisher, gaps: [gap, :edition, :volume] }, is_hard: false)
  }
}

test "any authors and editors come back apart, in order and with their particles" (
  chapter: Chapter,
) {
  usual = Chapter { ..chapter, title: :plain, book: :colon, gaps: [] }

  // A single page that could be a year is taken for one, unless it has its "p."
  is_like_year = usual.span.length == 0 and Year.of(usual.span.first) is not none
  check(usual, is_hard: is_like_year and usual.form is :chicago | :note | :nature)
}

test "a chapter that lacks a field it needs is reported, or set aside" {
  (form, gap) = (each(Form.all), each(Part.all.filter(part => part.is_needed)))
  if form is :mla and gap is :title { return }                     // That's a book, with an editor.
  if form is :sociology | :ecology and gap is :authors { return }  // "1998." numbers a list.
  gaps: List<Part> = if gap is :publisher { [gap, :place] } else { [gap] }

  // The Smith of "John A. Smith, in Rest" could be a title, and so could a year with no brackets.
  may_fill_title = gap is :title and form is :note | :sociology | :ecology
  check(Chapter { form, gaps }, is_hard: gap is :authors or may_fill_title)
}

test "a link changes no other field of a chapter" {
  chapter = Chapter { form: each(Form.all) }
  result = run("{chapter.typed()} https://doi.org/10.1/a", chapter_templates)
  expect result.texts() == [chapter.expected()]
  expect result.references[0].work.link == "https://doi.org/10.1/a"
}

const endings = ["", ".", ". https://doi.org/10.1/a"]

// The fewer numbers a chapter has, the less there is to show where it ends.
fn bare_chapter(form: Form) -> Text {
  gaps = each<List<Part>>([], [:edition, :volume, :pages], [:editors])
  Chapter { form, gaps }.typed()
}

test "a chapter that has run into an article or a book is set aside, before it or after" {
  set_time_limit(120s)
  chapter = bare_chapter(each(Form.all))
  for typing in Typing.all {
    for source in [Source.word, :imprint] {
      other = Sample { first: :neil, source, typing }
      for ending in endings {
        check_joined(chapter, ending, other.typed(), chapter_templates)
        check_joined(other.typed(), ending, chapter, chapter_templates)
        if typing is not :note {
          check_joined(Sample { ..other, gap: :year }.typed(), ending, chapter, chapter_templates)
        }
      }
    }
  }
}

test "a chapter that has run into another chapter is set aside" {
  set_time_limit(120s)
  chapter = bare_chapter(each(Form.all))
  for form in Form.all {
    other = Chapter { form, author: :neil }.typed()
    for ending in endings { check_joined(chapter, ending, other, chapter_templates) }
  }
}

// Returns the words and numbers of a text, without their punctuation.
fn plain_words(text: Str) -> List<Text> {
  text.split_in(ascii_set(" .,;:()\"-"))
    .list()
    .map(word => word.replace("“", "").replace("”", "").replace("‘", "").replace("’", ""))
    .filter(word => word != "")
}

test "a chapter that loses any word or mark invents nothing, and has no editor for an author" {
  typed = Chapter { form: each(Form.all) }.typed()
  words = typed.words().list()
  for at, word in words {
    for rest in ["", word.trim_end_chars(ascii_set(".,;:)"))] {
      damaged = "{words[..at].join(" ")} {rest} {words[at + 1..].join(" ")}"
      result = run(damaged, chapter_templates)
      for flag in result.flags { expect report.describe(flag).starts_with("line 1: ") }
      [listed] = result.references else continue
      if listed.work.kind is not :chapter { continue }

      Work { authors, title, book_title, place, source, .. } = listed.work
      surnames = authors.names.map(name => name.surname).join(" ")
      expect (damaged, surnames.contains("Berg") or surnames.contains("Cruz")) == (damaged, false)
      for field in [title, book_title, place, source] {
        expect plain_words(field else "").all(each => plain_words(damaged).has(each))
      }
    }
  }
}

// Returns what the list has for an entry, which is nothing if it's set aside.
fn listed(typed: Str) -> List<Text> {
  result = run(typed, chapter_templates)
  if result.references.is_empty() { expect report.describe(result.flags[0]).contains(">>") }
  result.texts()
}

test "the comma between an enclosed title and an edited book changes nothing" {
  set_time_limit(120s)
  (form, word) = (each(Form.all), each("in", "In", "In:"))
  chapters = Title.all.map(title => Chapter { form, title, book: title })
    + Part.all.filter(gap => gap is not :editors | :title).map(gap => Chapter { form, gaps: [gap] })
  for at, chapter in chapters {
    title = ["'$T'", "‘$T’", `"$T"`, "“$T”", `{$T}`][at % 5]
    typed = chapter.typed("{title} {word} ")
    expect (typed, listed(typed)) == (typed, listed(chapter.typed("{title}, {word} ")))
  }
}

test "a bare title that runs on into editors with initials is set aside" (chapter: Chapter) {
  if chapter.title is :question { return }  // Its mark ends it.
  gaps = chapter.gaps.filter(gap => gap is not :editors | :title)
  for form in [Form.vancouver, :apa, :harvard, :springer] {
    for joint in ["$T in ", "$T In: "] {
      typed = Chapter { ..chapter, form, gaps }.typed(joint)
      expect (typed, listed(typed)) == (typed, [])
    }
  }
}

test "entries that have run together are set aside whatever marks their titles have" {
  set_time_limit(120s)
  (form, marks) = (each(Form.all), each("'$T', in ", "‘$T’ in ", `"$T," in `, "“$T” in "))
  first = Chapter { form }.typed(marks)
  article = Sample { source: :word, typing: :harvard }.typed()
  for title in ["Parents' views", "Parents’ views", "1984", "On 'Hamlet'", "On “Hamlet” now"] {
    second = Chapter { form, author: :neil }.typed(marks.replace("$T", title))
    for typed in ["{first} {second}", "{second} {first}", "{article} {second}"] {
      expect (typed, listed(typed)) == (typed, [])
    }
  }
}

test "in any form, pages before the in are read as they are in their own place, and not twice" (
  span: Span,
) {
  set_time_limit(120s)
  for form in Form.all {
    for joint in ["“$T.” Pp. $P in ", "‘$T’, pp. $P in ", `{$T}. Pages $P in `] {
      chapter = Chapter { form, span }
      typed = Chapter { ..chapter, gaps: [:pages] }.typed(joint.replace("$P", span.text("-")))
      expect (typed, listed(typed)) == (typed, [chapter.expected()])
      if form is not :sociology | :ecology { expect listed(chapter.typed(joint)).is_empty() }
    }
  }
}

test "MLA's chapter with no editors is read as it is with an In, doubts included" (
  chapter: Chapter,
) {
  set_time_limit(120s)
  optional = chapter.gaps.filter(gap => gap is :edition | :volume)
  for gaps in [optional, [Part.edition, :volume].list()] {
    for book in Title.all {
      bare = Chapter { ..chapter, form: :mla, book, gaps: gaps + [Part.editors, :place] }
      typed = bare.typed()
      with_in = listed(bare.typed("“$T.” In "))

      // What is misread with an In has to be set aside.
      expect (typed, listed(typed)) == (typed, with_in.filter(text => text == bare.expected()))
    }
  }
}

test "a quoted title and just one publisher is never taken for a chapter" {
  place = each("", "Leeds: ", "Boston, MA: ", "Berlin, Germany: ", "Sudbury: ", "New York, ")
  for publisher in Publisher.all.map(known => known.text)
      + ["Little, Brown and Co.", "Harper & Row"] {
    for rest in ["", ", Inc.", ", Publishers", ", Leeds", ", Cambridge, MA"] {
      typed = "Abel, Nina. “Naps.” {place}{publisher}{rest}, 1998, pp. 21-8."
      expect (typed, listed(typed).all(text => text == "Abel 1998")) == (typed, true)
    }
  }
}
