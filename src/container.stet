// Reads the book that a chapter is in: its editors, its title, its publisher and the numbers.
import ./body { Body, Context }
import ./breaks
import ./credits { Credit }
import ./details { Details, Run }
import ./imprint
import ./links
import ./names
import ./numbers
import ./opening
import ./vocabulary { is_proper_name, max_source_words, meeting_words, short_forms }
import ./words { Span, Word, between }
import ./work { Year }

// The spans say which words the fields came from, and may be empty. `published` has no title.
pub data Container {
  credit: Credit?,
  title: Span,
  published: Body,
  source: Span,
  details: Details,
  pages: Span,
  // The numbers that come last, before any link.
  ending: Span,
}

// Only the title, the publisher and a link take in any text, and so may have taken in an entry.
pub fn Container.may_hide_entry_at(self, words: [Word], at: Int) -> Bool {
  (@title.start < at < @title.end and not words[at - 1].is_in(short_forms))
    or @source.start <= at < @source.end
    or at >= @ending.end
}

// Returns true for the "pp. 21-8" or the "21-8," of "Rest, 21-8,", but not for "Europe, 1914-18".
fn begins_pages(words: [Word], at: Int) -> Bool {
  word = words[at]
  if word.typed.trim_prefix("(") is "p." | "pp." | "pp" { return true }
  if details.in_after_pages(words, at) is not none { return true }

  words.get(at - 1)?.ends_with(",") == true
    and (not word.trail.is_empty() or at + 1 == words.size)
    and Year.parse(word.core.first_bytes(4)) is none
    and not (word.has_digit() and word.has_letter())
    and details.read([word], :credit)?.pages is not none
}

pub fn has_pages(words: [Word]) -> Bool {
  for at in 0..words.size {
    if begins_pages(words, at) { return true }
  }

  false
}

// Returns true if a title has taken in editors or pages, which we couldn't read.
pub fn has_other_fields(title: [Word]) -> Bool {
  breaks.unquoted(title) is none and (has_pages(title) or credits.has_credit(title))
}

// The numbers that end a chapter. They may begin with a bracket that has its publisher too.
// `early_pages` are those that came before the book instead, as in "Pp. 21-8 in Rest".
data Ending { run: Run, in_brackets: Body? = none, early_pages: Run? = none }

// A book whose other fields are still to be checked. `runs` has its details, in order.
data Draft { credit: Credit?, title: Span, source: Span, runs: List<Run> }

// The stops of "W. W. Norton" and "Bedford/St. Martin's" don't count.
pub fn is_one_sentence(source: [Word]) -> Bool {
  breaks.at_sentences(source)
    .all(at => source[at - 1].is_dotted_initials() or source[at - 1].core.ends_with("/St"))
}

// Divides the words from `start` on into a title and a publisher, with any details between them.
fn divided(words: [Word], start: Int, credit: Credit?, ending: Run) -> List<Draft> {
  end = words.size
  for at in max(start, end - max_source_words - numbers.max_words)..end {
    run = details.at(words, at, :title)
    source = words[run.span.end..]
    if run.span.end > at and is_one_sentence(source) and body.as_publisher(source) is not none {
      return [
        Draft {
          credit,
          title: between(start, at),
          source: between(run.span.end, end),
          runs: [run],
        },
      ]
    }
  }

  // APA's bracket comes straight after the title, so "Sleep. Part II (pp. 1-9)" has no publisher.
  is_after_title =
    ending.details.year is none and words.last()?.trail == "" and ending.details.pages is not none
  var starts = List<Int>()
  for found in body.readings(words[start..], Context { is_chapter: true }) {
    at = start + found.title_end
    if at == end and at > start and not is_after_title and body.shows_publisher(words[start..]) {
      // "Leeds: Ash" alone may be either. Only a publisher has Vancouver's semicolon.
      starts.push(start)
      if not words[end - 1].ends_with(";") { starts.push(end) }
    } else if at == end or body.shows_publisher(words[at..]) {
      starts.push(at)
    } else if is_after_title {
      starts.push(end)
    } else if not words[at - 1].ends_with(",") {
      starts.push(at)
    }
  }

  starts.map(at => Draft { credit, title: between(start, at), source: between(at, end), runs: [] })
}

// Returns false for words that go on as a list of people does, or as a sentence does.
fn is_one_name(words: [Word]) -> Bool {
  for at in 1..words.size {
    if names.is_conjunction(words[at]) and words[at - 1].ends_with(",") { return false }
  }

  is_proper_name(words)
}

// Reads a book whose editors come between its title and its publisher.
fn around(words: [Word], start: Int, credit: Credit) -> Draft? {
  before = details.at_end(words[..credit.span.start], :title)
  after = details.at(words, credit.span.end, :credit)

  // After a mere comma, "Madonna, and Jo Orr, Ash" is the rest of a list that we couldn't read.
  source = words[after.span.end..]
  if words[after.span.end - 1].ends_with(",") and not is_one_name(source) { return none }
  if not is_one_sentence(source) { return none }
  Draft {
    credit,
    title: between(start, max(before.span.start, start)),
    source: between(after.span.end, words.size),
    runs: [before, after],
  }
}

// Reads a book that ends with its title and details, since a bracket has its publisher.
fn before_bracket(words: [Word], start: Int, credit: Credit?, ending: Ending) -> Draft {
  has_pages_apart = ending.run.details.pages is not none or ending.early_pages is not none
  run = details.at_end(words, if has_pages_apart { :title } else { :run_on_title })
  Draft {
    credit,
    title: between(start, max(run.span.start, start)),
    source: between(words.size, words.size),
    runs: [run],
  }
}

fn drafts(words: [Word], start: Int, credit: Credit?, ending: Ending) -> List<Draft> {
  if credit is some(editors) and not editors.is_leading {
    return [around(words, start, editors)].filter_map(draft => draft)
  }

  title_start = credit?.span.end else start
  if ending.in_brackets is none { return divided(words, title_start, credit, ending.run) }
  [before_bracket(words, title_start, credit, ending)]
}

// Returns none if a field has taken in another, or was given twice.
fn finish(words: [Word], draft: Draft, ending: Ending) -> Container? {
  Draft { credit, title, source, runs } = draft
  publisher = words[source.start..source.end]
  if has_other_fields(words[title.start..title.end]) or has_other_fields(publisher) { return none }
  if ending.in_brackets is not none and not publisher.is_empty() { return none }
  published = if publisher.is_empty() {
    ending.in_brackets else Body { kind: :book }
  } else {
    try body.as_publisher(publisher)
  }

  var all = ending.run.details, pages = ending.run.span
  for run in runs + [ending.early_pages].filter_map(early => early) {
    all = try all.joined(run.details)
    if run.details.pages is not none { pages = run.span }
  }

  Container { credit, title, published, source, details: all, pages, ending: ending.run.span }
}

// Returns none if the words end with a bracket that doesn't show which of its words are the
// publisher.
fn read_ending(words: [Word]) -> Ending? {
  pages = details.at_end(words, :credit)
  bracket = imprint.find(words[..pages.span.start])
    else return Ending { run: details.at_end(words, :publisher) }

  all = try pages.details.joined(Details { year: bracket.year })
  Ending {
    run: Run { details: all, span: between(bracket.span.start, words.size) },
    in_brackets: try body.in_brackets(bracket),
  }
}

fn with_credits(words: [Word], start: Int, found: [Credit], ending: Ending) -> List<Container> {
  found
    .flat_map(credit => drafts(words, start, credit, ending))
    .filter_map(draft => finish(words, draft, ending))
}

// With no editors to show that it's a book, it takes a sign that the source isn't a journal, or the
// rest of "Proc. Int. Conf. Sleep, Paris, France".
fn has_clear_publisher(words: [Word], book: Container, ending: Ending) -> Bool {
  if ending.in_brackets is not none { return true }
  source = words[book.source.start..book.source.end]
  if source.is_empty() { return false }
  signs = body.signs_of_publisher(source)
  if ending.run.details.volume is not none { return signs == 2 }

  title = words[book.title.start..book.title.end]
  is_meeting = title.any(word => word.is_in(meeting_words) or breaks.is_abbreviation(word))
  if body.shows_publisher(source) and (signs > 0 or not is_meeting) { return true }
  if not is_proper_name(source) { return false }
  if book.pages.end == book.source.start {
    return not is_meeting
      or not words[book.source.start - 1..book.source.end - 1].any(word => word.ends_with(","))
  }

  // With no pages, colon or quotation mark beside it, the "In" may be inside an article's title.
  is_after_title = ending.early_pages is not none
    or words[book.title.start - 1].ends_with(":")
    or words[..book.title.start].last_items(2).any(word => word.ends_with_quote())
  not is_meeting
    and not source.any(word => breaks.is_abbreviation(word))
    and (is_after_title or book.details.edition is not none)
}

// Returns true for "B. Lee, Rest" or "Lee B. Rest", whose names may be editors with no mark.
fn begins_with_names(title: [Word]) -> Bool {
  opening.readings(title).any(start => {
    start.has_authors() and start.list.authors.has_only_initials() and start.end < title.size
  })
}

// Such a book has to have pages and a publisher, and a title that begins with a capital.
fn without_editors(words: [Word], start: Int, ending: Ending) -> List<Container> {
  if words.get(start)?.begins_with_capital() != true { return [] }
  books = drafts(words, start, none, ending)
    .filter_map(draft => finish(words, draft, ending))
    .filter(book => book.details.pages is not none and book.title.end > start)
  is_clear = books.any(book => has_clear_publisher(words, book, ending))
    and not books.any(book => begins_with_names(words[start..book.title.end]))
  if is_clear { books } else { [] }
}

// Returns every plausible reading of the book that begins at the word `start`.
pub fn readings(words: [Word], start: Int, early_pages: Run? = none) -> List<Container> {
  ending = Ending { ..(read_ending(words[..links.start(words)]) else return []), early_pages }
  if ending.run.span.start < start { return [] }
  middle = words[..ending.run.span.start]
  if not credits.has_editors(middle[start..]) { return without_editors(middle, start, ending) }
  of_ieee = with_credits(middle, start, credits.trailing(middle, start), ending)

  // In "in Plastics, J. Peters, Ed. Berlin, Germany: Ash", Plastics isn't a surname.
  if of_ieee.any(book => book.credit?.list.authors.has_only_initials() == true) { return of_ieee }
  is_note = words.get(middle.size)?.typed.starts_with("(") == true
  others = credits.find(middle, start, is_note)
  of_ieee + with_credits(middle, start, others, ending)
}
