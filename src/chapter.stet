// Puts the parts of a chapter together, in every way that is plausible.
import ./anthology { Anthology }
import ./body
import ./breaks
import ./byline
import ./container { Container }
import ./credits
import ./details { Run }
import ./forms
import ./links
import ./names
import ./numbers { Numbers }
import ./opening { Opening }
import ./reading { Reading }
import ./vocabulary { words_after_in }
import ./words { Word, between }
import ./work { Authors, Work }

fn follows_stop(words: [Word], at: Int) -> Bool {
  words[at - 1].ends_with(".")
    or words[at - 1].ends_with(",")
    or words[at - 1].ends_sentence()
    or opening.date_at(words, at - 1)?.span.end == at
}

// Returns true if the word `at` is an "In" that a chapter's title could end before.
fn introduces_book(words: [Word], at: Int) -> Bool {
  words[at].says_in() and follows_stop(words, at)
}

// Returns true if a "Pp. 21-8 in" begins at `at`, where a chapter's title could end.
fn pages_introduce_book(words: [Word], at: Int) -> Bool {
  details.in_after_pages(words, at) is not none and follows_stop(words, at)
}

// Returns false for a title that stops inside its quotation, or has taken in another field.
fn is_own_title(title: [Word], start: Opening) -> Bool {
  reading.is_title(title, start)
    and not breaks.leaves_quotation_open(title)
    and not container.has_other_fields(title)
}

// The chapter's own title ends before the word `end`.
fn assemble(words: [Word], start: Opening, end: Int, book: Container) -> Reading? {
  title = words[start.end..end]
  book_title = words[book.title.start..book.title.end]
  link = links.read(words[book.ending.end..], has_year: book.details.year is not none)
  numbers = Numbers {
    year: book.details.year else link.year,
    volume: book.details.volume,
    pages: book.details.pages,
  }

  year = start.date?.year else numbers.year
  if reading.has_stray_numbers(title, title.size, year)
      or reading.has_stray_numbers(book_title, book_title.size, year) {
    return none
  }

  work = Work {
    ..reading.assemble(start, book.published, numbers, link),
    kind: :chapter,
    title: if title.is_empty() { none } else { body.title_text(title) },
    edition: book.details.edition,
    book_title: if book_title.is_empty() { none } else { body.title_text(book_title) },
    editors: book.credit?.list.authors else Authors {},
  }

  Reading {
    work,
    opening: start,
    title_end: end,
    source_start: book.source.start,
    numbers,
    numbers_span: book.ending,
    container: book,
  }
}

// Returns true if the "In" could be the first word of a book's title, as in "Capote, T. In Cold
// Blood". Pages before the publisher show that it isn't, and so do editors straight after it.
fn may_begin_title(words: [Word], end: Int, book: Container) -> Bool {
  has_own_pages =
    book.details.pages is not none and (book.pages != book.ending or book.published.source is none)
  has_own_editors =
    book.credit is some(credit) and credit.is_leading and words[credit.span.end - 1].typed != "ed."
  words[end].typed == "In" and not has_own_pages and not has_own_editors
}

// Returns true if the reading has too little of a chapter to tell it from a book, such as "Sleep.
// In Beds. Edited by Bo Lee".
fn may_be_book(words: [Word], found: Reading, book: Container) -> Bool {
  credit = book.credit else return found.work.title is none
  if found.work.title is none and may_begin_title(words, found.title_end, book) { return true }
  has_pages = found.work.pages is not none
  is_own_sentence = words[credit.span.start].typed is "Edited" | "Ed." | "Eds."
  not has_pages and not credit.is_leading and (is_own_sentence or found.work.book_title is none)
}

// Returns true if a quotation or a pair of braces could end before the word `at`, as MLA's title
// does with no "In" after it.
fn follows_closing_mark(words: [Word], at: Int) -> Bool {
  last = words[at - 1]
  (last.is_braced or last.ends_with_quote())
    and breaks.is_set_off(words, at)
    and (not words[at].is_lower_case() or words[at].typed == "edited")
}

// Returns the words from `start` on that a chapter's title could end before. Trying only the last
// few keeps a very long line quick.
fn title_ends(words: [Word], start: Int) -> List<Int> {
  var ends = List<Int>()
  for at in start..words.size {
    if introduces_book(words, at)
        or pages_introduce_book(words, at)
        or follows_closing_mark(words, at) {
      ends.push(at)
    }
  }

  ends.last_items(opening.ends_to_try)
}

fn is_enclosed(title: [Word]) -> Bool {
  (title is [only] and only.is_braced) or breaks.unquoted(title) is not none
}

// Returns the plausible openings of a chapter whose title ends before the word `end`.
fn openings(words: [Word], end: Int, above: Authors) -> List<Opening> {
  head = words[..end]
  if (words[end].typed == "in" or pages_introduce_book(words, end))
      and not opening.is_ditto(words[0]) {
    found = if head[end - 1].is_braced {
      byline.readings(head, above, has_place: true)
    } else {
      forms.before_quotation(head)
    }

    of_note = found.filter(start => start.has_authors() and is_enclosed(head[start.end..]))
    if not of_note.is_empty() { return of_note }
  }

  opening.readings(head, above)
}

// Returns the readings of MLA's book, which begins at the word `start`.
fn without_in(words: [Word], start: Int) -> List<Container> {
  if credits.has_edited_by(words[start..]) { return container.readings(words, start) }
  if anthology.find(words, start)?.is_clear != true { return [] }

  // A stop may have outranked the comma, and cut "Poems, W. W. Norton" at its first initial.
  books = container.readings(words, start)
  ends_at_comma = books.any(
    book => book.title.end < book.source.start or words[book.source.start - 1].ends_with(",")
  )

  if ends_at_comma { books } else { [] }
}

// Returns the readings of the book after the "In" at `at`. Where MLA's comma comes before the
// publisher, that word may be the book's own, as in "In Search of Rest".
fn after_in(words: [Word], at: Int) -> List<Container> {
  books = container.readings(words, at + 1)
  next = words.get(at + 1) else return books
  if words[at].typed != "In" or not (next.is_lower_case() or next.is_in(words_after_in)) {
    return books
  }

  // With no editors, a title that begins with the "In" only casts doubt on the other readings.
  books + without_in(words, at).filter(book => {
    words[book.source.start - 1].ends_with(",")
      and (book.credit is not none or not books.is_empty())
  })
}

// Returns the readings of the book, if the chapter's title ends before the word `end`.
fn books_after(words: [Word], end: Int) -> List<Container> {
  if introduces_book(words, end) { return after_in(words, end) }
  at = details.in_after_pages(words, end) else return without_in(words, end)
  pages = details.read(words[end..at], :title) else return []
  container.readings(words, at + 1, early_pages: Run { details: pages, span: between(end, at) })
}

// Returns the readings in which the chapter's title ends before the word `end`.
fn ending_at(words: [Word], end: Int, above: Authors) -> List<Reading> {
  books = books_after(words, end)
  if books.is_empty() { return [] }

  // Editors in front would be the book's, and not the chapter's authors.
  all = openings(words, end, above).filter(start => not start.list.authors.are_editors)
  if not all.any(start => is_own_title(words[start.end..end], start)) { return [] }

  // A title that looks like a name, such as "Reading John F. Kennedy", still casts doubt on one
  // that has no quotation marks or braces.
  is_settled = all.any(start => is_enclosed(words[start.end..end]))
  starts = all.filter(start => {
    title = words[start.end..end]
    is_own_title(title, start)
      or (start.has_authors()
        and not is_settled
        and not start.is_open_ended
        and names.begins_with_name(title)
        and not container.has_other_fields(title))
  })

  books.flat_map(book => {
    // MLA's book with no editors is read as if it had an "In", with the same doubts.
    has_in = book.title.start > end
      or (book.credit is none and starts.any(start => is_enclosed(words[start.end..end])))
    found = starts
      .filter(start => has_in or is_enclosed(words[start.end..end]))
      .filter_map(start => assemble(words, start, end, book))
    kept = found.filter(each => not may_be_book(words, each, book))

    // If all that comes before could be a book's authors, it takes more to find a title there.
    is_rivaled = found.any(each => each.work.title is none and may_be_book(words, each, book))
    kept.filter(each => {
      not is_rivaled or (each.opening.has_authors() and not may_begin_title(words, end, book))
    })
  })
}

// Returns the last few words that say "in", and have no stop or comma before them.
fn run_on_ins(words: [Word]) -> List<Int> {
  var found = List<Int>()
  for at in 1..words.size {
    if words[at].says_in() and not follows_stop(words, at) { found.push(at) }
  }

  found.last_items(opening.ends_to_try)
}

// Returns true for the "in" of `'Naps' in Lee, B. (ed.) Rest`, which needs no comma before it. With
// no editors, `'Hamlet' in Performance` is a book.
fn needs_no_comma(words: [Word], at: Int, above: Authors) -> Bool {
  last = words[at - 1]
  if not (last.is_braced or last.ends_with_quote()) or not credits.names_editors(words, at + 1) {
    return false
  }

  if last.is_braced and words.get(at - 2)?.ends_with(",") == true { return true }
  openings(words, at, above).any(start => {
    is_enclosed(words[start.end..at]) and not breaks.opens_more_than_it_closes(words[start.end..at])
  })
}

// Returns the readings that there would be with a comma before the word `end`.
fn as_with_comma(words: [Word], end: Int, above: Authors) -> List<Reading> {
  var mended = copy words
  mended[end - 1].trail = ","
  found = ending_at(mended, end, above).filter(each => not each.work.editors.names.is_empty())

  // The comma mustn't make a co-author of the title, as it could in `N. Abel, {Naps}, In`.
  keeps_title = reading.likeliest(found).any(each => is_enclosed(words[each.opening.end..end]))
  if keeps_title { found } else { [] }
}

// Returns nothing unless the words are a chapter. `above` has the authors of the entry above, if
// they're known.
pub fn readings(words: [Word], above: Authors) -> List<Reading> {
  found = title_ends(words, 1).flat_map(end => ending_at(words, end, above))

  // The first "in" of `'Hamlet' in Performance. In Rest, edited by Bo Lee` is the title's own.
  if not found.is_empty() { return found }
  run_on_ins(words)
    .filter(at => needs_no_comma(words, at, above))
    .flat_map(end => as_with_comma(words, end, above))
}

// Returns where the words show that they're a chapter, whatever kind of work `chosen` takes them
// for. A title that is enclosed may say anything.
fn sure_sign(words: [Word], chosen: Reading, above: Authors) -> Int? {
  start = if is_enclosed(words[chosen.opening.end..chosen.title_end]) {
    chosen.title_end
  } else {
    0
  }

  for at in max(start, 1)..words.size {
    if pages_introduce_book(words, at) { return at }
  }

  run_on_ins(words).first_where(at => {
    needs_no_comma(words, at, above)
      or (at >= start and credits.begins_with_initialed_editors(words, at + 1))
  })
}

// Returns where the book begins, if `chosen` takes a chapter that we couldn't read for another kind
// of work.
pub fn hidden_in(words: [Word], chosen: Reading, above: Authors) -> Int? {
  if sure_sign(words, chosen, above) is some(at) { return at }
  if chosen.work.kind is not :book or chosen.work.source is none { return none }
  for end in title_ends(words[..chosen.title_end], chosen.opening.end + 1) {
    (title, rest) = (words[chosen.opening.end..end], words[end..chosen.numbers_span.start])
    has_pages = chosen.work.pages is not none or container.has_pages(rest)
    is_chapter = if not introduces_book(words, end) {
      has_pages and is_enclosed(title) and credits.has_edited_by(rest)
    } else if credits.has_editors(rest) {
      has_pages or is_enclosed(title)
    } else {
      has_pages and words[end + 1].begins_with_capital()
    }

    if is_chapter and not breaks.leaves_quotation_open(title) { return end }
  }

  none
}

// Returns the book of MLA's chapter with no editors, if the words could be one.
pub fn anthology_in(words: [Word], above: Authors) -> Anthology? {
  for end in title_ends(words, 1) {
    if not follows_closing_mark(words, end) or introduces_book(words, end) { continue }
    book = anthology.find(words, end) else continue
    if openings(words, end, above).any(start => is_enclosed(words[start.end..end])) { return book }
  }

  none
}
