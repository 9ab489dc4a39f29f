// Tells MLA's chapter with no editors, `"Naps." Poems, Penguin, 1998, pp. 1-9`, from a book whose
// title is quoted, `"Naps." Penguin, London, 1998, pp. 1-9`. It has no "In" to show which it is.
import ./body
import ./container
import ./credits
import ./details { Details, Run }
import ./links
import ./names
import ./numbers
import ./places { Verdict }
import ./tokens { months }
import ./vocabulary {
  firm_words, is_proper_name, is_publisher_word, max_source_words, names_publisher, trade_words,
}
import ./words { Span, Word, between, first_part }

// The words in `title` could be the book's. Unless `is_clear`, they could also be a part of its
// publisher, a place or a journal.
pub data Anthology { title: Span, is_clear: Bool }

// Returns the last word that follows a comma and begins a publisher, or the edition before one. The
// "Inc." of "Sage, Inc." doesn't.
fn last_publisher(words: [Word]) -> Int? {
  for at in reverse max(words.size - max_source_words, 1)..words.size {
    if not words[at - 1].ends_with(",") { continue }
    source = words[details.at(words, at, :title).span.end..]
    has_name = first_part(source, ",")
      .any(word => not word.is_in(trade_words) and not names.is_conjunction(word))
    if has_name and names_publisher(source) and container.is_one_sentence(source) { return at }
  }

  none
}

// Returns true for the "Ash Press," of "Ash Press, Penguin", and for the "Little," of "Little,
// Brown and Co.", which has the shape of a town.
fn may_begin_publisher(title: [Word], source: [Word]) -> Bool {
  if is_publisher_word(title, title.size - 1) and is_proper_name(title) { return true }
  places.has_town_shape(title, :after_quotation)
    and (names_publisher(title)
      or not names_publisher(source.filter(word => not word.is_in(firm_words))))
}

// Judges a title that just a comma parts from the source. If it's a place, the entry is a book.
fn judge_before_comma(title: [Word], source: [Word]) -> Verdict {
  if source.any(word => word.ends_with(":")) {
    return places.judge_after_quotation(title + first_part(source, ":"))
  }

  place = if title.any(word => word.ends_with(":")) { first_part(title, ":") } else { title[..0] }
  has_town = places.is_known_town(first_part(first_part(title, ":"), ","))
  if may_begin_publisher(title[place.size..], source) {
    return if has_town and not place.is_empty() { :place } else { :either }
  }

  if has_town { :either } else { :title }
}

// Many a book is called "Letters", but one with a volume may as well be a journal.
fn may_be_journal(title: [Word], after: Details) -> Bool {
  capitalized = title.filter(
    word => word.begins_with_capital() and (after.volume is not none or word.core != "Letters")
  )
  after.edition is none and body.names_journal(capitalized)
}

// Returns the edition or the volume that ends the title. With neither, the run is empty, and is at
// the `publisher`.
fn after_title(words: [Word], publisher: Int) -> Run {
  for at in max(publisher - numbers.max_words, 0)..=publisher {
    run = details.at(words, at, :title)
    if run.details.edition is not none or run.details.volume is not none { return run }
  }

  Run { details: Details {}, span: between(publisher, publisher) }
}

// An article may name its publisher too, but has a month, an issue or a volume that comes last.
fn is_article(words: [Word], publisher: Int, ending: Span) -> Bool {
  words[ending.start..].any(word => word.is_in(months))
    or numbers.read(words[..publisher], has_year: true).readings
      .any(found => found.issue is not none)
    or numbers.read(words, has_year: false).readings
      .any(found => found.volume is not none or found.issue is not none)
}

// Returns none unless the words from `start` on have the form of such a chapter's book. A quotation
// ends before them.
pub fn find(words: [Word], start: Int) -> Anthology? {
  if words[start - 1].is_braced or not names_publisher(words[start..]) { return none }
  rest = words[start..max(links.start(words), start)]
  ending = details.at_end(rest, :publisher)
  if ending.details is not Details { year: some(_), pages: some(_), edition: none, .. } {
    return none
  }

  middle = rest[..ending.span.start]
  publisher = try last_publisher(middle)
  if is_article(rest, publisher, ending.span) or credits.has_editors(middle) { return none }

  run = after_title(middle, publisher)
  title = middle[..run.span.start]
  if title.is_empty() or credits.translator(title) == 0 { return none }
  verdict: Verdict = if may_be_journal(title, run.details) {
    :either
  } else if run.span.end == title.size {
    judge_before_comma(title, middle[publisher..])
  } else {
    :title
  }

  if verdict is :place { return none }
  Anthology { title: between(start, start + title.size), is_clear: verdict is :title }
}
