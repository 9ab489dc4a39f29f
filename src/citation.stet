// Decides whether an entry has one reading, and if it hasn't, which part of it is doubtful.
import ./body { Body }
import ./breaks { max_town_words }
import ./byline
import ./chapter
import ./choice { choose, doubt_between }
import ./credits
import ./doubt { Doubt, Reason }
import ./forms
import ./imprint { Imprint }
import ./initials
import ./links
import ./names { NameList }
import ./opening { Opening }
import ./pages
import ./reading { Reading }
import ./second_entry
import ./town
import ./vocabulary { has_journal_opener, is_proper_name }
import ./volumes
import ./words { Span, Word, between, split, word_set }
import ./work { Authors, Work, Year }

const idem_words = word_set("eadem ibid ibidem idem")

// Returns where the title begins, by the shortest list of authors. That's none if there's no list.
fn after_authors(openings: [Opening]) -> Int? {
  openings
    .filter(start => start.has_authors() and not start.is_open_ended)
    .map(start => start.end)
    .min()
}

fn unreadable(words: [Word], openings: [Opening]) -> Doubt {
  if after_authors(openings) is some(start) {
    return Doubt {
      reason: :unreadable_rest,
      spans: [between(if start < words.size { start } else { 0 }, words.size)],
    }
  }

  // The authors should have ended by the first year, or the first stop that isn't an initial's.
  var end = 1
  while end < words.size and opening.date_at(words, end) is none {
    if words[end - 1].trail == "." and not words[end - 1].is_dotted_initials() { break }
    end += 1
  }

  Doubt { reason: :unreadable_authors, spans: [between(0, end)] }
}

// The chapter's book begins at the word `start`.
fn unread_chapter(words: [Word], start: Int) -> Doubt {
  at = credits.translator(words)
    else return Doubt { reason: :chapter, spans: [between(start, words.size)] }

  Doubt { reason: :translator, spans: [between(at, at + 1)] }
}

// Returns where the "In:", the "In A. Lee (Ed.)," or the "edited by" after a chapter's title is.
fn collection_start(rest: [Word]) -> Int? {
  last_editor =
    rest.find_last_where(word => word.core is "edited" | "Edited" or names.is_editor_mark(word))
  for at in 1..rest.size {
    is_set_off = not rest[at - 1].trail.is_empty() or rest[at - 1].ends_sentence()
    if not is_set_off or rest[at].core is not "In" | "in" { continue }
    if rest[at].trail == ":"
        or (last_editor is some(editor) and editor > at and is_credit(rest, editor)) {
      return at
    }
  }

  end = try breaks.after_quotation(rest)
  if last_editor is some(editor) and editor >= end and is_credit(rest, editor) { end } else { none }
}

// Tells "Lee B, editor." from "2nd ed." and "letters to the editor".
fn is_credit(words: [Word], at: Int) -> Bool {
  words[at].core.starts_with("(") or not words[at - 1].trail.is_empty()
}

// Returns true for "1997-98" or "1997/1998".
fn is_span_of_years(number: Text?) -> Bool {
  text = number else return false
  text.get(4) is some('-' | '/') and Year.parse(text[..4]) is not none
}

// Returns the work, if its one reading is consistent.
fn confirm(chosen: Reading) -> Work {
  // Every span is expanded, and nothing else changes.
  claim if succeeds { result == Work { ..chosen.work, pages: result.pages } }
  claim if succeeds {
    if chosen.work.pages is some(span) and span.last is some(ending) {
      result.pages == pages.expand(span.first, ending)
    } else {
      result.pages == chosen.work.pages
    }
  }

  Reading { work, numbers, numbers_span, source_start, .. } = chosen
  NameList { doubtful, may_be_two, .. } = chosen.opening.list
  if not doubtful.is_empty() { fail Doubt { reason: :particle, spans: doubtful } }
  if not may_be_two.is_empty() { fail Doubt { reason: :given_or_author, spans: may_be_two } }
  if chosen.container?.credit is some(credit) {
    if not credit.list.doubtful.is_empty() {
      fail Doubt { reason: :particle, spans: [credit.span] }
    }

    if not credit.list.may_be_two.is_empty() {
      fail Doubt { reason: :editors, spans: [credit.span] }
    }
  }

  if chosen.opening.date is some(date)
      and numbers.year is some(year)
      and year.text() != date.year.text() {
    fail Doubt { reason: :two_years, spans: [date.span, numbers_span] }
  }

  if is_span_of_years(work.volume) or is_span_of_years(work.issue) {
    fail Doubt { reason: :two_years, spans: [numbers_span] }
  }

  // After a publisher, a bare number could as well be a page or a first edition's year.
  if work.kind is :book and work.volume is not none and not numbers.is_volume_labeled {
    fail Doubt { reason: :numbers, spans: [numbers_span] }
  }

  if work.has_in_before_source() {
    fail Doubt { reason: :chapter, spans: [between(source_start, numbers_span.start)] }
  }

  typed = work.pages else return work
  last = typed.last else return work
  expanded = pages.expand(typed.first, last) catch refusal {
    reason: Reason = if refusal is :backwards { :backward_pages } else { :numbers }
    fail Doubt { reason, spans: [chosen.container?.pages else numbers_span] }
  }

  Work { ..work, pages: expanded }
}

// Returns where the book's own title begins in `"Sleep," in Rest` or "Sleep. In Rest", which come
// before a publisher in brackets.
fn container_start(title: [Word]) -> Int? {
  for at, word in title {
    ends_part = at > 0 and (title[at - 1].has_stop() or title[at - 1].ends_sentence())
    if (word.typed == "In" and ends_part)
        or (word.typed == "in" and (at == 0 or ends_part or title[at - 1].ends_with(","))) {
      return at
    }
  }

  end = try breaks.after_quotation(title)
  if end < title.size { end } else { none }
}

fn read_before_bracket(words: [Word], bracket: Imprint, above: Authors) -> Reading {
  published = body.in_brackets(bracket) else fail Doubt { reason: :imprint, spans: [bracket.span] }
  edition = body.closing_edition(words[..bracket.span.start])
  head = words[..bracket.span.start - (if edition is none { 0 } else { 2 })]

  openings = byline.readings(head, above, has_place: bracket.place is not none)
  title_start = after_authors(openings) else 0
  if (collection_start(head[title_start..]) else container_start(head[title_start..])) is some(at) {
    fail unread_chapter(words, title_start + at)
  }

  choose(reading.before_imprint(words, head, openings, bracket, Body { ..published, edition }))
    else fail Doubt { reason: :unreadable_head, spans: [between(0, head.size)] }
}

// Returns true if the title could be the start of a source, in an entry that has no title: the
// "N. Engl." of "N. Engl. J. Med.", or the "Cambridge," of "Cambridge, MA: MIT Press".
fn may_begin_source(title: [Word], rest: [Word]) -> Bool {
  ([.., last], [state, ..]) = (title, rest) else return false
  if title.size > 1 and breaks.is_abbreviation(last) {
    return title.all(word => word.is_dotted_initials() or breaks.is_abbreviation(word))
  }

  is_state = state.trail == ".:" or (state.trail == ":" and state.initials()?.size == 2)
  is_state
    and last.trail == ","
    and not last.is_braced
    and title.size <= max_town_words
    and is_proper_name(title)
}

// Returns the words before a comma and a known town, if they could be a title's or a place's. Only
// one of those may be a reading, since a title such as "John F. Kennedy" looks like an author.
fn town_in_doubt(words: [Word], chosen: Reading) -> Span? {
  if chosen.work.place is none or chosen.work.edition is not none or chosen.details_size > 0 {
    return none
  }

  start = chosen.opening.end
  middle = words[start..chosen.numbers_span.start]

  // The braces of `B. Lee, {Sleep}. Armonk, New York:` were taken for an author's.
  if words[..start] is [.., name, braced]
      and name.ends_with(",")
      and braced.is_braced
      and body.town_after_comma(middle) is some(known)
      and town.judge(middle) is not :title {
    return between(start, start + known)
  }

  [first, .., last] = body.place_starts(middle) else return none
  between(start + first, start + last)
}

// Looks for a reading that we wouldn't list, but that is plausible enough to put `chosen` in doubt.
fn second_thoughts(words: [Word], chosen: Reading) -> Doubt? {
  var starts = opening.spelled_out_rivals(words, chosen.opening)

  // After a comma we only accept a title of one sentence, but the source may begin with its second.
  if chosen.opening.is_open_ended
      and words[chosen.source_start..max(chosen.numbers_span.start - 1, chosen.source_start)].any(
        word => word.has_stop() or word.ends_sentence()
      ) {
    starts.push(Opening { ..chosen.opening, is_open_ended: false })
  }

  rivals = starts
    .flat_map(start => reading.after(words, start))
    .filter(rival => rival.work != chosen.work and rival.gaps() <= chosen.gaps())
  if not rivals.is_empty() { return doubt_between([chosen].list() + rivals) }

  // A quoted title after `John A. Smith,` is sign enough, even if the rest can't be read.
  for start in starts {
    if start.end > chosen.opening.end and breaks.after_quotation(words[start.end..]) is not none {
      return Doubt { reason: :authors_end, spans: [between(chosen.opening.end, start.end)] }
    }
  }

  if town_in_doubt(words, chosen) is some(span) {
    return Doubt { reason: :title_end, spans: [span] }
  }

  title = between(chosen.opening.end, chosen.source_start)
  if chosen.opening.is_open_ended
      and words[title.start..title.end].any(word => word.initials() is not none)
      and names.readings(words[..title.end]).any(list => list.authors.has_only_initials()) {
    return Doubt { reason: :authors_end, spans: [title] }
  }

  if not may_begin_source(words[title.start..title.end], words[title.end..]) { return none }
  Doubt { reason: :title_or_source, spans: [title] }
}

// No source takes in years that we can't read, so "London: Penguin, 1998-99" only passes for a
// title. Returns true if that's how `chosen` came by its own.
fn has_source_as_title(words: [Word], chosen: Reading, openings: [Opening]) -> Bool {
  if chosen.work.source is not none or chosen.opening.date is not none { return false }
  title = words[chosen.opening.end..chosen.source_start]
  years =
    title.find_where(word => Year.parse(word.core.first_bytes(4)) is not none) else return false

  // One sign is enough if the real title could be among the authors.
  could_end_earlier = openings.any(start => start.has_authors() and start.end < chosen.opening.end)
  body.signs_of_publisher(title[..years]) >= if could_end_earlier { 1 } else { 2 }
}

// Drops the readings of `Lee B. {Sleep}. Nature reviews. Neuroscience` that take its title for a
// name.
fn settled_by_braces(words: [Word], readings: [Reading]) -> List<Reading> {
  article = readings.first_where(each => {
    each.work.kind is :article
      and not each.opening.is_open_ended
      and reading.has_braced_title(words, each.opening, each.numbers_span.start)
  })

  readings.filter(each => each.opening.end != article?.source_start)
}

// Returns the one reading of an article or a book that its punctuation and position allow.
pub fn read_by_punctuation(words: [Word], above: Authors) -> Reading {
  if imprint.find(words[..links.start(words)]) is some(bracket) {
    return read_before_bracket(words, bracket, above)
  }

  openings = opening.readings(words, above)
  title_start = after_authors(openings) else 0
  if collection_start(words[title_start..]) is some(at) {
    fail unread_chapter(words, title_start + at)
  }

  chosen = choose(settled_by_braces(words, openings.flat_map(start => reading.after(words, start))))
    else fail unreadable(words, openings)
  if second_thoughts(words, chosen) is some(doubt) { fail doubt }
  if has_source_as_title(words, chosen, openings) { fail unreadable(words, openings) }
  chosen
}

// Returns the one reading among those of a usual form, unless anything puts it in doubt.
fn read_usual_form(words: [Word], readings: [Reading]) -> Reading? {
  settled = try (choose(readings) catch _ { none })
  if links.may_hide_entry(words) or second_thoughts(words, settled) is not none { return none }
  settled
}

// As `read_by_punctuation`, but a usual form may settle a doubt between readings, and IEEE's place
// is kept whole.
fn read_with_usual_forms(words: [Word], above: Authors) -> Reading {
  chosen = read_by_punctuation(words, above) catch doubt {
    is_between_readings =
      doubt.reason is :authors_end | :names | :title_end | :title_or_source | :kind
    if not is_between_readings { fail doubt }
    return read_usual_form(words, forms.readings(words)) else fail doubt
  }

  if not forms.has_town_in_title(words, chosen) { return chosen }
  read_usual_form(words, forms.ieee_book(words)) else chosen
}

// Returns none unless the words can be read as a chapter.
fn read_chapter(words: [Word], above: Authors) -> Reading? {
  chosen = try choose(chapter.readings(words, above))
  end = chosen.source_start

  // An "in" shows that the title has ended, so it has no say in where the names could end.
  plain = words[..end] + split("Title") + words[end + 1..]
  if opening.spelled_out_rivals(plain, chosen.opening).first_where(rival => rival.end <= end)
      is some(rival) {
    fail Doubt { reason: :authors_end, spans: [between(chosen.opening.end, rival.end)] }
  }

  if chosen.container is some(book)
      and may_begin_source(words[book.title.start..book.title.end], words[book.title.end..]) {
    fail Doubt { reason: :title_or_source, spans: [book.title] }
  }

  chosen
}

// Returns the one reading of a chapter, an article or a book.
fn choose_reading(words: [Word], above: Authors) -> Reading {
  if read_chapter(words, above) is some(chosen) { return chosen }
  chosen = read_with_usual_forms(words, above) catch doubt {
    // The volume of `"Naps." Letters, vol. 2, Penguin` leaves it no other reading.
    if doubt.reason is :unreadable_rest
        and volumes.are_among(words)
        and chapter.anthology_in(words, above) is some(book)
        and not book.is_clear {
      fail Doubt { reason: :book_or_source, spans: [book.title] }
    }

    fail doubt
  }

  if chapter.hidden_in(words, chosen, above) is some(at) { fail unread_chapter(words, at) }
  if chapter.anthology_in(words, above) is some(book) {
    if book.is_clear { fail unread_chapter(words, book.title.start) }
    if chosen.work.kind is :book { fail Doubt { reason: :book_or_source, spans: [book.title] } }
  }

  chosen
}

// Dashes with no stop may be a bullet, or stand for just the first of the authors. Returns true if
// what follows them could be an entry that has authors of its own.
fn has_authors_after_dashes(words: [Word]) -> Bool {
  size = opening.ditto_size(words)
  0 < size < words.size
    and not words[size - 1].has_stop()
    and second_entry.whole_works(words[size..], Authors {})
      .any(work => not work.authors.names.is_empty())
}

// "Idem" may stand for the authors above, or be a surname, as it is before an initial.
fn begins_with_idem(words: [Word]) -> Bool {
  words[0].is_in(idem_words) and words.get(1)?.initials() is none
}

// Returns the start of the title, if it may be a co-author whose name isn't joined by an "and".
fn co_author_in_title(words: [Word], chosen: Reading) -> Span? {
  if chosen.opening.date is not none { return none }
  start = chosen.opening.end
  title = words[start..chosen.source_start]
  if names.begins_with_joined_name(title) {
    last = title.find_where(word => not word.trail.is_empty()) else title.size - 1
    return between(start, start + last + 1)
  }

  // "John A. Smith with Bo Lee," has the shape of "Smith J. Life with Bo Lee,". A semicolon is
  // Vancouver's, which spells out no names.
  after_surname = 1 + try title.find_where(word => not names.is_particle(word))
  rest = title[after_surname..]
  may_be_in_name = names.begins_with_joined_name(rest)
    and words.get(start - 1)?.is_dotted_initials() == true
    and not words[..start].any(word => word.ends_with(","))
    and not words.any(word => word.typed.has(';'))
  if not may_be_in_name { return none }
  size = 1 + try rest.find_where(word => word.ends_with(","))
  if rest.get(size)?.is_lower_case() == true { return none }  // No title begins there.
  between(start, start + after_surname + size)
}

// Returns an initial of two letters that has cost an author or an editor their surname or their
// place.
fn long_initial(words: [Word], chosen: Reading) -> Int? {
  Opening { list, date, end, uses_commas, .. } = chosen.opening
  names_span = between(0, date?.span.start else end)
  title_end = if date is none { chosen.source_start } else { names_span.end }
  if initials.in_surname(words, names_span, list, title_end) is some(at) { return at }
  if date is none
      and chosen.opening.has_authors()
      and initials.in_title(
        words[end..],
        may_be_name: uses_commas and list.authors.has_only_initials(),
      ) is some(at) {
    return end + at
  }

  book = try chosen.container
  credit = try book.credit
  source_end = if book.source.start == credit.span.end { book.source.end } else { credit.span.end }
  initials.in_surname(words, credit.span, credit.list, source_end)
    else if words[credit.span.start].is_dotted_initials() {
      initials.ending(words[..credit.span.start])
    } else {
      none
    }
}

// Returns the last of a title's sentences, if it could begin a journal's name instead, as in
// "Sleep. Nature reviews. Neuroscience".
fn journal_in_title(words: [Word], chosen: Reading) -> Span? {
  typed = words[chosen.opening.end..chosen.source_start]
  quoted = breaks.unquoted(typed)
  title = if quoted is some(inner) { split(inner) } else { copy typed }

  // The stop of an initial only counts where a title could end at it.
  may_end_early = chosen.work.kind is :article and quoted is none
  start = try breaks.at_sentences(title)
    .last_where(at => may_end_early or not title[at - 1].is_dotted_initials())
  if not has_journal_opener(title[start..]) { return none }
  between(max(chosen.source_start - (title.size - start), chosen.opening.end), chosen.source_start)
}

// Returns the work that an entry cites, or fails with a Doubt. `above` has the authors of the entry
// above, if they're known.
pub fn read(words: [Word], above: Authors = Authors {}) -> Work {
  require not words.is_empty()

  // No work gets past the checks, or is changed after them.
  claim if succeeds {
    choose_reading(words, above) returns chosen
      and confirm(chosen) returns confirmed
      and result == confirmed
  }

  if has_authors_after_dashes(words) or begins_with_idem(words) {
    fail Doubt { reason: :authors_above, spans: [between(0, max(opening.ditto_size(words), 1))] }
  }

  chosen = choose_reading(words, above)
  if second_entry.start(words, chosen, above) is some(at) {
    fail Doubt { reason: :two_entries, spans: [between(at, words.size)] }
  }

  if long_initial(words, chosen) is some(at) {
    fail Doubt { reason: :long_initial, spans: [between(at, at + 1)] }
  }

  if co_author_in_title(words, chosen) is some(span) {
    fail Doubt { reason: :authors_end, spans: [span] }
  }

  if journal_in_title(words, chosen) is some(span) {
    fail Doubt { reason: :journal_in_title, spans: [span] }
  }

  confirm(chosen)
}
