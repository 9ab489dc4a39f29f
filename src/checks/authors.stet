// The checks on the names of authors and editors, and on where they end.
part of checks

const idem_words = word_set("eadem ibid ibidem idem")

// Dashes with no stop may be a bullet, or stand for just the first of the authors. Returns true if
// what follows them could be an entry that has authors of its own.
fn has_authors_after_dashes(words: [Word]) -> Bool {
  size = opening.ditto_size(words)
  0 < size < words.size
    and not words[size - 1].has_stop()
    and second_entry.whole_works(words[size..], Authors {})
      .any(work => not work.authors.names.is_empty())
}

// "Idem" may stand for the authors above, or be a surname, as it is before an initial.
fn begins_with_idem(words: [Word]) -> Bool {
  words[0].is_in(idem_words) and words.get(1)?.initials() is none
}

fn unclear_authors_above(words: [Word]) -> Doubt? {
  if not has_authors_after_dashes(words) and not begins_with_idem(words) { return none }
  Doubt.at(:authors_above, between(0, max(opening.ditto_size(words), 1)))
}

// Looks for an opening that we wouldn't list, but that is plausible enough to put `chosen` in
// doubt.
fn rival_opening(words: [Word], chosen: Reading) -> Doubt? {
  var starts = opening.spelled_out_rivals(words, chosen.opening)

  // After a comma we only accept a title of one sentence, but the source may begin with its second.
  if chosen.opening.is_open_ended
      and words[chosen.title_end..max(chosen.numbers_span.start - 1, chosen.title_end)].any(
        word => word.has_stop() or word.ends_sentence()
      ) {
    starts.push(Opening { ..chosen.opening, is_open_ended: false })
  }

  rivals = starts
    .flat_map(start => reading.after(words, start))
    .filter(rival => rival.work != chosen.work and rival.gaps() <= chosen.gaps())
  if not rivals.is_empty() { return doubt_between([chosen].list() + rivals) }

  // A quoted title after `John A. Smith,` is sign enough, even if the rest can't be read.
  for start in starts {
    if start.end > chosen.opening.end and breaks.after_quotation(words[start.end..]) is not none {
      return Doubt.at(:authors_end, between(chosen.opening.end, start.end))
    }
  }

  none
}

// Looks for a comma in a chapter's title that could end names which are spelled out.
fn rival_opening_of_chapter(words: [Word], chosen: Reading) -> Doubt? {
  end = chosen.title_end

  // An "in" shows that the title has ended, so it has no say in where the names could end.
  plain = words[..end] + split("Title") + words[end + 1..]
  rivals = opening.spelled_out_rivals(plain, chosen.opening)
  rival = try rivals.first_where(each => each.end <= end)
  Doubt.at(:authors_end, between(chosen.opening.end, rival.end))
}

// Notices the "Smith JA." of "O'Neil KL, Smith JA. Brain", which could be the last author.
fn last_author_as_title(words: [Word], chosen: Reading) -> Doubt? {
  title = between(chosen.opening.end, chosen.title_end)
  may_be_author = chosen.opening.is_open_ended
    and words[title.start..title.end].any(word => word.initials() is not none)
    and names.readings(words[..title.end]).any(list => list.authors.has_only_initials())
  if may_be_author { Doubt.at(:authors_end, title) } else { none }
}

// Marks the start of the title, if it may be a co-author whose name isn't joined by an "and".
fn co_author_in_title(words: [Word], chosen: Reading) -> Doubt? {
  if chosen.opening.date is not none { return none }
  start = chosen.opening.end
  title = words[start..chosen.title_end]
  if names.begins_with_joined_name(title) {
    last = title.find_where(word => not word.trail.is_empty()) else title.size - 1
    return Doubt.at(:authors_end, between(start, start + last + 1))
  }

  // "John A. Smith with Bo Lee," has the shape of "Smith J. Life with Bo Lee,". A semicolon is
  // Vancouver's, which spells out no names.
  after_surname = 1 + try title.find_where(word => not names.is_particle(word))
  rest = title[after_surname..]
  may_be_in_name = names.begins_with_joined_name(rest)
    and words.get(start - 1)?.is_dotted_initials() == true
    and not words[..start].any(word => word.ends_with(","))
    and not words.any(word => word.typed.has(';'))
  if not may_be_in_name { return none }
  size = 1 + try rest.find_where(word => word.ends_with(","))
  if rest.get(size)?.is_lower_case() == true { return none }  // No title begins there.
  Doubt.at(:authors_end, between(start, start + after_surname + size))
}

// Returns an initial of two letters that has cost an author or an editor their surname or their
// place.
fn find_long_initial(words: [Word], chosen: Reading) -> Int? {
  Opening { list, date, end, uses_commas, .. } = chosen.opening
  names_span = between(0, date?.span.start else end)
  next_end = if date is none { chosen.title_end } else { names_span.end }
  if initials.in_surname(words, names_span, list, next_end) is some(at) { return at }
  if date is none
      and chosen.opening.has_authors()
      and initials.in_title(
        words[end..],
        may_be_name: uses_commas and list.authors.has_only_initials(),
      ) is some(at) {
    return end + at
  }

  book = try chosen.container
  credit = try book.credit
  source_end = if book.source.start == credit.span.end { book.source.end } else { credit.span.end }
  initials.in_surname(words, credit.span, credit.list, source_end)
    else if words[credit.span.start].is_dotted_initials() {
      initials.ending(words[..credit.span.start])
    } else {
      none
    }
}

fn long_initial(words: [Word], chosen: Reading) -> Doubt? {
  at = try find_long_initial(words, chosen)
  Doubt.at(:long_initial, between(at, at + 1))
}

fn doubtful_authors(chosen: Reading) -> Doubt? {
  NameList { doubtful, may_be_two, .. } = chosen.opening.list
  if not doubtful.is_empty() { return Doubt { reason: :particle, spans: doubtful } }
  if may_be_two.is_empty() { none } else { Doubt { reason: :given_or_author, spans: may_be_two } }
}

fn doubtful_editors(chosen: Reading) -> Doubt? {
  book = try chosen.container
  credit = try book.credit
  if not credit.list.doubtful.is_empty() { return Doubt.at(:particle, credit.span) }
  if credit.list.may_be_two.is_empty() { none } else { Doubt.at(:editors, credit.span) }
}
