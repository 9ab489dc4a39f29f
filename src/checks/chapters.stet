// The checks that keep a chapter which couldn't be read from being listed as an article or a book.
part of checks

// The chapter's book begins at the word `start`.
fn unread_chapter(words: [Word], start: Int) -> Doubt {
  at = credits.translator(words) else return Doubt.at(:chapter, between(start, words.size))

  Doubt.at(:translator, between(at, at + 1))
}

// Returns where the "In:", the "In A. Lee (Ed.)," or the "edited by" after a chapter's title is.
fn collection_start(rest: [Word]) -> Int? {
  hint = editor_marks.last_hint(rest)
  for at in 1..rest.size {
    is_set_off = not rest[at - 1].trail.is_empty() or rest[at - 1].ends_sentence()
    if not is_set_off or rest[at].core is not "In" | "in" { continue }
    if rest[at].trail == ":" or (hint is some(mark) and mark > at) { return at }
  }

  end = try breaks.after_quotation(rest)
  if hint is some(mark) and mark >= end { end } else { none }
}

// Returns where the book's own title begins in `"Sleep," in Rest` or "Sleep. In Rest", which come
// before a publisher in brackets.
fn container_start(title: [Word]) -> Int? {
  for at, word in title {
    ends_part = at > 0 and (title[at - 1].has_stop() or title[at - 1].ends_sentence())
    if (word.typed == "In" and ends_part)
        or (word.typed == "in" and (at == 0 or ends_part or title[at - 1].ends_with(","))) {
      return at
    }
  }

  end = try breaks.after_quotation(title)
  if end < title.size { end } else { none }
}

fn hidden_chapter(words: [Word], chosen: Reading, above: Authors) -> Doubt? {
  unread_chapter(words, try chapter.hidden_in(words, chosen, above))
}

fn hidden_anthology(words: [Word], chosen: Reading, above: Authors) -> Doubt? {
  book = try chapter.anthology_in(words, above)
  if book.is_clear { return unread_chapter(words, book.title.start) }
  if chosen.work.kind is :book { Doubt.at(:book_or_source, book.title) } else { none }
}

// The volume of `"Naps." Letters, vol. 2, Penguin` leaves it no reading as an article or a book.
fn anthology_with_volume(words: [Word], above: Authors) -> Doubt? {
  if not volumes.are_among(words) { return none }
  book = try chapter.anthology_in(words, above)
  if book.is_clear { none } else { Doubt.at(:book_or_source, book.title) }
}

fn in_before_source(chosen: Reading) -> Doubt? {
  if not chosen.work.has_in_before_source() { return none }
  Doubt.at(:chapter, between(chosen.title_end, chosen.numbers_span.start))
}
