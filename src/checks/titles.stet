// The checks that a title hasn't taken in a part of its source, or given one up.
part of checks

// Returns true if the title could be the start of a source, in an entry that has no title: the
// "N. Engl." of "N. Engl. J. Med.", or the "Cambridge," of "Cambridge, MA: MIT Press".
fn may_begin_source(title: [Word], rest: [Word]) -> Bool {
  ([.., last], [next, ..]) = (title, rest) else return false
  if title.size > 1 and breaks.is_abbreviation(last) {
    return title.all(word => word.is_dotted_initials() or breaks.is_abbreviation(word))
  }

  places.may_be_town_before_state(title, next)
}

// The `title` is the work's own, or that of a chapter's book.
fn title_or_source(words: [Word], title: Span) -> Doubt? {
  if not may_begin_source(words[title.start..title.end], words[title.end..]) { return none }
  Doubt.at(:title_or_source, title)
}

// Marks the words before a comma and a known town, if they could be a title's or a place's. Only
// one of those may be a reading, since a title such as "John F. Kennedy" looks like an author.
fn title_or_town(words: [Word], chosen: Reading) -> Doubt? {
  if chosen.work.place is none or chosen.source_start > chosen.title_end { return none }

  start = chosen.opening.end
  middle = words[start..chosen.numbers_span.start]

  // The braces of `B. Lee, {Sleep}. Armonk, New York:` were taken for an author's.
  if words[..start] is [.., name, braced]
      and name.ends_with(",")
      and braced.is_braced
      and places.town_after_comma(middle) is some(known)
      and places.judge_after_title(middle) is not :title {
    return Doubt.at(:title_end, between(start, start + known))
  }

  [first, .., last] = places.possible_starts(middle) else return none
  Doubt.at(:title_end, between(start + first, start + last))
}

// No source takes in years that we can't read, so "London: Penguin, 1998-99" only passes for a
// title. Returns true if that's how `chosen` came by its own.
fn has_source_as_title(words: [Word], chosen: Reading, openings: [Opening]) -> Bool {
  if chosen.work.source is not none or chosen.opening.date is not none { return false }
  title = words[chosen.opening.end..chosen.title_end]
  years =
    title.find_where(word => Year.parse(word.core.first_bytes(4)) is not none) else return false

  // One sign is enough if the real title could be among the authors.
  could_end_earlier = openings.any(start => start.has_authors() and start.end < chosen.opening.end)
  body.signs_of_publisher(title[..years]) >= if could_end_earlier { 1 } else { 2 }
}

fn source_as_title(words: [Word], chosen: Reading, openings: [Opening]) -> Doubt? {
  if has_source_as_title(words, chosen, openings) { unreadable(words, openings) } else { none }
}

// Marks the last of a title's sentences, if it could begin a journal's name instead, as in
// "Sleep. Nature reviews. Neuroscience".
fn journal_in_title(words: [Word], chosen: Reading) -> Doubt? {
  typed = words[chosen.opening.end..chosen.title_end]
  quoted = breaks.unquoted(typed)
  title = if quoted is some(inner) { split(inner) } else { copy typed }

  // The stop of an initial only counts where a title could end at it.
  may_end_early = chosen.work.kind is :article and quoted is none
  start = try breaks.at_sentences(title)
    .last_where(at => may_end_early or not title[at - 1].is_dotted_initials())
  if not has_journal_opener(title[start..]) { return none }
  first = max(chosen.title_end - (title.size - start), chosen.opening.end)
  Doubt.at(:journal_in_title, between(first, chosen.title_end))
}
