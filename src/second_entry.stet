// Notices two entries that have run together, by reading the words on each side of a break alone.
import ./breaks
import ./chapter
import ./citation
import ./doubt { Doubt }
import ./links
import ./opening
import ./places
import ./reading { Reading }
import ./vocabulary { is_ordinary, is_publisher_word, linking_words, max_town_words }
import ./words { Word, between }
import ./work { Authors, Work }

// No entry has more words than this after its authors. The limit keeps a very long line quick.
const max_words_after_authors = 100

// In a line of more words than this, a second entry is only looked for after a stop or a number.
const max_words_to_search = 1000

// Returns the works, each with a title and a source, that these words could cite by themselves.
// No form settles a doubt here, since any of its readings may be a sign of a second entry.
pub fn whole_works(words: [Word], above: Authors) -> List<Work> {
  var works = chapter.readings(words, above).map(each => each.work)
  if works.is_empty() {
    works = [citation.read_by_punctuation(words, above).work].list() catch doubt { doubt.choices }
  }

  // Some lists leave a blank for the authors of the entry above, and begin with the year.
  begins_with_year = opening.date_at(words, 0)?.is_bracketed == true
  works.filter(work => {
    (begins_with_year or not work.authors.names.is_empty())
      and work.title is not none
      and work.source is not none
  })
}

// Returns true for a title of one sentence or two that has no sign of a name or a source. Any other
// may have taken in the end of one entry and the start of the next.
fn is_plain_title(title: [Word]) -> Bool {
  for at, word in title[..max(title.size - 1, 0)] {
    may_end_part = word.is_dotted_initials() or word.typed.ends_with(")")
    if may_end_part and not title[at + 1].is_lower_case() { return false }
  }

  match breaks.at_sentences(title) {
    [] => true
    [at] => title[at - 1].initials() is none
      and not title.any(word => word.ends_with(",") or breaks.opens_quote(word))
    else => false
  }
}

// Returns true if the words from `at` on are just the book's publisher and place. Those of "MIT
// Press, Cambridge, MA" could also be a work called Cambridge, by an M. I. T. Press.
fn is_publisher_and_place(words: [Word], at: Int, chosen: Reading) -> Bool {
  if chosen.work.place is none or at != chosen.source_start { return false }
  source = words[at..chosen.numbers_span.start]
  place_start = places.after_publisher(source) else return false
  for index, word in source[..place_start] {
    if word.initials() is none and not is_publisher_word(source, index) { return false }
  }

  is_acronym = not source[0].has_stop() and (source[0].initials()?.size else 0) > 2
  places.is_unmistakable(source[place_start..], may_follow_person: not is_acronym)
    and is_plain_title(words[chosen.opening.end..chosen.title_end])
    and not links.may_hide_entry(words)
}

// A chapter's two titles can take in much of another entry, so here it's enough that both halves
// are whole, and the second has a person or an organization for its author.
fn are_two_with_chapter(first: [Work], second: [Work]) -> Bool {
  (first.any(work => work.kind is :chapter) or second.any(work => work.kind is :chapter))
    and first.any(work => not work.has_in_before_source())
    and second.any(
      work => work.authors.names.any(name => not name.given.is_empty() or name.surname.has(' '))
    )
}

// Returns true if a second entry could begin at the word `at`, though `chosen` reads on past it.
fn begins_second_entry(words: [Word], at: Int, chosen: Reading, above: Authors) -> Bool {
  last = words[at - 1]
  is_after_break = (last.has_stop() and not last.is_dotted_initials()) or last.has_digit()
  if not is_after_break and words.size > max_words_to_search { return false }

  second = whole_works(words[at..], chosen.work.authors)
  if second.is_empty() { return false }
  if at > chosen.numbers_span.end { return true }  // A link took it in.
  first = whole_works(words[..at], above)
  if first.any(work => work.year is not none) and second.any(work => work.year is not none) {
    return true
  }

  could_end_entry =
    last.has_stop() or last.trail == ";" or (last.trail == "" and not last.is_in(linking_words))
  if could_end_entry and are_two_with_chapter(first, second) { return true }

  // Without two years it takes a clear break, and more than the "New York:" of a source after it.
  is_place = words[at..].first_items(max_town_words).any(word => word.ends_with(":"))
  has_initials = second.any(work => work.authors.has_only_initials())
  is_after_break
    and not is_place
    and (has_initials or not first.is_empty())
    and not is_publisher_and_place(words, at, chosen)
}

// Marks a second entry, if one could begin. The first needs a title and a source before that.
pub fn find(words: [Word], chosen: Reading, above: Authors) -> Doubt? {
  title_start = chosen.opening.end
  first_mark =
    try words[title_start..].find_where(word => not word.trail.is_empty() or word.ends_sentence())
  end = min(words.size - 2, title_start + max_words_after_authors)
  title = words[title_start..chosen.title_end]
  is_quoted_chapter = chosen.container is not none
    and breaks.unquoted(title) is not none
    and not breaks.may_be_two_quotations(title)
  first_try = if is_quoted_chapter { chosen.title_end } else { title_start + first_mark + 2 }
  for at in first_try..end {
    if is_ordinary(words[at]) or words[at].begins_with_digit() { continue }

    // A chapter's book looks like an entry of its own, by its editors.
    if at >= chosen.title_end and chosen.container?.may_hide_entry_at(words, at) == false {
      continue
    }

    if begins_second_entry(words, at, chosen, above) {
      return Doubt.at(:two_entries, between(at, words.size))
    }
  }

  none
}
