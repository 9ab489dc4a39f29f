// Reads one entry, or fails with a Doubt. `read`, at the end, is where to start. The reasons to set
// an entry aside at each step are in checks.stet.
import ./body { Body }
import ./byline
import ./chapter
import ./checks
import ./choice { choose }
import ./details
import ./doubt { Doubt, Reason, unreadable }
import ./forms
import ./imprint { Imprint }
import ./links
import ./opening
import ./pages
import ./reading { Reading }
import ./words { Word, between }
import ./work { Authors, Work }

// Reads a book that ends with its publisher in brackets.
fn read_before_bracket(words: [Word], bracket: Imprint, above: Authors) -> Reading {
  published = body.in_brackets(bracket) else fail Doubt.at(:imprint, bracket.span)
  run = details.edition_before_bracket(words[..bracket.span.start])
  (head, edition) = (words[..run?.span.start else bracket.span.start], run?.details.edition)

  openings = byline.readings(head, above, has_place: bracket.place is not none)
  if checks.of_head(words, head, openings) is some(doubt) { fail doubt }
  choose(reading.before_imprint(words, head, openings, bracket, Body { ..published, edition }))
    else fail Doubt.at(:unreadable_head, between(0, head.size))
}

// Drops the readings of `Lee B. {Sleep}. Nature reviews. Neuroscience` that take its title for a
// name.
fn settled_by_braces(words: [Word], readings: [Reading]) -> List<Reading> {
  article = readings.first_where(each => {
    each.work.kind is :article
      and not each.opening.is_open_ended
      and reading.has_braced_title(words, each.opening, each.numbers_span.start)
  })

  readings.filter(each => each.opening.end != article?.title_end)
}

// Returns the one reading of an article or a book that its punctuation and position allow.
pub fn read_by_punctuation(words: [Word], above: Authors) -> Reading {
  if imprint.find(words[..links.start(words)]) is some(bracket) {
    return read_before_bracket(words, bracket, above)
  }

  openings = opening.readings(words, above)
  if checks.of_openings(words, openings) is some(doubt) { fail doubt }
  chosen = choose(settled_by_braces(words, openings.flat_map(start => reading.after(words, start))))
    else fail unreadable(words, openings)
  if checks.of_punctuation(words, chosen, openings) is some(doubt) { fail doubt }
  chosen
}

// Returns the one reading among those of a usual form, unless anything puts it in doubt.
fn read_usual_form(words: [Word], readings: [Reading]) -> Reading? {
  chosen = try (choose(readings) catch _ { none })
  if links.may_hide_entry(words) or checks.of_field_ends(words, chosen) is not none { return none }
  chosen
}

// As `read_by_punctuation`, but a usual form may settle a doubt between readings, and IEEE's place
// is kept whole.
fn read_with_usual_forms(words: [Word], above: Authors) -> Reading {
  chosen = read_by_punctuation(words, above) catch doubt {
    is_between_readings =
      doubt.reason is :authors_end | :names | :title_end | :title_or_source | :kind
    if not is_between_readings { fail doubt }
    return read_usual_form(words, forms.readings(words)) else fail doubt
  }

  if not forms.has_town_in_title(words, chosen) { return chosen }
  read_usual_form(words, forms.ieee_book(words)) else chosen
}

// Returns the one reading of a chapter if there's any, and otherwise that of an article or a book.
fn choose_reading(words: [Word], above: Authors) -> Reading {
  if choose(chapter.readings(words, above)) is some(as_chapter) {
    if checks.of_chapter(words, as_chapter) is some(doubt) { fail doubt }
    return as_chapter
  }

  chosen = read_with_usual_forms(words, above) catch doubt {
    fail (checks.of_doubt(words, doubt, above) else doubt)
  }

  if checks.of_kind(words, chosen, above) is some(doubt) { fail doubt }
  chosen
}

// Returns the reading's work, unless its span can't be expanded.
fn with_full_pages(chosen: Reading) -> Work {
  // Every span is expanded, and nothing else changes.
  claim if succeeds { result == Work { ..chosen.work, pages: result.pages } }
  claim if succeeds {
    if chosen.work.pages is some(span) and span.last is some(ending) {
      result.pages == pages.expand(span.first, ending)
    } else {
      result.pages == chosen.work.pages
    }
  }

  Reading { work, numbers_span, .. } = chosen
  typed = work.pages else return work
  last = typed.last else return work
  expanded = pages.expand(typed.first, last) catch refusal {
    reason: Reason = if refusal is :backwards { :backward_pages } else { :numbers }
    fail Doubt.at(reason, chosen.container?.pages else numbers_span)
  }

  Work { ..work, pages: expanded }
}

// Returns the work that an entry cites. `above` has the authors of the entry above, if they're
// known.
pub fn read(words: [Word], above: Authors = Authors {}) -> Work {
  require not words.is_empty()

  // No work gets past the checks, or is changed after them, except that its span is expanded.
  claim if succeeds {
    choose_reading(words, above) returns chosen
      and checks.of_reading(words, chosen, above) is none
      and with_full_pages(chosen) returns expanded
      and result == expanded
  }

  if checks.of_entry(words) is some(doubt) { fail doubt }
  chosen = choose_reading(words, above)
  if checks.of_reading(words, chosen, above) is some(doubt) { fail doubt }
  with_full_pages(chosen)
}
