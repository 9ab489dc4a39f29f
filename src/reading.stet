// Puts the parts of a citation together, in every way that is plausible.
import ./body { Body, Context }
import ./breaks
import ./container { Container }
import ./imprint { Imprint }
import ./links { Link, is_volume_and_pages }
import ./names
import ./numbers { Ending, Numbers }
import ./opening { Opening }
import ./vocabulary { is_proper_name }
import ./words { Span, Word, split }
import ./work { Work, Year }

// No real title has more quotations than this. The limit keeps a very long line quick.
const quotations_to_try = 8

// The positions say which words the work's fields came from. Between the title and the source, a
// book has its edition and volume, and a chapter has the book that it's in.
pub data Reading {
  work: Work,
  opening: Opening,
  title_end: Int,
  source_start: Int,
  numbers: Numbers,
  numbers_span: Span,
  container: Container? = none,
}

// Returns true for "n.d.;12(3)", whose numbers we can't read.
fn is_date_and_volume(word: Word) -> Bool {
  word.core.lower_ascii().cut(';') is ("n.d" | "n.d." | "press" | "forthcoming", some(_))
}

// Returns true for "(1998)" or "[1950]", but not for the "[3H]" of a chemical's name.
fn is_bracketed_number(word: Word) -> Bool {
  (word.core.starts_with("(") and word.has_digit())
    or (word.core.strip_prefix("[")?.strip_suffix("]") is some(inner)
      and Year.parse(inner) is not none)
}

// Returns true if the middle of an entry holds a year or pages, as when two entries have run
// together or the authors were misread. A title may end with a year, as in "Reply to Lee (1997)".
pub fn has_stray_numbers(middle: [Word], title_size: Int, year: Year?) -> Bool {
  if middle.first() is some(first) and is_bracketed_number(first) { return true }

  for at, word in middle {
    if not word.is_braced and (is_volume_and_pages(word) or is_date_and_volume(word)) {
      return true
    }

    date = opening.date_at(middle, at) else continue

    // This is the "(n.d.):" of "12, no. 3 (n.d.): 451".
    if date.span.end == middle.size and middle[date.span.end - 1].trail == ":" { return true }
    is_set_off = date.is_bracketed or (at > 0 and not middle[at - 1].trail.is_empty())
    is_inside = date.span.end < title_size and middle[date.span.end - 1].trail == "."
    if is_set_off and (is_inside or year is none) { return true }

    // A year between stops is a reprint's other year, unless it's the whole title.
    is_after_stop =
      at == 0 or (middle[at - 1].trail == "." and not middle[at - 1].is_dotted_initials())
    is_whole_title = at == 0 and date.span.end == title_size
    if is_after_stop and not is_whole_title and middle[date.span.end - 1].trail == "." {
      return true
    }
  }

  false
}

// "P. van der Berg" is one more author, though it begins as "E. coli" does. So is one with a
// particle that we don't know, if a comma follows the surname.
fn begins_with_particle_name(title: [Word]) -> Bool {
  [initial, next, ..] = title else return false
  is_before_surname = title.size > 3 and title[2].ends_with(",") and not title[2].is_lower_case()
  initial.is_dotted_initials()
    and (names.is_particle(next) or (next.is_lower_case() and is_before_surname))
}

// Returns true for the "John F. Kennedy" that comes before ", London:" or a book's volume. It
// begins as Vancouver's "Jones B." does, but that style has neither of those there.
fn may_be_about_person(title: [Word], middle: Body) -> Bool {
  at = title.find_where(word => word.is_dotted_initials()) else return false
  is_before_place = middle.place is not none and title[title.size - 1].ends_with(",")
  (is_before_place or middle.volume is not none) and title[..at].all(word => word.trail.is_empty())
}

// Returns false for a title that seems to have taken in a part of the authors.
pub fn is_title(title: [Word], start: Opening, may_be_name: Bool = false) -> Bool {
  sentences = breaks.at_sentences(title)
  if not start.has_authors() {
    // Here any sign of a name means that there were authors, and we couldn't read them.
    first = title.first() else return false
    has_initials = title.any(word => word.initials() is not none and not word.trail.is_empty())
    return sentences.is_empty() and not has_initials and not first.ends_with(",")
  }

  if start.is_open_ended and sentences.any(at => title[at - 1].has_stop()) { return false }

  if start.uses_commas and start.date is none and begins_with_particle_name(title) { return false }

  // This may be a particle that we don't know, as in "Berg, P. v.d. Sleep".
  if title.first() is some(first)
      and first.is_lower_case()
      and first.has_stop()
      and (title.size > 1 or start.date is none) {
    return false
  }

  // A title in quotation marks or braces stands alone.
  after_stops = sentences.filter(at => title[at - 1].trail == ".")
  quotations = after_stops.filter(at => breaks.opens_quote(title[at])).last_items(quotations_to_try)
  (may_be_name or not names.begins_with_name(title))
    and not after_stops.any(at => title[at].is_braced)
    and not quotations.any(at => breaks.unquoted(title[at..]) is not none)
}

pub fn assemble(start: Opening, middle: Body, numbers: Numbers, link: Link) -> Work {
  Work {
    kind: middle.kind,
    authors: start.list.authors,
    year: start.date?.year else numbers.year,
    title: middle.title,
    source: middle.source,
    place: middle.place,
    edition: middle.edition,
    volume: middle.volume else numbers.volume,
    issue: numbers.issue,
    pages: numbers.pages,
    link: link.text,
  }
}

// Reads the numbers that end these words, and any "in press" or "n.d." that comes last.
fn read_ending(words: [Word], has_year: Bool) -> Ending {
  for start in max(words.size - 2, 1)..words.size {
    date = opening.date_at(words, start) else continue
    is_set_off = date.is_bracketed or not words[start - 1].trail.is_empty()
    if is_set_off and date.span.end == words.size and date.year is :undated | :in_press {
      before = numbers.read(words[..start], has_year: true)
      if before.readings.all(found => found.year is none)
          and before.readings.any(found => found.pages is not none) {
        return Ending {
          ..before,
          readings: before.readings.map(found => Numbers { ..found, year: date.year }),
        }
      }

      return Ending { start, readings: [Numbers { year: date.year }] }
    }
  }

  numbers.read(words, has_year)
}

// Returns true if braces hold the title after this opening, and the numbers begin at the word
// `end`. Those of `Lee B, {Acme}.` or `John A. {García Márquez}.` may hold a name instead.
pub fn has_braced_title(words: [Word], start: Opening, end: Int) -> Bool {
  middle = words[start.end..end]
  if not start.has_authors() or not breaks.begins_with_braced_title(middle) { return false }
  if start.is_open_ended { return middle[0].trail != "." }
  if start.date is not none or not words[start.end - 1].is_dotted_initials() { return true }

  // After an initial, it takes Vancouver's semicolon or an inverted name, and one more sign.
  is_surname_first = words[end..].any(word => word.typed.has(';'))
    or (start.list.spans.last() is some(name)
      and words[name.start..name.end].any(word => word.ends_with(",")))
  is_prose = middle[0].begins_with_capital() and not is_proper_name(split(middle[0].core))
  is_surname_first and (is_prose or breaks.begins_with_journal(middle[1..]))
}

// Returns the readings that begin with this opening.
pub fn after(words: [Word], start: Opening) -> List<Reading> {
  end = max(links.start(words), start.end)
  ending = read_ending(words[start.end..end], start.date is not none)
  numbers_span = Span { start: start.end + ending.start, end }
  middle = words[start.end..numbers_span.start]

  link = links.read(words[end..], has_year: ending.readings.any(found => found.year is not none))
  var readings = List<Reading>()
  for before_link in ending.readings {
    found = Numbers { ..before_link, year: before_link.year else link.year }
    context = Context {
      numbering: found.numbering(),
      uses_commas: start.uses_commas,
      is_title_braced: has_braced_title(words, start, numbers_span.start),
    }

    year = start.date?.year else found.year
    for divided in body.readings(middle, context) {
      title = middle[..divided.title_end]
      if not is_title(title, start, may_be_name: may_be_about_person(title, divided))
          or has_stray_numbers(middle, title.size, year) {
        continue
      }

      readings.push(Reading {
        work: assemble(start, divided, found, link),
        opening: start,
        title_end: start.end + divided.title_end,
        source_start: start.end + divided.source_start,
        numbers: found,
        numbers_span,
      })
    }
  }

  readings.filter(each => is_citation(each.work))
}

// Returns true for the "1988);" that comes between two works in one note.
fn ends_note(word: Word) -> Bool {
  word.trail == ";" and word.core.strip_suffix(")") is some(text) and Year.parse(text) is not none
}

// Returns the readings of a book whose `head`, which is its authors and its title, has these
// openings. `published` has the fields that come after the head.
pub fn before_imprint(
  words: [Word],
  head: [Word],
  openings: [Opening],
  imprint: Imprint,
  published: Body,
) -> List<Reading> {
  numbers = Numbers { year: imprint.year }
  Span { start: source_start, end } = imprint.span
  link = links.read(words[end..], has_year: true)
  readings = openings.filter_map(start => {
    title = head[start.end..]
    if title.is_empty() or has_stray_numbers(title, title.size, imprint.year) { return none }
    if title.any(word => ends_note(word)) { return none }

    middle = Body { ..published, title: body.title_text(title) }
    Reading {
      work: assemble(start, middle, numbers, link),
      opening: start,
      title_end: source_start,  // An edition before the bracket counts with the title's words.
      source_start,
      numbers,
      numbers_span: Span { start: end - 1, end },
    }
  })

  // A title that looks like a name, such as "John F. Kennedy", still casts doubt on the others.
  if readings.any(each => is_title(head[each.opening.end..], each.opening)) { readings } else { [] }
}

// A heading, or a name and a year, isn't enough.
fn is_citation(work: Work) -> Bool {
  [not work.authors.names.is_empty(), work.title is not none, work.source is not none].count(
    is_there => is_there
  ) >= 2
}

// Counts the fields that every citation should have, and this reading lacks.
pub fn Reading.gaps(self) -> Int {
  [
    @work.authors.names.is_empty(),
    @work.year is none,
    @work.title is none,
    @work.source is none,
    @work.kind is :chapter and @work.book_title is none,
  ].count(is_missing => is_missing)
}

// Returns the readings that leave the fewest fields empty, one for each work that they describe.
pub fn likeliest(readings: [Reading]) -> List<Reading> {
  claim result.is_empty() == readings.is_empty()
  claim every kept in result {
    readings.has(kept) and every other in readings { kept.gaps() <= other.gaps() }
  }

  claim every j in 0..result.size {
    every i in 0..j { result[i].work != result[j].work }
  }

  // A reading is only dropped for one that says the same, or for one that has fewer gaps.
  claim every reading in readings {
    any kept in result { kept.work == reading.work or kept.gaps() < reading.gaps() }
  }

  fewest = readings.map(reading => reading.gaps()).min() else return []
  var kept = List<Reading>()
  for at, reading in readings {
    invariant every each in kept { readings.has(each) and each.gaps() == fewest }

    invariant every i in 0..at {
      if readings[i].gaps() == fewest {
        any each in kept { each.work == readings[i].work }
      }
    }

    if reading.gaps() == fewest and not kept.any(other => other.work == reading.work) {
      kept.push(reading)
    }
  }

  kept
}
