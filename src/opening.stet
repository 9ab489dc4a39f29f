// Reads the start of a citation: its authors, and its year if that comes next.
import ./breaks
import ./editor_marks
import ./names { NameList }
import ./vocabulary { is_ordinary }
import ./words { Span, Word, join }
import ./work { Authors, Year }

// The authors end near where the words stop looking like names. Trying only the last few places
// keeps a list of thousands of authors quick to read.
pub const ends_to_try = 8

pub data Date { year: Year, span: Span, is_bracketed: Bool }

// The title begins at the word `end`.
pub data Opening {
  list: NameList,
  date: Date? = none,
  end: Int,
  uses_commas: Bool = false,
  // Only a comma ends the authors, so what follows may be one more that we couldn't read.
  is_open_ended: Bool = false,
}

pub fn Opening.has_authors(self) -> Bool { not @list.authors.names.is_empty() }

// Returns where the title begins, by the shortest list of authors. That's none if there's no list.
pub fn earliest_title_start(openings: [Opening]) -> Int? {
  openings
    .filter(start => start.has_authors() and not start.is_open_ended)
    .map(start => start.end)
    .min()
}

// A month may be in any language or in figures, but has no number that is longer than a day's.
fn could_be_month(text: Str) -> Bool {
  text.bytes.split_where(byte => not byte.is_digit()).all(digits => digits.size <= 2)
}

pub fn parse_year(text: Str) -> Year? {
  match text.lower_ascii()[..] {
    "n.d" | "n.d." | "no date" => :undated
    "in press" | "forthcoming" => :in_press
    else => {
      (year, rest) = text.cut(',')  // The month of "1998, March 4" is left out.
      if rest is some(after) and not could_be_month(after) { none } else { Year.parse(year) }
    }
  }
}

// Reads "(1998)", "(1998, March 4)", "(in press)", "1998." or "n.d." at a position.
pub fn date_at(words: [Word], start: Int) -> Date? {
  first = try words.get(start)
  if first.is_braced { return none }
  is_bracketed = first.core.starts_with("(")
  count = 1 + try words[start..].first_items(3).find_where(word => {
    if is_bracketed { word.core.ends_with(")") } else { not word.trail.is_empty() }
  })

  span = Span { start, end: start + count }
  if not is_bracketed and words[span.end - 1].trail is not "." | "," | ".," { return none }
  year = try parse_year(join(words[start..span.end]).trim_prefix("(").trim_suffix(")"))
  Date { year, span, is_bracketed }
}

// Returns how many words at the start could be in a list of authors.
pub fn name_word_count(words: [Word]) -> Int {
  for at, word in words {
    is_keyword =
      names.is_suffix(word) or editor_marks.is_after_names(word) or word.core is "al" | "others"
    if not is_keyword and (is_ordinary(word) or (word.has_digit() and not word.is_braced)) {
      return at
    }

    is_full_stop =
      word.trail == "." and not (word.is_dotted_initials() or is_keyword or word.core == "St")
    is_before_mark = words.get(at + 1) is some(next) and editor_marks.is_after_names(next)
    if is_full_stop and not is_before_mark { return at + 1 }
  }

  words.size
}

// The colon of "Smith, J. Sleep: a history" is the title's, since the authors could have ended
// before.
fn is_clear_end(words: [Word], end: Int, has_earlier_end: Bool) -> Bool {
  next = words.get(end) else return true
  last = words[end - 1]
  if end == 1 and last.trail == ":" and not last.is_braced and next.is_lower_case() {
    return false  // "Sleep: a history" has no author.
  }

  last.ends_with(".")
    or (last.ends_with(":") and (last.has_stop() or not has_earlier_end))
    or (last.ends_with(",") and breaks.opens_quote(next))
    or date_at(words, end) is not none
}

// Returns true if the word `end` seems to be a part of the authors, so that they can't end before
// it.
pub fn goes_on(words: [Word], end: Int) -> Bool {
  last = words[end - 1]
  names.continues_list(words[end..])
    or (last.trail == "."
      and last.is_dotted_initials()
      and names.begins_with_particles(words[end..]))
}

// A comma ends the authors of "J. Smith, Sleep in rats". That takes names with initials, since
// others look too much like a title.
fn ended_by_comma(words: [Word], ends: [Int]) -> List<Opening> {
  for _, end in reverse ends.last_items(ends_to_try) {
    lists = names.readings(words[..end]).filter(list => list.authors.has_only_initials())
    if not lists.is_empty() {
      return lists.map(list => Opening { list, end, uses_commas: true, is_open_ended: true })
    }
  }

  []
}

// Returns the openings that a comma could end, even if the words after it could be one more author.
pub fn before_title(words: [Word]) -> List<Opening> {
  var ends = List<Int>()
  for end in 1..=name_word_count(words) {
    if words[end - 1].ends_with(",") and not goes_on(words, end) { ends.push(end) }
  }

  ended_by_comma(words, ends)
}

// Returns the openings in which this list of authors is followed by the word `end`.
pub fn after_authors(words: [Word], list: NameList, end: Int) -> List<Opening> {
  undated = Opening { list, end, uses_commas: end > 0 and words[end - 1].ends_with(",") }
  date = date_at(words, end) else return [undated]
  dated = Opening {
    list,
    date,
    end: date.span.end,
    uses_commas: words[date.span.end - 1].ends_with(","),
  }

  // Without brackets, "1984." may be a title.
  if date.is_bracketed { [dated] } else { [dated, undated] }
}

pub fn without_authors(words: [Word]) -> List<Opening> {
  after_authors(words, NameList { authors: Authors {}, spans: [] }, 0)
}

// Returns true for the "———" that stands for the authors of the entry above.
pub fn is_ditto(word: Word) -> Bool {
  not word.core.is_empty()
    and word.core.char_list().all(c => c is '-' | '–' | '—' | '⸺' | '⸻' | '_')
}

// Returns how many words the dashes at the start take up, since they may be spaced.
pub fn ditto_size(words: [Word]) -> Int {
  words.find_where(word => not is_ditto(word)) else words.size
}

fn after_ditto(words: [Word], above: Authors) -> List<Opening> {
  size = ditto_size(words)
  are_editors = words.get(size) is some(word) and editor_marks.is_after_names(word)
  end = if are_editors { size + 1 } else { size }
  if above.names.is_empty() or names.continues_list(words[end..]) { return [] }
  after_authors(words, NameList { authors: Authors { ..above, are_editors }, spans: [] }, end)
}

// Returns every plausible opening, including one that has no authors. `above` has the authors of
// the entry above, if they're known.
pub fn readings(words: [Word], above: Authors = Authors {}) -> List<Opening> {
  if words.first() is some(first) and is_ditto(first) { return after_ditto(words, above) }

  var clear_ends = List<Int>(), comma_ends = List<Int>()
  for end in 1..=name_word_count(words) {
    is_clear = is_clear_end(words, end, has_earlier_end: not clear_ends.is_empty())
    if not (is_clear or words[end - 1].ends_with(",")) or goes_on(words, end) { continue }

    if is_clear { clear_ends.push(end) } else { comma_ends.push(end) }
  }

  var openings = List<Opening>(), last_clear_end = 0
  for end in clear_ends.last_items(ends_to_try) {
    for list in names.readings(words[..end]) {
      // Where the last name could only be a name, no comma before it ends the list.
      if list.authors.names.last() is some(name) and name.given == name.initials() {
        last_clear_end = end
      }

      openings.append(after_authors(words, list, end))
    }
  }

  openings
    + ended_by_comma(words, comma_ends.filter(end => end > last_clear_end))
    + without_authors(words)
}

fn begins_with_given_name(words: [Word], list: NameList) -> Bool {
  list.authors.names[0].given.first() == words[0].core
}

// Returns the openings in which a comma ends names that are spelled out, as in "John A. Smith,
// Sleep", if `chosen` may have misread those.
pub fn spelled_out_rivals(words: [Word], chosen: Opening) -> List<Opening> {
  // A year settles where the authors end. A semicolon is Vancouver's, which spells out no names.
  rest = words[chosen.end..]
  if not chosen.has_authors()
      or chosen.date is not none
      or rest.is_empty()
      or rest.any(word => word.typed.has(';')) {
    return []
  }

  last = words[chosen.end - 1]
  may_be_in_name = last.is_dotted_initials() and not rest[0].is_braced
  may_be_in_title = (last.trail == ":" and not rest[0].is_braced) or rest[0].is_lower_case()
  var ends = List<Int>(), is_after_and = false
  for end in 1..words.size {
    if names.is_conjunction(words[end - 1]) { is_after_and = true }
    if not words[end - 1].ends_with(",") { continue }

    if (end > chosen.end and may_be_in_name)
        or (end < chosen.end and (may_be_in_title or is_after_and)) {
      ends.push(end)
    }
  }

  if ends.is_empty() { return [] }
  name_words = name_word_count(words)
  ends.retain(
    end => end <= name_words and not words[end].is_lower_case() and not goes_on(words, end)
  )
  ends.last_items(ends_to_try).flat_map(end => {
    lists = names.readings(words[..end]).filter(list => begins_with_given_name(words, list))
    lists.map(list => Opening { list, end, uses_commas: true })
  })
}
