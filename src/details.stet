// Reads the details that stand between other fields: a book's edition and volume, and a chapter's
// year and pages too. A chapter may have several runs of them, as in "Rest, 2nd ed., edited by Bo
// Lee, 21-8. Leeds: Ash, 1998".
import ./breaks
import ./names
import ./numbers
import ./opening
import ./pages { Pages }
import ./tokens { Item }
import ./vocabulary { max_source_words }
import ./volumes
import ./words { Span, Word, as_typed, split, word_set }
import ./work { Year }

const edition_words = word_set("ed edn edition")

const edition_names =
  word_set("first second third fourth fifth sixth seventh eighth ninth tenth rev revised")

// The pages are as typed, so the span may still be short.
pub data Details {
  year: Year? = none,
  edition: Text? = none,
  volume: Text? = none,
  pages: Pages? = none,
}

// Returns none if both have the same field.
pub fn Details.joined(self, other: Details) -> Details? {
  if (@year is not none and other.year is not none)
      or (@edition is not none and other.edition is not none)
      or (@volume is not none and other.volume is not none)
      or (@pages is not none and other.pages is not none) {
    return none
  }

  Details {
    year: @year else other.year,
    edition: @edition else other.edition,
    volume: @volume else other.volume,
    pages: @pages else other.pages,
  }
}

// What comes before the numbers. That decides which of them are pages, if they have no label.
pub type After =
  // Here "45" may be a volume, and "1914-18" a span of years. Only here is there a year.
  | publisher
  // Those may be the end of a title too.
  | title
  // A title that Nature's span follows with no comma, as in "Rest 21-8 (Springer, 2004)".
  | run_on_title
  // Editors, or the bracket of a note. Here any number but a year is a page.
  | credit

// Returns none if the item can only be an issue, or could be anything.
fn of_item(item: Item, after: After, follows_year: Bool) -> Details? {
  if item.label == :volume { return Details { volume: item.text() } }
  as_pages = Details { pages: Pages { first: item.first, last: item.last } }
  if item.label == :pages or (item.lead is :colon and follows_year) { return as_pages }
  if item.label == :issue or item.lead is :colon { return none }
  if item.year() is some(year) {
    return if after is :publisher { Details { year } } else { none }
  }

  is_pages = if item.last is none {
    after is :credit and not item.is_bracketed and not item.first.ends_with("p")
  } else {
    after is :credit or follows_year or Year.parse(item.first) is none
  }

  if is_pages { as_pages } else { none }
}

// Reads the "2nd ed." or the "n.d." that begins the words, and returns it with its size.
fn in_words(words: [Word]) -> (Details, Int)? {
  if opening.date_at(words, 0) is some(date) and date.year is :undated | :in_press {
    return (Details { year: date.year }, date.span.end)
  }

  (Details { edition: try edition(words) }, 2)
}

// Returns the "2nd" of "2nd ed." or "(2nd edn)".
fn edition_of(first: Word, second: Word) -> Text? {
  is_bracketed = first.core.starts_with("(")
  if is_bracketed != second.core.ends_with(")") { return none }
  number = first.core.trim_prefix("(")
  is_number = (number.size <= 4 and number.get(0)?.is_digit() == true)
    or edition_names.has(number.lower_ascii())
  is_edition = edition_words.has(second.core.trim_suffix(")").trim_suffix(".").lower_ascii())
  if is_number and is_edition { number } else { none }
}

// Returns the edition that begins the words. The "ed." of "vol. 3, ed. Bo Lee" or "Vol. 3 (ed. Lee,
// B.)" is an editor's.
pub fn edition(words: [Word]) -> Text? {
  [first, second, ..] = words else return none
  if first.ends_with(",") or second.typed.starts_with("(") { return none }
  edition_of(without_brackets(first), without_brackets(second))
}

pub fn without_brackets(word: Word) -> Word {
  if word.is_braced { return word }
  core = word.core.trim_prefix("(").trim_suffix(")")
  Word {
    ..word,
    core: core.trim_suffix("."),
    trail: if core.ends_with(".") { "." } else { word.trail },
  }
}

// Returns none unless all of the words are details.
pub fn read(words: [Word], after: After) -> Details? {
  var found = Details {}, rest = "", at = 0
  while at < words.size {
    (worded, size) = in_words(words[at..]) else {
      rest.add("{words[at].typed} ")
      at += 1
      continue
    }

    // A bracket that is shared with other numbers has to stay matched.
    typed = as_typed(words[at..at + size])
    if typed.has('(') != typed.has(')') {
      rest.add(if typed.has('(') { "(" } else { ")" })
    }

    found = try found.joined(worded)
    at += size
  }

  if found.year is not none and after is not :publisher { return none }
  if rest.is_empty() { return found }
  if rest.contains("):") { return none }  // "(1998): 451-9" ends an article.
  for item in try tokens.items(split(rest)) {
    found = try found.joined(try of_item(item, after, follows_year: found.year is not none))
  }

  found
}

// Returns true if details could begin at the word `at`, and not be the end of the text before it.
fn may_begin(words: [Word], at: Int, after: After) -> Bool {
  word = words[at]
  breaks.is_set_off(words, at)
    or words[at - 1].core.ends_with(")")
    or word.typed is "p." | "pp." | "pp" | "vol." | "Vol."
    or (word.begins_with_digit()
      and (edition(words[at..]) is not none
        or (after is :run_on_title and read([word], :title)?.pages is not none)))
}

// Returns where the "in" of "Pp. 53-81 in" is, if such words begin at `start`. The pages may be
// ones that we can't read. An article may end with "pp. 1-9 in press".
pub fn in_after_pages(words: [Word], start: Int) -> Int? {
  if words[start].typed is not "Pp." | "pp." | "Pages" { return none }
  end = start + try words[start..].first_items(numbers.max_words).find_where(word => word.says_in())
  typed = words[start + 1..end]
  are_pages = typed.last()?.trail == ""
    and (tokens.items(words[start..end]) is not none
      or typed.all(word => word.has_digit() or names.is_conjunction(word)))
  if are_pages and words.get(end + 1)?.core != "press" { end } else { none }
}

// Some details, and the words that they were read from.
pub data Run { details: Details, span: Span }

// Returns the longest run of details that ends the words. It may be empty.
pub fn at_end(words: [Word], after: After) -> Run {
  for start in max(words.size - numbers.max_words, 0)..words.size {
    if may_begin(words, start, after) and read(words[start..], after) is some(details) {
      return Run { details, span: Span { start, end: words.size } }
    }
  }

  Run { details: Details {}, span: Span { start: words.size, end: words.size } }
}

// Returns the longest run of details that begins at the word `start`. It may be empty.
pub fn at(words: [Word], start: Int, after: After) -> Run {
  if start < words.size and may_begin(words, start, after) {
    for end in reverse start + 1..=min(start + numbers.max_words, words.size) {
      may_end = end == words.size or breaks.is_set_off(words, end) or words[end - 1].core.has(')')
      if may_end and read(words[start..end], after) is some(details) {
        return Run { details, span: Span { start, end } }
      }
    }
  }

  Run { details: Details {}, span: Span { start, end: start } }
}

// A chapter's "In" or editors show that a book follows, so `at` and `at_end` take any run. The
// three functions below need no such sign, so they only take a run that stands apart from the
// title.

// Returns the edition that begins at the word `start`, if it's set off from the title before it.
pub fn edition_after_title(words: [Word], start: Int) -> Run? {
  if start < 1 or not breaks.is_set_off(words, start) { return none }
  details = Details { edition: try edition_of(words[start], words[start + 1]) }
  Run { details, span: Span { start, end: start + 2 } }
}

// Returns the last volume and any edition before it, if a comma follows as in "Sleep. 2nd ed., vol.
// 2, Oxford UP".
pub fn volume_after_title(words: [Word]) -> Run? {
  for start in reverse max(words.size - max_source_words, 0)..words.size {
    volume = volumes.read(words[start..]) else continue
    end = start + volume.size
    if words[end - 1].trail != "," { return none }
    if edition_after_title(words, start - 2) is some(before) {
      details = Details { ..before.details, volume: volume.number }
      return Run { details, span: Span { start: before.span.start, end } }
    }

    // With no stop in it or before it, the "Volume 2" of "Sleep, Volume 2, Penguin" is the title's.
    is_apart = words[start].has_stop()
      or (words.get(start - 1) is some(last) and (last.trail == "." or last.ends_sentence()))
    if not is_apart { return none }
    return Run { details: Details { volume: volume.number }, span: Span { start, end } }
  }

  none
}

// Returns the edition that ends the words before a bracket, as in "Sleep 2nd edn (Ash Press,
// 1998)".
pub fn edition_before_bracket(words: [Word]) -> Run? {
  [.., before, first, second] = words else return none
  is_set_off = not before.trail.is_empty() or first.core.starts_with("(")
  if not is_set_off and not first.begins_with_digit() { return none }
  details = Details { edition: try edition_of(first, second) }
  Run { details, span: Span { start: words.size - 2, end: words.size } }
}
