// Finds the places where a title could end. A break is the position of the word that follows it.
import ./vocabulary {
  has_journal_opener, is_ordinary, is_proper_name, journal_abbreviations, journal_words,
  max_town_words, short_forms,
}
import ./volumes
import ./words { Word, join, split }

const quotes: List<(Text, Text)> = [
  ("\"", "\""),
  ("“", "”"),
  ("'", "'"),
  ("‘", "’"),
  ("«", "»"),
  ("„", "“"),
]

fn opening_quotes(word: Word) -> (Text, Text)? {
  if word.is_braced { return none }
  quotes.first_where(pair => word.core.starts_with(pair.0))
}

pub fn opens_quote(word: Word) -> Bool { opening_quotes(word) is not none }

fn is_apostrophe(mark: Str) -> Bool { mark is "'" | "’" }

// An apostrophe or a quoted phrase seldom has punctuation beside it, and so doesn't end a title.
fn may_end_quotation(word: Word, close: Str) -> Bool {
  word.core.ends_with(close) and (word.ends_sentence() or word.trail is "." | ",")
}

// Returns the break after a quotation that begins the words.
pub fn after_quotation(words: [Word]) -> Int? {
  (_, close) = try opening_quotes(try words.first())

  // The title 'Parents', teachers' and pupils' views', goes on to its last such mark.
  if is_apostrophe(close) {
    return 1 + try words.find_last_where(word => may_end_quotation(word, close))
  }

  1 + try words.find_where(word => may_end_quotation(word, close))
}

// Returns true if the words begin with a quotation mark that nothing closes.
pub fn leaves_quotation_open(words: [Word]) -> Bool {
  first = words.first() else return false
  (open, close) = opening_quotes(first) else return false
  not " {join(words).trim_prefix(open)} ".contains(
    if is_apostrophe(close) { "{close} " } else { close }
  )
}

// Returns true for `'On 'Hamlet'`, whose last mark only closes the inner quotation. The mark of
// '60s is an apostrophe.
pub fn opens_more_than_it_closes(words: [Word]) -> Bool {
  (open, close) = opening_quotes(words[0]) else return false
  opened = words.count(word => word.core.starts_with(open) and not word.has_digit())
  opened > words.sum(word => word.core.trim_prefix(open).count(close))
}

// Returns true if the quotation that begins the words could end before another begins.
pub fn may_be_two_quotations(words: [Word]) -> Bool {
  (open, close) = opening_quotes(words[0]) else return false
  start = words.find_last_where(word => word.core.starts_with(open)) else return false
  words[..start].any(word => word.core.ends_with(close))
}

// Returns true for 'Sleep' and 'rest', whose last mark closes a quotation that isn't the first.
fn ends_with_own_quotation(words: [Word], open: Str, close: Str) -> Bool {
  start = words.find_last_where(word => word.core.starts_with(open)) else return false
  words[..start].any(word => word.core.ends_with(close))
    and not words[start..words.size - 1].any(word => word.core.ends_with(close))
    and not words[words.size - 1].core.ends_with("{close}{close}")
    and not words[start].has_digit()  // The mark of '60s is an apostrophe.
}

// Returns the text inside the quotation marks, if one pair holds all of the words.
pub fn unquoted(words: [Word]) -> Text? {
  (open, close) = try opening_quotes(try words.first())
  text = join(words)
  inner = try (try text.strip_prefix(open)).strip_suffix(close)

  if inner.is_blank() { return none }

  // This is two quotations: "Nature" and "Nurture". A single mark may be an apostrophe.
  (before, after) = inner.cut_text(close)
  is_nested = before.contains(open) or before.ends_with(" ")
  is_two = if is_apostrophe(close) {
    ends_with_own_quotation(words, open, close)
  } else {
    after is not none and not is_nested
  }

  if is_two { return none }
  inner.trim()
}

// Returns true if punctuation or a bracket parts the word `at` from any that comes before it.
pub fn is_set_off(words: [Word], at: Int) -> Bool {
  at == 0
    or not words[at - 1].trail.is_empty()
    or words[at - 1].ends_sentence()
    or words[at].typed.starts_with("(")
}

// Returns true for `{Who Sleeps?}` or `{Sleep.}`, which may be a whole title though no stop follows
// it.
pub fn is_braced_sentence(word: Word) -> Bool {
  if not word.is_braced or not word.trail.is_empty() { return false }
  last = split(word.core).last() else return false
  last.ends_sentence()
    or (last.trail == "." and not last.is_dotted_initials() and not last.is_in(short_forms))
}

pub fn is_abbreviation(word: Word) -> Bool { word.has_stop() and word.is_in(journal_abbreviations) }

// Returns true for the "a." of "Frankfurt a. M." or the "i." of "Freiburg i. Br."
fn is_inside_place(word: Word) -> Bool { word.typed is "a." | "i." }

// `may_be_in_source` says that the title could have ended before this word.
fn is_break_after(words: [Word], at: Int, may_be_in_source: Bool) -> Bool {
  word = words[at]
  if word.ends_sentence() and word.trail is "" | "," { return true }
  if word.trail != "." { return false }
  if word.is_in(short_forms) and not word.is_in_capitals() { return false }

  if volumes.read(words[at..])?.size == 2 { return false }
  if is_inside_place(word) and words[at + 1].trail == ".:" { return false }

  previous = words.get(at - 1)
  if is_abbreviation(word)
      and may_be_in_source
      and not (previous is some(other) and is_ordinary(other)) {
    return false
  }

  if not word.is_dotted_initials() { return true }

  // An initial can end a title, as in "vitamin D.", but not in "E. coli" or "London: W. W. Norton".
  before = previous else return false
  next = words[at + 1]
  if next.is_lower_case() or before.trail == ":" { return false }

  // Alone between stops, it numbers a part of the title, or else begins a name like "N. Engl. J.
  // Med."
  if word.core is "I" | "V" | "X" { return true }
  is_alone = before.trail == "." or before.ends_sentence()
  not before.is_dotted_initials() and not (is_alone and next.has_stop())
}

// Returns true for the "York:" of "New York: Viking", but not for the "A:" of "J. Phys. A: Math."
// or the "Res.:" of "J. Geophys. Res.: Atmos."
fn may_end_place(word: Word) -> Bool {
  word.ends_with(":") and word.core.char_count() > 1 and not is_abbreviation(word)
}

// Returns the breaks that follow a full stop, a question mark or the like, in order.
pub fn at_sentences(words: [Word]) -> List<Int> {
  start_of_name = 1
    + (words.find_last_where(
      word => is_ordinary(word) or may_end_place(word) or is_inside_place(word)
    ) else -1)
  var breaks = List<Int>()
  var may_be_in_source = words.first() is some(first) and is_abbreviation(first)
  for at in 0..words.size - 1 {
    // From a "J." or a "Proc." on, the stops are the journal's own, even after words that we don't
    // know.
    if at >= start_of_name and breaks.last() == at and is_abbreviation(words[at]) { break }
    if is_break_after(words, at, may_be_in_source) { breaks.push(at + 1) }
    if not breaks.is_empty() or words[at].ends_with(",") { may_be_in_source = true }
  }

  breaks
}

// Returns the breaks that follow a comma, or a closing quotation mark that has no punctuation.
fn at_commas(words: [Word]) -> List<Int> {
  var breaks = List<Int>()
  close = opening_quotes(words[0])?.1
  for at, word in words[..words.size - 1] {
    if word.ends_with(",") or (close is some(mark) and word.core.ends_with(mark)) {
      breaks.push(at + 1)
    }
  }

  breaks
}

// Returns the breaks at earlier marks than the one before `end`, which may be the source's own, as
// in 'Sleep', Annali 'Alcide Cervi'.
fn earlier_ends(words: [Word], end: Int) -> List<Int> {
  (_, close) = opening_quotes(words[0]) else panic("the words begin with a quotation")
  var ends = List<Int>()
  for at in 1..end {
    goes_on = words[at].is_lower_case() or opens_quote(words[at])
    if may_end_quotation(words[at - 1], close) and not goes_on { ends.push(at) }
  }

  ends
}

// Returns the break after a quotation that ends at `end`, and those of the `sentences` at which the
// title could end instead. Before a volume, a colon is more likely a journal's than a place's.
fn from_quotation(words: [Word], end: Int, sentences: [Int], has_volume: Bool) -> List<Int> {
  if end == words.size { return [] }
  is_comma = words[end - 1].ends_with(",") or words[end - 1].core.contains(",")
  begins_source = is_comma and not words[end].is_lower_case()

  // After a quoted title, the "Zool." of "Zool. Scr." isn't a subtitle.
  first_unabbreviated = end + (words[end..].find_where(word => not word.has_stop()) else words.size)
  later = sentences.filter(at => {
    is_before_place =
      not has_volume and words[at..].first_items(max_town_words).any(word => may_end_place(word))
    (at > end and is_before_place) or (at > first_unabbreviated and not begins_source)
  })

  [end].list() + later
}

// Returns true if the first sentence is like "Nature reviews" or "Physical review".
pub fn begins_with_journal(words: [Word]) -> Bool {
  sentence = words[..at_sentences(words).first() else words.size]
  has_journal_opener(sentence)
    or (sentence is [first, last] and first.core != "A" and last.is_in(journal_words))
}

// Returns true if the braces that begin the words hold all of the title.
pub fn begins_with_braced_title(words: [Word]) -> Bool {
  [first, next, ..] = words else return false
  if first.is_braced and first.trail is "." | "," { return true }
  is_braced_sentence(first)
    and not next.is_lower_case()
    and (begins_with_journal(words[1..])
      or (at_sentences(words).is_empty() and at_commas(words).is_empty()))
}

pub data Break { at: Int, is_weak: Bool }

// Returns every break that the punctuation allows. Titles and journals have commas of their own, so
// a comma makes a weak break, which is only offered if there's a sign that commas separate the
// fields.
pub fn find(words: [Word], uses_commas: Bool, has_volume: Bool = false) -> List<Break> {
  [_, .., last] = words else return []
  if begins_with_braced_title(words) { return [Break { at: 1, is_weak: false }] }

  var strong = at_sentences(words), weak = List<Int>()
  if after_quotation(words) is some(end) {
    strong = earlier_ends(words, end) + from_quotation(words, end, strong, has_volume)
  } else if strong.last() is some(end) and is_proper_name(words[end..]) {
    // The source may have begun earlier, if its stop is that of an abbreviation that we don't know.
    if uses_commas or last.trail == ".," { weak = at_commas(words).filter(at => at < end) }
  } else {
    weak = at_commas(words)
  }

  strong.map(at => Break { at, is_weak: false }) + weak.map(at => Break { at, is_weak: true })
}
