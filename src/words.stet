// Splits an entry into words. The rest of the parser works with positions in that list.
import unicode

pub const stops = ascii_set(".,;:")

// The words from `start` up to, but not including, `end`.
pub data Span { start: Int, end: Int }

pub fn between(a: Int, b: Int) -> Span { Span { start: min(a, b), end: max(a, b) } }

pub data Word {
  typed: Text,
  // The word without its braces, and without the punctuation that is in `trail`.
  core: Text,
  trail: Text,
  // An editor puts braces around words that belong together, and they then count as one word.
  is_braced: Bool = false,
}

fn plain_word(typed: Str) -> Word {
  core = typed.trim_end_chars(stops)
  Word { typed, core, trail: typed[core.size..] }
}

// Returns none if there's nothing between the braces.
fn braced_word(typed: Str) -> Word? {
  plain = plain_word(typed)
  core = (try (try plain.core.strip_prefix("\{")).strip_suffix("}")).trim()
  if core.is_empty() { return none }
  Word { typed, core, trail: plain.trail, is_braced: true }
}

pub fn split(text: Str) -> List<Word> {
  var words = List<Word>(), opened_at: Int? = none
  for typed in unicode.words(text) {
    if typed.starts_with("\{") { opened_at = words.size }
    if typed is "," | ";" | ":" and edit words.last() is some(last) {
      // Some libraries type "London : Penguin".
      last.typed.add(" {typed}")
      last.trail.add(typed)
      continue
    }

    words.push(plain_word(typed))
    if typed.has('}') and opened_at.take() is some(start) {
      braced = braced_word(as_typed(words[start..])) else continue
      words.truncate(start)
      words.push(braced)
    }
  }

  words
}

pub fn as_typed(words: [Word]) -> Text { words.map(word => word.typed).join(" ") }

// Returns the words as one text, without braces or the punctuation at the end.
pub fn join(words: [Word]) -> Text {
  var text = ""
  for at, word in words {
    text.add(word.core)
    if at + 1 < words.size { text.add("{word.trail} ") }
  }

  text
}

// Returns the words up to and including the first that ends with one of these marks, or else all.
pub fn first_part(words: [Word], marks: AsciiSet) -> [Word] {
  last = words.find_where(word => word.trail.bytes.last() is some(mark) and marks.has(mark))
  words.first_items(1 + (last else words.size))
}

// Divides the words after each that ends with one of these marks.
pub fn parts(words: [Word], marks: AsciiSet) -> List<[Word]> {
  var found = List<[Word]>(), start = 0
  while start < words.size {
    part = first_part(words[start..], marks)
    found.push(part)
    start += part.size
  }

  found
}

pub fn Word.has_stop(self) -> Bool { @trail.starts_with(".") }
pub fn Word.ends_with(self, mark: Str) -> Bool { @trail.ends_with(mark) }
pub fn Word.says_in(self) -> Bool { @typed is "In" | "in" | "In:" | "in:" }
pub fn Word.begins_with_digit(self) -> Bool { @core.get(0) is some(byte) and byte.is_digit() }

pub fn Word.begins_with_capital(self) -> Bool {
  @core.char_list().first() is some(c) and unicode.is_upper(c)
}

pub fn Word.has_letter(self) -> Bool { @core.char_list().any(c => unicode.is_letter(c)) }
pub fn Word.has_digit(self) -> Bool { @core.bytes.any(byte => byte.is_digit()) }

// Returns true for a word such as `work?` or `memory."`, which ends a sentence though it has no
// trail.
pub fn Word.ends_sentence(self) -> Bool {
  inner = unicode.trim_where(@core, c => is_closing_quote(c))
  not @is_braced and inner.bytes.last() is some('?' | '!' | '.' | ',')
}

pub fn Word.ends_with_quote(self) -> Bool {
  @core.char_list().last() is some(c) and is_closing_quote(c)
}

pub fn is_closing_quote(c: Char) -> Bool { c is '"' | '\'' | '”' | '’' | '»' | '“' }

// Tests the word against a list in lower case. A word in braces is never taken for a keyword.
pub fn Word.is_in(self, list: Set<Text>) -> Bool {
  not @is_braced and list.has(unicode.lower(@core))
}

// Returns true for "sleep", but not for "Sleep", "eLife", "12" or a script that has no capitals.
pub fn Word.is_lower_case(self) -> Bool {
  chars = @core.char_list()
  not @is_braced and chars.any(c => unicode.is_lower(c)) and not chars.any(c => unicode.is_upper(c))
}

pub fn Word.is_in_capitals(self) -> Bool {
  not @is_braced and not @core.char_list().any(c => unicode.is_lower(c))
}

// Returns the initials in "J.", "J.A.", "JA" or "J.-P.", each with a stop, or none for another
// word.
pub fn Word.initials(self) -> List<Text>? {
  if @is_braced or @core.is_empty() or @core.ends_with("-") { return none }
  var initials = List<Text>(), run = 0, is_hyphenated = false
  for c in @core.chars {
    if unicode.is_upper(c) {
      run += 1
      if run > 4 { return none }  // That many capitals in a row are a word, such as UNESCO.
      initials.push(if is_hyphenated { "{try initials.pop()}-{c}." } else { "{c}." })
    } else if c is '.' | '-' {
      run = 0
    } else {
      return none
    }

    is_hyphenated = c == '-'
  }

  if initials.is_empty() { none } else { initials }
}

// Returns true for "J." and "J.A.", but not for "JA." or "DNA.", whose stop ends a sentence.
pub fn Word.is_dotted_initials(self) -> Bool {
  @has_stop() and @initials() is some(initials) and (initials.size == 1 or @core.has('.'))
}

// Makes a word list from text that has spaces or line breaks between its words.
pub fn word_set(text: Str) -> Set<Text> {
  var set = Set<Text>()
  for word in text.words() { set.add(word) }
  set
}
