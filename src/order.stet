// Alphabetical order, as keys that can be compared byte by byte.
import text_search
import unicode
import ./vocabulary { particles }
import ./work { Name, Work, Year }

// Puts its length before each number, so that "CD4" comes before "CD10".
fn word_key(word: Str) -> Text {
  var key = "", rest = word
  while not rest.is_empty() {
    (letters, from_number) = unicode.split_prefix_where(rest, c => not c.is_digit())
    (digits, after) = unicode.split_prefix_where(from_number, c => c.is_digit())
    number = digits.trim_start_chars("0")
    key.add(if digits.is_empty() { letters } else { "{letters}{number.size.zero_pad(4)}{number}" })
    rest = after
  }

  key
}

// Ignores case, accents and punctuation, and puts "Part 2" before "Part 10".
pub fn text_key(text: Str) -> Text {
  folded = text_search.fold(text).replace("'", "")
  var parts = List<Text>()
  for part in unicode.split_where(folded, c => not unicode.is_letter(c) and not c.is_digit()) {
    if not part.is_empty() { parts.push(word_key(part)) }
  }

  parts.join(" ")
}

// Also ignores a leading article. The A of "A-levels" or "A. thaliana" isn't one, and nor is "Thé".
pub fn title_key(title: Str) -> Text {
  (first, rest) = title.cut(' ')
  (_, word) = unicode.split_prefix_where(first, c => not unicode.is_letter(c) and not c.is_digit())
  if rest is some(text) and word.lower_ascii()[..] is "a" | "an" | "the" {
    text_key(text)
  } else {
    text_key(title)
  }
}

// The initials come before the given names, so that "J." and "John" are filed together.
fn name_key(name: Name, skips_particles: Bool) -> List<Text> {
  var surname = name.surname[..]
  while skips_particles and surname.cut(' ') is (first, some(rest)) and particles.has(first) {
    surname = rest
  }

  [text_key(surname), text_key(name.surname), text_key(name.initials().join(" "))]
}

// An undated work comes before its author's others, and one in press comes after them.
fn year_key(year: Year?) -> Int {
  match year {
    none => -1
    some(:undated) => 0
    some(:dated(number, _)) => number
    some(:in_press) => Int.max_value()
  }
}

// Orders works by their authors, then their year, then their title. One with no author is filed
// under its title.
pub fn work_key(work: Work, skips_particles: Bool) -> (List<List<Text>>, Int, Text) {
  // Every author counts, in turn, however many there are.
  claim if not work.authors.names.is_empty() {
    result.0.size == work.authors.names.size
      and every at, name in work.authors.names { result.0[at] == name_key(name, skips_particles) }
  }

  title = title_key(work.title else "")
  var names = work.authors.names.map(name => name_key(name, skips_particles))
  if names.is_empty() { names.push([title]) }
  (names, year_key(work.year), title)
}

// Orders works that have the same title, so that the order in which they were typed doesn't matter.
pub fn tie_key(work: Work) -> List<Text> {
  fields = [work.source, work.edition, work.volume, work.issue, work.pages?.first]
  fields.map(field => text_key(field else "")) + ["{work}"]
}
