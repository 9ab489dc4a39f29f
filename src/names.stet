// Reads a list of authors. A list keeps to one layout, so each layout is tried on the whole of it.
import unicode
import ./editor_marks
import ./vocabulary { is_ordinary, is_proper_name, organization_words, particles }
import ./words { Span, Word, join, word_set }
import ./work { Authors, Name }

const conjunctions = word_set("and &")

// These may stand for "and", but aren't sure enough to be read as it.
const other_joiners = word_set("with avec con mit e en et i och og und y / | + - – —")

const suffixes = word_set("jr sr iii 2nd 3rd 4th")
const suffixes_like_initials = word_set("ii iv")
const surname_connectives = word_set("y e i")  // As in Ortega y Gasset.

// No person's name has these, so "Department of Health and Human Services" isn't a list.
const organization_prepositions = word_set("of for on")

// Nor does one begin with these, so "National Heart and Lung Institute" isn't a list either.
const organization_openers = word_set("""
  american british european federal international national royal united u.k u.s uk us
  """)

const elided_particles = word_set("d dall dell l o")  // As in d'Alembert.

// These are likelier to be a surname than a particle where either fits, as in "Quoc V. Le".
const particles_like_surnames = word_set("das do du le")

// These may begin a title even with punctuation after them, as in "St. Paul" or "La, Ce and Nd".
const particles_like_titles = word_set("do la op st te ten")

// `spans` says where each name was typed. Those in `doubtful` have a word that could be a particle
// or a middle name, and those in `may_be_two` have a given name that could be a co-author.
pub data NameList {
  authors: Authors,
  spans: List<Span>,
  doubtful: List<Span> = [],
  may_be_two: List<Span> = [],
}

data Author { name: Name, is_doubtful: Bool = false, may_be_two: Bool = false }

type Layout =
  | inverted        // Smith, J. A., & Jones, B.
  | first_inverted  // Smith, John A., and Bob Jones
  | given_first     // J. A. Smith and B. Jones
  | initials_last   // Smith JA, Jones B
  | surnames_only   // Smith and Jones

// How to settle what a name's shape leaves open: whether the middle word of "Gabriel García
// Márquez" is in the surname, and whether the IAN of "SMITH, IAN" is a word. Both are tried, so
// such a name has two readings.
type Guess = shorter | longer

// The words between two separators, apart from a suffix such as "Jr."
data Chunk { span: Span, follows_and: Bool, suffix: Text? = none }

pub fn is_conjunction(word: Word) -> Bool { word.is_in(conjunctions) }

pub fn is_suffix(word: Word) -> Bool {
  word.is_in(suffixes) and word.core != "JR" and word.core != "SR"
}

// With a capital, a few particles are far likelier to be given names.
pub fn is_particle(word: Word) -> Bool {
  word.is_in(particles) and word.core is not "Al" | "Ben" | "Bin"
}

fn is_lower_case_particle(word: Word) -> Bool { is_particle(word) and word.is_lower_case() }

fn is_name_char(c: Char) -> Bool {
  unicode.is_letter(c) or c is '-' | '‐' | '\'' | '’' | '\u{300}'..='\u{36f}'
}

// Returns true for a name that is written out, such as "Smith", "O'Neil" or "al-Farabi".
fn is_spelled_out(word: Word) -> Bool {
  if word.is_braced { return true }
  chars = word.core.char_list()
  chars.all(c => is_name_char(c))
    and chars.any(c => unicode.is_letter(c))
    and not word.is_lower_case()
    and word.initials() is none
}

// Returns true for a word such as "WANG", which has the shape of initials but may be a name.
fn is_capital_run(word: Word) -> Bool {
  word.initials() is some(initials) and initials.size > 1 and not word.core.has('.')
}

fn is_one_word_surname(words: [Word]) -> Bool {
  last = words.last() else return false

  // "Le GOFF" is a surname, but "Du XY" has initials.
  if words is [first, _]
      and last.initials()?.size == 2
      and not first.is_lower_case()
      and not first.is_in_capitals() {
    return false
  }

  (is_spelled_out(last) or is_capital_run(last))
    and not is_lower_case_particle(last)
    and words[..words.size - 1].all(word => is_particle(word))
}

fn is_surname(words: [Word]) -> Bool {
  last = words.last() else return false
  is_one_word_surname(words)
    or (is_spelled_out(last) and words.all(word => is_spelled_out(word) or is_connective(word)))
}

// Returns true for a word in lower case that may be inside a name, such as "van" or "y".
fn is_connective(word: Word) -> Bool {
  word.is_lower_case() and (is_particle(word) or word.is_in(surname_connectives))
}

// Initials mark a person, as in "Board PG". But an organization's name may begin with "U.S.", or
// have an acronym inside it.
fn is_organization(words: [Word]) -> Bool {
  if words is [only] { return only.is_braced }
  [first, .., last] = words else return false
  has_initials = first.initials()?.size == 1
    or last.initials() is not none
    or words[1..].any(word => word.initials() is not none and not is_acronym_inside(word))

  words.any(word => word.is_in(organization_words))
    and is_proper_name(words)
    and not has_initials
    and not first.ends_with(",")
    and not words.any(word => not word.is_braced and word.core.has(','))  // A quoted title's end.
    and words.sum(word => word.core.count("(") - word.core.count(")")) == 0
}

fn is_acronym_inside(word: Word) -> Bool { is_capital_run(word) and word.trail.is_empty() }

fn person(surname: [Word], given: [Word], guess: Guess) -> Name? {
  if not is_surname(surname) or given.is_empty() or is_connective(given[0]) { return none }

  // The y of "J. Perez y A. Lee" comes between two people.
  if given[..given.size - 1].any(word => is_connective(word) and not is_particle(word)) {
    return none
  }

  capitals_are_words = guess is :longer and surname.all(word => word.is_in_capitals())
  var name = Name { surname: join(surname) }
  for word in given {
    if word.initials() is some(initials) {
      is_word = capitals_are_words and is_capital_run(word) and initials.size > 2
      if is_word { name.given.push(word.core) } else { name.given.append(initials) }
    } else if is_spelled_out(word) or is_connective(word) {
      name.given.push(word.core)
    } else {
      return none
    }
  }

  name
}

// Returns true for a "D'" or an "Al-" that was typed apart from the surname that it belongs to.
fn is_detached_particle(word: Word) -> Bool {
  ["'", "’", "-", "‐"].any(mark => {
    not word.is_braced
      and word.core.strip_suffix(mark) is some(stem)
      and (elided_particles.has(stem.lower_ascii()) or particles.has(stem.lower_ascii()))
  })
}

// Returns true if one of the first `given_count` words has a capital and may be a particle, so that
// it mustn't be cut to an initial. The first may be a given name, unless it begins "Van der".
fn has_doubtful_particle(words: [Word], given_count: Int) -> Bool {
  for at, word in words[..given_count] {
    if is_detached_particle(word) { return true }
    if not is_particle(word) or word.is_lower_case() { continue }
    is_doubtful = if at == 0 {
      is_spelled_out(word) and words.get(1) is some(next) and is_lower_case_particle(next)
    } else {
      is_spelled_out(word) or words[at - 1].is_in_capitals()  // "John DE" has initials.
    }

    if is_doubtful { return true }
  }

  false
}

// Returns where the particles that end a name begin, or its size if there are none. One that has a
// capital only counts after an initial.
fn end_before_particles(words: [Word]) -> Int {
  for at in 1 + (words.find_last_where(word => not is_particle(word)) else 0)..words.size {
    if words[at].is_lower_case() or words[at - 1].initials() is not none { return at }
  }

  words.size
}

fn with_particles(take name: Name, typed: [Word]) -> Name {
  if typed.is_empty() { name } else { Name { ..name, surname: "{join(typed)} {name.surname}" } }
}

// In these scripts a whole name is typed as one word, and has no initials.
pub fn is_east_asian(word: Word) -> Bool {
  word.core.char_list().any(c => unicode.script(c) is :han | :hiragana | :katakana | :hangul)
}

// Reads "Smith, J. A.", or "Beethoven, Ludwig van", whose particle goes back to its surname.
fn inverted_name(surname: [Word], rest: [Word], guess: Guess) -> Author? {
  end = end_before_particles(rest)
  Author {
    name: with_particles(try person(surname, rest[..end], guess), rest[end..]),
    is_doubtful: has_doubtful_particle(rest, end),
    may_be_two: rest.any(word => is_east_asian(word)) and not surname.all(word => word.is_braced),
  }
}

// Reads "Smith JA" or "Smith J. A."
fn initials_last_name(words: [Word], guess: Guess) -> Name? {
  last = try words.last()
  start = if is_capital_run(last) {
    words.size - 1
  } else {
    1 + try words.find_last_where(word => word.initials() is none or is_capital_run(word))
  }

  person(words[..start], words[start..], guess)
}

// Reads "Mises L von".
fn particles_last_name(words: [Word], guess: Guess) -> Name? {
  end = end_before_particles(words)
  if end == words.size { return none }
  if words[end..] is [only] and only.is_in(particles_like_surnames) and not only.is_lower_case() {
    return none
  }

  with_particles(try initials_last_name(words[..end], guess), words[end..])
}

// Reads "J. A. Smith" or "Ludwig van Beethoven".
fn given_first_name(words: [Word], guess: Guess) -> Author? {
  if words.size < 2 { return none }
  last = words.size - 1
  if is_capital_run(words[last]) and not words[last - 1].is_dotted_initials() { return none }

  // The surname begins after the first word and the initials, and no later than its first particle.
  earliest = 1 + (words[..last].find_last_where(word => word.initials() is not none) else 0)
  var latest = earliest
  while latest < last
      and not is_particle(words[latest])
      and not words[latest + 1].is_in(surname_connectives) {
    latest += 1
  }

  // Braces around a surname say where it begins.
  start = if guess is :shorter or words[last].is_braced { latest } else { earliest }
  Author {
    name: try person(words[start..], words[..start], guess),
    is_doubtful: has_doubtful_particle(words, start),
  }
}

// An organization, or a person with no given name.
fn whole_name(words: [Word]) -> Author { Author { name: Name { surname: join(words) } } }

fn ends_with_suffix(words: [Word]) -> Bool {
  last = words.last() else return false
  is_suffix(last)
    or (last.is_in(suffixes_like_initials)
      and (words.size == 1 or words[words.size - 2].initials() is not none))
}

// Splits the list at its commas, semicolons and conjunctions. Returns none if a name is absent.
fn split_chunks(words: [Word]) -> List<Chunk>? {
  var chunks = List<Chunk>(), start = 0, follows_and = false
  for at, word in words {
    if is_conjunction(word) {
      if follows_and or chunks.is_empty() { return none }
      follows_and = true
      start = at + 1
      continue
    }

    is_last = at + 1 == words.size or is_conjunction(words[at + 1])
    if not (is_last or word.trail.has(',') or word.trail.has(';')) { continue }

    has_suffix = ends_with_suffix(words[start..at + 1])
    end = if has_suffix { at } else { at + 1 }
    if start < end {
      chunks.push(Chunk { span: Span { start, end }, follows_and })
    }

    if has_suffix {
      edit owner = try chunks.last()
      if owner.suffix is not none or (start == end and follows_and) { return none }
      owner.suffix = if word.core is "Jr" | "Sr" { "{word.core}." } else { word.core }
    }

    start = at + 1
    follows_and = false
  }

  if follows_and or chunks.is_empty() { none } else { chunks }
}

// Reads the name that begins with the first chunk, and returns it with the number of its chunks.
fn next_name(words: [Word], chunks: [Chunk], layout: Layout, guess: Guess) -> (Author, Int)? {
  first = words[chunks[0].span.start..chunks[0].span.end]
  if first.size > 1 and is_organization(first) { return (whole_name(first), 1) }

  // In "{Acme}, Lee, J." the initials show that Lee is a surname, and not Acme's given name.
  is_before_person = chunks.get(2) is some(third)
    and not third.follows_and
    and words[third.span.start..third.span.end].all(word => word.initials() is not none)
  if is_before_person and is_organization(first) { return (whole_name(first), 1) }

  author = match layout {
    :inverted | :first_inverted => {
      if chunks.get(1) is some(second)
          and not second.follows_and
          and inverted_name(first, words[second.span.start..second.span.end], guess)
            is some(found) {
        return (found, 2)
      }

      none
    }
    :given_first => given_first_name(first, guess)
    :initials_last => {
      name = initials_last_name(first, guess) else particles_last_name(first, guess)
      name.map(found => Author { name: found })
    }
    :surnames_only => if is_one_word_surname(first) { whole_name(first) } else { none }
  }

  if author is some(found) { return (found, 1) }
  if is_organization(first) { (whole_name(first), 1) } else { none }
}

fn read_layout(words: [Word], chunks: [Chunk], layout: Layout, guess: Guess) -> NameList? {
  // Without an "and", "Smith, John" would also be two surnames.
  if layout is :surnames_only and chunks.size > 1 and not chunks[chunks.size - 1].follows_and {
    return none
  }

  var list = NameList { authors: Authors {}, spans: [] }, at = 0
  while at < chunks.size {
    here: Layout = if layout is :first_inverted and at > 0 { :given_first } else { layout }
    (author, count) = try next_name(words, chunks[at..], here, guess)
    last = chunks[at + count - 1]
    if count > 1 and last.suffix is not none and chunks[at].suffix is not none { return none }
    list.authors.names.push(Name { ..author.name, suffix: last.suffix else chunks[at].suffix })
    span = Span { start: chunks[at].span.start, end: last.span.end }
    list.spans.push(span)
    if author.is_doubtful { list.doubtful.push(span) }
    if author.may_be_two { list.may_be_two.push(span) }
    at += count
  }

  list
}

// Returns true if the commas and conjunctions in an organization's name are sure to be its own, as
// in "Institute of Child Health and Human Development" or "National Heart and Lung Institute".
fn has_own_conjunctions(words: [Word], chunks: [Chunk]) -> Bool {
  first = words[..chunks[0].span.end]
  is_opened = first[..first.size - 1].any(word => word.is_in(organization_openers))

  // "National Trust" is a whole name already, so what follows it may be another.
  first.any(word => word.is_in(organization_prepositions))
    or (is_opened and not is_organization(first))
}

fn has_person(list: NameList) -> Bool { list.authors.names.any(name => not name.given.is_empty()) }

fn read_layouts(words: [Word], chunks: [Chunk], layouts: [Layout]) -> List<NameList> {
  var lists = List<NameList>()
  for layout in layouts {
    for guess in Guess.all {
      if read_layout(words, chunks, layout, guess) is some(list) { lists.push_unique(list) }
    }
  }

  lists
}

fn read_names(words: [Word], layouts: [Layout]) -> List<NameList> {
  chunks = split_chunks(words)
  if not is_organization(words) { return read_layouts(words, chunks else return [], layouts) }

  authors = Authors { names: [Name { surname: join(words) }] }
  var lists: List<NameList> = [NameList { authors, spans: [Span { start: 0, end: words.size }] }]

  // "Barbara Bank and Peter Hall" could be one organization, but it could also be two people.
  if chunks is some(parts) and parts.size > 1 and not has_own_conjunctions(words, parts) {
    lists.append(read_layouts(words, parts, layouts).filter(list => has_person(list)))
  }

  lists
}

// Returns true if the words begin with something that only comes after a name, such as "et al."
pub fn follows_name(words: [Word]) -> Bool {
  first = words.first() else return false
  ends_with_et_al(words.first_items(2))
    or is_suffix(first)
    or editor_marks.is_after_names(first)
    or editor_marks.may_be_after_names(first)
    or (is_conjunction(first) and first.core != "And")
}

// Returns true if the words, which come after an initial, begin with particles that end that name.
// "Von, Human Action" and "Von and Lee" do, but "Der Mensch" doesn't.
pub fn begins_with_particles(words: [Word]) -> Bool {
  for at, word in words {
    if not is_particle(word) { return at > 0 and follows_name(words[at..]) }
    if at == 0 and word.is_in(particles_like_titles) and words.get(1)?.is_in(particles) != true {
      return false
    }

    if not word.trail.is_empty() { return true }
  }

  false
}

// Returns true if the words begin as the rest of a list would, so that they can't begin a title.
pub fn continues_list(words: [Word]) -> Bool {
  first = words.first() else return false
  if follows_name(words) { return true }

  // This is the "van der" of "Berg, P. van der."
  at = words.find_where(word => not is_lower_case_particle(word) or not word.trail.is_empty())
  if at is some(end) and is_lower_case_particle(words[end]) { return true }

  // "A. Sleep" begins with one more initial, but "E. coli" may not.
  if not first.is_dotted_initials() or first.initials()?.size != 1 { return false }
  is_species =
    words.get(1) is some(next) and next.is_lower_case() and not next.core.starts_with("(")
  first.trail != "." or not is_species or continues_list(words[1..])
}

// Returns true for a title such as "Jones, B. Sleep", which seems to have taken in an author.
pub fn begins_with_name(title: [Word]) -> Bool {
  at = title.find_where(word => word.initials() is not none and word.trail is "." | "," | ".,")
    else return false
  is_surname(title[..at]) and at <= 3 and title.get(at + 1) is some(next) and not is_ordinary(next)
}

// Returns true if the words begin with what may be one more author, as "und Lee" and "with Bo Lee"
// do.
pub fn begins_with_joined_name(words: [Word]) -> Bool {
  [first, next, ..] = words else return false
  not first.is_braced
    and (first.core.starts_with("&") or (other_joiners.has(first.typed) and not is_ordinary(next)))
}

// Returns true if the list, which was read from these words, has nothing but people's surnames.
pub fn are_surnames(words: [Word], list: NameList) -> Bool {
  list.authors.names.all(name => name.given.is_empty())
    and list.spans.all(span => is_one_word_surname(words[span.start..span.end]))
}

fn ends_with_et_al(words: [Word]) -> Bool {
  [.., first, second] = words else return false
  match "{first.core} {second.core}".lower_ascii()[..] {
    "et al" => true
    // Without a comma, a capital makes it the end of a title such as "Mothers and Others".
    "and others" => second.core != "Others" or words.get(words.size - 3)?.ends_with(",") == true
    else => false
  }
}

fn read_authors(
  words: [Word],
  are_editors: Bool,
  layouts: [Layout] = Layout.all,
) -> List<NameList> {
  has_more = ends_with_et_al(words)
  var lists = read_names(if has_more { words[..words.size - 2] } else { words }, layouts)
  for edit list in lists {
    list.authors.has_more = has_more
    list.authors.are_editors = are_editors
  }

  lists
}

// Returns every way to read all of these words as a list of authors.
pub fn readings(words: [Word]) -> List<NameList> {
  last = words.last() else return []
  listed = words[..words.size - 1]
  if editor_marks.is_after_names(last) { return read_authors(listed, are_editors: true) }

  as_authors = read_authors(words, are_editors: false)
  if not editor_marks.may_be_after_names(last) or listed.last()?.ends_with(",") != true {
    return as_authors
  }

  as_authors
    + read_authors(listed, are_editors: true).filter(list => not are_surnames(listed, list))
}

// Returns the readings in which no name is inverted, so that "Bo Lee, Jo Orr" is two people.
pub fn with_given_names_first(words: [Word]) -> List<NameList> {
  read_authors(words, are_editors: false, layouts: [:given_first, :surnames_only])
}

// Returns true for "A and B" or "A et al.", which no more names follow.
pub fn is_complete(words: [Word], list: NameList) -> Bool {
  list.authors.has_more or (list.spans is [_, .., last] and is_conjunction(words[last.start - 1]))
}
