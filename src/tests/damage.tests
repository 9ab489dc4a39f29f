// Damages known works, and checks what is listed against what was typed.
import unicode
import ../report
import ./samples { Sample, Source, Span, Typing, run }
import ../work { Name, Work }

// Drawn numbers tend to be small, so a negative position counts from the end, where the pages are.
type Damage = drop(i16) | double(i16) | cut(i16) | insert(i16, Scrap)

table Scrap   | text: Str {
  stop        | "."
  comma       | ","
  colon       | ":"
  space       | " "
  open        | "("
  close       | ")"
  quote       | "\""
  brace       | " \{"
  end_brace   | "} "
  dash        | "-"
  conjunction | " and "
  suffix      | " Jr., "
  editor      | " (Ed.) "
  edition     | " 2nd ed. "
  year        | " 2001. "
  supplement  | " Suppl "
  link        | " doi:1 "
  collection  | ". In "
}

fn damaged(text: Str, damages: [Damage]) -> Text {
  var chars = text.char_list().map(c => "{c}")
  for damage in damages {
    match damage {
      :drop(at) => chars[Int(at).floor_mod(chars.size)] = ""
      :double(at) =>
        chars[Int(at).floor_mod(chars.size)] = chars[Int(at).floor_mod(chars.size)].repeat(2)
      :cut(at) => chars.truncate(Int(at).floor_mod(chars.size) + 1)
      :insert(at, scrap) => chars[Int(at).floor_mod(chars.size)].add(scrap.text)
    }
  }

  chars.join("")
}

fn letters_and_digits(text: Str) -> Text {
  text.char_list().filter(c => unicode.is_letter(c) or c.is_digit()).map(c => "{c}").join("")
}

// Returns the runs of letters and digits in lower case, and a "-" wherever there are dashes between
// them.
fn pieces(text: Str) -> List<Text> {
  spaced = text.char_list().map(c => if unicode.is_letter(c) or c.is_digit() {
    "{c}"
  } else if c is '-' | '–' {
    " - "
  } else {
    " "
  })

  var all = List<Text>()
  for piece in unicode.lower(spaced.join("")).words() {
    if piece != "-" or all.last() != "-" { all.push(piece) }
  }

  all
}

// What may be typed and not printed.
const fillers = ["-", "and", "ed", "vol", "no", "p", "pp"]

// Returns how many pieces at the start of `typed` spell this name, in any layout.
fn name_size(typed: [Text], name: Name) -> Int? {
  given = letters_and_digits(name.given.join(""))
  suffix = letters_and_digits(name.suffix else "")
  parts = name.surname.words().map(word => letters_and_digits(word))
  var layouts: List<Text> = [given + parts.join("") + suffix]
  for at in 0..parts.size {
    // Particles may have been typed last, as in "Berg, P. van der".
    (particles, rest) = (parts[..at].join(""), parts[at..].join(""))
    layouts.append([rest + given + particles + suffix, rest + suffix + given + particles])
  }

  var letters = ""
  for at, piece in typed {
    letters.add(letters_and_digits(piece))
    if layouts.any(layout => unicode.lower(layout) == letters) { return at + 1 }
  }

  none
}

// Returns every way in which the pages could have been typed.
fn page_spellings(first: Str, last: Str?) -> List<Text> {
  (letter, start) = unicode.split_prefix_where(first, c => not c.is_digit())
  end = last?.trim_prefix(letter) else return [
    first,
    "{first}-{start}",
    "{first}-0{start}",
    "{first}-{first}",
    "{first}-{letter}0{start}",
  ]

  shared = if start.size == end.size { start.common_prefix(end).size } else { 0 }
  List
    .filled_by(shared + 1, dropped => end[dropped..])
    .flat_map(ending => ["{first}-{ending}", "{first}-{letter}{ending}"].list())
}

fn runs_backwards(first: Str, last: Str) -> Bool {
  (first.starts_with("S") or not last.starts_with("S"))
    and first.trim_prefix("S").to_int() is some(start)
    and last.trim_prefix("S").to_int() is some(end)
    and end <= start
}

// Returns the ways in which each field after the authors could have been typed.
fn spellings(work: Work) -> List<List<Text>> {
  year = if work.year is some(:dated(number, letter)) {
    some("{number}{letter}")
  } else {
    work.year?.text()
  }

  texts = [
    year,
    work.title,
    work.edition,
    work.place,
    work.source,
    work.volume,
    work.issue,
    work.link,
  ]
  var fields = texts.filter_map(text => [try text].list())
  if year is some(typed) {
    // Any word or short number after the comma of "(1998, March)" is taken for a month.
    months = Scrap.all.filter(scrap => scrap is not :year).map(scrap => "{scrap.text}")
      + List.filled_by(10, digit => "{digit}")
    fields[0].append(months.map(month => "{typed},{month}"))
  }

  if work.pages is some(pages) {
    plain = page_spellings(pages.first, pages.last)
    fields.push(plain + plain.map(spelling => "pp{spelling}"))
  }

  fields
}

// Returns true if the pieces are these names in order, then each of these fields, and no more.
fn accounts_for(typed: [Text], names: [Name], fields: [List<Text>]) -> Bool {
  if typed.first() is some(first)
      and fillers.has(first)
      and accounts_for(typed[1..], names, fields) {
    return true
  }

  if names.first() is some(name) {
    return name_size(typed, name) is some(size) and accounts_for(typed[size..], names[1..], fields)
  }

  for at, field in fields {
    for spelling in field {
      own = pieces(spelling)
      if typed.first_items(own.size) == own
          and accounts_for(typed[own.size..], [], fields[..at] + fields[at + 1..]) {
        return true
      }
    }
  }

  typed.is_empty() and fields.is_empty()
}

// Returns true if the work has all that was typed and nothing else, with its authors in order.
fn is_faithful(typed: Str, work: Work) -> Bool {
  (all, names, fields) = (pieces(typed), work.authors.names, spellings(work))

  // A list's number is dropped, and a year may have been typed twice.
  is_numbered = all[0].parse_digits(10) is not none
  for start in 0..=Int(is_numbered) {
    if accounts_for(all[start..], names, fields) { return true }
    if work.year is not none and accounts_for(all[start..], names, fields + fields[..1]) {
      return true
    }
  }

  false
}

test "the check for damage notices an author or a page that was invented, lost or moved" {
  typed = "Smith JA, van der Berg P. Sleep. Brain. 1998;12(3):451-9."
  expect is_faithful(typed, run(typed).references[0].work)

  (right, wrong) = each(
    ("Smith JA, van der Berg P", "van der Berg P, Smith JA"),
    ("Smith JA, ", ""),
    (", van der Berg P", ""),
    ("Berg P", "Berg P, Le T"),
    ("van der Berg P", "Berg P"),
    ("van der Berg P", "Berg PVD"),
    ("JA", "AJ"),
    (":451-9", ""),
    ("451-9", "451"),
    ("451-9", "451-469"),
    ("451-9", "4519"),
    ("12(3)", "12-3"),
  )
  expect not is_faithful(typed, run(typed.replace(right, wrong)).references[0].work)
}

// An author or a page that has moved into another field isn't lost by the check above. So where the
// damage is well clear of them, they have to come back as they were, or be reported missing.
const margin = 12

fn keeps_intact_authors(sample: Sample, typed: Str, work: Work) -> Bool {
  is_intact = sample.gap is none
    and not sample.title.is_hard
    and sample.typed().common_prefix(typed).size >= sample.typed_authors().size + margin
  surnames = work.authors.names.map(name => name.surname)
  not is_intact or surnames == [] or surnames == sample.authors().map(author => "{author.surname}")
}

fn keeps_intact_pages(sample: Sample, typed: Str, work: Work) -> Bool {
  (_, some(numbers)) = sample.typed().cut_text(sample.source.text) else return true
  if sample.gap is not none or not typed.ends_with(sample.source.text + numbers) { return true }
  if work.link is not none { return true }  // A DOI takes in all that comes after it.
  if not sample.source.is_journal { return work.pages is none }

  // If the real year was damaged, a last page such as 1998 is taken for it.
  (work.pages?.joined_by("-") else work.year?.text())
    == Span { ..sample.span, dropped: 0 }.text("-")
}

fn check_damaged(sample: Sample, damages: [Damage]) {
  typed = damaged(sample.typed(), damages)
  if typed.is_blank() { return }
  result = run(typed)
  set_aside = result.flags.filter(flag => flag.finding is :set_aside(_, _))
  expect result.references.size + set_aside.size == 1
  for flag in set_aside { expect report.describe(flag).contains(">>") }

  for reference in result.references {
    // The authors are rearranged and the pages are expanded. The rest has to be there as typed.
    for field in reference.text.split('|').list()[1..].first_items(5) {
      if field.ends_with("?]") {
        expect result.flags.any(flag => flag.finding is :missing(_, _))
      } else if field == "in press" {
        expect letters_and_digits(typed).lower_ascii().contains("inpress")
      } else {
        expect letters_and_digits(typed).contains(letters_and_digits(field))
      }
    }

    expect is_faithful(typed, reference.work)
    expect keeps_intact_authors(sample, typed, reference.work)
    expect keeps_intact_pages(sample, typed, reference.work)
    if reference.work.pages is some(pages) and pages.last is some(last) {
      expect not runs_backwards(pages.first, last)
    }
  }
}

test "a damaged entry is listed or set aside, and nothing in it is invented, lost or reordered" (
  sample: Sample,
  damages: List<Damage>,
) {
  check_damaged(sample, damages.first_items(6))
}

// A drawn damage seldom lands on the one spot where it matters, so this tries them all.
test "nothing is invented, lost or reordered by any one damage, at any position" {
  set_time_limit(120s)
  typing = each(Typing.all)
  sample = Sample {
    others: [:berg, :le],
    is_spelled_out: typing is :chicago,
    source: each(Source.word, :imprint),
    typing,
  }

  for index in 0..sample.typed().char_count() {
    at = i16(index)
    damages: List<Damage> = [:drop(at), :double(at), :cut(at)]
    for damage in damages + Scrap.all.map(scrap => Damage.insert(at, scrap)) {
      check_damaged(sample, [damage])
    }
  }
}

test "each line of any text is listed or set aside" (text: Text) {
  line = text.replace("\n", " ").replace("\r", " ")
  result = run("x{line}")
  expect result.references.size + result.flags.count(flag => flag.finding is :set_aside(_, _)) == 1
  for flag in result.flags { expect report.describe(flag).starts_with("line 1: ") }
}

test "a stray hyphen doesn't join numbers that a word comes between" {
  numbers = each("12, no-. 3 (1998): 451-9", "vol. 12, no. 3, pp-451, 1998", "12 (May)-3 (1998): 4")
  expect run("Lee, B. “Sleep.” Brain {numbers}.").texts() == []
}

test "a supplement doesn't join an issue that a label comes after" {
  expect run("Lee, B. (1998) ‘Sleep’, Brain, 12(3), p Suppl p. 451-59.")
    .texts()
    .all(reference => not reference.contains("3 Suppl"))
}

test "a stray mark after a comma doesn't join two authors" {
  expect run("Smith, J. A.,. T. Le, and M. Cruz. Sleep. Leeds: Ash, 1998.").texts()
    == ["Smith JA+Le T+Cruz M|1998|Sleep|Leeds: Ash"]
}

test "a stray suffix isn't dropped, or given to the author before" {
  names = each("Smith, J., Jr., 2nd", "Smith Jr., J., 2nd", "Lee, B. and Jr., Smith, J.")
  expect run("{names} (1998). Sleep. Leeds: Ash.").texts() == []
}

test "only a month is dropped after a year's comma" {
  expect run("Lee, B. (1998, {each("March 4", "4. März", "Fall", "03")}). Sleep. Leeds: Ash.")
      .texts()
    == ["Lee B|1998|Sleep|Leeds: Ash"]
  expect run("Lee, B. (1998, {each("2001", "repr. 2001")}). Sleep. Leeds: Ash.").texts() == []
}

test "a pp that runs into its span isn't a part of the pages" {
  expect run("Lee, B. (1998) ‘Sleep’, Brain, 12(3), pp451-9.").texts()
    == ["Lee B|1998|Sleep|Brain|12|3|451–459"]
}

test "numbers that can't be read don't turn a given name into the surname" {
  expect run(`John A. Smith, "Sleep," J Biol Chem, vol. 1, n. 1, pp. 451, 2001.`).texts() == []
}

test "a date that can't be read before a page doesn't turn the numbers into a title" {
  expect run("B. Lee, “Quantum Mechanics,” Royal Society 1850, no. 1 (in press): 451.").texts()
    == []
}

test "a quoted title isn't taken for a part of an organization's name" {
  expect run(
    "B. Lee, and J. Orr, “Sleep,”Journal of the Royal Society 1850, no.. 1 (19998): 451."
  ).references.all(reference => reference.work.authors.names.size == 2)
}

test "a date of In press is printed in lower case" {
  expect run("B. Lee, Sleep. Leeds: Ash. In press.").texts() == ["Lee B|in press|Sleep|Leeds: Ash"]
  check_damaged(Sample { date: :in_press, source: :imprint, typing: :ieee }, [
    :insert(-8, :collection),
  ])
}
