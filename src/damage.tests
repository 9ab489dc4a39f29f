// Damages known works, and checks what is listed against what was typed.
import unicode
import ./report
import ./samples { Sample, run }

type Damage = drop(u8) | double(u8) | cut(u8) | insert(u8, Scrap)

table Scrap   | text: Str {
  stop        | "."
  comma       | ","
  colon       | ":"
  space       | " "
  open        | "("
  close       | ")"
  quote       | "\""
  brace       | " \{"
  end_brace   | "} "
  dash        | "-"
  conjunction | " and "
  suffix      | " Jr., "
  editor      | " (Ed.) "
  edition     | " 2nd ed. "
  year        | " 2001. "
  supplement  | " Suppl "
  link        | " doi:1 "
  collection  | ". In "
}

fn damaged(text: Str, damages: [Damage]) -> Text {
  var chars = text.char_list().map(c => "{c}")
  for damage in damages {
    match damage {
      :drop(at) => chars[Int(at) % chars.size] = ""
      :double(at) => chars[Int(at) % chars.size] = chars[Int(at) % chars.size].repeat(2)
      :cut(at) => chars.truncate(Int(at) % chars.size + 1)
      :insert(at, scrap) => chars[Int(at) % chars.size].add(scrap.text)
    }
  }

  chars.join("")
}

fn letters_and_digits(text: Str) -> Text {
  text.char_list().filter(c => unicode.is_letter(c) or c.is_digit()).map(c => "{c}").join("")
}

test "a damaged entry is listed or set aside, and nothing in it is invented" (
  sample: Sample,
  damages: List<Damage>,
) {
  typed = damaged(sample.typed(), damages.first_items(6))
  if typed.is_blank() { return }
  result = run(typed)
  set_aside = result.flags.filter(flag => flag.finding is :set_aside(_, _))
  expect result.references.size + set_aside.size == 1
  for flag in set_aside { expect report.describe(flag).contains(">>") }

  for reference in result.texts() {
    // The authors are rearranged and the pages are expanded. The rest has to be there as typed.
    for field in reference.split('|').list()[1..].first_items(5) {
      if field.ends_with("?]") {
        expect result.flags.any(flag => flag.finding is :missing(_, _))
      } else {
        expect letters_and_digits(typed).contains(letters_and_digits(field))
      }
    }
  }
}

test "each line of any text is listed or set aside" (text: Text) {
  line = text.replace("\n", " ").replace("\r", " ")
  result = run("x{line}")
  expect result.references.size + result.flags.count(flag => flag.finding is :set_aside(_, _)) == 1
  for flag in result.flags { expect report.describe(flag).starts_with("line 1: ") }
}

test "a stray hyphen doesn't join numbers that a word comes between" {
  numbers = each("12, no-. 3 (1998): 451-9", "vol. 12, no. 3, pp-451, 1998", "12 (May)-3 (1998): 4")
  expect run("Lee, B. “Sleep.” Brain {numbers}.").texts() == []
}

test "a supplement doesn't join an issue that a label comes after" {
  expect run("Lee, B. (1998) ‘Sleep’, Brain, 12(3), p Suppl p. 451-59.")
    .texts()
    .all(reference => not reference.contains("3 Suppl"))
}
