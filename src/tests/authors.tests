// Where the authors end, and that each of them stays an author of their own.
import server/scenarios
import ../citation
import ../report
import ../words { split }
import ./command { expect_list }
import ./outcomes { expect_doubt, expect_right_or_marked, read }
import ./samples { Author, Sample, Source, Typing, run }

test "a comma could end names that are spelled out" {
  expect_doubt(:authors_end, "John A. >>Smith,<< Sleep in rats. Leeds: Ash, 1998.")
  expect_doubt(:authors_end, "Thanh Le, Kate L. >>O'Neil and Bo Lee,<< Sleep. Leeds: Ash, 1998.")
  expect_doubt(:authors_end, "Piet van der Berg, >>Sleep:<< a history. Leeds: Ash, 1998.")
  expect_doubt(
    :authors_end,
    "Bo Lee and Jo Orr, >>Quantum Mechanics.<< Cambridge, MA: MIT Press, 1998.",
  )
}

test "a year, a semicolon, braces or an inverted name shows that a comma is the title's" {
  typed = each(
    "Smith J. (1998) Sleep, Dreams and Time. Leeds: Ash.",
    "Smith J. Sleep, Dreams and Time. Leeds: Ash; 1998.",
    "Smith J. \{Sleep, Dreams and Time}. Leeds: Ash, 1998.",
    "Smith, J. Sleep, Dreams and Time. Leeds: Ash, 1998.",
  )
  expect read(typed).title == "Sleep, Dreams and Time"
}

test "the first word of a title isn't taken for a missing author" {
  work = read("Sleep: a history. Brain. 1998;12(3):451-9.")
  expect work.authors.names == [] and work.title == "Sleep: a history"
}

test "an initial before a date in lower case stays with its author" {
  expect_doubt(:two_years, "Smith, J. A. >>(in press).<< Europe since >>1945. 12(3), 451–9.<<")
}

test "the last author isn't taken for a missing title" {
  expect_doubt(:authors_end, "O'Neil KL, >>Smith JA.<< N. Engl. J. Med. 1998;12(3):451-9.")
}

test "et al. and Eds. aren't authors, whatever their capitals" {
  work = read("Smith, J. ET AL. (1998). Sleep. Brain, 12, 1-9.")
  expect work.authors.names.map(name => name.surname) == ["Smith"] and work.authors.has_more
  book =
    citation.read(split("B. Lee and C. Orr, {each("Ed.", "Eds.")}, Sleep. New York: Viking, 1996."))
  expect book.title == "Sleep" and book.authors.are_editors
}

test "a title may end with Others" {
  expect read("Hrdy, S. B. Mothers and Others. Cambridge, MA: Harvard UP, 2009.").title
    == "Mothers and Others"
}

test "the words that end a list of authors never become a name or a title, in any capitals" {
  (endings, shown) = each(
    ([" et al.", ", Et al.", ", Et Al.", " ET AL.", ", ET AL.", ", and Others"].list(), " et al."),
    ([", eds.", ", Eds.", ", Editors", " (Eds.)", " (EDS.)", ", EDITORS"].list(), " (eds.)"),
  )
  sample = Sample {
    others: [:berg],
    is_spelled_out: each(false, true),
    source: :imprint,
    typing: each(Typing.all),
  }

  if sample.is_hard() { return }
  for ending in endings {
    names = sample.typed_authors()
    typed = sample.typed().replace("{names}.", names).cut_text(names).1 else panic("it has names")
    stop = if typed.starts_with(",") or ending.ends_with(".") { "" } else { "." }
    expect_right_or_marked(
      "{names}{ending}{stop}{typed}",
      sample.expected().replace("|1998", "{shown}|1998"),
    )
  }
}

test "a co-author isn't left in the title, whatever joins their name" {
  expect_doubt(:authors_end, "Hall, P. >>und Lee,<< B. Sleep. London: Penguin, 1998.")
  expect_doubt(:authors_end, "Hall, P. >>/ Lee,<< B. Sleep. London: Penguin, 1998.")
  expect_doubt(:authors_end, "Peter Hall, >>with Bo Lee,<< Sleep (London: Penguin, 1998).")
}

test "a title that goes on in lower case has no co-author in it" {
  expect read("Lee B. Living with Cancer, a guide. Leeds: Ash, 1998.").title
    == "Living with Cancer, a guide"
}

test "a co-author is never lost, whatever joins the names" {
  alone = Sample {
    first: each(Author.smith, :le),
    is_spelled_out: each(false, true),
    source: each(Source.word, :imprint),
    typing: each(Typing.all),
  }

  names = alone.typed_authors()
  for other in [Author.berg, :neil] {
    other_names = Sample { ..alone, first: other }.typed_authors()
    for joiner in [" with ", ", with ", " et ", " und ", " och ", " / ", " + ", " – ", " &"] {
      result = run(alone.typed().replace(names, "{names}{joiner}{other_names}").replace("..", "."))
      expect not result.flags.is_empty()
        or result.texts() == [Sample { ..alone, others: [other] }.expected()]
    }
  }
}

test "several authors aren't listed as one" {
  expect_doubt(:names, ">>Barbara Bank and Peter Hall,<< Gender (New York: Garland, 1997).")
  expect_doubt(:names, ">>van der Berg, Piet, and World Bank.<< 2013. Sleep. Leeds: Ash.")
  expect citation.read(split("J. Perez y A. Lee (1998). Sleep. Brain, 12, 1-9.")) fails _
}

test "people who follow a national body aren't made a part of its name" {
  expect_doubt(:names, ">>National Trust, Peter Hall, and Bo Lee.<< 1998. Sleep. Leeds: Ash.")
  expect_doubt(:names, ">>Peter Royal and Barbara Bank.<< 1998. Sleep. Leeds: Ash.")
}

test "a person beside an organization stays an author of their own" {
  (person, typing) = (each(Author.all), each(Typing.all))
  sample = Sample { first: person, is_spelled_out: true, source: :word, typing }
  (names, shown) = (sample.typed_authors(), "{person.surname} {person.initials}")
  for body in [
    "World Bank",
    "Sleep Research Group",
    "National Trust",
    "British Medical Association",
    "U.S. Census Bureau",
  ] {
    for conjunction in [" and ", ", and ", ", & "] {
      expect_right_or_marked(
        sample.typed().replace(names, "{names}{conjunction}{body}"),
        sample.expected().replace(shown, "{shown}+{body}"),
      )
      expect_right_or_marked(
        sample.typed().replace(names, "{body}{conjunction}{names}"),
        sample.expected().replace(shown, "{body}+{shown}"),
      )
    }
  }
}

test "an organization with a conjunction of its own stays whole" {
  body = each(
    "U.S. Food and Drug Administration",
    "Centers for Disease Control and Prevention",
    "Institute of Child Health and Human Development",
    "National Heart, Lung, and Blood Institute",
    "Economic and Social Research Council",
  )
  expect run("{body}. (1998). Sleep. Leeds: Ash.").texts() == ["{body}|1998|Sleep|Leeds: Ash"]
}

fn expect_after_lee(typed: Str, expected: Str) {
  listed =
    run("Lee, B. (1950). Rest. Leeds: Ash.\n{typed}").references.filter(each => each.line == 2)
  expect listed.all(reference => reference.text == expected)
}

test "a sign for the authors above stands for just those, or the entry is set aside" {
  sample = Sample {
    others: each<List<Author>>([], [:berg, :le]),
    is_spelled_out: each(false, true),
    source: each(Source.word, :imprint),
    typing: each(Typing.all),
  }

  names = sample.expected().cut('|').0
  for sign in ["–", "———", "— — —", "- - -", "___", "Idem", "Ibid"] {
    expect_after_lee(
      sample.typed().replace(sample.typed_authors().trim_suffix("."), sign),
      sample.expected().replace(names, "Lee B"),
    )
  }

  // Here the dash is a bullet, or stands for the first of the authors.
  if sample.is_hard() { return }
  expect_after_lee("– {sample.typed()}", sample.expected())
  expect_after_lee("———, {sample.typed()}", "Lee B+{sample.expected()}")
}

test "Chinese, Japanese or Korean co-authors don't become given names" with scenarios {
  expect_list(
    typed: [
      "王小明, 李四, 张三, 赵六 (1998). Sleep. Brain, 12, 451-9.",
      "김철수, 이영희 (1999). Rest. Brain, 13, 21-8.",
      "王小明 & 李四 (2001). Dreams. Mind, 7, 21-8.",
      `{山田}, 太郎 (2002). Waking. Mind, 8, 31-8.`,
    ],
    listed: [
      "A | 山田 2002 | 山田, 太郎 | Waking | Mind | 8 | 31–38",
      "A | 王小明 and 李四 2001 | 王小明 and 李四 | Dreams | Mind | 7 | 21–28",
    ],
    reported: [">>王小明, 李四, 张三, 赵六<< (1998)", ">>김철수, 이영희<< (1999)"],
  )
}

table EastAsian | text: Str {
  chinese       | "王小明"
  rare          | "𠮷田"
  hiragana      | "さくら"
  katakana      | "ユーコ"
  korean        | "이영희"
}

test "every author who is named in Chinese, Japanese or Korean is listed, or that is flagged" (
  first: EastAsian,
  others: List<(EastAsian, Bool)>,
  typing: Typing,
  is_article: Bool,
) {
  sample = Sample { source: if is_article { :word } else { :imprint }, typing }
  var names = "{first.text}", surnames: List<Text> = [first.text]
  for (other, is_semicolon) in others {
    names.add("{if is_semicolon { ";" } else { "," }} {other.text}")
    surnames.push(other.text)
  }

  result = run(sample.typed().replace(sample.typed_authors().trim_suffix("."), names))
  for listed in result.references {
    expect listed.work.authors.names.all(name => name.given.is_empty())
    expect listed.work.authors.names.map(name => name.surname) == surnames
      or not result.flags.is_empty()
  }
}

test "a semicolon among Chinese, Japanese or Korean names doesn't give them to a note's title" {
  expect run("さくら, 王小明; 이영희, Sleep in rats (Leeds: Ash, 1998).").texts() == []
  expect run("王小明, 睡眠 (Leeds: Ash, 1998).").texts() == ["王小明|1998|睡眠|Leeds: Ash"]
}

test "just the Chinese, Japanese or Korean names in doubt are marked, and & or braces settle them" {
  (a, b) = (each(EastAsian.all).text, each(EastAsian.all).text)
  rest = "(1998). Sleep. Leeds: Ash."
  for (before, names) in [("", "{a}, {b}"), ("", "Wang, {b}"), ("Lee, B., ", "{a}, \{{b}}")] {
    result = run("{before}{names} {rest}")
    expect report.describe(result.flags[0]).contains("{before}>>{names}<< {rest}")
  }

  expect run("{a} & {b} {rest}").texts() == ["{a}+{b}|1998|Sleep|Leeds: Ash"]
  expect run("{a}, {b} & {a} {rest}").texts() == ["{a}+{b}+{a}|1998|Sleep|Leeds: Ash"]
  expect run("\{{a}}, {b} {rest}").texts() == ["{a} {b}|1998|Sleep|Leeds: Ash"]
  expect run("{a}, J. {rest}").texts() == ["{a} J|1998|Sleep|Leeds: Ash"]
}
