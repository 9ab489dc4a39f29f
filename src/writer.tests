import ./citation
import ./words

const harvard: Str = embed "../styles/harvard.style"
const apa: Str = embed "../styles/apa.style"
const vancouver: Str = embed "../styles/vancouver.style"

fn written(work: Work, style_text: Str) -> Written {
  house = style.parse(style_text)
  write(work, labels.assign([work], house.label_separator)[0], house)
}

fn restyled(entry: Str, style_text: Str) -> Written {
  written(citation.read(words.split(entry)), style_text)
}

test "an article in each of the sample styles" {
  entry = "Smith JA, van der Berg P, Roy J-P. Sleep in rats. Brain. 1998;12(3):451-9."
  expect restyled(entry, harvard).text
    == "[Smith et al. 1998] Smith, J. A., van der Berg, P. and Roy, J.-P. (1998) 'Sleep in rats', Brain, 12(3), pp. 451–459."
  expect restyled(entry, apa).text
    == "Smith, J. A., van der Berg, P., & Roy, J.-P. (1998). Sleep in rats. *Brain*, *12*(3), 451–459."
  expect restyled(entry, vancouver) == Written { text: entry, missing: [] }
}

test "a single page has its own prefix" {
  expect restyled("Lee BA. Sleep. Gut. 1998;4:184.", harvard).text.ends_with("Gut, 4, p. 184.")
}

test "editors, organizations and et al." {
  expect restyled("King ML Jr, Lee B, editors. Sleep. 2nd ed. Leeds: Ash; 1998.", apa).text
    == "King, M. L., Jr., & Lee, B. (Eds.). (1998). *Sleep* (2nd ed.). Ash."
  expect restyled("Lee B, World Bank, et al. Sleep. Leeds: Ash; 1998.", apa).text
    == "Lee, B., World Bank, et al. (1998). *Sleep*. Ash."
}

test "later authors can be written another way" {
  chicago = [
    `article = {year}`,
    `book = {authors}. {year}.`,
    `name = {surname}, {given}`,
    `later_name = {given} {surname}`,
    `pair_separator = ", and "`,
  ].join("\n")

  expect restyled("Lee, Ann; Berg, Piet van der (1998). Sleep. Penguin.", chicago).text
    == "Lee, Ann, and Piet van der Berg. 1998."
}

test "a missing field is marked and listed" {
  expect restyled("Lee B. Sleep in rats. Penguin.", vancouver) == Written {
    text: "Lee B. Sleep in rats. [place?]: Penguin; [year?].",
    missing: [:year, :place],
  }
}

test "a field that every citation needs is listed even if the style doesn't print it" {
  expect restyled(
    "Lee B. Sleep in rats. 1998.",
    "article = \{label}\nbook = \{label}[ \{publisher}]",
  ) == Written { text: "Lee 1998", missing: [:publisher] }
}

test "the writer adds no second space or stop" {
  expect restyled("Berg, Piet van der Jan (1997). The word “rest.” Gut, 3, 1-9.", vancouver).text
    == "Berg P van der J. The word “rest.” Gut. 1997;3:1-9."
}

test "no sample style adds a second space or stop, whatever ends a name or a title" {
  given = each("P.", "P. van J.", "Piet van der Jan", "Maria de la C. dos Anjos")
  title = each("Sleep", "Why sleep?", "The word “rest.”", `Is it "rest?"`, "On ‘Help!’")
  text =
    restyled("Berg, {given} (1997). \{{title}}. Leeds: Ash.", each(harvard, apa, vancouver)).text
  unquoted = text.char_list().filter(c => c is not '"' | '”' | '’').map(c => "{c}").join("")
  expect not ["  ", "..", "?.", "!."].any(pair => unquoted.contains(pair))
}

fn chapter_edited_by(names: Str) -> Work {
  book = citation.read(words.split("Abel N, Fox D. Naps. 2nd ed. Leeds: Ash; 2001. p. 21-8."))
  editors = citation.read(words.split("{names}. Rest. Leeds: Ash; 2001.")).authors
  Work { ..book, kind: :chapter, book_title: "Rest", editors }
}

fn with_chapter(line: Str) -> Text { "article = \{year}\nbook = \{year}\nchapter = {line}\n" }

test "a chapter in each of the sample styles" {
  work = chapter_edited_by("van der Berg P, Orr C")
  expect written(work, harvard).text
    == "[Abel and Fox 2001] Abel, N. and Fox, D. (2001) 'Naps', in van der Berg, P. and Orr, C. (eds.) Rest. 2nd edn. Leeds: Ash, pp. 21–28."
  expect written(work, apa).text
    == "Abel, N., & Fox, D. (2001). Naps. In P. van der Berg & C. Orr (Eds.), *Rest* (2nd ed., pp. 21–28). Ash."
  expect written(work, vancouver).text
    == "Abel N, Fox D. Naps. In: van der Berg P, Orr C, editors. Rest. 2nd ed. Leeds: Ash; 2001. p. 21-8."
}

test "editors are written as authors are, apart from what is set for them" {
  chicago = with_chapter(`{year} {authors} / {editors}{editor_mark}`)
    + "later_name = \{initials} \{surname}\npair_separator = \" & \"\n"
  own_name = `editor_name = {surname} {bare_initials}`
  (setting, names, editors) = each(
    ("", "Lee B", "Lee, B. (ed.)"),
    ("", "Lee B, et al", "Lee, B. et al. (eds.)"),
    ("", "Lee B, Orr C", "Lee, B. & C. Orr (eds.)"),
    (own_name, "Lee B, Orr C", "Lee B & Orr C (eds.)"),
    ("editor_pair_separator = +", "Lee B, Orr C", "Lee, B.+C. Orr (eds.)"),
    ("editor_pair_separator = +", "Lee B, Orr C, Poe D", "Lee, B., C. Orr and D. Poe (eds.)"),
  )
  expect written(chapter_edited_by(names), chicago + setting).text
    == "2001 Abel, N. & D. Fox / {editors}"
}

test "a chapter's book title is always needed, and its editors only if the line requires them" {
  work = Work { ..chapter_edited_by("Lee B"), book_title: none, editors: Authors {} }
  expect written(work, with_chapter(`{year}[ {editors}][{editor_mark}]`))
    == Written { text: "2001", missing: [:book_title] }
  expect written(work, with_chapter(`{year} {editors} {editor_mark}`)) == Written {
    text: "2001 [editors?] [editor_mark?]",
    missing: [:editors, :editor_mark, :book_title],
  }
}
