// Helpers that say what has to become of an entry.
import ../citation
import ../doubt { Reason }
import ../report
import ../words { split }
import ../work { Work }
import ./samples { articles_and_books, run }

// Panics with the reason if the entry is set aside.
pub fn read(text: Str) -> Work {
  citation.read(split(text)) catch doubt { panic("{doubt.reason.message}: {text}") }
}

// Reads the text without its marks, and expects it to be set aside with them.
pub fn expect_doubt(reason: Reason, marked: Str) {
  typed = split(marked.replace(">>", "").replace("<<", ""))
  work = citation.read(typed) catch doubt {
    expect doubt.mark(typed) == marked
    expect doubt.reason == reason
    return
  }

  panic("it was read, with the title {work.title else "missing"}")
}

// Expects the entry to be listed like this with nothing to report, or else to be set aside.
pub fn expect_right_or_marked(typed: Str, expected: Str) {
  result = run(typed)
  if result.references.is_empty() {
    expect report.describe(result.flags[0]).contains(">>")
  } else {
    expect result.texts() == [expected] and result.flags.is_empty()
  }
}

// A stray indent joins two entries, and so does a lost line break. `ending` takes the place of the
// first one's stop.
pub fn check_joined(first: Str, ending: Str, second: Str, templates: Str = articles_and_books) {
  typed = "{first.trim_suffix(".")}{ending}\n {second}"
  result = run(typed, templates)
  expect (typed, result.texts()) == (typed, []) and report.describe(result.flags[0]).contains(">>")
}

// Returns the title of the book, its place and its publisher, or none if it's set aside.
pub fn book_fields(text: Str) -> List<Text?>? {
  work = citation.read(split(text)) catch _ { return none }
  [work.book_title else work.title, work.place, work.source].list()
}
