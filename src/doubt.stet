// Says why an entry is set aside, and marks the doubtful part of it.
import ./opening { Opening }
import ./words { Span, Word, between }
import ./work { Work }

pub table Reason     | message: Str {
  authors_end        | "the authors could end in more than one place"
  authors_above      | "this may or may not stand for the authors above"
  names              | "the names can be read in more than one way"
  particle           | "a word of the name could be a particle or a middle name"
  long_initial       | "a word could be an initial of two letters"
  given_or_author    | "the name after a comma could be a given name or another author"
  numbers            | "the numbers can be read in more than one way"
  title_end          | "the title could end in more than one place"
  journal_in_title   | "the title's last sentence could be the start of a journal's name"
  title_or_source    | "this could be the title or the source"
  editors            | "the editors can be read in more than one way"
  book_title         | "the book's title can be read in more than one way"
  book_or_source     | "this could be the title of a chapter's book, or a part of the source"
  kind               | "this could be a journal or a publisher"
  imprint            | "the brackets don't show which words are the publisher"
  unreadable_authors | "the authors can't be read"
  unreadable_head    | "the authors and the title can't be told apart"
  unreadable_rest    | "the title, source and numbers can't be told apart"
  two_entries        | "it seems to be two entries"
  two_years          | "it has two different years"
  backward_pages     | "the pages run backwards"
  chapter            | "it seems to be a chapter or a paper in a collection, and can't be read"
  translator         | "it seems to be a chapter that names a translator"
  no_chapter_line    | "the style has no chapter line"
}

// `choices` has the readings, if the doubt is which of them is right.
pub data Doubt { reason: Reason, spans: List<Span>, choices: List<Work> = [] }

pub fn Doubt.at(reason: Reason, span: Span) -> Doubt { Doubt { reason, spans: [span] } }

// Marks the part of an entry that keeps it from having any reading.
pub fn unreadable(words: [Word], openings: [Opening]) -> Doubt {
  if opening.earliest_title_start(openings) is some(start) {
    return Doubt.at(
      :unreadable_rest,
      between(if start < words.size { start } else { 0 }, words.size),
    )
  }

  // The authors should have ended by the first year, or the first stop that isn't an initial's.
  var end = 1
  while end < words.size and opening.date_at(words, end) is none {
    if words[end - 1].trail == "." and not words[end - 1].is_dotted_initials() { break }
    end += 1
  }

  Doubt.at(:unreadable_authors, between(0, end))
}

// Returns the entry as it was typed, with >> and << around each doubtful part.
pub fn Doubt.mark(self, words: [Word]) -> Text {
  var is_doubtful = List.filled(words.size, false)
  for span in @spans { is_doubtful[span.start..span.end].fill(true) }

  var marked = List<Text>()
  for at, word in words {
    open = if is_doubtful[at] and is_doubtful.get(at - 1) != true { ">>" } else { "" }
    close = if is_doubtful[at] and is_doubtful.get(at + 1) != true { "<<" } else { "" }
    marked.push("{open}{word.typed}{close}")
  }

  marked.join(" ")
}
