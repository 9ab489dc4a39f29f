// A book's edition and volume, and the numbers that aren't a volume.
import server/scenarios
import ../citation
import ../words { split }
import ../work { Work }
import ./book_samples { book }
import ./command { expect_list }
import ./outcomes { book_fields, expect_doubt, read }
import ./samples { Page, Sample, Typing, run }

test "a book's volume before its publisher is a field of its own" with scenarios {
  expect_list(
    typed: [
      "Rampersad, Arnold. The Life of Langston Hughes. 2nd ed., vol. 2, Oxford UP, 2002.",
      "Wellek, René. A History of Modern Criticism. Vol. 5, Yale UP, 1986.",
      "Bowlby, J. (1969) Attachment and Loss, vol. 1, Hogarth Press, London.",
      "Bowlby, J. (1973) Attachment and Loss, vol. 2, London: Hogarth Press.",
    ],
    listed: [
      "B | Bowlby 1969 | Bowlby, J. | Attachment and Loss | vol. 1 | London | Hogarth Press",
      "B | Bowlby 1973 | Bowlby, J. | Attachment and Loss | vol. 2 | London | Hogarth Press",
      "B | Rampersad 2002 | Rampersad, A. | The Life of Langston Hughes | 2nd | vol. 2 | Oxford UP",
      "B | Wellek 1986 | Wellek, R. | A History of Modern Criticism | vol. 5 | Yale UP",
    ],
  )
}

test "a volume at the end leaves the edition alone, and one with a stop stays in the title"
    with scenarios {
  expect_list(
    typed: [
      "Smith J. Sleep. 2nd ed. London: Penguin; 1998. Vol. 2.",
      "Wellek, René. A History of Modern Criticism. Vol. 5. New Haven: Yale University Press, 1986.",
      `Abel, Nina. "Naps." Brain, vol. 2, no. 3, 1998, pp. 21-8.`,
    ],
    listed: [
      "A | Abel 1998 | Abel, N. | Naps | Brain | 2(3) | 21–28",
      "B | Smith 1998 | Smith, J. | Sleep | 2nd | vol. 2 | London | Penguin",
      "B | Wellek 1986 | Wellek, R. | A History of Modern Criticism. Vol. 5 | New Haven | Yale University Press",
    ],
  )
}

type VolumeNumber = Int where 1 <= it <= 400

test "an edition and a volume come back from before the publisher, and from the end" (
  number: VolumeNumber,
) {
  set_time_limit(120s)
  for (typed_source, place, source) in [
    ("Oxford UP", none, "Oxford UP"),
    ("Random House", none, "Random House"),
    ("Leeds: Ash", some("Leeds"), "Ash"),
    ("Cambridge, MA: MIT Press", some("Cambridge, MA"), "MIT Press"),
    ("MIT Press, Cambridge, MA", some("Cambridge, MA"), "MIT Press"),
    ("W. W. Norton", none, "W. W. Norton"),
  ].list() {
    for volume in ["{number}", "II", "{number}-{number + 1}"] {
      usual = Work { ..book(:word, :city), place: place.map(text => "{text}"), source, volume }
      for (details, edition) in [
        (". Vol. {volume},", false),
        (", vol. {volume},", false),
        (". Volume {volume},", false),
        (". 2nd ed., vol. {volume},", true),
        (", 2nd edn, vol. {volume},", true),
      ].list() {
        expected = Work { ..usual, edition: if edition { "2nd" } else { none } }
        expect read("Lee, B. (1998) Sleep in Rats{details} {typed_source}.") == expected
        expect read("Lee, B. Sleep in Rats{details} {typed_source}, 1998.") == expected
      }

      if place is none { continue }
      expect read("Lee B. Sleep in Rats. 2nd ed. {typed_source}; 1998. Vol. {volume}.")
        == Work { ..usual, edition: "2nd" }
    }
  }
}

test "however a volume is typed, no part of it is listed in a publisher or a place" {
  form = each(
    "Lee, Bo. Sleep. VOLUME Oxford UP, 1998.",
    "Lee, Bo. Sleep. 2nd ed., VOLUME Oxford UP, 1998.",
    "Lee, B. (1998) Sleep, VOLUME London: Penguin.",
    "Lee, B. (1998) Sleep. VOLUME Rest, Hogarth Press, London.",
    "Lee, B. (1998) Sleep. Hogarth Press, VOLUME London.",
    "Lee, B. (1998) Sleep. London: Penguin, VOLUME Classics.",
    "B. Lee, Sleep, VOLUME London: Penguin, 1998.",
    "Bo Lee, Sleep (VOLUME London: Penguin, 1998).",
    "Lee, B. Sleep (VOLUME Ash Press, 1998).",
    `Lee, Bo. "Naps." Sleep, VOLUME Oxford UP, 1998.`,
    `Lee, Bo. "Naps." Sleep, edited by Jo Orr, VOLUME Oxford UP, 1998, pp. 1-9.`,
  )

  for label in ["vol. ", "Vol. ", "vol.", "vol ", "Volume ", "vols. "] {
    for number in ["7", "XIV", "Seven"] {
      for mark in [",", ".", ";", ":", ""] {
        work = citation.read(split(form.replace("VOLUME", label + number + mark))) catch _ {
          continue
        }

        expect not "{work.source else ""} {work.place else ""}".contains(number)
      }
    }
  }
}

test "a volume's own title isn't taken for a place or a publisher" {
  rest = each("Rest. London: Penguin", "Rest, London: Penguin", "The Age of Reason, Oxford UP")
  if book_fields("Lee, Bo. Sleep. Vol. 2, {rest}, 1998.") is some(fields) {
    expect fields[0] == "Sleep. Vol. 2, Rest"
  }
}

test "an edition in the title of a review doesn't make a book of its journal" {
  work = read("Lee, B. (1998). Review of Sleep, 2nd ed. Brain, {each("12, 1-9", "vol. 12")}.")
  expect work.kind is :article and work.source == "Brain"
}

test "a second year or a book's page isn't taken for a volume or an issue" {
  expect_doubt(:numbers, "Lee, B. Sleep. London: Penguin, >>1950, 1998.<<")
  expect_doubt(:numbers, "Lee, B. Sleep. London: Penguin, >>1998, 45.<<")
  expect_doubt(:two_years, "Lee, B. (1998). Sleep. Brain >>12 (1997-98): 451-9.<<")
}

test "a number beside a book's year is only its volume if it says so" (number: Page) {
  for typing in Typing.all {
    typed = Sample { source: :press, typing }.typed()
    for numbers in ["{number}, 1998", "1998, {number}", "{number} (1998)", "{number}/1998"] {
      for entry in [typed.replace("1998", numbers), typed.replace("Press", "Press, {numbers}")] {
        expect run(entry).references.all(each => each.work.volume is none)
      }
    }
  }

  [listed] = run("Lee, B. Sleep. London: Penguin, 1998, vol. {number}.").references
    else panic("expected one work")
  expect listed.work.volume == "{number}"
}

test "a book's count of pages is never its volume" (count: Page) {
  for typing in Typing.all {
    typed = Sample { source: :press, typing }.typed()
    for unit in ["p", "pp", " p", " pp", " pages"] {
      expect run("{typed} {count}{unit}.").references.all(each => each.work.volume is none)
    }
  }
}
