// Articles and books that have run together are set aside, and one entry isn't taken for two.
import server/scenarios
import ../citation
import ../words { split }
import ./command { expect_list }
import ./outcomes { check_joined, read }
import ./samples { Field, Sample, Source, Typing }

test "two entries that have run together are never listed as one, in any pair of styles" {
  (typing, next_typing) = (each(Typing.all), each(Typing.all))
  for source in [Source.word, :imprint] {
    for next_source in [Source.bare, :press] {
      for link in ["", ".", ". https://doi.org/10.1/a"] {
        for gap in [Field.issue, :year] {
          // With no year and no stop, nothing shows where a publisher's name ends.
          if link == "" and gap is :year and not source.is_journal { continue }
          second = Sample { first: :berg, source: next_source, typing: next_typing }
          check_joined(Sample { source, typing, gap }.typed(), link, second.typed())
        }
      }
    }
  }
}

test "no two entries that would each be listed are listed as one when they run together" (
  first: Sample,
  second: Sample,
) {
  (one, other) = (Sample { ..first, gap: none }, Sample { ..second, gap: none })
  if not one.is_hard() and not other.is_hard() { check_joined(one.typed(), ".", other.typed()) }
}

test "a name in a title doesn't begin a second entry" {
  title = "Emma. Edited by {each("Fiona Stafford", "F. K. Stafford")}. Penguin Classics"
  expect read("Austen, Jane. {title}. London: Penguin, 1996.").title == title
}

test "a publisher's initials don't begin a second entry" with scenarios {
  expect_list(
    typed: [
      "Sutton RS, Barto AG (1998) Reinforcement learning: an introduction. MIT Press, Cambridge, MA",
      "Sutton, R.S., Barto, A.G., 2018. Reinforcement Learning. 2nd ed. MIT Press, Cambridge, MA.",
      "Orr C (2014) Sleep: a history. CRC Press, Boca Raton, FL",
    ],
    listed: [
      "B | Orr 2014 | Orr, C. | Sleep: a history | Boca Raton, FL | CRC Press",
      "B | Sutton and Barto 1998 | Sutton, R. S. and Barto, A. G. | Reinforcement learning: an introduction | Cambridge, MA | MIT Press",
      "B | Sutton and Barto 2018 | Sutton, R. S. and Barto, A. G. | Reinforcement Learning | 2nd | Cambridge, MA | MIT Press",
    ],
  )
}

// None of these has a year, and some can't be read by themselves.
const second_entries: List<Text> = [
  "Orr C. Rest. Penguin",
  "Orr C, Rest, Ash",
  "J. Allen, Rest, Ash",
  "JA Allen, Rest, Ash",
  "W. H. Press, Rest, Ash",
  "Homer, Iliad, Ash",
  "Jo Orr, Rest, Ash",
  "Orr, C. Rest. In: Naps. Ash",
]

test "a publisher in capitals doesn't hide an entry that has run into its place or its link" {
  ending = each("Cambridge", "Cambridge, MA", "Cambridge, MA.", "Cambridge, MA. doi:10.1/a")
  typed = "Lee B (1998) Sleep: a history. MIT Press, {ending} {each(second_entries)}"
  expect citation.read(split(typed)) fails _
}

test "a publisher in capitals doesn't hide an entry that has run into the title" {
  first = each(
    "Lee, B. (1998) Sleep. London: Penguin",
    "Lee, B. (1998) Sleep: a history. MIT Press, Cambridge, MA",
    `Lee, Bo. "Sleep," Brain.`,
    "Lee, Bo. Sleep in rats.",
    "Lee, Bo. Sleep in rats (London: Penguin, 1998)",
  )

  names = each("Orr C.", "Orr, Cy.", "C. Orr,", "World Bank.", "Cy Orr,")
  for title in ["Rest: a history", "Rest. 2nd ed"] {
    expect citation.read(split("{first} {names} {title}. CRC Press, Boca Raton, FL")) fails _
  }
}

test "an author who is named like a publisher still begins a second entry" {
  first = each("Lee B (1998) Sleep: a history.", "Lee B (1998) Sleep. Penguin.")
  author = each("J. Allen", "JA Allen", "W. H. Press")
  expect citation.read(split("{first} {author}, Rest, Ash")) fails _
}

test "Chicago's note of an article doesn't hide an entry that has run into it, before or after" {
  note = `John A. Smith, "Sleep," Brain 12 (1998): 451-9.`
  other = each(second_entries)
  for typed in ["{note} {other}", "{note} doi:10.1/a {other}", "{other}. {note}"] {
    expect citation.read(split(typed)) fails _
  }

  expect citation.read(split(note.replace("Brain", "Gut J. Orr, 'Rest', Brain"))) fails _
}

test "IEEE's book doesn't hide an entry that has run into it, before or after" {
  first = "B. Lee, Deep Learning. Cambridge, MA, USA: MIT Press, 1998."
  other = each(second_entries)
  for typed in ["{first} {other}", "{first} doi:10.1/a {other}", "{other}. {first}"] {
    expect citation.read(split(typed)) fails _
  }

  expect citation.read(split(first.replace(", 1998.", " J. Orr, Rest, Ash, 1998."))) fails _
}
