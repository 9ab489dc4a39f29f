// Gives each work an author-year label, with a letter wherever two would otherwise be alike.
import ./order { text_key, title_key }
import ./work { Work }

// The suffix is empty, or else it's the "b" of "1998b" or the "-b" of "n.d.-b".
pub data Label { authors: Text, year: Text, suffix: Text = "" }

pub fn Label.dated(self) -> Text { "{@year}{@suffix}" }
pub fn Label.text(self) -> Text { "{@authors} {@dated()}" }

// Works are alike if they have the same `stem`. `at` says which work this is.
data Candidate { at: Int, stem: Text, title: Text }

// Returns each candidate's place among those that are alike, from 1, or 0 if no other is like it.
fn places(candidates: [Candidate]) -> List<Int> {
  claim result.size == candidates.size
  claim every later in 0..candidates.size {
    every earlier in 0..later {
      if candidates[earlier].stem == candidates[later].stem { 0 < result[earlier] < result[later] }
    }
  }

  var counts = Map<Text, Int>(), found = List<Int>()
  for at, candidate in candidates {
    invariant every _, count in counts { 0 < count <= at }
    invariant every i in 0..at { 0 < found[i] <= (counts.get(candidates[i].stem) else 0) }
    invariant every j in 0..at {
      every i in 0..j {
        if candidates[i].stem == candidates[j].stem { found[i] < found[j] }
      }
    }

    place = (counts.get(candidate.stem) else 0) + 1
    counts[candidate.stem] = place
    found.push(place)
  }

  List.filled_by(candidates.size, at => if counts.get(candidates[at].stem) == 1 {
    0
  } else {
    found[at]
  })
}

// Sorts the candidates by title, keeping ties in order, and returns the place of each.
fn rank(edit candidates: List<Candidate>) -> List<Int> {
  claim is_permutation(candidates, old candidates) and result.size == candidates.size
  claim every i in 0..candidates.size {
    every j in 0..candidates.size {
      if i != j and candidates[i].stem == candidates[j].stem {
        result[i] > 0
          and result[i] != result[j]
          and (if candidates[i].title < candidates[j].title { result[i] < result[j] })
      }
    }
  }

  candidates.sort_with((a, b) => a.title < b.title)
  places(candidates)
}

// Counts a, b, … z, aa, ab and so on, from 1.
fn letters(place: Int) -> Text {
  var text = "", rest = place
  while rest > 0 {
    text = "{Char(u8(Int('a') + (rest - 1) % 26))}{text}"
    rest = (rest - 1) / 26
  }

  text
}

fn bare_label(work: Work, conjunction: Str) -> Label {
  authors = match work.authors.names[..] {
    [] => "[authors?]"
    [only] if not work.authors.has_more => only.surname
    [first, second] if not work.authors.has_more => "{first.surname}{conjunction}{second.surname}"
    [first, ..] => "{first.surname} et al."
  }

  Label { authors, year: work.year?.text() else "[year?]" }
}

pub fn are_distinct(labels: [Label]) -> Bool {
  claim if result {
    every j in 0..labels.size {
      every i in 0..j { labels[i].text() != labels[j].text() }
    }
  }

  var seen = Set<Text>()
  for label in labels {
    if not seen.add(label.text()) { return false }
  }

  true
}

// Returns a label for each work. `conjunction` goes between two surnames.
pub fn assign(works: [Work], conjunction: Str) -> List<Label> {
  claim result.size == works.size
  claim every j in 0..result.size {
    every i in 0..j { result[i].text() != result[j].text() }
  }

  var labels = works.map(work => bare_label(work, conjunction))

  // "Müller" and "Muller" are alike too, since a reader couldn't be trusted to tell them apart.
  var candidates = List.filled_by(works.size, at => {
    Candidate { at, stem: text_key(labels[at].text()), title: title_key(works[at].title else "") }
  })

  for index, place in rank(edit candidates) {
    if place == 0 { continue }
    at = candidates[index].at
    hyphen = if works[at].year is some(:dated(_, _)) { "" } else { "-" }
    labels[at].suffix = "{hyphen}{letters(place)}"
  }

  if not are_distinct(labels) { panic("two works were given the same label") }
  labels
}
