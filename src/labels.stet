// Gives each work an author-year label, with a letter wherever two would otherwise be alike.
part proofs/labels

import ./order { text_key, title_key }
import ./work { Work, Year }

// The suffix is empty, or else it's the "b" of "1998b" or the "-b" of "n.d.-b".
pub data Label { authors: Text, year: Text, suffix: Text = "" }

pub fn Label.dated(self) -> Text { "{@year}{@suffix}" }

pub fn Label.text(self) -> Text {
  claim result == full_text(self)

  "{@authors} {@dated()}"
}

spec fn bare_text(label: Label) -> [u8] { label.authors.bytes + " " + label.year.bytes }
pub spec fn full_text(label: Label) -> [u8] { bare_text(label) + label.suffix.bytes }

// Works are alike if they have the same `stem`. `at` says which work this is.
data Candidate { at: Int, stem: Text, title: Text }

// Works that have the same title stay in the order in which they were given.
spec fn is_no_later(a: Candidate, b: Candidate) -> Bool {
  a.title < b.title or (a.title == b.title and a.at <= b.at)
}

spec fn count_alike(candidates: [Candidate], stem: Text) -> Int {
  candidates.count(other => other.stem == stem)
}

// A work's place by title among those that are alike, from 1, or 0 if no other is like it.
spec fn place_of(candidates: [Candidate], own: Candidate) -> Int {
  if count_alike(candidates, own.stem) == 1 { return 0 }
  candidates.count(other => other.stem == own.stem and is_no_later(other, own))
}

// The place that some letters stand for: 1 for a, 26 for z and 27 for aa.
spec fn value_of_letters(text: [u8]) -> Int {
  last = text.last() else return 0
  26 * value_of_letters(text[..text.size - 1]) + (Int(last) - Int('a') + 1)
}

spec fn spells(text: [u8], place: Int) -> Bool {
  value_of_letters(text) == place and every byte in text { byte is 'a'..='z' }
}

// A hyphen comes before the letters, unless the year is a number.
spec fn is_suffix_for(suffix: [u8], year: Year?, place: Int) -> Bool {
  if place == 0 { return suffix.size == 0 }
  if year is some(:dated(_, _)) { return spells(suffix, place) }
  suffix.size > 0 and suffix[0] == '-' and spells(suffix[1..], place)
}

// Returns each candidate's place among those that are alike, from 1, or 0 if no other is like it.
fn places(candidates: [Candidate]) -> List<Int> {
  claim result.size == candidates.size
  claim every later in 0..candidates.size {
    every earlier in 0..later {
      if candidates[earlier].stem == candidates[later].stem { 0 < result[earlier] < result[later] }
    }
  }

  claim every at, own in candidates {
    result[at]
      == if count_alike(candidates, own.stem) == 1 {
        0
      } else {
        count_alike(candidates[..at + 1], own.stem)
      }
  }

  var counts = Map<Text, Int>(), found = List<Int>()
  for at, candidate in candidates {
    invariant every i in 0..at { 0 < found[i] <= (counts.get(candidates[i].stem) else 0) }
    invariant every j in 0..at {
      every i in 0..j {
        if candidates[i].stem == candidates[j].stem { found[i] < found[j] }
      }
    }

    invariant every stem: Text {
      (counts.get(stem) else 0) == count_alike(candidates[..at], stem)
    }

    invariant every i in 0..at {
      found[i] == count_alike(candidates[..i + 1], candidates[i].stem)
    }

    place = (counts.get(candidate.stem) else 0) + 1
    counts[candidate.stem] = place
    found.push(place)
  }

  List.filled_by(candidates.size, at => if counts.get(candidates[at].stem) == 1 {
    0
  } else {
    found[at]
  })
}

// Sorts the candidates by title, keeping ties in order, and returns the place of each.
fn rank(edit candidates: List<Candidate>) -> List<Int> {
  proved require every at, candidate in candidates { candidate.at == at }
  claim is_permutation(candidates, old candidates) and result.size == candidates.size
  claim every at, own in candidates { result[at] == place_of(old candidates, own) }

  candidates.sort_with((a, b) => a.title < b.title)

  prove every at, own in candidates {
    candidates.count(other => other.stem == own.stem and is_no_later(other, own))
      == count_alike(candidates[..at + 1], own.stem)
  } by {
    place_in_sorted(candidates, at)
  }

  places(candidates)
}

// Counts a, b, … z, aa, ab and so on, from 1.
fn letters(place: Int) -> Text {
  require place >= 0
  claim spells(result, place)

  if place == 0 { return "" }
  var text = letters((place - 1) / 26)
  text.push(u8(Int('a') + (place - 1) % 26))
  text
}

fn suffix_for(year: Year?, place: Int) -> Text {
  require place >= 0
  claim is_suffix_for(result, year, place)

  if place == 0 or year is some(:dated(_, _)) { letters(place) } else { "-{letters(place)}" }
}

// Where a label's year ends can be told from its last bytes.
spec fn ends_with_year(text: [u8], year: Year?) -> Bool {
  last = text.last() else return false
  match year {
    some(:dated(_, _)) => last is '0'..='9'
    some(:in_press) => appears_at(text, " press", text.size - 6)
    some(:undated) | none => last is '.' | ']'
  }
}

fn bare_label(work: Work, conjunction: Str) -> Label {
  claim ends_with_year(result.year, work.year) and result.suffix.is_empty()

  authors = match work.authors.names[..] {
    [] => "[authors?]"
    [only] if not work.authors.has_more => only.surname
    [first, second] if not work.authors.has_more => "{first.surname}{conjunction}{second.surname}"
    [first, ..] => "{first.surname} et al."
  }

  Label { authors, year: work.year?.text() else "[year?]" }
}

// "Müller" and "Muller" are alike too, since a reader couldn't be trusted to tell them apart.
fn candidates_for(works: [Work], conjunction: Str) -> List<Candidate> {
  claim result.size == works.size
  claim every at, work in works {
    result[at].at == at
      and result[at].stem == text_key(bare_label(work, conjunction).text())
      and result[at].title == title_key(work.title else "")
  }

  List.filled_by(works.size, at => Candidate {
    at,
    stem: text_key(bare_label(works[at], conjunction).text()),
    title: title_key(works[at].title else ""),
  })
}

fn add_suffixes(edit labels: List<Label>, works: [Work], take candidates: List<Candidate>) {
  proved require labels.size == works.size == candidates.size
  proved require every at, candidate in candidates { candidate.at == at }
  claim labels.size == works.size
  claim every at, work in works {
    labels[at].authors == (old labels)[at].authors
      and labels[at].year == (old labels)[at].year
      and is_suffix_for(
        labels[at].suffix,
        work.year,
        place_of(old candidates, (old candidates)[at]),
      )
  }

  for index, place in rank(edit candidates) {
    at = candidates[index].at
    labels[at].suffix = suffix_for(works[at].year, place)
  }
}

// Returns a label for each work. `conjunction` goes between two surnames.
pub fn assign(works: [Work], conjunction: Str) -> List<Label> {
  claim result.size == works.size
  claim every j in 0..result.size {
    every i in 0..j { full_text(result[i]) != full_text(result[j]) }
  }

  // Each work has its own authors and year, and the letters of its own place in title order.
  claim every at, work in works {
    Label { ..result[at], suffix: "" } == bare_label(work, conjunction)
  }

  spec all = candidates_for(works, conjunction)
  claim every at, work in works {
    is_suffix_for(result[at].suffix, work.year, place_of(all, all[at]))
  }

  var labels = works.map(work => bare_label(work, conjunction))
  add_suffixes(edit labels, works, candidates_for(works, conjunction))
  proof labels_differ(labels, works, all)
  labels
}
