// The lemmas behind the claims on `assign`.
part of labels

// In a sorted list, the candidates that are no later than one are those up to it.
proof fn place_in_sorted(candidates: [Candidate], at: Int) {
  require 0 <= at < candidates.size
  require every i, other in candidates { is_no_later(other, candidates[at]) == (i <= at) }

  spec own = candidates[at]
  claim candidates.count(other => other.stem == own.stem and is_no_later(other, own))
    == count_alike(candidates[..at + 1], own.stem)
}

// No suffix can pass for the end of another label's year, so a label can only be read in one way.
proof fn same_text_same_place(
  a: Label,
  a_year: Year?,
  a_place: Int,
  b: Label,
  b_year: Year?,
  b_place: Int,
) {
  require ends_with_year(a.year, a_year), is_suffix_for(a.suffix, a_year, a_place)
  require ends_with_year(b.year, b_year), is_suffix_for(b.suffix, b_year, b_place)
  claim if full_text(a) == full_text(b) { bare_text(a) == bare_text(b) and a_place == b_place }
}

// Two labels that read the same would be alike, and have the same place. But no two have.
proof fn labels_differ(labels: [Label], works: [Work], candidates: [Candidate]) {
  require labels.size == works.size == candidates.size
  require every at, work in works {
    candidates[at].at == at
      and ends_with_year(labels[at].year, work.year)
      and is_suffix_for(labels[at].suffix, work.year, place_of(candidates, candidates[at]))
  }

  require every j in 0..labels.size {
    every i in 0..j {
      if bare_text(labels[i]) == bare_text(labels[j]) { candidates[i].stem == candidates[j].stem }
    }
  }

  claim every j in 0..labels.size {
    every i in 0..j { full_text(labels[i]) != full_text(labels[j]) }
  } by {
    same_text_same_place(
      labels[i],
      works[i].year,
      place_of(candidates, candidates[i]),
      labels[j],
      works[j].year,
      place_of(candidates, candidates[j]),
    )
  }
}
