// The lemmas behind the claims on `assign`.
part of labels

// In a sorted list, the candidates that are no later than one are those up to it.
proof fn place_in_sorted(candidates: [Candidate], at: Int) {
  require 0 <= at < candidates.size
  require every i, other in candidates { is_no_later(other, candidates[at]) == (i <= at) }

  spec own = candidates[at]
  claim candidates.count(other => other.stem == own.stem and is_no_later(other, own))
    == count_alike(candidates[..at + 1], own.stem)

  count_same(
    candidates[..at + 1],
    other => other.stem == own.stem and is_no_later(other, own),
    other => other.stem == own.stem,
  )
  count_range(candidates[at + 1..], other => other.stem == own.stem and is_no_later(other, own))
  count_join(
    candidates[..at + 1],
    candidates[at + 1..],
    other => other.stem == own.stem and is_no_later(other, own),
  )
}

proof fn counts_more(candidates: [Candidate], a: Candidate, b: Candidate) {
  require a.stem == b.stem, not is_no_later(b, a)
  claim candidates.count(other => other.stem == a.stem and is_no_later(other, a))
      + Int(candidates.has(b))
    <= candidates.count(other => other.stem == b.stem and is_no_later(other, b))
}

proof fn places_differ(candidates: [Candidate], i: Int, j: Int) {
  require 0 <= i < j < candidates.size, candidates[i].at != candidates[j].at
  claim if candidates[i].stem == candidates[j].stem {
    place_of(candidates, candidates[i]) != place_of(candidates, candidates[j])
  }

  (a, b) = (candidates[i], candidates[j])
  if a.stem == b.stem {
    prove count_alike(candidates, a.stem) > 1
    if is_no_later(a, b) { counts_more(candidates, a, b) } else { counts_more(candidates, b, a) }
  }
}

// No suffix can pass for the end of another label's year, so a label can only be read in one way.
proof fn splits_one_way(
  a: [u8],
  a_suffix: [u8],
  a_year: Year?,
  a_place: Int,
  b: [u8],
  b_suffix: [u8],
  b_year: Year?,
) {
  require ends_with_year(a, a_year),
    ends_with_year(b, b_year),
    is_suffix_for(a_suffix, a_year, a_place)
  require a + a_suffix == b + b_suffix
  claim b.size <= a.size

  if a.size < b.size {
    prove b[b.size - 1] == (b + b_suffix)[b.size - 1] == a_suffix[b.size - 1 - a.size]
    prove b[a.size] == (b + b_suffix)[a.size] == a_suffix[0]
    prove b[a.size - 1] == (b + b_suffix)[a.size - 1] == a[a.size - 1]
    prove every byte in a_suffix { byte is 'a'..='z' | '-' }
    prove b_year is some(:in_press)
    prove (a + a_suffix)[b.size - 6] == ' '
    prove a.size > b.size - 6
  }
}

proof fn same_text_same_place(
  a: Label,
  a_year: Year?,
  a_place: Int,
  b: Label,
  b_year: Year?,
  b_place: Int,
) {
  require ends_with_year(a.year, a_year), is_suffix_for(a.suffix, a_year, a_place)
  require ends_with_year(b.year, b_year), is_suffix_for(b.suffix, b_year, b_place)
  claim if full_text(a) == full_text(b) { bare_text(a) == bare_text(b) and a_place == b_place }

  if full_text(a) == full_text(b) {
    splits_one_way(bare_text(a), a.suffix, a_year, a_place, bare_text(b), b.suffix, b_year)
    splits_one_way(bare_text(b), b.suffix, b_year, b_place, bare_text(a), a.suffix, a_year)
    prove a.suffix == b.suffix
  }
}

// Two labels that read the same would be alike, and have the same place. But no two have.
proof fn labels_differ(labels: [Label], works: [Work], candidates: [Candidate]) {
  require labels.size == works.size == candidates.size
  require every at, work in works {
    candidates[at].at == at
      and ends_with_year(labels[at].year, work.year)
      and is_suffix_for(labels[at].suffix, work.year, place_of(candidates, candidates[at]))
  }

  require every j in 0..labels.size {
    every i in 0..j {
      if bare_text(labels[i]) == bare_text(labels[j]) { candidates[i].stem == candidates[j].stem }
    }
  }

  claim every j in 0..labels.size {
    every i in 0..j { full_text(labels[i]) != full_text(labels[j]) }
  } by {
    places_differ(candidates, i, j)
    same_text_same_place(
      labels[i],
      works[i].year,
      place_of(candidates, candidates[i]),
      labels[j],
      works[j].year,
      place_of(candidates, candidates[j]),
    )
  }
}
