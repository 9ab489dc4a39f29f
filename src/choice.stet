// Chooses among the readings of an entry. If two tie, it finds the part on which they differ.
import ./container { Container }
import ./doubt { Doubt, Reason }
import ./reading { Reading, likeliest }
import ./words { Span, between }

// Finds the first part on which two readings of a chapter's book differ.
fn difference_in_book(a: Container, b: Container) -> (Reason, List<Span>) {
  if a.credit != b.credit {
    return (:editors, [a.credit, b.credit].filter_map(credit => credit?.span))
  }

  (:book_title, [between(a.title.start, b.title.start), between(a.title.end, b.title.end)])
}

// Finds the first part on which two readings differ.
fn difference(a: Reading, b: Reading) -> (Reason, List<Span>) {
  if a.opening.end != b.opening.end {
    return (:authors_end, [between(a.opening.end, b.opening.end)])
  }

  if a.work.authors != b.work.authors {
    (ours, theirs) = (a.opening.list, b.opening.list)
    var spans = List<Span>()
    for at, span in ours.spans {
      is_agreed =
        theirs.spans.get(at) == span and theirs.authors.names[at] == ours.authors.names[at]
      if not is_agreed { spans.push(span) }
    }

    return (:names, spans)
  }

  if a.container is some(ours) and b.container is some(theirs) {
    if a.title_end == b.title_end { return difference_in_book(ours, theirs) }
    return (:title_end, [between(a.title_end, b.title_end)])
  }

  if a.numbers != b.numbers { return (:numbers, [a.numbers_span]) }
  if a.title_end == b.title_end { return (:kind, [between(a.title_end, a.numbers_span.start)]) }

  is_either = a.work.title is none or b.work.title is none
  (if is_either { :title_or_source } else { :title_end }, [between(a.title_end, b.title_end)])
}

pub fn doubt_between(choices: [Reading]) -> Doubt {
  differences = choices[1..].map(other => difference(choices[0], other))
  Doubt {
    reason: differences[0].0,
    spans: differences.flat_map(found => found.1),
    choices: choices.map(choice => choice.work),
  }
}

// Returns none if there are no readings.
pub fn choose(readings: [Reading]) -> Reading? {
  // A reading is accepted only if every other one says the same, or leaves more fields empty.
  claim if succeeds and result is some(chosen) {
    readings.has(chosen)
      and every other in readings { other.work == chosen.work or chosen.gaps() < other.gaps() }
  }

  claim if succeeds { (result is none) == readings.is_empty() }

  // It's in doubt only if two different readings tie for the fewest gaps.
  claim if fails {
    any a in readings {
      any b in readings {
        a.work != b.work
          and every other in readings { a.gaps() <= other.gaps() and b.gaps() <= other.gaps() }
      }
    }
  }

  choices = likeliest(readings)
  if choices.size > 1 { fail doubt_between(choices) }
  choices.first()
}
