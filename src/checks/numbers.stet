// The checks on an entry's year, volume and issue.
part of checks

fn two_years(chosen: Reading) -> Doubt? {
  date = try chosen.opening.date
  year = try chosen.numbers.year
  if year.text() == date.year.text() { return none }
  Doubt { reason: :two_years, spans: [date.span, chosen.numbers_span] }
}

// Returns true for "1997-98" or "1997/1998".
fn is_span_of_years(number: Text?) -> Bool {
  text = number else return false
  text.get(4) is some('-' | '/') and Year.parse(text[..4]) is not none
}

fn years_as_volume(chosen: Reading) -> Doubt? {
  has_years = is_span_of_years(chosen.work.volume) or is_span_of_years(chosen.work.issue)
  if has_years { Doubt.at(:two_years, chosen.numbers_span) } else { none }
}

// After a publisher, a bare number could as well be a page or a first edition's year.
fn bare_volume_of_book(chosen: Reading) -> Doubt? {
  is_bare = chosen.numbers.volume is not none and not chosen.numbers.is_volume_labeled
  if chosen.work.kind is :book and is_bare { Doubt.at(:numbers, chosen.numbers_span) } else { none }
}
