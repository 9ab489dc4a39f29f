// Finds where the authors end and the title begins, in a book whose publisher is in brackets. A
// comma may be all that's between them, and many titles look like names. So every comma and stop is
// tried, and one is only ruled out by a sign that another is right.
import ./names { NameList }
import ./opening { Opening }
import ./vocabulary { short_forms }
import ./words { Word }
import ./work { Authors }

// The words before `end` can be read as any of these lists.
data Split { end: Int, is_comma: Bool, lists: List<NameList> }

fn Split.at(words: [Word], end: Int) -> Split {
  lists = names.readings(words[..end]).filter(list => list.authors.names[0].given.first() != "The")
  Split { end, is_comma: words[end - 1].ends_with(","), lists }
}

fn Split.most_names(self) -> Int { @lists.map(list => list.spans.size).max() else 0 }
fn Split.has_only_initials(self) -> Bool { @lists.any(list => list.authors.has_only_initials()) }

// Returns true for the "Brown," of "Brown, Peter, Sleep", and for the "Homer," of "Homer, Iliad".
fn Split.may_be_surnames(self, words: [Word]) -> Bool {
  @is_comma and @lists.any(list => names.are_surnames(words, list))
}

// Returns true for "A, B, and C", where a title would seldom have ended.
fn Split.is_complete_list(self, words: [Word]) -> Bool {
  @lists.any(list => {
    [_, .., before, last] = list.spans else return false
    names.is_conjunction(words[last.start - 1]) and words[before.end - 1].ends_with(",")
  })
}

// Returns true for words that a title would go on with, but not begin with, such as "1789–1848".
fn continues_title(rest: [Word]) -> Bool {
  first = rest[0]
  if first.begins_with_digit() { return first.core.contains("-") or first.core.contains("–") }

  // These are ", trans. Ann Lee", and the "Germs, and Steel" that follows "Guns,".
  first.is_lower_case()
    or (first.ends_with(",") and rest.get(1) is some(next) and names.is_conjunction(next))
}

fn is_braced_title(words: [Word], end: Int) -> Bool {
  end + 1 == words.size and words[end].is_braced
}

// Returns true for the "Thomas S." of "Thomas S. Kuhn, Sleep", which has the shape of "Smith J."
fn may_end_at_middle_initial(words: [Word], split: Split) -> Bool {
  words[split.end - 1].is_dotted_initials()
    and not words[..split.end].any(word => word.ends_with(","))
}

// The authors could end at either of two splits. If neither of these functions says which, both
// stay. If both do, neither stays. Either way, the entry is set aside.
fn later_is_right(words: [Word], earlier: Split, later: Split) -> Bool {
  is_braced_title(words, later.end)
    or earlier.may_be_surnames(words)
    or (later.is_comma and may_end_at_middle_initial(words, earlier))
    or (later.is_complete_list(words)
      and not earlier.is_complete_list(words)
      and not continues_title(words[later.end..]))
    or (earlier.is_comma
      and later.has_only_initials()
      and later.most_names() > earlier.most_names())
}

fn earlier_is_right(words: [Word], earlier: Split, later: Split) -> Bool {
  if not later.is_comma or later.is_complete_list(words) { return false }
  if continues_title(words[later.end..]) { return true }
  if later_is_right(words, earlier, later) or words[later.end].typed == "The" { return false }

  // As in other forms, names that have only initials don't go on to words that are spelled out.
  earlier.has_only_initials()
    and not later.has_only_initials()
    and not words[earlier.end..later.end].any(word => names.is_conjunction(word))
    and (earlier.is_comma or earlier.most_names() == later.most_names())
}

fn is_separator(words: [Word], end: Int) -> Bool {
  last = words[end - 1]
  last.ends_with(",")
    or (last.has_stop() and (last.is_in_capitals() or not last.is_in(short_forms)))
    or opening.date_at(words, end) is not none
}

// Returns true for the title in "Peter Ackroyd, T. S. Eliot". That's only a risk in a note, which
// has a place. Nature has none, and there it's a name like "Maynard Smith, J."
fn may_begin_with_initials(words: [Word], end: Int) -> Bool {
  words[0].initials() is none
    and words.find_where(word => word.ends_with(",")) == end - 1
    and words[end].is_dotted_initials()
    and words[end].trail == "."
}

// Returns the places where the authors could end. They never have a colon or a title's "The".
fn possible_ends(words: [Word], has_place: Bool) -> List<Int> {
  var ends = List<Int>()
  for end in 1..=min(opening.name_word_count(words), words.size - 1) {
    if is_separator(words, end) {
      if not opening.goes_on(words, end) or (has_place and may_begin_with_initials(words, end)) {
        ends.push(end)
      }

      if words[end].typed == "The" { break }
    }

    if words[end - 1].ends_with(":") { break }
  }

  ends
}

// One name before a comma may begin a title, as in "Eats, Shoots and Leaves", so it needs a sign.
fn is_believable(words: [Word], split: Split) -> Bool {
  // The "李四;" of "王小明, 李四; 张三, Sleep" is one more author, though no list can end there.
  next = words[split.end]
  if split.may_be_surnames(words) and names.is_east_asian(next) and next.trail == ";" {
    return false
  }

  not split.may_be_surnames(words)
    or split.lists.size > 1
    or words[split.end].typed == "The"
    or is_braced_title(words, split.end)
    or words[..split.end].all(word => word.is_braced or word.is_in_capitals())
}

// A note has given names first, so "Peter Brown, John Smith, and Ann Lee," has three authors.
fn likely_lists(words: [Word], split: Split) -> List<NameList> {
  is_note = split.is_comma and split.is_complete_list(words)
  split.lists.filter(list => not is_note or list.spans.size == split.most_names())
}

// Returns every plausible opening of these words, which are the authors and the title. `above` has
// the authors of the entry above, if they're known.
pub fn readings(words: [Word], above: Authors, has_place: Bool) -> List<Opening> {
  if opening.is_ditto(words[0]) { return opening.readings(words, above) }

  splits = possible_ends(words, has_place)
    .last_items(opening.ends_to_try)
    .map(end => Split.at(words, end))
    .filter(split => not split.lists.is_empty())
  if splits.is_empty() { return opening.without_authors(words) }

  var openings = List<Opening>()
  for at, split in splits {
    is_ruled_out = splits[..at].any(earlier => earlier_is_right(words, earlier, split))
      or splits[at + 1..].any(later => later_is_right(words, split, later))
    if is_ruled_out or not is_believable(words, split) { continue }
    for list in likely_lists(words, split) {
      openings.append(opening.after_authors(words, list, split.end))
    }
  }

  openings
}
