// Reads the numbers that end a citation, such as "1998;12(3):451-9" or "vol. 12, no. 3, 1998".
import ./pages { Pages }
import ./tokens { Item, Slot }
import ./words { Word }
import ./work { Year }

pub data Numbers {
  year: Year? = none,
  volume: Text? = none,
  // The volume came with a word such as "vol."
  is_volume_labeled: Bool = false,
  issue: Text? = none,
  // These are as typed, so the span may still be short.
  pages: Pages? = none,
}

// Which numbers there are besides the year. A volume that is alone could be a book's. An issue, or
// a volume and pages, are a journal's, and `has_volume` counts an issue as one.
pub table Numbering | has_volume: Bool {
  nothing           | false
  pages_alone       | false
  volume_alone      | true
  of_journal        | true
}

pub fn Numbers.numbering(self) -> Numbering {
  if @issue is not none { return :of_journal }
  if @volume is none {
    if @pages is none { :nothing } else { :pages_alone }
  } else {
    if @pages is none { :volume_alone } else { :of_journal }
  }
}

// The numbers begin at the word `start`. If there are none, that's the end of the entry.
pub data Ending { start: Int, readings: List<Numbers> }

// This is more than "vol. 12, no. 3, Suppl 2, 4 March 1998, pp. 451 - 459" has.
pub const max_words = 20

// Returns true if the item's colon brings in the pages, as in "1998;12:451" and "12 (1998): 451".
// The first colon of "12:3, 451" or "1998;12:3:451" brings in an issue.
fn is_after_page_colon(items: [Item], at: Int) -> Bool {
  items[at].lead is :colon
    and items.get(at + 1)?.lead != :colon
    and items.get(at - 1) is some(previous)
    and (previous.lead is :semicolon or previous.is_bracketed)
}

// Returns whether the item at `at` could be in a slot. `before` has the items that come before it.
fn fits(items: [Item], at: Int, slot: Slot, before: Numbers) -> Bool {
  (item, after) = (items[at], items[at + 1..])
  if item.label is some(label) { return slot == label }
  if item.first.ends_with("p") and slot is not :pages { return false }  // "320pp" counts pages.
  is_first = before.volume is none and before.issue is none
  is_range = item.last is not none
  is_year = item.year() is not none
  match slot {
    :year => is_year and item.lead is not :colon
    :volume => {
      if item.is_bracketed or item.lead is :colon or not item.begins_with_digit() { return false }
      is_first and not (after.is_empty() and (is_range or is_year))
    }
    :issue => {
      if item.is_bracketed { return not is_year or item.lead is :nothing }
      if is_first or is_year or is_range or item.lead is not :comma | :colon | :stop {
        return false
      }

      if is_after_page_colon(items, at) { return false }
      if after.any(next => next.last is not none or next.label == :pages) { return true }

      // "12, 3" may end with an issue or a page, but "12, 451" and "1998;12:3" end with a page.
      item.first.size <= 2 and not (item.lead is :colon and after.is_empty())
    }
    :pages => {
      if item.is_bracketed { return false }

      // With no volume before it, "1914-1918" is the end of a title.
      if is_first and item.lead is not :colon and Year.parse(item.first) is not none {
        return false
      }

      is_range or item.lead is :colon or (not is_first and item.lead is :comma | :space)
    }
  }
}

// Returns none if the slot is taken or has been passed. Only the year can come at any point.
fn placed(before: Numbers, item: Item, slot: Slot) -> Numbers? {
  has_pages = before.pages is not none
  match slot {
    :year if before.year is none => Numbers { ..before, year: try item.year() }
    :volume if before.volume is none and before.issue is none and not has_pages => Numbers {
      ..before,
      volume: item.text(),
      is_volume_labeled: item.label is not none,
    }
    :issue if before.issue is none and not has_pages => Numbers { ..before, issue: item.text() }
    :pages if not has_pages => Numbers {
      ..before,
      pages: Pages { first: item.first, last: item.last },
    }
    else => none
  }
}

// Returns every way to put all of the items in slots.
fn assignments(items: [Item]) -> List<Numbers> {
  var found: List<Numbers> = [Numbers {}]
  for at, item in items {
    var next = List<Numbers>()
    for before in found {
      for slot in Slot.all {
        if fits(items, at, slot, before) and placed(before, item, slot) is some(after) {
          next.push(after)
        }
      }
    }

    found = next
  }

  found
}

// An entry has one year. So the 1734 in "10, 1734" is a page if the year came after the authors.
fn with_one_year(take readings: List<Numbers>, has_year: Bool) -> List<Numbers> {
  likely = readings.filter(numbers => (numbers.year is none) == has_year)
  if likely.is_empty() { readings } else { likely }
}

// Finds the longest run of words at the end that reads as numbers. `has_year` says that the entry
// gave its year before these words.
pub fn read(words: [Word], has_year: Bool) -> Ending {
  for start in max(words.size - max_words, 0)..words.size {
    items = tokens.items(words[start..]) else continue

    // A number that runs on from the text is a part of it, as in "Europe since 1945", unless it's a
    // volume with more after it, as in "Brain 12:451".
    runs_on =
      start > 0 and words[start - 1].trail.is_empty() and not words[start - 1].ends_sentence()
    if runs_on and words[start].core == "P" { continue }  // In "U of Chicago P" it isn't "page".

    first = items[0]
    if runs_on and not first.is_bracketed and first.label is none {
      if items.size == 1 or (first.year() is not none and items[1].year() is not none) { continue }
    }

    readings = assignments(items)
    if not readings.is_empty() {
      return Ending { start, readings: with_one_year(readings, has_year) }
    }
  }

  Ending { start: words.size, readings: [Numbers {}] }
}
