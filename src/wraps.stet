// Finds the line breaks that may have put a space inside a word or a link. Only the editor can
// tell: closing the gap would be wrong for "pre- and post-war".
import unicode
import ./pages { Pages }
import ./words { stops }

// A link in a title counts too, so this takes more forms than those that end an entry.
const link_starts = ["http://", "https://", "ftp://", "www.", "doi:", "doi.org/"]

const digits = ascii_set("0123456789")

fn is_hyphen(c: Char) -> Bool { c is '-' | '‐' | '‑' | '\u{ad}' }

// Returns true if the text, which is in lower case, begins with an address or a DOI.
fn begins_with_link(text: [u8]) -> Bool {
  rest = text.strip_prefix("<") else text
  link_starts.any(start => rest.starts_with(start))
    or (rest.strip_prefix("10.") is some(code)
      and code.skip(0, digits) > 0
      and code.get(code.skip(0, digits)) == '/')
}

// Returns true if a link begins in the word that takes up the first `size` bytes of the text.
fn has_link_start(text: [u8], size: Int) -> Bool {
  for at in 0..size {
    is_inside_word = at > 0 and (text[at - 1].is_letter() or text[at - 1].is_digit())
    if not is_inside_word and begins_with_link(text[at..]) { return true }
  }

  false
}

// Returns true for "long-" and "term" or "12-" and "month", but not for a dash or a span of
// numbers.
fn splits_at_hyphen(before: Str, after: Str, pages: Pages?) -> Bool {
  (stem, ending) = unicode.split_suffix_where(before, c => is_hyphen(c))
  (opening, rest) = unicode.split_prefix_where(after, c => is_hyphen(c))
  if ending.char_count() + opening.char_count() != 1 { return false }

  last = stem.char_list().last() else return false
  if unicode.is_letter(last) or unicode.category(last) is :nonspacing_mark | :spacing_mark {
    return not ending.is_empty() or not rest.is_empty()
  }

  // The pages S451-S459 have the shape of the word T1-T2.
  (_, number) = unicode.split_suffix_where(stem, c => unicode.is_letter(c) or c.is_digit())
  is_pages = number == pages?.first and rest.bytes.any(byte => byte.is_digit())
  rest.char_list().first() is some(next) and unicode.is_letter(next) and not is_pages
}

// Returns the two words around each such break, as in "Lloyd- Jones". `lines` has an entry's lines,
// with no space at their ends, and `pages` has the pages that were read from it.
pub fn find(lines: [Text], pages: Pages?) -> List<Text> {
  closed_up = lines.join("").lower_ascii()
  var found = List<Text>(), offset = 0, is_in_link = false
  for at in 1..lines.size {
    (earlier, before) = unicode.split_suffix_where(lines[at - 1], c => not c.is_space())
    (after, _) = unicode.split_prefix_where(lines[at], c => not c.is_space())
    offset += lines[at - 1].size

    // A link goes on through a line that has no space in it.
    is_in_link = (is_in_link and earlier.is_empty())
      or has_link_start(closed_up.bytes[offset - before.size..], before.size)
    if is_in_link or splits_at_hyphen(before, after, pages) {
      found.push("{before} {after.trim_end_chars(stops)}")
    }
  }

  found
}
