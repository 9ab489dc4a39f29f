// Splits the numbers of a citation into items, each with the punctuation and label that it came
// with.
import ./words { Word, as_typed, word_set }
import ./work { Year }

pub const months = word_set("""
  jan feb mar apr may jun jul aug sep sept oct nov dec january february march april june july august
  september october november december
  """)

const seasons = word_set("spring summer autumn fall winter")

// These qualify a volume or an issue, as in "12 Suppl 2" and "12(3 Pt 1)".
const qualifiers = word_set("suppl supplement pt")

pub type Slot = year | volume | issue | pages

// What comes just before an item.
pub type Lead = nothing | space | stop | comma | semicolon | colon

// A number, or a range if it has a `last`. An article's number is all in `first`, hyphens and all.
pub data Item {
  first: Text,
  last: Text? = none,
  label: Slot? = none,
  lead: Lead,
  is_bracketed: Bool,
}

pub fn Item.text(self) -> Text {
  if @last is some(last) { "{@first}-{last}" } else { @first }
}

pub fn Item.begins_with_digit(self) -> Bool { @first.get(0) is some(byte) and byte.is_digit() }

pub fn Item.year(self) -> Year? {
  if @last is none { Year.parse(@first) } else { none }
}

table label_of(word: Str) -> Slot? {
  "vol" or "vols" or "volume" => :volume
  "no" or "nos" or "issue" or "iss" or "number" => :issue
  "p" or "pp" or "page" or "pages" or "article" => :pages
  else                        => none
}

// A run of letters and digits. `hyphen` has any that ties it to the one before, as it was typed.
data Token {
  text: Text,
  lead: Lead,
  hyphen: Text,
  is_bracketed: Bool,
  opens_bracket: Bool,
  // It's a year whose month has been left out.
  ends_date: Bool = false,
}

fn Token.is_joined(self) -> Bool { not @hyphen.is_empty() }

// This includes "Fall/Winter".
fn Token.is_month(self) -> Bool {
  @text.lower_ascii().split('/').all(part => months.has(part) or seasons.has(part))
}

// Reads "4" or "4th".
fn Token.day(self) -> Int? {
  digits = if @text.last_bytes(2) is "st" | "nd" | "rd" | "th" {
    @text[..@text.size - 2]
  } else {
    @text[..]
  }

  day = try digits.parse_digits(10)
  if 1 <= day <= 31 { day } else { none }
}

fn Token.is_qualifier(self) -> Bool { qualifiers.has(@text.lower_ascii()) }
fn Token.is_year(self) -> Bool { Year.parse(@text) is not none }
fn Token.is_roman(self) -> Bool { @text.bytes.all(byte => "ivxlcIVXLC".has(byte)) }

// A number may have a few letters, as in S45, e1234 or 12A. A name such as "Web3D" has more.
fn Token.is_number(self) -> Bool {
  @text.bytes.find_where(byte => byte.is_digit()) is some(at) and (at <= 2 or @lead is :colon)
}

// The 1 of "1,451-9" may be thousands, or a volume or an issue. So may the 12 of "102, 12,451-9",
// which comes after a volume.
fn may_end_with_thousands(tokens: [Token]) -> Bool {
  last = tokens.last() else return false
  if last.text.size != 2 or last.is_bracketed { return last.text.size == 1 }
  tokens[..tokens.size - 1].any(token => token.is_number() and not token.is_year())
}

// Returns none if the text has a character that numbers aren't typed with, or an unmatched bracket.
fn scan(text: Str) -> List<Token>? {
  var tokens = List<Token>(), lead = Lead.space, hyphen = "", is_bracketed = false
  var is_in_token = false, previous = ' '
  for c in text.chars {
    is_token_char = c is '0'..='9' | 'a'..='z' | 'A'..='Z' | '/'
    if is_token_char {
      if previous == ',' and c.is_digit() and may_end_with_thousands(tokens) { return none }
      follows_label = c.is_digit() and tokens.last()?.text == "pp"  // As in "pp451-9".
      if not is_in_token or follows_label {
        tokens.push(Token { text: "", lead, hyphen, is_bracketed, opens_bracket: previous == '(' })
      }

      tokens[tokens.size - 1].text.push_char(c)
      lead = :nothing
      hyphen = ""
    } else {
      match c {
        ' ' => if lead is :nothing { lead = :space }
        '.' => lead = :stop
        ',' => lead = :comma
        ';' => lead = :semicolon
        ':' => lead = :colon
        '-' | '‐' | '‑' | '‒' | '–' | '—' | '−' => hyphen.push_char(c)
        '(' if not is_bracketed => is_bracketed = true
        ')' if is_bracketed => is_bracketed = false
        else => return none
      }
    }

    is_in_token = is_token_char
    previous = c
  }

  if is_bracketed or not hyphen.is_empty() { none } else { tokens }
}

// Returns true if no bracket opens or closes between these neighbors.
fn are_side_by_side(token: Token, next: Token) -> Bool {
  token.is_bracketed == next.is_bracketed and not next.opens_bracket
}

// Returns true if the tokens begin with "4 March" or "4-11 March". A season has no day, and nor has
// "Mar-Apr". What follows a colon is a page.
fn begins_with_day(tokens: [Token]) -> Bool {
  [first, second, ..] = tokens else return false
  day = first.day() else return false
  is_range = second.is_joined() and second.day() is some(last) and last > day
  [month, ..] = tokens[if is_range { 2 } else { 1 }..] else return false
  not first.is_joined()
    and first.lead is not :colon
    and months.has(month.text.lower_ascii())
    and are_side_by_side(first, month)
    and (month.lead is :space or (month.lead is :stop and first.opens_bracket))
    and tokens.get(if is_range { 3 } else { 2 })?.is_joined() != true
}

// Returns the end of the months and days that begin at `start`, as in "Mar 4", "4 March" or
// "Mar-Apr". That's `start` itself if they have no month.
fn end_of_date(tokens: [Token], start: Int) -> Int {
  var end = start
  while tokens.get(end) is some(token) {
    follows_month = end > start and tokens[end - 1].is_month()
    is_day = token.day() is not none
      and (if follows_month {
        token.lead is :space | :stop and are_side_by_side(tokens[end - 1], token)
      } else {
        begins_with_day(tokens[end..]) or (token.is_joined() and end > start)
      })

    if not (token.is_month() or is_day) { break }
    end += 1
  }

  if tokens[start..end].any(token => token.is_month()) { end } else { start }
}

// Returns true if these tokens have a pair of brackets to themselves, and no hyphen after it.
fn fills_bracket(tokens: [Token], start: Int, end: Int) -> Bool {
  goes_on = tokens.get(end) is some(next)
    and (next.is_joined() or (next.is_bracketed and not next.opens_bracket))
  tokens[start].opens_bracket and not goes_on
}

// Leaves out the month and day beside a year, or in brackets as in "12, no. 3 (April)".
fn without_dates(tokens: [Token]) -> List<Token> {
  var kept = List<Token>(), at = 0
  while at < tokens.size {
    token = tokens[at]
    is_labeled = tokens.get(at - 1) is some(previous)
      and (label_of(previous.text.lower_ascii()) is not none
        or (previous.is_qualifier() and not token.is_month()))
    end = if is_labeled { at } else { end_of_date(tokens, at) }
    if end > at and at > 0 and tokens[at - 1].is_year() {
      at = end
    } else if end > at
        and tokens.get(end) is some(year)
        and year.is_year()
        and year.is_bracketed == token.is_bracketed {
      kept.push(Token { ..year, lead: token.lead, ends_date: true })
      at = end + 1
    } else if end > at and at > 0 and fills_bracket(tokens, at, end) {
      at = end
    } else {
      kept.push(token)
      at += 1
    }
  }

  kept
}

// Returns true for the two parts of "e00512-20", which ends with its year and isn't a span.
fn is_article_number(head: Item, tail: Str) -> Bool {
  (head.label == :pages or (head.label is none and not head.is_bracketed))
    and head.first.size == 6
    and head.first.lower_ascii().strip_prefix("e0")?.parse_digits(10) is not none
    and tail.size == 2
    and tail.parse_digits(10) is not none
}

// Returns none unless all of the words are numbers, with their labels and dates.
pub fn items(words: [Word]) -> List<Item>? {
  tokens = without_dates(try scan(as_typed(words)))
  var items = List<Item>(), label: Slot? = none, follows_article = false
  for at, token in tokens {
    Token { text, lead, is_bracketed, .. } = token
    follows_qualifier = at > 0 and tokens[at - 1].is_qualifier() and lead is :space | :stop
    starts_range = tokens.get(at + 1)?.is_joined() == true
    if not token.is_joined() {
      follows_article = at > 0 and tokens[at - 1].text.equals_no_case_ascii("article")
    }

    if token.is_joined() {
      if label is not none { return none }  // "12, no-3" isn't 12-3.
      edit range = try items.last()
      if range.last is not none or not (token.is_number() or token.is_roman()) { return none }
      if follows_article or is_article_number(range, text) {
        range = Item { ..range, first: "{range.first}{token.hyphen}{text}", label: :pages }
      } else {
        range.last = text
      }
    } else if token.ends_date {
      items.push(Item { first: text, label: :year, lead, is_bracketed })
    } else if follows_qualifier
        or (token.is_qualifier() and items.size > 1 and items[items.size - 1].is_issue()) {
      if label is not none { return none }  // Nor is "12(3), p. Suppl 2" issue 3 Suppl 2.
      edit issue = try items.last()
      issue = Item { ..issue, first: "{issue.text()} {text}", last: none }
    } else if token.is_qualifier() {
      items.push(Item { first: text, label: :issue, lead, is_bracketed })
    } else if label is none and label_of(text.lower_ascii()) is some(slot) {
      label = slot
    } else if token.is_number() or (token.is_roman() and (label is not none or starts_range)) {
      items.push(Item { first: text, label: label.take(), lead, is_bracketed })
    } else {
      return none
    }
  }

  if label is not none or items.is_empty() { none } else { items }
}

fn Item.is_issue(self) -> Bool { @label == :issue or (@is_bracketed and @year() is none) }
