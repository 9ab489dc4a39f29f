# Notes

These are the rules that must always hold, and the others that neither SPEC.md nor README.md gives.
The wrong answers under "Limits" in README.md are known exceptions. The rules still stand.

## Rules that must always hold
1. Different works never share an author-year label. "Labels and order" under the limits has an
   exception: two works that differ only in a month or a season.
2. Letter suffixes follow title order. The same limits have two kinds of number that are out of order.
3. Authors and editors keep their order and their name particles, and no particle is dropped or turned
   into an initial. A book's editors never become a chapter's authors or enter its label. In Chicago's
   note and Nature's book, no part of a title, publisher or place is listed as an author.
4. A missing field is flagged, and never invented. A place or a year that was typed in one of the
   forms that README.md gives is never reported as missing.
5. An entry with more than one plausible reading is set aside, with the doubtful part marked.
6. Pages are printed as the pages that were meant, however they were typed and whatever the style
   says. A span never runs backwards, and an article number is never expanded or cut. Printing spans
   short has no effect on the labels, the order, the report or the exit code.
7. No entry vanishes: each one is in the list, or the report says why it isn't. Two whole entries that
   have run together are set aside when either is a chapter.
8. A line break that may have put a space in a hyphenated word or a link is always reported.
9. A chapter with no comma before "in", with its pages before "in", or in MLA's form with no editors
   has the same fields as in its usual form, or is set aside.
10. A volume's number is never listed as part of a publisher.

## Other rules

### Whole entries
- The fields that count when readings are compared are the authors, year, title, source and a
  chapter's book title. If one of those is missing, it's reported even if the style doesn't print it.
- An entry needs two of its authors, title and source to be listed at all, so a heading is set aside.
- An entry with a title but no source is taken for a book, unless it has a volume or an issue.
- A list's numbers and bullets are dropped. Capitals and journal abbreviations are kept as typed,
  apart from the last stop that "Journals" and "Places and publishers" under the limits describe.
- A break is also reported where a word's hyphen follows a number or a stop, as in "12-month", or
  begins the next line. An entry that is set aside or left out has no report of its breaks.
- The rules for Chicago's note of an article, IEEE's book and a publisher in capitals settle nothing
  if a capitalized word, other than a month or one such as "Accessed", comes after the start of a
  link. That could be a second entry.

### Labels and order
- A label has one surname, two, or the first and "et al." Labels that differ only in case, accents or
  punctuation count as alike. Letters go on from z to aa, and follow a hyphen in "n.d.-a".
- Initials and the kind of work don't tell labels apart. So J. Smith and K. Smith become 1998a and
  1998b by title, even if that puts b above a in the list. A chapter is sorted and labelled by its own
  authors, year and title.
- A letter that was typed, as in 1998b, is not kept. The report says if it has changed.
- Title order ignores case, accents, punctuation and a leading "A", "An" or "The", and a number counts
  by its value, so "Part 2" comes before "Part 10" and "CD4" before "CD10".
- The list is sorted by each author in turn, then by year, then by title. A work with no author is
  filed under its title. Undated works come first, and those in press last. "Labels and order" under
  the limits has the exceptions to this rule and to title order.
- Entries that agree on every field, apart from case, are one work. It's listed once, and reported.
  A chapter's fields include its book's title and editors. If two entries only agree on authors, year
  and title, both are listed, and that's reported too.

### Authors
- One list of authors keeps to one layout. "Smith JA, Jones, B." is set aside.
- Only "and" and "&" join names. If a co-author could follow "with", a slash, a dash or another
  language's "and", as in `Hall, P. und Lee, B. Sleep`, the entry is set aside.
- "Et al." and "Eds." count whatever their capitals, except that ED and EDS are initials. "Ed.," marks
  an editor after a whole name, and is a given name after a lone surname. "And Others" needs a comma
  before it.
- Particles that end a name go back in front of its surname, with their capitals as typed, if they
  come straight after an initial or begin in lower case. A particle with a capital anywhere else
  among the given names sets the entry aside, unless it's the first of them, as in "Morrison, Van".
- With a capital, Al, Ben and Bin are given names. "Mises L Von" is set aside, since Von could be the
  surname, but in "Quoc V. Le" it's taken to be one, and so are Das, Do and Du.
- Two capitals after a particle that has one are initials, as in "Du XY". With three or four, as in
  "Le TTH" or "De WIT", they may be a surname too, which can set the entry aside.
- A surname that shows Yu to be an initial has five letters or more, and ends as Ivanov, Kitaeva,
  Belinsky, Fomenko or Zeldovich does. An initial of two letters among a chapter's editors sets it
  aside too.
- A given name in Chinese, Japanese or Korean script after a comma or a semicolon sets the entry
  aside, unless its surname is in braces. So `Wang, 小明` and `山田, 太郎 & 鈴木, 花子` are set aside.
- Before a publisher in brackets, a comma may end names that are spelled out. A lone surname only
  counts if it's in capitals or braces, or the title is in braces or begins with "The". An entry is
  set aside if it has no title, or pages after the bracket.
- With no bracket or quotation after them, an entry is set aside if a comma could end its names:
  `John A. Smith, Sleep. Leeds: Ash, 1998`, and so also `Diamond J. Guns, Germs, and Steel. New York:
  Norton, 1997`. Vancouver's semicolon settles it.
- One word and a colon aren't an author if lower case follows, as in `Sleep: a history`.
- Authors that could be one organization, or could include a person, are set aside, as in `Barbara
  Bank and Peter Hall`. An "of" or a "for" before the first comma or "and" makes them one
  organization. So does a word such as National, unless a whole name ends there, as National Trust
  does. Two organizations that "and" joins count as one.
- Dashes in place of the authors stand for those of the entry above, unless that was set aside.
  The entry is set aside if other authors could follow the dashes, or if it begins with "Idem" or
  "Ibid."

### Years
- A year is from 1400 to 2099, "n.d." or "in press". "In press" and "forthcoming" are printed as
  "in press", in lower case.
- A month or a day beside a year is dropped, and so is a month or a season in brackets after the
  volume or issue. After the comma of "(1998, March)", any word or number of up to two digits is taken
  for a month or a day. The 4 of "12 (4 March 1998)" is a day, but a number before a season, or in
  brackets of its own, is an issue. In "12, 21-29 March 1998" the range is of days, and the entry has
  no pages.
- A year in brackets straight after a DOI or an address is the work's year, as in Nature.
- An entry with two different years is set aside, as a reprint's `(1950) 1998` or `Sleep. 1950.` is.
  So is one whose volume or issue looks like a span of years, as in `12 (1997-98)`, and a book whose
  year is one, as in `Smith, J. Sleep. London: Penguin, 1998-99`. With neither a place nor a
  publisher's word, `Ash, 1998-99` may be taken for a title, like `Letters, 1914-18`, and the entry is
  then reported to have no publisher.
- "n.d." or "in press" between an article's journal and its pages sets the entry aside.

### Titles
- A title that could be the start of its source sets the entry aside, as do the Cambridge of
  `Cambridge, MA: MIT Press` and the N. Engl. of `N. Engl. J. Med.` IEEE's book is the exception
  that README.md gives, whether or not the entry would be in doubt without it.
- The stop of an initial only ends a title's sentence, for the rule about "journal", in an article whose
  title has no quotation marks. The title of a chapter's book isn't looked at.
- Braces that end with their own question mark or stop need no stop after them, if a journal or a source
  with no punctuation follows.

### Places and publishers
- "UP" in capitals is a publisher's word, and so is the P of "U of Chicago P". Both are kept as typed.
- What follows a publisher's comma isn't a place if it begins with "and" or "&".
- Before a comma and a known town, words could be a town too if they are up to three, with capitals and
  no number. They may have an "on" or an "upon", but no "in" or "of", and "The" needs just one word after
  it. An "and" needs a known town beside it. A quotation that a comma closes is the whole title.
- If neither title nor source has a stop, a known town doesn't settle a title that could itself be a town,
  or that comes before two known ones. So `Sleep, Cambridge, MA: MIT Press` is set aside.
- After a quoted title, `Sudbury, Foo: Ash Press` is a book's place if it has a known town first, a known
  state or country next, or one in capitals or with a stop. If not, a name of up to three words with no
  "The" or "A" sets the entry aside, and anything else is the title of a chapter's book.
- A publisher that begins with capitals isn't taken for the author of a second entry if just a town
  and a state of two capitals, or USA, follow it. After three or four capitals with no stops, as in
  MIT Press, the state or country may be spelled out. But the entry is set aside if its title could
  hide a second entry: if it has three sentences, or two with a comma or a quotation mark, or an
  initial or a closing bracket just before a capital.

### Volumes
- A book's volume needs its "vol.", so `Penguin, 1998, 45` is set aside.
- A source that looks like a book's, before a volume with no issue or pages, is set aside unless it has
  an edition, or both a place and a publisher's word. Without both, pages after the volume make it a
  journal.
- Before a publisher, "Volume 2," or "vol 2," is only the volume after a stop or an edition, and is
  otherwise the title's. A name with no sign of a publisher is taken for one there after an edition, or
  if the title is one sentence and there are no pages.

### Pages
- Pages in several parts, as in `1997;272:451, 459-62`, set the entry aside. So do a page with a
  thousands comma, a book's count of pages, and a span such as 459-1 or 12b-12a.
- The letter before a page is the same in either case, so E451-e9 is E451–E459.
- An article number may have a capital E, or a dash for its hyphen. Both are kept as typed, but a space
  beside the hyphen is dropped. "Article no." and "Art." aren't read, so they set the entry aside.

### Chapters
- A chapter whose own authors are marked as editors is set aside, since they may be the book's.
- A chapter that the style has no line for has all of it marked, and dashes below it stand for nobody.
  One that is in doubt is reported for its doubt instead.
- A chapter's lone page needs its "p.", unless it comes straight after the editors, a note's bracket
  or a year and a colon. In the first two places, one from 1400 to 2099 needs it too.
- Editors who follow "edited by" end with the name after their "and". IEEE's "Ed." has one editor and
  its "Eds." several, if that settles where they begin.
- If an entry can be read as a chapter at a later "In", an "in" with no comma is the title's own, as in
  `'Hamlet' in Art. In Rest, edited by Bo Lee`.
- Editors in front of the title don't make a chapter. Nor does "Edited by" after a stop, if there are
  no pages, since a book has it too.
