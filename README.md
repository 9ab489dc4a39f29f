# Reference List Restyler

This command is for an editor who is given a bibliography that was typed in a mix of styles. It reads
each journal article, book and chapter, expands the page spans, sorts the entries, gives each an
author-year label and writes them in your house style. An entry that could be read in more than one way
is set aside for you to settle, and a missing field is reported.

## Restyling a list
A list is UTF-8 text with an entry on each line. The usual forms of Vancouver, APA, Harvard, Chicago, MLA,
IEEE and Nature style are read. The file sample.txt has these four entries:

    van der Berg P, Smith JA. Waking in mice. Brain Res. 1998;12(3):451-9.
    Berg, P. van der, & Smith, J. A. (1998). The sleep of rats. Gut, 4, 1101-09.
    Abel, Nina. Rest: A History. London: Penguin.
    Lee BA. Dreams. Part II. Mind. 2001;7:21-8.

Build the program, and give it a style and the list. With no file, it reads standard input.

    stet build
    tmp/main --style styles/harvard.style sample.txt

The restyled list goes to standard output. This style puts each label in front, in square brackets:

    [Abel [year?]] Abel, N. ([year?]) Rest: A History. London: Penguin.
    [van der Berg and Smith 1998a] van der Berg, P. and Smith, J. A. (1998a) 'The sleep of rats', Gut, 4, pp. 1101–1109.
    [van der Berg and Smith 1998b] van der Berg, P. and Smith, J. A. (1998b) 'Waking in mice', Brain Res, 12(3), pp. 451–459.

A report of what you need to look at goes to standard error:

    line 3: Abel [year?] has no year
    line 4: set aside: the title could end in more than one place
        Lee BA. Dreams. >>Part II.<< Mind. 2001;7:21-8.
        either title "Dreams", journal "Part II. Mind"
        or title "Dreams. Part II", journal "Mind"

The program exits with 0 if there's nothing to look at, 1 if there is, 2 if the list or the style can't be
used, and 3 if the output couldn't be written. Some entries are misread with nothing in the report, so
proofread the list, and see [Limits](#limits) for what to look for.

## Settling a doubt
To settle a doubt, mend the entry and run the command again. The report puts `>>` and `<<` around the
doubtful part. Above, "Part II" could belong to the title or to the journal, and braces around the title
say which:

    echo 'Lee BA. {Dreams. Part II}. Mind. 2001;7:21-8.' | tmp/main --style styles/harvard.style

Now the entry is listed, and there's nothing to report:

    [Lee 2001] Lee, B. A. (2001) 'Dreams. Part II', Mind, 7, pp. 21–28.

Entries that were set aside have no label yet, so the letters are only final once there are none. This
table says what to type for each kind of doubt.

| The doubt | What to type |
|-|-|
| Where a title begins or ends | Braces around it: `Lee BA. {Dreams. Part II}. Mind. 2001;7:21-8.` |
| Where names end, as in `John A. Smith, Sleep. Leeds: Ash, 1998` | The surname first and a stop, `Smith, John A. Sleep`, or the year straight after the names |
| Where the title of a chapter's book begins or ends | Braces around it: `In {Rest. Part II}` |
| A chapter's book or a part of the source, as in `"Naps." London, Penguin` | Braces around the book's title, or a colon after the place: `London: Penguin` |
| Where a chapter's editors begin or end | `and` before the last of them, and braces around the book's title |
| Which words are a surname | Braces around it: `Gabriel {García Márquez}` |
| Particle or middle name, as in `Beauvoir, Simone De` or `Nguyen, Thi Van` | A particle in front, `De Beauvoir, Simone`, or braces around a middle name, `Nguyen, Thi {Van}` |
| One person or two, in Chinese, Japanese or Korean script | `&` before the last of several, `王小明 & 李四`, or braces around one person's surname, `{山田}, 太郎` |
| An initial of two letters, as in `A. Yu. Kitaev`, `Wm. James`, `Ovchinnikov YuA` or `Wang X-m` | Capitals alone: `A. Y. Kitaev`, `W. James`, `Ovchinnikov YA`, `Wang X-M`. If it's a surname, braces: `A. {Yu}` |
| An organization, or an author with one name | Braces around it: `{Acme Widgets}` |
| Journal or publisher | A book's place, as in `Leeds: Ash`, or quotation marks around an article's title |
| Which words in a bracket are the publisher | The place and a colon: `(Leeds: Ash, 1998)` |
| Volume, issue or page | `vol. 3`, `no. 3` or `p. 3` |
| A co-author after `with`, `und` or a slash | `and` or `&` |
| One entry or two | Begin the second on its own line with no indent, or put braces around the one title |
| Dashes or `Idem` for the authors above | A stop after the dashes, or the names themselves |

## The style
A style is a text file that says how your house prints a reference. There are three to start from in
styles/. It has a `setting = value` on each line, and `#` begins a comment line. Put a value in double
quotes to keep the spaces at its ends.

    article = {authors} ({year}). {title}. {journal} {volume}[({issue})], {pages}.
    book = {authors} ({year}). {title}. [{place}: ]{publisher}.
    last_separator = " & "

`article` and `book` are required. Both can use `{label}`, `{authors}`, `{year}` (with its letter),
`{title}`, `{volume}`, `{issue}`, `{pages}` and `{link}` (a DOI or an address), and have to use
`{year}` or `{label}`. An article also has `{journal}`, and a book has `{publisher}`, `{place}` and
`{edition}`. A part in square brackets is left out if a field in it is missing. Any other missing
field is printed like `[year?]`, and reported. Double a bracket or a brace to print one.

A style may also have a `chapter` line, with the fields and rules of `book`. Its `{title}` is the
chapter's. It alone can use `{book_title}`, `{editors}` for just their names, and `{editor_mark}` for
the `editor` or `editors` text. With no editors, the last two are missing. If a style has no such
line, each chapter is set aside.

    chapter = {authors} ({year}). {title}. In [{editors}{editor_mark}, ]{book_title}, {pages}. {publisher}.

| Setting | Default | What it's for |
|-|-|-|
| `name` | `{surname}, {initials}` | An author. It can also use `{given}`, and `{bare_initials}` for JA |
| `later_name` | as `name` | Every author but the first |
| `editor_name` | as for authors | Each of a chapter's editors, with the fields of `name` |
| `separator` | `", "` | Between authors, or editors |
| `last_separator` | `" and "` | Before the last of them |
| `pair_separator` | as `last_separator` | Between the authors, if there are just two |
| `editor_pair_separator` | as `pair_separator` | Between a chapter's editors, if there are just two |
| `et_al` | `" et al."` | After a list that was typed with "et al." |
| `editor`, `editors` | `" (ed.)"`, `" (eds.)"` | After the editors of a book |
| `label_separator` | `" and "` | Between two surnames in a label |
| `page_prefix`, `pages_prefix` | nothing | Before a page, and before a span |
| `dash` | `–` | Inside a span |
| `page_digits` | `all` | The fewest digits that a span's last page is cut down to: `2` prints 451–59, and `1` prints 451–9 |
| `sort_by_particles` | `yes` | `no` files van der Berg under B |

`page_digits` only drops digits that the first page has in the same places, so with `1`, 451–462 is
451–62, and 498–502 and 99–102 stay in full. A zero counts, so with `2`, 101–108 is 101–08. A page that
is cut loses its letter, as in e451–9. A real span that begins like an article number is cut like any
other, so e00512–e00520 becomes e00512–20 with `2`. Roman numerals, pages of different lengths, as in
12–112, pages with a letter after the digits of either, and pages in two series, as in A12–B13 or ix–12,
are never cut.

## What's proved, and what's tested
The proofs don't show that an entry is read correctly. Dividing the text into entries, finding the ways
to read each one, and passing the chosen reading on to the list unchanged are only tested. So an entry
can be misread with no flag, and [Limits](#limits) has examples. Filling in the style's template, wording
and printing the report, and the exit code are only tested too.

These rules are proved for articles, books and chapters, on every input on which the program finishes:
- **Labels.** No two works in the list have the same label. Works whose labels would be alike get a, b
  and so on in title order, with none skipped, and any other work gets no letter. Choosing a label's
  surnames and year, which labels count as alike, and which title comes first are only tested.
- **No entry vanishes.** Each entry is in the list, or is flagged as set aside, or is flagged as a repeat
  of the same work in the list. Each reference is written from its own work and label, and the code that
  prints the list prints each once, in order. What counts as the same work, noticing two entries that
  have run together, and that a clear entry isn't set aside are only tested.
- **Order.** The key for sorting a work takes in every author, in turn, however many there are. How names
  are compared, and that the list is sorted by that key, are only tested.
- **Pages.** A short span, such as 451-9, ends on the nearest later page that ends with the typed digits.
  It's refused just if that would change an earlier digit, as in 498-02, or if the digits could be a line
  number, as in 1094a1-5. A full span keeps its digits, and is refused just if it runs backwards. Pages of
  more than 18 digits or in two series are kept as typed, and so are Roman numerals unless they run
  backwards. Every span in an accepted reading goes through these rules. The value of a Roman numeral, and
  the order of 12a and 12b, are only tested.
- **Short spans.** Cutting a span never changes its first page, or a single page. The last page is cut as
  far as `page_digits` allows, dropping only digits that the first page has in the same places. If the span
  runs forwards, it still names the same last page. It stays whole unless both pages have the same number
  of digits, up to 18, the same letters before them and none after. Reading `page_digits`, applying it to
  `{pages}`, and that it changes nothing else are only tested.
- **Doubts.** When readings are compared, one wins only if every other says the same or leaves more fields
  empty. There's no winner just if two different ones tie for the fewest, or there are none. Which readings
  are compared, counting their empty fields, and what happens after a tie are only tested: the entry is
  set aside with its doubtful part marked, unless Chicago's note or IEEE's book settles it. The other
  reasons to set an entry aside are only tested too.
- **Missing fields.** If a listed work was read with no authors, year, title or source, or a chapter with
  no book title, its line has a flag that names the field. So does any other field that is found to be
  required by the style and missing. Finding those, such as a volume or pages, is only tested.
- **Chapters.** The style turns away a clear entry just if it's a chapter and the style has no `chapter`
  line. Telling a chapter from a book, and keeping its editors out of its authors, are only tested.

It's also only tested that authors keep their order and particles, that no field is invented, that the
list is in order, that line breaks are reported, and that authors, title, place and publisher are told
apart. The tests try these in the following ways.
- Known works are typed in seven styles, with drawn years, volumes, issues and spans, with initials or
  given names, and with any one field left out. They must come back exactly, with the gap flagged.
  Those with a gap, and some hard ones, may be set aside instead. src/tests/samples.tests names the hard
  ones, and src/tests/round_trip.tests the shapes that may be misread, which [Limits](#limits) warns of.
- Those works are damaged at random, and 14 of them in each of 21 ways at every position. One that is
  still listed must have every word and number that was typed and no other, apart from such words as
  "and" and "pp.", with its authors in order and its span running forwards.
- They are run together in every pair of styles, and typed with links, dashes for their authors, an
  organization as a co-author, other words for "and", a second year or a span of years, and quotation
  marks in their titles and sources.
- They are wrapped at every space, at hyphens and at every position in a link. Just the breaks in a
  word or a link must be reported.
- Known chapters are typed in eleven forms, with drawn authors, editors and spans, and with any one field
  left out. They lose each word in turn, and are run into articles, books and other chapters.
  src/tests/chapter_trip.tests names those that may be set aside. They must give the same list with no
  comma before "in" and with their pages before it. MLA's must do so with no "In", or be set aside.
- Titles with stops are typed before places with commas, and journals with stops in each style. Initials of
  two letters are typed in seventeen forms. Each must come back whole, or be set aside.
- Drawn article numbers must come back as typed with each `page_digits`, and a book's volume must stay out
  of its publisher. Telling an article number from a span is only tested.
- Drawn spans are cut short, compared with an answer found by arithmetic, and read back.
- Days and months are typed beside drawn issues and pages, and must change neither.
- Drawn lists of names in Chinese, Japanese and Korean script are typed in each style.
- Every known particle is tried in each place in a name.
- A script runs a list of 50,000 entries, which takes a few seconds.

## How each field is read
You only need this part when an entry is set aside and you want to know why. NOTES.md has the finer rules.

### Entries and lines
A line that is indented further continues the entry above, and what then seems to be two entries is set
aside. A heading joins an indented entry below it too, so leave a blank line after one.

Lines are always joined with a space. If that may have put one in a hyphenated word, a DOI or an
address, the entry is listed as it is, and each such break is reported under the entry's first line:
`line 1: may be broken across lines at "Lloyd- Jones"`. So is a break that does no harm, as after
`pre-` in `pre- and post-war` or just after a whole link. Put the two words on one line to settle
it. A break isn't reported if it's between numbers, as in `451-` and `9` or an ISBN, at a dash, in
a word that has no hyphen there, or in an address with no `http://`, `https://`, `ftp://`,
`www.` or `doi.org/`.

A link takes in whatever comes after it, so type it last, and put braces around a title that has one.

### Authors
With no bracket or quotation after it, a comma doesn't end a name that is spelled out. So
`Thanh Le, Sleep in rats. Leeds: Ash, 1998` is reported to have no authors.

In Chicago's note of an article, `Mark S. Granovetter, "Ties," Brain 78 (1973): 1360-80`, names that
would be in doubt are read as in a book's note. That takes a comma and a quoted title after the
names, and a bracketed year and a colon before the pages. What a book's note leaves in doubt is set
aside, such as `John Maynard Keynes`, or `Bo Lee, Jo Orr and Ann Poe` with no comma before the "and".
So is `Fitzgerald, F. Scott, "Sleep,"`, whose Scott could begin the title.

An initial of two letters is read in an inverted name before a year, as in `Kitaev, A. Yu. (2003)`, and is
printed as one. Where it would cost a surname or a co-author, the entry is set aside. Yu, Ya, Ye, Yo, Ju
and Ja are surnames too, and are taken for one unless there's a sign: a surname such as Kitaev beside
them, or a word after them that a quoted title, another author or "et al." follows.

### Titles and journals
If a title has several sentences, and its last has the word "journal", "journals" or "reviews", the entry
is set aside, since PubMed puts stops in names such as `Nature reviews. Neuroscience`. That goes for a
book, a chapter and a quoted title too. Braces around the title settle it either way:
`{Sleep}. Nature reviews. Neuroscience` or `{Sleep. Two reviews}. Brain`. Type them in place of any
quotation marks.

A book's title runs to a comma that a known town and a colon follow, even past a stop, as in
`John F. Kennedy and Europe, London: Penguin`. If the words before that comma could be a town too, as in
`Sleep. Armonk, New York: Sharpe` or `John F. Kennedy, London: Penguin`, the entry is set aside, and
braces around the title settle it. `Garden City, New York` and `Armonk, NY` are places, since one begins
with a known town and the other has a state. The known towns are those in src/vocabulary.stet.

### Places and publishers
A book may end with a bracket, as in `Peter Brown, The Body (New York: Knopf, 1988)`. With no colon, as in
`(Oxford Univ. Press, 2004)`, the bracket needs a publisher's word, such as Press, Books, Inc., UP or
Springer, or the entry is set aside.

A book with no `Place:` may have its place after the publisher. That's found only at the last comma
that comes straight after a publisher's word, and only if what follows has no such word. So
`Harvard University Press, Cambridge, MA` has a place, but `Sage Publications, Inc.` and
`Prentice Hall, London` have none. `W. H. Freeman, Oxford, England` can seem to be a second entry, as
`W. H. Freeman, New York, NY` and `MIT Press, London, England` don't. To be sure, type
`London: Prentice Hall`.

In IEEE's book, `I. Goodfellow, Deep Learning. Cambridge, MA, USA: MIT Press, 2016`, the town and
what follows it are taken as one place. That takes names that begin with initials, a title and a stop, a
town of up to three words, a state or a country in capitals, or both, and a colon. So the entry may be set
aside with `Berlin, Germany:` or `Goodfellow, I.` With a town alone, as in `London:`, a title in braces or
one like `Neural Network Design` is taken for one more author, and a gap is reported. Type a stop after
the names to prevent it.

### Editions and volumes
A book's volume may come last, or between its title and its publisher with a comma after its number, as
in `Sleep. 2nd ed., vol. 2, Oxford UP`. With a stop after its number or a title of its own, as in
`Vol. 5. New Haven:` or `Vol. 2, Rest. Leeds: Ash`, it stays in the title, and so does an edition before
it. One that can't be kept out of the publisher sets the entry aside.

### Pages
A number with a hyphen is one article number if `Article` comes before it. So is an e, five digits that
begin with 0, a hyphen and two digits, as in `e00512-20`. It's printed as typed, with the prefix of a
single page. Any other is a span, as `e512-20` is.

### Chapters
A chapter has authors, a year, a title, its book's title and a publisher. It may have editors, a place,
an edition, a volume, pages and a link. These forms are read:

    Abel N. Naps. In: Lee B, editor. Rest. 2nd ed. Leeds: Ash; 1998. p. 21-8.
    Abel, N. (1998). Naps. In B. Lee (Ed.), Rest (2nd ed., Vol. 3, pp. 21-8). Ash.
    Abel, N. (1998) 'Naps', in Lee, B. (ed.) Rest. Leeds: Ash, pp. 21-8.
    Abel N (1998) Naps. In: Lee B (ed) Rest. Springer, Berlin, pp 21-8
    Abel, Nina. "Naps." In Rest, edited by Bo Lee, 21-8. Leeds: Ash, 1998.
    Nina Abel, "Naps," in Rest, ed. Bo Lee (Leeds: Ash, 1998), 21-8.
    Abel, Nina. "Naps." Rest, edited by Bo Lee, Ash, 1998, pp. 21-8.
    N. Abel, "Naps," in Rest, B. Lee, Ed. Leeds: Ash, 1998, pp. 21-8.
    Abel, N. Naps. in Rest (ed. Lee, B.) 21-8 (Springer, 1998).
    Abel, Nina. "Naps." Rest, 2nd ed., Ash Press, 1998, pp. 21-8.
    Abel, Nina. 1998. "Naps." Pp. 21-8 in Rest, edited by B. Lee. Leeds: Ash.

Editors are read as authors are, but given names come first after "edited by". A publisher in
brackets, or before its place, needs a publisher's word, as a book's does.

**With no stop or comma before "in",** a title in quotation marks or braces is read as if the comma
were there, so long as editors follow: `'Naps' in Lee, B. (ed.) Rest`. So `'Hamlet' in Performance` is
a book, but `'Hamlet' in Performance, edited by Bo Lee` is a chapter unless you put braces around the
whole title. Any other title sets the entry aside if its "in" is followed by names with initials and
a mark, as in `Naps in Lee, B. (ed.) Rest`.

**Pages before "in"** need a stop or a comma after the title, then `Pp.`, `pp.` or `Pages`, and nothing
between the span and the "in". What follows is read as it is after "In", with editors or without. The
entry is set aside if that can't be read, or has pages too.

**With no editors,** an entry is a chapter if it has pages and a publisher, and its title is followed
by "In", "in" or "In:" and a capital. So `Sleep. In Search of Rest. Leeds: Ash, pp. 21-8` is one,
unless you put braces around the whole title. These stay books, with all of it for their title: one
with no pages, one with nothing before the "In", and `In 1984`. So does one whose pages could be
years, as in `In Rest, 1501-20. Leeds: Ash`, so type `pp.` there.

Such a publisher is known by a `Place:` or a publisher's word. Any other name counts after the pages or
an edition, or before Vancouver's semicolon. It also counts after a stop, if the chapter's title is
quoted or the "In" has a colon. But if the book's title has an abbreviation or a word such as
"Proceedings", the name only counts straight after the pages, and with no comma. A volume after the
source makes that a journal, unless it has both a place and a publisher's word. So
`In Vitro, vol. 12, pp. 1-9` is an article, and so is `in Proc. CVPR, vol. 2, pp. 1-9`. A paper with
no volume, editors or publisher is set aside.

**With neither "In" nor editors,** MLA's form is a quoted title, the book's title, any edition or
volume, a comma, a publisher that has a publisher's word, and then the year and pages. It's read as it
is with "In". These aren't read as chapters, so their book is left in the source or the title: one with
no pages, with its year after the authors or its title in braces, with a month or an issue, or with a
publisher such as Random House. One publisher stays a book, as in `Ash Press, Leeds`,
`Sage Publications, Inc.` or `Cambridge, MA: MIT Press`.

The entry is set aside if the book's title could be a publisher, as in `Clarendon Press, Oxford UP` or
`Little, Brown and Co.`, a place, as in `London, Penguin` or `Poems, London: Penguin`, or a journal.
Put braces around it if it's a title. If it isn't, type the source as `Boston: Little, Brown and Co.`
Braces also settle `Poems, W. W. Norton` and `Rest. Part II, Penguin`.

**A chapter is set aside** if its editors, either title or its publisher can be read in more than one
way. That includes `Sleep. In Rats. In Mice`, `edited by Bo Lee, Jo Orr, Ash` and, outside a note,
`In Animal Sleep, ed. Bo Lee`. It's also set aside if it names a translator, by "translated by",
"trans." or "translator", or if it names the book's own author or has a `ch. 3` among its numbers. A
title of several sentences can seem to hold a second entry. Braces around it prevent that.

## Limits
Punctuation can't show everything, and these entries come out wrong. Nothing is reported unless it says
so here. Braces around a title, a surname or an organization prevent many of them.

### Whole entries
- If a field is missing, another of the same shape may be taken for it, and the gap isn't reported. With
  no author, `Sleep. Part II` or `Sleep: A History` seems to be by Sleep. With no title, names that are
  spelled out may be taken for one, as in `B. Lee, Jo Orr. Boston, MA: Ash, 1998`. A subtitle may be taken
  for a missing journal, and a number from 1400 to 2099 for a missing year.
- The fields beside a gap that is reported may be divided wrongly too, so read the whole of that entry.
- Two entries that have run together may be listed as one, if either lacks its authors, title or source
  or couldn't be read by itself, or if one has no year and there's no stop between them.

### Authors
- An organization with no word such as "Institute" in its name looks like a person. People who follow one
  with an "of" or a "for" may be taken for the rest of its name, as in `Bank of England and Peter Hall`.
- A particle that runs straight into the title, as in `Berg, P. Van der Sleep`, is read as the title's,
  like the Der of `Gehlen, A. Der Mensch`.
- Only the particles in src/vocabulary.stet are known. Another with a capital looks like a middle name,
  so type it in front of its surname. In lower case it can put a co-author in the title, as in
  `J. Smith, M. aan het Rot, "Sleep in rats,"`.
- Only the initials of two letters in that file are known, so `Chas. Darwin, Origin (London: Murray, 1859)`
  is listed under Chas. `A. Yu. Smith, Anyons. Leeds: Ash` and `Manin Yu. Anyons` are listed under Yu.
- II or IV after a given name or a surname becomes initials, as in `Henry Ford II` or `Smith, John II`.
  Type `Smith, John, II`.
- A surname of up to four capitals may become initials too, so `Karl MARX` is listed under Karl, and
  `WANG Wei` under Wei.
- Initials that begin a title are taken for the author's, as in `Brown, P. T. S. Eliot`. Likewise
  `Smith, J. The U.S. Army in Europe. London: Penguin, 1998.` gives "The U.S." to its author.
- A title can be taken for names where the entry has the very shape of a note. Before a bracket,
  `Smith J. Sleep, Dreams and Time` looks like `Edward W. Said, Culture and Imperialism`, and
  `Bo Lee, Holy Men, and Holy Women, A History` seems to have three authors.
  `Smith J. Pain, "The Fifth Sign," Brain 12 (1998): 451` is listed under Pain.
- `Thanh Le, Sleep. Part II` is read like `García Márquez, Gabriel. Part II`.
- `Id.` and `Ders.` aren't known as `Idem` is, so they're listed as authors.

### Years
- `Brain. 1998 Mar;12 Spec No:451-9` isn't read as numbers. Its fields are divided wrongly, and it's
  reported to have no year, volume or pages.
- `(in press-a)`, which the program itself prints, begins the title and is reported as a missing year.

### Titles
- A title that ends with a word such as Math or Front may be cut at its first comma, so
  `Gender, Race, and Math. New York: Routledge` is called "Gender". In lower case, such a title takes in
  its journal, which is reported as missing.
- A title with a stop or a question mark inside it is cut there if a mere comma comes before its source,
  unless a known town follows that comma. `Smith, J. (1998) The U.S. Army in Europe, Oxford UP.` and
  `John F. Kennedy and Europe, Sudbury: Ash` are cut at their stops, and
  `Who sleeps? A Survey, World Development 12, 451-9` gets the journal "A Survey, World Development".
- `Sleep in the U. S. American Economic Review` is cut inside "U. S."
- A title that goes on after a quotation and a comma, as in `"Sleep," She Said. Brain, 12`, is cut there
  unless a place follows.
- A title's own braces are dropped, so `Twinning on {10-12} planes` is printed with 10-12.

### Journals
- The start of a journal's name can end up in the title. `Sleep. Physical review. E` is listed in the
  journal E, and `Sleep in rats. J. comp. physiol. Psychol.` in Psychol. After a comma, an abbreviated name
  is cut at its first stop, so `Sleep in rats, J. Biol. Chem. 303, 2-30` is listed in Biol. Chem.
- An article may be listed as a book if its journal has a colon. That happens with no volume, as in
  `Circulation: Heart Failure`, and with a publisher's word, as in
  `PMLA: Publications of the Modern Language Association, vol. 12, no. 3`, which can lose it its issue.
- `Smith, J. (1998) Sleep in rats, Journal of Marketing, Vol. 76, March.` is listed as a book from the
  publisher "March".
- A number that ends a journal's name is taken for its volume, so `boundary 2, 25, 451-9` is listed as
  boundary, 2(25). Type `{boundary 2}` to prevent that.
- An abbreviation may lose its last stop, so `J. Clin. Invest. 12` gets the journal "J. Clin. Invest".

### Places and publishers
- The Row of `Harper, Row` is taken for a place, and the Berlin of
  `The U.S. Army in Paris, Berlin, London: Penguin` for a part of one.
- `Sleep. Cambridge, Mass. and London: Harvard University Press` has "Cambridge, Mass" put in its title.
- A place loses its last stop, so `Cambridge, Mass.:` is printed as "Cambridge, Mass:".
- If a book's edition comes last, as in `Reading, MA: Addison-Wesley, 2nd edn`, its place and publisher are
  put in its title, and it's reported to have no publisher.

### Pages
- Pages in two parts, as in `Brain, 12, 451, 459-62`, look like an issue and its pages, unless the year
  comes just before the volume or the pages.
- Dates before 1400 at the end of a book's title are taken for a chapter's pages, as in
  `in Lee, B. (ed.) Europe, 1000-1300`. So the book `Kings and Queens, in England, 400-800` becomes a
  chapter of "England".

### Chapters
- `Naps in Bo Lee (ed.) Rest` and `Naps in Rest, edited by Bo Lee` are taken for a book's title. Pages in
  a shape such as `P. 21 in`, `pages 21-8 in` or `Pp. 21-8, in` may be left in a title too.
- After "In", `Poems, W. W. Norton` and `Rest. Part II, Penguin` are cut at the wrong stop. The name of a
  series stays in the book's title.
- In MLA's form, an "In" that begins the book's title is dropped, unless a word in lower case or one such
  as Search or Praise follows, which sets the entry aside.
- With neither "In" nor editors, an unknown town is taken for the book, so `Sudbury, Ash Press` has a book
  called Sudbury. So is the first part of a name such as `Ash, Beech Books`, and a journal with no word
  such as "Journal" in its name.
- With no title of its own, MLA's chapter is a book, and so is `Capote, T. In Cold Blood, edited by Bo Lee`
  unless pages come before its publisher.
- If the publisher is missing, the book's subtitle may be taken for it, or the last editor of a list with
  no "and". So may a paper's town, as in `(pp. 1-9). Barcelona`, or the last sentence of its title. If the
  book's title is missing, the Berlin of `Berlin, Germany: Ash` may be taken for that.

### Labels and order
- A month or a season is dropped, so two works that differ in nothing else, such as editorials in
  `Brain 12 (Spring): 1-2` and `Brain 12 (Fall): 1-2`, are taken for one. The second is left out, and
  reported as a repeat.
- `Smith, J. et al.` is filed among Smith's own works, and not after them.
- Given names are compared by their initials, so the works of John Smith and Jane Smith are mixed.
- A Roman numeral in a title is sorted as a word, so "Part IX" gets an earlier letter than "Part V". A
  thousands comma divides a number, so "10,000 nights" gets an earlier one than "20 nights".
