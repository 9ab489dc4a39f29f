# Reference List Restyler

Reads a bibliography of journal articles and books that was typed in a mix of styles. It expands
the page spans, sorts the entries, gives each an author-year label and writes them in your house
style. An entry that could be read in more than one way is set aside for you to settle.

    stet build
    tmp/main --style styles/harvard.style sample.txt

The list goes to standard output:

    [Abel [year?]] Abel, N. ([year?]) Rest: A History. London: Penguin.
    [van der Berg and Smith 1998a] van der Berg, P. and Smith, J. A. (1998a) 'The sleep of rats', Gut, 4, pp. 1101–1109.
    [van der Berg and Smith 1998b] van der Berg, P. and Smith, J. A. (1998b) 'Waking in mice', Brain Res, 12(3), pp. 451–459.

What you need to look at goes to standard error:

    line 3: Abel [year?] has no year
    line 4: set aside: the title could end in more than one place
        Lee BA. Dreams. >>Part II.<< Mind. 2001;7:21-8.
        either title "Dreams", journal "Part II. Mind"
        or title "Dreams. Part II", journal "Mind"

It exits with 0 if there's nothing to look at, 1 if there is, 2 if the list or the style can't be
used, and 3 if the output couldn't be written. With no file, it reads standard input.

## The list
It's UTF-8 text with an entry on each line. A line that is indented further continues the entry
above. The usual forms of Vancouver, APA, Harvard, Chicago, MLA, IEEE and Nature style are read.
A book may end with a bracket, as in `Peter Brown, The Body (New York: Knopf, 1988)`. With no colon,
as in `(Oxford Univ. Press, 2004)`, the bracket needs a publisher's word, or the entry is set aside.

To settle a doubt, mend the entry and run the command again. Entries that were set aside have no
label yet, so the letters are only final once there are none.

| The doubt | What to type |
|-|-|
| Where a title begins or ends | Braces around it: `Lee BA. {Dreams. Part II}. Mind. 2001;7:21-8.` |
| Which words are a surname | Braces around it: `Gabriel {García Márquez}` |
| Particle or middle name, as in `Beauvoir, Simone De` or `Nguyen, Thi Van` | A particle in front, `De Beauvoir, Simone`, or braces around a middle name, `Nguyen, Thi {Van}` |
| An organization, or an author with one name | Braces around it: `{Acme Widgets}` |
| Journal or publisher | A book's place, as in `Leeds: Ash`, or quotation marks around an article's title |
| Which words in a bracket are the publisher | The place and a colon: `(Leeds: Ash, 1998)` |
| Issue or page | `no. 3` or `p. 3` |

Punctuation can't show everything. An organization with no word such as "Institute" in its name
looks like a person, and if an article's journal is missing, its subtitle may be taken for one.
A particle that runs straight into the title, as in `Berg, P. Van der Sleep`, is read as the title's,
like the Der of `Gehlen, A. Der Mensch`. Before a bracket, a title can be taken for names where the
entry has the very shape of a note: `Smith J. Sleep, Dreams and Time` looks like
`Edward W. Said, Culture and Imperialism`, and `Bo Lee, Holy Men, and Holy Women, A History` seems to
have three authors. Braces around the title prevent that.

A book with no `Place:` may have its place after the publisher. That's found only at the last comma
that comes straight after a publisher's word, such as Press, Books, Inc., UP or Springer, and only if
what follows has no such word. So `Harvard University Press, Cambridge, MA` has a place, but
`Sage Publications, Inc.` and `Prentice Hall, London` have none, and the Row of `Harper, Row` is
taken for one. To be sure, type `London: Prentice Hall`.

## The style
A style has a `setting = value` on each line, and `#` begins a comment line. Put a value in double
quotes to keep the spaces at its ends. There are three to start from in styles/.

    article = {authors} ({year}). {title}. {journal} {volume}[({issue})], {pages}.
    book = {authors} ({year}). {title}. [{place}: ]{publisher}.
    last_separator = " & "

`article` and `book` are required. Both can use `{label}`, `{authors}`, `{year}` (with its letter),
`{title}`, `{volume}`, `{issue}`, `{pages}` and `{link}` (a DOI or an address), and have to use
`{year}` or `{label}`. An article also has `{journal}`, and a book has `{publisher}`, `{place}` and
`{edition}`. A part in square brackets is left out if a field in it is missing. Any other missing
field is printed like `[year?]`, and reported. Double a bracket or a brace to print one.

| Setting | Default | What it's for |
|-|-|-|
| `name` | `{surname}, {initials}` | An author. It can also use `{given}`, and `{bare_initials}` for JA |
| `later_name` | as `name` | Every author but the first |
| `separator` | `", "` | Between authors |
| `last_separator` | `" and "` | Before the last author |
| `pair_separator` | as `last_separator` | Between the authors, if there are just two |
| `et_al` | `" et al."` | After a list that was typed with "et al." |
| `editor`, `editors` | `" (ed.)"`, `" (eds.)"` | After the editors of a book |
| `label_separator` | `" and "` | Between two surnames in a label |
| `page_prefix`, `pages_prefix` | nothing | Before a page, and before a span |
| `dash` | `–` | Inside a span |
| `sort_by_particles` | `yes` | `no` files van der Berg under B |

## What's proved, and what's tested
Proved, for every input:
- Works whose labels would be alike get different places in the sequence of letters, in order of
  their titles' sort keys. Making those keys and spelling the letters are only tested.
- Of the readings that were found for an entry, one is accepted only if every other says the same or
  leaves more fields empty, and they're called doubtful only if two different ones tie. Finding the
  readings, counting their empty fields and marking the doubtful part are only tested.
- A shortened span's last page is the nearest one after its first that ends with the typed digits,
  and is refused if that would take a carry. Reading and printing the digits are only tested.
- A work's authors, year, title and source are each listed as missing exactly when they are. The
  other fields, and printing that list, are only tested.
- Reading the entries gives a work or a flag for each. That it reaches the output is only tested.

Checked on every run: no two works have the same label. The program stops before printing if they do.

Only tested: that authors keep their order and particles, that no field is invented, and the order of
the list. So is telling authors, title, place and publisher apart. Known works are typed in seven
styles and must come back exactly, and then are damaged at random. Every known particle is tried in
each place in a name. A script runs a list of 50,000 entries, which takes a few seconds.
