# Reviews

## 2027-01-07, of 1a1d604

Tried through the built program: about 500 entries typed by hand in the usual styles, with odd names,
titles, journals and numbers; repeats, ties, dashes for authors and wrapped lines; and the gaps that
README.md names. 400,000 damaged entries gave no panic. 3,000 authors in one entry, 2,000 entries on
one line and 20,000 works with one author and year each took under 2 s. No two works shared a label,
and no entry vanished. The bugs are all in how an entry is read.

### Bugs, worst first
Each line of input is a list by itself. Unless it says otherwise, the program reported nothing and
exited with 0. Setting the entry aside would be a right answer too (rule 5 in NOTES.md).

**1. Part of a book's title is lost, if a comma comes before the place.** It happens when the title has
a stop or a question mark inside it. With styles/apa.style:

    Smith, J. (1998) John F. Kennedy and Europe, London: Penguin.
    → Smith, J. (1998). *John F*. Penguin.
    Smith, J. (1998) The U.S. Army in Europe, London: Penguin.
    → Smith, J. (1998). *The U.S.*. Penguin.
    Dahl, R. (1961) Who Governs? Democracy and Power in an American City, New Haven: Yale University Press.
    → Dahl, R. (1961). *Who Governs?*. Yale University Press.

Each title should run to the last comma, as it does in `Sleep in Rats, London: Penguin`. This is a
common Harvard form. The rest of the title is listed as the place ("Kennedy and Europe, London"), which
this style doesn't print. Two such books, `John F. Dulles` and `John F. Kennedy and Europe`, are
reported to have the same title. An article is cut likewise: `Smith, J., 1998. Who sleeps? A Survey,
World Development 12, 451-9.` gets the journal "A Survey, World Development".

**2. A title is cut at its first comma, if it ends with a word such as Math or Front.**

    Smith, J. (1998). Gender, Race, and Math. New York: Routledge.
    → Smith, J. (1998). *Gender*. Routledge.                                        (apa.style)
    Boaler, J. (1998). Girls, Boys, and Math. Educational Leadership, 12(3), 451-9.
    → … 'Girls', Boys, and Math. Educational Leadership, 12(3), pp. 451–459.        (harvard.style)

These are plain APA, and each title ends at its stop. `Gender, Memory and the Home Front. Journal of
Social History, 12, 451-9` is cut to "Gender" too. In lower case, `Gender, anxiety, and math. Journal of
Education, 12(3), 451-9` has its journal put in the title, and is reported to have none.

**3. MLA's book with a volume is cut between "vol." and its number.** With styles/apa.style:

    Rampersad, Arnold. The Life of Langston Hughes. 2nd ed., vol. 2, Oxford UP, 2002.
    → Rampersad, A. (2002). *The Life of Langston Hughes. 2nd ed., vol*. 2, Oxford UP.

It should have the edition 2nd, the volume 2 and the publisher Oxford UP, since README.md says that
MLA's usual forms are read. It gets the publisher "2, Oxford UP". The same happens to `Wellek, René. A
History of Modern Criticism. Vol. 5, Yale UP, 1986.` and `Bowlby, J. (1969) Attachment and Loss, vol. 1,
Hogarth Press, London.` With the volume last, as in `Smith J. Sleep. 2nd ed. London: Penguin; 1998. Vol.
2.`, which is the sample Vancouver style's own form, the title becomes "Sleep. 2nd ed".

**4. An article's number is expanded into pages that don't exist.** With styles/harvard.style:

    Smith, J. (2020). Sleep in rats. mBio, 11(3), Article e00512-20.
    → … 'Sleep in rats', mBio, 11(3), pp. e00512–e00520.

It should stay e00512-20, which "Article" marks as one number. Nothing is to be invented, and a span is
expanded to the pages that were meant (rules 4 and 6). mBio and J Virol number their articles this
way, with the year last. Vancouver's `J Clin Microbiol. 2018;56(3):e01405-17` becomes e01405–e01417,
though there only the zeros in front hint that it isn't a span.

**5. An article is listed as a book, and loses its issue.** With styles/harvard.style:

    Smith, John. "Sleep." PMLA: Publications of the Modern Language Association, vol. 12, no. 3, 1998, pp. 451-9.
    → … Sleep. PMLA: Publications of the Modern Language Association, vol. 12, pp. 451–459.

A quoted title, a volume, an issue and pages make it an article, with 12(3). The 3 is gone, and PMLA is
taken for a place. `Logos: Journal of the World Publishing Community` goes the same way.

**6. The start of a journal's name is put in the title.** With styles/harvard.style:

    Smith, J. (1998). Sleep in rats. Nature reviews. Neuroscience, 12(3), 451-459.
    → … 'Sleep in rats. Nature reviews', Neuroscience, 12(3), pp. 451–459.

The journal is "Nature reviews. Neuroscience", as PubMed writes it, and Neuroscience is another one.
`Journal of experimental psychology. General` becomes the journal General, and `Physical review. E` the
journal E. `The Lancet. Oncology` is rightly set aside.

**7. The II or IV after a given name or a surname becomes initials.** With styles/harvard.style:

    Henry Ford II, Sleep (London: Penguin, 1998).
    → [Henry Ford 1998] Henry Ford, I. I. (1998) Sleep. London: Penguin.
    Smith, John II. Sleep. London: Penguin, 1998.
    → [Smith 1998] Smith, J. I. I. (1998) Sleep. London: Penguin.

They should be "Ford, H., II", labelled Ford 1998, and "Smith, J., II", as `Smith, John, II` is.

**8. A year that was typed is reported as missing.** `Smith J. Sleep in rats. Brain. 1998 Mar;12 Spec
No:451-9.` is listed with the title "Sleep in rats. Brain", the journal "1998 Mar;12 Spec" and the issue
451-9. The report says that it has no year, volume or pages, against rule 4, and the exit code is 1.
Without the month it's rightly set aside.

### For the owner to decide
README.md names each of these gaps, and I saw each give a wrong entry with no flag. Should they be set
aside, though more good entries would be set aside with them?

| Typed | Listed with |
|-|-|
| `Smith J. Pain, "The Fifth Sign," Brain 12 (1998): 451.` | the label Pain 1998 |
| `Cormac Ó Gráda, Famine: A Short History (Princeton: …, 2009).` | the label Gráda 2009, and the particle as an initial |
| `Brown, P. T. S. Eliot. London: Penguin, 1998.` | the author P. T. S. Brown, and the title Eliot |
| `Berg, P. Van der Sleep. London: Penguin, 1998.` | the particles in the title |
| `Bank of England and Peter Hall. Sleep. London: Penguin, 1998.` | one author |
| `Thanh Le, Sleep. Part II. Leeds: Ash, 1998.` | Sleep as a given name |
| `Sleep: A History. London: Penguin, 1998.` | the author Sleep, and no report that the author is missing |
| `B. Lee, Jo Orr. Boston, MA: Ash, 1998.` | the title Jo Orr, and no report that the title is missing |
| `Smith, J. (1998). Sleep. Brain, 12, 451, 459-62.` | the issue 451 |
| `Smith, J. (1998). Sleep. Harper, Row.` | the place Row |
| `Abel, Nina. "Naps." In Poems, W. W. Norton, 1998, pp. 21-8.` | the book "Poems, W", from "W. Norton" |
| `Abel, Nina. "Naps." Sudbury, Ash Press, 1998, pp. 21-8.` | a book called Sudbury |
| `Abel, N. (1998) Naps in Rest, edited by Bo Lee. Leeds: Ash, pp. 21-8.` | the book and its editor in the title |
| `Abel, N. (1998). Naps. In Proceedings of Sleep (pp. 1-9). Barcelona.` | the publisher Barcelona |
| `Smith, J. (1998). Sleep. London: Penguin.`, with `Rest. Leeds: Ash.` indented below | one book, "Sleep. London: Penguin. Rest" |

One more follows from the use of braces, and README.md doesn't warn of it: a title's own braces are
dropped, so the crystal plane in `Twinning on {10-12} planes` is printed as 10-12. Should braces inside
a title be kept?
