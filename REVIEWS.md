# Reviews

Bugs 1, 3, 4, 6 and 9 have been mended since, within the limits that README.md gives. The article at the
end of bug 1 is still cut. The owner has decided that the gaps in both tables stay, and so do those in
the questions after them.

## 2027-01-07, of 1a1d604

Tried through the built program: about 500 entries typed by hand in the usual styles, with odd names,
titles, journals and numbers; repeats, ties, dashes for authors and wrapped lines; and the gaps that
README.md names. 400,000 damaged entries gave no panic. 3,000 authors in one entry, 2,000 entries on
one line and 20,000 works with one author and year each took under 2 s. No two works shared a label,
and no entry vanished. The bugs are all in how an entry is read.

### Bugs, worst first
Each line of input is a list by itself. Unless it says otherwise, the program reported nothing and
exited with 0. Setting the entry aside would be a right answer too (rule 5 in NOTES.md).

**1. Part of a book's title is lost, if a comma comes before the place.** It happens when the title has
a stop or a question mark inside it. With styles/apa.style:

    Smith, J. (1998) John F. Kennedy and Europe, London: Penguin.
    → Smith, J. (1998). *John F*. Penguin.
    Smith, J. (1998) The U.S. Army in Europe, London: Penguin.
    → Smith, J. (1998). *The U.S.*. Penguin.
    Dahl, R. (1961) Who Governs? Democracy and Power in an American City, New Haven: Yale University Press.
    → Dahl, R. (1961). *Who Governs?*. Yale University Press.

Each title should run to the last comma, as it does in `Sleep in Rats, London: Penguin`. This is a
common Harvard form. The rest of the title is listed as the place ("Kennedy and Europe, London"), which
this style doesn't print. Two such books, `John F. Dulles` and `John F. Kennedy and Europe`, are
reported to have the same title. An article is cut likewise: `Smith, J., 1998. Who sleeps? A Survey,
World Development 12, 451-9.` gets the journal "A Survey, World Development".

**2. A title is cut at its first comma, if it ends with a word such as Math or Front.**

    Smith, J. (1998). Gender, Race, and Math. New York: Routledge.
    → Smith, J. (1998). *Gender*. Routledge.                                        (apa.style)
    Boaler, J. (1998). Girls, Boys, and Math. Educational Leadership, 12(3), 451-9.
    → … 'Girls', Boys, and Math. Educational Leadership, 12(3), pp. 451–459.        (harvard.style)

These are plain APA, and each title ends at its stop. `Gender, Memory and the Home Front. Journal of
Social History, 12, 451-9` is cut to "Gender" too. In lower case, `Gender, anxiety, and math. Journal of
Education, 12(3), 451-9` has its journal put in the title, and is reported to have none.

**3. MLA's book with a volume is cut between "vol." and its number.** With styles/apa.style:

    Rampersad, Arnold. The Life of Langston Hughes. 2nd ed., vol. 2, Oxford UP, 2002.
    → Rampersad, A. (2002). *The Life of Langston Hughes. 2nd ed., vol*. 2, Oxford UP.

It should have the edition 2nd, the volume 2 and the publisher Oxford UP, since README.md says that
MLA's usual forms are read. It gets the publisher "2, Oxford UP". The same happens to `Wellek, René. A
History of Modern Criticism. Vol. 5, Yale UP, 1986.` and `Bowlby, J. (1969) Attachment and Loss, vol. 1,
Hogarth Press, London.` With the volume last, as in `Smith J. Sleep. 2nd ed. London: Penguin; 1998. Vol.
2.`, which is the sample Vancouver style's own form, the title becomes "Sleep. 2nd ed".

**4. An article's number is expanded into pages that don't exist.** With styles/harvard.style:

    Smith, J. (2020). Sleep in rats. mBio, 11(3), Article e00512-20.
    → … 'Sleep in rats', mBio, 11(3), pp. e00512–e00520.

It should stay e00512-20, which "Article" marks as one number. Nothing is to be invented, and a span is
expanded to the pages that were meant (rules 4 and 6). mBio and J Virol number their articles this
way, with the year last. Vancouver's `J Clin Microbiol. 2018;56(3):e01405-17` becomes e01405–e01417,
though there only the zeros in front hint that it isn't a span.

**5. An article is listed as a book, and loses its issue.** With styles/harvard.style:

    Smith, John. "Sleep." PMLA: Publications of the Modern Language Association, vol. 12, no. 3, 1998, pp. 451-9.
    → … Sleep. PMLA: Publications of the Modern Language Association, vol. 12, pp. 451–459.

A quoted title, a volume, an issue and pages make it an article, with 12(3). The 3 is gone, and PMLA is
taken for a place. `Logos: Journal of the World Publishing Community` goes the same way.

**6. The start of a journal's name is put in the title.** With styles/harvard.style:

    Smith, J. (1998). Sleep in rats. Nature reviews. Neuroscience, 12(3), 451-459.
    → … 'Sleep in rats. Nature reviews', Neuroscience, 12(3), pp. 451–459.

The journal is "Nature reviews. Neuroscience", as PubMed writes it, and Neuroscience is another one.
`Journal of experimental psychology. General` becomes the journal General, and `Physical review. E` the
journal E. `The Lancet. Oncology` is rightly set aside.

**7. The II or IV after a given name or a surname becomes initials.** With styles/harvard.style:

    Henry Ford II, Sleep (London: Penguin, 1998).
    → [Henry Ford 1998] Henry Ford, I. I. (1998) Sleep. London: Penguin.
    Smith, John II. Sleep. London: Penguin, 1998.
    → [Smith 1998] Smith, J. I. I. (1998) Sleep. London: Penguin.

They should be "Ford, H., II", labelled Ford 1998, and "Smith, J., II", as `Smith, John, II` is.

**8. A year that was typed is reported as missing.** `Smith J. Sleep in rats. Brain. 1998 Mar;12 Spec
No:451-9.` is listed with the title "Sleep in rats. Brain", the journal "1998 Mar;12 Spec" and the issue
451-9. The report says that it has no year, volume or pages, against rule 4, and the exit code is 1.
Without the month it's rightly set aside.

### For the owner to decide
README.md names each of these gaps, and I saw each give a wrong entry with no flag. Should they be set
aside, though more good entries would be set aside with them?

| Typed | Listed with |
|-|-|
| `Smith J. Pain, "The Fifth Sign," Brain 12 (1998): 451.` | the label Pain 1998 |
| `Cormac Ó Gráda, Famine: A Short History (Princeton: …, 2009).` | the label Gráda 2009, and the particle as an initial |
| `Brown, P. T. S. Eliot. London: Penguin, 1998.` | the author P. T. S. Brown, and the title Eliot |
| `Berg, P. Van der Sleep. London: Penguin, 1998.` | the particles in the title |
| `Bank of England and Peter Hall. Sleep. London: Penguin, 1998.` | one author |
| `Thanh Le, Sleep. Part II. Leeds: Ash, 1998.` | Sleep as a given name |
| `Sleep: A History. London: Penguin, 1998.` | the author Sleep, and no report that the author is missing |
| `B. Lee, Jo Orr. Boston, MA: Ash, 1998.` | the title Jo Orr, and no report that the title is missing |
| `Smith, J. (1998). Sleep. Brain, 12, 451, 459-62.` | the issue 451 |
| `Smith, J. (1998). Sleep. Harper, Row.` | the place Row |
| `Abel, Nina. "Naps." In Poems, W. W. Norton, 1998, pp. 21-8.` | the book "Poems, W", from "W. Norton" |
| `Abel, Nina. "Naps." Sudbury, Ash Press, 1998, pp. 21-8.` | a book called Sudbury |
| `Abel, N. (1998) Naps in Rest, edited by Bo Lee. Leeds: Ash, pp. 21-8.` | the book and its editor in the title |
| `Abel, N. (1998). Naps. In Proceedings of Sleep (pp. 1-9). Barcelona.` | the publisher Barcelona |
| `Smith, J. (1998). Sleep. London: Penguin.`, with `Rest. Leeds: Ash.` indented below | one book, "Sleep. London: Penguin. Rest" |

One more follows from the use of braces, and README.md doesn't warn of it: a title's own braces are
dropped, so the crystal plane in `Twinning on {10-12} planes` is printed as 10-12. Should braces inside
a title be kept?

## 2027-01-07, a second review, of c0ebd9f

The code is the same, so the bugs above stand and aren't repeated. Tried through the built program:
about 600 more entries, mostly odd initials and particles, abbreviated journals, dates in titles and
entries with no volume; sorting, letters and repeats; each sample style's output read back in; list
marks, invisible characters, UTF-16, a CRLF style and a full disk; and more of README.md's gaps. Nothing
panicked. Chapters with 5,000 authors and 5,000 editors, and 5,000 entries run together, took under 1 s.

### Bugs, worst first
The style is styles/harvard.style, and the program reported nothing and exited with 0, unless it says
otherwise. For a misread entry, setting it aside would be a right answer too.

**9. A name with an initial of two letters loses its surname or its co-author.**

    A. Yu. Kitaev, "Anyons," Ann. Phys., vol. 303, pp. 2-30, 2003.
    → [Yu 2003] Yu, A. (2003) 'Kitaev, "Anyons,"', Ann. Phys., 303, pp. 2–30.
    Ivanov, A. Yu. & Lee, B. Sleep in rats. Brain 12, 451-459 (1998).
    → [Ivanov 1998] Ivanov, A. (1998) 'Yu. & Lee, B. Sleep in rats', Brain, 12, pp. 451–459.
    Wm. James, Psychology (New York: Holt, 1890).
    → [Wm 1890] Wm (1890) James, Psychology. New York: Holt.
    Ovchinnikov YuA, Abdulaev NG. Sleep in rats. Brain. 1998;12:451-9.
    → [Ovchinnikov YuA 1998] Ovchinnikov YuA, A. N. G. (1998) 'Sleep in rats', Brain, 12, pp. 451–459.

The labels should be Kitaev 2003, Ivanov and Lee 1998, James 1890, and Ovchinnikov and Abdulaev 1998
(rule 3). Yu., Ya. and Th. are usual in physics, and YuA is PubMed's form. `Wang X-m, Lee B.` becomes
one person too, and `Wang X-m.`, which the sample Vancouver style itself prints, gets the label X-m.

**10. An abbreviated journal after a comma is cut at its first stop.**

    Smith, J. (2003) Sleep in rats, J. Biol. Chem. 303, 2-30.
    → [Smith 2003] Smith, J. (2003) 'Sleep in rats, J', Biol. Chem., 303, pp. 2–30.
    Smith, J., 2003. Sleep in rats, Phys. Rev. Lett. 303, 2-30.
    → [Smith 2003] Smith, J. (2003) 'Sleep in rats, Phys', Rev. Lett., 303, pp. 2–30.

The title is "Sleep in rats", and the journals are J. Biol. Chem. and Phys. Rev. Lett. Unlike in bug 1,
the title needs no stop of its own. With `Lett.,` the second is rightly set aside.

**11. An article with no volume yet is listed as a book, if its journal has a colon.** With
styles/apa.style, which prints no place, half of the journal's name is lost:

    Lee, B. (in press). Sleep in rats. Circulation: Heart Failure.
    → Lee, B. (in press). *Sleep in rats*. Heart Failure.

The journal is "Circulation: Heart Failure", and its volume and pages should be flagged as missing
(rule 4). It has no known town or publisher's word, so it's at least in doubt (rule 5). The same happens
with a quoted title and "forthcoming", or with a year and a DOI, as APA cites an article that is online
early. `Journal of Experimental Psychology: General` is read rightly.

**12. Dates at the end of a book's title become its chapter's pages.**

    Abel, N. (1998) 'Naps', in Lee, B. (ed.) Europe, 1000-1300. London: Penguin.
    → [Abel 1998] Abel, N. (1998) 'Naps', in Lee, B. (ed.) Europe. London: Penguin, pp. 1000–1300.

The book is "Europe, 1000-1300", and the missing pages should be flagged, not invented (rule 4).
README.md says that pages which could be years need their `pp.`, but that only holds from 1400 on. APA's
and Chicago's forms do the same. `Wickham, C. (2005). Kings and Queens, in England, 400-800. Oxford:
Oxford University Press.` is a book, and becomes a chapter of "England".

**13. A co-author with particles that aren't all known goes into the title.**

    J. Smith, M. aan het Rot, "Sleep in rats," Brain, vol. 12, pp. 451-459, 1998.
    → [Smith 1998] Smith, J. (1998) 'M. aan het Rot, "Sleep in rats,"', Brain, 12, pp. 451–459.

It should be by Smith and aan het Rot (rule 3). README.md only warns of a rare particle with a capital.
`Smith, J., aan het Rot, M., Sleep in rats, Brain 12, 451-459 (1998).` does the same.

**14. A short surname in capitals is spelled out as initials.**

    Karl MARX, Das Kapital (Paris: Gallimard, 1998).
    → [Karl 1998] Karl, M. A. R. X. (1998) Das Kapital. Paris: Gallimard.
    WANG Wei, LI Na. Sleep in rats. Brain, 1998, 12(3): 451-459.
    → [Wei and Na 1998] Wei, W. A. N. G. and Na, L. I. (1998) 'Sleep in rats', Brain, 12(3), pp. 451–459.

The capitals mark the surnames, as French and Chinese lists do, so the labels should be MARX 1998 and
WANG and LI 1998. `Max WEBER` is read rightly.

**15. A different work is left out as a repeat.** These two lines are one list:

    Smith, John. 1998a. "Editorial." Brain 12 (Spring): 1-2.
    Smith, John. 1998b. "Editorial." Brain 12 (Fall): 1-2.

They're in different issues and were typed with different letters, so both should be listed. Only the
first is, as Smith 1998, and the report says "line 2: left out, since it repeats line 1", with exit code
1. So two works share a label (rule 1). Two newspaper columns with one title and page go the same way.
It follows from two lines of NOTES.md: a month is dropped, and entries whose fields agree are one work.

**16. A title is cut inside "U. S.", and others run into their source.**

    Smith, J. (1998). Sleep in the U. S. American Economic Review, 12, 451-9.
    → [Smith 1998] Smith, J. (1998) 'Sleep in the U', S. American Economic Review, 12, pp. 451–459.
    Smith, J. (1968). Sleep in rats. J. comp. physiol. Psychol. 12, 451-459.
    → [Smith 1968] Smith, J. (1968) 'Sleep in rats. J. comp. physiol.', Psychol, 12, pp. 451–459.

The titles are "Sleep in the U. S." and "Sleep in rats". With styles/apa.style, `Lee, B. (1963). Sleep.
Cambridge, Mass. and London: Harvard University Press.` gets the title *Sleep. Cambridge, Mass*.

**17. A book whose edition comes last is reported to have no publisher.**

    Knuth, D. E. (1994). Concrete Mathematics. Reading, MA: Addison-Wesley, 2nd edn.
    → [Knuth 1994] Knuth, D. E. (1994) Concrete Mathematics. Reading, MA: Addison-Wesley. 2nd edn. [publisher?].

The place and the publisher were typed (rule 4), and are put in the title. The exit code is 1. BibTeX's
usual `Addison-Wesley, Reading, MA, 2nd edition, 1994` does the same. Likewise `Smith, J. (in press-a).`,
which the program itself prints, is reported to have no year, and "(in press-a)" begins its title.

**18. The list is out of order.** NOTES.md sorts by each author in turn, and only then by year.
- `Smith, J. et al. (1990)` is filed between Smith's own works of 1980 and 1998. It should follow both,
  as `Smith, J. and Lee, B. (1970)` does.
- With `name = {surname}, {given}`, the list goes "Smith, John. 1980", "Smith, Jane. 1990", "Smith,
  John. 2001". Jane should come first.
- "10,000 nights" gets the letter a and "20 nights" gets b, though a number counts by its value.

**19. An abbreviation loses its last stop.** NOTES.md says that a journal's are kept as typed, but `Smith,
J. Sleep in rats. J. Clin. Invest. 12, 451-459 (1998).` gets the journal "J. Clin. Invest". And
`Cambridge, Mass.: Harvard University Press` is printed with "Mass:".

### For the owner to decide
These gaps are named in README.md, and aren't in the table above. Each gave a wrong entry with no flag.

| Typed | Listed with |
|-|-|
| `Amnesty International (1998). Sleep. London: Penguin.` | the author "International, A." |
| `References`, with `Smith, J. (1998). Sleep in rats. Brain, 12, 451-9.` indented below | the label References Smith 1998 |
| `Smith J. Sleep, Dreams and Time (London: Penguin, 1998).` | the author "Sleep, S. J." |
| `Bo Lee, Holy Men, and Holy Women, A History (London: Penguin, 1998).` | three authors |
| `Smith, J. (1998). "Sleep," She Said. Brain, 12, 451-9.` | the journal "She Said. Brain" |
| `Smith, J. (1998). Sleep. A New History, 12, 451-9.` | the subtitle as its journal |
| `Abel, Nina. "Naps." In Cold Blood, edited by Bo Lee, Penguin, 1998, pp. 21-8.` | the book Cold Blood |
| `Abel, Nina. "Naps." In Rest, edited by Bo Lee, Jo Orr, 1998, pp. 21-8.` | the publisher Jo Orr |

Three more aren't named anywhere:
- Should "Id." and "Ders." set an entry aside, as "Idem" does? `Id. (1999) Rest. London: Penguin.` is
  listed under an author called Id.
- Should a Roman numeral in a title count by its value? "Part IX" gets an earlier letter than "Part V".
- Should a journal whose name ends with a number be in doubt? `boundary 2, 25, 451-9` is listed as the
  journal "boundary", 2(25).
