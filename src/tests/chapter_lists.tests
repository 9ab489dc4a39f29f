// Each form of a chapter, through the whole command. chapter.tests has the hard cases.
import server/scenarios
import ./command { expect_list, no_chapter_line }

test "chapters are read in Vancouver's, APA's, Harvard's and Springer's forms" with scenarios {
  expect_list(
    typed: [
      "Meltzer PS, Kallioniemi A, Trent JM. Chromosome alterations in human solid tumors. In: Vogelstein B, Kinzler KW, editors. The genetic basis of human cancer. New York: McGraw-Hill; 2002. p. 93-113.",
      "Aron, L., Botella, M., & Lubart, T. (2019). Culinary arts: Talent and their development. In R. F. Subotnik, P. Olszewski-Kubilius, & F. C. Worrell (Eds.), The psychology of high performance (pp. 345-59). American Psychological Association. https://doi.org/10.1037/0000120-016",
      "Smith, J. (1998) 'Sleep in rats', in van der Berg, P. (ed.) The resting brain. 2nd edn. London: Penguin, pp. 451-9.",
      "Orr C, Poe D (2006) Waking in mice. In: Lee B, de la Cruz M (eds) Handbook of sleep. Springer, Berlin, pp 1101-9",
    ],
    listed: [
      "C | Aron et al. 2019 | Aron, L., Botella, M. and Lubart, T. | Culinary arts: Talent and their development | Subotnik, R. F., Olszewski-Kubilius, P. and Worrell, F. C. (eds.) | The psychology of high performance | American Psychological Association | 345–359 | https://doi.org/10.1037/0000120-016",
      "C | Meltzer et al. 2002 | Meltzer, P. S., Kallioniemi, A. and Trent, J. M. | Chromosome alterations in human solid tumors | Vogelstein, B. and Kinzler, K. W. (eds.) | The genetic basis of human cancer | New York | McGraw-Hill | 93–113",
      "C | Orr and Poe 2006 | Orr, C. and Poe, D. | Waking in mice | Lee, B. and de la Cruz, M. (eds.) | Handbook of sleep | Berlin | Springer | 1101–1109",
      "C | Smith 1998 | Smith, J. | Sleep in rats | van der Berg, P. (ed.) | The resting brain | 2nd | London | Penguin | 451–459",
    ],
  )
}

test "chapters are read in Chicago's, MLA's, IEEE's and Nature's forms" with scenarios {
  expect_list(
    typed: [
      `Thoreau, Henry David. "Walking." In The Making of the American Essay, edited by John D'Agata, 167–95. Minneapolis: Graywolf Press, 2016.`,
      `Kelly, John D. 2010. "Seeing Red." In Anthropology and Global Counterinsurgency, edited by Beatrice Jauregui, Sean T. Mitchell, and Jeremy Walton, 67-83. Chicago: University of Chicago Press.`,
      "Peter Brown, “The Holy Man,” in Saints and Their Cults, ed. Bo Lee and Jo Orr (London: Faber, 1982), 103-52.",
      `Harris, Muriel. "Talk to Me: Engaging Reluctant Writers." A Tutor's Guide: Helping Writers One to One, edited by Ben Rafoth, Heinemann, 2000, pp. 24-34.`,
      `G. O. Young, "Synthetic structure of industrial plastics," in Plastics, 2nd ed., vol. 3, J. Peters, Ed. New York, NY, USA: McGraw-Hill, 1964, pp. 15-64.`,
      "Fox, D. & Roy, E. Dreams of birds. in Animal Sleep (eds Lee, B. & Orr, C.) 21-8 (Springer, 2004).",
    ],
    listed: [
      "C | Brown 1982 | Brown, P. | The Holy Man | Lee, B. and Orr, J. (eds.) | Saints and Their Cults | London | Faber | 103–152",
      "C | Fox and Roy 2004 | Fox, D. and Roy, E. | Dreams of birds | Lee, B. and Orr, C. (eds.) | Animal Sleep | Springer | 21–28",
      "C | Harris 2000 | Harris, M. | Talk to Me: Engaging Reluctant Writers | Rafoth, B. (ed.) | A Tutor's Guide: Helping Writers One to One | Heinemann | 24–34",
      "C | Kelly 2010 | Kelly, J. D. | Seeing Red | Jauregui, B., Mitchell, S. T. and Walton, J. (eds.) | Anthropology and Global Counterinsurgency | Chicago | University of Chicago Press | 67–83",
      "C | Thoreau 2016 | Thoreau, H. D. | Walking | D'Agata, J. (ed.) | The Making of the American Essay | Minneapolis | Graywolf Press | 167–195",
      "C | Young 1964 | Young, G. O. | Synthetic structure of industrial plastics | Peters, J. (ed.) | Plastics | 2nd | vol. 3 | New York, NY, USA | McGraw-Hill | 15–64",
    ],
  )
}

test "a title in quotation marks or braces needs no comma before the in of an edited book"
    with scenarios {
  expect_list(
    typed: [
      "Bourdieu, P. (1986) 'The forms of capital' in Richardson, J. (ed.) Handbook of Theory. New York: Greenwood, pp. 241-58.",
      "Hall, S. (1996) ‘Identity in question’ In: S. Hall and P. du Gay (eds) Cultural Identity. London: Sage, pp. 1-17.",
      "Abel, Nina. 1998. “Naps” in Animal Sleep, edited by Bo Lee and Jo Orr, 121–28. Leeds: Ash.",
      `Orr, C. (2001) {Sleep in rats} in Lee, B. (ed.) Rest. 2nd edn. London: Penguin, pp. 451-9.`,
    ],
    listed: [
      "C | Abel 1998 | Abel, N. | Naps | Lee, B. and Orr, J. (eds.) | Animal Sleep | Leeds | Ash | 121–128",
      "C | Bourdieu 1986 | Bourdieu, P. | The forms of capital | Richardson, J. (ed.) | Handbook of Theory | New York | Greenwood | 241–258",
      "C | Hall 1996 | Hall, S. | Identity in question | Hall, S. and du Gay, P. (eds.) | Cultural Identity | London | Sage | 1–17",
      "C | Orr 2001 | Orr, C. | Sleep in rats | Lee, B. (ed.) | Rest | 2nd | London | Penguin | 451–459",
    ],
  )
}

test "with no comma before its in, a book stays one, and an unquoted chapter is set aside"
    with scenarios {
  expect_list(
    typed: [
      "Abel, N. (1998) 'Hamlet' in Performance. London: Penguin, pp. 1-9.",
      "Baum, A. (1998) Sleep in Rats (2nd ed.). London: Penguin.",
      "Cole, D. (1986) The forms of capital in Richardson, J. (ed.) Handbook of Theory. New York: Greenwood, pp. 241-58.",
      "Dunn E. The forms of capital In: Richardson J, editor. Handbook of theory. New York: Greenwood; 1986. p. 241-58.",
      "Eve, F. (1998) Sleep in North America, edited by Bo Lee. London: Penguin.",
    ],
    listed: [
      "B | Abel 1998 | Abel, N. | 'Hamlet' in Performance | London | Penguin | 1–9",
      "B | Baum 1998 | Baum, A. | Sleep in Rats | 2nd | London | Penguin",
      "B | Eve 1998 | Eve, F. | Sleep in North America, edited by Bo Lee | London | Penguin",
    ],
    reported: ["line 3: set aside", "line 4: set aside"],
  )
}

test "the pages of a chapter may come before its in" with scenarios {
  expect_list(
    typed: [
      `Granovetter, Mark. 1992. "Economic Action." Pp. 53-81 in The Sociology of Economic Life, edited by M. Granovetter and R. Swedberg. Boulder, CO: Westview.`,
      "Geertz, Clifford. 1973. “Thick Description.” Pp. 3–30 in The Interpretation of Cultures. New York: Basic Books.",
      "Abel, N. 1998. Naps. Pages 121-8 in B. Lee and A. van der Berg, editors. Rest. Ash Press, Leeds.",
      "Smith, J. (1998) 'Sleep', pp. 1101-9 in B. Lee (ed.) Rest. Leeds: Ash.",
    ],
    listed: [
      "C | Abel 1998 | Abel, N. | Naps | Lee, B. and van der Berg, A. (eds.) | Rest | Leeds | Ash Press | 121–128",
      "C | Geertz 1973 | Geertz, C. | Thick Description | The Interpretation of Cultures | New York | Basic Books | 3–30",
      "C | Granovetter 1992 | Granovetter, M. | Economic Action | Granovetter, M. and Swedberg, R. (eds.) | The Sociology of Economic Life | Boulder, CO | Westview | 53–81",
      "C | Smith 1998 | Smith, J. | Sleep | Lee, B. (ed.) | Rest | Leeds | Ash | 1101–1109",
    ],
  )
}

test "pages before an in are expanded or refused as others are, and must be the only ones"
    with scenarios {
  expect_list(
    typed: [
      `Abel, N. 1998. "Naps." Pp. 459-1 in Rest, edited by B. Lee. Leeds: Ash.`,
      `Baum, A. 1998. "Naps." Pp. 21-8 in Rest, edited by B. Lee. Leeds: Ash, pp. 30-5.`,
      "Cole, D. 1998. Naps. Pp. 451-9 in Rest, edited by B. Lee. Leeds: Ash.",
    ],
    listed: ["C | Cole 1998 | Cole, D. | Naps | Lee, B. (ed.) | Rest | Leeds | Ash | 451–459"],
    reported: ["line 1: set aside: the pages run backwards", "line 2: set aside"],
  )
}

test "MLA's chapter needs neither an In nor editors" with scenarios {
  expect_list(
    typed: [
      `Poe, Edgar Allan. "The Raven." The Complete Poems, Penguin Books, 1998, pp. 21-28.`,
      "Kincaid, Jamaica. “Girl.” At the Bottom of the River, Vintage, 1983, pp. 3-5.",
      `Abel, Nina. "Naps." Collected Essays, 2nd ed., Oxford UP, 1998, pp. 121-28.`,
      `Orr, Jo. "Dreams." {Poems, Tales, and Essays}, U of Chicago P, 2001, pp. 451-9.`,
    ],
    listed: [
      "C | Abel 1998 | Abel, N. | Naps | Collected Essays | 2nd | Oxford UP | 121–128",
      "C | Kincaid 1983 | Kincaid, J. | Girl | At the Bottom of the River | Vintage | 3–5",
      "C | Orr 2001 | Orr, J. | Dreams | Poems, Tales, and Essays | U of Chicago P | 451–459",
      "C | Poe 1998 | Poe, E. A. | The Raven | The Complete Poems | Penguin Books | 21–28",
    ],
  )
}

test "a quoted title and one publisher is a book, and with an issue it's an article"
    with scenarios {
  expect_list(
    typed: [
      `Abel, Nina. "Naps." Ash Press, Leeds, 1998, pp. 21-28.`,
      `Baum, Ann. "Naps." Sage Publications, Inc., 1998, pp. 21-28.`,
      `Cole, Dan. "Naps." Media, Culture & Society, vol. 12, no. 3, 1998, pp. 21-28.`,
      `Dunn, Eve. "Naps." Poems, Tales, and Essays, Oxford UP, 1998, pp. 21-28.`,
    ],
    listed: [
      "B | Abel 1998 | Abel, N. | Naps | Leeds | Ash Press | 21–28",
      "B | Baum 1998 | Baum, A. | Naps | Sage Publications, Inc. | 21–28",
      "A | Cole 1998 | Cole, D. | Naps | Media, Culture & Society | 12(3) | 21–28",
    ],
    reported: ["line 4: set aside"],
  )
}

test "an article or a book isn't taken for a chapter" with scenarios {
  expect_list(
    typed: [
      "Abel, N. (1998). Sleep. In Vitro, 12, 451-9.",
      "Baum, A. (1998). Sleep. In search of rest. London: Penguin.",
      `Cole, D. (1998). {Sleep. In Search of Rest}. London: Penguin, pp. 21-8.`,
      "Dunn, E., & Orr, C. (Eds.). (1998). Rest. London: Penguin.",
      "M. Hagan, Neural Network Design. Boston, USA: PWS, 1996.",
      `B. Lee, {Deep Learning}. Boston, USA: Ash, 1998`,
    ],
    listed: [
      "A | Abel 1998 | Abel, N. | Sleep | In Vitro | 12 | 451–459",
      "B | Baum 1998 | Baum, A. | Sleep. In search of rest | London | Penguin",
      "B | Cole 1998 | Cole, D. | Sleep. In Search of Rest | London | Penguin | 21–28",
      "B | Dunn and Orr 1998 | Dunn, E. and Orr, C. (eds.) | Rest | London | Penguin",
      "B | Hagan 1996 | Hagan, M. | Neural Network Design | Boston, USA | PWS",
      "B | Lee 1998 | Lee, B. | Deep Learning | Boston, USA | Ash",
    ],
  )
}

test "what a chapter lacks is reported" with scenarios {
  expect_list(
    typed: [
      "Smith, J. (1998). Naps. In B. Lee (Ed.), Rest (pp. 1-9).",
      `"Sleep." In Rest, edited by Bo Lee, 451-9. London: Penguin, 1998.`,
      "Fox, D. in Animal Sleep (ed. Orr, C.) 21-8 (Springer, 2004).",
      "Abel, N. (2001). Dreams. In B. Lee (Ed.), Night. London: Penguin.",
    ],
    listed: [
      "C | Abel 2001 | Abel, N. | Dreams | Lee, B. (ed.) | Night | London | Penguin | [pages?]",
      "C | Fox 2004 | Fox, D. | [title?] | Orr, C. (ed.) | Animal Sleep | Springer | 21–28",
      "C | [authors?] 1998 | [authors?] | Sleep | Lee, B. (ed.) | Rest | London | Penguin | 451–459",
      "C | Smith 1998 | Smith, J. | Naps | Lee, B. (ed.) | Rest | [publisher?] | 1–9",
    ],
    reported: [
      "line 1: Smith 1998 has no publisher",
      "line 2: [authors?] 1998 has no authors",
      "line 3: Fox 2004 has no title",
      "line 4: Abel 2001 has no pages",
    ],
  )
}

test "a chapter that is in doubt, or has run into another entry, is set aside" with scenarios {
  expect_list(
    typed: [
      "Abel, N. (1998). Sleep. In Rats. In Mice (pp. 1-9). London: Penguin.",
      `Baum, A. (1998). {Sleep. In Rats}. In Mice (pp. 1-9). London: Penguin.`,
      "Cole, D. (1998). Sleep. In B. Lee (Ed.), Rest (pp. 459-1). London: Penguin.",
      `Dunn, Eve. "Sleep." In Rest, edited by Bo Lee, translated by Jo Orr, 21-8. London: Penguin, 1998.`,
      `A. Vaswani et al., "Attention is all you need," in Proc. NeurIPS, 2017, pp. 5998-6008.`,
      "Fox D. Naps. In: Lee B, editor. Rest. Leeds: Ash; 1998. p. 1-9.",
      "    Roy E. Dreams. Mind. 2001;7:21-8.",
      "Gray, H. (1999). Waking. Gut, 4, 11-9.",
      "    Hall, P. (1998). Naps. In B. Lee (Ed.), Rest (pp. 1-9). Leeds: Ash.",
    ],
    listed: ["C | Baum 1998 | Baum, A. | Sleep. In Rats | Mice | London | Penguin | 1–9"],
    reported: [
      "line 1: set aside: the title could end",
      "line 3: set aside: the pages run backwards",
      "line 4: set aside: it seems to be a chapter that names a translator",
      "line 5: set aside",
      "line 6: set aside",
      "line 8: set aside",
    ],
  )
}

test "a chapter is set aside if the style has no line for it" with scenarios {
  expect_list(
    typed: [
      "Smith, J. (1998). Zinc and rest. Brain, 12, 451-9.",
      "Smith J. Naps. In: Lee B, editor. Rest. Leeds: Ash; 1998. p. 1-9.",
    ],
    listed: ["A | Smith 1998 | Smith, J. | Zinc and rest | Brain | 12 | 451–459"],
    reported: ["line 2: set aside: the style has no chapter line"],
    style_text: no_chapter_line,
  )
}

test "a chapter's editors are written in a layout of their own" with scenarios {
  expect_list(
    typed: [
      "Abel N, Fox D. Naps. In: van der Berg P, Orr C, editors. Rest. Leeds: Ash; 2001. p. 21-8.",
      "Baum, A. (1998). Why do we sleep? In B. Lee (Ed.), Handbook of sleep (4th ed., Vol. 2, pp. 451-9). Guilford Press.",
      "Cole D. Dreams. In: Zed C, Lee B, von Neumann J, editors. Rest. Leeds: Ash; 2001. p. 31-8.",
      "Dunn E. Waking. In: Zed C, et al., editors. Night. Leeds: Ash; 2003. p. 5-12.",
      "Kuhn, T. S. (1977). Objectivity. In The essential tension (pp. 320-39). Chicago: University of Chicago Press.",
    ],
    listed: [
      "Abel, N., & Fox, D. (2001). Naps. In P. van der Berg & C. Orr (Eds.), *Rest* (pp. 21–28). Ash.",
      "Baum, A. (1998). Why do we sleep? In B. Lee (Ed.), *Handbook of sleep* (4th ed., Vol. 2, pp. 451–459). Guilford Press.",
      "Cole, D. (2001). Dreams. In C. Zed, B. Lee, & J. von Neumann (Eds.), *Rest* (pp. 31–38). Ash.",
      "Dunn, E. (2003). Waking. In C. Zed et al. (Eds.), *Night* (pp. 5–12). Ash.",
      "Kuhn, T. S. (1977). Objectivity. In *The essential tension* (pp. 320–339). University of Chicago Press.",
    ],
    style_text: [
      `article = {authors} ({year}). {title}. *{journal}*, {volume}, {pages}.`,
      `book = {authors} ({year}). *{title}*. {publisher}.`,
      `chapter = {authors} ({year}). {title}. In [{editors}{editor_mark}, ]*{book_title}* ([{edition} ed., ][Vol. {volume}, ]{pages}). {publisher}.`,
      `editor_name = {initials} {surname}`,
      `last_separator = ", & "`,
      `editor_pair_separator = " & "`,
      `editor = " (Ed.)"`,
      `editors = " (Eds.)"`,
      `pages_prefix = "pp. "`,
    ].join("\n"),
  )
}
