// The labels and the order of a whole list, and which of its entries are one work.
import server/scenarios
import ./command { expect_list }

test "the list is sorted by a third and a fourth author before the year" with scenarios {
  expect_list(
    typed: [
      "Lee A, Orr B, Zed C. Ants. Gut. 1998;4:451-",
      "    9.",
      "Lee A, Orr B, Poe C, Roy E. Bats. Gut. 1999;5:1-9.",
      "Lee A, Orr B, Poe C, Fox D. Cats.",
      "    Gut. 2000;6:1-9.",
      "Lee A, Orr B, Poe C. Dogs. Gut. 2001;7:1-9.",
      "Lee A, Orr B. Eels. Gut. 2002;8:1-9.",
    ],
    listed: [
      "A | Lee and Orr 2002 | Lee, A. and Orr, B. | Eels | Gut | 8 | 1–9",
      "A | Lee et al. 2001 | Lee, A., Orr, B. and Poe, C. | Dogs | Gut | 7 | 1–9",
      "A | Lee et al. 2000 | Lee, A., Orr, B., Poe, C. and Fox, D. | Cats | Gut | 6 | 1–9",
      "A | Lee et al. 1999 | Lee, A., Orr, B., Poe, C. and Roy, E. | Bats | Gut | 5 | 1–9",
      "A | Lee et al. 1998 | Lee, A., Orr, B. and Zed, C. | Ants | Gut | 4 | 451–459",
    ],
  )
}

test "a chapter shares letters with other works, and is known by its book too" with scenarios {
  expect_list(
    typed: [
      "Smith, J. (1998). Zinc and rest. Brain, 12, 451-9.",
      "Smith, J. (1998). The middle of the night. In B. Lee (Ed.), Awake (pp. 21-8). London: Penguin.",
      "———. (1998). Dreams. London: Penguin.",
      "Lee, B. (Ed.). (1998). Awake. London: Penguin.",
      "Smith J. The middle of the night. In: Lee B, editor. Awake. London: Penguin; 1998. p. 21-28.",
      "Orr, C. (1998). Preface. In B. Lee (Ed.), Awake (pp. 1-4). London: Penguin.",
      "Orr, C. (1998). Preface. In B. Lee (Ed.), Asleep (pp. 1-4). London: Penguin.",
    ],
    listed: [
      "B | Lee 1998 | Lee, B. (ed.) | Awake | London | Penguin",
      "C | Orr 1998a | Orr, C. | Preface | Lee, B. (ed.) | Asleep | London | Penguin | 1–4",
      "C | Orr 1998b | Orr, C. | Preface | Lee, B. (ed.) | Awake | London | Penguin | 1–4",
      "B | Smith 1998a | Smith, J. | Dreams | London | Penguin",
      "C | Smith 1998b | Smith, J. | The middle of the night | Lee, B. (ed.) | Awake | London | Penguin | 21–28",
      "A | Smith 1998c | Smith, J. | Zinc and rest | Brain | 12 | 451–459",
    ],
    reported: [
      "line 5: left out, since it repeats line 2",
      "line 7: kept, but it has the same authors, year and title as line 6",
    ],
  )
}

test "a chapter is the same work in each of its forms, and shares letters with others"
    with scenarios {
  expect_list(
    typed: [
      "Smith, J. (1998) 'Waking' in Lee, B. (ed.) Rest. Leeds: Ash, pp. 21-8.",
      "Smith, J. (1998). Sleep. Gut, 12, 451-9.",
      `Smith, J. 1998. "Waking." Pp. 21-28 in Rest, edited by B. Lee. Leeds: Ash.`,
      `Smith, J. "Dreams." Collected Essays, Penguin, 1998, pp. 1-9.`,
    ],
    listed: [
      "C | Smith 1998a | Smith, J. | Dreams | Collected Essays | Penguin | 1–9",
      "A | Smith 1998b | Smith, J. | Sleep | Gut | 12 | 451–459",
      "C | Smith 1998c | Smith, J. | Waking | Lee, B. (ed.) | Rest | Leeds | Ash | 21–28",
    ],
    reported: ["line 3: left out, since it repeats line 1"],
  )
}

const label_and_title = "article = \{label}: \{title}\nbook = \{label}: \{title}"

test "a style may file a name without its particles, and join a label with its own mark"
    with scenarios {
  expect_list(
    typed: [
      "Cole, D. (1998). Naps. Gut, 4, 1-9.",
      "van der Berg, P., & Lee, B. (1998). Rest. Gut, 4, 11-9.",
      "Abel, N. (1998). Sleep. London: Penguin.",
    ],
    listed: ["Abel 1998: Sleep", "van der Berg & Lee 1998: Rest", "Cole 1998: Naps"],
    style_text: "{label_and_title}\nsort_by_particles = no\nlabel_separator = \" & \"",
  )
}

test "undated works come first and those in press last, each with letters of their own"
    with scenarios {
  expect_list(
    typed: [
      "Lee, B. (in press). Zinc. Gut, 4, 1-9.",
      "Lee, B. (1998). Naps. London: Penguin.",
      "Lee, B. (n.d.). Rest. London: Penguin.",
      "Lee, B. (n.d.). The ants. London: Penguin.",
      "Lee, B. (forthcoming). Bats. London: Penguin.",
    ],
    listed: [
      "Lee n.d.-a: The ants",
      "Lee n.d.-b: Rest",
      "Lee 1998: Naps",
      "Lee in press-a: Bats",
      "Lee in press-b: Zinc",
    ],
    style_text: label_and_title,
  )
}

test "letters ignore accents, count a title's number by its value and replace those that were typed"
    with scenarios {
  expect_list(
    typed: [
      "1. Müller, A. (1998a). Trial 10 of melatonin. Gut, 4, 1-9.",
      "[2] Muller, A. (1998b). Trial 2 of melatonin. Gut, 4, 11-9.",
      "• Abel, N. (1998). Naps. London: Penguin.",
    ],
    listed: [
      "Abel 1998: Naps",
      "Muller 1998a: Trial 2 of melatonin",
      "Müller 1998b: Trial 10 of melatonin",
    ],
    reported: [
      "line 1: typed as 1998a, and is now Müller 1998b",
      "line 2: typed as 1998b, and is now Muller 1998a",
    ],
    style_text: label_and_title,
  )
}
