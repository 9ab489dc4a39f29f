import ./work { Authors, Name, Year }

fn work(surnames: [Str], title: Str, year: Year? = :dated(1998, "")) -> Work {
  Work {
    kind: :book,
    authors: Authors { names: surnames.map(surname => Name { surname }) },
    year,
    title,
  }
}

fn shown(works: [Work]) -> Text { assign(works, " and ").map(label => label.text()).join("; ") }

test "a label names one or two authors" {
  works = [work(["van Dam"], "X"), work(["Lee", "Orr"], "X"), work(["Lee", "Orr", "Poe"], "X")]
  expect shown(works) == "van Dam 1998; Lee and Orr 1998; Lee et al. 1998"
}

test "letters follow title order, and not the order or the letters that were typed" {
  works = [
    work(["Lee"], "Bats", :dated(1998, "a")),
    work(["Lee"], "The ants"),
    work(["Orr"], "Asps"),
  ]
  expect shown(works) == "Lee 1998b; Lee 1998a; Orr 1998"
}

test "works by different people are told apart if their labels look alike" {
  expect shown([work(["Lee", "Orr", "Poe"], "Y"), work(["Lee", "Sim", "Tao"], "X")])
    == "Lee et al. 1998b; Lee et al. 1998a"
  expect shown([work(["Müller"], "X"), work(["MULLER"], "Y")]) == "Müller 1998a; MULLER 1998b"
  expect shown([work(["Lee and Orr"], "X"), work(["Lee", "Orr"], "X")])
    == "Lee and Orr 1998a; Lee and Orr 1998b"
}

test "works with no year or no author are told apart" {
  expect shown([work(["Lee"], "X", :undated), work(["Lee"], "Y", :undated)])
    == "Lee n.d.-a; Lee n.d.-b"
  expect shown([work([], "X", none), work([], "Y", none)])
    == "[authors?] [year?]-a; [authors?] [year?]-b"
}

test "letters go on past z" {
  labels = assign(List.filled_by(703, at => work(["Lee"], "Part {at}")), " and ")
  expect [0, 25, 26, 27, 701, 702].map(at => labels[at].suffix)
    == ["a", "z", "aa", "ab", "zz", "aaa"]
}

type Small = Int where 0 <= it <= 2
data Sample { author: Small, year: Small, title: Small }

test "labels match a plain count of the works that come first" (samples: List<Sample>) {
  works = samples.map(
    each => work(["Lee{each.author}"], "Part {each.title}", :dated(1990 + each.year, ""))
  )
  for at, label in assign(works, " and ") {
    this = samples[at]
    var alike = 0, before = 0
    for index, other in samples {
      if other.author != this.author or other.year != this.year { continue }
      alike += 1
      if (other.title, index) < (this.title, at) { before += 1 }
    }

    alphabet = "abcdefghijklmnopqrstuvwxyz".char_list().map(c => "{c}")
    suffixes = alphabet + alphabet.flat_map(first => alphabet.map(second => "{first}{second}"))
    expect label.text()
      == "Lee{this.author} {1990 + this.year}{if alike == 1 { "" } else { suffixes[before] }}"
  }
}

test "a surname that ends like a year doesn't take another work's label" {
  works = [
    work(["Lee"], "X", :in_press),
    work(["Lee"], "Y", :in_press),
    work(["Lee in"], "X", :in_press),
    work(["Lee 1998a"], "X"),
    work(["[authors?]"], "X", none),
    work([], "Y", none),
  ]
  expect shown(works[..4]) == "Lee in press-a; Lee in press-b; Lee in in press; Lee 1998a 1998"
  expect shown(works[4..]) == "[authors?] [year?]-a; [authors?] [year?]-b"
}
