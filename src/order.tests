import ./work { Authors }

fn by(surnames: [Str], year: Year = :dated(1998, "")) -> Work {
  Work { kind: :book, authors: Authors { names: surnames.map(surname => Name { surname }) }, year }
}

fn is_rising(works: [Work], skips_particles: Bool = false) -> Bool {
  keys = works.map(work => work_key(work, skips_particles))
  keys.is_sorted() and Set.of(keys).size == keys.size
}

test "titles are ordered without their case, accents or leading article" {
  titles = ["A-levels", "The apple", "Éclair", "“Eggs”", "Part 2", "Part 10", "A zebra"]
  expect titles.reversed().sorted_by(title => title_key(title)) == titles.list()
}

test "works are ordered by each author in turn, and then by year" {
  expect is_rising([
    by(["Brown"]),
    by(["Brown", "Adams"]),
    by(["Browning"]),
    by(["Ørsted"]),
    by(["Pope"]),
  ])
  expect is_rising([
    by(["Lee"], :undated),
    by(["Lee"], :dated(1850, "b")),
    by(["Lee"]),
    by(["Lee"], :in_press),
  ])
}

test "a particle counts, unless the style skips it" {
  expect is_rising([by(["Cole"]), by(["van der Berg"])])
  expect is_rising([by(["van der Berg"]), by(["Cole"]), by(["Van Dyke"])], skips_particles: true)
}

test "a name has an initial for each given name" {
  name = Name { surname: "Silva", given: ["Jean-Paul", "É.", "da", "J.-P."] }
  expect name.initials() == ["J.-P.", "É.", "da", "J.-P."]
}

test "only a real article is skipped, and a number counts by its value wherever it is" {
  titles = [
    "5th wave", "21st wave", "A. thaliana roots", "Bats", "CD4 cells", "CD10 cells", "Thé vert",
    "Up",
  ]
  expect titles.reversed().sorted_by(title => title_key(title)) == titles.list()
}

// These are in order, and none is an article.
table Lead | text: Str {
  genus    | "A."
  grave    | "À"
  level    | "A-level"
  year     | "Ân"
  bats     | "Bats"
  tea      | "Thé"
  zoo      | "“Zoo”"
}

table Article | text: Str {
  absent      | ""
  short       | "A "
  long        | "an "
  quoted      | "“The "
}

data Heading { article: Article, lead: Lead, number: u16, zeros: Bool }

test "titles are in the order of their words and numbers, whatever article comes first" (
  a: Heading,
  b: Heading,
  is_joined: Bool,
) {
  keys = [a, b].map(each => {
    number = each.number.zero_pad(if each.zeros { 6 } else { 1 })
    title_key("{each.article.text}{each.lead.text} CD{if is_joined { "" } else { " " }}{number}")
  })

  // "A." and "À" are the same but for an accent and a stop.
  places = [a, b].map(each => (max(Int(each.lead), Int(Lead.grave)), each.number))
  expect (keys[0] < keys[1]) == (places[0] < places[1])
}
