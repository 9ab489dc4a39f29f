// A DOI, an address or the like is kept apart from the other fields.
import server/scenarios
import ./command { expect_list }
import ./samples { Sample, Source, Typing, Year, run }

const links: List<Text> = [
  "https://doi.org/10.1000/x1",
  "doi:10.1016/0006-8993(98)00123-4",
  "doi: 10.1016/0006-8993(98)00123-4. PMID: 123",
  "DOI 10.1002/(SICI)1097-0258(19980430)17:8<857::AID-SIM777>3.0.CO;2-E",
  "Epub 4 Mar 2010",
  "ISBN 0 19 852663 6",
  "Retrieved 4 Jan. 2020, from http://a.example/b",
  "Accessed May 4, 2020. http://a.example/b",
  "Available at: https://a.example/b (Accessed: 4 May 2021)",
]

test "a link changes no other field, even if the title has a link's words" {
  sample = Sample { source: each(Source.bare, :imprint), typing: each(Typing.all) }
  for title in ["Sleep in rats", "Accessible EPUB 3", "The ISBN 13 standard", "Available light"] {
    typed = sample.typed().replace(sample.title.text, title)
    expected = sample.expected().replace(sample.title.text, title)
    expect run(typed).texts() == [expected]
    for link in links {
      result = run("{typed} {link}")
      expect result.texts() == [expected] and result.references[0].work.link == link
    }
  }
}

test "Nature's year may come after the link" (year: Year) {
  sample = Sample { source: :dotted, typing: :nature, date: :dated(year) }
  result = run(sample.typed().replace(" ({year}).", "; {links[0]} ({year})."))
  expect result.texts() == [sample.expected()] and result.references[0].work.link == links[0]
}

test "a link is printed as typed, after an organization, a suffix or a supplement" with scenarios {
  expect_list(
    typed: [
      "World Health Organization. (2020). Sleep. Geneva: WHO Press. Retrieved May 4, 2021, from https://a.example/b",
      "King ML Jr, Lee B. Sleep in rats. Gut. 1998 Mar;12(Suppl 2):S45-9. doi:10.1000/x1",
    ],
    listed: [
      "King and Lee 1998 | King, M. L., Jr. and Lee, B. | Sleep in rats | Gut | 12(Suppl 2) | S45–S49 | doi:10.1000/x1",
      "World Health Organization 2020 | World Health Organization | Sleep | Geneva: WHO Press | Retrieved May 4, 2021, from https://a.example/b",
    ],
    style_text: [
      `article = {label} | {authors} | {title} | {journal} | {volume}[({issue})] | {pages}[ | {link}]`,
      `book = {label} | {authors} | {title} | [{place}: ]{publisher}[ | {link}]`,
    ].join("\n"),
  )
}
