// Types known books in each form, by hand, and checks every field that is read from them.
import ./citation
import ./words { split }
import ./work { Authors, Name, Work }

table Publisher | text: Str {
  word          | "Springer"
  press         | "Harvard University Press"
  company       | "John Wiley & Sons, Inc."
  partners      | "Little, Brown Books"
  short         | "Oxford UP"
  short_around  | "U of Chicago P"
  short_long    | "State U of New York P"
}

table Place | text: Str {
  city      | "New York"
  state     | "Cambridge, MA"
  saint     | "St. Louis"
  dotted    | "Washington, D.C."
}

// Fills in a form. A field that ends with a stop takes no second one.
fn typed(form: Str, publisher: Publisher, place: Place) -> Text {
  form.replace("PUBLISHER", publisher.text).replace("PLACE", place.text).replace("..", ".")
}

// Panics with the reason if the entry is set aside.
fn read(text: Str) -> Work {
  citation.read(split(text)) catch doubt { panic("{doubt.reason.message}: {text}") }
}

fn book(publisher: Publisher, place: Place) -> Work {
  Work {
    kind: :book,
    authors: Authors { names: [Name { surname: "Lee", given: ["B."] }] },
    year: :dated(1998, ""),
    title: "Sleep in Rats",
    source: publisher.text,
    place: place.text,
  }
}

// The last stop of "Inc." can't be told from the end of a sentence.
fn without_last_stop(work: Work) -> Work {
  Work { ..work, source: work.source.map(source => source.trim_suffix(".")) }
}

test "a publisher, a place and a year come back from every form" {
  form = each(
    "Lee B. Sleep in Rats. PLACE: PUBLISHER, 1998.",
    "Lee B (1998) Sleep in Rats. PUBLISHER, PLACE",
    "Lee, B., 1998. Sleep in Rats. PUBLISHER, PLACE.",
    "Lee, B. Sleep in Rats. PUBLISHER, PLACE (1998).",
  )

  (publisher, place) = (each(Publisher.all), each(Place.all))
  expect without_last_stop(read(typed(form, publisher, place)))
    == without_last_stop(book(publisher, place))
}

test "a publisher with no place is a book's, and is kept as typed" {
  form = each(
    "Lee, B. Sleep in Rats. PUBLISHER, 1998.",
    "Lee, B. Sleep in Rats. PUBLISHER. 1998.",
    "Lee, B. (1998). Sleep in Rats. PUBLISHER.",
  )

  publisher = each(Publisher.all)
  expect without_last_stop(read(typed(form, publisher, :city)))
    == without_last_stop(Work { ..book(publisher, :city), place: none })
}

// A publisher's own comma could end the title here.
test "they come back when commas are all that separate them" {
  publisher = each(Publisher.all.filter(each => not each.text.has(',')))
  place = each(Place.all)
  expect read(typed("B. Lee, Sleep in Rats, PUBLISHER, PLACE, 1998.", publisher, place))
    == book(publisher, place)
}
