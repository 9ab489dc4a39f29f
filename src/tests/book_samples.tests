// The parts of known books, which tests type by hand in each form.
import ../work { Authors, Name, Work }

pub table Publisher | text: Str {
  word              | "Springer"
  press             | "Harvard University Press"
  company           | "John Wiley & Sons, Inc."
  partners          | "Little, Brown Books"
  short             | "Oxford UP"
  short_around      | "U of Chicago P"
  short_long        | "State U of New York P"
  abbreviated       | "Cambridge Univ. Press"
  abbreviated_first | "Univ. of Chicago Press"
  acronym           | "MIT Press"
}

pub table Place | text: Str {
  city          | "New York"
  state         | "Cambridge, MA"
  saint         | "St. Louis"
  dotted        | "Washington, D.C."
  santa         | "Sta. Barbara"
  campus        | "Univ. Park"
}

pub fn book(publisher: Publisher, place: Place) -> Work {
  Work {
    kind: :book,
    authors: Authors { names: [Name { surname: "Lee", given: ["B."] }] },
    year: :dated(1998, ""),
    title: "Sleep in Rats",
    source: publisher.text,
    place: place.text,
  }
}

pub table Byline | text: Str                                  | authors: Str {
  full           | "Peter Brown,"                             | "Brown P."
  full_stop      | "Peter Brown."                             | "Brown P."
  initial        | "P. Brown,"                                | "Brown P."
  middle         | "Thomas S. Kuhn,"                          | "Kuhn T.S."
  particle       | "Simone de Beauvoir,"                      | "de Beauvoir S."
  pair           | "Thomas S. Kuhn and Ann Lee,"              | "Kuhn T.S.+Lee A."
  three          | "Peter Brown, John A. Smith, and Ann Lee," | "Brown P.+Smith J.A.+Lee A."
  initialed      | "P. Brown, J. Smith and A. Lee,"           | "Brown P.+Smith J.+Lee A."
  others         | "Peter Brown et al.,"                      | "Brown P."
  editor         | "Peter Brown, ed.,"                        | "Brown P."
  inverted       | "Brown, Peter."                            | "Brown P."
  commas         | "Brown, Peter,"                            | "Brown P."
  prefixed       | "De Beauvoir, Simone."                     | "De Beauvoir S."
  moved          | "Mises, L. Von,"                           | "Von Mises L."
  nature         | "Brown, P., Smith, J. & Lee, A."           | "Brown P.+Smith J.+Lee A."
  harvard        | "Brown, P.,"                               | "Brown P."
  vancouver      | "Brown P, Lee AB."                         | "Brown P.+Lee A.B."
  body           | "World Bank,"                              | "World Bank "
}
