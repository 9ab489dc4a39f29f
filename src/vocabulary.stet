// The words that help where punctuation and position aren't enough. Most are in lower case.
import unicode
import ./words { Word, join, word_set }

pub const particles = word_set("""
  van von der den de del della delle dello degli dei di da das do dos du des la le las los ter ten
  te op het 't ’t zu zum zur vom af av al el bin ibn ben st dal dalla dalle dela delos vande vanden
  vander van't van’t
  """)

// These stand for one given name. They have their capitals, since TH is two initials.
pub const long_initials = word_set("""
  Ch Cs Dj Dm Dz Fr Gh Gy Ia Iu Ja Ju Kh Lj Nj Ph Sh Sz Th Ts Vl Wm Ya Ye Yo Yu Zh Zs
  """)

pub const surnames_like_initials = word_set("Ja Ju Ya Ye Yo Yu")

// An initial such as Yu. mostly goes with a surname that ends in one of these.
pub const russian_endings = [
  "ov", "ova", "ev", "eva", "sky", "skii", "skiy", "skaya", "enko", "vich",
]

pub const organization_words = word_set("""
  academy administration agency alliance association authority bank board bureau center centers
  centre centres collaboration collaborators college commission committee consortium corporation
  council department federation force foundation fund government group inc institute institutes
  institution investigators laboratory ltd ministry museum nations network office organisation
  organization panel parliament programme project services society statistics survey team trust
  union university
  """)

// These are in the names of journals, and seldom in those of publishers.
pub const journal_words = word_set("""
  acta annals archives bulletin gazette j journal letters magazine proceedings quarterly review
  reviews revista revue transactions zeitschrift
  """)

// A sentence that has one of these could begin a journal's name, as "Nature reviews." does.
const journal_openers = word_set("journal journals reviews")

pub fn has_journal_opener(words: [Word]) -> Bool {
  words.any(word => {
    letters = unicode.trim_where(word.core, c => not unicode.is_letter(c))
    not word.is_braced and journal_openers.has(letters.lower_ascii())
  })
}

// These number a part of a work, so no place has one.
pub const divisions = word_set("book part vol volume")

// No journal or publisher has a name this long.
pub const max_source_words = 30

// These say what a publisher is. The other publisher's words are mostly people's names.
pub const trade_words = word_set("""
  books editions éditions editorial press publications publisher publishers publishing verlag co inc
  ltd sons
  """)

// These end the name of a firm, whose partners may have commas between them.
pub const firm_words = word_set("co inc ltd sons")

const publisher_names = word_set("""
  addison-wesley allen blackwell bloomsbury brill elsevier erlbaum faber freeman gallimard
  gruyter guilford harper harpercollins knopf longman macmillan mcgraw-hill methuen mosby norton
  o'reilly palgrave pearson penguin polity prentice prentice-hall routledge sage saunders scribner
  springer springer-verlag suhrkamp verso vintage wiley wiley-blackwell
  """)

// Returns true if the word at `at` shows that the words name a publisher. MLA's "Oxford UP" and "U
// of Chicago P" only count in capitals.
pub fn is_publisher_word(words: [Word], at: Int) -> Bool {
  word = words[at]
  if word.is_braced { return false }
  word.is_in(trade_words)
    or word.is_in(publisher_names)
    or word.core == "UP"
    or (word.core == "P" and " {join(words[..at])}".contains(" U of "))
}

pub fn names_publisher(source: [Word]) -> Bool {
  for at in 0..source.size {
    if is_publisher_word(source, at) { return true }
  }

  false
}

pub const max_town_words = 3  // As in Upper Saddle River.

// Towns in which many books are published. A hyphen stands for a space.
pub const towns = word_set("""
  abingdon albany amsterdam ann-arbor athens austin baltimore barcelona basel basingstoke beijing
  berkeley berlin bloomington boca-raton boston boulder bristol brussels buenos-aires cambridge cham
  chapel-hill chicago chichester copenhagen delhi dordrecht dublin durham edinburgh englewood-cliffs
  frankfurt garden-city geneva glasgow hamburg harlow harmondsworth heidelberg hoboken hong-kong
  indianapolis ithaca leeds leiden leipzig liverpool london los-angeles madison madrid manchester
  melbourne milan minneapolis montreal moscow munich new-delhi new-haven new-york oslo oxford paris
  philadelphia princeton rome san-diego san-francisco seattle singapore stanford stockholm stuttgart
  sydney the-hague thousand-oaks tokyo toronto vienna washington zurich
  """)

// The states, counties and countries that often follow a town. New York is likelier to be the town.
pub const regions = word_set("""
  alabama arizona australia austria belgium brazil california canada china colorado connecticut
  denmark england essex finland florida france georgia germany hampshire illinois india indiana iowa
  ireland israel italy japan kansas kent kentucky louisiana maine maryland massachusetts mexico
  michigan middlesex minnesota missouri nebraska netherlands new-hampshire new-jersey new-mexico
  new-zealand north-carolina norway ohio oklahoma ontario oregon oxon pennsylvania poland portugal
  rhode-island russia scotland south-africa south-carolina spain suffolk surrey sussex sweden
  switzerland tennessee texas the-netherlands united-kingdom united-states utah vermont virginia
  wales wisconsin
  """)

// These are in the titles of a meeting's proceedings, which often have a place and no publisher.
pub const meeting_words = word_set("""
  conf conference congress meeting proc proceedings symp symposium workshop
  """)

// After an "In", these are likely to go on with a title that begins there, as "In Search of" does.
pub const words_after_in = word_set("""
  defence defense honor honour memory my our praise pursuit quest search their
  """)

// A stop after one of these is usually inside a journal's name.
pub const journal_abbreviations = word_set("""
  acad adv agric am amer anal anat anim ann annu anthropol appl arch assoc astron astrophys behav
  biochem biol biomed biophys biotechnol bot br bull can cardiol chem chim clin cogn commun comp
  comput curr dev dis ecol econ educ endocrinol eng engl entomol environ epidemiol eur evol exp front
  gen genet geogr geol geophys hist hum immunol ind infect inf inorg inst int intern j jpn lett
  linguist lond mater math mech med meteorol microbiol mod mol nat natl neurol neurophysiol neurosci
  nucl nutr oncol opin opt org pathol pediatr pharm pharmacol phil philos phys physiol polit proc
  prog psychiatr psychol q rep res rev sci soc sociol stat struct stud surg syst technol theor trans
  trop vet virol zool
  """)

// A stop after one of these never ends a title.
pub const short_forms = word_set("cf dr e.g ft i.e mr mrs ms mt prof st sta ste univ v vs")

// The small words that stay in lower case within a proper name.
pub const linking_words = word_set("a an and at et for für in of on the to und upon y e i d' l'")

// Returns true if the words are capitalized as a name is, as in "Journal of the Royal Society".
pub fn is_proper_name(words: [Word]) -> Bool { not words.any(word => is_ordinary(word)) }

// Returns true for a word in lower case that a proper name would capitalize.
pub fn is_ordinary(word: Word) -> Bool {
  word.is_lower_case() and not word.is_in(linking_words) and not word.is_in(particles)
}
