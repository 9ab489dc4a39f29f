// The words that help where punctuation and position aren't enough. All are in lower case.
import ./words { Word, word_set }

pub const particles = word_set("""
  van von der den de del della delle dello degli dei di da das do dos du des la le las los ter ten
  te op het 't ’t zu zum zur vom af av al el bin ibn ben st
  """)

pub const organization_words = word_set("""
  academy administration agency alliance association authority bank board bureau center centers
  centre centres collaboration collaborators college commission committee consortium corporation
  council department federation force foundation fund government group inc institute institutes
  institution investigators laboratory ltd ministry museum nations network office organisation
  organization panel parliament programme project services society statistics survey team trust
  union university
  """)

// The small words that stay in lower case within a proper name.
const linking_words = word_set("a an and at et for für in of on the to und upon y e i d' l'")

// Returns true if the words are capitalized as a name is, as in "Journal of the Royal Society".
pub fn is_proper_name(words: [Word]) -> Bool { not words.any(word => is_ordinary(word)) }

// Returns true for a word in lower case that a proper name would capitalize.
pub fn is_ordinary(word: Word) -> Bool {
  word.is_lower_case() and not word.is_in(linking_words) and not word.is_in(particles)
}
