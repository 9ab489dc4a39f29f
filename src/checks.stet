// The reasons to set an entry aside, besides its having no reading, a tie between readings or a
// span that can't be expanded. There's a list of them for each step of citation.stet, and the lists
// are in the order of those steps. Only the first doubt that is found is reported.
//
// A check returns a Doubt or none. Write a new one in the part for its subject, and add it to a
// list.
part checks/authors, checks/chapters, checks/numbers, checks/titles

import ./body
import ./breaks
import ./chapter
import ./choice { doubt_between }
import ./credits
import ./doubt { Doubt, unreadable }
import ./editor_marks
import ./initials
import ./names { NameList }
import ./opening { Opening }
import ./places
import ./reading { Reading }
import ./second_entry
import ./vocabulary { has_journal_opener }
import ./volumes
import ./words { Span, Word, between, split, word_set }
import ./work { Authors, Year }

// Step 1, before any reading.
pub fn of_entry(words: [Word]) -> Doubt? { unclear_authors_above(words) }

// Step 2, if the entry was read as a chapter. It then skips steps 3 to 5.
pub fn of_chapter(words: [Word], chosen: Reading) -> Doubt? {
  rival_opening_of_chapter(words, chosen) else title_or_source(words, try chosen.container?.title)
}

// Step 3, before an article or a book is read from these openings.
pub fn of_openings(words: [Word], openings: [Opening]) -> Doubt? {
  start = opening.earliest_title_start(openings) else 0
  unread_chapter(words, start + try collection_start(words[start..]))
}

// Step 3 for a book whose publisher is in brackets, and whose `head` is its authors and its title.
// Such a book skips step 4.
pub fn of_head(words: [Word], head: [Word], openings: [Opening]) -> Doubt? {
  start = opening.earliest_title_start(openings) else 0
  at = try (collection_start(head[start..]) else container_start(head[start..]))
  unread_chapter(words, start + at)
}

// Step 4, on where the fields of an article or a book end, by punctuation or by a usual form.
pub fn of_field_ends(words: [Word], chosen: Reading) -> Doubt? {
  rival_opening(words, chosen)
    else title_or_town(words, chosen)
    else last_author_as_title(words, chosen)
    else title_or_source(words, between(chosen.opening.end, chosen.title_end))
}

// Step 4 has one more check if the reading was chosen by punctuation, among these openings.
pub fn of_punctuation(words: [Word], chosen: Reading, openings: [Opening]) -> Doubt? {
  of_field_ends(words, chosen) else source_as_title(words, chosen, openings)
}

// Step 5, on whether an article or a book could be a chapter after all.
pub fn of_kind(words: [Word], chosen: Reading, above: Authors) -> Doubt? {
  hidden_chapter(words, chosen, above) else hidden_anthology(words, chosen, above)
}

// Step 5 if the entry is in doubt already. Returns a doubt that tells the editor more.
pub fn of_doubt(words: [Word], found: Doubt, above: Authors) -> Doubt? {
  if found.reason is :unreadable_rest { anthology_with_volume(words, above) } else { none }
}

// Step 6, on the reading that was chosen, whatever its kind. Most new checks belong here.
pub fn of_reading(words: [Word], chosen: Reading, above: Authors) -> Doubt? {
  second_entry.find(words, chosen, above)
    else long_initial(words, chosen)
    else co_author_in_title(words, chosen)
    else journal_in_title(words, chosen)
    else doubtful_authors(chosen)
    else doubtful_editors(chosen)
    else two_years(chosen)
    else years_as_volume(chosen)
    else bare_volume_of_book(chosen)
    else in_before_source(chosen)
}
