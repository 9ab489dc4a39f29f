# Notes

## Open questions
- **What is title order?** The spec doesn't say. We follow the common style guides: case, accents,
  punctuation and a leading "A", "An" or "The" are ignored, and "Part 2" comes before "Part 10".
- **Do J. Smith and K. Smith share letters?** Their labels would both be "Smith 1998", so they
  become 1998a and 1998b by title, even if that puts b above a in the list.
- **Is a chapter a book citation?** We take it not to be, and set it aside.

## Rules that must always hold
1. Different works never share an author-year label.
2. Letter suffixes follow title order.
3. Authors keep their order and their name particles.
4. A missing field is flagged, and never invented.
5. An entry with more than one plausible reading is set aside, with the doubtful part marked.
6. A shortened page span is expanded to the pages that were meant, and never runs backwards.
7. No entry vanishes: each one is in the list, or the report says why it isn't.
