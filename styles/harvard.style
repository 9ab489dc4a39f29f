# Harvard, with each entry's label in front.
article = [[{label}]] {authors} ({year}) '{title}', {journal}, {volume}[({issue})], {pages}.[ {link}]
book = [[{label}]] {authors} ({year}) {title}.[ {edition} edn.] [{place}: ]{publisher}[, vol. {volume}][, {pages}].[ {link}]
chapter = [[{label}]] {authors} ({year}) '{title}', in [{editors}{editor_mark} ]{book_title}.[ {edition} edn.] [{place}: ]{publisher}[, vol. {volume}], {pages}.[ {link}]
page_prefix = "p. "
pages_prefix = "pp. "
