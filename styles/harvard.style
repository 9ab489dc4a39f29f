# Harvard, with each entry's label in front.
article = [[{label}]] {authors} ({year}) '{title}', {journal}, {volume}[({issue})], pp. {pages}.[ {link}]
book = [[{label}]] {authors} ({year}) {title}.[ {edition} edn.] [{place}: ]{publisher}[, vol. {volume}][, pp. {pages}].[ {link}]
