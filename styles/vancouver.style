# Vancouver's punctuation, in name-year order.
article = {authors}. {title}. {journal}. {year};{volume}[({issue})]:{pages}.[ {link}]
book = {authors}. {title}.[ {edition} ed.] {place}: {publisher}; {year}.[ Vol. {volume}.][ p. {pages}.][ {link}]
name = {surname} {bare_initials}
last_separator = ", "
et_al = ", et al."
editor = ", editor"
editors = ", editors"
dash = -
