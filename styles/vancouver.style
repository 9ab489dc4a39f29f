# Vancouver's punctuation, in name-year order.
article = {authors}. {title}. {journal}. {year};{volume}[({issue})]:{pages}.[ {link}]
book = {authors}. {title}.[ {edition} ed.] {place}: {publisher}; {year}.[ Vol. {volume}.][ p. {pages}.][ {link}]
chapter = {authors}. {title}. In: [{editors}{editor_mark}. ]{book_title}.[ {edition} ed.][ Vol. {volume}.] {place}: {publisher}; {year}. p. {pages}.[ {link}]
name = {surname} {bare_initials}
last_separator = ", "
et_al = ", et al."
editor = ", editor"
editors = ", editors"
dash = -
page_digits = 1
