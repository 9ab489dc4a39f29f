# APA, with Markdown's italics.
article = {authors}. ({year}). {title}. *{journal}*, *{volume}*[({issue})], {pages}.[ {link}]
book = {authors}. ({year}). *{title}*[ ({edition} ed.)][, vol. {volume}][, pp. {pages}]. {publisher}.[ {link}]
chapter = {authors}. ({year}). {title}. In [{editors}{editor_mark}, ]*{book_title}* ([{edition} ed., ][Vol. {volume}, ]pp. {pages}). {publisher}.[ {link}]
editor_name = {initials} {surname}
editor_pair_separator = " & "
last_separator = ", & "
label_separator = " & "
et_al = ", et al."
editor = " (Ed.)"
editors = " (Eds.)"
