# APA, with Markdown's italics.
article = {authors}. ({year}). {title}. *{journal}*, *{volume}*[({issue})], {pages}.[ {link}]
book = {authors}. ({year}). *{title}*[ ({edition} ed.)][, vol. {volume}][, pp. {pages}]. {publisher}.[ {link}]
last_separator = ", & "
label_separator = " & "
et_al = ", et al."
editor = " (Ed.)"
editors = " (Eds.)"
