// A particle stays with its author, wherever it was typed, or the entry is set aside.
import server/scenarios
import ../citation
import ../report
import ../vocabulary { particles }
import ../words { split }
import ./command { expect_list }
import ./outcomes { expect_doubt, expect_right_or_marked, read }
import ./samples { run }

test "particles after an initial go back to the surname, with their capitals" with scenarios {
  expect_list(
    typed: [
      "Berg, P. Van der (1999). Sleep in rats. Gut, 12, 451-9.",
      "Mises, L. Von (1949). Human Action. New Haven: Yale University Press.",
      "Beauvoir, S. De, & Smith, J. (1953). Rest. Mind, 7(2), 21-8.",
      "Berg, P. van der (1999). Awake. Gut, 12, 460-9.",
    ],
    listed: [
      "A | De Beauvoir and Smith 1953 | De Beauvoir, S. and Smith, J. | Rest | Mind | 7(2) | 21–28",
      "A | van der Berg 1999a | van der Berg, P. | Awake | Gut | 12 | 460–469",
      "A | Van der Berg 1999b | Van der Berg, P. | Sleep in rats | Gut | 12 | 451–459",
      "B | Von Mises 1949 | Von Mises, L. | Human Action | New Haven | Yale University Press",
    ],
  )
}

test "a particle that could be a middle name is set aside" with scenarios {
  expect_list(
    typed: [
      "Beauvoir, Simone De. The Second Sex. New York: Knopf, 1953.",
      "Nguyen, Thi Van. Rice. London: Penguin, 2001.",
      "Beethoven, Ludwig van. Letters. London: Penguin, 1961.",
    ],
    listed: ["B | van Beethoven 1961 | van Beethoven, L. | Letters | London | Penguin"],
    reported: [">>Beauvoir, Simone De.<< The", ">>Nguyen, Thi Van.<< Rice"],
  )
}

test "a settled name, a sole given name and a title keep their words" with scenarios {
  expect_list(
    typed: [
      "De Beauvoir, Simone. The Second Sex. New York: Knopf, 1953.",
      `Nguyen, Thi {Van}. Rice. London: Penguin, 2001.`,
      "Morrison, Van. Lit Up Inside. London: Faber, 2014.",
      "Gehlen, A. Der Mensch. Berlin: Springer, 1940.",
    ],
    listed: [
      "B | De Beauvoir 1953 | De Beauvoir, S. | The Second Sex | New York | Knopf",
      "B | Gehlen 1940 | Gehlen, A. | Der Mensch | Berlin | Springer",
      "B | Morrison 2014 | Morrison, V. | Lit Up Inside | London | Faber",
      "B | Nguyen 2001 | Nguyen, T. V. | Rice | London | Penguin",
    ],
  )
}

// Each way to go on from the last word of a name, with the authors that it adds.
table Sequel | text: Str                         | authors: Str {
  year       | " (1998). Sleep. Penguin."        | ""
  bare_year  | ", 1998. Sleep. Penguin."         | ""
  stop       | ". Sleep. Penguin, 1998."         | ""
  comma      | ", Sleep. Penguin, 1998."         | ""
  colon      | ": Sleep. Penguin, 1998."         | ""
  quotation  | ", “Sleep,” Penguin, 1998."       | ""
  coauthor   | " & Lee, B. Sleep. Penguin, 1998" | "+Lee B"
  serial     | ", and Bo Lee. Sleep. Sage, 1998" | "+Lee B"
  others     | " et al. Sleep. Penguin, 1998."   | " et al."
  editor     | ", ed. Sleep. Penguin, 1998."     | " (ed.)"
}

test "particles after an initial come back in front, whatever follows them" {
  typed = each("von", "Von", "VON", "Du", "Van der", "van Der", "De La")
  (given, initials) = each(("P.", "P"), ("P.J.", "PJ"), ("Piet J.", "PJ"))
  sequel = each(Sequel.all)
  result = run("Berg, {given} {typed}{sequel.text}")
  if sequel is :comma and given == "Piet J." {
    // A comma only ends names that have nothing but initials.
    expect result.references.is_empty() and report.describe(result.flags[0]).contains(">>")
    return
  }

  expect result.flags.map(flag => report.describe(flag)) == []
  expect result.texts()[0].starts_with("{typed} Berg {initials}{sequel.authors}|1998|Sleep|")
}

// A name's first word may be a given name, as in Van Morrison, and so may Al, Ben and Bin.
test "a particle anywhere else in a name is kept whole, or the name is marked" {
  word = each(particles.keys().filter(each => each is not "al" | "ben" | "bin"))
  capitalized = word.first_bytes(1).upper_ascii() + word.trim_prefix(word.first_bytes(1))
  for particle in [word, capitalized] {
    for shape in [
      "Berg, P. _",
      "Berg, Piet _",
      "Berg, P. _ J.",
      "Berg, Piet _ Jan",
      "Berg, _ der",
      "Berg P _",
      "Piet _ Berg",
      "Piet _ J. Berg",
    ] {
      name = shape.replace("_", particle)
      result = run("{name} (1998). Sleep. Penguin.")
      if result.texts() is [reference] {
        expect reference.cut('|').0.words().has(particle)
      } else {
        // "Berg, van der" has no given name, so it can't be read at all.
        is_name = shape != "Berg, _ der" or particle != word
        expect report.describe(result.flags[0]).contains(if is_name { ">>{name}<<" } else { ">>" })
      }
    }
  }
}

// These are written out by hand, since the program's own list can't show what it lacks.
test "a particle stays with its author, whether or not the program knows it" {
  particle = each("van't", "van’t", "vander", "vanden", "dal", "dalla", "d'", "dell’", "al-", "el-")
  capitalized = particle.first_bytes(1).upper_ascii() + particle[1..]
  for typed in [particle[..], capitalized[..]] {
    for name in ["Berg, P. {typed}", "Berg, Piet {typed}"] {
      expect_right_or_marked("{name} (1998). Sleep. Penguin.", "{typed} Berg P|1998|Sleep|Penguin")
    }
  }

  for word in [particle, "sem"] {
    for typed in [
      "B. Lee, P. {word} Berg, Sleep in rats, Brain 12 (1998) 1-9.",
      "Lee, B., Berg, P. {word}. Sleep in rats. Brain 12, 1-9 (1998).",
      "Lee, B., Berg, P. {word}. Sleep in Rats. Brain 12, 1-9 (1998).",
    ] {
      title = if typed.contains("Rats") { "Sleep in Rats" } else { "Sleep in rats" }
      expect_right_or_marked(typed, "Lee B+{word} Berg P|1998|{title}|Brain|12||1–9")
    }
  }
}

test "any particle may be a surname in Vancouver's list of one or two" {
  word = each(particles.keys().filter(each => each.is_ascii() and not each.has('\'')))
  name = "{word.first_bytes(1).upper_ascii()}{word[1..]} XY"
  for authors in [name[..], "{name}, Lee BA"[..], "Lee BA, {name}"[..]] {
    expect run("{authors}. Sleep in rats. Brain. 1998;12(3):451-9.").texts()
      == ["{authors.replace(", ", "+")}|1998|Sleep in rats|Brain|12|3|451–459"]
  }
}

test "a particle is told from initials and from a title" {
  expect_doubt(:particle, "Lee, Ann, and >>Maria Da C. Silva.<< 1998. Sleep. Leeds: Ash.")
  expect_doubt(:particle, ">>S. DE BEAUVOIR<< (1998). Sleep. Leeds: Ash.")
  expect read("Lee, John DE. 1998. Sleep. Leeds: Ash.").authors.names[0].given
    == ["John", "D.", "E."]

  expect_doubt(:authors_end, "Lee, J. >>La,<< Ce and Nd in rocks. Nature 12, 451-9 (1998).")
  for title in ["Ten", "De novo synthesis", "Van der Waals forces", "La Mer, Le Ciel"] {
    expect read("Lee, J. {title}. London: Penguin, 1998.").title == title
  }
}

test "an author with a particle isn't taken for the start of a title" {
  expect citation.read(
    split("T. Le, P. van der Berg, and Bo Lee, Sleep in rats. Leeds: Ash, 1998.")
  ) fails _
  expect_doubt(
    :unreadable_head,
    ">>T. Le, P. van der Berg, and M. de la Cruz<< (Leeds: Ash, 1998).",
  )
}

test "a particle isn't cut to an initial, or left in the title" {
  expect read("Hoff, J. H. Van't (1884). Études. Amsterdam: Muller.").authors.names[0].surname
    == "Van't Hoff"
  expect_doubt(:particle, ">>Alembert, J. D'<< (1751). Discours. Paris: Briasson.")
  expect read("B. Lee, L. dal Molin, Sleep in rats, Brain 12 (1998) 1-9.").title == "Sleep in rats"
}
