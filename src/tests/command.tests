// Helpers that run the real main on a simulated machine.
import server/scenarios { CommandResult, run_command, write_file }
import ../main

pub const house_style = """
  article = \{label}: \{authors}. \{title}. \{journal} \{volume}[(\{issue})], \{pages}.
  book = \{label}: \{authors}. \{title}. \{publisher}.
  """

pub const clear_list = """
  van der Berg P. The zebra's sleep. Brain. 1998;12(3):451-9.
  Abel, N. (2001). Rest. Penguin.
  Berg, P. van der (1998) 'Waking', Gut, 4, pp. 1101-09.
  """

// The machine has a style in the file "house", and a list in the file "list".
pub fn with_tool(scene: fn()) {
  scenarios.run(
    main.main,
    autostart: false,
    files: [("house", house_style), ("list", clear_list)],
    scene,
  )
}

pub fn refusal(message: Str) -> CommandResult {
  CommandResult { exit_code: 2, stderr: "restyle: {message}\n" }
}

// These show every field. A, B and C stand for an article, a book and a chapter.
pub const no_chapter_line = [
  `article = A | {label} | {authors} | {title} | {journal} | {volume}[({issue})] | {pages}[ | {link}]`,
  `book = B | {label} | {authors} | {title}[ | {edition}][ | vol. {volume}] | [{place} | ]{publisher}[ | {pages}][ | {link}]`,
].join("\n")

pub const by_field = [
  no_chapter_line[..],
  `chapter = C | {label} | {authors} | {title} | [{editors}{editor_mark} | ]{book_title}[ | {edition}][ | vol. {volume}] | [{place} | ]{publisher} | {pages}[ | {link}]`,
].join("\n")

// `reported` has a part of each message that is expected.
pub fn expect_list(typed: [Str], listed: [Str], reported: [Str] = [], style_text: Str = by_field) {
  with_tool(() => {
    write_file("by_field", style_text)
    result = run_command("--style by_field", input: typed.join("\n"))
    expect result.stdout == "{listed.join("\n")}\n"
    expect result.exit_code == if reported.is_empty() { 0 } else { 1 }
    expect result.stderr.lines().count(line => line.starts_with("line ")) == reported.size
    for part in reported { expect result.stderr.contains(part) }
  })
}
