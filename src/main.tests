// These tests run the real main on a simulated machine.
import server/scenarios { CommandResult, run_command, start_command, write_file }
import ./tests/command { clear_list, expect_list, refusal, with_tool }

const restyled_list = """
  Abel 2001: Abel, N. Rest. Penguin.
  van der Berg 1998a: van der Berg, P. Waking. Gut 4, 1101–1109.
  van der Berg 1998b: van der Berg, P. The zebra's sleep. Brain 12(3), 451–459.

  """

test "a clear list is sorted, labeled and restyled" with scenarios {
  with_tool(() => {
    expect run_command("--style house list") == CommandResult { stdout: restyled_list }
    expect run_command("-s house", input: "\u{feff}{clear_list}")
      == CommandResult { stdout: restyled_list }
    expect run_command("-s house", input: "") == CommandResult {}
  })
}

test "doubts and missing fields are reported" with scenarios {
  input = "Lee BA. Sleep. Part II. Brain. 1998;12:1-9.\nOrr C. Rest in bed. Gut, 4.\n"
  stdout = "Orr [year?]: Orr, C. Rest in bed. Gut 4, [pages?].\n"
  stderr = """
    line 1: set aside: the title could end in more than one place
        Lee BA. Sleep. >>Part II.<< Brain. 1998;12:1-9.
        either title "Sleep", journal "Part II. Brain"
        or title "Sleep. Part II", journal "Brain"
    line 2: Orr [year?] has no year, no pages

    """

  with_tool(() => {
    expect run_command("-s house", input: input) == CommandResult { exit_code: 1, stdout, stderr }
  })
}

test "input that can't be used" with scenarios {
  with_tool(() => {
    write_file("latin1", [u8(0xe9)])
    expect run_command("-s house x") == refusal("\"x\": no such file or folder")
    expect run_command("-s house latin1") == refusal("latin1 isn't UTF-8 text")
    expect run_command("-s list list") == refusal("list: line 1: expected SETTING = VALUE")
    expect run_command("list").exit_code == 2
  })
}

test "a reader that goes away ends the tool with 141" with scenarios {
  with_tool(() => {
    process = start_command("-s house list")
    process.close_output()
    expect process.wait_for_exit(1m) == 141
  })
}

test "a style may spell out given names, and print brackets and braces" with scenarios {
  expect_list(
    typed: [
      "Lee, Ann, and Piet van der Berg. Sleep in Rats. London: Penguin, 1998.",
      `Orr, Jo, et al. "Why Sleep?" Gut 4 (2001): 121-8.`,
    ],
    listed: [
      `[Lee and van der Berg 1998] Lee, Ann, and Piet van der Berg. 1998. {Sleep in Rats}. Penguin.`,
      "[Orr et al. 2001] Orr, Jo, and others. 2001. Why Sleep? Gut 4: 121–128.",
    ],
    style_text: [
      "# Given names are spelled out.",
      `article = [[{label}]] {authors}. {year}. {title}. {journal} {volume}: {pages}.`,
      `book = [[{label}]] {authors}. {year}. {{{title}}}. {publisher}.`,
      `name = {surname}, {given}`,
      `later_name = {given} {surname}`,
      `pair_separator = ", and "`,
      `et_al = ", and others"`,
    ].join("\n"),
  )
}

test "a heading, an Idem and an entry with two years are each set aside" with scenarios {
  expect_list(
    typed: [
      "References",
      "",
      "Abel, N. (1998). Naps. London: Penguin.",
      "Idem. (1999). Rest. London: Penguin.",
      "Cole, D. (1998). Sleep. Brain. 1999;12:451-9.",
    ],
    listed: ["Abel 1998: Naps"],
    reported: [
      "line 1: set aside: the title, source and numbers can't be told apart",
      "line 4: set aside: this may or may not stand for the authors above",
      "line 5: set aside: it has two different years",
    ],
    style_text: [`article = {label}: {title}`, `book = {label}: {title}`].join("\n"),
  )
}

test "a style whose year is optional can't be used" with scenarios {
  with_tool(() => {
    write_file("optional", "article = \{title}[ \{year}]\nbook = \{label}\n")
    expect run_command("-s optional", input: "Abel, N. (1998). Naps. London: Penguin.\n")
      == refusal(`optional: line 1: this needs {year} or {label}, outside any optional part`)
  })
}

const readme: Str = embed "../README.md"
const sample_list: Str = embed "../sample.txt"
const harvard: Str = embed "../styles/harvard.style"

fn is_shown_in_readme(text: Str) -> Bool {
  readme.contains("\n\n{text.lines().map(line => "    {line}\n").join("")}\n")
}

test "the examples in README.md run as shown" with scenarios {
  with_tool(() => {
    write_file("harvard", harvard)
    first = run_command("--style harvard", input: sample_list)
    expect is_shown_in_readme(sample_list)
    expect is_shown_in_readme(first.stdout) and is_shown_in_readme(first.stderr)

    mended = `Lee BA. {Dreams. Part II}. Mind. 2001;7:21-8.`
    second = run_command("--style harvard", input: mended)
    expect readme.contains("echo '{mended}' |")
    expect is_shown_in_readme(second.stdout) and second.exit_code == 0
  })
}
