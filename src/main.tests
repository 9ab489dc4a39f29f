// These tests run the real main on a simulated machine.
import server/scenarios { CommandResult, run_command, start_command, write_file }
import ./tests/command { clear_list, refusal, with_tool }

const restyled_list = """
  Abel 2001: Abel, N. Rest. Penguin.
  van der Berg 1998a: van der Berg, P. Waking. Gut 4, 1101–1109.
  van der Berg 1998b: van der Berg, P. The zebra's sleep. Brain 12(3), 451–459.

  """

test "a clear list is sorted, labeled and restyled" with scenarios {
  with_tool(() => {
    expect run_command("--style house list") == CommandResult { stdout: restyled_list }
    expect run_command("-s house", input: "\u{feff}{clear_list}")
      == CommandResult { stdout: restyled_list }
    expect run_command("-s house", input: "") == CommandResult {}
  })
}

test "doubts and missing fields are reported" with scenarios {
  input = "Lee BA. Sleep. Part II. Brain. 1998;12:1-9.\nOrr C. Rest in bed. Gut, 4.\n"
  stdout = "Orr [year?]: Orr, C. Rest in bed. Gut 4, [pages?].\n"
  stderr = """
    line 1: set aside: the title could end in more than one place
        Lee BA. Sleep. >>Part II.<< Brain. 1998;12:1-9.
        either title "Sleep", journal "Part II. Brain"
        or title "Sleep. Part II", journal "Brain"
    line 2: Orr [year?] has no year, no pages

    """

  with_tool(() => {
    expect run_command("-s house", input: input) == CommandResult { exit_code: 1, stdout, stderr }
  })
}

test "input that can't be used" with scenarios {
  with_tool(() => {
    write_file("latin1", [u8(0xe9)])
    expect run_command("-s house x") == refusal("\"x\": no such file or folder")
    expect run_command("-s house latin1") == refusal("latin1 isn't UTF-8 text")
    expect run_command("-s list list") == refusal("list: line 1: expected SETTING = VALUE")
    expect run_command("list").exit_code == 2
  })
}

test "a reader that goes away ends the tool with 141" with scenarios {
  with_tool(() => {
    process = start_command("-s house list")
    process.close_output()
    expect process.wait_for_exit(1m) == 141
  })
}
