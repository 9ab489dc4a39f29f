// restyle --style STYLE [FILE]
//
// Writes the restyled list to standard output, and what needs the editor's eye to standard error.
import cli
import io
import system
import ./bibliography { Reference }
import ./report
import ./style { Style }

// Rewrites a typed reference list in a house style, with author-year labels.
data Options {
  file: cli.File?,
  style: cli.File,  // the file that describes the house style
}

Options is cli.Cli { file as "FILE", style as "-s --style STYLE" }

table Exit    | code: u8 {
  clean       | 0
  flagged     | 1
  bad_input   | 2
  lost_output | 3
}

data Failure { exit: Exit, message: Text }

// Reads standard input if there's no file.
fn read_text(file: cli.File?) -> Text {
  bytes = io.reader_or_stdin(file?.path()).read_all() catch e {
    fail Failure { exit: :bad_input, message: "{e}" }
  }

  text = bytes.utf8() else {
    name = if file is some(named) { "{named}" } else { "standard input" }
    fail Failure { exit: :bad_input, message: "{name} isn't UTF-8 text" }
  }

  text.trim_prefix("\u{feff}")
}

fn read_style(file: cli.File) -> Style {
  text = read_text(file)
  style.parse(text) catch e {
    fail Failure { exit: :bad_input, message: "{file}: {e.message}" }
  }
}

fn print_list(references: [Reference]) fails io.Error {
  claim if succeeds {
    io.printed() == references.flat_map(reference => "{reference.text}\n".bytes)
  }

  io.with_stdout(add => for reference in references { add("{reference.text}\n") })
}

fn run(options: Options) -> Exit {
  house_style = read_style(options.style)
  restyled = bibliography.restyle(read_text(options.file), house_style)
  print_list(restyled.references) catch e {
    fail Failure { exit: :lost_output, message: "the output is incomplete: {e.text()}" }
  }

  for flag in restyled.flags { io.print_error(report.describe(flag)) }
  if restyled.flags.is_empty() { :clean } else { :flagged }
}

fn main() -> u8 {
  options = cli.read<Options>("restyle") catch e { return cli.report(e) }
  exit = run(options) catch failure {
    return io.report(failure.exit.code, "restyle: {system.unquoted_line(failure.message)}")
  }

  exit.code
}
