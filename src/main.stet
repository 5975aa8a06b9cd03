// walkcheck FILE
//
// Reads a scenario, and says what it declares.
import cli
import io
import system
import ./parse

const error_code = 2

// Checks a page table update against the table walks of other cores.
data Options {
  file: cli.FileOrDash,  // the tables and the update, or - for standard input
}

Options is cli.Cli { file as "FILE" }

// Prints the message on standard error, with any control characters escaped.
fn report_error(message: Str) -> u8 {
  io.report(error_code, "walkcheck: {system.unquoted_line(message)}")
}

fn main() -> u8 {
  options = cli.read<Options>("walkcheck") catch e { return cli.report(e) }
  name = options.file.text()
  input = io.reader_or_stdin(options.file.path()).read_all() catch e {
    return report_error(e.unquoted())
  }

  text = input.utf8() else return report_error("{name}: the file isn't UTF-8")
  scenario = parse.scenario_from(text) catch mistake {
    place = if mistake.line_number is some(number) { "{name}:{number}" } else { "{name}" }
    return report_error("{place}: {mistake.message}")
  }

  Console.print("{scenario.tables.size} tables and {scenario.sequence.size} instructions")
  0
}
