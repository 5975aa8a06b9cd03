// walkcheck [--max-states N] [--needless] [--stats] FILE
//
// Reads a scenario, searches it, and prints the verdict.
import cli
import io
import system
import ./needless { Trial }
import ./parse
import ./report
import ./search

const error_code = 2

// Checks a page table update against the table walks of other cores.
// Exits with 0 if it's safe, 1 if it's unsafe, 2 on an error and 3 if it's inconclusive.
data Options {
  file: cli.FileOrDash,  // the tables and the update, or - for standard input
  max_states: search.StateLimit = 20_000_000,  // give up as inconclusive at this many states
  needless: Bool,  // if it's safe, list each barrier, flush and wait that it can do without
  stats: Bool,  // also print how many states the search took
}

Options is cli.Cli { file as "FILE", max_states as "--max-states N" }

// Prints the message on standard error, with any control characters escaped.
fn report_error(message: Str) -> u8 {
  io.report(error_code, "walkcheck: {system.unquoted_line(message)}")
}

fn check_file(options: Options) -> u8 {
  // No error, and no other verdict, is ever taken for success.
  claim if result == 0 {
    last search.explore returned finding and finding.verdict is :safe
  }

  // A file with a mistake in it gets no verdict.
  claim if parse.scenario_from failed _ { result == error_code and io.write_stdout never called }

  // What's searched is the file's scenario, with the user's limit, and what's printed is its
  // report.
  claim before search.explore(searched, limit) {
    limit == options.max_states and last parse.scenario_from returned parsed and parsed == searched
  }

  claim before report.text(described, reported, has_stats) {
    has_stats == options.stats
      and last search.explore(described) returned finding
      and finding == reported
  }

  // Lines are tried just if that's asked for and the update is safe, in the same scenario and with
  // the same limit.
  claim if not options.needless { search.summarize never called }
  claim before needless.trials(_, limit) { limit == options.max_states }
  claim before report.text(described, reported, _, tried) {
    if options.needless and reported.verdict is :safe {
      last needless.trials(described) returned made and tried == made
    } else {
      tried is none
    }
  }

  claim before io.write_stdout(bytes) { last report.text returned words and words.bytes == bytes }
  claim result == error_code or io.write_stdout returned _
  claim result == error_code
    or (last report.text(_, reported, _, tried) returned _
      and result == report.exit_code(reported.verdict, tried))

  name = options.file.text()
  input = io.reader_or_stdin(options.file.path()).read_all() catch e {
    return report_error(e.unquoted())
  }

  text = input.utf8() else return report_error("{name}: the file isn't UTF-8")
  scenario = parse.scenario_from(text) catch mistake {
    place = if mistake.line_number is some(number) { "{name}:{number}" } else { "{name}" }
    return report_error("{place}: {mistake.message}")
  }

  finding = search.explore(scenario, options.max_states)
  trials: List<Trial>? = if options.needless and finding.verdict is :safe {
    needless.trials(scenario, options.max_states)
  } else {
    none
  }

  io.write_stdout(report.text(scenario, finding, options.stats, trials)) catch e {
    return report_error("the verdict couldn't be written: {e.unquoted()}")
  }

  report.exit_code(finding.verdict, trials)
}

fn main() -> u8 {
  options = cli.read<Options>("walkcheck") catch e { return cli.report(e) }
  check_file(options)
}
