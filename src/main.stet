// clockfit [FILE]
//
// Reads tables of clock changes, and prints a report on each region.
import cli
import io
import system
import ./region { parse_regions }
import ./report { report }

// Fits a short yearly daylight saving rule to each region's clock changes.
// It reads FILE, or else standard input, which holds one or more tables like this:
//
//   region Europe/Berlin
//   years 2024 2024
//   offset +01:00
//   2024-03-31T01:00:00Z +02:00
//   2024-10-27T01:00:00Z +01:00
data Options { file: cli.FileOrDash? }

Options is cli.Cli { file as "FILE" }

data Failure { exit_code: u8, message: Text }

const bad_table: u8 = 1
const bad_request: u8 = 2
const lost_output: u8 = 3

// Nothing is printed unless every region gets its report.
fn run(options: Options) {
  path = if options.file is some(file) { file.path() } else { none }
  input = io.reader_or_stdin(path).read_all() catch e {
    fail Failure { exit_code: bad_request, message: "{e}" }
  }

  regions = parse_regions(input) catch mistake {
    message = "line {mistake.line_number}: {mistake.problem.message}"
    fail Failure { exit_code: bad_table, message }
  }

  output = regions.map(region => report(region)).join("\n")
  io.with_stdout(print => print(output)) catch e {
    fail Failure { exit_code: lost_output, message: "the report is incomplete: {e}" }
  }
}

fn main() -> u8 {
  options = cli.read<Options>("clockfit") catch e { return cli.report(e) }
  run(options) catch failure {
    return io.report(failure.exit_code, "clockfit: {system.unquoted_line(failure.message)}")
  }

  0
}
