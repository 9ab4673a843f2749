// clockfit [OPTIONS] [FILE]
//
// Reads tables of clock changes, and prints a report on each region, or just its TZ string.
import cli
import io
import system
import time
import ./calendar { Day }
import ./checklist { checklist }
import ./current { Scope }
import ./findings { Findings, examine }
import ./region { Region, Years, parse_regions }
import ./report { report }
import ./tz_only { are_warnings_of, is_table_of, tz_table, tz_warnings }

// Fits a short yearly daylight saving rule to each region's clock changes.
// It reads FILE, or else standard input, which holds one or more tables like this:
//
//   region Europe/Berlin
//   years 2024 2024
//   offset +01:00
//   2024-03-31T01:00:00Z +02:00
//   2024-10-27T01:00:00Z +01:00
//
// --current finds the best rules from this year on, and adds the earlier years for as far back as
// one of them is exactly right. After several regions' reports, it lists those to check by hand.
// A table can't tell a new law from a one-off change in its last year, and any past one-off ends
// the current years, which can leave more ties.
//
// --tz-only prints a table for a build to read, and names the regions to check by hand on standard
// error. If any region's rule has no TZ string, it prints no table, and exits with 2.
data Options {
  file: cli.FileOrDash?,
  from: time.Year?,   // the first year to fit (default: the table's first)
  to: time.Year?,     // the last year to fit (default: the table's last)
  current: Bool,      // of those years, fit only the ones under each region's law in force
  today: time.Date?,  // the date to look ahead from (default: today, in UTC)
  all_ties: Bool,     // list every equally good rule, and not just the first few
  tz_only: Bool,      // in place of each report, print the region's name, a tab and its TZ string
} where (from else 0) <= (to else 9999), "--from is after --to"

Options is cli.Cli {
  file as "FILE", from as "--from YEAR", to as "--to YEAR", today as "--today DATE"
}

fn Options.scope(self) -> Scope {
  claim (result == :law_in_force) == @current

  if @current { :law_in_force } else { :all_years }
}

data Failure { exit_code: u8, message: Text }

const bad_table: u8 = 1
const bad_request: u8 = 2
const lost_output: u8 = 3

fn outer_range(region: Region, options: Options) -> Years {
  years = region.years
  years.narrowed(options.from, options.to) else {
    message = "{region.name}: --from and --to have to be within the table's years, "
      + "{years.first} to {years.last}"
    fail Failure { exit_code: bad_request, message }
  }
}

fn examine_all(regions: [Region], options: Options, today: Day) -> List<Findings> {
  claim if succeeds {
    result.size == regions.size
      and every i, found in result { found.region_name == regions[i].name }
  }

  // --tz-only has no part in the choice of years or of a rule.
  claim if succeeds {
    every i, region in regions {
      region.years.narrowed(options.from, options.to) is some(outer)
        and result[i] == examine(region, outer, options.scope(), today)
    }
  }

  regions.map(region => examine(region, outer_range(region, options), options.scope(), today))
}

fn reports_on(examined: [Findings], options: Options) -> List<Text> {
  claim result.size == examined.size
  claim every i, found in examined { result[i] == report(found, options.all_ties) }

  examined.map(found => report(found, options.all_ties))
}

fn output_for(examined: [Findings], options: Options) -> Text {
  claim if options.tz_only and examined.any(found => found.tz is none) {
    fails Failure { exit_code: bad_request, .. }
  } else {
    succeeds and if options.tz_only { is_table_of(result.bytes, examined) }
  }

  if options.tz_only {
    return tz_table(examined) catch missing {
      message = "{missing.region_name}: its rule has no TZ string"
      fail Failure { exit_code: bad_request, message }
    }
  }

  var output = reports_on(examined, options).join("\n")
  if options.current and examined.size > 1 { output.add("\n{checklist(examined)}") }
  output
}

// Nothing is printed unless every region gets its report, or its line of the table.
fn run(options: Options) {
  claim before io.with_stdout(_) { parse_regions returned _ }
  claim never uses Stdout except [io.with_stdout]
  claim if parse_regions failed _ { fails Failure { exit_code: bad_table, .. } }

  claim before io.with_stdout(_) { output_for returned _ }
  claim if succeeds and options.tz_only {
    any parse_regions(_) returned regions {
      any examine_all(given, _, _) returned examined {
        given == regions and io.printed() is some(table) and is_table_of(table, examined)
      }
    }
  }

  claim never uses Log except [Stderr.write]
  claim before Stderr.write(_) { options.tz_only and io.with_stdout returned _ }
  claim if succeeds and options.tz_only {
    any examine_all(_, _, _) returned examined {
      are_warnings_of(Stderr.write.calls.flat_map(call => call.args.bytes), examined)
    }
  }

  path = if options.file is some(file) { file.path() } else { none }
  input = io.reader_or_stdin(path).read_all() catch e {
    fail Failure { exit_code: bad_request, message: "{e}" }
  }

  regions = parse_regions(input) catch mistake {
    message = "line {mistake.line_number}: {mistake.problem.message}"
    fail Failure { exit_code: bad_table, message }
  }

  today = (options.today else time.date(Clock.now())).day_number()
  examined = examine_all(regions, options, today)
  output = output_for(examined, options)
  io.with_stdout(print => print(output)) catch e {
    fail Failure { exit_code: lost_output, message: "the report is incomplete: {e}" }
  }

  // The table is whole, so the run succeeds even if this can't be written.
  if options.tz_only { _ = Stderr.write(tz_warnings(examined)) }
}

fn main() -> u8 {
  options = cli.read<Options>("clockfit") catch e { return cli.report(e) }
  run(options) catch failure {
    return io.report(failure.exit_code, "clockfit: {system.unquoted_line(failure.message)}")
  }

  0
}
