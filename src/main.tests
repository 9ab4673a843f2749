// These helpers run the real main on a simulated machine. The tests here cover the command line and
// the streams, and those in end_to_end/ cover the rest, by subject.
import time
import server/scenarios { CommandResult, run_command, start_command }
import ./end_to_end/tables { japan }

pub fn with_tool(scene: fn()) {
  scenarios.run(main, autostart: false, files: [("japan", japan)], scene)
}

pub fn expect_report(
  arguments: Str,
  input: Str,
  expected: Str,
  today: Str = "2025-01-01",
  stderr: Str = "",
) {
  with_tool(() => {
    expect run_command("--today {today} {arguments}".trim(), input: input)
      == CommandResult { stdout: "{expected}\n", stderr }
  })
}

pub fn expect_refusal(arguments: Str, input: Str, exit_code: u8, message: Str) {
  with_tool(() => {
    expect run_command(arguments, input: input)
      == CommandResult { exit_code, stderr: "clockfit: {message}\n" }
  })
}

test "a range that the table doesn't cover is refused" with scenarios {
  message = "Japan: --from and --to have to be within the table's years, 2020 to 2030"
  expect_refusal(each("--from 2019", "--from 2031", "--to 2019", "--to 2031"), japan, 2, message)
}

test "a range that one table doesn't cover stops every report" with scenarios {
  message = "Short: --from and --to have to be within the table's years, 2025 to 2025"
  expect_refusal("--from 2022", japan + "region Short\nyears 2025 2025\noffset +01:00", 2, message)
}

test "--current doesn't excuse a range that the table doesn't cover" with scenarios {
  message = "Japan: --from and --to have to be within the table's years, 2020 to 2030"
  expect_refusal(each("--current --from 2019", "--current --to 2031"), japan, 2, message)
}

test "a backward range is refused" with scenarios {
  with_tool(() => {
    outcome = run_command("--from 2025 --to 2024 japan")
    expect outcome.exit_code == 2 and outcome.stderr.contains("--from is after --to")
  })
}

test "looks ahead from the clock's date unless it's given one" with scenarios {
  with_tool(() => {
    output = run_command("", input: "region A\nyears 1900 9999\noffset +00:00").stdout
    expect output.contains("Stays right from {time.date(Clock.now())}: at least")
  })
}

test "a missing file is refused" with scenarios {
  expect_refusal("x", "", 2, "\"x\": no such file or folder")
}

test "a reader that goes away ends the tool with 141" with scenarios {
  with_tool(() => {
    process = start_command("japan")
    process.close_output()
    expect process.wait_for_exit(1m) == 141
  })
}

test "the help describes --current and --tz-only, with their limits" with scenarios {
  with_tool(() => {
    help = run_command("--help").stdout.words().list().join(" ")
    expect help.contains("--current of those years, fit only")
    expect help.contains("can't tell a new law from a one-off change in its last year")
    expect help.contains("any past one-off ends the current years, which can leave more ties")
    expect help.contains("--tz-only in place of each report, print the region's name, a tab and")
    expect help.contains("has no TZ string, it prints no table, and exits with 2")
  })
}
