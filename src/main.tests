// These tests run the real main on a simulated machine.
import time
import server/scenarios { CommandResult, run_command, start_command }
import ./samples { real_table }

const japan = "region Japan\nyears 2020 2030\noffset +09:00\n"

fn with_tool(scene: fn()) {
  scenarios.run(main, autostart: false, files: [("japan", japan)], scene)
}

fn expect_report(arguments: Str, input: Str, expected: Str, today: Str = "2025-01-01") {
  with_tool(() => {
    expect run_command("--today {today} {arguments}".trim(), input: input)
      == CommandResult { stdout: "{expected}\n" }
  })
}

fn expect_refusal(arguments: Str, input: Str, exit_code: u8, message: Str) {
  with_tool(() => {
    expect run_command(arguments, input: input)
      == CommandResult { exit_code, stderr: "clockfit: {message}\n" }
  })
}

test "reports the rule, its exceptions and the first disagreement" with scenarios {
  expected = """
    America/New_York, 2006 to 2025
    Rule: -05:00, with summer time at -04:00
      from the second Sunday of March at 02:00
      until the first Sunday of November at 02:00
    TZ string: <-05>5<-04>,M3.2.0,M11.1.0
    Exceptions: 2
      use -05:00 from 2006-03-12T07:00:00Z until 2006-04-02T07:00:00Z
      use -05:00 from 2006-10-29T06:00:00Z until 2006-11-05T06:00:00Z
    First disagreement: 2006-03-12T07:00:00Z, when the rule gives -04:00 and the table -05:00
    Stays right from 2025-01-01: at least 365 days, to the end of the table
    Equally good rules: none
    """
  expect_report(each("", "-"), real_table("America/New_York", 2006, 2025), expected)
}

test "reports on each region in turn" with scenarios {
  expected = """
    Japan, 2020 to 2030
    Rule: +09:00 all year
    TZ string: <+09>-9
    Exceptions: none
    First disagreement: none through 2030, where the table ends
    Stays right from 2025-01-01: at least 2,191 days, to the end of the table
    Equally good rules: none

    Australia/Sydney, 2010 to 2025
    Rule: +10:00, with summer time at +11:00
      from the first Sunday of October at 02:00
      until the first Sunday of April at 03:00, across New Year
    TZ string: <+10>-10<+11>,M10.1.0,M4.1.0/3
    Exceptions: none
    First disagreement: none through 2025, where the table ends
    Stays right from 2025-01-01: at least 365 days, to the end of the table
    Equally good rules: none
    """
  expect_report("", japan + real_table("Australia/Sydney", 2010, 2025), expected)
}

test "a narrower range is fitted alone, and later years show how long its rule lasts"
    with scenarios {
  expected = """
    America/New_York, 1987 to 2004
    Rule: -05:00, with summer time at -04:00
      from the first Sunday of April at 02:00
      until the last Sunday of October at 02:00
    TZ string: <-05>5<-04>,M4.1.0,M10.5.0
    Exceptions: none
    First disagreement: 2007-03-11T07:00:00Z, when the rule gives -05:00 and the table -04:00
    Stays right from 2025-01-01: 67 days, until 2025-03-09T07:00:00Z
    Equally good rules: none
    """
  expect_report("--from 1987 --to 2004", real_table("America/New_York", 1970, 2025), expected)
}

test "says when equally good rules would differ in a coming year" with scenarios {
  // The changes were on March 26 to 28 and October 29 to 31, so five patterns fit each.
  expected = """
    Europe/Berlin, 2021 to 2023
    Rule: +01:00, with summer time at +02:00
      from the last Sunday of March at 02:00
      until the last Sunday of October at 03:00
    TZ string: <+01>-1<+02>,M3.5.0,M10.5.0/3
    Exceptions: none
    First disagreement: none through 2023, where the table ends
    Stays right from 2025-01-01: unknown, since the table ends with 2023
    Equally good rules: 24, and the choice first matters in 2025
      differs at 2025-03-23T01:00:00Z: +01:00, with summer time at +02:00
        from the fourth Sunday of March at 02:00
        until the last Sunday of October at 03:00
      differs at 2025-03-23T01:00:00Z: +01:00, with summer time at +02:00
        from the first Sunday on or after March 23 at 02:00
        until the last Sunday of October at 03:00
      differs at 2025-03-23T01:00:00Z: +01:00, with summer time at +02:00
        from the fourth Sunday of March at 02:00
        until the first Sunday on or after October 26 at 03:00
      and 21 more, which --all-ties lists
    """
  expect_report("", real_table("Europe/Berlin", 2021, 2023), expected)
}

test "--all-ties lists every equally good rule" with scenarios {
  with_tool(() => {
    output = run_command("--all-ties", input: real_table("Europe/Berlin", 2024, 2024)).stdout
    expect output.contains("Equally good rules: 63,") and output.count("differs at") == 63
    expect not output.contains("more")
  })
}

test "a range that the table doesn't cover is refused" with scenarios {
  message = "Japan: --from and --to have to be within the table's years, 2020 to 2030"
  expect_refusal(each("--from 2019", "--from 2031", "--to 2019", "--to 2031"), japan, 2, message)
}

test "a range that one table doesn't cover stops every report" with scenarios {
  message = "Short: --from and --to have to be within the table's years, 2025 to 2025"
  expect_refusal("--from 2022", japan + "region Short\nyears 2025 2025\noffset +01:00", 2, message)
}

test "a backward range is refused" with scenarios {
  with_tool(() => {
    outcome = run_command("--from 2025 --to 2024 japan")
    expect outcome.exit_code == 2 and outcome.stderr.contains("--from is after --to")
  })
}

test "looks ahead from the clock's date unless it's given one" with scenarios {
  with_tool(() => {
    output = run_command("", input: "region A\nyears 1900 9999\noffset +00:00").stdout
    expect output.contains("Stays right from {time.date(Clock.now())}: at least")
  })
}

test "a mistake in one table stops every report" with scenarios {
  message = "line 4: expected a region, such as \"region Europe/Berlin\""
  expect_refusal("", japan + "region\n", 1, message)
}

test "rows that end with a lone CR don't vanish into the comment above them" with scenarios {
  rows = "# Announced.\r2028-03-31T15:00:00Z +10:00\r2028-09-30T14:00:00Z +09:00\r"
  message = "line 4: this line has a line break other than LF or CR LF"
  expect_refusal("", japan + rows, 1, message)
}

test "a missing file is refused" with scenarios {
  expect_refusal("x", "", 2, "\"x\": no such file or folder")
}

test "a reader that goes away ends the tool with 141" with scenarios {
  with_tool(() => {
    process = start_command("japan")
    process.close_output()
    expect process.wait_for_exit(1m) == 141
  })
}

test "--current fits the law in force, and names the years that it left out" with scenarios {
  expected = """
    Asia/Jerusalem, 2013 to 2027
    Earlier years left out: 2000 to 2012
    Rule: +02:00, with summer time at +03:00
      from the first Friday on or after March 23 at 02:00
      until the last Sunday of October at 02:00
    TZ string: <+02>-2<+03>,M3.4.4/26,M10.5.0 (needs hours past 24, as in RFC 8536)
    Exceptions: none
    First disagreement: none through 2027, where the table ends
    Stays right from 2027-01-07: at least 359 days, to the end of the table
    Equally good rules: none
    """
  expect_report("--current", real_table("Asia/Jerusalem", 2000, 2027), expected, "2027-01-07")
}

test "--current gives the report of --from its first year, with one more line" with scenarios {
  (name, from, first, left_out) = each(
    ("Asia/Jerusalem", 2012, 2013, "2012 to 2012"),
    ("Asia/Jerusalem", 2013, 2013, "none"),
    ("Asia/Jerusalem", 2020, 2020, "none"),
    ("America/Santiago", 2005, 2023, "2005 to 2022"),
    ("America/Mexico_City", 2000, 2023, "2000 to 2022"),
  )
  options = each("--today 2025-01-01", "--today 2030-01-01 --to 2024 --all-ties")
  input = real_table(name, 2000, 2025)
  with_tool(() => {
    by_hand = run_command("{options} --from {first}", input: input).stdout
    (heading, some(rest)) = by_hand.cut('\n') else panic("a report has several lines")
    expect run_command("{options} --from {from} --current", input: input)
      == CommandResult { stdout: "{heading}\nEarlier years left out: {left_out}\n{rest}" }
  })
}

test "--current doesn't excuse a range that the table doesn't cover" with scenarios {
  message = "Japan: --from and --to have to be within the table's years, 2020 to 2030"
  expect_refusal(each("--current --from 2019", "--current --to 2031"), japan, 2, message)
}

test "the help describes --current and its limit" with scenarios {
  with_tool(() => {
    help = run_command("--help").stdout.words().list().join(" ")
    expect help.contains("--current of those years, fit only")
    expect help.contains("can't tell a new law from a one-off change in its last year")
    expect help.contains("any past one-off ends the current years, which can leave more ties")
  })
}
