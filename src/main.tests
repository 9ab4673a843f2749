// These helpers run the real main on a simulated machine. The tests here cover the command line and
// the streams, and those in end_to_end/ cover the rest, by subject.
import time
import server/scenarios { CommandResult, run_command, start_command, write_file }
import ./end_to_end/tables { japan, kolkata, new_year_table, renamed_berlin }
import ./invented { Eras, region_of_eras }
import ./reader { next_wrong_shown, reasons_shown }
import ./samples { real_table, table_text }

pub fn with_tool(scene: fn()) {
  scenarios.run(main, autostart: false, files: [("japan", japan)], scene)
}

pub fn expect_report(
  arguments: Str,
  input: Str,
  expected: Str,
  today: Str = "2025-01-01",
  stderr: Str = "",
) {
  with_tool(() => {
    expect run_command("--today {today} {arguments}".trim(), input: input)
      == CommandResult { stdout: "{expected}\n", stderr }
  })
}

pub fn expect_refusal(arguments: Str, input: Str, exit_code: u8, message: Str) {
  with_tool(() => {
    expect run_command(arguments, input: input)
      == CommandResult { exit_code, stderr: "clockfit: {message}\n" }
  })
}

test "a range that the table doesn't cover is refused" with scenarios {
  message = "Japan: --from and --to have to be within the table's years, 2020 to 2030"
  expect_refusal(each("--from 2019", "--from 2031", "--to 2019", "--to 2031"), japan, 2, message)
}

test "a range that one table doesn't cover stops every report" with scenarios {
  message = "Short: --from and --to have to be within the table's years, 2025 to 2025"
  expect_refusal("--from 2022", japan + "region Short\nyears 2025 2025\noffset +01:00", 2, message)
}

test "--current doesn't excuse a range that the table doesn't cover" with scenarios {
  message = "Japan: --from and --to have to be within the table's years, 2020 to 2030"
  expect_refusal(each("--current --from 2019", "--current --to 2031"), japan, 2, message)
}

test "a backward range is refused" with scenarios {
  with_tool(() => {
    outcome = run_command("--from 2025 --to 2024 japan")
    expect outcome.exit_code == 2 and outcome.stderr.contains("--from is after --to")
  })
}

test "looks ahead from the clock's date unless it's given one" with scenarios {
  with_tool(() => {
    output = run_command("", input: "region A\nyears 1900 9999\noffset +00:00").stdout
    expect output.contains("Stays right from {time.date(Clock.now())}: at least")
  })
}

test "a missing file is refused" with scenarios {
  expect_refusal("x", "", 2, "\"x\": no such file or folder")
}

test "a reader that goes away ends the tool with 141" with scenarios {
  with_tool(() => {
    process = start_command("japan")
    process.close_output()
    expect process.wait_for_exit(1m) == 141
  })
}

test "--current fits the law in force, and names the years that it left out" with scenarios {
  expected = """
    Asia/Jerusalem, 2013 to 2027
    Earlier years left out: 2000 to 2012
    Rule: +02:00, with summer time at +03:00
      from the first Friday on or after March 23 at 02:00
      until the last Sunday of October at 02:00
    TZ string: <+02>-2<+03>,M3.4.4/26,M10.5.0 (needs hours past 24, as in RFC 8536)
    Exceptions: none
    First disagreement: none through 2027, where the table ends
    Stays right from 2027-01-07: at least 359 days, to the end of the table
    Equally good rules: none
    """
  expect_report("--current", real_table("Asia/Jerusalem", 2000, 2027), expected, "2027-01-07")
}

test "--current gives the report of --from its first year, with one more line" with scenarios {
  (name, from, first, left_out) = each(
    ("Asia/Jerusalem", 2012, 2013, "2012 to 2012"),
    ("Asia/Jerusalem", 2013, 2013, "none"),
    ("Asia/Jerusalem", 2020, 2020, "none"),
    ("America/Santiago", 2005, 2023, "2005 to 2022"),
    ("America/Mexico_City", 2000, 2023, "2000 to 2022"),
  )
  options = each("--today 2025-01-01", "--today 2030-01-01 --to 2024 --all-ties")
  input = real_table(name, 2000, 2025)
  with_tool(() => {
    by_hand = run_command("{options} --from {first}", input: input).stdout
    (heading, some(rest)) = by_hand.cut('\n') else panic("a report has several lines")
    expect run_command("{options} --from {from} --current", input: input)
      == CommandResult { stdout: "{heading}\nEarlier years left out: {left_out}\n{rest}" }
  })
}

test "the help describes --current and --tz-only, with their limits" with scenarios {
  with_tool(() => {
    help = run_command("--help").stdout.words().list().join(" ")
    expect help.contains("--current of those years, fit only")
    expect help.contains("can't tell a new law from a one-off change in its last year")
    expect help.contains("any past one-off ends the current years, which can leave more ties")
    expect help.contains("--tz-only in place of each report, print the region's name, a tab and")
    expect help.contains("has no TZ string, it prints no table, and exits with 2")
  })
}

test "--current gives each region its own years, and lists those to check" with scenarios {
  input = real_table("Europe/Berlin", 2016, 2027)
    + real_table("America/Mexico_City", 2010, 2027)
    + real_table("America/Santiago", 2019, 2027)
    + new_year_table("New Year Island", :summer_begins)
  expected = """
    Europe/Berlin, 2016 to 2027
    Earlier years left out: none
    Rule: +01:00, with summer time at +02:00
      from the last Sunday of March at 02:00
      until the last Sunday of October at 03:00
    TZ string: <+01>-1<+02>,M3.5.0,M10.5.0/3
    Exceptions: none
    First disagreement: none through 2027, where the table ends
    Stays right from 2027-01-07: at least 359 days, to the end of the table
    Equally good rules: none

    America/Mexico_City, 2023 to 2027
    Earlier years left out: 2010 to 2022
    Rule: -06:00 all year
    TZ string: <-06>6
    Exceptions: none
    First disagreement: none through 2027, where the table ends
    Stays right from 2027-01-07: at least 359 days, to the end of the table
    Equally good rules: none

    America/Santiago, 2023 to 2027
    Earlier years left out: 2019 to 2022
    Rule: -04:00, with summer time at -03:00
      from the first Sunday on or after September 2 at 00:00
      until the first Sunday of April at 00:00, across New Year
    TZ string: <-04>4<-03>,M9.1.6/24,M4.1.0/0
    Exceptions: none
    First disagreement: none through 2027, where the table ends
    Stays right from 2027-01-07: at least 359 days, to the end of the table
    Equally good rules: 3, and the choice first matters in 2029
      differs at 2029-04-01T03:00:00Z: -04:00, with summer time at -03:00
        from the first Sunday on or after September 2 at 00:00
        until the first Sunday on or after April 2 at 00:00, across New Year
      differs at 2029-04-01T03:00:00Z: -04:00, with summer time at -03:00
        from the first Sunday on or after September 3 at 00:00
        until the first Sunday on or after April 2 at 00:00, across New Year
      differs at 2029-09-02T04:00:00Z: -04:00, with summer time at -03:00
        from the first Sunday on or after September 3 at 00:00
        until the first Sunday of April at 00:00, across New Year

    New Year Island, 2016 to 2027
    Earlier years left out: none
    Rule: +01:00, with summer time at +02:00
      from January 1 at 00:30
      until June 15 at 02:00
    TZ string: none, since C libraries mishandle a change so close to New Year
    Exceptions: none
    First disagreement: none through 2027, where the table ends
    Stays right from 2027-01-07: at least 359 days, to the end of the table
    Equally good rules: none

    Check by hand: 2 of 4 regions
      America/Santiago: tie in 2029
      New Year Island: no TZ string
    """
  expect_report("--current", input, expected, "2027-01-07")
}

test "a law that changes this year leaves out every earlier year" with scenarios {
  input = renamed_berlin("Abolished", 2016, 2027).replace("2027-10-31T01:00:00Z +01:00\n", "")
    + "region Moved\nyears 2016 2027\noffset +05:00\n2027-02-28T19:00:00Z +06:00\n"
  expected = """
    Abolished, 2027 to 2027
    Earlier years left out: 2016 to 2026
    Rule: +02:00 all year
    TZ string: <+02>-2
    Exceptions: 1
      use +01:00 from 2027-01-01T00:00:00Z until 2027-03-28T01:00:00Z
    First disagreement: 2027-01-01T00:00:00Z, when the rule gives +02:00 and the table +01:00
    Stays right from 2027-01-07: no, the rule alone is already wrong
    Equally good rules: 1, and the choice first matters in 2028
      differs at 2028-01-01T00:00:00Z: +01:00 all year
    Warning: the rule needs an exception in 2027, the last year fitted.
      If the law has changed, use --from to leave out the years before that.

    Moved, 2027 to 2027
    Earlier years left out: 2016 to 2026
    Rule: +06:00 all year
    TZ string: <+06>-6
    Exceptions: 1
      use +05:00 from 2027-01-01T00:00:00Z until 2027-02-28T19:00:00Z
    First disagreement: 2027-01-01T00:00:00Z, when the rule gives +06:00 and the table +05:00
    Stays right from 2027-01-07: no, the rule alone is already wrong
    Equally good rules: 1, and the choice first matters in 2028
      differs at 2028-01-01T00:00:00Z: +05:00 all year
    Warning: the rule needs an exception in 2027, the last year fitted.
      If the law has changed, use --from to leave out the years before that.

    Check by hand: 2 of 2 regions
      Abolished: wrong in 2027, tie in 2028, changed since 2026
      Moved: wrong in 2027, tie in 2028, changed since 2026
    """
  expect_report("--current", input, expected, "2027-01-07")
}

test "a table that lacks this year's rows is listed, but an older change of law isn't"
    with scenarios {
  input = real_table("Europe/Berlin", 2020, 2026).replace("years 2020 2026", "years 2020 2027")
    + real_table("America/Mexico_City", 2015, 2027)
    + "region New Town\nyears 2027 2027\noffset +01:00\n"
  expected = """
    Europe/Berlin, 2027 to 2027
    Earlier years left out: 2020 to 2026
    Rule: +01:00 all year
    TZ string: <+01>-1
    Exceptions: none
    First disagreement: none through 2027, where the table ends
    Stays right from 2027-01-07: at least 359 days, to the end of the table
    Equally good rules: none

    America/Mexico_City, 2023 to 2027
    Earlier years left out: 2015 to 2022
    Rule: -06:00 all year
    TZ string: <-06>6
    Exceptions: none
    First disagreement: none through 2027, where the table ends
    Stays right from 2027-01-07: at least 359 days, to the end of the table
    Equally good rules: none

    New Town, 2027 to 2027
    Earlier years left out: none
    Rule: +01:00 all year
    TZ string: <+01>-1
    Exceptions: none
    First disagreement: none through 2027, where the table ends
    Stays right from 2027-01-07: at least 359 days, to the end of the table
    Equally good rules: none

    Check by hand: 1 of 3 regions
      Europe/Berlin: changed since 2026
    """
  expect_report("--current", input, expected, "2027-01-07")
}

test "only --current's own leaving out of years is a reason" with scenarios {
  (options, stderr) = each(
    ("--current", "clockfit: Moved: changed since 2026\n"),
    ("--current --from 2026", "clockfit: Moved: changed since 2026\n"),
    ("--current --from 2027", ""),
    ("--from 2027", ""),
  )
  input = "region Moved\nyears 2020 2030\noffset +05:00\n2026-06-01T00:00:00Z +06:00\n"
  expect_report("--tz-only {options}", input, "Moved\t<+06>-6", "2027-01-07", stderr)
}

test "a table that has ended is listed" with scenarios {
  input = real_table("America/Mexico_City", 2000, 2021)
    + real_table("Asia/Tokyo", 2000, 2027)
    + real_table("Asia/Amman", 2016, 2023)
  expected = """
    America/Mexico_City, 2002 to 2021
    Earlier years left out: 2000 to 2001
    Rule: -06:00, with summer time at -05:00
      from the first Sunday of April at 02:00
      until the last Sunday of October at 02:00
    TZ string: <-06>6<-05>,M4.1.0,M10.5.0
    Exceptions: none
    First disagreement: none through 2021, where the table ends
    Stays right from 2027-01-07: unknown, since the table ends with 2021
    Equally good rules: none

    Asia/Tokyo, 2000 to 2027
    Earlier years left out: none
    Rule: +09:00 all year
    TZ string: <+09>-9
    Exceptions: none
    First disagreement: none through 2027, where the table ends
    Stays right from 2027-01-07: at least 359 days, to the end of the table
    Equally good rules: none

    Asia/Amman, 2023 to 2023
    Earlier years left out: 2016 to 2022
    Rule: +03:00 all year
    TZ string: <+03>-3
    Exceptions: none
    First disagreement: none through 2023, where the table ends
    Stays right from 2027-01-07: unknown, since the table ends with 2023
    Equally good rules: none

    Check by hand: 2 of 3 regions
      America/Mexico_City: table ends with 2021
      Asia/Amman: changed since 2022, table ends with 2023
    """
  expect_report("--current", input, expected, "2027-01-07")
}

test "an announced one-off is listed, and leaves out no years" with scenarios {
  input = renamed_berlin("Delayed", 2016, 2030).replace("2028-03-26", "2028-04-02")
    + real_table("Asia/Tokyo", 2000, 2030)
  expected = """
    Delayed, 2018 to 2030
    Earlier years left out: none
    Rule: +01:00, with summer time at +02:00
      from the last Sunday of March at 02:00
      until the last Sunday of October at 03:00
    TZ string: <+01>-1<+02>,M3.5.0,M10.5.0/3
    Exceptions: 1
      use +01:00 from 2028-03-26T01:00:00Z until 2028-04-02T01:00:00Z
    First disagreement: 2028-03-26T01:00:00Z, when the rule gives +02:00 and the table +01:00
    Stays right from 2027-01-07: 444 days, until 2028-03-26T01:00:00Z
    Equally good rules: none

    Asia/Tokyo, 2018 to 2030
    Earlier years left out: none
    Rule: +09:00 all year
    TZ string: <+09>-9
    Exceptions: none
    First disagreement: none through 2030, where the table ends
    Stays right from 2027-01-07: at least 1,455 days, to the end of the table
    Equally good rules: none

    Check by hand: 1 of 2 regions
      Delayed: wrong in 2028
    """
  expect_report("--current --from 2018", input, expected, "2027-01-07")
}

test "a disagreement after --to is listed" with scenarios {
  input = real_table("Asia/Tehran", 2015, 2027) + real_table("America/Mexico_City", 1998, 2027)
  expected = """
    Asia/Tehran, 2021 to 2021
    Earlier years left out: 2015 to 2020
    Rule: +03:30, with summer time at +04:30
      from the fourth Monday of March at 00:00
      until the fourth Wednesday of September at 00:00
    TZ string: <+0330>-3:30<+0430>,M3.4.1/0,M9.4.3/0
    Exceptions: none
    First disagreement: 2022-03-21T20:30:00Z, when the rule gives +03:30 and the table +04:30
    Stays right from 2027-01-07: 73 days, until 2027-03-21T20:30:00Z
    Equally good rules: 63, and the choice first matters in 2028
      differs at 2028-03-19T20:30:00Z: +03:30, with summer time at +04:30
        from the first Monday on or after March 16 at 00:00
        until the fourth Wednesday of September at 00:00
      differs at 2028-03-19T20:30:00Z: +03:30, with summer time at +04:30
        from the first Monday on or after March 17 at 00:00
        until the fourth Wednesday of September at 00:00
      differs at 2028-03-19T20:30:00Z: +03:30, with summer time at +04:30
        from the first Monday on or after March 18 at 00:00
        until the fourth Wednesday of September at 00:00
      and 60 more, which --all-ties lists

    America/Mexico_City, 2002 to 2021
    Earlier years left out: 1998 to 2001
    Rule: -06:00, with summer time at -05:00
      from the first Sunday of April at 02:00
      until the last Sunday of October at 02:00
    TZ string: <-06>6<-05>,M4.1.0,M10.5.0
    Exceptions: none
    First disagreement: 2023-04-02T08:00:00Z, when the rule gives -05:00 and the table -06:00
    Stays right from 2027-01-07: 87 days, until 2027-04-04T08:00:00Z
    Equally good rules: none

    Check by hand: 2 of 2 regions
      Asia/Tehran: wrong in 2022, tie in 2028, changed since 2020
      America/Mexico_City: wrong in 2023
    """
  expect_report("--current --to 2021", input, expected, "2027-01-07")
}

test "a table that begins after today is current from its first year" with scenarios {
  input = real_table("America/Mexico_City", 2021, 2027) + real_table("Asia/Tokyo", 2000, 2030)
  expected = """
    America/Mexico_City, 2021 to 2027
    Earlier years left out: none
    Rule: -06:00 all year
    TZ string: <-06>6
    Exceptions: 2
      use -05:00 from 2021-04-04T08:00:00Z until 2021-10-31T07:00:00Z
      use -05:00 from 2022-04-03T08:00:00Z until 2022-10-30T07:00:00Z
    First disagreement: 2021-04-04T08:00:00Z, when the rule gives -06:00 and the table -05:00
    Stays right from 2021-01-01: 93 days, until 2021-04-04T08:00:00Z
    Equally good rules: none

    Asia/Tokyo, 2000 to 2030
    Earlier years left out: none
    Rule: +09:00 all year
    TZ string: <+09>-9
    Exceptions: none
    First disagreement: none through 2030, where the table ends
    Stays right from 2019-06-01: at least 4,232 days, to the end of the table
    Equally good rules: none

    Check by hand: 1 of 2 regions
      America/Mexico_City: wrong in 2021
    """
  expect_report("--current", input, expected, "2019-06-01")
}

test "the list is only its first line if no region has a reason" with scenarios {
  with_tool(() => {
    output = run_command("--current", input: japan + japan.replace("Japan", "Korea")).stdout
    expect output.ends_with("Equally good rules: none\n\nCheck by hand: 0 of 2 regions\n")
  })
}

test "the list gives all five reasons in order" with scenarios {
  island = new_year_table("New Year Island", :summer_begins, first: 2027)
    .replace("years 2027 2027", "years 2020 2028")
  with_tool(() => {
    outcome = run_command("--current --today 2029-01-01 --to 2027", input: island + japan)
    expect outcome.exit_code == 0
    expect outcome.stdout.ends_with(
      "Check by hand: 1 of 2 regions\n  New Year Island: wrong in 2028, tie in 2029, "
        + "no TZ string, changed since 2026, table ends with 2028\n"
    )
  })
}

test "a table ends with the last day of its last year, whatever years are fitted" with scenarios {
  options = each("", " --current", " --to 2025")
  (today, stderr) =
    each(("2030-12-31", ""), ("2031-01-01", "clockfit: Japan: table ends with 2030\n"))
  expect_report("--tz-only{options} japan", "", "Japan\t<+09>-9", today, stderr)
}

test "one region gets no list, even if it has a reason" with scenarios {
  with_tool(() => {
    output =
      run_command("--current", input: new_year_table("New Year Island", :summer_begins)).stdout
    expect output.contains("TZ string: none") and not output.contains("Check by hand")
  })
}

const berlin_line = "Europe/Berlin\t<+01>-1<+02>,M3.5.0,M10.5.0/3"
const santiago_line = "America/Santiago\t<-04>4<-03>,M9.1.6/24,M4.1.0/0"

test "--tz-only gives one region its name, a tab and its TZ string" with scenarios {
  expect_report("--tz-only", real_table("Europe/Berlin", 2016, 2027), berlin_line, "2027-01-07")
}

test "--tz-only keeps the input's order, and writes a name as a heading does" with scenarios {
  name = each("Lord   Howe Island  # Half an hour of summer time.", "Lord\tHowe \t Island\r")
  lord_howe = real_table("Australia/Lord_Howe", 2016, 2027).replace("Australia/Lord_Howe", name)
  expected = "{berlin_line}\n"
    + "Lord Howe Island\t<+1030>-10:30<+11>-11,M10.1.0,M4.1.0\n"
    + "Asia/Kolkata\t<+0530>-5:30\n"
  with_tool(() => {
    write_file("zones.txt", "{real_table("Europe/Berlin", 2016, 2027)}\n{lord_howe}\n{kolkata}")
    expect run_command("--tz-only --today 2027-01-07 zones.txt")
      == CommandResult { stdout: expected }
  })
}

test "--tz-only with --current has no note about hours, and no list" with scenarios {
  input = real_table("Asia/Jerusalem", 2000, 2027)
    + real_table("America/Mexico_City", 2010, 2027)
    + real_table("America/New_York", 2000, 2027)
  expected = "Asia/Jerusalem\t<+02>-2<+03>,M3.4.4/26,M10.5.0\n"
    + "America/Mexico_City\t<-06>6\n"
    + "America/New_York\t<-05>5<-04>,M3.2.0,M11.1.0"
  expect_report("--current --tz-only", input, expected, "2027-01-07")
}

test "--tz-only fits the years of --from and --to" with scenarios {
  input = real_table("Asia/Tehran", 2015, 2027) + real_table("America/Mexico_City", 2015, 2027)
  expected = "Asia/Tehran\t<+0330>-3:30\nAmerica/Mexico_City\t<-06>6"
  expect_report("--tz-only --from 2023 --to 2026", input, expected, "2027-01-07")
}

test "--tz-only says on standard error when a string will next be wrong" with scenarios {
  input = real_table("Europe/Berlin", 2016, 2027) + real_table("Africa/Cairo", 2000, 2027)
  stderr = "clockfit: Africa/Cairo: wrong in 2000, next wrong on 2027-04-29\n"
  expect_report("--tz-only", input, "{berlin_line}\nAfrica/Cairo\t<+02>-2", "2027-01-07", stderr)
}

test "--tz-only tells of a lone region's tie" with scenarios {
  input = real_table("America/Santiago", 2019, 2027)
  stderr = "clockfit: America/Santiago: tie in 2029\n"
  expect_report("--current --tz-only", input, santiago_line, "2027-01-07", stderr)
}

test "--current never passes a summer time whose rows stop in this year" with scenarios {
  name = each("Europe/Berlin", "America/New_York", "Australia/Lord_Howe")
  whole = real_table(name, each(2016, 2026), 2027).lines()
  forgotten = each(1, 2)
  input = whole[..whole.size - forgotten].join("\n").replace(" 2027\n", " {each(2027, 2031)}\n")
  with_tool(() => {
    outcome = run_command("--current --tz-only --today 2027-01-07", input: input)
    expect outcome.exit_code == 0 and outcome.stderr.starts_with("clockfit: {name}: ")
  })
}

test "--tz-only gives the date of \"Stays right\" before, during and after an exception"
    with scenarios {
  // Chile's summer of 2022 began a week late, at 04:00 UTC on September 11.
  (today, ending) = each(
    ("1999-01-01", ", next wrong on 2022-09-04"),
    ("2022-09-04", ", next wrong on 2022-09-04"),
    ("2022-09-11", ", next wrong on 2022-09-11"),
    ("2022-09-12", ""),
  )
  input = real_table("America/Santiago", 2019, 2027)
  stderr = "clockfit: America/Santiago: wrong in 2022, tie in 2028{ending}\n"
  expect_report("--tz-only", input, santiago_line, today, stderr)
}

test "--tz-only warns of a region by its whole name, however long" with scenarios {
  name = "Cairo \"é\" \\ {"x".repeat(2000)}"
  input = real_table("Africa/Cairo", 2000, 2027).replace("Africa/Cairo", name)
  stderr = "clockfit: {name}: wrong in 2000, next wrong on 2027-04-29\n"
  expect_report("--tz-only", input, "{name}\t<+02>-2", "2027-01-07", stderr)
}

test "--tz-only prints nothing if a rule has no TZ string, and names the first" with scenarios {
  input =
    kolkata + new_year_table("Somewhere", :summer_ends) + new_year_table("Elsewhere", :summer_ends)
  message = "Somewhere: its rule has no TZ string"
  expect_refusal("--tz-only --today 2027-01-07", input, 2, message)
}

test "--tz-only refuses a rule with no TZ string wherever it comes" with scenarios {
  input = each("", japan) + new_year_table("New Year Island", :summer_begins) + each("", kolkata)
  message = "New Year Island: its rule has no TZ string"
  expect_refusal(each("--tz-only", "--tz-only --current"), input, 2, message)
}

test "a mistake in a later table comes before a missing TZ string" with scenarios {
  input = new_year_table("Somewhere", :summer_ends)
    + "\nregion Broken\nyears 2020 2027\noffset +01:00\n2024-03-31T01:00:00Z +01:00\n"
  message = "line 32: the clock already has this offset, so a change may be missing"
  expect_refusal("--tz-only --today 2027-01-07", input, 1, message)
}

test "a range that a later table doesn't cover comes before a missing TZ string" with scenarios {
  input = new_year_table("Somewhere", :summer_ends) + kolkata.replace("2016", "2020")
  message = "Asia/Kolkata: --from and --to have to be within the table's years, 2020 to 2027"
  expect_refusal("--tz-only --from 2016 --today 2027-01-07", input, 2, message)
}

// What --tz-only has to do, as a script would work it out from the printed reports.
fn scraped(reports: CommandResult) -> CommandResult {
  if reports.exit_code != 0 { return reports }
  var stdout = "", stderr = ""
  for text in reports.stdout.split_text("\n\n") {
    if text.starts_with("Check by hand:") { continue }
    (name, _) = text.lines()[0].cut_last(',')
    (_, some(rest)) = text.cut_text("\nTZ string: ") else panic("a report has that line")
    tz = rest.words().list()[0]
    if tz == "none," {
      return CommandResult { exit_code: 2, stderr: "clockfit: {name}: its rule has no TZ string\n" }
    }

    stdout.add("{name}\t{tz}\n")
    var concerns = reasons_shown(text)
    if next_wrong_shown(text) is some(date) { concerns.push("next wrong on {date}") }
    if not concerns.is_empty() { stderr.add("clockfit: {name}: {concerns.join(", ")}\n") }
  }

  CommandResult { stdout, stderr }
}

fn expect_table_matches_reports(options: Str, input: Str) {
  with_tool(() => {
    expect run_command("--tz-only {options}", input: input)
      == scraped(run_command(options, input: input))
  })
}

test "--tz-only agrees with real regions' reports, whatever the other options" with scenarios {
  input = real_table("Asia/Jerusalem", 2008, 2027)
    + real_table("America/Mexico_City", 2015, 2027)
    + renamed_berlin("Büsingen, am Hochrhein", 2016, 2027)
  options = each("--today 2019-06-01", "--today 2027-01-07 --all-ties")
    + each("", " --current")
    + each("", " --from 2022", " --to 2021", " --from 2010")
  expect_table_matches_reports(options, input)
}

test "--tz-only agrees with the reports on tables with several laws" (
  one: Eras,
  other: Eras,
  years_on: u8,
  is_current: Bool,
) with scenarios {
  set_time_limit(120s)
  input =
    table_text(region_of_eras(one)) + table_text(Region { ..region_of_eras(other), name: "Other" })
  today = "--today {1995 + Int(years_on) % 16}-06-01"
  expect_table_matches_reports(if is_current { "{today} --current" } else { today }, input)
}

test "an equally good rule doesn't stand in for one with no TZ string" with scenarios {
  // The evening of December's last Sunday can be New Year by UTC, but that of its fourth can't.
  input = "region Late\nyears 2027 2027\noffset -05:00\n"
    + "2027-06-06T07:00:00Z -04:00\n2027-12-27T00:00:00Z -05:00\n"
  with_tool(() => {
    output = run_command("--all-ties", input: input).stdout
    expect output.contains("\n    until the fourth Sunday of December at 20:00\n")
  })

  expect_refusal("--tz-only --all-ties", input, 2, "Late: its rule has no TZ string")
}

test "a table's very last day gives no reason to check it" with scenarios {
  input = real_table("Asia/Tokyo", 2020, 2027) + real_table("Asia/Tehran", 2021, 2027)
  expected = """
    Asia/Tokyo, 2020 to 2027
    Earlier years left out: none
    Rule: +09:00 all year
    TZ string: <+09>-9
    Exceptions: none
    First disagreement: none through 2027, where the table ends
    Stays right from 2027-12-31: at least 1 day, to the end of the table
    Equally good rules: none

    Asia/Tehran, 2023 to 2027
    Earlier years left out: 2021 to 2022
    Rule: +03:30 all year
    TZ string: <+0330>-3:30
    Exceptions: none
    First disagreement: none through 2027, where the table ends
    Stays right from 2027-12-31: at least 1 day, to the end of the table
    Equally good rules: none

    Check by hand: 0 of 2 regions
    """
  expect_report("--current", input, expected, "2027-12-31")
}

test "--tz-only prints a string that's already wrong, and warns with today's date" with scenarios {
  input = real_table("America/Santiago", 2019, 2027)
  stderr = "clockfit: America/Santiago: wrong in 2022, tie in 2028, next wrong on 2022-09-08\n"
  expect_report("--tz-only", input, santiago_line, "2022-09-08", stderr)
}
