// The years that --current fits, and the reports on them.
import server/scenarios { CommandResult, run_command }
import ../main { expect_report, with_tool }
import ../samples { real_table }
import ./tables { new_year_table, renamed_berlin }

test "--current fits the law in force, and names the years that it left out" with scenarios {
  expected = """
    Asia/Jerusalem, 2013 to 2027
    Earlier years left out: 2000 to 2012
    Rule: +02:00, with summer time at +03:00
      from the first Friday on or after March 23 at 02:00
      until the last Sunday of October at 02:00
    TZ string: <+02>-2<+03>,M3.4.4/26,M10.5.0 (needs hours past 24, as in RFC 8536)
    Exceptions: none
    First disagreement: none through 2027, where the table ends
    Stays right from 2027-01-07: at least 359 days, to the end of the table
    Equally good rules: none
    """
  expect_report("--current", real_table("Asia/Jerusalem", 2000, 2027), expected, "2027-01-07")
}

test "--current gives the report of --from its first year, with one more line" with scenarios {
  (name, from, first, left_out) = each(
    ("Asia/Jerusalem", 2012, 2013, "2012 to 2012"),
    ("Asia/Jerusalem", 2013, 2013, "none"),
    ("Asia/Jerusalem", 2020, 2020, "none"),
    ("America/Santiago", 2005, 2023, "2005 to 2022"),
    ("America/Mexico_City", 2000, 2023, "2000 to 2022"),
  )
  options = each("--today 2025-01-01", "--today 2030-01-01 --to 2024 --all-ties")
  input = real_table(name, 2000, 2025)
  with_tool(() => {
    by_hand = run_command("{options} --from {first}", input: input).stdout
    (heading, some(rest)) = by_hand.cut('\n') else panic("a report has several lines")
    expect run_command("{options} --from {from} --current", input: input)
      == CommandResult { stdout: "{heading}\nEarlier years left out: {left_out}\n{rest}" }
  })
}

test "--current gives each region its own years, and lists those to check" with scenarios {
  input = real_table("Europe/Berlin", 2016, 2027)
    + real_table("America/Mexico_City", 2010, 2027)
    + real_table("America/Santiago", 2019, 2027)
    + new_year_table("New Year Island", :summer_begins)
  expected = """
    Europe/Berlin, 2016 to 2027
    Earlier years left out: none
    Rule: +01:00, with summer time at +02:00
      from the last Sunday of March at 02:00
      until the last Sunday of October at 03:00
    TZ string: <+01>-1<+02>,M3.5.0,M10.5.0/3
    Exceptions: none
    First disagreement: none through 2027, where the table ends
    Stays right from 2027-01-07: at least 359 days, to the end of the table
    Equally good rules: none

    America/Mexico_City, 2023 to 2027
    Earlier years left out: 2010 to 2022
    Rule: -06:00 all year
    TZ string: <-06>6
    Exceptions: none
    First disagreement: none through 2027, where the table ends
    Stays right from 2027-01-07: at least 359 days, to the end of the table
    Equally good rules: none

    America/Santiago, 2023 to 2027
    Earlier years left out: 2019 to 2022
    Rule: -04:00, with summer time at -03:00
      from the first Sunday on or after September 2 at 00:00
      until the first Sunday of April at 00:00, across New Year
    TZ string: <-04>4<-03>,M9.1.6/24,M4.1.0/0
    Exceptions: none
    First disagreement: none through 2027, where the table ends
    Stays right from 2027-01-07: at least 359 days, to the end of the table
    Equally good rules: 3, and the choice first matters in 2029
      differs at 2029-04-01T03:00:00Z: -04:00, with summer time at -03:00
        from the first Sunday on or after September 2 at 00:00
        until the first Sunday on or after April 2 at 00:00, across New Year
      differs at 2029-04-01T03:00:00Z: -04:00, with summer time at -03:00
        from the first Sunday on or after September 3 at 00:00
        until the first Sunday on or after April 2 at 00:00, across New Year
      differs at 2029-09-02T04:00:00Z: -04:00, with summer time at -03:00
        from the first Sunday on or after September 3 at 00:00
        until the first Sunday of April at 00:00, across New Year

    New Year Island, 2016 to 2027
    Earlier years left out: none
    Rule: +01:00, with summer time at +02:00
      from January 1 at 00:30
      until June 15 at 02:00
    TZ string: none, since C libraries mishandle a change so close to New Year
    Exceptions: none
    First disagreement: none through 2027, where the table ends
    Stays right from 2027-01-07: at least 359 days, to the end of the table
    Equally good rules: none

    Check by hand: 2 of 4 regions
      America/Santiago: tie in 2029
      New Year Island: no TZ string
    """
  expect_report("--current", input, expected, "2027-01-07")
}

test "a law that changes this year leaves out every earlier year" with scenarios {
  input = renamed_berlin("Abolished", 2016, 2027).replace("2027-10-31T01:00:00Z +01:00\n", "")
    + "region Moved\nyears 2016 2027\noffset +05:00\n2027-02-28T19:00:00Z +06:00\n"
  expected = """
    Abolished, 2027 to 2027
    Earlier years left out: 2016 to 2026
    Rule: +02:00 all year
    TZ string: <+02>-2
    Exceptions: 1
      use +01:00 from 2027-01-01T00:00:00Z until 2027-03-28T01:00:00Z
    First disagreement: 2027-01-01T00:00:00Z, when the rule gives +02:00 and the table +01:00
    Stays right from 2027-01-07: no, the rule alone is already wrong
    Equally good rules: 1, and the choice first matters in 2028
      differs at 2028-01-01T00:00:00Z: +01:00 all year
    Warning: the rule needs an exception in 2027, the last year fitted.
      If the law has changed, use --from to leave out the years before that.

    Moved, 2027 to 2027
    Earlier years left out: 2016 to 2026
    Rule: +06:00 all year
    TZ string: <+06>-6
    Exceptions: 1
      use +05:00 from 2027-01-01T00:00:00Z until 2027-02-28T19:00:00Z
    First disagreement: 2027-01-01T00:00:00Z, when the rule gives +06:00 and the table +05:00
    Stays right from 2027-01-07: no, the rule alone is already wrong
    Equally good rules: 1, and the choice first matters in 2028
      differs at 2028-01-01T00:00:00Z: +05:00 all year
    Warning: the rule needs an exception in 2027, the last year fitted.
      If the law has changed, use --from to leave out the years before that.

    Check by hand: 2 of 2 regions
      Abolished: wrong in 2027, tie in 2028, changed since 2026
      Moved: wrong in 2027, tie in 2028, changed since 2026
    """
  expect_report("--current", input, expected, "2027-01-07")
}

test "an announced one-off is listed, and leaves out no years" with scenarios {
  input = renamed_berlin("Delayed", 2016, 2030).replace("2028-03-26", "2028-04-02")
    + real_table("Asia/Tokyo", 2000, 2030)
  expected = """
    Delayed, 2018 to 2030
    Earlier years left out: none
    Rule: +01:00, with summer time at +02:00
      from the last Sunday of March at 02:00
      until the last Sunday of October at 03:00
    TZ string: <+01>-1<+02>,M3.5.0,M10.5.0/3
    Exceptions: 1
      use +01:00 from 2028-03-26T01:00:00Z until 2028-04-02T01:00:00Z
    First disagreement: 2028-03-26T01:00:00Z, when the rule gives +02:00 and the table +01:00
    Stays right from 2027-01-07: 444 days, until 2028-03-26T01:00:00Z
    Equally good rules: none

    Asia/Tokyo, 2018 to 2030
    Earlier years left out: none
    Rule: +09:00 all year
    TZ string: <+09>-9
    Exceptions: none
    First disagreement: none through 2030, where the table ends
    Stays right from 2027-01-07: at least 1,455 days, to the end of the table
    Equally good rules: none

    Check by hand: 1 of 2 regions
      Delayed: wrong in 2028
    """
  expect_report("--current --from 2018", input, expected, "2027-01-07")
}

test "a table that begins after today is current from its first year" with scenarios {
  input = real_table("America/Mexico_City", 2021, 2027) + real_table("Asia/Tokyo", 2000, 2030)
  expected = """
    America/Mexico_City, 2021 to 2027
    Earlier years left out: none
    Rule: -06:00 all year
    TZ string: <-06>6
    Exceptions: 2
      use -05:00 from 2021-04-04T08:00:00Z until 2021-10-31T07:00:00Z
      use -05:00 from 2022-04-03T08:00:00Z until 2022-10-30T07:00:00Z
    First disagreement: 2021-04-04T08:00:00Z, when the rule gives -06:00 and the table -05:00
    Stays right from 2021-01-01: 93 days, until 2021-04-04T08:00:00Z
    Equally good rules: none

    Asia/Tokyo, 2000 to 2030
    Earlier years left out: none
    Rule: +09:00 all year
    TZ string: <+09>-9
    Exceptions: none
    First disagreement: none through 2030, where the table ends
    Stays right from 2019-06-01: at least 4,232 days, to the end of the table
    Equally good rules: none

    Check by hand: 1 of 2 regions
      America/Mexico_City: wrong in 2021
    """
  expect_report("--current", input, expected, "2019-06-01")
}
