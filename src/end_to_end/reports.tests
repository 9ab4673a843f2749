// What a report says without --current.
import server/scenarios { run_command }
import ../main { expect_report, with_tool }
import ../samples { real_table }
import ./tables { japan }

test "reports the rule, its exceptions and the first disagreement" with scenarios {
  expected = """
    America/New_York, 2006 to 2025
    Rule: -05:00, with summer time at -04:00
      from the second Sunday of March at 02:00
      until the first Sunday of November at 02:00
    TZ string: <-05>5<-04>,M3.2.0,M11.1.0
    Exceptions: 2
      use -05:00 from 2006-03-12T07:00:00Z until 2006-04-02T07:00:00Z
      use -05:00 from 2006-10-29T06:00:00Z until 2006-11-05T06:00:00Z
    First disagreement: 2006-03-12T07:00:00Z, when the rule gives -04:00 and the table -05:00
    Stays right from 2025-01-01: at least 365 days, to the end of the table
    Equally good rules: none
    """
  expect_report(each("", "-"), real_table("America/New_York", 2006, 2025), expected)
}

test "reports on each region in turn" with scenarios {
  expected = """
    Japan, 2020 to 2030
    Rule: +09:00 all year
    TZ string: <+09>-9
    Exceptions: none
    First disagreement: none through 2030, where the table ends
    Stays right from 2025-01-01: at least 2,191 days, to the end of the table
    Equally good rules: none

    Australia/Sydney, 2010 to 2025
    Rule: +10:00, with summer time at +11:00
      from the first Sunday of October at 02:00
      until the first Sunday of April at 03:00, across New Year
    TZ string: <+10>-10<+11>,M10.1.0,M4.1.0/3
    Exceptions: none
    First disagreement: none through 2025, where the table ends
    Stays right from 2025-01-01: at least 365 days, to the end of the table
    Equally good rules: none
    """
  expect_report("", japan + real_table("Australia/Sydney", 2010, 2025), expected)
}

test "a narrower range is fitted alone, and later years show how long its rule lasts"
    with scenarios {
  expected = """
    America/New_York, 1987 to 2004
    Rule: -05:00, with summer time at -04:00
      from the first Sunday of April at 02:00
      until the last Sunday of October at 02:00
    TZ string: <-05>5<-04>,M4.1.0,M10.5.0
    Exceptions: none
    First disagreement: 2007-03-11T07:00:00Z, when the rule gives -05:00 and the table -04:00
    Stays right from 2025-01-01: 67 days, until 2025-03-09T07:00:00Z
    Equally good rules: none
    """
  expect_report("--from 1987 --to 2004", real_table("America/New_York", 1970, 2025), expected)
}

test "says when equally good rules would differ in a coming year" with scenarios {
  // The changes were on March 26 to 28 and October 29 to 31, so five patterns fit each.
  expected = """
    Europe/Berlin, 2021 to 2023
    Rule: +01:00, with summer time at +02:00
      from the last Sunday of March at 02:00
      until the last Sunday of October at 03:00
    TZ string: <+01>-1<+02>,M3.5.0,M10.5.0/3
    Exceptions: none
    First disagreement: none through 2023, where the table ends
    Stays right from 2025-01-01: unknown, since the table ends with 2023
    Equally good rules: 24, and the choice first matters in 2025
      differs at 2025-03-23T01:00:00Z: +01:00, with summer time at +02:00
        from the fourth Sunday of March at 02:00
        until the last Sunday of October at 03:00
      differs at 2025-03-23T01:00:00Z: +01:00, with summer time at +02:00
        from the first Sunday on or after March 23 at 02:00
        until the last Sunday of October at 03:00
      differs at 2025-03-23T01:00:00Z: +01:00, with summer time at +02:00
        from the fourth Sunday of March at 02:00
        until the first Sunday on or after October 26 at 03:00
      and 21 more, which --all-ties lists
    """
  expect_report("", real_table("Europe/Berlin", 2021, 2023), expected)
}

test "--all-ties lists every equally good rule" with scenarios {
  with_tool(() => {
    output = run_command("--all-ties", input: real_table("Europe/Berlin", 2024, 2024)).stdout
    expect output.contains("Equally good rules: 63,") and output.count("differs at") == 63
    expect not output.contains("more")
  })
}

test "--all-ties gives each equally good rule in full, with the soonest first" with scenarios {
  expected = """
    America/Santiago, 2019 to 2027
    Rule: -04:00, with summer time at -03:00
      from the first Sunday on or after September 2 at 00:00
      until the first Sunday of April at 00:00, across New Year
    TZ string: <-04>4<-03>,M9.1.6/24,M4.1.0/0
    Exceptions: 1
      use -04:00 from 2022-09-04T04:00:00Z until 2022-09-11T04:00:00Z
    First disagreement: 2022-09-04T04:00:00Z, when the rule gives -03:00 and the table -04:00
    Stays right from 2027-01-07: at least 359 days, to the end of the table
    Equally good rules: 5, and the choice first matters in 2028
      differs at 2028-09-03T04:00:00Z: -04:00, with summer time at -03:00
        from the first Sunday on or after September 5 at 00:00
        until the first Sunday of April at 00:00, across New Year
      differs at 2028-09-03T04:00:00Z: -04:00, with summer time at -03:00
        from the first Sunday on or after September 5 at 00:00
        until the first Sunday on or after April 2 at 00:00, across New Year
      differs at 2029-04-01T03:00:00Z: -04:00, with summer time at -03:00
        from the first Sunday on or after September 2 at 00:00
        until the first Sunday on or after April 2 at 00:00, across New Year
      differs at 2029-04-01T03:00:00Z: -04:00, with summer time at -03:00
        from the first Sunday on or after September 3 at 00:00
        until the first Sunday on or after April 2 at 00:00, across New Year
      differs at 2029-09-02T04:00:00Z: -04:00, with summer time at -03:00
        from the first Sunday on or after September 3 at 00:00
        until the first Sunday of April at 00:00, across New Year
    """
  expect_report("--all-ties", real_table("America/Santiago", 2019, 2027), expected, "2027-01-07")
}

test "without --current, a report warns if old years tipped it, and there's no list"
    with scenarios {
  input = real_table("Asia/Jerusalem", 2000, 2027) + real_table("America/Santiago", 2019, 2027)
  expected = """
    Asia/Jerusalem, 2000 to 2027
    Rule: +02:00, with summer time at +03:00
      from the first Friday on or after March 24 at 02:00
      until the last Sunday of October at 02:00
    TZ string: <+02>-2<+03>,M3.4.3/50,M10.5.0 (needs hours past 24, as in RFC 8536)
    Exceptions: 22
      use +02:00 from 2000-03-24T00:00:00Z until 2000-04-14T00:00:00Z
      use +02:00 from 2000-10-05T22:00:00Z until 2000-10-28T23:00:00Z
      use +02:00 from 2001-03-30T00:00:00Z until 2001-04-08T23:00:00Z
      use +02:00 from 2001-09-23T22:00:00Z until 2001-10-27T23:00:00Z
      use +03:00 from 2002-03-28T23:00:00Z until 2002-03-29T00:00:00Z
      use +02:00 from 2002-10-06T22:00:00Z until 2002-10-26T23:00:00Z
      use +03:00 from 2003-03-27T23:00:00Z until 2003-03-28T00:00:00Z
      use +02:00 from 2003-10-02T22:00:00Z until 2003-10-25T23:00:00Z
      use +02:00 from 2004-03-26T00:00:00Z until 2004-04-06T23:00:00Z
      use +02:00 from 2004-09-21T22:00:00Z until 2004-10-30T23:00:00Z
      use +02:00 from 2005-03-25T00:00:00Z until 2005-04-01T00:00:00Z
      use +02:00 from 2005-10-08T23:00:00Z until 2005-10-29T23:00:00Z
      use +02:00 from 2006-03-24T00:00:00Z until 2006-03-31T00:00:00Z
      use +02:00 from 2006-09-30T23:00:00Z until 2006-10-28T23:00:00Z
      use +02:00 from 2007-09-15T23:00:00Z until 2007-10-27T23:00:00Z
      use +02:00 from 2008-10-04T23:00:00Z until 2008-10-25T23:00:00Z
      use +02:00 from 2009-09-26T23:00:00Z until 2009-10-24T23:00:00Z
      use +02:00 from 2010-09-11T23:00:00Z until 2010-10-30T23:00:00Z
      use +02:00 from 2011-03-25T00:00:00Z until 2011-04-01T00:00:00Z
      use +02:00 from 2011-10-01T23:00:00Z until 2011-10-29T23:00:00Z
      use +02:00 from 2012-09-22T23:00:00Z until 2012-10-27T23:00:00Z
      use +03:00 from 2018-03-23T00:00:00Z until 2018-03-30T00:00:00Z
    First disagreement: 2000-03-24T00:00:00Z, when the rule gives +03:00 and the table +02:00
    Stays right from 2027-01-07: at least 359 days, to the end of the table
    Equally good rules: none
    Warning: another rule needs fewer exceptions from 2013 on. --current finds it.

    America/Santiago, 2019 to 2027
    Rule: -04:00, with summer time at -03:00
      from the first Sunday on or after September 2 at 00:00
      until the first Sunday of April at 00:00, across New Year
    TZ string: <-04>4<-03>,M9.1.6/24,M4.1.0/0
    Exceptions: 1
      use -04:00 from 2022-09-04T04:00:00Z until 2022-09-11T04:00:00Z
    First disagreement: 2022-09-04T04:00:00Z, when the rule gives -03:00 and the table -04:00
    Stays right from 2027-01-07: at least 359 days, to the end of the table
    Equally good rules: 5, and the choice first matters in 2028
      differs at 2028-09-03T04:00:00Z: -04:00, with summer time at -03:00
        from the first Sunday on or after September 5 at 00:00
        until the first Sunday of April at 00:00, across New Year
      differs at 2028-09-03T04:00:00Z: -04:00, with summer time at -03:00
        from the first Sunday on or after September 5 at 00:00
        until the first Sunday on or after April 2 at 00:00, across New Year
      differs at 2029-04-01T03:00:00Z: -04:00, with summer time at -03:00
        from the first Sunday on or after September 2 at 00:00
        until the first Sunday on or after April 2 at 00:00, across New Year
      and 2 more, which --all-ties lists
    """
  expect_report("", input, expected, "2027-01-07")
}

test "the warning about old years comes after the one about the last year" with scenarios {
  input = real_table("America/Mexico_City", 2015, 2027)
  expected = """
    America/Mexico_City, 2015 to 2027
    Rule: -06:00, with summer time at -05:00
      from the first Sunday of April at 02:00
      until the last Sunday of October at 02:00
    TZ string: <-06>6<-05>,M4.1.0,M10.5.0
    Exceptions: 5
      use -06:00 from 2023-04-02T08:00:00Z until 2023-10-29T07:00:00Z
      use -06:00 from 2024-04-07T08:00:00Z until 2024-10-27T07:00:00Z
      use -06:00 from 2025-04-06T08:00:00Z until 2025-10-26T07:00:00Z
      use -06:00 from 2026-04-05T08:00:00Z until 2026-10-25T07:00:00Z
      use -06:00 from 2027-04-04T08:00:00Z until 2027-10-31T07:00:00Z
    First disagreement: 2023-04-02T08:00:00Z, when the rule gives -05:00 and the table -06:00
    Stays right from 2027-01-07: 87 days, until 2027-04-04T08:00:00Z
    Equally good rules: none
    Warning: the rule needs an exception in 2027, the last year fitted.
      If the law has changed, use --from to leave out the years before that.
    Warning: another rule needs fewer exceptions from 2023 on. --current finds it.
    """
  expect_report("", input, expected, "2027-01-07")
}
