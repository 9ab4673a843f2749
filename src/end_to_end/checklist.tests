// The reasons to check a region by hand, and the list that gives them.
import server/scenarios { run_command }
import ../main { expect_report, with_tool }
import ../samples { real_table }
import ./tables { japan, new_year_table }

test "a table that lacks this year's rows is listed, but an older change of law isn't"
    with scenarios {
  input = real_table("Europe/Berlin", 2020, 2026).replace("years 2020 2026", "years 2020 2027")
    + real_table("America/Mexico_City", 2015, 2027)
    + "region New Town\nyears 2027 2027\noffset +01:00\n"
  expected = """
    Europe/Berlin, 2027 to 2027
    Earlier years left out: 2020 to 2026
    Rule: +01:00 all year
    TZ string: <+01>-1
    Exceptions: none
    First disagreement: none through 2027, where the table ends
    Stays right from 2027-01-07: at least 359 days, to the end of the table
    Equally good rules: none

    America/Mexico_City, 2023 to 2027
    Earlier years left out: 2015 to 2022
    Rule: -06:00 all year
    TZ string: <-06>6
    Exceptions: none
    First disagreement: none through 2027, where the table ends
    Stays right from 2027-01-07: at least 359 days, to the end of the table
    Equally good rules: none

    New Town, 2027 to 2027
    Earlier years left out: none
    Rule: +01:00 all year
    TZ string: <+01>-1
    Exceptions: none
    First disagreement: none through 2027, where the table ends
    Stays right from 2027-01-07: at least 359 days, to the end of the table
    Equally good rules: none

    Check by hand: 1 of 3 regions
      Europe/Berlin: changed since 2026
    """
  expect_report("--current", input, expected, "2027-01-07")
}

test "only --current's own leaving out of years is a reason" with scenarios {
  (options, stderr) = each(
    ("--current", "clockfit: Moved: changed since 2026\n"),
    ("--current --from 2026", "clockfit: Moved: changed since 2026\n"),
    ("--current --from 2027", ""),
    ("--from 2027", ""),
  )
  input = "region Moved\nyears 2020 2030\noffset +05:00\n2026-06-01T00:00:00Z +06:00\n"
  expect_report("--tz-only {options}", input, "Moved\t<+06>-6", "2027-01-07", stderr)
}

test "--current never passes a summer time whose rows stop in this year" with scenarios {
  name = each("Europe/Berlin", "America/New_York", "Australia/Lord_Howe")
  whole = real_table(name, each(2016, 2026), 2027).lines()
  forgotten = each(1, 2)
  input = whole[..whole.size - forgotten].join("\n").replace(" 2027\n", " {each(2027, 2031)}\n")
  with_tool(() => {
    outcome = run_command("--current --tz-only --today 2027-01-07", input: input)
    expect outcome.exit_code == 0 and outcome.stderr.starts_with("clockfit: {name}: ")
  })
}

test "a table that has ended is listed" with scenarios {
  input = real_table("America/Mexico_City", 2000, 2021)
    + real_table("Asia/Tokyo", 2000, 2027)
    + real_table("Asia/Amman", 2016, 2023)
  expected = """
    America/Mexico_City, 2002 to 2021
    Earlier years left out: 2000 to 2001
    Rule: -06:00, with summer time at -05:00
      from the first Sunday of April at 02:00
      until the last Sunday of October at 02:00
    TZ string: <-06>6<-05>,M4.1.0,M10.5.0
    Exceptions: none
    First disagreement: none through 2021, where the table ends
    Stays right from 2027-01-07: unknown, since the table ends with 2021
    Equally good rules: none

    Asia/Tokyo, 2000 to 2027
    Earlier years left out: none
    Rule: +09:00 all year
    TZ string: <+09>-9
    Exceptions: none
    First disagreement: none through 2027, where the table ends
    Stays right from 2027-01-07: at least 359 days, to the end of the table
    Equally good rules: none

    Asia/Amman, 2023 to 2023
    Earlier years left out: 2016 to 2022
    Rule: +03:00 all year
    TZ string: <+03>-3
    Exceptions: none
    First disagreement: none through 2023, where the table ends
    Stays right from 2027-01-07: unknown, since the table ends with 2023
    Equally good rules: none

    Check by hand: 2 of 3 regions
      America/Mexico_City: table ends with 2021
      Asia/Amman: changed since 2022, table ends with 2023
    """
  expect_report("--current", input, expected, "2027-01-07")
}

test "a table ends with the last day of its last year, whatever years are fitted" with scenarios {
  options = each("", " --current", " --to 2025")
  (today, stderr) =
    each(("2030-12-31", ""), ("2031-01-01", "clockfit: Japan: table ends with 2030\n"))
  expect_report("--tz-only{options} japan", "", "Japan\t<+09>-9", today, stderr)
}

test "a table's very last day gives no reason to check it" with scenarios {
  input = real_table("Asia/Tokyo", 2020, 2027) + real_table("Asia/Tehran", 2021, 2027)
  expected = """
    Asia/Tokyo, 2020 to 2027
    Earlier years left out: none
    Rule: +09:00 all year
    TZ string: <+09>-9
    Exceptions: none
    First disagreement: none through 2027, where the table ends
    Stays right from 2027-12-31: at least 1 day, to the end of the table
    Equally good rules: none

    Asia/Tehran, 2023 to 2027
    Earlier years left out: 2021 to 2022
    Rule: +03:30 all year
    TZ string: <+0330>-3:30
    Exceptions: none
    First disagreement: none through 2027, where the table ends
    Stays right from 2027-12-31: at least 1 day, to the end of the table
    Equally good rules: none

    Check by hand: 0 of 2 regions
    """
  expect_report("--current", input, expected, "2027-12-31")
}

test "a disagreement after --to is listed" with scenarios {
  input = real_table("Asia/Tehran", 2015, 2027) + real_table("America/Mexico_City", 1998, 2027)
  expected = """
    Asia/Tehran, 2021 to 2021
    Earlier years left out: 2015 to 2020
    Rule: +03:30, with summer time at +04:30
      from the fourth Monday of March at 00:00
      until the fourth Wednesday of September at 00:00
    TZ string: <+0330>-3:30<+0430>,M3.4.1/0,M9.4.3/0
    Exceptions: none
    First disagreement: 2022-03-21T20:30:00Z, when the rule gives +03:30 and the table +04:30
    Stays right from 2027-01-07: 73 days, until 2027-03-21T20:30:00Z
    Equally good rules: 63, and the choice first matters in 2028
      differs at 2028-03-19T20:30:00Z: +03:30, with summer time at +04:30
        from the first Monday on or after March 16 at 00:00
        until the fourth Wednesday of September at 00:00
      differs at 2028-03-19T20:30:00Z: +03:30, with summer time at +04:30
        from the first Monday on or after March 17 at 00:00
        until the fourth Wednesday of September at 00:00
      differs at 2028-03-19T20:30:00Z: +03:30, with summer time at +04:30
        from the first Monday on or after March 18 at 00:00
        until the fourth Wednesday of September at 00:00
      and 60 more, which --all-ties lists

    America/Mexico_City, 2002 to 2021
    Earlier years left out: 1998 to 2001
    Rule: -06:00, with summer time at -05:00
      from the first Sunday of April at 02:00
      until the last Sunday of October at 02:00
    TZ string: <-06>6<-05>,M4.1.0,M10.5.0
    Exceptions: none
    First disagreement: 2023-04-02T08:00:00Z, when the rule gives -05:00 and the table -06:00
    Stays right from 2027-01-07: 87 days, until 2027-04-04T08:00:00Z
    Equally good rules: none

    Check by hand: 2 of 2 regions
      Asia/Tehran: wrong in 2022, tie in 2028, changed since 2020
      America/Mexico_City: wrong in 2023
    """
  expect_report("--current --to 2021", input, expected, "2027-01-07")
}

test "the list gives all five reasons in order" with scenarios {
  island = new_year_table("New Year Island", :summer_begins, first: 2027)
    .replace("years 2027 2027", "years 2020 2028")
  with_tool(() => {
    outcome = run_command("--current --today 2029-01-01 --to 2027", input: island + japan)
    expect outcome.exit_code == 0
    expect outcome.stdout.ends_with(
      "Check by hand: 1 of 2 regions\n  New Year Island: wrong in 2028, tie in 2029, "
        + "no TZ string, changed since 2026, table ends with 2028\n"
    )
  })
}

test "the list is only its first line if no region has a reason" with scenarios {
  with_tool(() => {
    output = run_command("--current", input: japan + japan.replace("Japan", "Korea")).stdout
    expect output.ends_with("Equally good rules: none\n\nCheck by hand: 0 of 2 regions\n")
  })
}

test "one region gets no list, even if it has a reason" with scenarios {
  with_tool(() => {
    output =
      run_command("--current", input: new_year_table("New Year Island", :summer_begins)).stdout
    expect output.contains("TZ string: none") and not output.contains("Check by hand")
  })
}
