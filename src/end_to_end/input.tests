// How the command reads its tables, and which it refuses.
import server/scenarios
import ../main { expect_refusal, expect_report }
import ../samples { real_table }
import ./tables { japan }

test "comments, and times in each offset that's allowed, are read in any order" with scenarios {
  input = """
    region America/New_York\t#\tNewest first, as in list #2.
    years 2016 2027#whole years
    offset -05:00 #winter
    2027-11-07T06:00:00+00:00 -05:00
    2027-03-14T03:00:00-04:00 -04:00
    2026-11-01T02:00:00-04:00 -05:00
    2026-03-08T07:00:00+00:00 -04:00
    2025-11-02T01:00:00-05:00 -05:00
    2025-03-09T02:00:00-05:00 -04:00
    2024-11-03T06:00:00+00:00 -05:00
    2024-03-10T03:00:00-04:00 -04:00
    2023-11-05T02:00:00-04:00 -05:00
    2023-03-12T07:00:00+00:00 -04:00
    2022-11-06T01:00:00-05:00 -05:00
    2022-03-13T02:00:00-05:00 -04:00
    2021-11-07T06:00:00+00:00 -05:00
    2021-03-14T03:00:00-04:00 -04:00
    2020-11-01T02:00:00-04:00 -05:00
    2020-03-08T07:00:00+00:00 -04:00
    2019-11-03T01:00:00-05:00 -05:00
    2019-03-10T02:00:00-05:00 -04:00
    2018-11-04T06:00:00+00:00 -05:00
    2018-03-11T03:00:00-04:00 -04:00
    2017-11-05T02:00:00-04:00 -05:00
    2017-03-12T07:00:00+00:00 -04:00
    2016-11-06T01:00:00-05:00 -05:00
    2016-03-13T02:00:00-05:00 -04:00
    """
  expect_report("--tz-only", input, "America/New_York\t<-05>5<-04>,M3.2.0,M11.1.0", "2027-01-07")
}

test "reads a file from Windows, with fixed dates and an offset that has seconds" with scenarios {
  tables = real_table("Asia/Baghdad", 1992, 2007) + real_table("Africa/Monrovia", 1970, 1973)
  expected = """
    Asia/Baghdad, 1992 to 2007
    Rule: +03:00, with summer time at +04:00
      from April 1 at 03:00
      until October 1 at 04:00
    TZ string: <+03>-3<+04>,J91/3,J274/4
    Exceptions: none
    First disagreement: none through 2007, where the table ends
    Stays right from 2027-01-07: unknown, since the table ends with 2007
    Equally good rules: none

    Africa/Monrovia, 1970 to 1973
    Rule: +00:00 all year
    TZ string: <+00>0
    Exceptions: 1
      use -00:44:30 from 1970-01-01T00:00:00Z until 1972-01-07T00:44:30Z
    First disagreement: 1970-01-01T00:00:00Z, when the rule gives +00:00 and the table -00:44:30
    Stays right from 2027-01-07: unknown, since the table ends with 1973
    Equally good rules: 1, and the choice first matters in 2027
      differs at 2027-01-07T00:00:00Z: -00:44:30 all year
    """
  expect_report("-", "\u{feff}" + tables.replace("\n", "\r\n"), expected, "2027-01-07")
}

test "a change at a leap second is reported at the next midnight" with scenarios {
  input = "region Leap\nyears 2015 2017\noffset +01:00\n2015-06-30T23:59:60Z +02:00\n"
  expected = """
    Leap, 2015 to 2017
    Rule: +02:00 all year
    TZ string: <+02>-2
    Exceptions: 1
      use +01:00 from 2015-01-01T00:00:00Z until 2015-07-01T00:00:00Z
    First disagreement: 2015-01-01T00:00:00Z, when the rule gives +02:00 and the table +01:00
    Stays right from 2015-06-30: no, the rule alone is already wrong
    Equally good rules: 1, and the choice first matters in 2018
      differs at 2018-01-01T00:00:00Z: +01:00 all year
    """
  expect_report("", input, expected, "2015-06-30")
}

test "a mistake in one table stops every report" with scenarios {
  message = "line 4: expected a region, such as \"region Europe/Berlin\""
  expect_refusal("", japan + "region\n", 1, message)
}

test "rows that end with a lone CR don't vanish into the comment above them" with scenarios {
  rows = "# Announced.\r2028-03-31T15:00:00Z +10:00\r2028-09-30T14:00:00Z +09:00\r"
  message = "line 4: this line has a line break other than LF or CR LF"
  expect_refusal("", japan + rows, 1, message)
}

test "a lone CR can't hide the last row in a comment" with scenarios {
  input = "region Europe/Berlin\nyears 2027 2027\noffset +01:00\n"
    + "# Announced.\r2027-03-28T01:00:00Z +02:00\n"
  message = "line 4: this line has a line break other than LF or CR LF"
  expect_refusal("--today 2027-01-07", input, 1, message)
}

test "a row's time with a slipped sign is refused" with scenarios {
  input = "region America/New_York\nyears 2027 2027\noffset -05:00\n"
    + "2027-03-14T02:00:00+05:00 -04:00\n2027-11-07T02:00:00-04:00 -05:00\n"
  message = "line 4: the time has to be in UTC, or in the offset just before or after this change"
  expect_refusal("--today 2027-01-07", input, 1, message)
}

test "a change at a fraction of a second is refused" with scenarios {
  input = "region Europe/Berlin\nyears 2027 2027\noffset +01:00\n2027-03-28T01:00:00.5Z +02:00\n"
  expect_refusal("--today 2027-01-07", input, 1, "line 4: a change has to be on a whole second")
}

test "a name with a # in it is refused, and not cut short" with scenarios {
  name = each("Site #1", "C#", "C# # A comment.")
  input = "{japan}\nregion {name}\nyears 2027 2027\noffset +01:00\n"
  message = "line 5: a region's name can't hold a #, and a comment's # needs a space on each side"
  expect_refusal(each("--today 2027-01-07", "--tz-only --today 2027-01-07"), input, 1, message)
}

test "names that differ only in their spacing are a repeated region" with scenarios {
  input = "region New Town\nyears 2027 2027\noffset +01:00\n"
    + "region New \t Town # Again.\nyears 2027 2027\noffset +02:00\n"
  expect_refusal("--today 2027-01-07", input, 1, "line 4: this region already has a table")
}
