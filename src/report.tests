import time
import ./region { parse_regions }
import ./samples { real_region }

fn report_on(name: Str, first: Int, last: Int, today: Str) -> Text {
  region = real_region(name, first, last)
  date = time.Date.parse(today) else panic("that's a date")
  report(region, region.years, date.day_number())
}

fn line_about(label: Str, text: Str) -> Text? {
  text.lines().first_where(line => line.starts_with(label)).map(line => "{line}")
}

// Chile's summer of 2022 began a week late, and the years around it kept to one rule.
fn chile_outlook(today: Str) -> Text? {
  line_about("Stays right", report_on("America/Santiago", 2020, 2025, today))
}

test "says how long the rule stays right, before, during and after an exception" {
  expect chile_outlook("1999-01-01")
    == "Stays right from 2020-01-01: 977 days, until 2022-09-04T04:00:00Z"
  expect chile_outlook("2022-09-03")
    == "Stays right from 2022-09-03: 1 day, until 2022-09-04T04:00:00Z"
  expect chile_outlook("2022-09-04")
    == "Stays right from 2022-09-04: under a day, until 2022-09-04T04:00:00Z"
  expect chile_outlook("2022-09-11")
    == "Stays right from 2022-09-11: no, the rule alone is already wrong"
  expect chile_outlook("2025-12-31")
    == "Stays right from 2025-12-31: at least 1 day, to the end of the table"
  expect chile_outlook("2026-01-01")
    == "Stays right from 2026-01-01: unknown, since the table ends with 2025"
}

test "warns when an abolished rule still needs the fewest exceptions" {
  expect line_about("Warning", report_on("America/Mexico_City", 2002, 2025, "2025-01-01"))
    == "Warning: the rule needs an exception in 2025, the last year fitted."
  expect line_about("Warning", report_on("America/Mexico_City", 2022, 2025, "2025-01-01")) is none
}

test "warns of an exception that runs into the last year, even by a second" {
  (until, warns) = each(
    ("2024-12-31T23:59:59Z", false),
    ("2025-01-01T00:00:00Z", false),
    ("2025-01-01T00:00:01Z", true),
    ("2025-06-01T00:00:00Z", true),
  )
  region = parse_regions(
    "region A\nyears 2020 2025\noffset +01:00\n2021-06-01T00:00:00Z +02:00\n"
      + "2022-06-01T00:00:00Z +03:00\n{until} +01:00"
  )[0]
  text = report(region, region.years, today: 0)
  expect text.contains("Rule: +01:00 all year") and text.contains("until {until}")
  expect text.contains("Warning: the rule needs an exception in 2025") == warns
}

test "equally good rules are compared after both the range and today" {
  // The two constant rules differ at every second, so the date is where the comparison began.
  (today, expected) = each(
    ("1999-01-01", "2018-01-01"),
    ("2012-06-01", "2018-01-01"),
    ("2017-12-31", "2018-01-01"),
    ("2018-01-02", "2018-01-02"),
    ("2040-06-01", "2040-06-01"),
  )
  expect line_about("  differs at", report_on("America/Caracas", 2010, 2017, today))
    == "  differs at {expected}T00:00:00Z: -04:30 all year"
}

test "equally good rules are compared from the range's end, though the table goes on" {
  region = real_region("America/Caracas", 2010, 2025)
  expect line_about("  differs at", report(region, Years { first: 2010, last: 2017 }, today: 0))
    == "  differs at 2018-01-01T00:00:00Z: -04:30 all year"
}

test "says when a TZ string needs more than POSIX" {
  expect line_about("TZ string", report_on("Asia/Jerusalem", 2013, 2025, "2025-01-01"))
    == "TZ string: <+02>-2<+03>,M3.4.4/26,M10.5.0 (needs hours past 24, as in RFC 8536)"
}

test "fits changes at New Year, in the first and the last years that a table can have" {
  first = each(0, 9998)
  var input = "region Edge\nyears {first} {first + 1}\noffset -02:00\n"
  for year in first..=first + 1 {
    input.add("{year.zero_pad(4)}-01-01T00:00:00-02:00 -03:00\n")
    input.add("{year.zero_pad(4)}-12-31T20:59:59-03:00 -02:00\n")
  }

  region = parse_regions(input)[0]
  text = report(region, region.years, today: 0)
  expect text.contains("from December 31 at 20:59:59\n  until January 1 at 00:00, across New Year")
  expect text.contains("TZ string: none,") and text.contains("Exceptions: none")
}
