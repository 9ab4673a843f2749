import time
import ./samples { real_region }

fn report_on(name: Str, first: Int, last: Int, today: Str) -> Text {
  region = real_region(name, first, last)
  date = time.Date.parse(today) else panic("that's a date")
  report(region, region.years, date.day_number())
}

fn line_about(label: Str, text: Str) -> Text? {
  text.lines().first_where(line => line.starts_with(label)).map(line => "{line}")
}

// Chile's summer of 2022 began a week late, and the years around it kept to one rule.
fn chile_outlook(today: Str) -> Text? {
  line_about("Stays right", report_on("America/Santiago", 2020, 2025, today))
}

test "says how long the rule stays right, before, during and after an exception" {
  expect chile_outlook("1999-01-01")
    == "Stays right from 2020-01-01: 977 days, until 2022-09-04T04:00:00Z"
  expect chile_outlook("2022-09-03")
    == "Stays right from 2022-09-03: 1 day, until 2022-09-04T04:00:00Z"
  expect chile_outlook("2022-09-04")
    == "Stays right from 2022-09-04: under a day, until 2022-09-04T04:00:00Z"
  expect chile_outlook("2022-09-11")
    == "Stays right from 2022-09-11: no, the rule alone is already wrong"
  expect chile_outlook("2025-12-31")
    == "Stays right from 2025-12-31: at least 1 day, to the end of the table"
  expect chile_outlook("2026-01-01")
    == "Stays right from 2026-01-01: unknown, since the table ends with 2025"
}

test "warns when an abolished rule still needs the fewest exceptions" {
  expect line_about("Warning", report_on("America/Mexico_City", 2002, 2025, "2025-01-01"))
    == "Warning: the rule needs an exception in 2025, the last year fitted."
  expect line_about("Warning", report_on("America/Mexico_City", 2022, 2025, "2025-01-01")) is none
}
