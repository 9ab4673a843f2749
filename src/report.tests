import time
import ./calendar { Day }
import ./checklist { checklist }
import ./findings { examine }
import ./invented { Eras, region_of_eras }
import ./model { every_pattern }
import ./pattern { Switch }
import ./reader { line_about, read_pattern, read_rule }
import ./region { Region }
import ./rule { Offsets, Seasons }
import ./samples { made_up, real_region }
import ./timeline { Change, Timeline }

fn whole_report(region: Region, today: Day) -> Text {
  report(examine(region, region.years, :all_years, today), lists_all_ties: false)
}

fn report_on(name: Str, first: Int, last: Int, today: Str) -> Text {
  region = real_region(name, first, last)
  date = time.Date.parse(today) else panic("that's a date")
  whole_report(region, date.day_number())
}

// Chile's summer of 2022 began a week late, and the years around it kept to one rule.
fn chile_outlook(today: Str) -> Text? {
  line_about("Stays right", report_on("America/Santiago", 2020, 2025, today))
}

test "says how long the rule stays right, before, during and after an exception" {
  expect chile_outlook("1999-01-01")
    == "Stays right from 2020-01-01: 977 days, until 2022-09-04T04:00:00Z"
  expect chile_outlook("2022-09-03")
    == "Stays right from 2022-09-03: 1 day, until 2022-09-04T04:00:00Z"
  expect chile_outlook("2022-09-04")
    == "Stays right from 2022-09-04: under a day, until 2022-09-04T04:00:00Z"
  expect chile_outlook("2022-09-11")
    == "Stays right from 2022-09-11: no, the rule alone is already wrong"
  expect chile_outlook("2025-12-31")
    == "Stays right from 2025-12-31: at least 1 day, to the end of the table"
  expect chile_outlook("2026-01-01")
    == "Stays right from 2026-01-01: unknown, since the table ends with 2025"
}

test "warns when an abolished rule still needs the fewest exceptions" {
  expect line_about("Warning", report_on("America/Mexico_City", 2002, 2025, "2025-01-01"))
    == "Warning: the rule needs an exception in 2025, the last year fitted."
  expect line_about("Warning", report_on("America/Mexico_City", 2022, 2025, "2025-01-01")) is none
}

test "warns of an exception that runs into the last year, even by a second" {
  (until, warns) = each(
    ("2024-12-31T23:59:59Z", false),
    ("2025-01-01T00:00:00Z", false),
    ("2025-01-01T00:00:01Z", true),
    ("2025-06-01T00:00:00Z", true),
  )
  region = made_up("2020 2025", "+01:00", [
    "2021-06-01T00:00:00Z +02:00",
    "2022-06-01T00:00:00Z +03:00",
    "{until} +01:00",
  ])
  text = whole_report(region, today: 0)
  expect text.contains("Rule: +01:00 all year") and text.contains("until {until}")
  expect text.contains("Warning: the rule needs an exception in 2025") == warns
}

test "warns of an old law's exception that lies partly in the current years" {
  // The table is at +01:00 twice, so that needs fewer exceptions in all than today's +02:00.
  (change, first) = each(("2024-12-31T23:59:59Z", 2025), ("2025-01-01T00:00:01Z", 2026))
  region = made_up("2000 2027", "+01:00", [
    "2001-02-01T00:00:00Z +03:00",
    "2002-06-01T00:00:00Z +01:00",
    "{change} +02:00",
  ])
  text = whole_report(region, today: 21_000)
  expect text.contains("Rule: +01:00 all year") and text.contains("use +02:00 from {change}")
  expect text.ends_with(
    "Warning: another rule needs fewer exceptions from {first} on. --current finds it.\n"
  )
}

test "doesn't warn of old years if --current would need just as many exceptions" {
  // Chile's summer of 2022 began a week late, and its law last changed in 2019.
  text = report_on("America/Santiago", 2016, 2027, "2021-01-01")
  expect text.contains("use -04:00 from 2022-09-04") and not text.contains("Warning")
}

test "equally good rules are compared after both the range and today" {
  // The two constant rules differ at every second, so the date is where the comparison began.
  (today, expected) = each(
    ("1999-01-01", "2018-01-01"),
    ("2012-06-01", "2018-01-01"),
    ("2017-12-31", "2018-01-01"),
    ("2018-01-02", "2018-01-02"),
    ("2040-06-01", "2040-06-01"),
  )
  expect line_about("  differs at", report_on("America/Caracas", 2010, 2017, today))
    == "  differs at {expected}T00:00:00Z: -04:30 all year"
}

test "equally good rules are compared from the range's end, though the table goes on" {
  region = real_region("America/Caracas", 2010, 2025)
  found = examine(region, Years { first: 2010, last: 2017 }, :all_years, today: 0)
  expect line_about("  differs at", report(found, lists_all_ties: false))
    == "  differs at 2018-01-01T00:00:00Z: -04:30 all year"
}

test "says when a TZ string needs more than POSIX" {
  expect line_about("TZ string", report_on("Asia/Jerusalem", 2013, 2025, "2025-01-01"))
    == "TZ string: <+02>-2<+03>,M3.4.4/26,M10.5.0 (needs hours past 24, as in RFC 8536)"
}

test "fits changes at New Year, in the first and the last years that a table can have" {
  first = each(0, 9998)
  region = made_up("{first} {first + 1}", "-02:00", [
    "{first.zero_pad(4)}-01-01T00:00:00-02:00 -03:00",
    "{first.zero_pad(4)}-12-31T20:59:59-03:00 -02:00",
    "{(first + 1).zero_pad(4)}-01-01T00:00:00-02:00 -03:00",
    "{(first + 1).zero_pad(4)}-12-31T20:59:59-03:00 -02:00",
  ])
  text = whole_report(region, today: 0)
  expect text.contains("from December 31 at 20:59:59\n  until January 1 at 00:00, across New Year")
  expect text.contains("TZ string: none,") and text.contains("Exceptions: none")
}

test "every pattern's words read back" {
  for pattern in every_pattern { expect read_pattern(pattern.words()) == pattern }
}

test "a rule's words read back" (offsets: Offsets, begins: Switch, ends: Switch) {
  rule = if Seasons.of(offsets, begins, ends) is some(seasons) {
    Rule.seasonal(seasons)
  } else {
    Rule.constant(offsets.winter)
  }

  lines = rule_lines(rule, indent: "").lines()
  expect read_rule(lines[0], lines[1..]) == rule
}

// What's found is proved, so this covers the rest: that the report says it.
fn expect_findings_read_back(region: Region, today: Day) {
  found = examine(region, region.years, :all_years, today)
  text = report(found, lists_all_ties: true)
  expect reader.rule_shown(text) == found.best.rule
  expect reader.exceptions_shown(text) == found.best.exceptions
  expect reader.disagreement_shown(text) == found.first
  expect reader.ties_shown(text) == found.tied
  expect text.contains("Warning: the rule needs") == found.errs_in_last_fitted_year
  expect text.count("Warning:")
    == Int(found.errs_in_last_fitted_year) + Int(found.better_fit_from is not none)

  current = examine(region, region.years, :law_in_force, today)
  current_text = report(current, lists_all_ties: false)
  expect not current_text.contains("Warning: another rule")
  expect line_about("Warning: another rule", text) == reader.warning_due(text, current_text)
  reasons = reader.reasons_shown(current_text)
  expect checklist([current]).lines()[1..]
    == if reasons.is_empty() { [] } else { ["  {region.name}: {reasons.join(", ")}"] }
}

test "the report on a table with several laws reads back" (eras: Eras, years_on: u8) {
  set_time_limit(120s)
  region = region_of_eras(eras)
  this_year = region.years.first + Int(years_on) % 16
  expect_findings_read_back(region, calendar.first_of_month(this_year, 6))
}

test "the report on a real table reads back" {
  name = each("Africa/Monrovia", "Africa/Casablanca", "Australia/Lord_Howe", "America/Sao_Paulo")
  (first, last) = each((1960, 1985), (2017, 2018), (2010, 2025))
  expect_findings_read_back(real_region(name, first, last), today: 20_000)
}

type FirstYear = Int where 0 <= it <= 9000
type Steps = List<(u32, Bool)> where it.size <= 6

test "the report on an odd table reads back" (
  first: FirstYear,
  offsets: Offsets,
  steps: Steps,
  today: i16,
) {
  years = Years { first, last: first + 2 }
  var timeline = Timeline(offsets.winter), at = years.span().from - 1
  for (wait, is_foreign) in steps {
    at += 1 + wait % 20_000_000
    current = timeline.offset_at(at)
    offset = if is_foreign {
      0
    } else if current == offsets.winter {
      offsets.summer
    } else {
      offsets.winter
    }

    if years.span().has(at) and offset != current { timeline.push(Change { at, offset }) }
  }

  expect_findings_read_back(Region { name: "Odd", years, timeline }, today)
}
