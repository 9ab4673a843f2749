import time
import ./pattern { MonthDay }
import ./samples { seasonal_rule }
import ./timeline as timelines

const central_europe = Offsets { winter: 3600, summer: 7200 }

fn on_date(month: time.Month, day: time.Day, second: Int) -> Switch {
  Switch { pattern: :fixed(MonthDay { month, day }), time: second }
}

fn last_sunday(month: time.Month, hour: Int) -> Switch {
  Switch { pattern: :last(:sunday, month), time: hour * 3600 }
}

fn whole_year(year: Int) -> Span {
  Span { from: calendar.start_of_year(year), until: calendar.start_of_year(year + 1) }
}

fn summers_of_2024(begins: Switch, ends: Switch) -> List<Text> {
  rule = seasonal_rule(central_europe, begins, ends)
  span = whole_year(2024)
  timelines.exceptions(Timeline(3600), rule.timeline(span), span).map(summer => {
    "{calendar.instant_text(summer.span.from)} {calendar.instant_text(summer.span.until)}"
  })
}

test "a summer within the year" {
  expect summers_of_2024(last_sunday(3, 2), last_sunday(10, 3))
    == ["2024-03-31T01:00:00Z 2024-10-27T01:00:00Z"]
}

test "a summer that spans New Year" {
  expect summers_of_2024(last_sunday(10, 2), last_sunday(3, 3))
    == ["2024-01-01T00:00:00Z 2024-03-31T01:00:00Z", "2024-10-27T01:00:00Z 2025-01-01T00:00:00Z"]
}

test "next year's switch counts if it comes in this year by UTC" {
  expect summers_of_2024(on_date(1, 1, 0), last_sunday(3, 3))
    == ["2024-01-01T00:00:00Z 2024-03-31T01:00:00Z", "2024-12-31T23:00:00Z 2025-01-01T00:00:00Z"]
}

test "last year's switch counts if it runs into this year" {
  late = Switch { pattern: :on_or_after(:friday, MonthDay { month: 12, day: 31 }), time: 7200 }
  expect summers_of_2024(late, last_sunday(3, 3)) == ["2024-01-05T01:00:00Z 2024-03-31T01:00:00Z"]
}

test "switches that don't take turns make no rule" {
  expect Seasons.of(central_europe, last_sunday(3, 2), on_date(3, 28, 0)) is none
  expect Seasons.of(central_europe, last_sunday(3, 2), last_sunday(3, 3)) is none
}

test "a year's last switch has to come before the next year's first" {
  // Midnight in summer time is 23:00 in winter time.
  expect Seasons.of(central_europe, on_date(12, 31, 82_799), on_date(1, 1, 0)) is not none
  expect Seasons.of(central_europe, on_date(12, 31, each(82_800, 82_801)), on_date(1, 1, 0)) is none
}

test "switches that are accepted take turns for a whole cycle of the calendar" (
  begins: Switch,
  ends: Switch,
) {
  seasons = Seasons.of(central_europe, begins, ends) else return
  changes = seasons.timeline(Span { from: 0, until: calendar.start_of_year(2371) }).changes
  for i in 1..changes.size {
    expect changes[i - 1].at < changes[i].at and changes[i - 1].offset != changes[i].offset
  }
}

test "a constant rule is the most usual, and a rule's two switches count equally" {
  plain = seasonal_rule(central_europe, last_sunday(3, 2), last_sunday(10, 3))
  odd_start = seasonal_rule(central_europe, on_date(3, 1, 0), last_sunday(10, 3))
  odd_end = seasonal_rule(central_europe, last_sunday(3, 2), on_date(10, 1, 0))
  ranks = [plain, odd_start, odd_end].map(rule => rule.oddness())
  expect Rule.constant(0).oddness() < ranks[0] < ranks[1] and ranks[1] == ranks[2]
}
