import ./model { every_pattern }

fn date_in(pattern: Pattern, year: Int) -> Text { calendar.date_text(pattern.day_in(year)) }

fn after(weekday: Weekday, month: time.Month, day: time.Day) -> Pattern {
  :on_or_after(weekday, MonthDay { month, day })
}

expect date_in(:fixed(MonthDay { month: 3, day: 22 }), 2024) == "2024-03-22"
expect date_in(:last(:sunday, 3), 2024) == "2024-03-31"
expect date_in(:last(:thursday, 2), 2024) == "2024-02-29"
expect date_in(after(:thursday, 2, 22), 2024) == "2024-02-22"
expect date_in(after(:friday, 10, 26), 2024) == "2024-11-01"
expect date_in(after(:sunday, 12, 30), 2024) == "2025-01-05"

expect Pattern.fixed(MonthDay { month: 3, day: 22 }).words() == "March 22"
expect Pattern.last(:sunday, 10).words() == "the last Sunday of October"
expect after(:sunday, 3, 8).words() == "the second Sunday of March"
expect after(:friday, 3, 23).words() == "the first Friday on or after March 23"
expect after(:friday, 3, 29).words() == "the first Friday on or after March 29"

test "every pattern that's listed for a day falls on it" (date: time.Date) {
  day = date.day_number()
  for pattern in patterns_on(day) {
    expect pattern.day_in(date.year) == day or pattern.day_in(date.year - 1) == day
  }
}

fn days_in_28_years(pattern: Pattern) -> List<Day> {
  List.filled_by(28, i => pattern.day_in(2001 + i))
}

test "every pattern is listed for its day, under exactly one name" (
  pattern: Pattern,
  year: time.Year,
) {
  days = days_in_28_years(pattern)
  expect patterns_on(pattern.day_in(year)).count(other => days_in_28_years(other) == days) == 1
}

// Two rules with the same changes would leave `ties` with no date to give.
test "no two patterns that are searched fall on the same days" {
  expect Set.of(every_pattern.map(pattern => days_in_28_years(pattern))).size == every_pattern.size
}

test "a switch is found by the local date, which may not be the date in UTC" {
  switch = Switch { pattern: :last(:sunday, 3), time: 1800 }
  instant = switch.instant_in(2024, 36_000)
  expect calendar.instant_text(instant) == "2024-03-30T14:30:00Z"
  expect switches_at(instant, 36_000).has(switch)
  expect switch.words() == "the last Sunday of March at 00:30"
}
