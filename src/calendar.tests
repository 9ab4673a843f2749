test "agrees with std's dates" (date: time.Date) {
  day = date.day_number()
  expect first_of_month(date.year, date.month) + date.day - 1 == day
  expect days_in_month(date.year, date.month) == time.days_in_month(date.year, date.month)
  expect date_of(day) == Date { year: date.year, month: date.month, day: date.day }
  expect weekday_number(day) == date.weekday() % 7
  expect date_text(day) == "{date}"
}

test "goes on past the years of std's dates" {
  expect instant_text(start_of_year(10_000)) == "10000-01-01T00:00:00Z"
  expect start_of_year(0) - start_of_year(-1) == 365 * seconds_per_day
  expect year_of(start_of_year(0) - 1) == -1
}

expect weekday_of(0) == :thursday
expect instant_text(-1) == "1969-12-31T23:59:59Z"
expect instant_text(1_711_846_800) == "2024-03-31T01:00:00Z"
expect clock_text(0) == "00:00"
expect clock_text(7230) == "02:00:30"
