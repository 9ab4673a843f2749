// Days and instants as plain numbers, counted from the start of 1970 in UTC.
//
// std's dates stop at the years 0 and 9999, and rules are followed a little past both. The calendar
// repeats every 400 years, so other years are worked out from their twins in 2000 to 2399.
import time

part proofs/calendar

pub type Instant = Int  // In seconds, leaving out leap seconds.
pub type Day = Int

pub const seconds_per_day = 86_400
pub const years_per_cycle = 400
const days_per_cycle = 146_097
const base_year = 2000
const base_day = 10_957  // The first day of base_year.

// These 28 years have every calendar that two years in a row can have, as `has_a_like_year` proves.
pub const first_sample_year = 2001
pub const last_sample_year = 2028

pub data Date { year: Int, month: time.Month, day: time.Day }

pub table Weekday | title: Str {
  sunday          | "Sunday"
  monday          | "Monday"
  tuesday         | "Tuesday"
  wednesday       | "Wednesday"
  thursday        | "Thursday"
  friday          | "Friday"
  saturday        | "Saturday"
}

// The Gregorian calendar as claims know it, for every year, with no use of std or of twins.
pub spec fn leap_days_in(year: Int) -> Int {
  opaque

  claim 0 <= result <= 1

  Int(year % 4 == 0 and (year % 100 != 0 or year % 400 == 0))
}

pub spec fn new_years_day(year: Int) -> Int {
  opaque

  skipped = (year - 1901).floor_div(100) - (year - 1601).floor_div(400)
  365 * (year - 1970) + (year - 1969).floor_div(4) - skipped
}

pub spec fn new_year(year: Int) -> Int { new_years_day(year) * seconds_per_day }

pub spec fn year_at(day: Int) -> Int {
  opaque

  claim new_years_day(result) <= day < new_years_day(result + 1)

  guess = 1970 + (day * years_per_cycle).floor_div(days_per_cycle)
  if day < new_years_day(guess) { return guess - 1 }
  if day < new_years_day(guess + 1) { guess } else { guess + 1 }
}

const days_before_month: [Int; 12] = [0, 31, 59, 90, 120, 151, 181, 212, 243, 273, 304, 334]

// Month 13 is the next January.
pub spec fn month_start(year: Int, month: Int) -> Int {
  leap_days = if month > 2 { leap_days_in(year) } else { 0 }
  new_years_day(year) + (days_before_month.get(month - 1) else 365) + leap_days
}

pub spec fn is_weekday(day: Int, weekday: Weekday) -> Bool { (day + 4 - Int(weekday)) % 7 == 0 }

// Counts from 0 for Sunday. Day 0 was a Thursday.
pub fn weekday_number(day: Day) -> Int { (day + 4).floor_mod(7) }

pub fn weekday_of(day: Day) -> Weekday {
  claim is_weekday(day, result)

  Weekday.all[weekday_number(day)]
}

pub fn first_on_or_after(weekday: Weekday, day: Day) -> Day {
  claim day <= result < day + 7 and is_weekday(result, weekday)

  day + (Int(weekday) - weekday_number(day)).floor_mod(7)
}

pub fn first_of_month(year: Int, month: time.Month) -> Day {
  claim result == month_start(year, month)

  cycles = (year - base_year).floor_div(years_per_cycle)
  twin = time.Date { year: twin_year(year), month, day: 1 }
  proof agrees_with_std(twin)
  proof calendar_repeats(twin.year, cycles)
  twin.day_number() + cycles * days_per_cycle
}

pub fn days_in_month(year: Int, month: time.Month) -> Int {
  claim result == month_start(year, month + 1) - month_start(year, month)

  time.days_in_month(twin_year(year), month)
}

fn twin_year(year: Int) -> time.Year { base_year + year.floor_mod(years_per_cycle) }

pub fn date_of(day: Day) -> Date {
  claim result.year == year_at(day) by {
    year_length(result.year)
    is_year_at(result.year, day)
  }

  claim day == month_start(result.year, result.month) + result.day - 1
  claim day < month_start(result.year, result.month + 1)

  cycles = (day - base_day).floor_div(days_per_cycle)
  twin = time.Date.from_day_number(day - cycles * days_per_cycle)
  proof agrees_with_std(twin)
  proof calendar_repeats(twin.year, cycles)
  Date { year: twin.year + cycles * years_per_cycle, month: twin.month, day: twin.day }
}

pub fn day_of(instant: Instant) -> Day { instant.floor_div(seconds_per_day) }

pub fn year_of(instant: Instant) -> Int {
  claim new_year(result) <= instant < new_year(result + 1)

  date_of(day_of(instant)).year
}

pub fn start_of_year(year: Int) -> Instant {
  claim result == new_year(year)

  first_of_month(year, 1) * seconds_per_day
}

// Such as 2024-03-31.
pub fn date_text(day: Day) -> Text {
  date = date_of(day)
  "{date.year.zero_pad(4)}-{date.month.zero_pad(2)}-{date.day.zero_pad(2)}"
}

// Such as 2024-03-31T01:00:00Z.
pub fn instant_text(instant: Instant) -> Text {
  "{date_text(day_of(instant))}T{full_clock_text(instant.floor_mod(seconds_per_day))}Z"
}

// Such as 02:00, or 02:00:30 where the seconds matter.
pub fn clock_text(seconds: Size) -> Text {
  full = full_clock_text(seconds)
  full.trim_suffix(":00")
}

fn full_clock_text(seconds: Size) -> Text {
  "{(seconds / 3600).zero_pad(2)}:{(seconds / 60 % 60).zero_pad(2)}:{(seconds % 60).zero_pad(2)}"
}
