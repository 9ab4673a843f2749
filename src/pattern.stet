// Ways to name one day in every year, and a clock time on that day.
import time
import ./calendar { Day, Instant, Weekday, seconds_per_day }
import ./offset { Offset }

pub const common_year = 2001

// A date that every year has, so not February 29.
pub data MonthDay { month: time.Month, day: time.Day }
  where day <= time.days_in_month(common_year, month)

pub type Pattern =
  | fixed(MonthDay)
  | last(Weekday, time.Month)
  | on_or_after(Weekday, MonthDay)  // This can run into the next month, or the next year.

pub fn MonthDay.day_in(self, year: Int) -> Day { calendar.first_of_month(year, @month) + @day - 1 }

fn last_day_of(year: Int, month: time.Month) -> Day {
  calendar.first_of_month(year, month) + calendar.days_in_month(year, month) - 1
}

pub fn Pattern.day_in(self, year: Int) -> Day {
  claim match self {
    :fixed(date) => result == date.day_in(year)
    :last(weekday, month) =>
      calendar.is_weekday(result, weekday) and result <= last_day_of(year, month) < result + 7
    :on_or_after(weekday, date) =>
      calendar.is_weekday(result, weekday) and result - 7 < date.day_in(year) <= result
  }

  match self {
    :fixed(date) => date.day_in(year)
    :last(weekday, month) => calendar.first_on_or_after(weekday, last_day_of(year, month) - 6)
    :on_or_after(weekday, date) => calendar.first_on_or_after(weekday, date.day_in(year))
  }
}

// Lists the patterns that fall on this day. No two of them fall on the same day in every year.
pub fn patterns_on(day: Day) -> List<Pattern> {
  date = calendar.date_of(day)
  weekday = calendar.weekday_of(day)
  var patterns = List<Pattern>()
  if month_day_of(day) is some(fixed) { patterns.push(:fixed(fixed)) }
  if last_day_of(date.year, date.month) < day + 7 { patterns.push(:last(weekday, date.month)) }
  for earlier in day - 6..=day {
    anchor = month_day_of(earlier) else continue
    if anchor.days_into_last_week() != 0 { patterns.push(:on_or_after(weekday, anchor)) }
  }

  patterns
}

fn month_day_of(day: Day) -> MonthDay? {
  date = calendar.date_of(day)
  if date.month == 2 and date.day == 29 { return none }
  MonthDay { month: date.month, day: date.day }
}

// Returns none for an earlier date, and for February, whose last week moves in a leap year.
pub fn MonthDay.days_into_last_week(self) -> Int? {
  days = @day - (time.days_in_month(common_year, @month) - 6)
  if @month != 2 and days >= 0 { days } else { none }
}

// Which of a month's first four weeks begins on this date, counting from 0.
fn MonthDay.week_begun(self) -> Int? {
  if @day % 7 == 1 and @day < 29 { @day / 7 } else { none }
}

// Ranks a pattern by how often laws use its form, from 0 for the most usual.
pub fn Pattern.oddness(self) -> Int {
  match self {
    :last(_, _) => 0
    :on_or_after(_, date) if date.week_begun() is not none => 1
    :fixed(_) => 2
    :on_or_after(_, _) => 3
  }
}

const ordinals: [Str; 4] = ["first", "second", "third", "fourth"]

fn month_name(month: time.Month) -> Str { time.month_names[month - 1] }

pub fn Pattern.words(self) -> Text {
  match self {
    :fixed(date) => "{month_name(date.month)} {date.day}"
    :last(weekday, month) => "the last {weekday.title} of {month_name(month)}"
    :on_or_after(weekday, date) => if date.week_begun() is some(week) {
      "the {ordinals[week]} {weekday.title} of {month_name(date.month)}"
    } else {
      "the first {weekday.title} on or after {month_name(date.month)} {date.day}"
    }
  }
}

pub type SecondOfDay = Int where 0 <= it < seconds_per_day

// A yearly clock change. Its time is what the clock shows as it's about to change.
pub data Switch { pattern: Pattern, time: SecondOfDay }

pub fn Switch.instant_in(self, year: Int, offset_before: Offset) -> Instant {
  @pattern.day_in(year) * seconds_per_day + @time - offset_before
}

// Lists the switches that would change a clock at this instant.
pub fn switches_at(instant: Instant, offset_before: Offset) -> List<Switch> {
  local = instant + offset_before
  second = local.floor_mod(seconds_per_day)
  patterns_on(calendar.day_of(local)).map(pattern => Switch { pattern, time: second })
}

pub fn Switch.words(self) -> Text { "{@pattern.words()} at {calendar.clock_text(@time)}" }
