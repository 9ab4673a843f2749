// Ways to name one day in every year, and a clock time on that day.
import time
import ./calendar { Day, Instant, Weekday, is_weekday, month_start, seconds_per_day }
import ./offset { Offset }

part proofs/pattern

pub const common_year = 2001

// A date that every year has, so not February 29.
pub data MonthDay { month: time.Month, day: time.Day }
  where day <= time.days_in_month(common_year, month)

pub type Pattern =
  | fixed(MonthDay)
  | last(Weekday, time.Month)
  | on_or_after(Weekday, MonthDay)  // This can run into the next month, or the next year.

spec fn MonthDay.exact_day(self, year: Int) -> Int { month_start(year, @month) + @day - 1 }

// The meaning of a pattern, which its claim gives in full.
pub spec fn Pattern.exact_day(self, year: Int) -> Int {
  opaque

  claim match self {
    :fixed(date) => result == date.exact_day(year)
    :last(weekday, month) =>
      is_weekday(result, weekday) and result < month_start(year, month + 1) <= result + 7
    :on_or_after(weekday, date) =>
      is_weekday(result, weekday) and result - 7 < date.exact_day(year) <= result
  }

  match self {
    :fixed(date) => date.exact_day(year)
    :last(weekday, month) => next_weekday(weekday, month_start(year, month + 1) - 7)
    :on_or_after(weekday, date) => next_weekday(weekday, date.exact_day(year))
  }
}

spec fn next_weekday(weekday: Weekday, day: Int) -> Int {
  day + (Int(weekday) - day - 4).floor_mod(7)
}

// "The first Sunday on or after March 25" is just another name for the last Sunday of March.
pub spec fn Pattern.is_alias(self) -> Bool {
  self is :on_or_after(_, date)
    and date.month != 2
    and date.day + 6 == time.month_length(common_year, date.month)
}

pub fn MonthDay.day_in(self, year: Int) -> Day {
  claim result == @exact_day(year)

  calendar.first_of_month(year, @month) + @day - 1
}

fn last_day_of(year: Int, month: time.Month) -> Day {
  calendar.first_of_month(year, month) + calendar.days_in_month(year, month) - 1
}

pub fn Pattern.day_in(self, year: Int) -> Day {
  claim result == @exact_day(year)

  match self {
    :fixed(date) => date.day_in(year)
    :last(weekday, month) => calendar.first_on_or_after(weekday, last_day_of(year, month) - 6)
    :on_or_after(weekday, date) => calendar.first_on_or_after(weekday, date.day_in(year))
  }
}

// A pattern can run from December into January, so last year's day counts too.
pub spec fn Pattern.falls_on(self, day: Int) -> Bool {
  year = calendar.year_at(day)
  @exact_day(year) == day or @exact_day(year - 1) == day
}

// Lists the patterns that fall on this day. No two of them fall on the same day in every year.
pub fn patterns_on(day: Day) -> List<Pattern> {
  claim every pattern in result { pattern.falls_on(day) and not pattern.is_alias() }
  claim every pattern: Pattern {
    if pattern.falls_on(day) and not pattern.is_alias() { result.has(pattern) }
  }

  date = calendar.date_of(day)
  weekday = calendar.weekday_of(day)
  var patterns = List<Pattern>()
  if month_day_of(day) is some(fixed) { patterns.push(:fixed(fixed)) }
  if last_day_of(date.year, date.month) < day + 7 { patterns.push(:last(weekday, date.month)) }
  prove every pattern: Pattern {
    if pattern.falls_on(day) and pattern is not :on_or_after(_, _) { patterns.has(pattern) }
  } by {
    falls_in_own_month(pattern, day)
  }

  prove every pattern: Pattern {
    if pattern.falls_on(day) and pattern is :on_or_after(wanted, _) {
      wanted == weekday and pattern.is_anchored_in(day - 6, day)
    }
  } by {
    has_an_anchor(pattern, day)
  }

  for earlier in day - 6..day + 1 {
    invariant every pattern: Pattern {
      if pattern.falls_on(day) and not pattern.is_alias() {
        patterns.has(pattern) or pattern.is_anchored_in(earlier, day)
      }
    }

    anchor = month_day_of(earlier) else continue
    proof falls_after_anchor(weekday, anchor, earlier, day)
    if anchor.days_into_last_week() != 0 { patterns.push(:on_or_after(weekday, anchor)) }
  }

  patterns
}

fn month_day_of(day: Day) -> MonthDay? {
  claim every date: MonthDay {
    (result == date) == (date.exact_day(calendar.year_at(day)) == day)
  }

  date = calendar.date_of(day)
  if date.month == 2 and date.day == 29 { return none }
  MonthDay { month: date.month, day: date.day }
}

// Returns none for an earlier date, and for February, whose last week moves in a leap year.
pub fn MonthDay.days_into_last_week(self) -> Int? {
  days = @day - (time.days_in_month(common_year, @month) - 6)
  if @month != 2 and days >= 0 { days } else { none }
}

// Which of a month's first four weeks begins on this date, counting from 0.
fn MonthDay.week_begun(self) -> Int? {
  if @day % 7 == 1 and @day < 29 { @day / 7 } else { none }
}

// Ranks a pattern by how often laws use its form, from 0 for the most usual.
pub fn Pattern.oddness(self) -> Int {
  match self {
    :last(_, _) => 0
    :on_or_after(_, date) if date.week_begun() is not none => 1
    :fixed(_) => 2
    :on_or_after(_, _) => 3
  }
}

const ordinals: [Str; 4] = ["first", "second", "third", "fourth"]

fn month_name(month: time.Month) -> Str { time.month_names[month - 1] }

pub fn Pattern.words(self) -> Text {
  match self {
    :fixed(date) => "{month_name(date.month)} {date.day}"
    :last(weekday, month) => "the last {weekday.title} of {month_name(month)}"
    :on_or_after(weekday, date) => if date.week_begun() is some(week) {
      "the {ordinals[week]} {weekday.title} of {month_name(date.month)}"
    } else {
      "the first {weekday.title} on or after {month_name(date.month)} {date.day}"
    }
  }
}

pub type SecondOfDay = Int where 0 <= it < seconds_per_day

// A yearly clock change. Its time is what the clock shows as it's about to change.
pub data Switch { pattern: Pattern, time: SecondOfDay }

pub spec fn Switch.exact_instant(self, year: Int, offset_before: Int) -> Int {
  @pattern.exact_day(year) * seconds_per_day + @time - offset_before
}

// The year of the last time that the switch came, up to and including `instant`.
pub spec fn Switch.latest_year(self, instant: Int, offset_before: Int) -> Int {
  opaque

  claim @exact_instant(result, offset_before) <= instant < @exact_instant(result + 1, offset_before)

  year = calendar.year_at((instant + offset_before).floor_div(seconds_per_day))
  proof stays_near_its_year(@pattern, year + 1)
  proof stays_near_its_year(@pattern, year - 2)
  proof calendar.year_length(year - 1)
  if @exact_instant(year, offset_before) <= instant { return year }
  if @exact_instant(year - 1, offset_before) <= instant { year - 1 } else { year - 2 }
}

pub spec fn Switch.latest(self, instant: Int, offset_before: Int) -> Int {
  @exact_instant(@latest_year(instant, offset_before), offset_before)
}

pub spec fn Switch.comes_at(self, instant: Int, offset_before: Int) -> Bool {
  @latest(instant, offset_before) == instant
}

pub fn Switch.instant_in(self, year: Int, offset_before: Offset) -> Instant {
  claim result == @exact_instant(year, offset_before)

  @pattern.day_in(year) * seconds_per_day + @time - offset_before
}

// Lists the switches that would change a clock at this instant.
pub fn switches_at(instant: Instant, offset_before: Offset) -> List<Switch> {
  claim every switch: Switch {
    result.has(switch)
      == (switch.comes_at(instant, offset_before) and not switch.pattern.is_alias())
  } by {
    comes_on_its_day(switch, instant, offset_before)
  }

  local = instant + offset_before
  second = local.floor_mod(seconds_per_day)
  patterns_on(calendar.day_of(local)).map(pattern => Switch { pattern, time: second })
}

pub fn Switch.words(self) -> Text { "{@pattern.words()} at {calendar.clock_text(@time)}" }
