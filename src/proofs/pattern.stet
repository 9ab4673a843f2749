part of pattern

// Leaving out an alias loses no rule. Nothing calls this, but it has to stay: the search's claims
// leave aliases out, so the promise that no rule needs fewer exceptions rests on this too.
pub proof fn alias_is_a_last_weekday(weekday: Weekday, date: MonthDay, year: Int) {
  require Pattern.on_or_after(weekday, date).is_alias()
  claim Pattern.on_or_after(weekday, date).exact_day(year)
    == Pattern.last(weekday, date.month).exact_day(year)
}

proof fn date_is_in_its_year(date: MonthDay, year: Int) {
  claim calendar.new_years_day(year) <= date.exact_day(year) < calendar.new_years_day(year + 1)
}

pub proof fn stays_near_its_year(pattern: Pattern, year: Int) {
  spec overrun = if pattern is :on_or_after(_, _) { 6 } else { 0 }
  claim calendar.new_years_day(year)
    <= pattern.exact_day(year)
    < calendar.new_years_day(year + 1) + overrun

  calendar.year_length(year)
}

// A pattern comes round again in 52 to 53 weeks.
pub proof fn comes_yearly(pattern: Pattern, year: Int) {
  claim 52 * 7 <= pattern.exact_day(year + 1) - pattern.exact_day(year) <= 53 * 7

  calendar.year_length(year)
}

pub proof fn comes_in_order(pattern: Pattern, earlier: Int, later: Int) {
  spec years = later - earlier
  claim if years >= 0 {
    52 * 7 * years <= pattern.exact_day(later) - pattern.exact_day(earlier) <= 53 * 7 * years
  }

  decreases later - earlier

  if earlier < later {
    comes_in_order(pattern, earlier, later - 1)
    comes_yearly(pattern, later - 1)
  }
}

pub proof fn is_alike_in_like_years(pattern: Pattern, year: Int, other: Int) {
  require calendar.are_alike(year, other)

  spec shift = calendar.new_years_day(year) - calendar.new_years_day(other)
  claim pattern.exact_day(year) == pattern.exact_day(other) + shift
  claim pattern.exact_day(year + 1) == pattern.exact_day(other + 1) + shift

  calendar.year_length(year)
  calendar.year_length(other)
}

pub proof fn is_latest_year(switch: Switch, year: Int, instant: Int, offset_before: Int) {
  claim (year <= switch.latest_year(instant, offset_before))
    == (switch.exact_instant(year, offset_before) <= instant)

  comes_in_order(switch.pattern, year, switch.latest_year(instant, offset_before))
}

pub proof fn latest_year_steps(switch: Switch, instant: Int, offset_before: Int) {
  spec year = switch.latest_year(instant, offset_before)
  claim switch.latest_year(instant - 1, offset_before)
    == year - Int(switch.comes_at(instant, offset_before))

  comes_yearly(switch.pattern, year - 1)
  is_latest_year(switch, year + 1, instant - 1, offset_before)
}

proof fn falls_in_own_month(pattern: Pattern, day: Int) {
  claim if pattern.falls_on(day) and pattern is not :on_or_after(_, _) {
    pattern.exact_day(calendar.year_at(day)) == day
  }

  stays_near_its_year(pattern, calendar.year_at(day) - 1)
}

// The pattern counts from a date in this stretch of days.
spec fn Pattern.is_anchored_in(self, first: Int, last: Int) -> Bool {
  self is :on_or_after(_, date)
    and any day in first..last + 1 { date.exact_day(calendar.year_at(day)) == day }
}

proof fn falls_after_anchor(weekday: Weekday, anchor: MonthDay, earlier: Int, day: Int) {
  require day - 6 <= earlier <= day, is_weekday(day, weekday)
  require anchor.exact_day(calendar.year_at(earlier)) == earlier
  claim Pattern.on_or_after(weekday, anchor).falls_on(day)

  calendar.years_apart(calendar.year_at(earlier) + 1, calendar.year_at(day))
  calendar.years_apart(calendar.year_at(day) + 1, calendar.year_at(earlier))
}

proof fn has_an_anchor(pattern: Pattern, day: Int) {
  claim if pattern.falls_on(day) and pattern is :on_or_after(weekday, _) {
    is_weekday(day, weekday) and pattern.is_anchored_in(day - 6, day)
  }

  if pattern is :on_or_after(_, date) {
    year = calendar.year_at(day)
    own = if pattern.exact_day(year) == day { year } else { year - 1 }
    date_is_in_its_year(date, own)
    calendar.is_year_at(own, date.exact_day(own))
  }
}

proof fn comes_on_its_day(switch: Switch, instant: Int, offset_before: Int) {
  spec local = instant + offset_before
  spec day = local.floor_div(seconds_per_day)
  claim switch.comes_at(instant, offset_before)
    == (switch.time == local.floor_mod(seconds_per_day) and switch.pattern.falls_on(day))

  latest = switch.latest_year(instant, offset_before)
  stays_near_its_year(switch.pattern, latest)
}
