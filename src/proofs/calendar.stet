part of calendar

// Together, these two pin down `new_years_day`.
pub proof fn year_length(year: Int) {
  claim new_years_day(1970) == 0
  claim new_years_day(year + 1) == new_years_day(year) + 365 + leap_days_in(year)
}

pub proof fn years_apart(earlier: Int, later: Int) {
  claim if earlier <= later {
    new_years_day(later) - new_years_day(earlier) >= 365 * (later - earlier)
  }

  decreases later - earlier

  if earlier < later {
    years_apart(earlier, later - 1)
    year_length(later - 1)
  }
}

pub proof fn is_year_at(year: Int, day: Int) {
  claim (year == year_at(day)) == (new_years_day(year) <= day < new_years_day(year + 1))
}

pub proof fn calendar_repeats(year: Int, cycles: Int) {
  spec later = year + cycles * years_per_cycle
  claim new_years_day(later) == new_years_day(year) + cycles * days_per_cycle
  claim leap_days_in(later) == leap_days_in(year)
}

// The two years begin on the same weekday, and they and the next two are equally long.
pub spec fn are_alike(year: Int, other: Int) -> Bool {
  (new_years_day(year) - new_years_day(other)) % 7 == 0
    and leap_days_in(year) == leap_days_in(other)
    and leap_days_in(year + 1) == leap_days_in(other + 1)
}

pub proof fn has_a_like_year(year: Int) {
  claim any other in first_sample_year..=last_sample_year { are_alike(year, other) }

  prove leap_days_in(year) + leap_days_in(year + 1) <= 1

  like = like_year(new_years_day(year).floor_mod(7), leap_days_in(year), leap_days_in(year + 1))
  prove are_alike(year, like)
}

spec fn like_year(weekday: Int, leap: Int, next_leap: Int) -> Int {
  claim first_sample_year <= result <= last_sample_year
  claim if 0 <= weekday < 7 and leap >= 0 and next_leap >= 0 and leap + next_leap <= 1 {
    new_years_day(result).floor_mod(7) == weekday
      and leap_days_in(result) == leap
      and leap_days_in(result + 1) == next_leap
  } by {
    cases weekday
  }

  // The fourth sample year is the first leap year among them.
  first = first_sample_year + if leap == 1 { 3 } else if next_leap == 1 { 2 } else { 0 }

  // Four years later, a year begins five weekdays later, so three such steps move it on by one.
  first + 4 * (3 * (weekday - new_years_day(first))).floor_mod(7)
}

proof fn agrees_with_std(date: time.Date) {
  spec start = month_start(date.year, date.month)
  claim time.epoch_day(date) == start + date.day - 1
  claim time.month_length(date.year, date.month) == month_start(date.year, date.month + 1) - start
}
