part of calendar

// Together, these two pin down `new_years_day`.
pub proof fn year_length(year: Int) {
  claim new_years_day(1970) == 0
  claim new_years_day(year + 1) == new_years_day(year) + 365 + leap_days_in(year)
}

pub proof fn years_apart(earlier: Int, later: Int) {
  claim if earlier <= later {
    new_years_day(later) - new_years_day(earlier) >= 365 * (later - earlier)
  }

  decreases later - earlier

  if earlier < later {
    years_apart(earlier, later - 1)
    year_length(later - 1)
  }
}

pub proof fn is_year_at(year: Int, day: Int) {
  claim (year == year_at(day)) == (new_years_day(year) <= day < new_years_day(year + 1))

  years_apart(year + 1, year_at(day))
  years_apart(year_at(day) + 1, year)
}

pub proof fn calendar_repeats(year: Int, cycles: Int) {
  spec later = year + cycles * years_per_cycle
  claim new_years_day(later) == new_years_day(year) + cycles * days_per_cycle
  claim leap_days_in(later) == leap_days_in(year)
}

proof fn agrees_with_std(date: time.Date) {
  spec start = month_start(date.year, date.month)
  claim time.epoch_day(date) == start + date.day - 1
  claim time.month_length(date.year, date.month) == month_start(date.year, date.month + 1) - start
}
