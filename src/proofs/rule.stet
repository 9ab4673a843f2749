part of rule

pub proof fn always_takes_turns(seasons: Seasons, year: Int) {
  claim take_turns(seasons.offsets, seasons.begins, seasons.ends, seasons.spans_new_year, year)

  calendar.has_a_like_year(year)
  prove every other in first_sample_year..=last_sample_year {
    if calendar.are_alike(year, other) {
      take_turns(seasons.offsets, seasons.begins, seasons.ends, seasons.spans_new_year, year)
    }
  } by {
    pattern.is_alike_in_like_years(seasons.begins.pattern, year, other)
    pattern.is_alike_in_like_years(seasons.ends.pattern, year, other)
  }
}

spec fn Seasons.forward(self, year: Int) -> Int { @begins.exact_instant(year, @offsets.winter) }

spec fn Seasons.back(self, year: Int) -> Int { @ends.exact_instant(year, @offsets.summer) }

spec fn Seasons.first_switch(self, year: Int) -> Int {
  if @spans_new_year { @back(year) } else { @forward(year) }
}

spec fn Seasons.second_switch(self, year: Int) -> Int {
  if @spans_new_year { @forward(year) } else { @back(year) }
}

proof fn switches_near(seasons: Seasons, year: Int) {
  claim calendar.new_year(year) - calendar.seconds_per_day < seasons.first_switch(year)
  claim seasons.second_switch(year) < calendar.new_year(year + 1) + 7 * calendar.seconds_per_day

  pattern.stays_near_its_year(seasons.begins.pattern, year)
}

// What the clock should show from a year's first switch until the next year's.
spec fn Seasons.offset_in(self, year: Int, instant: Int) -> Int {
  is_between = instant < @second_switch(year)
  if is_between != @spans_new_year { @offsets.summer } else { @offsets.winter }
}

proof fn follows_its_switches(seasons: Seasons, year: Int) {
  claim seasons.first_switch(year) < seasons.second_switch(year) < seasons.first_switch(year + 1)
  claim every instant in seasons.first_switch(year)..seasons.first_switch(year + 1) {
    seasons.shows(instant) == seasons.offset_in(year, instant)
  } by {
    follows_them_at(seasons, year, instant)
  }

  always_takes_turns(seasons, year)
}

proof fn follows_them_at(seasons: Seasons, year: Int, instant: Int) {
  claim if seasons.first_switch(year) <= instant < seasons.first_switch(year + 1) {
    seasons.shows(instant) == seasons.offset_in(year, instant)
  }

  always_takes_turns(seasons, year - 1)
  always_takes_turns(seasons, year)
  always_takes_turns(seasons, year + 1)
  prove every near in year - 1..year + 2 {
    (near <= seasons.begins.latest_year(instant, seasons.offsets.winter))
        == (seasons.forward(near) <= instant)
      and (near <= seasons.ends.latest_year(instant, seasons.offsets.summer))
        == (seasons.back(near) <= instant)
  } by {
    pattern.is_latest_year(seasons.begins, near, instant, seasons.offsets.winter)
    pattern.is_latest_year(seasons.ends, near, instant, seasons.offsets.summer)
  }
}

// A rule changes the clock at each of its switches, and at no other time.
pub proof fn changes_at_its_switches(seasons: Seasons, instant: Int) {
  spec winter = seasons.offsets.winter
  spec summer = seasons.offsets.summer
  claim seasons.begins.comes_at(instant, winter)
    == (seasons.shows(instant - 1) == winter and seasons.shows(instant) == summer)
  claim seasons.ends.comes_at(instant, summer)
    == (seasons.shows(instant - 1) == summer and seasons.shows(instant) == winter)

  year = if seasons.spans_new_year {
    seasons.ends.latest_year(instant, summer)
  } else {
    seasons.begins.latest_year(instant, winter)
  }

  always_takes_turns(seasons, year - 1)
  always_takes_turns(seasons, year)
  always_takes_turns(seasons, year + 1)
  follows_them_at(seasons, year, instant - 1)
  follows_them_at(seasons, year - 1, instant - 1)
  pattern.is_latest_year(seasons.begins, year - 1, instant, winter)
  pattern.is_latest_year(seasons.begins, year + 1, instant, winter)
  pattern.is_latest_year(seasons.ends, year - 1, instant, summer)
  pattern.is_latest_year(seasons.ends, year + 1, instant, summer)
}
