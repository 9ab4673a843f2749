part of bound

// What `Bound.new` has counted after some periods. `rule_changes` leaves out the unfinished run.
spec data Tally { foreign_periods: Int, table_changes: Int, rule_changes: Int, run_seconds: Int }

spec fn tally(periods: [Period], count: Int, offsets: Offsets) -> Tally {
  decreases count
  claim result.run_seconds >= 0

  if count < 1 or count > periods.size {
    return Tally { foreign_periods: 0, table_changes: 0, rule_changes: 0, run_seconds: 0 }
  }

  before = tally(periods, count - 1, offsets)
  period = periods[count - 1]
  if offsets.has(period.offset) {
    Tally {
      ..before,
      table_changes: before.table_changes + Int(before.run_seconds > 0),
      run_seconds: before.run_seconds + period.span.until - period.span.from,
    }
  } else {
    Tally {
      ..before,
      foreign_periods: before.foreign_periods + 1,
      rule_changes: before.all_rule_changes(),
      run_seconds: 0,
    }
  }
}

spec fn Tally.all_rule_changes(self) -> Int {
  @rule_changes + 2 * (@run_seconds / stretch_with_a_switch)
}

spec fn Bound.has_tallied(self, counted: Tally, run_seconds: Int) -> Bool {
  counted == Tally {
    foreign_periods: @foreign_periods,
    table_changes: @table_changes,
    rule_changes: @rule_changes,
    run_seconds,
  }
}

pub spec fn Bound.is_for(self, periods: [Period], offsets: Offsets) -> Bool {
  counted = tally(periods, periods.size, offsets)
  @foreign_periods == counted.foreign_periods
    and @table_changes == counted.table_changes
    and @rule_changes == counted.all_rule_changes()
}

pub spec fn Bound.allows(self, exceptions: Int, matched_changes: Int) -> Bool {
  2 * (exceptions - @foreign_periods)
    >= @table_changes - matched_changes + max(@rule_changes - matched_changes, 0)
}

// This goes up by one at each of the rule's switches.
spec fn switch_number(seasons: Seasons, instant: Int) -> Int {
  seasons.begins.latest_year(instant, seasons.offsets.winter)
    + seasons.ends.latest_year(instant, seasons.offsets.summer)
}

proof fn counts_each_switch(seasons: Seasons, instant: Int) {
  claim switch_number(seasons, instant) - switch_number(seasons, instant - 1)
    == Int(seasons.shows(instant - 1) != seasons.shows(instant))

  rule.changes_at_its_switches(seasons, instant)
  pattern.latest_year_steps(seasons.begins, instant, seasons.offsets.winter)

  // The same goes for the other switch.
  pattern.latest_year_steps(seasons.ends, instant, seasons.offsets.summer)
}

// The switches that are strictly inside the `seconds` before `until`.
spec fn switches_inside(seasons: Seasons, until: Int, seconds: Int) -> Int {
  if seconds <= 0 {
    0
  } else {
    switch_number(seasons, until - 1) - switch_number(seasons, until - seconds)
  }
}

proof fn run_has_switches(seasons: Seasons, until: Int, seconds: Int) {
  require seconds >= 0
  claim switches_inside(seasons, until, seconds) >= 2 * (seconds / stretch_with_a_switch)

  if seconds > 0 {
    comes_in_each_stretch(seasons.begins, seasons.offsets.winter, until - seconds, until)
    comes_in_each_stretch(seasons.ends, seasons.offsets.summer, until - seconds, until)
  }
}

proof fn comes_in_each_stretch(switch: Switch, before: Int, from: Int, until: Int) {
  require from < until

  spec stretches = (until - from) / stretch_with_a_switch
  claim switch.latest_year(until - 1, before) >= switch.latest_year(from, before) + stretches

  year = switch.latest_year(from, before)
  pattern.comes_in_order(switch.pattern, year, year + stretches)
  pattern.is_latest_year(switch, year + stretches, until - 1, before)
}

// Two ends for each exception so far, but one for an exception that a switch could still end.
spec fn ends_seen(seasons: Seasons, actual: Timeline, from: Int, until: Int) -> Int {
  offset = actual.shows(until - 1)
  is_open = until > from and seasons.offsets.has(offset) and seasons.shows(until - 1) != offset
  2 * Rule.seasonal(seasons).score(actual, from, until).exceptions - Int(is_open)
}

// While the table is at one of the rule's offsets, each switch begins or ends an exception.
proof fn within_period(seasons: Seasons, actual: Timeline, from: Int, start: Int, until: Int) {
  require from <= start < until
  require every instant in start..until { actual.shows(instant) == actual.shows(start) }

  spec added = if seasons.offsets.has(actual.shows(start)) {
    switches_inside(seasons, until, until - start)
  } else {
    0
  }

  claim ends_seen(seasons, actual, from, until)
    == ends_seen(seasons, actual, from, start + 1) + added
  claim added >= 0

  decreases until - start

  if until > start + 1 {
    within_period(seasons, actual, from, start, until - 1)
    counts_each_switch(seasons, until - 1)
  }
}

// Of the exceptions' ends, the foreign periods and the changes that only the table makes take their
// share. The spare ones have to be enough for the changes that only the rule makes.
proof fn holds_so_far(
  seasons: Seasons,
  actual: Timeline,
  from: Int,
  periods: [Period],
  count: Int,
) {
  require actual.begins_with(periods, from), 0 <= count <= periods.size

  spec until = end_of(periods, count, from)
  spec counted = tally(periods, count, seasons.offsets)
  spec matched = rule_matches(actual, periods, count, seasons)
  spec spare = ends_seen(seasons, actual, from, until)
    - 2 * counted.foreign_periods
    - (counted.table_changes - matched)
  claim spare >= 0
  claim spare
    >= counted.rule_changes + switches_inside(seasons, until, counted.run_seconds) - matched
  claim (counted.run_seconds > 0) == (count > 0 and seasons.offsets.has(periods[count - 1].offset))
  claim if count > 0 { until > from }

  decreases count

  if count > 0 {
    period = periods[count - 1]
    start = period.span.from
    holds_so_far(seasons, actual, from, periods, count - 1)
    prove actual.shows(start) == period.offset and actual.shows(until - 1) == period.offset

    within_period(seasons, actual, from, start, until)
    counts_each_switch(seasons, start)

    // If both clocks make the same change here, `matches` counts it.
    rule.changes_at_its_switches(seasons, start)
    run_has_switches(seasons, start, tally(periods, count - 1, seasons.offsets).run_seconds)
  }
}
