// A quick lower bound on a seasonal rule's exceptions, which lets the search skip most rules.
import ./calendar { seconds_per_day }
import ./pattern { Switch }
import ./rule { Offsets, Rule, Seasons }
import ./timeline { Period, Span, Timeline, end_of }

part proofs/bound

// A switch comes at most 53 weeks after the year before's, so it's strictly inside any such
// stretch.
const stretch_with_a_switch = (53 * 7 + 1) * seconds_per_day

// What a table demands of every rule that has a given pair of offsets.
pub type Bound {
  foreign_periods: Int,  // The table's periods at any other offset.
  table_changes: Int,    // The table's changes from one of the two offsets to the other.
  rule_changes: Int,     // How many changes a rule must make while the table is at one of the two.
}

pub fn Bound.new(periods: [Period], offsets: Offsets) -> Bound {
  claim result.is_for(periods, offsets)

  // A run is a stretch of time in which the table is at one of the two offsets.
  var bound = Bound { foreign_periods: 0, table_changes: 0, rule_changes: 0 }, run_seconds = 0
  for i, period in periods {
    invariant bound.has_tallied(tally(periods, i, offsets), run_seconds)

    if period.offset == offsets.winter or period.offset == offsets.summer {
      if run_seconds > 0 { bound.table_changes += 1 }
      run_seconds += period.span.seconds()
    } else {
      bound.foreign_periods += 1
      bound.rule_changes += 2 * (run_seconds / stretch_with_a_switch)
      run_seconds = 0
    }
  }

  bound.rule_changes += 2 * (run_seconds / stretch_with_a_switch)
  bound
}

// Each foreign period is an exception. Between those, each change that only the table makes, or
// only the rule, is one of an exception's two ends.
pub fn Bound.fewest_exceptions(self, matched_changes: Int) -> Int {
  claim every count: Int { (result <= count) == @allows(count, matched_changes) }

  ends = @table_changes - matched_changes + max(@rule_changes - matched_changes, 0)
  @foreign_periods + ends.ceil_div(2)
}

// How many of the first `count` periods begin with a change from `before` to `after` that the
// switch makes.
pub spec fn matches(
  actual: Timeline,
  periods: [Period],
  count: Int,
  before: Int,
  after: Int,
  switch: Switch,
) -> Int {
  decreases count
  claim 0 <= result <= max(count, 0)

  if count < 1 or count > periods.size { return 0 }
  period = periods[count - 1]
  is_match = actual.shows(period.span.from - 1) == before
    and period.offset == after
    and switch.comes_at(period.span.from, before)
  matches(actual, periods, count - 1, before, after, switch) + Int(is_match)
}

pub spec fn rule_matches(actual: Timeline, periods: [Period], count: Int, seasons: Seasons) -> Int {
  offsets = seasons.offsets
  matches(actual, periods, count, offsets.winter, offsets.summer, seasons.begins)
    + matches(actual, periods, count, offsets.summer, offsets.winter, seasons.ends)
}

// The bound never rules out a rule's real count, so the search can't skip a winner or a tie.
pub proof fn is_never_too_high(
  bound: Bound,
  seasons: Seasons,
  actual: Timeline,
  span: Span,
  periods: [Period],
  matched_changes: Int,
) {
  require actual.is_cut_into(periods, span), bound.is_for(periods, seasons.offsets)
  require matched_changes >= rule_matches(actual, periods, periods.size, seasons)
  claim bound.allows(
    Rule.seasonal(seasons).score(actual, span.from, span.until).exceptions,
    matched_changes,
  )

  holds_so_far(seasons, actual, span.from, periods, periods.size)
  run_has_switches(seasons, span.until, tally(periods, periods.size, seasons.offsets).run_seconds)
}
