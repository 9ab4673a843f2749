// A quick lower bound on a seasonal rule's exceptions, which lets the search skip most rules.
import ./calendar { seconds_per_day }
import ./rule { Offsets }
import ./timeline { Period }

// A switch comes at most 53 weeks after the year before's, so it's strictly inside any such
// stretch.
const stretch_with_a_switch = (53 * 7 + 1) * seconds_per_day

// What a table demands of every rule that has a given pair of offsets.
pub type Bound {
  foreign_periods: Int,  // The table's periods at any other offset.
  table_changes: Int,    // The table's changes from one of the two offsets to the other.
  rule_changes: Int,     // How many changes a rule must make while the table is at one of the two.
}

pub fn Bound.new(periods: [Period], offsets: Offsets) -> Bound {
  var bound = Bound { foreign_periods: periods.size, table_changes: 0, rule_changes: 0 }
  for run in periods.split_where(
    period => period.offset != offsets.winter and period.offset != offsets.summer
  ) {
    if run.is_empty() { continue }
    bound.foreign_periods -= run.size
    bound.table_changes += run.size - 1
    bound.rule_changes += 2 * (run.sum(period => period.span.seconds()) / stretch_with_a_switch)
  }

  bound
}

// Each foreign period is an exception. Between those, each change that only the table makes, or
// only the rule, is one of an exception's two ends.
pub fn Bound.fewest_exceptions(self, matched_changes: Int) -> Int {
  ends = @table_changes - matched_changes + max(@rule_changes - matched_changes, 0)
  @foreign_periods + ends.ceil_div(2)
}
