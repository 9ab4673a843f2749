// Finds the rule that needs the fewest exceptions.
import ./offset { Offset }
import ./pattern { Switch, switches_at }
import ./rule { Offsets, Rule, Seasons }
import ./timeline { Period, Span, Timeline, exceptions }

// `rivals` are the other rules that need just as few exceptions.
pub data Fit { rule: Rule, exceptions: List<Period>, rivals: List<Rule> }

pub fn fit(actual: Timeline, span: Span) -> Fit {
  claim result.exceptions == exceptions(result.rule.timeline(span), actual, span)

  periods = actual.periods(span)
  var leaders = Leaders {}
  for offset in Set.of(periods.map(period => period.offset)) {
    leaders.consider(:constant(offset), actual, span)
  }

  switches = matching_switches(periods)
  for (winter, summer), begins in switches {
    if winter >= summer { continue }
    ends = switches.get((summer, winter)) else continue
    for begin in begins {
      for end in ends {
        seasons = Seasons.of(Offsets { winter, summer }, begin, end) else continue
        leaders.consider(:seasonal(seasons), actual, span)
      }
    }
  }

  var rules = leaders.ranked()
  rule = rules.remove(0)
  Fit { rule, exceptions: exceptions(rule.timeline(span), actual, span), rivals: rules }
}

// Returns each switch that matches a change, under the offsets before and after that change.
fn matching_switches(periods: [Period]) -> Map<(Offset, Offset), Set<Switch>> {
  var switches = Map<(Offset, Offset), Set<Switch>>()
  for i in 1..periods.size {
    before = periods[i - 1].offset
    after = periods[i]
    switches.get_or_insert((before, after.offset), Set())
      .extend(switches_at(after.span.from, before))
  }

  switches
}

// A rule, and what breaks a tie between it and another.
data Entry { rule: Rule, right_since: Int, seconds_wrong: Int }

// The rules that have needed the fewest exceptions so far.
type Leaders { fewest: Int = Int.max_value(), entries: List<Entry> = [] }

fn Leaders.consider(edit self, rule: Rule, actual: Timeline, span: Span) {
  needed = exceptions(rule.timeline(span), actual, span)
  if needed.size > @fewest { return }
  if needed.size < @fewest { self = Leaders { fewest: needed.size } }
  @entries.push(Entry {
    rule,
    right_since: needed.last()?.span.until else span.from,
    seconds_wrong: needed.sum(exception => exception.span.seconds()),
  })
}

// A router cares most about what comes next, so the rule that has lately been right goes first.
fn Leaders.ranked(self) -> List<Rule> {
  @entries
    .sorted_by(entry => (entry.right_since, entry.seconds_wrong, entry.rule.oddness()))
    .map(entry => entry.rule)
}
