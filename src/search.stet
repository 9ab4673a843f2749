// Finds the rule that needs the fewest exceptions.
import ./bound { Bound, matches }
import ./offset { Offset }
import ./pattern { Switch, switches_at }
import ./rule { Offsets, Rule, Seasons }
import ./timeline { Period, Span, Timeline, exceptions }

part proofs/search

// `rivals` are the other rules that need just as few exceptions.
pub data Fit { rule: Rule, exceptions: List<Period>, rivals: List<Rule> }

pub fn fit(actual: Timeline, span: Span) -> Fit {
  claim result.exceptions == exceptions(result.rule.timeline(span), actual, span)

  periods = actual.periods(span)
  var leaders = Leaders {}
  for offset in Set.of(periods.map(period => period.offset)) {
    leaders.consider(:constant(offset), actual, span)
  }

  candidates = find_candidates(periods)
  for (winter, summer), begins in candidates {
    if winter >= summer { continue }
    ends = candidates.get((summer, winter)) else continue
    offsets = Offsets { winter, summer }
    bound = Bound(periods, offsets)
    for begin in begins {
      for end in ends {
        // The later ends match no more changes than this one, so they can't do better.
        if bound.fewest_exceptions(begin.matches + end.matches) > leaders.fewest { break }
        seasons = Seasons.of(offsets, begin.switch, end.switch) else continue
        leaders.consider(:seasonal(seasons), actual, span)
      }
    }
  }

  var rules = leaders.ranked()
  rule = rules.remove(0)
  Fit { rule, exceptions: exceptions(rule.timeline(span), actual, span), rivals: rules }
}

// A switch, and how many of the table's changes it matches exactly.
data Candidate { switch: Switch, matches: Int }

// Groups the candidates by the offsets before and after them, with the most matches first.
fn find_candidates(periods: [Period]) -> Map<(Offset, Offset), List<Candidate>> {
  claim every before: Offset {
    every after: Offset {
      are_candidates(result.get((before, after)) else [], periods, before, after)
    }
  }

  counts = count_matches(periods)
  var groups = Map<(Offset, Offset), List<Candidate>>()
  for (before, after, switch), count in counts {
    invariant every offsets, group in groups {
      group.all_distinct(candidate => candidate.switch) and every candidate in group {
        counts.get((offsets.0, offsets.1, candidate.switch)) == candidate.matches
          and not _rest.has((offsets.0, offsets.1, candidate.switch))
      }
    }

    invariant every key, _ in counts {
      _rest.has(key)
        or (groups.get((key.0, key.1)) is some(group) and lists(group, group.size, key.2))
    }

    groups.get_or_insert((before, after), []).push(Candidate { switch, matches: count })
  }

  for _, edit group in groups { group.sort_by(candidate => -candidate.matches) }
  groups
}

// Counts the changes that each switch matches, by the offsets before and after it.
fn count_matches(periods: [Period]) -> Map<(Offset, Offset, Switch), Int> {
  claim every key: (Offset, Offset, Switch) {
    is_counted(result.get(key), periods, periods.size, key)
  }

  var counts = Map<(Offset, Offset, Switch), Int>()
  for i in 1..periods.size {
    invariant every key: (Offset, Offset, Switch) { is_counted(counts.get(key), periods, i, key) }

    before = periods[i - 1].offset
    after = periods[i]
    switches = switches_at(after.span.from, before)
    for j, switch in switches {
      invariant every key: (Offset, Offset, Switch) {
        is_counted(
          counts.get(key),
          periods,
          if key.0 == before and key.1 == after.offset and switches[..j].has(key.2) {
            i + 1
          } else {
            i
          },
          key,
        )
      }

      counts.increment((before, after.offset, switch))
    }
  }

  counts
}

// A rule, and what breaks a tie between it and another.
data Entry { rule: Rule, right_since: Int, seconds_wrong: Int }

// The rules that have needed the fewest exceptions so far.
type Leaders { fewest: Int = Int.max_value(), entries: List<Entry> = [] }

fn Leaders.consider(edit self, rule: Rule, actual: Timeline, span: Span) {
  needed = exceptions(rule.timeline(span), actual, span)
  if needed.size > @fewest { return }
  if needed.size < @fewest { self = Leaders { fewest: needed.size } }
  @entries.push(Entry {
    rule,
    right_since: needed.last()?.span.until else span.from,
    seconds_wrong: needed.sum(exception => exception.span.seconds()),
  })
}

// A router cares most about what comes next, so the rule that has lately been right goes first.
fn Leaders.ranked(self) -> List<Rule> {
  @entries
    .sorted_by(entry => (entry.right_since, entry.seconds_wrong, entry.rule.oddness()))
    .map(entry => entry.rule)
}
