part of search

spec fn is_candidate(
  periods: [Period],
  count: Int,
  before: Int,
  after: Int,
  switch: Switch,
) -> Bool {
  not switch.pattern.is_alias() and matches(periods, count, before, after, switch) > 0
}

// A count that's too high would only slow the search, but one that's too low could skip a winner.
spec fn is_counted(
  counted: Int?,
  periods: [Period],
  count: Int,
  key: (Offset, Offset, Switch),
) -> Bool {
  (before, after, switch) = key
  (counted is not none) == is_candidate(periods, count, before, after, switch)
    and if counted is some(number) { number >= matches(periods, count, before, after, switch) }
}

// The switch is among the first `count` of the group.
spec fn lists(group: [Candidate], count: Int, switch: Switch) -> Bool {
  any i in 0..min(count, group.size) { group[i].switch == switch }
}

spec fn are_candidates(group: [Candidate], periods: [Period], before: Int, after: Int) -> Bool {
  group.all_distinct(candidate => candidate.switch)
    and (every switch: Switch {
      lists(group, group.size, switch) == is_candidate(periods, periods.size, before, after, switch)
    })
    and (every candidate in group {
      candidate.matches >= matches(periods, periods.size, before, after, candidate.switch)
    })
    and every later in 0..group.size {
      every earlier in 0..later { group[earlier].matches >= group[later].matches }
    }
}
