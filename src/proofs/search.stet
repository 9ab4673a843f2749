part of search

spec fn is_candidate(
  actual: Timeline,
  periods: [Period],
  count: Int,
  before: Int,
  after: Int,
  switch: Switch,
) -> Bool {
  not switch.pattern.is_alias() and matches(actual, periods, count, before, after, switch) > 0
}

// A count that's too high would only slow the search, but one that's too low could skip a winner.
spec fn is_counted(
  counted: Int?,
  actual: Timeline,
  periods: [Period],
  count: Int,
  key: (Offset, Offset, Switch),
) -> Bool {
  (before, after, switch) = key
  (counted is not none) == is_candidate(actual, periods, count, before, after, switch)
    and if counted is some(number) {
      number >= matches(actual, periods, count, before, after, switch)
    }
}

// The switch is among the first `count` of the group.
spec fn lists(group: [Candidate], count: Int, switch: Switch) -> Bool {
  any i in 0..min(count, group.size) { group[i].switch == switch }
}

spec fn are_candidates(
  group: [Candidate],
  actual: Timeline,
  periods: [Period],
  before: Int,
  after: Int,
) -> Bool {
  group.all_distinct(candidate => candidate.switch)
    and (every switch: Switch {
      lists(group, group.size, switch)
        == is_candidate(actual, periods, periods.size, before, after, switch)
    })
    and (every candidate in group {
      candidate.matches >= matches(actual, periods, periods.size, before, after, candidate.switch)
    })
    and every later in 0..group.size {
      every earlier in 0..later { group[earlier].matches >= group[later].matches }
    }
}

// `takes_part`, in terms of the table's periods.
spec fn is_listed(rule: Rule, actual: Timeline, periods: [Period]) -> Bool {
  match rule {
    :constant(offset) => any period in periods { period.offset == offset }
    :seasonal(seasons) => {
      offsets = seasons.offsets
      is_candidate(actual, periods, periods.size, offsets.winter, offsets.summer, seasons.begins)
        and is_candidate(
          actual, periods, periods.size, offsets.summer, offsets.winter, seasons.ends,
        )
    }
  }
}

proof fn takes_part_if_listed(rule: Rule, actual: Timeline, span: Span, periods: [Period]) {
  require actual.is_cut_into(periods, span)
  claim takes_part(rule, actual, span) == is_listed(rule, actual, periods)

  match rule {
    :constant(offset) => has_its_offsets(actual, span.from, periods, periods.size, offset)
    :seasonal(seasons) => {
      offsets = seasons.offsets
      has_its_changes(
        actual, span.from, periods, periods.size, offsets.winter, offsets.summer, seasons.begins,
      )
      has_its_changes(
        actual, span.from, periods, periods.size, offsets.summer, offsets.winter, seasons.ends,
      )
    }
  }
}

proof fn has_its_offsets(actual: Timeline, from: Int, periods: [Period], count: Int, offset: Int) {
  require actual.begins_with(periods, from), 0 <= count <= periods.size

  spec until = timeline.end_of(periods, count, from)
  claim until >= from
  claim (any i in 0..count { periods[i].offset == offset })
    == any instant in from..until { actual.shows(instant) == offset }

  decreases count

  if count > 0 { has_its_offsets(actual, from, periods, count - 1, offset) }
}

proof fn has_its_changes(
  actual: Timeline,
  from: Int,
  periods: [Period],
  count: Int,
  before: Int,
  after: Int,
  switch: Switch,
) {
  require actual.begins_with(periods, from), 0 <= count <= periods.size, before != after

  spec until = timeline.end_of(periods, count, from)
  claim until >= from + count
  claim (matches(actual, periods, count, before, after, switch) > 0) == any instant in from..until {
    actual.shows(instant - 1) == before
      and actual.shows(instant) == after
      and switch.comes_at(instant, before)
  }

  decreases count

  if count > 0 {
    has_its_changes(actual, from, periods, count - 1, before, after, switch)
  }
}

spec fn has_offsets(rule: Rule, offsets: Offsets) -> Bool {
  rule is :seasonal(seasons) and seasons.offsets == offsets
}

// The rule comes before `begins[i]` with `ends[j]`, in the order that pairs are considered.
spec fn is_paired(
  rule: Rule,
  offsets: Offsets,
  begins: [Candidate],
  i: Int,
  ends: [Candidate],
  j: Int,
) -> Bool {
  :seasonal(seasons) = rule else return false
  seasons.offsets == offsets
    and ((lists(begins, i, seasons.begins) and lists(ends, ends.size, seasons.ends))
      or (0 <= i < begins.size
        and begins[i].switch == seasons.begins
        and lists(ends, j, seasons.ends)))
}

proof fn later_ends_meet_bound(
  bound: Bound,
  offsets: Offsets,
  begins: [Candidate],
  i: Int,
  ends: [Candidate],
  j: Int,
  periods: [Period],
  actual: Timeline,
  span: Span,
) {
  require actual.is_cut_into(periods, span), bound.is_for(periods, offsets)
  require are_candidates(begins, actual, periods, offsets.winter, offsets.summer),
    0 <= i < begins.size
  require are_candidates(ends, actual, periods, offsets.summer, offsets.winter), 0 <= j < ends.size

  spec matched = begins[i].matches + ends[j].matches
  claim every rule: Rule {
    if is_paired(rule, offsets, begins, i + 1, ends, 0)
        and not is_paired(rule, offsets, begins, i, ends, j) {
      bound.allows(score_in(rule, actual, span).exceptions, matched)
    }
  } by {
    if rule is :seasonal(seasons) {
      bounds.is_never_too_high(bound, seasons, actual, span, periods, matched)
    }
  }
}

proof fn scores_like_its_timeline(rule: Rule, predicted: Timeline, actual: Timeline, span: Span) {
  require every instant in span.from..span.until { predicted.shows(instant) == rule.shows(instant) }
  claim score_in(rule, actual, span) == predicted.score(actual, span.from, span.until)

  timeline.same_score(
    instant => predicted.shows(instant),
    instant => rule.shows(instant),
    actual,
    span.from,
    span.until,
  )
}

spec fn Leaders.has(self, rule: Rule) -> Bool {
  any entry in @entries { entry.rule == rule }
}

// Each entry is a different rule, and has that rule's real score.
spec fn Leaders.are_scored(self, actual: Timeline, span: Span) -> Bool {
  @entries.all_distinct(entry => entry.rule) and every entry in @entries {
    score_in(entry.rule, actual, span) == Score {
      exceptions: @fewest,
      right_since: entry.right_since,
      seconds_wrong: entry.seconds_wrong,
    }
  }
}

// A rule that has been tried either leads or is beaten, and one that hasn't doesn't lead.
spec fn Leaders.stands(self, rule: Rule, is_tried: Bool, actual: Timeline, span: Span) -> Bool {
  if is_tried {
    @has(rule) or score_in(rule, actual, span).exceptions > @fewest
  } else {
    not @has(rule)
  }
}

// The rule stands as it did among the `earlier` leaders, unless it has been tried since.
spec fn Leaders.follow(
  self,
  earlier: Leaders,
  rule: Rule,
  is_new: Bool,
  actual: Timeline,
  span: Span,
) -> Bool {
  (if is_new or earlier.stands(rule, true, actual, span) { @stands(rule, true, actual, span) })
    and if @has(rule) { is_new or earlier.has(rule) }
}
