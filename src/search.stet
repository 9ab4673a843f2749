// Finds the rule that needs the fewest exceptions.
import ./bound as bounds { Bound, matches }
import ./offset { Offset }
import ./pattern { Switch, switches_at }
import ./rule { Offsets, Rule, Seasons }
import ./timeline { Period, Score, Span, Timeline, are_stretches_of, covers, exceptions, score_of }

part proofs/search

// `rivals` are the other rules that need just as few exceptions.
pub data Fit { rule: Rule, exceptions: List<Period>, rivals: List<Rule> }

// The rules that compete: each offset that the table has, and each pair of switches that match a
// change apiece.
pub spec fn takes_part(rule: Rule, actual: Timeline, span: Span) -> Bool {
  opaque

  match rule {
    :constant(offset) => any instant in span.from..span.until { actual.shows(instant) == offset }
    :seasonal(seasons) => {
      offsets = seasons.offsets
      matches_a_change(seasons.begins, offsets.winter, offsets.summer, actual, span)
        and matches_a_change(seasons.ends, offsets.summer, offsets.winter, actual, span)
    }
  }
}

pub spec fn matches_a_change(
  switch: Switch,
  before: Int,
  after: Int,
  actual: Timeline,
  span: Span,
) -> Bool {
  not switch.pattern.is_alias() and any instant in span.from..span.until {
    actual.shows(instant - 1) == before
      and actual.shows(instant) == after
      and switch.comes_at(instant, before)
  }
}

pub spec fn score_in(rule: Rule, actual: Timeline, span: Span) -> Score {
  opaque

  rule.score(actual, span.from, span.until)
}

// A router that follows the exceptions where they apply, and else the rule, is never wrong, and no
// exception applies while the rule is right.
pub spec fn Fit.reproduces(self, actual: Timeline, span: Span) -> Bool {
  opaque

  is_right_elsewhere = every instant in span.from..span.until {
    covers(@exceptions, instant) or @rule.shows(instant) == actual.shows(instant)
  }

  is_right_elsewhere and every period in @exceptions {
    span.from <= period.span.from
      and period.span.until <= span.until
      and every instant in period.span.from..period.span.until {
        period.offset == actual.shows(instant) and period.offset != @rule.shows(instant)
      }
  }
}

// The periods are just the seconds at which the rule is wrong, each with the actual offset.
pub spec fn are_exceptions_to(periods: [Period], rule: Rule, actual: Timeline, span: Span) -> Bool {
  opaque

  are_stretches_of(periods, actual, span) and every instant in span.from..span.until {
    covers(periods, instant) == (rule.shows(instant) != actual.shows(instant))
  }
}

// No rule needs fewer exceptions, and those that need as few are just the rule and its rivals.
pub spec fn Fit.is_best(self, actual: Timeline, span: Span) -> Bool {
  opaque

  every rule: Rule {
    needed = score_in(rule, actual, span).exceptions
    (if takes_part(rule, actual, span) { needed >= @exceptions.size })
      and (rule == @rule or @rivals.has(rule))
        == (takes_part(rule, actual, span) and needed == @exceptions.size)
  }
}

// The tie-breaks of NOTES.md don't put `other` ahead of `rule`.
pub spec fn ranks_as_high(rule: Rule, other: Rule, actual: Timeline, span: Span) -> Bool {
  ours = score_in(rule, actual, span)
  theirs = score_in(other, actual, span)
  if ours.right_since != theirs.right_since { return ours.right_since < theirs.right_since }
  if ours.seconds_wrong != theirs.seconds_wrong { return ours.seconds_wrong < theirs.seconds_wrong }
  rule.oddness() <= other.oddness()
}

pub fn fit(actual: Timeline, span: Span) -> Fit {
  claim result.exceptions == exceptions(result.rule.timeline(span), actual, span)
  claim result.reproduces(actual, span)
  claim are_exceptions_to(result.exceptions, result.rule, actual, span)
  claim score_of(result.exceptions, span.from) == score_in(result.rule, actual, span)
  claim result.is_best(actual, span)
  claim result.rivals.all_distinct(rival => rival) and not result.rivals.has(result.rule)
  claim every rival in result.rivals { ranks_as_high(result.rule, rival, actual, span) }

  var rules = find_leaders(actual, span).ranked(proof_only(actual), proof_only(span))
  rule = rules.remove(0)
  Fit { rule, exceptions: exceptions_to(rule, actual, span), rivals: rules }
}

pub fn exceptions_to(rule: Rule, actual: Timeline, span: Span) -> List<Period> {
  claim score_of(result, span.from) == score_in(rule, actual, span)
  claim are_exceptions_to(result, rule, actual, span)

  predicted = rule.timeline(span)
  proof scores_like_its_timeline(rule, predicted, actual, span)
  exceptions(predicted, actual, span)
}

fn find_leaders(actual: Timeline, span: Span) -> Leaders {
  claim result.are_scored(actual, span)
  claim every rule: Rule {
    result.stands(rule, takes_part(rule, actual, span), actual, span)
  }

  periods = actual.periods(span)
  var leaders = Leaders {}
  all_offsets = Set.of(periods.map(period => period.offset))
  for offset in all_offsets {
    invariant leaders.are_scored(actual, span)
    invariant every rule: Rule {
      is_tried = rule is :constant(tried) and all_offsets.has(tried) and not _rest.has(tried)
      leaders.stands(rule, is_tried, actual, span)
    }

    leaders.consider(:constant(offset), actual, span)
  }

  prove every rule: Rule {
    takes_part(rule, actual, span) == is_listed(rule, actual, periods)
  } by {
    takes_part_if_listed(rule, actual, span, periods)
  }

  prove every offset: Offset {
    all_offsets.has(offset) == is_listed(:constant(offset), actual, periods)
  }

  candidates = find_candidates(actual, periods)
  for (winter, summer), begins in candidates {
    invariant leaders.are_scored(actual, span)
    invariant every rule: Rule {
      is_to_come =
        rule is :seasonal(seasons) and _rest.has((seasons.offsets.winter, seasons.offsets.summer))
      leaders.stands(rule, is_listed(rule, actual, periods) and not is_to_come, actual, span)
    }

    if winter >= summer { continue }
    ends = candidates.get((summer, winter)) else continue
    leaders.consider_seasons(Offsets { winter, summer }, begins, ends, periods, actual, span)
  }

  leaders
}

// A switch, and how many of the table's changes it matches exactly.
data Candidate { switch: Switch, matches: Int }

// Groups the candidates by the offsets before and after them, with the most matches first.
fn find_candidates(actual: Timeline, periods: [Period]) -> Map<(Offset, Offset), List<Candidate>> {
  claim every before: Offset {
    every after: Offset {
      are_candidates(result.get((before, after)) else [], actual, periods, before, after)
    }
  }

  counts = count_matches(actual, periods)
  var groups = Map<(Offset, Offset), List<Candidate>>()
  for (before, after, switch), count in counts {
    invariant every offsets, group in groups {
      group.all_distinct(candidate => candidate.switch) and every candidate in group {
        counts.get((offsets.0, offsets.1, candidate.switch)) == candidate.matches
          and not _rest.has((offsets.0, offsets.1, candidate.switch))
      }
    }

    invariant every key, _ in counts {
      _rest.has(key)
        or (groups.get((key.0, key.1)) is some(group) and lists(group, group.size, key.2))
    }

    groups.get_or_insert((before, after), []).push(Candidate { switch, matches: count })
  }

  for _, edit group in groups { group.sort_by(candidate => -candidate.matches) }
  groups
}

// Counts the changes that each switch matches, by the offsets before and after it.
fn count_matches(actual: Timeline, periods: [Period]) -> Map<(Offset, Offset, Switch), Int> {
  claim every key: (Offset, Offset, Switch) {
    is_counted(result.get(key), actual, periods, periods.size, key)
  }

  var counts = Map<(Offset, Offset, Switch), Int>()
  for i, after in periods {
    invariant every key: (Offset, Offset, Switch) {
      is_counted(counts.get(key), actual, periods, i, key)
    }

    // The first period may begin with no change, but no rule switches between equal offsets.
    before = actual.offset_at(after.span.from - 1)
    switches = switches_at(after.span.from, before)
    for j, switch in switches {
      invariant every key: (Offset, Offset, Switch) {
        is_done = key.0 == before and key.1 == after.offset and switches[..j].has(key.2)
        is_counted(counts.get(key), actual, periods, i + Int(is_done), key)
      }

      counts.increment((before, after.offset, switch))
    }
  }

  counts
}

// A rule, and what breaks a tie between it and another.
data Entry { rule: Rule, right_since: Int, seconds_wrong: Int }

// The rules that have needed the fewest exceptions so far.
type Leaders { fewest: Int = Int.max_value(), entries: List<Entry> = [] }

fn Leaders.consider(edit self, rule: Rule, actual: Timeline, span: Span) {
  proved require @are_scored(actual, span) and @stands(rule, false, actual, span)
  claim @are_scored(actual, span)
  claim every other: Rule { @follow(old self, other, other == rule, actual, span) }

  needed = exceptions_to(rule, actual, span)
  if needed.size > @fewest { return }
  if needed.size < @fewest { self = Leaders { fewest: needed.size } }
  @entries.push(Entry {
    rule,
    right_since: needed.last()?.span.until else span.from,
    seconds_wrong: needed.sum(exception => exception.span.seconds()),
  })
}

// Considers each pair of a beginning and an end, unless the bound shows that it can't lead.
fn Leaders.consider_seasons(
  edit self,
  offsets: Offsets,
  begins: [Candidate],
  ends: [Candidate],
  periods: [Period],
  actual: Timeline,
  span: Span,
) {
  proved require actual.is_cut_into(periods, span) and @are_scored(actual, span)
  proved require are_candidates(begins, actual, periods, offsets.winter, offsets.summer)
  proved require are_candidates(ends, actual, periods, offsets.summer, offsets.winter)
  proved require every rule: Rule {
    if has_offsets(rule, offsets) { @stands(rule, false, actual, span) }
  }

  claim @are_scored(actual, span)
  claim every rule: Rule {
    @follow(
      old self,
      rule,
      has_offsets(rule, offsets) and is_listed(rule, actual, periods),
      actual,
      span,
    )
  }

  bound = Bound(periods, offsets)
  for i, begin in begins {
    // Each pair with an earlier beginning now leads or is beaten, even if it was skipped.
    invariant every rule: Rule {
      @follow(old self, rule, is_paired(rule, offsets, begins, i, ends, 0), actual, span)
    }

    for j, end in ends {
      invariant every rule: Rule {
        @follow(old self, rule, is_paired(rule, offsets, begins, i, ends, j), actual, span)
      }

      // The later ends match no more changes than this one, so they can't do better.
      proof later_ends_meet_bound(bound, offsets, begins, i, ends, j, periods, actual, span)
      if bound.fewest_exceptions(begin.matches + end.matches) > @fewest { break }
      seasons = Seasons.of(offsets, begin.switch, end.switch) else continue
      @consider(:seasonal(seasons), actual, span)
    }
  }
}

// A router cares most about what comes next, so the rule that has lately been right goes first.
fn Leaders.ranked(self, actual: ProofOnly<Timeline>, span: ProofOnly<Span>) -> List<Rule> {
  proved require @are_scored(actual, span)
  claim every rule: Rule { result.has(rule) == @has(rule) }
  claim result.all_distinct(rule => rule)
  claim every rule in result { ranks_as_high(result[0], rule, actual, span) }

  @entries
    .sorted_by(entry => (entry.right_since, entry.seconds_wrong, entry.rule.oddness()))
    .map(entry => entry.rule)
}
