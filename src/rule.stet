// A whole yearly clock rule, and the timeline that it predicts.
import ./calendar { first_sample_year, last_sample_year }
import ./offset { Offset }
import ./pattern { Switch }
import ./timeline { Change, Score, Span, Timeline, score }

part proofs/rule

pub type Rule = constant(Offset) | seasonal(Seasons)

// The two offsets of a seasonal rule. Summer is whichever season has the clock further ahead.
pub data Offsets { winter: Offset, summer: Offset } where winter < summer

pub spec fn Offsets.has(self, offset: Int) -> Bool { offset == @winter or offset == @summer }

pub type Seasons {
  pub readonly offsets: Offsets,
  pub readonly begins: Switch,  // To summer time.
  pub readonly ends: Switch,
  pub readonly spans_new_year: Bool,
}
  // It follows that they take turns in every year, as `always_takes_turns` proves.
  claim every year in first_sample_year..=last_sample_year {
    take_turns(@offsets, @begins, @ends, @spans_new_year, year)
  }

// Both of this year's switches come before next year's, and in the given order.
pub spec fn take_turns(
  offsets: Offsets,
  begins: Switch,
  ends: Switch,
  ends_first: Bool,
  year: Int,
) -> Bool {
  forward = begins.exact_instant(year, offsets.winter)
  back = ends.exact_instant(year, offsets.summer)
  if ends_first {
    back < forward < ends.exact_instant(year + 1, offsets.summer)
  } else {
    forward < back < begins.exact_instant(year + 1, offsets.winter)
  }
}

// The meaning of a rule: of its two switches, the one that came last sets the offset.
pub spec fn Rule.shows(self, instant: Int) -> Int {
  match self {
    :constant(offset) => offset
    :seasonal(seasons) => seasons.shows(instant)
  }
}

pub spec fn is_right(rule: Rule, table: Timeline, from: Int, until: Int) -> Bool {
  every instant in from..until { rule.shows(instant) == table.shows(instant) }
}

pub spec fn Rule.score(self, actual: Timeline, from: Int, until: Int) -> Score {
  score(instant => @shows(instant), actual, from, until)
}

pub spec fn Seasons.shows(self, instant: Int) -> Int {
  opaque

  claim @offsets.has(result)

  began = @begins.latest(instant, @offsets.winter)
  ended = @ends.latest(instant, @offsets.summer)
  if began > ended { @offsets.summer } else { @offsets.winter }
}

// Returns none unless the two switches take turns in every year. "The first Sunday of March" and
// "March 4" don't, since either may come first.
pub fn Seasons.of(offsets: Offsets, begins: Switch, ends: Switch) -> Seasons? {
  claim if result is some(seasons) { seasons.is_made_of(offsets, begins, ends) }
  claim every seasons: Seasons {
    if seasons.is_made_of(offsets, begins, ends) { result == seasons }
  }

  // Any one year gives the order, and the loop checks that the others keep to it.
  spans_new_year = ends.instant_in(first_sample_year, offsets.summer)
    < begins.instant_in(first_sample_year, offsets.winter)
  for year in first_sample_year..last_sample_year + 1 {
    invariant every earlier in first_sample_year..year {
      take_turns(offsets, begins, ends, spans_new_year, earlier)
    }

    forward = begins.instant_in(year, offsets.winter)
    back = ends.instant_in(year, offsets.summer)
    is_in_turn = if spans_new_year {
      back < forward < ends.instant_in(year + 1, offsets.summer)
    } else {
      forward < back < begins.instant_in(year + 1, offsets.winter)
    }

    if not is_in_turn { return none }
  }

  Seasons { offsets, begins, ends, spans_new_year }
}

pub spec fn Seasons.is_made_of(self, offsets: Offsets, begins: Switch, ends: Switch) -> Bool {
  @offsets == offsets and @begins == begins and @ends == ends
}

// Returns true if each year's switches fall in that year, by UTC and by both of the local times.
pub fn Seasons.keeps_within_each_year(self) -> Bool {
  for year in first_sample_year..=last_sample_year {
    (first, second) = @changes_in(year)
    earliest = first.at + min(0, @offsets.winter)
    latest = second.at + max(0, @offsets.summer)
    if calendar.year_of(earliest) != year or calendar.year_of(latest) != year { return false }
  }

  true
}

fn Seasons.changes_in(self, year: Int) -> (Change, Change) {
  forward = Change { at: @begins.instant_in(year, @offsets.winter), offset: @offsets.summer }
  back = Change { at: @ends.instant_in(year, @offsets.summer), offset: @offsets.winter }
  if @spans_new_year { (back, forward) } else { (forward, back) }
}

fn Seasons.timeline(self, span: Span) -> Timeline {
  claim every instant in span.from..span.until { result.shows(instant) == @shows(instant) }

  initial = if @spans_new_year { @offsets.summer } else { @offsets.winter }
  var timeline = Timeline(initial)

  // A switch near New Year can fall in the year before or after its own.
  first_year = calendar.year_of(span.from) - 1
  last_year = calendar.year_of(span.until - 1) + 1

  // The years on either side of those have no switch in the span.
  proof switches_near(self, first_year - 1)
  proof switches_near(self, last_year + 1)
  proof calendar.year_length(first_year)
  proof calendar.year_length(last_year)
  proof calendar.years_apart(last_year, first_year + 1)
  proof follows_its_switches(self, first_year - 1)
  for year in first_year..last_year + 1 {
    invariant every instant in span.from..span.until {
      timeline.shows(instant)
        == if instant < @first_switch(year) { @shows(instant) } else { initial }
    }

    (first, second) = @changes_in(year)
    proof follows_its_switches(self, year)
    timeline.push(first)
    timeline.push(second)
  }

  timeline
}

// Returns what the rule predicts within `span`. The result means nothing outside it.
pub fn Rule.timeline(self, span: Span) -> Timeline {
  claim every instant in span.from..span.until { result.shows(instant) == @shows(instant) }

  match self {
    :constant(offset) => Timeline(offset)
    :seasonal(seasons) => seasons.timeline(span)
  }
}

// Ranks a rule for the last tie-break, from 0 for the most usual. Summer time adds 1, so that a
// constant offset comes before even a rule whose two patterns both rank 0.
pub fn Rule.oddness(self) -> Int {
  match self {
    :constant(_) => 0
    :seasonal(seasons) => 1 + seasons.begins.pattern.oddness() + seasons.ends.pattern.oddness()
  }
}
