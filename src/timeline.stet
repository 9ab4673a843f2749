// What offset a clock has at each instant, and where one clock differs from another.
import ./calendar { Instant }
import ./offset { Offset }

part proofs/timeline

// The instants from `from` up to, but not including, `until`.
pub data Span { from: Instant, until: Instant } where from < until

pub fn Span.has(self, instant: Instant) -> Bool { @from <= instant < @until }

pub fn Span.seconds(self) -> Int { @until - @from }

// The clock has this offset from `at` until the next change.
pub data Change { at: Instant, offset: Offset }

pub type Timeline { pub readonly initial: Offset, pub readonly changes: List<Change> }
  claim in_order(@changes)

spec fn in_order(changes: [Change]) -> Bool {
  every later in 0..changes.size {
    every earlier in 0..later { changes[earlier].at < changes[later].at }
  }
}

// The meaning of a timeline: the latest change that has happened sets the offset.
spec fn offset_after(initial: Offset, changes: [Change], instant: Int) -> Int {
  last = changes.last() else return initial
  if last.at <= instant {
    last.offset
  } else {
    offset_after(initial, changes[..changes.size - 1], instant)
  }
}

pub spec fn Timeline.shows(self, instant: Int) -> Int { offset_after(@initial, @changes, instant) }

// No change is hidden by another, or takes effect a second early or late. Nothing calls this, but
// it has to stay: it links the claims on a table's rows to those on the offset that the table
// `shows`.
pub proof fn shows_every_change(timeline: Timeline, index: Size) {
  require index < timeline.changes.size

  spec change = timeline.changes[index]
  spec before = if index == 0 { timeline.initial } else { timeline.changes[index - 1].offset }
  claim timeline.shows(change.at) == change.offset and timeline.shows(change.at - 1) == before
}

pub fn Timeline.new(initial: Offset) -> Timeline { Timeline { initial, changes: [] } }

pub fn Timeline.push(edit self, change: Change) {
  require if @changes.last() is some(last) { last.at < change.at }
  claim @changes == old @changes + [change] and @initial == old @initial
  claim every instant: Int {
    @shows(instant) == if instant < change.at { (old self).shows(instant) } else { change.offset }
  }

  @changes.push(change)
}

// A stretch of time with one offset.
pub data Period { span: Span, offset: Offset }

// Returns the period that begins at `from`, and lasts until the next change or until `limit`.
pub fn Timeline.period_from(self, from: Instant, limit: Instant) -> Period {
  require from < limit
  claim result.span.from == from and result.span.until <= limit
  claim every instant in from..result.span.until { @shows(instant) == result.offset }

  past = @changes.partition_point(change => change.at <= from)
  offset = if past == 0 { @initial } else { @changes[past - 1].offset }
  until = if @changes.get(past) is some(next) { min(next.at, limit) } else { limit }
  Period { span: Span { from, until }, offset }
}

pub fn Timeline.offset_at(self, instant: Instant) -> Offset {
  claim result == @shows(instant)

  @period_from(instant, instant + 1).offset
}

// The periods fill `span`, each has the timeline's offset, and no two in a row have the same one.
pub spec fn Timeline.is_cut_into(self, periods: [Period], span: Span) -> Bool {
  periods.size > 0
    and periods[periods.size - 1].span.until == span.until
    and @begins_with(periods, span.from)
}

pub spec fn Timeline.begins_with(self, periods: [Period], from: Int) -> Bool {
  every i, period in periods {
    period.span.from == end_of(periods, i, from)
      and (i == 0 or periods[i - 1].offset != period.offset)
      and every instant in period.span.from..period.span.until { @shows(instant) == period.offset }
  }
}

// Where the first `count` periods end.
pub spec fn end_of(periods: [Period], count: Int, from: Int) -> Int {
  if 0 < count <= periods.size { periods[count - 1].span.until } else { from }
}

// Cuts `span` wherever the offset changes.
pub fn Timeline.periods(self, span: Span) -> List<Period> {
  claim @is_cut_into(result, span)

  var periods = List<Period>(), now = span.from
  while now < span.until {
    invariant @begins_with(periods, span.from)
      and now == end_of(periods, periods.size, span.from)
      and now <= span.until

    period = @period_from(now, span.until)
    add_or_extend(edit periods, period)
    now = period.span.until
  }

  periods
}

// How a prediction has done. `right_since` is just after the last second at which it was wrong.
pub spec data Score { exceptions: Int, right_since: Int, seconds_wrong: Int }

// The meaning of a score, second by second. One exception is an unbroken stretch in which the
// prediction is wrong and the actual offset stays the same.
pub spec fn score(predicted: fn(Int) -> Int, actual: Timeline, from: Int, until: Int) -> Score {
  decreases until - from

  if until <= from {
    return Score { exceptions: 0, right_since: from, seconds_wrong: 0 }
  }

  last = until - 1
  before = score(predicted, actual, from, last)
  if predicted(last) == actual.shows(last) { return before }
  goes_on = last > from
    and predicted(last - 1) != actual.shows(last - 1)
    and actual.shows(last - 1) == actual.shows(last)
  Score {
    exceptions: before.exceptions + Int(not goes_on),
    right_since: until,
    seconds_wrong: before.seconds_wrong + 1,
  }
}

pub spec fn Timeline.score(self, actual: Timeline, from: Int, until: Int) -> Score {
  score(instant => @shows(instant), actual, from, until)
}

pub spec fn score_of(exceptions: [Period], from: Int) -> Score {
  Score {
    exceptions: exceptions.size,
    right_since: end_of(exceptions, exceptions.size, from),
    seconds_wrong: exceptions.sum(period => period.span.until - period.span.from),
  }
}

// At every second of the period, its offset is the actual one and isn't the predicted one.
spec fn corrects(period: Period, predicted: Timeline, actual: Timeline) -> Bool {
  every instant in period.span.from..period.span.until {
    actual.shows(instant) == period.offset and predicted.shows(instant) != period.offset
  }
}

pub spec fn covers(periods: [Period], instant: Int) -> Bool {
  any period in periods { period.span.from <= instant < period.span.until }
}

// The periods are in order, and no two of them could be joined into one.
spec fn are_separate(periods: [Period]) -> Bool {
  every i in 1..periods.size {
    periods[i - 1].span.until < periods[i].span.from
      or (periods[i - 1].span.until == periods[i].span.from
        and periods[i - 1].offset != periods[i].offset)
  }
}

// The periods are within `span`, have the actual offsets, and are as few as can be.
pub spec fn are_stretches_of(periods: [Period], actual: Timeline, span: Span) -> Bool {
  are_separate(periods) and every period in periods {
    span.from <= period.span.from
      and period.span.until <= span.until
      and every instant in period.span.from..period.span.until {
        actual.shows(instant) == period.offset
      }
  }
}

// Returns the periods of `span` in which `predicted` is wrong, each with the actual offset.
pub fn exceptions(predicted: Timeline, actual: Timeline, span: Span) -> List<Period> {
  // A clock that follows the exceptions where they apply, and else the prediction, is never wrong.
  claim every period in result { corrects(period, predicted, actual) }
  claim every instant in span.from..span.until {
    covers(result, instant) or predicted.shows(instant) == actual.shows(instant)
  }

  // Nothing outside the span is counted, and nothing is counted twice.
  claim every period in result {
    span.from <= period.span.from and period.span.until <= span.until
  }

  claim are_separate(result)
  claim score_of(result, span.from) == predicted.score(actual, span.from, span.until)

  var found = List<Period>(), now = span.from
  while now < span.until {
    // Everything before `now` is settled, so each new exception comes after the others.
    invariant every period in found { span.from <= period.span.from and period.span.until <= now }
    invariant score_of(found, span.from) == predicted.score(actual, span.from, now)
    invariant (found.size > 0 and found[found.size - 1].span.until == now)
      == (now > span.from and predicted.shows(now - 1) != actual.shows(now - 1))
    invariant if found.size > 0 and found[found.size - 1].span.until == now {
      found[found.size - 1].offset == actual.shows(now - 1)
    }

    guess = predicted.period_from(now, span.until)
    truth = actual.period_from(now, guess.span.until)
    proof score_while_steady(
      instant => predicted.shows(instant),
      actual,
      span.from,
      now,
      truth.span.until,
    )
    if guess.offset != truth.offset { add_or_extend(edit found, truth) }
    now = truth.span.until
  }

  found
}

// A prediction can change from one wrong offset to another, and one exception covers both.
fn add_or_extend(edit periods: List<Period>, next: Period) {
  if periods.last() is some(last)
      and last.span.until == next.span.from
      and last.offset == next.offset {
    span = Span { from: last.span.from, until: next.span.until }
    periods[periods.size - 1] = Period { span, offset: next.offset }
  } else {
    periods.push(next)
  }
}

pub data Disagreement { at: Instant, predicted: Offset, actual: Offset }

pub fn first_disagreement(predicted: Timeline, actual: Timeline, span: Span) -> Disagreement? {
  claim every instant in span.from..(result?.at else span.until) {
    predicted.shows(instant) == actual.shows(instant)
  }

  claim if result is some(first) {
    span.has(first.at)
      and first.predicted == predicted.shows(first.at)
      and first.actual == actual.shows(first.at)
      and first.predicted != first.actual
  }

  var now = span.from
  while now < span.until {
    guess = predicted.period_from(now, span.until)
    truth = actual.period_from(now, guess.span.until)
    if guess.offset != truth.offset {
      return Disagreement { at: now, predicted: guess.offset, actual: truth.offset }
    }

    now = truth.span.until
  }

  none
}
