part of timeline

// After its first second, a stretch in which neither clock changes adds no exception.
proof fn score_while_steady(
  predicted: fn(Int) -> Int,
  actual: Timeline,
  from: Int,
  start: Int,
  until: Int,
) {
  require from <= start < until
  require every instant in start..until {
    predicted(instant) == predicted(start) and actual.shows(instant) == actual.shows(start)
  }

  spec early = score(predicted, actual, from, start + 1)
  spec late = score(predicted, actual, from, until)
  claim late.exceptions == early.exceptions
  claim if predicted(start) == actual.shows(start) {
    late == early
  } else {
    late.right_since == until and late.seconds_wrong == early.seconds_wrong + until - start - 1
  }

  decreases until - start

  if until > start + 1 {
    score_while_steady(predicted, actual, from, start, until - 1)
  }
}

pub proof fn same_score(
  one: fn(Int) -> Int,
  other: fn(Int) -> Int,
  actual: Timeline,
  from: Int,
  until: Int,
) {
  require every instant in from..until { one(instant) == other(instant) }
  claim score(one, actual, from, until) == score(other, actual, from, until)
  decreases until - from

  if until > from { same_score(one, other, actual, from, until - 1) }
}

// There's only one way to write a set of seconds as exceptions.
pub proof fn same_stretches(one: [Period], other: [Period], actual: Timeline, span: Span) {
  require are_stretches_of(one, actual, span), are_stretches_of(other, actual, span)
  require every instant in span.from..span.until { covers(one, instant) == covers(other, instant) }
  claim one == other
  decreases one.size

  // The two lists end with the same period, and so on back to the first.
  if one.size > 0 { ends_no_later(one, other, actual, span) }
  if other.size > 0 { ends_no_later(other, one, actual, span) }
  if one.size > 0 {
    begins_no_later(one, other, actual, span)
    begins_no_later(other, one, actual, span)
    same_stretches(one[..one.size - 1], other[..other.size - 1], actual, span)
  }
}

proof fn ends_no_later(one: [Period], other: [Period], actual: Timeline, span: Span) {
  require are_stretches_of(one, actual, span), are_stretches_of(other, actual, span), one.size > 0
  require every instant in span.from..span.until { covers(one, instant) == covers(other, instant) }
  claim other.size > 0 and one[one.size - 1].span.until <= other[other.size - 1].span.until

  prove covers(one, one[one.size - 1].span.until - 1)
}

proof fn begins_no_later(one: [Period], other: [Period], actual: Timeline, span: Span) {
  require are_stretches_of(one, actual, span), are_stretches_of(other, actual, span)
  require every instant in span.from..span.until { covers(one, instant) == covers(other, instant) }
  require one.size > 0, other.size > 0
  require one[one.size - 1].span.until == other[other.size - 1].span.until
  claim one[one.size - 1].span.from <= other[other.size - 1].span.from
  claim one[one.size - 1].offset == other[other.size - 1].offset

  // If it began later, the period before would touch it and have its offset, so they'd be one.
  start = one[one.size - 1].span.from
  if start > other[other.size - 1].span.from { prove covers(other, start - 1) }
}

// Seconds before `from` at which the prediction was right add no exception.
pub proof fn score_after_right_seconds(
  predicted: fn(Int) -> Int,
  actual: Timeline,
  earlier: Int,
  from: Int,
  until: Int,
) {
  require earlier <= from
  require every instant in earlier..from { predicted(instant) == actual.shows(instant) }
  claim score(predicted, actual, earlier, until).exceptions
    == score(predicted, actual, from, until).exceptions
  decreases until - earlier

  if until > earlier {
    score_after_right_seconds(predicted, actual, earlier, from, until - 1)
  }
}
