part of timeline

// After its first second, a stretch in which neither clock changes adds no exception.
proof fn score_while_steady(
  predicted: fn(Int) -> Int,
  actual: Timeline,
  from: Int,
  start: Int,
  until: Int,
) {
  require from <= start < until
  require every instant in start..until {
    predicted(instant) == predicted(start) and actual.shows(instant) == actual.shows(start)
  }

  spec early = score(predicted, actual, from, start + 1)
  spec late = score(predicted, actual, from, until)
  claim late.exceptions == early.exceptions
  claim if predicted(start) == actual.shows(start) {
    late == early
  } else {
    late.right_since == until and late.seconds_wrong == early.seconds_wrong + until - start - 1
  }

  decreases until - start

  if until > start + 1 {
    score_while_steady(predicted, actual, from, start, until - 1)
  }
}

pub proof fn same_score(
  one: fn(Int) -> Int,
  other: fn(Int) -> Int,
  actual: Timeline,
  from: Int,
  until: Int,
) {
  require every instant in from..until { one(instant) == other(instant) }
  claim score(one, actual, from, until) == score(other, actual, from, until)
  decreases until - from

  if until > from { same_score(one, other, actual, from, until - 1) }
}
