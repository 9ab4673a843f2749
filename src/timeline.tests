// With few offsets and short waits, two timelines often agree and often change together.
type FewOffsets = Int where 0 <= it <= 2
type Wait = Int where 1 <= it <= 4
data Sketch { initial: FewOffsets, steps: List<(Wait, FewOffsets)> }

fn Sketch.timeline(self) -> Timeline {
  var timeline = Timeline(@initial), at = 0
  for (wait, offset) in @steps {
    at += wait
    timeline.push(Change { at, offset })
  }

  timeline
}

fn plain_offset(timeline: Timeline, instant: Instant) -> Offset {
  timeline.changes.last_where(change => change.at <= instant)?.offset else timeline.initial
}

test "exceptions are the unbroken runs of wrong seconds" (rule: Sketch, truth: Sketch, from: Wait) {
  predicted = rule.timeline()
  actual = truth.timeline()
  found = exceptions(predicted, actual, Span { from, until: 30 })

  var runs = 0, previous: Offset? = none
  for instant in 0..40 {
    wanted = plain_offset(actual, instant)
    is_wrong = from <= instant < 30 and plain_offset(predicted, instant) != wanted
    needed: Offset? = if is_wrong { wanted } else { none }
    expect actual.offset_at(instant) == wanted
    expect found.first_where(period => period.span.has(instant))?.offset == needed
    if is_wrong and needed != previous { runs += 1 }
    previous = needed
  }

  expect found.size == runs
  expect first_disagreement(predicted, actual, Span { from, until: 30 })?.at
    == found.first()?.span.from
}

test "a change that comes a second late is one exception" {
  predicted = Sketch { initial: 0, steps: [(2, 1)] }.timeline()
  actual = Sketch { initial: 0, steps: [(3, 1)] }.timeline()
  expect exceptions(predicted, actual, Span { from: 0, until: 9 })
    == [Period { span: Span { from: 2, until: 3 }, offset: 0 }]
}

test "a change that leaves the offset as it was doesn't end a period" {
  timeline = Sketch { initial: 0, steps: [(2, 0), (2, 1), (2, 1)] }.timeline()
  expect timeline.periods(Span { from: 0, until: 9 }).map(period => period.span.until) == [4, 9]
}
