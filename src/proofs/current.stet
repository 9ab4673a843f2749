part of current

proof fn same_exceptions(
  ours: [timeline.Period],
  rule: Rule,
  theirs: [timeline.Period],
  other: Rule,
  actual: Timeline,
  span: Span,
) {
  require are_exceptions_to(ours, rule, actual, span),
    are_exceptions_to(theirs, other, actual, span)
  claim (ours == theirs) == err_alike(rule, other, actual, span)

  if err_alike(rule, other, actual, span) { timeline.same_stretches(ours, theirs, actual, span) }
}

proof fn is_kept_for_no_years(actual: Timeline, year: Int) {
  claim every rule: Rule { is_kept(rule, actual, year, year) }
}

// The law that was kept still takes part in the longer fit, and needs just the same exceptions.
proof fn need_no_more(
  laws: [Rule],
  best: Fit,
  actual: Timeline,
  first: Int,
  this_year: Int,
  ahead: Span,
  longer: Span,
) {
  require first <= this_year, ahead.from == new_year(this_year), longer.from == new_year(first)
  require ahead.until == longer.until, best.is_best(actual, ahead)
  require every law in laws { law == best.rule or best.rivals.has(law) }
  require any law in laws { is_kept(law, actual, first, this_year) }
  claim every other: Fit {
    if other.is_best(actual, longer) { other.exceptions.size <= best.exceptions.size }
  }

  if laws.first_where(law => is_kept(law, actual, first, this_year)) is some(law) {
    carries_over(law, actual, ahead, longer)
  }
}

proof fn carries_over(law: Rule, actual: Timeline, ahead: Span, longer: Span) {
  require longer.from <= ahead.from, ahead.until == longer.until
  require takes_part(law, actual, ahead), is_right(law, actual, longer.from, ahead.from)
  claim takes_part(law, actual, longer)
  claim score_in(law, actual, longer).exceptions == score_in(law, actual, ahead).exceptions

  timeline.score_after_right_seconds(
    instant => law.shows(instant),
    actual,
    longer.from,
    ahead.from,
    ahead.until,
  )
}
