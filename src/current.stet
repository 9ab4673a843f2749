// Finds the years in which a region has kept to the law that's in force.
import time
import ./calendar { Day }
import ./region { Years }
import ./rule { Rule }
import ./search { Fit, exceptions_to, fit }
import ./timeline { Timeline, first_disagreement }

// The years of `outer` from this year on, and the earlier ones that kept to the same law.
pub fn current_years(actual: Timeline, outer: Years, today: Day) -> Years {
  this_year = calendar.date_of(today).year.clamp(outer.first, outer.last)
  if this_year == outer.first { return outer }

  var first = this_year
  for law in possible_laws(actual, Years { first: this_year, last: outer.last }) {
    first = min(first, kept_since(law, actual, outer.first, this_year))
  }

  Years { first, last: outer.last }
}

// The best rule for these years, and each rival that they can't tell from it. A rival with other
// exceptions may be an old law, which would bring its own years back in.
fn possible_laws(actual: Timeline, years: Years) -> List<Rule> {
  span = years.span()
  best = fit(actual, span)
  [best.rule] + best.rivals.filter(rival => exceptions_to(rival, actual, span) == best.exceptions)
}

// The first year, from `earliest` on, from whose start the rule is right until `until` begins.
fn kept_since(rule: Rule, actual: Timeline, earliest: time.Year, until: time.Year) -> time.Year {
  var first = until
  while first > earliest {
    span = Years { first: first - 1, last: first - 1 }.span()
    if first_disagreement(rule.timeline(span), actual, span) is not none { break }
    first -= 1
  }

  first
}

// Returns the first current year if old years have tipped the choice: that is, if `best`, the fit
// of all of `outer`, has more exceptions in the current years than a fit of those years alone.
pub fn tipped_since(best: Fit, actual: Timeline, outer: Years, today: Day) -> time.Year? {
  // Each early return only saves a search.
  if best.exceptions.is_empty() { return none }
  current = current_years(actual, outer, today)
  if current == outer { return none }

  span = current.span()
  needed = best.exceptions.count(exception => exception.span.until > span.from)
  if needed == 0 { return none }
  if needed > fit(actual, span).exceptions.size { current.first } else { none }
}
