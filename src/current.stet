// Chooses the years to fit, and finds those in which a region has kept to the law that's in force.
import time
import ./calendar { Day, new_year }
import ./region { Years }
import ./rule { Rule, is_right }
import ./search { Fit, are_exceptions_to, exceptions_to, fit, score_in, takes_part }
import ./timeline { Span, Timeline, first_disagreement }

part proofs/current

// "This year" is today's, moved to the nearer end of the outer range if it's outside.
pub spec fn this_year_in(outer: Years, today: Day) -> Int {
  min(max(calendar.year_at(today), outer.first), outer.last)
}

fn find_this_year(outer: Years, today: Day) -> time.Year {
  claim result == this_year_in(outer, today)

  calendar.date_of(today).year.clamp(outer.first, outer.last)
}

// Which years to fit. --current asks for the second.
pub type Scope = all_years | law_in_force

// `outer` is the years that were asked for, and `range` is those of them that are in scope.
pub data FittedYears { scope: Scope, outer: Years, range: Years }
  where outer.first <= range.first and range.last == outer.last

pub fn fitted_years(actual: Timeline, outer: Years, scope: Scope, today: Day) -> FittedYears {
  claim result.scope == scope and result.outer == outer
  claim if scope == :all_years { result.range == outer }
  claim if scope == :law_in_force { result.range == current_years(actual, outer, today) }

  range = match scope {
    :all_years => outer
    :law_in_force => current_years(actual, outer, today)
  }

  FittedYears { scope, outer, range }
}

// Returns the last year that's left out, if the range begins with this year. No past year then
// bears out the law, which may only be rows that were forgotten.
pub fn FittedYears.changed_after(self, today: Day) -> time.Year? {
  spec now = this_year_in(@outer, today)
  claim (result is not none) == (@outer.first < @range.first and @range.first == now)
  claim if result is some(year) { year == now - 1 }

  if @outer.first < @range.first and @range.first == find_this_year(@outer, today) {
    @range.first - 1
  } else {
    none
  }
}

// The rule is the chosen one, or an equally good one that's wrong at the very same seconds.
spec fn is_possible_law(rule: Rule, best: Fit, actual: Timeline, span: Span) -> Bool {
  (rule == best.rule or best.rivals.has(rule)) and err_alike(rule, best.rule, actual, span)
}

spec fn err_alike(one: Rule, other: Rule, actual: Timeline, span: Span) -> Bool {
  opaque

  every instant in span.from..span.until {
    (one.shows(instant) == actual.shows(instant)) == (other.shows(instant) == actual.shows(instant))
  }
}

// The rule alone is right at every second from the start of one year until the start of the other.
spec fn is_kept(rule: Rule, actual: Timeline, from: Int, until: Int) -> Bool {
  opaque

  is_right(rule, actual, new_year(from), new_year(until))
}

// The years of `outer` from this year on, and the earlier ones that kept to the same law.
pub fn current_years(actual: Timeline, outer: Years, today: Day) -> Years {
  spec now = this_year_in(outer, today)
  spec ahead = Years { first: now, last: outer.last }.span()

  claim outer.first <= result.first <= now and result.last == outer.last

  // A possible law is right from the first current year until this year, and none from earlier.
  claim if fit(actual, ahead) returns best {
    (any law: Rule {
      is_possible_law(law, best, actual, ahead) and is_kept(law, actual, result.first, now)
    })
      and every law: Rule {
        every year in outer.first..result.first {
          not (is_possible_law(law, best, actual, ahead) and is_kept(law, actual, year, now))
        }
      }
  }

  // Taking in the earlier years never costs the router an exception.
  claim if fit(actual, ahead) returns best and fit(actual, result.span()) returns current {
    current.exceptions.size <= best.exceptions.size
  }

  this_year = find_this_year(outer, today)
  proof is_kept_for_no_years(actual, this_year)
  if this_year == outer.first { return outer }

  span = Years { first: this_year, last: outer.last }.span()
  best = fit(actual, span)
  laws = possible_laws(best, actual, span)
  var first = this_year
  for i, law in laws {
    invariant any kept in laws { is_kept(kept, actual, first, this_year) }
    invariant every tried in laws[..i] {
      every year in outer.first..first { not is_kept(tried, actual, year, this_year) }
    }

    first = min(first, kept_since(law, actual, outer.first, this_year))
  }

  years = Years { first, last: outer.last }
  proof need_no_more(laws, best, actual, first, this_year, span, years.span())
  years
}

// The best rule, and each rival that these years can't tell from it. A rival with other exceptions
// may be an old law, which would bring its own years back in.
fn possible_laws(best: Fit, actual: Timeline, span: Span) -> List<Rule> {
  proved require are_exceptions_to(best.exceptions, best.rule, actual, span)
  claim every rule: Rule {
    result.has(rule) == is_possible_law(rule, best, actual, span)
  }

  var laws: List<Rule> = [best.rule]
  for rival in best.rivals {
    needed = exceptions_to(rival, actual, span)
    proof same_exceptions(needed, rival, best.exceptions, best.rule, actual, span)
    if needed == best.exceptions { laws.push(rival) }
  }

  laws
}

// The first year, from `earliest` on, from whose start the rule is right until `until` begins.
fn kept_since(rule: Rule, actual: Timeline, earliest: time.Year, until: time.Year) -> time.Year {
  require earliest <= until
  claim earliest <= result <= until and is_kept(rule, actual, result, until)
  claim every year in earliest..result { not is_kept(rule, actual, year, until) }

  var first = until
  while first > earliest {
    span = Years { first: first - 1, last: first - 1 }.span()
    if first_disagreement(rule.timeline(span), actual, span) is not none { break }
    first -= 1
  }

  first
}

// Returns the first current year if old years have tipped the choice: that is, if `best`, the fit
// of all of `outer`, has more exceptions in the current years than a fit of those years alone.
pub fn better_fit_from(best: Fit, actual: Timeline, outer: Years, today: Day) -> time.Year? {
  proved require best.is_best(actual, outer.span())
  claim if current_years(actual, outer, today) returns years
      and fit(actual, years.span()) returns other {
    is_tipped = best.exceptions.count(exception => exception.span.until > new_year(years.first))
      > other.exceptions.size
    (result is not none) == is_tipped and if result is some(year) { year == years.first }
  }

  // Each early return only saves a search.
  if best.exceptions.is_empty() { return none }
  current = current_years(actual, outer, today)
  if current == outer { return none }

  span = current.span()
  needed = best.exceptions.count(exception => exception.span.until > span.from)
  if needed == 0 { return none }
  if needed > fit(actual, span).exceptions.size { current.first } else { none }
}
