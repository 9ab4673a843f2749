// Works out all that a region's report says, so that claims can cover it.
import time
import ./calendar { Day, Instant, new_year, seconds_per_day }
import ./current { FittedYears, Scope, better_fit_from, fitted_years, this_year_in }
import ./posix { TzString }
import ./region { Region, Years }
import ./rule { Rule, is_right }
import ./search { Fit, fit, ranks_as_high }
import ./ties { Tie, ties }
import ./timeline { Disagreement, Span, Timeline, first_disagreement }

pub data Findings {
  region_name: Text,
  table_years: Years,
  fitted: FittedYears,
  best: Fit,
  tz: TzString?,
  first: Disagreement?,
  outlook_from: Instant,
  outlook: Outlook,
  tied: List<Tie>,
  errs_in_last_fitted_year: Bool,
  better_fit_from: time.Year?,  // The first year that --current would keep.
  changed_after: time.Year?,    // The last year that --current left out.
}

// How long the rule stays right without its exceptions.
pub type Outlook = past_the_table(last_year: Int) | right_until(Instant) | right_to_the_end

spec fn first_errs_at(rule: Rule, table: Timeline, from: Int, at: Int, until: Int) -> Bool {
  from <= at < until and is_right(rule, table, from, at) and rule.shows(at) != table.shows(at)
}

// The rule is fitted to the years of `outer` that are in scope, and then also tried on any later
// years that the table has.
pub fn examine(region: Region, outer: Years, scope: Scope, today: Day) -> Findings {
  spec table = region.timeline
  spec rule = result.best.rule
  spec years = result.fitted.range
  spec start = new_year(years.first)
  spec end = new_year(years.last + 1)
  spec table_end = new_year(region.years.last + 1)
  spec midnight = today * seconds_per_day
  spec previous_year = max(this_year_in(outer, today) - 1, outer.first)

  claim result.region_name == region.name and result.table_years == region.years
  claim result.fitted == fitted_years(table, outer, scope, today)
  claim result.best.reproduces(table, years.span()) and result.best.is_best(table, years.span())
  claim every tie in result.tied { ranks_as_high(rule, tie.rival, table, years.span()) }
  claim result.tz == posix.tz_string(rule)
  claim match result.first {
    none => is_right(rule, table, start, table_end)
    some(first) => first_errs_at(rule, table, start, first.at, table_end)
      and first.predicted == rule.shows(first.at)
      and first.actual == table.shows(first.at)
  }

  claim result.outlook_from == max(midnight, start)
  claim (result.outlook is :past_the_table(_)) == (result.outlook_from >= table_end)
  claim match result.outlook {
    :past_the_table(last_year) => last_year == region.years.last
    :right_until(at) => first_errs_at(rule, table, result.outlook_from, at, table_end)
    :right_to_the_end => is_right(rule, table, result.outlook_from, table_end)
  }

  claim result.tied.size == result.best.rivals.size
  claim every rival in result.best.rivals {
    any tie in result.tied { tie.rival == rival }
  }

  claim every tie in result.tied { tie.is_first_difference(rule, max(midnight, end)) }

  // Nobody is surprised: until the first date that's given, any equally good rule would do.
  claim every rival in result.best.rivals {
    every instant in max(midnight, end)..result.tied[0].differs_at {
      rival.shows(instant) == rule.shows(instant)
    }
  }

  claim result.errs_in_last_fitted_year == not is_right(rule, table, new_year(years.last), end)
  claim result.better_fit_from == better_fit_from(result.best, table, years, today)
  claim result.changed_after == result.fitted.changed_after(today)

  // A rule with no reason to be checked by hand is safe to ship by itself, and its table hasn't
  // ended.
  claim if result.reasons().is_empty() {
    midnight < table_end
      and is_right(rule, table, start, table_end)
      and result.best.rivals.is_empty()
  }

  // It was right in the year before this one too, if the outer range has that year. So a year whose
  // rows were forgotten can't pass as a new law.
  claim if result.reasons().is_empty() { is_right(rule, table, new_year(previous_year), table_end) }

  fitted = fitted_years(region.timeline, outer, scope, today)
  range = fitted.range
  proof calendar.years_apart(range.first, previous_year)
  span = range.span()
  best = fit(region.timeline, span)
  now = today * seconds_per_day
  outlook_from = max(now, span.from)
  Findings {
    region_name: region.name,
    table_years: region.years,
    fitted,
    tz: posix.tz_string(best.rule),
    first: first_disagreement_since(span.from, best.rule, region),
    outlook_from,
    outlook: outlook_since(outlook_from, best.rule, region),
    // Within the range, the exceptions make every rule agree with the table.
    tied: ties(best.rule, best.rivals, max(now, span.until)),
    errs_in_last_fitted_year: errs_in_last_fitted_year(best, range),
    better_fit_from: better_fit_from(best, region.timeline, range, today),
    changed_after: fitted.changed_after(today),
    best,
  }
}

fn first_disagreement_since(from: Instant, rule: Rule, region: Region) -> Disagreement? {
  span = Span { from, until: region.years.span().until }
  first_disagreement(rule.timeline(span), region.timeline, span)
}

fn outlook_since(from: Instant, rule: Rule, region: Region) -> Outlook {
  if from >= region.years.span().until { return :past_the_table(region.years.last) }
  next = first_disagreement_since(from, rule, region) else return :right_to_the_end
  :right_until(next.at)
}

// The fewest exceptions can go to an old law that simply fills more of the range than the new one.
fn errs_in_last_fitted_year(best: Fit, range: Years) -> Bool {
  claim every table: Timeline {
    if best.reproduces(table, range.span()) {
      result == not is_right(best.rule, table, new_year(range.last), new_year(range.last + 1))
    }
  }

  start = calendar.start_of_year(range.last)
  best.exceptions.any(exception => exception.span.until > start)
}

// Why a region's rule shouldn't be shipped without a look at its report.
pub type Reason =
  | wrong_in(Int)
  | tie_in(Int)
  | no_tz_string
  | changed_after(Int)
  | table_ends_with(Int)

spec fn is_in_year(instant: Int, year: Int) -> Bool {
  new_year(year) <= instant < new_year(year + 1)
}

pub fn Findings.reasons(self) -> List<Reason> {
  claim every reason: Reason {
    result.has(reason) == match reason {
      :wrong_in(year) => @first is some(first) and is_in_year(first.at, year)
      :tie_in(year) => @tied.size > 0 and is_in_year(@tied[0].differs_at, year)
      :no_tz_string => @tz is none
      :changed_after(year) => @changed_after == year
      :table_ends_with(year) => @outlook == :past_the_table(year)
    }
  }

  claim result.is_empty()
    == (@first is none
      and @tied.is_empty()
      and @tz is not none
      and @changed_after is none
      and @outlook is not :past_the_table(_))

  var reasons = List<Reason>()
  if @first is some(first) { reasons.push(:wrong_in(calendar.year_of(first.at))) }
  if @tied.first() is some(soonest) { reasons.push(:tie_in(calendar.year_of(soonest.differs_at))) }
  if @tz is none { reasons.push(:no_tz_string) }
  if @changed_after is some(year) { reasons.push(:changed_after(year)) }
  if @outlook is :past_the_table(year) { reasons.push(:table_ends_with(year)) }
  reasons
}
