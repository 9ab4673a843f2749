import ./calendar
import ./invented { Clause, Eras, History, LawfulYears, invented_region, region_of, region_of_eras }
import ./model { plain_fit, plain_rule }
import ./region { Region, Years }
import ./samples { made_up, real_region }

fn fit_whole(region: Region) -> Fit { fit(region.timeline, region.years.span()) }

fn fit_real(name: Str, first: Int, last: Int) -> Fit { fit_whole(real_region(name, first, last)) }

fn Fit.summary(self) -> Text {
  rule = match @rule {
    :constant(offset) => "{offset}"
    :seasonal(seasons) => "{seasons.begins.words()} to {seasons.ends.words()}"
  }

  "{rule}; {@exceptions.size} exceptions, {@rivals.size} rivals"
}

test "finds the rules that real laws give" {
  expect fit_real("Europe/Berlin", 1996, 2025).summary()
    == "the last Sunday of March at 02:00 to the last Sunday of October at 03:00; 0 exceptions, 0 rivals"
  expect fit_real("Australia/Lord_Howe", 2008, 2025).summary()
    == "the first Sunday of October at 02:00 to the first Sunday of April at 02:00; 0 exceptions, 0 rivals"
  expect fit_real("Asia/Jerusalem", 2013, 2025).summary()
    == "the first Friday on or after March 23 at 02:00 to the last Sunday of October at 02:00; 0 exceptions, 0 rivals"
  expect fit_real("Asia/Baghdad", 1992, 2007).summary()
    == "April 1 at 03:00 to October 1 at 04:00; 0 exceptions, 0 rivals"
  expect fit_real("Asia/Tokyo", 2000, 2025).summary() == "32400; 0 exceptions, 0 rivals"
}

test "each moved change is one exception" {
  found = fit_real("America/New_York", 2005, 2025)
  expect found.summary()
    == "the second Sunday of March at 02:00 to the first Sunday of November at 02:00; 4 exceptions, 0 rivals"
  expect calendar.instant_text(found.exceptions[0].span.from) == "2005-03-13T07:00:00Z"
  expect calendar.instant_text(found.exceptions[0].span.until) == "2005-04-03T07:00:00Z"
}

test "a constant offset wins once most summers are skipped" {
  found = fit_real("America/Sao_Paulo", 2017, 2025)
  expect found.rule == :constant(-10_800) and found.exceptions.size == 3

  // The table begins in summer, so it has as many winters as summers.
  expect found.rivals == [Rule.constant(-7200)]
}

test "of two equally good rules, the one that has lately been right wins" {
  found = fit_real("America/Caracas", 2010, 2017)
  expect found.rule == :constant(-14_400) and found.rivals == [Rule.constant(-16_200)]
}

test "of two rules that fit equally well, the more usual one wins" {
  found = fit_real("Europe/Berlin", 2024, 2024)
  expect found.summary()
    == "the last Sunday of March at 02:00 to the last Sunday of October at 03:00; 0 exceptions, 63 rivals"
}

test "of two rules that were last wrong together, the one that's wrong for less time wins" {
  // +01:00 and +02:00 each need four exceptions, and each has a long stretch in one of the cases.
  (month, winner, rival) = each(("06", 7200, 3600), ("10", 3600, 7200))
  found = fit_whole(made_up("2024 2024", "+01:00", [
    "2024-02-01T00:00:00Z +02:00",
    "2024-03-01T00:00:00Z +03:00",
    "2024-04-01T00:00:00Z +01:00",
    "2024-{month}-01T00:00:00Z +02:00",
    "2024-12-01T00:00:00Z +04:00",
  ]))
  expect found.rule == :constant(winner) and found.rivals == [Rule.constant(rival)]
}

test "a numbered weekday is more usual than a date, and a date than a weekday after a date" {
  found = fit_whole(made_up("2024 2024", "+00:00", [
    "2024-04-10T00:00:00Z +01:00",
    "2024-10-27T01:00:00Z +00:00",
  ]))
  starts = ([found.rule] + found.rivals).filter_map(rule => {
    :seasonal(seasons) = rule else return none
    if seasons.ends.pattern is :last(_, _) { seasons.begins.pattern.words() } else { none }
  })

  expect starts[..3]
    == ["the second Wednesday of April", "April 10", "the first Wednesday on or after April 4"]
}

test "a change from a third offset suggests no switch" {
  // The clocks went from -06:00 to -04:00 in March, and to -05:00 in November.
  expect fit_real("America/Indiana/Winamac", 2007, 2007).summary()
    == "-18000; 2 exceptions, 2 rivals"
}

test "years under an earlier law count as much as recent ones" {
  (first, day) = each((2000, 24), (2013, 23))
  expect fit_real("Asia/Jerusalem", first, 2027)
    .summary()
    .starts_with("the first Friday on or after March {day} at 02:00")
}

test "years outside the range don't affect the choice, or the order of its rivals" {
  name = each("Europe/Berlin", "America/Santiago", "Africa/Cairo", "America/Caracas")
  first = each(2006..2018)
  last = first + each(0, 1, 4)
  whole = real_region(name, 1990, 2030)
  expect fit(whole.timeline, Years { first, last }.span()) == fit_real(name, first, last)
}

test "a change at the range's very first second suggests a switch, like one just after it" {
  second = each(0, 1)
  found = fit_whole(made_up("2024 2024", "+01:00", [
    "2024-01-01T00:00:0{second}Z +02:00",
    "2024-06-01T00:00:00Z +01:00",
  ]))
  expect found.exceptions.is_empty()
}

fn expect_same_as_model(region: Region) {
  found = fit_whole(region)
  expected = plain_fit(region)
  expect found.exceptions.size == expected.exception_count
  expect found.rivals.size + 1 == expected.rules.size
  expect Set.of((found.rivals + [found.rule]).map(rule => plain_rule(rule)))
    == Set.of(expected.rules)
  expect expected.favorites.has(plain_rule(found.rule))
}

test "agrees with the model on untidy real tables" {
  (name, first, last) = each(
    ("Africa/Casablanca", 2010, 2019),
    ("Africa/Cairo", 2005, 2015),
    ("Asia/Tehran", 2010, 2024),
    ("Europe/London", 1938, 1950),
    ("Europe/Moscow", 1988, 2015),
    ("Pacific/Apia", 2009, 2022),
    ("America/Santiago", 2008, 2020),
  )
  expect_same_as_model(real_region(name, first, last))
}

test "agrees with the model on invented tables" (
  begins: Clause,
  ends: Clause,
  lawful: LawfulYears,
  history: History,
) {
  set_time_limit(120s)
  expect_same_as_model(invented_region(begins, ends, lawful, history))
}

test "agrees with the model on tables with several laws and offsets" (eras: Eras) {
  set_time_limit(120s)
  expect_same_as_model(region_of_eras(eras))
}

type SampleYear = Int where 1990 <= it <= 2020

// One of the law's changes is on an edge of the range, or a second from it.
test "a table that keeps to a law needs no exceptions, wherever its range begins and ends" (
  offsets: Offsets,
  other: Switch,
  year: SampleYear,
  choice: u8,
) {
  set_time_limit(120s)
  years = Years { first: year, last: year }
  span = years.span()
  is_forward = each(false, true)
  at = each(span.from, span.from + 1, span.until - 1)
  switches = switches_at(at, if is_forward { offsets.winter } else { offsets.summer })
  on_edge = switches[Int(choice) % switches.size]
  (begins, ends) = if is_forward { (on_edge, other) } else { (other, on_edge) }
  law = Rule.seasonal(Seasons.of(offsets, begins, ends) else return)

  whole = law.timeline(Span { from: span.from - 1, until: span.until })
  region = region_of(years, whole.offset_at(span.from - 1), whole.changes)
  found = fit(region.timeline, span)
  if region.timeline.changes.size >= 2 { expect found.exceptions.is_empty() }
  expect_same_as_model(region)

  // It makes no difference if the range is part of a longer table.
  expect fit(whole, span) == found
}

fn expect_bound_holds(region: Region) {
  span = region.years.span()
  periods = region.timeline.periods(span)
  candidates = find_candidates(region.timeline, periods)
  for (winter, summer), begins in candidates {
    if winter >= summer { continue }
    offsets = Offsets { winter, summer }
    bound = Bound(periods, offsets)
    for end in candidates.get((summer, winter)) else continue {
      for begin in begins {
        rule = Rule.seasonal(Seasons.of(offsets, begin.switch, end.switch) else continue)
        needed = exceptions(rule.timeline(span), region.timeline, span)
        expect bound.fewest_exceptions(begin.matches + end.matches) <= needed.size
      }
    }
  }
}

test "the bound is never above a rule's real count" (
  begins: Clause,
  ends: Clause,
  lawful: LawfulYears,
  history: History,
) {
  set_time_limit(120s)
  expect_bound_holds(invented_region(begins, ends, lawful, history))
}

test "the bound holds for each pair of offsets in a table with several laws" (eras: Eras) {
  set_time_limit(120s)
  expect_bound_holds(region_of_eras(eras))
}
