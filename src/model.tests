// A slow, plain version of the search and of the current years, written from their rules. It shares
// only types with the code.
import time
import ./calendar { Weekday }
import ./pattern { MonthDay, Pattern, Switch }
import ./region { Region, Years }
import ./rule { Rule }
import ./timeline { Timeline }

// A constant rule has the same offset in both seasons, and no switches.
pub data PlainRule { winter: Int, summer: Int, switches: (Switch, Switch)? }

// `rules` all need the fewest exceptions, and only their patterns can choose among `favorites`.
pub data PlainFit { exception_count: Int, rules: List<PlainRule>, favorites: List<PlainRule> }

data Score { exceptions: Int, right_since: Int, seconds_wrong: Int }

data Event { at: Int, offset: Int }

pub fn plain_rule(rule: Rule) -> PlainRule {
  match rule {
    :constant(offset) => PlainRule { winter: offset, summer: offset, switches: none }
    :seasonal(seasons) => PlainRule {
      winter: seasons.offsets.winter,
      summer: seasons.offsets.summer,
      switches: (seasons.begins, seasons.ends),
    }
  }
}

fn date(year: Int, month: Int, day: Int) -> time.Date {
  time.Date.of(year, month, day) else panic("there's no such date")
}

fn walk_to(weekday: Weekday, start: time.Date, step: Int) -> time.Date {
  var day = start
  while day.weekday() % 7 != Int(weekday) { day = day.plus_days(step) else panic("out of range") }
  day
}

fn instant_of(switch: Switch, year: Int, offset_before: Int) -> Int {
  day = match switch.pattern {
    :fixed(on) => date(year, on.month, on.day)
    :last(weekday, month) => walk_to(weekday, date(year, month, 1).with_day(31), -1)
    :on_or_after(weekday, on) => walk_to(weekday, date(year, on.month, on.day), 1)
  }

  day.start_of_day().seconds() + switch.time - offset_before
}

fn all_patterns() -> List<Pattern> {
  var patterns = List<Pattern>()
  for day in date(2001, 1, 1).through(date(2001, 12, 31)) {
    on = MonthDay { month: day.month, day: day.day }
    is_last_week = day.month != 2 and day.with_day(31).day - day.day == 6
    patterns.push(:fixed(on))
    for weekday in Weekday.all {
      if day.day == 1 { patterns.push(:last(weekday, day.month)) }
      if not is_last_week { patterns.push(:on_or_after(weekday, on)) }
    }
  }

  patterns
}

pub const every_pattern = all_patterns()

fn switches_between(before: Int, after: Int, events: [Event]) -> Set<Switch> {
  var found = Set<Switch>()
  for i in 1..events.size {
    if events[i - 1].offset != before or events[i].offset != after { continue }
    local = Moment.from_seconds(events[i].at + before)
    second = time.time_of_day(local).ms_since_midnight() / 1000
    for pattern in every_pattern {
      switch = Switch { pattern, time: second }
      for year in time.date(local).year - 1..=time.date(local).year {
        if instant_of(switch, year, before) == events[i].at { found.add(switch) }
      }
    }
  }

  found
}

fn PlainRule.events(self, first_year: Int, last_year: Int) -> List<Event> {
  (begins, ends) = @switches else return [Event { at: Int.min_value(), offset: @winter }]
  var events = List<Event>()
  for year in first_year..=last_year {
    forward = Event { at: instant_of(begins, year, @winter), offset: @summer }
    back = Event { at: instant_of(ends, year, @summer), offset: @winter }
    events.extend([forward, back].sorted_by(event => event.at))
  }

  events
}

fn PlainRule.takes_turns(self) -> Bool {
  events = @events(1960, 2020)
  for i in 1..events.size {
    if events[i - 1].at >= events[i].at or events[i - 1].offset == events[i].offset { return false }
  }

  true
}

fn offset_at(events: [Event], instant: Int) -> Int {
  events.last_where(event => event.at <= instant)?.offset else panic("the events begin too late")
}

// The range's first instant, and each later one at which either clock changes.
fn instants_in(rule: [Event], truth: [Event], from: Int, until: Int) -> List<Int> {
  [from] + (rule + truth).map(event => event.at).filter(at => from < at < until).sorted()
}

// Looks at each instant at which either clock changes, and counts where an exception has to begin.
fn score_of(rule: [Event], truth: [Event], from: Int, until: Int) -> Score {
  instants = instants_in(rule, truth, from, until)
  var score = Score { exceptions: 0, right_since: from, seconds_wrong: 0 }, in_force: Int? = none
  for i, instant in instants {
    wanted = offset_at(truth, instant)
    needed: Int? = if offset_at(rule, instant) == wanted { none } else { wanted }
    if needed is not none {
      if needed != in_force { score.exceptions += 1 }
      score.right_since = instants.get(i + 1) else until
      score.seconds_wrong += score.right_since - instant
    }

    in_force = needed
  }

  score
}

fn events_of(region: Region) -> List<Event> {
  [Event { at: Int.min_value(), offset: region.timeline.initial }]
    + region.timeline.changes.map(change => Event { at: change.at, offset: change.offset })
}

pub fn plain_fit(region: Region) -> PlainFit {
  first = region.years.first
  last = region.years.last
  from = date(first, 1, 1).start_of_day().seconds()
  until = date(last + 1, 1, 1).start_of_day().seconds()
  truth = events_of(region)

  offsets = Set.of(instants_in([], truth, from, until).map(at => offset_at(truth, at))).keys()
  var rules = offsets.map(offset => PlainRule { winter: offset, summer: offset, switches: none })
  for winter in offsets {
    for summer in offsets.filter(offset => offset > winter) {
      all_ends = switches_between(summer, winter, truth)
      for begins in switches_between(winter, summer, truth) {
        for ends in all_ends {
          rules.push(PlainRule { winter, summer, switches: (begins, ends) })
        }
      }
    }
  }

  scored = rules
    .filter(rule => rule.takes_turns())
    .map(rule => (rule, score_of(rule.events(first - 2, last + 1), truth, from, until)))
  best = scored
      .map(((_, score)) => score)
      .min_by(score => (score.exceptions, score.right_since, score.seconds_wrong))
    else panic("there's always a constant rule")
  tied = scored.filter(((_, score)) => score.exceptions == best.exceptions)
  PlainFit {
    exception_count: best.exceptions,
    rules: tied.map(((rule, _)) => rule),
    favorites: tied.filter(((_, score)) => score == best).map(((rule, _)) => rule),
  }
}

// The region as if its table began with `first`.
fn cut_before(region: Region, first: Int) -> Region {
  from = date(first, 1, 1).start_of_day().seconds()
  var timeline = Timeline(offset_at(events_of(region), from - 1))
  for change in region.timeline.changes {
    if change.at >= from { timeline.push(change) }
  }

  Region { ..region, years: Years { first, last: region.years.last }, timeline }
}

// Each exception's start, end and offset, in the years from `first` up to `until`.
fn PlainRule.exceptions(self, region: Region, first: Int, until: Int) -> List<(Int, Int, Int)> {
  rule = @events(first - 2, until)
  truth = events_of(region)
  end = date(until, 1, 1).start_of_day().seconds()
  instants = instants_in(rule, truth, date(first, 1, 1).start_of_day().seconds(), end) + [end]
  var found = List<(Int, Int, Int)>()
  for i in 1..instants.size {
    var from = instants[i - 1]
    wanted = offset_at(truth, from)
    if from == instants[i] or offset_at(rule, from) == wanted { continue }
    if found.last() is some((began, ended, offset)) and ended == from and offset == wanted {
      from = began
      _ = found.pop()
    }

    found.push((from, instants[i], wanted))
  }

  found
}

// README.md's steps 2 and 3. The model doesn't rank patterns, so it's told which rule was `chosen`
// from this year on.
pub fn plain_first_current_year(region: Region, this_year: Int, chosen: PlainRule) -> Int {
  recent = plain_fit(cut_before(region, this_year))
  expect recent.favorites.has(chosen)

  end = region.years.last + 1
  wanted = chosen.exceptions(region, this_year, end)
  laws = recent.rules.filter(rule => rule.exceptions(region, this_year, end) == wanted)
  for first in region.years.first..this_year {
    if laws.any(law => law.exceptions(region, first, this_year).is_empty()) { return first }
  }

  this_year
}
