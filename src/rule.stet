// A whole yearly clock rule, and the timeline that it predicts.
import ./calendar
import ./offset { Offset }
import ./pattern { Switch }
import ./timeline { Change, Span, Timeline }

pub type Rule = constant(Offset) | seasonal(Seasons)

// The two offsets of a seasonal rule. Summer is whichever season has the clock further ahead.
pub data Offsets { winter: Offset, summer: Offset } where winter < summer

pub type Seasons {
  pub readonly offsets: Offsets,
  pub readonly begins: Switch,  // To summer time.
  pub readonly ends: Switch,
  pub readonly spans_new_year: Bool,
}

// Returns none unless the two switches take turns in every year. "The first Sunday of March" and
// "March 4" don't, since either may come first.
pub fn Seasons.of(offsets: Offsets, begins: Switch, ends: Switch) -> Seasons? {
  spans_new_year = ends.instant_in(2001, offsets.summer) < begins.instant_in(2001, offsets.winter)
  seasons = Seasons { offsets, begins, ends, spans_new_year }

  // These 28 years have every calendar that two years in a row can have.
  for year in 2001..2029 {
    (first, second) = seasons.changes_in(year)
    (next, _) = seasons.changes_in(year + 1)
    if not (first.at < second.at < next.at) { return none }
  }

  seasons
}

fn Seasons.changes_in(self, year: Int) -> (Change, Change) {
  forward = Change { at: @begins.instant_in(year, @offsets.winter), offset: @offsets.summer }
  back = Change { at: @ends.instant_in(year, @offsets.summer), offset: @offsets.winter }
  if @spans_new_year { (back, forward) } else { (forward, back) }
}

fn Seasons.timeline(self, span: Span) -> Timeline {
  var timeline = Timeline(if @spans_new_year { @offsets.summer } else { @offsets.winter })

  // A switch near New Year can fall in the year before or after its own.
  for year in calendar.year_of(span.from) - 1..=calendar.year_of(span.until - 1) + 1 {
    (first, second) = @changes_in(year)
    timeline.push(first)
    timeline.push(second)
  }

  timeline
}

// Returns what the rule predicts within `span`. The result means nothing outside it.
pub fn Rule.timeline(self, span: Span) -> Timeline {
  match self {
    :constant(offset) => Timeline(offset)
    :seasonal(seasons) => seasons.timeline(span)
  }
}

pub fn Rule.oddness(self) -> Int {
  match self {
    :constant(_) => 0
    :seasonal(seasons) => 1 + seasons.begins.pattern.oddness() + seasons.ends.pattern.oddness()
  }
}
