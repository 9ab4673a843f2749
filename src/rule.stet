// A whole yearly clock rule, and the timeline that it predicts.
import ./calendar
import ./offset { Offset }
import ./pattern { Switch }
import ./timeline { Change, Span, Timeline }

// These 28 years have every calendar that two years in a row can have.
const first_sample_year = 2001
const last_sample_year = 2028

pub type Rule = constant(Offset) | seasonal(Seasons)

// The two offsets of a seasonal rule. Summer is whichever season has the clock further ahead.
pub data Offsets { winter: Offset, summer: Offset } where winter < summer

pub type Seasons {
  pub readonly offsets: Offsets,
  pub readonly begins: Switch,  // To summer time.
  pub readonly ends: Switch,
  pub readonly spans_new_year: Bool,
}

// Returns none unless the two switches take turns in every year. "The first Sunday of March" and
// "March 4" don't, since either may come first.
pub fn Seasons.of(offsets: Offsets, begins: Switch, ends: Switch) -> Seasons? {
  spans_new_year = ends.instant_in(2001, offsets.summer) < begins.instant_in(2001, offsets.winter)
  seasons = Seasons { offsets, begins, ends, spans_new_year }
  for year in first_sample_year..=last_sample_year {
    (first, second) = seasons.changes_in(year)
    (next, _) = seasons.changes_in(year + 1)
    if not (first.at < second.at < next.at) { return none }
  }

  seasons
}

// Returns true if each year's switches fall in that year, by UTC and by both of the local times.
pub fn Seasons.keeps_within_each_year(self) -> Bool {
  for year in first_sample_year..=last_sample_year {
    (first, second) = @changes_in(year)
    earliest = first.at + min(0, @offsets.winter)
    latest = second.at + max(0, @offsets.summer)
    if calendar.year_of(earliest) != year or calendar.year_of(latest) != year { return false }
  }

  true
}

fn Seasons.changes_in(self, year: Int) -> (Change, Change) {
  forward = Change { at: @begins.instant_in(year, @offsets.winter), offset: @offsets.summer }
  back = Change { at: @ends.instant_in(year, @offsets.summer), offset: @offsets.winter }
  if @spans_new_year { (back, forward) } else { (forward, back) }
}

fn Seasons.timeline(self, span: Span) -> Timeline {
  var timeline = Timeline(if @spans_new_year { @offsets.summer } else { @offsets.winter })

  // A switch near New Year can fall in the year before or after its own.
  for year in calendar.year_of(span.from) - 1..=calendar.year_of(span.until - 1) + 1 {
    (first, second) = @changes_in(year)
    timeline.push(first)
    timeline.push(second)
  }

  timeline
}

// Returns what the rule predicts within `span`. The result means nothing outside it.
pub fn Rule.timeline(self, span: Span) -> Timeline {
  match self {
    :constant(offset) => Timeline(offset)
    :seasonal(seasons) => seasons.timeline(span)
  }
}

pub fn Rule.oddness(self) -> Int {
  match self {
    :constant(_) => 0
    :seasonal(seasons) => 1 + seasons.begins.pattern.oddness() + seasons.ends.pattern.oddness()
  }
}
