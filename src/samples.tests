// Regions and rules for tests, from the tz database or written by hand.
import tzdata
import ./calendar
import ./offset { offset_text }
import ./pattern { Switch }
import ./region { Region, Years, parse_regions }
import ./rule { Offsets, Rule, Seasons }
import ./timeline { Change, Timeline }

pub fn real_region(name: Str, first: Int, last: Int) -> Region {
  zone = tzdata.load(name) else panic("there's no such zone")
  years = Years { first, last }
  span = years.span()
  var now = Moment.from_seconds(span.from), timeline = Timeline(zone.offset_at(now).seconds)
  while zone.next_change(now) is some(next) and span.has(next.seconds()) {
    offset = zone.offset_at(next).seconds
    if offset != zone.offset_at(now).seconds {
      timeline.push(Change { at: next.seconds(), offset })
    }

    now = next
  }

  Region { name, years, timeline }
}

pub fn real_table(name: Str, first: Int, last: Int) -> Text {
  table_text(real_region(name, first, last))
}

pub fn table_text(region: Region) -> Text {
  Region { name, years, timeline } = region
  var text =
    "region {name}\nyears {years.first} {years.last}\n" + "offset {offset_text(timeline.initial)}\n"
  for change in timeline.changes {
    text.add("{calendar.instant_text(change.at)} {offset_text(change.offset)}\n")
  }

  text
}

pub fn made_up(years: Str, offset: Str, rows: [Str]) -> Region {
  parse_regions("region A\nyears {years}\noffset {offset}\n{rows.join("\n")}")[0]
}

pub fn seasonal_rule(offsets: Offsets, begins: Switch, ends: Switch) -> Rule {
  :seasonal(Seasons.of(offsets, begins, ends) else panic("the switches take turns"))
}
