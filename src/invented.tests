// Invented clock changes for tests, made from generated laws and deviations.
import ./calendar
import ./offset { Offset }
import ./region { Region, Years }
import ./timeline { Change, Timeline }

// What a government does with one of its law's changes.
pub type Deviation = on_time | skipped | a_second_late | a_week_early | to_a_third_offset

// Days near New Year, near February 29, near each other, and far from all of those.
pub table Anchor | month: Int | day: Int {
  new_year       | 1          | 1
  leap_day       | 2          | 24
  spring         | 3          | 2
  autumn         | 10         | 25
  year_end       | 12         | 30
}

pub data Clause { anchor: Anchor, weekday: calendar.Weekday?, is_at_midnight: Bool }

fn Clause.instant_in(self, year: Int) -> Int {
  anchor = calendar.first_of_month(year, @anchor.month) + @anchor.day - 1
  day = if @weekday is some(weekday) { calendar.first_on_or_after(weekday, anchor) } else { anchor }
  day * calendar.seconds_per_day + if @is_at_midnight { -3600 } else { 79_200 }
}

pub type History = List<(Deviation, Deviation)> where it.size <= 6

// The first `lawful` years keep to the law, and each later one takes its deviations from `history`.
pub fn invented_region(begins: Clause, ends: Clause, lawful: Int, history: History) -> Region {
  plan = List.filled(lawful, (Deviation.on_time, Deviation.on_time)) + history
  years = Years { first: 2023, last: 2022 + plan.size }
  var changes = List<Change>()
  for i, (in_spring, in_autumn) in plan {
    for (clause, deviation, offset) in [(begins, in_spring, 7200), (ends, in_autumn, 3600)] {
      at = clause.instant_in(years.first + i)
      changes.push(match deviation {
        :on_time => Change { at, offset }
        :skipped => continue
        :a_second_late => Change { at: at + 1, offset }
        :a_week_early => Change { at: at - 7 * calendar.seconds_per_day, offset }
        :to_a_third_offset => Change { at, offset: 10_800 }
      })
    }
  }

  region_of(years, 3600, changes)
}

// Leaves out the changes that a table would be refused for.
pub fn region_of(years: Years, initial: Offset, changes: [Change]) -> Region {
  var timeline = Timeline(initial)
  for change in changes.sorted_by(change => change.at) {
    is_new =
      timeline.changes.last()?.at != change.at and timeline.offset_at(change.at) != change.offset
    if is_new and years.span().has(change.at) { timeline.push(change) }
  }

  Region { name: "Invented", years, timeline }
}

pub table Zone | offset: Offset {
  far_west     | -39_600
  central      | 3600
  half_hour    | 5400
  eastern      | 7200
  far_east     | 50_400
}

pub type EraYears = Int where 1 <= it <= 3

// Some years under one law. If its two zones are the same, the clocks are left alone.
pub data Era { first: (Clause, Zone), second: (Clause, Zone), years: EraYears }

pub type Eras = List<Era> where 1 <= it.size <= 4

// The first law comes back at the end, so that its rule has to bridge the others.
pub fn region_of_eras(eras: Eras) -> Region {
  var changes = List<Change>(), year = 1995
  for era in eras + [eras[0]] {
    for _ in 0..era.years {
      for (clause, zone) in [era.first, era.second] {
        changes.push(Change { at: clause.instant_in(year), offset: zone.offset })
      }

      year += 1
    }
  }

  region_of(Years { first: 1995, last: year - 1 }, eras[0].second.1.offset, changes)
}

pub type LawfulYears = Int where 1 <= it <= 8
