import zone
import ./model { every_pattern }
import ./rule { Offsets }
import ./samples { real_region, seasonal_rule }
import ./search { fit }
import ./timeline { Span }

fn fitted(zone_name: Str, first: Int, last: Int) -> TzString? {
  region = real_region(zone_name, first, last)
  tz_string(fit(region.timeline, region.years.span()).rule)
}

fn plain(text: Str) -> TzString { TzString { text, needs_extension: false } }

test "real rules get the dates that the tz database gives them" {
  expect fitted("Asia/Kathmandu", 2000, 2025) == plain("<+0545>-5:45")
  expect fitted("Europe/London", 1996, 2025) == plain("<+00>0<+01>,M3.5.0/1,M10.5.0")
  expect fitted("Asia/Baghdad", 1992, 2007) == plain("<+03>-3<+04>,J91/3,J274/4")
  expect fitted("Australia/Lord_Howe", 2008, 2025) == plain("<+1030>-10:30<+11>-11,M10.1.0,M4.1.0")
  expect fitted("Africa/Cairo", 2023, 2050) == plain("<+02>-2<+03>,M4.5.5/0,M10.5.4/24")
  expect fitted("Asia/Jerusalem", 2013, 2025)
    == TzString { text: "<+02>-2<+03>,M3.4.4/26,M10.5.0", needs_extension: true }
}

test "a change at New Year has no TZ string" {
  on_edge = each(
    Switch { pattern: :fixed(MonthDay { month: 1, day: 1 }), time: 0 },
    Switch { pattern: :fixed(MonthDay { month: 12, day: 31 }), time: 84_600 },
    Switch { pattern: :on_or_after(:sunday, MonthDay { month: 12, day: 26 }), time: 43_200 },
  )
  in_june = Switch { pattern: :last(:sunday, 6), time: 0 }
  rule = seasonal_rule(Offsets { winter: 3600, summer: 7200 }, on_edge, in_june)
  expect tz_string(rule) is none
}

fn expect_same_changes(rule: Rule, tz: TzString) {
  reader = zone.parse_posix(tz.text) else panic("{tz.text} isn't a TZ string")
  span = Span { from: calendar.start_of_year(2080), until: calendar.start_of_year(2120) }
  for period in rule.timeline(span).periods(span) {
    from = Moment.from_seconds(period.span.from)
    next = reader.next_change(from) else panic("the changes never end")
    expect reader.offset_at(from).seconds == period.offset
    expect min(next.seconds(), span.until) == period.span.until
  }
}

test "another reader of the TZ string finds the rule's changes" (
  offsets: Offsets,
  begins: Switch,
  ends: Switch,
) {
  rule = Rule.seasonal(Seasons.of(offsets, begins, ends) else return)
  expect_same_changes(rule, tz_string(rule) else return)
}

test "every pattern that stays in its year has a TZ string that gives its changes" {
  set_time_limit(120s)
  for pattern in every_pattern {
    is_early = pattern.day_in(2001) < calendar.first_of_month(2001, 7)
    ends = Switch { pattern: :last(:sunday, if is_early { 9 } else { 3 }), time: 0 }
    begins = Switch { pattern, time: 43_200 }
    rule = seasonal_rule(Offsets { winter: 0, summer: 3600 }, begins, ends)
    tz = tz_string(rule)
    expect (tz is none) == (pattern is :on_or_after(_, date) and date.month == 12 and date.day > 25)
    if tz is some(found) { expect_same_changes(rule, found) }
  }
}

test "another reader of a constant rule's TZ string finds its offset" (offset: Offset) {
  tz = tz_string(:constant(offset)) else panic("a constant rule has no switches")
  reader = zone.parse_posix(tz.text) else panic("{tz.text} isn't a TZ string")
  expect reader.offset_at(Moment.epoch()).seconds == offset
  expect reader.next_change(Moment.epoch()) is none
}

test "a switch's time needs the extension from 25:00 on" {
  (time, needs_extension) = each((3599, false), (3600, true))
  late = Switch { pattern: :on_or_after(:friday, MonthDay { month: 3, day: 23 }), time }
  usual = Switch { pattern: :last(:sunday, 10), time: 7200 }
  (begins, ends) = each((late, usual), (usual, late))
  rule = seasonal_rule(Offsets { winter: 0, summer: 3600 }, begins, ends)
  expect tz_string(rule)?.needs_extension == needs_extension
}

test "a switch that's in another year by any one of the three clocks has no TZ string" {
  // Each case is the last second that's still within the year, and which way leaves it.
  (winter, summer, is_begin, month, day, time, step) = each(
    (3600, 7200, true, 1, 1, 3600, -1),        // By UTC.
    (-7200, -3600, false, 1, 1, 3600, -1),     // By winter time.
    (-7200, -3600, false, 12, 31, 82_799, 1),  // By UTC.
    (3600, 7200, true, 12, 31, 82_799, 1),     // By summer time.
  )
  is_outside = each(false, true)
  edge = Switch { pattern: :fixed(MonthDay { month, day }), time: time + step * Int(is_outside) }
  in_june = Switch { pattern: :last(:sunday, 6), time: 0 }
  (begins, ends) = if is_begin { (edge, in_june) } else { (in_june, edge) }
  rule = seasonal_rule(Offsets { winter, summer }, begins, ends)
  expect (tz_string(rule) is none) == is_outside
}
