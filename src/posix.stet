// Writes a rule as a POSIX TZ string, which is the form that most routers store.
import ./calendar { seconds_per_day }
import ./offset { Offset, offset_text }
import ./pattern { MonthDay, Switch, common_year }
import ./rule { Rule, Seasons }

// POSIX allows a switch's time to have up to 24 hours. RFC 8536 extends that to 167.
pub data TzString { text: Text, needs_extension: Bool }

const default_shift = 3600
const default_switch_time = 7200
const first_extended_time = 25 * 3600

// Returns none if a switch can fall outside its own year. C libraries look at one year's switches
// at a time, so they would make that change late, or not at all.
pub fn tz_string(rule: Rule) -> TzString? {
  // No string can add a line or a column to the table that --tz-only prints.
  tested claim if result is some(tz) { not tz.text.has('\n') and not tz.text.has('\t') }

  match rule {
    :constant(offset) => TzString { text: name(offset) + hours(-offset), needs_extension: false }
    :seasonal(seasons) => if seasons.keeps_within_each_year() { seasonal(seasons) } else { none }
  }
}

fn seasonal(seasons: Seasons) -> TzString {
  winter = seasons.offsets.winter
  summer = seasons.offsets.summer
  var text = name(winter) + hours(-winter) + name(summer), needs_extension = false
  if summer - winter != default_shift { text.add(hours(-summer)) }
  for switch in [seasons.begins, seasons.ends] {
    (date, days_later) = posix_date(switch)
    seconds = days_later * seconds_per_day + switch.time
    text.add(",{date}")
    if seconds != default_switch_time { text.add("/{hours(seconds)}") }
    if seconds >= first_extended_time { needs_extension = true }
  }

  TzString { text, needs_extension }
}

// Returns a date that POSIX can name, and how many days after it the switch comes. For example, the
// Friday on or after March 23 is always one day after the fourth Thursday.
fn posix_date(switch: Switch) -> (Text, Int) {
  match switch.pattern {
    :fixed(date) => ("J{date.day_in(common_year) - calendar.first_of_month(common_year, 1) + 1}", 0)
    :last(weekday, month) => ("M{month}.5.{Int(weekday)}", 0)
    :on_or_after(weekday, date) => {
      (week, days_later) = week_at_or_before(date)
      ("M{date.month}.{week}.{(Int(weekday) - days_later).floor_mod(7)}", days_later)
    }
  }
}

// Returns the latest of POSIX's five weeks to begin by this date, and how many days earlier it
// does.
fn week_at_or_before(date: MonthDay) -> (Int, Int) {
  if date.days_into_last_week() is some(days) { return (5, days) }
  ((date.day - 1) / 7 + 1, (date.day - 1) % 7)
}

// Such as <+01> or <+0530>, as the tz database names an offset that has no abbreviation.
fn name(offset: Offset) -> Text {
  "<{offset_text(offset).trim_suffix(":00").replace(":", "")}>"
}

// Such as -1, 5:30 or 26.
fn hours(seconds: Int) -> Text {
  sign = if seconds < 0 { "-" } else { "" }
  sign + calendar.clock_text(seconds.abs()).trim_suffix(":00").trim_prefix("0")
}
