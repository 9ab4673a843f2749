// Reads a report's words back, as a person would. It shares only types with the code that prints.
import time
import ./calendar { Weekday }
import ./pattern { MonthDay, Pattern, Switch }
import ./rule { Offsets, Rule, Seasons }

const months =
  "January February March April May June July August September October November December"

const weekdays = "Sunday Monday Tuesday Wednesday Thursday Friday Saturday"
const weeks = "first second third fourth"

fn position(word: Str, words: Str) -> Int {
  words.words().list().find(word) else panic("{word} isn't one of {words}")
}

fn number(digits: Str) -> Int { digits.to_int() else panic("{digits} isn't a number") }

fn read_seconds(clock: Str) -> Int {
  parts = clock.split(':').map(part => number(part))
  parts[0] * 3600 + parts[1] * 60 + if parts.size == 3 { parts[2] } else { 0 }
}

pub fn read_offset(text: Str) -> Int {
  if text.strip_prefix("-") is some(clock) { return -read_seconds(clock) }
  read_seconds(text.strip_prefix("+") else panic("{text} has no sign"))
}

pub fn read_instant(text: Str) -> Int {
  timestamp = time.Timestamp.parse(text) catch _ { panic("{text} isn't a time") }
  timestamp.to_parts().0
}

fn read_date(month: Str, day: Int) -> MonthDay {
  MonthDay { month: position(month, months) + 1, day }
}

fn read_weekday(word: Str) -> Weekday { Weekday.all[position(word, weekdays)] }

pub fn read_pattern(text: Str) -> Pattern {
  match text.words().list() {
    [month, day] => :fixed(read_date(month, number(day)))
    ["the", "last", weekday, "of", month] =>
      :last(read_weekday(weekday), position(month, months) + 1)
    ["the", week, weekday, "of", month] =>
      :on_or_after(read_weekday(weekday), read_date(month, 1 + 7 * position(week, weeks)))
    ["the", "first", weekday, "on", "or", "after", month, day] =>
      :on_or_after(read_weekday(weekday), read_date(month, number(day)))
    else => panic("{text} isn't a pattern")
  }
}

fn read_switch(line: Str, label: Str) -> Switch {
  text = line.trim().strip_prefix(label) else panic("{line} doesn't begin with {label}")
  (pattern, some(clock)) = text.cut_text(" at ") else panic("{line} has no time")
  Switch { pattern: read_pattern(pattern), time: read_seconds(clock) }
}

// `heading` is the rest of a rule's first line, and `below` begins with the next one.
pub fn read_rule(heading: Str, below: [Str]) -> Rule {
  if heading.strip_suffix(" all year") is some(offset) { return :constant(read_offset(offset)) }
  (winter, some(summer)) =
    heading.cut_text(", with summer time at ") else panic("{heading} isn't a rule")
  offsets = Offsets { winter: read_offset(winter), summer: read_offset(summer) }
  (end, crossing) = below[1].cut(',')
  seasons = Seasons.of(offsets, read_switch(below[0], "from "), read_switch(end, "until "))
    else panic("the switches don't take turns")
  expect crossing == if seasons.spans_new_year { " across New Year" } else { none }
  :seasonal(seasons)
}

// The reasons to check a region by hand, as a reader would find them in its report.
pub fn reasons_shown(text: Str) -> List<Text> {
  var wrong = List<Text>(), tie = List<Text>(), tz = List<Text>(), ended = List<Text>()
  for line in text.lines() {
    match line.words().list() {
      ["First", "disagreement:", at, ..] if at != "none" =>
        wrong.push("wrong in {at[..4].to_int() else panic("that's a year")}")
      ["Equally", "good", "rules:", _, "and", _, _, _, _, "in", year] => tie.push("tie in {year}")
      ["TZ", "string:", "none,", ..] => tz.push("no TZ string")
      ["Stays", "right", "from", _, "unknown,", .., year] => ended.push("table ends with {year}")
      else => {}
    }
  }

  wrong + tie + tz + change_shown(text) + ended
}

// Years were left out, and the range begins with today's year, or its last if that's earlier.
fn change_shown(text: Str) -> List<Text> {
  lines = text.lines()
  ["Earlier", _, _, _, _, "to", left_out] = lines[1].words().list() else return []
  [.., first, "to", last] = lines[0].words().list() else panic("that's a heading")
  this_year = min(number(stays_right(text)[..4]), number(last))
  if number(first) == this_year { ["changed since {left_out}"] } else { [] }
}

// The rest of that line, from its first date on.
fn stays_right(text: Str) -> Text {
  (_, some(rest)) = text.cut_text("\nStays right from ") else panic("a report has that line")
  rest.lines()[0]
}

// The date on which "Stays right" has the rule wrong, if there's one.
pub fn next_wrong_shown(text: Str) -> Text? {
  match stays_right(text).words().list() {
    [.., "until", at] => "{at[..10]}"
    [from, .., "already", "wrong"] => "{from[..10]}"
    else => none
  }
}
