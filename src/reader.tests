// Reads a report's words back, as a person would. It shares only types with the code that prints.
import time
import ./calendar { Weekday }
import ./pattern { MonthDay, Pattern, Switch }
import ./rule { Offsets, Rule, Seasons }
import ./ties { Tie }
import ./timeline { Disagreement, Period, Span }

const months =
  "January February March April May June July August September October November December"

const weekdays = "Sunday Monday Tuesday Wednesday Thursday Friday Saturday"
const weeks = "first second third fourth"

fn position(word: Str, words: Str) -> Int {
  words.words().list().find(word) else panic("{word} isn't one of {words}")
}

fn number(digits: Str) -> Int { digits.to_int() else panic("{digits} isn't a number") }

fn read_seconds(clock: Str) -> Int {
  parts = clock.split(':').map(part => number(part))
  parts[0] * 3600 + parts[1] * 60 + if parts.size == 3 { parts[2] } else { 0 }
}

fn read_offset(text: Str) -> Int {
  if text.strip_prefix("-") is some(clock) { return -read_seconds(clock) }
  read_seconds(text.strip_prefix("+") else panic("{text} has no sign"))
}

fn read_instant(text: Str) -> Int {
  timestamp = time.Timestamp.parse(text) catch _ { panic("{text} isn't a time") }
  timestamp.to_parts().0
}

fn read_date(month: Str, day: Int) -> MonthDay {
  MonthDay { month: position(month, months) + 1, day }
}

fn read_weekday(word: Str) -> Weekday { Weekday.all[position(word, weekdays)] }

pub fn read_pattern(text: Str) -> Pattern {
  match text.words().list() {
    [month, day] => :fixed(read_date(month, number(day)))
    ["the", "last", weekday, "of", month] =>
      :last(read_weekday(weekday), position(month, months) + 1)
    ["the", week, weekday, "of", month] =>
      :on_or_after(read_weekday(weekday), read_date(month, 1 + 7 * position(week, weeks)))
    ["the", "first", weekday, "on", "or", "after", month, day] =>
      :on_or_after(read_weekday(weekday), read_date(month, number(day)))
    else => panic("{text} isn't a pattern")
  }
}

fn read_switch(line: Str, label: Str) -> Switch {
  text = line.trim().strip_prefix(label) else panic("{line} doesn't begin with {label}")
  (pattern, some(clock)) = text.cut_text(" at ") else panic("{line} has no time")
  Switch { pattern: read_pattern(pattern), time: read_seconds(clock) }
}

// `heading` is the rest of a rule's first line, and `below` begins with the next one.
pub fn read_rule(heading: Str, below: [Str]) -> Rule {
  if heading.strip_suffix(" all year") is some(offset) { return :constant(read_offset(offset)) }
  (winter, some(summer)) =
    heading.cut_text(", with summer time at ") else panic("{heading} isn't a rule")
  offsets = Offsets { winter: read_offset(winter), summer: read_offset(summer) }
  (end, crossing) = below[1].cut(',')
  seasons = Seasons.of(offsets, read_switch(below[0], "from "), read_switch(end, "until "))
    else panic("the switches don't take turns")
  expect crossing == if seasons.spans_new_year { " across New Year" } else { none }
  :seasonal(seasons)
}

// A run's reports, without any list that follows them.
pub fn reports_in(output: Str) -> List<Str> {
  output.split_text("\n\n").filter(text => not text.starts_with("Check by hand:"))
}

pub fn line_about(label: Str, text: Str) -> Text? {
  text.lines().first_where(line => line.starts_with(label)).map(line => "{line}")
}

// The rest of the line that begins with `label`.
fn after_label(label: Str, text: Str) -> Text {
  line = line_about(label, text) else panic("the report has no line about {label}")
  line.trim_prefix(label)
}

pub data Heading { name: Text, first: Int, last: Int }

pub fn heading_shown(text: Str) -> Heading {
  (name, some(range)) = text.lines()[0].cut_last(',') else panic("that's a heading")
  [first, "to", last] = range.words().list() else panic("{range} isn't a range")
  Heading { name, first: number(first), last: number(last) }
}

pub fn rule_shown(text: Str) -> Rule {
  (_, some(rest)) = text.cut_text("\nRule: ") else panic("a report has a rule")
  lines = rest.lines()
  read_rule(lines[0], lines[1..])
}

pub fn tz_string_shown(text: Str) -> Text? {
  line = after_label("TZ string: ", text)
  (word, _) = line.cut(' ')
  if word == "none," { none } else { "{word}" }
}

pub fn exceptions_shown(text: Str) -> List<Period> {
  text.lines().filter_map(line => {
    ["use", offset, "from", from, "until", until] = line.words().list() else return none
    span = Span { from: read_instant(from), until: read_instant(until) }
    Period { span, offset: read_offset(offset) }
  })
}

pub fn disagreement_shown(text: Str) -> Disagreement? {
  line = after_label("First disagreement: ", text)
  [at, "when", "the", "rule", "gives", predicted, "and", "the", "table", actual] =
    line.words().list() else return none
  Disagreement {
    at: read_instant(at.trim_suffix(",")),
    predicted: read_offset(predicted),
    actual: read_offset(actual),
  }
}

pub fn ties_shown(text: Str) -> List<Tie> {
  lines = text.lines()
  var tied = List<Tie>()
  for i, line in lines {
    ["differs", "at", at, ..] = line.words().list() else continue
    rival = read_rule(line.trim_prefix("  differs at {at} "), lines[i + 1..])
    tied.push(Tie { rival, differs_at: read_instant(at.trim_suffix(":")) })
  }

  tied
}

// The warning that a reader would expect, who has the reports without and with --current.
pub fn warning_due(whole: Str, current: Str) -> Text? {
  first = heading_shown(current).first
  start = read_instant("{first.zero_pad(4)}-01-01T00:00:00Z")
  recent = exceptions_shown(whole).count(exception => exception.span.until > start)
  if recent <= exceptions_shown(current).size { return none }
  "Warning: another rule needs fewer exceptions from {first} on. --current finds it."
}

// The reasons to check a region by hand, as a reader would find them in its report.
pub fn reasons_shown(text: Str) -> List<Text> {
  var wrong = List<Text>(), tie = List<Text>(), tz = List<Text>(), ended = List<Text>()
  for line in text.lines() {
    match line.words().list() {
      ["First", "disagreement:", at, ..] if at != "none" =>
        wrong.push("wrong in {at[..4].to_int() else panic("that's a year")}")
      ["Equally", "good", "rules:", _, "and", _, _, _, _, "in", year] => tie.push("tie in {year}")
      ["TZ", "string:", "none,", ..] => tz.push("no TZ string")
      ["Stays", "right", "from", _, "unknown,", .., year] => ended.push("table ends with {year}")
      else => {}
    }
  }

  wrong + tie + tz + change_shown(text) + ended
}

// Years were left out, and the range begins with today's year, or its last if that's earlier.
fn change_shown(text: Str) -> List<Text> {
  ["Earlier", _, _, _, _, "to", left_out] = text.lines()[1].words().list() else return []
  heading = heading_shown(text)
  this_year = min(number(after_label("Stays right from ", text)[..4]), heading.last)
  if heading.first == this_year { ["changed since {left_out}"] } else { [] }
}

// The date on which "Stays right" has the rule wrong, if there's one.
pub fn next_wrong_shown(text: Str) -> Text? {
  match after_label("Stays right from ", text).words().list() {
    [.., "until", at] => "{at[..10]}"
    [from, .., "already", "wrong"] => "{from[..10]}"
    else => none
  }
}
