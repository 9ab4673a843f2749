// Reads the tables of clock changes, one for each region. README.md describes the format.
import time
import ./calendar { Instant }
import ./offset { Offset, parse_offset }
import ./timeline { Change, Span, Timeline }

// Whole years in UTC, including both of these.
pub data Years { first: time.Year, last: time.Year } where first <= last

pub fn Years.span(self) -> Span {
  claim result.from == calendar.new_year(@first) and result.until == calendar.new_year(@last + 1)

  Span { from: calendar.start_of_year(@first), until: calendar.start_of_year(@last + 1) }
}

// Returns none unless the years that are asked for are all among these.
pub fn Years.narrowed(self, from: time.Year?, to: time.Year?) -> Years? {
  claim (result is not none) == (@first <= (from else @first) <= (to else @last) <= @last)
  claim if result is some(years) {
    years.first == (from else @first) and years.last == (to else @last)
  }

  first = from else @first
  last = to else @last
  if @first <= first <= last <= @last { Years { first, last } } else { none }
}

pub data Region { name: Text, years: Years, timeline: Timeline }

pub table Problem    | message: Str {
  not_utf8           | "this isn't UTF-8 text"
  odd_line_break     | "this line has a line break other than LF or CR LF"
  expected_region    | "expected a region, such as \"region Europe/Berlin\""
  expected_years     | "expected the first and last year, such as \"years 2020 2027\""
  expected_offset    | "expected the offset as the first year begins, such as \"offset +01:00\""
  expected_change    | "expected a time and the new offset, such as \"2024-03-31T01:00:00Z +02:00\""
  unprintable_name   | "the region's name has a control character"
  hash_in_name       | "a region's name can't hold a #, and a comment's # needs a space on each side"
  repeated_region    | "this region already has a table"
  fraction_of_second | "a change has to be on a whole second"
  outside_years      | "this change is outside the table's years, which are in UTC"
  repeated_instant   | "another change is at the same instant"
  same_offset        | "the clock already has this offset, so a change may be missing"
  foreign_offset     | "the time has to be in UTC, or in the offset just before or after this change"
}

pub data Mistake { line_number: Int, problem: Problem }

// A line of the input, without its comment.
data Line { number: Int, text: Str }

fn Line.mistake(self, problem: Problem) -> Mistake { Mistake { line_number: @number, problem } }

// The lines that say something, and a blank one for the end of the input.
fn meaningful_lines(input: [u8]) -> (List<Line>, Line) {
  var lines = List<Line>(), number = 0
  for bytes in input.split('\n') {
    number += 1
    text = bytes.utf8() else fail Mistake { line_number: number, problem: :not_utf8 }
    whole_line = text.trim_prefix("\u{feff}").trim()
    if has_line_break(whole_line) {
      fail Mistake { line_number: number, problem: :odd_line_break }
    }

    content = without_comment(whole_line)
    if not content.is_blank() { lines.push(Line { number, text: content.trim() }) }
  }

  (lines, Line { number, text: "" })
}

fn is_region_line(text: Str) -> Bool { text.starts_with("region") }

// On a region line, a comment begins only at a # that stands alone, since any other may be meant
// for the name.
fn without_comment(text: Str) -> Str {
  first = text.find('#') else return text
  if not is_region_line(text) { return text[..first] }
  for at in first..text.size {
    if text[at] == '#' and stands_alone(text, at) { return text[..at] }
  }

  text
}

fn stands_alone(text: Str, at: Size) -> Bool {
  (at == 0 or text[at - 1].is_space()) and (at + 1 == text.size or text[at + 1].is_space())
}

// An editor may start a new line at any of these, so a comment mustn't run on past one.
fn has_line_break(text: Str) -> Bool {
  text.chars.any(char => char is '\r' | '\u{b}' | '\u{c}' | '\u{85}' | '\u{2028}' | '\u{2029}')
}

// The row is an RFC 3339 time and an offset, and they are this change's.
spec fn Line.states(self, change: Change) -> Bool {
  opaque

  words = @text.word_list()
  words.size == 2
    and time.parsed_timestamp(words[0]) is some((seconds, _, _))
    and seconds == change.at
    and offset.parsed_offset(words[1]) == change.offset
}

// The offset at the end of the row's time, in seconds.
spec fn Line.time_offset(self) -> Int? {
  opaque

  (_, _, minutes) = try time.parsed_timestamp(try @text.word_list().first())
  minutes * 60
}

// The row's time is in UTC, or in one of these two offsets.
spec fn Line.is_written_in(self, before: Int, after: Int) -> Bool {
  @time_offset() is some(offset) and (offset == 0 or offset == before or offset == after)
}

// Each row is one of the timeline's changes, and each of those is a row that changes the offset,
// and whose time is by UTC or by the region's own clock.
spec fn are_its_rows(timeline: Timeline, rows: [Line], span: Span) -> Bool {
  changes = timeline.changes
  changes.size == rows.size
    and (every row in rows {
      any change in changes { row.states(change) }
    })
    and every i, change in changes {
      before = if i == 0 { timeline.initial } else { changes[i - 1].offset }
      (any row in rows {
        row.states(change) and row.is_written_in(before, change.offset)
      })
        and span.from <= change.at < span.until
        and change.offset != before
    }
}

// The region's table is the lines that begin at `start`.
spec fn Region.is_read_from(self, lines: [Line], start: Int) -> Bool {
  opaque

  end = start + @line_count()
  0 <= start
    and end <= lines.size
    and parse_name(lines[start]) returns name
    and name == @name
    and parse_years(lines[start + 1]) returns years
    and years == @years
    and parse_initial_offset(lines[start + 2]) returns initial
    and initial == @timeline.initial
    and are_its_rows(@timeline, lines[start + 3..end], @years.span())
}

spec fn Region.line_count(self) -> Int { 3 + @timeline.changes.size }

// The regions' tables follow one another, and make up the first `count` lines.
spec fn are_read_from(regions: [Region], lines: [Line], count: Int) -> Bool {
  last = regions.last() else return count == 0
  start = count - last.line_count()
  last.is_read_from(lines, start) and are_read_from(regions[..regions.size - 1], lines, start)
}

pub fn parse_regions(input: [u8]) -> List<Region> {
  claim if succeeds {
    meaningful_lines(input) returns (lines, _) and are_read_from(result, lines, lines.size)
  }

  claim if succeeds {
    result.size > 0 and result.all_distinct(region => region.name)
  }

  (lines, end) = meaningful_lines(input)
  var regions = List<Region>(), names = Set<Text>(), at = 0
  loop {
    invariant are_read_from(regions, lines, at)
    invariant regions.all_distinct(region => region.name)
      and every region in regions { names.has(region.name) }

    heading = lines.get(at) else end
    name = parse_name(heading)
    if names.has(name) { fail heading.mistake(:repeated_region) }
    names.add(name)

    years = parse_years(lines.get(at + 1) else end)
    initial = parse_initial_offset(lines.get(at + 2) else end)
    rest = lines[at + 3..]
    rows = rest[..rest.find_where(line => is_region_line(line.text)) else rest.size]
    regions.push(Region { name, years, timeline: parse_changes(rows, initial, years.span()) })

    at += 3 + rows.size
    if at == lines.size { return regions }
  }
}

fn parse_name(line: Line) -> Text {
  // No name can add a line or a column to the table that --tz-only prints.
  claim if succeeds { not result.chars.any(char => char is '\n' | '\r' | '\t') }

  words = line.text.words().list()
  ["region", _, ..] = words else fail line.mistake(:expected_region)
  name = words[1..].join(" ")
  if name.has('#') { fail line.mistake(:hash_in_name) }
  if name.chars.any(char => char.is_unsafe_to_print()) { fail line.mistake(:unprintable_name) }
  name
}

fn parse_years(line: Line) -> Years {
  if line.text.words().list() is ["years", first_text, last_text]
      and parse_year(first_text) is some(first)
      and parse_year(last_text) is some(last)
      and first <= last {
    return Years { first, last }
  }

  fail line.mistake(:expected_years)
}

fn parse_year(text: Str) -> time.Year? { time.Year.of(try text.parse_digits(10)) }

fn parse_initial_offset(line: Line) -> Offset {
  ["offset", text] = line.text.words().list() else fail line.mistake(:expected_offset)
  parse_offset(text) else fail line.mistake(:expected_offset)
}

// The rows may be in any order, so that announced changes can be pasted above or below past ones.
fn parse_changes(lines: [Line], initial: Offset, span: Span) -> Timeline {
  claim if succeeds {
    result.initial == initial and are_its_rows(result, lines, span)
  }

  var rows = lines.map(line => parse_row(line))
  rows.sort_by(row => row.change.at)

  var timeline = Timeline(initial)
  for i, Row { line, change, written_in } in rows {
    invariant timeline.initial == initial and timeline.changes == rows[..i].map(row => row.change)

    previous = timeline.changes.last()
    before = previous?.offset else initial
    if not span.has(change.at) { fail line.mistake(:outside_years) }
    if previous?.at == change.at { fail line.mistake(:repeated_instant) }
    if before == change.offset { fail line.mistake(:same_offset) }
    if written_in != 0 and written_in != before and written_in != change.offset {
      fail line.mistake(:foreign_offset)
    }

    timeline.push(change)
  }

  timeline
}

// A line that states a change, and the offset in which its time was written.
data Row { line: Line, change: Change, written_in: Offset }

fn parse_row(line: Line) -> Row {
  claim if succeeds {
    result.line == line and line.states(result.change) and line.time_offset() == result.written_in
  }

  [time_text, offset_text] = line.text.words().list() else fail line.mistake(:expected_change)
  (timestamp, minutes) = time.Timestamp.parse_zoned(time_text) catch _ {
    fail line.mistake(:expected_change)
  }

  if has_fraction(time_text) { fail line.mistake(:fraction_of_second) }
  (at, _) = timestamp.to_parts()
  offset = parse_offset(offset_text) else fail line.mistake(:expected_change)
  Row { line, change: Change { at, offset }, written_in: minutes * 60 }
}

// This looks at the text, since a Timestamp drops any digits after the ninth.
fn has_fraction(time_text: Str) -> Bool {
  (_, some(rest)) = time_text.cut('.') else return false
  rest.get(rest.skip(0, "0")) is some('1'..='9')
}
