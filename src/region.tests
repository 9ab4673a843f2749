import ./offset { offset_text }

const heading = "region Test\nyears 2024 2024\noffset +01:00\n"

const two_tables = """
  # Announced changes come first here.
  region Central Europe
  years 2024 2025
  offset +01:00
  2024-10-27T03:00:00+02:00  +01:00  # In local time.

  2024-03-31T01:00:00Z       +02:00
  region Japan
  years 2024 2024
  offset +09:00
  """

test "reads comments, local times, unsorted rows and several regions" {
  [europe, japan] = parse_regions(each(two_tables, "\u{feff}" + two_tables.replace("\n", "\r\n")))
    else panic("there are two tables")
  expect europe.name == "Central Europe" and europe.years == Years { first: 2024, last: 2025 }
  expect europe.timeline.initial == 3600
  expect europe.timeline.changes
    == [Change { at: 1_711_846_800, offset: 7200 }, Change { at: 1_729_990_800, offset: 3600 }]
  expect japan.name == "Japan" and japan.timeline == Timeline(32_400)
}

// All that Unicode counts as the end of a line.
table LineBreak       | text: Str {
  lf                  | "\n"
  cr_lf               | "\r\n"
  cr                  | "\r"
  vertical_tab        | "\u{b}"
  form_feed           | "\u{c}"
  next_line           | "\u{85}"
  line_separator      | "\u{2028}"
  paragraph_separator | "\u{2029}"
}

test "however its lines end, a table is read whole or refused" {
  usual = each(LineBreak.lf, LineBreak.cr_lf)
  odd = each(LineBreak.all)
  lines = two_tables.lines()
  first_odd = each(0..lines.size)
  last_odd = each(first_odd, lines.size)
  comment = each("", " # Checked.")
  var input = ""
  for i, line in lines {
    ending = if first_odd <= i <= last_odd { odd } else { usual }
    input.add("{line}{comment}{ending.text}")
  }

  regions = parse_regions(input) catch _ {
    expect odd is not :lf | :cr_lf
    return
  }

  expect regions == parse_regions(two_tables)
}

test "a spare CR or a page break between lines does no harm" {
  ending = each("\r\r\n", "\n\r", "\n\u{c}\n")
  expect parse_regions(two_tables.replace("\n", ending)) == parse_regions(two_tables)
}

fn expect_mistake(input: [u8], line_number: Int, problem: Problem) {
  _ = parse_regions(input) catch found {
    expect found == Mistake { line_number, problem }
    return
  }

  panic("the input was accepted")
}

test "a mistake in the heading is refused, with its line" {
  expect_mistake("", 1, :expected_region)
  expect_mistake("# nothing\nregion", 2, :expected_region)
  expect_mistake(concat(["\n", [0xff]]), 2, :not_utf8)
  expect_mistake("region \u{1b}[2J", 1, :unprintable_name)
  expect_mistake("region A", 1, :expected_years)
  expect_mistake("region A\nyears 2025 2024", 2, :expected_years)
  expect_mistake("region A\nyears 2025 10000", 2, :expected_years)
  expect_mistake("region A\nyears 2024 2025\n", 3, :expected_offset)
  expect_mistake("region A\nyears 2024 2025\noffset 1", 3, :expected_offset)
  expect_mistake(heading + heading, 4, :repeated_region)
}

test "a mistake in a change is refused, with its line" {
  expect_mistake(heading + "2024-03-31T01:00:00Z", 4, :expected_change)
  expect_mistake(heading + "2024-03-31T01:00:00 +02:00", 4, :expected_change)
  expect_mistake(heading + "2024-03-31 01:00:00Z +02:00", 4, :expected_change)
  expect_mistake(heading + "2024-02-30T01:00:00Z +02:00", 4, :expected_change)
  expect_mistake(heading + "2024-03-31T01:00:00Z +24:00", 4, :expected_change)
  expect_mistake(heading + "2024-03-31T01:00:00.5Z +02:00", 4, :fraction_of_second)
  expect_mistake(heading + "2025-01-01T00:00:00Z +02:00", 4, :outside_years)
  expect_mistake(heading + "2024-01-01T00:00:00+01:00 +02:00", 4, :outside_years)
  expect_mistake(heading + "2024-03-31T01:00:00Z +01:00", 4, :same_offset)
  expect_mistake(
    heading + "2024-03-31T01:00:00Z +02:00\n2024-03-31T02:00:00+01:00 +03:00",
    5,
    :repeated_instant,
  )
}

test "a fraction of a second is refused however small it is, unless it's zero" {
  zeros = "0".repeat(each(0, 1, 8, 9, 20))
  zone = each("Z", "+01:00")
  expect_mistake(heading + "2024-03-31T01:00:00.{zeros}1{zone} +02:00", 4, :fraction_of_second)
  expect parse_regions(heading + "2024-03-31T01:00:00.{zeros}0{zone} +02:00")
    == parse_regions(heading + "2024-03-31T01:00:00{zone} +02:00")
}

test "a change may be at the first or the last second of the table's years" {
  rows = "2024-01-01T00:00:00Z +02:00\n2024-12-31T23:59:59Z +01:00"
  expect parse_regions(heading + rows)[0].timeline.changes.size == 2
}

test "a change at a leap second is at the next midnight" {
  expect parse_regions(heading + "2024-06-30T23:59:60Z +02:00")
    == parse_regions(heading + "2024-07-01T00:00:00Z +02:00")
}

// What follows "region" without its comment, or none if its first # can't begin one.
fn uncommented(text: Str) -> Str? {
  (before, some(after)) = text.cut('#') else return text
  is_set_off = before.bytes.last() is some(' ' | '\t') and after.get(0) is none | some(' ' | '\t')
  if is_set_off { before } else { none }
}

test "a name is read whole or refused, wherever a # falls on its line" {
  var rest = each(" ", " A")
  for _ in 0..4 { rest.add(each("", "1", "#", " ", "\t", "\u{a0}")) }
  name = (uncommented(rest) else "").words().list().join(" ")
  input = heading.replace(" Test", rest).replace("\n", each("\n", "\r\n"))
  regions = parse_regions(input) catch mistake {
    expect name.is_empty() and mistake.line_number == 1
    return
  }

  expect not name.is_empty() and regions[0].name == name
}

test "on any other line, every # begins a comment" {
  input = "#region C#\nregion Test\nyears 2024 2024#1\noffset +01:00 #2\n"
    + "2024-03-31T01:00:00Z +02:00#region\n  #3"
  expect parse_regions(input) == parse_regions(heading + "2024-03-31T01:00:00Z +02:00")
}

test "a row's time is read in UTC or in its own change's offsets, and in no other" {
  offsets = ["-05:00", "+05:30", "-00:44:30", "+01:00"]
  varied = each(0..3)
  zone = each("Z", "+00:00", "-00:00", "-05:00", "+05:00", "+05:30", "-05:30", "-00:44", "+01:00")
  var input = "region A\nyears 2024 2024\noffset {offsets[0]}\n"
  order = each([0, 1, 2], [2, 1, 0], [1, 2, 0])
  for i in order {
    input.add("2024-0{i + 1}-15T12:00:00{if i == varied { zone } else { "Z" }} {offsets[i + 1]}\n")
  }

  is_allowed = ["Z", "+00:00", "-00:00", offsets[varied], offsets[varied + 1]].has(zone)
  _ = parse_regions(input) catch mistake {
    expect not is_allowed and order[mistake.line_number - 4] == varied
    return
  }

  expect is_allowed
}

type Wait = Int where 1 <= it <= 100_000_000

test "a table reads back to the second" (first: time.Year, steps: List<(Wait, Offset)>) {
  span = Years { first, last: 9999 }.span()
  var timeline = Timeline(0)
  var at = span.from - 1
  var input = "region A\nyears {first} 9999\noffset +00:00\n"
  for (wait, offset) in steps {
    at += wait
    if not span.has(at) or timeline.offset_at(at) == offset { continue }
    timeline.push(Change { at, offset })
    input.add("{calendar.instant_text(at)} {offset_text(offset)}\n")
  }

  expect parse_regions(input)[0].timeline == timeline
}

test "damaged input is read or refused, and never panics" (position: u16, new_byte: u8?) {
  var input = copy two_tables.bytes
  index = Int(position) % input.size
  if new_byte is some(byte) { input[index] = byte } else { input.truncate(index) }
  _ = parse_regions(input) catch mistake {
    expect 1 <= mistake.line_number <= input.count(byte => byte == '\n') + 1
  }
}
