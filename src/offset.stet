// How far a clock is ahead of UTC.
import time
import ./calendar

pub type Offset = Int where -86_400 < it < 86_400  // In seconds.

// The meaning of an offset's text, which is a sign and a time of day with no fraction.
pub spec fn parsed_offset(text: [u8]) -> Int? {
  // A proof's text can be longer than any real one, but std's parser only takes a real one.
  if text.size > Size.max_items() { return none }
  if text.size == 0 or text.has('.') { return none }
  clock = try time.TimeOfDay.parse(text[1..])
  seconds = (clock.hour * 60 + clock.minute) * 60 + clock.second
  if text[0] == '+' { seconds } else if text[0] == '-' { -seconds } else { none }
}

// Reads an offset such as +01:00 or -00:44:30.
pub fn parse_offset(text: Str) -> Offset? {
  claim result == parsed_offset(text)

  sign = match try text.get(0) {
    '+' => 1
    '-' => -1
    else => return none
  }

  if text.has('.') { return none }
  clock = try time.TimeOfDay.parse(text.bytes[1..])
  sign * (clock.hour * 3600 + clock.minute * 60 + clock.second)
}

pub fn offset_text(offset: Offset) -> Text {
  sign = if offset < 0 { "-" } else { "+" }
  "{sign}{calendar.clock_text(offset.abs())}"
}

test "an offset reads back" (offset: Offset) { expect parse_offset(offset_text(offset)) == offset }

test "only a signed time of day is an offset" {
  expect parse_offset(each("", "+", "01:00", "+1", "+24:00", "+01:60", "+01:00:00.5", "é")) is none
}

expect parse_offset("-00:44:30") == -2670
expect offset_text(19_800) == "+05:30"
