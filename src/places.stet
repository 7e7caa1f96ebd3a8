// Positions and ranges as a tool writes them, before anyone knows what their numbers count.

// Written as 17, or with a line as 3:5.
pub data Position { line: Int?, offset: Int }

// A single position, or a range such as 3:5-3:9.
pub data Place { start: Position, end: Position? }

pub Position is Shown {
  fn text(self) -> Text {
    if @line is some(line) { "{line}:{@offset}" } else { "{@offset}" }
  }
}

pub Place is Shown {
  fn text(self) -> Text {
    if @end is some(end) { "{@start}-{end}" } else { "{@start}" }
  }
}

pub const place_forms = "a position such as 17 or 3:5, or a range such as 17-21 or 3:5-3:9"

pub fn Place.parse(text: Str) -> Place? {
  (start_text, end_text) = text.cut('-')
  start = try parse_position(start_text)
  written_end = end_text else return Place { start, end: none }
  Place { start, end: try parse_position(written_end) }
}

fn parse_position(text: Str) -> Position? {
  (first, rest) = text.cut(':')
  number = try first.parse_digits(10)
  offset = rest else return Position { line: none, offset: number }
  Position { line: number, offset: try offset.parse_digits(10) }
}

test "a place prints as it was written" {
  text = each("0", "3:5", "17-21", "3:5-4:0")
  expect "{try Place.parse(text)}" == text
}

test "anything else is refused" {
  expect Place.parse(each("", "-1", "1-", "1:", "1:2:3", "1-2-3", "+1", "9223372036854775808"))
    is none
}
