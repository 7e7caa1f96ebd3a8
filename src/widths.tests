import ./entries { BadEntry }

test "a range includes both of its ends, and other characters are one column wide" {
  widths = Widths.parse("U+1F600 2  # grinning face\n\n0300..036f\t0\n")
  expect "\u{2ff}\u{300}\u{36f}\u{370}".char_list().map(char => widths.columns(char))
    == [1, 0, 0, 1]
  expect "a😀😁".char_list().map(char => widths.columns(char)) == [1, 2, 1]
}

test "a table can cover every code point" {
  expect Widths.parse("0..10FFFF 255").columns('\u{10ffff}') == 255
}

test "a malformed row is refused with its line number" {
  row = each("41", "41 1 1", "4G 1", "110000 1", "42..41 1", "41.. 1", "41 -1", "41 256")
  expect Widths.parse("# widths\n{row}") fails BadEntry { line_number: 2, .. }
}

test "a character can't be given two widths" {
  expect Widths.parse("41..5A 1\n5A..60 2") fails BadEntry {
    line_number: 2,
    reason: "U+005A is listed twice",
  }
}

type Code = Int where 0 <= it <= 20
type Rows = List<(Code, Code, u8)> where it.size <= 4

test "rows can come in any order, and are refused just when they overlap" (drawn: Rows) {
  rows = drawn.map(((a, b, width)) => Row { first: min(a, b), last: max(a, b), width })
  source = rows.map(row => "{row.first.hex(1)}..{row.last.hex(4)} {row.width}\n").join("")
  overlaps = rows.any(row => rows.count(other => other.first <= row.first <= other.last) > 1)
  if overlaps {
    expect Widths.parse(source) fails BadEntry { .. }
    return
  }

  widths = Widths.parse(source)
  for code in 0..=21 {
    listed = rows.first_where(row => row.first <= code <= row.last)
    expect widths.columns(Char(u8(code))) == (listed?.width else 1)
  }
}
