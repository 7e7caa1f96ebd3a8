import ./entries { BadEntry }

test "a range includes both of its ends, and other characters are one column wide" {
  widths = Widths.parse("U+1F600 2  # grinning face\n\n0300..036f\t0\n")
  expect "\u{2ff}\u{300}\u{36f}\u{370}".char_list().map(char => widths.columns(char))
    == [1, 0, 0, 1]
  expect "a😀😁".char_list().map(char => widths.columns(char)) == [1, 2, 1]
}

test "a table can cover every code point" {
  expect Widths.parse("0..10FFFF 255").columns('\u{10ffff}') == 255
}

test "a malformed row is refused with its line number" {
  row = each("41", "41 1 1", "4G 1", "110000 1", "42..41 1", "41.. 1", "41 -1", "41 256")
  expect Widths.parse("# widths\n{row}") fails BadEntry { line_number: 2, .. }
}

test "a character can't be given two widths" {
  expect Widths.parse("41..5A 1\n5A..60 2") fails BadEntry {
    line_number: 2,
    reason: "U+005A is listed twice",
  }
}
