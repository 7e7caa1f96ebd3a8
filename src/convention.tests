test "each part of a name sets its own field" {
  expect Convention.parse("utf16")
    == Convention { counting: Counting { unit: :utf16 }, numbering: Numbering {} }
  expect Convention.parse("line@1:char@0,end=last-char,bom=0,tabs=fixed-3") == Convention {
    counting: Counting { unit: :char, by_line: true, tabs: :fixed(3), skips_bom: true },
    numbering: Numbering { first_line: 1, end: :last_char },
  }

  expect Convention.parse("byte@1,crlf=1") == Convention {
    counting: Counting { unit: :byte, crlf_as_one: true },
    numbering: Numbering { first_offset: 1 },
  }
}

test "columns have a tab stop every 8 unless the name says otherwise" {
  expect Convention.parse("line:column").name() == "line:column,tabs=8"
}

test "a convention's name reads back as that convention" (convention: Convention) {
  var expected = convention
  if not expected.counting.by_line { expected.numbering.first_line = 0 }
  if expected.counting.tabs == :fixed(1) { expected.counting.tabs = :stops(1) }

  needs_lines = expected.counting.unit == :column or expected.counting.tabs != :stops(1)
  if needs_lines and not expected.counting.by_line {
    expect Convention.parse(convention.name()) fails BadName { .. }
  } else {
    expect Convention.parse(convention.name()) == expected
  }
}

test "a malformed name is refused" {
  name = each(
    "",
    "utf8",
    "row:byte",
    "line:",
    "byte@2",
    "byte,",
    "byte,crlf=2",
    "byte,bom",
    "byte,end=before",
    "line:column,tabs=0",
    "line:column,tabs=256",
    "line:column,tabs=4,tabs=8",
  )
  expect Convention.parse(name) fails BadName { .. }
}
