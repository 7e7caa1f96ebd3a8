import ./entries { BadEntry }

test "a text is bare, or a JSON string" {
  found = parse("1-2\ttwo # words \n# skipped\n3:4 " + `" \ud83d\ude00\n"` + "\n5 \"\"")
  expect found.map(excerpt => "{excerpt.number} {excerpt.place}") == ["1 1-2", "3 3:4", "4 5"]
  expect found.map(excerpt => excerpt.chars) == ["two # words".char_list(), " 😀\n".char_list(), []]
}

test "a malformed line is refused" {
  line = each("1-2", "word 1-2", `1 "open`, `1 "a" b`, `1 "\ud83d"`)
  expect parse("\n{line}") fails BadEntry { line_number: 2, .. }
}
