import ./entries { BadEntry }

fn numbers(source: Str, has_batches: Bool) -> List<List<Int>> {
  EditList.parse(source, has_batches).batches.map(batch => batch.map(excerpt => excerpt.number))
}

test "a line of three dashes parts batches, and empty ones are left out" {
  expect numbers("---\n1 a\n\n2 ---\r\n --- \r\n---\n# note\n3 c", true) == [[2, 4], [8]]
  expect numbers("1 a\n{each("--", "----", "--- x")}", true) fails BadEntry { line_number: 2, .. }
}

test "a plain list has no separators, and each edit stands alone" {
  expect numbers("1 a\n2 b", false) == [[1], [2]]
  expect numbers("1 a\n---", false) fails BadEntry { line_number: 2, .. }
}
