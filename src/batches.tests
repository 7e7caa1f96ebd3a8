// Makes a batch of edits to "abcdef". They're numbered from 1, as they're listed.
fn edited(edits: [(Size, Size, Str)]) -> Text {
  var listed = List<Change>(), chars = "abcdef".char_list()
  for (start, end, text) in edits {
    listed.push(Change { start, end, inserted: text.char_list(), number: listed.size + 1 })
  }

  Batch(listed).apply(edit chars)
  chars.map(char => "{char}").join("")
}

test "every edit refers to the text before the batch" {
  expect edited([]) == "abcdef"
  expect edited([(0, 1, "XYZ"), (6, 6, "!"), (2, 4, "")]) == "XYZbef!"
}

test "insertions appear as listed, between the ranges that end and start there" {
  expect edited([(2, 3, "C"), (2, 2, "2"), (2, 2, ""), (2, 2, "1"), (1, 2, "B")]) == "aB21Cdef"
}

test "edits overlap if they replace a character in common" {
  expect edited([(3, 5, "X"), (0, 1, ""), (2, 4, "Y")]) fails Overlap { first: 3, second: 1 }
  expect edited([(1, 2, "X"), (1, 2, "X")]) fails Overlap { first: 1, second: 2 }
  expect edited([(0, 6, ""), (2, 3, "")]) fails Overlap { first: 1, second: 2 }
}

test "an insertion overlaps a range that it's strictly inside, even if it has no text" {
  expect edited([(1, 3, "X"), (1, 1, "Y"), (2, 2, each("Z", ""))]) fails Overlap {
    first: 1,
    second: 3,
  }
}
