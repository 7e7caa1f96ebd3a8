const good =
  `{"range":{"start":{"line":1,"character":2},"end":{"line":3,"character":4}},"newText":"x"}`

fn numbers(source: Str) -> List<List<Int>> {
  parse(source).map(batch => batch.map(excerpt => excerpt.number))
}

test "an array of edits is one batch, and edits are counted through all the batches" {
  expect numbers("[]") == [[]]
  expect numbers("[{good},{good}]") == [[1, 2]]
  expect numbers("[[],[{good},{good}],[],[{good}]]") == [[], [1, 2], [], [3]]
}

test "an edit gives its range and its text, and other fields are ignored" {
  deep = "[".repeat(200) + "]".repeat(200)
  written = good.replace(`"x"`, `"\ud83d\ude00\\ud83d\r", "other": ` + deep)
  excerpt = parse("[{written}]")[0][0]
  expect "{excerpt.place}" == "1:2-3:4" and excerpt.chars == "😀\\ud83d\r".char_list()
}

test "a faulty edit is named" {
  bad = each(
    "null",
    "[]",
    good.replace(each("range", "start", "end", "line", "character", "newText"), "other"),
  )

  expect parse("[[{good}],[{bad}]]") fails BadEdit { number: 2, .. }
}

test "a line or a character has to be a whole number" {
  count = each("-1", "1.5", "1.0", `"4"`, `"9007199254740993"`, "9223372036854775808", "null")
  expect parse("[{good.replace("4", count)}]") fails BadEdit {
    form: :json,
    number: 1,
    reason: "expected a whole number, from 0, in range.end.character",
  }
}

test "the new text has to be one string of whole characters" {
  text = each("null", "7", `["x"]`, `"\ud83d"`, `"\ude00\ud83d"`, `"x","newText":"y"`)
  expect parse("[{good.replace(`"x"`, text)}]") fails BadEdit { number: 1, .. }
}

test "malformed JSON is refused, and so is a mix of edits and batches" {
  expect parse(each("[", "[{good},]", "[] []", "[]\n---\n[]")) fails BadJson { .. }
  expect parse("[[],{good}]") fails BadJson { reason: "batch 2 isn't an array" }
  expect parse("[{good},[{good}]]") fails BadEdit { number: 2, .. }
}
