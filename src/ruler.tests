import ./testing/texts { Piece, document_of, model_mark, text_of }

fn find(text: Str, counting: Counting, line: Int, offset: Int) -> Int {
  document = document_of(text)
  Ruler(document, counting).find(Mark { line, offset })
}

const columns = Counting { unit: :column, by_line: true, tabs: :stops(4) }

test "every boundary has the model's mark, and that mark is found again" (
  pieces: List<Piece>,
  counting: Counting,
) {
  text = text_of(pieces).repeat(3)  // This is often long enough to pass a checkpoint.
  document = document_of(text)
  ruler = Ruler(document, counting)
  for boundary in 0..=ruler.last_boundary() {
    mark = model_mark(text, counting, boundary)
    expect ruler.mark(boundary) == mark
    expect model_mark(text, counting, ruler.find(mark)) == mark
  }
}

test "a mark inside a character is refused" {
  expect find("a😀", Counting { unit: :byte }, 0, each(2, 3, 4)) fails :inside(1)
  expect find("a😀", Counting { unit: :utf16 }, 0, 2) fails :inside(1)
  expect find("a語", columns, 0, 2) fails :inside(1)
  expect find("a\tb", columns, 0, 3) fails :inside(1)
}

test "a mark outside its line or the file is refused" {
  expect find("ab\ncd", columns, 0, 3) fails :past_line_end(2)
  expect find("ab\r\ncd", columns, 0, 3) fails :past_line_end(3)
  expect find("ab\ncd", columns, 1, 3) fails :past_file_end
  expect find("ab\ncd", columns, Int.max_value(), 0) fails :past_file_end
  expect find("ab\ncd", columns, 1, -1) fails :before_start
  expect find("", columns, 0, 1) fails :past_file_end
}

test "a shared column means the place after an accent, and before a CR LF" {
  expect find("e\u{301}x", columns, 0, 1) == 2
  expect find("e\u{301}\r\n", columns, 0, 1) == 2
}
