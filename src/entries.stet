// The layout that the tool's input lists share: an entry on each line, apart from blank lines and
// lines that start with #.

pub data Entry { line_number: Int, text: Str }
pub data BadEntry { line_number: Int, reason: Text }

pub fn read(list: Str) -> List<Entry> {
  var found = List<Entry>()
  for index, line in list.lines() {
    text = line.trim()
    if text.is_empty() or text.starts_with("#") { continue }
    found.push(Entry { line_number: index + 1, text })
  }

  found
}

pub fn Entry.error(self, reason: Str) -> BadEntry { BadEntry { line_number: @line_number, reason } }

test "blank lines and comments are skipped, and still counted" {
  expect read("# title\r\n\r\n  a b \r\nc")
    == [Entry { line_number: 3, text: "a b" }, Entry { line_number: 4, text: "c" }]
}
