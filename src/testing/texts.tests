// Awkward texts for the tests, and a slow model of how to count through them.
import ../counting { Counting, Document, Mark }
import ../widths { Widths }

pub const widths_table = "0300..036F 0\nFEFF 0\n4E00..9FFF 2\n1F600..1F64F 2\n"

pub table Piece | text: Str {
  letter        | "a"
  accented      | "é"
  accent        | "\u{301}"
  wide          | "語"
  emoji         | "😀"
  tab           | "\t"
  lf            | "\n"
  cr            | "\r"
  crlf          | "\r\n"
  bom           | "\u{feff}"
}

pub fn text_of(pieces: [Piece]) -> Text { pieces.map(piece => piece.text).join("") }

pub fn joined(chars: [Char]) -> Text { chars.map(char => "{char}").join("") }

pub fn document_of(text: Str) -> Document {
  Document { chars: text.char_list(), widths: Widths.parse(widths_table) }
}

// Measures the text before a boundary with the library's own string functions.
pub fn model_mark(text: Str, counting: Counting, boundary: Int) -> Mark {
  var before = ""
  for char in text.char_list()[..boundary] { before.push_char(char) }

  if counting.crlf_as_one or counting.unit == :column {
    splits_crlf = before.ends_with("\r") and text[before.size..].starts_with("\n")
    if splits_crlf { before.truncate(before.size - 1) }
    before = before.replace("\r\n", "\n")
  }

  counted = if counting.skips_bom { before.trim_prefix("\u{feff}") } else { before[..] }
  if not counting.by_line {
    return Mark { line: 0, offset: model_size(counted, counting) }
  }

  lines = counted.split('\n').list()
  Mark { line: lines.size - 1, offset: model_size(lines[lines.size - 1], counting) }
}

fn model_size(text: Str, counting: Counting) -> Int {
  var total = 0
  for index, run in text.split('\t').list() {
    if index > 0 {
      match counting.tabs {
        :fixed(size) => total += size
        :stops(size) => total = (total + 1).round_up(size)
      }
    }

    total += match counting.unit {
      :byte => run.size
      :utf16 => run.to_utf16().size
      :char => run.char_count()
      :column => run.char_list().sum(char => model_columns(char))
    }
  }

  total
}

fn model_columns(char: Char) -> Int {
  if char is '\u{301}' | '\u{feff}' { 0 } else if char is '語' | '😀' { 2 } else { 1 }
}
