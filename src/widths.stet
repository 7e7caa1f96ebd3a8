// The user's table of how many screen columns each character takes.
import ./entries { Entry }

// Indexed by code point, as far as the highest one that the table lists.
pub type Widths { listed: List<u8?> }

pub fn Widths.empty() -> Widths { Widths { listed: [] } }

// A character that the table doesn't list takes one column.
pub fn Widths.columns(self, char: Char) -> u8 {
  code = Int(char)
  if code < @listed.size and @listed[code] is some(width) { width } else { 1 }
}

// Reads lines such as "0300..036F 0" and "U+1F600 2  # grinning face".
pub fn Widths.parse(source: Str) -> Widths {
  var widths = Widths.empty()
  for entry in entries.read(source) {
    row = parse_row(entry)
    widths.listed.grow_to(row.last + 1, none)
    for code in row.first..=row.last {
      if widths.listed[code] is not none { fail entry.error("{code_name(code)} is listed twice") }
      widths.listed[code] = row.width
    }
  }

  widths
}

pub fn code_name(code: Int) -> Text { "U+{code.hex(4).upper_ascii()}" }

type CodePoint = Int where 0 <= it <= 0x10FFFF
type Row { first: CodePoint, last: CodePoint, width: u8 }

fn parse_row(entry: Entry) -> Row {
  (content, _) = entry.text.cut('#')
  words = content.words().list()
  [codes, width_digits] =
    words else fail entry.error("expected code points and a width, as in 0300..036F 0")

  (first_digits, last_digits) = codes.cut_text("..")
  bad_code = "a code point has to be hexadecimal, from 0 to 10FFFF"
  first = parse_code_point(first_digits) else fail entry.error(bad_code)
  last = parse_code_point(last_digits else first_digits) else fail entry.error(bad_code)
  if last < first { fail entry.error("the range ends before it starts") }

  width = parse_width(width_digits) else fail entry.error("a width has to be from 0 to 255")
  Row { first, last, width }
}

fn parse_code_point(text: Str) -> CodePoint? {
  CodePoint.of(try text.trim_prefix("U+").parse_digits(16))
}

fn parse_width(text: Str) -> u8? { u8.of(try text.parse_digits(10)) }
