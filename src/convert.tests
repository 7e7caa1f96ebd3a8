import ./convention { Convention }
import ./testing/texts { Piece, document_of, text_of }

// Writes a position or a range, and converts it there and back.
fn converts_back(source: Locator, target: Locator, span: Span) -> Bool {
  place = source.write(span)
  there = convert(source, target, place)
  back = convert(target, source, there.place)
  there.is_exact and back.is_exact and back.place == place
}

test "bytes, sixteen-bit units and characters convert back at every boundary" (
  pieces: List<Piece>,
) {
  document = document_of(text_of(pieces))
  source = Locator(document, Convention.parse(each("byte", "line@1:utf16", "char@1")))
  target = Locator(document, Convention.parse(each("line:byte@1", "utf16", "line:char")))
  for start in 0..=document.chars.size {
    expect converts_back(source, target, Span { start, end: none })
  }
}

test "every range converts back, however its end is written" {
  document = document_of("\u{feff}a\t😀\r\ne\u{301}\n\r語")
  source = Locator(document, Convention.parse(each("byte,end=last-unit", "line@1:char,tabs=4")))
  target = Locator(document, Convention.parse(each("utf16@1", "line:byte,end=last-char")))
  for end in 1..=document.chars.size {
    for start in 0..=end { expect converts_back(source, target, Span { start, end }) }
  }
}
