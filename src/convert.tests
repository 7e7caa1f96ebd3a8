import ./convention { Convention }
import ./texts { Piece, document_of, text_of }

test "bytes, sixteen-bit units and characters convert back at every boundary" (
  pieces: List<Piece>,
) {
  document = document_of(text_of(pieces))
  source = Locator(document, Convention.parse(each("byte", "line@1:utf16", "char@1")))
  target = Locator(document, Convention.parse(each("line:byte@1", "utf16", "line:char")))
  for boundary in 0..=document.chars.size { expect converts_back(source, target, boundary) }
}
