import ./testing/texts { Piece, document_of, text_of }

fn write(text: Str, name: Str, start: Int, end: Int?) -> Text {
  document = document_of(text)
  "{Locator(document, Convention.parse(name)).write(Span { start, end })}"
}

fn read(text: Str, name: Str, place: Str) -> Span {
  document = document_of(text)
  Locator(document, Convention.parse(name)).read(Place.parse(place) else panic("a bad test place"))
}

test "lines and offsets each have their own base" {
  expect write("a\né😀b", "line:utf16", 4, none) == "1:3"
  expect write("a\né😀b", "line@1:utf16", 4, none) == "2:3"
  expect write("a\né😀b", "line:byte@1", 4, none) == "1:7"
  expect write("a\né😀b", "char@1", 4, none) == "5"
  expect read("ab", "char@1", "0") fails :missed(_, :before_start)
  expect read("ab", "line@1:char", "0:1") fails :missed(_, :before_start)
}

test "a range's end is written in three ways" {
  expect write("a😀b", "byte", 0, 2) == "0-5"
  expect write("a😀b", "byte,end=last-unit", 0, 2) == "0-4"
  expect write("a😀b", "byte,end=last-char", 0, 2) == "0-1"
}

test "an inclusive end names a line feed, and passes over an accent" {
  ending = each("end=last-unit", "end=last-char")
  expect write("ab\r\nc", "line:byte,{ending}", 0, 4) == "0:0-0:3"
  expect write("ab\r\nc", "line:column,{ending}", 0, 4) == "0:0-0:2"
  expect write("ae\u{301}c", "line:column,{ending}", 0, 3) == "0:0-0:1"
  expect write("ab", "byte,{ending}", 1, 1) == "1-0"
  expect write("ab", "byte,{ending}", 0, 0) fails :no_last_char
}

test "an inclusive end in the wrong part of a character is refused" {
  expect read("a😀b", "byte,end=last-unit", each("0-1", "0-3")) fails :missed(_, :inside(1))
  expect read("a😀b", "byte,end=last-char", each("0-2", "0-4")) fails :missed(_, :inside(1))
  expect read("a😀b", "byte,end=last-unit", "0-6") fails :missed(_, :past_file_end)
}

test "a reversed range and a position of the wrong form are refused" {
  expect read("abc", "byte", "2-1") fails :reversed
  expect read("abc", "byte", "0:1") fails :wrong_form(_)
  expect read("abc", "line:byte", "0:1-2") fails :wrong_form(_)
}

test "every range that's written can be read" (
  pieces: List<Piece>,
  convention: Convention,
  pick: u16,
) {
  document = document_of(text_of(pieces))
  locator = Locator(document, convention)
  start = Int(pick) % (document.chars.size + 1)
  counting = convention.counting
  is_exact = counting.unit != :column and not counting.crlf_as_one and not counting.skips_bom
  for end in start..=document.chars.size {
    place = locator.write(Span { start, end }) catch _ {
      expect convention.numbering.end != :after and locator.ruler.mark(end) == locator.ruler.mark(0)
      continue
    }

    span = locator.read(place)
    expect locator.write(span) == place
    if is_exact { expect span == Span { start, end } }
  }
}
