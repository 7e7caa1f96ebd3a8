// Converts a place from one convention to another.
import ./counting { counts_everything }
import ./locator { Locator, Span, names_only_one }
import ./places { Place, Position }

// An answer is inexact if its convention gives it to several places, and reads it as another one.
pub data Answer { place: Place, is_exact: Bool }

pub fn convert(source: Locator, target: Locator, place: Place) -> Answer {
  proved require identical(source.ruler.document, target.ruler.document)

  // The answer and the question name the same place.
  claim if succeeds {
    any span: Span {
      span.fits(source.ruler.last_boundary())
        and source.names_span(place, span)
        and target.names_span(result.place, span)
    }
  }

  claim if succeeds and place.end is none and counts_everything(target.ruler.counting) {
    result.is_exact
  }

  // A single position is only refused if it isn't on a boundary.
  claim if fails and place.end is none {
    every boundary in 0..=source.ruler.last_boundary() { not source.names(place.start, boundary) }
  }

  express(target, source.read(place))
}

pub fn express(target: Locator, span: Span) -> Answer {
  require span.fits(target.ruler.last_boundary())
  claim if succeeds { target.names_span(result.place, span) }
  claim if span.end is none {
    succeeds and (result.is_exact or not counts_everything(target.ruler.counting))
  }

  place = target.write(span)
  if span.end is none {
    return Answer { place, is_exact: target.read_position(place.start) == span.start }
  }

  read_back = target.read(place) catch _ { panic("a range that was just written can be read") }
  Answer { place, is_exact: read_back == span }
}

// Converts the position of a boundary there and back. Bytes, sixteen-bit units and characters
// always come back exactly, in any text.
pub fn converts_back(source: Locator, target: Locator, boundary: Int) -> Bool {
  proved require identical(source.ruler.document, target.ruler.document)
  proved require 0 <= boundary <= source.ruler.last_boundary()
  claim if counts_everything(source.ruler.counting) and counts_everything(target.ruler.counting) {
    succeeds and result
  }

  place = Place { start: source.write_position(boundary), end: none }
  there = convert(source, target, place)
  back = convert(target, source, there.place)
  there.is_exact and back.is_exact and back.place == place
}
