// Converts a place from one convention to another.
import ./counting { counts_everything }
import ./locator { Locator, Span, prefers_every_span }
import ./places { Place, Position }

// An answer is inexact if its convention gives it to several places, and reads it as another one.
pub data Answer { place: Place, is_exact: Bool }

pub fn convert(source: Locator, target: Locator, place: Place) -> Answer {
  proved require identical(source.ruler.document, target.ruler.document)

  // The answer and the question name the same place.
  claim if succeeds {
    any span: Span {
      span.fits(source.ruler.last_boundary())
        and source.names_span(place, span)
        and target.names_span(result.place, span)
    }
  }

  // An answer is marked inexact just when it would be read as another place.
  claim if succeeds {
    result.is_exact == (target.read(result.place) == source.read(place))
  }

  claim if succeeds and counts_everything(target.ruler.counting) { result.is_exact }

  // A place is refused only if it names nothing in the text, or if it's to be given an inclusive
  // end and has no character for that to name.
  claim if fails :no_last_char {
    not target.can_write(source.read(place))
  } else if fails {
    source.names_nothing(place)
  }

  express(target, source.read(place))
}

pub fn express(target: Locator, span: Span) -> Answer {
  require span.fits(target.ruler.last_boundary())
  claim if target.can_write(span) { succeeds } else { fails :no_last_char }
  claim if succeeds { is_answer_for(target, result, span) }
  claim if succeeds { result.is_exact == (target.read(result.place) == span) }
  claim if succeeds and counts_everything(target.ruler.counting) { result.is_exact }

  place = target.write(span)
  read_back = target.read(place)
  Answer { place, is_exact: read_back == span }
}

pub spec fn is_answer_for(target: Locator, answer: Answer, span: Span) -> Bool {
  target.names_span(answer.place, span) and answer.is_exact == target.prefers_span(span)
}

// In any two conventions, an answer that isn't marked inexact converts back to what was given.
pub proof fn exact_answer_converts_back(source: Locator, target: Locator, place: Place) {
  require identical(source.ruler.document, target.ruler.document)
  claim if convert(source, target, place) returns there {
    if there.is_exact {
      convert(target, source, there.place) == Answer { place, is_exact: true }
    }
  }
}

// Writes a position or a range, and converts it there and back. Bytes, sixteen-bit units and
// characters always come back exactly, in any text.
pub fn converts_back(source: Locator, target: Locator, span: Span) -> Bool {
  proved require identical(source.ruler.document, target.ruler.document)
  proved require span.fits(source.ruler.last_boundary())

  // The empty range at the start of the text has no inclusive end.
  spec has_a_name =
    span.end != 0 or (source.numbering.end == :after and target.numbering.end == :after)
  claim if has_a_name
      and counts_everything(source.ruler.counting)
      and counts_everything(target.ruler.counting) {
    succeeds and result
  }

  proof prefers_every_span(source, span)
  proof prefers_every_span(target, span)
  place = source.write(span)
  there = convert(source, target, place)
  back = convert(target, source, there.place)
  there.is_exact and back.is_exact and back.place == place
}
