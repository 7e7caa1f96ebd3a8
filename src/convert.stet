// Converts a place from one convention to another.
part proofs/round_trips

import ./counting { counts_everything }
import ./locator { Locator, Span, prefers_every_span }
import ./places { Place }

// An answer is inexact if its convention gives it to several places, and reads it as another one.
pub data Answer { place: Place, is_exact: Bool }

pub fn convert(source: Locator, target: Locator, place: Place) -> Answer {
  proved require identical(source.ruler.document, target.ruler.document)

  // The answer and the question name the same place.
  claim if succeeds {
    any span: Span {
      span.fits(source.ruler.last_boundary())
        and source.names_span(place, span)
        and target.names_span(result.place, span)
    }
  }

  // An answer is marked inexact just when it would be read as another place.
  claim if succeeds {
    result.is_exact == (target.read(result.place) == source.read(place))
  }

  claim if succeeds and counts_everything(target.ruler.counting) { result.is_exact }

  // A place is refused only if it names nothing in the text, or if it's to be given an inclusive
  // end and has no character for that to name.
  claim if fails :no_last_char {
    not target.can_write(source.read(place))
  } else if fails {
    source.names_nothing(place)
  }

  express(target, source.read(place))
}

pub fn express(target: Locator, span: Span) -> Answer {
  require span.fits(target.ruler.last_boundary())
  claim if target.can_write(span) { succeeds } else { fails :no_last_char }
  claim if succeeds { is_answer_for(target, result, span) }
  claim if succeeds { result.is_exact == (target.read(result.place) == span) }
  claim if succeeds and counts_everything(target.ruler.counting) { result.is_exact }

  place = target.write(span)
  read_back = target.read(place)
  Answer { place, is_exact: read_back == span }
}

pub spec fn is_answer_for(target: Locator, answer: Answer, span: Span) -> Bool {
  target.names_span(answer.place, span) and answer.is_exact == target.prefers_span(span)
}
