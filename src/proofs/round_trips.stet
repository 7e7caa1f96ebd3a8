// What converting a place there and back gives. Nothing calls these lemmas, which are here to be
// proved.
part of convert

// In any two conventions, an answer that isn't marked inexact converts back to what was given.
pub proof fn exact_answer_converts_back(source: Locator, target: Locator, place: Place) {
  require identical(source.ruler.document, target.ruler.document)
  claim if convert(source, target, place) returns there {
    if there.is_exact {
      convert(target, source, there.place) == Answer { place, is_exact: true }
    }
  }
}

// Bytes, sixteen-bit units and characters always come back exactly, in any text.
pub proof fn every_place_converts_back(source: Locator, target: Locator, span: Span) {
  require identical(source.ruler.document, target.ruler.document)
  require span.fits(source.ruler.last_boundary())
  require counts_everything(source.ruler.counting) and counts_everything(target.ruler.counting)

  // The empty range at the start of the text has no inclusive end.
  require span.end != 0 or (source.numbering.end == :after and target.numbering.end == :after)
  claim source.write(span) returns place
    and convert(source, target, place) returns there
    and there.is_exact
    and convert(target, source, there.place) == Answer { place, is_exact: true }

  prefers_every_span(source, span)
  prefers_every_span(target, span)
}
