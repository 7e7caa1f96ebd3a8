// Converts places whose convention is only known to be one of several.
import ./convention { Convention }
import ./convert { Answer, convert }
import ./counting { Document }
import ./locator { Locator, Span }
import ./meaning { last_counted, names_nothing, names_span, reads_as }
import ./places { Place }
import ./report { explain }

// What the conventions make of one place, without repeats.
pub type Readings {
  answers: List<Place> = [],
  refusals: List<Text> = [],
  is_exact: Bool = true,  // This is false if any of the answers was inexact.
  has_wrong_form: Bool = false,
}
  claim if @has_wrong_form { not @refusals.is_empty() }
  claim if @answers.size > 1 { @answers[0] != @answers[1] }

// Takes a convention at a time, since each one's ruler needs memory in proportion to the text.
pub fn collect(
  document: Document,
  sources: [Convention],
  target: Convention,
  places: [Place],
) -> List<Readings> {
  claim result.size == places.size
  claim every index, place in places { result[index].are_of(document, sources, target, place) }

  var found = List.filled(places.size, Readings {})
  var reader = Locator(document, sources.first() else return found)
  writer = Locator(document, target)
  for done, source in sources {
    // Switching conventions never changes the text, which is what lets `writer` serve them all.
    invariant identical(reader.ruler.document, document) and found.size == places.size
    invariant every at, asked in places {
      found[at].are_of(document, sources[..done], target, asked)
    }

    reader = reader.switched_to(source)
    for index, place in places {
      invariant every at in 0..index {
        found[at].are_of(document, sources[..done] + [source], target, places[at])
      }

      found[index].add(reader, writer, place)
    }
  }

  found
}

fn Readings.add(edit self, reader: Locator, writer: Locator, place: Place) {
  proved require identical(reader.ruler.document, writer.ruler.document)
  claim every earlier: List<Convention> {
    if (old self).are_of(reader.ruler.document, earlier, writer.convention(), place) {
      @are_of(reader.ruler.document, earlier + [reader.convention()], writer.convention(), place)
    }
  }

  answer = convert(reader, writer, place) catch problem {
    // Conventions that fit the same samples take the same form, so that's only said once.
    if problem is :wrong_form(_) {
      if @has_wrong_form { return }
      @has_wrong_form = true
    }

    @refusals.push_unique(explain(reader, problem))
    return
  }

  @answers.push_unique(answer.place)
  if not answer.is_exact { @is_exact = false }
}

// Returns the answer if every convention gave it, since any other would be a guess.
pub fn Readings.agreed(self) -> Answer? {
  if @answers.size != 1 or not @refusals.is_empty() { return none }
  Answer { place: @answers[0], is_exact: @is_exact }
}

// Says why no answer was agreed.
pub fn Readings.reason(self) -> Text {
  choices = (@answers.map(answer => "{answer}") + @refusals).join("; or ")
  if @answers.is_empty() { choices } else { "ambiguous: {choices}" }
}

// The rest is for the claims.

// Each answer is some convention's. Unless one of them can't convert the place, none is left out.
pub spec fn Readings.are_of(
  self,
  document: Document,
  sources: [Convention],
  target: Convention,
  place: Place,
) -> Bool {
  every answer in @answers {
    any source in sources {
      converts_to(document, source, target, place, answer, exactly: false)
    }
  }
    and if @refusals.is_empty() {
      every source in sources {
        any answer in @answers {
          converts_to(document, source, target, place, answer, exactly: @is_exact)
        }
      }
    } else {
      any source in sources { is_unconvertible(document, source, target, place) }
    }
}

pub spec fn converts_to(
  document: Document,
  source: Convention,
  target: Convention,
  place: Place,
  answer: Place,
  exactly: Bool,
) -> Bool {
  any span: Span {
    reads_as(document, source, place, span)
      and names_span(document, target, answer, span)
      and if exactly { reads_as(document, target, answer, span) }
  }
}

pub spec fn is_unsettled(
  document: Document,
  sources: [Convention],
  target: Convention,
  place: Place,
) -> Bool {
  any source in sources { is_unconvertible(document, source, target, place) } or any one: Place {
    any other: Place {
      one != other
        and any source in sources {
          converts_to(document, source, target, place, one, exactly: false)
        }
        and any source in sources {
          converts_to(document, source, target, place, other, exactly: false)
        }
    }
  }
}

// True if the place names nothing, or is to get an inclusive end with nothing counted before it.
spec fn is_unconvertible(
  document: Document,
  source: Convention,
  target: Convention,
  place: Place,
) -> Bool {
  names_nothing(document, source, place) or any span: Span {
    reads_as(document, source, place, span)
      and span.end is some(end)
      and target.numbering.end != :after
      and last_counted(document, target.counting, end) < 0
  }
}
