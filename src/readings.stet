// Converts places whose convention is only known to be one of several.
import ./convention { Convention }
import ./convert { Answer, convert }
import ./counting { Document }
import ./locator { Locator }
import ./places { Place }
import ./report { explain }

// What the conventions make of one place, without repeats.
pub data Readings {
  answers: List<Place> = [],
  refusals: List<Text> = [],
  is_exact: Bool = true,  // This is false if any of the answers was inexact.
  has_wrong_form: Bool = false,
}

// Takes a convention at a time, since each one's ruler needs memory in proportion to the text.
pub fn collect(
  document: Document,
  sources: [Convention],
  target: Convention,
  places: [Place],
) -> List<Readings> {
  var found = List.filled(places.size, Readings {})
  var reader = Locator(document, sources.first() else return found)
  writer = Locator(document, target)
  for source in sources {
    reader = reader.switched_to(source)
    for index, place in places { found[index].add(reader, writer, place) }
  }

  found
}

fn Readings.add(edit self, reader: Locator, writer: Locator, place: Place) {
  answer = convert(reader, writer, place) catch problem {
    // Conventions that fit the same samples take the same form, so that's only said once.
    if problem is :wrong_form(_) {
      if @has_wrong_form { return }
      @has_wrong_form = true
    }

    @refusals.push_unique(explain(reader, problem))
    return
  }

  @answers.push_unique(answer.place)
  if not answer.is_exact { @is_exact = false }
}

// Returns the answer if every convention gave it, since any other would be a guess.
pub fn Readings.agreed(self) -> Answer? {
  if @answers.size != 1 or not @refusals.is_empty() { return none }
  Answer { place: @answers[0], is_exact: @is_exact }
}

// Says why no answer was agreed.
pub fn Readings.reason(self) -> Text {
  choices = (@answers.map(answer => "{answer}") + @refusals).join("; or ")
  if @answers.is_empty() { choices } else { "ambiguous: {choices}" }
}
