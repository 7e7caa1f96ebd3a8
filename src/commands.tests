// Runs the real main on drawn texts and conventions, and compares all of its answers with a
// model's.
import server/scenarios { CommandResult, run_command }
import ./main as program
import ./model { Model, ShortText, all_spans, nameable, summarize }
import ./places { Position }
import ./texts { text_of, widths_table }

// The command can read the files `text` and `list`.
fn run_on(text: Str, list: Str, command: Str, places: [Place] = []) -> CommandResult {
  files = [("text", text.bytes), ("list", list.bytes), ("widths", widths_table.bytes)]
  input = places.map(place => "{place}\n").join("")
  var outcome = CommandResult {}
  scenarios.run(program.main, autostart: false, files: files, () => {
    outcome = run_command("{command} --widths widths", input: input)
  })

  outcome
}

fn expect_answers(outcome: CommandResult, places: [Place], answers: [Text]) {
  lines = summarize(outcome.stdout)
  expect outcome.stderr == "" and lines.size == places.size
  for index, place in places { expect lines[index] == "{place}\t{answers[index]}" }
  expect outcome.exit_code == if answers.any(answer => answer.has('\t')) { 1 } else { 0 }
}

fn valid_places(model: Model, text: Str) -> List<Place> {
  all_spans(text.char_count()).filter_map(span => model.write(span))
}

// A place, and those that are one unit or one line away at either end.
fn with_near_misses(place: Place) -> List<Place> {
  var found: List<Place> = [place]
  for start in beside(place.start) { found.push(Place { ..place, start }) }
  if place.end is some(written) {
    for end in beside(written) { found.push(Place { ..place, end }) }
  }

  found
}

fn beside(position: Position) -> List<Position> {
  [
    Position { ..position, offset: max(position.offset - 1, 0) },
    Position { ..position, offset: position.offset + 1 },
    Position { ..position, line: (position.line else 0) + 1 },
  ]
}

test "convert agrees with the model on every place, and on those that just miss" (
  pieces: ShortText,
  drawn: (Convention, Convention),
) with scenarios {
  text = text_of(pieces)
  (source, target) = (nameable(drawn.0), nameable(drawn.1))
  reader = Model(text, source)
  writer = Model(text, target)
  asked = Set.of(valid_places(reader, text).flat_map(place => with_near_misses(place))).keys()
  answers = asked.map(place => writer.answer(reader.read(place) else return "-\tinvalid"))
  command = "convert text --from {source.name()} --to {target.name()}"
  expect_answers(run_on(text, "", command, asked), asked, answers)
}
