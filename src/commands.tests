// Runs the real main on drawn texts and conventions, and compares all of its answers with a
// model's.
import json
import server/scenarios { CommandResult, run_command }
import ./main as program
import ./model { Model, ShortText, all_spans, nameable, summarize }
import ./pins
import ./places { Position }
import ./texts { Piece, text_of, widths_table }

// The command can read the files `text` and `list`.
fn run_on(text: Str, list: Str, command: Str, places: [Place] = []) -> CommandResult {
  files = [("text", text.bytes), ("list", list.bytes), ("widths", widths_table.bytes)]
  input = places.map(place => "{place}\n").join("")
  var outcome = CommandResult {}
  scenarios.run(program.main, autostart: false, files: files, () => {
    outcome = run_command("{command} --widths widths", input: input)
  })

  outcome
}

fn expect_answers(outcome: CommandResult, places: [Place], answers: [Text]) {
  lines = summarize(outcome.stdout)
  expect outcome.stderr == "" and lines.size == places.size
  for index, place in places { expect lines[index] == "{place}\t{answers[index]}" }
  expect outcome.exit_code == if answers.any(answer => answer.has('\t')) { 1 } else { 0 }
}

fn valid_places(model: Model, text: Str) -> List<Place> {
  all_spans(text.char_count()).filter_map(span => model.write(span))
}

// A place, and those that are one unit or one line away at either end.
fn with_near_misses(place: Place) -> List<Place> {
  var found: List<Place> = [place]
  for start in beside(place.start) { found.push(Place { ..place, start }) }
  if place.end is some(written) {
    for end in beside(written) { found.push(Place { ..place, end }) }
  }

  found
}

fn beside(position: Position) -> List<Position> {
  [
    Position { ..position, offset: max(position.offset - 1, 0) },
    Position { ..position, offset: position.offset + 1 },
    Position { ..position, line: (position.line else 0) + 1 },
  ]
}

test "convert agrees with the model on every place, and on those that just miss" (
  pieces: ShortText,
  drawn: (Convention, Convention),
) with scenarios {
  text = text_of(pieces)
  (source, target) = (nameable(drawn.0), nameable(drawn.1))
  reader = Model(text, source)
  writer = Model(text, target)
  asked = Set.of(valid_places(reader, text).flat_map(place => with_near_misses(place))).keys()
  answers = asked.map(place => writer.answer(reader.read(place) else return "-\tinvalid"))
  command = "convert text --from {source.name()} --to {target.name()}"
  expect_answers(run_on(text, "", command, asked), asked, answers)
}

type Few = Int where 0 <= it <= 2
type FewPieces = List<Piece> where it.size <= 2
data DrawnEdit { at: u8, removed: Few, inserted: FewPieces }
type DrawnEdits = List<DrawnEdit> where it.size <= 5

// A list of edits as the user writes it, with what it means and the text that it leaves.
data Script { text: Text, list: Text = "", changes: List<Change> = [] }

fn Script.add(edit self, drawn: DrawnEdit, convention: Convention) {
  chars = @text.char_list()
  model = Model(@text, convention)
  at = Int(drawn.at) % (chars.size + 1)
  wanted = Span {
    start: at,
    end: if drawn.removed == 0 { none } else { min(at + drawn.removed, chars.size) },
  }

  place = model.write(wanted) else return
  meant = model.read(place) else panic("the model reads what it writes")
  (start, end) = (meant.start, meant.end else meant.start)
  inserted = text_of(drawn.inserted).char_list()

  @list.add(excerpt_line(place, inserted))
  @changes.push(Change { start, end, inserted, line_number: @changes.size + 1 })
  @text = joined(chars[..start] + inserted + chars[end..])
}

fn excerpt_line(place: Place, chars: [Char]) -> Text { "{place} {json.quote(joined(chars))}\n" }
fn joined(chars: [Char]) -> Text { chars.map(char => "{char}").join("") }

test "carry agrees with the model on every position and range" (
  pieces: ShortText,
  edits: DrawnEdits,
  drawn: Carrying,
) with scenarios {
  text = text_of(pieces)
  (source, edits_in, target) =
    (nameable(drawn.source), nameable(drawn.edits_in), nameable(drawn.target))
  var script = Script { text }
  for each_edit in edits { script.add(each_edit, edits_in) }

  reader = Model(text, source)
  writer = Model(script.text, target)
  asked = valid_places(reader, text)
  answers = asked.map(place => {
    span = reader.read(place) else panic("the model reads what it writes")
    match pins.fate_of(text.char_count(), span, script.changes, drawn.side) {
      :kept(moved) => writer.answer(moved)
      :changed(moved, line) => {
        has_text = span.end is some(end) and end > span.start
        effect = if has_text { "altered its text" } else { "left it beside none of its text" }
        writer.answer(moved, ["changed: the edit on line {line} {effect}"])
      }
      :lost(line) => "-\tlost: the edit on line {line} replaced the text around it"
    }
  })

  conventions = "--from {source.name()} --edits-in {edits_in.name()} --to {target.name()}"
  command = "carry text list {conventions} --side {drawn.side.name}"
  expect_answers(run_on(text, script.list, command, asked), asked, answers)
}
