// Runs the real main on drawn texts and conventions, and compares all of its answers with a
// model's.
import server/scenarios { CommandResult }
import ./changes { Change }
import ./edit_forms { Form }
import ./excerpts { Excerpt }
import ./locator { Span }
import ./testing/model { Few, Model, ShortText, nameable }
import ./testing/pins
import ./testing/runs { expect_answers, json_edit, list_of, run_on }
import ./testing/texts { Piece, joined, text_of }

type FewPieces = List<Piece> where it.size <= 2
data DrawnEdit { at: u8, removed: Few, inserted: FewPieces }
type DrawnEdits = List<DrawnEdit> where it.size <= 5
type DrawnBatches = List<DrawnEdits> where it.size <= 3

// Batches of edits as the user gives them, with what they mean and the text that they leave.
data Script {
  text: Text,
  form: Form = :lines,
  written: List<List<Excerpt>> = [],
  meant: List<List<Change>> = [],
  inside_crlf: List<Int> = [],  // The numbers of the edits that start or end inside a CR LF.
}

// Leaves out an edit that would overlap an earlier one.
fn Script.add_batch(edit self, drawn: [DrawnEdit], convention: Convention, has_separators: Bool) {
  earlier = @meant.sum(batch => batch.size) + (if has_separators { @meant.size } else { 0 })
  var written = List<Excerpt>(), meant = List<Change>()
  for each_edit in drawn {
    (excerpt, change) =
      edit_of(each_edit, @text, convention, earlier + meant.size + 1, @form) else continue
    if meant.any(other => overlap(change, other)) { continue }
    written.push(excerpt)
    meant.push(change)
  }

  var chars = @text.char_list()
  for change in meant {
    if [change.start, change.end].any(at => chars.slice(at - 1, at + 1) == ['\r', '\n']) {
      @inside_crlf.push(change.number)
    }
  }

  for change in pins.in_text_order(meant, chars.size).reversed() {
    chars = chars[..change.start] + change.inserted + chars[change.end..]
  }

  @text = joined(chars)
  @written.push(written)
  @meant.push(meant)
}

fn edit_of(
  drawn: DrawnEdit,
  text: Str,
  convention: Convention,
  number: Int,
  form: Form = :lines,
) -> (Excerpt, Change)? {
  size = text.char_count()
  model = Model(text, convention)
  at = Int(drawn.at) % (size + 1)
  wanted = Span {
    start: at,
    end: if drawn.removed == 0 and form == :lines { none } else { min(at + drawn.removed, size) },
  }

  place = try model.write(wanted)
  meant = model.read(place) else panic("the model reads what it writes")
  (start, end) = (meant.start, meant.end else meant.start)
  inserted = text_of(drawn.inserted).char_list()
  (Excerpt { number, place, chars: inserted }, Change { start, end, inserted, number })
}

fn overlap(a: Change, b: Change) -> Bool {
  for at in a.start..a.end {
    if b.start <= at < b.end { return true }
  }

  is_inserted_in(a, b) or is_inserted_in(b, a)
}

fn is_inserted_in(inner: Change, outer: Change) -> Bool {
  inner.start == inner.end and outer.start < inner.start < outer.end
}

fn Script.json(self) -> Text {
  batches = @written.map(batch => {
    edits = batch.map(excerpt => json_edit("{excerpt.place}", joined(excerpt.chars)))
    "[{edits.join(",")}]"
  })

  "[{batches.join(",")}]"
}

fn edits_in_option(drawn: Carrying) -> Text { "--edits-in {nameable(drawn.edits_in).name()}" }

// `list` is the script as it's written for these options.
fn expect_carried(text: Str, script: Script, list: Str, options: Str, drawn: Carrying) {
  (source, target) = (nameable(drawn.source), nameable(drawn.target))
  blame = if script.form == :json { "edit" } else { "the edit on line" }
  reader = Model(text, source)
  writer = Model(script.text, target)
  asked = reader.valid_places()
  answers = asked.map(place => {
    span = reader.read(place) else panic("the model reads what it writes")
    match pins.fate_of(text.char_count(), span, script.meant, drawn.side) {
      :kept(moved) => writer.answer(moved)
      :changed(moved, number) => {
        has_text = span.end is some(end) and end > span.start
        effect = if has_text {
          "altered its text"
        } else {
          "and an earlier one altered both of its sides"
        }

        writer.answer(moved, ["changed: {blame} {number} {effect}"])
      }
      :lost(number) => "-\tlost: {blame} {number} replaced the text around it"
    }
  })

  conventions = "--from {source.name()} --to {target.name()}"
  command = "carry text list {conventions} --side {drawn.side.name} {options}"
  expect_answers(run_on(text, list, command, asked), asked, answers)
}

test "carry agrees with the model on every position and range" (
  pieces: ShortText,
  edits: DrawnEdits,
  drawn: Carrying,
) with scenarios {
  text = text_of(pieces)
  var script = Script { text }
  for each_edit in edits {
    script.add_batch([each_edit], nameable(drawn.edits_in), has_separators: false)
  }

  list = script.written.map(list_of).join("")
  expect_carried(text, script, list, edits_in_option(drawn), drawn)
}

test "carry agrees with the model through batches" (
  pieces: ShortText,
  edits: DrawnBatches,
  drawn: Carrying,
) with scenarios {
  text = text_of(pieces)
  var script = Script { text }
  for batch in edits {
    script.add_batch(batch, nameable(drawn.edits_in), has_separators: true)
  }

  list = script.written.map(list_of).join("---\n")
  expect_carried(text, script, list, "--batches {edits_in_option(drawn)}", drawn)
}

fn expect_json_carried(text: Str, script: Script, options: Str, drawn: Carrying) {
  if script.inside_crlf.first() is some(number) {
    expect_json_refused(text, script, options, number, "past the end of its line")
  } else {
    expect_carried(text, script, script.json(), options, drawn)
  }
}

fn expect_json_refused(text: Str, script: Script, options: Str, number: Int, reason: Str) {
  outcome = run_on(text, script.json(), "carry text list --from byte 0 {options}")
  expect outcome.exit_code == 2 and outcome.stdout == ""
  expect outcome.stderr.starts_with("textpos: list, edit {number}: ")
  expect outcome.stderr.contains(reason)
}

test "JSON edits are refused just if one is inside a CR LF, and otherwise agree with the model" (
  pieces: ShortText,
  edits: DrawnBatches,
  drawn: Carrying,
) with scenarios {
  text = "{text_of(pieces)}\r\n"
  var how = drawn, script = Script { text, form: :json }
  how.edits_in.counting.by_line = true
  for batch in edits {
    script.add_batch(batch, nameable(how.edits_in), has_separators: false)
  }

  expect_json_carried(text, script, edits_in_option(how), how)
}

test "with no --edits-in, JSON edits are right whether or not the editor hides a byte order mark" (
  first_line: FewPieces,
  rest: ShortText,
  edits: DrawnBatches,
  drawn: Carrying,
) with scenarios {
  text = "{each("\u{feff}", "")}{text_of(first_line)}\n{text_of(rest)}"
  has_bom = text.starts_with("\u{feff}")
  editor =
    Convention.parse(if has_bom { each("line:utf16", "line:utf16,bom=0") } else { "line:utf16" })
  var script = Script { text, form: :json }
  for batch in edits { script.add_batch(batch, editor, has_separators: false) }

  written = script.written.flat_map(batch => batch)
  if has_bom and written.first_where(excerpt => excerpt.place.start.line == 0) is some(doubtful) {
    expect_json_refused(text, script, "", doubtful.number, "Give --edits-in")
  } else {
    expect_json_carried(text, script, "", drawn)
  }
}

test "a batch is refused just if it has an overlap, and the edits that are named do overlap" (
  pieces: ShortText,
  drawn: DrawnEdits,
  convention: Convention,
) with scenarios {
  text = text_of(pieces)
  var edits = List<(Excerpt, Change)>()
  for each_edit in drawn {
    edits.push(edit_of(each_edit, text, nameable(convention), edits.size + 1) else continue)
  }

  changes = edits.map(pair => pair.1)
  refusals = changes.flat_map(a => changes.filter(b => a != b and overlap(a, b)).map(b => {
    message = "the edit on line {a.number} and the edit on line {b.number} overlap"
    CommandResult { exit_code: 2, stderr: "textpos: list: {message}\n" }
  }))

  command = "carry text list --batches --from {nameable(convention).name()}"
  outcome = run_on(text, list_of(edits.map(pair => pair.0)), command)
  expect if refusals.is_empty() { outcome == CommandResult {} } else { refusals.has(outcome) }
}
