// Turns drawn numbers into edits of a text, and checks what carry makes of them against the models.
import ../changes { Change }
import ../commands/carrying { Carrying }
import ../convention { Convention }
import ../edit_forms { Form }
import ../excerpts { Excerpt }
import ../locator { Span }
import ./model { Few, Model, nameable }
import ./pins
import ./runs { expect_answers, run_on }
import ./texts { Piece, joined, text_of }

pub type FewPieces = List<Piece> where it.size <= 2
pub data DrawnEdit { at: u8, removed: Few, inserted: FewPieces }
pub type DrawnEdits = List<DrawnEdit> where it.size <= 5
pub type DrawnBatches = List<DrawnEdits> where it.size <= 3

// Batches of edits as the user gives them, with what they mean and the text that they leave.
pub data Script {
  text: Text,
  form: Form = :lines,
  written: List<List<Excerpt>> = [],
  meant: List<List<Change>> = [],
  inside_crlf: List<Int> = [],  // The numbers of the edits that start or end inside a CR LF.
}

// Leaves out an edit that would overlap an earlier one.
pub fn Script.add_batch(
  edit self,
  drawn: [DrawnEdit],
  convention: Convention,
  has_separators: Bool,
) {
  earlier = @meant.sum(batch => batch.size) + (if has_separators { @meant.size } else { 0 })
  var written = List<Excerpt>(), meant = List<Change>()
  for each_edit in drawn {
    (excerpt, change) =
      edit_of(each_edit, @text, convention, earlier + meant.size + 1, @form) else continue
    if meant.any(other => overlap(change, other)) { continue }
    written.push(excerpt)
    meant.push(change)
  }

  var chars = @text.char_list()
  for change in meant {
    if [change.start, change.end].any(at => chars.slice(at - 1, at + 1) == ['\r', '\n']) {
      @inside_crlf.push(change.number)
    }
  }

  for change in pins.in_text_order(meant, chars.size).reversed() {
    chars = chars[..change.start] + change.inserted + chars[change.end..]
  }

  @text = joined(chars)
  @written.push(written)
  @meant.push(meant)
}

pub fn edit_of(
  drawn: DrawnEdit,
  text: Str,
  convention: Convention,
  number: Int,
  form: Form = :lines,
) -> (Excerpt, Change)? {
  size = text.char_count()
  model = Model(text, convention)
  at = Int(drawn.at) % (size + 1)
  wanted = Span {
    start: at,
    end: if drawn.removed == 0 and form == :lines { none } else { min(at + drawn.removed, size) },
  }

  place = try model.write(wanted)
  meant = model.read(place) else panic("the model reads what it writes")
  (start, end) = (meant.start, meant.end else meant.start)
  inserted = text_of(drawn.inserted).char_list()
  (Excerpt { number, place, chars: inserted }, Change { start, end, inserted, number })
}

pub fn overlap(a: Change, b: Change) -> Bool {
  for at in a.start..a.end {
    if b.start <= at < b.end { return true }
  }

  is_inserted_in(a, b) or is_inserted_in(b, a)
}

fn is_inserted_in(inner: Change, outer: Change) -> Bool {
  inner.start == inner.end and outer.start < inner.start < outer.end
}

pub fn edits_in_option(drawn: Carrying) -> Text { "--edits-in {nameable(drawn.edits_in).name()}" }

// `list` is the script as it's written for these options.
pub fn expect_carried(text: Str, script: Script, list: Str, options: Str, drawn: Carrying) {
  (source, target) = (nameable(drawn.source), nameable(drawn.target))
  blame = if script.form == :json { "edit" } else { "the edit on line" }
  reader = Model(text, source)
  writer = Model(script.text, target)
  asked = reader.valid_places()
  answers = asked.map(place => {
    span = reader.read(place) else panic("the model reads what it writes")
    match pins.fate_of(text.char_count(), span, script.meant, drawn.side) {
      :kept(moved) => writer.answer(moved)
      :changed(moved, number) => {
        has_text = span.end is some(end) and end > span.start
        effect = if has_text {
          "altered its text"
        } else {
          "and an earlier one altered both of its sides"
        }

        writer.answer(moved, ["changed: {blame} {number} {effect}"])
      }
      :lost(number) => "-\tlost: {blame} {number} replaced the text around it"
    }
  })

  conventions = "--from {source.name()} --to {target.name()}"
  command = "carry text list {conventions} --side {drawn.side.name} {options}"
  expect_answers(run_on(text, list, command, asked), asked, answers)
}
