// Runs the real main on a simulated machine, for the tests of each command.
import json
import server/scenarios { CommandResult, run_command, write_file }
import ../excerpts { Excerpt }
import ../main as program
import ../places { Place }
import ./model { summarize }
import ./texts { joined, widths_table }

pub const lf_text = "\tcafé 😀 end\nsecond 語 line\n"
pub const crlf_text = "\u{feff}ab\r\ne\u{301}x\r\n"

// These single out line:utf16 in `lf_text`.
pub const utf16_samples = "0:1-0:5 café\n0:9-0:12 end\n1:9-1:13 line\n"

// Starts a machine that has the files lf, crlf, empty and widths.
pub fn with_tool(scene: fn()) {
  files = [("lf", lf_text), ("crlf", crlf_text), ("empty", ""), ("widths", widths_table)]
  scenarios.run(program.main, autostart: false, files: files.map(x => (x.0, x.1.bytes)), scene)
}

pub fn answered(stdout: Str) -> CommandResult { CommandResult { stdout } }
pub fn troubled(stdout: Str) -> CommandResult { CommandResult { exit_code: 1, stdout } }

pub fn refused(message: Str) -> CommandResult {
  CommandResult { exit_code: 2, stderr: "textpos: {message}\n" }
}

pub fn carry_through(text: Str, edits: Str, options: Str, input: Str = "") -> CommandResult {
  write_file("text", text)
  write_file("edits", edits)
  run_command("carry text edits {options}", input: input)
}

pub fn detect_from(text: Str, samples: Str, options: Str = "--widths widths") -> CommandResult {
  write_file("text", text)
  write_file("samples", samples)
  run_command("detect text samples {options}")
}

pub fn convert_by(text: Str, samples: Str, options: Str, input: Str = "") -> CommandResult {
  write_file("text", text)
  write_file("samples", samples)
  run_command("convert text --from-samples samples {options}", input: input)
}

// `range` is written as on the command line, as in 0:1-0:5.
pub fn json_edit(range: Str, new_text: Str) -> Text {
  place = Place.parse(range) else panic("the test gives a place")
  end = place.end else panic("a JSON edit has a range")
  var ends = json.object()
  for (name, position) in [("start", place.start), ("end", end)] {
    line = position.line else panic("a JSON edit has lines")
    ends = ends.object(name, json.object().put("line", line).put("character", position.offset))
  }

  json.object().object("range", ends).put("newText", new_text).finish()
}

// Runs one command on a machine of its own, which has the files text, list and widths.
pub fn run_on(text: Str, list: Str, command: Str, places: [Place] = []) -> CommandResult {
  files = [("text", text.bytes), ("list", list.bytes), ("widths", widths_table.bytes)]
  input = places.map(place => "{place}\n").join("")
  var outcome = CommandResult {}
  scenarios.run(program.main, autostart: false, files: files, () => {
    outcome = run_command("{command} --widths widths", input: input)
  })

  outcome
}

// Checks that each place got its line, as a model words it, and that the exit code follows.
pub fn expect_answers(outcome: CommandResult, places: [Place], answers: [Text]) {
  lines = summarize(outcome.stdout)
  expect outcome.stderr == "" and lines.size == places.size
  for index, place in places { expect lines[index] == "{place}\t{answers[index]}" }
  expect outcome.exit_code == if answers.any(answer => answer.has('\t')) { 1 } else { 0 }
}

// Writes edits or samples as a list, with one on each line.
pub fn list_of(excerpts: [Excerpt]) -> Text {
  excerpts.map(excerpt => "{excerpt.place} {json.quote(joined(excerpt.chars))}\n").join("")
}
