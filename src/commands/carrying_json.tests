// Runs carry through the real main with JSON edits, on worked examples and then against the slow
// models.
import server/scenarios
import ../convention { Convention }
import ../places { place_forms }
import ../testing/edit_scripts { DrawnBatches, FewPieces, Script, edits_in_option, expect_carried }
import ../testing/model { ShortText, nameable }
import ../testing/runs { answered, carry_through, json_edit, refused, run_on, troubled, with_tool }
import ../testing/texts { joined, text_of }
import ./carrying { Carrying }

test "carry reads a JSON array as one batch in line:utf16, whatever --from says" with scenarios {
  with_tool(() => {
    annotated = json_edit("0:8-0:11", "né").replace(`"né"`, `"né", "annotationId": "rename"`)
    others = "{json_edit("0:0-0:3", "né")},\n {json_edit("0:0-0:0", "use x;\r\n")}"
    edits = "\n [\n {annotated},\n {others}\n]\n"
    options = "--from byte --to line:utf16 {each("", "--batches")}"
    expect carry_through("a😀 = f(a😀);\r\nend\r\n", edits, options, input: "8-9\n15-17\n19-22\n")
      == answered("8-9\t1:5-1:6\n15-17\t1:9-1:11\n19-22\t2:0-2:3\n")
  })
}

test "carry reads JSON batches as --edits-in says, and counts edits through them" with scenarios {
  with_tool(() => {
    first = "[{json_edit("0:3-0:6", "1")}, {json_edit("1:0-1:0", "2 ")}]"
    last = "[{json_edit("1:2-1:7", "3")}, {json_edit("0:0-0:2", "")}]"
    options = "--from line@1:char@1 --edits-in line:byte 1:7-1:10 1:3-1:6 2:3"
    expect carry_through("é one two\nthree\n", "[{first}, [], {last}]", options) == troubled("""
      1:7-1:10\t1:4-1:7
      1:3-1:6\t1:2-1:3\tchanged: edit 1 altered its text
      2:3\t-\tlost: edit 3 replaced the text around it

      """)
  })
}

test "faulty JSON stops the run, and names the edit where there is one" with scenarios {
  with_tool(() => {
    (second, message) = each(
      (json_edit("0:2-0:3", "d"), ", edit 2: 0:2 is inside U+1F600, between 0:1 and 0:3"),
      (json_edit("0:4-0:5", "d"), ", edit 2: 0:5 is past the end of its line, at 0:4"),
      (json_edit("0:4-0:3", "d"), ", edit 2: the range ends before it starts"),
      (json_edit("0:0-1:0", "d"), ": edit 1 and edit 2 overlap"),
      (`{"newText": ""}`, ", edit 2: expected a whole number, from 0, in range.start.line"),
      ("[", ": must be JSON, but ends too soon"),
    )

    expect carry_through(
      "a😀b\n",
      "[{json_edit("0:0-0:1", "c")}, {second}]",
      "--from line:char 0:0",
    ) == refused("edits{message}")
  })
}

test "a lone CR ends no line in JSON either" with scenarios {
  with_tool(() => {
    expect carry_through("a\rb\nc", "[{json_edit("1:0-1:0", "x")}]", "--from char 2 4")
      == answered("2\t2\n4\t5\n")
  })
}

test "a JSON edit that would cut a CR LF in two stops the run" with scenarios {
  with_tool(() => {
    cut = "is past the end of its line, at 0:3, and would cut a CR LF in two"
    text = "abc\r\ndef\r\n"
    edits = json_edit(each("0:0-0:4", "0:4-1:0", "0:4-0:4"), each("X", ""))
    expect carry_through(text, "[{edits}]", "--from byte 5-8 {each("", "--edits-in line:byte")}")
      == refused("edits, edit 1: 0:4 {cut}")

    inclusive = "--from byte --edits-in line:char,end=last-char 5-8"
    expect carry_through(text, "[{json_edit("0:0-0:3", "X")}]", inclusive)
      == refused("edits, edit 1: 0:3 {cut}")

    // What counts is the text before the edit's batch.
    (add_cr, remove_cr) = (json_edit("0:3-0:3", "\r"), json_edit("0:3-1:0", "d\n"))
    insert = json_edit("0:4-0:4", "X")
    options = "--from byte 0 {each("", "--edits-in line:byte")}"
    expect carry_through("abc\n", "[[{add_cr}], [{insert}]]", options)
      == refused("edits, edit 2: 0:4 {cut}")
    expect carry_through(text, "[[{remove_cr}], [{insert}]]", "--from byte 5-8")
      == answered("5-8\t6-9\n")
  })
}

test "a plain edit, or a place that's asked about, may be inside a CR LF" with scenarios {
  with_tool(() => {
    text = "abc\r\ndef\r\n"
    expect carry_through(
      text,
      "0:0-0:4 X",
      "--from byte --edits-in line:utf16 5-8 4 {each("", "--batches")}",
    ) == answered("5-8\t2-5\n4\t1\n")
    expect carry_through(text, "[{json_edit("0:0-0:3", "X")}]", "--from byte 5-8 4")
      == answered("5-8\t3-6\n4\t2\n")
  })
}

test "a JSON edit on line 0 needs --edits-in if the file has a byte order mark" with scenarios {
  with_tool(() => {
    text = "\u{feff}a;b\n"
    (on_first, on_second) = (json_edit("0:2-0:2", "\n"), json_edit("1:0-1:0", "x"))
    options = "--from line:utf16,bom=0 0:1-0:2"
    (edits, number) = each(("[{on_first}]", 1), ("[[{on_second}], [{on_second}, {on_first}]]", 3))
    doubt = "it's on line 0, and can't show whether the file's byte order mark was counted"
    advice = "Give --edits-in line:utf16, or line:utf16,bom=0 if your editor hides the mark"
    expect carry_through(text, edits, options) == refused("edits, edit {number}: {doubt}. {advice}")
    expect carry_through(text, edits, "{options} --edits-in line:utf16,bom=0")
      == answered("0:1-0:2\t0:1-0:2\n")
    expect carry_through(text, edits, "{options} --edits-in line:utf16")
      == answered("0:1-0:2\t1:0-1:1\n")
  })
}

test "with bom=0 in --edits-in, a JSON edit on line 0 is counted from after the mark"
    with scenarios {
  with_tool(() => {
    edits = "[{json_edit("0:2-0:2", "\n")}]"
    options = "--from line:utf16,bom=0 --edits-in line:utf16,bom=0 0:1-0:2 0:2-0:3"
    expect carry_through("\u{feff}a;b\n", edits, options)
      == answered("0:1-0:2\t0:1-0:2\n0:2-0:3\t1:0-1:1\n")
  })
}

test "a file of JSON edits that itself starts with a byte order mark is refused" with scenarios {
  with_tool(() => {
    expect carry_through("ab\n", "\u{feff}[{json_edit("0:0-0:1", "x")}]", "--from byte 0")
      == refused("edits, line 1: expected {place_forms}")
  })
}

test "other edits need no --edits-in after a byte order mark" with scenarios {
  with_tool(() => {
    text = "\u{feff}a;b\r\ncd\r\nef\r\n"
    source = "--from line:utf16,bom=0"
    expect carry_through(text, "[{json_edit("1:2-2:0", " ")}]", "{source} 0:1-0:2 2:0-2:2 0:4")
      == answered("0:1-0:2\t0:1-0:2\n2:0-2:2\t1:3-1:5\n0:4\t0:4\n")
    expect carry_through(text, each("[]", "0:2 x"), "{source} 0:1-0:2")
      == answered("0:1-0:2\t0:1-0:2\n")
  })
}

fn json_of(script: Script) -> Text {
  batches = script.written.map(batch => {
    edits = batch.map(excerpt => json_edit("{excerpt.place}", joined(excerpt.chars)))
    "[{edits.join(",")}]"
  })

  "[{batches.join(",")}]"
}

fn expect_json_carried(text: Str, script: Script, options: Str, drawn: Carrying) {
  if script.inside_crlf.first() is some(number) {
    expect_json_refused(text, script, options, number, "past the end of its line")
  } else {
    expect_carried(text, script, json_of(script), options, drawn)
  }
}

fn expect_json_refused(text: Str, script: Script, options: Str, number: Int, reason: Str) {
  outcome = run_on(text, json_of(script), "carry text list --from byte 0 {options}")
  expect outcome.exit_code == 2 and outcome.stdout == ""
  expect outcome.stderr.starts_with("textpos: list, edit {number}: ")
  expect outcome.stderr.contains(reason)
}

test "JSON edits are refused just if one is inside a CR LF, and otherwise agree with the model" (
  pieces: ShortText,
  edits: DrawnBatches,
  drawn: Carrying,
) with scenarios {
  text = "{text_of(pieces)}\r\n"
  var how = drawn, script = Script { text, form: :json }
  how.edits_in.counting.by_line = true
  for batch in edits {
    script.add_batch(batch, nameable(how.edits_in), has_separators: false)
  }

  expect_json_carried(text, script, edits_in_option(how), how)
}

test "with no --edits-in, JSON edits are right whether or not the editor hides a byte order mark" (
  first_line: FewPieces,
  rest: ShortText,
  edits: DrawnBatches,
  drawn: Carrying,
) with scenarios {
  text = "{each("\u{feff}", "")}{text_of(first_line)}\n{text_of(rest)}"
  has_bom = text.starts_with("\u{feff}")
  editor =
    Convention.parse(if has_bom { each("line:utf16", "line:utf16,bom=0") } else { "line:utf16" })
  var script = Script { text, form: :json }
  for batch in edits { script.add_batch(batch, editor, has_separators: false) }

  written = script.written.flat_map(batch => batch)
  if has_bom and written.first_where(excerpt => excerpt.place.start.line == 0) is some(doubtful) {
    expect_json_refused(text, script, "", doubtful.number, "Give --edits-in")
  } else {
    expect_json_carried(text, script, "", drawn)
  }
}
