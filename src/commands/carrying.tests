// Runs carry through the real main with plain lists and batches, on worked examples and then
// against the slow models. carrying_json.tests does the same for JSON.
import server/scenarios { CommandResult }
import ../changes { Change }
import ../excerpts { Excerpt }
import ../testing/edit_scripts {
  DrawnBatches, DrawnEdits, Script, edit_of, edits_in_option, expect_carried, overlap,
}
import ../testing/model { ShortText, nameable }
import ../testing/runs {
  answered, carry_through, crlf_text, lf_text, list_of, refused, run_on, troubled, with_tool,
}
import ../testing/texts { text_of }

test "carry reads each edit in the text that the ones before it left" with scenarios {
  with_tool(() => {
    edits = "0:0 " + `"😀\n"` + "\n1:1-1:5 tea\n"
    expect carry_through(lf_text, edits, "--from line:utf16 0:9-0:12 1:7")
      == answered("0:9-0:12\t1:8-1:11\n1:7\t2:7\n")
    expect carry_through(lf_text, edits, "--from byte --edits-in line:utf16 --to char 12-15")
      == answered("12-15\t9-12\n")
    expect carry_through(lf_text, edits, "--from line:utf16 0:0") == answered("0:0\t1:0\n")
    expect carry_through(lf_text, edits, "--from line:utf16 --side before 0:0")
      == answered("0:0\t0:0\n")
    expect carry_through(lf_text, "", "--from byte 6") == answered("6\t6\n")
  })
}

test "carry reports places that an edit lost or changed" with scenarios {
  with_tool(() => {
    edits = "# Rename it.\n1-5 tea\n"
    expect carry_through(lf_text, edits, "--from utf16 3 1-5 7") == troubled("""
      3\t-\tlost: the edit on line 2 replaced the text around it
      1-5\t1-4\tchanged: the edit on line 2 altered its text
      7\t-\t7 is inside U+1F600, between 6 and 8

      """)
  })
}

test "carry reports a position whose neighbors were replaced one at a time" with scenarios {
  with_tool(() => {
    changed = "changed: the edit on line 2 and an earlier one altered both of its sides"
    edits = "1-3 t\n2-4 ea\n"
    expect carry_through(lf_text, edits, "--from char 1 3 3-3 5")
      == troubled("1\t1\n3\t2\t{changed}\n3-3\t2-2\t{changed}\n5\t4\n")
  })
}

test "a # after an edit's bare text is part of that text" with scenarios {
  with_tool(() => {
    expect carry_through("abcdef gh\n", "1-3 t\n2-4 x # y\n", "--from char 7-9 3 4 0-2")
      == troubled("""
        7-9\t9-11
        3\t2\tchanged: the edit on line 2 and an earlier one altered both of its sides
        4\t-\tlost: the edit on line 2 replaced the text around it
        0-2\t-\tlost: the edit on line 1 replaced the text around it

        """)
  })
}

test "carry says that a range was changed, even if what's left has no name" with scenarios {
  with_tool(() => {
    reason = "nothing is counted before the range's end, so it can't be written as inclusive"
    edits = `0-4 ""`
    expect carry_through(lf_text, edits, "--from char,end=last-char 0-4")
      == troubled("0-4\t-\tchanged: the edit on line 1 altered its text; {reason}\n")
  })
}

test "carry follows an edit that changes a line ending" with scenarios {
  with_tool(() => {
    edits = `0:3-0:4 ""` + "\n" + `1:3-2:0 ""`
    expect carry_through(crlf_text, edits, "--from line:char --to char 0:4 1:2 2:0")
      == answered("0:4\t3\n1:2\t6\n2:0\t7\n")
  })
}

test "carry counts tab stops and wide characters afresh after an edit" with scenarios {
  with_tool(() => {
    edits = "0:0 語語a\n"
    options = "--widths widths 0:4-0:8 0:12 --from line:column,tabs="
    expect carry_through(lf_text, edits, "{options}4")
      == answered("0:4-0:8\t0:8-0:12\n0:12\t0:16\n")
    expect carry_through(lf_text, edits, "{options}fixed-4")
      == answered("0:4-0:8\t0:9-0:13\n0:12\t0:17\n")
  })
}

test "carry counts a CR or a byte order mark once an edit makes it ordinary" with scenarios {
  with_tool(() => {
    options = "--edits-in char --from char,crlf=1,bom=0,end=last-char 5-5"
    expect carry_through(crlf_text, "2 x\n", options) == answered("5-5\t6-6\n")
    expect carry_through(crlf_text, each("0 x\n", "4 x\n"), options) == answered("5-5\t7-7\n")
  })
}

test "an edit that splits a character stops the run" with scenarios {
  with_tool(() => {
    edits = "0 x\n8-9 y\n"
    expect carry_through(lf_text, edits, "--from utf16 0")
      == refused("edits, line 2: 8 is inside U+1F600, between 7 and 9")
  })
}

test "carry reads all of a batch's edits in the text before it" with scenarios {
  with_tool(() => {
    options = "--batches --from line:utf16 0:3-0:4 0:9-0:12 0:7"
    expect carry_through("foo(foo, bar)\n", "0:0-0:3 value\n0:4-0:7 value\n", options)
      == answered("0:3-0:4\t0:5-0:6\n0:9-0:12\t0:13-0:16\n0:7\t0:11\n")
  })
}

test "carry orders a batch's new texts, and blames its edits in that order" with scenarios {
  with_tool(() => {
    options = "--batches --from char --to line:char --side before 3-4 1-2 2-3 2"
    expect carry_through("abcd\n", "2-3 XYZ\n2 \"\\n\"\n2-2 QQ\n1-2 B\n", options) == troubled("""
      3-4\t1:5-1:6
      1-2\t0:1-0:2\tchanged: the edit on line 4 altered its text
      2-3\t1:2-1:5\tchanged: the edit on line 1 altered its text
      2\t0:2\tchanged: the edit on line 2 and an earlier one altered both of its sides

      """)
  })
}

test "carry keeps the edges of a batch's deleted text apart" with scenarios {
  with_tool(() => {
    expect carry_through("abcdef", "3 XXXX\n1-3 \"\"\n", "--batches --from char 1 3 3-5 0-4 2")
      == troubled("""
        1\t1
        3\t5
        3-5\t5-7
        0-4\t0-6\tchanged: the edit on line 2 altered its text
        2\t-\tlost: the edit on line 2 replaced the text around it

        """)
  })
}

test "carry reads each batch in the text that the ones before it left" with scenarios {
  with_tool(() => {
    edits = "0:0-0:4 \"  \"\n0:8-0:10 y\n---\n---\n# then a rename\n0:2-0:3 total\n0:7 \" + 1\"\n"
    options = "--batches --from line:column,tabs=4 --widths widths 0:6-0:7 0:10-0:11 0:4-0:5 0:9"
    expect carry_through("\tx = 語;\n", edits, options) == troubled("""
      0:6-0:7\t0:8-0:9
      0:10-0:11\t0:15-0:16
      0:4-0:5\t0:2-0:7\tchanged: the edit on line 6 altered its text
      0:9\t-\t0:9 is inside U+8A9E, between 0:8 and 0:10

      """)
  })
}

test "an overlap or an invalid place in any batch stops the run" with scenarios {
  with_tool(() => {
    options = "--batches --from line:utf16 0:0"
    expect carry_through("abcdef\n", "0:1-0:4 X\n0:4-0:5 Y\n0:2 Z\n", options)
      == refused("edits: the edit on line 1 and the edit on line 3 overlap")
    expect carry_through("ab\n", "0:0 X\n---\n0:1-0:3 Y\n0:0-0:2 Z\n", options)
      == refused("edits: the edit on line 4 and the edit on line 3 overlap")
    expect carry_through("ab\n", "0:0 X\n0:3 Y\n", options)
      == refused("edits, line 2: 0:3 is past the end of its line, at 0:2")
  })
}

test "carry agrees with the model on every position and range" (
  pieces: ShortText,
  edits: DrawnEdits,
  drawn: Carrying,
) with scenarios {
  text = text_of(pieces)
  var script = Script { text }
  for each_edit in edits {
    script.add_batch([each_edit], nameable(drawn.edits_in), has_separators: false)
  }

  list = script.written.map(list_of).join("")
  expect_carried(text, script, list, edits_in_option(drawn), drawn)
}

test "carry agrees with the model through batches" (
  pieces: ShortText,
  edits: DrawnBatches,
  drawn: Carrying,
) with scenarios {
  text = text_of(pieces)
  var script = Script { text }
  for batch in edits {
    script.add_batch(batch, nameable(drawn.edits_in), has_separators: true)
  }

  list = script.written.map(list_of).join("---\n")
  expect_carried(text, script, list, "--batches {edits_in_option(drawn)}", drawn)
}

test "a batch is refused just if it has an overlap, and the edits that are named do overlap" (
  pieces: ShortText,
  drawn: DrawnEdits,
  convention: Convention,
) with scenarios {
  text = text_of(pieces)
  var edits = List<(Excerpt, Change)>()
  for each_edit in drawn {
    edits.push(edit_of(each_edit, text, nameable(convention), edits.size + 1) else continue)
  }

  changes = edits.map(pair => pair.1)
  refusals = changes.flat_map(a => changes.filter(b => a != b and overlap(a, b)).map(b => {
    message = "the edit on line {a.number} and the edit on line {b.number} overlap"
    CommandResult { exit_code: 2, stderr: "textpos: list: {message}\n" }
  }))

  command = "carry text list --batches --from {nameable(convention).name()}"
  outcome = run_on(text, list_of(edits.map(pair => pair.0)), command)
  expect if refusals.is_empty() { outcome == CommandResult {} } else { refusals.has(outcome) }
}
