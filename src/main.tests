// These tests run the real main on a simulated machine.
import server/scenarios { CommandResult, run_command, start_command, write_file }
import ./testing/runs {
  answered, carry_through, convert_by, crlf_text, json_edit, lf_text, refused, troubled,
  utf16_samples, with_tool,
}
import ./testing/texts { widths_table }

test "a reader that goes away ends the tool quietly" with scenarios {
  with_tool(() => {
    process = start_command("convert lf --from byte --to char 0")
    process.close_output()
    expect process.wait_for_exit(1m) == 141
  })
}

test "input that can't be used is refused before anything is printed" with scenarios {
  with_tool(() => {
    write_file("latin1", [u8(0xE9)])
    write_file("bad", "41 1\n42\n")
    expect run_command("convert missing --from byte --to char 0")
      == refused("\"missing\": no such file or folder")
    expect run_command("convert latin1 --from byte --to char 0")
      == refused("\"latin1\": it isn't UTF-8 text")
    expect run_command("convert lf --from utf8 --to char 0")
      == refused("--from: the unit has to be byte, utf16, char or column")
    expect run_command("convert lf --from byte --to line:column 0")
      == refused("--to: columns need a table of widths, so add --widths FILE")
    expect run_command("convert lf --widths bad --from byte --to char 0")
      == refused("bad, line 2: expected code points and a width, as in 0300..036F 0")
    expect run_command("convert lf --from byte --to char 0 x")
      == refused("\"x\" isn't {place_forms}")
    expect run_command("convert lf --from byte --to char", input: "0\nx")
      == refused("standard input, line 2: expected {place_forms}")
    expect run_command("convert lf --from byte --to char", input: [u8(0xE9)])
      == refused("standard input isn't UTF-8")
    expect run_command("carry lf empty --from byte --edits-in line:column 0")
      == refused("--edits-in: columns need a table of widths, so add --widths FILE")
    expect run_command("convert lf --from byte 0") is CommandResult { exit_code: 2, stdout: "", .. }
  })
}

test "carry reads each edit in the text that the ones before it left" with scenarios {
  with_tool(() => {
    edits = "0:0 " + `"😀\n"` + "\n1:1-1:5 tea\n"
    expect carry_through(lf_text, edits, "--from line:utf16 0:9-0:12 1:7")
      == answered("0:9-0:12\t1:8-1:11\n1:7\t2:7\n")
    expect carry_through(lf_text, edits, "--from byte --edits-in line:utf16 --to char 12-15")
      == answered("12-15\t9-12\n")
    expect carry_through(lf_text, edits, "--from line:utf16 0:0") == answered("0:0\t1:0\n")
    expect carry_through(lf_text, edits, "--from line:utf16 --side before 0:0")
      == answered("0:0\t0:0\n")
    expect carry_through(lf_text, "", "--from byte 6") == answered("6\t6\n")
  })
}

test "carry reports places that an edit lost or changed" with scenarios {
  with_tool(() => {
    edits = "# Rename it.\n1-5 tea\n"
    expect carry_through(lf_text, edits, "--from utf16 3 1-5 7") == troubled("""
      3\t-\tlost: the edit on line 2 replaced the text around it
      1-5\t1-4\tchanged: the edit on line 2 altered its text
      7\t-\t7 is inside U+1F600, between 6 and 8

      """)
  })
}

test "carry reports a position whose neighbors were replaced one at a time" with scenarios {
  with_tool(() => {
    changed = "changed: the edit on line 2 and an earlier one altered both of its sides"
    edits = "1-3 t\n2-4 ea\n"
    expect carry_through(lf_text, edits, "--from char 1 3 3-3 5")
      == troubled("1\t1\n3\t2\t{changed}\n3-3\t2-2\t{changed}\n5\t4\n")
  })
}

test "a # after an edit's bare text is part of that text" with scenarios {
  with_tool(() => {
    expect carry_through("abcdef gh\n", "1-3 t\n2-4 x # y\n", "--from char 7-9 3 4 0-2")
      == troubled("""
        7-9\t9-11
        3\t2\tchanged: the edit on line 2 and an earlier one altered both of its sides
        4\t-\tlost: the edit on line 2 replaced the text around it
        0-2\t-\tlost: the edit on line 1 replaced the text around it

        """)
  })
}

test "carry says that a range was changed, even if what's left has no name" with scenarios {
  with_tool(() => {
    reason = "nothing is counted before the range's end, so it can't be written as inclusive"
    edits = `0-4 ""`
    expect carry_through(lf_text, edits, "--from char,end=last-char 0-4")
      == troubled("0-4\t-\tchanged: the edit on line 1 altered its text; {reason}\n")
  })
}

test "carry follows an edit that changes a line ending" with scenarios {
  with_tool(() => {
    edits = `0:3-0:4 ""` + "\n" + `1:3-2:0 ""`
    expect carry_through(crlf_text, edits, "--from line:char --to char 0:4 1:2 2:0")
      == answered("0:4\t3\n1:2\t6\n2:0\t7\n")
  })
}

test "carry counts tab stops and wide characters afresh after an edit" with scenarios {
  with_tool(() => {
    edits = "0:0 語語a\n"
    options = "--widths widths 0:4-0:8 0:12 --from line:column,tabs="
    expect carry_through(lf_text, edits, "{options}4")
      == answered("0:4-0:8\t0:8-0:12\n0:12\t0:16\n")
    expect carry_through(lf_text, edits, "{options}fixed-4")
      == answered("0:4-0:8\t0:9-0:13\n0:12\t0:17\n")
  })
}

test "carry counts a CR or a byte order mark once an edit makes it ordinary" with scenarios {
  with_tool(() => {
    options = "--edits-in char --from char,crlf=1,bom=0,end=last-char 5-5"
    expect carry_through(crlf_text, "2 x\n", options) == answered("5-5\t6-6\n")
    expect carry_through(crlf_text, each("0 x\n", "4 x\n"), options) == answered("5-5\t7-7\n")
  })
}

test "an edit that splits a character stops the run" with scenarios {
  with_tool(() => {
    edits = "0 x\n8-9 y\n"
    expect carry_through(lf_text, edits, "--from utf16 0")
      == refused("edits, line 2: 8 is inside U+1F600, between 7 and 9")
  })
}

test "carry reads all of a batch's edits in the text before it" with scenarios {
  with_tool(() => {
    options = "--batches --from line:utf16 0:3-0:4 0:9-0:12 0:7"
    expect carry_through("foo(foo, bar)\n", "0:0-0:3 value\n0:4-0:7 value\n", options)
      == answered("0:3-0:4\t0:5-0:6\n0:9-0:12\t0:13-0:16\n0:7\t0:11\n")
  })
}

test "carry orders a batch's new texts, and blames its edits in that order" with scenarios {
  with_tool(() => {
    options = "--batches --from char --to line:char --side before 3-4 1-2 2-3 2"
    expect carry_through("abcd\n", "2-3 XYZ\n2 \"\\n\"\n2-2 QQ\n1-2 B\n", options) == troubled("""
      3-4\t1:5-1:6
      1-2\t0:1-0:2\tchanged: the edit on line 4 altered its text
      2-3\t1:2-1:5\tchanged: the edit on line 1 altered its text
      2\t0:2\tchanged: the edit on line 2 and an earlier one altered both of its sides

      """)
  })
}

test "carry keeps the edges of a batch's deleted text apart" with scenarios {
  with_tool(() => {
    expect carry_through("abcdef", "3 XXXX\n1-3 \"\"\n", "--batches --from char 1 3 3-5 0-4 2")
      == troubled("""
        1\t1
        3\t5
        3-5\t5-7
        0-4\t0-6\tchanged: the edit on line 2 altered its text
        2\t-\tlost: the edit on line 2 replaced the text around it

        """)
  })
}

test "carry reads each batch in the text that the ones before it left" with scenarios {
  with_tool(() => {
    edits = "0:0-0:4 \"  \"\n0:8-0:10 y\n---\n---\n# then a rename\n0:2-0:3 total\n0:7 \" + 1\"\n"
    options = "--batches --from line:column,tabs=4 --widths widths 0:6-0:7 0:10-0:11 0:4-0:5 0:9"
    expect carry_through("\tx = 語;\n", edits, options) == troubled("""
      0:6-0:7\t0:8-0:9
      0:10-0:11\t0:15-0:16
      0:4-0:5\t0:2-0:7\tchanged: the edit on line 6 altered its text
      0:9\t-\t0:9 is inside U+8A9E, between 0:8 and 0:10

      """)
  })
}

test "an overlap or an invalid place in any batch stops the run" with scenarios {
  with_tool(() => {
    options = "--batches --from line:utf16 0:0"
    expect carry_through("abcdef\n", "0:1-0:4 X\n0:4-0:5 Y\n0:2 Z\n", options)
      == refused("edits: the edit on line 1 and the edit on line 3 overlap")
    expect carry_through("ab\n", "0:0 X\n---\n0:1-0:3 Y\n0:0-0:2 Z\n", options)
      == refused("edits: the edit on line 4 and the edit on line 3 overlap")
    expect carry_through("ab\n", "0:0 X\n0:3 Y\n", options)
      == refused("edits, line 2: 0:3 is past the end of its line, at 0:2")
  })
}

test "carry reads a JSON array as one batch in line:utf16, whatever --from says" with scenarios {
  with_tool(() => {
    annotated = json_edit("0:8-0:11", "né").replace(`"né"`, `"né", "annotationId": "rename"`)
    others = "{json_edit("0:0-0:3", "né")},\n {json_edit("0:0-0:0", "use x;\r\n")}"
    edits = "\n [\n {annotated},\n {others}\n]\n"
    options = "--from byte --to line:utf16 {each("", "--batches")}"
    expect carry_through("a😀 = f(a😀);\r\nend\r\n", edits, options, input: "8-9\n15-17\n19-22\n")
      == answered("8-9\t1:5-1:6\n15-17\t1:9-1:11\n19-22\t2:0-2:3\n")
  })
}

test "carry reads JSON batches as --edits-in says, and counts edits through them" with scenarios {
  with_tool(() => {
    first = "[{json_edit("0:3-0:6", "1")}, {json_edit("1:0-1:0", "2 ")}]"
    last = "[{json_edit("1:2-1:7", "3")}, {json_edit("0:0-0:2", "")}]"
    options = "--from line@1:char@1 --edits-in line:byte 1:7-1:10 1:3-1:6 2:3"
    expect carry_through("é one two\nthree\n", "[{first}, [], {last}]", options) == troubled("""
      1:7-1:10\t1:4-1:7
      1:3-1:6\t1:2-1:3\tchanged: edit 1 altered its text
      2:3\t-\tlost: edit 3 replaced the text around it

      """)
  })
}

test "faulty JSON stops the run, and names the edit where there is one" with scenarios {
  with_tool(() => {
    (second, message) = each(
      (json_edit("0:2-0:3", "d"), ", edit 2: 0:2 is inside U+1F600, between 0:1 and 0:3"),
      (json_edit("0:4-0:5", "d"), ", edit 2: 0:5 is past the end of its line, at 0:4"),
      (json_edit("0:4-0:3", "d"), ", edit 2: the range ends before it starts"),
      (json_edit("0:0-1:0", "d"), ": edit 1 and edit 2 overlap"),
      (`{"newText": ""}`, ", edit 2: expected a whole number, from 0, in range.start.line"),
      ("[", ": must be JSON, but ends too soon"),
    )

    expect carry_through(
      "a😀b\n",
      "[{json_edit("0:0-0:1", "c")}, {second}]",
      "--from line:char 0:0",
    ) == refused("edits{message}")
  })
}

test "a lone CR ends no line in JSON either" with scenarios {
  with_tool(() => {
    expect carry_through("a\rb\nc", "[{json_edit("1:0-1:0", "x")}]", "--from char 2 4")
      == answered("2\t2\n4\t5\n")
  })
}

test "a JSON edit that would cut a CR LF in two stops the run" with scenarios {
  with_tool(() => {
    cut = "is past the end of its line, at 0:3, and would cut a CR LF in two"
    text = "abc\r\ndef\r\n"
    edits = json_edit(each("0:0-0:4", "0:4-1:0", "0:4-0:4"), each("X", ""))
    expect carry_through(text, "[{edits}]", "--from byte 5-8 {each("", "--edits-in line:byte")}")
      == refused("edits, edit 1: 0:4 {cut}")

    inclusive = "--from byte --edits-in line:char,end=last-char 5-8"
    expect carry_through(text, "[{json_edit("0:0-0:3", "X")}]", inclusive)
      == refused("edits, edit 1: 0:3 {cut}")

    // What counts is the text before the edit's batch.
    (add_cr, remove_cr) = (json_edit("0:3-0:3", "\r"), json_edit("0:3-1:0", "d\n"))
    insert = json_edit("0:4-0:4", "X")
    options = "--from byte 0 {each("", "--edits-in line:byte")}"
    expect carry_through("abc\n", "[[{add_cr}], [{insert}]]", options)
      == refused("edits, edit 2: 0:4 {cut}")
    expect carry_through(text, "[[{remove_cr}], [{insert}]]", "--from byte 5-8")
      == answered("5-8\t6-9\n")
  })
}

test "a plain edit, or a place that's asked about, may be inside a CR LF" with scenarios {
  with_tool(() => {
    text = "abc\r\ndef\r\n"
    expect carry_through(
      text,
      "0:0-0:4 X",
      "--from byte --edits-in line:utf16 5-8 4 {each("", "--batches")}",
    ) == answered("5-8\t2-5\n4\t1\n")
    expect carry_through(text, "[{json_edit("0:0-0:3", "X")}]", "--from byte 5-8 4")
      == answered("5-8\t3-6\n4\t2\n")
  })
}

test "a JSON edit on line 0 needs --edits-in if the file has a byte order mark" with scenarios {
  with_tool(() => {
    text = "\u{feff}a;b\n"
    (on_first, on_second) = (json_edit("0:2-0:2", "\n"), json_edit("1:0-1:0", "x"))
    options = "--from line:utf16,bom=0 0:1-0:2"
    (edits, number) = each(("[{on_first}]", 1), ("[[{on_second}], [{on_second}, {on_first}]]", 3))
    doubt = "it's on line 0, and can't show whether the file's byte order mark was counted"
    advice = "Give --edits-in line:utf16, or line:utf16,bom=0 if your editor hides the mark"
    expect carry_through(text, edits, options) == refused("edits, edit {number}: {doubt}. {advice}")
    expect carry_through(text, edits, "{options} --edits-in line:utf16,bom=0")
      == answered("0:1-0:2\t0:1-0:2\n")
    expect carry_through(text, edits, "{options} --edits-in line:utf16")
      == answered("0:1-0:2\t1:0-1:1\n")
  })
}

test "with bom=0 in --edits-in, a JSON edit on line 0 is counted from after the mark"
    with scenarios {
  with_tool(() => {
    edits = "[{json_edit("0:2-0:2", "\n")}]"
    options = "--from line:utf16,bom=0 --edits-in line:utf16,bom=0 0:1-0:2 0:2-0:3"
    expect carry_through("\u{feff}a;b\n", edits, options)
      == answered("0:1-0:2\t0:1-0:2\n0:2-0:3\t1:0-1:1\n")
  })
}

test "a file of JSON edits that itself starts with a byte order mark is refused" with scenarios {
  with_tool(() => {
    expect carry_through("ab\n", "\u{feff}[{json_edit("0:0-0:1", "x")}]", "--from byte 0")
      == refused("edits, line 1: expected {place_forms}")
  })
}

test "other edits need no --edits-in after a byte order mark" with scenarios {
  with_tool(() => {
    text = "\u{feff}a;b\r\ncd\r\nef\r\n"
    source = "--from line:utf16,bom=0"
    expect carry_through(text, "[{json_edit("1:2-2:0", " ")}]", "{source} 0:1-0:2 2:0-2:2 0:4")
      == answered("0:1-0:2\t0:1-0:2\n2:0-2:2\t1:3-1:5\n0:4\t0:4\n")
    expect carry_through(text, each("[]", "0:2 x"), "{source} 0:1-0:2")
      == answered("0:1-0:2\t0:1-0:2\n")
  })
}

test "a second table of widths or file of samples is refused, even if it's the same"
    with scenarios {
  with_tool(() => {
    write_file("few", "1F600 2\n")
    write_file("more", "8A9E 2\n")
    command = "convert lf --from byte --to line:column --widths few 12"
    expect run_command(command) == answered("12\t0:16\n")
    expect run_command("{command} --widths {each("more", "few")}")
      == refused("--widths can only be given once")

    write_file("second", "0:1-0:5 café\n0:9-0:12 end\n")
    options = "--from-samples {each("second", "samples")} --to byte 0:9"
    expect convert_by(lf_text, "0:8-0:11 end\n", options)
      == refused("--from-samples can only be given once")
  })
}

test "other options repeat, and a file may have an option's name" with scenarios {
  with_tool(() => {
    expect run_command("convert lf --from char --from byte --to utf16 --to char 12")
      == answered("12\t8\n")

    write_file("--widths", widths_table)
    expect run_command("convert --widths=--widths --from byte --to char -- --widths 1")
      == answered("1\t1\n")
  })
}

// This goes by the help, so it also covers any such option that's added later.
test "no option that names a file can be given twice, however it's written" with scenarios {
  with_tool(() => {
    write_file("samples", utf16_samples)
    command = each(
      "carry lf empty 0 --from byte",
      "convert lf 0 --from byte --to char",
      "convert lf 0:0 --from-samples samples --to char",
      "detect lf samples",
    )

    help = run_command("{command.cut(' ').0} --help").stdout
    row = each(help.lines().filter(line => line.contains(" FILE  ") or line.contains(" SAMPLES  ")))
    expect not row.contains("can be repeated")

    option = row.trim().cut(' ').0
    first = "{option}{each(" ", "=")}{each("missing", "widths", "samples")}"
    second = "{option}{each(" ", "=")}{each("widths", "samples")}"
    expect run_command("{command} {first} {second}") == refused("{option} can only be given once")
  })
}
