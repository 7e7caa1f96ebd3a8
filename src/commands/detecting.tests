// Runs detect through the real main, on worked examples and then against the slow model.
import server/scenarios { CommandResult, write_file }
import ../excerpts { Excerpt }
import ../locator { Span }
import ../testing/model { Model, ShortText }
import ../testing/runs { crlf_text, detect_from, lf_text, list_of, refused, run_on, with_tool }
import ../testing/texts { text_of }
import ../testing/tools { DrawnSamples, draw_tool, names_tried }

test "detect names the convention of each kind of tool" with scenarios {
  with_tool(() => {
    // A tab of two makes up for the emoji's second unit, until a sample comes between them.
    expect detect_from(lf_text, "0:9-0:12 end\n1:9-1:13 line").stdout
      == "line:utf16\nline:char,tabs=2\nline:char,tabs=fixed-2\n"
    expect detect_from(lf_text, "0:9-0:12 end\n1:9-1:13 line\n0:1-0:5 café") == CommandResult {
      stdout: "line:utf16\n",
      stderr: "1 of the 348 conventions that were tried explains every sample.\n",
    }

    expect detect_from(lf_text, "1:2-1:5 café\n1:13-1:15 end\n2:1-2:6 second").stdout
      == "line@1:byte@1,end=last-char\n"
    expect detect_from(lf_text, "1:13-1:16 end\n2:11-2:15 line\n1:5-1:9 café").stdout
      == "line@1:column@1,tabs=4\nline@1:column@1,tabs=fixed-4\n"
    expect detect_from(lf_text, "8-11 end").stdout == "char\n"
    expect detect_from(crlf_text, "5-6 x\n1-2 b").stdout
      == "utf16,crlf=1,bom=0\nchar,crlf=1,bom=0\n"
  })
}

test "detect finds a tool that counts CR LF as one within lines" with scenarios {
  with_tool(() => {
    text = "é😀\r\nb\r\n"
    sample = each(`0:0-0:3 "é😀\r\n"`, `0:3-0:3 "\n"`, `1:0-0:3 ""`)
    expect detect_from(text, sample).stdout.lines().has("line:utf16,crlf=1,end=last-char")
  })
}

test "detect tries the tab settings that it's given" with scenarios {
  with_tool(() => {
    text = "a\té😀b"
    expect detect_from(text, "0:6-0:7 b\n0:4-0:5 é\n0:0-0:1 a", "--tabs 3 --tabs fixed-3").stdout
      == "line:char,tabs=fixed-3\n"
    expect detect_from(text, "0:6-0:7 b\n0:4-0:5 é", "--tabs 3 --tabs fixed-3").stdout
      == "line:char@1,tabs=3\nline:char,tabs=fixed-3\n"
    expect detect_from(text, "0:4 é", "--tabs 0")
      == refused("--tabs: a tab setting is N or fixed-N, where N is from 1 to 255")
  })
}

test "detect names both tab stops and fixed tabs if every tab leads its line" with scenarios {
  with_tool(() => {
    write_file("wide", "8A9E 2\n1F600 2\n")
    text = "\tint one;\n\t\t/*語😀*/ two;\n"
    outcome = detect_from(text, "1:13 one\n2:26 two\n", "--widths wide")
    expect outcome.stdout == "line@1:column@1,tabs=8\nline@1:column@1,tabs=fixed-8\n"
    expect outcome.exit_code == 0 and outcome.stderr.contains("- tabs: ")
  })
}

test "detect says what the samples leave open" with scenarios {
  with_tool(() => {
    expect detect_from(lf_text, "7 😀", "") == CommandResult {
      stdout: "byte\nutf16@1\nchar@1\n",
      stderr: """
        3 of the 90 conventions that were tried explain every sample. They differ in:
        - the unit: add words that come after é, after an emoji and after 語
        - what offsets count from: add a word at the start of a line
        The file has no CR LF, so it can't show how the tool counts one.
        Screen columns weren't tried, since they need --widths.
        The samples have no ranges, so they say nothing about ends.

        """,
    }
  })
}

test "detect gives advice on each choice that's still open, and on no other" with scenarios {
  with_tool(() => {
    (text, sample, choices) = each(
      ("😀a\n😀a", "1:4 a", ["what lines count from"]),
      ("😀a\t", "0:4 a", ["tabs"]),
      ("😀a\r\n", "4 a", ["whether CR LF counts as one"]),
      ("😀ab", "4-5 ab", ["what a range's end names"]),
    )

    advice = detect_from(text, sample).stderr.lines().filter_map(line => line.strip_prefix("- "))
    expect advice.map(line => line.cut(':').0) == choices
  })
}

test "detect asks for a sample that ends with a tab, if only that can settle the end"
    with scenarios {
  with_tool(() => {
    text = "\t😀é😀\t\na"
    outcome = detect_from(text, "0:5-0:6 é😀\n1:0-1:0 a")
    expect outcome.stdout == """
      line:char,tabs=4,end=last-unit
      line:char,tabs=4,end=last-char
      line:char,tabs=fixed-4,end=last-unit
      line:char,tabs=fixed-4,end=last-char

      """
    expect outcome.stderr.contains("ends with a tab")
  })
}

test "detect doesn't pass off a tab setting that it couldn't test" with scenarios {
  with_tool(() => {
    expect detect_from(crlf_text, "1:1-1:2 x\n0:0-0:2 ab") == CommandResult {
      stdout: "line:column,tabs=8\nline:column,tabs=8,bom=0\n",
      stderr: """
        2 of the 152 conventions that were tried explain every sample. They differ in:
        - whether the byte order mark counts: add a word on the first line, or use a file without one
        The file has no tab, so it can't show how the tool counts one.

        """,
    }
  })
}

test "detect names nothing if any sample doesn't fit" with scenarios {
  with_tool(() => {
    none_fits = "None of the 348 conventions that were tried explains every sample.\n"
    expect detect_from(lf_text, "0:9-0:12 end\n0:9-0:12 ent") == CommandResult {
      exit_code: 1,
      stderr: "{none_fits}- None explains 0:9-0:12, on line 2 of the samples.\n",
    }

    expect detect_from(lf_text, "0:9-0:12 end\n12-15 end") == CommandResult {
      exit_code: 1,
      stderr: "{none_fits}Each sample fits one, but they contradict each other.\n",
    }

    expect detect_from(lf_text, "# nothing yet") == refused("samples has no samples")
    expect detect_from(lf_text, "0:9-0:12")
      == refused(`samples, line 1: expected a text after the place, or "" for none`)
  })
}

test "detect names nothing if each sample needs a different unit" with scenarios {
  with_tool(() => {
    expect detect_from("é one\n😀 two\n", "0:2-0:5 one\n1:5-1:8 two\n", "") == CommandResult {
      exit_code: 1,
      stderr: """
        None of the 48 conventions that were tried explains every sample.
        Each sample fits one, but they contradict each other.
        Screen columns weren't tried, since they need --widths.

        """,
    }
  })
}

test "a # after a sample's bare text is part of that text" with scenarios {
  with_tool(() => {
    text = "é😀 one # two\n"
    expect detect_from(text, "7-16 one # two", "").stdout == "byte\n"
    expect detect_from(text, "7-10 one # two", "").exit_code == 1
  })
}

test "detect finds a drawn tool, and names just the conventions that the model says fit" (
  pieces: ShortText,
  has_bom: Bool,
  drawn: DrawnSamples,
) with scenarios {
  text = (if has_bom { "\u{feff}" } else { "" }) + text_of(pieces)
  tool = draw_tool(text, drawn)
  tried = names_tried(text, tool.has_range_sample(), tool.has_line_ending_sample())
  expected = tried.filter(name => {
    other = Model(text, Convention.parse(name))
    tool.samples.all(sample => other.explains(sample.place, sample.chars))
  })

  outcome = run_on(text, list_of(tool.samples), "detect text list")
  named = outcome.stdout.lines().map(name => "{name}")
  expect outcome.exit_code == 0 and named.sorted() == expected.sorted()

  // The tool is named without the options that these samples can't show.
  shown = if tool.has_range_sample() { tool.name[..] } else { tool.name.cut_text(",end").0 }
  hides_crlf = tool.name.starts_with("line") and not tool.has_line_ending_sample()
  expect named.has(if hides_crlf { shown.replace(",crlf=1", "") } else { shown })
}

test "detect singles out every tool that it tries, given enough samples" with scenarios {
  // The last tab starts just past a stop in every unit, which tells stops from fixed tabs.
  text = "\u{feff}a\té語\r\n\ta\t😀b"
  chars = text.char_list()
  tool = each(names_tried(text, true))
  model = Model(text, Convention.parse(tool))

  // Only a sample at the byte order mark tells utf16 from utf16@1,bom=0.
  var samples = List<Excerpt>()
  for start, char in chars {
    span = Span { start, end: if start == 0 { none } else { start + 1 } }
    samples.push(Excerpt { number: 0, place: try model.write(span), chars: [char] })
  }

  // The table gives a byte order mark no width, so bom=0 can't show in columns.
  named = run_on(text, list_of(samples), "detect text list").stdout
  if tool.contains("column") {
    expect named.lines().has(tool)
    expect named.replace(",bom=0", "") == "{tool}\n".replace(",bom=0", "").repeat(2)
  } else {
    expect named == "{tool}\n"
  }
}
