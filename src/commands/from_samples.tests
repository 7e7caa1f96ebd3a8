// Runs convert --from-samples through the real main, on worked examples and then on drawn tools.
import server/scenarios { CommandResult, run_command }
import ../testing/model { ShortText, nameable }
import ../testing/runs {
  convert_by, detect_from, lf_text, list_of, refused, run_on, utf16_samples, with_tool,
}
import ../testing/texts { text_of }
import ../testing/tools { DrawnSamples, draw_tool, usual_tab_names }

test "convert reads places in the convention that the samples show, and names it" with scenarios {
  with_tool(() => {
    stderr = "line:utf16\n1 of the 348 conventions that were tried explains every sample.\n"
    expect convert_by(lf_text, utf16_samples, "--to byte --widths widths 0:6-0:8 1:7-1:8 1:0")
      == CommandResult { stdout: "0:6-0:8\t7-11\n1:7-1:8\t23-26\n1:0\t16\n", stderr }

    options = "--to line@1:column@1,tabs=4 --widths widths"
    stdout = "0:9\t1:13\n0:7\t-\t0:7 is inside U+1F600, between 0:6 and 0:8\n1:9-1:13\t2:11-2:15\n"
    expect convert_by(lf_text, utf16_samples, options, input: "0:9\n0:7\n1:9-1:13\n")
      == CommandResult { exit_code: 1, stdout, stderr }
  })
}

test "a sample that's quoted as a JSON string can cover a string literal" with scenarios {
  with_tool(() => {
    outcome = convert_by("x = \"abc\";\n", `1:5-1:10 "\"abc\""`, "--to byte 1:1 1:5-1:10")
    expect outcome.exit_code == 0 and outcome.stdout == "1:1\t0\n1:5-1:10\t4-9\n"
    expect outcome.stderr.lines().has("line@1:char@1")
  })
}

test "convert passes on what detect says it couldn't try" with scenarios {
  with_tool(() => {
    text = "né = 1\r\n😀 = né\r\n"
    expect convert_by(text, "0 né\n16 né\n", "--to line:utf16 14 6 16-19") == CommandResult {
      exit_code: 1,
      stdout: "14\t1:3\n6\t0:5\n16-19\t-\tambiguous: no sample shows how ranges end\n",
      stderr: """
        byte
        1 of the 24 conventions that were tried explains every sample.
        Screen columns weren't tried, since they need --widths.
        The samples have no ranges, so they say nothing about ends.

        """,
    }
  })
}

test "convert tries --tabs on the samples, and not on the answers" with scenarios {
  with_tool(() => {
    text = "\tx = 語;\nab\tcd\n"
    options = "--tabs 3 --tabs fixed-4 --widths widths --to line:column 1:6-1:10 2:3"
    outcome = convert_by(text, "1:4-1:4 x\n1:8-1:9 語\n2:4-2:5 cd\n", options)
    expect outcome.exit_code == 0 and outcome.stdout == "1:6-1:10\t0:10-0:15\n2:3\t1:2\n"
    expect outcome.stderr.starts_with("line@1:column@1,tabs=3,end=last-unit\n1 of the")
  })
}

test "if several conventions fit, convert answers just the places that they agree on"
    with scenarios {
  with_tool(() => {
    samples = "0:1-0:5 café\n1:0-1:6 second\n"
    detected = detect_from(lf_text, samples, "")
    expect detected.stdout == "line:utf16\nline:char\n"

    stderr = detected.stdout + detected.stderr
    expect convert_by(lf_text, samples, "--to byte 0:6 1:9-1:13")
      == CommandResult { stdout: "0:6\t7\n1:9-1:13\t27-31\n", stderr }
    expect convert_by(lf_text, samples, "--to byte 0:9 0:6 0:7 1:20 0:6") == CommandResult {
      exit_code: 1,
      stdout: """
        0:9\t-\tambiguous: 12; or 13
        0:6\t7
        0:7\t-\tambiguous: 11; or 0:7 is inside U+1F600, between 0:6 and 0:8
        1:20\t-\t1:20 is past the end of its line, at 1:13
        0:6\t7

        """,
      stderr,
    }
  })
}

test "if no convention fits, convert gives detect's explanation and no answers" with scenarios {
  with_tool(() => {
    (samples, why) = each(
      ("0:1-0:5 café\n0:40-0:43 end\n", "- None explains 0:40-0:43, on line 2 of the samples."),
      ("0:9-0:12 end\n12-15 end\n", "Each sample fits one, but they contradict each other."),
    )

    stderr = detect_from(lf_text, samples, "").stderr
    expect stderr.lines().has(why)
    expect convert_by(lf_text, samples, "--to byte {each("0:1", "")}")
      == CommandResult { exit_code: 2, stderr }
  })
}

test "convert refuses the samples and the tab settings that detect does" with scenarios {
  with_tool(() => {
    expect convert_by(lf_text, "# none yet\n", "--to byte 0:1") == refused("samples has no samples")
    expect convert_by(lf_text, "0:9-0:12", "--to byte 0:1")
      == refused(`samples, line 1: expected a text after the place, or "" for none`)
    expect convert_by(lf_text, utf16_samples, "--tabs 0 --to byte 0:1")
      == refused("--tabs: a tab setting is N or fixed-N, where N is from 1 to 255")
  })
}

test "convert takes either --from or --from-samples, and --tabs only with samples" with scenarios {
  with_tool(() => {
    one_source = refused("give exactly one of --from and --from-samples")
    expect convert_by(lf_text, utf16_samples, "--from line:utf16 --to byte 0:1") == one_source
    expect run_command("convert lf --to byte 0:1 {each("", "--tabs 4")}") == one_source
    expect run_command("convert lf --from line:utf16 --tabs 4 --to byte 0:1")
      == refused("--tabs needs --from-samples. In a convention, write tabs=N")
  })
}

test "convert answers no range, valid or not, unless a sample is a range" with scenarios {
  with_tool(() => {
    text = "one two\nthree four\n"
    samples = "1:1 one\n2:7 four\n"
    outcome = convert_by(text, samples, "--to byte 2:7-2:10 2:7 1:5 1:5-1:40 1:5-1:5 4-7")
    unknown = "-\tambiguous: no sample shows how ranges end"
    expect outcome.exit_code == 1 and outcome.stdout == """
      2:7-2:10\t{unknown}
      2:7\t14
      1:5\t4
      1:5-1:40\t{unknown}
      1:5-1:5\t{unknown}
      4-7\t{unknown}

      """

    settled = convert_by(text, "{samples}1:5-1:7 two\n", "--to byte 2:7-2:10")
    expect settled.exit_code == 0 and settled.stdout == "2:7-2:10\t14-18\n"
  })
}

test "fixed tabs aren't taken for tab stops" with scenarios {
  with_tool(() => {
    text = "\tone\nab\tcdefg\n"
    open = convert_by(text, "0:4-0:7 one\n", "--to byte 1:6 0:5")
    expect open.exit_code == 1 and open.stdout == "1:6\t-\tambiguous: 10; or 8\n0:5\t2\n"
    expect open.stderr.lines().has("line:utf16,tabs=fixed-4") and open.stderr.contains("- tabs: ")

    settled = convert_by(text, "0:4-0:7 one\n1:6 cdefg\n", "--to byte 1:7-1:9 1:6")
    expect settled.exit_code == 0 and settled.stdout == "1:7-1:9\t9-11\n1:6\t8\n"
    expect settled.stderr.lines().has("line:char,tabs=fixed-4")

    // --tabs replaces all of the usual settings, and adds no fixed ones of its own.
    expect detect_from(text, "0:4-0:7 one\n", "--tabs 4").stdout
      == "line:byte,tabs=4\nline:utf16,tabs=4\nline:char,tabs=4\n"
  })
}

test "with no --tabs, a search runs as if the usual settings were listed in order" (
  pieces: ShortText,
  drawn: DrawnSamples,
) with scenarios {
  text = "\t{text_of(pieces)}"
  tool = draw_tool(text, drawn)
  list = list_of(tool.samples)
  asked = tool.model.valid_places()
  listed = usual_tab_names.words().map(setting => "--tabs {setting}").join(" ")
  for command in ["detect text list", "convert text --from-samples list --to byte"] {
    expect run_on(text, list, command, asked) == run_on(text, list, "{command} {listed}", asked)
  }
}

test "converting from samples agrees with convert --from each name that detect prints" (
  pieces: ShortText,
  has_bom: Bool,
  drawn: DrawnSamples,
  target: Convention,
) with scenarios {
  text = (if has_bom { "\u{feff}" } else { "" }) + text_of(pieces)
  tool = draw_tool(text, drawn)
  list = list_of(tool.samples)
  asked = tool.model.places_and_near_misses()

  command = "convert text --to {nameable(target).name()}"
  detected = run_on(text, list, "detect text list")
  by_hand = detected.stdout.lines().map(name => {
    run_on(text, "", "{command} --from {name}", asked).stdout.lines().map(line => "{line}")
  })

  outcome = run_on(text, list, "{command} --from-samples list", asked)
  lines = outcome.stdout.lines()
  expect outcome.stderr == detected.stdout + detected.stderr and lines.size == asked.size
  for index, place in asked {
    expect lines[index]
      == if tool.has_range_sample() or place.end is none {
        merged(by_hand.map(output => output[index]))
      } else {
        "{place}\t-\tambiguous: no sample shows how ranges end"
      }
  }

  expect outcome.exit_code == if lines.any(line => line.count("\t") > 1) { 1 } else { 0 }
}

// Makes one line of those that several conventions give for a place, as NOTES.md describes.
fn merged(lines: [Text]) -> Text {
  rows = lines.map(line => line.split('\t').map(field => "{field}"))
  answers = Set.of(rows.filter(row => row[1] != "-").map(row => row[1])).keys()
  reasons = Set.of(rows.filter(row => row[1] == "-").map(row => row[2])).keys()
  wrong_forms = reasons.filter(reason => reason.contains("wrong form"))
  refusals = reasons.filter(reason => not wrong_forms.has(reason) or reason == wrong_forms[0])
  if answers.size == 1 and refusals.is_empty() {
    return lines.first_where(line => line.contains("inexact")) else lines[0]
  }

  label = if answers.is_empty() { "" } else { "ambiguous: " }
  "{rows[0][0]}\t-\t{label}{(answers + refusals).join("; or ")}"
}
