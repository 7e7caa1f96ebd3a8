// Tests the command line, and input that can't be used. Each command's tests are in commands/.
import server/scenarios { CommandResult, run_command, start_command, write_file }
import ./testing/runs { answered, convert_by, lf_text, refused, utf16_samples, with_tool }
import ./testing/texts { widths_table }

test "a reader that goes away ends the tool quietly" with scenarios {
  with_tool(() => {
    process = start_command("convert lf --from byte --to char 0")
    process.close_output()
    expect process.wait_for_exit(1m) == 141
  })
}

test "input that can't be used is refused before anything is printed" with scenarios {
  with_tool(() => {
    write_file("latin1", [u8(0xE9)])
    write_file("bad", "41 1\n42\n")
    expect run_command("convert missing --from byte --to char 0")
      == refused("\"missing\": no such file or folder")
    expect run_command("convert latin1 --from byte --to char 0")
      == refused("\"latin1\": it isn't UTF-8 text")
    expect run_command("convert lf --from utf8 --to char 0")
      == refused("--from: the unit has to be byte, utf16, char or column")
    expect run_command("convert lf --from byte --to line:column 0")
      == refused("--to: columns need a table of widths, so add --widths FILE")
    expect run_command("convert lf --widths bad --from byte --to char 0")
      == refused("bad, line 2: expected code points and a width, as in 0300..036F 0")
    expect run_command("convert lf --from byte --to char 0 x")
      == refused("\"x\" isn't {place_forms}")
    expect run_command("convert lf --from byte --to char", input: "0\nx")
      == refused("standard input, line 2: expected {place_forms}")
    expect run_command("convert lf --from byte --to char", input: [u8(0xE9)])
      == refused("standard input isn't UTF-8")
    expect run_command("carry lf empty --from byte --edits-in line:column 0")
      == refused("--edits-in: columns need a table of widths, so add --widths FILE")
    expect run_command("convert lf --from byte 0") is CommandResult { exit_code: 2, stdout: "", .. }
  })
}

test "a second table of widths or file of samples is refused, even if it's the same"
    with scenarios {
  with_tool(() => {
    write_file("few", "1F600 2\n")
    write_file("more", "8A9E 2\n")
    command = "convert lf --from byte --to line:column --widths few 12"
    expect run_command(command) == answered("12\t0:16\n")
    expect run_command("{command} --widths {each("more", "few")}")
      == refused("--widths can only be given once")

    write_file("second", "0:1-0:5 café\n0:9-0:12 end\n")
    options = "--from-samples {each("second", "samples")} --to byte 0:9"
    expect convert_by(lf_text, "0:8-0:11 end\n", options)
      == refused("--from-samples can only be given once")
  })
}

test "other options repeat, and a file may have an option's name" with scenarios {
  with_tool(() => {
    expect run_command("convert lf --from char --from byte --to utf16 --to char 12")
      == answered("12\t8\n")

    write_file("--widths", widths_table)
    expect run_command("convert --widths=--widths --from byte --to char -- --widths 1")
      == answered("1\t1\n")
  })
}

// This goes by the help, so it also covers any such option that's added later.
test "no option that names a file can be given twice, however it's written" with scenarios {
  with_tool(() => {
    write_file("samples", utf16_samples)
    command = each(
      "carry lf empty 0 --from byte",
      "convert lf 0 --from byte --to char",
      "convert lf 0:0 --from-samples samples --to char",
      "detect lf samples",
    )

    help = run_command("{command.cut(' ').0} --help").stdout
    row = each(help.lines().filter(line => line.contains(" FILE  ") or line.contains(" SAMPLES  ")))
    expect not row.contains("can be repeated")

    option = row.trim().cut(' ').0
    first = "{option}{each(" ", "=")}{each("missing", "widths", "samples")}"
    second = "{option}{each(" ", "=")}{each("widths", "samples")}"
    expect run_command("{command} {first} {second}") == refused("{option} can only be given once")
  })
}
