// Runs convert --from through the real main, on worked examples and then against the slow model.
import server/scenarios { run_command, write_file }
import ../testing/model { Model, ShortText, nameable }
import ../testing/runs { answered, expect_answers, run_on, troubled, with_tool }
import ../testing/texts { text_of }

test "convert gives a place in each unit" with scenarios {
  with_tool(() => {
    command = "convert lf 0:9-0:12 1:8 --widths widths --from line:utf16 --to"
    expect run_command("{command} byte") == answered("0:9-0:12\t12-15\n1:8\t26\n")
    expect run_command("{command} line@1:char@1") == answered("0:9-0:12\t1:9-1:12\n1:8\t2:9\n")
    expect run_command("{command} line:column") == answered("0:9-0:12\t0:16-0:19\n1:8\t1:9\n")
    expect run_command("{command} line:column,tabs=2")
      == answered("0:9-0:12\t0:10-0:13\n1:8\t1:9\n")
    expect run_command("convert empty --from byte --to line:char 0") == answered("0\t0:0\n")
  })
}

test "convert reads standard input if it's given no places" with scenarios {
  with_tool(() => {
    expect run_command("convert lf --from byte --to char", input: "6\r\n\r\n11-12\r\n")
      == answered("6\t5\n11-12\t7-8\n")
  })
}

test "convert says what's wrong with each place, and answers the others" with scenarios {
  with_tool(() => {
    expect run_command("convert lf --from line@1:utf16 --to byte 1:7 1:13 4:0 0:0 5 1:2-1:1 1:6")
      == troubled("""
        1:7\t-\t1:7 is inside U+1F600, between 1:6 and 1:8
        1:13\t-\t1:13 is past the end of its line, at 1:12
        4:0\t-\t4:0 is past the end of the file, at 3:0
        0:0\t-\t0:0 is out of range, since counting starts at 1:0
        5\t-\t5 has the wrong form, since line@1:utf16 takes LINE:OFFSET
        1:2-1:1\t-\tthe range ends before it starts
        1:6\t7

        """)
    expect run_command("convert lf --widths widths --from line:column --to byte 0:3")
      == troubled("0:3\t-\t0:3 is inside a tab, between 0:0 and 0:8\n")
    expect run_command("convert lf --from byte --to char 0:3")
      == troubled("0:3\t-\t0:3 has the wrong form, since byte takes an offset with no line\n")
  })
}

test "the largest numbers are past the end of the file" with scenarios {
  with_tool(() => {
    far = "{Int.max_value()}:{Int.max_value()}"
    end = each("after", "last-unit", "last-char")
    expect run_command("convert lf --from line@1:byte@1,end={end} --to char 1:1-{far}")
      == troubled("1:1-{far}\t-\t{far} is past the end of the file, at 3:1\n")
  })
}

test "the table's widths apply to a lone CR, but not to a tab or a line ending" with scenarios {
  with_tool(() => {
    write_file("controls", "0..1F 5\n")
    write_file("mixed", "\t\ra\r\nb")
    expect run_command(
      "convert mixed --widths controls --from line:column --to char 0:8 0:13 0:14 0:19 1:0"
    )
      == troubled(
        "0:8\t1\n0:13\t2\n0:14\t3\n0:19\t-\t0:19 is past the end of its line, at 0:14\n1:0\t5\n"
      )
  })
}

test "an answer that wouldn't convert back is marked" with scenarios {
  with_tool(() => {
    inexact = "inexact: it's beside a character that isn't counted"
    expect run_command("convert crlf --from char --to line:char 4") == answered("4\t0:4\n")
    expect run_command("convert crlf --from char --to char,crlf=1,bom=0 0 1 3 4 5")
      == troubled("0\t0\t{inexact}\n1\t0\n3\t2\n4\t2\t{inexact}\n5\t3\n")
    expect run_command("convert crlf --widths widths --from char --to line:column 6 7")
      == troubled("6\t1:1\t{inexact}\n7\t1:1\n")
  })
}

test "an empty range at the start of the file has no inclusive form" with scenarios {
  with_tool(() => {
    reason = "nothing is counted before the range's end, so it can't be written as inclusive"
    expect run_command("convert lf --from byte --to char,end=last-char 0-0 6-6")
      == troubled("0-0\t-\t{reason}\n6-6\t5-4\n")
  })
}

test "convert writes inclusive ends while it skips a byte order mark and a CR" with scenarios {
  with_tool(() => {
    target = "char,crlf=1,bom=0,end=last-char"
    expect run_command("convert crlf --from char --to {target} 1-3 4 5-8 1-1 11") == troubled("""
      1-3\t0-1
      4\t2\tinexact: it's beside a character that isn't counted
      5-8\t3-5
      1-1\t-\tnothing is counted before the range's end, so it can't be written as inclusive
      11\t-\t11 is past the end of the file, at 10

      """)
  })
}

test "convert agrees with the model on every place, and on those that just miss" (
  pieces: ShortText,
  drawn: (Convention, Convention),
) with scenarios {
  text = text_of(pieces)
  (source, target) = (nameable(drawn.0), nameable(drawn.1))
  reader = Model(text, source)
  writer = Model(text, target)
  asked = reader.places_and_near_misses()
  answers = asked.map(place => writer.answer(reader.read(place) else return "-\tinvalid"))
  command = "convert text --from {source.name()} --to {target.name()}"
  expect_answers(run_on(text, "", command, asked), asked, answers)
}
