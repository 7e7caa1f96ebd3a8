# Reviews

## 2027-01-08, of 4516338
One minor bug was found, which moves no place.

### What was tried
- All three commands and `--from-samples` against a separate Python model, on about 22,000 drawn texts. They had tabs, CR LF, lone CRs, byte order marks, NULs, and wide and zero-width characters, in every kind of convention, with plain, batched and JSON edits. No answer, kind of warning or exit code differed.
- Empty and cut-off files, links, pipes, closed and full output, the largest numbers, the program's output as its input, malformed and deep JSON, odd tables of widths, and edit text that looks like `#`, `---` or `[`.
- A million ranges on 100 MB (2 s), 100,000 samples on it (20 s, or 36 s if none fits), 100,000 shuffled JSON edits on 10 MB (0.4 s), and one line of 12 MB (0.7 s).

### Bug
**A repeated name that's nested very deeply in a JSON edit doesn't stop the run.** No real tool is likely to write this.

    python3 -c 'p = """{"line":0,"character":0}"""; print("""[{"range":{"start":%s,"end":%s},"newText":"x","z":%s{"a":1,"a":2}%s}]""" % (p, p, "[" * 98, "]" * 98))' > deep.json
    textpos carry examples/text.txt deep.json --from byte 0

It should stop with exit code 2, since TICKET.md and NOTES.md say that a repeated name "anywhere in a JSON edit" does. It answers `1`, with exit code 0. With 97 in place of 98, it stops as it should.

### For the owner to decide
These follow README.md or NOTES.md, but each can give a user the wrong place with exit code 0. In 1 to 4, the command is `convert FILE --from-samples SAMPLES --to byte PLACE`.

1. **An untried tab setting is mistaken for one that's tried.** The file is `\tone\nab\tcdefg\n`, and the sample is `0:4-0:7 one`. `1:6` gives 10, but for a tool with `tabs=fixed-4` it's 8. Standard error raises no doubt about tabs. Should fixed tabs be tried by default, or the remarks say that they weren't?
2. **Ranges are answered though no sample shows how they end.** The file is `one two\n`, and the sample is `0:4 two`. `0:4-0:6` gives `4-6`, but for a tool with inclusive ends it's `4-7`. Only standard error warns, which a script won't see. Should the range be `ambiguous`?
3. **`line:` with `crlf=1` isn't tried if the samples are just words.** The file is `é😀 end\r\nx\r\n`, and the samples are `0:4-0:6 end` and `0:1-0:2 😀`. One convention is named, and `0:0-0:7` gives `0-11`, which splits the CR LF. With `crlf=1`, which fits as well, it's `0-12`. Should a remark say so?
4. **A range in columns takes in a zero-width space after it.** The file is `foo<U+200B> bar\n`, the samples are `0:0-0:3 foo` and `0:4-0:7 bar`, and `--widths` is examples/widths.txt. `0:0-0:3` gives `0-6`, though its own sample says that it covers `0-3`. An edit in columns removes that space too. This was settled before `--from-samples` existed.
5. **A JSON place that's one past a line's text is refused with LF, but accepted with CR LF.** Replace `0:0` to `0:4` with `X`. In `abc\ndef\n` that stops the run. In `abc\r\ndef\r\n` it removes the CR, and bytes `5-8` are carried to `2-5`. The protocol would keep the CR, which gives `3-6`. Should it be refused too?
6. **A lone CR ends no line.** In `ab\rcd\nef\n`, `1:0` in `line:utf16` gives byte 6, where the protocol means 3. This is settled already.

Two smaller things that no document covers:
- With `--from-samples` twice, the first file is ignored without a word, so a convention that it rules out can be named.
- A JSON list of edits that starts with a byte order mark is refused with "expected a position", though samples, places and widths may start with one.
