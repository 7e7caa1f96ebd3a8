# Reviews

## 2027-01-08, of 4516338
One minor bug was found, which moves no place.

### What was tried
- All three commands and `--from-samples` against a separate Python model, on about 22,000 drawn texts. They had tabs, CR LF, lone CRs, byte order marks, NULs, and wide and zero-width characters, in every kind of convention, with plain, batched and JSON edits. No answer, kind of warning or exit code differed.
- Empty and cut-off files, links, pipes, closed and full output, the largest numbers, the program's output as its input, malformed and deep JSON, odd tables of widths, and edit text that looks like `#`, `---` or `[`.
- A million ranges on 100 MB (2 s), 100,000 samples on it (20 s, or 36 s if none fits), 100,000 shuffled JSON edits on 10 MB (0.4 s), and one line of 12 MB (0.7 s).

### Bug
**A repeated name that's nested very deeply in a JSON edit doesn't stop the run.** No real tool is likely to write this.

    python3 -c 'p = """{"line":0,"character":0}"""; print("""[{"range":{"start":%s,"end":%s},"newText":"x","z":%s{"a":1,"a":2}%s}]""" % (p, p, "[" * 98, "]" * 98))' > deep.json
    textpos carry examples/text.txt deep.json --from byte 0

It should stop with exit code 2, since TICKET.md and NOTES.md say that a repeated name "anywhere in a JSON edit" does. It answers `1`, with exit code 0. With 97 in place of 98, it stops as it should.

### For the owner to decide
These follow README.md or NOTES.md, but each can give a user the wrong place with exit code 0. In 1 to 4, the command is `convert FILE --from-samples SAMPLES --to byte PLACE`.

1. **An untried tab setting is mistaken for one that's tried.** The file is `\tone\nab\tcdefg\n`, and the sample is `0:4-0:7 one`. `1:6` gives 10, but for a tool with `tabs=fixed-4` it's 8. Standard error raises no doubt about tabs. Should fixed tabs be tried by default, or the remarks say that they weren't?
2. **Ranges are answered though no sample shows how they end.** The file is `one two\n`, and the sample is `0:4 two`. `0:4-0:6` gives `4-6`, but for a tool with inclusive ends it's `4-7`. Only standard error warns, which a script won't see. Should the range be `ambiguous`?
3. **`line:` with `crlf=1` isn't tried if the samples are just words.** The file is `é😀 end\r\nx\r\n`, and the samples are `0:4-0:6 end` and `0:1-0:2 😀`. One convention is named, and `0:0-0:7` gives `0-11`, which splits the CR LF. With `crlf=1`, which fits as well, it's `0-12`. Should a remark say so?
4. **A range in columns takes in a zero-width space after it.** The file is `foo<U+200B> bar\n`, the samples are `0:0-0:3 foo` and `0:4-0:7 bar`, and `--widths` is examples/widths.txt. `0:0-0:3` gives `0-6`, though its own sample says that it covers `0-3`. An edit in columns removes that space too. This was settled before `--from-samples` existed.
5. **A JSON place that's one past a line's text is refused with LF, but accepted with CR LF.** Replace `0:0` to `0:4` with `X`. In `abc\ndef\n` that stops the run. In `abc\r\ndef\r\n` it removes the CR, and bytes `5-8` are carried to `2-5`. The protocol would keep the CR, which gives `3-6`. Should it be refused too?
6. **A lone CR ends no line.** In `ab\rcd\nef\n`, `1:0` in `line:utf16` gives byte 6, where the protocol means 3. This is settled already.

Two smaller things that no document covers:
- With `--from-samples` twice, the first file is ignored without a word, so a convention that it rules out can be named.
- A JSON list of edits that starts with a byte order mark is refused with "expected a position", though samples, places and widths may start with one.

## 2027-01-08, of 23371b1
This looked where the review above didn't, and found no new bug. That review's bug is still there.

### What was tried
- Real tools in place of a model. Ranges from gcc (columns and bytes), rustc (characters and bytes) and Python's `ast` and `re` went through `--from-samples`, with 1, 3 and 15 samples, on files with tabs, accents, emoji, CR LF and byte order marks. Of 12,960 places, every answer was right, and every `ambiguous` listed the right one.
- 15,000 drawn escapes and scraps of JSON against Python's parser, in quoted text, `newText` and ignored fields. Only the known bug differed. Also 17 odd spaces and control characters at each part of an edit's line.
- Odd options and file names, `..` after a link, slow non-blocking pipes, output cut by a size limit, a file emptied during a run, repeated lines and samples, and a file as its own samples or edits.
- Offsets past 2^31 in 2.2 GB (28 s), 100,000 places in 64 fitting conventions on 10 MB (10 s), and 200,000 places through 20,000 batches (13 s). Under a second each: all 510 tab settings, a width for every code point, a million accents in a row, 300,000 insertions at one place, and an edit with 500,000 fields.

### For the owner to decide
No document rules these out, but each gives a user the wrong place with exit code 0. Files that aren't described are in examples/.

1. **JSON edits count a byte order mark, even if `--from` says `bom=0`.** The file is `<U+FEFF>a;b\n`, and a JSON edit inserts `\n` at `0:2`. An editor that hides the mark means after the `;`, which stays at `0:1-0:2`. But `carry FILE EDITS --from line:utf16,bom=0 0:1-0:2` gives `1:0-1:1`, with no warning. `--edits-in line:utf16,bom=0` gives the right answer. Should a JSON edit on the first line of such a file need `--edits-in`?
2. **Without `--widths`, gcc's columns are taken for characters.** The file is `/*éé*/int a=one;\n/*語*/int b=two;\n`, and the sample is `1:13 one`. gcc puts `two` at `2:13`, which is byte 32. `convert FILE --from-samples SAMPLES --to byte 2:13` gives 33. Only standard error says that columns weren't tried. Is that enough for a script?
3. **A sample that's a string literal loses its quotes, and can then fit the wrong base.** The file is `x = "abc";\n`, and a tool that counts from 1 gives the sample `1:5 "abc"`. Only conventions with offsets from 0 are named, so `1:1` converts to byte 1 and not 0. It has to be written `"\"abc\""`, but README.md explains quoting only for edits. Should it say so for samples?
4. **A joined emoji is as wide as its parts.** The file is `a👩<U+200D>💻 bcd\n`, and the table has `1F300..1FAFF 2` and `200D 0`. `--from line:column --to byte 0:5` gives 12, but an editor that draws one emoji means 14. Should a column after a joiner get a warning?
5. **A comment after a bare edit is inserted as text,** though a table of widths may have one there. In text.txt and `line:utf16`, `0:1-0:5 tea # rename` carries `0:9` to `0:17`, and not `0:8`. Should README.md warn of it?
6. **A second `--widths` silently replaces the first,** as a second `--from-samples` does. `convert text.txt --from byte --to line:column --widths widths.txt 12` gives `0:16`. Adding a second table with just `8A9E 2` gives `0:15`. Should a repeat be refused?

One smaller thing: with inclusive ends, an empty range at the start of a line has to end on the line before. In `ab\ncd\n` and `line@1:char@1,end=last-char`, `2:2-2:1` and `2:1-1:3` are answered, but `2:1-2:0` is refused as out of range.
