# textpos

Converts positions in a UTF-8 file among bytes, sixteen-bit units, characters and screen columns, carries them through edits, and works out how a misbehaving editor plugin is counting.

Build it with `stet build`, which writes `tmp/main`. The examples call that `textpos`, and run in `examples/`, where `text.txt` has the lines `<tab>café 😀 end` and `second 語 line`.

## Convert

    $ textpos convert text.txt --from line:utf16 --to byte 0:9-0:12 0:7
    0:9-0:12	12-15
    0:7	-	0:7 is inside U+1F600, between 0:6 and 0:8
    $ textpos convert text.txt --from byte --to line@1:column@1,tabs=4 --widths widths.txt 12
    12	1:13

A *place* is a position (`17` or `3:5`) or a range (`17-21` or `3:5-3:9`). If you give none, they're read from standard input, one on each line. Each gets a line of tab-separated fields: the place, its answer or `-`, and any trouble. An answer that wouldn't convert back, such as the column between a letter and its combining accent, is marked `inexact`.

## Carry through edits

    $ cat edits.txt
    0:0 "// title\n"
    1:1-1:5 tea
    $ textpos carry text.txt edits.txt --from line:utf16 0:9-0:12 0:1-0:5 0:3
    0:9-0:12	1:8-1:11
    0:1-0:5	1:1-1:4	changed: the edit on line 2 altered its text
    0:3	-	lost: the edit on line 2 replaced the text around it

An edit is a place and its new text, which is bare or a JSON string (`""` deletes). Each edit refers to the text that the ones before it left. The file isn't changed. `--edits-in` and `--to` give the edits and the answers their own conventions. Text inserted at either end of a range stays outside it. A position goes after text that's inserted exactly at it, unless you pass `--side before`. If several edits between them part a position from the text on both of its sides, it still gets an answer, which is marked `changed`.

## Detect a convention

    $ cat samples.txt
    0:1-0:5 café
    0:9-0:12 end
    1:9-1:13 line
    $ textpos detect text.txt samples.txt --widths widths.txt
    line:utf16
    1 of the 204 conventions that were tried explains every sample.

A sample is a range that the tool reported and the word that it should cover, or a position and the word that starts there. Every convention that fits is printed, in the form that `--from` takes. Standard error says what's still open and which sample would help, or which samples nothing explains. Tabs are tried as one unit and with stops every 2, 4 and 8. To try other settings, repeat `--tabs`, as in `--tabs 3 --tabs fixed-4`.

## Conventions

A convention is `UNIT` for offsets from the start of the file, or `line:UNIT`. The units are `byte`, `utf16`, `char` (a code point) and `column`. Counting starts at 0, or at 1 for a part that's followed by `@1`. Options follow commas.

| Option | Meaning |
|-|-|
| `tabs=4` | A tab reaches the next multiple of 4. Columns default to 8, and other units count a tab as one. This needs `line:`, as columns do. |
| `tabs=fixed-4` | A tab is always 4 wide. |
| `crlf=1` | CR LF counts as one. |
| `bom=0` | A byte order mark at the start isn't counted. |
| `end=last-unit` | A range ends on its last unit, and not just after it. |
| `end=last-char` | A range ends at the start of its last character. |

So the Language Server Protocol's default is `line:utf16`, and a Python string index is `char`.

Columns need `--widths FILE`. Each line has a hexadecimal code point or range and a width, as in `0300..036F 0`. Other characters are one column wide. In every list, blank lines and lines that start with `#` are skipped.

## Exit codes

0 means that every place was answered without trouble, or that a convention fits. 1 means that a place had trouble, or that none fits. 2 is for input that can't be used, and 3 for lost output.

## What's proved and what's tested

These are proved for every text and convention, against the definitions at the end of src/counting.stet and in src/meaning.stet:
- A converted position or range names the same place as the one that was given, so one inside a character is never moved. A single position is refused only if it isn't on a character boundary.
- Byte, sixteen-bit and character positions convert back exactly at every character boundary, whatever the line endings. That leaves out `crlf=1` and `bom=0`, which skip a character.
- A convention is named only if it explains every sample, and every one that's tried and does so is named.
- An edit loses a place only if it replaces the text around the position, or around an end of the range. Otherwise a position keeps all the text on one side of it, and a range covers the same text unless the edit is found to alter it.

These are only tested, against a slow model, Python's encoders and worked examples: that valid ranges are accepted and convert back, following a whole list of edits and reporting what they changed, marking inexact answers, the choice of conventions to try, reading the inputs (the width table too), and all that's printed. Arithmetic and indexes that aren't proved safe are checked as it runs.

The file is held in memory, at about five bytes for each of its own. On 100 MB, converting a million ranges or detecting from 100,000 samples takes 10 to 20 seconds. Each edit counts the file again, at about 2 ms for each megabyte.
