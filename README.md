# textpos

textpos is a command for people who write or debug editor plugins, and whose underlines drift on any line that has a tab, an accent or an emoji. That happens because tools count positions in different units: bytes, sixteen-bit units, characters or screen columns. textpos works out how a tool is counting, and converts its positions to the units that you need. It can also carry positions through a list of edits. A position that falls inside a character is reported, and never silently moved.

To follow the examples, build it and go to `examples/`.

    $ stet build -o tmp/textpos
    $ export PATH="$PWD/tmp:$PATH"
    $ cd examples

## Find out how a plugin counts, and convert its places

Say that a plugin underlines words in `text.txt`, whose first line starts with a tab.

    $ cat text.txt
    	café 😀 end
    second 語 line

Your editor counts characters, and the underline for `end` is one too far to the right. Write down a few *samples*, each with a range that the plugin reported and the word that it should cover. Then ask `detect` which *convention*, or way of counting, explains them all. `widths.txt` says how wide each character is on the screen, so that columns can be tried too.

    $ cat samples.txt
    0:1-0:5 café
    0:9-0:12 end
    1:9-1:13 line
    $ textpos detect text.txt samples.txt --widths widths.txt
    line:utf16
    1 of the 348 conventions that were tried explains every sample.

So the plugin gives a line and then an offset in sixteen-bit units, both counted from 0, and the emoji takes two of those. `convert` turns its ranges into characters, either by that name or straight from the samples.

    $ textpos convert text.txt --from line:utf16 --to line:char 0:9-0:12
    0:9-0:12	0:8-0:11
    $ textpos convert text.txt --from-samples samples.txt --to line:char --widths widths.txt 0:9-0:12
    0:9-0:12	0:8-0:11
    line:utf16
    1 of the 348 conventions that were tried explains every sample.

Before you rely on an answer for your own tool, read [Limits](#limits).

### More about `detect`

A sample can also be a single position and the word that starts there. Every convention that fits is printed, in the form that `--from` takes (see [Conventions](#conventions)). Standard error says what's still open and which sample would help, or which samples nothing explains. Tabs are tried as one unit, and with the six usual settings, which are 2, 4, 8, fixed-2, fixed-4 and fixed-8, in that order. To try others in place of those six, repeat `--tabs`, as in `--tabs 3 --tabs fixed-4`.

### More about `--from-samples`

`convert` takes `--from-samples SAMPLES` in place of `--from`. It tries the conventions that `detect` would, with the same `--widths` and `--tabs`. `--tabs` has no effect on `--to`, and is refused without `--from-samples`.

Only the answers go to standard output. Standard error has each convention that fits, one on each line, and then `detect`'s remarks. If none fits, there are no answers, and the exit code is 2.

If several fit, a place is answered only if they all agree on it. Otherwise it gets `-`, and the different things that they make of it.

    $ cat few_samples.txt
    0:1-0:5 café
    1:9-1:13 line
    $ textpos convert text.txt --from-samples few_samples.txt --to byte 0:6 0:9 2>/dev/null
    0:6	7
    0:9	-	ambiguous: 12; or 13

If no sample is a range, every range that you ask about, valid or not, gets `-` and `ambiguous: no sample shows how ranges end`. Positions are still answered.

## Convert between conventions that you know

Give `convert` the convention that your places are in, and the one that you want.

    $ textpos convert text.txt --from line:utf16 --to byte 0:9-0:12 0:7
    0:9-0:12	12-15
    0:7	-	0:7 is inside U+1F600, between 0:6 and 0:8
    $ textpos convert text.txt --from byte --to line@1:column@1,tabs=4 --widths widths.txt 12
    12	1:13

A *place* is a position (`17` or `3:5`) or a range (`17-21` or `3:5-3:9`). If you give none, they're read from standard input, one on each line. Each gets a line of tab-separated fields: the place, its answer or `-`, and any trouble. An answer that wouldn't convert back, such as the column between a letter and its combining accent, is marked `inexact`.

## Carry places through edits

`carry` says where places in a file end up once a list of edits has been made.

    $ cat edits.txt
    0:0 "// title\n"
    1:1-1:5 tea
    $ textpos carry text.txt edits.txt --from line:utf16 0:9-0:12 0:1-0:5 0:3
    0:9-0:12	1:8-1:11
    0:1-0:5	1:1-1:4	changed: the edit on line 2 altered its text
    0:3	-	lost: the edit on line 2 replaced the text around it

An edit is a place and its new text, which is bare or a JSON string (`""` deletes). In a plain list like this, each edit refers to the text that the ones before it left. The file isn't changed. `--edits-in` and `--to` give the edits and the answers their own conventions. Text inserted at either end of a range stays outside it. A position goes after text that's inserted exactly at it, unless you pass `--side before`. If several edits between them part a position from the text on both of its sides, it still gets an answer, which is marked `changed`.

### Batches

A formatter or a rename gives edits that all refer to the same text. With `--batches`, a line of just `---` parts one batch from the next. Every edit is read in the text as it was before its batch, and the batch is made all at once.

    $ cat batches.txt
    0:0 "// title\n"
    0:1-0:5 tea
    ---
    2:0-2:6 last
    $ textpos carry text.txt batches.txt --batches --from line:utf16 0:9-0:12 1:9-1:13 0:3
    0:9-0:12	1:8-1:11
    1:9-1:13	2:7-2:11
    0:3	-	lost: the edit on line 2 replaced the text around it

The edits of a batch can be listed in any order, except that insertions at one place appear as they're listed. They come after the new text of a range that ends there, and before that of one that starts there. For blame, a batch's edits count in the order of the text. If two edits replace a character in common, or one is an insertion strictly inside the other, they overlap, and the run stops with exit code 2.

### JSON

A list of edits that starts with `[` is in the Language Server Protocol's form. An array of edits is one batch, with or without `--batches`, and an array of such arrays is several.

    $ cat edits.json
    [
      {"range": {"start": {"line": 0, "character": 0}, "end": {"line": 0, "character": 0}}, "newText": "// title\n"},
      {"range": {"start": {"line": 0, "character": 1}, "end": {"line": 0, "character": 5}}, "newText": "tea"}
    ]
    $ textpos carry text.txt edits.json --from byte 12-15 1-6
    12-15	19-22
    1-6	10-13	changed: edit 2 altered its text

Its places are `line:utf16` unless you pass `--edits-in`, whatever `--from` says. Other fields are ignored. Messages count the edits from 1, through all the batches. Unlike in the protocol, a CR by itself ends no line.

A JSON edit that starts or ends between a CR and its LF, in the text before its batch, is past the end of its line. That stops the run with exit code 2, whatever `--edits-in` says. Other edits, and the places that you ask about, may be there.

The edits can't show whether a byte order mark was counted. So if the file starts with one, and any JSON edit in any batch starts on line 0, the run stops with exit code 2 unless you pass `--edits-in`. Give `line:utf16,bom=0` if your editor hides the mark, and `line:utf16` if it counts it.

## Conventions

A convention is `UNIT` for offsets from the start of the file, or `line:UNIT`. The units are `byte`, `utf16`, `char` (a code point) and `column`. Counting starts at 0, or at 1 for a part that's followed by `@1`. Options follow commas.

| Option | Meaning |
|-|-|
| `tabs=4` | A tab reaches the next multiple of 4. Columns default to 8, and other units count a tab as one. This needs `line:`, as columns do. |
| `tabs=fixed-4` | A tab is always 4 wide. |
| `crlf=1` | CR LF counts as one. |
| `bom=0` | A byte order mark at the start isn't counted. |
| `end=last-unit` | A range ends on its last unit, and not just after it. |
| `end=last-char` | A range ends at the start of its last character. |

So the Language Server Protocol's default is `line:utf16`, and a Python string index is `char`. But that protocol also ends a line at a CR by itself, and no convention here does.

Columns need `--widths FILE`. Each line has a hexadecimal code point or range and a width, as in `0300..036F 0`. Other characters are one column wide. In every list, blank lines and lines that start with `#` are skipped.

Giving `--widths` or `--from-samples` twice, even with the same file, is refused with exit code 2. To use two tables or two lists of samples, put them in one file.

## Exit codes

Exit code 0 means that every place was answered without trouble, or that `detect` found a convention. 1 means that a place had trouble, or that `detect` found none. 2 is for input that can't be used, such as samples for `convert` that nothing fits, and 3 for lost output. A closed pipe, as after `| head`, ends it quietly with 141.

## Limits

**What the search can miss.** In these cases, a name from `detect` or an answer from samples can be wrong for your tool, even with exit code 0.
- Your tool counts columns, as gcc does, and you gave no `--widths`. Only standard error says that they weren't tried.
- Its tab setting wasn't tried. Sizes other than 1, 2, 4 and 8 are tried only if `--tabs` lists them, and giving `--tabs` drops the usual six settings.
- It has inclusive ends, no sample is a range, and you copy a name from `detect` to read ranges with. `--from-samples` doesn't answer those.
- It uses `line:` with `crlf=1`, and no sample's text ends with a CR or an LF. That affects only the places just after a CR or an LF.

**What samples can't settle.** If every tab in the file leads its line, no sample can tell `tabs=N` from `tabs=fixed-N`, so both are named. To follow `detect`'s advice about tabs, you need a file that has a tab in the middle of a line.

**What's taken as written.** These can also give a place that you didn't mean, with exit code 0.
- A sample that starts with `"` is read as a JSON string, as an edit's text is. So write the string literal `"abc"` as `"\"abc\""`, or it loses its quotes and can fit the wrong convention.
- A `#` after the bare text of an edit or a sample is part of that text, and not a comment.
- A column that's shared by zero-width characters means the place after them. So a range or an edit in columns takes in a zero-width space that follows it.
- An emoji that's joined from several is as wide as their sum, though an editor may draw it as one.
- A CR by itself ends no line, though it does in the Language Server Protocol.

**What's refused.** A file of JSON edits that itself starts with a byte order mark is refused, with exit code 2 and a message that a position was expected. Save it without the mark.

## What's proved and what's tested

The compiler proves the rules below for every text and convention. The rest of the program is only tested, as the end of this section says.

**Converting**
- An answer names the same place as the position or range that was given, so one inside a character is never moved.
- A place is refused only if it names nothing in the text, or if it's to get an inclusive end and nothing is counted before that end.
- An answer is inexact just when it would be read as another place. Every other answer converts back to what was given, even in columns.
- Among bytes, sixteen-bit units and characters, a place always converts back exactly, whatever the line endings. That leaves out `crlf=1` and `bom=0`, which skip a character, and an inclusive end for the empty range at the start of the file.

**Carrying, through any batches of edits** (in a plain list, each edit is a batch)
- Each edit is made once, at its place in the text that the earlier batches left. Places are read in the original text, and answers are counted in the final one.
- A batch is refused just when one of its places isn't in that text, two of its edits overlap, or a JSON edit starts or ends inside a CR LF there.
- However a batch's edits are listed, a place ends up after the same number of characters, and is `changed` or `lost` in the same cases.
- If an answer isn't marked `changed` or `inexact`, a range covers the same text as before, and a position or an empty range has the same neighbor on at least one side. The start or the end of the file can be that neighbor.
- A place is lost just when one edit replaces the text around it, or around one of its ends. Otherwise it's changed just when an edit removes or inserts text inside the range, or when edits part a position or an empty range from both of its neighbors. The first edit at fault is the one that's blamed.
- If there's just one edit, a position that isn't lost keeps all of the text on one side of it. A range is then marked `changed` only if its text differs, or the edit put back just what it removed.

**Detecting**
- A convention is named just when it's tried and explains every sample.
- If your tool's convention explains every sample, it's named, though without any option that can't show in this file and these samples. That name writes this file's places as your tool does. The exceptions are under *What the search can miss*, above.

**Converting from samples**
- The run is refused just when `detect` would name no convention.
- An answer names the same place as the one that was given, in every convention that `detect` would name. Unless it's marked inexact, it's read back as that place.
- The same goes for your tool's own convention, if it explains every sample, whatever options they don't show. The exceptions are under *What the search can miss*.
- A range is answered only if a sample is a range. Apart from that, a place goes unanswered only if a convention that `detect` would name can't convert it, or two of them give different answers.

**Only tested.** The proofs start once the inputs have been read, and stop before the answers are printed. They leave out:
- Reading the file, the command line, conventions, places, edits (JSON and `---` included), samples and the table of widths, and passing on options such as `--tabs`. The proofs take each character's width as given.
- Which tab settings are tried without `--tabs`, that a second `--widths` or `--from-samples` is refused, and that JSON edits on the line of a byte order mark are refused without `--edits-in`.
- That reordering a batch leaves the same final text, and so the same answers in lines and other units.
- That each place gets one line, in order, and that the commands refuse no more places or batches than the rules above do.
- That an answer from samples is marked inexact only if it is in one of the conventions.
- All that's printed, including the names of conventions, the reason for a refusal and `detect`'s advice, and the exit codes.

The tests run all three commands against slow models, on drawn texts in every kind of convention, and against Python's encoders and worked examples. One follows `detect`'s advice until a single convention is left, and one compares `--from-samples` with running `detect` and then `convert` on each name. The proofs are about runs that finish. Arithmetic and indexes that aren't proved safe are checked as it runs.

## Speed and memory

The file is held in memory, at about five bytes for each of its own. On 100 MB, converting a million ranges takes a few seconds. Detecting from 100,000 samples takes about 15 seconds, or 50 if nothing fits. Converting from samples takes about as long as detecting, and then converting once for each convention that fits. Carrying 100,000 places through one batch of 100,000 edits on 10 MB takes under a second. Each batch counts the file again, at about 2 ms for each megabyte, and so does each edit of a plain list.

## Working on the code

Before a change lands, it has to pass `stet prove --thorough` and `stet test --thorough --scripts`. NOTES.md has the rules that must always hold, and the finer points of behavior.

- src/main.stet reads the command line and the files. Each command has a module in src/commands/, with its claims, and its tests are beside it.
- The claims are stated against definitions that are kept apart from the code that they check. Those are in src/meaning.stet and src/journey.stet, and at the ends of the modules that they're about.
- src/proofs/ has the files of lemmas, each of which is a part of the module that it's about. A few shorter lemmas follow their module's definitions.
- src/testing/ has the slow models and the helpers that tests share. The scripts in test/ run the built program.
