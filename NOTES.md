# Notes

## Open questions about the spec
- **What is a character?** We take it to be a Unicode code point. So the place between a letter and its combining accent is a character boundary, and so is the place between CR and LF. No convention counts grapheme clusters.
- **Which text does an edit's range refer to?** We take it to be the text that the edits before it left, as in an editor's change events, and not the original file.
- **Which place does a column mean, if zero-width characters give it several?** We take the one after them, so that an accent stays with its letter. There's no warning, so a range or an edit in columns also takes in a zero-width space that follows it.
- **Is a position in trouble if separate edits replace the text on each side of it?** We take rule 3 to say so. It stays at the edge between them and is marked `changed`, so the exit code is 1. Text that's inserted between a position and its neighbor parts them too.
- **Does a CR by itself end a line?** We take "either line ending" to mean LF and CR LF, so it's an ordinary character. The Language Server Protocol does end a line there, and an option could follow it.
- **How long may a list of edits be?** We take it to be short if the file is large, since each edit counts the file again. A formatter's thousands of edits to many megabytes would need the text to be kept in pieces.

## Rules that must always hold
1. A position inside a character, or outside its line or the file, is reported. It's never moved to a nearby place.
2. A byte, sixteen-bit or character offset converts back exactly at every character boundary, with LF or CR LF.
3. A position that's carried through edits stays beside the same text. If the text around it was replaced, I'm told so.
4. A convention is named only if it explains every one of my samples.
5. Every convention that's tried and explains all my samples is named, so a guess is never passed off as the only answer.

## Other rules that a user would notice
- A line ends at LF. A CR before it belongs to that line, and takes no column.
- A file that ends with a line ending has an empty last line, whose start is a valid position.
- A column or a `crlf=1` offset that's shared by both sides of the CR in a CR LF means the place before the CR.
- A sample fits if its word is at any of the places that share its position.
- A width is for one code point, so an emoji that's joined from several is as wide as their sum. The table's entries for a tab and for line endings are ignored.
- Widths are from 0 to 255 and tab sizes from 1 to 255. A table that lists a character twice is refused.
- With an inclusive end, an empty range ends just before it starts, as in `5-4`. At the start of the file it can't be written.
- A refusal gives the boundaries near a position as plain positions, even if it was an inclusive end.
- An edit whose own place is invalid stops the run with exit code 2, since no answer after it could be trusted.
- The text of an edit or a sample is taken as written, and its line endings aren't changed to match the file's. Bare text loses the whitespace around it.
- A position at either edge of replaced text stays at that edge. An empty range moves as a position does. The start and the end of the file count as its neighbors.
- `changed` and `lost` go by what the edits touched, and not by comparing texts. So they're reported even if the same text was put back, or an insertion was undone.
- `detect` refuses an empty list of samples, and never names a near miss.
- `detect` tries tab settings and `bom=0` only if the file has a tab or a byte order mark. With no tab, columns are named with `tabs=8`, whatever `--tabs` says. It tries `crlf=1` only if the file has a CR LF, and never for columns. With `line:`, a sample also has to be empty, start with LF, or end with CR or LF.
- A file that isn't valid UTF-8 is refused.
