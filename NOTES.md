# Notes

## Open questions about the spec
None.

## Rules that must always hold
1. A position inside a character, or outside its line or the file, is reported. It's never moved to a nearby place.
2. A byte, sixteen-bit or character offset converts back exactly at every character boundary, with LF or CR LF.
3. A place that's carried through edits, one at a time or in batches, stays beside the same text, or I'm told that it didn't.
4. The order in which a batch's edits are listed never changes where a place goes or whether I'm warned, except among insertions at one place.
5. No edit is ever dropped, trimmed or moved to make it fit. The run stops with exit code 2 if an edit's place is invalid, two edits of a batch overlap, or a JSON edit starts or ends inside a CR LF.
6. A convention is named only if it explains every one of my samples. Every one that's tried and does so is named, so a guess is never passed off as the only answer.
7. An answer from samples is the one that I'd get by running `detect` and then `convert` myself, whichever of its names I chose. A range is answered only if one of the samples is a range.
8. Every place gets one line, in the order that I gave them, unless the whole run is refused.
9. No file of samples or widths that I give is silently ignored.

## Other rules that a user would notice

### Files and places
- A file that isn't valid UTF-8 is refused.
- The places between a letter and its combining accent, and between CR and LF, are character boundaries.
- A line ends at LF. A CR before it belongs to that line, and takes no column.
- A file that ends with a line ending has an empty last line, whose start is a valid position.
- A column or a `crlf=1` offset that's shared by both sides of the CR in a CR LF means the place before the CR.
- Widths are from 0 to 255 and tab sizes from 1 to 255. A table that lists a character twice is refused, and its entries for a tab and for line endings are ignored.
- With an inclusive end, an empty range ends just before it starts, as in `5-4`. At the start of a line, it ends on the line before.
- A refusal gives the boundaries near a position as plain positions, even if it was an inclusive end.

### Edits
- The text of an edit or a sample is taken as written, and its line endings aren't changed to match the file's. Bare text loses the whitespace around it.
- Whitespace around `---` is ignored, as on any line of a list.
- In a batch, an insertion of no text alters nothing, but still overlaps a range that it's strictly inside.
- A batch's invalid places are reported before its overlaps. Of several overlaps, the first in the text is named.
- A position at either edge of replaced text stays at that edge. An empty range moves as a position does.
- Text that's inserted between a position and its neighbor parts them, as removing the neighbor does.
- `changed` and `lost` go by what the edits touched, and not by comparing texts. So they're reported even if the same text was put back, or an insertion was undone.

### JSON edits
- `line` and `character` are whole numbers with no fraction or exponent, so `1.0` is refused. So is an array that mixes edits with batches. A syntax error is named by its byte, and not by an edit.
- Half of a surrogate pair or a repeated name, anywhere in an edit, stops the run, even in a field that's ignored. A repeated name may pass in an object that's nested more than 100 deep, counting the list's own arrays, where it moves no place.
- JSON places have lines, so an `--edits-in` for them needs `line:`. One that's past the end of its line is refused, though the protocol would move it back.
- Only the file as it's given decides whether they need `--edits-in` for a byte order mark. One that an earlier batch brings to the start is counted as a character.

### Samples
- An empty list of samples is refused.
- A sample fits if its word is at any of the places that share its position.
- `detect` tries tab settings and `bom=0` only if the file has a tab or a byte order mark. With no tab, columns are named with `tabs=8`, whatever `--tabs` says. It tries `crlf=1` only if the file has a CR LF, and never for columns. With `line:`, a sample also has to be empty, start with LF, or end with CR or LF.
- With `--from-samples`, a place that some conventions answer and others refuse is ambiguous. One that they all refuse gets each different reason, but a wrong form is told just once. An answer that they agree on is inexact if it is for any of them.
