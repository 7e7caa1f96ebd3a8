# Notes

## Open questions about the spec
- **What is a character?** We take it to be a Unicode code point. So the place between a letter and its combining accent is a character boundary, and so is the place between CR and LF. No convention counts grapheme clusters.
- **Which text does an edit's range refer to?** We take it to be the text that the edits before it left, as in an editor's change events, and not the original file.
- **Which place does a column mean, if zero-width characters give it several?** We take the one after them, so that an accent stays with its letter.

## Rules that must always hold
1. A position inside a character, or outside its line or the file, is reported. It's never moved to a nearby place.
2. A byte, sixteen-bit or character offset converts back exactly at every character boundary, with LF or CR LF.
3. A position that's carried through edits stays beside the same text. If the text around it was replaced, I'm told so.
4. A convention is named only if it explains every one of my samples.
5. Every convention that's tried and explains all my samples is named, so a guess is never passed off as the only answer.
