#!/bin/sh
# Runs each command of the built program, $PROGRAM, on a file of 18 MB that's all one line.
set -eu

# Each repeat is 18 bytes, 15 sixteen-bit units and, with a tab stop every 8, 16 columns.
yes "$(printf '\tcaf\303\251 \360\237\230\200 word; ')" | head -n 1000000 | tr -d '\n' > text
echo '1F600 2' > widths

seq 0 150 15000000 > places
"$PROGRAM" convert text --from utf16 --to byte < places | cut -f 2 > answers
seq 0 180 18000000 | cmp - answers

seq 0 15 285 | sed 's/$/ é/' | sort -rn > edits
"$PROGRAM" carry text edits --from utf16 --to byte 15000000 > answers
printf '15000000\t18000040\n' | cmp - answers

# Fixed tabs of 8 also put a word at 16,000,000, so the last sample rules them out.
printf '0:16000000-0:16000004 word\n0:8-0:12 café\n0:32-0:36 word\n' > samples
"$PROGRAM" detect text samples --widths widths > answers
# The emoji is two units and two columns, so these can't be told apart here.
printf 'line:utf16,tabs=8\nline:column,tabs=8\n' | cmp - answers

# These are the starts of every tenth "word", which both of those conventions agree on.
seq 16 160 16000000 | sed 's/^/0:/' > places
"$PROGRAM" convert text --from-samples samples --widths widths --to byte < places | cut -f 2 > answers
seq 12 180 18000000 | cmp - answers
