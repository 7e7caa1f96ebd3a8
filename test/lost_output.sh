#!/bin/sh
# The built program, $PROGRAM, exits with 3 if its answers can't be written.
set -u

if [ ! -c /dev/full ]; then
  echo "there's no /dev/full" > "$SKIP_FILE"
  exit 0
fi

echo word > text
"$PROGRAM" convert text --from byte --to char 0 > /dev/full 2> errors
[ $? -eq 3 ] && grep -q '^textpos: output was lost' errors
