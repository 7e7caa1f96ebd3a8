# A short table for the examples. For real work, list the widths that your editor uses.
0300..036F    0  # combining accents
200B..200D    0  # zero-width space and joiners
FE00..FE0F    0  # variation selectors
FEFF          0  # byte order mark
3041..30FF    2  # kana
4E00..9FFF    2  # CJK ideographs
AC00..D7A3    2  # Hangul syllables
1F600..1F64F  2  # emoji faces
