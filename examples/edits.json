[
  {"range": {"start": {"line": 0, "character": 0}, "end": {"line": 0, "character": 0}}, "newText": "// title\n"},
  {"range": {"start": {"line": 0, "character": 1}, "end": {"line": 0, "character": 5}}, "newText": "tea"}
]
