0:0 "// title\n"
0:1-0:5 tea
---
2:0-2:6 last
