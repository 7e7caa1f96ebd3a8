0:0 "// title\n"
1:1-1:5 tea
