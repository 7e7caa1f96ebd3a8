0:1-0:5 café
1:9-1:13 line
