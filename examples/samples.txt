0:1-0:5 café
0:9-0:12 end
1:9-1:13 line
