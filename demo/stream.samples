# address count
1 62
2 80
3 82
4 114
5 99
6 157
7 11
8 36
10 83
11 921
12 1111
13 1118
14 913
15 515
16 241
20 69
21 108
22 132
23 8
24 21
25 25
26 12
27 86
28 98
29 313
