hour,heat wave,autumn storm,ice storm
1,41,19,-3
2,41,19,-3
3,41,19,-3
4,40,18,-3
5,39,18,-4
6,38,17,-4
7,36,16,-5
8,34,15,-6
9,32,14,-7
10,30,13,-7
11,29,12,-8
12,28,12,-9
13,27,11,-9
14,27,11,-9
15,27,11,-9
16,28,12,-9
17,29,12,-8
18,30,13,-8
19,32,14,-7
20,34,15,-6
21,36,16,-5
22,38,17,-4
23,39,18,-4
24,40,18,-3
