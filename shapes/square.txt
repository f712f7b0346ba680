# Half the time down and half up, moving instantly between them.
0  0
0  1
1  1
1  0
2  0
