difficulty: easy
..R..
..RR.
..R..
BBBBB
.BBB.
