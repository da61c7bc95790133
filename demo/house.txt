difficulty: medium
..R..
.RRR.
RRRRR
.YYY.
.YBY.
