difficulty: easy
.R.R.
RRRRR
RRRRR
.RRR.
..R..
