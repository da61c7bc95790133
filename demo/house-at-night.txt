difficulty: medium
..B..
.BBB.
BBBBB
.GYG.
.GKG.
