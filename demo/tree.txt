difficulty: medium
..G..
.GGG.
GGGGG
..B..
..B..
