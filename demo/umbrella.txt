difficulty: medium
.PPP.
PPPPP
..K..
..K..
.KK..
