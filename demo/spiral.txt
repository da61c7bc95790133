difficulty: hard
BBBBB
....B
RRR.B
R...B
RRRRB
