difficulty: hard
.W...
WW...
WWGGG
WW.G.
.W...
