difficulty: hard
RRRRR
RYYYR
RYBYR
RYYYR
RRRRR
