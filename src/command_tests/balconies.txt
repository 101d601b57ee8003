# 102 has a door to each of three balconies, which are the parts of one tile.
floor 1
tile corridor
room hall 0,0 18000,0 18000,1500 0,1500
tile balconies
room east 10000,7700 11800,7700 11800,9000 10000,9000
room middle 8000,7700 9800,7700 9800,9000 8000,9000
room west 6000,7700 7800,7700 7800,9000 6000,9000
tile 101 at 0,1500 use plain
tile 102 at 6000,1500 use classic
tile 103 at 12000,1500 use plain
layout classic
door front 1000,0 1900,0 1900,200 1000,200
room living 0,200 5800,200 5800,6000 0,6000
door west 400,6000 1400,6000 1400,6200 400,6200
door middle 2400,6000 3400,6000 3400,6200 2400,6200
door east 4400,6000 5400,6000 5400,6200 4400,6200
layout plain
door front 1000,0 1900,0 1900,200 1000,200
room living 0,200 5800,200 5800,6000 0,6000
layout annex
room living -200,200 5800,200 5800,6000 -200,6000
door middle 2400,6000 3400,6000 3400,6200 2400,6200
layout wide
door front 1000,0 1900,0 1900,200 1000,200
room living -201,200 6001,200 6001,6000 -201,6000
layout bay
door front 1000,0 1900,0 1900,200 1000,200
room living 0,200 6001,200 6001,6000 0,6000
