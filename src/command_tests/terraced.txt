# The corridor and the terrace are two parts of one tile, and 103's store opens off the corridor.
floor 1
tile common
room hall 0,0 18000,0 18000,1500 0,1500
room terrace 0,7700 18000,7700 18000,9000 0,9000
tile 101 at 0,1500 use classic
tile 102 at 6000,1500 use classic
tile 103 at 12000,1500 use store
layout classic
door front 1000,0 1900,0 1900,200 1000,200
room living 0,200 5800,200 5800,6000 0,6000
door back 2000,6000 3200,6000 3200,6200 2000,6200
layout store
door front 1000,0 1900,0 1900,200 1000,200
room living 0,200 4000,200 4000,6000 0,6000
door back 2000,6000 3200,6000 3200,6200 2000,6200
room store 4200,200 5800,200 5800,2000 4200,2000
door store-door 4500,0 5300,0 5300,200 4500,200
layout nofront
room living 0,200 5800,200 5800,6000 0,6000
door back 2000,6000 3200,6000 3200,6200 2000,6200
layout shell
room living 0,200 5800,200 5800,6000 0,6000
layout short
door front 1000,0 1900,0 1900,199 1000,199
room living 0,200 5800,200 5800,6000 0,6000
door back 2000,6000 3200,6000 3200,6200 2000,6200
layout sealed
door front 1000,0 1900,0 1900,200 1000,200
room living 0,200 4000,200 4000,6000 0,6000
door back 2000,6000 3200,6000 3200,6200 2000,6200
room store 4200,200 5800,200 5800,2000 4200,2000
layout wide
door front 1000,0 1900,0 1900,200 1000,200
room living -200,200 6000,200 6000,6000 -200,6000
door back 2000,6000 3200,6000 3200,6200 2000,6200
layout adjoining
door front 1000,0 1900,0 1900,200 1000,200
room living 0,200 5800,200 5800,6000 0,6000
door back 2000,6000 3200,6000 3200,6200 2000,6200
door side -200,3000 0,3000 0,3900 -200,3900
