floor 1
tile corridor
room hall    0,0 6000,0 6000,1500 0,1500
tile 101 at 0,1500 use classic
tile balcony
room deck    0,7700 5800,7700 5800,9000 0,9000

layout classic
door front   1000,0 1900,0 1900,200 1000,200
room living  0,200 5800,200 5800,6000 0,6000
door back    2000,6000 2800,6000 2800,6200 2000,6200

layout open
door front   1000,0 2000,0 2000,200 1000,200
room living  0,200 5800,200 5800,6000 0,6000
door back    1500,6000 4300,6000 4300,6200 1500,6200
