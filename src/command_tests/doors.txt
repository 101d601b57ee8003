# There are two ways into 101's living room, and its front door is two polygons.
floor 1
tile corridor
room hall 0,0 12000,0 12000,1500 0,1500
tile 101
door front 1000,1500 1900,1500 1900,1600 1000,1600
door front 1000,1600 1900,1600 1900,1700 1000,1700
room hall 0,1700 3000,1700 3000,4000 0,4000
door kitchen-door 3000,2400 3100,2400 3100,3200 3000,3200
room kitchen 3100,1700 5800,1700 5800,4000 3100,4000
door living-door 1000,4000 2000,4000 2000,4100 1000,4100
door slider 4000,4000 5200,4000 5200,4100 4000,4100
room living 0,4100 5800,4100 5800,8000 0,8000
tile 102
door front 7000,1500 7900,1500 7900,1700 7000,1700
room studio 6000,1700 12000,1700 12000,8000 6000,8000
floor 2
tile landing
room hall 0,0 12000,0 12000,1500 0,1500
tile 201
door front 1000,1500 1900,1500 1900,1700 1000,1700
room loft 0,1700 12000,1700 12000,8000 0,8000
