# A small building, in millimeters. Walls are the gaps between polygons.
floor 1

tile corridor-1
room hall          0,0 12000,0 12000,1500 0,1500

tile 101
door front-door    1000,1500 1900,1500 1900,1700 1000,1700
room hall          0,1700 3000,1700 3000,4000 0,4000
door bath-door     3000,2400 3100,2400 3100,3100 3000,3100
room bath          3100,1700 5800,1700 5800,4000 3100,4000
door living-door   1000,4000 2000,4000 2000,4100 1000,4100
room living        0,4100 5800,4100 5800,8000 0,8000
door balcony-door  2000,8000 3200,8000 3200,8200 2000,8200

tile balcony-101
room deck          0,8200 5800,8200 4800,9700 1000,9700

tile 102
door front-door    7000,1500 7800,1500 7800,1700 7000,1700
room studio        6000,1700 12000,1700 12000,5000 6000,5000
room studio        6000,5000 9000,5000 9000,8000 6000,8000

floor 2

tile corridor-2
room hall          0,0 12000,0 12000,1500 0,1500

tile 201
door front-door    1000,1500 1900,1500 1900,1700 1000,1700
room loft          0,1700 12000,1700 12000,8000 0,8000
