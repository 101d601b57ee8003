# 101's door straddles a seam in the hall, and a wall comes to a point in the middle of 102's. The
# rooms of 103 share 449.7 and 452.5 with the lobby's slanted side.
floor 1
tile corridor
room lobby -2000,0 0,0 0,1500 -500,1500
room hall  0,0 6000,0 6000,1500 0,1500
room hall  6000,0 12000,0 12000,1500 6000,1500
tile 101
door front  5600,1500 6500,1500 6500,1700 5600,1700
room living 4000,1700 8000,1700 8000,5000 4000,5000
tile 102
door front 9000,1500 10000,1500 10000,1700 9000,1700
room left  8200,1700 9500,1700 9400,5000 8200,5000
room right 9500,1700 12000,1700 12000,5000 9600,5000
tile 103
room bay  -1500,500 -1182,818 -2182,1818 -2500,1500
room nook -1182,818 -862,1138 -1862,2138 -2182,1818
