# Another layout for apartment 101 of tower.txt, with wider doors and no hall.
floor 1

tile 101
door front-door    4000,1500 5000,1500 5000,1700 4000,1700
room living        2600,1700 5800,1700 5800,4100 2600,4100
room living        0,4100 5800,4100 5800,8000 0,8000
door bath-door     2500,2400 2600,2400 2600,3300 2500,3300
room bath          0,1700 2500,1700 2500,4000 0,4000
door balcony-door  1500,8000 4300,8000 4300,8200 1500,8200
