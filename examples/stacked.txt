# Two floors of four apartments, all from one layout. catalog.txt has others.
floor 9 to 10
tile corridor-{floor}
room hall 0,0 12000,0 12000,1500 0,1500
tile {floor}01 at 0,1500 use classic
tile {floor}02 at 12000,1500 mirror use classic
tile {floor}03 at 12000,-700 mirror turn 270 use classic
tile {floor}04 at 0,-700 turn 90 use classic
tile balcony-{floor}02 at 12000,9200 turn 180
room deck 0,0 5800,0 5800,1500 0,1500

layout classic
door front 1000,0 1900,0 1900,200 1000,200
room living 0,200 5800,200 5800,6000 0,6000
door terrace 2000,6000 3200,6000 3200,6200 2000,6200
