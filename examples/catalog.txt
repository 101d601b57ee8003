# Layouts to try in the apartments of stacked.txt. Not all of them fit.
layout classic
door front 1000,0 1900,0 1900,200 1000,200
room living 0,200 5800,200 5800,6000 0,6000
door terrace 2000,6000 3200,6000 3200,6200 2000,6200

layout open
door front 900,0 1900,0 1900,200 900,200
room living 0,200 5800,200 5800,6000 0,6000
door terrace 1500,6000 4300,6000 4300,6200 1500,6200

layout wide
door front 1000,0 1900,0 1900,200 1000,200
room living -300,200 6300,200 6300,6000 -300,6000

layout shell
room living 0,200 5800,200 5800,6000 0,6000

layout short
door front 1000,0 1900,0 1900,199 1000,199
room living 0,200 5800,200 5800,6000 0,6000
door terrace 2000,6000 3200,6000 3200,6200 2000,6200

layout far
door front 1000,0 1900,0 1900,200 1000,200
room living 0,200 5800,200 0,999998501

layout long
door front 1000,0 1900,0 1900,200 1000,200
room living 0,200 5800,200 0,999998500
