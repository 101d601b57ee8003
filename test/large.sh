#!/bin/sh
# Runs each command of the built program, $PROGRAM, on buildings far larger than a real one.
set -eu

expect_last_line() {
  expected=$1
  shift
  "$PROGRAM" "$@" > out
  actual=$(tail -n 1 out)
  [ "$actual" = "$expected" ] || { echo "$*: expected '$expected', but got '$actual'"; exit 1; }
}

box='function box(name, x, y, right, top) {
  print "room " name, x "," y, right "," y, right "," top, x "," top
}'

# 50 floors, each with a corridor and 40 apartments of 50 rooms in a row.
awk "$box"' BEGIN {
  for (floor = 1; floor <= 50; floor++) {
    print "floor " floor "\ntile corridor-" floor
    box("hall", 0, 0, 40000, 1500)
    for (flat = 0; flat < 40; flat++) {
      print "tile " floor "-" flat
      for (room = 1; room <= 50; room++) {
        box("r" room, flat * 1000, room * 1500, flat * 1000 + 900, room * 1500 + 1500)
      }
    }
  }
}' > tower.txt
expect_last_line "baked 2,050 tiles, 100,050 polygons and 100,000 links" bake tower tower.txt
expect_last_line "  7-7/r1 meets corridor-7/hall, 900 wide" replace tower 7-7 tower.txt
expect_last_line "checked 2,050 tiles, 100,050 polygons and 100,000 links" check tower
expect_last_line "2,001 of 2,001 rooms on this floor reachable at width 900" \
  reach tower corridor-7/hall --width 900

# A reader that has stopped in the middle of its output doesn't keep a layout from being replaced.
"$PROGRAM" reach tower corridor-7/hall --width 900 | {
  read -r _
  timeout 60 "$PROGRAM" replace tower 7-7 tower.txt > out
}

# One tile, whose first room is a grid of 300 by 300 polygons.
awk "$box"' BEGIN {
  print "floor 1\ntile expo"
  for (x = 0; x < 300; x++) for (y = 0; y < 300; y++) box("hall", x, y, x + 1, y + 1)
  print "tile far"
  box("exit", 300, 299, 301, 300)
}' > expo.txt
expect_last_line "baked 2 tiles, 90,001 polygons and 179,401 links" bake expo expo.txt
expect_last_line "  expo/hall:90000 meets far/exit, 1 wide" replace expo expo expo.txt
expect_last_line "  1 wide to far/exit, from 300,299 to 300,300" show expo expo
expect_last_line "2 of 2 rooms on this floor reachable at width 1" reach expo expo/hall --width 1

# One opening of 100,000 stretches, and then a layout in 50,000 parts.
for step in 1 2; do
  awk -v step=$step "$box"' BEGIN {
    print "floor 1\ntile quay"
    box("walk", 0, 0, 100000, 1)
    print "tile stalls"
    for (x = 0; x < 100000; x += step) box("s" x, x, 1, x + 1, 2)
  }' > market$step.txt
done
expect_last_line "baked 2 tiles, 100,001 polygons and 199,999 links" bake market market1.txt
expect_last_line "100,001 of 100,001 rooms on this floor reachable at width 100000" \
  reach market quay/walk --width 100000
parts=$(seq -f 's%.0f' -s ', ' 0 2 99998)
expect_last_line "note: stalls is in 50,000 separate parts: $parts" \
  replace market stalls market2.txt --allow-disconnect

# The longest range of floors, with 8 apartments on each, and a catalog of 2,000 layouts.
awk "$box"' BEGIN {
  print "floor 1 to 1000\ntile corridor-{floor}"
  box("hall", 0, 0, 8000, 1500)
  for (flat = 1; flat <= 8; flat++) print "tile {floor}-" flat " at " flat * 1000 ",1500 mirror use w900"
  for (width = 1; width <= 2000; width++) {
    print "layout w" width
    for (room = 0; room < 20; room++) box("r" room, 0, room * 1500, width, room * 1500 + 1500)
  }
}' > spire.txt
expect_last_line "baked 9,000 tiles, 161,000 polygons and 160,000 links" bake spire spire.txt
expect_last_line "w2000: overlaps 1000-6" options spire 1000-7 spire.txt
[ "$(grep -c ': fits$' out)" = 999 ]
grep -qx "w1000: opens into 1000-6" out
expect_last_line "  1000-7/r0 meets corridor-1000/hall, 999 wide" \
  replace spire 1000-7 spire.txt --layout w999
sed 1d spire/tiles.txt > list && mv list spire/tiles.txt
expect_last_line "note: tiles.txt lists 8,999 of 9,000 tiles, so a missing one could go unnoticed" check spire

# A layout of 50,000 polygons that overlaps 2,000 tiles, and one that loses them all.
awk "$box"' BEGIN {
  print "layout stall"
  box("s", 0, 0, 24, 1)
  print "layout lost"
  for (x = 0; x < 50000; x++) box("walk", x, -1, x + 1, 0)
  print "layout deep"
  for (x = 0; x < 50000; x++) box("walk", x, 0, x + 1, 2)
  print "floor 1\ntile quay at 0,0"
  box("walk", 0, 0, 50000, 1)
  for (stall = 0; stall < 2000; stall++) print "tile " 1000 + stall " at " stall * 25 ",1 use stall"
}' > pier.txt
expect_last_line "baked 2,001 tiles, 2,001 polygons and 2,000 links" bake pier pier.txt
stalls=$(seq -s ', ' 1000 2999)
expect_last_line "deep: overlaps $stalls" options pier quay pier.txt
grep -qxF "lost: doesn't meet $stalls" out

# A tile of 50,000 parts. Each meets the quay, and behind it either the one yard or its own part of it.
for yards in one many; do
  awk -v yards=$yards "$box"' BEGIN {
    print "floor 1\ntile quay"
    box("walk", 0, 0, 100000, 1)
    print "tile yard"
    if (yards == "one") box("y0", 0, 3, 100000, 4)
    else for (x = 0; x < 100000; x += 2) box("y" x, x, 3, x + 1, 4)
    print "tile stalls at 0,0 use through\nlayout through"
    for (x = 0; x < 100000; x += 2) box("s" x, x, 1, x + 1, 3)
    print "layout front"
    for (x = 0; x < 100000; x += 2) box("s" x, x, 1, x + 1, x ? 2 : 3)
    print "layout back"
    for (x = 0; x < 100000; x += 2) box("s" x, x, x ? 2 : 1, x + 1, 3)
  }' > $yards.txt
  "$PROGRAM" bake $yards $yards.txt > out
  expect_last_line "back: cuts off $(seq -f 's%.0f' -s ', ' 2 2 99998)" options $yards stalls $yards.txt
  grep -qx "through: fits" out
done
[ "$(sed -n 2p out)" = "front: doesn't meet $(seq -f 'yard/y%.0f' -s ', ' 2 2 99998)" ]

# A row of 40,000 doors with a booth behind each, and every other door closed.
awk "$box"' BEGIN {
  print "floor 1\ntile fair"
  box("aisle", 0, 0, 80000, 1)
  for (x = 0; x < 80000; x += 2) {
    print "door d" x, x ",1", x + 2 ",1", x + 1 ",2", x ",2"
    box("b" x, x, 2, x + 1, 3)
  }
}' > fair.txt
expect_last_line "note: fair isn't connected to any other tile" bake fair fair.txt
expect_last_line "20,001 of 40,001 rooms on this floor reachable at width 1" \
  reach fair fair/aisle --width 1 $(seq -f '--closed fair/d%.0f' 0 4 79996)
