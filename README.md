# walkthrough

Bakes apartment floors into linked binary tiles of walkable polygons, so that a sales suite can swap
one layout without rebuilding the building. It also validates the links, and lists the rooms that
can be reached through openings of a chosen width.

Build it with `stet release -o out/walkthrough`, and put out/ on your PATH.

## Using it

    $ walkthrough bake tower examples/tower.txt
    baked 6 tiles, 15 polygons and 13 links

    $ walkthrough reach tower 101/hall --width 900
    101/hall: start
    101/living: 101/hall -1000-> 101/living-door -1000-> 101/living
    balcony-101/deck: 101/hall -1000-> 101/living-door -1000-> 101/living -1200-> 101/balcony-door -1200-> balcony-101/deck
    corridor-1/hall: 101/hall -900-> 101/front-door -900-> corridor-1/hall
    4 of 6 rooms on this floor reachable at width 900

    $ walkthrough replace tower 101 examples/open-plan.txt
    replaced 101
      101/front-door meets corridor-1/hall, 1000 wide
      101/balcony-door meets balcony-101/deck, 2800 wide

    $ walkthrough show tower balcony-101
    tile balcony-101 on floor 1
    room deck 0,8200 5800,8200 4800,9700 1000,9700
      2800 wide to 101/balcony-door, from 1500,8200 to 4300,8200

    $ walkthrough check tower
    checked 6 tiles, 14 polygons and 12 links

- `bake` makes a new folder with a file for each tile. FORMAT.md has their layout.
- `reach` gives the route with the fewest openings to each room, and the width of each opening.
- `replace` takes the named tile from a drawing, so the original drawing swaps it back. It refuses a
  layout that overlaps another tile or is on another floor. It also refuses one that no longer meets
  a tile that the old one met, unless you pass `--allow-disconnect`.
- `check` holds every tile's links and portals against its corners, and looks for overlaps.

It exits with 1 if a drawing, a tile or a request is refused, and with 2 for a wrong command line or
a file that can't be read or written.

## Drawings

    floor 1                # the tiles below are on this floor
    tile 101               # an apartment, a corridor or a balcony
    door front-door  1000,1500 1900,1500 1900,1700 1000,1700
    room hall        0,1700 3000,1700 3000,4000 0,4000

- Each `room` or `door` line is a convex polygon, with its corners in either direction. Corners are
  whole numbers within 1,000,000,000 of 0, in any unit. Widths are in the same unit, rounded down.
- **A wall is a gap.** Polygons are linked wherever their edges share a length, and can't overlap.
- A door is walked through like a room, but `reach` doesn't list it.
- Draw a room that isn't convex as several joined polygons with one name. They're shown as `living`,
  `living:2` and so on.

## What's proved
- Two polygons are linked only on the same floor, by an opening of positive length that lies along an
  edge of each. The link's width is that opening's length, rounded down.
- Every link works both ways, with the same opening and width.
- A route leads from its start to its goal, link by link, and never uses an opening narrower than
  the requested width.
- The search reaches every polygon that such a route leads to.
- The only change that `replace` makes to files is a save to the path that it has for the named tile.

The first two are about the links in memory, from which tiles are written and routes are found.

## What's only tested
- That every shared stretch of edge gets its link, at its full length.
- That overlaps, and shapes that aren't convex, are refused.
- Reading drawings, writing and reading tiles, their portals, and what the commands print. A separate
  reader, written from FORMAT.md, has to find the same links and rooms.
- That a route has the fewest openings, and that the search's polygons become the right list of rooms.
- That `replace` reconnects the tile, and that the other files' bytes are the same afterward.
- That a kill, a power cut or a failing disk leaves the old state or the new one, and that two
  commands at once take turns.

Whenever a tile is loaded, its checksum, links and portals are checked at run time.
