# walkthrough

`walkthrough` is a command that prepares floor plans for a sales suite, where buyers walk through
unbuilt apartments on a screen. You draw each floor as polygons in a text file, and the command *bakes*
the drawing into a folder with one binary file, called a *tile*, for each apartment, corridor or
balcony. You can then swap one apartment's layout without rebuilding the rest, and list the rooms that
can be reached through openings of a chosen width.

## Getting started
Build it, and put it on your PATH. Run these lines and all the examples from the project's top folder.

    stet release -o out/walkthrough
    export PATH="$PWD/out:$PATH"

**1. Draw a floor.** This drawing, examples/first.txt, has a corridor, an apartment, a balcony, and two
layouts for the apartment. Each room or door is a list of corners, here in millimeters. One can walk
between polygons wherever their edges meet, and the gaps between them are walls.

    floor 1
    tile corridor
    room hall    0,0 6000,0 6000,1500 0,1500
    tile 101 at 0,1500 use classic
    tile balcony
    room deck    0,7700 5800,7700 5800,9000 0,9000

    layout classic
    door front   1000,0 1900,0 1900,200 1000,200
    room living  0,200 5800,200 5800,6000 0,6000
    door back    2000,6000 2800,6000 2800,6200 2000,6200

    layout open
    door front   1000,0 2000,0 2000,200 1000,200
    room living  0,200 5800,200 5800,6000 0,6000
    door back    1500,6000 4300,6000 4300,6200 1500,6200

**2. Bake it** into a new folder, here named demo.

    $ walkthrough bake demo examples/first.txt
    baked 3 tiles, 5 polygons and 4 links

**3. List the routes** from the corridor through openings of at least 900. Each arrow has the width of
an opening. The balcony isn't listed, since its door is only 800 wide.

    $ walkthrough reach demo corridor/hall --width 900
    101/living: corridor/hall -900-> 101/front -900-> 101/living
    corridor/hall: start
    2 of 3 rooms on this floor reachable at width 900

**4. Swap the layout.** `options` says which layouts would fit, and `replace` puts one in. Only
demo/101.tile changes.

    $ walkthrough options demo 101 examples/first.txt
    classic: fits
    open: fits

    $ walkthrough replace demo 101 examples/first.txt --layout open
    replaced 101
      101/front meets corridor/hall, 1000 wide
      101/back meets balcony/deck, 2800 wide

**5. List the routes again.** Now the balcony can be reached.

    $ walkthrough reach demo corridor/hall --width 900
    101/living: corridor/hall -1000-> 101/front -1000-> 101/living
    balcony/deck: corridor/hall -1000-> 101/front -1000-> 101/living -2800-> 101/back -2800-> balcony/deck
    corridor/hall: start
    3 of 3 rooms on this floor reachable at width 900

## The commands
- `bake BUILDING DRAWING` makes a new folder with a file for each tile, and their names in tiles.txt.
  FORMAT.md describes the files. It refuses a folder that already exists, even an empty one. To share a
  building with a sales suite, bake a new folder inside the shared one, as in
  `bake shared/tower tower.txt`.
- `check BUILDING` holds every tile's links and portals (its open edges) against its corners, and looks
  for overlaps.
- `show BUILDING TILE` lists a tile's polygons, and what each one is linked to.
- `replace BUILDING TILE DRAWING` takes the named tile from a drawing, so the original drawing swaps it
  back. With `--layout NAME`, it takes that layout instead.
- `options BUILDING TILE DRAWING` says which of the drawing's layouts would fit. It changes nothing, and
  exits with 0 even if nothing fits.
- `reach BUILDING TILE/ROOM --width N` gives the route with the fewest openings to each room.
- `reach --closed TILE/DOOR` makes all of that door a wall, for that run. Give it once for each door.
  It refuses a value that isn't a door on the starting floor, and then a start inside a closed door.
  The last line still counts out of all the floor's rooms.

These examples go on from the ones above.

    $ walkthrough reach demo 101/living --width 900 --closed 101/back
    101/living: start
    corridor/hall: 101/living -1000-> 101/front -1000-> corridor/hall
    2 of 3 rooms on this floor reachable at width 900

    $ walkthrough show demo balcony
    tile balcony on floor 1
    room deck 0,7700 5800,7700 5800,9000 0,9000
      2800 wide to 101/back, from 1500,7700 to 4300,7700

    $ walkthrough check demo
    checked 3 tiles, 5 polygons and 4 links

A command exits with 1 if a drawing, a tile, the list or a request is refused. It exits with 2 for a
wrong command line, a file that can't be read or written, or a folder that `bake` finds already there.

## Drawings

    floor 1                # the tiles below are on this floor
    tile 101               # an apartment, a corridor or a balcony
    door front-door  1000,1500 1900,1500 1900,1700 1000,1700
    room hall        0,1700 3000,1700 3000,4000 0,4000

- Each `room` or `door` line is a convex polygon, with its corners in either direction. Corners are
  whole numbers within 1,000,000,000 of 0, in any unit. Widths are in the same unit, rounded down.
- **A wall is a gap.** Polygons are linked wherever their edges share a length, and can't overlap.
- **A seam doesn't narrow a doorway.** For `reach`, shared stretches that lie end to end on one
  straight line are one opening, unless a wall touches the point where they meet. A wall is any
  stretch of an edge that no other polygon on the floor shares. An opening's width is its whole
  length, rounded down once. `show` and `replace` give the width of each stretch.
- A door is walked through like a room, but `reach` doesn't list it.
- **A closed door's edges are walls.** So closing one leaf of a double door leaves only the other's
  width, and a closed door that touches a seam in an opening parts it there.
- Draw a room that isn't convex as several joined polygons with one name. They're shown as `living`,
  `living:2` and so on.

## Layouts and placements
Draw a layout once, in its own coordinates, and place it in any number of tiles.

    layout classic
    door front   1000,0 1900,0 1900,200 1000,200
    room living  0,200 5800,200 5800,6000 0,6000

    floor 9 to 10
    tile {floor}01 at 0,1500 use classic
    tile {floor}03 at 12000,-700 mirror turn 270 use classic

- `layout NAME` takes the `room` and `door` lines up to the next `layout`, `tile` or `floor`. It may
  come anywhere in the drawing, and makes no file. It obeys a tile's rules for names and polygons, and
  a mistake in it stops every command that reads the drawing, even if no tile uses it.
- `tile NAME at X,Y [mirror] [turn 90|180|270] [use LAYOUT]` gives a tile a *placement*. Each corner is
  mirrored (x becomes -x), then turned about 0,0 (90 takes 1,0 to 0,1), and then moved by X,Y. The tile
  has a layout's polygons or its own lines, never both. The limit on corners holds for X,Y, and both
  before and after placing.
- `floor A to B` repeats the tiles below it, floor by floor, on up to 1,000 floors. Under any floor
  line, `{floor}` in a tile's name becomes the floor's number.

A tile's file keeps its placement and its layout's name, and `show` prints them. So a catalog needs
only layouts:

    $ walkthrough bake block examples/stacked.txt
    baked 12 tiles, 28 polygons and 26 links

    $ walkthrough options block 902 examples/catalog.txt
    classic: fits
    open: fits
    wide: overlaps 901, 903
    shell: doesn't meet balcony-902, corridor-9
    short: in 2 separate parts
    far: out of range
    long: overlaps balcony-902

    $ walkthrough replace block 902 examples/catalog.txt --layout open
    replaced 902
      902/front meets corridor-9/hall, 1000 wide
      902/terrace meets balcony-902/deck, 2800 wide

- `replace --layout` keeps the tile's floor and placement. Without `--layout`, the tile takes whatever
  the drawing gives it: another placement, or none.
- `options` and `replace --layout` refuse a tile that has no placement.

## When a layout fits
A tile's *parts* are the groups of its polygons that its own links join, at any width. Most apartments
are one part, but a store that opens only off the corridor is a second. `bake` and `check` note each
tile that has several, as `replace` does for its own, and still succeed. Each part is named for its
first polygon, as in `note: 101 is in 2 separate parts: front, store`. A tile's *neighbors* are the
parts of other tiles that it meets.

`options` and `replace` give the first of these reasons that applies. If none does, the layout fits.

1. A corner is out of range once it's placed.
2. It overlaps another tile.
3. It no longer meets a neighbor of the present tile. A tile that's lost altogether goes by its name,
   as in `doesn't meet common`. If it's still met, each lost part is named, in drawn order, as in
   `doesn't meet common/hall`.
4. It's in more parts than the present tile.
5. It cuts off a part. Each of its parts has to meet all the neighbors that some one part of the present
   tile meets, and several may match the same part. Those that match none are named in drawn order, as
   in `cuts off living`.
6. One of its rooms would be linked to a room of a tile that the present one doesn't meet at all, as in
   `opens into 101, 103`.

`replace --allow-disconnect` excuses 3, 4 and 5, and `--allow-join` excuses 6. Neither excuses anything
else. `replace` also refuses a tile that's drawn on another floor.

## The list of tiles
If a tile in tiles.txt has no file, every command that reads the building stops and says so, whichever
floor was asked about. To retire an apartment, delete both its line and its file, since a tile that
isn't listed is still loaded. The list may have CR LF, blank lines, repeats and no last newline, and
any other line has to be a tile's name. A building with no list is whatever tiles its folder has.
If there's no list, or it leaves out a tile, `check` still succeeds, and says so after its first line:

    note: tiles.txt lists 0 of 4 tiles, so a missing one could go unnoticed

## Limits
**Routes**
- `--width` measures openings, and not the space inside a polygon. A passage that's 600 across, with
  900 doors in its long sides, passes at 900. So does a 900 door that slants through a wall and leaves
  a gap of under 400. To have a pinch measured, draw a seam across it, since seams inside a room are
  measured too.
- A seam that bends, even by 1 unit, is measured in pieces, so it can block a clear hall. If a seam
  bends in the middle of a hall that's 1200 across, it's two openings of 600, and nothing passes at 900.
- A room is listed once any of its polygons is reached, even if only a sliver of it can be entered.
- A walk starts in a room's first polygon, unless you name another, as in `101/living:2`. If the first
  is a narrow alcove, nothing else may be reached.
- A tile is on one floor, and nothing links floors. Draw a duplex as two tiles.

**Swapping**
- `fits` says nothing of a door's width. A layout fits even if its front door meets the corridor by
  just 1 unit. `replace` prints the width of each connection.
- A layout can fit an apartment that's in parts, and still shut the buyer out, because a present part
  needn't be matched by any new one. Say that an apartment has three parts: its living room, with doors
  to the corridor and the terrace, a store off the corridor, and a shed off the terrace. A layout whose
  front door stops short of its living room then fits. Its door meets the corridor as the store did,
  and its living room meets the terrace as the shed did, but nobody can walk from one to the other.
  **After you swap an apartment that's in parts, run `reach` from the corridor.**
- If a part of the present tile meets nothing, any part of a new layout passes, even one with no way in.
- Losing any neighbor needs `--allow-disconnect`, even when swapping back from a layout that touched
  the apartment next door.
- A link with a door on either side passes without `--allow-join`, and so does any link to a tile
  that's already met.

**Files**
- On a disk such as NFS, whose renames can't refuse to replace, `bake` may miss an empty folder that's
  made at the instant before its last rename.
- If standard output can't be written, the exit is 101, though the save may have happened.

## What's proved
The compiler proves these rules for every input.

**Links.** These hold in each tile and each floor that's baked or loaded.
- Every polygon is convex, and no two on one floor overlap.
- Two polygons are linked exactly when they're on the same floor and their edges share a positive
  length. They're linked once, the link's stretch is all that they share, and its width is that
  stretch's length, rounded down.
- Every link works both ways, with the same stretch and width.

**Layouts**
- A tile that's made from a layout has that layout's polygons, with every edge mirrored, turned and
  moved as above. The same polygons are linked to each other, at the same widths.
- The tile that `replace --layout` saves is made from the layout of that name, on the floor and at the
  placement that the old tile had.

**Swapping**
- The tile that `replace` saves overlaps none of the other tiles that were loaded for its floor.
- Without `--allow-disconnect`, and going by the parts that were found, it meets every neighbor that the
  old one met, and is in no more parts. Each of its parts meets all the neighbors of some one old part.
- Without `--allow-join`, none of its rooms is linked to a room of a tile that the old one didn't meet.
- `options` finds that a layout fits exactly when it can be placed and passes the check that `replace`
  makes with neither `--allow-disconnect` nor `--allow-join`.

**Routes.** These are about the widths of openings, so they don't prove that a wheelchair fits along
the whole way (see Limits).
- `reach` lists every room that can be reached through openings of at least the requested width,
  without entering a closed door. It lists no other room, no door and no room twice.
- Each route leads from the start to its room, link by link, and never uses a narrower opening. No
  other way into that room at that width has fewer openings.
- Each step is measured by the whole opening that it goes through, as described under Drawings.
- `--closed` closes every polygon of the named doors, and no other. No route starts in one or enters
  one.
- Closing a door never widens an opening, and never adds a room to the list.

**Files**
- `bake` names a tile's file NAME.tile, and writes nothing until the tiles are known to fit together.
  It never asks to replace a folder, even an empty one.
- The only change that `replace` makes is to save the named tile to NAME.tile in the building's
  folder, which is neither another tile's path nor the list's. If it refuses a layout, a damaged or
  missing tile or a bad list, it saves nothing.
- No other command changes a file.
- If the building has a tiles.txt, `check`, `show`, `reach`, `replace` and `options` succeed only if
  the folder has NAME.tile for each of its lines that isn't blank.

## What's only tested
Everything else is only tested. Much of it is held against a slow model on random floors, where a
separate reader, written from FORMAT.md, has to find the polygons and links that were drawn.

- **Commands.** Each gets the arguments and options that you typed, refuses no valid drawing or request,
  and prints the right text.
- **Drawings.** Polygons have the corners that you drew, a tile gets the layout and placement on its
  `tile` line, a placed tile is as if it were drawn in place, and a range fills its floors. Two tiles'
  names can't differ only in case, since on some disks they would lead to one file.
- **Tiles.** Their polygons, links and portals are written and read correctly. Whenever a tile is loaded,
  its checksum, links and portals are also checked at run time.
- **Swapping.** A tile's parts are found, named and noted correctly. `options` and `replace` check a
  layout on the same floor and at the same placement, and give the right reason and names if it doesn't
  fit. `replace` refuses a tile that's on another floor.
- **Routes.** The walk starts where you asked, on the whole of that floor, and an unknown door is refused.
  The order of the lines, the numbers on their arrows and the last line's counts are right.
- **Saving.** `bake` writes every tile and lists it, and leaves a folder that's already there untouched.
  After `replace`, the other files' bytes are the same, and with `--layout` the tile's bytes are those
  that `bake` writes.
- **Loading.** Every tile of a floor is loaded, and a damaged or misnamed one stops the commands that
  need it. The right lists are accepted, and a missing tile, an unlisted one or a bad line is reported.
- **Failures.** A kill, a power cut or a failing disk leaves the old state or the new one. Two commands
  at once take turns, and one whose output is paused holds up no other.

## Working on it
`sh .ci/run` proves the claims and runs all the tests. NOTES.md has the rules that must always hold.

| To change | Look in |
|-|-|
| the command line, what a command does, or what it prints | src/main, commands, report |
| drawings and layouts | src/drawing, layout, placement |
| polygons and their links | src/geometry, outline, polygon, nearby, mesh, tile, building |
| whether a layout fits | src/slot, parts, neighbors, matching, overlaps |
| routes | src/openings, routes, doors, rooms, listing |
| a building's files | src/folder, tile_file, tile_list |
| the tests of whole commands | src/command_tests/, and their helpers in src/main.tests |
| the tests of the built program | test/, where suite.py runs the random floors |
