# walkthrough

Bakes apartment floors into linked binary tiles of walkable polygons, so that a sales suite can swap
one layout without rebuilding the building. It also validates the links, and lists the rooms that
can be reached through openings of a chosen width.

Build it with `stet release -o out/walkthrough`, and put out/ on your PATH.

## Using it

    $ walkthrough bake tower examples/tower.txt
    baked 6 tiles, 15 polygons and 13 links

    $ walkthrough reach tower 101/hall --width 900
    101/hall: start
    101/living: 101/hall -1000-> 101/living-door -1000-> 101/living
    balcony-101/deck: 101/hall -1000-> 101/living-door -1000-> 101/living -1200-> 101/balcony-door -1200-> balcony-101/deck
    corridor-1/hall: 101/hall -900-> 101/front-door -900-> corridor-1/hall
    4 of 6 rooms on this floor reachable at width 900

    $ walkthrough reach tower 101/hall --width 900 --closed 101/living-door
    101/hall: start
    corridor-1/hall: 101/hall -900-> 101/front-door -900-> corridor-1/hall
    2 of 6 rooms on this floor reachable at width 900

    $ walkthrough replace tower 101 examples/open-plan.txt
    replaced 101
      101/front-door meets corridor-1/hall, 1000 wide
      101/balcony-door meets balcony-101/deck, 2800 wide

    $ walkthrough show tower balcony-101
    tile balcony-101 on floor 1
    room deck 0,8200 5800,8200 4800,9700 1000,9700
      2800 wide to 101/balcony-door, from 1500,8200 to 4300,8200

    $ walkthrough check tower
    checked 6 tiles, 14 polygons and 12 links

- `bake` makes a new folder with a file for each tile, and their names in tiles.txt. FORMAT.md
  has their layout. It refuses a folder that already exists, even an empty one. To share a building
  with a sales suite, bake a new folder inside the shared one, as in `bake shared/tower tower.txt`.
- `reach` gives the route with the fewest openings to each room, and the width of each opening.
- `reach --closed TILE/DOOR` makes all of that door a wall, for that run. Give it once for each door.
  It refuses a value that isn't a door on the starting floor, and then a start inside a closed door.
  The last line still counts out of all the floor's rooms.
- `replace` takes the named tile from a drawing, so the original drawing swaps it back. It refuses a
  layout that overlaps another tile or is on another floor. It also refuses one that no longer meets
  a neighbor of the old one, is in more parts than it or cuts off a part, unless you pass
  `--allow-disconnect`. Last, it refuses one that opens into another tile, unless you pass
  `--allow-join`. Neither option excuses anything else.
- `replace --layout` and `options` work from a catalog of layouts, as described below.
- `check` holds every tile's links and portals against its corners, and looks for overlaps.

A tile's *parts* are the groups of its polygons that its own links join, at any width. `bake` and
`check` note each tile that has several, as `replace` does for its own, and still succeed. Each part
is named for its first polygon:

    note: 101 is in 2 separate parts: front, living

Each part of another tile that a tile meets is a *neighbor* of its own. A tile that's lost altogether
goes by its name, as in `doesn't meet common`. If it's still met, each lost part is named, in drawn
order, as in `doesn't meet common/hall`.

Each part of a new layout has to meet all the neighbors that some one part of the present tile meets.
Several may match the same part. Those that match none are named in drawn order, as in
`cuts off living`.

A layout *opens into* a tile that the present one doesn't meet at all, if a room of each would be
linked, as in `opens into 101, 103`.

If a tile in tiles.txt has no file, every command that reads the building stops and says so, whichever
floor was asked about. To retire an apartment, delete both its line and its file, since a tile that
isn't listed is still loaded. The list may have CR LF, blank lines, repeats and no last newline, and
any other line has to be a tile's name. A building with no list is whatever tiles its folder has.
If there's no list, or it leaves out a tile, `check` still succeeds, and says so after its first line:

    note: tiles.txt lists 0 of 4 tiles, so a missing one could go unnoticed

It exits with 1 if a drawing, a tile, the list or a request is refused, and with 2 for a wrong command
line, a file that can't be read or written, or a folder that `bake` finds already there.

## Drawings

    floor 1                # the tiles below are on this floor
    tile 101               # an apartment, a corridor or a balcony
    door front-door  1000,1500 1900,1500 1900,1700 1000,1700
    room hall        0,1700 3000,1700 3000,4000 0,4000

- Each `room` or `door` line is a convex polygon, with its corners in either direction. Corners are
  whole numbers within 1,000,000,000 of 0, in any unit. Widths are in the same unit, rounded down.
- **A wall is a gap.** Polygons are linked wherever their edges share a length, and can't overlap.
- **A seam doesn't narrow a doorway.** For `reach`, shared stretches that lie end to end on one
  straight line are one opening, unless a wall touches the point where they meet. A wall is any
  stretch of an edge that no other polygon on the floor shares. An opening's width is its whole
  length, rounded down once. `show` and `replace` give the width of each stretch.
- A door is walked through like a room, but `reach` doesn't list it.
- **A closed door's edges are walls.** So closing one leaf of a double door leaves only the other's
  width, and a closed door that touches a seam in an opening parts it there.
- Draw a room that isn't convex as several joined polygons with one name. They're shown as `living`,
  `living:2` and so on.

## Layouts and placements
Draw a layout once, in its own coordinates, and place it in any number of tiles.

    layout classic
    door front   1000,0 1900,0 1900,200 1000,200
    room living  0,200 5800,200 5800,6000 0,6000

    floor 9 to 10
    tile {floor}01 at 0,1500 use classic
    tile {floor}03 at 12000,-700 mirror turn 270 use classic

- `layout NAME` takes the `room` and `door` lines up to the next `layout`, `tile` or `floor`. It may
  come anywhere in the drawing, and makes no file. It obeys a tile's rules for names and polygons, and
  a mistake in it stops every command that reads the drawing, even if no tile uses it.
- `tile NAME at X,Y [mirror] [turn 90|180|270] [use LAYOUT]` gives a tile a *placement*. Each corner is
  mirrored (x becomes -x), then turned about 0,0 (90 takes 1,0 to 0,1), and then moved by X,Y. The tile
  has a layout's polygons or its own lines, never both. The limit on corners holds for X,Y, and both
  before and after placing.
- `floor A to B` repeats the tiles below it, floor by floor, on up to 1,000 floors. Under any floor
  line, `{floor}` in a tile's name becomes the floor's number.

A tile's file keeps its placement and its layout's name, and `show` prints them. So a catalog needs
only layouts:

    $ walkthrough bake block examples/stacked.txt
    baked 12 tiles, 28 polygons and 26 links

    $ walkthrough options block 902 examples/catalog.txt
    classic: fits
    open: fits
    wide: overlaps 901, 903
    shell: doesn't meet balcony-902, corridor-9
    short: in 2 separate parts
    far: out of range
    long: overlaps balcony-902

    $ walkthrough replace block 902 examples/catalog.txt --layout open
    replaced 902
      902/front meets corridor-9/hall, 1000 wide
      902/terrace meets balcony-902/deck, 2800 wide

- `options` changes nothing, and exits with 0 even if nothing fits. Each layout gets the first of these
  that applies: it's out of range, overlaps other tiles, loses neighbors, is in more parts, cuts off
  parts, opens into other tiles, or fits.
- `replace --layout` keeps the tile's floor and placement. Without `--layout`, the tile takes whatever
  the drawing gives it: another placement, or none.
- `options` and `replace --layout` refuse a tile that has no placement.

## Limits
**Routes**
- `--width` measures openings, and not the space inside a polygon. A passage that's 600 across, with
  900 doors in its long sides, passes at 900. So does a 900 door that slants through a wall and leaves
  a gap of under 400. To have a pinch measured, draw a seam across it, since seams inside a room are
  measured too.
- A seam that bends, even by 1 unit, is measured in pieces, so it can block a clear hall. If a seam
  bends in the middle of a hall that's 1200 across, it's two openings of 600, and nothing passes at 900.
- A room is listed once any of its polygons is reached, even if only a sliver of it can be entered.
- A walk starts in a room's first polygon, unless you name another, as in `101/living:2`. If the first
  is a narrow alcove, nothing else may be reached.
- A tile is on one floor, and nothing links floors. Draw a duplex as two tiles.

**Swapping**
- `fits` says nothing of a door's width. A layout fits even if its front door meets the corridor by
  just 1 unit. `replace` prints the width of each connection.
- A layout can fit an apartment that's in parts, and still shut the buyer out, because a present part
  needn't be matched by any new one. Say that an apartment has three parts: its living room, with doors
  to the corridor and the terrace, a store off the corridor, and a shed off the terrace. A layout whose
  front door stops short of its living room then fits. Its door meets the corridor as the store did,
  and its living room meets the terrace as the shed did, but nobody can walk from one to the other.
  **After you swap an apartment that's in parts, run `reach` from the corridor.**
- If a part of the present tile meets nothing, any part of a new layout passes, even one with no way in.
- Losing any neighbor needs `--allow-disconnect`, even when swapping back from a layout that touched
  the apartment next door.
- A link with a door on either side passes without `--allow-join`, and so does any link to a tile
  that's already met.

**Files**
- On a disk such as NFS, whose renames can't refuse to replace, `bake` may miss an empty folder that's
  made at the instant before its last rename.
- If standard output can't be written, the exit is 101, though the save may have happened.

## What's proved
Three things are only tested throughout: that each command gets the arguments and options that you
typed, that it doesn't refuse a valid drawing or request, and the text that it prints.

**Links,** in each tile and each floor that's baked or loaded.
- Every polygon is convex, and no two on one floor overlap.
- Two polygons are linked exactly when they're on the same floor and their edges share a positive
  length. They're linked once, the link's stretch is all that they share, and its width is that
  stretch's length, rounded down.
- Every link works both ways, with the same stretch and width.

That the polygons have the corners that you drew, and that their links are written correctly to the
tiles' files, are only tested.

**Layouts.**
- A tile that's made from a layout has that layout's polygons, with every edge mirrored, turned and
  moved as above. The same polygons are linked to each other, at the same widths. That a drawing's
  tile gets the layout and placement on its `tile` line is only tested.
- The tile that `replace --layout` saves is made from the layout of that name, on the floor and at the
  placement that the old tile had.
- `options` finds that a layout fits exactly when it can be placed and passes the check that `replace`
  makes with neither `--allow-disconnect` nor `--allow-join`. That both commands check it on the same
  floor and at the same placement is only tested.

**Routes.** These are about the widths of openings, so they don't prove that a wheelchair fits along
the whole way (see Limits).
- `reach` lists every room that can be reached through openings of at least the requested width,
  without entering a closed door. It lists no other room, no door and no room twice.
- Each route leads from the start to its room, link by link, and never uses a narrower opening. No
  other way into that room at that width has fewer openings.
- Each step is measured by the whole opening that it goes through, as described under Drawings.
- `--closed` closes every polygon of the named doors, and no other. No route starts in one or enters
  one.
- Closing a door never widens an opening, and never adds a room to the list.

That the walk starts where you asked, on the whole of that floor, and that an unknown door is refused,
are only tested. So are the order of the lines, the numbers on their arrows and the last line's counts.

**Files.**
- `bake` names a tile's file NAME.tile, and writes nothing until the tiles are known to fit together.
  It never asks to replace a folder, even an empty one. That a folder that's already there is left
  untouched is only tested.
- The only change that `replace` makes is to save the named tile to NAME.tile in the building's
  folder, which is neither another tile's path nor the list's. If it refuses a layout, a damaged or
  missing tile or a bad list, it saves nothing.
- The layout that it saves overlaps none of the other tiles that were loaded for its floor.
- Without `--allow-disconnect`, that layout meets every neighbor that the old one met, and is in no more
  parts. Each of its parts meets all the neighbors of some one old part. Finding and naming the parts is
  only tested.
- Without `--allow-join`, none of its rooms is linked to a room of a tile that the old one didn't meet.
- No other command changes a file.
- If the building has a tiles.txt, `check`, `show`, `reach`, `replace` and `options` succeed only if
  the folder has NAME.tile for each of its lines that isn't blank.

On a disk that ignores case, two names could lead to one file. So a drawing is refused if two tiles'
names differ only in case, which is only tested.

## What's only tested
- Reading drawings, writing and reading tiles, and their portals. A separate reader, written from
  FORMAT.md, has to find the polygons and links that were drawn, on random floors with doors and with
  rooms of several polygons. What the commands print is held against those too.
- That `bake` writes every tile and lists it, and that after `replace` the other files' bytes are the
  same.
- Ranges of floors, and that a placed tile is as if it were drawn in place.
- That after `replace --layout`, the tile's bytes are those that `bake` writes.
- Which reason `options` or `replace` gives for a layout that doesn't fit, and the tiles and parts that
  it names.
- Which lists are accepted, and what's said of a missing tile, an unlisted one or a bad line.
- A tile's parts, and the notes on them.
- That `replace` refuses a layout that's on another floor.
- That every tile of a floor is loaded, and that a damaged or misnamed one stops the commands that
  need it.
- That a kill, a power cut or a failing disk leaves the old state or the new one, and that two
  commands at once take turns, even if one's output is paused.

Whenever a tile is loaded, its checksum, links and portals are checked at run time.
