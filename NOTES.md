# Notes

## Open questions about the spec
- **Is a doorway one opening if two polygons meet in the middle of it?** Here it's two, since an
  opening is what one pair of polygons shares. A 900 door that straddles a seam in the corridor may
  count as 400 and 500. That can hide a route, but never offers one that's too narrow.
- **Does a narrow polygon count as an opening?** Here it doesn't. Only shared edges are measured, so
  a passage that's 600 across, with 900 doors in its long sides, passes at 900. To have a pinch
  measured, draw a seam across it.
- **What if an alternative layout misses the corridor or the balcony?** Here it's refused, unless
  the user allows it by an option.
- **Can an apartment have two floors?** Here a tile is on one floor, since nothing links floors. A
  duplex is drawn as two tiles.

## Rules that must always hold
1. Nobody walks through a wall or a ceiling: two polygons are linked only where their edges share a
   positive length on the same floor. Wherever they do, they're linked once, along all of it.
2. Every link works both ways, with the same width.
3. Replacing one apartment leaves every other tile's bytes as they were.
4. A route never uses an opening narrower than the width that was asked for.
5. Every room that can be reached at that width is listed.
6. A command that's refused or interrupted never leaves half a building or half a tile.
7. A damaged tile is reported, and never walked through.

## Other rules
- `bake` only writes to a folder that's missing or empty, and whose parent exists. It never replaces
  a building.
- A tile's bytes depend only on its own drawing. So a damaged one can be mended by baking its drawing
  into another folder and copying the file over. `replace` refuses to work on a damaged tile.
- A building has no index, so a tile whose file was deleted isn't reported as missing. `bake` and
  `check` do note any tile that's connected to no other, and still succeed.
- `reach`, `show` and `replace` validate the links of one floor. But any file that has a bad checksum,
  or holds a tile of another name, stops them, since the named tile's floor can't be known. So a
  spare copy of a tile in the building's folder can't end in `.tile`.
- `replace` requires the new layout to meet the same tiles, at any place and width. It doesn't
  require a way through the apartment from one of them to another.
- Commands take turns at a building's files, but one whose output is paused holds up no other.
- `reach` starts in one polygon, which for `101/living` is the first with that name. A room counts as
  reached once any of its polygons is. Seams inside a room are openings too.
- `reach` lists rooms by their tile's file name, and then in the order that their first polygons
  were drawn.
- A tile's name has only A-Z, a-z, 0-9, `_`, `.` and `-`, and doesn't start with `.` or `-`. Two names
  in a drawing can't differ only in case. A room's or door's name has no space, `/`, `:`, `#`, `,` or
  control character.
- A repeated corner, or one along a straight side, is ignored, and doesn't split an opening.
