# Notes

## Open questions about the spec
- **Is a doorway one opening if two polygons meet in the middle of it?** Here it's two, since an
  opening is what one pair of polygons shares. A 900 door that straddles a seam in the corridor may
  count as 400 and 500. That can hide a route, but never offers one that's too narrow.
- **Does a narrow polygon count as an opening?** Here it doesn't. Only shared edges are measured, so
  a passage that's 600 across, with 900 doors in its long sides, passes at 900. To have a pinch
  measured, draw a seam across it.
- **What if an alternative layout misses the corridor or the balcony?** Here it's refused, unless
  the user allows it by an option.
- **Can an apartment have two floors?** Here a tile is on one floor, since nothing links floors. A
  duplex is drawn as two tiles.

## Rules that must always hold
1. Nobody walks through a wall or a ceiling: two polygons are linked only where their edges share a
   positive length on the same floor. Wherever they do, they're linked.
2. Every link works both ways, with the same width.
3. Replacing one apartment leaves every other tile's bytes as they were.
4. A route never uses an opening narrower than the width that was asked for.
5. Every room that can be reached at that width is listed.
6. A command that's refused or interrupted never leaves half a building or half a tile.
7. A damaged tile is reported, and never walked through.
