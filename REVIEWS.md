# Reviews

## 2027-01-07, after "Walk with some doors closed"
**No bug found.**

### What I tried
- About 6,800 runs of `reach` against a model of my own, on random floors of slanted triangles and
  quadrilaterals, with placed layouts, doors of several polygons and random doors closed. The rooms,
  their order, the routes' lengths, the arrows' widths and the counts all agreed.
- 775 answers of `options` against `replace --layout` on those floors, comparing the files afterward.
- Odd values for `--closed` and `--width`, the order of the refusals, and the limits on corners,
  floors and names.
- Tiles that were cut short, linked or swapped for a pipe, a building inside another, a piped drawing,
  a drawing given twice over, and tiles.txt in several encodings.
- 200 races of two `replace`s that fit only one at a time, and 40 `bake`s, signaled at varying times.
- Large floors. 20,000 tiles or 300,000 polygons take under a second. The slowest were a fan of
  10,000 triangles (3 s) and 50,000 staggered strips (6 s).

### Gaps for the owner to decide
README.md or NOTES.md allows each of these, but each could mislead a buyer. The worst is first.

1. **A wheelchair is sent through a gap that it can't pass.** `reach --width 900` goes from the hall
   to the bedroom by this door, whose sides are 334 apart. It also goes along a passage that's 600
   across, between 900 doors. Should the space inside a polygon count?

       room hall 0,0 5000,0 5000,1000 0,1000
       door d    1000,1000 1900,1000 2400,1200 1500,1200
       room bed  0,1200 5000,1200 5000,4000 0,4000

2. **A layout that takes out the wall to the flat next door `fits`.** With 102's living room starting
   at x = 6000, widen 101's from 5800 to 6000. `replace` accepts it, and only prints one more `meets`
   line. Then `reach --closed 102/front` lists `102/living: 101/living -5800-> 102/living`, and
   `options` says of the original layout `doesn't meet 102`. Should meeting a new tile be flagged?
3. **A layout with no way in `fits`, if the tile was already in two parts.** Give 101 a store off the
   corridor, and offer a layout with no store whose front door stops 1 short of its living room.
   `options` says just `fits`. `replace` saves it with a note, and the living room can't be reached.
4. **A seam that bends by 1 unit blocks a clear hall.** This hall is 1200 across with nothing in it,
   but from its first polygon only the start is listed at `--width 900`. With 2000 for 2001 the
   bedroom is listed. Should seams that touch no wall be measured as one, even if they bend?

       room hall 0,0 2000,0 2001,600 0,600
       room hall 0,600 2001,600 2000,1200 0,1200
       room hall 2000,0 4000,0 4000,600 2001,600
       room hall 2001,600 4000,600 4000,1200 2000,1200
       room bed  4000,0 7000,0 7000,3000 4000,3000

5. **A walk from a room whose first polygon is a 600 alcove reaches nothing at 900,** with no hint
   that starting from `hall:2` would.
6. **A lost apartment goes unnoticed if tiles.txt is lost too, or is emptied.** `check` succeeds on
   the tiles that are left, and doesn't say that there's no list to hold them against.
7. **`replace` with its output on a full disk exits with 101, but has saved.** A script would take the
   old layout to be still in place.

## 2027-01-07, a second look, where the review above didn't
**No bug found.**

### What I tried
- About 20,000 lists of corners, with spikes, crossings, repeats and second laps, against my own test
  of convexity. Just the convex ones were accepted, and their tiles had the right corners.
- About 3,500 pairs of polygons, many at the limit of the coordinates, against exact clipping. The
  overlaps, links and widths agreed.
- 4,000 altered tiles with their checksums put right. There was no panic. Those that passed `check`
  differed only in a name, a kind, the floor or the placement.
- Fifteen spellings of a building's path, hard-linked copies, stray files, names that aren't ASCII or
  are up to 300 long, the order of tiles such as `101` and `101-a`, and mistakes in a tile that
  `replace` doesn't take.
- Closed output, a limit on file size, too few open files, 300 `replace`s (36 of them killed), 60 races
  of two `bake`s, and 100 of a `bake` against a file put into its folder. Nothing was lost or half saved.
- 101,000 tiles on 1,000 floors (3 s to bake), and a round hall of 20,000 corners (4 s). Two inputs were
  slow, but neither is like a real floor: 30,000 long diagonal strips (40 s), and `options` with 2,000
  layouts on a floor of 2,000 apartments (64 s, against 0.1 s for 200 on a floor of 100).

### More gaps for the owner to decide
The spec, a ticket, README.md or NOTES.md allows each of these. The worst is first.

8. **A layout with no front door `fits`, if the corridor and the terrace are one tile.** `options` says
   `nofront: fits`, and `replace` saves it with no note. Then nothing can be reached from `common/hall`,
   even at width 0. Should a neighbor be a part of a tile, and not the whole of it?

       floor 1
       tile common
       room hall    0,0 12000,0 12000,1500 0,1500
       room terrace 0,7700 12000,7700 12000,9000 0,9000
       tile 101 at 0,1500 use classic
       layout classic
       door front  1000,0 1900,0 1900,200 1000,200
       room living 0,200 5800,200 5800,6000 0,6000
       door back   2000,6000 3200,6000 3200,6200 2000,6200
       layout nofront
       room living 0,200 5800,200 5800,6000 0,6000
       door back   2000,6000 3200,6000 3200,6200 2000,6200

9. **A layout whose front door meets the corridor by 1 unit `fits`.** `replace` does print `1 wide`, but
   `options` gives no hint. Should it say when a way in gets narrower, or take a `--width`?
10. **A room is listed when only a sliver of it can be entered.** At `--width 900` this lists `bath`,
    though all but its first 10 units lie behind a 500 opening that was drawn as a seam, as README.md
    advises. Should `reach` say when it reaches only some of a room?

        room hall 0,0 3000,0 3000,1500 0,1500
        room bath 1000,1500 1900,1500 1900,1510 1000,1510
        room bath 1000,1510 1500,1510 1500,1700 1000,1700
        room bath 0,1700 3000,1700 3000,4000 0,4000

11. **Baking into an empty folder changes who may read it, with no warning.** The folder is replaced by
    a new one. One with mode 2770 and a shared group came out as 750, with the baker's own group. So a
    sales suite in the shared group would be locked out, and the baker's group let in. A shell that was
    in the folder is left in the deleted one. Baking a new folder inside a setgid one keeps the group.
