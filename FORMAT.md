# The tile format, versions 1 and 2

A building is a folder with a file NAME.tile for each tile. It may also have tiles.txt, which names
the tiles that have to be there. `bake` writes each name on a line that ends in LF, in drawn order, and
README.md says how people may edit it. Hidden and other files are ignored.

Every number is four bytes, little-endian. Floors and coordinates are signed, and the rest aren't.
A *list* is a count and then that many items. A *name* is a list of UTF-8 bytes. A *point* is x and
then y. A *segment* is two points, the one with the lower x first, or the lower y if those are equal.

| A tile | |
|-|-|
| signature | the bytes `WALK` |
| version | 2 if the tile has a placement, and otherwise 1 |
| name | the same as the file's, without `.tile` |
| floor | a number |
| placement | only in version 2 |
| polygons | a list, in the order that they were drawn |
| checksum | the CRC-32 (as in zlib) of all the bytes before it |

| A placement | |
|-|-|
| at | a point |
| mirror | 1 if it's mirrored, and otherwise 0 |
| turn | 0, 90, 180 or 270 |
| layout | the name of the layout that the tile uses, or an empty name if it has its own polygons |

| A polygon | |
|-|-|
| kind | 0 for a room, 1 for a door |
| name | the polygons of one room have the same name |
| corners | a list of points, counterclockwise from the lowest x, or the lowest y among those |
| links | a list, in order of neighbor |
| portals | a list of segments: the parts of its edges that its links don't cover, edge by edge |

| A link | |
|-|-|
| neighbor | a position in this tile's polygons, from 0 |
| stretch | the segment that the two share |
| width | the stretch's length, rounded down |

## Placed tiles
Corners, links and portals are in the building's coordinates in both versions, so a reader can skip
the placement. It says how they got there: each drawn corner was mirrored (x becomes -x), then turned
about 0,0 (90 takes 1,0 to 0,1), and then moved by `at`.

## Connecting tiles
A tile never names another, so it stays valid whatever is swapped in beside it. When tiles on one
floor are loaded, link two polygons wherever a portal of one and a portal of the other share a
positive length. What they share is the link's stretch. The rest of a portal is wall.
