# Notes

## Rules that must always hold
1. Nobody walks through a wall or a ceiling: two polygons are linked only where their edges share a
   positive length on the same floor. Wherever they do, they're linked once, along all of it, and the
   link works both ways, with the same width.
2. A route never uses an opening narrower than the width that was asked for, and every room that can
   be reached at that width is listed. Shared stretches that lie end to end on one line are one
   opening, unless a wall touches the point where they meet.
3. A closed door is a wall, and so are its edges. No route enters one, and closing one never adds a
   room to the list.
4. Placing a layout never distorts it: the same polygons are linked to each other, at the same widths.
5. Replacing one apartment leaves every other file's bytes as they were. After `replace --layout`, its
   own bytes are those that `bake` writes for that tile with that layout.
6. Without `--allow-disconnect`, a replaced apartment still meets every part of another tile that it
   met before.
7. `options` says `fits` exactly when `replace --layout` would accept that layout with neither
   `--allow-disconnect` nor `--allow-join`, leaving aside whether the tile's file can be written. It
   changes nothing.
8. `bake` never replaces or alters a folder that's already at the building's path.
9. A command that's refused or interrupted never leaves half a building or half a tile.
10. A damaged tile is reported, and never walked through.
11. No command succeeds on a building that lacks a tile that's in its tiles.txt.

## Other rules
### Drawings
- A drawing is UTF-8, and its lines end in LF or CR LF. A `#` starts a comment even inside a word, so
  `tile apt#101` is named `apt`.
- A tile's or layout's name has only A-Z, a-z, 0-9, `_`, `.` and `-`, and doesn't start with `.` or
  `-`. Two layouts' names can't differ only in case. A room's or door's name has no space, `/`, `:`,
  `#`, `,` or control character.
- `use`, `--layout` and `--closed` need each name in its exact case.
- `{floor}` works only in a tile's name. Below floor 0 it has a minus sign, so `b{floor}` is a name
  there and `{floor}01` isn't.
- `at 0,0` is a placement like any other. `mirror`, `turn` and `use` each need an `at`.
- A repeated corner, or one along a straight side, is ignored, and doesn't split a link.
- A corner that's placed out of range is reported at its own line, or at the tile's line if it comes
  from a layout. If two tile lines give one name, the later line is reported.
- `replace` and `options` stop at any mistake in a drawing, except in how the polygons of a tile that
  they don't take fit together, or that it has none.

### A building's files
- `bake` needs the new folder's parent to exist. It refuses a file or a link at the building's path as
  it does a folder, but reports any mistake in the drawing first.
- A tile's file can't be a link that leaves the building's folder, and `replace` won't save over any
  link.
- A tile's bytes depend only on its own drawing and any layout that it uses. So a damaged or missing
  one can be mended by baking its drawing into another folder and copying the file over. `replace`
  refuses to work on such a tile.
- A tile has its own copy of its layout's polygons. Editing a catalog changes no tile until it's
  replaced.
- `reach`, `show`, `replace` and `options` validate the links of one floor, and stop if its tiles
  already overlap. But any file that has a bad checksum, or holds a tile of another name, stops them,
  since the named tile's floor can't be known. So a spare copy of a tile in the building's folder
  can't end in `.tile`.
- A tile's file or a tiles.txt that's a folder or a broken link counts as unreadable, and not as
  missing, so the exit is 2.
- In tiles.txt, a line of only whitespace is blank, and a byte order mark at the start is ignored. A
  space beside a name isn't allowed, and nor is a comment.

### What the commands print
- `bake` and `check` note any tile that's connected to no other, and still succeed.
- `check` names the missing tiles in the list's order, and then the damaged ones. The other commands
  name the first that's missing.
- `options` names lost neighbors in the order of their tiles' file names. `replace` takes the tiles in
  the order that the old one's polygons met them, and its refusal puts "or" between the names.
- `reach` lists rooms by their tile's file name, and then in the order that their first polygons
  were drawn.
