// The text that the commands print.
import ./building { Building }
import ./neighbors { Loss }
import ./overlaps { tiles_overlapped_by }
import ./parts { Part }
import ./rooms { rooms_of }
import ./routes { Step }
import ./slot { Misfit }
import ./tile { Tile }
import ./tile_list

pub fn baked(building: Building, tile_count: Size) -> Text {
  (["baked {totals(building, tile_count)}"] + notes_on_tiles(building)).join("\n")
}

// `listed` counts the tiles that are in the building's list.
pub fn checked(building: Building, tile_count: Size, listed: Size) -> Text {
  var lines: List<Text> = ["checked {totals(building, tile_count)}"]
  if listed < tile_count {
    share = "{listed.with_commas()} of {tile_count.with_noun("tile", "tiles")}"
    lines.push("note: {tile_list.file} lists {share}, so a missing one could go unnoticed")
  }

  (lines + notes_on_tiles(building)).join("\n")
}

fn totals(building: Building, tile_count: Size) -> Text {
  tiles = tile_count.with_noun("tile", "tiles")
  polygons = building.places.size.with_noun("polygon", "polygons")
  links = (building.mesh.links.sum(each => each.size) / 2).with_noun("link", "links")
  "{tiles}, {polygons} and {links}"
}

// A note for each tile that stands alone or is in parts, which is usually a slip in a drawing.
fn notes_on_tiles(building: Building) -> List<Text> {
  var is_connected = Map<Text, Bool>()
  for from, place in building.places {
    edit has_connection = is_connected.get_or_insert(place.tile, false)
    if building.mesh.links[from].any(link => building.places[link.to].tile != place.tile) {
      has_connection = true
    }
  }

  var notes = List<Text>()
  for tile, has_connection in is_connected {
    if not has_connection { notes.push("note: {tile} isn't connected to any other tile") }
  }

  by_tile = building.parts.all.chunks_by(part => part.tile[..])
  notes + by_tile.filter_map(parts => note_on_parts(parts))
}

// These two take all the parts of one tile.
fn note_on_parts(parts: [Part]) -> Text? {
  if parts.size > 1 { "note: {separate_parts(parts)}" } else { none }
}

fn separate_parts(parts: [Part]) -> Text {
  "{parts[0].tile} is in {parts.size.with_commas()} separate parts: {part_names(parts)}"
}

fn part_names(parts: [Part]) -> Text { parts.map(part => part.name[..]).join(", ") }

pub fn fault_counts(missing: Size, damaged: Size, total: Int) -> Text {
  var counts = List<Text>()
  if missing > 0 { counts.push("missing tiles: {missing} of {total}") }
  if damaged > 0 { counts.push("damaged tiles: {damaged} of {total}") }
  counts.join(", ")
}

// Each of the tile's polygons, with its openings to neighbors inside and outside the tile.
pub fn tile_lines(building: Building, tile: Tile) -> List<Text> {
  var heading = "tile {tile.name} on floor {tile.floor}"
  if tile.origin is some(origin) { heading.add(" {origin}") }

  var lines: List<Text> = [heading]
  for at, place in building.places {
    if place.tile != tile.name { continue }

    polygon = building.mesh.polygons[at]
    corners = polygon.outline.corners.map(corner => "{corner}").join(" ")
    lines.push("{polygon.kind.name} {place.label} {corners}")
    for link in building.mesh.links[at].sorted_by(each => each.to) {
      lines.push("  {link.width} wide to {building.places[link.to]}, from {link.stretch}")
    }
  }

  lines
}

// Why `replace` refuses a new tile.
pub fn refusal(tile: Str, misfit: Misfit) -> Text {
  hint = "(--allow-disconnect accepts that)"
  match misfit {
    :out_of_range(layout, far) => "layout {layout}: {far}"
    :overlaps(first, _) => "{first}"
    :loses(lost) => "the new {tile} doesn't meet {names_of(lost).join(" or ")} {hint}"
    :more_parts(parts) => "the new {separate_parts(parts)} {hint}"
    :cuts_off(parts) => "the new {tile} cuts off {part_names(parts)} {hint}"
    :opens_into(others) =>
      "the new {tile} opens into {others.join(", ")} (--allow-join accepts that)"
  }
}

// What `options` says of a layout. It names tiles in the order of `tiles`, which are the floor's.
pub fn option_line(layout: Str, found: Misfit?, tiles: [Tile]) -> Text {
  misfit = found else return "{layout}: fits"
  match misfit {
    :out_of_range(_, _) => "{layout}: out of range"
    :overlaps(_, new) => "{layout}: overlaps {tiles_overlapped_by(new, tiles).join(", ")}"
    :loses(lost) => "{layout}: doesn't meet {names_of(in_order_of(tiles, lost)).join(", ")}"
    :more_parts(parts) => "{layout}: in {parts.size.with_commas()} separate parts"
    :cuts_off(parts) => "{layout}: cuts off {part_names(parts)}"
    :opens_into(others) => "{layout}: opens into {others.join(", ")}"
  }
}

fn names_of(lost: [Loss]) -> List<Text> { lost.map(loss => "{loss}") }

fn in_order_of(tiles: [Tile], lost: [Loss]) -> List<Loss> {
  by_tile = lost.group_by(loss => loss.tile)
  tiles.flat_map(tile => by_tile.get(tile.name) else [])
}

pub fn replacement_lines(building: Building, tile: Tile, lost: [Loss]) -> List<Text> {
  var lines: List<Text> = ["replaced {tile.name}"]
  for each in building.connections(tile.name) {
    lines.push("  {each.inside} meets {each.outside}, {each.link.width} wide")
  }

  for neighbor in lost { lines.push("  no longer meets {neighbor}") }
  if note_on_parts(building.parts.in_tile(tile.name)) is some(note) { lines.push(note) }
  lines
}

// The room, and then each polygon on the way to it, with the width of each opening in between.
pub fn route_line(building: Building, goal: Size, steps: [Step]) -> Text {
  room = "{building.places[goal].tile}/{building.mesh.polygons[goal].name}"
  first = steps.first() else return "{room}: start"
  var line = "{room}: {building.places[first.from]}"
  for step in steps {
    line.add(" -{step.opening.length()}-> {building.places[step.link.to]}")
  }

  line
}

pub fn reach_summary(building: Building, reached: Size, width: Int) -> Text {
  total = rooms_of(building).size.with_noun("room", "rooms")
  "{reached.with_commas()} of {total} on this floor reachable at width {width}"
}
