// What each command does. Their arguments are in main.stet.
import io
import system
import ./building { Building }
import ./doors { are_polygons_of, door_of, polygons_of_doors }
import ./drawing { Drawing, Mistake }
import ./folder { Contents, Damaged, Missing, lacked_no_tile }
import ./layout { Layout, are_carried }
import ./listing { print_routes }
import ./placement { Placement }
import ./report
import ./slot { Allowed, Slot, Swap, place_for, was_fitted }
import ./tile { Origin, Tile }
import ./tile_list { BadList }

// A drawing, a building or a request that's wrong, as opposed to a file that can't be accessed.
pub data Refusal { message: Text }

pub fn bake(target: Path, source: Path) {
  // A building is only written once its tiles are known to fit together.
  claim before folder.create(to, tiles) { to == target and Building.join(tiles) returned _ }
  claim never uses files except [files.read, folder.create]

  tiles = bake_drawing(source, _ => true)
  if tiles.is_empty() { fail Refusal { message: "{source} has no tiles" } }

  summary = report.baked(join(tiles), tiles.size)
  folder.create(target, tiles)
  Console.print(summary)
}

pub fn check(target: Path) {
  claim if succeeds { lacked_no_tile(target) }

  lock = folder.lock(target, is_shared: true)
  Contents { names, listed, missing } = folder.contents(target)
  if names.is_empty() and missing.is_empty() { fail Refusal { message: "{target} has no tiles" } }

  var tiles = List<Tile>(), damaged = List<Damaged>()
  for name in names {
    tiles.push(folder.read_tile(target, name) catch Damaged(each) {
      damaged.push(each)
      continue
    })
  }

  _ = take lock
  complaints = missing.map(each => "{each}") + damaged.map(each => "{each}")
  for complaint in complaints { Log.line("walkthrough: {system.unquoted_line(complaint)}") }
  if not complaints.is_empty() {
    fail Refusal {
      message: report.fault_counts(missing.size, damaged.size, names.size + missing.size),
    }
  }

  Console.print(report.checked(join(tiles), tiles.size, listed))
}

pub fn show(target: Path, name: Str) {
  claim if succeeds { lacked_no_tile(target) }

  tiles = lock_and_read_floor(target, name)
  for line in report.tile_lines(join(tiles), tiles[position_of(name, tiles)]) {
    Console.print(line)
  }
}

pub fn reach(target: Path, from: Str, width: Int, closed_doors: [Text]) {
  claim before print_routes(_, _, _, used) { used == width }
  claim before print_routes(building, closed, start, _) {
    are_polygons_of(building, closed, closed_doors) and not closed.has(start)
  }

  claim if succeeds { print_routes.calls.size == 1 and lacked_no_tile(target) }

  (name, some(label)) = from.cut('/')
    else fail Refusal { message: "expected TILE/ROOM to start from, not {from}" }

  building = join(lock_and_read_floor(target, name))
  start = building.places.find_where(place => place.tile == name and place.label == label)
    else fail Refusal { message: "{name} has no room named {label}" }

  closed = polygons_of_doors(building, closed_doors) catch unknown {
    fail Refusal { message: "no door named {unknown.name} on this floor" }
  }

  if door_of(building, start) is some(door) and closed.has(start) {
    fail Refusal { message: "{door} is closed" }
  }

  print_routes(building, closed, start, width)
}

pub fn replace_tile(target: Path, name: Str, source: Path, layout: Text?, allowed: Allowed) {
  // Replacing one apartment leaves all other tiles' bytes unchanged.
  claim before io.save(path, _, _) { not path.is_valid() or folder.is_path_of(path, target, name) }
  claim never uses files except [files.read, io.Folder.open_to_edit, io.Folder.lock, io.save]

  // What it saves is the named tile, and only once that's known to fit the floor that was read. A
  // layout goes in on the floor and at the placement that the tile has now.
  claim before folder.save_tile(_, tile) {
    tile.name == name and any read_floor_while_locked(_, _) returned tiles {
      fits_among(tile, tiles, allowed)
        and if layout is some(wanted) { is_made_from(tile, wanted, tiles) }
    }
  }

  // It goes by the same decision as `options`.
  claim before folder.save_tile(_, tile) { Slot.swap_in(_, tile, allowed) returned _ }

  claim if succeeds { io.save returned _ and lacked_no_tile(target) }

  // A refusal changes nothing.
  claim if fails Refusal(_) | Damaged(_) | Missing(_) | BadList(_) { io.save never called }

  replacement = read_replacement(source, name, layout)
  lock = folder.lock(target, is_shared: false)
  tiles = read_floor_while_locked(target, name)
  at = position_of(name, tiles)
  new = replacement.tile_for(tiles[at])
  slot = slot_at(tiles, at)
  Swap { after, lost } = slot.swap_in(new, allowed) catch misfit {
    fail Refusal { message: report.refusal(name, misfit) }
  }

  folder.save_tile(target, new)
  _ = take lock
  for line in report.replacement_lines(after, new, lost) { Console.print(line) }
}

spec fn fits_among(new: Tile, tiles: [Tile], allowed: Allowed) -> Bool {
  any Building.join(joined) returned before {
    joined == tiles and was_fitted(new, tiles, before, allowed)
  }
}

spec fn is_made_from(new: Tile, layout: Text, tiles: [Tile]) -> Bool {
  any read_drawing(_) returned catalog {
    catalog.layouts.get(layout) is some(chosen)
      and any had in tiles { had.name == new.name and is_in_place_of(new, had, chosen) }
  }
}

spec fn is_in_place_of(new: Tile, had: Tile, layout: Layout) -> Bool {
  had.origin is some(origin)
    and new.floor == had.floor
    and new.origin == Origin { placement: origin.placement, layout: layout.name }
    and are_carried(layout.mesh.polygons, new.mesh.polygons, origin.placement)
}

pub fn options(target: Path, name: Str, source: Path) {
  claim if succeeds { lacked_no_tile(target) }

  catalog = read_drawing(source)
  if catalog.layouts.is_empty() { fail Refusal { message: "{source} has no layouts" } }

  tiles = lock_and_read_floor(target, name)
  at = position_of(name, tiles)
  placement = placement_of(tiles[at])
  slot = slot_at(tiles, at)
  for _, layout in catalog.layouts {
    Console.print(report.option_line(layout.name, slot.misfit_of(layout, placement), slot.tiles))
  }
}

// A layout only becomes a tile once the old tile has been read.
type Replacement = tile(Tile) | layout(Layout)

fn read_replacement(source: Path, name: Str, layout: Text?) -> Replacement {
  if layout is some(wanted) {
    catalog = read_drawing(source)
    found = catalog.layouts.get(wanted)
      else fail Refusal { message: "{source} has no layout named {wanted}" }
    return :layout(found)
  }

  [new] = bake_drawing(source, each => each == name)
    else fail Refusal { message: "{source} has no tile named {name}" }
  :tile(new)
}

fn Replacement.tile_for(take self, current: Tile) -> Tile {
  match take self {
    :tile(new) => {
      if new.floor != current.floor {
        fail Refusal { message: "{new.name} is on floor {current.floor}, not floor {new.floor}" }
      }

      new
    }
    :layout(layout) => {
      placement = placement_of(current)
      place_for(current, layout, placement) catch misfit {
        fail Refusal { message: report.refusal(current.name, misfit) }
      }
    }
  }
}

fn placement_of(tile: Tile) -> Placement {
  tile.origin?.placement else fail Refusal { message: "{tile.name} has no placement" }
}

fn slot_at(take tiles: List<Tile>, at: Size) -> Slot {
  Slot.of(tiles, at) catch clash { fail Refusal { message: "{clash}" } }
}

fn bake_drawing(source: Path, is_wanted: fn(Str) -> Bool) -> List<Tile> {
  claim if succeeds {
    every tile in result { is_wanted(tile.name) }
  }

  read_drawing(source).bake(is_wanted) catch Mistake(mistake) { fail refusal_for(source, mistake) }
}

fn read_drawing(source: Path) -> Drawing {
  text = io.read_text(source)
  drawing.parse(text) catch mistake { fail refusal_for(source, mistake) }
}

fn refusal_for(source: Path, mistake: Mistake) -> Refusal {
  Refusal { message: "{source}:{mistake.line}: {mistake.message}" }
}

// The lock is shared, and is released when this returns.
fn lock_and_read_floor(target: Path, name: Str) -> List<Tile> {
  _lock = folder.lock(target, is_shared: true)
  read_floor_while_locked(target, name)
}

// The named tile and the others on its floor, in the order of their file names. The caller holds
// the folder's lock.
fn read_floor_while_locked(target: Path, name: Str) -> List<Tile> {
  Contents { names, missing, .. } = folder.contents(target)
  if missing.first() is some(first) { fail first }
  if not names.has(name) {
    fail Refusal { message: "{target} has no tile named {name}" }
  }

  folder.read_floor(target, names, folder.floor_of(target, name))
}

fn position_of(name: Str, tiles: [Tile]) -> Size {
  tiles.find_where(tile => tile.name == name) else panic("a tile is on its own floor")
}

fn join(tiles: [Tile]) -> Building {
  Building.join(tiles) catch clash { fail Refusal { message: "{clash}" } }
}
