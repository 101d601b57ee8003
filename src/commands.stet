// What each command does. Their arguments are in main.stet.
import io
import system
import ./building { Building }
import ./drawing
import ./folder { Damaged }
import ./report
import ./tile { Tile }

// A drawing, a building or a request that's wrong, as opposed to a file that can't be accessed.
pub data Refusal { message: Text }

pub fn bake(target: Path, source: Path) {
  tiles = drawing.parse(io.read_text(source))
      .map(layout => layout.bake()) catch drawing.Mistake(mistake) {
    fail in_drawing(source, mistake)
  }

  if tiles.is_empty() { fail Refusal { message: "{source} has no tiles" } }

  baked = join(tiles)
  folder.create(target, tiles)
  Console.print("baked {report.summary(baked)}")
}

pub fn check(target: Path) {
  _lock = folder.lock(target, is_shared: true)
  names = folder.tile_names(target)
  if names.is_empty() { fail Refusal { message: "{target} has no tiles" } }

  var tiles = List<Tile>()
  for name in names {
    tiles.push(folder.read_tile(target, name) catch Damaged(damaged) {
      Log.line("walkthrough: {system.unquoted_line("{damaged}")}")
      continue
    })
  }

  if tiles.size < names.size {
    fail Refusal { message: "damaged tiles: {names.size - tiles.size} of {names.size}" }
  }

  Console.print("checked {report.summary(join(tiles))}")
}

pub fn show(target: Path, name: Str) {
  _lock = folder.lock(target, is_shared: true)
  for line in report.tile_lines(join(read_floor_of(target, name)), name) { Console.print(line) }
}

// The named tile, and the others on its floor.
fn read_floor_of(target: Path, name: Str) -> List<Tile> {
  names = folder.tile_names(target)
  if not names.has(name) {
    fail Refusal { message: "{target} has no tile named {name}" }
  }

  folder.read_floor(target, names, folder.read_tile(target, name).floor)
}

fn join(tiles: [Tile]) -> Building {
  Building.join(tiles) catch clash { fail Refusal { message: "{clash}" } }
}

fn in_drawing(source: Path, mistake: drawing.Mistake) -> Refusal {
  Refusal { message: "{source}:{mistake.line}: {mistake.message}" }
}
