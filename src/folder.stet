// A building on disk, which is a folder with a file for each tile.
import file_trees
import io
import system
import ./polygon { Floor }
import ./tile { Tile }
import ./tile_file { Damage }

const extension = ".tile"

pub data Damaged { name: Text, damage: Damage }

pub Damaged is Shown {
  fn text(self) -> Text { "{@name}{extension} is damaged: {@damage}" }
}

// The folder appears whole or not at all, and never takes the place of one that has files in it.
pub fn create(folder: Path, tiles: [Tile]) {
  options = system.TreeOptions {
    max_total_bytes: Size.largest(),
    max_entries: Size.largest(),
    mode: 0o666,
    allow_empty_target: true,
  }

  file_trees.save_tree_with(
    folder,
    options,
    tree => for tile in tiles {
      tree.add_file("{tile.name}{extension}", add => add(tile_file.encode(tile)))
    },
  )
}

// Readers share this lock, so that none of them sees tiles from both before and after a change.
pub fn lock(folder: Path, is_shared: Bool) -> io.Lock { io.lock("{folder}/", shared: is_shared) }

// Hidden files aren't tiles: an interrupted save may leave one, and so may a file manager.
pub fn tile_names(folder: Path) -> List<Text> {
  var names = List<Text>()
  for file in io.list_names(folder) {
    if file.strip_suffix(extension) is some(name) and not file.starts_with(".") { names.push(name) }
  }

  names
}

pub fn path_of(folder: Path, name: Str) -> Path { "{folder}/{name}.tile" }

// After a crash the file is the old tile or the new one, and never a part of either.
pub fn save_tile(folder: Path, name: Str, tile: Tile) {
  io.save(path_of(folder, name), tile_file.encode(tile))
}

pub fn read_tile(folder: Path, name: Str) -> Tile { decode(name, io.read(path_of(folder, name))) }

pub fn floor_of(folder: Path, name: Str) -> Floor {
  decode_floor(name, io.read(path_of(folder, name)))
}

// Nothing links floors, so for a tile on another one, only the header and checksum are looked at.
pub fn read_floor(folder: Path, names: [Text], floor: Floor) -> List<Tile> {
  var tiles = List<Tile>()
  for name in names {
    file = io.read(path_of(folder, name))
    if decode_floor(name, file) == floor { tiles.push(decode(name, file)) }
  }

  tiles
}

fn decode_floor(name: Str, file: [u8]) -> Floor {
  header = tile_file.decode_header(file) catch damage { fail Damaged { name, damage } }
  header.floor
}

fn decode(name: Str, file: [u8]) -> Tile {
  tile = tile_file.decode(file) catch damage { fail Damaged { name, damage } }
  if tile.name != name { fail Damaged { name, damage: :misnamed(tile.name) } }

  tile
}
