// A building on disk, which is a folder with a file for each tile, and a list of them.
import file_trees
import io
import system
import ./polygon { Floor }
import ./tile { Tile, TileName }
import ./tile_file { Damage }
import ./tile_list

const extension = ".tile"

pub data Damaged { name: Text, damage: Damage }

pub Damaged is Shown {
  fn text(self) -> Text { "{@name}{extension} is damaged: {@damage}" }
}

// A tile that's in the list, and has no file.
pub data Missing { name: TileName }

pub Missing is Shown {
  fn text(self) -> Text { "{@name}{extension} is missing" }
}

// The folder appears whole or not at all, and never takes the place of another, even an empty one.
pub fn create(folder: Path, tiles: [Tile]) {
  claim before file_trees.save_tree_with(to, how, _) {
    to == folder and not how.replace_target and not how.allow_empty_target
  }

  claim never uses files except [
    io.exists,
    file_trees.save_tree_with,
    file_trees.TreeWriter.add_file,
  ]
  claim before file_trees.TreeWriter.add_file(_, file, _, _) {
    file == "tiles.txt" or any tile in tiles { is_file_of(file, tile.name) }
  }

  // The save would refuse this too, but it calls a path such as `.` invalid.
  if io.exists(folder) { fail io.error(folder, :exists) }

  options = system.TreeOptions {
    max_total_bytes: Size.largest(),
    max_entries: Size.largest(),
    mode: 0o666,
  }

  file_trees.save_tree_with(folder, options, tree => {
    for tile in tiles { add_tile(edit tree, tile) }
    tree.add_file(tile_list.file, add => add(tile_list.encode(tiles.map(tile => tile.name))))
  })
}

fn add_tile(edit tree: file_trees.TreeWriter, tile: Tile) {
  claim before file_trees.TreeWriter.add_file(_, file, _, _) { is_file_of(file, tile.name) }

  tree.add_file(file_name(tile.name), add => add(tile_file.encode(tile)))
}

// Readers share this lock, so that none of them sees tiles from both before and after a change.
// Release it before printing, or output that waits in a pager would hold up other commands.
pub fn lock(folder: Path, is_shared: Bool) -> io.Lock {
  opened = if is_shared { io.Folder.open_to_read(folder) } else { io.Folder.open_to_edit(folder) }
  opened.lock(shared: is_shared)
}

// `names` has every tile that has a file, whether or not it's in the list. `listed` counts the
// list's names, without repeats.
pub data Contents { names: List<Text>, listed: Size, missing: List<Missing> }

// The folder has been looked at, and had no list, or else a file for each tile in its list.
pub spec fn lacked_no_tile(folder: Path) -> Bool {
  any io.list_names(listed) returned files {
    listed == folder
      and (not files.has("tiles.txt") or any read_list(from) returned names {
        from == folder and every name in names {
          any file in files { is_file_of(file, name) }
        }
      })
  }
}

pub fn contents(folder: Path) -> Contents {
  claim if succeeds and result.missing.is_empty() { lacked_no_tile(folder) }

  files = io.list_names(folder)
  present = Set.of(files)
  listed: List<TileName> = if present.has(tile_list.file) { read_list(folder) } else { [] }
  missing = listed.filter(name => not present.has(file_name(name)))
  Contents {
    names: tile_names(files),
    listed: listed.size,
    missing: missing.map(name => Missing { name }),
  }
}

// Bytes that aren't UTF-8 are no tile's name, so they're refused like any other bad line.
fn read_list(folder: Path) -> List<TileName> {
  claim if succeeds {
    any io.read(path, _) returned bytes {
      (not path.is_valid() or leads_to(path, folder, "tiles.txt"))
        and tile_list.decode(bytes.utf8_lossy()) returns names
        and names == result
    }
  }

  path = folder.inside(tile_list.file) else fail io.error(folder, :invalid)
  tile_list.decode(io.read(path).utf8_lossy())
}

// Hidden files aren't tiles: an interrupted save may leave one, and so may a file manager.
fn tile_names(files: [Text]) -> List<Text> {
  var names = List<Text>()
  for file in files {
    if file.strip_suffix(extension) is some(name) and not file.starts_with(".") { names.push(name) }
  }

  names
}

// The name that FORMAT.md gives a tile's file.
spec fn is_file_of(file: [u8], name: [u8]) -> Bool { file == name + ".tile" }

fn file_name(name: Str) -> Text {
  claim is_file_of(result, name)

  "{name}{extension}"
}

// The path leads into the folder, and then to the file that `create` wrote for this name.
pub spec fn is_path_of(path: Path, folder: Path, name: [u8]) -> Bool {
  leads_to(path, folder, name + ".tile")
}

spec fn leads_to(path: Path, folder: Path, file: [u8]) -> Bool {
  path.bytes.starts_with("/") == folder.bytes.starts_with("/")
    and system.components_of(path.bytes) == system.components_of(folder.bytes) + [file]
}

fn path_of(folder: Path, name: Str) -> Path {
  claim if succeeds and result.is_valid() and not name.has('/') { is_path_of(result, folder, name) }

  folder.inside(file_name(name)) else fail io.error(folder, :invalid)
}

// So replacing one tile can't write over another.
pub proof fn no_path_is_for_two_tiles(path: Path, folder: Path, a: TileName, b: TileName) {
  claim if is_path_of(path, folder, a) and is_path_of(path, folder, b) { a == b }
}

// Nor over the list.
pub proof fn no_tile_has_the_path_of_the_list(path: Path, folder: Path, name: TileName) {
  claim not (is_path_of(path, folder, name) and leads_to(path, folder, "tiles.txt"))
}

// After a crash the file is the old tile or the new one, and never a part of either.
pub fn save_tile(folder: Path, tile: Tile) {
  // A save to an invalid path just fails.
  claim before io.save(path, bytes, _) {
    (not path.is_valid() or is_path_of(path, folder, tile.name)) and bytes == tile_file.encode(tile)
  }

  io.save(path_of(folder, tile.name), tile_file.encode(tile))
}

pub fn read_tile(folder: Path, name: Str) -> Tile { decode(name, io.read(path_of(folder, name))) }

pub fn floor_of(folder: Path, name: Str) -> Floor {
  decode_floor(name, io.read(path_of(folder, name)))
}

// Nothing links floors, so for a tile on another one, only the header and checksum are looked at.
pub fn read_floor(folder: Path, names: [Text], floor: Floor) -> List<Tile> {
  var tiles = List<Tile>()
  for name in names {
    file = io.read(path_of(folder, name))
    if decode_floor(name, file) == floor { tiles.push(decode(name, file)) }
  }

  tiles
}

fn decode_floor(name: Str, file: [u8]) -> Floor {
  header = tile_file.decode_header(file) catch damage { fail Damaged { name, damage } }
  check_name(name, header.name)
  header.floor
}

fn decode(name: Str, file: [u8]) -> Tile {
  tile = tile_file.decode(file) catch damage { fail Damaged { name, damage } }
  check_name(name, tile.name)
  tile
}

// A file that holds some other tile says nothing about this one, not even which floor it's on.
fn check_name(name: Str, found: TileName) {
  if found != name { fail Damaged { name, damage: :misnamed(found) } }
}
