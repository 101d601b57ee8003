// A building on disk, which is a folder with a file for each tile.
import file_trees
import system
import ./tile { Tile }
import ./tile_file

const extension = ".tile"

// The folder appears whole or not at all, and never takes the place of one that has files in it.
pub fn create(folder: Path, tiles: [Tile]) {
  options = system.TreeOptions {
    max_total_bytes: Size.largest(),
    max_entries: Size.largest(),
    mode: 0o666,
    allow_empty_target: true,
  }

  file_trees.save_tree_with(
    folder,
    options,
    tree => for tile in tiles {
      tree.add_file("{tile.name}{extension}", add => add(tile_file.encode(tile)))
    },
  )
}
