// Finds all the tiles that a new one overlaps, where joining a floor stops at the first.
import ./nearby
import ./polygon { Polygon }
import ./tile { Tile, TileName }

// The tile that the new one would replace is left out.
pub fn tiles_overlapped_by(new: Tile, tiles: [Tile]) -> List<TileName> {
  mine = new.mesh.polygons
  my_tree = tree_of(mine, first_id: 0)
  var names = List<TileName>()
  for other in tiles {
    if other.name != new.name and any_overlap(mine, my_tree, other.mesh.polygons) {
      names.push(other.name)
    }
  }

  names
}

fn any_overlap(mine: [Polygon], my_tree: nearby.Tree, theirs: [Polygon]) -> Bool {
  their_tree = tree_of(theirs, first_id: mine.size)
  var pairs = my_tree.pairs_with(their_tree)
  while pairs.next() is some((a, b)) {
    if mine[a].outline.overlaps(theirs[b - mine.size].outline) { return true }
  }

  false
}

fn tree_of(polygons: [Polygon], first_id: Size) -> nearby.Tree {
  var items = List.filled_by(polygons.size, at => nearby.Item(first_id + at, polygons[at].outline))
  nearby.Tree.of(edit items)
}
