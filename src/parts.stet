// A part is a group of a tile's polygons that the tile's own links join, at any width. Most tiles
// are one part.
import graph
import ./mesh { Mesh }
import ./polygon { Name }
import ./tile { Tile, TileName }

// A part is named for its first polygon. Polygons of one name are always joined, so no two parts of
// a tile have the same name.
pub data Part { tile: TileName, name: Name }

// The parts of some tiles. Their polygons are numbered as in a Building, one tile after another.
pub type Parts {
  pub readonly all: List<Part>,        // tile by tile, in drawn order
  pub readonly positions: List<Size>,  // for each polygon, where its part is in `all`
}

pub fn Parts.of(tiles: [Tile]) -> Parts {
  var all = List<Part>(), positions = List<Size>()
  for tile in tiles {
    tile_start = positions.size
    for at, first in first_joined_to_each(tile.mesh) {
      if first == at {
        positions.push(all.size)
        all.push(Part { tile: tile.name, name: tile.mesh.polygons[at].name })
      } else {
        positions.push(positions[tile_start + first])
      }
    }
  }

  Parts { all, positions }
}

// For each polygon, the position of the first one that links lead to from it, which may be its own.
fn first_joined_to_each(mesh: Mesh) -> List<Size> {
  var groups = graph.UnionFind.new()
  for from, links in mesh.links {
    for link in links { _ = groups.union(from, link.to) }
  }

  groups.labels(mesh.polygons.size)
}

pub fn Parts.in_tile(self, tile: Str) -> List<Part> { @all.filter(part => part.tile == tile) }

pub fn Parts.count_in(self, tile: Str) -> Size { @all.count(part => part.tile == tile) }

pub fn Parts.containing(self, polygon: Size) -> read Part { @all[@positions[polygon]] }

pub spec fn Parts.is_in(self, polygon: Size, part: Part) -> Bool {
  @positions.get(polygon) is some(at) and at < @all.size and @all[at] == part
}
