// A layout is an apartment that's drawn once, in its own coordinates, for any number of tiles.
part layout_proofs

import ./geometry { Segment }
import ./mesh { Mesh, link_is_as_wide, share }
import ./placement { Placement, keeps_length }
import ./polygon { Floor, Polygon }
import ./tile { LayoutName, Origin, Tile, TileName }

// The floor that a drawn polygon is on until it goes into a tile. Any number would do.
pub const drawing_board: Floor = 0

pub type Layout { pub readonly name: LayoutName, pub readonly mesh: Mesh }
  claim @mesh.is_one_floor()

// It obeys a tile's rules.
pub fn Layout.bake(name: LayoutName, take polygons: List<Polygon>) -> Layout {
  Layout { name, mesh: Tile.bake(name, polygons).mesh }
}

pub fn Layout.polygons_at(self, floor: Floor, placement: Placement) -> List<Polygon> {
  claim if succeeds {
    are_carried(@mesh.polygons, result, placement)
      and every polygon in result { polygon.floor == floor }
  }

  @mesh.polygons.map(polygon => polygon.placed(floor, placement))
}

// Every tile that uses a layout is made here. It fails if a corner ends up out of range.
pub fn Layout.place(self, name: TileName, floor: Floor, placement: Placement) -> Tile {
  claim if succeeds {
    result.name == name
      and result.floor == floor
      and result.origin == Origin { placement, layout: @name }
  }

  claim if succeeds { are_carried(@mesh.polygons, result.mesh.polygons, placement) }

  // Placing never distorts it: the same polygons are linked to each other, at the same widths.
  claim if succeeds {
    has_links_of(result.mesh, @mesh) and has_links_of(@mesh, result.mesh)
  } by {
    placing_keeps_links(@mesh, result.mesh, placement)
  }

  polygons = @polygons_at(floor, placement)
  Tile.bake(name, polygons, Origin { placement, layout: @name }) catch _ {
    panic("a layout obeys a tile's rules wherever it's placed")
  }
}

pub spec fn are_carried(drawn: [Polygon], placed: [Polygon], placement: Placement) -> Bool {
  placed.size == drawn.size
    and every at in 0..drawn.size { drawn[at].is_carried_to(placed[at], placement) }
}

pub spec fn has_links_of(one: Mesh, other: Mesh) -> Bool {
  one.links.size == other.links.size and every from in 0..other.links.size {
    every link in other.links[from] {
      any same in one.links[from] { same.to == link.to and same.width == link.width }
    }
  }
}
