// A layout is an apartment that's drawn once, in its own coordinates, for any number of tiles.
import ./mesh { Mesh }
import ./placement { Placement }
import ./polygon { Floor, Polygon }
import ./tile { Origin, Tile, TileName }

// The floor that a drawn polygon is on until it goes into a tile. Any number would do.
pub const drawing_board: Floor = 0

pub type Layout { pub readonly name: TileName, mesh: Mesh }

// It obeys a tile's rules.
pub fn Layout.bake(name: TileName, take polygons: List<Polygon>) -> Layout {
  Layout { name, mesh: Tile.bake(name, polygons).mesh }
}

pub fn Layout.polygons_at(self, floor: Floor, placement: Placement) -> List<Polygon> {
  @mesh.polygons.map(polygon => polygon.placed(floor, placement))
}

// Every tile that uses a layout is made here. It fails if a corner ends up out of range.
pub fn Layout.place(self, name: TileName, floor: Floor, placement: Placement) -> Tile {
  polygons = @polygons_at(floor, placement)
  Tile.bake(name, polygons, Origin { placement, layout: @name }) catch _ {
    panic("a layout obeys a tile's rules wherever it's placed")
  }
}
