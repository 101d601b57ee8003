// The text that the commands print.
import ./building { Building }

pub fn totals(building: Building) -> Text {
  tiles = Set.of(building.places.map(place => place.tile)).size
  polygons = building.places.size
  links = building.mesh.links.sum(each => each.size) / 2
  "{tiles.with_noun("tile", "tiles")}, {polygons.with_noun("polygon", "polygons")} and "
    + links.with_noun("link", "links")
}
