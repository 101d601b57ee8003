// The text that the commands print.
import ./building { Building }

// The totals, and then a note for each tile that stands alone, which is usually a slip in a
// drawing.
pub fn summary(building: Building) -> Text {
  var is_connected = Map<Text, Bool>()
  for from, place in building.places {
    edit has_connection = is_connected.get_or_insert(place.tile, false)
    if building.mesh.links[from].any(link => building.places[link.to].tile != place.tile) {
      has_connection = true
    }
  }

  tiles = is_connected.size.with_noun("tile", "tiles")
  polygons = building.places.size.with_noun("polygon", "polygons")
  links = (building.mesh.links.sum(each => each.size) / 2).with_noun("link", "links")
  var text = "{tiles}, {polygons} and {links}"
  for tile, has_connection in is_connected {
    if not has_connection { text.add("\nnote: {tile} isn't connected to any other tile") }
  }

  text
}
