// Tiles that have been connected at their edges. The connections are found whenever tiles are
// loaded, and are never saved.
import ./mesh { Link, Mesh, Overlap }
import ./polygon { Name, Polygon }
import ./tile { Tile, TileName }

// What a polygon is called across the building, as in 101/living:2.
pub data Place { tile: TileName, label: Text }

pub Place is Shown {
  fn text(self) -> Text { "{@tile}/{@label}" }
}

// `places` is in the same order as the mesh's polygons.
pub type Building { pub readonly mesh: Mesh, pub readonly places: List<Place> }

// Polygons of two tiles that have area in common.
pub data Clash { a: Place, b: Place }

pub Clash is Shown {
  fn text(self) -> Text { "{@a} overlaps {@b}" }
}

pub fn Building.join(tiles: [Tile]) -> Building {
  var polygons = List<Polygon>(), places = List<Place>()
  for tile in tiles {
    polygons.extend(tile.mesh.polygons)
    for label in tile.labels() { places.push(Place { tile: tile.name, label }) }
  }

  var mesh = Mesh.unlinked(polygons), first = 0
  for tile in tiles {
    for from, links in tile.mesh.links {
      for link in links {
        if from < link.to { mesh.link(first + from, first + link.to) }
      }
    }

    first += tile.mesh.polygons.size
  }

  // Tiles can't overlap, so an edge that two of them share is where a portal of each one meets.
  mesh.link_neighbors((a, b) => places[a].tile != places[b].tile) catch Overlap { a, b } {
    fail Clash { a: places[a], b: places[b] }
  }

  Building { mesh, places }
}

// A link that leaves a tile.
pub data Connection { inside: Place, outside: Place, link: Link }

pub fn Building.connections(self, tile: Str) -> List<Connection> {
  var connections = List<Connection>()
  for from, inside in @places {
    if inside.tile != tile { continue }

    for link in @mesh.links[from].sorted_by(each => each.to) {
      outside = @places[link.to]
      if outside.tile != tile { connections.push(Connection { inside, outside, link }) }
    }
  }

  connections
}

pub fn Building.neighbors(self, tile: Str) -> Set<TileName> {
  Set.of(@connections(tile).map(connection => connection.outside.tile))
}

// Leaves out doors, and every polygon of a room that has already come up.
pub fn Building.first_in_each_room(self, polygons: [Size]) -> List<Size> {
  var rooms = Set<(TileName, Name)>(), firsts = List<Size>()
  for at in polygons {
    polygon = @mesh.polygons[at]
    room = (@places[at].tile, polygon.name)
    if polygon.kind is :room and not rooms.has(room) {
      rooms.add(room)
      firsts.push(at)
    }
  }

  firsts
}

pub fn Building.room_count(self) -> Size {
  @first_in_each_room(List.filled_by(@places.size, at => Size(at))).size
}
