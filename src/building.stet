// Tiles that have been connected at their edges. The connections are found whenever tiles are
// loaded, and are never saved.
import ./mesh { Link, Mesh, Overlap }
import ./polygon { Name }
import ./tile { Tile, TileName }

// What a polygon is called across the building, as in 101/living:2.
pub data Place { tile: TileName, label: Text }

pub Place is Shown {
  fn text(self) -> Text { "{@tile}/{@label}" }
}

// `places` is in the same order as the mesh's polygons.
pub type Building { pub readonly mesh: Mesh, pub readonly places: List<Place> }

// Polygons of two tiles that have area in common.
pub data Clash { a: Place, b: Place }

pub Clash is Shown {
  fn text(self) -> Text { "{@a} overlaps {@b}" }
}

pub fn Building.join(tiles: [Tile]) -> Building {
  var meshes = List<read Mesh>(), places = List<Place>()
  for tile in tiles {
    meshes.push(tile.mesh)
    for label in tile.labels() { places.push(Place { tile: tile.name, label }) }
  }

  // Tiles can't overlap, so an edge that two of them share is where a portal of each one meets.
  mesh = Mesh.join(meshes) catch Overlap { a, b, .. } { fail Clash { a: places[a], b: places[b] } }

  Building { mesh, places }
}

// A link that leaves a tile.
pub data Connection { inside: Place, outside: Place, link: Link }

pub fn Building.connections(self, tile: Str) -> List<Connection> {
  var connections = List<Connection>()
  for from, inside in @places {
    if inside.tile != tile { continue }

    for link in @mesh.links[from].sorted_by(each => each.to) {
      outside = @places[link.to]
      if outside.tile != tile { connections.push(Connection { inside, outside, link }) }
    }
  }

  connections
}

pub fn Building.neighbors(self, tile: Str) -> Set<TileName> {
  Set.of(@connections(tile).map(connection => connection.outside.tile))
}

// The polygons of one tile that have one name are one room.
pub data Room { tile: TileName, name: Name }

// It's none for a door.
pub fn Building.room_of(self, polygon: Size) -> Room? {
  require polygon < @places.size

  if @mesh.polygons[polygon].kind is :door { return none }
  Room { tile: @places[polygon].tile, name: @mesh.polygons[polygon].name }
}

// In the order that their first polygons were drawn.
pub fn Building.rooms(self) -> List<Room> {
  var rooms = Set<Room>()
  for at in 0..@places.size {
    if @room_of(at) is some(room) { rooms.add(room) }
  }

  rooms.keys()
}

// For each room that any of these polygons is in, the first such one, in the order of `rooms`.
pub fn Building.first_in_each_room(self, polygons: [Size]) -> List<Size> {
  var firsts = Map<Room, Size>()
  for at in polygons {
    if @room_of(at) is some(room) and not firsts.has(room) { firsts[room] = at }
  }

  @rooms().filter_map(room => firsts.get(room))
}
