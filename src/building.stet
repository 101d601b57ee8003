// Tiles that have been connected at their edges. The connections are found whenever tiles are
// loaded, and are never saved.
import ./mesh { Link, Mesh, Overlap, meet }
import ./tile { Tile, TileName }

// What a polygon is called across the building, as in 101/living:2.
pub data Place { tile: TileName, label: Text }

pub Place is Shown {
  fn text(self) -> Text { "{@tile}/{@label}" }
}

// Both lists are in the same order as the mesh's polygons. `part_starts` has the position of the
// first polygon in each one's part.
pub type Building {
  pub readonly mesh: Mesh,
  pub readonly places: List<Place>,
  part_starts: List<Size>,
}
  claim @places.size == @mesh.polygons.size

// Polygons of two tiles that have area in common.
pub data Clash { a: Place, b: Place }

pub Clash is Shown {
  fn text(self) -> Text { "{@a} overlaps {@b}" }
}

pub fn Building.join(tiles: [Tile]) -> Building {
  // It has each tile's polygons, under that tile's name.
  claim if succeeds {
    result.mesh.polygons == tiles.flat_map(tile => tile.mesh.polygons)
      and result.places.map(place => place.tile)
        == tiles.flat_map(tile => name_for_each_polygon(tile))
  }

  var meshes = List<read Mesh>(), places = List<Place>(), part_starts = List<Size>()
  for at, tile in tiles {
    invariant meshes.flat_map(each => each.polygons)
      == tiles[..at].flat_map(each => each.mesh.polygons)
    invariant places.size == meshes.flat_map(each => each.polygons).size

    meshes.push(tile.mesh)
    part_starts.append(tile.part_starts().map(start => places.size + start))
    places.append(places_in(tile))
  }

  // Tiles can't overlap, so an edge that two of them share is where a portal of each one meets.
  mesh = Mesh.join(meshes) catch Overlap { a, b, .. } { fail Clash { a: places[a], b: places[b] } }

  Building { mesh, places, part_starts }
}

fn places_in(tile: Tile) -> List<Place> {
  claim result.map(place => place.tile) == name_for_each_polygon(tile)

  tile.labels().map(label => Place { tile: tile.name, label })
}

spec fn name_for_each_polygon(tile: Tile) -> [TileName] { tile.mesh.polygons.map(_ => tile.name) }

// A link that leaves a tile. `from` is the position of the polygon that's inside.
pub data Connection { from: Size, inside: Place, outside: Place, link: Link }

// Polygon `a` is in the tile, and shares a length of edge with `b`, which isn't.
pub spec fn Building.leads_out(self, tile: Str, a: Size, b: Size) -> Bool {
  a < @places.size
    and b < @places.size
    and @places[a].tile == tile
    and @places[b].tile != tile
    and meet(@mesh.polygons[a], @mesh.polygons[b])
}

pub fn Building.connections(self, tile: Str) -> List<Connection> {
  claim every each in result {
    @leads_out(tile, each.from, each.link.to) and each.outside == @places[each.link.to]
  }

  claim every a: Size {
    every b: Size {
      if @leads_out(tile, a, b) {
        any each in result { each.from == a and each.link.to == b }
      }
    }
  }

  var connections = List<Connection>()
  for from, inside in @places {
    invariant every a in 0..from {
      every b: Size {
        if @leads_out(tile, a, b) {
          any each in connections { each.from == a and each.link.to == b }
        }
      }
    }

    if inside.tile != tile { continue }

    spec earlier = connections
    links = @mesh.links[from].sorted_by(each => each.to)
    for at, link in links {
      invariant every each in earlier { connections.has(each) }
      invariant every done in links[..at] {
        @places[done.to].tile == tile
          or any each in connections { each.from == from and each.link == done }
      }

      outside = @places[link.to]
      if outside.tile != tile { connections.push(Connection { from, inside, outside, link }) }
    }
  }

  connections
}

// A part goes by the place of its first polygon.
pub spec fn Building.is_in_part(self, polygon: Size, part: Place) -> Bool {
  @part_starts.get(polygon) is some(start) and start < @places.size and @places[start] == part
}

fn Building.part_of(self, polygon: Size) -> read Place { @places[@part_starts[polygon]] }

pub spec fn Building.meets(self, tile: Str, neighbor: Place) -> Bool {
  any a: Size {
    any b: Size { @leads_out(tile, a, b) and @is_in_part(b, neighbor) }
  }
}

// The parts of other tiles that this one meets, each by its first polygon. The tiles come in the
// order that they're met, and a tile's parts in the order that they were drawn.
pub fn Building.neighbors(self, tile: Str) -> Set<Place> {
  claim every part: Place { result.has(part) == @meets(tile, part) }

  starts = @connections(tile).map(each => @part_starts[each.link.to])
  Set.of(@tile_by_tile(starts).map(start => @places[start]))
}

fn Building.tile_by_tile(self, polygons: [Size]) -> List<Size> {
  claim every polygon: Size { result.has(polygon) == polygons.has(polygon) }

  var first_seen = Map<TileName, Size>()
  for at, polygon in polygons { _ = first_seen.get_or_insert(@places[polygon].tile, at) }
  polygons.sorted_by(polygon => (first_seen[@places[polygon].tile], polygon))
}

pub spec fn Building.has_part(self, tile: Str, part: Place) -> Bool {
  any at in 0..@places.size { @places[at].tile == tile and @is_in_part(at, part) }
}

pub spec fn Building.part_meets(self, tile: Str, part: Place, neighbor: Place) -> Bool {
  any a: Size {
    any b: Size {
      @leads_out(tile, a, b) and @is_in_part(a, part) and @is_in_part(b, neighbor)
    }
  }
}

pub spec fn Building.are_neighbors_by_part(self, parts: Map<Place, Set<Place>>, tile: Str) -> Bool {
  (every part: Place { parts.has(part) == @has_part(tile, part) }) and every part, met in parts {
    every neighbor: Place { met.has(neighbor) == @part_meets(tile, part, neighbor) }
  }
}

// The neighbors of each of the tile's own parts, in the order that those were drawn.
pub fn Building.neighbors_by_part(self, tile: Str) -> Map<Place, Set<Place>> {
  claim @are_neighbors_by_part(result, tile)

  var parts = Map<Place, Set<Place>>()
  for at, place in @places {
    invariant every _, met in parts { met.is_empty() }
    invariant every part: Place {
      parts.has(part)
        == any done in 0..at { @places[done].tile == tile and @is_in_part(done, part) }
    }

    if place.tile == tile { _ = parts.get_or_insert(@part_of(at), Set()) }
  }

  connections = @connections(tile)
  for at, each in connections {
    invariant every part: Place { parts.has(part) == @has_part(tile, part) }
    invariant every part, met in parts {
      every neighbor: Place {
        met.has(neighbor) == any done in connections[..at] {
          @is_in_part(done.from, part) and @is_in_part(done.link.to, neighbor)
        }
      }
    }

    parts[@part_of(each.from)].add(@part_of(each.link.to))
  }

  parts
}

// A room of the tile shares a length of edge with a room of the other.
pub spec fn Building.is_open_to(self, tile: Str, other: TileName) -> Bool {
  any a: Size {
    any b: Size {
      @leads_out(tile, a, b)
        and @places[b].tile == other
        and @mesh.polygons[a].kind is :room
        and @mesh.polygons[b].kind is :room
    }
  }
}

pub fn Building.open_to(self, tile: Str) -> Set<TileName> {
  claim every other: TileName { result.has(other) == @is_open_to(tile, other) }

  between_rooms = @connections(tile).filter(each => {
    @mesh.polygons[each.from].kind is :room and @mesh.polygons[each.link.to].kind is :room
  })

  Set.of(between_rooms.map(each => each.outside.tile))
}
