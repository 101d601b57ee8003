// Tiles that have been connected at their edges. The connections are found whenever tiles are
// loaded, and are never saved.
import ./mesh { Link, Mesh, Overlap, meet }
import ./parts { Parts }
import ./tile { Tile, TileName }

// What a polygon is called across the building, as in 101/living:2.
pub data Place { tile: TileName, label: Text }

pub Place is Shown {
  fn text(self) -> Text { "{@tile}/{@label}" }
}

// `places` is in the same order as the mesh's polygons.
pub type Building {
  pub readonly mesh: Mesh,
  pub readonly places: List<Place>,
  pub readonly parts: Parts,
}
  claim @places.size == @mesh.polygons.size

// Polygons of two tiles that have area in common.
pub data Clash { a: Place, b: Place }

pub Clash is Shown {
  fn text(self) -> Text { "{@a} overlaps {@b}" }
}

pub fn Building.join(tiles: [Tile]) -> Building {
  // It has each tile's polygons, under that tile's name.
  claim if succeeds {
    result.mesh.polygons == tiles.flat_map(tile => tile.mesh.polygons)
      and result.places.map(place => place.tile)
        == tiles.flat_map(tile => name_for_each_polygon(tile))
  }

  claim if succeeds { result.parts == Parts.of(tiles) }

  var meshes = List<read Mesh>(), places = List<Place>()
  for at, tile in tiles {
    invariant meshes.flat_map(each => each.polygons)
      == tiles[..at].flat_map(each => each.mesh.polygons)
    invariant places.size == meshes.flat_map(each => each.polygons).size

    meshes.push(tile.mesh)
    places.append(places_in(tile))
  }

  // Tiles can't overlap, so an edge that two of them share is where a portal of each one meets.
  mesh = Mesh.join(meshes) catch Overlap { a, b, .. } { fail Clash { a: places[a], b: places[b] } }

  Building { mesh, places, parts: Parts.of(tiles) }
}

fn places_in(tile: Tile) -> List<Place> {
  claim result.map(place => place.tile) == name_for_each_polygon(tile)

  tile.labels().map(label => Place { tile: tile.name, label })
}

spec fn name_for_each_polygon(tile: Tile) -> [TileName] { tile.mesh.polygons.map(_ => tile.name) }

// A link that leaves a tile. `from` is the position of the polygon that's inside.
pub data Connection { from: Size, inside: Place, outside: Place, link: Link }

// Polygon `a` is in the tile, and shares a length of edge with `b`, which isn't.
pub spec fn Building.leads_out(self, tile: Str, a: Size, b: Size) -> Bool {
  a < @places.size
    and b < @places.size
    and @places[a].tile == tile
    and @places[b].tile != tile
    and meet(@mesh.polygons[a], @mesh.polygons[b])
}

pub fn Building.connections(self, tile: Str) -> List<Connection> {
  claim every each in result {
    @leads_out(tile, each.from, each.link.to) and each.outside == @places[each.link.to]
  }

  claim every a: Size {
    every b: Size {
      if @leads_out(tile, a, b) {
        any each in result { each.from == a and each.link.to == b }
      }
    }
  }

  var connections = List<Connection>()
  for from, inside in @places {
    invariant every a in 0..from {
      every b: Size {
        if @leads_out(tile, a, b) {
          any each in connections { each.from == a and each.link.to == b }
        }
      }
    }

    if inside.tile != tile { continue }

    spec earlier = connections
    links = @mesh.links[from].sorted_by(each => each.to)
    for at, link in links {
      invariant every each in earlier { connections.has(each) }
      invariant every done in links[..at] {
        @places[done.to].tile == tile
          or any each in connections { each.from == from and each.link == done }
      }

      outside = @places[link.to]
      if outside.tile != tile { connections.push(Connection { from, inside, outside, link }) }
    }
  }

  connections
}
