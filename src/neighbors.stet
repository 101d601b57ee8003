// What a tile meets, which decides what may replace it. Each part of another tile that it shares a
// length of edge with is a neighbor.
import ./building { Building }
import ./parts { Part }
import ./polygon { Name }
import ./tile { TileName }

pub spec fn meets(building: Building, tile: Str, neighbor: Part) -> Bool {
  any a: Size {
    any b: Size {
      building.leads_out(tile, a, b) and building.parts.is_in(b, neighbor)
    }
  }
}

// The other tiles come in the order that this one's polygons meet them, and each one's parts in the
// order that they were drawn.
pub fn neighbors_of(building: Building, tile: Str) -> Set<Part> {
  claim every part: Part { result.has(part) == meets(building, tile, part) }

  met = building.connections(tile).map(each => each.link.to)
  Set.of(tile_by_tile(building, met).map(polygon => copy building.parts.containing(polygon)))
}

fn tile_by_tile(building: Building, polygons: [Size]) -> List<Size> {
  claim every polygon: Size { result.has(polygon) == polygons.has(polygon) }

  var first_seen = Map<TileName, Size>()
  for at, polygon in polygons {
    _ = first_seen.get_or_insert(building.places[polygon].tile, at)
  }

  polygons.sorted_by(
    polygon => (first_seen[building.places[polygon].tile], building.parts.positions[polygon])
  )
}

pub spec fn has_part(building: Building, tile: Str, part: Part) -> Bool {
  any at in 0..building.places.size {
    building.places[at].tile == tile and building.parts.is_in(at, part)
  }
}

pub spec fn part_meets(building: Building, tile: Str, part: Part, neighbor: Part) -> Bool {
  any a: Size {
    any b: Size {
      building.leads_out(tile, a, b)
        and building.parts.is_in(a, part)
        and building.parts.is_in(b, neighbor)
    }
  }
}

// Each of a tile's own parts, in drawn order, with the neighbors that it meets.
pub type NeighborsByPart = Map<Part, Set<Part>>

pub spec fn are_neighbors_by_part(building: Building, parts: NeighborsByPart, tile: Str) -> Bool {
  (every part: Part { parts.has(part) == has_part(building, tile, part) })
    and every part, met in parts {
      every neighbor: Part {
        met.has(neighbor) == part_meets(building, tile, part, neighbor)
      }
    }
}

pub fn neighbors_by_part(building: Building, tile: Str) -> NeighborsByPart {
  claim are_neighbors_by_part(building, result, tile)

  var parts: NeighborsByPart = Map()
  for at, place in building.places {
    invariant every _, met in parts { met.is_empty() }
    invariant every part: Part {
      parts.has(part) == any done in 0..at {
        building.places[done].tile == tile and building.parts.is_in(done, part)
      }
    }

    if place.tile == tile {
      _ = parts.get_or_insert(building.parts.containing(at), Set())
    }
  }

  connections = building.connections(tile)
  for at, each in connections {
    invariant every part: Part { parts.has(part) == has_part(building, tile, part) }
    invariant every part, met in parts {
      every neighbor: Part {
        met.has(neighbor) == any done in connections[..at] {
          building.parts.is_in(done.from, part) and building.parts.is_in(done.link.to, neighbor)
        }
      }
    }

    parts[building.parts.containing(each.from)].add(building.parts.containing(each.link.to))
  }

  parts
}

// A room of the tile shares a length of edge with a room of the other.
pub spec fn is_open_to(building: Building, tile: Str, other: TileName) -> Bool {
  any a: Size {
    any b: Size {
      building.leads_out(tile, a, b)
        and building.places[b].tile == other
        and building.mesh.polygons[a].kind is :room
        and building.mesh.polygons[b].kind is :room
    }
  }
}

pub fn open_to(building: Building, tile: Str) -> Set<TileName> {
  claim every other: TileName { result.has(other) == is_open_to(building, tile, other) }

  between_rooms = building.connections(tile).filter(each => {
    building.mesh.polygons[each.from].kind is :room
      and building.mesh.polygons[each.link.to].kind is :room
  })

  Set.of(between_rooms.map(each => each.outside.tile))
}

// A whole tile that's no longer met, or a part of one that still is.
pub data Loss { tile: TileName, part: Name? }

pub Loss is Shown {
  fn text(self) -> Text {
    if @part is some(part) { "{@tile}/{part}" } else { "{@tile}" }
  }
}

pub fn losses(had: Set<Part>, has: Set<Part>) -> List<Loss> {
  claim result.is_empty() == has.has_all(had)

  still_met = tiles_of(has)
  var lost = Set<Loss>()
  for part in had.difference(has) {
    lost.add(Loss {
      tile: part.tile,
      part: if still_met.has(part.tile) { part.name } else { none },
    })
  }

  lost.keys()
}

pub fn tiles_of(parts: Set<Part>) -> Set<TileName> {
  claim every name: TileName {
    result.has(name) == any part: Part { parts.has(part) and part.tile == name }
  }

  Set.of(parts.map(part => part.tile))
}
