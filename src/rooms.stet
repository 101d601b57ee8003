// The rooms of a building, which are what `reach` lists.
import ./building { Building }
import ./polygon { Name }
import ./tile { TileName }

// The polygons of one tile that have one name are one room.
pub data Room { tile: TileName, name: Name }

// Doors are in no room.
pub spec fn is_in_room(building: Building, polygon: Int, room: Room) -> Bool {
  0 <= polygon < building.places.size
    and building.mesh.polygons[polygon].kind is :room
    and building.mesh.polygons[polygon].name == room.name
    and building.places[polygon].tile == room.tile
}

fn room_of(building: Building, polygon: Size) -> Room? {
  require polygon < building.places.size
  claim every room: Room { (result == room) == is_in_room(building, polygon, room) }

  if building.mesh.polygons[polygon].kind is :door { return none }
  Room { tile: building.places[polygon].tile, name: building.mesh.polygons[polygon].name }
}

// In the order that their first polygons were drawn.
pub fn rooms_of(building: Building) -> List<Room> {
  claim every room: Room {
    result.has(room) == any at in 0..building.places.size { is_in_room(building, at, room) }
  }

  claim result.all_distinct(room => room)

  var rooms = Set<Room>()
  for at in 0..building.places.size {
    invariant every room: Room {
      rooms.has(room) == any done in 0..at { is_in_room(building, done, room) }
    }

    if room_of(building, at) is some(room) { rooms.add(room) }
  }

  rooms.keys()
}

// For each room that any of these polygons is in, the first such one, in the order of `rooms_of`.
pub fn first_in_each_room(building: Building, polygons: [Size]) -> List<Size> {
  // No room is left out.
  claim every polygon in polygons {
    every room: Room {
      if is_in_room(building, polygon, room) {
        any first in result { is_in_room(building, first, room) }
      }
    }
  }

  // Nothing else is listed.
  claim every first in result {
    any room: Room { is_first_in(building, first, room, polygons) }
  }

  // No room is listed twice.
  claim every j in 0..result.size {
    every i in 0..j {
      every room: Room {
        not (is_in_room(building, result[i], room) and is_in_room(building, result[j], room))
      }
    }
  }

  var firsts = Map<Room, Size>()
  for at, polygon in polygons {
    invariant every room, first in firsts { is_first_in(building, first, room, polygons) }
    invariant every done in polygons[..at] {
      every room: Room {
        if is_in_room(building, done, room) { firsts.has(room) }
      }
    }

    if room_of(building, polygon) is some(room) and not firsts.has(room) { firsts[room] = polygon }
  }

  rooms_of(building).filter_map(room => firsts.get(room))
}

pub spec fn is_first_in(building: Building, polygon: Size, room: Room, polygons: [Size]) -> Bool {
  is_in_room(building, polygon, room) and any at in 0..polygons.size {
    polygons[at] == polygon
      and every earlier in polygons[..at] { not is_in_room(building, earlier, room) }
  }
}
