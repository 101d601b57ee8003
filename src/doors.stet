// The doors of a building, by the names that `reach --closed` takes.
import ./building { Building }

// All the polygons of a door go by one name across the building, as in 101/front.
pub spec fn is_in_door(building: Building, polygon: Int, door: Text) -> Bool {
  0 <= polygon < building.places.size
    and building.mesh.polygons[polygon].kind is :door
    and door == "{building.places[polygon].tile}/{building.mesh.polygons[polygon].name}"
}

pub fn door_of(building: Building, polygon: Size) -> Text? {
  require polygon < building.places.size
  claim every door: Text { (result == door) == is_in_door(building, polygon, door) }

  if building.mesh.polygons[polygon].kind is :room { return none }
  "{building.places[polygon].tile}/{building.mesh.polygons[polygon].name}"
}

// All of each named door, and nothing else.
pub spec fn are_polygons_of(building: Building, polygons: Set<Size>, doors: [Text]) -> Bool {
  every at: Size {
    polygons.has(at) == any door in doors { is_in_door(building, at, door) }
  }
}

pub data NoDoor { name: Text }

// Fails with the first name that isn't a door's.
pub fn polygons_of_doors(building: Building, names: [Text]) -> Set<Size> {
  claim succeeds == every door in names {
    any at in 0..building.places.size { is_in_door(building, at, door) }
  }

  claim if succeeds { are_polygons_of(building, result, names) }

  wanted = Set.of(names)
  var polygons = Set<Size>(), found = Set<Text>()
  for at in 0..building.places.size {
    invariant every each: Size {
      polygons.has(each) == (each < at and any door in names { is_in_door(building, each, door) })
    }

    invariant every door in names {
      found.has(door) == any done in 0..at { is_in_door(building, done, door) }
    }

    if door_of(building, at) is some(door) and wanted.has(door) {
      polygons.add(at)
      found.add(door)
    }
  }

  if names.first_where(each => not found.has(each)) is some(name) { fail NoDoor { name } }
  polygons
}
