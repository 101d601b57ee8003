import ./helpers { door, room }
import ./tile { Tile }

test "a room is listed once, by its first polygon to come up, and a door isn't listed" {
  front = door("front", (4, 0), (5, 2))
  building = Building.join([
    Tile.bake("101", [room("living", (0, 0), (2, 2)), front, room("living", (2, 0), (4, 2))]),
    Tile.bake("102", [room("living", (5, 0), (7, 2)), room("bath", (7, 0), (9, 2))]),
  ])
  expect rooms_of(building).map(each => "{each.tile}/{each.name}")
    == ["101/living", "102/living", "102/bath"]
  expect first_in_each_room(building, [3, 1, 2, 0]) == [2, 3]
  expect first_in_each_room(building, [1]).is_empty()
}
