import ./helpers { door, room }

test "a tile's portals are the edges that its own links leave open" {
  tile = Tile.bake("101", [room("hall", (0, 0), (10, 10)), room("bath", (10, 2), (15, 6))])
  expect tile.links(0).map(link => (link.to, link.width)) == [(1, 4)]
  expect tile.portals(0).map(portal => "{portal}")
    == ["0,0 to 10,0", "10,0 to 10,2", "10,6 to 10,10", "0,10 to 10,10", "0,0 to 0,10"]
  expect tile.portals(1).map(portal => "{portal}")
    == ["10,2 to 15,2", "15,2 to 15,6", "10,6 to 15,6"]
}

test "a room may be several polygons, if they're joined" {
  left = room("living", (0, 0), (10, 10))
  right = room("living", (20, 0), (30, 10))
  expect Tile.bake("101", [left, right, room("living", (10, 0), (20, 5))]).labels()
    == ["living", "living:2", "living:3"]
  expect Tile.bake("101", [left, right, room("hall", (10, 0), (20, 5))]) fails :split("living")
}

test "polygons that don't make a tile are refused" {
  hall = room("hall", (0, 0), (10, 10))
  expect Tile.bake("101", []) fails :empty
  expect Tile.bake("101", [hall, hall]) fails :overlap("hall", "hall:2")
  expect Tile.bake("101", [hall, door("hall", (10, 0), (11, 9))]) fails :room_and_door("hall")
}

test is_portable_name {
  "1.02_east-B" => true
  ""            => false
  ".."          => false
  "-x"          => false
  "a/b"         => false
}
