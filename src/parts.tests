import ./helpers { room }
import ./polygon { Polygon }

fn part_names(polygons: [Polygon]) -> List<Name> {
  Parts.of([Tile.bake("101", polygons)]).all.map(part => part.name)
}

test "a part is named for its first polygon, even if a later one joins it up" {
  ends = [room("c", (20, 0), (30, 9)), room("corner", (30, 9), (40, 20)), room("a", (0, 0), (9, 9))]
  expect part_names(ends) == ["c", "corner", "a"]
  expect part_names(ends + [room("b", (9, 0), (20, 1))]) == ["c", "corner"]
}

test "tiles that touch keep their own parts" {
  parts = Parts.of([
    Tile.bake("101", [room("hall", (0, 0), (1, 1)), room("bath", (1, 0), (2, 1))]),
    Tile.bake("102", [
      room("hall", (2, 0), (3, 1)),
      room("shed", (8, 0), (9, 1)),
      room("bath", (3, 0), (4, 1)),
    ]),
  ])
  expect parts.positions == [0, 0, 1, 2, 1]
  expect parts.containing(4) == Part { tile: "102", name: "hall" }
  expect parts.in_tile("102").map(part => part.name) == ["hall", "shed"]
  expect parts.count_in("101") == 1
}
