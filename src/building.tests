import ./helpers { room }
import ./polygon { Polygon }

fn Building.describe(self, tile: Str) -> List<Text> {
  @connections(tile).map(each => "{each.inside} {each.outside} {each.link.width}")
}

test "tiles connect where their edges meet on one floor" {
  building = Building.join([
    Tile.bake("corridor", [room("hall", (0, 0), (30, 5))]),
    Tile.bake("101", [room("living", (0, 6), (10, 20)), room("living", (2, 5), (6, 6))]),
    Tile.bake("201", [room("living", (0, 5), (10, 20), floor: 2)]),
  ])
  expect building.describe("corridor") == ["corridor/hall 101/living:2 4"]
  expect building.describe("101") == ["101/living:2 corridor/hall 4"]
  expect building.describe("201").is_empty()
  expect building.mesh.links[1].map(link => link.to) == [2]
}

test "tiles can't overlap" {
  tiles = [
    Tile.bake("101", [room("living", (0, 0), (10, 10))]),
    Tile.bake("102", [room("bath", (4, 4), (5, 5))]),
  ]
  expect Building.join(tiles) fails Clash {
    a: Place { tile: "101", label: "living" },
    b: Place { tile: "102", label: "bath" },
  }
}

type Owner = a | b | c
type Row = Int where 0 <= it <= 5
type Column = Int where 0 <= it <= 2

// A sales suite connects tiles by their recorded portals, and has to get what this program does.
test "the connections are exactly where portals meet" (bricks: Map<(Column, Row), Owner>) {
  var polygons = Map<Owner, List<Polygon>>()
  for (column, row), owner in bricks {
    left = column * 4 + row % 3
    brick = room("r{column}{row}", (left, row), (left + 4, row + 1))
    polygons.get_or_insert(owner, []).push(brick)
  }

  tiles = polygons.map((owner, owned) => Tile.bake(owner.name, owned))
  building = Building.join(tiles)
  for tile in tiles {
    var expected = List<Text>()
    for other in tiles.filter(each => each.name != tile.name) {
      for from, label in tile.labels() {
        for to, other_label in other.labels() {
          for portal in tile.portals(from) {
            for opening in other.portals(to).filter_map(each => portal.shared_with(each)) {
              expected.push("{tile.name}/{label} {other.name}/{other_label} {opening.length()}")
            }
          }
        }
      }
    }

    expect building.describe(tile.name).sorted() == expected.sorted()
  }
}
