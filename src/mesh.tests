import ./helpers { room }
import ./polygon { Floor }

fn Mesh.widths_from(self, from: Size) -> List<(Size, Int)> {
  @links[from].map(link => (link.to, link.width)).sorted()
}

test "a link has the width of the shared stretch, from both sides" {
  mesh = Mesh.of([room("a", (0, 0), (10, 10)), room("b", (10, 7), (20, 20))])
  expect mesh.widths_from(0) == [(1, 3)] and mesh.widths_from(1) == [(0, 3)]
}

test "a corner, a wall or a ceiling makes no link" {
  mesh = Mesh.of([
    room("a", (0, 0), (10, 10)),
    room("corner", (10, 10), (20, 20)),
    room("walled", (-9, 0), (-1, 10)),
    room("upstairs", (10, 0), (20, 10), floor: 2),
    room("overhead", (0, 0), (10, 10), floor: 3),
  ])
  expect mesh.links.all(links => links.is_empty())

  var draft = Draft.unlinked(mesh.polygons)
  draft.link(0, 3)
  expect draft.links.all(links => links.is_empty())
}

test "polygons on one floor can't overlap" {
  expect Mesh.of([room("a", (0, 0), (10, 10)), room("b", (9, 9), (20, 20))]) fails Overlap {
    a: 0,
    b: 1,
    ..,
  }
}

type Cell = Int where 0 <= it <= 4
type Side = Int where 1 <= it <= 3
data Block { x: Cell, y: Cell, width: Side, height: Side, is_upstairs: Bool }

fn Block.cells(self) -> List<(Int, Int, Bool)> {
  List.filled_by(@width * @height, at => (@x + at % @width, @y + at / @width, @is_upstairs))
}

test "links agree with counting the grid cells that are side by side" (drawn: List<Block>) {
  var blocks = List<Block>()
  for block in drawn {
    is_clear = blocks.all(other => not other.cells().any(cell => block.cells().has(cell)))
    if is_clear { blocks.push(block) }
  }

  mesh = Mesh.of(blocks.map(block => {
    floor: Floor = if block.is_upstairs { 2 } else { 1 }
    room("r", (block.x, block.y), (block.x + block.width, block.y + block.height), floor)
  }))

  for from, block in blocks {
    var expected = List<(Size, Int)>()
    for to, other in blocks {
      width = block.cells().sum(((x, y, level)) => other.cells().count(cell => {
        cell.2 == level and (cell.0 - x).abs() + (cell.1 - y).abs() == 1
      }))

      if to != from and width > 0 { expected.push((to, width)) }
    }

    expect mesh.widths_from(from) == expected
  }
}

test "joining meshes gives what linking all their polygons does" (drawn: List<(Block, Bool)>) {
  var sides = [List<Polygon>(), List<Polygon>()]
  for (block, is_second) in drawn {
    polygon = room("r", (block.x, block.y), (block.x + block.width, block.y + block.height))
    edit side = sides[Int(is_second)]
    if Mesh.of(side + [polygon]) succeeds { side.push(polygon) }
  }

  (first, second) = (Mesh.of(sides[0]), Mesh.of(sides[1]))
  whole = Mesh.of(sides[0] + sides[1]) catch _ {
    expect Mesh.join([first, second]) fails _
    return
  }

  joined = Mesh.join([first, second])
  expect joined.polygons == whole.polygons
  for from, links in whole.links {
    expect joined.links[from].sorted_by(link => link.to) == links.sorted_by(link => link.to)
  }
}

test "linking two polygons again changes nothing" {
  var draft = Draft.unlinked([room("a", (0, 0), (10, 10)), room("b", (10, 7), (20, 20))])
  draft.link(0, 1)
  draft.link(0, 1)
  expect draft.links.map(links => links.size) == [1, 1]
}
