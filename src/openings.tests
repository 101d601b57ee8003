import ./geometry { Coordinate, max_coordinate }
import ./helpers { door, room }
import ./outline { Outline }

fn triangle(corners: [(Coordinate, Coordinate)]) -> Polygon {
  outline = Outline.of(corners.map(((x, y)) => Point { x, y }))
  Polygon { kind: :room, name: "r", floor: 1, outline }
}

// The width of the opening from the first polygon to each of its neighbors, in their order.
fn widths(polygons: [Polygon], closed: Set<Size> = Set()) -> List<Int> {
  mesh = Mesh.of(polygons)
  openings = Openings.of(mesh, closed)
  mesh.links[0].sorted_by(link => link.to).map(link => openings.around(link).length())
}

test "an opening runs past seams on both sides, and doesn't turn a corner" {
  expect widths([
    room("a", (0, 0), (4, 2)),
    room("b", (4, 0), (20, 2)),
    room("c", (1, 2), (4, 3)),
    room("d", (4, 2), (7, 3)),
    room("e", (7, 2), (10, 3)),
  ]) == [3, 9]
}

test "stretches with a gap between them are two openings" {
  hall = room("hall", (0, 0), (20, 2))
  expect widths([hall, room("a", (1, 2), (4, 3)), room("b", (5, 2), (9, 3))]) == [3, 4]
}

test "a wall that comes to a point parts an opening, until it's filled" {
  open = [
    room("hall", (0, -2), (20, 0)),
    triangle([(0, 0), (8, 0), (0, 8)]),
    triangle([(8, 0), (20, 0), (20, 12)]),
  ]
  (left, right) = (triangle([(8, 0), (8, 1), (7, 1)]), triangle([(8, 0), (9, 1), (8, 1)]))
  expect widths(open) == [8, 12]
  expect widths(open + [left]) == [8, 12]
  expect widths(open + [left, right]) == [20, 20]
}

test "a closed door parts the opening that it's in" {
  polygons = [
    room("hall", (0, 0), (20, 2)),
    room("a", (1, 2), (4, 3)),
    door("middle", (4, 2), (8, 3)),
    room("b", (8, 2), (10, 3)),
    room("c", (10, 2), (13, 3)),
  ]
  expect widths(polygons) == [12, 12, 12, 12]
  expect widths(polygons, closed: Set.of([2])) == [3, 4, 5, 5]
}

test "a closed door that only comes to a point parts an opening, as a wall does" {
  polygons = [
    room("hall", (0, -2), (20, 0)),
    triangle([(0, 0), (8, 0), (0, 8)]),
    triangle([(8, 0), (20, 0), (20, 12)]),
    Polygon { ..triangle([(8, 0), (9, 1), (7, 1)]), kind: :door },
  ]
  expect widths(polygons) == [20, 20]
  expect widths(polygons, closed: Set.of([3])) == [8, 12]
}

test "an opening may be as long as the coordinates allow" {
  far = max_coordinate
  expect widths([
    triangle([(-far, -far), (far, -far), (far, far)]),
    triangle([(-far, -far), (1, 1), (-far, far)]),
    triangle([(1, 1), (far, far), (-far, far)]),
  ]) == [2_828_427_124, 2_828_427_124]
}
