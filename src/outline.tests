import ./geometry { Coordinate }

fn drawn(points: [(Coordinate, Coordinate)]) -> Outline {
  Outline.of(points.map(((x, y)) => Point { x, y }))
}

fn box(left: Coordinate, bottom: Coordinate, right: Coordinate, top: Coordinate) -> Outline {
  drawn([(left, bottom), (right, bottom), (right, top), (left, top)])
}

test "a shape has one outline however it's drawn" {
  expect drawn([(4, 2), (4, 0), (0, 0), (0, 2)]) == box(0, 0, 4, 2)
  expect drawn([(2, 0), (4, 0), (4, 0), (4, 2), (0, 2), (0, 1), (0, 0), (2, 0)]) == box(0, 0, 4, 2)
  expect "{box(0, 0, 4, 2).corners.map(corner => "{corner}").join(" ")}" == "0,0 4,0 4,2 0,2"
}

test "a placed outline is the one that its placed points would make" (placement: Placement) {
  shape = drawn([(-3, 0), (4, -2), (4, 5), (0, 9), (-3, 5)])
  points = shape.corners.filter_map(corner => placement.apply(corner))
  if points.size == shape.corners.size {
    expect shape.placed(placement) == Outline.of(points)
  } else {
    expect shape.placed(placement) is none
  }
}

test "a shape needs area" {
  expect drawn([]) fails :no_area
  expect drawn([(1, 1), (1, 1), (1, 1)]) fails :no_area
  expect drawn([(0, 0), (5, 5)]) fails :no_area
  expect drawn([(0, 0), (1, 1), (3, 3)]) fails :no_area
}

test "an L, a bow tie, a star, a spike and a double loop aren't convex" {
  expect drawn([(0, 0), (2, 0), (2, 1), (1, 1), (1, 2), (0, 2)]) fails :not_convex
  expect drawn([(0, 0), (2, 2), (2, 0), (0, 2)]) fails :not_convex
  expect drawn([(0, 10), (6, -8), (-10, 3), (10, 3), (-6, -8)]) fails :not_convex
  expect drawn([(0, 0), (4, 0), (2, 0), (2, 2), (0, 2)]) fails :not_convex
  expect drawn([(0, 0), (2, 0), (0, 2), (0, 0), (2, 0), (0, 2)]) fails :not_convex
}

fn twice_area_inside(points: [Point]) -> Int {
  List
    .filled_by(points.size, at => {
      next = points[(at + 1) % points.size]
      points[at].x * next.y - next.x * points[at].y
    })
    .sum()
}

// Five points can't go round twice, so they're convex if each step has them all on the same side.
test "of all the ways to visit five points of a 3 by 3 grid, just the convex ones are accepted" {
  for path in 0..9.pow(5) {
    cells = List.filled_by(5, step => path / 9.pow(step) % 9)
    points = cells.map(cell => Point { x: cell / 3, y: cell % 3 })
    sides = List.filled_by(25, at => turn(points[at / 5], points[(at / 5 + 1) % 5], points[at % 5]))
    is_one_sided = sides.any(side => side > 0) != sides.any(side => side < 0)
    outline = Outline.of(points) catch _ {
      expect not is_one_sided
      continue
    }

    expect is_one_sided and outline.corners.all(corner => points.has(corner))
    expect twice_area_inside(outline.corners) == twice_area_inside(points).abs()
    for at, corner in outline.corners {
      next = outline.corner_after(at)
      expect points.all(point => turn(corner, next, point) >= 0)
      expect outline.corners.count(other => turn(corner, next, other) == 0) == 2
    }
  }
}

test "outlines share an edge, but not a corner or a gap" {
  room = box(0, 0, 10, 10)
  expect room.shared_with(box(10, 7, 12, 20)) is some(stretch) and "{stretch}" == "10,7 to 10,10"
  expect room.shared_with(box(10, 10, 20, 20)) is none
  expect room.shared_with(box(11, 0, 20, 10)) is none
  expect room.shared_with(drawn([(10, 5), (15, 0), (15, 10)])) is none
}

test "outlines overlap only if they have area in common" {
  room = box(0, 0, 10, 10)
  expect room.overlaps(room)
  expect room.overlaps(box(2, 2, 3, 3)) and box(2, 2, 3, 3).overlaps(room)
  expect room.overlaps(box(-5, 4, 15, 6))
  expect not room.overlaps(box(10, 0, 20, 10))

  // Only the triangle has an edge that separates these.
  wedge = drawn([(5, 15), (15, 5), (15, 15)])
  expect not room.overlaps(wedge) and not wedge.overlaps(room)
}

// The points of a grid 12 times as fine that are strictly inside the outline.
fn Outline.fine_points(self) -> Set<Point> {
  corners = @corners.map(corner => Point { x: corner.x * 12, y: corner.y * 12 })
  Set.of(List.filled_by(24 * 24, at => Point { x: at / 24, y: at % 24 }).filter(point => {
    every at in 0..corners.size {
      turn(corners[at], corners[(at + 1) % corners.size], point) > 0
    }
  }))
}

// The claims would let every layout be refused as an overlap.
test "on a small grid, slanted outlines overlap exactly when a point is inside both" {
  var outlines = Set<Outline>()
  for path in 0..9.pow(4) {
    cells = List.filled_by(4, step => path / 9.pow(step) % 9)
    outlines.add(drawn(cells.map(cell => (cell / 3, cell % 3))) catch _ { continue })
  }

  shapes = outlines.map(outline => (outline, outline.fine_points()))
  expect shapes.size == 76 + 70  // The triangles, and the convex shapes with four corners.
  for (a, in_a) in shapes {
    for (b, in_b) in shapes { expect a.overlaps(b) == in_a.has_any(in_b) }
  }
}
