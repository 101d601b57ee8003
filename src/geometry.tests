fn segment(x1: Coordinate, y1: Coordinate, x2: Coordinate, y2: Coordinate) -> Segment {
  Segment.between(Point { x: x1, y: y1 }, Point { x: x2, y: y2 })
}

test "segments share only what runs along both" {
  wall = segment(0, 0, 10, 0)
  expect wall.shared_with(segment(12, 0, 4, 0)) == segment(4, 0, 10, 0)
  expect wall.shared_with(segment(2, 0, 3, 0)) == segment(2, 0, 3, 0)
  expect wall.shared_with(segment(10, 0, 20, 0)) is none
  expect wall.shared_with(segment(0, 1, 10, 1)) is none
  expect wall.shared_with(segment(5, -1, 5, 1)) is none
  expect segment(0, 8, 6, 0).shared_with(segment(3, 4, 9, -4)) == segment(3, 4, 6, 0)
}

test "a slanted length is rounded down" {
  expect segment(0, 0, 3, 4).length() == 5
  expect segment(0, 0, 636, 636).length() == 899
}

test "the arithmetic is exact at the limits" {
  far = max_coordinate
  diagonal = segment(-far, -far, far, far)
  expect diagonal.length() == 2_828_427_124
  expect diagonal.shared_with(segment(0, 0, 1, 1)) == segment(0, 0, 1, 1)
  expect diagonal.shared_with(segment(-far, -far, far, far - 1)) is none
  expect diagonal.shared_with(segment(-far, far, far, -far)) is none
}

test "holes are cut out in any order, and those elsewhere are ignored" {
  wall = segment(0, 0, 0, 10)
  holes = [segment(0, 7, 0, 10), segment(1, 0, 1, 9), segment(0, 2, 0, 4), segment(0, 4, 0, 5)]
  expect wall.without(holes) == [segment(0, 0, 0, 2), segment(0, 5, 0, 7)]
  expect wall.without([wall]).is_empty()
}

// The points of a 4 by 4 grid that are some fraction of the way along the segment.
fn grid_points_on(line: Segment) -> List<Point> {
  var points = List<Point>()
  for sixths in 0..=6 {
    x = line.start.x * (6 - sixths) + line.end.x * sixths
    y = line.start.y * (6 - sixths) + line.end.y * sixths
    if x % 6 == 0 and y % 6 == 0 { points.push(Point { x: x / 6, y: y / 6 }) }
  }

  points
}

test "on a small grid, segments share a stretch exactly when they share two points" {
  var lines = List<Segment>()
  for from in 0..16 {
    for to in 0..from { lines.push(segment(from / 4, from % 4, to / 4, to % 4)) }
  }

  for a in lines {
    for b in lines {
      common = grid_points_on(a).filter(point => grid_points_on(b).has(point))
      expected: Segment? = if common is [first, .., last] {
        Segment.between(first, last)
      } else {
        none
      }

      expect a.shared_with(b) == expected
    }
  }
}
