// The shape of a convex polygon.
import ./geometry { Point, Segment, turn }

// The corners go counterclockwise from the first in `Point.is_before` order, and each one is a real
// turn. So one shape has one outline however it was drawn, and a straight wall is a single edge.
pub type Outline { pub readonly corners: List<Point> } where corners.size >= 3

pub table Flaw | message: Str {
  no_area      | "has no area"
  not_convex   | "isn't convex"
}

// Accepts the points in either direction, and ignores repeats and those along a straight side.
pub fn Outline.of(drawn: [Point]) -> Outline {
  var points = copy drawn
  points.dedup()
  if points.size > 1 and points.first() == points.last() { _ = points.pop() }

  var corners = List<Point>(), left_turns = 0, reversals = 0, has_spike = false
  for at, point in points {
    before = points[(at + points.size - 1) % points.size]
    after = points[(at + 1) % points.size]
    is_reversal = before.is_before(point) != point.is_before(after)
    bend = turn(before, point, after)
    if is_reversal { reversals += 1 }
    if bend > 0 { left_turns += 1 }
    if bend != 0 { corners.push(point) } else if is_reversal { has_spike = true }
  }

  if corners.size < 3 { fail Flaw.no_area }

  // A star also turns the same way at every corner, but it goes out and back more than once.
  if has_spike or reversals != 2 or 0 < left_turns < corners.size { fail Flaw.not_convex }

  if left_turns == 0 { corners.reverse() }
  first = corners.find_min_by(corner => (corner.x, corner.y)) else panic("there are corners")
  Outline { corners: corners[first..] + corners[..first] }
}

fn Outline.corner_after(self, at: Size) -> Point { @corners[(at + 1) % @corners.size] }

// The edge from this corner to the next.
pub fn Outline.edge(self, at: Size) -> Segment {
  require at < @corners.size

  Segment.between(@corners[at], @corner_after(at))
}

pub spec fn Outline.runs_along(self, stretch: Segment) -> Bool {
  any at in 0..@corners.size {
    stretch.is_part_of(@corners[at], @corners[(at + 1) % @corners.size])
  }
}

// The stretch of edge that both outlines have. Unless they overlap, there's at most one.
pub fn Outline.shared_with(self, other: Outline) -> Segment? {
  claim if result is some(stretch) { @runs_along(stretch) and other.runs_along(stretch) }

  for mine in 0..@corners.size {
    for theirs in 0..other.corners.size {
      if @edge(mine).shared_with(other.edge(theirs)) is some(stretch) { return stretch }
    }
  }

  none
}

// Whether the two have any area in common. Touching isn't overlapping.
pub fn Outline.overlaps(self, other: Outline) -> Bool {
  not @has_edge_apart_from(other) and not other.has_edge_apart_from(self)
}

// Two convex shapes are apart exactly when one lies wholly beyond some edge of the other.
fn Outline.has_edge_apart_from(self, other: Outline) -> Bool {
  for at, corner in @corners {
    next = @corner_after(at)
    if other.corners.all(point => turn(corner, next, point) <= 0) { return true }
  }

  false
}
