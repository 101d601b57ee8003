// How the coordinates that something is drawn in become the building's.
import ./geometry { Coordinate, Point, Segment, lies_between, twice_area }

// Counterclockwise, about 0,0.
pub table Turn   | degrees: u32 {
  unturned       | 0
  quarter        | 90
  half           | 180
  three_quarters | 270
}

pub data Placement { at: Point, is_mirrored: Bool = false, turn: Turn = :unturned }

// The words that a drawing uses.
pub Placement is Shown {
  fn text(self) -> Text {
    var words = "at {@at}"
    if @is_mirrored { words.add(" mirror") }
    if @turn is not :unturned { words.add(" turn {@turn.degrees}") }
    words
  }
}

// The point is mirrored, then turned by the usual formula, and then moved.
pub spec fn Placement.takes(self, from: Point, to: Point) -> Bool {
  cos = if @turn.degrees == 0 { 1 } else if @turn.degrees == 180 { -1 } else { 0 }
  sin = if @turn.degrees == 90 { 1 } else if @turn.degrees == 270 { -1 } else { 0 }
  x: Int = if @is_mirrored { -from.x } else { from.x }
  to.x == x * cos - from.y * sin + @at.x and to.y == x * sin + from.y * cos + @at.y
}

// Mirrors the point, turns it and then moves it. It's none if it ends up out of range.
pub fn Placement.apply(self, point: Point) -> Point? {
  claim every to: Point { (result == to) == @takes(point, to) }

  x: Int = if @is_mirrored { -point.x } else { point.x }
  y: Int = point.y
  (across, up) = match @turn {
    :unturned => (x, y)
    :quarter => (-y, x)
    :half => (-x, -y)
    :three_quarters => (y, -x)
  }

  Point { x: try Coordinate.of(@at.x + across), y: try Coordinate.of(@at.y + up) }
}

pub proof fn keeps_area(
  placement: Placement,
  a: Point,
  b: Point,
  c: Point,
  new_a: Point,
  new_b: Point,
  new_c: Point,
) {
  require placement.takes(a, new_a) and placement.takes(b, new_b) and placement.takes(c, new_c)
  claim twice_area(new_a, new_b, new_c)
    == if placement.is_mirrored { twice_area(c, b, a) } else { twice_area(a, b, c) }
}

// A segment has no direction, so its ends may change places.
pub spec fn Placement.carries(self, from: Segment, to: Segment) -> Bool {
  (@takes(from.start, to.start) and @takes(from.end, to.end))
    or (@takes(from.start, to.end) and @takes(from.end, to.start))
}

pub proof fn keeps_length(placement: Placement, from: Segment, to: Segment, length: Int) {
  require placement.carries(from, to)
  claim to.is_at_least(length) == from.is_at_least(length) by { cases placement.turn }
}

proof fn keeps_between(
  placement: Placement,
  edge: Segment,
  new_edge: Segment,
  point: Point,
  new_point: Point,
) {
  require placement.carries(edge, new_edge) and placement.takes(point, new_point)
  claim lies_between(new_point, new_edge.start, new_edge.end)
    == lies_between(point, edge.start, edge.end)
}

// The point that's placed here, if that's in range.
spec fn Placement.undo(self, point: Point) -> Point? {
  (across, up) = (point.x - @at.x, point.y - @at.y)
  (x, y) = match @turn {
    :unturned => (across, up)
    :quarter => (up, -across)
    :half => (-across, -up)
    :three_quarters => (-up, across)
  }

  Point { x: try Coordinate.of(if @is_mirrored { -x } else { x }), y: try Coordinate.of(y) }
}

pub proof fn carries_each_part(
  placement: Placement,
  edge: Segment,
  new_edge: Segment,
  part: Segment,
) {
  require placement.carries(edge, new_edge) and part.is_part_of(edge.start, edge.end)
  claim any new_part: Segment {
    placement.carries(part, new_part) and new_part.is_part_of(new_edge.start, new_edge.end)
  }

  prove placement.apply(part.start) is not none and placement.apply(part.end) is not none

  if placement.apply(part.start) is some(start) and placement.apply(part.end) is some(end) {
    keeps_between(placement, edge, new_edge, part.start, start)
    keeps_between(placement, edge, new_edge, part.end, end)
    new_part = Segment.between(start, end)
    prove placement.carries(part, new_part) and new_part.is_part_of(new_edge.start, new_edge.end)
  }
}

pub proof fn adds_no_part(
  placement: Placement,
  edge: Segment,
  new_edge: Segment,
  new_part: Segment,
) {
  require placement.carries(edge, new_edge) and new_part.is_part_of(new_edge.start, new_edge.end)
  claim any part: Segment {
    placement.carries(part, new_part) and part.is_part_of(edge.start, edge.end)
  }

  prove placement.undo(new_part.start) is not none and placement.undo(new_part.end) is not none

  if placement.undo(new_part.start) is some(start) and placement.undo(new_part.end) is some(end) {
    keeps_between(placement, edge, new_edge, start, new_part.start)
    keeps_between(placement, edge, new_edge, end, new_part.end)
    part = Segment.between(start, end)
    prove placement.carries(part, new_part) and part.is_part_of(edge.start, edge.end)
  }
}
