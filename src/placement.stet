// How the coordinates that something is drawn in become the building's.
import ./geometry { Coordinate, Point, twice_area }

// Counterclockwise, about 0,0.
pub table Turn   | degrees: u32 {
  unturned       | 0
  quarter        | 90
  half           | 180
  three_quarters | 270
}

pub data Placement { at: Point, is_mirrored: Bool = false, turn: Turn = :unturned }

// The words that a drawing uses.
pub Placement is Shown {
  fn text(self) -> Text {
    var words = "at {@at}"
    if @is_mirrored { words.add(" mirror") }
    if @turn is not :unturned { words.add(" turn {@turn.degrees}") }
    words
  }
}

// The point is mirrored, then turned by the usual formula, and then moved.
pub spec fn Placement.takes(self, from: Point, to: Point) -> Bool {
  cos = if @turn.degrees == 0 { 1 } else if @turn.degrees == 180 { -1 } else { 0 }
  sin = if @turn.degrees == 90 { 1 } else if @turn.degrees == 270 { -1 } else { 0 }
  x: Int = if @is_mirrored { -from.x } else { from.x }
  to.x == x * cos - from.y * sin + @at.x and to.y == x * sin + from.y * cos + @at.y
}

// Mirrors the point, turns it and then moves it. It's none if it ends up out of range.
pub fn Placement.apply(self, point: Point) -> Point? {
  claim every to: Point { (result == to) == @takes(point, to) }

  x: Int = if @is_mirrored { -point.x } else { point.x }
  y: Int = point.y
  (across, up) = match @turn {
    :unturned => (x, y)
    :quarter => (-y, x)
    :half => (-x, -y)
    :three_quarters => (y, -x)
  }

  Point { x: try Coordinate.of(@at.x + across), y: try Coordinate.of(@at.y + up) }
}

pub proof fn keeps_area(
  placement: Placement,
  a: Point,
  b: Point,
  c: Point,
  new_a: Point,
  new_b: Point,
  new_c: Point,
) {
  require placement.takes(a, new_a) and placement.takes(b, new_b) and placement.takes(c, new_c)
  claim twice_area(new_a, new_b, new_c)
      == if placement.is_mirrored { twice_area(c, b, a) } else { twice_area(a, b, c) } by {
    cases placement.turn
  }
}
