// How the coordinates that something is drawn in become the building's.
import ./geometry { Coordinate, Point }

// Counterclockwise, about 0,0.
pub table Turn   | degrees: u32 {
  unturned       | 0
  quarter        | 90
  half           | 180
  three_quarters | 270
}

pub data Placement { at: Point, is_mirrored: Bool = false, turn: Turn = :unturned }

// The words that a drawing uses.
pub Placement is Shown {
  fn text(self) -> Text {
    var words = "at {@at}"
    if @is_mirrored { words.add(" mirror") }
    if @turn is not :unturned { words.add(" turn {@turn.degrees}") }
    words
  }
}

// Mirrors the point, turns it and then moves it. It's none if it ends up out of range.
pub fn Placement.apply(self, point: Point) -> Point? {
  x: Int = if @is_mirrored { -point.x } else { point.x }
  y: Int = point.y
  (across, up) = match @turn {
    :unturned => (x, y)
    :quarter => (-y, x)
    :half => (-x, -y)
    :three_quarters => (y, -x)
  }

  Point { x: try Coordinate.of(@at.x + across), y: try Coordinate.of(@at.y + up) }
}
