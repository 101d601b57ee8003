// Polygons for tests.
import ./geometry { Coordinate, Point }
import ./outline { Outline }
import ./polygon { Floor, Name, Polygon }

// A rectangular room, from its lower left corner to its upper right one.
pub fn room(
  name: Name,
  low: (Coordinate, Coordinate),
  high: (Coordinate, Coordinate),
  floor: Floor = 1,
) -> Polygon {
  corners = [low, (high.0, low.1), high, (low.0, high.1)]
  Polygon { kind: :room, name, floor, outline: Outline.of(corners.map(((x, y)) => Point { x, y })) }
}

pub fn door(name: Name, low: (Coordinate, Coordinate), high: (Coordinate, Coordinate)) -> Polygon {
  Polygon { ..room(name, low, high), kind: :door }
}
