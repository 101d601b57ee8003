// Points and segments with integer coordinates. All of the arithmetic is exact.
part geometry_proofs

// With this limit a coordinate fits in a tile's 32 bits, and a cross product fits in an Int.
pub const max_coordinate = 1_000_000_000

pub type Coordinate = Int where -max_coordinate <= it <= max_coordinate
pub data Point { x: Coordinate, y: Coordinate }

Point is Shown {
  fn text(self) -> Text { "{@x},{@y}" }
}

// Orders points by x, and then by y. For points on one line, that's their order along it.
pub fn Point.is_before(self, other: Point) -> Bool {
  @x < other.x or (@x == other.x and @y < other.y)
}

// Positive if going from a to b to c turns left, negative if it turns right, and otherwise 0.
pub fn turn(a: Point, b: Point, c: Point) -> Int {
  claim result == twice_area(a, b, c)

  (b.x - a.x) * (c.y - a.y) - (b.y - a.y) * (c.x - a.x)
}

// The shoelace formula for a triangle. It's positive if the corners go counterclockwise.
pub spec fn twice_area(a: Point, b: Point, c: Point) -> Int {
  opaque

  a.x * b.y - b.x * a.y + b.x * c.y - c.x * b.y + c.x * a.y - a.x * c.y
}

// A straight line of positive length. It has no direction, so two that cover the same points are
// equal.
pub data Segment { start: Point, end: Point } where start.is_before(end)

Segment is Shown {
  fn text(self) -> Text { "{@start} to {@end}" }
}

pub fn Segment.between(a: Point, b: Point) -> Segment {
  require a != b

  if a.is_before(b) { Segment { start: a, end: b } } else { Segment { start: b, end: a } }
}

pub spec fn lies_between(point: Point, a: Point, b: Point) -> Bool {
  (b.x - a.x) * (point.y - a.y) == (b.y - a.y) * (point.x - a.x)
    and min(a.x, b.x) <= point.x <= max(a.x, b.x)
    and min(a.y, b.y) <= point.y <= max(a.y, b.y)
}

pub spec fn Segment.is_part_of(self, a: Point, b: Point) -> Bool {
  lies_between(@start, a, b) and lies_between(@end, a, b)
}

pub spec fn Segment.passes_through(self, point: Point) -> Bool {
  lies_between(point, @start, @end) and point != @start and point != @end
}

// The two lie end to end on one line.
pub spec fn Segment.leads_straight_to(self, next: Segment) -> Bool {
  @end == next.start and twice_area(@start, @end, next.end) == 0
}

pub spec fn Segment.is_at_least(self, length: Int) -> Bool {
  (across, up) = (@end.x - @start.x, @end.y - @start.y)
  length <= 0 or length * length <= across * across + up * up
}

// The length, rounded down, so that a slanted opening never seems wider than it is.
pub fn Segment.length(self) -> Int {
  claim result >= 1
  claim @is_at_least(result) and not @is_at_least(result + 1)

  (across, up) = (@end.x - @start.x, @end.y - @start.y)
  (across * across + up * up).isqrt()
}

// The stretch that both segments cover. It's none if they only cross, or touch at a point.
pub fn Segment.shared_with(self, other: Segment) -> Segment? {
  claim if result is some(stretch) {
    stretch.is_part_of(@start, @end) and stretch.is_part_of(other.start, other.end)
  }

  // Nothing that they share is left out.
  claim every part: Segment {
    if part.is_part_of(@start, @end) and part.is_part_of(other.start, other.end) {
      result is some(stretch) and part.is_part_of(stretch.start, stretch.end)
    }
  } by {
    one_line_through(part, self, other)
  }

  if turn(@start, @end, other.start) != 0 or turn(@start, @end, other.end) != 0 { return none }

  start = if @start.is_before(other.start) { other.start } else { @start }
  end = if @end.is_before(other.end) { @end } else { other.end }
  if start.is_before(end) { Segment { start, end } } else { none }
}

// Only one line goes through two points.
proof fn one_line_through(part: Segment, a: Segment, b: Segment) {
  claim if part.is_part_of(a.start, a.end) and part.is_part_of(b.start, b.end) {
    turn(a.start, a.end, b.start) == 0 and turn(a.start, a.end, b.end) == 0
  }

  if part.is_part_of(a.start, a.end) and part.is_part_of(b.start, b.end) {
    (px, py) = (part.end.x - part.start.x, part.end.y - part.start.y)
    (ax, ay) = (a.end.x - a.start.x, a.end.y - a.start.y)
    (bx, by) = (b.end.x - b.start.x, b.end.y - b.start.y)

    // Both segments are parallel to the part that they share.
    prove ax * py == ay * px and bx * py == by * px

    // So both ends of one are on the other's line.
    prove ax * (b.start.y - a.start.y) == ay * (b.start.x - a.start.x)
    prove ax * (b.end.y - a.start.y) == ay * (b.end.x - a.start.x)
  }
}

pub spec fn Segment.overlaps(self, other: Segment) -> Bool {
  any part: Segment {
    part.is_part_of(@start, @end) and part.is_part_of(other.start, other.end)
  }
}

// What's left of this segment, in order, once the `holes` that lie along it are cut out.
pub fn Segment.without(self, holes: [Segment]) -> List<Segment> {
  claim every piece in result {
    piece.is_part_of(@start, @end) and every hole in holes { not piece.overlaps(hole) }
  }

  // Nothing else is cut out.
  claim every part: Segment {
    if part.is_part_of(@start, @end) and every hole in holes { not part.overlaps(hole) } {
      any piece in result { part.is_part_of(piece.start, piece.end) }
    }
  }

  var cuts = holes.filter_map(hole => @shared_with(hole))
  cuts.sort_by(each => (each.start.x, each.start.y))
  proof cuts_stand_for_holes(self, holes, cuts)
  @gaps_between(cuts)
}

// These two go by the order of the ends alone, which is enough for segments on one line.
spec fn Segment.is_within(self, other: Segment) -> Bool {
  not @start.is_before(other.start) and not other.end.is_before(@end)
}

spec fn Segment.is_clear_of(self, other: Segment) -> Bool {
  not @start.is_before(other.end) or not other.start.is_before(@end)
}

// The pieces before, between and after some parts of this segment.
fn Segment.gaps_between(self, cuts: [Segment]) -> List<Segment> {
  proved require every cut in cuts { cut.is_part_of(@start, @end) }
  proved require every j in 0..cuts.size {
    every i in 0..j { not cuts[j].start.is_before(cuts[i].start) }
  }

  claim every piece in result {
    piece.is_part_of(@start, @end) and every cut in cuts { piece.is_clear_of(cut) }
  }

  claim every part: Segment {
    if part.is_within(self) and every cut in cuts { part.is_clear_of(cut) } {
      any piece in result { part.is_within(piece) }
    }
  }

  var pieces = List<Segment>(), start = @start
  for at, cut in cuts {
    invariant lies_between(start, @start, @end)
    invariant every done in cuts[..at] { not start.is_before(done.end) }

    invariant every part: Segment {
      if part.is_within(self) and every other in cuts { part.is_clear_of(other) } {
        not part.start.is_before(start) or any piece in pieces { part.is_within(piece) }
      }
    }

    if start.is_before(cut.start) { pieces.push(Segment { start, end: cut.start }) }
    if start.is_before(cut.end) { start = cut.end }
  }

  if start.is_before(@end) { pieces.push(Segment { start, end: @end }) }
  pieces
}

pub proof fn no_shorter_than_its_part(whole: Segment, part: Segment, length: Int) {
  require part.is_part_of(whole.start, whole.end) and part.is_at_least(length)
  claim whole.is_at_least(length)

  (px, py) = (part.end.x - part.start.x, (part.end.y - part.start.y).abs())
  (wx, wy) = (whole.end.x - whole.start.x, (whole.end.y - whole.start.y).abs())
  prove px * px <= wx * wx and py * py <= wy * wy
}

pub proof fn at_least_anything_less(segment: Segment, length: Int, less: Int) {
  claim if less <= length and segment.is_at_least(length) { segment.is_at_least(less) }
}
