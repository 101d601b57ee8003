// The shape of a convex polygon.
part outline_proofs

import ./geometry { Point, Segment, lies_between, turn, twice_area }
import ./placement { Placement, adds_no_part, carries_each_part, keeps_area }

// The corners go counterclockwise from the first in `Point.is_before` order, and each one is a real
// turn. So one shape has one outline however it was drawn, and a straight wall is a single edge.
pub type Outline { pub readonly corners: List<Point> } where corners.size >= 3
  claim is_convex(@corners)

// Any three corners, taken in order, go counterclockwise.
pub spec fn is_convex(corners: [Point]) -> Bool {
  every k in 0..corners.size {
    every j in 0..k {
      every i in 0..j { twice_area(corners[i], corners[j], corners[k]) > 0 }
    }
  }
}

pub table Flaw | message: Str {
  no_area      | "has no area"
  not_convex   | "isn't convex"
}

// Accepts the points in either direction, and ignores repeats and those along a straight side.
pub fn Outline.of(drawn: [Point]) -> Outline {
  var points = copy drawn
  points.dedup()
  if points.size > 1 and points.first() == points.last() { _ = points.pop() }

  var corners = List<Point>(), turns_left = false, has_spike = false
  for at, point in points {
    before = points[(at + points.size - 1) % points.size]
    after = points[(at + 1) % points.size]
    is_reversal = before.is_before(point) != point.is_before(after)
    bend = turn(before, point, after)
    if bend > 0 { turns_left = true }
    if bend != 0 { corners.push(point) } else if is_reversal { has_spike = true }
  }

  if corners.size < 3 { fail Flaw.no_area }

  if not turns_left { corners.reverse() }
  first = lowest_of(corners)
  ordered = corners[first..] + corners[..first]
  if has_spike or not goes_round_once(ordered) { fail Flaw.not_convex }

  proof once_round_is_convex(ordered)
  Outline { corners: ordered }
}

// Each stretch of either outline's edges is matched by one of the other's.
pub spec fn Outline.is_carried_to(self, new: Outline, placement: Placement) -> Bool {
  (every part: Segment {
    if @runs_along(part) {
      any new_part: Segment {
        placement.carries(part, new_part) and new.runs_along(new_part)
      }
    }
  })
    and every new_part: Segment {
      if new.runs_along(new_part) {
        any part: Segment { placement.carries(part, new_part) and @runs_along(part) }
      }
    }
}

// It's none if a corner ends up out of range.
pub fn Outline.placed(self, placement: Placement) -> Outline? {
  claim if result is some(new) { @is_carried_to(new, placement) }

  var corners = List<Point>()
  for at, corner in @corners {
    invariant corners.size == at
      and every done in 0..at { placement.takes(@corners[done], corners[done]) }

    corners.push(try placement.apply(corner))
  }

  // In a mirror they go clockwise.
  if placement.is_mirrored { corners.reverse() }
  first = lowest_of(corners)
  ordered = corners[first..] + corners[..first]
  proof placed_is_convex(self, placement, first, ordered)
  outline = Outline { corners: ordered }
  proof edges_follow_corners(self, placement, first, outline)
  outline
}

// The position of the first in `Point.is_before` order.
fn lowest_of(corners: [Point]) -> Size {
  corners.find_min_by(corner => (corner.x, corner.y)) else panic("there are corners")
}

// A star also turns left at every corner, but seen from its first corner it sweeps back and forth.
fn goes_round_once(corners: [Point]) -> Bool {
  every at in 2..corners.size {
    corners[0].is_before(corners[at - 1])
      and corners[0].is_before(corners[at])
      and turn(corners[0], corners[at - 1], corners[at]) > 0
      and turn(corners[at - 2], corners[at - 1], corners[at]) > 0
  }
}

fn Outline.corner_after(self, at: Size) -> Point {
  @corners[if at + 1 == @corners.size { 0 } else { at + 1 }]
}

// The edge from this corner to the next.
pub fn Outline.edge(self, at: Size) -> Segment {
  require at < @corners.size
  claim every part: Segment {
    part.is_part_of(result.start, result.end) == @has_on_edge(at, part)
  }

  Segment.between(@corners[at], @corner_after(at))
}

spec fn Outline.has_on_edge(self, at: Int, stretch: Segment) -> Bool {
  0 <= at < @corners.size and stretch.is_part_of(@corners[at], @corners[(at + 1) % @corners.size])
}

pub spec fn Outline.runs_along(self, stretch: Segment) -> Bool {
  any at in 0..@corners.size { @has_on_edge(at, stretch) }
}

// A straight line has each outline on its own side. They may touch it.
pub spec fn Outline.is_apart_from(self, other: Outline) -> Bool {
  any from: Point {
    any to: Point { separates(from, to, self, other) }
  }
}

pub spec fn separates(from: Point, to: Point, left: Outline, right: Outline) -> Bool {
  from != to
    and (every corner in left.corners { twice_area(from, to, corner) >= 0 })
    and every corner in right.corners { twice_area(from, to, corner) <= 0 }
}

// The stretch of edge that both outlines have. Unless they overlap, there's at most one.
pub fn Outline.shared_with(self, other: Outline) -> Segment? {
  claim if result is some(stretch) { @runs_along(stretch) and other.runs_along(stretch) }

  // Nothing that they share is left out.
  claim every part: Segment {
    if @is_apart_from(other) and @runs_along(part) and other.runs_along(part) {
      result is some(stretch) and part.is_part_of(stretch.start, stretch.end)
    }
  }

  for mine in 0..@corners.size {
    for theirs in 0..other.corners.size {
      if @edge(mine).shared_with(other.edge(theirs)) is some(stretch) {
        proof meet_at_one_edge(self, other, mine, theirs, stretch)
        return stretch
      }
    }
  }

  none
}

// Whether the two have any area in common. Touching isn't overlapping.
pub fn Outline.overlaps(self, other: Outline) -> Bool {
  claim result or @is_apart_from(other)

  not @has_edge_apart_from(other) and not other.has_edge_apart_from(self)
}

// Two convex shapes are apart exactly when one lies wholly beyond some edge of the other.
fn Outline.has_edge_apart_from(self, other: Outline) -> Bool {
  claim if result { @is_apart_from(other) }

  for at, corner in @corners {
    next = @corner_after(at)
    if other.corners.all(point => turn(corner, next, point) <= 0) {
      proof lies_left_of_edge(self, at)
      return true
    }
  }

  false
}
