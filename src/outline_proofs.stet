// The geometry behind the claims in outline.stet.
part of outline

// Looking at each corner once is enough to know about every three.
proof fn once_round_is_convex(corners: List<Point>) {
  require goes_round_once(corners)
  claim is_convex(corners)

  prove every k in 0..corners.size {
    every j in 0..k {
      every i in 0..j { twice_area(corners[i], corners[j], corners[k]) > 0 }
    }
  } by {
    three_corners(corners, i, j, k)
  }
}

proof fn three_corners(corners: List<Point>, i: Int, j: Int, k: Int) {
  require goes_round_once(corners) and 0 <= i < j < k < corners.size
  claim twice_area(corners[i], corners[j], corners[k]) > 0
  decreases k - i

  if i == 0 {
    seen_from_first(corners, j, k)
  } else if i + 1 < j {
    three_corners(corners, i, i + 1, j)
    three_corners(corners, i + 1, j, k)
    four_corners(corners, i, i + 1, j, k)
  } else if j + 1 < k {
    three_corners(corners, i, j, j + 1)
    three_corners(corners, j, j + 1, k)
    four_corners(corners, i, j, j + 1, k)
  }
}

// Either of the middle corners can be cut out of two left turns in a row.
proof fn four_corners(corners: List<Point>, i: Int, j: Int, k: Int, l: Int) {
  require goes_round_once(corners) and 0 < i < j < k < l < corners.size
  require twice_area(corners[i], corners[j], corners[k]) > 0
  require twice_area(corners[j], corners[k], corners[l]) > 0
  claim twice_area(corners[i], corners[j], corners[l]) > 0
  claim twice_area(corners[i], corners[k], corners[l]) > 0

  // The first corner sees all four in order.
  seen_from_first(corners, i, j)
  seen_from_first(corners, i, k)
  seen_from_first(corners, j, k)
  seen_from_first(corners, j, l)
  seen_from_first(corners, k, l)
  cut_corner(corners[0], corners[i], corners[j], corners[k], corners[l])
}

proof fn cut_corner(o: Point, a: Point, b: Point, c: Point, d: Point) {
  require twice_area(a, b, c) > 0 and twice_area(b, c, d) > 0
  require twice_area(o, a, b) > 0 and twice_area(o, a, c) > 0 and twice_area(o, b, c) > 0
  require twice_area(o, b, d) > 0 and twice_area(o, c, d) > 0
  claim twice_area(a, b, d) > 0 and twice_area(a, c, d) > 0

  prove twice_area(a, b, d) * twice_area(o, b, c)
    == twice_area(a, b, c) * twice_area(o, b, d) + twice_area(b, c, d) * twice_area(o, a, b)
  prove twice_area(a, c, d) * twice_area(o, b, c)
    == twice_area(a, b, c) * twice_area(o, c, d) + twice_area(b, c, d) * twice_area(o, a, c)
}

proof fn seen_from_first(corners: List<Point>, j: Int, k: Int) {
  require goes_round_once(corners) and 0 < j < k < corners.size
  claim twice_area(corners[0], corners[j], corners[k]) > 0
  decreases k

  if j + 1 < k {
    seen_from_first(corners, j, k - 1)
    sweep(corners[0], corners[j], corners[k - 1], corners[k])
  }
}

// Points that all come after `o` are within half a turn of each other, so their order is
// transitive.
proof fn sweep(o: Point, a: Point, b: Point, c: Point) {
  require o.is_before(a) and o.is_before(b) and o.is_before(c)
  require twice_area(o, a, b) > 0 and twice_area(o, b, c) > 0
  claim twice_area(o, a, c) > 0

  prove twice_area(o, a, c) * (b.x - o.x)
    == twice_area(o, a, b) * (c.x - o.x) + twice_area(o, b, c) * (a.x - o.x)
}

proof fn lies_left_of_edge(outline: Outline, at: Int) {
  require 0 <= at < outline.corners.size
  claim outline.corners[at] != outline.corners[(at + 1) % outline.corners.size]
  claim every corner in outline.corners {
    twice_area(outline.corners[at], outline.corners[(at + 1) % outline.corners.size], corner) >= 0
  }
}

proof fn any_order(a: Point, b: Point, c: Point) {
  claim twice_area(a, b, c) == twice_area(b, c, a) and twice_area(a, b, c) == twice_area(c, a, b)
  claim twice_area(a, b, c) == -twice_area(b, a, c)
  claim if a == b or b == c or c == a { twice_area(a, b, c) == 0 }
}

pub proof fn apart_both_ways(a: Outline, b: Outline) {
  claim if a.is_apart_from(b) { b.is_apart_from(a) }
}

pub proof fn runs_along_its_parts(outline: Outline, stretch: Segment, part: Segment) {
  require outline.runs_along(stretch) and part.is_part_of(stretch.start, stretch.end)
  claim outline.runs_along(part)

  prove every at in 0..outline.corners.size {
    if outline.has_on_edge(at, stretch) { outline.has_on_edge(at, part) }
  } by {
    geometry.parts_go_by_order(outline.edge(at), part, stretch)
  }
}

// Outlines that are apart can only meet on the line between them, where each has just one edge.
proof fn meet_at_one_edge(a: Outline, b: Outline, mine: Int, theirs: Int, stretch: Segment) {
  require a.has_on_edge(mine, stretch) and b.has_on_edge(theirs, stretch)
  claim every part: Segment {
    if a.is_apart_from(b) and a.runs_along(part) and b.runs_along(part) {
      a.has_on_edge(mine, part) and b.has_on_edge(theirs, part)
    }
  }

  prove every from: Point {
    every to: Point {
      every part: Segment {
        every i in 0..a.corners.size {
          every j in 0..b.corners.size {
            if separates(from, to, a, b) and a.has_on_edge(i, part) and b.has_on_edge(j, part) {
              i == mine and j == theirs
            }
          }
        }
      }
    }
  } by {
    meet_on_the_line(from, to, a, b, mine, theirs, stretch)
    meet_on_the_line(from, to, a, b, i, j, part)
    one_edge_on_a_line(from, to, a, i, mine)
    one_edge_on_a_line(from, to, b, j, theirs)
  }
}

spec fn Outline.has_edge_on_line(self, at: Int, from: Point, to: Point) -> Bool {
  0 <= at < @corners.size
    and twice_area(from, to, @corners[at]) == 0
    and twice_area(from, to, @corners[(at + 1) % @corners.size]) == 0
}

proof fn meet_on_the_line(
  from: Point,
  to: Point,
  a: Outline,
  b: Outline,
  i: Int,
  j: Int,
  part: Segment,
) {
  require separates(from, to, a, b) and a.has_on_edge(i, part) and b.has_on_edge(j, part)
  claim a.has_edge_on_line(i, from, to) and b.has_edge_on_line(j, from, to)

  (a1, a2) = (a.corners[i], a.corners[(i + 1) % a.corners.size])
  (b1, b2) = (b.corners[j], b.corners[(j + 1) % b.corners.size])
  between_the_ends(from, to, a1, a2, part.start)
  between_the_ends(from, to, a1, a2, part.end)
  between_the_ends(from, to, b1, b2, part.start)
  between_the_ends(from, to, b1, b2, part.end)
}

// The distance from a line changes steadily along an edge.
proof fn between_the_ends(from: Point, to: Point, a: Point, b: Point, point: Point) {
  require lies_between(point, a, b)

  spec at_a = twice_area(from, to, a)
  spec at_b = twice_area(from, to, b)
  spec here = twice_area(from, to, point)
  claim min(at_a, at_b) <= here <= max(at_a, at_b)
  claim if at_a != at_b and here == at_a { point == a }
  claim if at_a != at_b and here == at_b { point == b }

  prove (here - at_a) * (b.x - a.x) == (at_b - at_a) * (point.x - a.x)
  prove (here - at_a) * (b.y - a.y) == (at_b - at_a) * (point.y - a.y)
}

proof fn one_edge_on_a_line(from: Point, to: Point, outline: Outline, i: Int, j: Int) {
  require from != to
  require outline.has_edge_on_line(i, from, to) and outline.has_edge_on_line(j, from, to)
  claim i == j

  corners = outline.corners
  next = (i + 1) % corners.size
  third = if j == next { (j + 1) % corners.size } else { j }
  no_area_on_a_line(from, to, corners[i], corners[next], corners[third])
  any_order(corners[i], corners[next], corners[third])
}

proof fn no_area_on_a_line(from: Point, to: Point, a: Point, b: Point, c: Point) {
  require from != to
  require twice_area(from, to, a) == 0
    and twice_area(from, to, b) == 0
    and twice_area(from, to, c) == 0
  claim twice_area(a, b, c) == 0

  prove twice_area(a, b, c) * (to.x - from.x) == 0
  prove twice_area(a, b, c) * (to.y - from.y) == 0
}

// Two points on a line see the same side of it as the line does, or the other if they face back.
proof fn sides_agree(from: Point, to: Point, a: Point, b: Point, point: Point) {
  require from != to and a != b and twice_area(from, to, a) == 0 and twice_area(from, to, b) == 0

  spec seen = if from.is_before(to) == a.is_before(b) {
    twice_area(from, to, point)
  } else {
    -twice_area(from, to, point)
  }

  claim (twice_area(a, b, point) > 0) == (seen > 0) and (twice_area(a, b, point) < 0) == (seen < 0)

  prove (to.x == from.x) == (b.x == a.x)
  prove twice_area(a, b, point) * (to.x - from.x) == twice_area(from, to, point) * (b.x - a.x)
  prove twice_area(a, b, point) * (to.y - from.y) == twice_area(from, to, point) * (b.y - a.y)
}

spec fn Outline.goes_forward(self, at: Int) -> Bool {
  0 <= at < @corners.size and @corners[at].is_before(@corners[(at + 1) % @corners.size])
}

// An outline is on the left of its edges, so an edge on the line goes the line's way if the outline
// is on the line's left, and the other way if it's on the right.
proof fn edge_direction(from: Point, to: Point, outline: Outline, at: Int) {
  require from != to and outline.has_edge_on_line(at, from, to)
  claim if every corner in outline.corners { twice_area(from, to, corner) >= 0 } {
    outline.goes_forward(at) == from.is_before(to)
  }

  claim if every corner in outline.corners { twice_area(from, to, corner) <= 0 } {
    outline.goes_forward(at) != from.is_before(to)
  }

  corners = outline.corners
  next = (at + 1) % corners.size
  third = (next + 1) % corners.size
  any_order(corners[at], corners[next], corners[third])
  sides_agree(from, to, corners[at], corners[next], corners[third])
}

proof fn meet_head_on(a: Outline, b: Outline, i: Int, j: Int, part: Segment) {
  require a.is_apart_from(b) and a.has_on_edge(i, part) and b.has_on_edge(j, part)
  claim a.goes_forward(i) != b.goes_forward(j)

  prove every from: Point {
    every to: Point {
      if separates(from, to, a, b) { a.goes_forward(i) != b.goes_forward(j) }
    }
  } by {
    meet_on_the_line(from, to, a, b, i, j, part)
    edge_direction(from, to, a, i)
    edge_direction(from, to, b, j)
  }
}

// A stretch has only two sides.
pub proof fn no_three_share(a: Outline, b: Outline, c: Outline, part: Segment) {
  require a.is_apart_from(b) and a.is_apart_from(c) and b.is_apart_from(c)
  claim not (a.runs_along(part) and b.runs_along(part) and c.runs_along(part))

  prove every i in 0..a.corners.size {
    every j in 0..b.corners.size {
      every k in 0..c.corners.size {
        if a.has_on_edge(i, part) and b.has_on_edge(j, part) { not c.has_on_edge(k, part) }
      }
    }
  } by {
    if c.has_on_edge(k, part) {
      // Each two of the three edges would go opposite ways.
      meet_head_on(a, b, i, j, part)
      meet_head_on(a, c, i, k, part)
      meet_head_on(b, c, j, k, part)
    }
  }
}

// What touches the middle of an edge lies wholly beyond that edge.
proof fn lies_beyond_edge(a: Outline, at: Int, b: Outline, stretch: Segment, point: Point) {
  require a.is_apart_from(b) and 0 <= at < a.corners.size and b.runs_along(stretch)

  spec here = a.corners[at]
  spec next = a.corners[(at + 1) % a.corners.size]

  require lies_between(point, here, next) and point != here and point != next
  require point == stretch.start or point == stretch.end

  claim twice_area(here, next, stretch.start) <= 0 and twice_area(here, next, stretch.end) <= 0

  prove every from: Point {
    every to: Point {
      every j in 0..b.corners.size {
        if separates(from, to, a, b) and b.has_on_edge(j, stretch) {
          twice_area(here, next, stretch.start) <= 0 and twice_area(here, next, stretch.end) <= 0
        }
      }
    }
  } by {
    (b1, b2) = (b.corners[j], b.corners[(j + 1) % b.corners.size])
    between_the_ends(from, to, b1, b2, stretch.start)
    between_the_ends(from, to, b1, b2, stretch.end)
    between_the_ends(from, to, here, next, point)
    edge_direction(from, to, a, at)
    sides_agree(from, to, here, next, stretch.start)
    sides_agree(from, to, here, next, stretch.end)
  }
}

// If two stretches lie end to end, an edge can only pass through that point by running along them.
pub proof fn no_edge_crosses(
  a: Outline,
  edge: Segment,
  b: Outline,
  first: Segment,
  c: Outline,
  second: Segment,
) {
  require a.is_apart_from(b) and a.is_apart_from(c)
  require a.runs_along(edge) and b.runs_along(first) and c.runs_along(second)
  require first.leads_straight_to(second) and edge.passes_through(first.end)
  claim edge.overlaps(first)

  prove every at in 0..a.corners.size {
    if a.has_on_edge(at, edge) { edge.overlaps(first) }
  } by {
    (here, next) = (a.corners[at], a.corners[(at + 1) % a.corners.size])
    geometry.points_go_by_order(a.edge(at), edge, first.end)
    lies_beyond_edge(a, at, b, first, first.end)
    lies_beyond_edge(a, at, c, second, first.end)
    geometry.joint_lies_between(first, second)
    between_the_ends(here, next, first.start, second.end, first.end)
    between_the_ends(here, next, here, next, edge.start)
    between_the_ends(here, next, here, next, edge.end)
    any_order(here, next, here)
    any_order(here, next, next)
    prove twice_area(here, next, first.end) == 0
    prove twice_area(here, next, first.start) == 0
    no_area_on_a_line(here, next, edge.start, edge.end, first.start)
    geometry.overlap_up_to(edge, first)
  }
}

// Which of an outline's corners ends up at this position, if the placed ones start from `first`.
spec fn Outline.source_of(self, at: Int, placement: Placement, first: Int) -> Int {
  shifted = if at + first < @corners.size { at + first } else { at + first - @corners.size }
  if placement.is_mirrored { @corners.size - 1 - shifted } else { shifted }
}

spec fn Outline.goes_to(self, corners: [Point], placement: Placement, first: Int) -> Bool {
  corners.size == @corners.size and 0 <= first < corners.size and every at in 0..corners.size {
    placement.takes(@corners[@source_of(at, placement, first)], corners[at])
  }
}

proof fn placed_is_convex(
  outline: Outline,
  placement: Placement,
  first: Int,
  corners: List<Point>,
) {
  require outline.goes_to(corners, placement, first)
  claim is_convex(corners)

  prove every k in 0..corners.size {
    every j in 0..k {
      every i in 0..j { twice_area(corners[i], corners[j], corners[k]) > 0 }
    }
  } by {
    a = outline.corners[outline.source_of(i, placement, first)]
    b = outline.corners[outline.source_of(j, placement, first)]
    c = outline.corners[outline.source_of(k, placement, first)]
    keeps_area(placement, a, b, c, corners[i], corners[j], corners[k])
  }
}

// In a mirror, an edge starts from its other end.
spec fn Outline.source_of_edge(self, at: Int, placement: Placement, first: Int) -> Int {
  next = if at + 1 == @corners.size { 0 } else { at + 1 }
  @source_of(if placement.is_mirrored { next } else { at }, placement, first)
}

proof fn edge_is_carried(
  outline: Outline,
  placement: Placement,
  first: Int,
  new: Outline,
  from: Size,
  to: Size,
) {
  require outline.goes_to(new.corners, placement, first) and to < new.corners.size
  require from == outline.source_of_edge(to, placement, first)
  claim placement.carries(outline.edge(from), new.edge(to))
}

proof fn edges_follow_corners(outline: Outline, placement: Placement, first: Int, new: Outline) {
  require outline.goes_to(new.corners, placement, first)
  claim outline.is_carried_to(new, placement)

  count = outline.corners.size
  prove every part: Segment {
    every from in 0..count {
      if outline.has_on_edge(from, part) {
        any new_part: Segment {
          placement.carries(part, new_part) and new.runs_along(new_part)
        }
      }
    }
  } by {
    start = if not placement.is_mirrored {
      from
    } else if from + 1 == count {
      from
    } else {
      count - 2 - from
    }

    to = if start >= first { start - first } else { start - first + count }
    edge_is_carried(outline, placement, first, new, from, to)
    carries_each_part(placement, outline.edge(from), new.edge(to), part)
  }

  prove every new_part: Segment {
    every to in 0..count {
      if new.has_on_edge(to, new_part) {
        any part: Segment {
          placement.carries(part, new_part) and outline.runs_along(part)
        }
      }
    }
  } by {
    from = outline.source_of_edge(to, placement, first)
    edge_is_carried(outline, placement, first, new, from, to)
    adds_no_part(placement, outline.edge(from), new.edge(to), new_part)
  }
}
