// The geometry behind the claims about parts of a segment.
part of geometry

// Along one line, being between two points is a matter of order.
pub proof fn points_go_by_order(line: Segment, part: Segment, point: Point) {
  require part.is_part_of(line.start, line.end)
  claim lies_between(point, part.start, part.end)
    == (lies_between(point, line.start, line.end)
      and not point.is_before(part.start)
      and not part.end.is_before(point))

  (px, py) = (part.end.x - part.start.x, part.end.y - part.start.y)
  (lx, ly) = (line.end.x - line.start.x, line.end.y - line.start.y)
  off_part = px * (point.y - part.start.y) - py * (point.x - part.start.x)
  off_line = lx * (point.y - line.start.y) - ly * (point.x - line.start.x)
  prove lx * py == ly * px
  prove off_part * lx == off_line * px and off_part * ly == off_line * py
  prove (off_part == 0) == (off_line == 0)
}

pub proof fn parts_go_by_order(line: Segment, a: Segment, b: Segment) {
  require b.is_part_of(line.start, line.end)
  claim a.is_part_of(b.start, b.end) == (a.is_part_of(line.start, line.end) and a.is_within(b))

  // It's so for each end.
  points_go_by_order(line, b, a.start)
  points_go_by_order(line, b, a.end)
}

proof fn overlaps_go_by_order(line: Segment, a: Segment, b: Segment) {
  require a.is_part_of(line.start, line.end) and b.is_part_of(line.start, line.end)
  claim a.overlaps(b) == not a.is_clear_of(b)

  if not a.is_clear_of(b) {
    common = Segment {
      start: if a.start.is_before(b.start) { b.start } else { a.start },
      end: if a.end.is_before(b.end) { a.end } else { b.end },
    }

    parts_go_by_order(line, common, a)
  }
}

proof fn clear_of_the_cut(line: Segment, piece: Segment, hole: Segment) {
  require piece.is_part_of(line.start, line.end)
  claim piece.overlaps(hole) == (line.shared_with(hole) is some(cut) and not piece.is_clear_of(cut))

  prove every part: Segment {
    if part.is_part_of(piece.start, piece.end) { part.is_part_of(line.start, line.end) }
  } by {
    parts_go_by_order(line, part, piece)
  }

  if line.shared_with(hole) is some(cut) { overlaps_go_by_order(line, piece, cut) }
}

// On one line, cutting by order is the same as cutting by overlap.
proof fn cuts_stand_for_holes(line: Segment, holes: [Segment], cuts: [Segment]) {
  require every cut in cuts {
    any hole in holes { line.shared_with(hole) == cut }
  }

  require every hole in holes {
    if line.shared_with(hole) is some(cut) { cuts.has(cut) }
  }

  claim every part: Segment {
    if part.is_part_of(line.start, line.end) {
      (every hole in holes { not part.overlaps(hole) })
        == every cut in cuts { part.is_clear_of(cut) }
    }
  } by {
    prove every hole in holes {
      part.overlaps(hole) == (line.shared_with(hole) is some(cut) and not part.is_clear_of(cut))
    } by {
      clear_of_the_cut(line, part, hole)
    }
  }

  claim every part: Segment {
    every piece: Segment {
      if part.is_part_of(line.start, line.end) and piece.is_part_of(line.start, line.end) {
        part.is_part_of(piece.start, piece.end) == part.is_within(piece)
      }
    }
  } by {
    parts_go_by_order(line, part, piece)
  }
}

pub proof fn joint_lies_between(first: Segment, second: Segment) {
  require first.leads_straight_to(second)
  claim lies_between(first.end, first.start, second.end)
}

// Two segments on one line overlap if one ends in the middle of the other.
pub proof fn overlap_up_to(line: Segment, other: Segment) {
  require line.passes_through(other.end) and twice_area(line.start, line.end, other.start) == 0
  claim line.overlaps(other)

  prove line.shared_with(other) is not none
}

// Two segments that carry straight on from the same end of a third overlap.
pub proof fn no_fork(middle: Segment, a: Segment, b: Segment) {
  require (middle.leads_straight_to(a) and middle.leads_straight_to(b))
    or (a.leads_straight_to(middle) and b.leads_straight_to(middle))
  claim a.overlaps(b)

  (mx, my) = (middle.end.x - middle.start.x, middle.end.y - middle.start.y)
  (ax, ay) = (a.end.x - a.start.x, a.end.y - a.start.y)
  (bx, by) = (b.end.x - b.start.x, b.end.y - b.start.y)
  prove ax * my == ay * mx and bx * my == by * mx
  prove ax * by == ay * bx
  prove a.shared_with(b) is not none
}

pub proof fn goes_on_as_its_end_does(whole: Segment, end: Segment, next: Segment) {
  require end.is_part_of(whole.start, whole.end) and end.end == whole.end
  require end.leads_straight_to(next)
  claim whole.leads_straight_to(next)

  (wx, wy) = (whole.end.x - whole.start.x, whole.end.y - whole.start.y)
  (ex, ey) = (end.end.x - end.start.x, end.end.y - end.start.y)
  (nx, ny) = (next.end.x - next.start.x, next.end.y - next.start.y)
  prove wx * ey == wy * ex and nx * ey == ny * ex
}
