// The reasons behind the claims in openings.stet.
part of openings

proof fn ends_are_enough(
  mesh: Mesh,
  closed: Set<Size>,
  ends: Set<Point>,
  first: Segment,
  second: Segment,
) {
  require mesh.is_one_floor() and first.leads_straight_to(second)
  require is_shared(first, mesh.polygons) and is_shared(second, mesh.polygons)
  require every of in 0..mesh.polygons.size { has_wall_ends(ends, of, mesh.polygons, closed) }
  claim if is_by_a_wall(first.end, mesh.polygons, closed) { ends.has(first.end) }

  prove every of in 0..mesh.polygons.size {
    every wall: Segment {
      every whole: Segment {
        if is_wall(whole, of, mesh.polygons, closed)
            and wall.is_part_of(whole.start, whole.end)
            and lies_between(first.end, wall.start, wall.end) {
          first.end == whole.start or first.end == whole.end
        }
      }
    }
  } by {
    geometry.points_go_by_order(whole, wall, first.end)
    if is_unshared(whole, of, mesh.polygons) {
      no_wall_crosses(mesh, of, whole, first, second)
    } else {
      no_shared_stretch_crosses(mesh, of, whole, first, second)
    }
  }
}

// Of two openings that have a stretch in common, each is part of the other.
proof fn in_one_opening(
  mesh: Mesh,
  closed: Set<Size>,
  stretch: Segment,
  one: Segment,
  other: Segment,
) {
  require mesh.is_one_floor()
  require is_in_opening(stretch, one, mesh.polygons, closed)
    and is_in_opening(stretch, other, mesh.polygons, closed)
  claim one == other

  closing_never_widens(mesh, closed, closed, stretch, one, other)
  closing_never_widens(mesh, closed, closed, stretch, other, one)
  geometry.parts_go_by_order(one, one, other)
}

// Closing more doors can only cut an opening shorter.
pub proof fn closing_never_widens(
  mesh: Mesh,
  fewer: Set<Size>,
  more: Set<Size>,
  stretch: Segment,
  before: Segment,
  after: Segment,
) {
  require mesh.is_one_floor() and every at in fewer { more.has(at) }
  require is_in_opening(stretch, before, mesh.polygons, fewer)
  require is_in_opening(stretch, after, mesh.polygons, more)
  claim after.is_part_of(before.start, before.end)

  prove every run: List<Segment> {
    every parts: List<Segment> {
      every i in 0..run.size {
        every j in 0..parts.size {
          if is_opening(after, run, mesh.polygons, more)
              and is_opening(before, parts, mesh.polygons, fewer)
              and run[i] == parts[j] {
            after.is_part_of(before.start, before.end)
          }
        }
      }
    }
  } by {
    closing_joins_nothing(run, mesh.polygons, fewer, more)
    has_start_of_run(mesh, fewer, run, i, before, parts, j)
    has_end_of_run(mesh, fewer, run, i, before, parts, j)
    runs_are_straight(parts, parts.size - 1, mesh.polygons, fewer)
  }
}

proof fn closing_joins_nothing(
  run: [Segment],
  polygons: [Polygon],
  fewer: Set<Size>,
  more: Set<Size>,
) {
  require is_run(run, polygons, more) and every at in fewer { more.has(at) }
  claim is_run(run, polygons, fewer)
}

// An opening that has one part of a run has the rest, from there to each end.
proof fn has_start_of_run(
  mesh: Mesh,
  closed: Set<Size>,
  run: [Segment],
  i: Int,
  whole: Segment,
  parts: [Segment],
  j: Int,
) {
  require mesh.is_one_floor() and 0 <= i < run.size and 0 <= j < parts.size and run[i] == parts[j]
  require is_run(run, mesh.polygons, closed) and is_opening(whole, parts, mesh.polygons, closed)
  claim parts.has(run[0])
  decreases i

  if i > 0 and j > 0 {
    geometry.no_fork(run[i], run[i - 1], parts[j - 1])
    shared_stretches_never_overlap(mesh, run[i - 1], parts[j - 1])
    has_start_of_run(mesh, closed, run, i - 1, whole, parts, j - 1)
  }
}

proof fn has_end_of_run(
  mesh: Mesh,
  closed: Set<Size>,
  run: [Segment],
  i: Int,
  whole: Segment,
  parts: [Segment],
  j: Int,
) {
  require mesh.is_one_floor() and 0 <= i < run.size and 0 <= j < parts.size and run[i] == parts[j]
  require is_run(run, mesh.polygons, closed) and is_opening(whole, parts, mesh.polygons, closed)
  claim parts.has(run[run.size - 1])
  decreases run.size - i

  if i + 1 < run.size and j + 1 < parts.size {
    geometry.no_fork(run[i], run[i + 1], parts[j + 1])
    shared_stretches_never_overlap(mesh, run[i + 1], parts[j + 1])
    has_end_of_run(mesh, closed, run, i + 1, whole, parts, j + 1)
  }
}

proof fn runs_are_straight(parts: [Segment], last: Int, polygons: [Polygon], closed: Set<Size>) {
  require is_run(parts, polygons, closed) and 0 <= last < parts.size
  claim parts[0].start.is_before(parts[last].end)
  claim every at in 0..=last { parts[at].is_part_of(parts[0].start, parts[last].end) }
  decreases last

  if last > 0 {
    runs_are_straight(parts, last - 1, polygons, closed)
    so_far = Segment { start: parts[0].start, end: parts[last - 1].end }
    whole = Segment { start: parts[0].start, end: parts[last].end }
    geometry.goes_on_as_its_end_does(so_far, parts[last - 1], parts[last])
    geometry.joint_lies_between(so_far, parts[last])
    prove every at in 0..last { parts[at].is_part_of(whole.start, whole.end) } by {
      geometry.parts_go_by_order(whole, parts[at], so_far)
    }
  }
}
