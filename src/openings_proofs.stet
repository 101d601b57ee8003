// The reasons behind the claims in openings.stet.
part of openings

proof fn ends_are_enough(
  mesh: Mesh,
  closed: Set<Size>,
  ends: Set<Point>,
  first: Segment,
  second: Segment,
) {
  require mesh.is_one_floor() and first.leads_straight_to(second)
  require is_shared(first, mesh.polygons) and is_shared(second, mesh.polygons)
  require every of in 0..mesh.polygons.size { has_wall_ends(ends, of, mesh.polygons, closed) }
  claim if is_by_a_wall(first.end, mesh.polygons, closed) { ends.has(first.end) }

  prove every of in 0..mesh.polygons.size {
    every wall: Segment {
      every whole: Segment {
        if is_wall(whole, of, mesh.polygons, closed)
            and wall.is_part_of(whole.start, whole.end)
            and lies_between(first.end, wall.start, wall.end) {
          first.end == whole.start or first.end == whole.end
        }
      }
    }
  } by {
    geometry.points_go_by_order(whole, wall, first.end)
    if is_unshared(whole, of, mesh.polygons) {
      no_wall_crosses(mesh, of, whole, first, second)
    } else {
      no_shared_stretch_crosses(mesh, of, whole, first, second)
    }
  }
}

// Two openings that have a part in common match, part for part, from there to each end.
proof fn in_one_opening(
  mesh: Mesh,
  closed: Set<Size>,
  stretch: Segment,
  one: Segment,
  other: Segment,
) {
  require mesh.is_one_floor()
  require is_in_opening(stretch, one, mesh.polygons, closed)
    and is_in_opening(stretch, other, mesh.polygons, closed)
  claim one == other

  prove every a: List<Segment> {
    every b: List<Segment> {
      every i in 0..a.size {
        every j in 0..b.size {
          if is_opening(one, a, mesh.polygons, closed)
              and is_opening(other, b, mesh.polygons, closed)
              and a[i] == b[j] {
            one == other
          }
        }
      }
    }
  } by {
    same_start(mesh, closed, one, a, i, other, b, j)
    same_end(mesh, closed, one, a, i, other, b, j)
  }
}

proof fn same_start(
  mesh: Mesh,
  closed: Set<Size>,
  one: Segment,
  a: [Segment],
  i: Int,
  other: Segment,
  b: [Segment],
  j: Int,
) {
  require mesh.is_one_floor() and 0 <= i < a.size and 0 <= j < b.size and a[i] == b[j]
  require is_opening(one, a, mesh.polygons, closed) and is_opening(other, b, mesh.polygons, closed)
  claim one.start == other.start
  decreases i

  if i > 0 and j > 0 {
    geometry.no_fork(a[i], a[i - 1], b[j - 1])
    shared_stretches_never_overlap(mesh, a[i - 1], b[j - 1])
    same_start(mesh, closed, one, a, i - 1, other, b, j - 1)
  }
}

proof fn same_end(
  mesh: Mesh,
  closed: Set<Size>,
  one: Segment,
  a: [Segment],
  i: Int,
  other: Segment,
  b: [Segment],
  j: Int,
) {
  require mesh.is_one_floor() and 0 <= i < a.size and 0 <= j < b.size and a[i] == b[j]
  require is_opening(one, a, mesh.polygons, closed) and is_opening(other, b, mesh.polygons, closed)
  claim one.end == other.end
  decreases a.size - i

  if i + 1 < a.size and j + 1 < b.size {
    geometry.no_fork(a[i], a[i + 1], b[j + 1])
    shared_stretches_never_overlap(mesh, a[i + 1], b[j + 1])
    same_end(mesh, closed, one, a, i + 1, other, b, j + 1)
  }
}

proof fn runs_are_straight(parts: [Segment], last: Int, polygons: [Polygon], closed: Set<Size>) {
  require is_run(parts, polygons, closed) and 0 <= last < parts.size
  claim parts[0].start.is_before(parts[last].end)
  claim every at in 0..=last { parts[at].is_part_of(parts[0].start, parts[last].end) }
  decreases last

  if last > 0 {
    runs_are_straight(parts, last - 1, polygons, closed)
    so_far = Segment { start: parts[0].start, end: parts[last - 1].end }
    whole = Segment { start: parts[0].start, end: parts[last].end }
    geometry.goes_on_as_its_end_does(so_far, parts[last - 1], parts[last])
    geometry.joint_lies_between(so_far, parts[last])
    prove every at in 0..last { parts[at].is_part_of(whole.start, whole.end) } by {
      geometry.parts_go_by_order(whole, parts[at], so_far)
    }
  }
}
