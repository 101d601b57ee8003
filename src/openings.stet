// The openings of one floor. A link has only the stretch that its two polygons share, so a doorway
// that straddles a seam is several links, but one opening. Throughout, `closed` has the positions
// of the polygons of closed doors.
part openings_proofs

import ./geometry { Point, Segment, lies_between, turn }
import ./mesh {
  Link, Mesh, every_link_is_shared, is_all_shared, is_shared, is_unshared,
  no_shared_stretch_crosses, no_wall_crosses, shared_stretches_never_overlap,
}
import ./polygon { Polygon }

// A closed door is as solid where it meets another polygon as where it doesn't.
spec fn is_wall(stretch: Segment, of: Size, polygons: [Polygon], closed: Set<Size>) -> Bool {
  is_unshared(stretch, of, polygons)
    or (of < polygons.size and closed.has(of) and any other in 0..polygons.size {
      other != of and is_all_shared(stretch, polygons[of], polygons[other])
    })
}

spec fn is_by_a_wall(point: Point, polygons: [Polygon], closed: Set<Size>) -> Bool {
  any of in 0..polygons.size {
    any wall: Segment {
      is_wall(wall, of, polygons, closed) and lies_between(point, wall.start, wall.end)
    }
  }
}

// Two shared stretches lie end to end on one line, and no wall touches the point where they meet.
spec fn runs_into(first: Segment, second: Segment, polygons: [Polygon], closed: Set<Size>) -> Bool {
  is_shared(first, polygons)
    and is_shared(second, polygons)
    and first.leads_straight_to(second)
    and not is_by_a_wall(first.end, polygons, closed)
}

spec fn is_run(parts: [Segment], polygons: [Polygon], closed: Set<Size>) -> Bool {
  not parts.is_empty()
    and every at in 1..parts.size { runs_into(parts[at - 1], parts[at], polygons, closed) }
}

// Each part runs into the next, and there are no more to add at either end.
spec fn is_opening(
  whole: Segment,
  parts: [Segment],
  polygons: [Polygon],
  closed: Set<Size>,
) -> Bool {
  is_run(parts, polygons, closed)
    and whole.start == parts[0].start
    and whole.end == parts[parts.size - 1].end
    and (every other: Segment { not runs_into(other, parts[0], polygons, closed) })
    and every other: Segment {
      not runs_into(parts[parts.size - 1], other, polygons, closed)
    }
}

pub spec fn is_in_opening(
  stretch: Segment,
  whole: Segment,
  polygons: [Polygon],
  closed: Set<Size>,
) -> Bool {
  any parts: List<Segment> {
    is_opening(whole, parts, polygons, closed) and parts.has(stretch)
  }
}

// By the corners alone, what the two share is in an opening of at least this width.
pub spec fn can_pass(
  a: Polygon,
  b: Polygon,
  width: Int,
  polygons: [Polygon],
  closed: Set<Size>,
) -> Bool {
  any stretch: Segment {
    any whole: Segment {
      is_all_shared(stretch, a, b)
        and is_in_opening(stretch, whole, polygons, closed)
        and whole.is_at_least(width)
    }
  }
}

// `wholes` has the whole opening for the stretch of each link.
pub type Openings {
  pub readonly mesh: read Mesh,
  pub readonly closed: read Set<Size>,
  wholes: Map<Segment, Segment>,
}
  claim @mesh.is_one_floor()
  claim every stretch, whole in @wholes { is_in_opening(stretch, whole, @mesh.polygons, @closed) }
  claim every links in @mesh.links {
    every link in links { @wholes.has(link.stretch) }
  }

pub fn Openings.of(mesh: Mesh, closed: Set<Size>) -> Openings {
  require mesh.is_one_floor()
  claim result.mesh == mesh and identical(result.closed, closed)

  stretches = mesh.shared_stretches()
  joints = Joints.of(stretches, mesh, closed)
  var wholes = Map<Segment, Segment>()
  for at, stretch in stretches {
    invariant every part, whole in wholes { is_in_opening(part, whole, mesh.polygons, closed) }
    invariant every done in stretches[..at] { wholes.has(done) }

    if wholes.has(stretch) { continue }

    parts = joints.parts_around(stretch)
    whole = Segment { start: parts[0].start, end: parts[parts.size - 1].end }
    prove is_opening(whole, parts, mesh.polygons, closed)
    for count, part in parts {
      invariant every each, around in wholes { is_in_opening(each, around, mesh.polygons, closed) }
      invariant every done in stretches[..at] { wholes.has(done) }
      invariant every done in parts[..count] { wholes.has(done) }

      wholes[part] = whole
    }
  }

  proof every_link_is_shared(mesh)
  Openings { mesh, closed, wholes }
}

// The whole opening that one of the mesh's links is in.
pub fn Openings.around(self, link: Link) -> Segment {
  claim is_in_opening(link.stretch, result, @mesh.polygons, @closed)

  // So joining stretches never makes a way narrower.
  claim link.stretch.is_part_of(result.start, result.end) by {
    prove every parts: List<Segment> {
      if is_opening(result, parts, @mesh.polygons, @closed) and parts.has(link.stretch) {
        link.stretch.is_part_of(result.start, result.end)
      }
    } by {
      runs_are_straight(parts, parts.size - 1, @mesh.polygons, @closed)
    }
  }

  // It's in no other.
  claim every whole: Segment {
    if is_in_opening(link.stretch, whole, @mesh.polygons, @closed) { whole == result }
  } by {
    in_one_opening(@mesh, @closed, link.stretch, whole, result)
  }

  @wholes[link.stretch]
}

spec fn has_wall_ends(ends: Set<Point>, of: Size, polygons: [Polygon], closed: Set<Size>) -> Bool {
  every wall: Segment {
    if is_wall(wall, of, polygons, closed) {
      any whole: Segment {
        is_wall(whole, of, polygons, closed)
          and wall.is_part_of(whole.start, whole.end)
          and ends.has(whole.start)
          and ends.has(whole.end)
      }
    }
  }
}

fn walls_of(of: Size, mesh: Mesh, closed: Set<Size>) -> List<Segment> {
  require of < mesh.polygons.size
  claim every wall in result { is_wall(wall, of, mesh.polygons, closed) }

  // None is left out.
  claim every part: Segment {
    if is_wall(part, of, mesh.polygons, closed) {
      any wall in result { part.is_part_of(wall.start, wall.end) }
    }
  }

  var walls = mesh.unshared(of)
  if closed.has(of) { walls.append(mesh.links[of].map(link => link.stretch)) }
  walls
}

// Where two shared stretches lie end to end, a wall can only touch with one of its ends.
fn wall_ends(mesh: Mesh, closed: Set<Size>) -> Set<Point> {
  claim every end in result { is_by_a_wall(end, mesh.polygons, closed) }
  claim every of in 0..mesh.polygons.size { has_wall_ends(result, of, mesh.polygons, closed) }

  var ends = Set<Point>()
  for of in 0..mesh.polygons.size {
    invariant every end in ends { is_by_a_wall(end, mesh.polygons, closed) }
    invariant every done in 0..of { has_wall_ends(ends, done, mesh.polygons, closed) }

    spec before = ends
    walls = walls_of(of, mesh, closed)
    for at, wall in walls {
      invariant every end in ends { is_by_a_wall(end, mesh.polygons, closed) }
      invariant every end in before { ends.has(end) }
      invariant every done in walls[..at] { ends.has(done.start) and ends.has(done.end) }

      ends.add(wall.start)
      ends.add(wall.end)
    }
  }

  ends
}

// The shared stretches that start or end at each point, unless a wall ends there too.
type Joints { mesh: read Mesh, closed: read Set<Size>, stretches_at: Map<Point, List<Segment>> }
  claim every _, stretches in @stretches_at {
    every stretch in stretches { is_shared(stretch, @mesh.polygons) }
  }

  claim every first: Segment {
    every second: Segment {
      runs_into(first, second, @mesh.polygons, @closed)
        == (first.leads_straight_to(second)
          and is_shared(first, @mesh.polygons)
          and is_shared(second, @mesh.polygons)
          and @stretches_at.has(first.end))
    }
  }

  claim every stretch: Segment {
    if is_shared(stretch, @mesh.polygons) {
      every point, stretches in @stretches_at {
        if point == stretch.start or point == stretch.end { stretches.has(stretch) }
      }
    }
  }

fn Joints.of(stretches: [Segment], mesh: Mesh, closed: Set<Size>) -> Joints {
  proved require mesh.is_one_floor()
  proved require every stretch: Segment {
    stretches.has(stretch) == is_shared(stretch, mesh.polygons)
  }

  claim result.mesh == mesh and identical(result.closed, closed)

  walled = wall_ends(mesh, closed)
  var stretches_at = Map<Point, List<Segment>>()
  for at, stretch in stretches {
    invariant every point, here in stretches_at {
      not walled.has(point) and every each in here { stretches.has(each) }
    }

    invariant every done in stretches[..at] {
      (walled.has(done.start) or (stretches_at.get(done.start) is some(here) and here.has(done)))
        and (walled.has(done.end)
          or (stretches_at.get(done.end) is some(there) and there.has(done)))
    }

    if not walled.has(stretch.start) { stretches_at.get_or_insert(stretch.start, []).push(stretch) }
    if not walled.has(stretch.end) { stretches_at.get_or_insert(stretch.end, []).push(stretch) }
  }

  prove every first in stretches {
    every second in stretches {
      if first.leads_straight_to(second) {
        walled.has(first.end) == is_by_a_wall(first.end, mesh.polygons, closed)
      }
    }
  } by {
    ends_are_enough(mesh, closed, walled, first, second)
  }

  Joints { mesh, closed, stretches_at }
}

fn Joints.before(self, stretch: Segment) -> Segment? {
  proved require is_shared(stretch, @mesh.polygons)
  claim if result is some(other) {
    runs_into(other, stretch, @mesh.polygons, @closed)
  } else {
    every other: Segment { not runs_into(other, stretch, @mesh.polygons, @closed) }
  }

  (try @stretches_at.get(stretch.start)).first_where(other => are_in_line(other, stretch))
}

fn Joints.after(self, stretch: Segment) -> Segment? {
  proved require is_shared(stretch, @mesh.polygons)
  claim if result is some(other) {
    runs_into(stretch, other, @mesh.polygons, @closed)
  } else {
    every other: Segment { not runs_into(stretch, other, @mesh.polygons, @closed) }
  }

  (try @stretches_at.get(stretch.end)).first_where(other => are_in_line(stretch, other))
}

fn are_in_line(first: Segment, second: Segment) -> Bool {
  claim result == first.leads_straight_to(second)

  first.end == second.start and turn(first.start, first.end, second.end) == 0
}

// The parts of the opening that this stretch is in, in order.
fn Joints.parts_around(self, stretch: Segment) -> List<Segment> {
  proved require is_shared(stretch, @mesh.polygons)
  claim is_run(result, @mesh.polygons, @closed) and result.has(stretch)
  claim every other: Segment { not runs_into(other, result[0], @mesh.polygons, @closed) }
  claim every other: Segment {
    not runs_into(result[result.size - 1], other, @mesh.polygons, @closed)
  }

  var parts: List<Segment> = [stretch]
  while @before(parts[parts.size - 1]) is some(part) {
    invariant is_run(parts.reversed(), @mesh.polygons, @closed) and parts[0] == stretch

    parts.push(part)
  }

  parts.reverse()
  while @after(parts[parts.size - 1]) is some(part) { parts.push(part) }

  parts
}
