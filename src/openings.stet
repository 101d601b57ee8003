// The openings of one floor. A link has only the stretch that its two polygons share, so a doorway
// that straddles a seam is several links, but one opening.
import ./geometry { Point, Segment, lies_between, turn }
import ./mesh { Link, Mesh, is_all_shared, is_shared, is_unshared }
import ./polygon { Polygon }

spec fn is_by_a_wall(point: Point, polygons: [Polygon]) -> Bool {
  any of in 0..polygons.size {
    any wall: Segment {
      is_unshared(wall, of, polygons) and lies_between(point, wall.start, wall.end)
    }
  }
}

// Two shared stretches lie end to end on one line, and no wall touches the point where they meet.
spec fn runs_into(first: Segment, second: Segment, polygons: [Polygon]) -> Bool {
  is_shared(first, polygons)
    and is_shared(second, polygons)
    and first.leads_straight_to(second)
    and not is_by_a_wall(first.end, polygons)
}

// Each part runs into the next, and there are no more to add at either end.
spec fn is_opening(whole: Segment, parts: [Segment], polygons: [Polygon]) -> Bool {
  not parts.is_empty()
    and whole.start == parts[0].start
    and whole.end == parts[parts.size - 1].end
    and (every at in 1..parts.size { runs_into(parts[at - 1], parts[at], polygons) })
    and (every other: Segment { not runs_into(other, parts[0], polygons) })
    and every other: Segment { not runs_into(parts[parts.size - 1], other, polygons) }
}

pub spec fn is_in_opening(stretch: Segment, whole: Segment, polygons: [Polygon]) -> Bool {
  any parts: List<Segment> { is_opening(whole, parts, polygons) and parts.has(stretch) }
}

// By the corners alone, what the two share is in an opening of at least this width.
pub spec fn can_pass(a: Polygon, b: Polygon, width: Int, polygons: [Polygon]) -> Bool {
  any stretch: Segment {
    any whole: Segment {
      is_all_shared(stretch, a, b)
        and is_in_opening(stretch, whole, polygons)
        and whole.is_at_least(width)
    }
  }
}

// `wholes` has the whole opening for the stretch of each link.
pub type Openings { pub readonly mesh: read Mesh, wholes: Map<Segment, Segment> }

pub fn Openings.of(mesh: Mesh) -> Openings {
  require mesh.is_one_floor()
  claim result.mesh == mesh

  stretches = mesh.shared_stretches()
  joints = Joints.of(stretches, wall_ends(mesh))
  var wholes = Map<Segment, Segment>()
  for stretch in stretches {
    if wholes.has(stretch) { continue }

    parts = joints.parts_around(stretch)
    whole = Segment { start: parts[0].start, end: parts[parts.size - 1].end }
    for part in parts { wholes[part] = whole }
  }

  Openings { mesh, wholes }
}

// The whole opening that one of the mesh's links is in.
pub fn Openings.around(self, link: Link) -> Segment { @wholes[link.opening] }

// Where two shared stretches lie end to end, a wall can only touch with one of its ends.
fn wall_ends(mesh: Mesh) -> Set<Point> {
  var ends = Set<Point>()
  for of in 0..mesh.polygons.size {
    for wall in mesh.unshared(of) {
      ends.add(wall.start)
      ends.add(wall.end)
    }
  }

  ends
}

// The shared stretches that start or end at each point, unless a wall ends there too.
type Joints { stretches_at: Map<Point, List<Segment>> }

fn Joints.of(stretches: [Segment], wall_ends: Set<Point>) -> Joints {
  var stretches_at = Map<Point, List<Segment>>()
  for stretch in stretches {
    for end in [stretch.start, stretch.end] {
      if not wall_ends.has(end) { stretches_at.get_or_insert(end, []).push(stretch) }
    }
  }

  Joints { stretches_at }
}

fn Joints.before(self, stretch: Segment) -> Segment? {
  (try @stretches_at.get(stretch.start)).first_where(other => are_in_line(other, stretch))
}

fn Joints.after(self, stretch: Segment) -> Segment? {
  (try @stretches_at.get(stretch.end)).first_where(other => are_in_line(stretch, other))
}

fn are_in_line(first: Segment, second: Segment) -> Bool {
  first.end == second.start and turn(first.start, first.end, second.end) == 0
}

// The parts of the opening that this stretch is in, in order.
fn Joints.parts_around(self, stretch: Segment) -> List<Segment> {
  var parts: List<Segment> = [stretch]
  while @before(parts[parts.size - 1]) is some(part) { parts.push(part) }
  parts.reverse()
  while @after(parts[parts.size - 1]) is some(part) { parts.push(part) }
  parts
}
