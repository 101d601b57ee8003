// Finds where someone can walk from one polygon, through openings of at least some width and
// without entering the polygons in `closed`.
import ./geometry { Segment, at_least_anything_less, no_shorter_than_its_part }
import ./mesh { Link, Mesh, all_that_is_shared_is_a_link, is_all_shared }
import ./openings { Openings, can_pass, closing_never_widens, is_in_opening }
import ./polygon { Polygon }

// `opening` is the whole opening that the link is in.
pub data Step { from: Size, link: Link, opening: Segment }

// A step is through one of the mesh's links, in an opening that's wide enough, and not into a
// closed door.
spec fn can_take(step: Step, mesh: Mesh, closed: Set<Size>, width: Int) -> Bool {
  step.from < mesh.links.size
    and mesh.links[step.from].has(step.link)
    and not closed.has(step.link.to)
    and is_in_opening(step.link.stretch, step.opening, mesh.polygons, closed)
    and step.opening.is_at_least(width)
}

// Each step starts where the one before it ended.
pub spec fn is_route(
  steps: [Step],
  mesh: Mesh,
  closed: Set<Size>,
  start: Size,
  goal: Size,
  width: Int,
) -> Bool {
  if steps.is_empty() { return start == goal }

  steps[0].from == start
    and steps[steps.size - 1].link.to == goal
    and (every at in 1..steps.size { steps[at].from == steps[at - 1].link.to })
    and every step in steps { can_take(step, mesh, closed, width) }
}

type Arrival = not_reached | at_start | through(Step)

// `arrivals` says how each of the mesh's polygons was first reached, and `distances` in how many
// steps.
pub type Routes {
  pub readonly mesh: read Mesh,
  pub readonly closed: read Set<Size>,
  pub readonly start: Size,
  pub readonly width: Int,
  pub readonly nearest_first: List<Size>,
  arrivals: List<Arrival>,
  pub readonly distances: ProofOnly<List<Size>>,
}
  claim @mesh.is_one_floor() and are_all_in_openings(@mesh, @closed)
  claim lists_reached(@nearest_first, @arrivals)
  claim are_sound(@arrivals, @mesh, @closed, @start, @width)
  claim count_steps(@distances, @arrivals)
  claim are_in_order(@nearest_first, @distances)
  claim every from in 0..@arrivals.size {
    if @arrivals[from] is not :not_reached {
      is_explored(from, @arrivals, @distances, @mesh, @closed, @width)
    }
  }

spec fn are_all_in_openings(mesh: Mesh, closed: Set<Size>) -> Bool {
  every links in mesh.links {
    every link in links {
      any whole: Segment { is_in_opening(link.stretch, whole, mesh.polygons, closed) }
    }
  }
}

spec fn are_sound(
  arrivals: [Arrival],
  mesh: Mesh,
  closed: Set<Size>,
  start: Size,
  width: Int,
) -> Bool {
  arrivals.size == mesh.links.size
    and start < arrivals.size
    and arrivals[start] is :at_start
    and every at, arrival in arrivals {
      match arrival {
        :not_reached => true
        :at_start => at == start
        :through(step) => can_take(step, mesh, closed, width)
          and step.link.to == at
          and arrivals[step.from] is not :not_reached
      }
    }
}

spec fn lists_reached(list: [Size], arrivals: [Arrival]) -> Bool {
  (every at in list { at < arrivals.size and arrivals[at] is not :not_reached })
    and every at in 0..arrivals.size {
      if arrivals[at] is not :not_reached { list.has(at) }
    }
}

spec fn count_steps(distances: [Size], arrivals: [Arrival]) -> Bool {
  distances.size == arrivals.size and every at, arrival in arrivals {
    match arrival {
      :not_reached => true
      :at_start => distances[at] == 0
      :through(step) => step.from < distances.size and distances[at] == distances[step.from] + 1
    }
  }
}

spec fn are_in_order(list: [Size], distances: [Size]) -> Bool {
  (every at in list { at < distances.size }) and every j in 0..list.size {
    every i in 0..j { distances[list[i]] <= distances[list[j]] }
  }
}

// The link is in an opening that's wide enough, and doesn't lead into a closed door.
spec fn can_cross(link: Link, mesh: Mesh, closed: Set<Size>, width: Int) -> Bool {
  not closed.has(link.to) and any whole: Segment {
    is_in_opening(link.stretch, whole, mesh.polygons, closed) and whole.is_at_least(width)
  }
}

// Everything one step away from this polygon has been reached, in at most one more step.
spec fn is_explored(
  from: Int,
  arrivals: [Arrival],
  distances: [Size],
  mesh: Mesh,
  closed: Set<Size>,
  width: Int,
) -> Bool {
  every link in mesh.links[from] {
    if can_cross(link, mesh, closed, width) {
      arrivals[link.to] is not :not_reached and distances[link.to] <= distances[from] + 1
    }
  }
}

// The search is breadth first, so each route has as few openings as it can.
pub fn search(mesh: Mesh, closed: Set<Size>, start: Size, width: Int) -> Routes {
  require start < mesh.links.size and mesh.is_one_floor() and not closed.has(start)
  claim result.mesh == mesh and result.start == start and result.width == width
  claim identical(result.closed, closed)

  openings = Openings.of(mesh, closed)
  var arrivals = List.filled(mesh.links.size, Arrival.not_reached)
  arrivals[start] = :at_start
  var queue: List<Size> = [start], next = 0
  spec var distances = mesh.links.map(_ => Size(0))
  while next < queue.size {
    // Each polygon was reached by a real step, and is either explored or still in the queue.
    invariant are_sound(arrivals, mesh, closed, start, width)
    invariant lists_reached(queue, arrivals)
    invariant count_steps(distances, arrivals) and are_in_order(queue, distances)
    invariant every at in 0..arrivals.size {
      if arrivals[at] is not :not_reached {
        queue[next..].has(at) or is_explored(at, arrivals, distances, mesh, closed, width)
      }
    }

    // The queue is at most one step ahead of the polygon at its front.
    invariant every at in queue { distances[at] < queue.size }
    invariant every at in queue {
      next == queue.size or distances[at] <= distances[queue[next]] + 1
    }

    spec earlier = arrivals
    spec farther = distances[queue[next]] + 1
    explore(queue[next], openings, width, edit arrivals, edit queue)
    spec distances = range_list(0, arrivals.size)
      .map(at => if earlier[at] is :not_reached { Size(farther) } else { distances[at] })
    next += 1
  }

  Routes {
    mesh,
    closed,
    start,
    width,
    nearest_first: queue,
    arrivals,
    distances: proof_only(distances),
  }
}

fn explore(
  from: Size,
  openings: Openings,
  width: Int,
  edit arrivals: [Arrival],
  edit queue: List<Size>,
) {
  require from < arrivals.size and arrivals.size == openings.mesh.links.size
  claim every link in openings.mesh.links[from] {
    if can_cross(link, openings.mesh, openings.closed, width) {
      arrivals[link.to] is not :not_reached
    }
  }

  // All that changes is that some new polygons are reached from this one, and join the queue.
  claim arrivals.size == old arrivals.size and (old queue).is_prefix_of(queue)
  claim every at in 0..arrivals.size {
    if queue[old queue.size..].has(at) {
      (old arrivals)[at] is :not_reached
        and arrivals[at] is :through(step)
        and step.from == from
        and step.link.to == at
        and can_take(step, openings.mesh, openings.closed, width)
    } else {
      arrivals[at] == (old arrivals)[at]
    }
  }

  claim every at in queue[old queue.size..] { at < arrivals.size }

  for link in openings.mesh.links[from] {
    if arrivals[link.to] is not :not_reached or openings.closed.has(link.to) { continue }

    opening = openings.around(link)
    proof at_least_anything_less(opening, opening.length(), width)
    proof at_least_anything_less(opening, width, opening.length() + 1)
    if opening.length() >= width {
      arrivals[link.to] = :through(Step { from, link, opening })
      queue.push(link.to)
    }
  }
}

pub fn Routes.reaches(self, goal: Size) -> Bool {
  require goal < @mesh.links.size

  @arrivals[goal] is not :not_reached
}

pub fn Routes.steps_to(self, goal: Size) -> List<Step> {
  require goal < @mesh.links.size and @reaches(goal)
  claim is_route(result, @mesh, @closed, @start, goal, @width)
  claim result.size == @distances[goal]

  // A route never uses an opening narrower than the requested width, going by the corners.
  claim every step in result { step.opening.is_at_least(@width) }

  var steps = List<Step>(), at = goal
  while @arrivals[at] is :through(step) {
    invariant at < @arrivals.size and @reaches(at)
    invariant is_route(steps.reversed(), @mesh, @closed, at, goal, @width)
    invariant steps.size + @distances[at] == @distances[goal]

    steps.push(step)
    at = step.from
  }

  steps.reversed()
}

// Some polygons that one could walk through in turn, going by their corners and not by any links.
pub spec fn is_walk(
  walk: [Size],
  polygons: [Polygon],
  closed: Set<Size>,
  start: Size,
  goal: Size,
  width: Int,
) -> Bool {
  not walk.is_empty()
    and walk[0] == start
    and walk[walk.size - 1] == goal
    and (every at in walk { at < polygons.size and not closed.has(at) })
    and every at in 1..walk.size {
      can_pass(polygons[walk[at - 1]], polygons[walk[at]], width, polygons, closed)
    }
}

proof fn every_opening_is_a_link(mesh: Mesh, closed: Set<Size>, a: Size, b: Size, width: Int) {
  require a != b and a < mesh.polygons.size and b < mesh.polygons.size and not closed.has(b)
  require can_pass(mesh.polygons[a], mesh.polygons[b], width, mesh.polygons, closed)
  claim any link in mesh.links[a] { link.to == b and can_cross(link, mesh, closed, width) }

  prove every stretch: Segment {
    if is_all_shared(stretch, mesh.polygons[a], mesh.polygons[b]) {
      any link in mesh.links[a] { link.to == b and link.stretch == stretch }
    }
  } by {
    all_that_is_shared_is_a_link(mesh, a, b, stretch)
  }
}

// Wherever the drawing allows a walk, the search gets there, in no more steps.
pub proof fn no_walk_is_missed(routes: Routes, walk: [Size], goal: Size) {
  require is_walk(walk, routes.mesh.polygons, routes.closed, routes.start, goal, routes.width)
  claim routes.reaches(goal) and routes.nearest_first.has(goal)
  claim routes.distances[goal] < walk.size

  if walk.size > 1 {
    before = walk[walk.size - 2]
    no_walk_is_missed(routes, walk[..walk.size - 1], before)
    if before != goal {
      every_opening_is_a_link(routes.mesh, routes.closed, before, goal, routes.width)
    }
  }
}

// It's the same search, but for any other doors that it closes.
pub spec fn Routes.closes_more_than(self, other: Routes) -> Bool {
  @mesh == other.mesh
    and @start == other.start
    and @width == other.width
    and every at in other.closed { @closed.has(at) }
}

pub proof fn closing_reaches_no_more(before: Routes, after: Routes, goal: Size) {
  require after.closes_more_than(before) and goal < after.mesh.links.size and after.reaches(goal)
  claim before.reaches(goal) and before.nearest_first.has(goal)
  decreases after.distances[goal]

  if after.arrivals[goal] is :through(step) {
    closing_reaches_no_more(before, after, step.from)
    prove every whole: Segment {
      if is_in_opening(step.link.stretch, whole, before.mesh.polygons, before.closed) {
        whole.is_at_least(before.width)
      }
    } by {
      closing_never_widens(
        before.mesh, before.closed, after.closed, step.link.stretch, whole, step.opening,
      )
      no_shorter_than_its_part(whole, step.opening, before.width)
    }

    prove can_cross(step.link, before.mesh, before.closed, before.width)
  }
}
