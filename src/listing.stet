// Lists the rooms that can be reached. Its claims join those of the mesh, the search and the rooms.
import ./building { Building, Room }
import ./report
import ./routes { Routes, is_route, is_walk }

pub fn print_routes(floor: Building, closed: Set<Size>, start: Size, width: Int) {
  require start < floor.places.size and floor.mesh.is_one_floor() and not closed.has(start)

  // Each route leads to a room, and never uses an opening narrower than the requested width.
  claim before report.route_line(_, goal, steps) {
    is_route(steps, floor.mesh, closed, start, goal, width)
      and (every step in steps { step.opening.is_at_least(width) })
      and any room: Room { floor.is_in(goal, room) }
  }

  // No route enters a closed door.
  claim before report.route_line(_, _, steps) {
    every step in steps { not closed.has(step.link.to) }
  }

  // Every room that one could walk to gets a line, and no walk there has fewer openings.
  claim every room: Room {
    every walk: List<Size> {
      if leads_to(room, walk, floor, closed, start, width) {
        any report.route_line(_, goal, steps) returned _ {
          floor.is_in(goal, room) and steps.size < walk.size
        }
      }
    }
  }

  // No room gets two.
  claim before report.route_line(_, goal, _) {
    every report.route_line(_, earlier, _) returned _ { not are_one_room(earlier, goal, floor) }
  }

  // Each line that's made is printed.
  claim after report.route_line(_, _, _) returned line { Console.print(line) called }

  found = routes.search(floor.mesh, closed, start, width)
  goals = nearest_in_each_room(floor, found)
  for at, goal in goals {
    invariant every report.route_line(_, listed, _) returned _ { goals[..at].has(listed) }
    invariant every done in goals[..at] {
      any report.route_line(_, listed, steps) returned _ {
        listed == done and steps.size == found.distances[done]
      }
    }

    Console.print(report.route_line(floor, goal, found.steps_to(goal)))
  }

  Console.print(report.reach_summary(floor, goals.size, width))
}

spec fn are_one_room(a: Size, b: Size, floor: Building) -> Bool {
  any room: Room { floor.is_in(a, room) and floor.is_in(b, room) }
}

spec fn leads_to(
  room: Room,
  walk: [Size],
  floor: Building,
  closed: Set<Size>,
  start: Size,
  width: Int,
) -> Bool {
  walk.last() is some(goal)
    and floor.is_in(goal, room)
    and is_walk(walk, floor.mesh.polygons, closed, start, goal, width)
}

fn nearest_in_each_room(floor: Building, found: Routes) -> List<Size> {
  proved require found.mesh == floor.mesh
  claim every goal in result {
    found.nearest_first.has(goal) and any room: Room { floor.is_in(goal, room) }
  }

  claim every room: Room {
    every walk: List<Size> {
      if leads_to(room, walk, floor, found.closed, found.start, found.width) {
        any goal in result {
          floor.is_in(goal, room) and found.distances[goal] < walk.size
        }
      }
    }
  } by {
    routes.no_walk_is_missed(found, walk, walk[walk.size - 1])
  }

  floor.first_in_each_room(found.nearest_first)
}

// Closing a door never adds a room to the list.
pub proof fn closing_adds_no_room(floor: Building, before: Routes, after: Routes) {
  require before.mesh == floor.mesh and after.closes_more_than(before)
  claim every goal in nearest_in_each_room(floor, after) {
    any listed in nearest_in_each_room(floor, before) { are_one_room(goal, listed, floor) }
  }

  prove every goal in after.nearest_first { before.nearest_first.has(goal) } by {
    routes.closing_reaches_no_more(before, after, goal)
  }
}
