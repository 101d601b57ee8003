// Lists the rooms that can be reached. Its claims join those of the mesh, the search and the rooms.
import ./building { Building }
import ./report
import ./rooms { Room, first_in_each_room, is_in_room }
import ./routes { Routes, is_route, is_walk }

pub fn print_routes(building: Building, closed: Set<Size>, start: Size, width: Int) {
  require start < building.places.size and building.mesh.is_one_floor() and not closed.has(start)

  // Each route leads to a room, and never uses an opening narrower than the requested width.
  claim before report.route_line(_, goal, steps) {
    is_route(steps, building.mesh, closed, start, goal, width)
      and (every step in steps { step.opening.is_at_least(width) })
      and any room: Room { is_in_room(building, goal, room) }
  }

  // No route enters a closed door.
  claim before report.route_line(_, _, steps) {
    every step in steps { not closed.has(step.link.to) }
  }

  // Every room that one could walk to gets a line, and no walk there has fewer openings.
  claim every room: Room {
    every walk: List<Size> {
      if leads_to(room, walk, building, closed, start, width) {
        any report.route_line(_, goal, steps) returned _ {
          is_in_room(building, goal, room) and steps.size < walk.size
        }
      }
    }
  }

  // No room gets two.
  claim before report.route_line(_, goal, _) {
    every report.route_line(_, earlier, _) returned _ { not are_one_room(earlier, goal, building) }
  }

  // Each line that's made is printed.
  claim after report.route_line(_, _, _) returned line { Console.print(line) called }

  found = routes.search(building.mesh, closed, start, width)
  goals = nearest_in_each_room(building, found)
  for at, goal in goals {
    invariant every report.route_line(_, listed, _) returned _ { goals[..at].has(listed) }
    invariant every done in goals[..at] {
      any report.route_line(_, listed, steps) returned _ {
        listed == done and steps.size == found.distances[done]
      }
    }

    Console.print(report.route_line(building, goal, found.steps_to(goal)))
  }

  Console.print(report.reach_summary(building, goals.size, width))
}

spec fn are_one_room(a: Size, b: Size, building: Building) -> Bool {
  any room: Room {
    is_in_room(building, a, room) and is_in_room(building, b, room)
  }
}

spec fn leads_to(
  room: Room,
  walk: [Size],
  building: Building,
  closed: Set<Size>,
  start: Size,
  width: Int,
) -> Bool {
  walk.last() is some(goal)
    and is_in_room(building, goal, room)
    and is_walk(walk, building.mesh.polygons, closed, start, goal, width)
}

fn nearest_in_each_room(building: Building, found: Routes) -> List<Size> {
  proved require found.mesh == building.mesh
  claim every goal in result {
    found.nearest_first.has(goal) and any room: Room { is_in_room(building, goal, room) }
  }

  claim every room: Room {
    every walk: List<Size> {
      if leads_to(room, walk, building, found.closed, found.start, found.width) {
        any goal in result {
          is_in_room(building, goal, room) and found.distances[goal] < walk.size
        }
      }
    }
  } by {
    routes.no_walk_is_missed(found, walk, walk[walk.size - 1])
  }

  first_in_each_room(building, found.nearest_first)
}

// Closing a door never adds a room to the list.
pub proof fn closing_adds_no_room(building: Building, before: Routes, after: Routes) {
  require before.mesh == building.mesh and after.closes_more_than(before)
  claim every goal in nearest_in_each_room(building, after) {
    any listed in nearest_in_each_room(building, before) { are_one_room(goal, listed, building) }
  }

  prove every goal in after.nearest_first { before.nearest_first.has(goal) } by {
    routes.closing_reaches_no_more(before, after, goal)
  }
}
