import ./helpers { door, room }

fn Routes.visits(self, goal: Size) -> List<Size> { @steps_to(goal).map(step => step.link.to) }

test "a route goes the long way round to avoid a narrow opening" {
  mesh = Mesh.of([
    room("hall", (0, 0), (10, 10)),
    room("kitchen", (10, 7), (20, 21)),
    room("living", (0, 11), (10, 21)),
    room("arch", (-1, 10), (9, 11)),
  ])
  expect search(mesh, Set(), 0, 3).visits(1) == [1]
  expect search(mesh, Set(), 0, 4).visits(1) == [3, 2, 1]
  expect search(mesh, Set(), 0, 9).visits(1) == [3, 2, 1]
  expect not search(mesh, Set(), 0, 10).reaches(1)
  expect search(mesh, Set(), 0, Int.max_value()).visits(0).is_empty()
}

test "a route may go through a narrow part of a wide opening" {
  mesh = Mesh.of([
    room("hall", (0, 0), (10, 10)),
    room("kitchen", (10, 7), (20, 20)),
    room("living", (0, 10), (10, 20)),
  ])
  expect search(mesh, Set(), 0, 13).visits(1) == [1]
  expect search(mesh, Set(), 0, 13).visits(2) == [1, 2]
  expect not search(mesh, Set(), 0, 14).reaches(1)
}

test "a route goes round a closed door, and can't use its part of an opening" {
  mesh = Mesh.of([
    room("hall", (0, 0), (10, 10)),
    door("wide-leaf", (0, 10), (6, 11)),
    door("narrow-leaf", (6, 10), (10, 11)),
    room("living", (0, 11), (10, 20)),
  ])
  expect search(mesh, Set(), 0, 10).reaches(3)
  expect search(mesh, Set.of([1]), 0, 4).visits(3) == [2, 3]
  expect not search(mesh, Set.of([1]), 0, 5).reaches(3)
  expect search(mesh, Set.of([2]), 0, 6).visits(3) == [1, 3]
  expect search(mesh, Set.of([1, 2]), 0, 0).nearest_first == [0]
}

type Shift = Int where 0 <= it <= 3
type Width = Int where 0 <= it <= 13

// Two rows are open wherever they meet. A seam in a row carries on through rows with the same
// shift.
fn width_between(a: Size, b: Size, shifts: [Shift]) -> Int {
  (row, other_row) = (a / 3, b / 3)
  if row != other_row { return 12 - (shifts[row] - shifts[other_row]).abs() }

  var width = 0
  for other in 0..4 {
    if shifts[min(row, other)..max(row, other) + 1].all(shift => shift == shifts[row]) {
      width += 2
    }
  }

  width
}

// Rows of three bricks, each 4 long, with every row shifted so that the openings differ.
test "routes are as short as a slow search finds" (shifts: [Shift; 4], first: u8, width: Width) {
  mesh = Mesh.of(List.filled_by(12, at => {
    left = at % 3 * 4 + shifts[at / 3]
    room("r", (left, at / 3 * 2), (left + 4, at / 3 * 2 + 2))
  }))

  start = Int(first) % 12
  var distances = Map.of_pairs([(start, 0)])
  for round in 0..12 {
    for from, links in mesh.links {
      for link in links {
        is_wide_enough = width_between(from, link.to, shifts) >= width
        if distances.get(from) == round and is_wide_enough and not distances.has(link.to) {
          distances[link.to] = round + 1
        }
      }
    }
  }

  routes = search(mesh, Set(), start, width)
  for goal in 0..12 {
    expect routes.reaches(goal) == distances.has(goal)
    if routes.reaches(goal) { expect distances.get(goal) == routes.steps_to(goal).size }
  }
}
