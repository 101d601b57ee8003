type Cell = Int where 0 <= it <= 7

test "the tree finds the same pairs as comparing them all" (boxes: List<(Cell, Cell, Cell, Cell)>) {
  var items = List<Item>(), expected = List<(Int, Int)>(), found = List<(Int, Int)>()
  for id, (x, y, width, height) in boxes {
    items.push(Item {
      id,
      bounds: Bounds { left: x, bottom: y, right: x + width, top: y + height },
    })

    for earlier, (x0, y0, width0, height0) in boxes[..id] {
      if max(x, x0) <= min(x + width, x0 + width0) and max(y, y0) <= min(y + height, y0 + height0) {
        expected.push((earlier, id))
      }
    }
  }

  if not items.is_empty() {
    tree = Tree.of(edit items)
    var pairs = tree.pairs()
    while pairs.next() is some((a, b)) { found.push((a, b)) }
  }

  expect found.sorted() == expected.sorted()
}
