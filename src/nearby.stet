// Finds which outlines may touch, without comparing every pair. It keeps their bounding boxes in a
// tree, which is halved at each level.
import ./geometry { Coordinate }
import ./outline { Outline }

data Bounds { left: Coordinate, bottom: Coordinate, right: Coordinate, top: Coordinate }

fn Bounds.union(self, other: Bounds) -> Bounds {
  Bounds {
    left: min(@left, other.left),
    bottom: min(@bottom, other.bottom),
    right: max(@right, other.right),
    top: max(@top, other.top),
  }
}

fn Bounds.touches(self, other: Bounds) -> Bool {
  @left <= other.right and other.left <= @right and @bottom <= other.top and other.bottom <= @top
}

pub type Item { id: Size, bounds: Bounds }

pub fn Item.new(id: Size, outline: Outline) -> Item {
  first = outline.corners[0]
  var bounds = Bounds { left: first.x, bottom: first.y, right: first.x, top: first.y }
  for corner in outline.corners {
    bounds =
      bounds.union(Bounds { left: corner.x, bottom: corner.y, right: corner.x, top: corner.y })
  }

  Item { id, bounds }
}

type Contents = item(Size) | halves(Tree, Tree)
type Tree { bounds: Bounds, contents: Contents }

fn Tree.of(edit items: [Item]) -> Tree {
  require not items.is_empty()

  if items is [only] {
    return Tree { bounds: only.bounds, contents: :item(only.id) }
  }

  if spread(items, middle_x) >= spread(items, middle_y) {
    items.sort_by_int(middle_x)
  } else {
    items.sort_by_int(middle_y)
  }

  half = items.size / 2
  low = Tree.of(edit items[..half])
  high = Tree.of(edit items[half..])
  Tree { bounds: low.bounds.union(high.bounds), contents: :halves(low, high) }
}

fn middle_x(item: Item) -> Int { (item.bounds.left + item.bounds.right) / 2 }

fn middle_y(item: Item) -> Int { (item.bounds.bottom + item.bounds.top) / 2 }

fn spread(items: [Item], position: fn(Item) -> Int) -> Int {
  var low = position(items[0]), high = position(items[0])
  for item in items {
    (low, high) = (min(low, position(item)), max(high, position(item)))
  }

  high - low
}

fn Tree.each_pair_within<E>(self, visit: fn(Size, Size) fails E) {
  :halves(low, high) = @contents else return
  low.each_pair_within(visit)
  high.each_pair_within(visit)
  low.each_pair_with(high, visit)
}

fn Tree.each_pair_with<E>(self, other: Tree, visit: fn(Size, Size) fails E) {
  if not @bounds.touches(other.bounds) { return }

  match @contents {
    :halves(low, high) => {
      // The trees swap places, so that they take turns to be split.
      other.each_pair_with(low, visit)
      other.each_pair_with(high, visit)
    }
    :item(id) => match other.contents {
      :halves(_, _) => other.each_pair_with(self, visit)
      :item(other_id) => visit(min(id, other_id), max(id, other_id))
    }
  }
}

// Visits the ids of every two items whose bounding boxes touch or overlap, once, lower id first.
pub fn each_pair<E>(take items: List<Item>, visit: fn(Size, Size) fails E) {
  if not items.is_empty() { Tree.of(edit items).each_pair_within(visit) }
}
