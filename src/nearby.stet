// Finds which outlines may touch, without comparing every pair. It keeps their bounding boxes in a
// tree, which is halved at each level.
import ./geometry { Coordinate, Point, Segment }
import ./outline { Outline, separates }

data Bounds { left: Coordinate, bottom: Coordinate, right: Coordinate, top: Coordinate }

fn Bounds.union(self, other: Bounds) -> Bounds {
  Bounds {
    left: min(@left, other.left),
    bottom: min(@bottom, other.bottom),
    right: max(@right, other.right),
    top: max(@top, other.top),
  }
}

fn Bounds.touches(self, other: Bounds) -> Bool {
  @left <= other.right and other.left <= @right and @bottom <= other.top and other.bottom <= @top
}

spec fn Bounds.contains(self, other: Bounds) -> Bool {
  @left <= other.left and other.right <= @right and @bottom <= other.bottom and other.top <= @top
}

spec fn Bounds.has(self, point: Point) -> Bool {
  @left <= point.x <= @right and @bottom <= point.y <= @top
}

pub type Item { pub readonly id: Size, bounds: Bounds }

pub spec fn Item.surrounds(self, outline: Outline) -> Bool {
  every corner in outline.corners { @bounds.has(corner) }
}

pub spec fn Item.touches(self, other: Item) -> Bool { @bounds.touches(other.bounds) }

pub fn Item.new(id: Size, outline: Outline) -> Item {
  claim result.id == id and result.surrounds(outline)

  first = outline.corners[0]
  var bounds = Bounds { left: first.x, bottom: first.y, right: first.x, top: first.y }
  for corner in outline.corners {
    bounds =
      bounds.union(Bounds { left: corner.x, bottom: corner.y, right: corner.x, top: corner.y })
  }

  Item { id, bounds }
}

// Nothing is lost by passing over outlines whose boxes don't touch.
pub proof fn far_boxes_never_meet(a: Item, b: Item, in_a: Outline, in_b: Outline) {
  require a.surrounds(in_a) and b.surrounds(in_b) and not a.touches(b)
  claim in_a.is_apart_from(in_b)
  claim every part: Segment { not (in_a.runs_along(part) and in_b.runs_along(part)) }

  if a.bounds.right < b.bounds.left {
    prove separates(
      Point { x: a.bounds.right, y: 0 },
      Point { x: a.bounds.right, y: 1 },
      in_a,
      in_b,
    )
  } else if b.bounds.right < a.bounds.left {
    prove separates(Point { x: a.bounds.left, y: 1 }, Point { x: a.bounds.left, y: 0 }, in_a, in_b)
  } else if a.bounds.top < b.bounds.bottom {
    prove separates(Point { x: 1, y: a.bounds.top }, Point { x: 0, y: a.bounds.top }, in_a, in_b)
  } else {
    prove separates(
      Point { x: 0, y: a.bounds.bottom },
      Point { x: 1, y: a.bounds.bottom },
      in_a,
      in_b,
    )
  }
}

type Contents = item(Size) | halves(Tree, Tree)

pub type Tree { bounds: Bounds, contents: Contents }
  claim if @contents is :halves(low, high) {
    @bounds.contains(low.bounds) and @bounds.contains(high.bounds)
  }

pub spec fn Tree.has(self, item: Item) -> Bool {
  claim if result { @bounds.contains(item.bounds) }

  match @contents {
    :item(id) => item.id == id and item.bounds == @bounds
    :halves(low, high) => low.has(item) or high.has(item)
  }
}

pub fn Tree.of(edit items: [Item]) -> Tree {
  require not items.is_empty()
  claim every item in old items { result.has(item) }

  if items is [only] {
    return Tree { bounds: only.bounds, contents: :item(only.id) }
  }

  if spread(items, middle_x) >= spread(items, middle_y) {
    items.sort_by_int(middle_x)
  } else {
    items.sort_by_int(middle_y)
  }

  half = items.size / 2
  low = Tree.of(edit items[..half])
  high = Tree.of(edit items[half..])
  Tree { bounds: low.bounds.union(high.bounds), contents: :halves(low, high) }
}

fn middle_x(item: Item) -> Int { (item.bounds.left + item.bounds.right) / 2 }

fn middle_y(item: Item) -> Int { (item.bounds.bottom + item.bounds.top) / 2 }

fn spread(items: [Item], position: fn(Item) -> Int) -> Int {
  var low = position(items[0]), high = position(items[0])
  for item in items {
    (low, high) = (min(low, position(item)), max(high, position(item)))
  }

  high - low
}

// Somewhere to look for two items.
type Search = within(read Tree) | between(read Tree, read Tree)

spec fn Search.covers(self, a: Item, b: Item) -> Bool {
  match self {
    :within(tree) => tree.has(a) and tree.has(b)
    :between(one, other) => (one.has(a) and other.has(b)) or (one.has(b) and other.has(a))
  }
}

// The ids of every two items whose bounding boxes touch or overlap, once, lower id first. They're
// found one at a time, since a drawing can have far more of them than it has links.
pub type Pairs { stack: List<Search> }

pub spec fn Pairs.will_give(self, a: Item, b: Item) -> Bool {
  a.id < b.id and a.touches(b) and any search in @stack { search.covers(a, b) }
}

pub fn Tree.pairs(self) -> Pairs {
  claim every a: Item {
    every b: Item {
      if @has(a) and @has(b) and a.id < b.id and a.touches(b) { result.will_give(a, b) }
    }
  }

  Pairs { stack: [:within(self)] }
}

// Just the pairs that have an item from each tree.
pub fn Tree.pairs_with(self, other: Tree) -> Pairs { Pairs { stack: [:between(self, other)] } }

pub fn Pairs.next(edit self) -> (Size, Size)? {
  // No pair is skipped.
  claim every a: Item {
    every b: Item {
      if (old self).will_give(a, b) {
        result is some(ids) and (ids == (a.id, b.id) or @will_give(a, b))
      }
    }
  }

  loop {
    invariant every a: Item {
      every b: Item {
        if (old self).will_give(a, b) { @will_give(a, b) }
      }
    }

    match try @stack.pop() {
      :within(tree) => if tree.contents is :halves(low, high) {
        @stack.push(:between(low, high))
        @stack.push(:within(high))
        @stack.push(:within(low))
      }
      :between(one, other) => if one.bounds.touches(other.bounds) {
        match one.contents {
          :halves(low, high) => {
            // The trees swap places, so that they take turns to be split.
            @stack.push(:between(other, high))
            @stack.push(:between(other, low))
          }
          :item(id) => match other.contents {
            :halves(_, _) => @stack.push(:between(other, one))
            :item(other_id) => return (min(id, other_id), max(id, other_id))
          }
        }
      }
    }
  }
}
