// Why a layout has the same links wherever it's placed.
part of layout

spec fn share_at_least(a: Polygon, b: Polygon, width: Int) -> Bool {
  any part: Segment { share(a, b, part) and part.is_at_least(width) }
}

proof fn placed_share_as_much(
  a: Polygon,
  b: Polygon,
  new_a: Polygon,
  new_b: Polygon,
  placement: Placement,
  width: Int,
) {
  require a.is_carried_to(new_a, placement) and b.is_carried_to(new_b, placement)
  require a.floor == b.floor and new_a.floor == new_b.floor
  claim share_at_least(a, b, width) == share_at_least(new_a, new_b, width)

  prove every part: Segment {
    every new_part: Segment {
      if placement.carries(part, new_part) {
        share(a, b, part) == share(new_a, new_b, new_part)
          and part.is_at_least(width) == new_part.is_at_least(width)
      }
    }
  } by {
    keeps_length(placement, part, new_part, width)

    // No two stretches are placed on top of each other.
    prove every other: Segment {
      every new_other: Segment {
        if placement.carries(other, new_other) { (part == other) == (new_part == new_other) }
      }
    }
  }
}

spec fn share_alike(one: Mesh, other: Mesh) -> Bool {
  one.polygons.size == other.polygons.size and every a in 0..one.polygons.size {
    every b in 0..one.polygons.size {
      every width: Int {
        share_at_least(one.polygons[a], one.polygons[b], width)
          == share_at_least(other.polygons[a], other.polygons[b], width)
      }
    }
  }
}

proof fn no_link_is_narrower(one: Mesh, other: Mesh) {
  require share_alike(one, other)
  claim every from in 0..other.links.size {
    every link in other.links[from] {
      any same in one.links[from] { same.to == link.to and same.width >= link.width }
    }
  } by {
    prove share_at_least(other.polygons[from], other.polygons[link.to], link.width)
    prove every part: Segment {
      if share(one.polygons[from], one.polygons[link.to], part) and part.is_at_least(link.width) {
        any same in one.links[from] { same.to == link.to and same.width >= link.width }
      }
    } by {
      link_is_as_wide(one, from, link.to, part, link.width)
    }
  }
}

proof fn placing_keeps_links(drawn: Mesh, placed: Mesh, placement: Placement) {
  require drawn.is_one_floor() and placed.is_one_floor()
  require are_carried(drawn.polygons, placed.polygons, placement)
  claim has_links_of(placed, drawn) and has_links_of(drawn, placed)

  (before, after) = (drawn.polygons, placed.polygons)
  prove every a in 0..before.size {
    every b in 0..before.size {
      every width: Int {
        share_at_least(before[a], before[b], width) == share_at_least(after[a], after[b], width)
      }
    }
  } by {
    placed_share_as_much(before[a], before[b], after[a], after[b], placement, width)
  }

  no_link_is_narrower(placed, drawn)
  no_link_is_narrower(drawn, placed)
}
