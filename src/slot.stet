// Decides whether a new tile may take an old one's place.
import ./building { Building, Clash, Place }
import ./layout { Layout }
import ./nearby
import ./placement { Placement }
import ./polygon { OutOfRange, Polygon }
import ./tile { Tile, TileName }

// The position of a tile among those of its floor, and the parts of them that it meets.
pub type Slot {
  pub readonly floor: List<Tile>,
  pub readonly at: Size,
  neighbors: Set<Place>,
  neighbors_by_part: Map<Place, Set<Place>>,
}
  claim @at < @floor.size
  claim Building.join(@floor) returns before
    and every part: Place { @neighbors.has(part) == before.meets(@floor[@at].name, part) }

// Fails if the floor's tiles already overlap.
pub fn Slot.of(take floor: List<Tile>, at: Size) -> Slot {
  require at < floor.size

  before = Building.join(floor)
  neighbors = before.neighbors(floor[at].name)
  neighbors_by_part = before.neighbors_by_part(floor[at].name)
  Slot { floor, at, neighbors, neighbors_by_part }
}

// A whole tile that's no longer met, or a part of one that still is.
pub data Loss { tile: TileName, part: Text? }

pub Loss is Shown {
  fn text(self) -> Text {
    if @part is some(part) { "{@tile}/{part}" } else { "{@tile}" }
  }
}

// The floor with a new tile in the slot, and the neighbors that it lost.
pub data Swap { after: Building, lost: List<Loss> }

pub type Misfit =
  | overlap(Clash)
  | loses(List<Loss>)
  | more_parts
  | cuts_off(List<Place>)
  | opens_into(List<TileName>)

// Whether a new tile may keep a buyer out of somewhere, and whether it may take out a party wall.
pub data Allowed { disconnect: Bool = false, join: Bool = false }

pub fn Slot.swap_in(take self, new: Tile, allowed: Allowed) -> Swap {
  require new.name == @floor[@at].name
  claim if succeeds { was_fitted(new, old @floor) }
  claim if succeeds { does_only(allowed, new, old @floor) }

  Slot { floor, at, neighbors, neighbors_by_part } = take self
  var tiles = floor
  replaced = replace(edit tiles[at], new)
  after = Building.join(tiles) catch clash { fail Misfit.overlap(clash) }
  lost = losses(neighbors, after.neighbors(new.name))
  if not allowed.disconnect {
    if not lost.is_empty() { fail Misfit.loses(lost) }
    if new.parts().size > replaced.parts().size { fail Misfit.more_parts }
    parts = cut_off(neighbors_by_part, after.neighbors_by_part(new.name))
    if not parts.is_empty() { fail Misfit.cuts_off(parts) }
  }

  if not allowed.join {
    opened = after.open_to(new.name).difference(tiles_of(neighbors))
    if not opened.is_empty() {
      fail Misfit.opens_into(tiles.map(tile => tile.name).filter(name => opened.has(name)))
    }
  }

  Swap { after, lost }
}

fn losses(had: Set<Place>, has: Set<Place>) -> List<Loss> {
  claim result.is_empty() == has.has_all(had)

  still_met = tiles_of(has)
  var lost = Set<Loss>()
  for part in had.difference(has) {
    lost.add(Loss {
      tile: part.tile,
      part: if still_met.has(part.tile) { part.label } else { none },
    })
  }

  lost.keys()
}

fn tiles_of(parts: Set<Place>) -> Set<TileName> {
  claim every name: TileName {
    result.has(name) == any part: Place { parts.has(part) and part.tile == name }
  }

  Set.of(parts.map(part => part.tile))
}

// The new parts that don't meet all the neighbors of any one old part.
fn cut_off(had: Map<Place, Set<Place>>, has: Map<Place, Set<Place>>) -> List<Place> {
  // A tile may have thousands of parts, which is too many to compare each with each. So an old
  // part's neighbors are filed under the one that the fewest parts meet.
  var counts = Map<Place, Int>(), by_rarest = Map<Place, Set<List<Place>>>()
  for _, neighbors in had {
    for neighbor in neighbors { counts.increment(neighbor) }
  }

  for _, neighbors in had {
    needed = neighbors.keys()

    // Any part matches this one.
    rarest = needed.min_by(neighbor => counts[neighbor]) else return []
    by_rarest.get_or_insert(rarest, Set()).add(needed)
  }

  has.filter((_, met) => not has_match(met, by_rarest)).keys()
}

fn has_match(met: Set<Place>, by_rarest: Map<Place, Set<List<Place>>>) -> Bool {
  met.any(neighbor => {
    by_rarest.get(neighbor) is some(filed)
      and filed.any(needed => needed.all(each => met.has(each)))
  })
}

// The tile has been joined to all the others of the floor, so it overlaps none of them.
pub spec fn was_fitted(new: Tile, floor: [Tile]) -> Bool {
  any Building.join(joined) returned _ {
    joined.has(new) and every tile in floor { tile.name == new.name or joined.has(tile) }
  }
}

// Joining the floor with the new tile in the old one's place does no harm that isn't allowed.
pub spec fn does_only(allowed: Allowed, new: Tile, floor: [Tile]) -> Bool {
  Building.join(floor) returns before
    and any Building.join(tiles) returned after {
      is_swapped(tiles, floor, new)
        and (allowed.disconnect or keeps_neighbors(new.name, before, after))
        and (allowed.join or keeps_party_walls(new.name, before, after))
    }
}

spec fn is_swapped(tiles: [Tile], floor: [Tile], new: Tile) -> Bool {
  tiles.size == floor.size and any at in 0..floor.size {
    floor[at].name == new.name
      and tiles[at] == new
      and every other in 0..floor.size { other == at or tiles[other] == floor[other] }
  }
}

spec fn keeps_neighbors(tile: Str, before: Building, after: Building) -> Bool {
  every part: Place {
    if before.meets(tile, part) { after.meets(tile, part) }
  }
}

spec fn keeps_party_walls(tile: Str, before: Building, after: Building) -> Bool {
  every other: TileName {
    if after.is_open_to(tile, other) {
      any part: Place { part.tile == other and before.meets(tile, part) }
    }
  }
}

// Tiles are listed in the floor's order.
pub type Answer =
  | out_of_range
  | overlaps(List<TileName>)
  | loses(List<Loss>)
  | in_parts(Size)
  | cuts_off(List<Place>)
  | opens_into(List<TileName>)
  | fits

// What would come of putting a layout in the slot, if nothing may be disconnected or joined.
pub fn Slot.answer(self, layout: Layout, placement: Placement) -> Answer {
  // It fits exactly when `replace` would get past these two calls.
  claim (result is :fits)
    == (layout.place(@floor[@at].name, @floor[@at].floor, placement) returns tile
      and @swap_in(tile, Allowed { disconnect: false, join: false }) succeeds)

  current = @floor[@at]
  new = layout.place(current.name, current.floor, placement) catch OutOfRange(_) {
    return :out_of_range
  }

  _ = (copy self).swap_in(new, Allowed {}) catch misfit {
    return match misfit {
      :overlap(_) => :overlaps(@overlapped_by(new))
      :loses(lost) => :loses(@in_order(lost))
      :more_parts => :in_parts(new.parts().size)
      :cuts_off(parts) => :cuts_off(parts)
      :opens_into(tiles) => :opens_into(tiles)
    }
  }

  :fits
}

fn Slot.in_order(self, lost: [Loss]) -> List<Loss> {
  by_tile = lost.group_by(loss => loss.tile)
  @floor.flat_map(tile => by_tile.get(tile.name) else [])
}

// Joining a floor stops at the first overlap, so this looks for them all.
fn Slot.overlapped_by(self, new: Tile) -> List<TileName> {
  mine = new.mesh.polygons
  my_tree = tree_of(mine, first_id: 0)
  var names = List<TileName>()
  for at, other in @floor {
    if at != @at and any_overlap(mine, my_tree, other.mesh.polygons) { names.push(other.name) }
  }

  names
}

fn any_overlap(mine: [Polygon], my_tree: nearby.Tree, theirs: [Polygon]) -> Bool {
  their_tree = tree_of(theirs, first_id: mine.size)
  var pairs = my_tree.pairs_with(their_tree)
  while pairs.next() is some((a, b)) {
    if mine[a].outline.overlaps(theirs[b - mine.size].outline) { return true }
  }

  false
}

fn tree_of(polygons: [Polygon], first_id: Size) -> nearby.Tree {
  var items = List.filled_by(polygons.size, at => nearby.Item(first_id + at, polygons[at].outline))
  nearby.Tree.of(edit items)
}
