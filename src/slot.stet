// Decides whether a new tile may take an old one's place.
part slot_proofs

import ./building { Building, Clash, Place }
import ./layout { Layout }
import ./matching { cut_off, is_matched }
import ./nearby
import ./placement { Placement }
import ./polygon { OutOfRange, Polygon }
import ./tile { Tile, TileName }

// The position of a tile among those of its floor, and the parts of the others that it meets.
pub type Slot {
  pub readonly floor: List<Tile>,
  pub readonly at: Size,
  neighbors: Set<Place>,
  neighbors_by_part: Map<Place, Set<Place>>,
  before: ProofOnly<Building>,  // the floor, joined
}
  claim @at < @floor.size
  claim every part: Place {
    @neighbors.has(part) == @before.meets(@floor[@at].name, part)
  }
  claim @before.are_neighbors_by_part(@neighbors_by_part, @floor[@at].name)

// Fails if the floor's tiles already overlap.
pub fn Slot.of(take floor: List<Tile>, at: Size) -> Slot {
  require at < floor.size

  before = Building.join(floor)
  neighbors = before.neighbors(floor[at].name)
  neighbors_by_part = before.neighbors_by_part(floor[at].name)
  Slot { floor, at, neighbors, neighbors_by_part, before: proof_only(before) }
}

// A whole tile that's no longer met, or a part of one that still is.
pub data Loss { tile: TileName, part: Text? }

pub Loss is Shown {
  fn text(self) -> Text {
    if @part is some(part) { "{@tile}/{part}" } else { "{@tile}" }
  }
}

// The floor with a new tile in the slot, and the neighbors that it lost.
pub data Swap { after: Building, lost: List<Loss> }

pub type Misfit =
  | overlap(Clash)
  | loses(List<Loss>)
  | more_parts
  | cuts_off(List<Place>)
  | opens_into(List<TileName>)

// Whether a new tile may keep a buyer out of somewhere, and whether it may take out a party wall.
pub data Allowed { disconnect: Bool = false, join: Bool = false }

pub fn Slot.swap_in(take self, new: Tile, allowed: Allowed) -> Swap {
  require new.name == @floor[@at].name
  claim if succeeds { was_fitted(new, old @floor) }
  claim if succeeds { does_only(allowed, new, old @floor, old @before) }

  Slot { floor, at, neighbors, neighbors_by_part, before } = take self
  var tiles = floor
  replaced = replace(edit tiles[at], new)
  after = Building.join(tiles) catch clash { fail Misfit.overlap(clash) }
  lost = losses(neighbors, after.neighbors(new.name))
  if not allowed.disconnect {
    if not lost.is_empty() { fail Misfit.loses(lost) }
    prove keeps_neighbors(new.name, before, after)

    if new.parts().size > replaced.parts().size { fail Misfit.more_parts }

    new_parts = after.neighbors_by_part(new.name)
    parts = cut_off(neighbors_by_part, new_parts)
    if not parts.is_empty() { fail Misfit.cuts_off(parts) }
    proof matching_is_enough(new.name, neighbors_by_part, new_parts, before, after)
  }

  if not allowed.join {
    opened = after.open_to(new.name).difference(tiles_of(neighbors))
    if not opened.is_empty() {
      fail Misfit.opens_into(tiles.map(tile => tile.name).filter(name => opened.has(name)))
    }

    prove keeps_party_walls(new.name, before, after)
  }

  Swap { after, lost }
}

fn losses(had: Set<Place>, has: Set<Place>) -> List<Loss> {
  claim result.is_empty() == has.has_all(had)

  still_met = tiles_of(has)
  var lost = Set<Loss>()
  for part in had.difference(has) {
    lost.add(Loss {
      tile: part.tile,
      part: if still_met.has(part.tile) { part.label } else { none },
    })
  }

  lost.keys()
}

fn tiles_of(parts: Set<Place>) -> Set<TileName> {
  claim every name: TileName {
    result.has(name) == any part: Place { parts.has(part) and part.tile == name }
  }

  Set.of(parts.map(part => part.tile))
}

// The tile has been joined to all the others of the floor, so it overlaps none of them.
pub spec fn was_fitted(new: Tile, floor: [Tile]) -> Bool {
  any Building.join(joined) returned _ {
    joined.has(new) and every tile in floor { tile.name == new.name or joined.has(tile) }
  }
}

// The floor has been joined with the new tile in the old one's place, and that did no harm that
// isn't allowed. `before` is the floor as it was.
pub spec fn does_only(allowed: Allowed, new: Tile, floor: [Tile], before: Building) -> Bool {
  any Building.join(tiles) returned after {
    is_swapped(tiles, floor, new)
      and (allowed.disconnect or keeps_neighbors(new.name, before, after))
      and (allowed.disconnect or cuts_nothing_off(new.name, before, after))
      and (allowed.join or keeps_party_walls(new.name, before, after))
  }
}

spec fn is_swapped(tiles: [Tile], floor: [Tile], new: Tile) -> Bool {
  tiles.size == floor.size and any at in 0..floor.size {
    floor[at].name == new.name
      and tiles[at] == new
      and every other in 0..floor.size { other == at or tiles[other] == floor[other] }
  }
}

spec fn keeps_neighbors(tile: Str, before: Building, after: Building) -> Bool {
  opaque
  every part: Place {
    if before.meets(tile, part) { after.meets(tile, part) }
  }
}

spec fn cuts_nothing_off(tile: Str, before: Building, after: Building) -> Bool {
  opaque
  every part: Place {
    if after.has_part(tile, part) {
      any present: Place { stands_in_for(part, present, tile, before, after) }
    }
  }
}

spec fn stands_in_for(
  part: Place,
  present: Place,
  tile: Str,
  before: Building,
  after: Building,
) -> Bool {
  before.has_part(tile, present) and every neighbor: Place {
    if before.part_meets(tile, present, neighbor) { after.part_meets(tile, part, neighbor) }
  }
}

spec fn keeps_party_walls(tile: Str, before: Building, after: Building) -> Bool {
  opaque
  every other: TileName {
    if after.is_open_to(tile, other) {
      any part: Place { part.tile == other and before.meets(tile, part) }
    }
  }
}

// Tiles are listed in the floor's order.
pub type Answer =
  | out_of_range
  | overlaps(List<TileName>)
  | loses(List<Loss>)
  | in_parts(Size)
  | cuts_off(List<Place>)
  | opens_into(List<TileName>)
  | fits

// What would come of putting a layout in the slot, if nothing may be disconnected or joined.
pub fn Slot.answer(self, layout: Layout, placement: Placement) -> Answer {
  // It fits exactly when `replace` would get past these two calls.
  claim (result is :fits)
    == (layout.place(@floor[@at].name, @floor[@at].floor, placement) returns tile
      and @swap_in(tile, Allowed { disconnect: false, join: false }) succeeds)

  current = @floor[@at]
  new = layout.place(current.name, current.floor, placement) catch OutOfRange(_) {
    return :out_of_range
  }

  _ = (copy self).swap_in(new, Allowed {}) catch misfit {
    return match misfit {
      :overlap(_) => :overlaps(@overlapped_by(new))
      :loses(lost) => :loses(@in_order(lost))
      :more_parts => :in_parts(new.parts().size)
      :cuts_off(parts) => :cuts_off(parts)
      :opens_into(tiles) => :opens_into(tiles)
    }
  }

  :fits
}

fn Slot.in_order(self, lost: [Loss]) -> List<Loss> {
  by_tile = lost.group_by(loss => loss.tile)
  @floor.flat_map(tile => by_tile.get(tile.name) else [])
}

// Joining a floor stops at the first overlap, so this looks for them all.
fn Slot.overlapped_by(self, new: Tile) -> List<TileName> {
  mine = new.mesh.polygons
  my_tree = tree_of(mine, first_id: 0)
  var names = List<TileName>()
  for at, other in @floor {
    if at != @at and any_overlap(mine, my_tree, other.mesh.polygons) { names.push(other.name) }
  }

  names
}

fn any_overlap(mine: [Polygon], my_tree: nearby.Tree, theirs: [Polygon]) -> Bool {
  their_tree = tree_of(theirs, first_id: mine.size)
  var pairs = my_tree.pairs_with(their_tree)
  while pairs.next() is some((a, b)) {
    if mine[a].outline.overlaps(theirs[b - mine.size].outline) { return true }
  }

  false
}

fn tree_of(polygons: [Polygon], first_id: Size) -> nearby.Tree {
  var items = List.filled_by(polygons.size, at => nearby.Item(first_id + at, polygons[at].outline))
  nearby.Tree.of(edit items)
}
