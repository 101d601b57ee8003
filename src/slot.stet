// Decides whether a new tile may take an old one's place.
part slot_proofs, slot_spec

import ./building { Building, Clash }
import ./layout { Layout }
import ./matching { cut_off, is_matched }
import ./neighbors {
  Loss, NeighborsByPart, are_neighbors_by_part, has_part, is_open_to, losses, meets,
  neighbors_by_part, neighbors_of, open_to, part_meets, tiles_of,
}
import ./parts { Part }
import ./placement { Placement }
import ./polygon { OutOfRange }
import ./tile { LayoutName, Tile, TileName }

// A tile's position among those of its floor, and what a new tile there is compared with.
pub type Slot {
  pub readonly tiles: List<Tile>,
  pub readonly at: Size,
  part_count: Size,
  by_part: NeighborsByPart,

  // All of those neighbors again, in the order that `replace` names the lost ones. That goes by the
  // tile's polygons, so it can't be worked out from its parts.
  neighbors: Set<Part>,

  // The floor, joined. Only the proofs keep it.
  before: ProofOnly<Building>,
}
  claim @at < @tiles.size
  claim @part_count == @before.parts.count_in(@tiles[@at].name)
  claim every part: Part {
    @neighbors.has(part) == meets(@before, @tiles[@at].name, part)
  }
  claim are_neighbors_by_part(@before, @by_part, @tiles[@at].name)

// Fails if the floor's tiles already overlap.
pub fn Slot.of(take tiles: List<Tile>, at: Size) -> Slot {
  require at < tiles.size

  before = Building.join(tiles)
  part_count = before.parts.count_in(tiles[at].name)
  by_part = neighbors_by_part(before, tiles[at].name)
  neighbors = neighbors_of(before, tiles[at].name)
  Slot { tiles, at, part_count, by_part, neighbors, before: proof_only(before) }
}

// The floor with a new tile in the slot, and the neighbors that it lost.
pub data Swap { after: Building, lost: List<Loss> }

// Why a layout or a new tile can't take the old one's place. The first reason that applies is
// given.
pub type Misfit =
  | out_of_range(LayoutName, OutOfRange)
  | overlaps(first: Clash, new: Tile)  // It has the tile, so that `options` can find the others.
  | loses(List<Loss>)
  | more_parts(List<Part>)
  | cuts_off(List<Part>)
  | opens_into(List<TileName>)

// Whether a new tile may keep a buyer out of somewhere, and whether it may take out a party wall.
pub data Allowed { disconnect: Bool = false, join: Bool = false }

pub fn Slot.swap_in(take self, new: Tile, allowed: Allowed) -> Swap {
  require new.name == @tiles[@at].name
  claim if succeeds { was_fitted(new, old @tiles, old @before, allowed) }

  Slot { tiles, at, part_count, by_part, neighbors, before } = take self
  var swapped = tiles
  swapped[at] = new
  after = Building.join(swapped) catch clash {
    fail Misfit.overlaps(clash, swapped.swap_remove(at))
  }

  lost = losses(neighbors, neighbors_of(after, new.name))
  if not allowed.disconnect {
    if not lost.is_empty() { fail Misfit.loses(lost) }
    prove keeps_neighbors(new.name, before, after)

    if after.parts.count_in(new.name) > part_count {
      fail Misfit.more_parts(after.parts.in_tile(new.name))
    }

    new_parts = neighbors_by_part(after, new.name)
    parts = cut_off(by_part, new_parts)
    if not parts.is_empty() { fail Misfit.cuts_off(parts) }
    proof matching_is_enough(new.name, by_part, new_parts, before, after)
  }

  if not allowed.join {
    opened = open_to(after, new.name).difference(tiles_of(neighbors))
    if not opened.is_empty() {
      fail Misfit.opens_into(swapped.map(tile => tile.name).filter(name => opened.has(name)))
    }

    prove keeps_party_walls(new.name, before, after)
  }

  Swap { after, lost }
}

// The tile that a layout becomes, with the current one's name and floor.
pub fn place_for(current: Tile, layout: Layout, placement: Placement) -> Tile {
  layout.place(current.name, current.floor, placement) catch far {
    fail Misfit.out_of_range(layout.name, far)
  }
}

// What keeps a layout out of the slot, if nothing may be disconnected or joined.
pub fn Slot.misfit_of(self, layout: Layout, placement: Placement) -> Misfit? {
  // It fits exactly when `replace` would get past these two calls.
  claim (result is none)
    == (layout.place(@tiles[@at].name, @tiles[@at].floor, placement) returns tile
      and @swap_in(tile, Allowed { disconnect: false, join: false }) succeeds)

  new = place_for(@tiles[@at], layout, placement) catch misfit { return misfit }
  _ = (copy self).swap_in(new, Allowed {}) catch misfit { return misfit }
  none
}
