// Decides whether a new tile may take an old one's place.
import ./building { Building, Clash }
import ./tile { Tile, TileName }

// The position of a tile among those of its floor, and the ones that it meets.
pub type Slot { pub readonly floor: List<Tile>, pub readonly at: Size, neighbors: Set<TileName> }
  claim @at < @floor.size

// Fails if the floor's tiles already overlap.
pub fn Slot.of(take floor: List<Tile>, at: Size) -> Slot {
  require at < floor.size

  neighbors = Building.join(floor).neighbors(floor[at].name)
  Slot { floor, at, neighbors }
}

// The floor with a new tile in the slot, and the neighbors that it lost.
pub data Swap { after: Building, lost: List<TileName> }

// The last two could keep a buyer out of somewhere that the old tile led to.
pub type Misfit = overlap(Clash) | loses(List<TileName>) | more_parts

pub fn Slot.swap_in(take self, new: Tile, allow_disconnect: Bool) -> Swap {
  require new.name == @floor[@at].name
  claim if succeeds { was_fitted(new, old @floor) }

  Slot { floor, at, neighbors } = take self
  var tiles = floor
  replaced = replace(edit tiles[at], new)
  after = Building.join(tiles) catch clash { fail Misfit.overlap(clash) }
  lost = neighbors.difference(after.neighbors(new.name)).keys()
  if not allow_disconnect {
    if not lost.is_empty() { fail Misfit.loses(lost) }
    if new.parts().size > replaced.parts().size { fail Misfit.more_parts }
  }

  Swap { after, lost }
}

// The tile has been joined to all the others of the floor, so it overlaps none of them.
pub spec fn was_fitted(new: Tile, floor: [Tile]) -> Bool {
  any Building.join(joined) returned _ {
    joined.has(new) and every tile in floor { tile.name == new.name or joined.has(tile) }
  }
}
