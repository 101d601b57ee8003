// What's claimed of a tile that has taken another's place. It's stated apart from the code that
// decides, so that one slip can't change both.
part of slot

// The floor's tiles have been joined with the new one in the old one's place, so it overlaps none
// of the others, and it did no harm that isn't allowed. `before` is the floor as it was.
pub spec fn was_fitted(new: Tile, tiles: [Tile], before: Building, allowed: Allowed) -> Bool {
  any Building.join(swapped) returned after {
    is_swapped(swapped, tiles, new)
      and (allowed.disconnect or keeps_neighbors(new.name, before, after))
      and (allowed.disconnect or is_in_no_more_parts(new.name, before, after))
      and (allowed.disconnect or cuts_nothing_off(new.name, before, after))
      and (allowed.join or keeps_party_walls(new.name, before, after))
  }
}

spec fn is_swapped(swapped: [Tile], tiles: [Tile], new: Tile) -> Bool {
  swapped.size == tiles.size and any at in 0..tiles.size {
    tiles[at].name == new.name
      and swapped[at] == new
      and every other in 0..tiles.size { other == at or swapped[other] == tiles[other] }
  }
}

spec fn keeps_neighbors(tile: Str, before: Building, after: Building) -> Bool {
  opaque
  every part: Part {
    if meets(before, tile, part) { meets(after, tile, part) }
  }
}

spec fn is_in_no_more_parts(tile: Str, before: Building, after: Building) -> Bool {
  after.parts.all.count(part => part.tile == tile)
    <= before.parts.all.count(part => part.tile == tile)
}

spec fn cuts_nothing_off(tile: Str, before: Building, after: Building) -> Bool {
  opaque
  every part: Part {
    if has_part(after, tile, part) {
      any present: Part { stands_in_for(part, present, tile, before, after) }
    }
  }
}

spec fn stands_in_for(
  part: Part,
  present: Part,
  tile: Str,
  before: Building,
  after: Building,
) -> Bool {
  has_part(before, tile, present) and every neighbor: Part {
    if part_meets(before, tile, present, neighbor) { part_meets(after, tile, part, neighbor) }
  }
}

spec fn keeps_party_walls(tile: Str, before: Building, after: Building) -> Bool {
  opaque
  every other: TileName {
    if is_open_to(after, tile, other) {
      any part: Part { part.tile == other and meets(before, tile, part) }
    }
  }
}
