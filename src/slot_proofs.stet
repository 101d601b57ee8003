// Why a tile whose parts are all matched cuts nothing off.
part of slot

proof fn matching_is_enough(
  tile: Str,
  had: NeighborsByPart,
  has: NeighborsByPart,
  before: Building,
  after: Building,
) {
  require are_neighbors_by_part(before, had, tile) and are_neighbors_by_part(after, has, tile)
  require every _, met in has { is_matched(met, had) }
  claim cuts_nothing_off(tile, before, after)

  prove every part, met in has {
    every present, needed in had {
      if every each in needed { met.has(each) } {
        stands_in_for(part, present, tile, before, after)
      }
    }
  }

  prove every part, _ in has {
    any present: Part { stands_in_for(part, present, tile, before, after) }
  }
}
