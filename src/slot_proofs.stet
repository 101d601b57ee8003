// Why a tile whose parts are all matched cuts nothing off.
part of slot

proof fn matching_is_enough(
  tile: Str,
  had: Map<Place, Set<Place>>,
  has: Map<Place, Set<Place>>,
  before: Building,
  after: Building,
) {
  require before.are_neighbors_by_part(had, tile) and after.are_neighbors_by_part(has, tile)
  require every _, met in has { is_matched(met, had) }
  claim cuts_nothing_off(tile, before, after)

  prove every part, met in has {
    every present, needed in had {
      if every each in needed { met.has(each) } {
        stands_in_for(part, present, tile, before, after)
      }
    }
  }

  prove every part, _ in has {
    any present: Place { stands_in_for(part, present, tile, before, after) }
  }
}
