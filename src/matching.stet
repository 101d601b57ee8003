// Matches the parts of a new tile to those of the old one, by their neighbors.
import ./neighbors { NeighborsByPart }
import ./parts { Part }

// `met` has all the neighbors of some one old part.
pub spec fn is_matched(met: Set<Part>, had: NeighborsByPart) -> Bool {
  any _, needed in had {
    every each in needed { met.has(each) }
  }
}

// The new parts that match no old one, in their own order.
pub fn cut_off(had: NeighborsByPart, has: NeighborsByPart) -> List<Part> {
  claim every part in result { has.has(part) }
  claim every part, met in has { result.has(part) == not is_matched(met, had) }

  needs = had.map((_, neighbors) => neighbors.keys())
  prove every _, met in has { is_matched(met, had) == has_all_of_one(met, needs) }

  if needs.any(need => need.is_empty()) { return [] }

  index = index_of(needs)
  has.filter((_, met) => not has_match(met, index)).keys()
}

spec fn has_all_of_one(met: Set<Part>, needs: [List<Part>]) -> Bool {
  any need in needs {
    every each in need { met.has(each) }
  }
}

// A tile may have thousands of parts, which is too many to compare each with each. So an old part's
// neighbors are filed under the one of them that the fewest parts meet.
type Index = Map<Part, Set<List<Part>>>

spec fn is_index_of(index: Index, needs: [List<Part>]) -> Bool {
  (every _, filed in index {
    every need in filed { needs.has(need) }
  })
    and every need in needs {
      any key in need { index.get(key) is some(filed) and filed.has(need) }
    }
}

fn index_of(needs: [List<Part>]) -> Index {
  claim is_index_of(result, needs)

  var counts = Map<Part, Int>(), index: Index = Map()
  for need in needs {
    for neighbor in need { counts.increment(neighbor) }
  }

  for at, need in needs {
    invariant is_index_of(index, needs[..at])

    rarest = need.min_by(neighbor => counts[neighbor]) else panic("no need is empty")
    index.get_or_insert(rarest, Set()).add(need)
  }

  index
}

fn has_match(met: Set<Part>, index: Index) -> Bool {
  claim every needs: List<List<Part>> {
    if is_index_of(index, needs) { result == has_all_of_one(met, needs) }
  }

  met.any(neighbor => {
    index.get(neighbor) is some(filed) and filed.any(need => need.all(each => met.has(each)))
  })
}
