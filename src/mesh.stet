// Polygons and the links between them. Every link in the program is made here.
import ./geometry { Segment }
import ./nearby
import ./polygon { Floor, Polygon }

// `to` is a position in the mesh's polygons.
pub data Link { to: Size, opening: Segment, width: Int }

pub type Mesh { pub readonly polygons: List<Polygon>, pub readonly links: List<List<Link>> }
  claim @links.size == @polygons.size

  // Polygons are linked only where their edges share a positive length on the same floor.
  claim every from, links in @links {
    every link in links {
      link.to < @polygons.size
        and link.to != from
        and is_true_to(link, @polygons[from], @polygons[link.to])
    }
  }

  // Every link works both ways.
  claim every from, links in @links {
    every link in links {
      any back in @links[link.to] {
        back.to == from and back.opening == link.opening and back.width == link.width
      }
    }
  }

pub spec fn is_true_to(link: Link, a: Polygon, b: Polygon) -> Bool {
  a.floor == b.floor
    and a.outline.runs_along(link.opening)
    and b.outline.runs_along(link.opening)
    and link.width >= 1
    and link.opening.is_at_least(link.width)
    and not link.opening.is_at_least(link.width + 1)
}

pub fn Mesh.unlinked(take polygons: List<Polygon>) -> Mesh {
  links = List.filled(polygons.size, List<Link>())
  Mesh { polygons, links }
}

// Links two polygons if they share a stretch of edge. Call it once for each pair.
pub fn Mesh.link(edit self, a: Size, b: Size) {
  require a < b < @polygons.size

  if @polygons[a].floor != @polygons[b].floor { return }

  opening = @polygons[a].outline.shared_with(@polygons[b].outline) else return
  width = opening.length()
  @links[a].push(Link { to: b, opening, width })
  @links[b].push(Link { to: a, opening, width })
}

// Two polygons, by position, that have area in common.
pub data Overlap { a: Size, b: Size }

// Links every two polygons that share a stretch of edge, among the pairs that `should_try` accepts.
// Fails if such a pair overlaps.
pub fn Mesh.link_neighbors(edit self, should_try: fn(Size, Size) -> Bool) {
  var floors = Map<Floor, List<nearby.Item>>()
  for id, polygon in @polygons {
    floors.get_or_insert(polygon.floor, []).push(nearby.Item(id, polygon.outline))
  }

  for _, edit items in floors {
    tree = nearby.Tree.of(edit items)
    var pairs = tree.pairs()
    while pairs.next() is some((a, b)) {
      if not should_try(a, b) { continue }

      if @polygons[a].outline.overlaps(@polygons[b].outline) { fail Overlap { a, b } }
      @link(a, b)
    }
  }
}
