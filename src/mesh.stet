// Polygons and the links between them. Every link in the program is made here.
part mesh_proofs

import ./geometry { Segment }
import ./nearby
import ./outline { apart_both_ways, no_edge_crosses, no_three_share, runs_along_its_parts }
import ./polygon { Polygon }

// `to` is a position in the mesh's polygons. `stretch` is what the two polygons share, and `width`
// is its length. A route goes by the whole opening that it's in, which openings.stet finds.
pub data Link { to: Size, stretch: Segment, width: Int }

pub type Mesh { pub readonly polygons: List<Polygon>, pub readonly links: List<List<Link>> }
  claim @links.size == @polygons.size

  // Polygons are linked only where their edges share a positive length on the same floor.
  claim are_true(@links, @polygons)

  // Every link works both ways.
  claim work_both_ways(@links)

  // No link is there twice.
  claim have_no_repeats(@links)

  // Polygons on one floor don't overlap, and wherever their edges share a length, they're linked.
  claim every a in 0..@polygons.size {
    every b in 0..@polygons.size { a == b or is_settled(a, b, @links, @polygons) }
  }

spec fn are_true(links: [List<Link>], polygons: [Polygon]) -> Bool {
  every from, own in links {
    every link in own {
      from < polygons.size
        and link.to < polygons.size
        and link.to != from
        and is_true_to(link, polygons[from], polygons[link.to])
    }
  }
}

// The stretch is all that the two share, and the width is its length, rounded down.
pub spec fn is_true_to(link: Link, a: Polygon, b: Polygon) -> Bool {
  is_all_shared(link.stretch, a, b)
    and link.width >= 1
    and link.stretch.is_at_least(link.width)
    and not link.stretch.is_at_least(link.width + 1)
}

pub spec fn is_all_shared(stretch: Segment, a: Polygon, b: Polygon) -> Bool {
  share(a, b, stretch) and every part: Segment {
    if share(a, b, part) { part.is_part_of(stretch.start, stretch.end) }
  }
}

pub spec fn share(a: Polygon, b: Polygon, part: Segment) -> Bool {
  a.floor == b.floor and a.outline.runs_along(part) and b.outline.runs_along(part)
}

spec fn work_both_ways(links: [List<Link>]) -> Bool {
  every from, own in links {
    every link in own {
      link.to < links.size and any back in links[link.to] {
        back.to == from and back.stretch == link.stretch and back.width == link.width
      }
    }
  }
}

spec fn have_no_repeats(links: [List<Link>]) -> Bool {
  every own in links {
    every j in 0..own.size {
      every i in 0..j { own[i].to != own[j].to }
    }
  }
}

spec fn is_linked(a: Int, b: Int, links: [List<Link>]) -> Bool {
  0 <= a < links.size and any link in links[a] { link.to == b }
}

spec fn are_apart(a: Polygon, b: Polygon) -> Bool {
  a.floor != b.floor or a.outline.is_apart_from(b.outline)
}

pub spec fn meet(a: Polygon, b: Polygon) -> Bool {
  any part: Segment { share(a, b, part) }
}

spec fn is_settled(a: Int, b: Int, links: [List<Link>], polygons: [Polygon]) -> Bool {
  0 <= a < polygons.size
    and 0 <= b < polygons.size
    and are_apart(polygons[a], polygons[b])
    and if meet(polygons[a], polygons[b]) { is_linked(a, b, links) }
}

pub fn Mesh.is_one_floor(self) -> Bool {
  @polygons.all(polygon => polygon.floor == @polygons[0].floor)
}

pub spec fn is_shared(stretch: Segment, polygons: [Polygon]) -> Bool {
  any a in 0..polygons.size {
    any b in 0..a { is_all_shared(stretch, polygons[a], polygons[b]) }
  }
}

// What each two linked polygons share, once.
pub fn Mesh.shared_stretches(self) -> List<Segment> {
  claim every stretch: Segment { result.has(stretch) == is_shared(stretch, @polygons) }

  var stretches = List<Segment>()
  for from, links in @links {
    invariant every stretch in stretches { is_shared(stretch, @polygons) }
    invariant every done in 0..from {
      every link in @links[done] { link.to > done or stretches.has(link.stretch) }
    }

    for link in links {
      if link.to < from { stretches.push(link.stretch) }
    }
  }

  prove every stretch: Segment {
    every a in 0..@polygons.size {
      every b in 0..a {
        if is_all_shared(stretch, @polygons[a], @polygons[b]) { stretches.has(stretch) }
      }
    }
  } by {
    all_that_is_shared_is_a_link(self, a, b, stretch)
  }

  stretches
}

// The stretch is on this polygon's edge, and no other polygon shares any of it.
pub spec fn is_unshared(stretch: Segment, of: Int, polygons: [Polygon]) -> Bool {
  0 <= of < polygons.size
    and polygons[of].outline.runs_along(stretch)
    and every other in 0..polygons.size {
      every part: Segment {
        if part.is_part_of(stretch.start, stretch.end) and other != of {
          not share(polygons[of], polygons[other], part)
        }
      }
    }
}

// The stretches of a polygon's edges that no other polygon shares, edge by edge.
pub fn Mesh.unshared(self, of: Size) -> List<Segment> {
  require of < @polygons.size
  claim every stretch in result { is_unshared(stretch, of, @polygons) }

  // None is left out.
  claim every part: Segment {
    if is_unshared(part, of, @polygons) {
      any stretch in result { part.is_part_of(stretch.start, stretch.end) }
    }
  }

  outline = @polygons[of].outline
  shared = @links[of].map(link => link.stretch)
  var stretches = List<Segment>()
  prove every part: Segment {
    is_unshared(part, of, @polygons)
      == (outline.runs_along(part) and every hole in shared { not part.overlaps(hole) })
  } by {
    unshared_is_unlinked(self, of, part)
  }

  for at in 0..outline.corners.size {
    invariant every stretch in stretches { is_unshared(stretch, of, @polygons) }

    stretches.append(outline.edge(at).without(shared))
  }

  stretches
}

// The two at these positions have area in common.
pub data Overlap { a: Size, b: Size, among: List<Polygon> }

// Fails if two polygons overlap.
pub fn Mesh.of(take polygons: List<Polygon>) -> Mesh {
  claim if succeeds { result.polygons == old polygons }

  groups = List.filled_by(polygons.size, at => Size(at))
  Draft.unlinked(polygons).finish(groups)
}

// The same as `Mesh.of` all their polygons, but it doesn't search inside each mesh again.
pub fn Mesh.join(meshes: [read Mesh]) -> Mesh {
  claim if succeeds { result.polygons == meshes.flat_map(mesh => mesh.polygons) }

  var draft = Draft.unlinked([]), groups = List<Size>()
  for at, mesh in meshes {
    invariant draft.polygons == meshes[..at].flat_map(each => each.polygons)
    invariant draft.is_settled_within(groups) and every group in groups { group < at }

    draft.add(mesh)
    groups.grow_to(draft.polygons.size, at)
  }

  draft.finish(groups)
}

// A mesh that may still lack some links.
type Draft { polygons: List<Polygon>, links: List<List<Link>> }
  claim @links.size == @polygons.size
  claim are_true(@links, @polygons)
  claim work_both_ways(@links)
  claim have_no_repeats(@links)

fn Draft.unlinked(take polygons: List<Polygon>) -> Draft {
  links = List.filled(polygons.size, List<Link>())
  Draft { polygons, links }
}

spec fn Draft.has_settled(self, a: Int, b: Int) -> Bool { is_settled(a, b, @links, @polygons) }

spec fn Draft.keeps_links_of(self, earlier: Draft) -> Bool {
  every a in 0..earlier.links.size {
    every b in 0..earlier.links.size {
      if is_linked(a, b, earlier.links) { is_linked(a, b, @links) }
    }
  }
}

// `groups` has a number for each polygon.
spec fn Draft.is_settled_within(self, groups: [Size]) -> Bool {
  groups.size == @polygons.size and every b in 0..groups.size {
    every a in 0..b { groups[a] != groups[b] or @has_settled(a, b) }
  }
}

// Links two polygons if they share a stretch of edge, and aren't linked yet.
fn Draft.link(edit self, a: Size, b: Size) {
  require a < b < @polygons.size
  proved require are_apart(@polygons[a], @polygons[b])
  claim @polygons == old @polygons and @keeps_links_of(old self)
  claim @has_settled(a, b)

  if @polygons[a].floor != @polygons[b].floor { return }

  stretch = @polygons[a].outline.shared_with(@polygons[b].outline) else return
  if @has_link(a, b) { return }

  width = stretch.length()
  @links[a].push(Link { to: b, stretch, width })
  @links[b].push(Link { to: a, stretch, width })
}

// It looks from the side that has fewer links, since a corridor may have thousands.
fn Draft.has_link(self, a: Size, b: Size) -> Bool {
  require a < @links.size and b < @links.size
  claim result == is_linked(a, b, @links) and result == is_linked(b, a, @links)

  (from, to) = if @links[a].size <= @links[b].size { (a, b) } else { (b, a) }
  @links[from].any(link => link.to == to)
}

fn Draft.add(edit self, mesh: Mesh) {
  claim @polygons == old @polygons + mesh.polygons and @keeps_links_of(old self)
  claim every b in old @polygons.size..@polygons.size {
    every a in old @polygons.size..b { @has_settled(a, b) }
  }

  first = @polygons.size
  @polygons.extend(mesh.polygons)
  @links.grow_to(@polygons.size, [])
  for from, links in mesh.links {
    invariant every b in first..@polygons.size {
      every a in first..min(b, first + from) { @has_settled(a, b) }
    }

    spec before = self
    for at, link in links {
      invariant @polygons == before.polygons and @keeps_links_of(before)
      invariant every done in links[..at] {
        if from < done.to { @has_settled(first + from, first + done.to) }
      }

      if from < link.to { @link(first + from, first + link.to) }
    }
  }
}

// Looks for links and overlaps between polygons of different groups.
fn Draft.finish(take self, groups: [Size]) -> Mesh {
  proved require @is_settled_within(groups)
  claim if succeeds { result.polygons == old @polygons }

  var draft = self
  floors =
    List.filled_by(draft.polygons.size, at => Size(at)).group_by(at => draft.polygons[at].floor)
  for _, ids in floors {
    invariant draft.polygons == old @polygons and draft.is_settled_within(groups)
    invariant every b in 0..draft.polygons.size {
      every a in 0..b {
        _rest.has(draft.polygons[b].floor) or draft.has_settled(a, b)
      }
    }

    draft.link_among(ids, groups)
  }

  prove every a in 0..draft.polygons.size {
    every b in 0..a { draft.has_settled(a, b) }
  } by {
    prove draft.has_settled(b, a)
    apart_both_ways(draft.polygons[b].outline, draft.polygons[a].outline)
  }

  Draft { polygons, links } = take draft
  Mesh { polygons, links }
}

fn Draft.link_among(edit self, ids: [Size], groups: [Size]) {
  require not ids.is_empty()
  proved require @is_settled_within(groups) and every id in ids { id < @polygons.size }
  claim @polygons == old @polygons and @keeps_links_of(old self)
  claim if succeeds {
    every b in ids {
      every a in ids { a >= b or @has_settled(a, b) }
    }
  }

  var items = ids.map(id => nearby.Item(id, @polygons[id].outline))
  spec boxes = items
  tree = nearby.Tree.of(edit items)
  var pairs = tree.pairs()
  prove every a in boxes {
    every b in boxes {
      if a.id < b.id and not a.touches(b) { @has_settled(a.id, b.id) }
    }
  } by {
    nearby.far_boxes_never_meet(a, b, @polygons[a.id].outline, @polygons[b.id].outline)
  }

  loop {
    invariant @polygons == old @polygons and @keeps_links_of(old self)
    invariant every a in boxes {
      every b in boxes {
        a.id >= b.id or @has_settled(a.id, b.id) or pairs.will_give(a, b)
      }
    }

    (a, b) = pairs.next() else break
    if groups[a] == groups[b] { continue }

    if @polygons[a].outline.overlaps(@polygons[b].outline) {
      fail Overlap { a, b, among: @polygons }
    }

    @link(a, b)
  }
}
