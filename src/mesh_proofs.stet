// What follows from a mesh's claims, about the stretches that its polygons share or don't.
part of mesh

proof fn unshared_is_unlinked(mesh: Mesh, of: Size, stretch: Segment) {
  require of < mesh.polygons.size
  claim is_unshared(stretch, of, mesh.polygons)
    == (mesh.polygons[of].outline.runs_along(stretch)
      and every link in mesh.links[of] { not stretch.overlaps(link.stretch) })

  prove every link in mesh.links[of] {
    every part: Segment {
      if part.is_part_of(link.stretch.start, link.stretch.end) {
        share(mesh.polygons[of], mesh.polygons[link.to], part)
      }
    }
  } by {
    runs_along_its_parts(mesh.polygons[of].outline, link.stretch, part)
  }
}

pub proof fn all_that_is_shared_is_a_link(mesh: Mesh, a: Size, b: Size, stretch: Segment) {
  require a != b and a < mesh.polygons.size and b < mesh.polygons.size
  require is_all_shared(stretch, mesh.polygons[a], mesh.polygons[b])
  claim any link in mesh.links[a] { link.to == b and link.stretch == stretch }

  prove every link in mesh.links[a] {
    if link.to == b { link.stretch == stretch }
  } by {
    prove stretch.is_part_of(link.stretch.start, link.stretch.end)
    geometry.parts_go_by_order(stretch, stretch, link.stretch)
  }
}

pub proof fn every_link_is_shared(mesh: Mesh) {
  claim every links in mesh.links {
    every link in links { is_shared(link.stretch, mesh.polygons) }
  }
}

pub proof fn shared_stretches_never_overlap(mesh: Mesh, one: Segment, other: Segment) {
  require mesh.is_one_floor() and is_shared(one, mesh.polygons) and is_shared(other, mesh.polygons)
  claim one == other or not one.overlaps(other)

  polygons = mesh.polygons
  prove every part: Segment {
    every a in 0..polygons.size {
      every b in 0..a {
        every c in 0..polygons.size {
          every d in 0..c {
            if is_all_shared(one, polygons[a], polygons[b])
                and is_all_shared(other, polygons[c], polygons[d])
                and part.is_part_of(one.start, one.end)
                and part.is_part_of(other.start, other.end) {
              one == other
            }
          }
        }
      }
    }
  } by {
    runs_along_its_parts(polygons[a].outline, one, part)
    runs_along_its_parts(polygons[b].outline, one, part)
    runs_along_its_parts(polygons[c].outline, other, part)
    runs_along_its_parts(polygons[d].outline, other, part)
    if c != a and c != b {
      no_three_share(polygons[a].outline, polygons[b].outline, polygons[c].outline, part)
    } else if d != a and d != b {
      no_three_share(polygons[a].outline, polygons[b].outline, polygons[d].outline, part)
    }
  }
}

// Where two shared stretches lie end to end, a wall can only touch with one of its ends.
pub proof fn no_wall_crosses(mesh: Mesh, of: Size, wall: Segment, first: Segment, second: Segment) {
  require mesh.is_one_floor() and is_unshared(wall, of, mesh.polygons)
  require is_shared(first, mesh.polygons) and is_shared(second, mesh.polygons)
  require first.leads_straight_to(second)
  claim not wall.passes_through(first.end)

  polygons = mesh.polygons
  prove every b in 0..polygons.size {
    every c in 0..polygons.size {
      if b != of
          and c != of
          and polygons[b].outline.runs_along(first)
          and polygons[c].outline.runs_along(second) {
        not wall.passes_through(first.end)
      }
    }
  } by {
    if wall.passes_through(first.end) {
      no_edge_crosses(
        polygons[of].outline,
        wall,
        polygons[b].outline,
        first,
        polygons[c].outline,
        second,
      )
      prove every part: Segment {
        if part.is_part_of(wall.start, wall.end) and part.is_part_of(first.start, first.end) {
          share(polygons[of], polygons[b], part)
        }
      } by {
        runs_along_its_parts(polygons[of].outline, wall, part)
      }
    }
  }
}

// Nor does another shared stretch pass through that point.
pub proof fn no_shared_stretch_crosses(
  mesh: Mesh,
  of: Size,
  stretch: Segment,
  first: Segment,
  second: Segment,
) {
  require mesh.is_one_floor() and is_shared(stretch, mesh.polygons)
  require of < mesh.polygons.size and mesh.polygons[of].outline.runs_along(stretch)
  require is_shared(first, mesh.polygons) and is_shared(second, mesh.polygons)
  require first.leads_straight_to(second)
  claim not stretch.passes_through(first.end)

  polygons = mesh.polygons
  shared_stretches_never_overlap(mesh, stretch, first)
  prove every b in 0..polygons.size {
    every c in 0..polygons.size {
      if b != of
          and c != of
          and polygons[b].outline.runs_along(first)
          and polygons[c].outline.runs_along(second)
          and stretch.passes_through(first.end) {
        stretch.overlaps(first)
      }
    }
  } by {
    no_edge_crosses(
      polygons[of].outline,
      stretch,
      polygons[b].outline,
      first,
      polygons[c].outline,
      second,
    )
  }
}

// Two polygons that share a stretch have a link that's at least as wide.
pub proof fn link_is_as_wide(mesh: Mesh, a: Size, b: Size, part: Segment, width: Int) {
  require a != b and a < mesh.polygons.size and b < mesh.polygons.size
  require share(mesh.polygons[a], mesh.polygons[b], part) and part.is_at_least(width)
  claim any link in mesh.links[a] { link.to == b and link.width >= width }

  prove every link in mesh.links[a] {
    if link.to == b { link.width >= width }
  } by {
    geometry.no_shorter_than_its_part(link.stretch, part, width)
  }
}
