// Writes a tile's bytes. The layout is fixed by FORMAT.md, and not left to the bytes
// module, because a sales suite has to read it without this program.
import crc
import ./geometry { Point, Segment }
import ./mesh { Link }
import ./polygon { Floor, Polygon }
import ./tile { Tile, TileName }

const signature = "WALK"
const version = 1

pub data Header { name: TileName, floor: Floor }

// What a file says about one polygon.
data Entry { polygon: Polygon, links: List<Link>, portals: List<Segment> }

pub fn encode(tile: Tile) -> List<u8> {
  write(Header { name: tile.name, floor: tile.floor }, entries_of(tile))
}

fn entries_of(tile: Tile) -> List<Entry> {
  List.filled_by(tile.mesh.polygons.size, at => {
    Entry { polygon: tile.mesh.polygons[at], links: tile.links(at), portals: tile.portals(at) }
  })
}

fn write(header: Header, entries: [Entry]) -> List<u8> {
  var out = copy signature.bytes
  out.put_le32(version)
  put_name(edit out, header.name)
  out.put_le32(u32.wrap(header.floor))
  out.put_le32(u32(entries.size))
  for entry in entries {
    out.put_le32(match entry.polygon.kind {
      :room => 0
      :door => 1
    })

    put_name(edit out, entry.polygon.name)
    out.put_le32(u32(entry.polygon.outline.corners.size))
    for corner in entry.polygon.outline.corners { put_point(edit out, corner) }
    out.put_le32(u32(entry.links.size))
    for link in entry.links {
      out.put_le32(u32(link.to))
      put_segment(edit out, link.opening)
      out.put_le32(u32(link.width))
    }

    out.put_le32(u32(entry.portals.size))
    for portal in entry.portals { put_segment(edit out, portal) }
  }

  out.put_le32(crc.crc32(0, out))
  out
}

fn put_name(edit out: List<u8>, name: Str) {
  out.put_le32(u32(name.size))
  out.extend(name)
}

fn put_point(edit out: List<u8>, point: Point) {
  out.put_le32(u32.wrap(point.x))
  out.put_le32(u32.wrap(point.y))
}

fn put_segment(edit out: List<u8>, segment: Segment) {
  put_point(edit out, segment.start)
  put_point(edit out, segment.end)
}
