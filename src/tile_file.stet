// Writes and reads a tile's bytes. The layout is fixed by FORMAT.md, and not left to the bytes
// module, because a sales suite has to read it without this program.
import crc
import cursor { Cursor }
import ./geometry { Coordinate, Point, Segment }
import ./mesh { Link }
import ./outline { Outline }
import ./placement { Placement, Turn }
import ./polygon { Floor, Kind, Name, Polygon }
import ./tile { Fault, LayoutName, Origin, Tile, TileName }

const signature = "WALK"
const checksum_size = 4

// A tile with no placement is still written in the first version, which every sales suite reads.
const plain_version = 1
const placed_version = 2

pub data Header { name: TileName, floor: Floor, origin: Origin? = none }

// What a file says about one polygon.
data Entry { polygon: Polygon, links: List<Link>, portals: List<Segment> }

// Why some bytes aren't a valid tile. The texts are polygons' labels, or the names of fields.
pub type Damage =
  | not_a_tile
  | unknown_version(u32)
  | wrong_checksum
  | misnamed(TileName)
  | malformed(Text)
  | unbakeable(Fault)
  | false_link(Text, Text)
  | missing_link(Text, Text)
  | wrong_portals(Text)

pub Damage is Shown {
  fn text(self) -> Text {
    match self {
      :not_a_tile => "it isn't a tile"
      :unknown_version(found) =>
        "it's in version {found} of the format, not {plain_version} or {placed_version}"
      :wrong_checksum => "its checksum is wrong"
      :misnamed(name) => "it holds the tile {name}"
      :malformed(field) => "it has an invalid {field}"
      :unbakeable(fault) => "{fault}"
      :false_link(from, to) => "the link from {from} to {to} doesn't match their edges"
      :missing_link(from, to) => "the link from {from} to {to} is missing"
      :wrong_portals(of) => "the portals of {of} don't match its edges"
    }
  }
}

pub fn encode(tile: Tile) -> List<u8> {
  write(Header { name: tile.name, floor: tile.floor, origin: tile.origin }, entries_of(tile))
}

fn entries_of(tile: Tile) -> List<Entry> {
  List.filled_by(tile.mesh.polygons.size, at => {
    Entry { polygon: tile.mesh.polygons[at], links: tile.links(at), portals: tile.portals(at) }
  })
}

fn write(header: Header, entries: [Entry]) -> List<u8> {
  var out = copy signature.bytes
  out.put_le32(if header.origin is none { plain_version } else { placed_version })
  put_name(edit out, header.name)
  out.put_le32(u32.wrap(header.floor))
  if header.origin is some(origin) { put_origin(edit out, origin) }
  out.put_le32(u32(entries.size))
  for entry in entries {
    out.put_le32(match entry.polygon.kind {
      :room => 0
      :door => 1
    })

    put_name(edit out, entry.polygon.name)
    out.put_le32(u32(entry.polygon.outline.corners.size))
    for corner in entry.polygon.outline.corners { put_point(edit out, corner) }
    out.put_le32(u32(entry.links.size))
    for link in entry.links {
      out.put_le32(u32(link.to))
      put_segment(edit out, link.stretch)
      out.put_le32(u32(link.width))
    }

    out.put_le32(u32(entry.portals.size))
    for portal in entry.portals { put_segment(edit out, portal) }
  }

  out.put_le32(crc.crc32(0, out))
  out
}

fn put_origin(edit out: List<u8>, origin: Origin) {
  put_point(edit out, origin.placement.at)
  out.put_le32(if origin.placement.is_mirrored { 1 } else { 0 })
  out.put_le32(origin.placement.turn.degrees)
  if origin.layout is some(layout) { put_name(edit out, layout) } else { put_name(edit out, "") }
}

fn put_name(edit out: List<u8>, name: Str) {
  out.put_le32(u32(name.size))
  out.extend(name)
}

fn put_point(edit out: List<u8>, point: Point) {
  out.put_le32(u32.wrap(point.x))
  out.put_le32(u32.wrap(point.y))
}

fn put_segment(edit out: List<u8>, segment: Segment) {
  put_point(edit out, segment.start)
  put_point(edit out, segment.end)
}

// Reads just enough to say which tile this is, and where.
pub fn decode_header(file: [u8]) -> Header {
  var (version, input) = open(file)
  read_header(edit input, version) catch cursor.Error(_) { fail Damage.malformed("length") }
}

// A checksum only catches accidents, so this also holds every link and portal against the corners.
pub fn decode(file: [u8]) -> Tile {
  var (version, input) = open(file)
  (header, entries) = read_contents(edit input, version) catch cursor.Error(_) {
    fail Damage.malformed("length")
  }

  tile = Tile.bake(header.name, entries.map(entry => entry.polygon), header.origin) catch fault {
    fail Damage.unbakeable(fault)
  }

  for at, entry in entries { check_entry(tile, at, entry) }
  tile
}

fn check_entry(tile: Tile, at: Size, entry: Entry) {
  links = tile.links(at)
  if entry.links != links { fail explain_links(tile.labels(), at, entry.links, links) }
  if entry.portals != tile.portals(at) { fail Damage.wrong_portals(tile.labels()[at]) }
}

fn explain_links(labels: [Text], from: Size, recorded: [Link], real: [Link]) -> Damage {
  if recorded.any(link => link.to >= labels.size) { return :malformed("neighbor") }

  if recorded.first_where(link => not real.has(link)) is some(link) {
    :false_link(labels[from], labels[link.to])
  } else if real.first_where(link => not recorded.has(link)) is some(link) {
    :missing_link(labels[from], labels[link.to])
  } else {
    :malformed("order of links")
  }
}

// Returns the version, and a cursor over what lies between that and the checksum.
fn open(file: [u8]) -> (u32, Cursor) {
  rest = file.strip_prefix(signature) else fail Damage.not_a_tile
  version = rest.le32(0) else fail Damage.malformed("length")
  if version != plain_version and version != placed_version { fail Damage.unknown_version(version) }

  contents = rest.slice(4, rest.size - checksum_size) else fail Damage.malformed("length")
  end = file.size - checksum_size
  if file.le32(end) != crc.crc32(0, file[..end]) { fail Damage.wrong_checksum }

  (version, cursor.new(contents))
}

fn read_header(edit input: Cursor, version: u32) -> Header {
  name = TileName.of(read_text(edit input)) else fail Damage.malformed("name")
  floor = i32.wrap(input.le32())
  if version == plain_version { return Header { name, floor } }
  Header { name, floor, origin: read_origin(edit input) }
}

fn read_origin(edit input: Cursor) -> Origin {
  at = read_point(edit input)
  is_mirrored = match input.le32() {
    0 => false
    1 => true
    else => fail Damage.malformed("mirror")
  }

  degrees = input.le32()
  turn = Turn.all.first_where(each => each.degrees == degrees) else fail Damage.malformed("turn")
  placement = Placement { at, is_mirrored, turn }

  name = read_text(edit input)
  if name.is_empty() { return Origin { placement } }

  layout = LayoutName.of(name) else fail Damage.malformed("name")
  Origin { placement, layout }
}

// Lists grow as their items are read, so a false count runs out of input and not of memory.
fn read_contents(edit input: Cursor, version: u32) -> (Header, List<Entry>) {
  header = read_header(edit input, version)
  var entries = List<Entry>()
  for _ in 0..input.le32() {
    polygon = read_polygon(edit input, header.floor)
    var links = List<Link>(), portals = List<Segment>()
    for _ in 0..input.le32() {
      links.push(Link { to: input.le32(), stretch: read_segment(edit input), width: input.le32() })
    }

    for _ in 0..input.le32() { portals.push(read_segment(edit input)) }
    entries.push(Entry { polygon, links, portals })
  }

  if not input.is_at_end() { fail Damage.malformed("length") }

  (header, entries)
}

fn read_polygon(edit input: Cursor, floor: Floor) -> Polygon {
  kind: Kind = match input.le32() {
    0 => :room
    1 => :door
    else => fail Damage.malformed("kind")
  }

  name = Name.of(read_text(edit input)) else fail Damage.malformed("name")

  var corners = List<Point>()
  for _ in 0..input.le32() { corners.push(read_point(edit input)) }
  outline = Outline.of(corners) catch _ { fail Damage.malformed("outline") }
  if outline.corners != corners { fail Damage.malformed("outline") }

  Polygon { kind, name, floor, outline }
}

fn read_text(edit input: Cursor) -> Text {
  size = input.le32()
  input.bytes(size).utf8() else fail Damage.malformed("name")
}

fn read_point(edit input: Cursor) -> Point {
  Point { x: read_coordinate(edit input), y: read_coordinate(edit input) }
}

fn read_coordinate(edit input: Cursor) -> Coordinate {
  Coordinate.of(i32.wrap(input.le32())) else fail Damage.malformed("coordinate")
}

fn read_segment(edit input: Cursor) -> Segment {
  start = read_point(edit input)
  end = read_point(edit input)
  if not start.is_before(end) { fail Damage.malformed("segment") }

  Segment { start, end }
}
