// Reads the text in which floors are drawn. README.md describes it.
import ./geometry { Coordinate, Point, max_coordinate }
import ./layout { Layout, drawing_board }
import ./outline { Flaw, Outline }
import ./placement { Placement, Turn }
import ./polygon { Floor, Kind, Name, Polygon }
import ./tile { LayoutName, Origin, PortableName, Tile, TileName }

const expected_tile =
  "expected tile NAME or tile NAME at X,Y [mirror] [turn 90|180|270] [use LAYOUT]"

const max_floors_in_range = 1000

// The floors that are named on this line.
data Floors { first: Floor, last: Floor, line: Int }

// One tile as it's drawn, starting on this line. Its name may have {floor} in it. Its own polygons
// have been placed, but are still on the drawing board.
data DrawnTile { name: Text, line: Int, origin: Origin? = none, polygons: List<Polygon> = [] }

// A drawn tile on one of its floors. `drawn` is a position in the drawing's tiles.
data Instance { name: TileName, floor: Floor, floor_line: Int, drawn: Size }

data DrawnLayout { name: LayoutName, line: Int, polygons: List<Polygon> = [] }

pub data Mistake { line: Int, message: Text }

// A mistake that doesn't know its line yet.
data BadLine { message: Text }

// Everything is in drawn order.
pub type Drawing {
  tiles: List<DrawnTile>,
  instances: List<Instance>,
  pub readonly layouts: Map<Text, Layout>,
}

// What the next room or door belongs to.
type Owner = nothing | last_tile | last_layout

type Reader {
  tiles: List<DrawnTile> = [],
  instances: List<Instance> = [],
  layouts: List<DrawnLayout> = [],
  floors: Floors? = none,
  owner: Owner = :nothing,

  // The names are in lower case, since some file systems would give "A" and "a" the same file.
  line_of_tile: Map<Text, Int> = Map(),
  line_of_layout: Map<Text, Int> = Map(),
}

pub fn parse(text: Str) -> Drawing {
  var reader = Reader {}
  for index, line in text.trim_prefix("\u{feff}").lines() {
    (content, _) = line.cut('#')
    reader.read(content.words().list(), index + 1) catch BadLine { message } {
      fail Mistake { line: index + 1, message }
    }
  }

  // A range's tiles go floor by floor.
  reader.instances.sort_by(each => (each.floor_line, each.floor))

  layouts = Map.of(reader.layouts, drawn => ("{drawn.name}", drawn.bake()))
  drawing = Drawing { tiles: reader.tiles, instances: reader.instances, layouts }

  // A layout may come after its use, so this is the first chance to find a bad one.
  for drawn in drawing.tiles {
    if drawing.layout_of(drawn) is some((layout, placement)) {
      _ = layout.polygons_at(drawing_board, placement) catch far { fail drawn.mistake("{far}") }
    }
  }

  drawing
}

pub fn Drawing.bake(self, is_wanted: fn(Str) -> Bool) -> List<Tile> {
  claim if succeeds {
    every tile in result { is_wanted(tile.name) }
  }

  @instances.filter(each => is_wanted(each.name)).map(each => @bake_tile(each))
}

fn Drawing.bake_tile(self, instance: Instance) -> Tile {
  claim if succeeds { result.name == instance.name }

  Instance { name, floor, .. } = instance
  drawn = @tiles[instance.drawn]
  if @layout_of(drawn) is some((layout, placement)) {
    return layout.place(name, floor, placement) catch far { fail drawn.mistake("{far}") }
  }

  polygons = drawn.polygons.map(polygon => Polygon { ..polygon, floor })
  Tile.bake(name, polygons, drawn.origin) catch fault { fail drawn.mistake("{fault}") }
}

// The layout that a tile uses, and where. It's none if the tile has its own polygons.
fn Drawing.layout_of(self, drawn: DrawnTile) -> (read Layout, Placement)? {
  origin = try drawn.origin
  name = try origin.layout
  layout = @layouts.get(name) else fail drawn.mistake("there's no layout named {name}")
  (layout, origin.placement)
}

fn DrawnTile.mistake(self, reason: Str) -> Mistake {
  Mistake { line: @line, message: "tile {@name}: {reason}" }
}

fn DrawnLayout.bake(self) -> Layout {
  Layout.bake(@name, @polygons) catch fault {
    fail Mistake { line: @line, message: "layout {@name}: {fault}" }
  }
}

fn Reader.read(edit self, words: [Str], line: Int) {
  match words {
    [] => {}
    ["floor", number] => @start_floors(number, number, line)
    ["floor", from, "to", to] => @start_floors(from, to, line)
    ["floor", ..] => fail BadLine { message: "expected floor NUMBER or floor NUMBER to NUMBER" }
    ["tile", name] => @start_tile(name, none, line)
    ["tile", name, "at", at, ..] => @start_tile(name, parse_origin(at, words[4..]), line)
    ["tile", ..] => fail BadLine { message: expected_tile }
    ["layout", name] => @start_layout(name, line)
    ["layout", ..] => fail BadLine { message: "expected layout NAME" }
    [keyword, ..] => {
      kind = Kind.from_name(keyword)
        else fail BadLine { message: "expected floor, tile, layout, room or door, not {keyword}" }
      @add_polygon(kind, words[1..])
    }
  }
}

fn Reader.start_floors(edit self, from: Str, to: Str, line: Int) {
  (first, last) = (parse_floor(from), parse_floor(to))
  if last < first {
    fail BadLine { message: "a range of floors can't fall from {first} to {last}" }
  }

  if Int(last) - first + 1 > max_floors_in_range {
    fail BadLine { message: "a range has at most {max_floors_in_range.with_commas()} floors" }
  }

  @floors = Floors { first, last, line }
  @owner = :nothing
}

fn Reader.start_tile(edit self, word: Str, origin: Origin?, line: Int) {
  floors = @floors else fail BadLine { message: "a tile needs a floor line above it" }
  for floor in floors.first..=floors.last {
    name = new_name("tile", word.replace(`{floor}`, "{floor}"), line, edit @line_of_tile)
    @instances.push(Instance { name, floor, floor_line: floors.line, drawn: @tiles.size })
  }

  @tiles.push(DrawnTile { name: word, line, origin })
  @owner = :last_tile
}

fn Reader.start_layout(edit self, word: Str, line: Int) {
  name = new_name("layout", word, line, edit @line_of_layout)
  @layouts.push(DrawnLayout { name, line })
  @owner = :last_layout
}

// Checks the name of a tile or a layout, and adds it to those that are taken.
fn new_name(noun: Str, word: Str, line: Int, edit taken: Map<Text, Int>) -> PortableName {
  name = parse_name(noun, word)
  if taken.get(name.lower_ascii()) is some(earlier) {
    fail BadLine { message: "the {noun} on line {earlier} is already named {name}" }
  }

  taken[name.lower_ascii()] = line
  name
}

fn Reader.add_polygon(edit self, kind: Kind, words: [Str]) {
  match @owner {
    :nothing => fail BadLine { message: "a {kind.name} needs a tile or layout line above it" }
    :last_tile => @tiles[@tiles.size - 1].add(parse_polygon(kind, words))
    :last_layout => @layouts[@layouts.size - 1].polygons.push(parse_polygon(kind, words))
  }
}

fn DrawnTile.add(edit self, take polygon: Polygon) {
  origin = @origin else {
    @polygons.push(polygon)
    return
  }

  if origin.layout is not none {
    fail BadLine { message: "a tile that uses a layout can't have its own {polygon.kind.name}" }
  }

  @polygons.push(polygon.placed(drawing_board, origin.placement) catch far {
    fail BadLine { message: "{far}" }
  })
}

fn parse_polygon(kind: Kind, words: [Str]) -> Polygon {
  name = Name.of(words.first() else "")
    else fail BadLine { message: "a {kind.name} needs a name, with no / : , or control characters" }
  outline = Outline.of(words[1..].map(word => parse_point(word, "corner"))) catch Flaw(flaw) {
    fail BadLine { message: "{kind.name} {name} {flaw.message}" }
  }

  Polygon { kind, name, floor: drawing_board, outline }
}

fn parse_name(noun: Str, word: Str) -> PortableName {
  PortableName.of(word) else fail BadLine { message: "{word}: a {noun}'s {tile.name_rule}" }
}

fn parse_floor(word: Str) -> Floor {
  try_parse_floor(word)
    else fail BadLine { message: "a floor is a whole number that fits in 32 bits, not {word}" }
}

fn try_parse_floor(word: Str) -> Floor? { Floor.of(try word.to_int()) }

// `words` is what follows `at X,Y` on a tile's line.
fn parse_origin(at: Str, words: [Str]) -> Origin {
  var placement = Placement { at: parse_point(at, "position") }, rest = words
  if rest is ["mirror", ..] {
    placement.is_mirrored = true
    rest = rest[1..]
  }

  if rest is ["turn", degrees, ..] {
    placement.turn = parse_turn(degrees)
    rest = rest[2..]
  }

  match rest {
    [] => Origin { placement }
    ["use", name] => Origin { placement, layout: parse_name("layout", name) }
    else => fail BadLine { message: expected_tile }
  }
}

fn parse_turn(word: Str) -> Turn {
  match word {
    "90" => :quarter
    "180" => :half
    "270" => :three_quarters
    else => fail BadLine { message: "a turn is 90, 180 or 270, not {word}" }
  }
}

fn parse_point(word: Str, noun: Str) -> Point {
  try_parse_point(word) else fail BadLine {
    message: "a {noun} is X,Y in whole numbers within {max_coordinate.with_commas()} of 0, not {word}",
  }
}

fn try_parse_point(word: Str) -> Point? {
  (x, some(y)) = word.cut(',') else return none
  Point { x: try Coordinate.of(try x.to_int()), y: try Coordinate.of(try y.to_int()) }
}
