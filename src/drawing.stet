// Reads the text in which floors are drawn. README.md describes it.
import ./geometry { Coordinate, Point, max_coordinate }
import ./outline { Flaw, Outline }
import ./placement { Placement, Turn }
import ./polygon { Floor, Kind, Name, Polygon }
import ./tile { Origin, Tile, TileName }

const expected_tile = "expected tile NAME or tile NAME at X,Y [mirror] [turn 90|180|270]"

// One tile as it's drawn, starting on this line. Its polygons have already been placed.
pub data DrawnTile {
  name: TileName,
  line: Int,
  floor: Floor,
  origin: Origin? = none,
  polygons: List<Polygon> = [],
}

pub data Mistake { line: Int, message: Text }

// A mistake that doesn't know its line yet.
data BadLine { message: Text }

type Reader {
  tiles: List<DrawnTile> = [],
  floor: Floor? = none,
  is_in_tile: Bool = false,

  // The names are in lower case, since some file systems would give "A" and "a" the same file.
  line_of_tile: Map<Text, Int> = Map(),
}

pub fn parse(text: Str) -> List<DrawnTile> {
  var reader = Reader {}
  for index, line in text.trim_prefix("\u{feff}").lines() {
    (content, _) = line.cut('#')
    reader.read(content.words().list(), index + 1) catch BadLine { message } {
      fail Mistake { line: index + 1, message }
    }
  }

  reader.tiles
}

pub fn DrawnTile.bake(self) -> Tile {
  claim if succeeds { result.name == @name }

  Tile.bake(@name, @polygons, @origin) catch fault {
    fail Mistake { line: @line, message: "tile {@name}: {fault}" }
  }
}

fn Reader.read(edit self, words: [Str], line: Int) {
  match words {
    [] => {}
    ["floor", number] => @start_floor(number)
    ["floor", ..] => fail BadLine { message: "expected floor NUMBER" }
    ["tile", name] => @start_tile(name, none, line)
    ["tile", name, "at", at, ..] => @start_tile(name, parse_origin(at, words[4..]), line)
    ["tile", ..] => fail BadLine { message: expected_tile }
    [keyword, ..] => {
      kind = Kind.from_name(keyword)
        else fail BadLine { message: "expected floor, tile, room or door, not {keyword}" }
      @add_polygon(kind, words[1..])
    }
  }
}

fn Reader.start_floor(edit self, word: Str) {
  @floor = parse_floor(word)
    else fail BadLine { message: "a floor is a whole number that fits in 32 bits, not {word}" }
  @is_in_tile = false
}

fn Reader.start_tile(edit self, word: Str, origin: Origin?, line: Int) {
  floor = @floor else fail BadLine { message: "a tile needs a floor line above it" }
  name = TileName.of(word) else fail BadLine { message: "{word}: {tile.name_rule}" }
  if @line_of_tile.get(name.lower_ascii()) is some(earlier) {
    fail BadLine { message: "the tile on line {earlier} is already named {name}" }
  }

  @line_of_tile[name.lower_ascii()] = line
  @tiles.push(DrawnTile { name, line, floor, origin })
  @is_in_tile = true
}

fn Reader.add_polygon(edit self, kind: Kind, words: [Str]) {
  if not @is_in_tile {
    fail BadLine { message: "a {kind.name} needs a tile line above it" }
  }

  name = Name.of(words.first() else "")
    else fail BadLine { message: "a {kind.name} needs a name, with no / : , or control characters" }
  var outline = Outline.of(words[1..].map(word => parse_point(word, "corner"))) catch Flaw(flaw) {
    fail BadLine { message: "{kind.name} {name} {flaw.message}" }
  }

  edit drawn = @tiles[@tiles.size - 1]
  if drawn.origin is some(origin) {
    outline = outline.placed(origin.placement)
      else fail BadLine { message: "{kind.name} {name} is out of range {origin.placement}" }
  }

  drawn.polygons.push(Polygon { kind, name, floor: drawn.floor, outline })
}

fn parse_floor(word: Str) -> Floor? { Floor.of(try word.to_int()) }

// `words` is what follows `at X,Y` on a tile's line.
fn parse_origin(at: Str, words: [Str]) -> Origin {
  var placement = Placement { at: parse_point(at, "position") }, rest = words
  if rest is ["mirror", ..] {
    placement.is_mirrored = true
    rest = rest[1..]
  }

  if rest is ["turn", degrees, ..] {
    placement.turn = parse_turn(degrees)
    rest = rest[2..]
  }

  if not rest.is_empty() { fail BadLine { message: expected_tile } }

  Origin { placement }
}

fn parse_turn(word: Str) -> Turn {
  match word {
    "90" => :quarter
    "180" => :half
    "270" => :three_quarters
    else => fail BadLine { message: "a turn is 90, 180 or 270, not {word}" }
  }
}

fn parse_point(word: Str, noun: Str) -> Point {
  try_parse_point(word) else fail BadLine {
    message: "a {noun} is X,Y in whole numbers within {max_coordinate.with_commas()} of 0, not {word}",
  }
}

fn try_parse_point(word: Str) -> Point? {
  (x, some(y)) = word.cut(',') else return none
  Point { x: try Coordinate.of(try x.to_int()), y: try Coordinate.of(try y.to_int()) }
}
