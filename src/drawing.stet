// Reads the text in which floors are drawn. README.md describes it.
import ./geometry { Coordinate, Point, max_coordinate }
import ./outline { Flaw, Outline }
import ./polygon { Floor, Kind, Name, Polygon }
import ./tile { Tile, TileName }

// One tile as it's drawn, starting on this line.
pub data DrawnTile { name: TileName, line: Int, floor: Floor, polygons: List<Polygon> = [] }

pub data Mistake { line: Int, message: Text }

// A mistake that doesn't know its line yet.
data BadLine { message: Text }

type Reader {
  tiles: List<DrawnTile> = [],
  floor: Floor? = none,
  is_in_tile: Bool = false,

  // The names are in lower case, since some file systems would give "A" and "a" the same file.
  line_of_tile: Map<Text, Int> = Map(),
}

pub fn parse(text: Str) -> List<DrawnTile> {
  var reader = Reader {}
  for index, line in text.trim_prefix("\u{feff}").lines() {
    (content, _) = line.cut('#')
    reader.read(content.words().list(), index + 1) catch BadLine { message } {
      fail Mistake { line: index + 1, message }
    }
  }

  reader.tiles
}

pub fn DrawnTile.bake(self) -> Tile {
  claim if succeeds { result.name == @name }

  Tile.bake(@name, @polygons) catch fault {
    fail Mistake { line: @line, message: "tile {@name}: {fault}" }
  }
}

fn Reader.read(edit self, words: [Str], line: Int) {
  match words {
    [] => {}
    ["floor", number] => @start_floor(number)
    ["floor", ..] => fail BadLine { message: "expected floor NUMBER" }
    ["tile", name] => @start_tile(name, line)
    ["tile", ..] => fail BadLine { message: "expected tile NAME" }
    [keyword, ..] => {
      kind = Kind.from_name(keyword)
        else fail BadLine { message: "expected floor, tile, room or door, not {keyword}" }
      @add_polygon(kind, words[1..])
    }
  }
}

fn Reader.start_floor(edit self, word: Str) {
  @floor = parse_floor(word)
    else fail BadLine { message: "a floor is a whole number that fits in 32 bits, not {word}" }
  @is_in_tile = false
}

fn Reader.start_tile(edit self, word: Str, line: Int) {
  floor = @floor else fail BadLine { message: "a tile needs a floor line above it" }
  name = TileName.of(word) else fail BadLine { message: "{word}: {tile.name_rule}" }
  if @line_of_tile.get(name.lower_ascii()) is some(earlier) {
    fail BadLine { message: "the tile on line {earlier} is already named {name}" }
  }

  @line_of_tile[name.lower_ascii()] = line
  @tiles.push(DrawnTile { name, line, floor })
  @is_in_tile = true
}

fn Reader.add_polygon(edit self, kind: Kind, words: [Str]) {
  if not @is_in_tile {
    fail BadLine { message: "a {kind.name} needs a tile line above it" }
  }

  name = Name.of(words.first() else "")
    else fail BadLine { message: "a {kind.name} needs a name, with no / : , or control characters" }
  outline = Outline.of(words[1..].map(word => parse_point(word))) catch Flaw(flaw) {
    fail BadLine { message: "{kind.name} {name} {flaw.message}" }
  }

  edit drawn = @tiles[@tiles.size - 1]
  drawn.polygons.push(Polygon { kind, name, floor: drawn.floor, outline })
}

fn parse_floor(word: Str) -> Floor? { Floor.of(try word.to_int()) }

fn parse_point(word: Str) -> Point {
  try_parse_point(word) else fail BadLine {
    message: "a corner is X,Y in whole numbers within {max_coordinate.with_commas()} of 0, not {word}",
  }
}

fn try_parse_point(word: Str) -> Point? {
  (x, some(y)) = word.cut(',') else return none
  Point { x: try Coordinate.of(try x.to_int()), y: try Coordinate.of(try y.to_int()) }
}
