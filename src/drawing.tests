import ./helpers { room }

test "a drawing has floors, tiles and polygons, and may come from any editor" {
  text = "\u{feff}floor -1 # basement\r\n\r\ntile B1\r\n\troom küche  0,0 -4,0 -4,3 0,3\r\nfloor 2\ntile 201"
  kitchen = room("küche", (-4, 0), (0, 3), floor: drawing_board)
  drawing = parse(text)
  expect drawing.tiles
    == [DrawnTile { name: "B1", line: 3, polygons: [kitchen] }, DrawnTile { name: "201", line: 6 }]
  expect drawing.instances.map(each => "{each.name} {each.floor}") == ["B1 -1", "201 2"]
  expect drawing.bake(name => name == "B1")[0].mesh.polygons == [Polygon { ..kitchen, floor: -1 }]
}

// The first mistake that's found in reading a drawing, and then in baking its tiles if that's
// asked.
fn first_mistake(text: Str, bakes_tiles: Bool) -> Text? {
  _ = (parse(text).bake(_ => bakes_tiles)) catch mistake {
    return "{mistake.line}: {mistake.message}"
  }

  none
}

// The mistake in a drawing that ends with these lines, which start at line 3.
fn mistake_in(lines: Str) -> Text {
  first_mistake("floor 1\ntile A\n{lines}", bakes_tiles: true) else "none"
}

test mistake_in {
  "door d 0,0 1000000000,0 0,-1000000000"  => "none"
  ""                                       => "2: tile A: it has no polygons"
  "room a 0,0 2,0 0,2\nroom b 0,0 1,0 0,1" => "2: tile A: a overlaps b"
  "wall w 0,0 1,1"                         => "3: expected floor, tile, layout, room or door, not wall"
  "floor"                                  => "3: expected floor NUMBER or floor NUMBER to NUMBER"
  "floor 2147483648"                       => "3: a floor is a whole number that fits in 32 bits, not 2147483648"
  "floor 2\nroom a 0,0 1,0 0,1"            => "4: a room needs a tile or layout line above it"
  "tile a b"                               => "3: {expected_tile}"
  "floor 2\ntile a"                        => "4: the tile on line 2 is already named a"
  "tile ../x"                              => "3: ../x: a tile's {tile.name_rule}"
  "door"                                   => "3: a door needs a name, with no / : , or control characters"
  "room 0,0 1,0 1,1 0,1"                   => "3: a room needs a name, with no / : , or control characters"
  "room a 0,0 1,1"                         => "3: room a has no area"
  "room a 0,0 2,2 2,0 0,2"                 => "3: room a isn't convex"
  "room a 0,0 1,0 0,1\ndoor a 1,0 1,1 0,1" => "2: tile A: a is both a room and a door"
  "room a 0,0 1,0 0,1\nroom a 1,0 2,0 1,1" => "2: tile A: the polygons named a aren't all joined by their edges"
  "room a 7"                               => "3: a corner is X,Y in whole numbers within 1,000,000,000 of 0, not 7"
  "room a 0.5,0"                           => "3: a corner is X,Y in whole numbers within 1,000,000,000 of 0, not 0.5,0"
  "room a 0,1000000001"                    => "3: a corner is X,Y in whole numbers within 1,000,000,000 of 0, not 0,1000000001"
}

test "a placement's words come in one order" {
  for words in [
    "at",
    "mirror",
    "turn 90",
    "mirror at 0,0",
    "at 0,0 at 0,0",
    "at 0,0 turn",
    "at 0,0 turn 90 mirror",
    "at 0,0 mirror mirror",
    "at 0,0 turn 90 turn 90",
  ] {
    expect mistake_in("tile B {words}") == "3: {expected_tile}"
  }

  for degrees in ["0", "45", "-90", "360"] {
    expect mistake_in("tile B at 0,0 turn {degrees}")
      == "3: a turn is 90, 180 or 270, not {degrees}"
  }
}

test "the limit holds for a position, and for corners before and after placing" {
  start = "room a 0,0 1,0 0,1\ntile B at"
  rule = "is X,Y in whole numbers within 1,000,000,000 of 0"
  expect mistake_in("{start} 1000000001,0") == "4: a position {rule}, not 1000000001,0"
  expect mistake_in("{start} -9,0\nroom b 0,0 1000000001,0 0,1")
    == "5: a corner {rule}, not 1000000001,0"
  expect mistake_in("{start} 1000000000,0\nroom b 0,0 1,0 0,1")
    == "5: room b is out of range at 1000000000,0"
  expect mistake_in("{start} 1000000000,0 mirror\nroom b 0,0 1,0 0,1") == "none"
}

expect parse("tile A") fails Mistake { line: 1, message: "a tile needs a floor line above it" }

test "a layout may come before or after its use, share a tile's name, and leaves the floor alone" {
  text = """
    layout a
    room early 0,0 2,0 2,1 0,1
    floor 3
    tile a at 10,0 use b
    layout b
    room late 0,0 1,0 1,1 0,1
    tile b at 0,0 turn 90 use a
    """
  expect parse(text).bake(_ => true).flat_map(tile => tile.mesh.polygons)
    == [room("late", (10, 0), (11, 1), floor: 3), room("early", (-1, 0), (0, 2), floor: 3)]
}

// The mistake that's found without baking any tile. These lines start at line 4.
fn mistake_after_layout(lines: Str) -> Text {
  first_mistake("floor 1\nlayout L\nroom a 0,0 2,0 0,2\n{lines}", bakes_tiles: false) else "none"
}

test mistake_after_layout {
  "tile L at 999999998,0 use L"              => "none"
  "tile A at 999999999,0 use L"              => "4: tile A: room a is out of range at 999999999,0"
  "tile A at 0,0 use l"                      => "4: tile A: there's no layout named l"
  "tile A at 0,0 use a/b"                    => "4: a/b: a layout's {tile.name_rule}"
  "tile A use L"                             => "4: {expected_tile}"
  "tile A at 0,0 use"                        => "4: {expected_tile}"
  "tile A at 0,0 use L mirror"               => "4: {expected_tile}"
  "tile A at 0,0 use L\ndoor d 0,0 1,0 0,-1" => "5: a tile that uses a layout can't have its own door"
  "floor 2\ndoor d 0,0 1,0 0,-1"             => "5: a door needs a tile or layout line above it"
  "layout"                                   => "4: expected layout NAME"
  "layout M at 0,0"                          => "4: expected layout NAME"
  "layout -x"                                => "4: -x: a layout's {tile.name_rule}"
  "layout l"                                 => "4: the layout on line 2 is already named l"
  "layout M"                                 => "4: layout M: it has no polygons"
  "room b 0,0 1,1"                           => "4: room b has no area"
  "room b 0,0 1,0 0,1"                       => "2: layout L: a overlaps b"
  "door a 0,0 1,0 0,-1"                      => "2: layout L: a is both a room and a door"
  "room a 5,0 6,0 5,1"                       => "2: layout L: the polygons named a aren't all joined by their edges"
}

// The tiles that these lines make, and their floors. A semicolon ends a line.
fn repeated(lines: Str) -> Text {
  drawn = lines.split(';')
    .map(line => if line.contains("tile") { "{line} at 0,0 use L" } else { "{line}" })
  text = "{drawn.join("\n")}\nlayout L\nroom r 0,0 1,0 0,1"
  first_mistake(text, bakes_tiles: true)
    else parse(text).bake(_ => true).map(tile => "{tile.name}@{tile.floor}").join(" ")
}

test repeated {
  `floor 9 to 10; tile b{floor}; tile a{floor}`  => "b9@9 a9@9 b10@10 a10@10"
  `floor 5 to 6; tile {floor}; floor 1; tile x`  => "5@5 6@6 x@1"
  `floor -1 to 0; tile b{floor}.{floor}`         => "b-1.-1@-1 b0.0@0"
  `floor +07; tile {floor}01`                    => "701@7"
  `floor 4 to 4; tile a`                         => "a@4"
  `floor 2147483646 to 2147483647; tile {floor}` => "2147483646@2147483646 2147483647@2147483647"
  `floor 1 to 2; tile a`                         => "2: the tile on line 2 is already named a"
  `floor 1 to 11; tile {floor}1; tile 1{floor}`  => "3: the tile on line 2 is already named 11"
  `floor -1; tile {floor}01`                     => "2: -101: a tile's {tile.name_rule}"
  `floor 1; tile {Floor}`                        => "2: \{Floor}: a tile's {tile.name_rule}"
  `floor 1; layout {floor}`                      => "2: \{floor}: a layout's {tile.name_rule}"
  `floor 2 to 1`                                 => "1: a range of floors can't fall from 2 to 1"
  `floor 0 to 1000`                              => "1: a range has at most 1,000 floors"
  `floor -2147483648 to 2147483647`              => "1: a range has at most 1,000 floors"
  `floor 1 to x`                                 => "1: a floor is a whole number that fits in 32 bits, not x"
  `floor 1 2`                                    => "1: expected floor NUMBER or floor NUMBER to NUMBER"
}

expect repeated(`floor 1 to 1000; tile {floor}`).ends_with(" 999@999 1000@1000")

test "a layout doesn't end a range" {
  expect repeated(`floor 1 to 2; tile a{floor}; layout M; room r 0,0 1,0 0,1; tile b{floor}`)
    == "a1@1 b1@1 a2@2 b2@2"
}
