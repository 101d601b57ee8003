// Runs the real main on a simulated machine. This has what the tests in command_tests/ share, and a
// few tests that span the commands.
import server/scenarios {
  CommandResult, check_concurrent, read_file_bytes, run_command, write_file,
}

const tower: [u8] = embed "../examples/tower.txt"
const open_plan: [u8] = embed "../examples/open-plan.txt"
pub const stacked: [u8] = embed "../examples/stacked.txt"
const catalog: [u8] = embed "../examples/catalog.txt"
const seams: [u8] = embed "command_tests/seams.txt"
const doors: [u8] = embed "command_tests/doors.txt"
const balconies: [u8] = embed "command_tests/balconies.txt"
const terraced: [u8] = embed "command_tests/terraced.txt"

pub const tower_tiles: List<Text> = ["corridor-1", "101", "balcony-101", "102", "corridor-2", "201"]

pub const stacked_tiles: List<Text> = [9, 10].flat_map(floor => {
  ["corridor-{floor}", "{floor}01", "{floor}02", "{floor}03", "{floor}04", "balcony-{floor}02"]
})

pub fn with_drawings(scene: fn()) {
  scenarios.run(
    main,
    autostart: false,
    files: [("tower.txt", tower), ("open-plan.txt", open_plan), ("catalog.txt", catalog)],
    scene,
  )
}

const balconies_summary = """
  5 tiles, 13 polygons and 12 links
  note: balconies is in 3 separate parts: east, middle, west
  """

const terraced_summary = """
  4 tiles, 13 polygons and 14 links
  note: common is in 2 separate parts: hall, terrace
  note: 103 is in 2 separate parts: front, store
  """

// The buildings that tests start from, and what `bake` says of each.
pub table Sample | drawing: [u8] | summary: Str {
  tower          | tower         | "6 tiles, 15 polygons and 13 links"
  stacked        | stacked       | "12 tiles, 28 polygons and 26 links"
  seams          | seams         | "4 tiles, 10 polygons and 11 links"
  doors          | doors         | "5 tiles, 14 polygons and 13 links"
  balconies      | balconies     | balconies_summary
  terraced       | terraced      | terraced_summary
}

// The sample's drawing is in NAME.txt, and has been baked into the folder b.
pub fn with_building(sample: Sample, scene: fn()) {
  with_drawings(() => {
    write_file("{sample.name}.txt", sample.drawing)
    expect run_command("bake b {sample.name}.txt")
      == CommandResult { stdout: "baked {sample.summary}\n" }
    scene()
  })
}

pub fn tile_bytes(name: Str) -> List<u8> {
  read_file_bytes("b/{name}.tile") else panic("it was baked")
}

// The bytes of the tower's tiles, but for 101.
pub fn other_tiles() -> List<List<u8>> {
  ["corridor-1", "balcony-101", "102", "corridor-2", "201"].map(name => tile_bytes(name))
}

pub fn stacked_files(folder: Str) -> List<List<u8>> {
  files = stacked_tiles.map(name => "{name}.tile") + ["tiles.txt"]
  files.map(file => read_file_bytes("{folder}/{file}") else panic("it was baked"))
}

pub fn refused(message: Str, exit_code: u8 = 1) -> CommandResult {
  CommandResult { exit_code, stderr: "walkthrough: {message}\n" }
}

// Every command that loads one tile's floor. `replace` takes its new tile from the drawing.
pub fn floor_commands(tile: Str, drawing: Str = "tower.txt", building: Str = "b") -> List<Text> {
  [
    "show {building} {tile}",
    "replace {building} {tile} {drawing}",
    "options {building} {tile} catalog.txt",
    "reach {building} {tile}/hall --width 1",
  ]
}

test "floor_commands has every command but bake and check" with scenarios {
  with_drawings(() => {
    usages = run_command("--help").stdout.lines().filter(line => line.contains(" BUILDING"))
    expect usages.map(line => "{line.trim().cut(' ').0}")
      == ["bake", "check"] + floor_commands("101").map(command => "{command.cut(' ').0}")
  })
}

test "a building is the same however its path is written" with scenarios {
  path = each("b/", "./b", "b//", "b/.", "b/./", "./b/./.", "b/../b")
  with_building(:tower, () => {
    expect run_command("check {path}") == run_command("check b")
    expect floor_commands("101", building: path).map(command => run_command(command))
      == floor_commands("101").map(command => run_command(command))
  })
}

// Each of the two layouts takes the wall between 101 and 102, so only one of them can go in.
table Concurrent | arguments: Str {
  grow_101       | "replace b 101 grown.txt"
  grow_102       | "replace b 102 grown.txt"
  check          | "check b"
  reach          | "reach b corridor-1/hall --width 800"
}

test "two commands at once act as if one ran after the other" with scenarios {
  (first, second) = (each(Concurrent.all), each(Concurrent.all))
  with_building(:tower, () => {
    write_file(
      "grown.txt",
      """
        floor 1
        tile 101
        room r 0,1500 5950,1500 5950,8200 0,8200
        tile 102
        room r 5850,1500 12000,1500 12000,8000 5850,8000
        """,
    )
    check_concurrent(first.arguments, second.arguments)
  })
}

test "a mistake in an unused layout stops every command that reads the drawing" with scenarios {
  with_building(:stacked, () => {
    write_file("bad.txt", concat([
      "layout unused\nroom a 0,0 2,0 0,2\nroom b 0,0 1,0 0,1\n",
      stacked,
    ]))
    for command in [
      "bake c bad.txt",
      "replace b 902 bad.txt",
      "replace b 902 bad.txt --layout classic",
      "options b 902 bad.txt",
    ] {
      expect run_command(command) == refused("bad.txt:1: layout unused: a overlaps b")
    }
  })
}
