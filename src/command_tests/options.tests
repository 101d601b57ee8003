import server/scenarios {
  CommandResult, check_concurrent, read_file_bytes, remove_file, run_command, write_file,
}
import ../main { refused, stacked_files, with_building, with_drawings }

test "options gives each layout the first answer that applies, and changes nothing" with scenarios {
  with_building(:stacked, () => {
    original = stacked_files("b")
    expect run_command("options b 902 catalog.txt") == CommandResult {
      stdout: """
        classic: fits
        open: fits
        wide: overlaps 901, 903
        shell: doesn't meet balcony-902, corridor-9
        short: in 2 separate parts
        far: out of range
        long: overlaps balcony-902

        """,
    }

    expect stacked_files("b") == original
  })
}

// By their own names a comes before a-1, but a-1.tile comes before a.tile.
test "options names each tile once, in the order of their files, even if nothing fits"
    with scenarios {
  with_drawings(() => {
    write_file(
      "row.txt",
      """
        floor 1
        tile b at 0,0 use pair
        tile a at 2,0 use pair
        tile a-1 at 4,0 use pair
        tile Z at 6,0 use pair
        tile hall at 0,-2
        room r 0,0 8,0 8,2 0,2
        layout pair
        room left 0,0 1,0 1,1 0,1
        room right 1,0 2,0 2,1 1,1
        layout deep
        room r 0,0 8,0 8,3 0,3
        """,
    )
    expect run_command("bake b row.txt").exit_code == 0
    expect run_command("options b hall row.txt")
      == CommandResult { stdout: "pair: doesn't meet Z, a-1, a, b\ndeep: overlaps Z, a-1, a, b\n" }
  })
}

fn expect_both_refuse(name: Str, message: Str) {
  expect run_command("options b {name} catalog.txt") == refused(message)
  expect run_command("replace b {name} catalog.txt --layout open") == refused(message)
}

test "options needs layouts and a placement, and stops where replace does" with scenarios {
  with_building(:stacked, () => {
    expect run_command("options b 902 tower.txt") == refused("tower.txt has no layouts")
    expect_both_refuse("corridor-9", "corridor-9 has no placement")
    expect_both_refuse("905", "b has no tile named 905")

    write_file("other.txt", "floor 9\ntile on\nroom r 0,0 1,0 0,1")
    expect run_command("bake other other.txt").exit_code == 0
    write_file("b/on.tile", read_file_bytes("other/on.tile") else panic("it was baked"))
    expect_both_refuse("902", "corridor-9/hall overlaps on/r")

    write_file("b/1001.tile", "")
    expect_both_refuse("902", "1001.tile is damaged: it isn't a tile")
    remove_file("b/1001.tile")
    expect_both_refuse("902", "1001.tile is missing")
    write_file("b/tiles.txt", "a b")
    expect_both_refuse(
      "902",
      "tiles.txt:1: a tile's name has only A-Z a-z 0-9 _ . - and can't start with . or -",
    )
  })
}

test "options sees a floor from before a replacement or after it" with scenarios {
  with_building(:stacked, () => {
    write_file("small.txt", "layout small\nroom r 0,0 9,0 0,9")
    check_concurrent("options b 902 catalog.txt", "replace b 901 small.txt --layout small")
  })
}
