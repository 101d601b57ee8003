import server/scenarios { CommandResult, read_file_bytes, remove_file, run_command, write_file }
import ../main { refused, tile_bytes, with_building, with_drawings }

test "check accepts a baked building, and ignores other files" with scenarios {
  with_building(:tower, () => {
    write_file("b/notes.txt", "hello")
    write_file("b/._101.tile", "hello")
    expect run_command("check b")
      == CommandResult { stdout: "checked 6 tiles, 15 polygons and 13 links\n" }
    expect run_command("check .") == refused(". has no tiles")
    expect run_command("check lost") == refused("lost: no such file or folder", 2)
  })
}

test "check finds a tile from elsewhere that stands alone or overlaps" with scenarios {
  with_building(:tower, () => {
    write_file("other.txt", "floor 1\ntile far\nroom r -9,0 -8,0 -9,1\ntile on\nroom r 0,0 1,0 0,1")
    expect run_command("bake other other.txt").exit_code == 0
    write_file("b/far.tile", read_file_bytes("other/far.tile") else panic("it was baked"))
    expect run_command("check b").stdout == """
      checked 7 tiles, 16 polygons and 13 links
      note: tiles.txt lists 6 of 7 tiles, so a missing one could go unnoticed
      note: far isn't connected to any other tile

      """
    write_file("b/on.tile", read_file_bytes("other/on.tile") else panic("it was baked"))
    expect run_command("check b") == refused("corridor-1/hall overlaps on/r")
  })
}

test "check names every damaged tile" with scenarios {
  with_building(:tower, () => {
    write_file("b/101.tile", tile_bytes("101")[..100])
    write_file("b/103.tile", tile_bytes("102"))
    expect run_command("check b") == CommandResult {
      exit_code: 1,
      stderr: """
        walkthrough: 101.tile is damaged: its checksum is wrong
        walkthrough: 103.tile is damaged: it holds the tile 102
        walkthrough: damaged tiles: 2 of 7

        """,
    }
  })
}

test "check names the missing tiles of a building that has only its list" with scenarios {
  with_drawings(() => {
    write_file("copy/tiles.txt", "101\r\n\r\n102")
    expect run_command("check copy") == CommandResult {
      exit_code: 1,
      stderr: """
        walkthrough: 101.tile is missing
        walkthrough: 102.tile is missing
        walkthrough: missing tiles: 2 of 2

        """,
    }
  })
}

test "check counts the missing tiles and the damaged ones" with scenarios {
  with_building(:tower, () => {
    remove_file("b/201.tile")
    write_file("b/101.tile", "")
    expect run_command("check b").stderr
      .ends_with("\nwalkthrough: missing tiles: 1 of 6, damaged tiles: 1 of 6\n")
  })
}

test "check says so when the list is emptied or gone" with scenarios {
  with_building(:terraced, () => {
    for request in [
      "102 terraced.txt --layout wide --allow-join",
      "101 terraced.txt --layout nofront --allow-disconnect",
    ] {
      expect run_command("replace b {request}").exit_code == 0
    }

    answers = run_command("options b 101 terraced.txt")
    write_file("b/tiles.txt", "\n")
    expect run_command("options b 101 terraced.txt") == answers
    expect run_command("check b") == CommandResult {
      stdout: """
        checked 4 tiles, 12 polygons and 14 links
        note: tiles.txt lists 0 of 4 tiles, so a missing one could go unnoticed
        note: 103 is in 2 separate parts: front, store
        note: common is in 2 separate parts: hall, terrace

        """,
    }

    for file in ["tiles.txt", "102.tile", "103.tile", "common.tile"] { remove_file("b/{file}") }
    expect run_command("check b") == CommandResult {
      stdout: """
        checked 1 tile, 2 polygons and 1 link
        note: tiles.txt lists 0 of 1 tile, so a missing one could go unnoticed
        note: 101 isn't connected to any other tile

        """,
    }
  })
}

test "check counts a tile that's listed twice just once" with scenarios {
  with_building(:balconies, () => {
    request = "102 balconies.txt --layout annex --allow-disconnect --allow-join"
    expect run_command("replace b {request}").exit_code == 0
    expect run_command("bake b balconies.txt") == refused("b: it already exists", 2)
    write_file("b/tiles.txt", "102\r\n\r\n102\ncorridor")
    expect run_command("check b") == CommandResult {
      stdout: """
        checked 5 tiles, 10 polygons and 7 links
        note: tiles.txt lists 2 of 5 tiles, so a missing one could go unnoticed
        note: balconies is in 3 separate parts: east, middle, west

        """,
    }
  })
}
