import file_details
import io
import sim
import server/scenarios {
  CommandResult, check_all_or_nothing, check_concurrent, read_file, read_file_bytes, remove_file,
  run_command, write_file,
}
import ../main { refused, stacked_tiles, tower_tiles, with_building, with_drawings }

test "bake writes a file for each tile, and won't write over a building" with scenarios {
  with_drawings(() => {
    expect run_command("bake b tower.txt")
      == CommandResult { stdout: "baked 6 tiles, 15 polygons and 13 links\n" }
    for name in tower_tiles {
      expect read_file_bytes("b/{name}.tile") is some(file) and file.starts_with("WALK")
    }

    expect run_command("bake b tower.txt") == refused("b: it already exists", 2)
  })
}

test "bake notes each tile that's in parts, after the other notes" with scenarios {
  with_drawings(() => {
    write_file(
      "yard.txt",
      """
        floor 0
        tile stores
        room c 0,0 10,0 10,10 0,10
        room a 10,10 20,10 20,20 10,20
        room b 40,0 50,0 50,10 40,10
        door hatch 0,-1 1,-1 1,0 0,0
        tile sheds
        room west 100,0 110,0 110,10 100,10
        room east 111,0 120,0 120,10 111,10
        """,
    )
    expect run_command("bake yard yard.txt") == CommandResult {
      stdout: """
        baked 2 tiles, 6 polygons and 1 link
        note: stores isn't connected to any other tile
        note: sheds isn't connected to any other tile
        note: stores is in 3 separate parts: c, a, b
        note: sheds is in 2 separate parts: west, east

        """,
    }
  })
}

test "one layout fills a range of floors" with scenarios {
  with_building(:stacked, () => {
    expect read_file("b/tiles.txt") == "{stacked_tiles.join("\n")}\n"
    expect read_file_bytes("b/classic.tile") is none
    expect run_command("show b 1003") == CommandResult {
      stdout: """
        tile 1003 on floor 10 at 12000,-700 mirror turn 270 use classic
        door front 12000,300 12200,300 12200,1200 12000,1200
          900 wide to 1003/living, from 12200,300 to 12200,1200
          900 wide to corridor-10/hall, from 12000,300 to 12000,1200
        room living 12200,-700 18000,-700 18000,5100 12200,5100
          900 wide to 1003/front, from 12200,300 to 12200,1200
          1200 wide to 1003/terrace, from 18000,1300 to 18000,2500
        door terrace 18000,1300 18200,1300 18200,2500 18000,2500
          1200 wide to 1003/living, from 18000,1300 to 18000,2500

        """,
    }
  })
}

test "bake writes nothing from a bad drawing" with scenarios {
  with_drawings(() => {
    write_file("empty.txt", "# nothing yet\n")
    write_file("flat.txt", "floor 1\ntile a\nroom r 0,0 1,1 2,2\n")
    write_file("clash.txt", "floor 1\ntile a\nroom r 0,0 2,0 0,2\ntile b\nroom s 0,0 1,0 0,1\n")
    expect run_command("bake b empty.txt") == refused("empty.txt has no tiles")
    expect run_command("bake b flat.txt") == refused("flat.txt:3: room r has no area")
    expect run_command("bake b clash.txt") == refused("a/r overlaps b/s")
    expect run_command("bake b lost.txt") == refused("lost.txt: no such file or folder", 2)
    expect read_file_bytes("b/a.tile") is none
  })
}

test "a range's names can't be used again, and layouts alone are no building" with scenarios {
  with_drawings(() => {
    box = "layout box\nroom r 0,0 10,0 10,10 0,10\n"
    write_file("box.txt", box)
    write_file(
      "twice.txt",
      "{box}floor 1 to 3\ntile \{floor}01 at 0,0 use box\nfloor 4\ntile 201 at 0,0 use box\n",
    )
    expect run_command("bake twice twice.txt")
      == refused("twice.txt:6: the tile on line 4 is already named 201")
    expect run_command("bake box box.txt") == refused("box.txt has no tiles")
  })
}

fn make_empty_folder(path: Str) {
  write_file("{path}/file", "")
  remove_file("{path}/file")
}

test "bake refuses an empty folder" with scenarios {
  with_drawings(() => {
    make_empty_folder("b")
    expect run_command("bake b tower.txt") == refused("b: it already exists", 2)
    expect read_file("b/tiles.txt") is none
  })
}

test "bake leaves any folder alone and says that it exists, however it's named" with scenarios {
  path = each("sales/b", "sales/b/", "./sales//b", "sales/b/.", "sales/b/..", ".", "/", "link")
  files: List<Text> = each([], [".hidden"], ["101.tile"])
  with_drawings(() => {
    make_empty_folder("sales/b")
    for file in files { write_file("sales/b/{file}", "") }
    file_details.make_symlink("sales/b", "link")
    before = io.stat("sales/b")
    expect run_command("bake {path} tower.txt") == refused("{path}: it already exists", 2)
    expect io.stat("sales/b") == before and io.list_names("sales/b") == files
  })
}

test "bake leaves alone a folder that's made while it runs" with scenarios {
  operation = each(1..=120)
  with_drawings(() => {
    (outcome, is_made) = sim.pause_at_file_operation(
      operation,
      1m,
      () => run_command("bake b open-plan.txt"),
      _ => {
        is_free = read_file("b/tiles.txt") is none
        if is_free { make_empty_folder("b") }
        is_free
      },
    )

    if operation == 120 { expect is_made is none }  // So no operation was left out.
    if is_made == true {
      expect outcome == refused("b: it already exists", 2) and io.list_names("b").is_empty()
    } else {
      expect outcome.exit_code == 0
    }
  })
}

test "whatever fails, bake leaves the whole building or none of it" with scenarios {
  with_drawings(() => check_all_or_nothing("bake b tower.txt"))
}

test "of two bakes into one folder at once, one wins" with scenarios {
  with_drawings(() => check_concurrent("bake b tower.txt", "bake b open-plan.txt"))
}
