import server/scenarios {
  CommandResult, check_all_or_nothing, check_concurrent, run_command, write_file,
}
import ../main {
  other_tiles, refused, stacked, stacked_files, tile_bytes, with_building, with_drawings,
}

test "replace reconnects a tile, changes no other, and can be undone" with scenarios {
  with_building(:tower, () => {
    (original, others) = (tile_bytes("101"), other_tiles())
    expect run_command("replace b 101 open-plan.txt") == CommandResult {
      stdout: """
        replaced 101
          101/front-door meets corridor-1/hall, 1000 wide
          101/balcony-door meets balcony-101/deck, 2800 wide

        """,
    }

    expect tile_bytes("101") != original and other_tiles() == others
    expect run_command("show b corridor-1").stdout
      .contains("1000 wide to 101/front-door, from 4000,1500 to 5000,1500")

    expect run_command("replace b 101 tower.txt").exit_code == 0
    expect tile_bytes("101") == original and other_tiles() == others
  })
}

test "tiles whose names are nearly the same each have their own file" with scenarios {
  names = ["a", "a.", "a.tile", "a.tile.tile", "a.1", "a-1", "a_1", "a1", "a01"]
  chosen = each(0..9)
  with_drawings(() => {
    for (file, room) in [("old.txt", "old"), ("new.txt", "new")] {
      tiles = List.filled_by(9, x => "tile {names[x]}\nroom {room} {x},0 {x + 1},0 {x},1")
      write_file(file, "floor 1\n{tiles.join("\n")}")
    }

    expect run_command("bake b old.txt").exit_code == 0
    before = names.map(name => tile_bytes(name))
    expect run_command("replace b/ {names[chosen]} new.txt").exit_code == 0
    for at, name in names {
      expect (tile_bytes(name) == before[at]) == (at != chosen)
      expect run_command("show b {name}").stdout.contains("room new") == (at == chosen)
    }
  })
}

test "a placed tile is as if it were drawn in place, and takes each drawing's placement"
    with scenarios {
  with_building(:tower, () => {
    (original, shown) = (tile_bytes("balcony-101"), run_command("show b balcony-101").stdout)
    for (placement, corners) in [
      ("at 0,0", "0,8200 5800,8200 4800,9700 1000,9700"),
      ("at 5800,8200 mirror", "0,0 5800,0 4800,1500 1000,1500"),
      ("at 0,8200 mirror turn 270", "0,0 0,5800 1500,4800 1500,1000"),
    ] {
      write_file("placed.txt", "floor 1\ntile balcony-101 {placement}\nroom deck {corners}")
      expect run_command("replace b balcony-101 placed.txt").exit_code == 0
      expect run_command("show b balcony-101").stdout
        == shown.replace("floor 1", "floor 1 {placement}")
    }

    expect run_command("replace b balcony-101 tower.txt").exit_code == 0
    expect tile_bytes("balcony-101") == original
  })
}

test "a layout that doesn't fit is refused, and changes nothing" with scenarios {
  with_building(:tower, () => {
    (original, others) = (tile_bytes("101"), other_tiles())
    write_file("wide.txt", "floor 1\ntile 101\nroom r 0,1500 6001,1500 6001,8200 0,8200")
    write_file("high.txt", "floor 2\ntile 101\nroom r 0,1500 5000,1500 5000,8200 0,8200")
    write_file("gap.txt", "floor 1\ntile 101\nroom r 0,1501 5000,1501 5000,8199 0,8199")
    write_file("new.txt", "floor 1\ntile 103\nroom r -9,0 0,0 0,9")
    expect run_command("replace b 101 wide.txt").stderr
      .starts_with("walkthrough: 101/r overlaps 102/studio")
    expect run_command("replace b 101 high.txt") == refused("101 is on floor 1, not floor 2")
    expect run_command("replace b 101 gap.txt") == refused(
      "the new 101 doesn't meet corridor-1 or balcony-101 (--allow-disconnect accepts that)"
    )
    expect run_command("replace b 101 new.txt") == refused("new.txt has no tile named 101")
    expect run_command("replace b 103 new.txt") == refused("b has no tile named 103")
    expect tile_bytes("101") == original and other_tiles() == others
  })
}

test "a layout may give up its balcony if that's allowed" with scenarios {
  with_building(:tower, () => {
    write_file("shut.txt", "floor 1\ntile 101\nroom r 0,1500 5000,1500 5000,8000 0,8000")
    expect run_command("replace b 101 shut.txt").exit_code == 1
    expect run_command("replace b 101 shut.txt --allow-disconnect") == CommandResult {
      stdout: "replaced 101\n  101/r meets corridor-1/hall, 5000 wide\n  no longer meets balcony-101\n",
    }
  })
}

test "a layout from a catalog goes in at the tile's placement, and can be undone" with scenarios {
  with_building(:stacked, () => {
    original = stacked_files("b")
    expect run_command("replace b 902 catalog.txt --layout open") == CommandResult {
      stdout: """
        replaced 902
          902/front meets corridor-9/hall, 1000 wide
          902/terrace meets balcony-902/deck, 2800 wide

        """,
    }

    to_hall = "904/living -900-> 904/front -900-> corridor-9/hall"
    to_902 = "{to_hall} -1000-> 902/front -1000-> 902/living"
    expect run_command("reach b 904/living --width 900") == CommandResult {
      stdout: """
        901/living: {to_hall} -900-> 901/front -900-> 901/living
        902/living: {to_902}
        903/living: {to_hall} -900-> 903/front -900-> 903/living
        904/living: start
        balcony-902/deck: {to_902} -2800-> 902/terrace -2800-> balcony-902/deck
        corridor-9/hall: {to_hall}
        6 of 6 rooms on this floor reachable at width 900

        """,
    }

    expect run_command("replace b 902 stacked.txt") == CommandResult {
      stdout: """
        replaced 902
          902/front meets corridor-9/hall, 900 wide
          902/terrace meets balcony-902/deck, 1200 wide

        """,
    }

    expect stacked_files("b") == original
  })
}

test "replacing with a layout leaves the files that bake would write" with scenarios {
  with_building(:stacked, () => {
    changed = stacked.replace("turn 270 use classic", "turn 270 use shell")
    write_file("changed.txt", concat([
      changed,
      "layout shell\nroom living 0,200 5800,200 5800,6000 0,6000",
    ]))
    expect run_command("bake changed changed.txt").exit_code == 0
    for name in ["903", "1003"] {
      expect run_command("replace b {name} catalog.txt --layout shell --allow-disconnect").stdout
        .starts_with("replaced {name}\n  no longer meets corridor-")
    }

    expect stacked_files("b") == stacked_files("changed")
  })
}

test "a layout from a catalog can be refused, and then changes nothing" with scenarios {
  with_building(:stacked, () => {
    (original, hint) = (stacked_files("b"), "(--allow-disconnect accepts that)")
    for (request, message) in [
      ("902 catalog.txt --layout Open", "catalog.txt has no layout named Open"),
      ("905 catalog.txt --layout open", "b has no tile named 905"),
      ("902 catalog.txt", "catalog.txt has no tile named 902"),
      ("corridor-9 catalog.txt --layout open", "corridor-9 has no placement"),
      ("902 catalog.txt --layout long", "902/living overlaps balcony-902/deck"),
      (
        "902 catalog.txt --layout far",
        "layout far: room living is out of range at 12000,1500 mirror",
      ),
    ] {
      expect run_command("replace b {request} --allow-disconnect") == refused(message)
    }

    expect run_command("replace b 902 catalog.txt --layout shell")
      == refused("the new 902 doesn't meet corridor-9 or balcony-902 {hint}")
    expect run_command("replace b 902 catalog.txt --layout short")
      == refused("the new 902 is in 2 separate parts: front, living {hint}")
    expect stacked_files("b") == original
  })
}

test "whatever fails, replace leaves the old layout or the new one" with scenarios {
  with_building(:tower, () => {
    check_all_or_nothing("replace b 101 open-plan.txt", reads: ["check b", "show b 101"])
  })
}

test "a layout never goes in at a placement that another command has changed" with scenarios {
  with_building(:stacked, () => {
    write_file("moved.txt", stacked.replace("12000,1500 mirror", "11900,1500 mirror"))
    check_concurrent("replace b 902 moved.txt", "replace b 902 catalog.txt --layout open")
  })
}
