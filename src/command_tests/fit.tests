// The rules on parts, neighbors and party walls, which `replace` and `options` both go by.
import server/scenarios { CommandResult, run_command, write_file }
import ../main { Sample, refused, tile_bytes, with_building, with_drawings }

fn expect_misfit(name: Str, request: Str, reason: Str) {
  original = tile_bytes(name)
  expect run_command("replace b {name} {request}") == refused("the new {name} {reason}")
  expect tile_bytes(name) == original
}

test "a layout with no front door doesn't fit, though the terrace is in the corridor's tile"
    with scenarios {
  with_building(:terraced, () => {
    expect run_command("options b 102 terraced.txt").stdout
      .contains("\nnofront: doesn't meet common/hall\nshell: doesn't meet common\n")
    expect_misfit(
      "102",
      "terraced.txt --layout nofront",
      "doesn't meet common/hall (--allow-disconnect accepts that)",
    )
    expect run_command("replace b 102 terraced.txt --layout nofront --allow-disconnect")
      == CommandResult {
        stdout: """
          replaced 102
            102/back meets common/terrace, 1200 wide
            no longer meets common/hall

          """,
      }
  })
}

// The hall meets z before pier, and pier's parts in the opposite order to that of their first
// polygons.
test "a tile's lost parts come together and in drawn order, each by its first polygon"
    with scenarios {
  with_drawings(() => {
    write_file(
      "pier.txt",
      """
        floor 1
        tile hall at 0,0
        room r 0,0 3,0 3,1 0,1
        room r 3,0 5,0 5,1 3,1
        room r 5,0 7,0 7,1 5,1
        tile z
        room r 0,1 1,1 1,2 0,2
        tile pier
        door gate 6,2 7,2 7,3 6,3
        room bench 4,1 5,1 5,2 4,2
        room steps 6,1 7,1 7,2 6,2
        room deck 3,-1 7,-1 7,0 3,0
        layout low
        room r 3,0 7,0 3,1
        """,
    )
    expect run_command("bake b pier.txt").exit_code == 0
    expect run_command("options b hall pier.txt").stdout
      == "low: doesn't meet pier/gate, pier/bench, z\n"
    expect_misfit(
      "hall",
      "pier.txt --layout low",
      "doesn't meet z or pier/gate or pier/bench (--allow-disconnect accepts that)",
    )
  })
}

test "replace refuses a layout whose front door stops short, unless that's allowed" with scenarios {
  with_building(:seams, () => {
    write_file(
      "short.txt",
      """
        floor 1
        tile 101
        door front  5600,1500 6500,1500 6500,1699 5600,1699
        room living 4000,1700 8000,1700 8000,5000 4000,5000
        """,
    )
    (original, parts) = (tile_bytes("101"), "101 is in 2 separate parts: front, living")
    expect run_command("replace b 101 short.txt")
      == refused("the new {parts} (--allow-disconnect accepts that)")
    expect tile_bytes("101") == original

    expect run_command("replace b 101 short.txt --allow-disconnect") == CommandResult {
      stdout: """
        replaced 101
          101/front meets corridor/hall, 400 wide
          101/front meets corridor/hall:2, 500 wide
        note: {parts}

        """,
    }

    expect run_command("check b")
      == CommandResult { stdout: "checked 4 tiles, 10 polygons and 10 links\nnote: {parts}\n" }
  })
}

test "a layout with no way into one of its parts doesn't fit a tile that's in parts"
    with scenarios {
  with_building(:terraced, () => {
    answers = run_command("options b 103 terraced.txt").stdout
    expect answers.starts_with("classic: fits\nstore: fits\n")
    expect answers.contains("\nshort: cuts off living\nsealed: cuts off store\n")
    expect_misfit(
      "103",
      "terraced.txt --layout short",
      "cuts off living (--allow-disconnect accepts that)",
    )
    expect run_command("replace b 103 terraced.txt --layout short --allow-disconnect")
      == CommandResult {
        stdout: """
          replaced 103
            103/front meets common/hall, 900 wide
            103/back meets common/terrace, 1200 wide
          note: 103 is in 2 separate parts: front, living

          """,
      }
  })
}

test "a layout that takes out a party wall doesn't fit" with scenarios {
  with_building(:terraced, () => {
    expect run_command("options b 102 terraced.txt") == CommandResult {
      stdout: """
        classic: fits
        store: in 2 separate parts
        nofront: doesn't meet common/hall
        shell: doesn't meet common
        short: in 2 separate parts
        sealed: in 2 separate parts
        wide: opens into 101, 103
        adjoining: fits

        """,
    }

    expect run_command("options b 103 terraced.txt") == CommandResult {
      stdout: """
        classic: fits
        store: fits
        nofront: doesn't meet common/hall
        shell: doesn't meet common
        short: cuts off living
        sealed: cuts off store
        wide: opens into 102
        adjoining: fits

        """,
    }
  })
}

test "only --allow-join lets a party wall go, and it excuses nothing else" with scenarios {
  with_building(:terraced, () => {
    expect_misfit(
      "103",
      "terraced.txt --layout short --allow-join",
      "cuts off living (--allow-disconnect accepts that)",
    )
    for request in ["--layout wide", "--layout wide --allow-disconnect"] {
      expect_misfit(
        "102",
        "terraced.txt {request}",
        "opens into 101, 103 (--allow-join accepts that)",
      )
    }

    expect run_command("replace b 102 terraced.txt --layout wide --allow-join") == CommandResult {
      stdout: """
        replaced 102
          102/front meets common/hall, 900 wide
          102/living meets 101/living, 5800 wide
          102/living meets 103/living, 5800 wide
          102/back meets common/terrace, 1200 wide

        """,
    }

    // Now 101 already meets 102.
    expect run_command("replace b 101 terraced.txt --layout nofront --allow-disconnect")
      == CommandResult {
        stdout: """
          replaced 101
            101/living meets 102/living, 5800 wide
            101/back meets common/terrace, 1200 wide
            no longer meets common/hall

          """,
      }
  })
}

// The hall meets them in the opposite order.
test "each tile that a layout opens into is named once, in the order of their files"
    with scenarios {
  with_drawings(() => {
    row = """
      layout pair
      room left 0,0 1,0 1,1 0,1
      room right 1,0 2,0 2,1 1,1
      floor 1
      tile b at 0,0 use pair
      tile a at 2,0 use pair
      tile a-1 at 4,0 use pair
      tile Z at 6,0 use pair
      tile hall at 0,-2 use strip
      layout strip
      room r 0,0 2,0 2,1 0,1
      room r 2,0 4,0 4,1 2,1
      room r 4,0 6,0 6,1 4,1
      room r 6,0 8,0 8,1 6,1
      """
    write_file("apart.txt", row)
    write_file("joined.txt", row.replace("at 0,-2", "at 0,-1"))
    expect run_command("bake b apart.txt").exit_code == 0
    expect_misfit("hall", "joined.txt", "opens into Z, a-1, a, b (--allow-join accepts that)")
  })
}

test "options and replace each have their own words and order for what's lost or overlapped"
    with scenarios {
  with_building(:balconies, () => {
    expect run_command("options b 102 balconies.txt") == CommandResult {
      stdout: """
        classic: fits
        plain: doesn't meet balconies
        annex: doesn't meet balconies/east, balconies/west, corridor
        wide: overlaps 101, 103
        bay: overlaps 103

        """,
    }

    expect_misfit(
      "102",
      "balconies.txt --layout annex --allow-join",
      "doesn't meet corridor or balconies/east or balconies/west (--allow-disconnect accepts that)",
    )
    expect run_command("replace b 102 balconies.txt --layout annex --allow-disconnect --allow-join")
      == CommandResult {
        stdout: """
          replaced 102
            102/living meets 101/living, 5800 wide
            102/middle meets balconies/middle, 1000 wide
            no longer meets corridor
            no longer meets balconies/east
            no longer meets balconies/west

          """,
      }
  })
}

test "nothing excuses an overlap or another floor" with scenarios {
  with_building(:balconies, () => {
    write_file(
      "upstairs.txt",
      """
        floor 2
        tile 102 at 6000,1500
        door front 1000,0 1900,0 1900,200 1000,200
        room living 0,200 5800,200 5800,6000 0,6000
        """,
    )
    expect run_command("replace b 102 balconies.txt --layout bay --allow-disconnect --allow-join")
      == refused("102/living overlaps 103/living")
    expect run_command("replace b 102 upstairs.txt --allow-disconnect")
      == refused("102 is on floor 1, not floor 2")
  })
}

// README.md gives this as a limit.
test "a present part needn't be matched, so a store and a shed let a door stop short"
    with scenarios {
  with_building(:terraced, () => {
    shed = "room shed 4200,5000 5800,5000 5800,6200 4200,6200"
    write_file(
      "shed.txt",
      Sample.terraced.drawing.replace("layout store\n", "layout store\n{shed}\n"),
    )
    expect run_command("bake c shed.txt").exit_code == 0
    expect run_command("options c 103 shed.txt").stdout.contains("\nshort: fits\n")
    expect run_command("replace c 103 shed.txt --layout short").exit_code == 0
    routes = run_command("reach c common/hall --width 0 --closed 101/front --closed 102/front")
    expect routes.stdout == "common/hall: start\n1 of 5 rooms on this floor reachable at width 0\n"
  })
}
