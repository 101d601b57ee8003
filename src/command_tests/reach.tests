import server/scenarios { CommandResult, remove_file, run_command, write_file }
import ../main { refused, tile_bytes, with_building, with_drawings }

test "reach lists each room once, with its route" with scenarios {
  with_building(:tower, () => {
    to_hall = "corridor-1/hall -900-> 101/front-door -900-> 101/hall"
    to_living = "{to_hall} -1000-> 101/living-door -1000-> 101/living"
    expect run_command("reach b corridor-1/hall --width 800") == CommandResult {
      stdout: """
        101/hall: {to_hall}
        101/living: {to_living}
        102/studio: corridor-1/hall -800-> 102/front-door -800-> 102/studio
        balcony-101/deck: {to_living} -1200-> 101/balcony-door -1200-> balcony-101/deck
        corridor-1/hall: start
        5 of 6 rooms on this floor reachable at width 800

        """,
    }

    expect run_command("reach b 102/studio:2 --width 801").stdout
      == "102/studio: start\n1 of 6 rooms on this floor reachable at width 801\n"
  })
}

test "reach lists rooms as they were drawn, whichever polygon it enters them by" with scenarios {
  with_drawings(() => {
    write_file(
      "row.txt",
      """
        floor 1
        tile a
        room living 0,0 2,0 2,2 0,2
        room bath   4,0 6,0 6,2 4,2
        room living 2,0 4,0 4,2 2,2
        """,
    )
    expect run_command("bake b row.txt").exit_code == 0
    expect run_command("reach b a/bath --width 2").stdout == """
      a/living: a/bath -2-> a/living:2
      a/bath: start
      2 of 2 rooms on this floor reachable at width 2

      """
  })
}

test "a doorway across a seam counts whole, unless a wall touches the seam" with scenarios {
  with_building(:seams, () => {
    others = """
      103/bay: corridor/lobby -902-> 103/bay
      103/nook: corridor/lobby -902-> 103/nook
      corridor/lobby: start
      corridor/hall: corridor/lobby -1500-> corridor/hall
      """
    expect run_command("reach b corridor/lobby --width 900") == CommandResult {
      stdout: """
        101/living: corridor/lobby -1500-> corridor/hall -900-> 101/front -900-> 101/living
        {others}
        5 of 7 rooms on this floor reachable at width 900

        """,
    }

    expect run_command("reach b corridor/lobby --width 901")
      == CommandResult { stdout: "{others}\n4 of 7 rooms on this floor reachable at width 901\n" }
  })
}

test "a new layout changes what can be reached" with scenarios {
  with_building(:tower, () => {
    expect not run_command("reach b corridor-1/hall --width 900").stdout.contains("101/bath:")
    expect run_command("replace b 101 open-plan.txt").exit_code == 0
    routes = run_command("reach b balcony-101/deck --width 900").stdout
    to_living = "balcony-101/deck -2800-> 101/balcony-door -2800-> 101/living:2"
    expect routes.contains("101/living: {to_living}\n")
    expect routes.contains(
      "101/bath: {to_living} -3200-> 101/living -900-> 101/bath-door -900-> 101/bath\n"
    )
    expect routes.ends_with("4 of 5 rooms on this floor reachable at width 900\n")
  })
}

test "reach needs a real start, a width and sound tiles" with scenarios {
  with_building(:tower, () => {
    expect run_command("reach b hall --width 1")
      == refused("expected TILE/ROOM to start from, not hall")
    expect run_command("reach b 101/attic --width 1") == refused("101 has no room named attic")
    expect run_command("reach b 999/hall --width 1") == refused("b has no tile named 999")
    expect run_command("reach b 101/hall").exit_code == 2
    expect run_command("reach b 101/hall --width -1").exit_code == 2
    write_file("b/102.tile", tile_bytes("102")[..100])
    expect run_command("reach b 101/hall --width 1")
      == refused("102.tile is damaged: its checksum is wrong")
  })
}

test "reach goes round closed doors, and forgets them afterward" with scenarios {
  with_building(:doors, () => {
    to_kitchen = "101/hall -800-> 101/kitchen-door -800-> 101/kitchen"
    to_living = "101/hall -1000-> 101/living-door -1000-> 101/living"
    to_corridor = "101/hall -900-> 101/front:2 -900-> 101/front -900-> corridor/hall"
    expect run_command("reach b 101/hall --width 800 --closed 101/living-door") == CommandResult {
      stdout: """
        101/hall: start
        101/kitchen: {to_kitchen}
        101/living: {to_kitchen} -1200-> 101/slider -1200-> 101/living
        102/studio: {to_corridor} -900-> 102/front -900-> 102/studio
        corridor/hall: {to_corridor}
        5 of 5 rooms on this floor reachable at width 800

        """,
    }

    repeated = "--closed 101/living-door --closed 102/front --closed 101/living-door"
    expect run_command("reach b 101/hall --width 900 {repeated}") == CommandResult {
      stdout: """
        101/hall: start
        corridor/hall: {to_corridor}
        2 of 5 rooms on this floor reachable at width 900

        """,
    }

    expect run_command("reach b corridor/hall --width 0 --closed 101/front") == CommandResult {
      stdout: """
        102/studio: corridor/hall -900-> 102/front -900-> 102/studio
        corridor/hall: start
        2 of 5 rooms on this floor reachable at width 0

        """,
    }

    expect run_command("reach b 101/hall --width 900") == CommandResult {
      stdout: """
        101/hall: start
        101/kitchen: {to_living} -1200-> 101/slider -1200-> 101/kitchen
        101/living: {to_living}
        102/studio: {to_corridor} -900-> 102/front -900-> 102/studio
        corridor/hall: {to_corridor}
        5 of 5 rooms on this floor reachable at width 900

        """,
    }
  })
}

test "closing half of a double door narrows it, in just that tile of a layout" with scenarios {
  with_drawings(() => {
    write_file(
      "double.txt",
      """
        layout flat
        door left   0,0 600,0 600,200 0,200
        door right  600,0 1400,0 1400,200 600,200
        room living 0,200 3000,200 3000,3000 0,3000
        floor 1
        tile 101 at 0,1500 use flat
        tile 102 at 4000,1500 use flat
        tile corridor
        room hall 0,0 8000,0 8000,1500 0,1500
        """,
    )
    expect run_command("bake b double.txt").exit_code == 0
    others = """
      102/living: corridor/hall -1400-> 102/left -1400-> 102/living
      corridor/hall: start
      """
    expect run_command("reach b corridor/hall --width 800 --closed 101/left").stdout == """
      101/living: corridor/hall -800-> 101/right -800-> 101/living
      {others}
      3 of 3 rooms on this floor reachable at width 800

      """
    expect run_command("reach b corridor/hall --width 801 --closed 101/left").stdout
      == "{others}\n2 of 3 rooms on this floor reachable at width 801\n"
  })
}

test "reach reports the first value that isn't a door on the floor" with scenarios {
  with_building(:doors, () => {
    for value in [
      "101/kitchen", "101/cellar", "999/front", "201/front", "front", "101", "101/", "/front",
      "101/front:2", "101/front:1", "101/Front", "101/front/", "101/front,102/front",
    ] {
      closed = "--closed 101/slider --closed {value} --closed 101/attic"
      expect run_command("reach b 101/hall --width 900 {closed}")
        == refused("no door named {value} on this floor")
    }
  })
}

test "a walk can't start in any polygon of a closed door" with scenarios {
  start = each("101/front", "101/front:2")
  with_building(:doors, () => {
    expect run_command("reach b {start} --width 900 --closed 101/front")
      == refused("101/front is closed")
    expect run_command("reach b {start} --width 900 --closed 102/front").exit_code == 0
  })
}

test "a bad start or tile comes before an unknown door, and a closed start last" with scenarios {
  with_building(:doors, () => {
    options = "--width 900 --closed 101/front --closed front"
    expect run_command("reach b hall {options}")
      == refused("expected TILE/ROOM to start from, not hall")
    expect run_command("reach b 101/attic {options}") == refused("101 has no room named attic")
    expect run_command("reach b 101/front {options}")
      == refused("no door named front on this floor")
    remove_file("b/201.tile")
    expect run_command("reach b 101/front {options}") == refused("201.tile is missing")
  })
}

test "only reach takes --closed, and with one door each time" with scenarios {
  with_building(:doors, () => {
    for command in [
      "bake other doors.txt",
      "check b",
      "show b 101",
      "replace b 101 doors.txt",
      "options b 101 doors.txt",
    ] {
      expect run_command("{command} --closed 101/front").exit_code == 2
    }

    expect run_command("reach b 101/hall --width 1 --closed").exit_code == 2
    expect run_command("reach b 101/hall --width 1 --closed 101/front 102/front").exit_code == 2
  })
}
