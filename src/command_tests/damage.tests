// What every command does when a tile or the list is damaged or lost.
import crc
import server/scenarios {
  CommandResult, read_file, read_file_bytes, remove_file, run_command, write_file,
}
import ../main { floor_commands, other_tiles, refused, tile_bytes, tower_tiles, with_building }

// The last number before the checksum is a coordinate of a portal.
fn with_portal_moved(file: [u8]) -> List<u8> {
  var changed = copy file[..file.size - 4]
  changed[changed.size - 4] ^= 1
  changed.put_le32(crc.crc32(0, changed))
  changed
}

test "damage stops every command that needs the tile, until it's copied in afresh" with scenarios {
  (name, has_good_checksum) = (each("101", "corridor-1", "201"), each(false, true))
  with_building(:tower, () => {
    good = tile_bytes(name)
    write_file(
      "b/{name}.tile",
      if has_good_checksum { with_portal_moved(good) } else { good[..99] },
    )
    files = other_tiles() + [tile_bytes("101")]
    expect run_command("check b").exit_code == 1

    // Only the header and checksum of a tile on another floor are looked at.
    for command in floor_commands("101") {
      outcome = run_command(command)
      if name != "201" or not has_good_checksum {
        expect outcome.exit_code == 1 and outcome.stdout == ""
        expect outcome.stderr.starts_with("walkthrough: {name}.tile is damaged: ")
      } else if command.starts_with("options") {
        expect outcome == refused("101 has no placement")  // So its floor was loaded.
      } else {
        expect outcome.exit_code == 0
      }
    }

    expect other_tiles() + [tile_bytes("101")] == files
    expect run_command("bake spare tower.txt").exit_code == 0
    write_file("b/{name}.tile", read_file_bytes("spare/{name}.tile") else panic("it was baked"))
    expect run_command("check b").exit_code == 0
  })
}

test "an apartment whose file holds a tile of another floor isn't just left out" with scenarios {
  with_building(:tower, () => {
    write_file("b/101.tile", tile_bytes("201"))
    write_file("both.txt", "floor 1\ntile 102\nroom r 0,1500 12000,1500 12000,8000 0,8000")
    for command in ["reach b corridor-1/hall --width 800", "replace b 102 both.txt"] {
      expect run_command(command) == refused("101.tile is damaged: it holds the tile 201")
    }
  })
}

// The other tiles' files, and this one's own when it's cut short, doubled or has a new floor.
fn mishaps_of(name: Str) -> List<List<u8>> {
  good = tile_bytes(name)
  var moved = copy good
  moved[12 + name.size] ^= 3
  others = tower_tiles.filter(other => other != name).map(other => tile_bytes(other))
  others + [[], good[..good.size - 1], good + good, moved]
}

test "whatever happens to any tile's file, every command reports it as check does" with scenarios {
  name = tower_tiles[each(0..tower_tiles.size)]
  with_building(:tower, () => {
    for file in mishaps_of(name) {
      write_file("b/{name}.tile", file)
      files = tower_tiles.map(tile => tile_bytes(tile))
      (complaint, _) = run_command("check b").stderr.cut('\n')
      expect complaint.starts_with("walkthrough: {name}.tile is damaged: ")
      for command in floor_commands("101", "open-plan.txt") + floor_commands("102") {
        expect run_command(command) == CommandResult { exit_code: 1, stderr: "{complaint}\n" }
      }

      expect tower_tiles.map(tile => tile_bytes(tile)) == files
    }
  })
}

test "a building that was copied without one of its tiles is refused" with scenarios {
  with_building(:tower, () => {
    expect read_file("b/tiles.txt") == "corridor-1\n101\nbalcony-101\n102\ncorridor-2\n201\n"
    remove_file("b/102.tile")
    expect run_command("reach b corridor-1/hall --width 1") == refused("102.tile is missing")
    expect run_command("check b") == CommandResult {
      exit_code: 1,
      stderr: "walkthrough: 102.tile is missing\nwalkthrough: missing tiles: 1 of 6\n",
    }
  })
}

// Whether each of the tower's tiles is in the list, and what has become of its file.
type Fate = kept | lost | emptied
data Entry { is_listed: Bool, fate: Fate }

test "any listed tile that's lost stops every command, and check names it" (
  entries: [Entry; 6],
  asked: u8,
) with scenarios {
  with_building(:tower, () => {
    var list = "", missing = List<Text>(), damaged = List<Text>()
    for at, name in tower_tiles {
      if entries[at].is_listed { list.add("{name}\n{name}\r\n\n") }
      match entries[at].fate {
        :kept => {}
        :lost => {
          remove_file("b/{name}.tile")
          if entries[at].is_listed { missing.push("walkthrough: {name}.tile is missing") }
        }
        :emptied => {
          write_file("b/{name}.tile", "")
          damaged.push("walkthrough: {name}.tile is damaged: it isn't a tile")
        }
      }
    }

    write_file("b/tiles.txt", list)
    name = tower_tiles[Int(asked) % 6]
    commands = floor_commands(name)
    files = tower_tiles.map(tile => read_file_bytes("b/{tile}.tile"))
    (checked, outcomes) = (run_command("check b"), commands.map(command => run_command(command)))
    expect tower_tiles.map(tile => read_file_bytes("b/{tile}.tile")) == files
    expect read_file("b/tiles.txt") == list

    if missing.first() is some(first) {
      expect checked.exit_code == 1 and checked.stdout == ""
      complaints = checked.stderr.lines().map(line => "{line}")
      expect complaints[..complaints.size - 1] == missing + damaged.sorted()
      expect outcomes.all(outcome => outcome == CommandResult { exit_code: 1, stderr: "{first}\n" })
    } else {
      // Otherwise the list makes no difference, except to check's note on it.
      remove_file("b/tiles.txt")
      expect without_note_on_list(run_command("check b")) == without_note_on_list(checked)
      expect commands.map(command => run_command(command)) == outcomes
      expect read_file("b/tiles.txt") is none
    }
  })
}

fn without_note_on_list(outcome: CommandResult) -> CommandResult {
  lines = outcome.stdout.split('\n').filter(line => not line.starts_with("note: tiles.txt lists "))
  CommandResult { ..outcome, stdout: lines.join("\n") }
}

type Repeats = Int where 0 <= it <= 3

test "whenever a tile could be lost unnoticed, check says so, and no other command does" (
  repeats: [Repeats; 6],
  has_list: Bool,
) with scenarios {
  with_building(:tower, () => {
    commands = floor_commands("101")
    outcomes = commands.map(command => run_command(command))
    write_file(
      "b/tiles.txt",
      List.filled_by(6, at => "{tower_tiles[at]}\r\n\n".repeat(repeats[at])).join(""),
    )
    if not has_list { remove_file("b/tiles.txt") }

    var noticed = 0
    for name in tower_tiles {
      file = tile_bytes(name)
      remove_file("b/{name}.tile")
      if run_command("check b").exit_code != 0 { noticed += 1 }
      write_file("b/{name}.tile", file)
    }

    var stdout = "checked 6 tiles, 15 polygons and 13 links\n"
    if noticed < 6 {
      stdout.add(
        "note: tiles.txt lists {noticed} of 6 tiles, so a missing one could go unnoticed\n"
      )
    }

    expect run_command("check b") == CommandResult { stdout }
    expect commands.map(command => run_command(command)) == outcomes
  })
}

test "a bad line in the list stops every command" with scenarios {
  with_building(:tower, () => {
    original = tile_bytes("101")
    for line in [copy "102 # sold".bytes, [0xff]] {
      write_file("b/tiles.txt", concat(["101\n", line]))
      for command in floor_commands("101", "open-plan.txt") + ["check b"] {
        expect run_command(command) == refused(
          "tiles.txt:2: a tile's name has only A-Z a-z 0-9 _ . - and can't start with . or -"
        )
      }
    }

    expect tile_bytes("101") == original
  })
}
