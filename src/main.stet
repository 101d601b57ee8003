import cli
import error
import io
import system
import ./commands { Refusal }
import ./folder { Damaged, Missing }
import ./slot { Allowed }
import ./tile_list { BadList }

// No other command changes a file.
claim never uses files except [
  files.read,
  io.Folder.open_to_edit,
  io.Folder.lock,
  commands.bake,
  commands.replace_tile,
]

// Bakes apartment floors into linked tiles of walkable polygons.
type Command =
  | bake(building: cli.File, drawing: cli.File)  // write a new folder of tiles from a drawing
  | check(building: cli.File)                    // validate every tile and link
  | show(building: cli.File, tile: Text)         // list the polygons of a tile, and their openings
  // swap a tile for its layout in a drawing
  | replace(building: cli.File, tile: Text, drawing: cli.File, ReplaceOptions)
  // say which of a drawing's layouts would fit a placed tile
  | options(building: cli.File, tile: Text, drawing: cli.File)
  // list the rooms that can be reached from FROM, such as 101/hall, with a route to each
  | reach(building: cli.File, from: Text, ReachOptions)

data ReplaceOptions {
  layout: Text?,           // use this layout of the drawing, at the placement that the tile has now
  allow_disconnect: Bool,  // accept a layout that loses a neighbor, has more parts or cuts one off
  allow_join: Bool,        // accept a layout that opens into a tile that the old one doesn't meet
}

ReplaceOptions is cli.Cli { layout as "--layout NAME" }

type Width = Int where it >= 0, "can't be negative"

data ReachOptions {
  width: Width,        // use only openings that are at least this wide
  closed: List<Text>,  // treat this door as a wall
}

ReachOptions is cli.Cli { closed as "--closed TILE/DOOR" }

Command is cli.Cli

fn run(command: Command) {
  // No command succeeds on a building that lacks a listed tile. `bake` only makes a new one.
  claim if succeeds {
    match command {
      :bake(_, _) => true
      :check(building)
        | :show(building, _)
        | :replace(building, _, _, _)
        | :options(building, _, _)
        | :reach(building, _, _) => folder.lacked_no_tile(building.path())
    }
  }

  match command {
    :bake(building, drawing) => commands.bake(building.path(), drawing.path())
    :check(building) => commands.check(building.path())
    :show(building, tile) => commands.show(building.path(), tile)
    :replace(building, tile, drawing, options) => {
      commands.replace_tile(building.path(), tile, drawing.path(), options.layout, Allowed {
        disconnect: options.allow_disconnect,
        join: options.allow_join,
      })
    }
    :options(building, tile, drawing) => commands.options(building.path(), tile, drawing.path())
    :reach(building, from, options) => {
      commands.reach(building.path(), from, options.width, options.closed)
    }
  }
}

fn stop(exit_code: u8, message: Str) -> u8 {
  io.report(exit_code, "walkthrough: {system.unquoted_line(message)}")
}

fn main() -> u8 {
  command = cli.read<Command>("walkthrough") catch e { return cli.report(e) }
  run(command) catch failure {
    return match failure {
      Refusal(refusal) => stop(1, refusal.message)
      Damaged(damaged) => stop(1, "{damaged}")
      Missing(missing) => stop(1, "{missing}")
      BadList(bad) => stop(1, "{bad}")
      io.Error(e) => stop(2, e.unquoted())
      error.Error(e) => stop(2, e.operator_message())
    }
  }

  0
}
