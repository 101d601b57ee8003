import server/scenarios { CommandResult, run_command, write_file }
import ../main { refused, with_building }

test "show lists a tile's polygons and openings" with scenarios {
  with_building(:tower, () => {
    expect run_command("show b 102") == CommandResult {
      stdout: """
        tile 102 on floor 1
        door front-door 7000,1500 7800,1500 7800,1700 7000,1700
          800 wide to 102/studio, from 7000,1700 to 7800,1700
          800 wide to corridor-1/hall, from 7000,1500 to 7800,1500
        room studio 6000,1700 12000,1700 12000,5000 6000,5000
          800 wide to 102/front-door, from 7000,1700 to 7800,1700
          3000 wide to 102/studio:2, from 6000,5000 to 9000,5000
        room studio:2 6000,5000 9000,5000 9000,8000 6000,8000
          3000 wide to 102/studio, from 6000,5000 to 9000,5000

        """,
    }

    expect run_command("show b ../102") == refused("b has no tile named ../102")
    write_file("b/corridor-1.tile", "")
    expect run_command("show b 102") == refused("corridor-1.tile is damaged: it isn't a tile")
  })
}
