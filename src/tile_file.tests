import ./drawing

fn sample() -> Tile {
  drawing.parse("floor -1\ntile A\nroom r 0,0 0,4 -3,0\ndoor d 0,0 0,4 3,0")[0].bake()
}

fn numbers(values: [Int]) -> List<u8> { values.flat_map(value => u32.wrap(value).le_bytes()) }

// Sales suites depend on these bytes, so a change here needs a new version.
test "a tile is written as FORMAT.md says" {
  expect encode(sample()) == concat([
    "WALK",
    numbers([1, 1]),
    "A",
    numbers([-1, 2]),
    numbers([0, 1]),
    "r",
    numbers([3, -3, 0, 0, 0, 0, 4]),
    numbers([1, 1, 0, 0, 0, 4, 4]),
    numbers([2, -3, 0, 0, 0, -3, 0, 0, 4]),
    numbers([1, 1]),
    "d",
    numbers([3, 0, 0, 3, 0, 0, 4]),
    numbers([1, 0, 0, 0, 0, 4, 4]),
    numbers([2, 0, 0, 3, 0, 0, 4, 3, 0]),
    numbers([0x5accf661]),
  ])
}
