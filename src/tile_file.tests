import ./drawing

fn sample() -> Tile {
  drawing.parse("floor -1\ntile A\nroom r 0,0 0,4 -3,0\ndoor d 0,0 0,4 3,0").bake(_ => true)[0]
}

fn placed_sample(layout: TileName?) -> Tile {
  placement = Placement { at: Point { x: 7, y: -8 }, is_mirrored: true, turn: :three_quarters }
  Tile.bake("A", sample().mesh.polygons, Origin { placement, layout })
}

fn samples() -> List<Tile> { [sample(), placed_sample(none), placed_sample("L")] }

fn numbers(values: [Int]) -> List<u8> { values.flat_map(value => u32.wrap(value).le_bytes()) }

// Sales suites depend on these bytes, so a change here needs a new version.
test "a tile is written as FORMAT.md says" {
  expect encode(sample()) == concat([
    "WALK",
    numbers([1, 1]),
    "A",
    numbers([-1, 2]),
    numbers([0, 1]),
    "r",
    numbers([3, -3, 0, 0, 0, 0, 4]),
    numbers([1, 1, 0, 0, 0, 4, 4]),
    numbers([2, -3, 0, 0, 0, -3, 0, 0, 4]),
    numbers([1, 1]),
    "d",
    numbers([3, 0, 0, 3, 0, 0, 4]),
    numbers([1, 0, 0, 0, 0, 4, 4]),
    numbers([2, 0, 0, 3, 0, 0, 4, 3, 0]),
    numbers([0x5accf661]),
  ])
}

test "a placed tile is in version 2, with its placement and layout after its floor" {
  (plain, layout) = (encode(sample()), each("", "open"))
  var expected = concat([
    "WALK",
    numbers([2, 1]),
    "A",
    numbers([-1, 7, -8, 1, 270, layout.size]),
    layout,
    plain[17..plain.size - 4],
  ])
  expected.put_le32(crc.crc32(0, expected))
  expect encode(placed_sample(TileName.of(layout))) == expected
}

test "any placement reads back as it was written" (placement: Placement) {
  origin = Origin { placement, layout: TileName.of(each("", "open")) }
  tile = Tile.bake("A", sample().mesh.polygons, origin)
  expect decode(encode(tile)) == tile
}

test "a tile reads back as it was written" {
  expect decode(encode(sample())) == sample()
  expect decode_header(encode(sample())) == Header { name: "A", floor: -1 }
}

// What's wrong with the sample if it's written, with a good checksum, after this change.
fn damage_after(change: fn(edit List<Entry>)) -> Text {
  var entries = entries_of(sample())
  change(edit entries)
  _ = decode(write(Header { name: "A", floor: -1 }, entries)) catch damage { return "{damage}" }
  "none"
}

test "links and portals that don't match the corners are found" {
  expect damage_after(entries => entries[1].links.clear()) == "the link from d to r is missing"
  expect damage_after(entries => entries[0].links[0].width = 5)
    == "the link from r to d doesn't match their edges"
  expect damage_after(entries => entries[0].links[0].stretch = entries[0].portals[0])
    == "the link from r to d doesn't match their edges"
  expect damage_after(entries => entries[0].links[0].to = 2) == "it has an invalid neighbor"
  expect damage_after(entries => entries[0].links.push(entries[0].links[0]))
    == "it has an invalid order of links"
  expect damage_after(entries => entries[1].portals.truncate(1))
    == "the portals of d don't match its edges"
  expect damage_after(entries => entries.push(entries[0])) == "r overlaps r:2"
}

test "a file that's cut short or has a bit flipped is refused" {
  file = encode(samples()[each(0..3)])
  for size in 0..file.size { expect decode(file[..size]) fails _ }
  for bit in 0..file.size * 8 {
    var flipped = copy file
    flipped[bit / 8] ^= u8(1 << (bit % 8))
    expect decode(flipped) fails _
  }

  expect decode("floor 1") fails :not_a_tile
  expect decode(concat(["WALK", numbers([3])])) fails :unknown_version(3)
}

test "with a good checksum, a changed file is refused or is exactly some tile's" {
  file = encode(samples()[each(0..3)])
  for at in 0..file.size - checksum_size {
    for byte in [u8(0), 1, 2, 4, 'x', 0x7f, 0xff] {
      var changed = copy file[..file.size - checksum_size]
      changed[at] = byte
      changed.put_le32(crc.crc32(0, changed))
      tile = decode(changed) catch _ { continue }
      expect encode(tile) == changed
    }
  }
}
