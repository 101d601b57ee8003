import ./geometry { max_coordinate }

// Where 2,1 goes in a tile at 100,200.
fn moved(is_mirrored: Bool, turn: Turn) -> Text {
  placement = Placement { at: Point { x: 100, y: 200 }, is_mirrored, turn }
  "{placement.apply(Point { x: 2, y: 1 }) else panic("it's in range")}"
}

test moved {
  false, :unturned       => "102,201"
  false, :quarter        => "99,202"
  false, :half           => "98,199"
  false, :three_quarters => "101,198"
  true, :unturned        => "98,201"
  true, :quarter         => "99,198"
  true, :half            => "102,199"
  true, :three_quarters  => "101,202"
}

test "a point may be placed on the limit, but not past it" {
  (x, y) = each((1, 0), (-1, 0), (0, 1), (0, -1))
  placement = Placement { at: Point { x: x * (max_coordinate - 1), y: y * (max_coordinate - 1) } }
  expect placement.apply(Point { x, y }) == Point { x: x * max_coordinate, y: y * max_coordinate }
  expect placement.apply(Point { x: 2 * x, y: 2 * y }) is none
}
