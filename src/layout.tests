import ./drawing
import ./polygon { OutOfRange }

// Its openings are slanted, so their widths are rounded. The shed only touches it at a corner.
const slanted = """
  layout slanted
  room lobby -2000,0 0,0 0,1500 -500,1500
  room lobby 0,700 900,700 0,1500
  room bay   -1500,500 -1182,818 -2182,1818 -2500,1500
  door nook  -1182,818 -862,1138 -1862,2138 -2182,1818
  room shed  0,0 5,-9 9,-5
  """

test "wherever a layout is placed, it has the same links and widths" (
  floor: Floor,
  placement: Placement,
) {
  layout = drawing.parse(slanted).layouts.values()[0]
  tile = layout.place("101", floor, placement) catch OutOfRange(_) {
    expect max(placement.at.x.abs(), placement.at.y.abs()) > 1_000_000_000 - 2500
    return
  }

  expect List.filled_by(5, from => tile.links(from).map(link => "{link.to}:{link.width}").join(" "))
    == ["1:800 2:449 3:452", "0:800", "0:449 3:1414", "0:452 2:1414", ""]
  expect tile.floor == floor and tile.origin == Origin { placement, layout: "slanted" }
}
