// The text of tiles.txt, which names the tiles that a building has to have. People edit it by hand.
import ./tile { TileName }

pub const file = "tiles.txt"

pub data BadList { line: Int }

pub BadList is Shown {
  fn text(self) -> Text { "{file}:{@line}: a tile's {tile.name_rule}" }
}

pub fn encode(names: [TileName]) -> Text { names.map(name => "{name}\n").join("") }

// Each name once, in the order of the list.
pub fn decode(text: Str) -> List<TileName> {
  // No line is passed over, unless it's blank.
  claim if succeeds {
    every line in text.lines() {
      line.is_blank() or any name in result { name == line }
    }
  }

  var names = Set<TileName>()
  for index, line in text.lines() {
    if line.is_blank() { continue }

    names.add(TileName.of(line) else fail BadList { line: index + 1 })
  }

  names.keys()
}
