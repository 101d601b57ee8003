test "a list may have CR LF, blank lines, repeats and no last newline" {
  expect decode("").is_empty()
  expect decode("102\r\n\r\n \t\n101\n102\n\nA.tile") == ["102", "101", "A.tile"]
  expect decode("\u{feff}101\r\n") == ["101"]
}

test "any other line has to be a tile's name" {
  line = each(" 102", "102 ", "102 103", "# retired", "../102", ".hidden", "-x", "é", "102\r103")
  expect decode("101\n\n{line}\n") fails BadList { line: 3 }
}

test "what bake writes is read back" (names: List<TileName>) {
  expect decode(encode(names)) == Set.of(names).keys()
}
