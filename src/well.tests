test "layers are read as a driller lists them" {
  expect parse_log("Clay 4.5,sand  12 m, ROCK 30.25, ").0 == [
    Layer { material: :clay, bottom: 450 },
    Layer { material: :sand, bottom: 1200 },
    Layer { material: :rock, bottom: 3025 },
  ]
}

test "notes that make no sense are refused" {
  expect parse_log(each("", " , ")) fails :empty
  expect parse_log("clay 4, mud 9") fails :unknown_material("mud")
  expect parse_log("clay 4,5") fails :unknown_material("5")
  expect parse_log(each("sand", "sand -1", "sand 4 rock 9", "sand 1.234")) fails :bad_depth(:sand)
  expect parse_log("sand 0") fails :not_deeper(_, 0)
  expect parse_log(each("clay 9, sand 4", "clay 9, sand 9")) fails :not_deeper(_, 900)
}

test "short, in any letter case, may follow the last layer" {
  layers: Layers = [Layer { material: :clay, bottom: 300 }, Layer { material: :sand, bottom: 1000 }]
  expect parse_log("clay 3, sand 10,{each("short", " SHORT ", " Short, ")}") == (layers, true)
  expect parse_log("clay 3, sand 10") == (layers, false)
}

test "short is refused alone, or earlier in the list" {
  expect parse_log(each("short", ", Short,")) fails :short_alone
  expect parse_log(
    each("short, clay 3", "clay 3, short, sand 10", "clay 3, short, short")
  ) fails :short_too_early
  expect parse_log("clay 3, short 10") fails :unknown_material("short")
}

test "layers read back as they were written" (layers: Layers, is_short: Bool) {
  expect parse_log(format_log(layers, is_short)) == (layers, is_short)
}
