fn leaf_at(row: Span, column: Span) -> Region { Region { row, column, rows: 32, columns: 32 } }

test "a header reads back as it was written" (shift: Shift, form: Form) {
  header = Header { region: Region { row: 992, column: 64, rows: 32, columns: 1024 }, shift, form }
  expect Header.read(header.bytes()) == header
}

test "blocks that cover the same entry add up, and the rest is zero" {
  var tile = Tile.new(), narrow = List.filled(1024, u8(0)), wide = List.filled(2048, u8(0))
  narrow[2 * 32 + 5] = 255
  wide.store_le16(2 * (2 * 32 + 5), 65_535)
  tile.add(Header { region: leaf_at(32, 64), shift: 80, form: :entries(1) }, narrow)
  tile.add(Header { region: leaf_at(32, 64), shift: 64, form: :entries(2) }, wide)

  expect tile.size() == 8 + 1024 + 8 + 2048
  expect square_meters(tile.quanta_at(34, 69)) == 255.0 * 256.0 + 65_535.0 / 256.0
  for (row, column) in [(37, 66), (2, 69), (34, 5), (66, 69), (34, 101)] {
    expect tile.quanta_at(row, column) == 0
  }
}

test "an entry of a block of patterns is the sum of their products" {
  var wide = List.filled(2 + 2 * 96, u8(0)), narrow = List.filled(2 + 96, u8(0)), tile = Tile.new()
  for (at, code) in [(0, 3), (1 + 40, 1000), (1 + 64 + 7, 2000)] {
    wide.store_le16(2 * at, u16(code))
  }

  narrow.store_le16(0, 500)
  narrow[2 + 40] = u8.wrap(-4)
  narrow[2 + 64 + 7] = 9
  region = Region { row: 0, column: 64, rows: 64, columns: 32 }
  tile.add(Header { region, shift: 1, form: :patterns(1, 1) }, wide + narrow)
  expect tile.quanta_at(40, 71) == 2 * (3 * 1000 * 2000 - 500 * 4 * 9)
  expect tile.quanta_at(41, 71) == 0
}
