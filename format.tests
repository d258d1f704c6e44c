test "a set's leaves come out in order" {
  expect members(only(63) | only(0) | only(5)).list() == [0, 5, 63]
  expect members(0).count() == 0
}

test "blocks that cover the same entry add up, and the rest is zero" {
  var tile = Tile {}, codes = [[u8(0); 64]; 4]
  codes[1][4 * 5 + 2] = 255
  tile.layer(80).add_bytes(Place { row: 2, column: 4, weight: 3 }, codes)
  tile.layer(64).add_bytes(Place { row: 2, column: 4, weight: 7 }, codes)

  expect tile.layers.size == 2
  expect square_meters(tile.quanta_at(38, 69)) == 255.0 * (3.0 * 256.0 + 7.0 / 256.0)
  for (row, column) in [(37, 70), (6, 69), (38, 5), (54, 69), (38, 85)] {
    expect tile.quanta_at(row, column) == 0
  }
}

test "an entry of a block of patterns is the sum of their products" {
  var quads = List<Quad>.filled(3, [0; 64]), tile = Tile {}
  quads[1][4 * 8..4 * 9].copy_from([4, -24, -4, 0])
  quads[2][4 * 7..4 * 8].copy_from([8, -48, 9, 0])
  block = Block { rows: only(0) | only(2), columns: only(4), quads: 1, wide: 1 }
  tile.layer(1).add_patterns(block, [3, 3, 500, 0], quads)
  expect tile.quanta_at(40, 71) == 2 * (3 * 1000 * 2000 - 500 * 4 * 9)
  expect tile.quanta_at(41, 71) == 0 and tile.quanta_at(24, 71) == 0
}

test "words unpack as they were packed" (codes: WordCodes) {
  words = unpack_words(codes)
  expect words.all(line => line.all(word => word <= max_word)) and pack_words(words) == codes
}

test "turning masks swaps their rows and columns" (masks: Masks) {
  turned = turn_masks(masks)
  for i in 0..leaf_size {
    for j in 0..leaf_size { expect is_lit(turned, j, i) == is_lit(masks, i, j) }
  }
}
