import random

fn shuffled_grid(width: Size, height: Size) -> List<Position> {
  var rng = random.new(1)
  var grid =
    List.filled_by(width * height, i => Position { x: 5.0, y: F64(i % width), z: F64(i / width) })
  rng.shuffle(edit grid)
  grid
}

test "every surface gets exactly one slot" (count: u8, spread: u8) {
  var rng = random.new(count)
  positions =
    List.filled_by(count, _ => Position { x: F64(rng.below(Int(spread) + 1)), y: 0.0, z: 1.0 })
  expect order_by_position(positions).sorted() == List<Size>.filled_by(count, i => i)
}

test "each leaf of a shuffled grid is a compact patch" {
  grid = shuffled_grid(16, 32)
  for leaf in order_by_position(grid).chunks(leaf_size) {
    bounds = Bounds.around(leaf.map(surface => grid[surface]))
    expect (bounds.extent(:y), bounds.extent(:z)) == (3.0, 7.0)
  }
}

test "a line is put in order by leaves, even if the last one isn't full" {
  line = List.filled_by(100, i => Position { x: F64(99 - i), y: 0.0, z: 0.0 })
  for slot, surface in order_by_position(line) {
    expect (99 - surface) / leaf_size == slot / leaf_size
  }
}

test "groups are distant only if there's a gap between them" {
  line = List.filled_by(100, i => Position { x: 0.0, y: 0.0, z: F64(i) })
  expect are_distant(line[..32], line[64..]) and are_distant(line[64..], line[..32])
  expect not are_distant(line[..32], line[..32]) and not are_distant(line[..40], line[20..])
}
