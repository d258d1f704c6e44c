import random
import ./helpers

fn shuffled_grid(width: Size, height: Size) -> List<Position> {
  var rng = random.new(1)
  var grid =
    List.filled_by(width * height, i => Position { x: 5.0, y: F64(i % width), z: F64(i / width) })
  rng.shuffle(edit grid)
  grid
}

test "every surface gets exactly one slot" (count: u8, spread: u8) {
  var rng = random.new(count)
  positions =
    List.filled_by(count, _ => Position { x: F64(rng.below(Int(spread) + 1)), y: 0.0, z: 1.0 })
  expect group(positions, 64).order.sorted() == List<Size>.filled_by(count, i => i)
}

test "each leaf of a shuffled grid is a compact patch" {
  grid = shuffled_grid(16, 32)
  for leaf in group(grid, 1024).order.chunks(leaf_size) {
    bounds = Bounds.around(leaf.map(surface => grid[surface]))
    expect (bounds.extent(:y), bounds.extent(:z)) == (3.0, 3.0)
  }
}

test "a line is put in order by leaves, even if the last one isn't full" {
  line = List.filled_by(100, i => Position { x: F64(99 - i), y: 0.0, z: 0.0 })
  for slot, surface in group(line, 1024).order {
    expect (99 - surface) / leaf_size == slot / leaf_size
  }
}

test "patches are as few as they can be, and only the last has a short leaf" (count: u8) {
  size = each(1, 2, 4) * leaf_size
  line = List.filled_by(count, i => Position { x: F64(i * i), y: F64(i % 3), z: 0.0 })
  bounds = group(line, size).bounds
  expect bounds.size - 1 == line.size.ceil_div(size) and bounds.last() == line.size
  for at in 1..bounds.size {
    expect 0 < bounds[at] - bounds[at - 1] <= size and bounds[at - 1] % leaf_size == 0
  }
}

test "no patch goes round a corner" {
  corner = helpers.corner(25, turn: 0.3)
  groups = group(corner, 256)
  expect groups.order.sorted() == List<Size>.filled_by(corner.size, i => i)
  for number in 0..groups.patch_count() {
    patch = groups.patch(number)
    expect patch.all(surface => surface % 3 == patch[0] % 3)
  }
}

test "positions may be as far apart or as close as floats allow" {
  scale = each(0.0, 1e-320, 1e-160, 1e150, 1e307)
  far = helpers.corner(12, turn: 0.3).map(at => Position {
    x: (at.x - 6.0) * scale,
    y: (at.y - 6.0) * scale,
    z: (at.z - 6.0) * scale,
  })

  expect group(far, 64).order.sorted() == List<Size>.filled_by(far.size, i => i)
}
