import random
import ./helpers { corner }

test "the panels of a corner are told apart, whichever way it's turned" {
  positions = corner(30, turn: each(0.0, 0.7))
  expect labels(positions) == List<Size>.filled_by(positions.size, surface => surface % 3)
}

test "a cloud and a line have no panels" {
  var rng = random.new(1)
  cloud = List.filled_by(900, _ => Position { x: rng.float(), y: rng.float(), z: rng.float() })
  line = List.filled_by(900, i => Position { x: F64(i), y: F64(2 * i), z: 0.0 })
  expect labels(cloud).all(label => label == 0) and labels(line).all(label => label == 0)
}

test "a surface's neighbors are the nearest, and the first of any that tie" (seed: u32) {
  var rng = random.new(seed)
  side = rng.between(1, 8)
  positions = List.filled_by(rng.between(1, 60), _ => {
    Position { x: F64(rng.below(side)), y: F64(rng.below(side)), z: 0.0 }
  })

  all = List<Size>.filled_by(positions.size, surface => surface)
  for at, origin in positions {
    offsets = positions.map(other => other.minus(origin)).sorted_by(offset => offset.dot(offset))
    expect neighbors(at, all, positions) == offsets.first_items(neighbor_count)
  }
}
