import random
import ./helpers { corner }

test "the panels of a corner are told apart, whichever way it's turned" {
  positions = corner(30, turn: each(0.0, 0.7))
  expect labels(positions) == List<Size>.filled_by(positions.size, surface => surface % 3)
}

test "a cloud and a line have no panels" {
  var rng = random.new(1)
  cloud = List.filled_by(900, _ => Position { x: rng.float(), y: rng.float(), z: rng.float() })
  line = List.filled_by(900, i => Position { x: F64(i), y: F64(2 * i), z: 0.0 })
  expect labels(cloud).all(label => label == 0) and labels(line).all(label => label == 0)
}
