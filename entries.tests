import random
import ./allowance { Allowance }
import ./format { square_meters }
import ./helpers { expect_allowed }

// Packs a leaf, checks each entry, and returns the bytes that an entry took, rounded up.
fn bytes_per_entry(relative: F64, absolute: F64, values: [F64]) -> Int {
  var leaf = [[0.0; leaf_size]; leaf_size], tile = Tile {}
  for at, value in values { leaf[at / leaf_size][at % leaf_size] = value }
  allowed = Allowance { relative, absolute }
  check = allowed.for_packer<F64>()
  add_entries(edit tile, Ladder.for_entries(values.max() else 0.0), 0, 0, leaf, check)
  for at in 0..leaf_size * leaf_size {
    packed = square_meters(tile.quanta_at(at / leaf_size, at % leaf_size))
    expect_allowed(packed, values.get(at) else 0.0, allowed)
  }

  tile.layers.sum(layer => layer.byte_codes.size + 2 * layer.word_codes.size)
}

test "a block that fails its check is stored more precisely" {
  values = List.filled_by(256, i => 0.5 + F64(4 * i) / 2099.0)
  for (relative, bytes) in [(1e-2, 1), (1e-3, 2), (1e-5, 3), (1e-9, 4), (0.0, 7)] {
    expect bytes_per_entry(relative, 1e-21, values) == bytes
  }
}

test "a peak that rounds up to a power of two still fits" {
  expect bytes_per_entry(0.01, 1e-21, [0.9999, 0.5]) == 1
  expect bytes_per_entry(1e-4, 1e-21, [0.9999999, 0.501]) == 2
}

test "the largest and the smallest exchanges can share a block" {
  expect bytes_per_entry(0.0, 1e-21, [1e7, 3e-21, 0.0, 5e-324, 1e-9]) == 8
}

test "entries of any size are within any allowance" (seed: u32) {
  var rng = random.new(seed)
  top = rng.between(-70, 23)
  values = List.filled_by(64, _ => rng.float().ldexp(top - rng.below(40)))
  _ = bytes_per_entry(rng.float().ldexp(-rng.below(60)), F64(1).ldexp(-rng.below(70)), values)
}

// The allowance is absolute, and is about the spacing of the floats near the entries.
fn pack_within_a_spacing(seed: Int, count: Size) {
  var rng = random.new(seed)
  top = rng.between(-10, 23)
  values = List.filled_by(count, _ => (1.0 + rng.float()).ldexp(top - 1 - rng.below(3)))
  _ = bytes_per_entry(0.0, (0.5 + 2.0 * rng.float()).ldexp(top - 54), values)
}

test "an allowance of one float's spacing holds once the entries are floats again" (seed: u32) {
  pack_within_a_spacing(seed, each(2, 16))
}

test "an entry that would be rounded out of its allowance as it's read is stored more precisely" {
  pack_within_a_spacing(8, 16)
}

test "a leaf that's too large for its ladder is a failure, and not a panic" {
  var tile = Tile {}
  (leaf, check) =
    ([[1.0; leaf_size]; leaf_size], Allowance { relative: 0.01, absolute: 1e-21 }.for_packer<F64>())
  expect add_entries(edit tile, Ladder.for_entries(0.75), 0, 0, leaf, check) fails DoesNotFit {}
}
