import random
import ./format { square_meters }

// Packs a leaf, checks each entry, and returns the bytes that an entry took.
fn bytes_per_entry(relative: F64, absolute: F64, values: [F64]) -> Int {
  sheet = Sheet(32, 32, values + List.filled(1024 - values.size, 0.0))
  var tile = Tile.new()
  add_entries(edit tile, sheet, sheet.whole(), Allowance { relative, absolute })
  for at, value in values {
    packed = square_meters(tile.quanta_at(at / 32, at % 32))
    expect packed >= 0.0 and (packed - value).abs() <= max(absolute, relative * value)
  }

  tile.size() / 1024
}

test "a block that fails its check is stored more precisely" {
  values = List.filled_by(1024, i => 0.5 + F64(i) / 2099.0)
  for (relative, bytes) in [(1e-2, 1), (1e-3, 2), (1e-5, 3), (1e-9, 4), (0.0, 7)] {
    expect bytes_per_entry(relative, 1e-21, values) == bytes
  }
}

test "a peak that rounds up to a power of two still fits" {
  expect bytes_per_entry(0.01, 1e-21, [0.9999, 0.5]) == 1
  expect bytes_per_entry(1e-4, 1e-21, [0.9999999, 0.501]) == 2
}

test "the largest and the smallest exchanges can share a block" {
  expect bytes_per_entry(0.0, 1e-21, [1e7, 3e-21, 0.0, 5e-324, 1e-9]) == 12
}

test "entries of any size are within any allowance" (seed: u32) {
  var rng = random.new(seed)
  top = rng.between(-70, 23)
  values = List.filled_by(64, _ => rng.float().ldexp(top - rng.below(40)))
  _ = bytes_per_entry(rng.float().ldexp(-rng.below(60)), F64(1).ldexp(-rng.below(70)), values)
}
