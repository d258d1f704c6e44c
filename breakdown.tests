import sim
import ./heat_matrix { Allowance, Operator, Position, compress, packed }
import ./helpers { Texture, boom, one_percent, origin, rough_boom }

test "two distant clumps take a block of patterns between them, and entries for nearby leaves" {
  positions = List.filled_by(128, i => Position { ..origin, x: F64(i % 2) * 100.0 + F64(i) / 64.0 })
  bytes = compress(positions, one_percent, (_, _) => 0.75).breakdown()
  expect "{bytes}" == """
    entries           3,584 bytes in 14 blocks
    patterns          1,104 bytes in 7 blocks
    headers             712 bytes
    surfaces          3,072 bytes
    total             8,472 bytes
    """
}

test "the breakdown accounts for every byte that a copy of the operator takes" {
  operator = packed(rough_boom(200, each(Texture.all), 1.0, 1), one_percent, each(32, 64))
  var twin: Operator? = none
  allocated = sim.bytes_allocated(() => { twin = copy operator })
  expect twin?.breakdown().total_bytes() == allocated
  expect operator.breakdown().surface_bytes == 200 * 8 + 200 * 16
}

test "a table that's within the allowance of zero has no blocks" {
  bytes = packed(boom(100), Allowance { relative: 0.0, absolute: 1e-3 }).breakdown()
  expect bytes.entry_blocks == 0 and bytes.pattern_blocks == 0
}

test "a smooth table takes under a byte for each pair, and more if the allowance is tighter" {
  model = boom(600)
  loose = packed(model, one_percent, 256).breakdown()
  tight = packed(model, Allowance { ..one_percent, relative: 1e-4 }, 256).breakdown()
  expect loose.total_bytes() < 600 * 599 / 2 and loose.total_bytes() < tight.total_bytes()
}
