import random
import ./allowance { Allowance }
import ./format { square_meters }
import ./helpers { expect_allowed, falling }

// Fits 96 rows and 64 columns, and checks each entry. If there's a block, it returns its numbers of
// wide and narrow patterns.
fn fitted(allowance: Allowance, area: fn(Int, Int) -> F64) -> (Int, Int)? {
  (rows, columns) = (List<Size>.filled_by(96, i => i), List<Size>.filled_by(64, j => 96 + j))
  areas = List.filled_by(96 * 64, at => area(at / 64, at % 64))
  sheet = Sheet<F64>.read(rows, columns, false, 1e7, (a, b) => areas[64 * a + b - 96])
  whole = Region { rows: 0b11_1111, columns: 0b1111 }
  var tile = Tile {}
  if not try_add_patterns(
    edit tile,
    Ladder.for_patterns(96.0 * sheet.peak()),
    sheet,
    whole,
    allowance.for_packer<F64>(),
    3,
  ) {
    expect tile.layers.is_empty()
    return none
  }

  layer = tile.layers[0]
  expect layer.blocks[0].quads <= 3
  for at, exact in areas {
    expect_allowed(square_meters(tile.quanta_at(at / 64, at % 64)), exact, allowance)
  }

  wide = Int(layer.blocks[0].wide)
  (wide, layer.weights.count(weight => weight > 0) - 2 * wide)
}

fn within(relative: F64) -> Allowance { Allowance { relative, absolute: 1e-21 } }

test "a product of a row and a column is one pattern, whose codes are as wide as they need to be" {
  expect fitted(within(0.1), (i, j) => F64((100 + i) * (100 + j)) * 1e-12) == (0, 1)
  expect fitted(within(0.001), (i, j) => F64((100 + i) * (100 + j)) * 1e-12) == (1, 0)
}

test "a smooth region takes only a few patterns" {
  expect fitted(within(0.001), falling) is some((wide, narrow)) and wide + narrow <= 4
}

test "the check finds one odd entry, wherever it is" {
  odd = (each(0, 1, 31, 32, 77, 95), each(0, 33, 63))
  expect fitted(within(0.01), (i, j) => falling(i, j) * if (i, j) == odd { 1.05 } else { 1.0 })
    is not none
}

test "one zero stays exactly zero, wherever it is" {
  odd = (each(0, 1, 31, 32, 77, 95), each(0, 33, 63))
  allowance = Allowance { relative: 0.01, absolute: 1e-10 }
  expect fitted(allowance, (i, j) => if (i, j) == odd { 0.0 } else { falling(i, j) }) is not none
}

test "noise, and an allowance finer than the codes, are refused" {
  var rng = random.new(1)
  expect fitted(within(0.01), (_, _) => rng.float()) is none
  expect fitted(within(1e-12), falling) is none
}

test "entries far below the absolute allowance don't come out negative" {
  (allowance, width) = (Allowance { relative: 0.01, absolute: 1e-9 }, each(1000.0, 3000.0, 9000.0))
  _ = fitted(allowance, (i, j) => 1e-6 * (-F64((i + j) * (i + j)) / width).exp())
}
