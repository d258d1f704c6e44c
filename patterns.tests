import random
import ./format { square_meters }

// Fits 96 rows and 64 columns, and checks each entry. If there's a block, it returns its numbers of
// wide and narrow patterns.
fn fitted(allowance: Allowance, area: fn(Int, Int) -> F64) -> (Int, Int)? {
  sheet = Sheet(96, 64, List.filled_by(96 * 64, at => area(at / 64, at % 64)))
  whole = sheet.whole()
  var tile = Tile {}
  if not try_add_patterns(edit tile, Ladder(sheet.peak(whole)), sheet, whole, allowance, 2000) {
    expect tile.layers.is_empty()
    return none
  }

  layer = tile.layers[0]
  expect 64 * layer.quads.size <= 2000
  for row in 0..96 {
    for column, exact in sheet.line(whole, row) {
      packed = square_meters(tile.quanta_at(row, column))
      expect exact > 0.0 or packed == 0.0
      expect packed >= 0.0
        and (packed - exact).abs() <= max(allowance.absolute, allowance.relative * exact)
    }
  }

  wide = Int(layer.blocks[0].wide)
  (wide, layer.weights.count(weight => weight > 0) - 2 * wide)
}

fn within(relative: F64) -> Allowance { Allowance { relative, absolute: 1e-21 } }

fn falling(row: Int, column: Int) -> F64 { 1e-3 / F64(100 + row + column).powi(2) }

test "a product of a row and a column is one pattern, whose codes are as wide as they need to be" {
  expect fitted(within(0.1), (i, j) => F64((100 + i) * (100 + j)) * 1e-12) == (0, 1)
  expect fitted(within(0.001), (i, j) => F64((100 + i) * (100 + j)) * 1e-12) == (1, 0)
}

test "a smooth region takes only a few patterns" {
  expect fitted(within(0.001), falling) is some((wide, narrow)) and wide + narrow <= 4
}

test "the check finds one odd entry, wherever it is" {
  odd = (each(0, 1, 31, 32, 77, 95), each(0, 33, 63))
  expect fitted(within(0.01), (i, j) => falling(i, j) * if (i, j) == odd { 1.05 } else { 1.0 })
    is not none
}

test "noise, and an allowance finer than the codes, are refused" {
  var rng = random.new(1)
  expect fitted(within(0.01), (_, _) => rng.float()) is none
  expect fitted(within(1e-12), falling) is none
}

test "rows and columns of zeros stay zero" {
  expect fitted(within(0.01), (i, j) => if i % 5 == 0 or j > 50 { 0.0 } else { falling(i, j) })
    is not none
}

test "a corner of zeros stays zero, as where two groups share a flat panel" {
  expect fitted(within(0.01), (i, j) => if i % 3 == 0 and j > 40 { 0.0 } else { falling(i, j) })
    is not none
}
