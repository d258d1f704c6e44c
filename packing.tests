import ./format { square_meters }
import ./helpers { expect_allowed }
import ./position { Position }

// Packs 96 rows against 64 columns that are `apart`, and checks each entry. Returns the numbers of
// leaves that are stored by themselves, and of blocks of patterns.
fn packed(apart: F64, area: pure fn(Int, Int) -> F64, absolute: F64 = 1e-21) -> (Size, Size) {
  (rows, columns) = (List<Size>.filled_by(96, i => i), List<Size>.filled_by(64, j => 96 + j))
  sheet = Sheet<F32>.read(rows, columns, false, 1e7, (a, b) => area(a, b - 96))
  allowed = Allowance { relative: 0.01, absolute }
  tile = pack(sheet, List.filled(6, box_at(0.0)), List.filled(4, box_at(apart)), allowed)
  for i in 0..96 {
    for j in 0..64 {
      expect_allowed(square_meters(tile.quanta_at(i, j)), area(i, j), allowed)
    }
  }

  (
    tile.layers.sum(
      layer => layer.byte_codes.size + layer.word_codes.size + layer.shaded_codes.size
    ),
    tile.layers.sum(layer => layer.blocks.size),
  )
}

fn box_at(x: F64) -> Bounds {
  Bounds.around([Position { x, y: 0.0, z: 0.0 }, Position { x: x + 1.0, y: 0.0, z: 0.0 }])
}

fn falling(row: Int, column: Int) -> F64 { 1e-3 / F64(100 + row + column).powi(2) }

test "a smooth tile is one block of patterns, unless its groups are nearby" {
  expect packed(5.0, falling) == (0, 1)
  expect packed(1.0, falling) == (24, 0)
}

test "only the leaves that a shadow's edge crosses are stored by themselves" {
  expect packed(5.0, (i, j) => if 32 + j / 4 <= i < 64 { 0.0 } else { falling(i, j) }) == (4, 1)
}

test "rows and columns of zeros stay zero, in blocks of patterns" {
  expect packed(5.0, (i, j) => if i % 5 == 0 or j > 50 { 0.0 } else { falling(i, j) }) == (0, 1)
}

test "a corner of zeros stays zero, as where two groups share a flat panel" {
  expect packed(5.0, (i, j) => if i % 3 == 0 and j > 40 { 0.0 } else { falling(i, j) }) == (0, 2)
}

test "panels whose two faces are mixed together are one block of patterns" {
  expect packed(5.0, (i, j) => if i % 2 == j % 2 { 0.0 } else { falling(i, j) }) == (0, 1)
}

test "a tile that's just too large to drop is still one block of patterns" {
  expect packed(5.0, (_, _) => 0.9997e-9, absolute: 1e-9) == (0, 0)
  expect packed(5.0, (_, _) => 0.9999e-9, absolute: 1e-9) == (0, 1)
}
