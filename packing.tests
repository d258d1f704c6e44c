import random
import ./allowance { min_absolute }
import ./format { Place, square_meters }
import ./helpers { Model, Texture, borderline_case, expect_allowed, falling }
import ./position { Position }

// Packs 96 rows against 64 columns that are `apart`, and checks each entry. Returns the numbers of
// leaves that are stored by themselves, and of blocks of patterns.
fn packed(apart: F64, area: pure fn(Int, Int) -> F64, absolute: F64 = 1e-21) -> (Size, Size) {
  (rows, columns) = (List<Size>.filled_by(96, i => i), List<Size>.filled_by(64, j => 96 + j))
  sheet = Sheet<F32>.read(rows, columns, false, 1e7, (a, b) => area(a, b - 96))
  allowed = Allowance { relative: 0.01, absolute }
  tile = pack(sheet, List.filled(6, box_at(0.0)), List.filled(4, box_at(apart)), allowed)
  for i in 0..96 {
    for j in 0..64 {
      expect_allowed(square_meters(tile.quanta_at(i, j)), area(i, j), allowed)
    }
  }

  (
    tile.layers.sum(
      layer => layer.byte_codes.size + layer.word_codes.size + layer.shaded_codes.size
    ),
    tile.layers.sum(layer => layer.blocks.size),
  )
}

fn box_at(x: F64) -> Bounds {
  Bounds.around([Position { x, y: 0.0, z: 0.0 }, Position { x: x + 1.0, y: 0.0, z: 0.0 }])
}

test "a smooth tile is one block of patterns, unless its groups are nearby" {
  expect packed(5.0, falling) == (0, 1)
  expect packed(1.0, falling) == (24, 0)
}

test "only the leaves that a shadow's edge crosses are stored by themselves" {
  expect packed(5.0, (i, j) => if 32 + j / 4 <= i < 64 { 0.0 } else { falling(i, j) }) == (4, 1)
}

test "rows and columns of zeros stay zero, in blocks of patterns" {
  expect packed(5.0, (i, j) => if i % 5 == 0 or j > 50 { 0.0 } else { falling(i, j) }) == (0, 1)
}

test "a corner of zeros stays zero, as where two groups share a flat panel" {
  expect packed(5.0, (i, j) => if i % 3 == 0 and j > 40 { 0.0 } else { falling(i, j) }) == (0, 2)
}

test "panels whose two faces are mixed together are one block of patterns" {
  expect packed(5.0, (i, j) => if i % 2 == j % 2 { 0.0 } else { falling(i, j) }) == (0, 1)
}

test "a tile that's just too large to drop is still one block of patterns" {
  expect packed(5.0, (_, _) => 0.9997e-9, absolute: 1e-9) == (0, 0)
  expect packed(5.0, (_, _) => 0.9999e-9, absolute: 1e-9) == (0, 1)
}

// Hands `settle` a bad proposal for 20 rows against 20 columns, and checks each entry that it
// stores.
fn expect_mended<T: Float + Ordered>(areas: [F64], allowed: Allowance, take bad: List<Layer>) {
  (rows, columns) = (List<Size>.filled_by(20, i => i), List<Size>.filled_by(20, j => 20 + j))
  sheet = Sheet<T>.read(rows, columns, false, 1e7, (a, b) => areas[20 * a + b - 20])
  expect not audit.passes(bad, sheet, allowed.for_audit<T>())
  tile = Tile { layers: settle(bad, sheet, allowed.for_audit<T>()) }
  for at, area in areas {
    expect_allowed(square_meters(tile.quanta_at(at / 20, at % 20)), area, allowed)
  }
}

// The same, at the tightest allowance that each type is used for.
fn expect_mended_tightly(areas: [F64], bad: List<Layer>) {
  expect_mended<F64>(areas, Allowance { relative: 0.0, absolute: min_absolute }, bad)
  expect_mended<F32>(areas, Allowance { relative: 0.001, absolute: min_absolute }, bad)
}

test "a tile that fails the audit is stored more precisely, however it failed" {
  var wrong = Tile {}
  match each(0..3) {
    0 => {}
    1 => wrong.layer(72).add_bytes(Place { row: 1, column: 0, weight: 1 }, [[9; 64]; 4])
    else => wrong.layer(0).add_bytes(Place { row: 5, column: 0, weight: 1 }, [[1; 64]; 4])
  }

  extremes = [1e7, 0.0, -0.0, 5e-324, 1e-21, 1.1e-21, 0.99999999, 7.77e-6, 1.0]
  expect_mended_tightly(List.filled_by(400, at => extremes[at % extremes.size]), wrong.layers)
}

test "whole quanta meet the tightest allowance, for floats of every size" (seed: u32) {
  // Each power of two from far below a quantum to the largest exchange, and the floats around it.
  var rng = random.new(seed)
  areas = List.filled_by(400, at => {
    fraction = [1.0, 1.0 + F64.epsilon(), 2.0 - F64.epsilon(), 1.0 + rng.float()][at % 4]
    min(fraction.ldexp(at / 4 - 76), 1e7)
  })

  expect_mended_tightly(areas, [])
}

// Proposes a tile for the nearer half of a boom against the rest, or for the boom against itself.
fn expect_proposal_passes<T: Float + Ordered>(model: Model, allowed: Allowance, is_whole: Bool) {
  order = List<Size>.filled_by(model.positions.size, i => i).sorted_by(i => model.positions[i].x)
  (rows, columns) = if is_whole {
    (order[..], order[..])
  } else {
    (order[..order.size / 2], order[order.size / 2..])
  }

  sheet = Sheet<T>.read(rows, columns, is_whole, 1e7, (a, b) => model.area(a, b))
  layers = propose(sheet, boxes_of(rows, model), boxes_of(columns, model), allowed)
  expect audit.passes(layers, sheet, allowed.for_audit<T>())
}

fn boxes_of(patch: [Size], model: Model) -> List<Bounds> {
  patch.chunks(leaf_size).map(leaf => Bounds.around(leaf.map(i => model.positions[i])))
}

// A slip in the packer would otherwise only show as a larger operator.
test "the packer's own proposal passes, so no tile is stored in quanta" (
  texture: Texture,
  seed: u32,
) {
  set_time_limit(120s)
  ((model, allowed), is_whole) = (borderline_case(150, texture, seed), each(false, true))
  if allowed.suits_f32() {
    expect_proposal_passes<F32>(model, allowed, is_whole)
  } else {
    expect_proposal_passes<F64>(model, allowed, is_whole)
  }
}
