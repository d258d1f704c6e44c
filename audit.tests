import ./format { Block, Place, Tile, only }

const one_percent = Allowance { relative: 0.01, absolute: 1e-21 }

// A unit of this shift is one square meter.
const whole: Shift = 72

// Two leaves against two. The last pair's entries are `area`, and the others are zero.
fn sheet_of<T: Float + Ordered>(area: pure fn(Int, Int) -> F64) -> Sheet<T> {
  (rows, columns) = (List<Size>.filled_by(32, i => i), List<Size>.filled_by(32, j => 32 + j))
  Sheet<T>.read(rows, columns, false, 1e7, (a, b) => {
    if a >= 16 and b >= 48 { area(a - 16, b - 48) } else { 0.0 }
  })
}

// Says whether the layers pass, which mustn't depend on the sheet's type.
fn pass(layers: [Layer], area: pure fn(Int, Int) -> F64) -> Bool {
  verdict = passes(layers, sheet_of<F64>(area), one_percent)
  expect passes(layers, sheet_of<F32>(area), one_percent) == verdict
  expect passes_alone(layers, 2, 2) or not verdict
  verdict
}

fn place(row: LeafNumber = 1, column: LeafNumber = 1) -> Place { Place { row, column, weight: 1 } }

// One pattern over the last pair of leaves, which adds `weight * down * across` to each entry.
fn add_flat(edit layer: Layer, weight: u32, down: i8, across: i8) {
  block = Block { rows: only(1), columns: only(1), quads: 1, wide: 0 }
  layer.add_patterns(block, [weight, 0, 0, 0], [[down; 64], [across; 64]])
}

// The last pair's entries are all 200 square meters, in each way that they can be stored.
fn two_hundreds(way: Int) -> Tile {
  var tile = Tile {}
  match way {
    0 => tile.layer(whole).add_bytes(place(), [[200; 64]; 4])
    1 => tile.layer(whole - 4).add_words(place(), format.pack_words([[3200; 32]; 8]))
    2 => add_flat(edit tile.layer(whole), 2, -10, -10)
    else => {
      tile.layer(whole).add_bytes(place(), [[199; 64]; 4])
      tile.layer(whole - 30).add_bytes(Place { ..place(), weight: 1 << 14 }, [[128; 64]; 4])
      add_flat(edit tile.layer(whole - 30), (1 << 18) - (1 << 9), 64, 64)
    }
  }

  tile
}

test "one entry that's just outside the allowance is refused, and one just inside isn't" {
  layers = two_hundreds(each(0..4)).layers
  odd = (each(0, 7, 15), each(0, 15))
  for (area, is_inside) in [
    (200.0, true),
    (202.02, true),
    (202.03, false),
    (198.02, true),
    (198.01, false),
  ] {
    expect pass(layers, (i, j) => if (i, j) == odd { area } else { 200.0 }) == is_inside
  }
}

test "a zero that doesn't stay zero is refused, however loose the allowance" {
  loose = Allowance { relative: 0.5, absolute: 1e3 }
  var tile = two_hundreds(each(0..4))
  expect passes(tile.layers, sheet_of<F32>((_, _) => 1.0), loose)
  expect not passes(
    tile.layers,
    sheet_of<F32>((i, j) => if (i, j) == (3, 9) { 0.0 } else { 1.0 }),
    loose,
  )
  tile.layer(0).add_bytes(place(0, 1), [[1; 64]; 4])
  expect not passes(tile.layers, sheet_of<F32>((_, _) => 1.0), loose)
}

test "a leaf with no block is refused, unless its entries can be dropped" {
  expect pass([], (_, _) => 9e-22)
  expect not pass([], (i, j) => if (i, j) == (15, 15) { 2e-21 } else { 0.0 })
}

test "a layer with a negative entry is refused, even if another makes up for it" {
  var tile = Tile {}
  tile.layer(whole).add_bytes(place(), [[201; 64]; 4])
  add_flat(edit tile.layer(whole - 1), 2, 1, -1)
  expect tile.quanta_at(16, 16) == i128(200) << whole
  expect not pass(tile.layers, (_, _) => 200.0)
  expect not passes_alone(tile.layers, 2, 2)
}

test "a block outside the tile is refused" {
  var tile = two_hundreds(0)
  (row, column) = each((2, 0), (0, 2), (63, 63))
  tile.layer(whole).add_bytes(place(LeafNumber(row), LeafNumber(column)), [[0; 64]; 4])
  expect not pass(tile.layers, (_, _) => 200.0)
  expect not passes_alone(tile.layers, 2, 2)
}

test "with no true table, one negative entry is refused wherever it is" {
  (row, column, i, j) = (LeafNumber(each(0, 63)), LeafNumber(each(0, 63)), each(0, 15), each(0, 15))
  code = i8(each(1, -1))
  var down = [i8(0); 64], across = [i8(0); 64], tile = Tile {}
  (down[4 * i], across[4 * j]) = (code, 1)
  block = Block { rows: only(row), columns: only(column), quads: 1, wide: 0 }
  tile.layer(0).add_patterns(block, [1, 0, 0, 0], [down, across])
  expect passes_alone(tile.layers, 64, 64) == (code > 0)
}

test "with no true table, entries are refused from 2^38 units of a layer, and from 2^97 quanta" {
  (is_split, code) = (each(false, true), u8(each(3, 4)))
  var many_units = Tile {}, many_quanta = Tile {}
  if is_split {
    many_quanta.layer(95).add_bytes(place(), [[code - 1; 64]; 4])
    many_quanta.layer(94).add_bytes(place(), [[2; 64]; 4])
    for _ in 0..code { add_flat(edit many_units.layer(0), 1 << 22, -128, -128) }
  } else {
    many_quanta.layer(95).add_bytes(place(), [[code; 64]; 4])
    block = Block { rows: only(1), columns: only(1), quads: 1, wide: 0 }
    weights = List.filled_by(4, plane => if plane < code { u32(1) << 22 } else { 0 })
    many_units.layer(0).add_patterns(block, weights, [[-128; 64], [-128; 64]])
  }

  expect passes_alone(many_units.layers, 2, 2) == (code == 3)
  expect passes_alone(many_quanta.layers, 2, 2) == (code == 3)
}
