// Reads a packed tile back, and checks every entry against the true table.
//
// The code that packs a tile works in floats, and isn't proved to be right. This unpacks its bytes
// as whole quanta, and judges the very numbers that `exchange` will return. A tile that's loaded
// takes the same walk, but has no *original* to be compared with, so it only has to be sound.

import ./allowance { Allowance, least_quick_relative, quick_test_is_safe }
import ./format {
  Cell, Layer, LeafNumber, Shift, are_in_range, are_sound, end_of, max_quanta, max_units, quanta_of,
}
import ./grouping { leaf_size }
import ./quanta { Quanta, Scratch, add_layers, peak_of }
import ./sheet { Leaf, LeafCount, Sheet }
import ./unpacking { Grid, Piece, cover_of }

part proofs/audit

// Returns true only if the layers are sound, and every entry is within the allowance of the
// sheet's.
internal fn passes<T: Float + Ordered>(
  layers: [Layer],
  sheet: Sheet<T>,
  allowance: Allowance,
) -> Bool {
  proved require allowance.is_usable()

  claim if result { are_sound(layers, sheet.rows, sheet.columns) }
  claim if result {
    every row in 0..sheet.rows {
      every column in 0..sheet.columns {
        is_good(layers, row, column, sheet.leaf_at(row, column), allowance)
      }
    }
  }

  tile_passes(layers, sheet.rows, sheet.columns, Original { sheet, allowance })
}

// Returns true only if the layers are sound in a tile of so many leaves. This is `passes` without
// its comparisons, so it accepts every tile that `passes` did, and a save will load.
internal fn passes_alone(layers: [Layer], rows: LeafCount, columns: LeafCount) -> Bool {
  claim if result { are_sound(layers, rows, columns) }

  // With no sheet, either type of float would do.
  tile_passes<F32>(layers, rows, columns, none)
}

// The true entries that a tile was packed from, and how far from them it may be.
type Original<T: Float + Ordered> { sheet: read Sheet<T>, allowance: Allowance }
  claim @allowance.is_usable()

// One leaf against another is sound, and is within the allowance of its original if it has one.
spec fn has_passed<T: Float + Ordered>(
  layers: [Layer],
  row: Int,
  column: Int,
  original: Original<T>?,
) -> Bool {
  is_sound(layers, row, column)
    and if original is some(wanted) {
      is_good(layers, row, column, wanted.sheet.leaf_at(row, column), wanted.allowance)
    }
}

// No entry of one leaf against another is negative or too large.
spec fn is_sound(layers: [Layer], row: Int, column: Int) -> Bool {
  opaque

  every i in 0..leaf_size {
    every j in 0..leaf_size {
      cell = Cell { row, i, column, j }
      are_in_range(layers, layers.size, cell) and 0 <= quanta_of(layers, cell) < max_quanta
    }
  }
}

// Every entry of one leaf against another is sound, and is within the allowance of the true one.
pub spec fn is_good<T: Float + Ordered>(
  layers: [Layer],
  row: Int,
  column: Int,
  exact: Leaf<T>,
  allowance: Allowance,
) -> Bool {
  opaque

  every i in 0..leaf_size {
    every j in 0..leaf_size {
      cell = Cell { row, i, column, j }
      are_in_range(layers, layers.size, cell)
        and allowance.accepts_quanta(F64(exact[i][j]), quanta_of(layers, cell))
    }
  }
}

fn tile_passes<T: Float + Ordered>(
  layers: [Layer],
  rows: LeafCount,
  columns: LeafCount,
  original: Original<T>?,
) -> Bool {
  claim if result { are_sound(layers, rows, columns) }
  claim if result {
    every row in 0..rows {
      every column in 0..columns { has_passed(layers, row, column, original) }
    }
  }

  if not are_inside(layers, rows, columns) { return false }
  var scratch = Scratch()
  for row in 0..rows {
    invariant every done in 0..row {
      every column in 0..columns { has_passed(layers, done, column, original) }
    }

    if not row_passes(layers, LeafNumber(row), columns, original, edit scratch) { return false }
  }

  prove every cell: Cell {
    are_in_range(layers, layers.size, cell) and 0 <= quanta_of(layers, cell) < max_quanta
  } by {
    if not (0 <= cell.row < rows
        and 0 <= cell.column < columns
        and 0 <= cell.i < leaf_size
        and 0 <= cell.j < leaf_size) {
      format.nothing_beyond(layers, rows, columns, cell)
    }
  }

  true
}

fn are_inside(layers: [Layer], rows: Size, columns: Size) -> Bool {
  claim if result { layers.all(layer => layer.fits(rows, columns)) }

  layers.all(layer => end_of(layer.rows) <= rows and end_of(layer.columns) <= columns)
}

simd fn row_passes<T: Float + Ordered>(
  layers: [Layer],
  row: LeafNumber,
  columns: LeafCount,
  original: Original<T>?,
  edit scratch: Scratch,
) -> Bool {
  claim if result {
    every column in 0..columns { has_passed(layers, row, column, original) }
  }

  var units = [[0; leaf_size]; leaf_size]
  pieces = layers.map(layer => unpacking.pieces_in(layer, row))
  for number in 0..columns {
    column = LeafNumber(number)
    if original is some(wanted) and number + 1 < columns { wanted.sheet.prefetch(row, column + 1) }

    // These are shortcuts past `leaf_passes`, for speed. Nearly every leaf is blank, or is in just
    // one block and has some of its allowance to spare.
    match cover_of(layers, pieces, row, column) {
      :nothing => if is_blank(original, row, column) {
        proof blank_has_passed(layers, row, column, original)
        continue
      }
      :one(at, piece) => if piece.unpack(layers[at], row, column, edit units)
          and units_pass(units, layers[at].shift)
          and are_well_within(original, row, column, units, layers[at].shift) {
        proof one_has_passed(layers, at, row, column, units, original)
        continue
      }
      :several => {}
    }

    if not leaf_passes(layers, pieces, row, column, original, edit scratch) { return false }
  }

  true
}

// The original is all zeros there, or there's no original.
inline fn is_blank<T: Float + Ordered>(
  original: Original<T>?,
  row: LeafNumber,
  column: LeafNumber,
) -> Bool {
  claim if result and original is some(wanted) { sheet.is_zero(wanted.sheet.leaf_at(row, column)) }

  wanted = original else return true
  wanted.sheet.is_blank(row, column)
}

// No entry is negative, or too large in units or in quanta.
spec fn are_sound_units(units: Grid, shift: Shift) -> Bool {
  every i in 0..leaf_size {
    every j in 0..leaf_size {
      0 <= units[i][j] < max_units and units[i][j] * (1 << shift) < max_quanta
    }
  }
}

inline fn units_pass(units: Grid, shift: Shift) -> Bool {
  claim if result { are_sound_units(units, shift) }

  peak = peak_of(units) else return false
  i128(peak) <= (max_quanta - 1) >> shift
}

spec fn are_within<T: Float + Ordered>(
  exact: Leaf<T>,
  units: Grid,
  shift: Shift,
  allowance: Allowance,
) -> Bool {
  every i in 0..leaf_size {
    every j in 0..leaf_size {
      allowance.accepts_quanta(F64(exact[i][j]), units[i][j] * (1 << shift))
    }
  }
}

// A quick test in T, which only passes entries that have room for its rounding. With no original,
// they all pass.
inline fn are_well_within<T: Float + Ordered>(
  original: Original<T>?,
  row: LeafNumber,
  column: LeafNumber,
  units: Grid,
  shift: Shift,
) -> Bool {
  proved require are_sound_units(units, shift)

  claim if result and original is some(wanted) {
    are_within(wanted.sheet.leaf_at(row, column), units, shift, wanted.allowance)
  }

  wanted = original else return true
  exact = wanted.sheet.leaf(row, column)
  allowance = wanted.allowance
  if allowance.relative < least_quick_relative<T>() { return false }

  (unit, check) = (T(format.square_meters(i128(1) << shift)), allowance.for_quick_test<T>())
  var misses = [u32(0); leaf_size]
  for i in 0..leaf_size {
    invariant every done in 0..i {
      every j in 0..leaf_size {
        misses[j] != 0 or check.accepts(exact[done][j], units[done][j], unit)
      }
    }

    for j in 0..leaf_size {
      misses[j] = if check.accepts(exact[i][j], units[i][j], unit) { misses[j] } else { 1 }
    }
  }

  if misses != [0; leaf_size] { return false }
  prove every i in 0..leaf_size {
    every j in 0..leaf_size {
      allowance.accepts_quanta(F64(exact[i][j]), units[i][j] * (1 << shift))
    }
  } by {
    quick_test_is_safe(allowance, exact[i][j], units[i][j], shift)
  }

  true
}

// Unpacks one leaf against another exactly, and compares it with any original as
// `Allowance.accepts` does.
simd fn leaf_passes<T: Float + Ordered>(
  layers: [Layer],
  pieces: [List<Piece>],
  row: LeafNumber,
  column: LeafNumber,
  original: Original<T>?,
  edit scratch: Scratch,
) -> Bool {
  proved require pieces.size == layers.size
  proved require every at, layer in layers { unpacking.are_all(pieces[at], layer, row) }

  claim if result { has_passed(layers, row, column, original) }

  if not add_layers(layers, pieces, row, column, edit scratch) { return false }
  wanted = original else return true
  if scratch.quanta.ceiling == 0 {
    are_droppable(wanted.sheet.leaf(row, column), wanted.allowance)
  } else {
    are_accepted(wanted.sheet.leaf(row, column), scratch.quanta, wanted.allowance)
  }
}

inline fn are_accepted<T: Float + Ordered>(
  exact: Leaf<T>,
  quanta: Quanta,
  allowance: Allowance,
) -> Bool {
  proved require quanta.is_valid(), quanta.ceiling > 0

  claim if result {
    every i in 0..leaf_size {
      every j in 0..leaf_size { allowance.accepts_quanta(F64(exact[i][j]), quanta.at(i, j)) }
    }
  }

  var misses = [0; leaf_size]
  for i in 0..leaf_size {
    invariant every done in 0..i {
      every j in 0..leaf_size {
        misses[j] != 0
          or allowance.accepts(
            F64(exact[done][j]),
            format.square_meters_of_parts(quanta.high[done][j], quanta.low[done][j]),
          )
      }
    }

    for j in 0..leaf_size {
      packed = format.square_meters_of_parts(quanta.high[i][j], quanta.low[i][j])
      misses[j] = if allowance.accepts(F64(exact[i][j]), packed) { misses[j] } else { 1 }
    }
  }

  misses == [0; leaf_size]
}

inline fn are_droppable<T: Float + Ordered>(exact: Leaf<T>, allowance: Allowance) -> Bool {
  claim if result {
    every i in 0..leaf_size {
      every j in 0..leaf_size { allowance.accepts_quanta(F64(exact[i][j]), 0) }
    }
  }

  var misses = [u32(0); leaf_size]
  for i in 0..leaf_size {
    invariant every done in 0..i {
      every j in 0..leaf_size {
        misses[j] != 0 or allowance.accepts(F64(exact[done][j]), 0.0)
      }
    }

    for j in 0..leaf_size {
      misses[j] = if allowance.accepts(F64(exact[i][j]), 0.0) { misses[j] } else { 1 }
    }
  }

  misses == [0; leaf_size]
}
