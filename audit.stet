// Reads a packed tile back, and checks every entry against the true table.
//
// The code that packs a tile works in floats, and isn't proved to be right. This unpacks its bytes
// as whole quanta, and judges the very numbers that `exchange` will return. A tile that's loaded
// has no true table, and gets the rest of the check.

import ./allowance { Allowance, gauge_is_safe, least_relative }
import ./format {
  Cell, Layer, LeafNumber, Shift, are_in_range, are_sound, end_of, low_bits, max_quanta, max_units,
  quanta_of,
}
import ./grouping { leaf_size }
import ./sheet { Leaf, LeafCount, Sheet }
import ./unpacking { Grid, Piece }

// Returns true only if the layers are sound, and every entry is within the allowance of the
// sheet's.
internal fn passes<T: Float + Ordered>(
  layers: [Layer],
  sheet: Sheet<T>,
  allowance: Allowance,
) -> Bool {
  proved require allowance.is_usable()

  claim if result { are_sound(layers, sheet.rows, sheet.columns) }
  claim if result {
    every row in 0..sheet.rows {
      every column in 0..sheet.columns {
        is_good(layers, row, column, sheet.leaf_at(row, column), allowance)
      }
    }
  }

  if not are_inside(layers, sheet.rows, sheet.columns) { return false }
  var scratch = Scratch {}
  for row in 0..sheet.rows {
    invariant every done in 0..row {
      every column in 0..sheet.columns {
        is_good(layers, done, column, sheet.leaf_at(done, column), allowance)
      }
    }

    if not row_passes(layers, sheet, LeafNumber(row), allowance, edit scratch) { return false }
  }

  prove every cell: Cell {
    are_in_range(layers, layers.size, cell) and 0 <= quanta_of(layers, cell) < max_quanta
  } by {
    if not (0 <= cell.row < sheet.rows
        and 0 <= cell.column < sheet.columns
        and 0 <= cell.i < leaf_size
        and 0 <= cell.j < leaf_size) {
      format.nothing_beyond(layers, sheet.rows, sheet.columns, cell)
    }
  }

  true
}

fn are_inside(layers: [Layer], rows: Size, columns: Size) -> Bool {
  claim if result { layers.all(layer => layer.fits(rows, columns)) }

  layers.all(layer => end_of(layer.rows) <= rows and end_of(layer.columns) <= columns)
}

// Returns true only if the layers are sound in a tile of so many leaves. It has to accept all that
// `passes` does, or a saved operator wouldn't load.
internal fn passes_alone(layers: [Layer], rows: LeafCount, columns: LeafCount) -> Bool {
  claim if result { are_sound(layers, rows, columns) }

  if not are_inside(layers, rows, columns) { return false }
  var scratch = Scratch {}
  for row in 0..rows {
    invariant every done in 0..row {
      every column in 0..columns { is_sound(layers, done, column) }
    }

    if not row_passes_alone(layers, LeafNumber(row), columns, edit scratch) { return false }
  }

  prove every cell: Cell {
    are_in_range(layers, layers.size, cell) and 0 <= quanta_of(layers, cell) < max_quanta
  } by {
    if not (0 <= cell.row < rows
        and 0 <= cell.column < columns
        and 0 <= cell.i < leaf_size
        and 0 <= cell.j < leaf_size) {
      format.nothing_beyond(layers, rows, columns, cell)
    }
  }

  true
}

// No entry of one leaf against another is negative or too large.
spec fn is_sound(layers: [Layer], row: Int, column: Int) -> Bool {
  opaque

  every i in 0..leaf_size {
    every j in 0..leaf_size {
      cell = Cell { row, i, column, j }
      are_in_range(layers, layers.size, cell) and 0 <= quanta_of(layers, cell) < max_quanta
    }
  }
}

simd fn row_passes_alone(
  layers: [Layer],
  row: LeafNumber,
  columns: LeafCount,
  edit scratch: Scratch,
) -> Bool {
  claim if result {
    every column in 0..columns { is_sound(layers, row, column) }
  }

  var units = [[0; leaf_size]; leaf_size]
  pieces = layers.map(layer => unpacking.pieces_in(layer, row))
  for number in 0..columns {
    // Nearly every leaf is blank, or is in just one block, and then there's nothing to add up.
    column = LeafNumber(number)
    match cover_of(layers, pieces, row, column) {
      :nothing => {
        proof blank_is_sound(layers, row, column)
      }
      :one(at, piece) => {
        if not piece.unpack(layers[at], row, column, edit units) { return false }
        peak = peak_of(units) else return false
        if i128(peak) > (max_quanta - 1) >> layers[at].shift { return false }
        proof one_is_sound(layers, at, row, column, units, peak)
      }
      :several => {
        if not add_layers(layers, pieces, row, column, edit scratch) { return false }
      }
    }
  }

  true
}

proof fn blank_is_sound(layers: [Layer], row: Int, column: Int) {
  require every layer in layers {
    every cell: Cell {
      if cell.row == row and cell.column == column { layer.units(cell) == 0 }
    }
  }

  claim is_sound(layers, row, column)
}

proof fn one_is_sound(layers: [Layer], at: Int, row: Int, column: Int, units: Grid, peak: Int) {
  require 0 <= at < layers.size, are_at_most(units, peak)
  require 0 <= peak < max_units, peak <= (max_quanta - 1) >> layers[at].shift
  require every other, layer in layers {
    every i in 0..leaf_size {
      every j in 0..leaf_size {
        layer.units(Cell { row, i, column, j }) == if other == at { units[i][j] } else { 0 }
      }
    }
  }

  claim is_sound(layers, row, column)

  prove peak * (1 << layers[at].shift) < max_quanta
}

// Every entry of one leaf against another is sound, and is within the allowance of the true one.
pub spec fn is_good<T: Float + Ordered>(
  layers: [Layer],
  row: Int,
  column: Int,
  exact: Leaf<T>,
  allowance: Allowance,
) -> Bool {
  opaque

  every i in 0..leaf_size {
    every j in 0..leaf_size {
      cell = Cell { row, i, column, j }
      are_in_range(layers, layers.size, cell)
        and allowance.accepts_quanta(F64(exact[i][j]), quanta_of(layers, cell))
    }
  }
}

// A leaf's entries so far, as the low bits of their quanta and the rest. None is over `ceiling`, so
// if that's zero they all are, and the grids aren't used.
type Quanta {
  high: Grid = [[0; leaf_size]; leaf_size],
  low: Grid = [[0; leaf_size]; leaf_size],
  ceiling: i128 = 0,
}

type Scratch { units: Grid = [[0; leaf_size]; leaf_size], quanta: Quanta = Quanta {} }

spec fn Quanta.at(self, i: Int, j: Int) -> Int {
  if @ceiling == 0 or not (0 <= i < leaf_size and 0 <= j < leaf_size) {
    0
  } else {
    @high[i][j] * (1 << low_bits) + @low[i][j]
  }
}

spec fn Quanta.is_valid(self) -> Bool {
  0 <= @ceiling < max_quanta
    and (@ceiling == 0 or every i in 0..leaf_size {
      every j in 0..leaf_size {
        @high[i][j] >= 0 and 0 <= @low[i][j] < 1 << low_bits and @at(i, j) <= @ceiling
      }
    })
}

simd fn row_passes<T: Float + Ordered>(
  layers: [Layer],
  sheet: Sheet<T>,
  row: LeafNumber,
  allowance: Allowance,
  edit scratch: Scratch,
) -> Bool {
  require row < sheet.rows
  proved require allowance.is_usable()

  claim if result {
    every column in 0..sheet.columns {
      is_good(layers, row, column, sheet.leaf_at(row, column), allowance)
    }
  }

  var units = [[0; leaf_size]; leaf_size]
  pieces = layers.map(layer => unpacking.pieces_in(layer, row))
  for number in 0..sheet.columns {
    column = LeafNumber(number)
    exact = sheet.leaf(row, column)
    if number + 1 < sheet.columns { sheet.prefetch(row, column + 1) }

    // Nearly every leaf is blank, or is in just one block and has some of its allowance to spare.
    match cover_of(layers, pieces, row, column) {
      :nothing => if sheet.is_blank(row, column) {
        prove is_good(layers, row, column, exact, allowance) by {
          blank_is_good(layers, row, column, exact, allowance)
        }

        continue
      }
      :one(at, piece) => if piece.unpack(layers[at], row, column, edit units)
          and are_well_within(exact, units, layers[at].shift, allowance) {
        prove is_good(layers, row, column, exact, allowance) by {
          one_is_good(layers, at, row, column, units, exact, allowance)
        }

        continue
      }
      :several => {}
    }

    if not leaf_passes(layers, pieces, row, column, exact, allowance, edit scratch) { return false }
  }

  true
}

// The blocks that cover one leaf against another. If there's one, it has its layer's number.
type Cover = nothing | one(Size, Piece) | several

inline fn cover_of(
  layers: [Layer],
  pieces: [List<Piece>],
  row: LeafNumber,
  column: LeafNumber,
) -> Cover {
  proved require pieces.size == layers.size
  proved require every at, layer in layers { unpacking.are_all(pieces[at], layer, row) }

  claim if result is :one(at, piece) {
    at < layers.size and piece.is_in(layers[at], row) and has_bit(piece.columns, column)
  }

  claim result is :several or every at, layer in layers {
    every cell: Cell {
      if cell.row == row and cell.column == column {
        layer.units(cell) == result.units(at, layer, cell)
      }
    }
  }

  var cover: Cover = :nothing
  for number, in_layer in pieces {
    invariant if cover is :one(at, piece) {
      at < number and piece.is_in(layers[at], row) and has_bit(piece.columns, column)
    }

    invariant every at in 0..number {
      every cell: Cell {
        if cell.row == row and cell.column == column {
          layers[at].units(cell) == cover.units(at, layers[at], cell)
        }
      }
    }

    for count, next in in_layer {
      invariant every cell: Cell {
        if cell.row == row and cell.column == column {
          unpacking.units_of(in_layer, count, layers[number], cell)
            == cover.units(number, layers[number], cell)
        }
      }

      if not format.has(next.columns, column) { continue }
      if cover is not :nothing { return :several }
      cover = :one(number, next)
    }
  }

  cover
}

spec fn Cover.units(self, number: Int, layer: Layer, cell: Cell) -> Int {
  if self is :one(at, piece) and at == number {
    layer.block_units(piece.kind, piece.at, cell)
  } else {
    0
  }
}

proof fn blank_is_good<T: Float + Ordered>(
  layers: [Layer],
  row: Int,
  column: Int,
  exact: Leaf<T>,
  allowance: Allowance,
) {
  require allowance.is_usable(), sheet.is_zero(exact)
  require every layer in layers {
    every cell: Cell {
      if cell.row == row and cell.column == column { layer.units(cell) == 0 }
    }
  }

  claim is_good(layers, row, column, exact, allowance)
}

proof fn one_is_good<T: Float + Ordered>(
  layers: [Layer],
  at: Int,
  row: Int,
  column: Int,
  units: Grid,
  exact: Leaf<T>,
  allowance: Allowance,
) {
  require 0 <= at < layers.size, are_within(exact, units, layers[at].shift, allowance)
  require every other, layer in layers {
    every i in 0..leaf_size {
      every j in 0..leaf_size {
        layer.units(Cell { row, i, column, j }) == if other == at { units[i][j] } else { 0 }
      }
    }
  }

  claim is_good(layers, row, column, exact, allowance)

  prove every i in 0..leaf_size {
    every j in 0..leaf_size {
      quanta_of(layers, Cell { row, i, column, j }) == units[i][j] * (1 << layers[at].shift)
    }
  }
}

spec fn are_within<T: Float + Ordered>(
  exact: Leaf<T>,
  units: Grid,
  shift: Shift,
  allowance: Allowance,
) -> Bool {
  every i in 0..leaf_size {
    every j in 0..leaf_size {
      0 <= units[i][j] < max_units
        and allowance.accepts_quanta(F64(exact[i][j]), units[i][j] * (1 << shift))
    }
  }
}

// A quick test in T, which only passes entries that have room for its rounding.
inline fn are_well_within<T: Float + Ordered>(
  exact: Leaf<T>,
  units: Grid,
  shift: Shift,
  allowance: Allowance,
) -> Bool {
  proved require allowance.is_usable(), sheet.is_in_range(exact)

  claim if result { are_within(exact, units, shift, allowance) }

  peak = peak_of(units) else return false
  if i128(peak) > (max_quanta - 1) >> shift or allowance.relative < least_relative<T>() {
    return false
  }

  (unit, gauge) = (T(format.square_meters(i128(1) << shift)), allowance.gauge<T>())
  var misses = [u32(0); leaf_size]
  for i in 0..leaf_size {
    invariant every done in 0..i {
      every j in 0..leaf_size {
        misses[j] != 0 or gauge.accepts(exact[done][j], units[done][j], unit)
      }
    }

    for j in 0..leaf_size {
      misses[j] = if gauge.accepts(exact[i][j], units[i][j], unit) { misses[j] } else { 1 }
    }
  }

  if misses != [0; leaf_size] { return false }
  prove every i in 0..leaf_size {
    every j in 0..leaf_size { units[i][j] * (1 << shift) < max_quanta }
  }

  prove every i in 0..leaf_size {
    every j in 0..leaf_size {
      allowance.accepts_quanta(F64(exact[i][j]), units[i][j] * (1 << shift))
    }
  } by {
    gauge_is_safe(allowance, exact[i][j], units[i][j], shift)
  }

  true
}

// Unpacks one leaf against another exactly, and judges it as `Allowance.accepts` does.
simd fn leaf_passes<T: Float + Ordered>(
  layers: [Layer],
  pieces: [List<Piece>],
  row: LeafNumber,
  column: LeafNumber,
  exact: Leaf<T>,
  allowance: Allowance,
  edit scratch: Scratch,
) -> Bool {
  proved require pieces.size == layers.size
  proved require every at, layer in layers { unpacking.are_all(pieces[at], layer, row) }

  claim if result { is_good(layers, row, column, exact, allowance) }

  if not add_layers(layers, pieces, row, column, edit scratch) { return false }
  if scratch.quanta.ceiling == 0 {
    are_droppable(exact, allowance)
  } else {
    are_accepted(exact, scratch.quanta, allowance)
  }
}

// Unpacks one leaf against another. Returns false if an entry is out of range.
inline fn add_layers(
  layers: [Layer],
  pieces: [List<Piece>],
  row: LeafNumber,
  column: LeafNumber,
  edit scratch: Scratch,
) -> Bool {
  proved require pieces.size == layers.size
  proved require every at, layer in layers { unpacking.are_all(pieces[at], layer, row) }

  claim if result { scratch.quanta.is_valid() }
  claim if result {
    every i in 0..leaf_size {
      every j in 0..leaf_size {
        cell = Cell { row, i, column, j }
        are_in_range(layers, layers.size, cell)
          and scratch.quanta.at(i, j) == quanta_of(layers, cell)
      }
    }
  }

  scratch.quanta.ceiling = 0
  for at, layer in layers {
    // The scratch holds the sum of the layers so far.
    invariant scratch.quanta.is_valid() and every i in 0..leaf_size {
      every j in 0..leaf_size {
        cell = Cell { row, i, column, j }
        are_in_range(layers, at, cell) and scratch.quanta.at(i, j) == quanta_of(layers[..at], cell)
      }
    }

    prove every i in 0..leaf_size {
      every j in 0..leaf_size {
        cell = Cell { row, i, column, j }
        quanta_of(layers[..at + 1], cell)
          == quanta_of(layers[..at], cell) + layer.units(cell) * (1 << layer.shift)
      }
    }

    if not add_layer(layer, pieces[at], row, column, edit scratch) { return false }
  }

  true
}

inline fn add_layer(
  layer: Layer,
  pieces: [Piece],
  row: LeafNumber,
  column: LeafNumber,
  edit scratch: Scratch,
) -> Bool {
  proved require unpacking.are_all(pieces, layer, row), scratch.quanta.is_valid()

  claim if result { scratch.quanta.is_valid() }
  claim if result {
    every i in 0..leaf_size {
      every j in 0..leaf_size {
        units = layer.units(Cell { row, i, column, j })
        0 <= units < max_units
          and scratch.quanta.at(i, j) == (old scratch).quanta.at(i, j) + units * (1 << layer.shift)
      }
    }
  }

  var most = 0
  for at, piece in pieces {
    invariant scratch.quanta.is_valid() and 0 <= most < max_units
    invariant every i in 0..leaf_size {
      every j in 0..leaf_size {
        units = unpacking.units_of(pieces, at, layer, Cell { row, i, column, j })
        0 <= units <= most
          and scratch.quanta.at(i, j) == (old scratch).quanta.at(i, j) + units * (1 << layer.shift)
      }
    }

    if not format.has(piece.columns, column) { continue }
    if not piece.unpack(layer, row, column, edit scratch.units) { return false }
    peak = peak_of(scratch.units) else return false
    most += peak
    if most >= max_units or not scratch.quanta.add(scratch.units, peak, layer.shift) {
      return false
    }
  }

  true
}

// Returns the largest of some entries, or none if any is negative or too large.
inline fn peak_of(units: Grid) -> Int? {
  claim if result is some(peak) { 0 <= peak < max_units and are_at_most(units, peak) }

  var peaks = [u64(0); leaf_size], peak: u64 = 0
  for i in 0..leaf_size {
    invariant every done in 0..i {
      every j in 0..leaf_size { u64.wrap(units[done][j]) <= peaks[j] }
    }

    for j in 0..leaf_size { peaks[j] = max(peaks[j], u64.wrap(units[i][j])) }
  }

  for j in 0..leaf_size { peak = max(peak, peaks[j]) }
  if peak < max_units { Int(peak) } else { none }
}

spec fn are_at_most(units: Grid, peak: Int) -> Bool {
  every i in 0..leaf_size {
    every j in 0..leaf_size { 0 <= units[i][j] <= peak }
  }
}

// Adds units of 2^shift quanta. Returns false if the entries may then be too large.
inline fn Quanta.add(edit self, units: Grid, peak: Int, shift: Shift) -> Bool {
  require 0 <= peak < max_units
  proved require @is_valid(), are_at_most(units, peak)

  claim if result { @is_valid() }
  claim if result {
    every i in 0..leaf_size {
      every j in 0..leaf_size {
        @at(i, j) == (old self).at(i, j) + units[i][j] * (1 << shift)
      }
    }
  }

  if peak == 0 { return true }
  if i128(peak) > (max_quanta - 1 - @ceiling) >> shift { return false }
  prove 0 < peak * (1 << shift) < max_quanta - @ceiling

  is_first = @ceiling == 0
  for i in 0..leaf_size {
    invariant every done in 0..i {
      every j in 0..leaf_size {
        @high[done][j] >= 0
          and 0 <= @low[done][j] < 1 << low_bits
          and @high[done][j] * (1 << low_bits) + @low[done][j]
            == (old self).at(done, j) + units[done][j] * (1 << shift)
      }
    }

    (high, low) = split(units[i], shift)
    if is_first {
      (@high[i], @low[i]) = (high, low)
    } else {
      (@high[i], @low[i]) = added(@high[i], @low[i], high, low)
    }
  }

  @ceiling += i128(peak) * (i128(1) << shift)
  true
}

type Line = [Int; leaf_size]

inline fn split(units: Line, shift: Shift) -> (Line, Line) {
  proved require every j in 0..leaf_size { 0 <= units[j] and units[j] * (1 << shift) < max_quanta }

  claim every j in 0..leaf_size {
    result.0[j] >= 0
      and 0 <= result.1[j] < 1 << low_bits
      and result.0[j] * (1 << low_bits) + result.1[j] == units[j] * (1 << shift)
  }

  var high = [0; leaf_size], low = [0; leaf_size]
  if shift >= low_bits {
    for j in 0..leaf_size { high[j] = units[j] <<% (shift - low_bits) }
  } else {
    for j in 0..leaf_size { high[j] = units[j] >> (low_bits - shift) }
    for j in 0..leaf_size { low[j] = (units[j] <<% shift) & ((1 << low_bits) - 1) }
    prove every j in 0..leaf_size {
      high[j] * (1 << low_bits) + low[j] == units[j] * (1 << shift)
    } by {
      shifted_down(units[j], shift)
    }
  }

  (high, low)
}

proof fn shifted_down(units: Int, shift: Shift) {
  require shift < low_bits, 0 <= units <= Int.max_value()

  claim (units >> (low_bits - shift)) * (1 << low_bits)
        + ((units <<% shift) & ((1 << low_bits) - 1))
      == units * (1 << shift) by {
    cases shift
  }
}

inline fn added(high: Line, low: Line, more_high: Line, more_low: Line) -> (Line, Line) {
  proved require every j in 0..leaf_size {
    0 <= high[j] < 1 << 60
      and 0 <= more_high[j] < 1 << 60
      and 0 <= low[j] < 1 << low_bits
      and 0 <= more_low[j] < 1 << low_bits
  }

  claim every j in 0..leaf_size {
    result.0[j] >= 0
      and 0 <= result.1[j] < 1 << low_bits
      and result.0[j] * (1 << low_bits) + result.1[j]
        == (high[j] + more_high[j]) * (1 << low_bits) + low[j] + more_low[j]
  }

  var sum_high = [0; leaf_size], sum_low = [0; leaf_size]
  for j in 0..leaf_size {
    sum_high[j] = high[j] +% more_high[j] +% ((low[j] +% more_low[j]) >> low_bits)
  }

  for j in 0..leaf_size { sum_low[j] = (low[j] +% more_low[j]) & ((1 << low_bits) - 1) }
  (sum_high, sum_low)
}

inline fn are_accepted<T: Float + Ordered>(
  exact: Leaf<T>,
  quanta: Quanta,
  allowance: Allowance,
) -> Bool {
  proved require quanta.is_valid(), quanta.ceiling > 0

  claim if result {
    every i in 0..leaf_size {
      every j in 0..leaf_size { allowance.accepts_quanta(F64(exact[i][j]), quanta.at(i, j)) }
    }
  }

  var misses = [0; leaf_size]
  for i in 0..leaf_size {
    invariant every done in 0..i {
      every j in 0..leaf_size {
        misses[j] != 0
          or allowance.accepts(
            F64(exact[done][j]),
            format.square_meters_of_parts(quanta.high[done][j], quanta.low[done][j]),
          )
      }
    }

    for j in 0..leaf_size {
      packed = format.square_meters_of_parts(quanta.high[i][j], quanta.low[i][j])
      misses[j] = if allowance.accepts(F64(exact[i][j]), packed) { misses[j] } else { 1 }
    }
  }

  misses == [0; leaf_size]
}

inline fn are_droppable<T: Float + Ordered>(exact: Leaf<T>, allowance: Allowance) -> Bool {
  claim if result {
    every i in 0..leaf_size {
      every j in 0..leaf_size { allowance.accepts_quanta(F64(exact[i][j]), 0) }
    }
  }

  var misses = [u32(0); leaf_size]
  for i in 0..leaf_size {
    invariant every done in 0..i {
      every j in 0..leaf_size {
        misses[j] != 0 or allowance.accepts(F64(exact[done][j]), 0.0)
      }
    }

    for j in 0..leaf_size {
      misses[j] = if allowance.accepts(F64(exact[i][j]), 0.0) { misses[j] } else { 1 }
    }
  }

  misses == [0; leaf_size]
}
