// Adds up all the blocks that cover one leaf against another, as exact numbers of quanta.

import ./format {
  Cell, Layer, LeafNumber, Shift, are_in_range, low_bits, max_quanta, max_units, quanta_of,
}
import ./grouping { leaf_size }
import ./unpacking { Grid, Piece }

// Room to work in, which is kept from one leaf to the next.
pub type Scratch {
  units: Grid = [[0; leaf_size]; leaf_size],
  pub readonly quanta: Quanta = Quanta {},
}

pub fn Scratch.new() -> Scratch { Scratch {} }

// Unpacks one leaf against another. Returns false if an entry is out of range.
internal inline fn add_layers(
  layers: [Layer],
  pieces: [List<Piece>],
  row: LeafNumber,
  column: LeafNumber,
  edit scratch: Scratch,
) -> Bool {
  proved require pieces.size == layers.size
  proved require every at, layer in layers { unpacking.are_all(pieces[at], layer, row) }

  claim if result { scratch.quanta.is_valid() }
  claim if result {
    every i in 0..leaf_size {
      every j in 0..leaf_size {
        cell = Cell { row, i, column, j }
        are_in_range(layers, layers.size, cell)
          and scratch.quanta.at(i, j) == quanta_of(layers, cell)
      }
    }
  }

  scratch.quanta.ceiling = 0
  for at, layer in layers {
    // The scratch holds the sum of the layers so far.
    invariant scratch.quanta.is_valid() and every i in 0..leaf_size {
      every j in 0..leaf_size {
        cell = Cell { row, i, column, j }
        are_in_range(layers, at, cell) and scratch.quanta.at(i, j) == quanta_of(layers[..at], cell)
      }
    }

    prove every i in 0..leaf_size {
      every j in 0..leaf_size {
        cell = Cell { row, i, column, j }
        quanta_of(layers[..at + 1], cell)
          == quanta_of(layers[..at], cell) + layer.units(cell) * (1 << layer.shift)
      }
    }

    if not add_layer(layer, pieces[at], row, column, edit scratch) { return false }
  }

  true
}

inline fn add_layer(
  layer: Layer,
  pieces: [Piece],
  row: LeafNumber,
  column: LeafNumber,
  edit scratch: Scratch,
) -> Bool {
  proved require unpacking.are_all(pieces, layer, row), scratch.quanta.is_valid()

  claim if result { scratch.quanta.is_valid() }
  claim if result {
    every i in 0..leaf_size {
      every j in 0..leaf_size {
        units = layer.units(Cell { row, i, column, j })
        0 <= units < max_units
          and scratch.quanta.at(i, j) == (old scratch).quanta.at(i, j) + units * (1 << layer.shift)
      }
    }
  }

  var most = 0
  for at, piece in pieces {
    invariant scratch.quanta.is_valid() and 0 <= most < max_units
    invariant every i in 0..leaf_size {
      every j in 0..leaf_size {
        units = unpacking.units_of(pieces, at, layer, Cell { row, i, column, j })
        0 <= units <= most
          and scratch.quanta.at(i, j) == (old scratch).quanta.at(i, j) + units * (1 << layer.shift)
      }
    }

    if not format.has(piece.columns, column) { continue }
    if not piece.unpack(layer, row, column, edit scratch.units) { return false }
    peak = peak_of(scratch.units) else return false
    most += peak
    if most >= max_units or not scratch.quanta.add(scratch.units, peak, layer.shift) {
      return false
    }
  }

  true
}

// Returns the largest of some entries, or none if any is negative or too large.
pub inline fn peak_of(units: Grid) -> Int? {
  claim if result is some(peak) { 0 <= peak < max_units and are_at_most(units, peak) }

  var peaks = [u64(0); leaf_size], peak: u64 = 0
  for i in 0..leaf_size {
    invariant every done in 0..i {
      every j in 0..leaf_size { u64.wrap(units[done][j]) <= peaks[j] }
    }

    for j in 0..leaf_size { peaks[j] = max(peaks[j], u64.wrap(units[i][j])) }
  }

  for j in 0..leaf_size { peak = max(peak, peaks[j]) }
  if peak < max_units { Int(peak) } else { none }
}

spec fn are_at_most(units: Grid, peak: Int) -> Bool {
  every i in 0..leaf_size {
    every j in 0..leaf_size { 0 <= units[i][j] <= peak }
  }
}

// A leaf's entries so far, as the low bits of their quanta and the rest. None is over `ceiling`, so
// if that's zero they all are, and the grids aren't used.
pub type Quanta {
  pub readonly high: Grid = [[0; leaf_size]; leaf_size],
  pub readonly low: Grid = [[0; leaf_size]; leaf_size],
  pub readonly ceiling: i128 = 0,
}

pub spec fn Quanta.at(self, i: Int, j: Int) -> Int {
  if @ceiling == 0 or not (0 <= i < leaf_size and 0 <= j < leaf_size) {
    0
  } else {
    @high[i][j] * (1 << low_bits) + @low[i][j]
  }
}

pub spec fn Quanta.is_valid(self) -> Bool {
  0 <= @ceiling < max_quanta
    and (@ceiling == 0 or every i in 0..leaf_size {
      every j in 0..leaf_size {
        @high[i][j] >= 0 and 0 <= @low[i][j] < 1 << low_bits and @at(i, j) <= @ceiling
      }
    })
}

// Adds units of 2^shift quanta. Returns false if the entries may then be too large.
inline fn Quanta.add(edit self, units: Grid, peak: Int, shift: Shift) -> Bool {
  require 0 <= peak < max_units
  proved require @is_valid(), are_at_most(units, peak)

  claim if result { @is_valid() }
  claim if result {
    every i in 0..leaf_size {
      every j in 0..leaf_size {
        @at(i, j) == (old self).at(i, j) + units[i][j] * (1 << shift)
      }
    }
  }

  if peak == 0 { return true }
  if i128(peak) > (max_quanta - 1 - @ceiling) >> shift { return false }
  prove 0 < peak * (1 << shift) < max_quanta - @ceiling

  is_first = @ceiling == 0
  for i in 0..leaf_size {
    invariant every done in 0..i {
      every j in 0..leaf_size {
        @high[done][j] >= 0
          and 0 <= @low[done][j] < 1 << low_bits
          and @high[done][j] * (1 << low_bits) + @low[done][j]
            == (old self).at(done, j) + units[done][j] * (1 << shift)
      }
    }

    (high, low) = split(units[i], shift)
    if is_first {
      (@high[i], @low[i]) = (high, low)
    } else {
      (@high[i], @low[i]) = added(@high[i], @low[i], high, low)
    }
  }

  @ceiling += i128(peak) * (i128(1) << shift)
  true
}

type Line = [Int; leaf_size]

inline fn split(units: Line, shift: Shift) -> (Line, Line) {
  proved require every j in 0..leaf_size { 0 <= units[j] and units[j] * (1 << shift) < max_quanta }

  claim every j in 0..leaf_size {
    result.0[j] >= 0
      and 0 <= result.1[j] < 1 << low_bits
      and result.0[j] * (1 << low_bits) + result.1[j] == units[j] * (1 << shift)
  }

  var high = [0; leaf_size], low = [0; leaf_size]
  if shift >= low_bits {
    for j in 0..leaf_size { high[j] = units[j] <<% (shift - low_bits) }
  } else {
    for j in 0..leaf_size { high[j] = units[j] >> (low_bits - shift) }
    for j in 0..leaf_size { low[j] = (units[j] <<% shift) & ((1 << low_bits) - 1) }
    prove every j in 0..leaf_size {
      high[j] * (1 << low_bits) + low[j] == units[j] * (1 << shift)
    } by {
      shifted_down(units[j], shift)
    }
  }

  (high, low)
}

inline fn added(high: Line, low: Line, more_high: Line, more_low: Line) -> (Line, Line) {
  proved require every j in 0..leaf_size {
    0 <= high[j] < 1 << 60
      and 0 <= more_high[j] < 1 << 60
      and 0 <= low[j] < 1 << low_bits
      and 0 <= more_low[j] < 1 << low_bits
  }

  claim every j in 0..leaf_size {
    result.0[j] >= 0
      and 0 <= result.1[j] < 1 << low_bits
      and result.0[j] * (1 << low_bits) + result.1[j]
        == (high[j] + more_high[j]) * (1 << low_bits) + low[j] + more_low[j]
  }

  var sum_high = [0; leaf_size], sum_low = [0; leaf_size]
  for j in 0..leaf_size {
    sum_high[j] = high[j] +% more_high[j] +% ((low[j] +% more_low[j]) >> low_bits)
  }

  for j in 0..leaf_size { sum_low[j] = (low[j] +% more_low[j]) & ((1 << low_bits) - 1) }
  (sum_high, sum_low)
}

proof fn shifted_down(units: Int, shift: Shift) {
  require shift < low_bits, 0 <= units <= Int.max_value()

  claim (units >> (low_bits - shift)) * (1 << low_bits)
        + ((units <<% shift) & ((1 << low_bits) - 1))
      == units * (1 << shift) by {
    cases shift
  }
}
