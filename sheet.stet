// One tile of the true table, which is all of it that a core holds at a time.

import ./format { Leaves, max_leaves }
import ./grouping { leaf_size }

pub const max_tile_size = max_leaves * leaf_size
pub type Span = Int where 0 <= it <= max_tile_size

// A rectangle in a tile. All four numbers count slots, and are multiples of `leaf_size`.
pub data Region { row: Span, column: Span, rows: Span, columns: Span }

// Returns the leaves of so many slots from `start`.
pub fn leaves_of(start: Span, count: Span) -> Leaves {
  (u64.max_value() >> (max_leaves - count / leaf_size)) << (start / leaf_size)
}

// The entries of one leaf against another, row by row.
pub type Leaf = [[F64; leaf_size]; leaf_size]

pub type Sheet {
  rows: Span,
  columns: Span,
  values: List<F64>,
  zero_masks: List<u32>,  // A bit for each of `values`, which is set if that's zero.
  leaf_peaks: List<F64>,  // The largest value of each leaf against each other, row by row.
}

// `values` has the rows one after another.
pub simd fn Sheet.new(rows: Span, columns: Span, take values: List<F64>) -> Sheet {
  require values.size == rows * columns, rows % leaf_size == 0, columns % leaf_size == 0

  var zero_masks = List.filled(values.size / leaf_size, u32(0)), leaf_peaks = List<F64>()
  for top in 0..rows by leaf_size {
    for left in 0..columns by leaf_size {
      var peaks = [0.0; leaf_size]
      for row in top..top + leaf_size {
        start = row * columns + left
        leaf = values[start..start + leaf_size]
        for k in 0..leaf_size {
          peaks[k] = if leaf[k] > peaks[k] { leaf[k] } else { peaks[k] }
        }

        zero_masks[start / leaf_size] = zero_mask(leaf)
      }

      leaf_peaks.push(largest(peaks))
    }
  }

  Sheet { rows, columns, values, zero_masks, leaf_peaks }
}

// Returns a bit for each of a leaf's values, which is set if that's zero.
pub inline fn zero_mask(leaf: [F64]) -> u32 {
  require leaf.size == leaf_size

  var mask: u32 = 0
  for k in 0..leaf_size {
    mask |= if leaf[k] == 0.0 { u32(1) << k } else { 0 }
  }

  mask
}

// Returns the largest of some values that are at least zero.
pub fn largest(values: [F64]) -> F64 {
  var peak = 0.0
  for value in values {
    peak = if value > peak { value } else { peak }
  }

  peak
}

pub fn Sheet.whole(self) -> Region { Region { row: 0, column: 0, rows: @rows, columns: @columns } }

// Returns one row of a region.
pub fn Sheet.line(self, region: Region, row: Size) -> [F64] {
  start = (region.row + row) * @columns + region.column
  @values[start..start + region.columns]
}

pub fn Sheet.leaf(self, region: Region) -> Leaf {
  var leaf = [[0.0; leaf_size]; leaf_size]
  for row in 0..leaf_size { leaf[row].copy_from(@line(region, row)) }
  leaf
}

// Returns the zero masks of one row of a region.
pub fn Sheet.zeros_in_line(self, region: Region, row: Size) -> [u32] {
  start = ((region.row + row) * @columns + region.column) / leaf_size
  @zero_masks[start..start + region.columns / leaf_size]
}

// Returns the largest exchange in a region.
pub fn Sheet.peak(self, region: Region) -> F64 {
  var peak = 0.0
  for top in region.row..region.row + region.rows by leaf_size {
    start = (top / leaf_size * @columns + region.column) / leaf_size
    peak = max(peak, largest(@leaf_peaks[start..start + region.columns / leaf_size]))
  }

  peak
}
