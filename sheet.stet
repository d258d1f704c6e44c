// One tile of the true table, which is all of it that a core holds at a time.

import ./format { Region, Span }

pub type Sheet { pub readonly rows: Span, pub readonly columns: Span, values: List<F64> }

pub fn Sheet.zeros(rows: Span, columns: Span) -> Sheet {
  Sheet { rows, columns, values: List.filled(rows * columns, 0.0) }
}

pub fn Sheet.whole(self) -> Region { Region { row: 0, column: 0, rows: @rows, columns: @columns } }

// Returns one row of a region.
pub fn Sheet.line(self, region: Region, row: Size) -> edit [F64] {
  start = (region.row + row) * @columns + region.column
  @values[start..start + region.columns]
}

// Returns the largest exchange in a region.
pub simd fn Sheet.peak(self, region: Region) -> F64 {
  var peak = 0.0
  for row in 0..region.rows {
    for value in @line(region, row) {
      peak = if value > peak { value } else { peak }
    }
  }

  peak
}
