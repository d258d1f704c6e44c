// Finds where a leaf's zeros are, since they have to stay exactly zero.

import ./grouping { leaf_size }
import ./sheet { Leaf, Line, smallest }

// For each row of a leaf, a bit for each entry that's zero.
pub type Zeros = [u16; leaf_size]

pub inline fn in_line<T: Float + Ordered>(line: Line<T>) -> u16 {
  var mask: u16 = 0
  for k in 0..leaf_size {
    mask |= if line[k] == 0.0 { u16(1) << k } else { 0 }
  }

  mask
}

pub simd fn in_leaf<T: Float + Ordered>(leaf: Leaf<T>) -> Zeros {
  var zeros = [u16(0); leaf_size]
  for i in 0..leaf_size { zeros[i] = in_line(leaf[i]) }
  zeros
}

// Says whether the rows that aren't all zero have their zeros in at most two ways. That's so for
// the two faces of a panel, and for a leaf that goes round a corner, but seldom on a shadow's edge.
pub fn are_regular(zeros: Zeros) -> Bool {
  hidden = u16.max_value()
  var first = hidden, second = hidden
  for row in zeros {
    if row == hidden or row == first or row == second { continue }
    if second != hidden { return false }
    (first, second) = (row, first)
  }

  true
}

// Returns the smallest entry that isn't zero, or infinity if there's none.
pub simd fn smallest_other<T: Float + Ordered>(leaf: Leaf<T>) -> F64 {
  var lows = [T.infinity(); leaf_size]
  for line in leaf {
    for k in 0..leaf_size {
      lows[k] = if (line[k] > 0.0) & (line[k] < lows[k]) { line[k] } else { lows[k] }
    }
  }

  F64(smallest(lows))
}
