// A 128-bit sum for each slot, kept as two lists of words so that a leaf's sums are added as
// vectors.
//
// The words wrap, as two's complement does. So a sum is exact if its final value fits an i128,
// whatever it passed through and in whichever order it was added up.

import ./grouping { leaf_size }

pub type Sums { low: List<u64>, high: List<u64> } where low.size == high.size

pub fn Sums.zeros(count: Size) -> Sums {
  Sums { low: List.filled(count, u64(0)), high: List.filled(count, u64(0)) }
}

// Adds `values[k] * 2^shift` to the sum of slot `start + k`.
pub inline fn Sums.add_leaf(edit self, start: Size, values: [Int; leaf_size], shift: Int) {
  require 0 <= shift < 128

  edit low = @low[start..start + leaf_size]
  edit high = @high[start..start + leaf_size]
  if shift >= 64 {
    for k in 0..leaf_size { high[k] = high[k] +% (u64.wrap(values[k]) <<% (shift - 64)) }
    return
  }

  for k in 0..leaf_size {
    part = u64.wrap(values[k]) <<% shift
    sum = low[k] +% part
    low[k] = sum
    high[k] = high[k] +% u64.wrap(values[k] >> 1 >> (63 - shift)) +% u64(sum < part)
  }
}

pub simd fn Sums.merge(edit self, other: Sums) {
  for slot, part in other.low {
    sum = @low[slot] +% part
    @low[slot] = sum
    @high[slot] = @high[slot] +% other.high[slot] +% u64(sum < part)
  }
}

pub fn Sums.list(self) -> List<i128> {
  List.filled_by(@low.size, slot => i128(Int.wrap(@high[slot])) * (i128(1) << 64) + @low[slot])
}
