// A 128-bit sum for each surface of a leaf, kept as two rows of words so that they're added as
// vectors.

import ./grouping { leaf_size }
import ./kernels { LeafSums, lane_of }

pub type Sums { low: [u64; leaf_size] = [0; leaf_size], high: [u64; leaf_size] = [0; leaf_size] }

pub fn Sums.zeros() -> Sums { Sums {} }

// Adds each of `values`, read as a u64, times 2^shift.
pub inline fn Sums.add(edit self, values: LeafSums, shift: Int) {
  require 0 <= shift < 128

  if shift >= 64 {
    for k in 0..leaf_size {
      @high[k] = @high[k] +% (u64.wrap(values[k]) <<% (shift - 64))
    }

    return
  }

  for k in 0..leaf_size {
    part = u64.wrap(values[k]) <<% shift
    sum = @low[k] +% part
    @low[k] = sum
    @high[k] = @high[k] +% (u64.wrap(values[k]) >> 1 >> (63 - shift)) +% u64(sum < part)
  }
}

pub inline fn Sums.merge(edit self, other: Sums) {
  for k in 0..leaf_size {
    sum = @low[k] +% other.low[k]
    @low[k] = sum
    @high[k] = @high[k] +% other.high[k] +% u64(sum < other.low[k])
  }
}

pub inline fn Sums.at(self, surface: Size) -> i128 {
  require surface < leaf_size

  lane = lane_of(surface)
  i128(Int.wrap(@high[lane])) * (i128(1) << 64) + @low[lane]
}
