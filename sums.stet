// A 128-bit sum for each surface of a leaf, kept as two rows of words so that they're added as
// vectors.

import ./grouping { leaf_size }
import ./kernels { LeafSums, lane_of }

pub type Sums { low: [u64; leaf_size] = [0; leaf_size], high: [u64; leaf_size] = [0; leaf_size] }

// Two numbers are the same modulo 2^128.
pub spec fn agree_wide(a: Int, b: Int) -> Bool { (a - b) % (1 << 128) == 0 }

spec fn Sums.lane(self, k: Int) -> Int {
  if 0 <= k < leaf_size { @high[k] * (1 << 64) + @low[k] } else { 0 }
}

pub spec fn Sums.value(self, surface: Int) -> Int {
  opaque

  if 0 <= surface < leaf_size { @lane(lane_of(surface)) } else { 0 }
}

// A surface's sum, which is zero if the list is too short.
pub spec fn sum_in(sums: [Sums], leaf: Int, k: Int) -> Int {
  if 0 <= leaf < sums.size { sums[leaf].value(k) } else { 0 }
}

pub spec fn Sums.has_added(self, before: Sums, values: LeafSums, shift: Int) -> Bool {
  shift >= 0 and every k in 0..leaf_size {
    agree_wide(@value(k), before.value(k) + u64.wrap(values[lane_of(k)]) * (1 << shift))
  }
}

pub fn Sums.zeros() -> Sums {
  claim every k: Int { result.value(k) == 0 }

  Sums {}
}

// Adds each of `values`, read as a u64, times 2^shift.
pub inline fn Sums.add(edit self, values: LeafSums, shift: Int) {
  require 0 <= shift < 128

  claim @has_added(old self, values, shift)

  if shift >= 64 {
    for k in 0..leaf_size {
      @high[k] = @high[k] +% (u64.wrap(values[k]) <<% (shift - 64))
    }

    prove every k in 0..leaf_size {
      agree_wide(@lane(k), (old self).lane(k) + u64.wrap(values[k]) * (1 << shift))
    } by {
      adds_high((old @high)[k], u64.wrap(values[k]), shift)
    }

    return
  }

  for k in 0..leaf_size {
    part = u64.wrap(values[k]) <<% shift
    sum = @low[k] +% part
    @low[k] = sum
    @high[k] = @high[k] +% (u64.wrap(values[k]) >> 1 >> (63 - shift)) +% u64(sum < part)
  }

  prove every k in 0..leaf_size {
    agree_wide(@lane(k), (old self).lane(k) + u64.wrap(values[k]) * (1 << shift))
  } by {
    splits(u64.wrap(values[k]), shift)
  }
}

pub inline fn Sums.merge(edit self, other: Sums) {
  claim every k in 0..leaf_size { agree_wide(@value(k), (old self).value(k) + other.value(k)) }

  for k in 0..leaf_size {
    sum = @low[k] +% other.low[k]
    @low[k] = sum
    @high[k] = @high[k] +% other.high[k] +% u64(sum < other.low[k])
  }

  prove every k in 0..leaf_size { agree_wide(@lane(k), (old self).lane(k) + other.lane(k)) }
}

pub inline fn Sums.at(self, surface: Size) -> i128 {
  require surface < leaf_size

  claim agree_wide(result, @value(surface))

  lane = lane_of(surface)
  i128(Int.wrap(@high[lane])) * (i128(1) << 64) + @low[lane]
}

proof fn adds_high(high: u64, value: u64, shift: Int) {
  require 64 <= shift < 128

  claim agree_wide(
    (high +% (value <<% (shift - 64))) * (1 << 64),
    high * (1 << 64) + value * (1 << shift),
  )
}

proof fn splits(value: u64, shift: Int) {
  require 0 <= shift < 64

  claim (value >> 1 >> (63 - shift)) * (1 << 64) + (value <<% shift) == value * (1 << shift)
}
