// Packs a leaf that a shadow's edge crosses as a mask over a row pattern plus a column pattern.
//
// Each visible entry allows a range of codes. The search sets each column's part to the middle of
// what all its entries allow, then each row's, and so on until no entry is out of its range.

import ./allowance { Check }
import ./format { Masks, Parts, ShadedCodes, is_lit }
import ./grouping { leaf_size }
import ./sheet { Leaf, Line, smallest }

// The search seldom succeeds after this many rounds, or after a round that missed by this much.
const max_rounds = 4
const hopeless_miss = 4.0

// Further from any code than a part can be.
const unbounded = 4096.0

// The lowest and highest code that each entry accepts, and a bit for each that can't be dropped.
type Ranges<T: Float + Ordered> { lows: Leaf<T>, highs: Leaf<T>, masks: [u16; leaf_size] }

// Returns codes that count in `step`, or none if it finds none that pass the check.
pub simd fn fit<T: Float + Ordered>(exact: Leaf<T>, step: T, check: Check<T>) -> ShadedCodes? {
  var turned = [[T(0); leaf_size]; leaf_size]
  for i in 0..leaf_size {
    for k in 0..leaf_size { turned[i][k] = exact[k][i] }
  }

  (by_row, by_column) = (Ranges.of(exact, step, check), Ranges.of(turned, step, check))

  // The two masks light the same entries, which ShadedCodes requires.
  prove every i in 0..leaf_size {
    every k in 0..leaf_size {
      has_bit(by_row.masks[i], k) == has_bit(by_column.masks[k], i)
    }
  }

  var rows = [T(0); leaf_size]
  for round in 0..max_rounds {
    (columns, _) = by_row.middles(rows)
    (next_rows, room) = by_column.middles(columns)
    rows = next_rows
    if room >= 0.0 {
      (masks, turned_masks) = (in_fours(by_row.masks), in_fours(by_column.masks))
      return ShadedCodes(masks, turned_masks, as_parts(rows), as_parts(columns))
    }

    if round > 0 and room < -hopeless_miss { return none }
  }

  none
}

inline fn Ranges.of(exact: Leaf<T>, step: T, check: Check<T>) -> Ranges<T> {
  claim every i in 0..leaf_size {
    every k in 0..leaf_size {
      has_bit(result.masks[i], k) == (lowest_code(exact[i][k], 1.0 / step, check) > 0.0)
    }
  }

  per_step = 1.0 / step
  var lows = [[T(0); leaf_size]; leaf_size], highs = [[T(0); leaf_size]; leaf_size]
  var masks = [u16(0); leaf_size]
  for i in 0..leaf_size {
    invariant every done in 0..i {
      every k in 0..leaf_size {
        has_bit(masks[done], k) == (lowest_code(exact[done][k], per_step, check) > 0.0)
      }
    }

    for k in 0..leaf_size {
      invariant every done in 0..k {
        (lows[i][done] > 0.0) == (lowest_code(exact[i][done], per_step, check) > 0.0)
      }

      allowed = check.for_entry(exact[i][k])
      low = lowest_code(exact[i][k], per_step, check)
      high = ((exact[i][k] + allowed) * per_step).floor()
      lows[i][k] = if low > 0.0 { low } else { -unbounded }
      highs[i][k] = if low > 0.0 {
        if high < 255.0 { high } else { 255.0 }
      } else {
        unbounded
      }
    }

    masks[i] = above_zero(lows[i])
  }

  Ranges { lows, highs, masks }
}

inline fn lowest_code<T: Float + Ordered>(exact: T, per_step: T, check: Check<T>) -> T {
  ((exact - check.for_entry(exact)) * per_step).ceil()
}

inline fn above_zero<T: Float + Ordered>(line: Line<T>) -> u16 {
  claim every k in 0..leaf_size { has_bit(result, k) == (line[k] > 0.0) }

  var mask: u16 = 0
  for k in 0..leaf_size {
    mask |= if line[k] > 0.0 { u16(1) << k } else { 0 }
  }

  mask
}

// Given a part for each line, returns the best part for each lane. It also returns the width of the
// narrowest range that a lane had, which is negative if an entry misses.
inline fn Ranges.middles(self, parts: Line<T>) -> (Line<T>, T) {
  var lows = [T(-unbounded); leaf_size], highs = [T(unbounded); leaf_size]
  for i in 0..leaf_size {
    for k in 0..leaf_size {
      (low, high) = (@lows[i][k] - parts[i], @highs[i][k] - parts[i])
      lows[k] = if low > lows[k] { low } else { lows[k] }
      highs[k] = if high < highs[k] { high } else { highs[k] }
    }
  }

  var middles = [T(0); leaf_size], widths = [T(0); leaf_size]
  for k in 0..leaf_size { middles[k] = ((lows[k] + highs[k]) * 0.5).round_half_even() }
  for k in 0..leaf_size { widths[k] = highs[k] - lows[k] }
  (middles, smallest(widths))
}

// Interleaves the masks of each four lines, as their codes are.
inline fn in_fours(masks: [u16; leaf_size]) -> Masks {
  claim every i in 0..leaf_size {
    every k in 0..leaf_size { is_lit(result, i, k) == has_bit(masks[i], k) }
  }

  var spread = [u64(0); leaf_size], fours = [u64(0); 4]
  for k in 0..leaf_size {
    by_bytes = (u64(masks[k]) | (u64(masks[k]) << 24)) & 0x0000_00ff_0000_00ff
    by_fours = (by_bytes | (by_bytes << 12)) & 0x000f_000f_000f_000f
    by_twos = (by_fours | (by_fours << 6)) & 0x0303_0303_0303_0303
    spread[k] = ((by_twos | (by_twos << 3)) & 0x1111_1111_1111_1111) << (k % 4)
  }

  for i in 0..4 {
    for q in 0..4 { fours[q] |= spread[4 * q + i] }
  }

  fours
}

// Parts are added modulo 256, so only their low bytes count. None is beyond `unbounded`.
inline fn as_parts<T: Float + Ordered>(values: Line<T>) -> Parts {
  var bytes = [u8(0); leaf_size], parts = [u32(0); 4]
  for k in 0..leaf_size { bytes[k] = u8.wrap(values[k].to_int_clamped(-4096, 4096)) }
  for q in 0..4 { parts[q] = bytes.load_le32(4 * q) }
  parts
}
