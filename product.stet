// Multiplies the packed table by a vector, without unpacking it and without any rounding.
//
// Each stored code is read once and used in both directions, since the table is symmetric.

import parallel
import ./format {
  Block, PatternCount, PlacedTile, max_patterns, signed_code, unsigned_code, weight_size,
}
import ./grouping { leaf_size }
import ./sums { Sums }

// The vector's items. With this range, a block's sums fit in 64-bit lanes.
pub const max_level = 1 << 29
pub type Level = i32 where -max_level <= it <= max_level

// The tiles are dealt into at most this many parts, each with sums of its own.
const max_parts = 16

// Returns, for each slot, the sum over all slots of their exchange in quanta times their level.
// `levels` includes the padding of the last leaf.
pub fn multiply(tiles: [PlacedTile], levels: [Level]) -> List<i128> {
  parts = tiles.size.clamp(1, max_parts)
  sums = parallel.fold(
    parts,
    parts,
    Sums.zeros(levels.size),
    (edit sums, part) => {
      for at in part..tiles.size by parts { add_tile(edit sums, tiles[at], levels) }
    },
    (edit sums, take other) => sums.merge(other),
  )

  sums.list()
}

fn add_tile(edit sums: Sums, placed: PlacedTile, levels: [Level]) {
  for block in placed.tile.blocks() {
    row = placed.row + block.header.region.row
    column = placed.column + block.header.region.column
    match block.header.form {
      :entries(1) => add_entries<1>(edit sums, block, row, column, levels)
      :entries(_) => add_entries<2>(edit sums, block, row, column, levels)
      :patterns(wide, narrow) => add_patterns(edit sums, block, wide, narrow, row, column, levels)
    }
  }
}

simd fn add_entries<width>(
  edit sums: Sums,
  block: Block,
  row: Size,
  column: Size,
  levels: [Level],
) {
  codes = block.body[..leaf_size * leaf_size * width]
  row_levels = levels[row..row + leaf_size]
  column_levels = levels[column..column + leaf_size]

  // A lane adds 32 products of 16 and 30 bits, so `+%` never wraps, and only saves a guard.
  var to_rows = [0; leaf_size], to_columns = [0; leaf_size]
  for i in 0..leaf_size {
    line = codes[i * leaf_size * width..(i + 1) * leaf_size * width]
    level = Int(row_levels[i])
    var sum = 0
    for k in 0..leaf_size { sum += unsigned_code<width>(line, k) * Int(column_levels[k]) }
    for k in 0..leaf_size {
      to_columns[k] = to_columns[k] +% unsigned_code<width>(line, k) * level
    }

    to_rows[i] = sum
  }

  sums.add_leaf(row, to_rows, block.header.shift)
  sums.add_leaf(column, to_columns, block.header.shift)
}

// How strongly a pattern is driven by the levels on its other side. That takes 63 bits, so it's
// split into two halves that vector instructions can multiply.
type Strength { low: i32 = 0, high: i32 = 0 }

const strength_split = 31

simd fn add_patterns(
  edit sums: Sums,
  block: Block,
  wide: PatternCount,
  narrow: PatternCount,
  row: Size,
  column: Size,
  levels: [Level],
) {
  region = block.header.region
  row_levels = levels[row..row + region.rows]
  column_levels = levels[column..column + region.columns]
  (wide_size, narrow_size) = (region.pattern_size(2), region.pattern_size(1))
  wide_patterns = block.body[..wide * wide_size]
  narrow_patterns = block.body[wide * wide_size..]

  // strengths[0] drives the rows, and strengths[1] the columns.
  var strengths = [[Strength {}; max_patterns]; 2]
  for p in 0..wide {
    (strengths[0][p], strengths[1][p]) =
      measure<2>(wide_patterns[p * wide_size..], row_levels, column_levels)
  }

  for p in 0..narrow {
    (strengths[0][wide + p], strengths[1][wide + p]) =
      measure<1>(narrow_patterns[p * narrow_size..], row_levels, column_levels)
  }

  // A pattern's column codes follow its row codes, so one loop goes through the leaves of both.
  for at in 0..region.rows + region.columns by leaf_size {
    side = Int(at >= region.rows)
    var low = [0; leaf_size], high = [0; leaf_size]
    for p in 0..wide {
      spread<2>(
        edit low,
        edit high,
        wide_patterns,
        p * wide_size + weight_size + 2 * at,
        strengths[side][p],
      )
    }

    for p in 0..narrow {
      spread<1>(
        edit low,
        edit high,
        narrow_patterns,
        p * narrow_size + weight_size + at,
        strengths[side][wide + p],
      )
    }

    slot = if side == 0 { row + at } else { column + at - region.rows }
    sums.add_leaf(slot, low, block.header.shift)
    sums.add_leaf(slot, high, block.header.shift + strength_split)
  }
}

// Returns how strongly a pattern drives its rows, and its columns.
inline fn measure<width>(
  pattern: [u8],
  row_levels: [Level],
  column_levels: [Level],
) -> (Strength, Strength) {
  weight = Int(pattern.load_le16(0))
  from_rows = dot<width>(pattern[weight_size..], row_levels)
  from_columns = dot<width>(pattern[weight_size + row_levels.size * width..], column_levels)
  (Strength.of(weight * from_columns), Strength.of(weight * from_rows))
}

inline fn Strength.of(whole: Int) -> Strength {
  Strength { low: i32(whole & ((1 << strength_split) - 1)), high: i32(whole >> strength_split) }
}

// Here and in `spread`, the lanes stay below 2^55, so `+%` never wraps, and only saves a guard.
inline fn dot<width>(codes: [u8], levels: [Level]) -> Int {
  var lanes = [0; 8]
  for at in 0..levels.size by leaf_size {
    leaf_codes = codes[at * width..at * width + leaf_size * width]
    leaf_levels = levels[at..at + leaf_size]
    for part in 0..leaf_size / 8 {
      for k in 0..8 {
        lanes[k] =
          lanes[k] +% signed_code<width>(leaf_codes, 8 * part + k) * Int(leaf_levels[8 * part + k])
      }
    }
  }

  var sum = 0
  for k in 0..8 { sum = sum +% lanes[k] }
  sum
}

inline fn spread<width>(
  edit low: [Int; leaf_size],
  edit high: [Int; leaf_size],
  patterns: [u8],
  start: Size,
  strength: Strength,
) {
  codes = patterns[start..start + leaf_size * width]
  for k in 0..leaf_size {
    code = signed_code<width>(codes, k)
    low[k] = low[k] +% code * Int(strength.low)
    high[k] = high[k] +% code * Int(strength.high)
  }
}
