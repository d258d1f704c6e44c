// Multiplies the packed table by a vector, without unpacking it and without any rounding.
//
// Each stored code is read once and used in both directions, since the table is symmetric.

import parallel
import ./format { Block, PlacedTile, unsigned_code }
import ./grouping { leaf_size }
import ./sums { Sums }

// The vector's items. With this range, a block's sums fit in 64-bit lanes.
pub const max_level = 1 << 29
pub type Level = i32 where -max_level <= it <= max_level

// The tiles are dealt into at most this many parts, each with sums of its own.
const max_parts = 16

// Returns, for each slot, the sum over all slots of their exchange in quanta times their level.
// `levels` includes the padding of the last leaf.
pub fn multiply(tiles: [PlacedTile], levels: [Level]) -> List<i128> {
  parts = tiles.size.clamp(1, max_parts)
  sums = parallel.fold(
    parts,
    parts,
    Sums.zeros(levels.size),
    (edit sums, part) => {
      for at in part..tiles.size by parts { add_tile(edit sums, tiles[at], levels) }
    },
    (edit sums, take other) => sums.merge(other),
  )

  sums.list()
}

fn add_tile(edit sums: Sums, placed: PlacedTile, levels: [Level]) {
  for block in placed.tile.blocks() {
    row = placed.row + block.header.region.row
    column = placed.column + block.header.region.column
    match block.header.form {
      :entries(1) => add_entries<1>(edit sums, block, row, column, levels)
      :entries(_) => add_entries<2>(edit sums, block, row, column, levels)
    }
  }
}

simd fn add_entries<width>(
  edit sums: Sums,
  block: Block,
  row: Size,
  column: Size,
  levels: [Level],
) {
  codes = block.body[..leaf_size * leaf_size * width]
  row_levels = levels[row..row + leaf_size]
  column_levels = levels[column..column + leaf_size]

  // A lane adds 32 products of 16 and 30 bits, so `+%` never wraps, and only saves a guard.
  var to_rows = [0; leaf_size], to_columns = [0; leaf_size]
  for i in 0..leaf_size {
    line = codes[i * leaf_size * width..(i + 1) * leaf_size * width]
    level = Int(row_levels[i])
    var sum = 0
    for k in 0..leaf_size { sum += unsigned_code<width>(line, k) * Int(column_levels[k]) }
    for k in 0..leaf_size {
      to_columns[k] = to_columns[k] +% unsigned_code<width>(line, k) * level
    }

    to_rows[i] = sum
  }

  sums.add_leaf(row, to_rows, block.header.shift)
  sums.add_leaf(column, to_columns, block.header.shift)
}
