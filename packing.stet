// Decides how each part of a tile is stored.

import ./allowance { Allowance, Check }
import ./cover { Marks, Region }
import ./entries
import ./format { LeafNumber, Tile, max_leaves, members, only }
import ./ladder { Ladder }
import ./patterns
import ./position { Bounds }
import ./product
import ./sheet { Sheet }

type Packer<T: Float + Ordered> {
  sheet: read Sheet<T>,
  check: Check<T>,
  ladder: Ladder,
  entry_bytes: Size,  // What an entry is likely to take, if it's rounded by itself.
  tile: Tile = Tile {},
  unpacked: Marks = [0; max_leaves],
  distant: Marks = [0; max_leaves],
}

// `rows` and `columns` have the box around each of the sheet's leaves.
pub fn pack<T: Float + Ordered>(
  sheet: Sheet<T>,
  rows: [Bounds],
  columns: [Bounds],
  allowance: Allowance,
) -> Tile {
  require allowance.is_valid(), rows.size == sheet.rows, columns.size == sheet.columns

  peak = sheet.peak()
  if allowance.accepts(peak, 0.0) { return Tile {} }
  (_, bits) = (peak / allowance.for_entry(peak)).frexp()
  var packer = Packer {
    sheet,
    check: Check<T>.new(allowance),
    ladder: Ladder(peak),
    entry_bytes: bits.ceil_div(8),
  }

  // A block of patterns can't keep a zero exactly zero, so it only takes leaves that have none.
  var smooth: Marks = [0; max_leaves]
  for row in 0..sheet.rows {
    for column in 0..sheet.columns {
      extent = sheet.extent(LeafNumber(row), LeafNumber(column))
      if allowance.accepts(extent.high, 0.0) { continue }
      packer.unpacked[row] |= only(LeafNumber(column))
      if not rows[row].is_distant(columns[column]) { continue }
      packer.distant[row] |= only(LeafNumber(column))
      if extent.low > 0.0 { smooth[row] |= only(LeafNumber(column)) }
    }
  }

  while cover.best_region(smooth, packer.entry_bytes) is some(region) {
    cover.unmark(edit smooth, region)
    packer.add_patterns(region)
  }

  packer.add_leaves()
  var tile = take packer.tile
  tile.layers.shrink_to_fit()
  for edit layer in tile.layers {
    layer.finish()
    layer.passes = product.passes_for(layer)
  }

  tile
}

// Stores a region as patterns, and splits it if they fail their check. What's too small to be
// worth that stays unpacked.
fn Packer.add_patterns(edit self, region: Region) {
  budget = region.budget(@entry_bytes)
  if budget == 0 { return }
  if patterns.try_add_patterns(edit @tile, @ladder, @sheet, region, @check, budget) {
    cover.unmark(edit @unpacked, region)
  } else if region.rows.count_ones() * region.columns.count_ones() > 1 {
    for half in region.halves() { @add_patterns(half) }
  }
}

fn Packer.add_leaves(edit self) {
  for number in 0..@sheet.rows {
    row = LeafNumber(number)
    for column in members(@unpacked[row]) {
      leaf = @sheet.leaf(row, column)
      is_distant = @distant[row] & only(column) != 0
      if is_distant and entries.try_add_shaded(edit @tile, @ladder, row, column, leaf, @check) {
        continue
      }

      entries.add_entries(edit @tile, @ladder, row, column, leaf, @check)
    }
  }
}
