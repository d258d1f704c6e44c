// Decides how each part of a tile is stored.

import ./allowance { Allowance, Check }
import ./audit
import ./cover { EntryBytes, Marks, Region }
import ./entries
import ./format { DoesNotFit, Layer, LeafNumber, Tile, max_leaves, members, only }
import ./grouping { leaf_size }
import ./ladder { Ladder }
import ./passes
import ./patterns
import ./position { Bounds }
import ./sheet { Sheet }
import ./zeros

type Packer<T: Float + Ordered> {
  sheet: read Sheet<T>,
  check: Check<T>,
  ladder: Ladder,
  pattern_ladder: Ladder,
  entry_bytes: EntryBytes,  // What an entry is likely to take, if it's rounded by itself.
  tile: Tile = Tile {},
  unpacked: Marks,
  distant: Marks,
}

// `rows` and `columns` have the box around each of the sheet's leaves.
internal fn pack<T: Float + Ordered>(
  sheet: Sheet<T>,
  rows: [Bounds],
  columns: [Bounds],
  allowance: Allowance,
) -> Tile {
  proved require allowance.is_valid()
  require rows.size == sheet.rows, columns.size == sheet.columns

  claim terminates
  claim never panics except [quanta_missed, "deep recursion"]
  claim result.is_ready(sheet.rows, sheet.columns)
  claim every row in 0..sheet.rows {
    every column in 0..sheet.columns {
      audit.is_good(
        result.layers,
        row,
        column,
        sheet.leaf_at(row, column),
        allowance.for_audit<T>(),
      )
    }
  }

  // If the packer gives up, it proposes nothing, which the audit refuses.
  proposed = propose(sheet, rows, columns, allowance) catch DoesNotFit(_) { List<Layer>() }
  layers = settle(proposed, sheet, allowance.for_audit<T>())
  passes.prepare(layers, sheet.rows, sheet.columns)
}

// Returns the proposed layers if they pass the audit, and otherwise stores the tile more precisely.
fn settle<T: Float + Ordered>(
  take proposed: List<Layer>,
  sheet: Sheet<T>,
  audited: Allowance,
) -> List<Layer> {
  proved require audited.is_usable()

  if audit.passes(proposed, sheet, audited) { proposed } else { in_quanta(sheet, audited) }
}

// Stores every entry to the last quantum, which is finer than any allowance. That rests on floats
// being exact, which the prover can't follow, so it's audited too.
fn in_quanta<T: Float + Ordered>(sheet: Sheet<T>, audited: Allowance) -> List<Layer> {
  proved require audited.is_usable()

  var tile = Tile {}
  for number in 0..sheet.rows {
    row = LeafNumber(number)
    for column in 0..sheet.columns {
      entries.add_quanta(edit tile, row, LeafNumber(column), sheet.leaf(row, LeafNumber(column)))
    }
  }

  layers = finished(tile)
  if not audit.passes(layers, sheet, audited) { quanta_missed() }
  layers
}

fn quanta_missed() -> never { panic("a quantum is finer than any allowance") }

// Returns a tile's layers with the coarsest first, and with no memory to spare.
fn finished(take tile: Tile) -> List<Layer> {
  var layers = take tile.layers
  layers.sort_by(layer => -layer.shift)
  layers.shrink_to_fit()
  for edit layer in layers { layer.finish() }
  layers
}

fn propose<T: Float + Ordered>(
  sheet: Sheet<T>,
  rows: [Bounds],
  columns: [Bounds],
  allowance: Allowance,
) -> List<Layer> {
  require rows.size == sheet.rows, columns.size == sheet.columns

  // A leaf is only dropped if the audit will agree, so this asks just what that does.
  (peak, audited) = (sheet.peak(), allowance.for_audit<T>())
  if audited.accepts(peak, 0.0) { return [] }

  var unpacked: Marks = [0; max_leaves]
  var distant: Marks = [0; max_leaves]
  var smooth: Marks = [0; max_leaves]
  var regular: Marks = [0; max_leaves]
  for row in 0..sheet.rows {
    for column in 0..sheet.columns {
      (extent, mark) = (sheet.extent(LeafNumber(row), LeafNumber(column)), only(LeafNumber(column)))
      if audited.accepts(extent.high, 0.0) { continue }
      unpacked[row] |= mark
      if not rows[row].is_distant(columns[column]) { continue }
      distant[row] |= mark
      if extent.low > 0.0 {
        smooth[row] |= mark
      } else if zeros.are_regular(zeros.in_leaf(sheet.leaf(LeafNumber(row), LeafNumber(column)))) {
        regular[row] |= mark
      }
    }
  }

  // An entry that's kept takes a byte, even if it's a little under the absolute allowance.
  (_, bits) = (peak / allowance.for_entry(peak)).frexp()
  var packer = Packer {
    sheet,
    check: allowance.for_packer<T>(),
    ladder: Ladder.for_entries(peak),
    pattern_ladder: Ladder.for_patterns(largest_total(sheet, distant) * (1.0 + allowance.relative)),
    entry_bytes: EntryBytes.of(max(bits.ceil_div(8), 1)) else fail DoesNotFit {},
    unpacked,
    distant,
  }

  // Zeros cost patterns, so the leaves that have any are kept out of the smooth leaves' blocks.
  packer.cover(smooth)
  packer.cover(regular)
  packer.add_leaves()
  finished(take packer.tile)
}

// Returns a number that no row or column of the marked leaves adds up to more than.
fn largest_total<T: Float + Ordered>(sheet: Sheet<T>, marks: Marks) -> F64 {
  var by_row = [0.0; max_leaves], by_column = [0.0; max_leaves]
  for row in 0..sheet.rows {
    for column in members(marks[row]) {
      high = sheet.extent(LeafNumber(row), column).high
      by_row[row] += high
      by_column[column] += high
    }
  }

  F64(leaf_size) * max(by_row.max() else 0.0, by_column.max() else 0.0)
}

// Stores as many of the marked leaves as it can in blocks of patterns.
fn Packer.cover(edit self, marks: Marks) {
  // Each region takes at least one leaf.
  var rest = marks
  for _ in 0..max_leaves * max_leaves {
    region = cover.best_region(rest, @entry_bytes) else return
    cover.unmark(edit rest, region)
    @add_patterns(region)
  }
}

// Stores a region as patterns, and splits it if they fail their check. What's too small to be
// worth that stays unpacked.
fn Packer.add_patterns(edit self, region: Region) {
  decreases region.girth()

  claim terminates

  budget = region.budget(@entry_bytes)
  if budget == 0 { return }
  if patterns.try_add_patterns(edit @tile, @pattern_ladder, @sheet, region, @check, budget) {
    cover.unmark(edit @unpacked, region)
  } else if region.can_split() {
    // allow(deep-input): a side of 64 leaves can only be halved six times
    for half in region.halves() { @add_patterns(half) }
  }
}

fn Packer.add_leaves(edit self) {
  for number in 0..@sheet.rows {
    row = LeafNumber(number)
    for column in members(@unpacked[row]) {
      leaf = @sheet.leaf(row, column)
      is_distant = @distant[row] & only(column) != 0
      if is_distant and entries.try_add_shaded(edit @tile, @ladder, row, column, leaf, @check) {
        continue
      }

      entries.add_entries(edit @tile, @ladder, row, column, leaf, @check)
    }
  }
}
