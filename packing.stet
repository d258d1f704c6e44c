// Decides how each part of a tile is stored.

import ./allowance { Allowance }
import ./entries
import ./format { LeafNumber, Tile }
import ./grouping { leaf_size }
import ./position { Position }
import ./patterns
import ./ladder { Ladder }
import ./product
import ./sheet { Region, Sheet, Span, max_tile_size }

// `rows` and `columns` have the positions of the sheet's surfaces, without its padding.
type Packer {
  sheet: read Sheet,
  rows: [Position],
  columns: [Position],
  allowance: Allowance,
  ladder: Ladder,
}

pub fn pack(sheet: Sheet, rows: [Position], columns: [Position], allowance: Allowance) -> Tile {
  require allowance.is_valid()

  var tile = Tile {}
  ladder = Ladder(sheet.peak(sheet.whole()))
  Packer { sheet, rows, columns, allowance, ladder }.add(edit tile, sheet.whole(), max_tile_size)
  tile.layers.shrink_to_fit()
  for edit layer in tile.layers {
    layer.finish()
    layer.passes = product.passes_for(layer)
  }

  tile
}

// Stores one group against another. A group has `size` slots, unless it's the last.
fn Packer.add(self, edit tile: Tile, region: Region, size: Span) {
  decreases size

  if @allowance.accepts(@sheet.peak(region), 0.0) { return }
  if @is_distant(region)
      and patterns.try_add_patterns(
        edit tile,
        @ladder,
        @sheet,
        region,
        @allowance,
        pattern_budget(region),
      ) {
    return
  }

  if size <= leaf_size {
    (row, column) = (LeafNumber(region.row / leaf_size), LeafNumber(region.column / leaf_size))
    entries.add_entries(edit tile, @ladder, row, column, @sheet.leaf(region), @allowance)
    return
  }

  half = size / 2
  for down in 0..region.rows by half {
    for across in 0..region.columns by half {
      quarter = Region {
        row: region.row + down,
        column: region.column + across,
        rows: min(half, region.rows - down),
        columns: min(half, region.columns - across),
      }

      @add(edit tile, quarter, half)
    }
  }
}

fn Packer.is_distant(self, region: Region) -> Bool {
  position.are_distant(
    @rows[region.row..].first_items(region.rows),
    @columns[region.column..].first_items(region.columns),
  )
}

// A byte of patterns takes longer to multiply than one of entries, so they have to be much smaller.
fn pattern_budget(region: Region) -> Size { region.rows * region.columns / 3 }
