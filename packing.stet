// Decides how each part of a tile is stored.

import ./allowance { Allowance }
import ./entries
import ./format { Region, Span, Tile, max_tile_size }
import ./grouping { leaf_size }
import ./sheet { Sheet }

type Packer { sheet: read Sheet, allowance: Allowance }

pub fn pack(sheet: Sheet, allowance: Allowance) -> Tile {
  require allowance.is_valid()

  var tile = Tile.new()
  Packer { sheet, allowance }.add(edit tile, sheet.whole(), max_tile_size)
  tile.finish()
  tile
}

// Stores one group against another. A group has `size` slots, unless it's the last.
fn Packer.add(self, edit tile: Tile, region: Region, size: Span) {
  decreases size

  if @allowance.accepts(@sheet.peak(region), 0.0) { return }
  if size <= leaf_size {
    entries.add_entries(edit tile, @sheet, region, @allowance)
    return
  }

  half = size / 2
  for down in 0..region.rows by half {
    for across in 0..region.columns by half {
      quarter = Region {
        row: region.row + down,
        column: region.column + across,
        rows: min(half, region.rows - down),
        columns: min(half, region.columns - across),
      }

      @add(edit tile, quarter, half)
    }
  }
}
