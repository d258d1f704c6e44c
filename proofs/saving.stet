part of heat_matrix

// A tile is ready for a product between a pair of patches.
spec fn is_ready_at(tile: Tile, pair: (Size, Size), starts: [Size]) -> Bool {
  opaque

  (row, column) = pair
  row <= column < starts.size - 1
    and tile.is_ready(starts[row + 1] - starts[row], starts[column + 1] - starts[column])
}

proof fn pairs_are_ready(tiles: [Tile], pairs: [(Size, Size)], starts: [Size]) {
  require tiles.size == pairs.size
  require every column in 0..starts.size - 1 { has_column(pairs, column, column + 1) }
  require every at, pair in pairs { is_ready_at(tiles[at], pair, starts) }

  claim format.are_tiles(tiles, starts)
}

proof fn areas_are_plausible(operator: Operator) {
  require operator.slots.size <= max_surfaces
  require every slot in operator.slots { operator.table.quanta(slot, slot) == 0 }

  claim operator.is_plausible()

  prove every b in 0..operator.slots.size {
    every a in 0..operator.slots.size { operator.area(a, b) >= 0.0 }
  }
}
