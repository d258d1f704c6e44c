part of heat_matrix

spec fn has_column(pairs: [(Size, Size)], column: Int, rows: Int) -> Bool {
  triangle(column) + rows <= pairs.size and every row in 0..rows {
    pairs[triangle(column) + row].0 == row and pairs[triangle(column) + row].1 == column
  }
}

// What the tile between two patches is read from.
spec fn source_of(groups: Grouping, row: Int, column: Int, truth: Truth) -> Source {
  Source {
    rows: groups.members(row),
    columns: groups.members(column),
    is_on_diagonal: row == column,
    limit: max_exchange,
    truth,
  }
}

// A tile is ready for a product, and its entries are within the allowance.
spec fn is_packed(
  tile: Tile,
  groups: Grouping,
  row: Int,
  column: Int,
  allowed: Allowance,
  truth: Truth,
) -> Bool {
  opaque

  (height, width) = (groups.patch_size(row), groups.patch_size(column))
  tile.is_ready(height.ceil_div(leaf_size), width.ceil_div(leaf_size)) and every i in 0..height {
    every j in 0..width {
      is_kept(
        allowed,
        source_of(groups, row, column, truth).entry(i, j),
        tile.quanta(format.cell_at(i, j)),
      )
    }
  }
}

spec fn is_kept(allowed: Allowance, exact: F64, quanta: Int) -> Bool {
  opaque

  allowed.accepts_quanta(exact, quanta)
}

// Each tile is in the place of the pair of patches that it was checked against.
spec fn are_in_place(
  tiles: [Tile],
  pairs: [(Size, Size)],
  groups: Grouping,
  allowed: Allowance,
  truth: Truth,
) -> Bool {
  tiles.size <= pairs.size and every at, tile in tiles {
    is_packed(tile, groups, pairs[at].0, pairs[at].1, allowed, truth)
  }
}

spec fn are_packed(tiles: [Tile], groups: Grouping, allowed: Allowance, truth: Truth) -> Bool {
  every column in 0..groups.bounds.size - 1 {
    every row in 0..column + 1 {
      is_packed(format.tile_in(tiles, row, column), groups, row, column, allowed, truth)
    }
  }
}

proof fn good_leaves_are_packed<T: Float + Ordered>(
  tile: Tile,
  sheet: Sheet<T>,
  groups: Grouping,
  row: Int,
  column: Int,
  allowed: Allowance,
  truth: Truth,
) {
  require allowed.is_valid(), allowed.suits<T>(), tile.is_ready(sheet.rows, sheet.columns)
  require sheet.rows == groups.patch_size(row).ceil_div(leaf_size),
    sheet.columns == groups.patch_size(column).ceil_div(leaf_size)
  require sheet.is_read(source_of(groups, row, column, truth), sheet.columns, 0)
  require every down in 0..sheet.rows {
    every across in 0..sheet.columns {
      audit.is_good(tile.layers, down, across, sheet.leaf_at(down, across), allowed.for_audit<T>())
    }
  }

  claim is_packed(tile, groups, row, column, allowed, truth)

  source = source_of(groups, row, column, truth)
  prove every i in 0..groups.patch_size(row) {
    every j in 0..groups.patch_size(column) {
      is_kept(allowed, source.entry(i, j), tile.quanta(format.cell_at(i, j)))
    }
  } by {
    cell = format.cell_at(i, j)
    leaf = sheet.leaf_at(cell.row, cell.column)
    good_entry_is_kept(tile, leaf, cell, source.entry(i, j), allowed)
  }
}

proof fn good_entry_is_kept<T: Float + Ordered>(
  tile: Tile,
  leaf: sheet.Leaf<T>,
  cell: format.Cell,
  exact: F64,
  allowed: Allowance,
) {
  require allowed.is_valid(), allowed.suits<T>(), 0 <= cell.i < leaf_size, 0 <= cell.j < leaf_size
  require audit.is_good(tile.layers, cell.row, cell.column, leaf, allowed.for_audit<T>())
  require sheet.holds(leaf[cell.i][cell.j], exact, max_exchange)

  claim is_kept(allowed, exact, tile.quanta(cell))

  allowance.copies_are_safe<T>(allowed, exact, F64(leaf[cell.i][cell.j]), tile.quanta(cell))
}

proof fn pairs_make_table(
  tiles: [Tile],
  pairs: [(Size, Size)],
  starts: [Size],
  groups: Grouping,
  allowed: Allowance,
  truth: Truth,
) {
  require slotting.suits(starts, groups), tiles.size == pairs.size
  require every column in 0..starts.size - 1 { has_column(pairs, column, column + 1) }
  require every at, pair in pairs { is_packed(tiles[at], groups, pair.0, pair.1, allowed, truth) }

  claim are_packed(tiles, groups, allowed, truth)
  claim format.are_tiles(tiles, starts)
}

proof fn slots_differ(slots: [Size], table: Table, groups: Grouping) {
  require slotting.suits(table.starts, groups)
  require every surface, slot in slots { slotting.is_slot_of(slot, surface, table.starts, groups) }

  claim slots.all(slot => slot < table.leaf_count() * leaf_size)
  claim are_distinct(slots)
}

proof fn tiles_make_operator(
  operator: Operator,
  groups: Grouping,
  allowed: Allowance,
  truth: Truth,
) {
  spec table = operator.table

  require slotting.suits(table.starts, groups), are_packed(table.tiles, groups, allowed, truth)
  require every surface, slot in operator.slots {
    slotting.is_slot_of(slot, surface, table.starts, groups)
  }

  claim operator.is_within(allowed, truth)

  prove every b in 0..operator.slots.size { operator.area(b, b) == 0.0 } by {
    stored_is_kept(table, operator.slots[b], operator.slots[b], b, b, groups, allowed, truth)
  }

  prove every b in 0..operator.slots.size {
    every a in 0..b { is_faithful(operator.area(a, b), truth.at(a, b), allowed) }
  } by {
    stored_is_kept(table, operator.slots[a], operator.slots[b], a, b, groups, allowed, truth)
    stored_is_kept(table, operator.slots[b], operator.slots[a], b, a, groups, allowed, truth)
    kept_is_faithful(allowed, truth.at(a, b), operator.quanta(a, b))
  }
}

// A pair is stored with the lower slot as its row, and nothing is stored the other way.
proof fn stored_is_kept(
  table: Table,
  row: Int,
  column: Int,
  a: Int,
  b: Int,
  groups: Grouping,
  allowed: Allowance,
  truth: Truth,
) {
  require slotting.suits(table.starts, groups), are_packed(table.tiles, groups, allowed, truth)
  require slotting.is_slot_of(row, a, table.starts, groups),
    slotting.is_slot_of(column, b, table.starts, groups)

  claim if row < column {
    is_kept(allowed, truth.between(a, b), table.stored(row, column))
  } else {
    table.stored(row, column) == 0
  }

  unfold slotting.is_slot_of(column, b, table.starts, groups)
  unfold table.stored(row, column)
  (down, across) = (
    format.patch_of(table.starts, row / leaf_size),
    format.patch_of(table.starts, column / leaf_size),
  )
  (i, j) = (row - table.starts[down] * leaf_size, column - table.starts[across] * leaf_size)
  if down <= across {
    prove is_kept(
      allowed,
      source_of(groups, down, across, truth).entry(i, j),
      table.stored(row, column),
    )
    if row >= column { zero_is_kept(allowed, table.stored(row, column)) }
  }
}

proof fn zero_is_kept(allowed: Allowance, quanta: Int) {
  require is_kept(allowed, 0.0, quanta)

  claim quanta == 0
}

proof fn kept_is_faithful(allowed: Allowance, exact: F64, quanta: Int) {
  require is_kept(allowed, exact, quanta)

  claim 0 <= quanta < format.max_quanta
    and is_faithful(format.square_meters(i128(quanta)), exact, allowed)
}
