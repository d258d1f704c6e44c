part of format

pub proof fn tile_is_listed(row: Int, column: Int, patches: Int) {
  require 0 <= row <= column < patches

  claim triangle(column) == column * (column + 1) / 2
  claim triangle(column) + row < triangle(patches)
}

pub proof fn leaf_is_in(starts: [Size], patch: Int, leaf: Int) {
  require are_starts(starts),
    0 <= patch < starts.size - 1,
    starts[patch] <= leaf < starts[patch + 1]

  claim patch_of(starts, leaf) == patch and leaf < starts[starts.size - 1]
}

pub proof fn size_in_square_meters(quanta: i128) {
  require 0 <= quanta <= 2 * max_quanta

  claim if quanta == 0 {
    square_meters(quanta) == 0.0
  } else {
    2e-22 <= square_meters(quanta) <= 7e7
  }
}

pub proof fn units_in_square_meters(units: Int, shift: Shift) {
  require 0 <= units < max_units, units * (1 << shift) < max_quanta

  spec whole = square_meters(i128(units * (1 << shift)))

  claim (whole - F64(units) * square_meters(i128(1) << shift)).abs() <= 1e-13 * whole
}

// A layer has nothing outside its leaves.
pub proof fn nothing_outside(layer: Layer, cell: Cell) {
  require not (has_bit(layer.rows, cell.row)
    and has_bit(layer.columns, cell.column)
    and 0 <= cell.i < leaf_size
    and 0 <= cell.j < leaf_size)

  claim layer.units(cell) == 0

  no_block_outside(layer, :bytes, layer.count(:bytes), cell)
}

proof fn no_block_outside(layer: Layer, kind: Kind, count: Int, cell: Cell) {
  require not (has_bit(layer.rows, cell.row)
    and has_bit(layer.columns, cell.column)
    and 0 <= cell.i < leaf_size
    and 0 <= cell.j < leaf_size)
  require count <= layer.count(kind)
  decreases count

  claim layer.units_before(kind, count, cell) == 0

  if count > 0 {
    no_block_outside(layer, kind, count - 1, cell)
    if kind is :patterns {
      subset_has_less(layer.blocks[count - 1].rows, layer.rows, cell.row)
      subset_has_less(layer.blocks[count - 1].columns, layer.columns, cell.column)
    }
  }
}

proof fn subset_has_less(some_leaves: Leaves, leaves: Leaves, leaf: Int) {
  require some_leaves & ~leaves == 0

  claim not has_bit(some_leaves, leaf) or has_bit(leaves, leaf)
}

// Layers have nothing outside a tile that they fit.
pub proof fn nothing_beyond(layers: [Layer], rows: Int, columns: Int, cell: Cell) {
  require 0 <= rows <= max_leaves,
    0 <= columns <= max_leaves,
    layers.all(layer => layer.fits(rows, columns))
  require not (0 <= cell.row < rows
    and 0 <= cell.column < columns
    and 0 <= cell.i < leaf_size
    and 0 <= cell.j < leaf_size)

  claim layers.all(layer => layer.units(cell) == 0) and quanta_of(layers, cell) == 0

  prove every layer in layers { layer.units(cell) == 0 } by { nothing_outside(layer, cell) }
}

proof fn first_of_tail(rest: Leaves, all: Leaves, leaf: LeafNumber) {
  require is_tail(rest, all), rest != 0, leaf == rest.trailing_zeros()

  spec next = rest & (rest - 1)

  claim is_tail(next, all) and has_bit(all, leaf) and has_bit(rest, leaf)
  claim rank(all, leaf) == all.count_ones() - rest.count_ones()
    and next.count_ones() == rest.count_ones() - 1
  claim every other in 0..max_leaves {
    has_bit(next, other) == (has_bit(rest, other) and other != leaf)
  }

  unfold is_tail(rest, all)
  prove next == all & ~(~next & (next -% 1)) by bits
  prove all & (only(leaf) - 1) == all ^ rest and rest & ~all == 0 by bits
}

proof fn some_layers_have_less(layers: [Layer], count: Int, cell: Cell) {
  require are_in_range(layers, layers.size, cell), 0 <= count <= layers.size

  claim 0
    <= layers[..count].sum(layer => layer.units(cell) * (1 << layer.shift))
    <= quanta_of(layers, cell)
}
