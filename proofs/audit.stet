part of audit

proof fn blank_has_passed<T: Float + Ordered>(
  layers: [Layer],
  row: Int,
  column: Int,
  original: Original<T>?,
) {
  require if original is some(wanted) { sheet.is_zero(wanted.sheet.leaf_at(row, column)) }
  require every layer in layers {
    every cell: Cell {
      if cell.row == row and cell.column == column { layer.units(cell) == 0 }
    }
  }

  claim has_passed(layers, row, column, original)
}

proof fn one_has_passed<T: Float + Ordered>(
  layers: [Layer],
  at: Int,
  row: Int,
  column: Int,
  units: Grid,
  original: Original<T>?,
) {
  require 0 <= at < layers.size, are_sound_units(units, layers[at].shift)
  require if original is some(wanted) {
    are_within(wanted.sheet.leaf_at(row, column), units, layers[at].shift, wanted.allowance)
  }

  require every other, layer in layers {
    every i in 0..leaf_size {
      every j in 0..leaf_size {
        layer.units(Cell { row, i, column, j }) == if other == at { units[i][j] } else { 0 }
      }
    }
  }

  claim has_passed(layers, row, column, original)

  prove every i in 0..leaf_size {
    every j in 0..leaf_size {
      quanta_of(layers, Cell { row, i, column, j }) == units[i][j] * (1 << layers[at].shift)
    }
  }
}
