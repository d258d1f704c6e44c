part of audit

proof fn blank_is_sound(layers: [Layer], row: Int, column: Int) {
  require every layer in layers {
    every cell: Cell {
      if cell.row == row and cell.column == column { layer.units(cell) == 0 }
    }
  }

  claim is_sound(layers, row, column)
}

proof fn one_is_sound(layers: [Layer], at: Int, row: Int, column: Int, units: Grid, peak: Int) {
  require 0 <= at < layers.size, are_at_most(units, peak)
  require 0 <= peak < max_units, peak <= (max_quanta - 1) >> layers[at].shift
  require every other, layer in layers {
    every i in 0..leaf_size {
      every j in 0..leaf_size {
        layer.units(Cell { row, i, column, j }) == if other == at { units[i][j] } else { 0 }
      }
    }
  }

  claim is_sound(layers, row, column)

  prove peak * (1 << layers[at].shift) < max_quanta
}

proof fn blank_is_good<T: Float + Ordered>(
  layers: [Layer],
  row: Int,
  column: Int,
  exact: Leaf<T>,
  allowance: Allowance,
) {
  require allowance.is_usable(), sheet.is_zero(exact)
  require every layer in layers {
    every cell: Cell {
      if cell.row == row and cell.column == column { layer.units(cell) == 0 }
    }
  }

  claim is_good(layers, row, column, exact, allowance)
}

proof fn one_is_good<T: Float + Ordered>(
  layers: [Layer],
  at: Int,
  row: Int,
  column: Int,
  units: Grid,
  exact: Leaf<T>,
  allowance: Allowance,
) {
  require 0 <= at < layers.size, are_within(exact, units, layers[at].shift, allowance)
  require every other, layer in layers {
    every i in 0..leaf_size {
      every j in 0..leaf_size {
        layer.units(Cell { row, i, column, j }) == if other == at { units[i][j] } else { 0 }
      }
    }
  }

  claim is_good(layers, row, column, exact, allowance)

  prove every i in 0..leaf_size {
    every j in 0..leaf_size {
      quanta_of(layers, Cell { row, i, column, j }) == units[i][j] * (1 << layers[at].shift)
    }
  }
}
