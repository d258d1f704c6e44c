import random

fn area(region: Region) -> Size { region.rows.count_ones() * region.columns.count_ones() }

test "a region has only marked leaves, and its halves share them out" (seed: u32) {
  var rng = random.new(seed), marks: Marks = [0; max_leaves]
  for edit row in marks { row = rng.next() | rng.next() | rng.next() }
  region = best_region(marks, 1) else panic("seven leaves in eight are marked")
  expect members(region.rows).all(row => marks[row] & region.columns == region.columns)

  [first, second] = region.halves()
  expect area(first) > 0 and area(second) > 0 and area(first) + area(second) == area(region)
  expect Region { rows: first.rows | second.rows, columns: first.columns | second.columns }
    == region
}

test "the largest rectangle under a staircase is found, however its leaves are shuffled" {
  var marks: Marks = [0; max_leaves]
  for row in 0..max_leaves {
    for column in 0..max_leaves - row { marks[row * 13 % 64] |= only(LeafNumber(column * 27 % 64)) }
  }

  expect best_region(marks, 1).map(area) == 32 * 33
}

test "a lone leaf isn't worth a block, unless its entries would be long" {
  var marks: Marks = [0; max_leaves]
  marks[7] = only(9)
  expect best_region(marks, 1) is none
  expect best_region(marks, 8) == Region { rows: only(7), columns: only(9) }
}
