// The entry of surfaces a and b is 1000 * a + b, apart from the zeros that `is_seen` leaves.
fn numbered(rows: [Size], columns: [Size], is_seen: pure fn(Int, Int) -> Bool) -> Sheet<F64> {
  Sheet<F64>.read(rows, columns, rows == columns, 1e7, (a, b) => {
    if a >= b { panic("only pairs with a < b are asked for") }
    if is_seen(a, b) { F64(1000 * a + b) } else { 0.0 }
  })
}

fn numbers(first: Size, count: Size, step: Size = 1) -> List<Size> {
  List<Size>.filled_by(count, i => first + step * i)
}

test "every entry is in its place, whichever surfaces come first, and the padding copies the last" {
  (rows, columns) = (numbers(each(0, 200, 400), 20, step: 2), numbers(101, 140, step: 2))
  sheet = numbered(rows, columns, (_, _) => true)
  expect (sheet.rows, sheet.columns) == (2, 9)
  for row in 0..32 {
    for column in 0..144 {
      (from, to) = (rows[min(row, 19)], columns[min(column, 139)])
      leaf = sheet.leaf(LeafNumber(row / 16), LeafNumber(column / 16))
      expect leaf[row % 16][column % 16] == F64(1000 * min(from, to) + max(from, to))
    }
  }
}

test "a patch against itself has only what's above its diagonal" {
  patch = numbers(0, 150)
  sheet = numbered(patch, patch, (_, _) => true)
  for row in 0..150 {
    for column in 0..150 {
      leaf = sheet.leaf(LeafNumber(row / 16), LeafNumber(column / 16))
      expect leaf[row % 16][column % 16]
        == if row < column { F64(1000 * row + column) } else { 0.0 }
    }
  }
}

test "a leaf's extent is its own" {
  sheet = numbered(numbers(0, 16), numbers(16, 48), (a, b) => b < 32 or (b < 48 and a == 3))
  expect sheet.extent(0, 0) == Extent { low: 16.0, high: 15_031.0 }
  expect sheet.extent(0, 1) == Extent { low: 0.0, high: 3047.0 }
  expect sheet.extent(0, 2) == Extent { low: 0.0, high: 0.0 }
  expect sheet.peak() == 15_031.0
}

test "a leaf's high is that of its rounded entries" {
  sheet = Sheet<F32>.read([0], [1], false, 1e7, (_, _) => 0.99999999)
  expect sheet.extent(0, 0) == Extent { low: 0.99999999, high: 1.0 } and sheet.peak() == 1.0
}

test "a bad entry is found wherever it is" {
  (bad, row, column) = (each(-5e-324, F64.nan(), 1.0000001), each(0, 15, 19), each(20, 35, 159))
  _ = Sheet<F64>.read(numbers(0, 20), numbers(20, 140), false, 1.0, (a, b) => {
    if a == row and b == column { bad } else { -0.0 }
  }) catch found {
    expect found == BadEntry { a: row, b: column }
    return
  }

  panic("it was accepted")
}
