fn leaf_of(is_zero: fn(Int, Int) -> Bool) -> Leaf<F32> {
  var leaf = [[F32(0); leaf_size]; leaf_size]
  for i in 0..leaf_size {
    for k in 0..leaf_size {
      leaf[i][k] = if is_zero(i, k) { 0.0 } else { F32(1 + i + k) }
    }
  }

  leaf
}

test "a zero is found in its row and column" {
  found = in_leaf(leaf_of((i, k) => (i, k) == (3, 15)))
  expect found[3] == 0x8000 and found.count(row => row != 0) == 1
}

test "the zeros of two faces are regular, and those of a slanted shadow aren't" {
  expect are_regular(in_leaf(leaf_of((i, k) => i == 7 or i % 2 == k % 2)))
  expect not are_regular(in_leaf(leaf_of((i, k) => i < k)))
}

test "the smallest entry leaves out zeros" {
  expect smallest_other(leaf_of((i, k) => i + k < 4)) == 5.0
  expect smallest_other(leaf_of((_, _) => true)) == F64.infinity()
}
