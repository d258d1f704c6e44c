type Addition { value: Int, shift: Int where 0 <= it < 60 }

test "sums agree with i128 arithmetic, carries included" (additions: [Addition; 8]) {
  var halves = [Sums.zeros(64), Sums.zeros(64)], expected: i128 = 0
  for at, addition in additions {
    halves[at % 2].add_leaf(32, [addition.value; 32], addition.shift)
    expected += i128(addition.value) * (i128(1) << addition.shift)
  }

  var sums = copy halves[0]
  sums.merge(halves[1])
  expect sums.list() == List<i128>.filled_by(64, slot => if slot < 32 { 0 } else { expected })
}

test "every shift is exact, for either sign" {
  for shift in 0..125 {
    var sums = Sums.zeros(32)
    sums.add_leaf(0, [-3; 32], shift)
    expect sums.list()[31] == -3 * (i128(1) << shift)
    sums.add_leaf(0, [4; 32], shift)
    expect sums.list()[0] == i128(1) << shift
  }
}
