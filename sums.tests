type Addition { value: u64, shift: Int where 0 <= it < 60 }

test "sums agree with i128 arithmetic, carries included" (additions: [Addition; 8]) {
  var halves = [Sums.zeros(), Sums.zeros()], expected: i128 = 0
  for at, addition in additions {
    halves[at % 2].add([Int.wrap(addition.value); leaf_size], addition.shift)
    expected += i128(addition.value) * (i128(1) << addition.shift)
  }

  var sums = copy halves[0]
  sums.merge(halves[1])
  for lane in 0..leaf_size { expect sums.at(lane) == expected }
}

test "every shift is exact" {
  for shift in 0..124 {
    var sums = Sums.zeros()
    sums.add([3; leaf_size], shift)
    expect sums.at(15) == 3 * (i128(1) << shift)
    sums.add([5; leaf_size], shift)
    expect sums.at(0) == 8 * (i128(1) << shift)
  }
}
