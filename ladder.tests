test "a rung is the coarsest that's fine enough, and the last is one quantum" {
  ladder = Ladder.for_entries(0.75)
  expect [1.0, 2.0.powi(-22), 2.0.powi(-23), 2.0.powi(-33), 0.0].map(size => ladder.shift_for(size))
    == [50, 50, 40, 30, 0]
}

expect Ladder.for_entries(1e-20).shift_for(1.0) == 0
expect Ladder.for_patterns(0.75).shift_for(1.0) == 72 - 34
expect Ladder.for_patterns(1e20) fails DoesNotFit {}
