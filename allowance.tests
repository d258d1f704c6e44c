const quarter_or_one = Allowance { relative: 0.25, absolute: 1.0 }

test "the larger part of the allowance counts, in both directions" {
  for (exact, low, high) in [(8.0, 6.0, 10.0), (2.0, 1.0, 3.0)] {
    expect quarter_or_one.accepts(exact, low) and quarter_or_one.accepts(exact, high)
    expect not quarter_or_one.accepts(exact, low - 0.001)
    expect not quarter_or_one.accepts(exact, high + 0.001)
  }
}

expect quarter_or_one.accepts(0.5, 0.0)
expect not quarter_or_one.accepts(0.5, -0.001)
expect quarter_or_one.accepts(0.0, 0.0)
expect not quarter_or_one.accepts(0.0, 0.001)
expect not quarter_or_one.accepts(0.5, F64.nan())

fn is_valid(relative: F64, absolute: F64) -> Bool { Allowance { relative, absolute }.is_valid() }

test is_valid {
  0.0, 1e-21           => true
  0.99, 1e9            => true
  1.0, 1e-9            => false
  -0.01, 1e-9          => false
  0.01, 0.0            => false
  0.01, 9e-22          => false
  F64.nan(), 1e-9      => false
  0.01, F64.nan()      => false
  0.01, F64.infinity() => false
}
