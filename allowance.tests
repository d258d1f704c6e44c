const quarter_or_one = Allowance { relative: 0.25, absolute: 1.0 }

test "the larger part of the allowance counts, in both directions" {
  for (exact, low, high) in [(8.0, 6.0, 10.0), (2.0, 1.0, 3.0)] {
    expect quarter_or_one.accepts(exact, low) and quarter_or_one.accepts(exact, high)
    expect not quarter_or_one.accepts(exact, low - 0.001)
    expect not quarter_or_one.accepts(exact, high + 0.001)
  }
}

expect quarter_or_one.accepts(0.5, 0.0)
expect not quarter_or_one.accepts(0.5, -0.001)
expect quarter_or_one.accepts(0.0, 0.0)
expect not quarter_or_one.accepts(0.0, 0.001)
expect not quarter_or_one.accepts(0.5, F64.nan())

fn is_valid(relative: F64, absolute: F64) -> Bool { Allowance { relative, absolute }.is_valid() }

test is_valid {
  0.0, 1e-21           => true
  0.99, 1e9            => true
  1.0, 1e-9            => false
  -0.01, 1e-9          => false
  0.01, 0.0            => false
  0.01, 9e-22          => false
  F64.nan(), 1e-9      => false
  0.01, F64.nan()      => false
  0.01, F64.infinity() => false
}

// Each stage's allowance for one entry, from the packer's to the caller's.
fn by_stage<T: Float + Ordered>(allowed: Allowance, exact: F64) -> [F64; 4] {
  audited = allowed.for_audit<T>()
  [
    F64(allowed.for_packer<T>().for_entry(T(exact))),
    F64(audited.for_quick_test<T>().for_entry(T(exact))),
    audited.for_entry(exact),
    allowed.for_entry(exact),
  ]
}

test "the packer is the tightest stage, then the quick test, and then the audit" {
  allowed = Allowance { relative: each(0.001, 0.01, 0.99), absolute: each(1e-21, 1.0) }
  exact = each(0.0, 1e-9, 1e7)
  for [packer, quick, audit, caller] in [
    by_stage<F32>(allowed, exact),
    by_stage<F64>(allowed, exact),
  ] {
    expect packer < quick < audit <= caller
  }
}

test "the quick test covers the tightest allowance that suits F32" {
  tightest = Allowance { relative: 0.001, absolute: 1e-21 }
  expect tightest.suits_f32() and not Allowance { ..tightest, relative: 0.000999 }.suits_f32()
  expect tightest.for_audit<F32>().relative >= least_quick_relative<F32>()
}
