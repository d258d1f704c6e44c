part of allowance

// An entry that passes the quick test is accepted as `exchange` will return it.
pub proof fn quick_test_is_safe<T: Float + Ordered>(
  allowance: Allowance,
  exact: T,
  units: Int,
  shift: Shift,
) {
  require allowance.is_usable(),
    allowance.relative >= least_quick_relative<T>(),
    0.0 <= F64(exact) <= 1e8
  require 0 <= units < max_units, units * (1 << shift) < max_quanta
  require allowance.for_quick_test<T>().accepts(exact, units, T(square_meters(i128(1) << shift)))

  claim allowance.accepts_quanta(F64(exact), units * (1 << shift))

  (unit, packed) = (square_meters(i128(1) << shift), square_meters(i128(units * (1 << shift))))
  format.size_in_square_meters(i128(units * (1 << shift)))
  format.units_in_square_meters(units, shift)
  error_is_near(units, unit, exact, packed)
  near_is_safe(allowance, exact, T(units).mul_add(T(unit), -exact), packed)
}

proof fn near_is_safe<T: Float + Ordered>(allowance: Allowance, exact: T, error: T, packed: F64) {
  require allowance.is_usable(),
    allowance.relative >= least_quick_relative<T>(),
    0.0 <= F64(exact) <= 1e8
  require packed == 0.0 or 2e-22 <= packed <= 1e8, is_near<T>(F64(error), F64(exact), packed)
  require allowance.for_quick_test<T>().allows(exact, error)

  claim allowance.accepts(F64(exact), packed)

  if exact > 0.0 {
    quick_test_is_tighter(allowance, exact)
    widened(error, allowance.for_quick_test<T>().for_entry(exact))
    room_is_enough<T>(packed, F64(exact), F64(error), allowance.for_entry(F64(exact)))
  } else {
    zero_stays_zero<T>(packed, F64(exact), F64(error))
  }
}

// The quick test's error is nearly the true one.
spec fn is_near<T: Float + Ordered>(error: F64, exact: F64, packed: F64) -> Bool {
  opaque

  -1e9 <= error <= 1e9
    and (packed - exact - error).abs()
      <= 1.4e-4 * least_quick_relative<T>() * packed + 1e-7 * error.abs() + 1e-30
}

proof fn widened<T: Float + Ordered>(error: T, limit: T) {
  require 0.0 <= F64(limit) <= 1e9, error.abs() <= limit

  claim -F64(limit) <= F64(error) <= F64(limit)
}

proof fn zero_stays_zero<T: Float + Ordered>(packed: F64, exact: F64, error: F64) {
  require 0.0 <= packed <= 1e8, exact == 0.0, error == 0.0, is_near<T>(error, exact, packed)

  claim packed < 1e-25
}

proof fn error_is_near<T: Float + Ordered>(units: Int, unit: F64, exact: T, packed: F64) {
  require 0 <= units < max_units,
    2e-22 <= unit <= 1e8,
    0.0 <= packed <= 1e8,
    0.0 <= F64(exact) <= 1e8
  require (packed - F64(units) * unit).abs() <= 1e-13 * packed

  claim is_near<T>(F64(T(units).mul_add(T(unit), -exact)), F64(exact), packed)
}

proof fn quick_test_is_tighter<T: Float + Ordered>(allowance: Allowance, exact: T) {
  require allowance.is_usable(),
    allowance.relative >= least_quick_relative<T>(),
    0.0 <= F64(exact) <= 1e8

  spec allowed = allowance.for_entry(F64(exact))

  claim 0.0 <= F64(allowance.for_quick_test<T>().for_entry(exact)) <= 0.99961 * allowed
  claim 0.999 * least_quick_relative<T>() * F64(exact) <= allowed and 9e-22 <= allowed <= 1e9
}

proof fn room_is_enough<T: Float + Ordered>(packed: F64, exact: F64, error: F64, allowed: F64) {
  require 0.0 <= packed <= 1e8, 0.0 <= exact <= 1e8, 9e-22 <= allowed <= 1e9
  require -0.99961 * allowed <= error <= 0.99961 * allowed,
    0.999 * least_quick_relative<T>() * exact <= allowed
  require is_near<T>(error, exact, packed)

  claim (packed - exact).abs() <= allowed

  prove error.abs() <= allowed
}

// What's accepted for an entry's copy is accepted for the entry.
pub proof fn copies_are_safe<T: Float + Ordered>(
  allowance: Allowance,
  exact: F64,
  held: F64,
  quanta: Int,
) {
  require allowance.is_valid(), allowance.suits<T>(), 0.0 <= exact <= 1e7, held == F64(T(exact))
  require allowance.for_audit<T>().accepts_quanta(held, quanta)

  claim allowance.accepts_quanta(exact, quanta)

  format.size_in_square_meters(i128(quanta))
  packed = square_meters(i128(quanta))
  if is_f64<T>() {
    prove held == exact
    same_is_safe(allowance, allowance.for_audit<T>(), exact, held, packed)
  } else {
    prove (held - exact).abs() <= 1e-7 * exact + 1e-40
      and (exact > 0.0 or held == 0.0)
      and 0.0 <= held <= 2e7
    rounded_is_safe(allowance, allowance.for_audit<T>(), exact, held, packed)
  }
}

proof fn same_is_safe(allowance: Allowance, strict: Allowance, exact: F64, held: F64, packed: F64) {
  require allowance.is_valid(), 0.0 <= exact <= 1e7, held == exact, 0.0 <= packed <= 7e7
  require identical(strict.relative, allowance.relative),
    0.0 < strict.absolute <= allowance.absolute
  require strict.accepts(held, packed)

  claim allowance.accepts(exact, packed)

  cases exact == 0.0
}

proof fn rounded_is_safe(
  allowance: Allowance,
  strict: Allowance,
  exact: F64,
  held: F64,
  packed: F64,
) {
  require allowance.is_valid(),
    allowance.suits_f32(),
    0.0 <= exact <= 1e7,
    0.0 <= held <= 2e7,
    0.0 <= packed <= 7e7
  require (held - exact).abs() <= 1e-7 * exact + 1e-40, exact > 0.0 or held == 0.0
  require identical(strict.relative, audit_share * allowance.relative)
  require allowance.absolute >= max_absolute
    or identical(strict.absolute, audit_share * allowance.absolute)
  require strict.accepts(held, packed)

  claim allowance.accepts(exact, packed)

  if allowance.absolute >= max_absolute {
    prove (packed - exact).abs() <= max_absolute
  } else {
    allowed = allowance.for_entry(exact)
    prove 0.00099 * exact <= allowed and 1e-21 <= allowed <= 1e8
    prove held <= 1.0000002 * exact + 1e-39
    prove strict.relative * held <= 0.99981 * (allowance.relative * exact) + 1e-35
    prove (packed - held).abs() <= 0.99982 * allowed
    two_errors_add(packed, held, exact, allowed)
  }
}

proof fn two_errors_add(packed: F64, held: F64, exact: F64, allowed: F64) {
  require 0.0 <= exact <= 1e7,
    0.0 <= held <= 2e7,
    0.0 <= packed <= 7e7,
    1e-21 <= allowed <= 1e8,
    0.00099 * exact <= allowed
  require (held - exact).abs() <= 1e-7 * exact + 1e-40, (packed - held).abs() <= 0.99982 * allowed

  claim (packed - exact).abs() <= allowed
}
