// The error check that every block has to pass.

import ./format { Shift, max_quanta, max_units, square_meters }

part proofs/allowance

// The finest absolute allowance, in square meters. It's a few quanta, so rounding can always meet
// it.
pub const min_absolute = 1e-21

// How far each packed exchange may be from the true one. The larger of the two parts counts.
pub data Allowance {
  relative: F64,  // A share of the true exchange, so 0.01 is one percent.
  absolute: F64,  // In square meters. An exchange this small may be dropped.
}

// A relative part of 1 or more would accept a table of zeros, and was probably meant as a
// percentage.
pub fn Allowance.is_valid(self) -> Bool {
  0.0 <= @relative < 1.0 and @absolute >= min_absolute and @absolute.is_finite()
}

pub inline fn Allowance.for_entry(self, exact: F64) -> F64 {
  share = @relative * exact
  if share > @absolute { share } else { @absolute }
}

// Two errors are refused however small they are. A negative exchange would move heat from cold to
// hot, and one in place of a zero would move it between surfaces that can't see each other.
pub inline fn Allowance.accepts(self, exact: F64, packed: F64) -> Bool {
  is_physical = (packed == 0.0) | ((packed > 0.0) & (exact > 0.0))
  is_physical & ((packed - exact).abs() <= @for_entry(exact))
}

internal spec fn Allowance.accepts_quanta(self, exact: F64, quanta: Int) -> Bool {
  0 <= quanta < max_quanta and @accepts(exact, square_meters(i128(quanta)))
}

// Says whether the allowance is loose enough to check on entries that are rounded to F32.
internal fn Allowance.suits_f32(self) -> Bool { @relative >= 0.001 }

// Entries can be rounded to T before they're checked.
internal spec fn Allowance.suits<T: Float + Ordered>(self) -> Bool { is_f64<T>() or @suits_f32() }

fn is_f64<T: Float + Ordered>() -> Bool { F64(T.epsilon()) == F64.epsilon() }

// No error can be this many square meters, since no entry is, so a larger allowance is no looser.
const max_absolute = 1e8

// Returns an allowance for entries that were rounded to T, which keeps the true ones within this.
internal fn Allowance.for_copies<T: Float + Ordered>(self) -> Allowance {
  claim if @is_valid() { result.is_usable() }

  absolute = if @absolute < max_absolute { @absolute } else { max_absolute }
  if is_f64<T>() { return Allowance { ..self, absolute } }
  Allowance { relative: 0.9998 * @relative, absolute: 0.9998 * absolute }
}

internal spec fn Allowance.is_usable(self) -> Bool {
  0.0 <= @relative < 1.0 and 0.9 * min_absolute <= @absolute <= max_absolute
}

// The tightest relative allowance that a Gauge can test in T.
pub inline fn least_relative<T: Float + Ordered>() -> F64 { 8000.0 * F64(T.epsilon()) + 1e-8 }

// An allowance, less enough for the rounding of a quick test in T.
pub type Gauge<T: Float + Ordered> { relative: T, absolute: T }

internal inline fn Allowance.gauge<T: Float + Ordered>(self) -> Gauge<T> {
  Gauge { relative: T(0.9996 * @relative), absolute: T(0.9996 * @absolute) }
}

inline fn Gauge.for_entry(self, exact: T) -> T {
  share = @relative * exact
  if share > @absolute { share } else { @absolute }
}

pub inline fn Gauge.accepts(self, exact: T, units: Int, unit: T) -> Bool {
  @allows(exact, T(units).mul_add(unit, -exact))
}

inline fn Gauge.allows(self, exact: T, error: T) -> Bool {
  error.abs() <= if exact > 0.0 { @for_entry(exact) } else { 0.0 }
}

// A check in floats keeps back this share of the allowance. That's more than the rounding of an
// entry to a type that the allowance suits, and of the check's own arithmetic.
const held_back = 1.0 / 1024.0

// An allowance, for checking entries of type T.
pub type Check<T: Float + Ordered> { relative: T, absolute: T }

pub fn Check.new(allowance: Allowance) -> Check<T> {
  kept = 1.0 - held_back
  Check { relative: T(kept * allowance.relative), absolute: T(kept * allowance.absolute) }
}

pub inline fn Check.for_entry(self, exact: T) -> T {
  share = @relative * exact
  if share > @absolute { share } else { @absolute }
}

// Returns how far a packed exchange could move and still be accepted. It's left to the caller to
// keep a zero exactly zero, so that has no limit.
pub inline fn Check.room(self, exact: T, packed: T) -> T {
  spare = @for_entry(exact) - (packed - exact).abs()
  room = if packed < spare { packed } else { spare }
  if exact == 0.0 { T.infinity() } else { room }
}
