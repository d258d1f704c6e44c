// The error check that every block has to pass.

// The finest absolute allowance, in square meters. It's a few quanta, so rounding can always meet
// it.
pub const min_absolute = 1e-21

// How far each packed exchange may be from the true one. The larger of the two parts counts.
pub data Allowance {
  relative: F64,  // A share of the true exchange, so 0.01 is one percent.
  absolute: F64,  // In square meters. An exchange this small may be dropped.
}

// A relative part of 1 or more would accept a table of zeros, and was probably meant as a
// percentage.
pub fn Allowance.is_valid(self) -> Bool {
  0.0 <= @relative < 1.0 and @absolute >= min_absolute and @absolute.is_finite()
}

pub inline fn Allowance.for_entry(self, exact: F64) -> F64 {
  share = @relative * exact
  if share > @absolute { share } else { @absolute }
}

// Two errors are refused however small they are. A negative exchange would move heat from cold to
// hot, and one in place of a zero would move it between surfaces that can't see each other.
pub inline fn Allowance.accepts(self, exact: F64, packed: F64) -> Bool {
  is_physical = (packed == 0.0) | ((packed > 0.0) & (exact > 0.0))
  is_physical & ((packed - exact).abs() <= @for_entry(exact))
}

// Says whether the allowance is loose enough to check on entries that are rounded to F32.
internal fn Allowance.suits_f32(self) -> Bool { @relative >= 0.001 }

// A check in floats keeps back this share of the allowance. That's more than the rounding of an
// entry to a type that the allowance suits, and of the check's own arithmetic.
const held_back = 1.0 / 1024.0

// An allowance, for checking entries of type T.
pub type Check<T: Float + Ordered> { relative: T, absolute: T }

pub fn Check.new(allowance: Allowance) -> Check<T> {
  kept = 1.0 - held_back
  Check { relative: T(kept * allowance.relative), absolute: T(kept * allowance.absolute) }
}

pub inline fn Check.for_entry(self, exact: T) -> T {
  share = @relative * exact
  if share > @absolute { share } else { @absolute }
}

// Returns how far a packed exchange could move and still be accepted. It's left to the caller to
// keep a zero exactly zero, so that has no limit.
pub inline fn Check.room(self, exact: T, packed: T) -> T {
  spare = @for_entry(exact) - (packed - exact).abs()
  room = if packed < spare { packed } else { spare }
  if exact == 0.0 { T.infinity() } else { room }
}
