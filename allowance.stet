// The error check that every block has to pass.
//
// Three stages test entries in floats, and each keeps back some of the allowance for its rounding.
//
//     stage            method           share of the caller's allowance
//     the audit        for_audit        99.98% in F32, and all of it in F64
//     its quick test   for_quick_test   99.96% of the audit's
//     the packer       for_packer       99.90%
//
// The promise to the caller only rests on the first two. It's proved that what the quick test
// passes the audit would, and that what the audit passes is within the caller's allowance.
//
// The packer has to be the tightest. If it were looser than the quick test, more leaves would need
// the audit's slow one. If it were looser than the audit, tiles would fail their audit, and be
// stored again in whole quanta.

import ./format { Shift, max_quanta, max_units, square_meters }

part proofs/allowance

// The finest absolute allowance, in square meters. It's a few quanta, so rounding can always meet
// it.
pub const min_absolute = 1e-21

// How far each packed exchange may be from the true one. The larger of the two parts counts.
pub data Allowance {
  relative: F64,  // A share of the true exchange, so 0.01 is one percent.
  absolute: F64,  // In square meters. An exchange this small may be dropped.
}

// A relative part of 1 or more would accept a table of zeros, and was probably meant as a
// percentage.
pub fn Allowance.is_valid(self) -> Bool {
  0.0 <= @relative < 1.0 and @absolute >= min_absolute and @absolute.is_finite()
}

pub inline fn Allowance.for_entry(self, exact: F64) -> F64 {
  larger_part(@relative, @absolute, exact)
}

inline fn larger_part<T: Float + Ordered>(relative: T, absolute: T, exact: T) -> T {
  share = relative * exact
  if share > absolute { share } else { absolute }
}

// Two errors are refused however small they are. A negative exchange would move heat from cold to
// hot, and one in place of a zero would move it between surfaces that can't see each other.
pub inline fn Allowance.accepts(self, exact: F64, packed: F64) -> Bool {
  is_physical = (packed == 0.0) | ((packed > 0.0) & (exact > 0.0))
  is_physical & ((packed - exact).abs() <= @for_entry(exact))
}

internal spec fn Allowance.accepts_quanta(self, exact: F64, quanta: Int) -> Bool {
  0 <= quanta < max_quanta and @accepts(exact, square_meters(i128(quanta)))
}

// Says whether the allowance is loose enough to check on entries that are rounded to F32.
internal fn Allowance.suits_f32(self) -> Bool { @relative >= 0.001 }

// Entries can be rounded to T before they're checked.
internal spec fn Allowance.suits<T: Float + Ordered>(self) -> Bool { is_f64<T>() or @suits_f32() }

fn is_f64<T: Float + Ordered>() -> Bool { F64(T.epsilon()) == F64.epsilon() }

// No error can be this many square meters, since no entry is, so a larger allowance is no looser.
const max_absolute = 1e8

// The audit sees copies of the entries. Rounding one to F32 moves it by at most 2^-24 of itself,
// which is 0.006% of the tightest allowance that suits F32. This keeps back 0.02%.
const audit_share = 0.9998

// Returns an allowance for entries that were rounded to T, which keeps the true ones within this.
internal fn Allowance.for_audit<T: Float + Ordered>(self) -> Allowance {
  claim if @is_valid() { result.is_usable() }

  absolute = if @absolute < max_absolute { @absolute } else { max_absolute }
  if is_f64<T>() { return Allowance { ..self, absolute } }
  Allowance { relative: audit_share * @relative, absolute: audit_share * absolute }
}

internal spec fn Allowance.is_usable(self) -> Bool {
  0.0 <= @relative < 1.0 and 0.9 * min_absolute <= @absolute <= max_absolute
}

// A share of an allowance, for testing entries in T.
pub type Check<T: Float + Ordered> { relative: T, absolute: T }

inline fn Allowance.share<T: Float + Ordered>(self, share: F64) -> Check<T> {
  Check { relative: T(share * @relative), absolute: T(share * @absolute) }
}

pub inline fn Check.for_entry(self, exact: T) -> T { larger_part(@relative, @absolute, exact) }

// The quick test works out a packed entry in T, and may be off by about an epsilon of it. It's only
// used for a relative part of at least so many epsilons, so that's at most 0.014% of the allowance.
// This many of F32's are 0.095%, so the quick test covers every allowance that suits F32.
const least_epsilons = 8000.0

// The quick test keeps back 0.04%, which is more than that.
const quick_test_share = 0.9996

// The tightest relative part that the quick test can be used for. In F64 the 1e-8 decides, since
// the proof only knows an entry's square meters to within 1e-13 of themselves.
pub inline fn least_quick_relative<T: Float + Ordered>() -> F64 {
  least_epsilons * F64(T.epsilon()) + 1e-8
}

// This is called on the audit's allowance.
internal inline fn Allowance.for_quick_test<T: Float + Ordered>(self) -> Check<T> {
  @share<T>(quick_test_share)
}

// The quick test, of an entry that's packed as so many units.
pub inline fn Check.accepts(self, exact: T, units: Int, unit: T) -> Bool {
  @allows(exact, T(units).mul_add(unit, -exact))
}

inline fn Check.allows(self, exact: T, error: T) -> Bool {
  error.abs() <= if exact > 0.0 { @for_entry(exact) } else { 0.0 }
}

// The packer keeps back about 0.1%. That's more than the other two stages do together, and leaves
// room for its own arithmetic.
const packer_share = 1.0 - 1.0 / 1024.0

internal fn Allowance.for_packer<T: Float + Ordered>(self) -> Check<T> { @share<T>(packer_share) }

// Returns how far a packed exchange could move and still be accepted. It's left to the caller to
// keep a zero exactly zero, so that has no limit.
pub inline fn Check.room(self, exact: T, packed: T) -> T {
  spare = @for_entry(exact) - (packed - exact).abs()
  room = if packed < spare { packed } else { spare }
  if exact == 0.0 { T.infinity() } else { room }
}
