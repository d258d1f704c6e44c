// Chooses the units of a tile's layers. Each layer costs time, so they're few and far apart.

import ./format { Shift, quantum_exponent }

// Each rung's unit is this many bits finer than the one above.
pub const rung_bits = 10

// A tile's largest exchange is below 2^22 units of its top rung, so a byte's share of it is a
// weight.
const peak_bits = 22

pub type Ladder { top: Shift }

pub fn Ladder.new(peak: F64) -> Ladder {
  (_, exponent) = peak.frexp()
  Ladder { top: max(exponent - quantum_exponent - peak_bits, 0) }
}

// Returns the highest rung whose unit is at most so many square meters, or else a single quantum.
pub fn Ladder.shift_for(self, coarsest: F64) -> Shift {
  var shift = @top
  while shift > 0 and format.unit_of(shift) > coarsest { shift = max(shift - rung_bits, 0) }
  shift
}
