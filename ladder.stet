// Chooses the units of a tile's layers. Each layer costs time, so they're few and far apart.

import ./format { DoesNotFit, Shift, quantum_exponent }

// Each rung's unit is this many bits finer than the one above.
const rung_bits = 10

// A tile's largest exchange is below 2^22 units of its top rung, so a byte's share of it is a
// weight.
const peak_bits = 22

// A sum of levels times this many bits of units fits in 64 bits.
const total_bits = 34

pub type Ladder { top: Shift }

// The ladder for blocks of entries, given the largest.
pub fn Ladder.for_entries(peak: F64) -> Ladder { Ladder.below(peak, peak_bits) }

// The ladder for patterns, which want the finest unit that one pass of a product allows. It's given
// the most that any surface's exchanges in the tile add up to.
pub fn Ladder.for_patterns(total: F64) -> Ladder { Ladder.below(total, total_bits) }

fn Ladder.below(size: F64, bits: Int) -> Ladder {
  require 0 <= bits <= 64

  (_, exponent) = size.frexp()
  top = max(exponent, bits + quantum_exponent) - bits
  Ladder { top: Shift.of(top - quantum_exponent) else fail DoesNotFit {} }
}

// Returns the highest rung whose unit is at most so many square meters, or else a single quantum.
pub fn Ladder.shift_for(self, coarsest: F64) -> Shift {
  var shift = @top
  while shift > 0 and format.unit_of(shift) > coarsest { shift = max(shift - rung_bits, 0) }
  shift
}
