// Packs one leaf against another as individually rounded entries.

import ./allowance { Check }
import ./format {
  ByteCodes, DoesNotFit, LeafNumber, Place, Shift, Tile, WordCodes, max_weight, max_word, word_bits,
  unit_of,
}
import ./grouping { leaf_size }
import ./ladder { Ladder }
import ./shading
import ./sheet { Leaf, largest }

// A step is at least this many units, so that little is lost in rounding it up to a whole number.
const min_weight = 16.0

// The largest exchange takes this many bytes as a number of quanta.
const max_blocks = 12

// Stores a leaf as a shaded one. Returns false, and stores nothing, if that fails the check.
pub fn try_add_shaded<T: Float + Ordered>(
  edit tile: Tile,
  ladder: Ladder,
  row: LeafNumber,
  column: LeafNumber,
  exact: Leaf<T>,
  check: Check<T>,
) -> Bool {
  highest = peak(exact)
  step = Step.at_least(highest / 254.0, ladder)

  // A much finer allowance could only be met by luck, and is too fine for the search's arithmetic.
  if F64(check.for_entry(T(highest))) < step.size() / 4.0 { return false }
  codes = shading.fit(exact, T(step.size()), check) else return false
  tile.layer(step.shift).add_shaded(Place { row, column, weight: step.weight }, codes)
  true
}

// Stores a leaf with the fewest bytes for each entry that pass the check. If a word isn't enough,
// it stores the entries' top bytes, and goes on with what's left of them.
pub fn add_entries<T: Float + Ordered>(
  edit tile: Tile,
  ladder: Ladder,
  row: LeafNumber,
  column: LeafNumber,
  exact: Leaf<T>,
  check: Check<T>,
) {
  var rest = exact, steps = [[T(0); leaf_size]; leaf_size]
  for _ in 0..=max_blocks {
    highest = peak(rest)
    if highest == 0.0 { return }

    // A power of two keeps round numbers exact, but the finest step passes more often.
    (_, exponent) = highest.frexp()
    for bits in [8, word_bits] {
      most = F64((1 << bits) - 1)
      for size in [F64(1).ldexp(exponent - bits), highest / most] {
        step = Step.at_least(size, ladder)
        if not round(rest, T(step.size()), T(most), exact, check, edit steps) { continue }
        place = Place { row, column, weight: step.weight }
        edit layer = tile.layer(step.shift)
        if bits == 8 {
          layer.add_bytes(place, as_bytes(steps))
        } else {
          layer.add_words(place, as_words(steps))
        }

        return
      }
    }

    step = Step.at_least(F64(1).ldexp(exponent - 8), ladder)
    peel(edit rest, T(step.size()), edit steps)
    tile.layer(step.shift).add_bytes(Place { row, column, weight: step.weight }, as_bytes(steps))
  }

  fail DoesNotFit {}
}

// Stores a leaf's whole quanta, as a block for each of their bytes that isn't all zero.
pub fn add_quanta<T: Float + Ordered>(
  edit tile: Tile,
  row: LeafNumber,
  column: LeafNumber,
  exact: Leaf<T>,
) {
  var rest = exact, steps = [[T(0); leaf_size]; leaf_size]
  for byte in reverse 0..max_blocks {
    shift = Shift(8 * byte)
    peel(edit rest, T(unit_of(shift)), edit steps)
    if peak(steps) == 0.0 { continue }
    tile.layer(shift).add_bytes(Place { row, column, weight: 1 }, as_bytes(steps))
  }
}

// What one code counts.
type Step { shift: Shift, weight: u16 where it <= max_weight }

fn Step.at_least(size: F64, ladder: Ladder) -> Step {
  shift = ladder.shift_for(size / min_weight)
  weight = max((size / unit_of(shift)).ceil(), 1.0).to_int(1, max_weight) else fail DoesNotFit {}
  Step { shift, weight: u16(weight) }
}

fn Step.size(self) -> F64 { F64(@weight) * unit_of(@shift) }

simd fn peak<T: Float + Ordered>(values: Leaf<T>) -> F64 {
  var peaks = [T(0); leaf_size]
  for line in values {
    for k in 0..leaf_size {
      peaks[k] = if line[k] > peaks[k] { line[k] } else { peaks[k] }
    }
  }

  F64(largest(peaks))
}

// Rounds what's left of each entry to at most `most` steps, and says whether that's close enough
// for all of them.
simd fn round<T: Float + Ordered>(
  rest: Leaf<T>,
  step: T,
  most: T,
  exact: Leaf<T>,
  check: Check<T>,
  edit steps: Leaf<T>,
) -> Bool {
  per_step = 1.0 / step
  for i in 0..leaf_size {
    var line = [T(0); leaf_size], misses = 0
    for k in 0..leaf_size {
      nearest = (rest[i][k] * per_step).round_half_even()
      line[k] = if nearest < most { nearest } else { most }
    }

    // An entry of several blocks can have more bits than an F64, so unless it's exact, it needs
    // room to be rounded once more when it's read.
    for k in 0..leaf_size {
      error = line[k].mul_add(-step, rest[i][k]).abs()
      room = exact[i][k].mul_add(T(-F64.epsilon()), check.for_entry(exact[i][k]))
      misses += Int((error > room) & (error > 0.0))
    }

    if misses > 0 { return false }
    steps[i] = line
  }

  true
}

// Takes as many whole steps as it can from each entry. The step is a power of two, so what's left
// is exact.
simd fn peel<T: Float + Ordered>(edit rest: Leaf<T>, step: T, edit steps: Leaf<T>) {
  per_step = 1.0 / step
  for i in 0..leaf_size {
    for k in 0..leaf_size { steps[i][k] = (rest[i][k] * per_step).floor() }
    for k in 0..leaf_size { rest[i][k] -= steps[i][k] * step }
  }
}

// Here and in `as_words`, every number is already in range, so nothing is clamped.
simd fn as_bytes<T: Float + Ordered>(steps: Leaf<T>) -> ByteCodes {
  var codes = [[u8(0); 64]; 4]
  for q in 0..4 {
    var fours = [u32(0); leaf_size]
    for i in 0..4 {
      for k in 0..leaf_size {
        fours[k] |= u32(steps[4 * q + i][k].to_int_clamped(0, 255)) << (8 * i)
      }
    }

    for k in 0..64 { codes[q][k] = u8.wrap(fours[k / 4] >> (8 * (k % 4))) }
  }

  codes
}

simd fn as_words<T: Float + Ordered>(steps: Leaf<T>) -> WordCodes {
  var codes = [[u16(0); 32]; 8]
  for pair in 0..8 {
    var twos = [u32(0); leaf_size]
    for i in 0..2 {
      for k in 0..leaf_size {
        twos[k] |= u32(steps[2 * pair + i][k].to_int_clamped(0, max_word)) << (16 * i)
      }
    }

    for k in 0..32 { codes[pair][k] = u16.wrap(twos[k / 2] >> (16 * (k % 2))) }
  }

  format.pack_words(codes)
}
