// Packs one leaf against another as individually rounded entries.

import ./allowance { Allowance }
import ./format { Header, Region, Shift, Tile, Width, quantum_exponent, step_of }
import ./grouping { leaf_size }
import ./sheet { Sheet }

// The largest exchange takes this many bytes as a number of quanta.
const max_code_size = 12

// Stores a region with the fewest bytes for each entry that pass the check.
pub fn add_entries(edit tile: Tile, sheet: Sheet, region: Region, allowance: Allowance) {
  require region.rows == leaf_size, region.columns == leaf_size, allowance.is_valid()

  peak = sheet.peak(region)
  var bytes_left = 1, shift = finest_shift(peak, 1)
  while not passes(sheet, region, allowance, shift) {
    if bytes_left >= max_code_size { panic("rounding to quanta meets every valid allowance") }
    bytes_left += 1
    shift = finest_shift(peak, bytes_left)
  }

  // A code of more than two bytes is cut into digits, with a block for each.
  var digit_shift = shift
  while bytes_left > 0 {
    width = min(bytes_left, 2)
    header = Header { region, shift: digit_shift, form: :entries(width) }
    tile.add(header, digits(sheet, header, width, shift))
    bytes_left -= width
    if bytes_left > 0 { digit_shift += 8 * width }
  }
}

// Returns the smallest shift at which the peak's code fits in so many bytes.
fn finest_shift(peak: F64, bytes: Int) -> Shift {
  (_, exponent) = peak.frexp()
  shift = max(exponent - quantum_exponent - 8 * bytes, 0)
  rounds_past_limit = (peak / step_of(shift)).round_half_even() >= F64(1).ldexp(8 * bytes)
  if rounds_past_limit { shift + 1 } else { shift }
}

simd fn passes(sheet: Sheet, region: Region, allowance: Allowance, shift: Shift) -> Bool {
  step = step_of(shift)
  per_step = 1.0 / step
  for row in 0..leaf_size {
    var misses = 0
    for exact in sheet.line(region, row) {
      misses += Int(not allowance.accepts(exact, (exact * per_step).round_half_even() * step))
    }

    if misses > 0 { return false }
  }

  true
}

// Rounds each entry to steps of `rounding_shift`, and returns the digit of it that a block holds.
// Codes can be too long for an Int, but they're floats scaled by powers of two, so this is exact.
simd fn digits(sheet: Sheet, header: Header, width: Width, rounding_shift: Shift) -> List<u8> {
  per_step = 1.0 / step_of(rounding_shift)
  per_digit = step_of(rounding_shift) / step_of(header.shift)
  base = F64(1 << (8 * width))
  var body = List.filled(header.body_size(), u8(0))
  for row in 0..leaf_size {
    for column, exact in sheet.line(header.region, row) {
      upper = ((exact * per_step).round_half_even() * per_digit).floor()
      digit = (upper - (upper / base).floor() * base).to_int() else panic("a digit is small")
      at = row * leaf_size + column
      if width == 1 { body[at] = u8(digit) } else { body.store_le16(2 * at, u16(digit)) }
    }
  }

  body
}
