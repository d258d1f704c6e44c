// Packs a smooth region as a few rounded row and column patterns, by cross approximation.
//
// The search goes round the region's rows, and checks each against the rounded patterns so far.
// Where an entry misses, the error along a row and a column near it becomes the next pattern. It
// ends once every row has passed since the last change, so the search is also the error check.

import ./allowance { Allowance }
import ./format { Block, Layer, Quad, QuadCount, Tile, max_quads, max_units, unit_of }
import ./grouping { leaf_size }
import ./ladder { Ladder }
import ./sheet { Region, Sheet, largest, leaves_of, zero_mask }

// The allowance of a region's peak is at least this many units.
const units_in_allowance = 8192.0

// The number of planes that a pattern's codes take.
type Width = Int where 1 <= it <= 2

fn max_code(width: Width) -> Int {
  if width == 1 { 127 } else { 127 * 256 + 127 }
}

// Rows are visited this far apart, so that a bad part shows up early. It's a prime that divides no
// region's height, so every row gets its turn.
const row_stride = 619

// One-byte codes are used if their rounding takes no more than this share of the allowance.
const rounding_share = 0.6

// The codes are whole numbers. Their products and sums stay below 2^53, so floats hold them
// exactly.
type Pattern { width: Width, weight: Int, row_codes: List<F64>, column_codes: List<F64> }

// One row and one column of the error that's left, which meet at an entry that isn't zero.
type Cross { row: Size, column: Size, along_row: List<F64>, along_column: List<F64> }

type Fit {
  sheet: read Sheet,
  region: Region,
  allowance: Allowance,
  step: F64,
  patterns: List<Pattern> = [],
}

// Stores a region as patterns of at most `budget` bytes. Returns false, and stores nothing, if they
// don't pass the check.
pub fn try_add_patterns(
  edit tile: Tile,
  ladder: Ladder,
  sheet: Sheet,
  region: Region,
  allowance: Allowance,
  budget: Size,
) -> Bool {
  peak = sheet.peak(region)
  shift = ladder.shift_for(allowance.for_entry(peak) / units_in_allowance)
  if 2.0 * peak / unit_of(shift) >= F64(max_units) { return false }
  var fit = Fit { sheet, region, allowance, step: unit_of(shift) }
  var errors = List.filled(region.columns, 0.0), last_miss = 0, planes = 0
  while fit.next_miss(last_miss, edit errors) is some(row) {
    var pattern = fit.pattern_for(fit.cross_near(row, errors)) else return false
    planes += pattern.width
    size = planes.round_up(4) * (region.rows + region.columns)
    if planes > 4 * max_quads or size > budget { return false }
    fit.keep_zeros(edit pattern)
    fit.patterns.push(pattern)
    last_miss = row
  }

  fit.write(edit tile.layer(shift), planes.ceil_div(4))
  true
}

// Returns the next row after `start` that fails the check, and leaves its errors in `errors`.
// Returns none if all the rows pass.
fn Fit.next_miss(self, start: Size, edit errors: [F64]) -> Size? {
  for turn in 1..=@region.rows {
    row = (start + turn * row_stride) % @region.rows
    if not @check_row(row, edit errors) { return row }
  }

  none
}

// Unpacks a row exactly as a reader would, and says whether all of it is within the allowance.
simd fn Fit.check_row(self, row: Size, edit errors: [F64]) -> Bool {
  line = @sheet.line(@region, row)
  var misses = 0
  for at in 0..line.size by leaf_size {
    var packed = [0.0; leaf_size]
    for pattern in @patterns {
      factor = F64(pattern.weight) * pattern.row_codes[row] * @step
      codes = pattern.column_codes[at..at + leaf_size]
      for k in 0..leaf_size { packed[k] += factor * codes[k] }
    }

    exact = line[at..at + leaf_size]
    edit leaf_errors = errors[at..at + leaf_size]
    for k in 0..leaf_size { leaf_errors[k] = exact[k] - packed[k] }
    for k in 0..leaf_size { misses += Int(not @allowance.accepts(exact[k], packed[k])) }
  }

  misses == 0
}

// Like `check_row`, this adds up the patterns before it subtracts, so both find the same errors.
simd fn Fit.column_errors(self, column: Size) -> List<F64> {
  var errors = List.filled(@region.rows, 0.0)
  for pattern in @patterns {
    factor = F64(pattern.weight) * pattern.column_codes[column] * @step
    for row, code in pattern.row_codes { errors[row] -= factor * code }
  }

  for row, edit error in errors { error += @sheet.line(@region, row)[column] }
  errors
}

// Climbs one step from a row that missed toward the largest error, since dividing by a small one
// would magnify the others. More steps save almost nothing.
fn Fit.cross_near(self, missed_row: Size, errors: [F64]) -> Cross {
  row = largest_at(@column_errors(largest_at(errors)))
  var along_row = copy errors
  if row != missed_row { _ = @check_row(row, edit along_row) }
  column = largest_at(along_row)
  Cross { row, column, along_row, along_column: @column_errors(column) }
}

simd fn largest_at(errors: [F64]) -> Size {
  var peaks = [0.0; leaf_size]
  for at in 0..errors.size by leaf_size {
    leaf = errors[at..at + leaf_size]
    for k in 0..leaf_size {
      peaks[k] = if leaf[k].abs() > peaks[k] { leaf[k].abs() } else { peaks[k] }
    }
  }

  peak = largest(peaks)
  errors.find_where(error => error.abs() == peak) else panic("errors are finite")
}

// Returns the pattern that cancels a cross, or none if that's too large or too small for its codes.
fn Fit.pattern_for(self, cross: Cross) -> Pattern? {
  if cross.rounded(1, @step) is some(narrow) and @is_close(narrow, cross) { return narrow }
  cross.rounded(2, @step)
}

fn Cross.rounded(self, width: Width, step: F64) -> Pattern? {
  // The pivot is the largest error in its row, so the pattern's peak is the largest in its column.
  pivot = @along_row[@column]
  peak = @along_column[largest_at(@along_column)].abs()
  steps = peak / step
  if steps < 1.0 { return none }

  weight =
    try (steps / F64(max_code(width) * max_code(width))).ceil().to_int(1, Int(u32.max_value()))
  top_code = (steps / F64(weight)).sqrt()
  Pattern {
    width,
    weight,
    row_codes: scaled(@along_column, top_code / peak),
    column_codes: scaled(@along_row, top_code / pivot),
  }
}

simd fn scaled(values: [F64], factor: F64) -> List<F64> {
  values.map(value => (value * factor).round_half_even())
}

// Says whether a pattern's rounding is small beside the allowance, judging by its cross.
fn Fit.is_close(self, pattern: Pattern, cross: Cross) -> Bool {
  unit = F64(pattern.weight) * @step
  for column, exact in @sheet.line(@region, cross.row) {
    rounded = unit * pattern.row_codes[cross.row] * pattern.column_codes[column]
    if (rounded - cross.along_row[column]).abs() > rounding_share * @allowance.for_entry(exact) {
      return false
    }
  }

  for row, wanted in cross.along_column {
    rounded = unit * pattern.row_codes[row] * pattern.column_codes[cross.column]
    exact = @sheet.line(@region, row)[cross.column]
    if (rounded - wanted).abs() > rounding_share * @allowance.for_entry(exact) { return false }
  }

  true
}

// Takes a pattern out of each row where it would disturb a zero. Other patterns could hardly cancel
// it there exactly, so that row is left for a pattern with the same zeros.
simd fn Fit.keep_zeros(self, edit pattern: Pattern) {
  touched = pattern.column_codes.chunks(leaf_size).map(leaf => ~zero_mask(leaf[..leaf_size]))
  for row in 0..@region.rows {
    var disturbed: u32 = 0
    for leaf, zeros in @sheet.zeros_in_line(@region, row) { disturbed |= zeros & touched[leaf] }
    if disturbed != 0 { pattern.row_codes[row] = 0.0 }
  }
}

fn Fit.write(self, edit layer: Layer, count: Size) {
  block = Block {
    rows: leaves_of(@region.row, @region.rows),
    columns: leaves_of(@region.column, @region.columns),
    quads: QuadCount(count),
    wide: u32(@patterns.count(pattern => pattern.width == 2)),
  }

  var weights = List<u32>(), quads = List<Quad>.filled(block.size(), [0; 64])
  for pattern in @patterns.sorted_by(pattern => -pattern.width) {
    for at, value in pattern.row_codes + pattern.column_codes {
      code = value.to_int() else panic("a code was scaled to fit")
      edit quad = quads[at / leaf_size * count + weights.size / 4]
      first = 4 * (at % leaf_size) + weights.size % 4
      if pattern.width == 2 { quad[first] = i8((code + 128) >> 8) }
      quad[first + pattern.width - 1] = i8.wrap(code)
    }

    weights.grow_by(pattern.width, u32(pattern.weight))
  }

  weights.grow_to(4 * count, 0)
  layer.add_patterns(block, weights, quads)
}
