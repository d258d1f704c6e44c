// Packs a smooth region as a few rounded row and column patterns, by cross approximation.
//
// The search goes round the region's leaves, and checks each against the rounded patterns so far.
// Where an entry misses, the error along a row and a column near it becomes the next pattern. It
// ends once every leaf has passed since the last change, so the search is also the error check.
// Zeros need no check, since no pattern is allowed to touch one.

import ./allowance { Check }
import ./cover { Region }
import ./format {
  Block, Layer, LeafNumber, Quad, QuadCount, Tile, listed, max_leaves, max_quads, max_units,
  unit_of,
}
import ./grouping { leaf_size }
import ./ladder { Ladder }
import ./sheet { Line, Sheet, largest, smallest }
import ./zeros { Zeros }

// A region's tightest allowance is at least this many units, so that small patterns have some bits.
const units_in_allowance = 128.0

// Leaves are visited this far apart, so that a bad part shows up early. It's a prime that divides
// no region's number of leaves, so every leaf gets its turn.
const leaf_stride = 2531

// One plane is used if its rounding takes no more than this share of the allowance.
const rounding_share = 0.6

// The search gives up if so many patterns in a row haven't halved the error.
const patience = 6

// The number of planes that a pattern's codes take.
type Width = Int where 1 <= it <= 2

fn max_code(width: Width) -> F64 {
  if width == 1 { 127.0 } else { 127.0 * 256.0 + 127.0 }
}

// `size` is the most that the pattern adds to any entry, in square meters.
type Pattern { width: Width, weight: u32, size: F64 }

// A leaf that has zeros, and its row and column among the region's leaves.
type Gap { i: Size, j: Size, zeros: Zeros }

type LeafList = List<LeafNumber> where 0 < it.size <= max_leaves

const max_planes = 4 * max_quads

type Fit<T: Float + Ordered> {
  sheet: read Sheet<T>,
  rows: LeafList,
  columns: LeafList,
  gaps: List<Gap>,
  check: Check<T>,
  unit: F64,
  tightest: F64,  // The smallest allowance of any entry.
  patterns: List<Pattern> = [],
  row_parts: List<Line<T>> = [],     // Each pattern's row codes, times its weight in square meters.
  column_codes: List<Line<T>> = [],  // Each pattern's column codes.
}
  claim @row_parts.size == @patterns.size * @rows.size
    and @column_codes.size == @patterns.size * @columns.size
  claim @gaps.all(gap => gap.i < @rows.size and gap.j < @columns.size)

// Stores a region as patterns of at most `budget` quads. Returns false, and
// stores nothing, if they don't pass the check.
internal fn try_add_patterns<T: Float + Ordered>(
  edit tile: Tile,
  ladder: Ladder,
  sheet: Sheet<T>,
  region: Region,
  check: Check<T>,
  budget: Size,
) -> Bool {
  require budget <= max_quads
  proved require region.rows != 0, region.columns != 0

  (rows, columns) = (listed(region.rows), listed(region.columns))
  var low = F64.infinity(), high = 0.0, gaps = List<Gap>()
  for i, row in rows {
    for j, column in columns {
      extent = sheet.extent(row, column)
      high = max(high, extent.high)
      if T(extent.low) > 0.0 {
        low = min(low, extent.low)
      } else {
        leaf = sheet.leaf(row, column)
        low = min(low, zeros.smallest_other(leaf))
        gaps.push(Gap { i, j, zeros: zeros.in_leaf(leaf) })
      }
    }
  }

  tightest = F64(check.for_entry(T(min(low, high))))
  shift = ladder.shift_for(tightest / units_in_allowance)
  unit = unit_of(shift)
  if high + F64(check.for_entry(T(high))) >= F64(max_units) * unit { return false }

  var fit = Fit { sheet, rows, columns, gaps, check, unit, tightest }
  if not fit.search(4 * budget) { return false }
  fit.write(edit tile.layer(shift), region)
  true
}

// Adds patterns until every entry passes. Returns false if that would take too many planes.
fn Fit.search(edit self, budget: Size) -> Bool {
  proved require @planes() <= budget

  claim @rows.size == old @rows.size and @columns.size == old @columns.size
  claim if result { @planes() <= budget }

  var along_row = List.filled(@columns.size, [T(0); leaf_size])
  var along_column = List.filled(@rows.size, [T(0); leaf_size])
  var start = 0
  for _ in 0..=budget {
    (leaf, missed_row) = @next_miss(start) else return true

    // Climbs toward the largest error, since dividing by a small one would magnify the others.
    @row_errors(missed_row, edit along_row)
    column = largest_at(along_row) else return false
    @column_errors(column, edit along_column)
    row = largest_at(along_column) else return false
    if row != missed_row { @row_errors(row, edit along_row) }

    if not @add_pattern(along_row, along_column, item(along_row, column)) { return false }
    if @planes() > budget or @is_stuck() { return false }
    if not @gaps.is_empty() { @keep_zeros() }
    start = leaf
  }

  false
}

fn Fit.planes(self) -> Size { @patterns.sum(pattern => pattern.width) }

fn Fit.is_stuck(self) -> Bool {
  if @patterns.size <= patience { return false }
  earlier = @patterns[@patterns.size - 1 - patience].size
  @patterns.last_items(patience).all(pattern => pattern.size > earlier / 2.0)
}

// The check adds up the patterns as floats. This is more than that can differ from their exact sum.
fn Fit.margin(self) -> T {
  T(@patterns.size + 4) * T.epsilon() / 2.0 * T(@patterns.sum(pattern => pattern.size))
}

// Returns the next leaf from `start` that fails the check, and the region's row that's worst in it.
// Returns none if all the leaves pass.
simd fn Fit.next_miss(self, start: Size) -> (Size, Size)? {
  proved require start < @rows.size * @columns.size

  claim if result is some((leaf, row)) {
    leaf < @rows.size * @columns.size and row < @rows.size * leaf_size
  }

  (height, width, margin) = (@rows.size, @columns.size, @margin())
  stride = leaf_stride % (height * width)
  var i = start / width, j = start % width
  for _ in 0..height * width {
    var next_i = i + stride / width, next_j = j + stride % width
    if next_j >= width { (next_i, next_j) = (next_i + 1, next_j - width) }
    if next_i >= height { next_i -= height }
    @sheet.prefetch(@rows[next_i], @columns[next_j])

    var packed = [[T(0); leaf_size]; leaf_size]
    for p in 0..@patterns.size {
      (parts, codes) = (p * height + i, @column_codes[p * width + j])
      for r in 0..leaf_size {
        part = @row_parts[parts][r]
        for k in 0..leaf_size { packed[r][k] = codes[k].mul_add(part, packed[r][k]) }
      }
    }

    exact = @sheet.leaf(@rows[i], @columns[j])
    var least = [T.infinity(); leaf_size]
    for r in 0..leaf_size {
      for k in 0..leaf_size {
        room = @check.room(exact[r][k], packed[r][k])
        least[k] = if room < least[k] { room } else { least[k] }
      }
    }

    var misses = 0
    for k in 0..leaf_size { misses += Int(least[k] < margin) }
    if misses > 0 { return (i * width + j, @worst_row(i, j)) }
    (i, j) = (next_i, next_j)
  }

  none
}

// Returns the region's row that has the least room in one leaf.
inline fn Fit.worst_row(self, i: Size, j: Size) -> Size {
  require i < @rows.size, j < @columns.size

  claim result < @rows.size * leaf_size

  var worst = 0, least = T.infinity()
  for r in 0..leaf_size {
    (exact, packed) = (@sheet.leaf(@rows[i], @columns[j])[r], @packed_line(i * leaf_size + r, j))
    var rooms = [T(0); leaf_size]
    for k in 0..leaf_size { rooms[k] = @check.room(exact[k], packed[k]) }
    room = smallest(rooms)
    if room < least { (worst, least) = (r, room) }
  }

  i * leaf_size + worst
}

inline fn Fit.packed_line(self, row: Size, j: Size) -> Line<T> {
  require row < @rows.size * leaf_size, j < @columns.size

  var packed = [T(0); leaf_size]
  for p in 0..@patterns.size {
    part = @row_parts[p * @rows.size + row / leaf_size][row % leaf_size]
    codes = @column_codes[p * @columns.size + j]
    for k in 0..leaf_size { packed[k] = codes[k].mul_add(part, packed[k]) }
  }

  packed
}

simd fn Fit.row_errors(self, row: Size, edit errors: [Line<T>]) {
  require row < @rows.size * leaf_size, errors.size == @columns.size

  for j, edit line in errors {
    exact = @sheet.leaf(@rows[row / leaf_size], @columns[j])[row % leaf_size]
    packed = @packed_line(row, j)
    for k in 0..leaf_size { line[k] = exact[k] - packed[k] }
  }
}

simd fn Fit.column_errors(self, column: Size, edit errors: [Line<T>]) {
  require column < @columns.size * leaf_size, errors.size == @rows.size

  (j, lane) = (column / leaf_size, column % leaf_size)
  for i, edit line in errors {
    leaf = @sheet.leaf(@rows[i], @columns[j])
    for r in 0..leaf_size { line[r] = leaf[r][lane] }
  }

  for p in 0..@patterns.size {
    code = @column_codes[p * @columns.size + j][lane]
    for i, edit line in errors {
      parts = @row_parts[p * @rows.size + i]
      for k in 0..leaf_size { line[k] = parts[k].mul_add(-code, line[k]) }
    }
  }
}

fn item<T: Float + Ordered>(lines: [Line<T>], at: Size) -> F64 {
  require at < lines.size * leaf_size

  F64(lines[at / leaf_size][at % leaf_size])
}

inline fn peak_of<T: Float + Ordered>(errors: [Line<T>]) -> T {
  var peaks = [T(0); leaf_size]
  for line in errors {
    for k in 0..leaf_size {
      peaks[k] = if line[k].abs() > peaks[k] { line[k].abs() } else { peaks[k] }
    }
  }

  largest(peaks)
}

// Returns none if no error is a number.
simd fn largest_at<T: Float + Ordered>(errors: [Line<T>]) -> Size? {
  claim if result is some(at) { at < errors.size * leaf_size }

  peak = peak_of(errors)
  for at, line in errors {
    var found: u16 = 0
    for k in 0..leaf_size {
      found |= if line[k].abs() == peak { u16(1) << k } else { 0 }
    }

    if found != 0 { return at * leaf_size + found.trailing_zeros() }
  }

  none
}

// Adds the pattern that cancels the errors along a row and a column, which meet at `pivot`. Returns
// false if it's too large or too small for its codes.
simd fn Fit.add_pattern(
  edit self,
  along_row: [Line<T>],
  along_column: [Line<T>],
  pivot: F64,
) -> Bool {
  require along_row.size == @columns.size, along_column.size == @rows.size

  claim @patterns.size > 0 or not result

  (row_peak, column_peak) = (F64(peak_of(along_row)), F64(peak_of(along_column)))
  size = row_peak * (column_peak / pivot.abs())
  if not (pivot.abs() >= @unit and column_peak >= @unit and size >= @unit) { return false }

  width: Width = if size / (2.0 * max_code(1)) <= rounding_share * @tightest { 1 } else { 2 }
  units = size / @unit
  weight = (units / (max_code(width) * max_code(width))).ceil()
      .to_int(1, Int(format.max_pattern_weight(width == 2)))
    else return false
  top_code = (units / F64(weight)).sqrt()
  step = F64(weight) * @unit
  add_scaled(edit @row_parts, along_column, top_code / column_peak, step)
  add_scaled(edit @column_codes, along_row, (top_code / row_peak).copysign(pivot), 1.0)
  @patterns.push(Pattern { width, weight: u32(weight), size: top_code.ceil().powi(2) * step })
  true
}

// Takes the last pattern out of each row where it would disturb a zero. Other patterns could hardly
// cancel it there exactly, so that row is left for a pattern with the same zeros.
simd fn Fit.keep_zeros(edit self) {
  require @patterns.size > 0

  last = @patterns.size - 1
  touched = @column_codes.chunk(last, @columns.size).map(codes => ~zeros.in_line(codes))
  for gap in @gaps {
    edit parts = @row_parts[last * @rows.size + gap.i]
    for r in 0..leaf_size {
      parts[r] = if gap.zeros[r] & touched[gap.j] != 0 { 0.0 } else { parts[r] }
    }
  }
}

// Rounds each of `values` times `scale` to a code, and adds that times `step` to a list.
inline fn add_scaled<T: Float + Ordered>(
  edit lines: List<Line<T>>,
  values: [Line<T>],
  scale: F64,
  step: F64,
) {
  claim lines.size == old lines.size + values.size

  for line in values {
    var scaled = [T(0); leaf_size]
    for k in 0..leaf_size { scaled[k] = (line[k] * T(scale)).round_half_even() * T(step) }
    lines.push(scaled)
  }
}

fn Fit.write(self, edit layer: Layer, region: Region) {
  proved require @planes() <= max_planes,
    @rows.size == region.rows.count_ones(),
    @columns.size == region.columns.count_ones()

  count = QuadCount(@planes().ceil_div(4))
  wide = @patterns.count(pattern => pattern.width == 2)
  block = Block { rows: region.rows, columns: region.columns, quads: count, wide: u32(wide) }
  var weights = List<u32>(), quads = List<Quad>.filled(block.size(), [0; 64])
  @write_patterns(2, count, edit weights, edit quads)
  @write_patterns(1, count, edit weights, edit quads)
  weights.grow_to(4 * Int(count), 0)
  layer.add_patterns(block, weights, quads)
}

// Writes the patterns of one width into the next planes of so many quads.
fn Fit.write_patterns(
  self,
  width: Width,
  count: QuadCount,
  edit weights: List<u32>,
  edit quads: [Quad],
) {
  require quads.size == (@rows.size + @columns.size) * count
  proved require weights.size + planes_of(@patterns, width) <= 4 * count

  claim weights.size == old weights.size + planes_of(@patterns, width)

  split = @rows.size * Int(count)
  for p, pattern in @patterns {
    if pattern.width != width { continue }
    (plane, step) = (weights.size, F64(pattern.weight) * @unit)
    write_codes(edit quads[..split], count, plane, width, @row_parts.chunk(p, @rows.size), step)
    write_codes(
      edit quads[split..],
      count,
      plane,
      width,
      @column_codes.chunk(p, @columns.size),
      1.0,
    )
    weights.grow_by(width, pattern.weight)
  }
}

spec fn planes_of(patterns: [Pattern], width: Int) -> Int {
  patterns.sum(pattern => if pattern.width == width { pattern.width } else { 0 })
}

// Writes one side of a pattern, given its codes times `step`. They were scaled to fit, so nothing
// is clamped.
simd fn write_codes<T: Float + Ordered>(
  edit quads: [Quad],
  count: QuadCount,
  plane: Size,
  width: Width,
  lines: [Line<T>],
  step: F64,
) {
  require plane < 4 * count, quads.size == lines.size * count

  per_step = T(1.0 / step)
  for leaf, line in lines {
    var words = [u32(0); leaf_size]
    for k in 0..leaf_size {
      code = i32((line[k] * per_step).round_half_even().to_int_clamped(-32_768, 32_767))
      (high, low) = (u32.wrap((code + 128) >> 8) & 255, u32.wrap(code) & 255)
      words[k] = (if width == 2 { high | (low << 8) } else { low }) <<% (8 * (plane & 3))
    }

    edit quad = quads[leaf * Int(count) + plane / 4]
    for k in 0..64 { quad[k] |= i8.wrap(words[k / 4] >> (8 * (k % 4))) }
  }
}
