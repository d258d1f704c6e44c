// One tile of the true table, which is all of it that a core holds at a time.
//
// A short leaf is padded with copies of its last surface, which keeps its entries smooth. The
// padding's level is always zero, so it adds nothing to a product.

import ./format { LeafNumber, max_leaves }
import ./grouping { leaf_size }

pub type Line<T> = [T; leaf_size]

// The entries of one leaf against another, row by row.
pub type Leaf<T> = [Line<T>; leaf_size]

// The smallest and the largest of some entries.
pub data Extent { low: F64, high: F64 }

type Spot { extent: Extent = Extent { low: 0.0, high: 0.0 }, at: Size = 0 }

pub type LeafCount = Int where 0 < it <= max_leaves

// The entries are rounded to T. So is an extent's high, which makes it just the entry that's packed
// and checked. Its low is exact, so that's only zero if the true table has a zero.
pub type Sheet<T: Float + Ordered> {
  pub readonly rows: LeafCount,
  pub readonly columns: LeafCount,
  spots: List<[Spot; max_leaves]>,  // One for each leaf against each other, row by row.
  leaves: List<Leaf<T>>,            // A leaf of zeros, and then all the others.
} where spots.size == max_leaves
  claim @leaves.size > 0 and is_zero(@leaves[0])
  claim @leaves.all(leaf => is_in_range(leaf))
  claim every row in 0..max_leaves {
    every column in 0..max_leaves { @spots[row][column].at < @leaves.size }
  }

pub spec fn is_zero<T: Float + Ordered>(leaf: Leaf<T>) -> Bool {
  every i in 0..leaf_size {
    every j in 0..leaf_size { F64(leaf[i][j]) == 0.0 }
  }
}

pub spec fn is_in_range<T: Float + Ordered>(leaf: Leaf<T>) -> Bool {
  opaque

  every i in 0..leaf_size {
    every j in 0..leaf_size { 0.0 <= F64(leaf[i][j]) <= 1e8 }
  }
}

pub inline fn Sheet.extent(self, row: LeafNumber, column: LeafNumber) -> Extent {
  @spots[row][column].extent
}

pub inline fn Sheet.leaf(self, row: LeafNumber, column: LeafNumber) -> read Leaf<T> {
  @leaves[@spots[row][column].at]
}

pub spec fn Sheet.leaf_at(self, row: Int, column: Int) -> Leaf<T> {
  @leaves[
    if 0 <= row < max_leaves and 0 <= column < max_leaves { @spots[row][column].at } else { 0 }
  ]
}

pub inline fn Sheet.is_blank(self, row: LeafNumber, column: LeafNumber) -> Bool {
  claim if result { is_zero(@leaf_at(row, column)) }

  @spots[row][column].at == 0
}

pub inline fn Sheet.prefetch(self, row: LeafNumber, column: LeafNumber) {
  @leaves.prefetch(@spots[row][column].at)
}

pub fn Sheet.peak(self) -> F64 {
  var peak = 0.0
  for line in @spots[..@rows] {
    for spot in line[..@columns] { peak = max(peak, spot.extent.high) }
  }

  peak
}

// The true table, as the proofs see it. Most of them then needn't know the caller's closure.
pub spec data Truth { areas: [[F64]] }

pub spec fn Truth.at(self, a: Int, b: Int) -> F64 {
  opaque

  if 0 <= a < @areas.size and 0 <= b < @areas[a].size { @areas[a][b] } else { F64.nan() }
}

// The exchange between two surfaces, which is asked for with the lower number first.
pub spec fn Truth.between(self, a: Int, b: Int) -> F64 { @at(min(a, b), max(a, b)) }

pub spec fn truth_of(exchange: pure fn(Int, Int) -> F64) -> Truth {
  opaque

  claim every a: Size {
    every b: Size { identical(result.at(a, b), answer(a, b, exchange)) }
  }

  numbers = range_list(0, (1 << 56) + 1)
  Truth { areas: numbers.map(a => numbers.map(b => answer(a, b, exchange))) }
}

// What a closure returns, or NaN if it doesn't return.
pub spec fn answer(a: Int, b: Int, exchange: pure fn(Int, Int) -> F64) -> F64 {
  opaque

  if not (0 <= a <= 1 << 56 and 0 <= b <= 1 << 56) { return F64.nan() }
  does_return = call(a, b, exchange) returns _
  if does_return { call(a, b, exchange) } else { F64.nan() }
}

// A proof can only ask whether a named function returns.
fn call(a: Int, b: Int, exchange: pure fn(Int, Int) -> F64) -> F64 { exchange(a, b) }

// What a sheet is read from.
pub spec data Source {
  rows: [Size],
  columns: [Size],
  is_on_diagonal: Bool,
  limit: F64,
  truth: Truth,
}

// The true table's entry at a row and a column of the sheet.
pub spec fn Source.entry(self, row: Int, column: Int) -> F64 {
  if not (0 <= row < @rows.size and 0 <= column < @columns.size) { return 0.0 }
  if @is_on_diagonal and row >= column { return 0.0 }
  @truth.between(@rows[row], @columns[column])
}

// An exchange is from 0 to the limit, and `held` is it rounded to T.
pub spec fn holds<T: Float + Ordered>(held: T, exact: F64, limit: F64) -> Bool {
  0.0 <= exact <= limit and F64(held) == F64(T(exact))
}

// A leaf holds the true table's entries, apart from its padding.
pub spec fn Source.is_in<T: Float + Ordered>(self, leaf: Leaf<T>, row: Int, column: Int) -> Bool {
  opaque

  (top, left) = (row * leaf_size, column * leaf_size)
  every i in 0..min(leaf_size, @rows.size - top) {
    every j in 0..min(leaf_size, @columns.size - left) {
      holds(leaf[i][j], @entry(top + i, left + j), @limit)
    }
  }
}

// An exchange that isn't from 0 to the limit, between surfaces `a < b`.
pub data BadEntry { a: Size, b: Size }

// A leaf of rows is read against this many columns at a time, which keeps their entries and the
// caller's data for them in the fastest cache.
const strip_leaves = 8
const span = strip_leaves * leaf_size
type Strip = [[F64; span]; leaf_size]

// Asks for the exchanges between two patches. In a patch against itself, everything on or below
// the diagonal is left as zero.
pub fn Sheet.read(
  rows: [Size],
  columns: [Size],
  is_on_diagonal: Bool,
  limit: F64,
  exchange: pure fn(Int, Int) -> F64,
) -> Sheet<T> fails BadEntry {
  require 0 < rows.size <= max_leaves * leaf_size, 0 < columns.size <= max_leaves * leaf_size
  require 0.0 <= limit <= 1e7, not is_on_diagonal or rows.size == columns.size

  spec source = Source { rows, columns, is_on_diagonal, limit, truth: truth_of(exchange) }

  claim if succeeds {
    result.rows == rows.size.ceil_div(leaf_size)
      and result.columns == columns.size.ceil_div(leaf_size)
  }

  claim if succeeds { result.is_read(source, result.columns, 0) }

  (height, width) = (rows.size.ceil_div(leaf_size), columns.size.ceil_div(leaf_size))
  var sheet = Sheet<T>.blank(height, width), strip = [[0.0; span]; leaf_size]
  prove sheet.is_read(source, 0, 0)
  for band in 0..width.ceil_div(strip_leaves) {
    invariant sheet.rows == height and sheet.columns == width
    invariant sheet.is_read(source, band * strip_leaves, 0)

    (first, left) = (band * strip_leaves, band * span)
    across = columns[left..].first_items(span)
    (count, range) = (across.size.ceil_div(leaf_size), range_of(across))
    for row in 0..if is_on_diagonal { first + count } else { height } {
      invariant sheet.rows == height and sheet.columns == width
      invariant sheet.is_read(source, first, row)

      top = row * leaf_size
      down = rows[top..].first_items(leaf_size)
      if is_on_diagonal and top >= left {
        ask_above_diagonal(down, across, top - left, edit strip, exchange)
        prove source.is_asked(strip, top, left)
      } else {
        ask(down, across, range.0, range.1, edit strip, exchange)
        prove source.is_asked(strip, top, left)
      }

      pad(edit strip, down.size, across.size)
      prove source.is_asked(strip, top, left)
      if not sheet.keep(strip, LeafNumber(row), first, count, limit) {
        fail first_bad(strip, down, across, limit)
      }

      prove every column in first..first + count {
        source.is_in(sheet.leaf_at(row, column), row, column)
      }
    }
  }

  sheet
}

// The sheet has its entries in the columns of leaves before `first`, in so many rows of the strip
// that starts there, and below any diagonal.
pub spec fn Sheet.is_read(self, source: Source, first: Int, rows: Int) -> Bool {
  every row in 0..@rows {
    every column in 0..@columns {
      if column < first
          or (column < first + strip_leaves and row < rows)
          or (source.is_on_diagonal and column < row) {
        source.is_in(@leaf_at(row, column), row, column)
      }
    }
  }
}

// A strip has the true table's entries from a row and a column on.
spec fn Source.is_asked(self, strip: Strip, top: Int, left: Int) -> Bool {
  every i in 0..min(leaf_size, @rows.size - top) {
    every k in 0..min(span, @columns.size - left) {
      identical(strip[i][k], @entry(top + i, left + k))
    }
  }
}

fn range_of(surfaces: [Size]) -> (Size, Size) {
  claim surfaces.all(surface => result.0 <= surface <= result.1)

  (surfaces.min() else 0, surfaces.max() else 0)
}

fn Sheet.blank(rows: LeafCount, columns: LeafCount) -> Sheet<T> {
  claim result.rows == rows and result.columns == columns
  claim every row in 0..rows {
    every column in 0..columns { is_zero(result.leaf_at(row, column)) }
  }

  var leaves = List<Leaf<T>>()
  leaves.reserve_exact(rows * columns + 1)
  leaves.push([[T(0); leaf_size]; leaf_size])
  Sheet { rows, columns, spots: List.filled(max_leaves, [Spot {}; max_leaves]), leaves }
}

// A line starts with the exchanges between one surface and some others.
spec fn has_answers(line: [F64], from: Size, others: [Size], truth: Truth) -> Bool {
  others.size <= line.size
    and every k, other in others { identical(line[k], truth.between(from, other)) }
}

// Most of a table's time is spent here, in the caller's closure. The compiler can often turn a loop
// of such calls into vector code, but not in a `simd fn`, and it does best if it's known which
// surface comes first.
fn ask(
  down: [Size],
  across: [Size],
  lowest: Size,
  highest: Size,
  edit strip: Strip,
  exchange: pure fn(Int, Int) -> F64,
) {
  require down.size <= leaf_size, across.size <= span
  proved require across.all(other => lowest <= other <= highest)

  claim every i, from in down { has_answers(strip[i], from, across, truth_of(exchange)) }

  for group in 0..down.size.ceil_div(4) {
    top = 4 * group
    four = down[top..].first_items(4)
    edit lines = strip[top..top + 4]
    if four.size == 4 and four.all(from => from > highest) {
      ask_four(four, across, true, edit lines, exchange)
    } else if four.size == 4 and four.all(from => from < lowest) {
      ask_four(four, across, false, edit lines, exchange)
    } else {
      for i, from in four {
        invariant every done in 0..i {
          has_answers(lines[done], four[done], across, truth_of(exchange))
        }

        ask_one(from, across, edit lines[i][..across.size], exchange)
      }
    }
  }
}

// The four calls share the work of fetching and preparing the other surface. They're written out
// because a loop over them is much slower wherever the closure is too long to be vectorized.
inline fn ask_four(
  four: [Size],
  others: [Size],
  is_turned: Bool,
  edit lines: [[F64; span]],
  exchange: pure fn(Int, Int) -> F64,
) {
  require four.size == 4, lines.size == 4, others.size <= span

  claim every i in 0..4 {
    every k, other in others {
      identical(
        lines[i][k],
        if is_turned { answer(other, four[i], exchange) } else { answer(four[i], other, exchange) },
      )
    }
  }

  (first, second, third, fourth) = (four[0], four[1], four[2], four[3])
  for k, other in others {
    // With some closures, the prover can't find this for itself.
    invariant every i in 0..4 {
      every done in 0..k {
        (a, b) = if is_turned { (others[done], four[i]) } else { (four[i], others[done]) }
        identical(lines[i][done], answer(a, b, exchange))
      }
    }

    lines[0][k] = if is_turned { exchange(other, first) } else { exchange(first, other) }
    lines[1][k] = if is_turned { exchange(other, second) } else { exchange(second, other) }
    lines[2][k] = if is_turned { exchange(other, third) } else { exchange(third, other) }
    lines[3][k] = if is_turned { exchange(other, fourth) } else { exchange(fourth, other) }
  }
}

fn ask_one(from: Size, others: [Size], edit line: [F64], exchange: pure fn(Int, Int) -> F64) {
  require line.size == others.size

  claim has_answers(line, from, others, truth_of(exchange))

  for k, other in others { line[k] = exchange(min(from, other), max(from, other)) }
}

// The first of `down` is `across[offset]`.
fn ask_above_diagonal(
  down: [Size],
  across: [Size],
  offset: Size,
  edit strip: Strip,
  exchange: pure fn(Int, Int) -> F64,
) {
  require down.size <= leaf_size, offset + down.size <= across.size <= span

  claim every i in 0..down.size {
    every k in 0..across.size {
      identical(
        strip[i][k],
        if k <= offset + i { 0.0 } else { truth_of(exchange).between(down[i], across[k]) },
      )
    }
  }

  for i, from in down {
    skipped = offset + i + 1
    strip[i][..skipped].fill(0.0)
    ask_one(from, across[skipped..], edit strip[i][skipped..across.size], exchange)
  }
}

fn pad(edit strip: Strip, rows: Size, columns: Size) {
  require 0 < rows <= leaf_size, 0 < columns <= span

  claim every i in 0..rows {
    every k in 0..columns { identical(strip[i][k], (old strip)[i][k]) }
  }

  if columns % leaf_size != 0 {
    for row in 0..rows {
      last = strip[row][columns - 1]
      strip[row][columns..columns.round_up(leaf_size)].fill(last)
    }
  }

  for row in rows..leaf_size { strip[row] = strip[rows - 1] }
}

// A leaf holds one of a strip's, which starts at `left`.
spec fn is_kept<T: Float + Ordered>(leaf: Leaf<T>, strip: Strip, left: Int, limit: F64) -> Bool {
  0 <= left <= span - leaf_size and every i in 0..leaf_size {
    every k in 0..leaf_size { holds(leaf[i][k], strip[i][left + k], limit) }
  }
}

// Stores a strip's first leaves, in a row's spots from `first` on. Returns false at a bad entry.
simd fn Sheet.keep(
  edit self,
  strip: Strip,
  row: LeafNumber,
  first: Size,
  count: Size,
  limit: F64,
) -> Bool {
  require row < @rows, count <= strip_leaves, first + count <= max_leaves
  proved require 0.0 <= limit <= 1e7

  claim @rows == old @rows and @columns == old @columns
  claim if result {
    every column in first..first + count {
      is_kept(@leaf_at(row, column), strip, (column - first) * leaf_size, limit)
    }
  }

  claim every other in 0..@rows {
    every column in 0..max_leaves {
      (other == row and first <= column < first + count)
        or identical(@leaf_at(other, column), (old self).leaf_at(other, column))
    }
  }

  for number in 0..count {
    invariant every column in first..first + number {
      is_kept(@leaf_at(row, column), strip, (column - first) * leaf_size, limit)
    }

    left = number * leaf_size
    extent = extent_of(strip, left, limit) else return false
    if extent.high == 0.0 {
      @spots[row][first + number] = Spot {}
      continue
    }

    var leaf = [[T(0); leaf_size]; leaf_size]
    for i in 0..leaf_size {
      for k in 0..leaf_size { leaf[i][k] = T(strip[i][left + k]) }
    }

    prove is_kept(leaf, strip, left, limit)
    high = F64(T(extent.high))
    @spots[row][first + number] = Spot { extent: Extent { ..extent, high }, at: @leaves.size }
    @leaves.push(leaf)
  }

  true
}

// Returns the extent of one of a strip's leaves, or none if it has a bad entry.
inline fn extent_of(strip: Strip, left: Size, limit: F64) -> Extent? {
  require left <= span - leaf_size
  proved require limit >= 0.0

  claim if result is some(extent) {
    every i in 0..leaf_size {
      every k in 0..leaf_size {
        0.0 <= strip[i][left + k] <= limit and strip[i][left + k] <= extent.high
      }
    }
  }

  var lows = [F64.infinity(); leaf_size], highs = [0.0; leaf_size], sums = [0.0; leaf_size]
  for i in 0..leaf_size {
    invariant every k in 0..leaf_size { not lows[k].is_nan() and not highs[k].is_nan() }
    invariant every done in 0..i {
      every k in 0..leaf_size {
        sums[k].is_nan() or lows[k] <= strip[done][left + k] <= highs[k]
      }
    }

    for k in 0..leaf_size {
      value = strip[i][left + k]
      lows[k] = if value < lows[k] { value } else { lows[k] }
      highs[k] = if value > highs[k] { value } else { highs[k] }
      sums[k] += value
    }
  }

  // Only the sums notice an entry that isn't a number.
  var bad = 0
  for k in 0..leaf_size {
    invariant if bad == 0 {
      every done in 0..k {
        lows[done] >= 0.0 and highs[done] <= limit and not sums[done].is_nan()
      }
    }

    bad += Int((lows[k] < 0.0) | (highs[k] > limit) | (sums[k] != sums[k]))
  }

  if bad > 0 { return none }
  Extent { low: smallest(lows), high: largest(highs) }
}

fn first_bad(strip: Strip, down: [Size], across: [Size], limit: F64) -> BadEntry {
  require down.size <= leaf_size, across.size <= span

  for i, from in down {
    for k, to in across {
      if not (0.0 <= strip[i][k] <= limit) {
        return BadEntry { a: min(from, to), b: max(from, to) }
      }
    }
  }

  panic("the padding only copies entries")
}

pub inline fn largest<T: Float + Ordered>(line: Line<T>) -> T {
  claim if line.all(item => item == item) { line.all(item => item <= result) }

  var peaks = line
  for round in 0..4 {
    var others = [T(0); leaf_size]
    for k in 0..leaf_size { others[k] = peaks[k ^ (8 >> round)] }
    for k in 0..leaf_size {
      peaks[k] = if others[k] > peaks[k] { others[k] } else { peaks[k] }
    }
  }

  peaks[0]
}

pub inline fn smallest<T: Float + Ordered>(line: Line<T>) -> T {
  var negated = [T(0); leaf_size]
  for k in 0..leaf_size { negated[k] = -line[k] }
  -largest(negated)
}
