// One tile of the true table, which is all of it that a core holds at a time.
//
// A short leaf is padded with copies of its last surface, which keeps its entries smooth. The
// padding's level is always zero, so it adds nothing to a product.

import ./format { LeafNumber, max_leaves }
import ./grouping { leaf_size }

pub type Line<T> = [T; leaf_size]

// The entries of one leaf against another, row by row.
pub type Leaf<T> = [Line<T>; leaf_size]

// The smallest and the largest of some entries.
pub data Extent { low: F64, high: F64 }

type Spot { extent: Extent = Extent { low: 0.0, high: 0.0 }, at: Size = 0 }

// The entries are rounded to T, but their extents are exact.
pub type Sheet<T: Float + Ordered> {
  pub readonly rows: Size,  // In leaves.
  pub readonly columns: Size,
  spots: List<Spot>,      // One for each leaf against each other, row by row.
  leaves: List<Leaf<T>>,  // A leaf of zeros, and then all the others.
}

pub inline fn Sheet.extent(self, row: LeafNumber, column: LeafNumber) -> Extent {
  @spots[row * @columns + column].extent
}

pub inline fn Sheet.leaf(self, row: LeafNumber, column: LeafNumber) -> read Leaf<T> {
  @leaves[@spots[row * @columns + column].at]
}

pub inline fn Sheet.prefetch(self, row: LeafNumber, column: LeafNumber) {
  @leaves.prefetch(@spots[row * @columns + column].at)
}

pub fn Sheet.peak(self) -> F64 {
  var peak = 0.0
  for spot in @spots { peak = max(peak, spot.extent.high) }
  peak
}

// An exchange that isn't from 0 to the limit, between surfaces `a < b`.
pub data BadEntry { a: Size, b: Size }

// A leaf of rows is read against this many columns at a time, which keeps their entries and the
// caller's data for them in the fastest cache.
const span = 8 * leaf_size
type Strip = [[F64; span]; leaf_size]

// Asks for the exchanges between two patches. In a patch against itself, everything on or below
// the diagonal is left as zero.
pub fn Sheet.read(
  rows: [Size],
  columns: [Size],
  is_on_diagonal: Bool,
  limit: F64,
  exchange: pure fn(Int, Int) -> F64,
) -> Sheet<T> fails BadEntry {
  require 0 < rows.size <= max_leaves * leaf_size, 0 < columns.size <= max_leaves * leaf_size

  (height, width) = (rows.size.ceil_div(leaf_size), columns.size.ceil_div(leaf_size))
  var sheet = Sheet<T> {
    rows: height,
    columns: width,
    spots: List.filled(height * width, Spot {}),
    leaves: [],
  }

  sheet.leaves.reserve_exact(height * width + 1)
  sheet.leaves.push([[T(0); leaf_size]; leaf_size])

  var strip = [[0.0; span]; leaf_size]
  for left in 0..columns.size by span {
    across = columns[left..].first_items(span)
    (lowest, highest) = (across.min() else 0, across.max() else 0)
    for top in 0..if is_on_diagonal { left + across.size } else { rows.size } by leaf_size {
      down = rows[top..].first_items(leaf_size)
      if is_on_diagonal and top >= left {
        ask_above_diagonal(down, across, top - left, edit strip, exchange)
      } else {
        ask(down, across, lowest, highest, edit strip, exchange)
      }

      pad(edit strip, down.size, across.size)
      first = top / leaf_size * width + left / leaf_size
      if not sheet.keep(strip, first, across.size.ceil_div(leaf_size), limit) {
        fail first_bad(strip, down, across, limit)
      }
    }
  }

  sheet
}

// Most of a table's time is spent here, in the caller's closure. The compiler can often turn a loop
// of such calls into vector code, but not in a `simd fn`, and it does best if it's known which
// surface comes first.
fn ask(
  down: [Size],
  across: [Size],
  lowest: Size,
  highest: Size,
  edit strip: Strip,
  exchange: pure fn(Int, Int) -> F64,
) {
  require down.size <= leaf_size, across.size <= span

  for top in 0..down.size by 4 {
    four = down[top..].first_items(4)
    edit lines = strip[top..top + 4]
    if four.size == 4 and four.all(from => from > highest) {
      ask_four(four, across, edit lines, (from, other) => exchange(other, from))
    } else if four.size == 4 and four.all(from => from < lowest) {
      ask_four(four, across, edit lines, (from, other) => exchange(from, other))
    } else {
      for i, from in four {
        ask_one(from, across, edit lines[i][..across.size], exchange)
      }
    }
  }
}

// The four calls share the work of fetching and preparing the other surface. They're written out
// because a loop over them is much slower wherever the closure is too long to be vectorized.
inline fn ask_four(
  four: [Size],
  others: [Size],
  edit lines: [[F64; span]],
  exchange: pure fn(Int, Int) -> F64,
) {
  require four.size == 4, lines.size == 4, others.size <= span

  (first, second, third, fourth) = (four[0], four[1], four[2], four[3])
  for k, other in others {
    lines[0][k] = exchange(first, other)
    lines[1][k] = exchange(second, other)
    lines[2][k] = exchange(third, other)
    lines[3][k] = exchange(fourth, other)
  }
}

fn ask_one(from: Size, others: [Size], edit line: [F64], exchange: pure fn(Int, Int) -> F64) {
  require line.size == others.size

  for k, other in others { line[k] = exchange(min(from, other), max(from, other)) }
}

// The first of `down` is `across[offset]`.
fn ask_above_diagonal(
  down: [Size],
  across: [Size],
  offset: Size,
  edit strip: Strip,
  exchange: pure fn(Int, Int) -> F64,
) {
  for i, from in down {
    skipped = offset + i + 1
    strip[i][..skipped].fill(0.0)
    ask_one(from, across[skipped..], edit strip[i][skipped..across.size], exchange)
  }
}

fn pad(edit strip: Strip, rows: Size, columns: Size) {
  if columns % leaf_size != 0 {
    for edit line in strip {
      line[columns..columns.round_up(leaf_size)].fill(line[columns - 1])
    }
  }

  for row in rows..leaf_size { strip[row] = strip[rows - 1] }
}

// Stores a strip's first leaves, in the spots from `first` on. Returns false at a bad entry.
simd fn Sheet.keep(edit self, strip: Strip, first: Size, count: Size, limit: F64) -> Bool {
  require count <= span / leaf_size

  for number in 0..count {
    left = number * leaf_size
    var lows = [F64.infinity(); leaf_size], highs = [0.0; leaf_size], sums = [0.0; leaf_size]
    for i in 0..leaf_size {
      for k in 0..leaf_size {
        value = strip[i][left + k]
        lows[k] = if value < lows[k] { value } else { lows[k] }
        highs[k] = if value > highs[k] { value } else { highs[k] }
        sums[k] += value
      }
    }

    // Only the sums notice an entry that isn't a number.
    var bad = 0
    for k in 0..leaf_size {
      bad += Int((lows[k] < 0.0) | (highs[k] > limit) | (sums[k] != sums[k]))
    }

    if bad > 0 { return false }

    high = largest(highs)
    if high == 0.0 { continue }
    var leaf = [[T(0); leaf_size]; leaf_size]
    for i in 0..leaf_size {
      for k in 0..leaf_size { leaf[i][k] = T(strip[i][left + k]) }
    }

    @spots[first + number] = Spot { extent: Extent { low: smallest(lows), high }, at: @leaves.size }
    @leaves.push(leaf)
  }

  true
}

fn first_bad(strip: Strip, down: [Size], across: [Size], limit: F64) -> BadEntry {
  for i, from in down {
    for k, to in across {
      if not (0.0 <= strip[i][k] <= limit) {
        return BadEntry { a: min(from, to), b: max(from, to) }
      }
    }
  }

  panic("the padding only copies entries")
}

pub inline fn largest<T: Float + Ordered>(line: Line<T>) -> T {
  var peaks = line
  for round in 0..4 {
    var others = [T(0); leaf_size]
    for k in 0..leaf_size { others[k] = peaks[k ^ (8 >> round)] }
    for k in 0..leaf_size {
      peaks[k] = if others[k] > peaks[k] { others[k] } else { peaks[k] }
    }
  }

  peaks[0]
}

pub inline fn smallest<T: Float + Ordered>(line: Line<T>) -> T {
  var negated = [T(0); leaf_size]
  for k in 0..leaf_size { negated[k] = -line[k] }
  -largest(negated)
}
