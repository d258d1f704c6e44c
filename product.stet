// Multiplies the packed table by a vector, without unpacking it and without any rounding.

import parallel
import ./digits { Digits, Level, Levels, max_level }
import ./format { Layer, Leaves, Passes, Table, max_leaves, members }
import ./grouping { leaf_size }
import ./kernels { PatchSums }
import ./sums { Sums }

// The patches are dealt into at most this many bands. Each pair of bands is a job for one core.
const max_bands = 8

// A layer with two passes takes this many of the levels' low bits, and then the rest.
const half_bits = 15

// The sums of one job, for the leaves of its two bands.
type Job { down: Size, across: Size, rows: List<Sums>, columns: List<Sums> }

// Returns, for each slot, the sum over all slots of their exchange in quanta times their level.
pub fn multiply(table: Table, levels: [Levels]) -> List<i128> {
  digits = cut(levels)
  bands = table.patch_count().clamp(1, max_bands)
  edges = List<Size>.filled_by(bands + 1, band => band * table.patch_count() / bands)

  // The jobs on the diagonal are the shortest, so they go last.
  var pairs = List<(Size, Size)>()
  for apart in reverse 0..bands {
    for down in 0..bands - apart { pairs.push((down, down + apart)) }
  }

  jobs =
    parallel.map(pairs, ((down, across)) => run_job(table, edges, down, across, levels, digits))
  var received = List<i128>.filled(levels.size * leaf_size, 0)
  parallel.parts(
    edit received,
    edges.map(patch => table.starts[patch] * leaf_size),
    (band, edit slots) => gather(jobs, band, edit slots),
  )

  received
}

simd fn cut(levels: [Levels]) -> List<Digits> {
  var digits = List<Digits>()
  digits.reserve_exact(levels.size)
  for leaf in levels { digits.push(Digits.of(leaf)) }
  digits
}

fn run_job(
  table: Table,
  edges: [Size],
  down: Size,
  across: Size,
  levels: [Levels],
  digits: [Digits],
) -> Job {
  (top, left) = (table.starts[edges[down]], table.starts[edges[across]])
  var rows = List.filled(table.starts[edges[down + 1]] - top, Sums.zeros())
  var columns = List.filled(table.starts[edges[across + 1]] - left, Sums.zeros())
  var to_rows = [[0; leaf_size]; max_leaves], to_columns = [[0; leaf_size]; max_leaves]
  for column_patch in edges[across]..edges[across + 1] {
    for row_patch in edges[down]..min(edges[down + 1], column_patch + 1) {
      (row, row_end) = (table.starts[row_patch], table.starts[row_patch + 1])
      (column, column_end) = (table.starts[column_patch], table.starts[column_patch + 1])
      for layer in table.tile(row_patch, column_patch).layers {
        for half in 0..layer.passes {
          if layer.passes == 2 {
            row_digits = cut_half(levels[row..row_end], half)
            column_digits = cut_half(levels[column..column_end], half)
            kernels.add_layer(layer, row_digits, column_digits, edit to_rows, edit to_columns)
          } else {
            kernels.add_layer(layer, digits[row..], digits[column..], edit to_rows, edit to_columns)
          }

          shift = layer.shift + half * half_bits
          drain(edit to_rows, layer.rows, shift, edit rows[row - top..])
          drain(edit to_columns, layer.columns, shift, edit columns[column - left..])
        }
      }
    }
  }

  Job { down, across, rows, columns }
}

simd fn cut_half(levels: [Levels], half: Int) -> List<Digits> {
  var digits = List<Digits>()
  digits.reserve_exact(levels.size)
  for leaf in levels {
    var part = [Level(0); leaf_size]
    for k in 0..leaf_size {
      part[k] = if half == 0 { leaf[k] & ((1 << half_bits) - 1) } else { leaf[k] >> half_bits }
    }

    digits.push(Digits.of(part))
  }

  digits
}

// Moves a layer's sums into a job's, and leaves zeros for the next layer.
simd fn drain(edit from: PatchSums, leaves: Leaves, shift: Int, edit to: [Sums]) {
  for leaf in members(leaves) {
    to[leaf].add(from[leaf], shift)
    from[leaf] = [0; leaf_size]
  }
}

// Adds up what the jobs found for one band.
simd fn gather(jobs: [Job], band: Size, edit slots: [i128]) {
  var parts = List<[Sums]>()
  for job in jobs {
    if job.down == band { parts.push(job.rows) }
    if job.across == band { parts.push(job.columns) }
  }

  for leaf in 0..slots.size / leaf_size {
    var sums = Sums.zeros()
    for part in parts { sums.merge(part[leaf]) }
    for k in 0..leaf_size { slots[leaf * leaf_size + k] = sums.at(kernels.lane_of(k)) }
  }
}

// Returns 2 if any surface's sum in a layer could pass 64 bits, and otherwise 1.
pub fn passes_for(layer: Layer) -> Passes {
  ones = [Digits.of([1; leaf_size]); max_leaves]
  var to_rows = [[0; leaf_size]; max_leaves], to_columns = [[0; leaf_size]; max_leaves]
  kernels.add_layer(layer, ones, ones, edit to_rows, edit to_columns)
  limit = Int(u64.max_value() / max_level)
  is_heavy = [to_rows, to_columns].any(sums => sums.any(leaf => leaf.any(sum => sum > limit)))
  if is_heavy { 2 } else { 1 }
}
