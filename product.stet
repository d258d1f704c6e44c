// Multiplies the packed table by a vector, without unpacking it and without any rounding.

import parallel
import ./digits { Digits, Level, Levels, max_level }
import ./format { Layer, Leaves, Passes, Table, max_leaves, members }
import ./grouping { leaf_size }
import ./kernels { PatchSums }
import ./sums { Sums }

// The patches are dealt into at most this many bands. Each pair of bands is a job for one core.
const max_bands = 8

// A layer with two passes takes this many of the levels' low bits, and then the rest.
const half_bits = 15

// The tiles between two bands of patches.
type Job { down: Size, across: Size }

// How a table's product is shared out among cores.
pub type Plan {
  edges: List<Size>,  // Each band's first patch, and then the number of patches.
  jobs: List<Job>,    // Longest first, so that the cores finish together.
}

pub fn Plan.new(table: Table) -> Plan {
  bands = table.patch_count().clamp(1, max_bands)
  edges = List<Size>.filled_by(bands + 1, band => band * table.patch_count() / bands)
  var jobs = List<(Int, Job)>()
  for across in 0..bands {
    for down in 0..=across {
      var cost = 0
      for column in edges[across]..edges[across + 1] {
        for row in edges[down]..min(edges[down + 1], column + 1) {
          cost += table.tile(row, column).layers.sum(cost_of)
        }
      }

      if cost > 0 { jobs.push((cost, Job { down, across })) }
    }
  }

  jobs.sort_by(((cost, _)) => -cost)
  Plan { edges, jobs: jobs.map(((_, job)) => job) }
}

// Roughly how long a layer takes, in quads.
fn cost_of(layer: Layer) -> Int {
  layer.passes * (3 * layer.byte_places.size + 2 * layer.shaded_places.size + layer.quads.size)
}

pub fn Plan.bytes(self) -> Size { 8 * @edges.size + 16 * @jobs.size }

// What a job found for the leaves of each of its patches. A list is empty if it found nothing.
type Found { rows: List<List<Sums>>, columns: List<List<Sums>> }

// Returns, for each leaf, the sums over all slots of their exchange in quanta times their level.
pub fn multiply(table: Table, plan: Plan, levels: [Levels]) -> List<Sums> {
  digits = cut(levels)
  found = parallel.map(plan.jobs, job => run_job(table, plan.edges, job, levels, digits))
  var received = List.filled(levels.size, Sums.zeros())
  parallel.parts(edit received, table.starts, (patch, edit sums) => {
    band = plan.edges.partition_point(edge => edge <= patch) - 1
    for at, job in plan.jobs {
      if job.down == band { merge(edit sums, found[at].rows[patch - plan.edges[band]]) }
      if job.across == band {
        merge(edit sums, found[at].columns[patch - plan.edges[band]])
      }
    }
  })

  received
}

simd fn merge(edit sums: [Sums], others: [Sums]) {
  for leaf, other in others { sums[leaf].merge(other) }
}

simd fn cut(levels: [Levels]) -> List<Digits> {
  var digits = List<Digits>()
  digits.reserve_exact(levels.size)
  for leaf in levels { digits.push(Digits.of(leaf)) }
  digits
}

fn run_job(table: Table, edges: [Size], job: Job, levels: [Levels], digits: [Digits]) -> Found {
  (top, bottom) = (edges[job.down], edges[job.down + 1])
  (left, right) = (edges[job.across], edges[job.across + 1])
  var found = Found { rows: List.filled(bottom - top, []), columns: List.filled(right - left, []) }
  var to_rows = [[0; leaf_size]; max_leaves], to_columns = [[0; leaf_size]; max_leaves]
  for across in left..right {
    for down in top..min(bottom, across + 1) {
      (row, row_end) = (table.starts[down], table.starts[down + 1])
      (column, column_end) = (table.starts[across], table.starts[across + 1])
      for layer in table.tile(down, across).layers {
        edit row_sums = found.rows[down - top]
        edit column_sums = found.columns[across - left]
        row_sums.grow_to(row_end - row, Sums.zeros())
        column_sums.grow_to(column_end - column, Sums.zeros())
        for half in 0..layer.passes {
          if layer.passes == 2 {
            row_digits = cut_half(levels[row..row_end], half)
            column_digits = cut_half(levels[column..column_end], half)
            kernels.add_layer(layer, row_digits, column_digits, edit to_rows, edit to_columns)
          } else {
            kernels.add_layer(layer, digits[row..], digits[column..], edit to_rows, edit to_columns)
          }

          drain(edit to_rows, layer.rows, layer.shift + half * half_bits, edit row_sums)
          drain(edit to_columns, layer.columns, layer.shift + half * half_bits, edit column_sums)
        }
      }
    }
  }

  found
}

simd fn cut_half(levels: [Levels], half: Int) -> List<Digits> {
  var digits = List<Digits>()
  digits.reserve_exact(levels.size)
  for leaf in levels {
    var part = [Level(0); leaf_size]
    for k in 0..leaf_size {
      part[k] = if half == 0 { leaf[k] & ((1 << half_bits) - 1) } else { leaf[k] >> half_bits }
    }

    digits.push(Digits.of(part))
  }

  digits
}

// Moves a layer's sums into a job's, and leaves zeros for the next layer.
simd fn drain(edit from: PatchSums, leaves: Leaves, shift: Int, edit to: [Sums]) {
  for leaf in members(leaves) {
    to[leaf].add(from[leaf], shift)
    from[leaf] = [0; leaf_size]
  }
}

// Returns 2 if any surface's sum in a layer could pass 64 bits, and otherwise 1.
pub fn passes_for(layer: Layer) -> Passes {
  ones = [Digits.of([1; leaf_size]); max_leaves]
  var to_rows = [[0; leaf_size]; max_leaves], to_columns = [[0; leaf_size]; max_leaves]
  kernels.add_layer(layer, ones, ones, edit to_rows, edit to_columns)
  limit = Int(u64.max_value() / max_level)
  is_heavy = [to_rows, to_columns].any(sums => sums.any(leaf => leaf.any(sum => sum > limit)))
  if is_heavy { 2 } else { 1 }
}
