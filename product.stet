// Multiplies the packed table by a vector, without unpacking it and without any rounding.

import parallel
import ./digits { Digits, Level, Levels, max_level }
import ./format { Ending, Layer, Leaves, Table, max_leaves, members }
import ./grouping { leaf_size }
import ./kernels { PatchSums }
import ./sums { Sums }

// The patches are dealt into at most this many bands. Each pair of bands is a job for one core, and
// each job has sums of its own to clear and to merge.
const max_bands = 5

// A layer that's multiplied in halves takes this many of the levels' low bits, and then the rest.
const half_bits = 15

// The tiles between two bands of patches.
type Job { down: Size, across: Size }

// How a table's product is shared out among cores.
pub type Plan {
  edges: List<Size>,  // Each band's first patch, and then the number of patches.
  jobs: List<Job>,    // Longest first, so that the cores finish together.
}

pub fn Plan.new(table: Table) -> Plan {
  bands = table.patch_count().clamp(1, max_bands)
  edges = List<Size>.filled_by(bands + 1, band => band * table.patch_count() / bands)
  var jobs = List<(Int, Job)>()
  for across in 0..bands {
    for down in 0..=across {
      cost = Job { down, across }.steps(table, edges).sum(step => cost_of(step.layer, step.ending))
      if cost > 0 { jobs.push((cost, Job { down, across })) }
    }
  }

  jobs.sort_by(((cost, _)) => -cost)
  Plan { edges, jobs: jobs.map(((_, job)) => job) }
}

// Roughly how long a layer takes, in quads.
fn cost_of(layer: Layer, ending: Ending) -> Int {
  leaves = 3 * layer.byte_codes.size + 4 * layer.word_codes.size + 2 * layer.shaded_codes.size
  passes(ending) * (leaves + layer.quads.size)
}

fn passes(ending: Ending) -> Int {
  if ending is :in_halves { 2 } else { 1 }
}

pub fn Plan.bytes(self) -> Size { 8 * @edges.size + 16 * @jobs.size }

// What a job found for the leaves of each of its patches. A list is empty if it found nothing.
type Found { rows: List<List<Sums>>, columns: List<List<Sums>> }

// Returns, for each leaf, the sums over all slots of their exchange in quanta times their level.
pub fn multiply(table: Table, plan: Plan, levels: [Levels]) -> List<Sums> {
  digits = cut(levels)
  found = parallel.map(plan.jobs, job => run_job(table, plan.edges, job, levels, digits))
  var received = List.filled(levels.size, Sums.zeros())
  parallel.parts(edit received, table.starts, (patch, edit sums) => {
    band = plan.edges.partition_point(edge => edge <= patch) - 1
    for at, job in plan.jobs {
      if job.down == band { merge(edit sums, found[at].rows[patch - plan.edges[band]]) }
      if job.across == band {
        merge(edit sums, found[at].columns[patch - plan.edges[band]])
      }
    }
  })

  received
}

simd fn merge(edit sums: [Sums], others: [Sums]) {
  for leaf, other in others { sums[leaf].merge(other) }
}

simd fn cut(levels: [Levels]) -> List<Digits> {
  var digits = List<Digits>()
  digits.reserve_exact(levels.size)
  for leaf in levels { digits.push(Digits.of(leaf)) }
  digits
}

// A layer, and the patches of its tile.
type Step { layer: read Layer, ending: Ending, down: Size, across: Size }

fn Job.steps(self, table: Table, edges: [Size]) -> List<Step> {
  var steps = List<Step>()
  for across in edges[@across]..edges[@across + 1] {
    for down in edges[@down]..min(edges[@down + 1], across + 1) {
      tile = table.tile(down, across)
      for at, layer in tile.layers {
        steps.push(Step { layer, ending: tile.endings[at], down, across })
      }
    }
  }

  steps
}

fn run_job(table: Table, edges: [Size], job: Job, levels: [Levels], digits: [Digits]) -> Found {
  (top, left) = (edges[job.down], edges[job.across])
  var found = Found {
    rows: List.filled(edges[job.down + 1] - top, []),
    columns: List.filled(edges[job.across + 1] - left, []),
  }

  var to_rows = [[0; leaf_size]; max_leaves], to_columns = [[0; leaf_size]; max_leaves]
  steps = job.steps(table, edges)
  var rows: Leaves = 0, columns: Leaves = 0
  for at, step in steps {
    layer = step.layer
    (rows, columns) = (rows | layer.rows, columns | layer.columns)
    later = steps[at + 1..].first_where(other => not other.layer.quads.is_empty())
    upcoming = if later is some(other) { other.layer.quads[..] } else { layer.quads[..0] }
    (row, row_end) = (table.starts[step.down], table.starts[step.down + 1])
    (column, column_end) = (table.starts[step.across], table.starts[step.across + 1])
    edit row_sums = found.rows[step.down - top]
    edit column_sums = found.columns[step.across - left]
    row_sums.grow_to(row_end - row, Sums.zeros())
    column_sums.grow_to(column_end - column, Sums.zeros())
    for half in 0..passes(step.ending) {
      if step.ending is :in_halves {
        row_digits = cut_half(levels[row..row_end], half)
        column_digits = cut_half(levels[column..column_end], half)
        kernels.add_layer(layer, upcoming, row_digits, column_digits, edit to_rows, edit to_columns)
      } else {
        kernels.add_layer(
          layer,
          upcoming,
          digits[row..],
          digits[column..],
          edit to_rows,
          edit to_columns,
        )
      }

      if step.ending is :carried(bits) {
        raise(edit to_rows, rows, bits)
        raise(edit to_columns, columns, bits)
      } else {
        drain(edit to_rows, rows, layer.shift + half * half_bits, edit row_sums)
        drain(edit to_columns, columns, layer.shift + half * half_bits, edit column_sums)
      }
    }

    if step.ending is not :carried(_) { (rows, columns) = (0, 0) }
  }

  found
}

simd fn cut_half(levels: [Levels], half: Int) -> List<Digits> {
  var digits = List<Digits>()
  digits.reserve_exact(levels.size)
  for leaf in levels {
    var part = [Level(0); leaf_size]
    for k in 0..leaf_size {
      part[k] = if half == 0 { leaf[k] & ((1 << half_bits) - 1) } else { leaf[k] >> half_bits }
    }

    digits.push(Digits.of(part))
  }

  digits
}

// Moves a layer's sums into a job's, and leaves zeros for the next layer.
simd fn drain(edit from: PatchSums, leaves: Leaves, shift: Int, edit to: [Sums]) {
  for leaf in members(leaves) {
    to[leaf].add(from[leaf], shift)
    from[leaf] = [0; leaf_size]
  }
}

simd fn raise(edit sums: PatchSums, leaves: Leaves, bits: Int) {
  require 0 <= bits < 64

  for leaf in members(leaves) {
    for k in 0..leaf_size { sums[leaf][k] = sums[leaf][k] <<% bits }
  }
}

// The most units that a surface's exchanges can add up to, if their product is to fit in 64 bits.
const max_total = Int(u64.max_value() / max_level)

// Chooses the quickest ending for each of a tile's layers that keeps its sums exact. Sums can only
// be carried into a finer unit, so it's best if the coarsest layer comes first.
pub fn endings_for(layers: [Layer]) -> List<Ending> {
  var endings = List.filled(layers.size, Ending.once), total = 0
  for at, layer in layers {
    own = largest_total(layer)
    endings[at] = if own <= max_total { :once } else { :in_halves }
    bits = if at > 0 { layers[at - 1].shift - layer.shift } else { 64 }
    if 0 <= bits < 64 and own <= max_total and total <= (max_total - own) >> bits {
      endings[at - 1] = :carried(u32(bits))
      total = (total << bits) + own
    } else {
      total = own
    }
  }

  endings
}

// Returns the most units that any surface's exchanges in a layer add up to.
fn largest_total(layer: Layer) -> Int {
  ones = [Digits.of([1; leaf_size]); max_leaves]
  var to_rows = [[0; leaf_size]; max_leaves], to_columns = [[0; leaf_size]; max_leaves]
  kernels.add_layer(layer, [], ones, ones, edit to_rows, edit to_columns)
  var largest = 0
  for leaf in 0..max_leaves {
    for k in 0..leaf_size {
      largest = max(largest, max(to_rows[leaf][k], to_columns[leaf][k]))
    }
  }

  largest
}
