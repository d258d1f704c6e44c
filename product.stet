// Multiplies the packed table by a vector, without unpacking it and without any rounding.

import parallel
import ./digits { Digits, Levels, levels_of }
import ./format { Quad, Side, Table, Tile }
import ./grouping { leaf_size }
import ./passes { Patch, Pending }
import ./sums { Sums }

// The patches are dealt into at most this many bands. Each pair of bands is a job for one core, and
// each job has sums of its own to clear and to merge.
const max_bands = 5

// The tiles between two bands of patches, apart from any below the diagonal.
type Job { top: Size, bottom: Size, left: Size, right: Size } where top <= bottom and left <= right

// How a table's product is shared out among cores.
pub type Plan {
  jobs: List<Job>,  // Longest first, so that the cores finish together.
}

pub fn Plan.new(table: Table) -> Plan {
  bands = table.patch_count().clamp(1, max_bands)
  edges = List<Size>.filled_by(bands + 1, band => band * table.patch_count() / bands)
  var jobs = List<Job>()
  for across in 0..bands {
    for down in 0..across + 1 {
      jobs.push(Job {
        top: edges[down],
        bottom: edges[down + 1],
        left: edges[across],
        right: edges[across + 1],
      })
    }
  }

  jobs.sort_by(job => -job.cost(table))
  jobs.shrink_to_fit()
  Plan { jobs }
}

// Roughly how long a job takes, in quads.
fn Job.cost(self, table: Table) -> F64 {
  var cost = 0.0
  for across in @left..@right {
    for down in @top..min(@bottom, across + 1) {
      tile = table.tile(down, across)
      for at, layer in tile.layers {
        leaves = 3 * layer.byte_codes.size + 4 * layer.word_codes.size + 2 * layer.shaded_codes.size
        cost += F64(leaves + layer.quads.size)
          * if tile.endings[at] is :in_halves { 2.0 } else { 1.0 }
      }
    }
  }

  cost
}

pub fn Plan.bytes(self) -> Size { 32 * @jobs.size }

// What a job found for the leaves of each of its patches. A list is empty if it found nothing.
type Found { rows: List<List<Sums>>, columns: List<List<Sums>> }

// Returns, for each leaf, the sums over all slots of their exchange in quanta times their level.
pub fn multiply(table: Table, plan: Plan, levels: [Levels]) -> List<Sums> {
  digits = cut(levels)
  found = parallel.map(plan.jobs, job => job.run(table, levels, digits))
  var received = List.filled(levels.size, Sums.zeros())
  parallel.parts(edit received, table.starts, (patch, edit sums) => {
    gather(edit sums, patch, plan.jobs, found)
  })

  received
}

// Adds up what the jobs found for one patch.
fn gather(edit sums: [Sums], patch: Size, jobs: [Job], found: [Found]) {
  for at, job in jobs {
    if job.top <= patch < job.bottom { merge(edit sums, found[at].rows[patch - job.top]) }
    if job.left <= patch < job.right { merge(edit sums, found[at].columns[patch - job.left]) }
  }
}

simd fn merge(edit sums: [Sums], others: [Sums]) {
  for leaf, other in others { sums[leaf].merge(other) }
}

simd fn cut(levels: [Levels]) -> List<Digits> {
  var digits = List<Digits>()
  digits.reserve_exact(levels.size)
  for leaf in levels { digits.push(Digits.of(leaf)) }
  digits
}

fn Job.run(self, table: Table, levels: [Levels], digits: [Digits]) -> Found {
  var found = Found {
    rows: List.filled(@bottom - @top, []),
    columns: List.filled(@right - @left, []),
  }

  var to_rows = Pending.new(), to_columns = Pending.new()
  for across in @left..@right {
    for down in @top..min(@bottom, across + 1) {
      tile = table.tile(down, across)
      if tile.layers.is_empty() { continue }
      (rows, columns) =
        (patch_in(table, down, levels, digits), patch_in(table, across, levels, digits))
      edit row_sums = found.rows[down - @top]
      edit column_sums = found.columns[across - @left]
      row_sums.grow_to(rows.levels.size, Sums.zeros())
      column_sums.grow_to(columns.levels.size, Sums.zeros())
      later = @quads_after(table, down, across)
      passes.add_tile(
        tile,
        later,
        rows,
        columns,
        edit to_rows,
        edit to_columns,
        edit row_sums,
        edit column_sums,
      )
    }
  }

  found
}

inline fn patch_in(table: Table, patch: Size, levels: [Levels], digits: [Digits]) -> Patch {
  (start, end) = (table.starts[patch], table.starts[patch + 1])
  Patch { levels: levels[start..end], digits: digits[start..end] }
}

// Returns the first quads after a tile's, if the job comes to any in that column or the next.
fn Job.quads_after(self, table: Table, row: Size, column: Size) -> [Quad] {
  for across in column..min(column + 2, @right) {
    for down in (if across == column { row + 1 } else { @top })..min(@bottom, across + 1) {
      if passes.first_quads(table.tile(down, across).layers) is some(quads) { return quads }
    }
  }

  []
}
