// Multiplies the packed table by a vector, without unpacking it and without any rounding.

import parallel
import ./digits { Digits, Levels, levels_of }
import ./format { Quad, Side, Table, Tile }
import ./gains { Target }
import ./grouping { leaf_size }
import ./passes { Patch, Pending }
import ./sums { Sums, agree_wide, sum_in }

part proofs/product

// The patches are dealt into at most this many bands. Each pair of bands is a job for one core, and
// each job has sums of its own to clear and to merge.
const max_bands = 5

// The tiles between two bands of patches, apart from any below the diagonal.
type Job { top: Size, bottom: Size, left: Size, right: Size } where top <= bottom and left <= right

// How a table's product is shared out among cores.
pub type Plan {
  jobs: List<Job>,  // Longest first, so that the cores finish together.
}

// Each of a table's tiles is in exactly one job.
pub spec fn Plan.suits(self, table: Table) -> Bool {
  opaque

  @jobs.all(job => job.bottom <= table.patch_count() and job.right <= table.patch_count())
    and every across in 0..table.patch_count() {
      every down in 0..across + 1 { @jobs.count(job => job.has(down, across)) == 1 }
    }
}

spec fn Job.has(self, down: Int, across: Int) -> Bool {
  @top <= down < @bottom and @left <= across < @right
}

pub fn Plan.new(table: Table) -> Plan {
  claim result.suits(table)

  var jobs = jobs_for(table.patch_count())
  jobs.sort_by(job => -job.cost(table))
  jobs.shrink_to_fit()
  Plan { jobs }
}

fn jobs_for(patches: Size) -> List<Job> {
  claim result.all(job => job.bottom <= patches and job.right <= patches)
  claim every column in 0..patches {
    every row in 0..column + 1 { result.count(job => job.has(row, column)) == 1 }
  }

  bands = patches.clamp(1, max_bands)
  var jobs = List<Job>()
  for across in 0..bands {
    invariant are_dealt(jobs, patches, edge(across, bands, patches), 0, 0)

    (left, right) = (edge(across, bands, patches), edge(across + 1, bands, patches))
    for down in 0..across + 1 {
      invariant jobs.all(job => job.bottom <= patches and job.right <= patches)
      invariant are_dealt(jobs, patches, left, right, edge(down, bands, patches))

      job = Job {
        top: edge(down, bands, patches),
        bottom: edge(down + 1, bands, patches),
        left,
        right,
      }

      jobs.push(job)
    }
  }

  jobs
}

// Returns the first patch of a band.
inline fn edge(band: Size, bands: Size, patches: Size) -> Size {
  require band <= bands, 0 < bands <= max_bands

  claim result <= patches and (band > 0 or result == 0) and (band < bands or result == patches)
  claim result == band * patches / bands

  band * patches / bands
}

// Roughly how long a job takes, in quads.
fn Job.cost(self, table: Table) -> F64 {
  proved require @right <= table.patch_count()

  var cost = 0.0
  for across in @left..@right {
    for down in @top..min(@bottom, across + 1) {
      tile = table.tile(down, across)
      for at, layer in tile.layers {
        leaves = 3 * layer.byte_codes.size + 4 * layer.word_codes.size + 2 * layer.shaded_codes.size
        cost += F64(leaves + layer.quads.size)
          * if tile.endings[at] is :in_halves { 2.0 } else { 1.0 }
      }
    }
  }

  cost
}

pub fn Plan.bytes(self) -> Size { 32 * @jobs.size }

// What a job found for the leaves of each of its patches. A list is empty if it found nothing.
type Found { rows: List<List<Sums>>, columns: List<List<Sums>> }

// The sum, over all slots, of their exchange with one slot in quanta, times their level.
pub spec fn weighed(table: Table, slot: Int, levels: [Levels]) -> Int {
  opaque

  range_list(0, levels.size).sum(from => leaf_weighed(table, slot, from, levels[from]))
}

pub spec fn leaf_weighed(table: Table, slot: Int, from: Int, levels: Levels) -> Int {
  opaque

  gains.leaf_dot(levels, m => table.quanta(slot, from * leaf_size + m))
}

// Returns that sum for every slot, leaf by leaf.
internal fn multiply(table: Table, plan: Plan, levels: [Levels]) -> List<Sums> {
  proved require plan.suits(table), levels.size == table.leaf_count()

  claim result.size == levels.size
  claim every leaf, sums in result { is_product(sums, leaf, table, levels) }

  digits = cut(levels)
  proof unfold plan.suits(table)

  // With `parallel.map` here, an importer's proofs couldn't meet the `proved require` of `run`.
  found = parallel.filled_by(plan.jobs.size, at => plan.jobs[at].run(table, levels, digits))
  prove every at, job in plan.jobs { found[at].is_for(job, table, levels) }
  var received = List.filled(levels.size, Sums.zeros())
  parallel.parts(edit received, table.starts, (patch, edit sums) => {
    invariant received.size == levels.size
    invariant every leaf in 0..received.size {
      if leaf < table.starts[patch] {
        is_product(received[leaf], leaf, table, levels)
      } else {
        is_zero(received[leaf])
      }
    }

    gather(edit sums, patch, plan, found, table, levels)
  })

  received
}

// The sums are right for each of a leaf's slots, modulo 2^128.
pub spec fn is_product(sums: Sums, leaf: Int, table: Table, levels: [Levels]) -> Bool {
  opaque

  every k in 0..leaf_size {
    agree_wide(sums.value(k), weighed(table, leaf * leaf_size + k, levels))
  }
}

// Adds up what the jobs found for one patch.
fn gather(
  edit sums: [Sums],
  patch: Size,
  plan: Plan,
  found: [Found],
  table: Table,
  levels: [Levels],
) {
  // If this were a `proved require`, `multiply` could only meet it by its parallel loop's
  // invariant, and an importer couldn't prove that it never panics.
  spec was_clear = (old sums).all(leaf => is_zero(leaf))

  proved require plan.suits(table), levels.size == table.leaf_count(), patch < table.patch_count()
  proved require sums.size == size_of(table, patch)
  proved require found.size == plan.jobs.size,
    every at, job in plan.jobs { found[at].is_for(job, table, levels) }

  claim if was_clear {
    every leaf in table.starts[patch]..table.starts[patch + 1] {
      is_product(sums[leaf - table.starts[patch]], leaf, table, levels)
    }
  }

  for at, job in plan.jobs {
    // The sums hold just what the jobs so far found.
    invariant if was_clear { has_jobs(sums, plan.jobs, at, patch, table, levels) }

    spec before = sums
    if job.top <= patch < job.bottom { merge(edit sums, found[at].rows[patch - job.top]) }
    spec between = sums
    if job.left <= patch < job.right { merge(edit sums, found[at].columns[patch - job.left]) }
    proof if was_clear {
      job_is_gathered(sums, between, before, plan.jobs, at, found[at], patch, table, levels)
    }
  }

  proof if was_clear { jobs_make_product(sums, plan, patch, table, levels) }
}

simd fn merge(edit sums: [Sums], others: [Sums]) {
  proved require others.size <= sums.size

  claim is_merged(sums, old sums, others)

  for leaf, other in others { sums[leaf].merge(other) }
}

simd fn cut(levels: [Levels]) -> List<Digits> {
  claim result.size == levels.size and every at, leaf in levels { result[at].levels == leaf }

  var digits = List<Digits>()
  digits.reserve_exact(levels.size)
  for leaf in levels { digits.push(Digits.of(leaf)) }
  digits
}

fn Job.run(self, table: Table, levels: [Levels], digits: [Digits]) -> Found {
  proved require @bottom <= table.patch_count(), @right <= table.patch_count()
  proved require levels.size == table.leaf_count() == digits.size,
    every at, leaf in levels { digits[at].levels == leaf }

  claim result.is_for(self, table, levels)

  var found = Found {
    rows: List.filled(@bottom - @top, []),
    columns: List.filled(@right - @left, []),
  }

  var to_rows = Pending.new(), to_columns = Pending.new()
  proof nothing_is_found(found, self, table, levels)
  for across in @left..@right {
    invariant to_rows.is_clear()
      and to_columns.is_clear()
      and found.is_at(self, @top, across, table, levels)

    for down in @top..@bottom {
      invariant to_rows.is_clear()
        and to_columns.is_clear()
        and found.is_at(self, down, across, table, levels)

      spec before = found
      proof sizes_are_found(found, self, down, across, table, levels)
      if down <= across and not table.tile(down, across).layers.is_empty() {
        later = @quads_after(table, down, across)
        edit row_sums = found.rows[down - @top]
        edit column_sums = found.columns[across - @left]
        add_tile(
          table,
          down,
          across,
          later,
          levels,
          digits,
          edit to_rows,
          edit to_columns,
          edit row_sums,
          edit column_sums,
        )
      } else {
        proof empty_tile_is_added(
          found.rows[down - @top],
          found.columns[across - @left],
          table,
          down,
          across,
          levels,
        )
      }

      proof one_more_tile(found, before, self, down, across, table, levels)
    }
  }

  found
}

inline fn add_tile(
  table: Table,
  down: Size,
  across: Size,
  later: [Quad],
  levels: [Levels],
  digits: [Digits],
  edit to_rows: Pending,
  edit to_columns: Pending,
  edit row_sums: List<Sums>,
  edit column_sums: List<Sums>,
) {
  proved require down <= across < table.patch_count(), to_rows.is_clear(), to_columns.is_clear()
  proved require levels.size == table.leaf_count() == digits.size,
    every at, leaf in levels { digits[at].levels == leaf }
  proved require row_sums.size <= size_of(table, down), column_sums.size <= size_of(table, across)

  claim to_rows.is_clear() and to_columns.is_clear()
  claim has_part(row_sums, old row_sums, :rows, down, across, table, levels)
  claim has_part(column_sums, old column_sums, :columns, across, down, table, levels)

  (rows, columns) = (patch_in(table, down, levels, digits), patch_in(table, across, levels, digits))
  row_sums.grow_to(rows.levels.size, Sums.zeros())
  column_sums.grow_to(columns.levels.size, Sums.zeros())
  prove every leaf in 0..column_sums.size {
    every k in 0..leaf_size {
      sum_in(column_sums, leaf, k) == sum_in(old column_sums, leaf, k)
    }
  }

  passes.add_tile(
    table.tile(down, across),
    later,
    rows,
    columns,
    edit to_rows,
    edit to_columns,
    edit row_sums,
    edit column_sums,
  )
}

inline fn patch_in(table: Table, patch: Size, levels: [Levels], digits: [Digits]) -> Patch {
  proved require patch < table.patch_count(), levels.size == table.leaf_count() == digits.size
  proved require every at, leaf in levels { digits[at].levels == leaf }

  claim result.is_valid()
    and result.levels == levels_in(table, patch, levels)
    and result.levels.size == size_of(table, patch)

  (start, end) = (table.starts[patch], table.starts[patch + 1])
  Patch { levels: levels[start..end], digits: digits[start..end] }
}

// Returns the first quads after a tile's, if the job comes to any in that column or the next.
fn Job.quads_after(self, table: Table, row: Size, column: Size) -> [Quad] {
  proved require @right <= table.patch_count()

  for across in column..min(column + 2, @right) {
    for down in (if across == column { row + 1 } else { @top })..min(@bottom, across + 1) {
      if passes.first_quads(table.tile(down, across).layers) is some(quads) { return quads }
    }
  }

  []
}
