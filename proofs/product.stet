part of product

// Sharing out the tiles.

// The jobs have each tile once if it's before column `left`, or before `right` and above `bottom`.
spec fn are_dealt(jobs: [Job], patches: Int, left: Int, right: Int, bottom: Int) -> Bool {
  every column in 0..patches {
    every row in 0..column + 1 {
      jobs.count(job => job.has(row, column))
        == Int(column < left or (column < right and row < bottom))
    }
  }
}

// What one job finds.

spec fn size_of(table: Table, patch: Int) -> Int {
  if 0 <= patch < table.patch_count() { table.starts[patch + 1] - table.starts[patch] } else { 0 }
}

spec fn levels_in(table: Table, patch: Int, levels: [Levels]) -> [Levels] {
  if not (0 <= patch < table.patch_count() and table.starts[patch + 1] <= levels.size) { return [] }
  levels[table.starts[patch]..table.starts[patch + 1]]
}

// What a target in one patch receives from another, through the tile that has it on that side.
spec fn part(target: Target, patch: Int, other: Int, table: Table, levels: [Levels]) -> Int {
  opaque

  tile = if target.side is :rows {
    table.tile_at(patch, other)
  } else {
    table.tile_at(other, patch)
  }

  gains.tile_gain(tile.layers, target, levels_in(table, other, levels))
}

// The same from a range of patches.
spec fn parts(
  target: Target,
  patch: Int,
  start: Int,
  end: Int,
  table: Table,
  levels: [Levels],
) -> Int {
  decreases end - start

  if end <= start { return 0 }
  parts(target, patch, start, end - 1, table, levels) + part(target, patch, end - 1, table, levels)
}

spec fn has_part(
  sums: [Sums],
  before: [Sums],
  side: Side,
  patch: Int,
  other: Int,
  table: Table,
  levels: [Levels],
) -> Bool {
  opaque

  sums.size <= size_of(table, patch) and every leaf in 0..size_of(table, patch) {
    every k in 0..leaf_size {
      agree_wide(
        sum_in(sums, leaf, k),
        sum_in(before, leaf, k) + part(Target { side, leaf, k }, patch, other, table, levels),
      )
    }
  }
}

spec fn has_parts(
  sums: [Sums],
  side: Side,
  patch: Int,
  start: Int,
  end: Int,
  table: Table,
  levels: [Levels],
) -> Bool {
  opaque

  sums.size <= size_of(table, patch) and every leaf in 0..size_of(table, patch) {
    every k in 0..leaf_size {
      agree_wide(
        sum_in(sums, leaf, k),
        parts(Target { side, leaf, k }, patch, start, end, table, levels),
      )
    }
  }
}

// A job has done its columns before `across`, and that column's tiles above `down`.
spec fn Found.is_at(
  self,
  job: Job,
  down: Int,
  across: Int,
  table: Table,
  levels: [Levels],
) -> Bool {
  opaque

  @rows.size == job.bottom - job.top
    and @columns.size == job.right - job.left
    and (every at, sums in @rows {
      has_parts(
        sums,
        :rows,
        job.top + at,
        job.left,
        if job.top + at < down { across + 1 } else { across },
        table,
        levels,
      )
    })
    and every at, sums in @columns {
      column = job.left + at
      has_parts(
        sums,
        :columns,
        column,
        job.top,
        if column < across { job.bottom } else if column == across { down } else { job.top },
        table,
        levels,
      )
    }
}

spec fn Found.is_for(self, job: Job, table: Table, levels: [Levels]) -> Bool {
  claim if result {
    @rows.size == job.bottom - job.top and @columns.size == job.right - job.left
  }

  claim if result {
    every at, sums in @rows { sums.size <= size_of(table, job.top + at) }
  }

  claim if result {
    every at, sums in @columns { sums.size <= size_of(table, job.left + at) }
  }

  @is_at(job, job.top, job.right, table, levels)
}

proof fn nothing_is_found(found: Found, job: Job, table: Table, levels: [Levels]) {
  require found.rows.size == job.bottom - job.top, found.columns.size == job.right - job.left
  require found.rows.all(sums => sums.is_empty()), found.columns.all(sums => sums.is_empty())

  claim found.is_at(job, job.top, job.left, table, levels)
}

proof fn sizes_are_found(
  found: Found,
  job: Job,
  down: Int,
  across: Int,
  table: Table,
  levels: [Levels],
) {
  require found.is_at(job, down, across, table, levels), job.has(down, across)

  claim found.rows.size == job.bottom - job.top and found.columns.size == job.right - job.left
  claim found.rows[down - job.top].size <= size_of(table, down)
    and found.columns[across - job.left].size <= size_of(table, across)
}

proof fn empty_tile_is_added(
  row_sums: [Sums],
  column_sums: [Sums],
  table: Table,
  down: Int,
  across: Int,
  levels: [Levels],
) {
  require table.tile_at(down, across).layers.is_empty(),
    row_sums.size <= size_of(table, down),
    column_sums.size <= size_of(table, across)

  claim has_part(row_sums, row_sums, :rows, down, across, table, levels)
  claim has_part(column_sums, column_sums, :columns, across, down, table, levels)
}

proof fn one_more_part(
  sums: [Sums],
  before: [Sums],
  side: Side,
  patch: Int,
  start: Int,
  end: Int,
  table: Table,
  levels: [Levels],
) {
  require start <= end,
    has_parts(before, side, patch, start, end, table, levels),
    has_part(sums, before, side, patch, end, table, levels)

  claim has_parts(sums, side, patch, start, end + 1, table, levels)
}

proof fn one_more_tile(
  found: Found,
  before: Found,
  job: Job,
  down: Int,
  across: Int,
  table: Table,
  levels: [Levels],
) {
  spec row = down - job.top
  spec column = across - job.left

  require before.is_at(job, down, across, table, levels), job.has(down, across)
  require found.rows.size == before.rows.size == job.bottom - job.top,
    found.columns.size == before.columns.size == job.right - job.left
  require every at, sums in found.rows { at == row or identical(sums, before.rows[at]) }
  require every at, sums in found.columns { at == column or identical(sums, before.columns[at]) }
  require has_part(found.rows[row], before.rows[row], :rows, down, across, table, levels)
  require has_part(
    found.columns[column],
    before.columns[column],
    :columns,
    across,
    down,
    table,
    levels,
  )

  claim found.is_at(job, down + 1, across, table, levels)

  one_more_part(found.rows[row], before.rows[row], :rows, down, job.left, across, table, levels)
  one_more_part(
    found.columns[column],
    before.columns[column],
    :columns,
    across,
    job.top,
    down,
    table,
    levels,
  )
}

// Adding up the jobs.

spec fn is_zero(sums: Sums) -> Bool {
  every k in 0..leaf_size { sums.value(k) == 0 }
}

spec fn is_merged(sums: [Sums], before: [Sums], others: [Sums]) -> Bool {
  opaque

  every leaf in 0..sums.size {
    every k in 0..leaf_size {
      agree_wide(sum_in(sums, leaf, k), sum_in(before, leaf, k) + sum_in(others, leaf, k))
    }
  }
}

spec fn job_part(job: Job, target: Target, patch: Int, table: Table, levels: [Levels]) -> Int {
  if target.side is :rows {
    if job.top <= patch < job.bottom {
      parts(target, patch, job.left, job.right, table, levels)
    } else {
      0
    }
  } else {
    if job.left <= patch < job.right {
      parts(target, patch, job.top, job.bottom, table, levels)
    } else {
      0
    }
  }
}

spec fn jobs_part(
  jobs: [Job],
  count: Int,
  target: Target,
  patch: Int,
  table: Table,
  levels: [Levels],
) -> Int {
  if not (0 < count <= jobs.size) { return 0 }
  jobs_part(jobs, count - 1, target, patch, table, levels)
    + job_part(jobs[count - 1], target, patch, table, levels)
}

spec fn has_jobs(
  sums: [Sums],
  jobs: [Job],
  count: Int,
  patch: Int,
  table: Table,
  levels: [Levels],
) -> Bool {
  every leaf in 0..sums.size {
    every k in 0..leaf_size {
      agree_wide(
        sum_in(sums, leaf, k),
        jobs_part(jobs, count, Target { side: :rows, leaf, k }, patch, table, levels)
          + jobs_part(jobs, count, Target { side: :columns, leaf, k }, patch, table, levels),
      )
    }
  }
}

proof fn job_is_gathered(
  sums: [Sums],
  between: [Sums],
  before: [Sums],
  jobs: [Job],
  at: Int,
  found: Found,
  patch: Int,
  table: Table,
  levels: [Levels],
) {
  spec job = jobs[at]

  require 0 <= at < jobs.size,
    found.is_for(job, table, levels),
    sums.size == between.size == before.size == size_of(table, patch)
  require has_jobs(before, jobs, at, patch, table, levels)
  require if job.top <= patch < job.bottom {
    is_merged(between, before, found.rows[patch - job.top])
  } else {
    between == before
  }

  require if job.left <= patch < job.right {
    is_merged(sums, between, found.columns[patch - job.left])
  } else {
    sums == between
  }

  claim has_jobs(sums, jobs, at + 1, patch, table, levels)

  unfold found.is_at(job, job.top, job.right, table, levels)
  if job.top <= patch < job.bottom {
    unfold has_parts(found.rows[patch - job.top], :rows, patch, job.left, job.right, table, levels)
    unfold is_merged(between, before, found.rows[patch - job.top])
  }

  prove every leaf in 0..sums.size {
    every k in 0..leaf_size {
      agree_wide(
        sum_in(between, leaf, k),
        sum_in(before, leaf, k)
          + job_part(job, Target { side: :rows, leaf, k }, patch, table, levels),
      )
    }
  }

  if job.left <= patch < job.right {
    unfold has_parts(
      found.columns[patch - job.left],
      :columns,
      patch,
      job.top,
      job.bottom,
      table,
      levels,
    )
    unfold is_merged(sums, between, found.columns[patch - job.left])
  }

  prove every leaf in 0..sums.size {
    every k in 0..leaf_size {
      agree_wide(
        sum_in(sums, leaf, k),
        sum_in(between, leaf, k)
          + job_part(job, Target { side: :columns, leaf, k }, patch, table, levels),
      )
    }
  }
}

// How many of the first `count` jobs have the tile that gives a target its part from a patch.
spec fn times(jobs: [Job], count: Int, side: Side, patch: Int, other: Int) -> Int {
  opaque

  if not (0 <= count <= jobs.size) { return 0 }
  if side is :rows {
    jobs[..count].count(job => job.has(patch, other))
  } else {
    jobs[..count].count(job => job.has(other, patch))
  }
}

// The parts from the patches before `end`, each counted as often as the jobs have it.
spec fn counted(
  jobs: [Job],
  count: Int,
  target: Target,
  patch: Int,
  end: Int,
  table: Table,
  levels: [Levels],
) -> Int {
  if end <= 0 { return 0 }
  counted(jobs, count, target, patch, end - 1, table, levels)
    + times(jobs, count, target.side, patch, end - 1) * part(target, patch, end - 1, table, levels)
}

proof fn one_more_count(
  jobs: [Job],
  count: Int,
  target: Target,
  patch: Int,
  end: Int,
  table: Table,
  levels: [Levels],
) {
  spec job = jobs[count - 1]

  require 0 < count <= jobs.size, end >= 0
  decreases end

  claim counted(jobs, count, target, patch, end, table, levels)
    == counted(jobs, count - 1, target, patch, end, table, levels)
      + if target.side is :rows {
        if job.top <= patch < job.bottom {
          parts(target, patch, job.left, min(job.right, end), table, levels)
        } else {
          0
        }
      } else {
        if job.left <= patch < job.right {
          parts(target, patch, job.top, min(job.bottom, end), table, levels)
        } else {
          0
        }
      }

  if end > 0 {
    one_more_count(jobs, count, target, patch, end - 1, table, levels)
  }
}

proof fn jobs_are_counted(
  jobs: [Job],
  count: Int,
  target: Target,
  patch: Int,
  table: Table,
  levels: [Levels],
) {
  require 0 <= count <= jobs.size,
    jobs.all(job => job.bottom <= table.patch_count() and job.right <= table.patch_count())
  decreases count

  claim jobs_part(jobs, count, target, patch, table, levels)
    == counted(jobs, count, target, patch, table.patch_count(), table, levels)

  if count > 0 {
    jobs_are_counted(jobs, count - 1, target, patch, table, levels)
    one_more_count(jobs, count, target, patch, table.patch_count(), table, levels)
  }
}

proof fn each_counts_once(
  plan: Plan,
  target: Target,
  patch: Int,
  end: Int,
  table: Table,
  levels: [Levels],
) {
  require plan.suits(table), 0 <= patch < table.patch_count(), 0 <= end <= table.patch_count()
  decreases end

  claim counted(plan.jobs, plan.jobs.size, target, patch, end, table, levels)
    == parts(target, patch, 0, end, table, levels)

  if end > 0 {
    each_counts_once(plan, target, patch, end - 1, table, levels)
    if (if target.side is :rows { end - 1 < patch } else { patch < end - 1 }) {
      prove part(target, patch, end - 1, table, levels) == 0
    }
  }
}

proof fn jobs_make_product(sums: [Sums], plan: Plan, patch: Int, table: Table, levels: [Levels]) {
  require plan.suits(table),
    levels.size == table.leaf_count(),
    0 <= patch < table.patch_count(),
    sums.size == size_of(table, patch)
  require has_jobs(sums, plan.jobs, plan.jobs.size, patch, table, levels)

  claim every leaf in table.starts[patch]..table.starts[patch + 1] {
    is_product(sums[leaf - table.starts[patch]], leaf, table, levels)
  }

  prove every leaf in 0..sums.size {
    every k in 0..leaf_size {
      agree_wide(
        sums[leaf].value(k),
        weighed(table, (table.starts[patch] + leaf) * leaf_size + k, levels),
      )
    }
  } by {
    jobs_give_slot(plan, patch, leaf, k, table, levels)
  }
}

proof fn jobs_give_slot(plan: Plan, patch: Int, leaf: Int, k: Int, table: Table, levels: [Levels]) {
  spec as_row = Target { side: :rows, leaf, k }
  spec as_column = Target { side: :columns, leaf, k }

  require plan.suits(table), levels.size == table.leaf_count(), 0 <= patch < table.patch_count()
  require 0 <= leaf < size_of(table, patch), 0 <= k < leaf_size

  claim jobs_part(plan.jobs, plan.jobs.size, as_row, patch, table, levels)
      + jobs_part(plan.jobs, plan.jobs.size, as_column, patch, table, levels)
    == weighed(table, (table.starts[patch] + leaf) * leaf_size + k, levels)

  jobs_are_counted(plan.jobs, plan.jobs.size, as_row, patch, table, levels)
  jobs_are_counted(plan.jobs, plan.jobs.size, as_column, patch, table, levels)
  each_counts_once(plan, as_row, patch, table.patch_count(), table, levels)
  each_counts_once(plan, as_column, patch, table.patch_count(), table, levels)
  parts_are_weighed(patch, leaf, k, table.patch_count(), table, levels)
}

// From tiles to the whole table.

proof fn parts_are_weighed(
  patch: Int,
  leaf: Int,
  k: Int,
  end: Int,
  table: Table,
  levels: [Levels],
) {
  spec slot = (table.starts[patch] + leaf) * leaf_size + k

  require levels.size == table.leaf_count(),
    0 <= patch < table.patch_count(),
    0 <= end <= table.patch_count()
  require 0 <= leaf < size_of(table, patch), 0 <= k < leaf_size
  decreases end

  claim parts(Target { side: :rows, leaf, k }, patch, 0, end, table, levels)
      + parts(Target { side: :columns, leaf, k }, patch, 0, end, table, levels)
    == range_list(0, table.starts[end]).sum(from => leaf_weighed(table, slot, from, levels[from]))

  if end > 0 {
    parts_are_weighed(patch, leaf, k, end - 1, table, levels)
    (other, start, own) = (end - 1, table.starts[end - 1], levels_in(table, end - 1, levels))
    (across, down) = (table.tile_at(patch, other).layers, table.tile_at(other, patch).layers)
    (as_row, as_column) = (Target { side: :rows, leaf, k }, Target { side: :columns, leaf, k })
    gains.layers_add_up(across, across.size, as_row, own)
    gains.layers_add_up(down, down.size, as_column, own)
    prove across[..across.size] == across and down[..down.size] == down
    prove every from in 0..own.size {
      leaf_weighed(table, slot, start + from, levels[start + from])
        == gains.quanta_gain(across, as_row, from, own[from])
          + gains.quanta_gain(down, as_column, from, own[from])
    } by {
      leaves_are_weighed(patch, leaf, k, other, from, table, own[from])
    }

    prove every count in 0..own.size + 1 {
      range_list(0, start + count).sum(from => leaf_weighed(table, slot, from, levels[from]))
        == range_list(0, start).sum(from => leaf_weighed(table, slot, from, levels[from]))
          + range_list(0, count).sum(from => gains.quanta_gain(across, as_row, from, own[from]))
          + range_list(0, count).sum(from => gains.quanta_gain(down, as_column, from, own[from]))
    }

    unfold part(as_row, patch, other, table, levels)
    unfold part(as_column, patch, other, table, levels)
  }
}

proof fn leaves_are_weighed(
  patch: Int,
  leaf: Int,
  k: Int,
  other: Int,
  from: Int,
  table: Table,
  levels: Levels,
) {
  spec slot = (table.starts[patch] + leaf) * leaf_size + k

  require 0 <= patch < table.patch_count(), 0 <= other < table.patch_count()
  require 0 <= leaf < size_of(table, patch), 0 <= k < leaf_size, 0 <= from < size_of(table, other)

  claim leaf_weighed(table, slot, table.starts[other] + from, levels)
    == gains.quanta_gain(
      table.tile_at(patch, other).layers,
      Target { side: :rows, leaf, k },
      from,
      levels,
    )
      + gains.quanta_gain(
        table.tile_at(other, patch).layers,
        Target { side: :columns, leaf, k },
        from,
        levels,
      )

  prove every m in 0..leaf_size {
    table.quanta(slot, (table.starts[other] + from) * leaf_size + m)
      == format.quanta_of(
        table.tile_at(patch, other).layers,
        Target { side: :rows, leaf, k }.cell(from, m),
      )
        + format.quanta_of(
          table.tile_at(other, patch).layers,
          Target { side: :columns, leaf, k }.cell(from, m),
        )
  }
}
