// Chooses which leaves share a block of patterns.
//
// A block can take any row leaves against any column leaves, and not only neighbors. So a few large
// blocks cover what's in full view on one side of a shadow's edge, however that edge runs.

import ./format { LeafNumber, Leaves, max_leaves, max_quads, members, only }

// For each row leaf of a tile, some of its column leaves.
pub type Marks = [Leaves; max_leaves]

pub data Region { rows: Leaves, columns: Leaves }

// Roughly what a product spends on a leaf with a byte for each entry, on a block of patterns, on
// each leaf along a block's two sides, and on each quad of such a leaf.
const leaf_cost = 70
const block_cost = 200
const side_cost = 20
const quad_cost = 14

// What a block is expected to need, before it's tried.
const usual_quads = 2

// What an entry takes, if it's rounded by itself.
pub type EntryBytes = Int where 0 <= it <= 12

type Count = Int where 0 <= it <= max_leaves

// Returns what a region saves as so many quads of patterns, over entries of so many bytes.
fn saving(rows: Count, columns: Count, quads: Count, entry_bytes: EntryBytes) -> Int {
  rows * columns * entry_bytes * leaf_cost
    - block_cost
    - (rows + columns) * (side_cost + quads * quad_cost)
}

// Returns the most quads that a region's patterns can take and still be worth having.
pub fn Region.budget(self, entry_bytes: EntryBytes) -> Size {
  claim result <= max_quads and (result == 0 or (@rows != 0 and @columns != 0))

  (height, width) = (@rows.count_ones(), @columns.count_ones())
  var quads = 0
  while quads < max_quads and saving(height, width, quads + 1, entry_bytes) > 0 { quads += 1 }
  quads
}

pub fn Region.can_split(self) -> Bool { @rows.count_ones() > 1 or @columns.count_ones() > 1 }

// The number of leaves along a region's two sides.
pub spec fn Region.girth(self) -> Int { @rows.count_ones() + @columns.count_ones() }

// Cuts a region's longer side in two. Leaves are in order of position, so each half is compact.
pub fn Region.halves(self) -> [Region; 2] {
  claim if @can_split() {
    result[0].girth() < @girth() and result[1].girth() < @girth()
  }

  if @rows.count_ones() >= @columns.count_ones() {
    upper = upper_half(@rows)
    [Region { ..self, rows: @rows ^ upper }, Region { ..self, rows: upper }]
  } else {
    upper = upper_half(@columns)
    [Region { ..self, columns: @columns ^ upper }, Region { ..self, columns: upper }]
  }
}

fn upper_half(leaves: Leaves) -> Leaves {
  claim (leaves ^ result).count_ones() == leaves.count_ones() / 2
  claim result.count_ones() == leaves.count_ones() - leaves.count_ones() / 2

  var rest = leaves
  for done in 0..leaves.count_ones() / 2 {
    invariant rest.count_ones() == leaves.count_ones() - done and rest & ~leaves == 0

    rest &= rest - 1
  }

  rest
}

pub fn unmark(edit marks: Marks, region: Region) {
  for row in members(region.rows) { marks[row] &= ~region.columns }
}

// Returns a large region that's all marked, or none if it finds none that's likely to save time.
// It keeps adding the row that loses the fewest columns, and takes the best stage of that.
pub fn best_region(marks: Marks, entry_bytes: EntryBytes) -> Region? {
  var best: Region? = none, best_saving = 0
  var region = Region { rows: 0, columns: u64.max_value() }, candidates = u64.max_value()
  for _ in 0..max_leaves {
    var next: LeafNumber = 0, width = 0
    for row in members(candidates) {
      shared = (marks[row] & region.columns).count_ones()
      if shared == 0 { candidates ^= only(row) }
      if shared > width { (next, width) = (row, shared) }
    }

    if width == 0 { break }
    region.columns &= marks[next]
    for row in members(candidates) {
      if marks[row] & region.columns == region.columns { region.rows |= only(row) }
    }

    candidates &= ~region.rows
    found = saving(region.rows.count_ones(), width, usual_quads, entry_bytes)
    if found > best_saving { (best, best_saving) = (region, found) }
  }

  best
}
