// Multiplies one tile by its patches' levels, with a pass of the kernels for each layer.
//
// The kernels' sums wrap at 64 bits. So each layer gets an ending that moves them into wider sums
// while their true values still fit.

import ./digits { Digits, Level, Levels, levels_of, max_level }
import ./format {
  Bound, Ending, Layer, Leaves, Quad, Shift, Side, Tile, are_below, are_sound, max_leaves,
  max_surface_units, members,
}
import ./gains { Target, gain }
import ./grouping { leaf_size }
import ./kernels { LeafSums, PatchSums, agree, has_layer, sum_at }
import ./sums { Sums, agree_wide, sum_in }

part proofs/passes

// A layer that's multiplied in halves takes this many of the levels' low bits, and then the rest.
const half_bits = 15

// Chooses the quickest ending for each layer that keeps its sums exact. Sums can only be carried
// into a finer unit, so it's best if the coarsest layer comes first.
internal fn prepare(take layers: List<Layer>, rows: Size, columns: Size) -> Tile {
  proved require are_sound(layers, rows, columns)

  claim identical(result.layers, layers) and result.is_ready(rows, columns)

  var endings = List<Ending>(), total = 0
  endings.reserve_exact(layers.size)
  spec var bounds: [Bound] = []
  for at, layer in layers {
    invariant endings.size == at
      and bounds.size == at
      and 0 <= total
      and (at == 0 or total == bounds[at - 1].total)
    invariant every done in 0..at { format.is_safe(layers, endings, bounds, done) }

    own = largest_total(layer)
    bits = if at > 0 { layers[at - 1].shift - layer.shift } else { 64 }
    if 0 <= bits < 64 and own <= max_surface_units and total <= (max_surface_units - own) >> bits {
      prove total <= total * (1 << bits) <= max_surface_units - own
      endings[at - 1] = :carried(u32(bits))
      total = (total << bits) + own
    } else {
      total = own
    }

    endings.push(if own <= max_surface_units { :once } else { :in_halves })
    spec bounds = bounds + [Bound { own, total }]
  }

  Tile { layers, endings, bounds: proof_only(bounds) }
}

// No surface's entries in the layer add up to more than so many units.
pub spec fn is_bounded(layer: Layer, most: Int) -> Bool {
  opaque

  every target: Target { gain(layer, target, gains.ones()) <= most }
}

// Returns the most units that any surface's exchanges in a layer add up to.
fn largest_total(layer: Layer) -> Int {
  proved require gains.is_in_range(layer)

  claim 0 <= result and is_bounded(layer, result)

  ones = [Digits.of([1; leaf_size]); max_leaves]
  var to_rows = [[0; leaf_size]; max_leaves], to_columns = [[0; leaf_size]; max_leaves]
  spec zeros = to_rows
  kernels.add_layer(layer, [], ones, ones, edit to_rows, edit to_columns)
  largest = max(largest_of(to_rows), largest_of(to_columns))
  proof totals_are_exact(layer, to_rows, to_columns, zeros, largest)
  largest
}

fn largest_of(sums: PatchSums) -> Int {
  claim result >= 0 and every leaf in 0..max_leaves {
    every k in 0..leaf_size { sums[leaf][k] <= result }
  }

  var largest = 0
  for leaf in 0..max_leaves {
    for k in 0..leaf_size { largest = max(largest, sums[leaf][k]) }
  }

  largest
}

// The kernels' sums for one side of a tile, and the leaves whose sums may not be zero.
pub type Pending { sums: PatchSums = [[0; leaf_size]; max_leaves], leaves: Leaves = 0 }

pub fn Pending.new() -> Pending {
  claim result.is_clear()

  Pending {}
}

pub spec fn Pending.is_clear(self) -> Bool { @leaves == 0 and @is_tidy() }

// Adds to each surface's sum its exchanges in a tile, in quanta, times the other side's levels.
// `later` has the quads of the next tile that has any, to ask memory for meanwhile.
internal fn add_tile(
  tile: Tile,
  later: [Quad],
  rows: Patch,
  columns: Patch,
  edit to_rows: Pending,
  edit to_columns: Pending,
  edit row_sums: [Sums],
  edit column_sums: [Sums],
) {
  proved require tile.is_ready(rows.levels.size, columns.levels.size),
    to_rows.is_clear(),
    to_columns.is_clear()
  proved require rows.is_valid(),
    columns.is_valid(),
    row_sums.size == rows.levels.size,
    column_sums.size == columns.levels.size

  claim to_rows.is_clear() and to_columns.is_clear()
  claim has_tile(row_sums, old row_sums, tile, :rows, columns.levels)
  claim has_tile(column_sums, old column_sums, tile, :columns, rows.levels)

  // Both sides start with nothing pending.
  proof {
    starts_clear(to_rows, row_sums, tile, :rows, columns.levels)
    starts_clear(to_columns, column_sums, tile, :columns, rows.levels)
  }

  for at, layer in tile.layers {
    // For the rows, what's drained and what's pending add up to the layers so far.
    invariant to_rows.is_at(row_sums, old row_sums, tile, at, :rows, columns.levels)

    // And the same for the columns.
    invariant to_columns.is_at(column_sums, old column_sums, tile, at, :columns, rows.levels)

    spec (rows_before, columns_before) = (to_rows, to_columns)
    spec (row_sums_before, column_sums_before) = (row_sums, column_sums)
    proof may_add(to_rows, row_sums, old row_sums, tile, at, :rows, columns.levels)
    proof may_add(to_columns, column_sums, old column_sums, tile, at, :columns, rows.levels)
    upcoming = first_quads(tile.layers[at + 1..]) else later
    ending = tile.endings[at]
    if ending is :in_halves {
      add_in_halves(
        layer,
        upcoming,
        rows,
        columns,
        edit to_rows,
        edit to_columns,
        edit row_sums,
        edit column_sums,
      )
      proof halves_are_done(
        to_rows,
        row_sums,
        rows_before,
        row_sums_before,
        old row_sums,
        tile,
        at,
        :rows,
        columns.levels,
      )
      proof halves_are_done(
        to_columns,
        column_sums,
        columns_before,
        column_sums_before,
        old column_sums,
        tile,
        at,
        :columns,
        rows.levels,
      )
      continue
    }

    add_pending(layer, upcoming, rows.digits, columns.digits, edit to_rows, edit to_columns)
    spec (rows_added, columns_added) = (to_rows, to_columns)
    proof has_room(to_rows, rows_before, row_sums, old row_sums, tile, at, :rows, columns.levels)
    proof has_room(
      to_columns,
      columns_before,
      column_sums,
      old column_sums,
      tile,
      at,
      :columns,
      rows.levels,
    )
    if ending is :carried(bits) {
      to_rows.raise(bits)
      to_columns.raise(bits)
      proof carry_is_done(
        to_rows,
        rows_added,
        row_sums,
        old row_sums,
        tile,
        at,
        bits,
        :rows,
        columns.levels,
      )
      proof carry_is_done(
        to_columns,
        columns_added,
        column_sums,
        old column_sums,
        tile,
        at,
        bits,
        :columns,
        rows.levels,
      )
    } else {
      to_rows.drain(layer.shift, edit row_sums)
      to_columns.drain(layer.shift, edit column_sums)
      proof drain_is_done(
        to_rows,
        row_sums,
        rows_added,
        row_sums_before,
        old row_sums,
        tile,
        at,
        :rows,
        columns.levels,
      )
      proof drain_is_done(
        to_columns,
        column_sums,
        columns_added,
        column_sums_before,
        old column_sums,
        tile,
        at,
        :columns,
        rows.levels,
      )
    }
  }

  proof ends_clear(to_rows, row_sums, old row_sums, tile, :rows, columns.levels)
  proof ends_clear(to_columns, column_sums, old column_sums, tile, :columns, rows.levels)
}

// One side's sums have gained all that a tile sends them, modulo 2^128.
pub spec fn has_tile(
  sums: [Sums],
  before: [Sums],
  tile: Tile,
  side: Side,
  levels: [Levels],
) -> Bool {
  every leaf in 0..sums.size {
    every k in 0..leaf_size {
      agree_wide(
        sum_in(sums, leaf, k),
        sum_in(before, leaf, k) + gains.tile_gain(tile.layers, Target { side, leaf, k }, levels),
      )
    }
  }
}

// A patch's levels, and the same cut into digits.
pub data Patch { levels: [Levels], digits: [Digits] }

pub spec fn Patch.is_valid(self) -> Bool { levels_of(@digits) == @levels }

// Returns the quads of the first of some layers that has any.
pub inline fn first_quads(layers: [Layer]) -> [Quad]? {
  layer = try layers.first_where(layer => not layer.quads.is_empty())
  layer.quads[..]
}

inline fn add_pending(
  layer: Layer,
  upcoming: [Quad],
  rows: [Digits],
  columns: [Digits],
  edit to_rows: Pending,
  edit to_columns: Pending,
) {
  proved require layer.fits(rows.size, columns.size)
  proved require to_rows.can_add(layer, :rows, levels_of(columns)),
    to_columns.can_add(layer, :columns, levels_of(rows))

  claim to_rows.has_added(old to_rows, layer, :rows, levels_of(columns))
  claim to_columns.has_added(old to_columns, layer, :columns, levels_of(rows))

  kernels.add_layer(layer, upcoming, rows, columns, edit to_rows.sums, edit to_columns.sums)
  to_rows.leaves |= layer.rows
  to_columns.leaves |= layer.columns

  // The kernels' sums are right modulo 2^64, and the true ones fit, so they're exact.
  proof {
    sums_are_exact(to_rows, old to_rows, layer, :rows, levels_of(columns))
    sums_are_exact(to_columns, old to_columns, layer, :columns, levels_of(rows))
  }
}

fn add_in_halves(
  layer: Layer,
  upcoming: [Quad],
  rows: Patch,
  columns: Patch,
  edit to_rows: Pending,
  edit to_columns: Pending,
  edit row_sums: [Sums],
  edit column_sums: [Sums],
) {
  proved require to_rows.is_clear(),
    to_columns.is_clear(),
    gains.is_in_range(layer),
    layer.fits(row_sums.size, column_sums.size)
  proved require row_sums.size == rows.levels.size <= max_leaves,
    column_sums.size == columns.levels.size <= max_leaves

  claim to_rows.is_clear() and to_columns.is_clear()
  claim has_share(row_sums, old row_sums, layer, layer.shift, :rows, columns.levels)
  claim has_share(column_sums, old column_sums, layer, layer.shift, :columns, rows.levels)

  add_half(
    layer,
    upcoming,
    rows,
    columns,
    0,
    edit to_rows,
    edit to_columns,
    edit row_sums,
    edit column_sums,
  )
  spec (low_rows, low_columns) = (row_sums, column_sums)
  add_half(
    layer,
    upcoming,
    rows,
    columns,
    1,
    edit to_rows,
    edit to_columns,
    edit row_sums,
    edit column_sums,
  )
  proof halves_make_whole(row_sums, low_rows, old row_sums, layer, :rows, columns.levels)
  proof halves_make_whole(column_sums, low_columns, old column_sums, layer, :columns, rows.levels)
}

fn add_half(
  layer: Layer,
  upcoming: [Quad],
  rows: Patch,
  columns: Patch,
  half: Half,
  edit to_rows: Pending,
  edit to_columns: Pending,
  edit row_sums: [Sums],
  edit column_sums: [Sums],
) {
  spec shift = layer.shift + half * half_bits

  proved require to_rows.is_clear(),
    to_columns.is_clear(),
    gains.is_in_range(layer),
    layer.fits(row_sums.size, column_sums.size)
  proved require row_sums.size == rows.levels.size <= max_leaves,
    column_sums.size == columns.levels.size <= max_leaves

  claim to_rows.is_clear() and to_columns.is_clear()
  claim has_share(row_sums, old row_sums, layer, shift, :rows, halves_of(columns.levels, half))
  claim has_share(
    column_sums,
    old column_sums,
    layer,
    shift,
    :columns,
    halves_of(rows.levels, half),
  )

  (row_digits, column_digits) = (cut_half(rows.levels, half), cut_half(columns.levels, half))
  proof half_fits(to_rows, layer, :rows, columns.levels, half)
  proof half_fits(to_columns, layer, :columns, rows.levels, half)
  add_pending(layer, upcoming, row_digits, column_digits, edit to_rows, edit to_columns)
  to_rows.drain(layer.shift + half * half_bits, edit row_sums)
  to_columns.drain(layer.shift + half * half_bits, edit column_sums)
}

type Half = Int where 0 <= it < 2

inline fn half_of(levels: Levels, half: Half) -> Levels {
  claim every k in 0..leaf_size {
    result[k] == if half == 0 { levels[k] % (1 << half_bits) } else { levels[k] / (1 << half_bits) }
  }

  var part = [Level(0); leaf_size]
  for k in 0..leaf_size {
    part[k] = if half == 0 { levels[k] & ((1 << half_bits) - 1) } else { levels[k] >> half_bits }
  }

  part
}

simd fn cut_half(levels: [Levels], half: Half) -> List<Digits> {
  claim result.size == levels.size and levels_of(result) == halves_of(levels, half)

  var digits = List<Digits>()
  digits.reserve_exact(levels.size)
  for at, leaf in levels {
    invariant digits.size == at
      and every done in 0..at { digits[done].levels == half_of(levels[done], half) }

    digits.push(Digits.of(half_of(leaf, half)))
  }

  digits
}

// Moves the sums into a job's, as units of 2^shift quanta, and leaves zeros for the next layer.
simd fn Pending.drain(edit self, shift: Int, edit to: [Sums]) {
  require 0 <= shift < 128
  proved require @is_tidy(), are_below(@leaves, to.size), to.size <= max_leaves

  claim @is_clear() and has_drained(to, old to, old self, shift)

  for leaf in members(@leaves) {
    invariant every other in 0..max_leaves {
      @sums[other] == if has_bit(_rest.rest, other) { (old @sums)[other] } else { [0; leaf_size] }
    }

    invariant every other in 0..to.size {
      if has_bit(old @leaves, other) and not has_bit(_rest.rest, other) {
        to[other].has_added((old to)[other], (old @sums)[other], shift)
      } else {
        to[other] == (old to)[other]
      }
    }

    to[leaf].add(@sums[leaf], shift)
    @sums[leaf] = [0; leaf_size]
  }

  @leaves = 0
}

simd fn Pending.raise(edit self, bits: Int) {
  require 0 <= bits < 64
  proved require @is_tidy()

  claim @is_raised(old self, bits)

  for leaf in members(@leaves) {
    invariant every other in 0..max_leaves {
      every k in 0..leaf_size {
        @sums[other][k]
          == if has_bit(_rest.rest, other) {
            (old @sums)[other][k]
          } else {
            (old @sums)[other][k] <<% bits
          }
      }
    }

    @sums[leaf] = raised(@sums[leaf], bits)
  }
}

inline fn raised(sums: LeafSums, bits: Int) -> LeafSums {
  require 0 <= bits < 64

  claim every k in 0..leaf_size { result[k] == sums[k] <<% bits }

  var next = [0; leaf_size]
  for k in 0..leaf_size { next[k] = sums[k] <<% bits }
  next
}
