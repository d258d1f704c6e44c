// What multiplying by a layer means, for the claims on the product. None of this is compiled.

import ./digits { Level, Levels, sixteen }
import ./format { Cell, Kind, Layer, Side, max_leaves, max_units, quanta_of }
import ./grouping { leaf_size }

// A surface that receives a sum: one of a tile's rows or one of its columns.
pub spec data Target { side: Side, leaf: Int, k: Int }

// The entry between a target and a surface on the other side.
pub spec fn Target.cell(self, from: Int, m: Int) -> Cell {
  if @side is :rows {
    Cell { row: @leaf, i: @k, column: from, j: m }
  } else {
    Cell { row: from, i: m, column: @leaf, j: @k }
  }
}

pub spec fn other(side: Side) -> Side {
  if side is :rows { :columns } else { :rows }
}

// The sum, over one leaf's surfaces, of an entry times a level.
pub spec fn leaf_dot(levels: Levels, entry: fn(Int) -> Int) -> Int {
  sixteen(m => entry(m) * level_at(levels, m))
}

pub spec fn level_at(levels: Levels, m: Int) -> Int {
  if 0 <= m < leaf_size { levels[m] } else { 0 }
}

// The sum, over all the surfaces on the other side, of their entry in units times their level.
pub spec fn gain(layer: Layer, target: Target, levels: [Levels]) -> Int {
  opaque

  range_list(0, levels.size).sum(from => leaf_gain(layer, target, from, levels[from]))
}

pub spec fn leaf_gain(layer: Layer, target: Target, from: Int, levels: Levels) -> Int {
  opaque

  leaf_dot(levels, m => layer.units(target.cell(from, m)))
}

// The same for one block.
pub spec fn block_gain(layer: Layer, kind: Kind, at: Int, target: Target, levels: [Levels]) -> Int {
  opaque

  range_list(0, levels.size)
    .sum(from => block_leaf_gain(layer, kind, at, target, from, levels[from]))
}

pub spec fn block_leaf_gain(
  layer: Layer,
  kind: Kind,
  at: Int,
  target: Target,
  from: Int,
  levels: Levels,
) -> Int {
  opaque

  leaf_dot(levels, m => layer.block_units(kind, at, target.cell(from, m)))
}

// The same for the first `count` blocks of one kind.
pub spec fn gain_before(
  layer: Layer,
  kind: Kind,
  count: Int,
  target: Target,
  levels: [Levels],
) -> Int {
  if count <= 0 { return 0 }
  gain_before(layer, kind, count - 1, target, levels)
    + block_gain(layer, kind, count - 1, target, levels)
}

// The blocks' gains add up to the layer's.
pub proof fn blocks_add_up(layer: Layer, target: Target, levels: [Levels]) {
  claim gain(layer, target, levels)
    == gain_before(layer, :bytes, layer.count(:bytes), target, levels)
      + gain_before(layer, :words, layer.count(:words), target, levels)
      + gain_before(layer, :shaded, layer.count(:shaded), target, levels)
      + gain_before(layer, :patterns, layer.count(:patterns), target, levels)

  kind_adds_up(layer, :bytes, layer.count(:bytes), target, levels)
  kind_adds_up(layer, :words, layer.count(:words), target, levels)
  kind_adds_up(layer, :shaded, layer.count(:shaded), target, levels)
  kind_adds_up(layer, :patterns, layer.count(:patterns), target, levels)
  prove every from in 0..levels.size {
    leaf_gain(layer, target, from, levels[from])
      == kind_leaf_gain(layer, :bytes, layer.count(:bytes), target, from, levels[from])
        + kind_leaf_gain(layer, :words, layer.count(:words), target, from, levels[from])
        + kind_leaf_gain(layer, :shaded, layer.count(:shaded), target, from, levels[from])
        + kind_leaf_gain(layer, :patterns, layer.count(:patterns), target, from, levels[from])
  }
}

spec fn kind_leaf_gain(
  layer: Layer,
  kind: Kind,
  count: Int,
  target: Target,
  from: Int,
  levels: Levels,
) -> Int {
  opaque

  leaf_dot(levels, m => layer.units_before(kind, count, target.cell(from, m)))
}

proof fn kind_adds_up(layer: Layer, kind: Kind, count: Int, target: Target, levels: [Levels]) {
  require count >= 0
  decreases count

  claim gain_before(layer, kind, count, target, levels) == range_list(0, levels.size)
    .sum(from => kind_leaf_gain(layer, kind, count, target, from, levels[from]))

  prove every from in 0..levels.size {
    kind_leaf_gain(layer, kind, count, target, from, levels[from])
      == if count == 0 {
        0
      } else {
        kind_leaf_gain(layer, kind, count - 1, target, from, levels[from])
          + block_leaf_gain(layer, kind, count - 1, target, from, levels[from])
      }
  } by {
    one_more_block(layer, kind, count, target, from, levels[from])
  }

  if count > 0 { kind_adds_up(layer, kind, count - 1, target, levels) }
}

proof fn one_more_block(
  layer: Layer,
  kind: Kind,
  count: Int,
  target: Target,
  from: Int,
  levels: Levels,
) {
  require count >= 0

  claim kind_leaf_gain(layer, kind, count, target, from, levels)
    == if count == 0 {
      0
    } else {
      kind_leaf_gain(layer, kind, count - 1, target, from, levels)
        + block_leaf_gain(layer, kind, count - 1, target, from, levels)
    }
}

// A block of entries only has a gain for one leaf, and from one.
pub proof fn one_leaf_gains(
  layer: Layer,
  kind: Kind,
  at: Int,
  place: format.Place,
  target: Target,
  levels: [Levels],
) {
  spec from = place.leaf(other(target.side))

  require kind is not :patterns,
    0 <= at < layer.count(kind),
    place == layer.place(kind, at),
    from < levels.size

  claim block_gain(layer, kind, at, target, levels)
    == if target.leaf == place.leaf(target.side) {
      block_leaf_gain(layer, kind, at, target, from, levels[from])
    } else {
      0
    }

  prove every leaf in 0..levels.size {
    (leaf == from and target.leaf == place.leaf(target.side))
      or block_leaf_gain(layer, kind, at, target, leaf, levels[leaf]) == 0
  } by {
    uncovered_gains_nothing(layer, kind, at, target, leaf, levels[leaf])
  }

  sum_differs_at(
    range_list(0, levels.size),
    from,
    leaf => block_leaf_gain(layer, kind, at, target, leaf, levels.get(leaf) else [0; leaf_size]),
    _ => 0,
  )
}

pub proof fn uncovered_gains_nothing(
  layer: Layer,
  kind: Kind,
  at: Int,
  target: Target,
  from: Int,
  levels: Levels,
) {
  require 0 <= at < layer.count(kind)

  claim layer.covers(kind, at, target.cell(from, 0).row, target.cell(from, 0).column)
    or block_leaf_gain(layer, kind, at, target, from, levels) == 0
}

// A level of one for every surface that a patch can have.
pub spec fn ones() -> [Levels] {
  opaque

  claim result.size == max_leaves and every levels in result { levels == [Level(1); leaf_size] }

  range_list(0, max_leaves).map(_ => [Level(1); leaf_size])
}

pub spec fn is_in_range(layer: Layer) -> Bool {
  opaque

  every cell: Cell { 0 <= layer.units(cell) < max_units }
}

// Since no entry is negative, the gain from ones limits every other.
pub proof fn gain_is_bounded(layer: Layer, target: Target, levels: [Levels], most: Int) {
  require is_in_range(layer), levels.size <= max_leaves, most >= 0
  require every leaf in levels {
    every m in 0..leaf_size { leaf[m] <= most }
  }

  claim 0 <= gain(layer, target, levels) <= most * gain(layer, target, ones())
  claim gain(layer, target, levels) <= most * max_leaves * leaf_size * max_units

  mine = range_list(0, levels.size).map(from => leaf_gain(layer, target, from, levels[from]))
  plain = range_list(0, max_leaves).map(from => leaf_gain(layer, target, from, ones()[from]))
  prove every from in 0..max_leaves { 0 <= plain[from] <= leaf_size * max_units } by {
    leaf_gain_is_bounded(layer, target, from, ones()[from], 1)
  }

  prove every from in 0..levels.size { 0 <= mine[from] <= most * plain[from] } by {
    leaf_gain_is_bounded(layer, target, from, levels[from], most)
  }

  prove gain(layer, target, levels) == mine.sum() and gain(layer, target, ones()) == plain.sum()
  sums_are_ordered(mine, plain, most, leaf_size * max_units)
}

proof fn sums_are_ordered(xs: [Int], ys: [Int], factor: Int, most: Int) {
  require xs.size <= ys.size == max_leaves, factor >= 0
  require every at in 0..xs.size { 0 <= xs[at] <= factor * ys[at] },
    every y in ys { 0 <= y <= most }

  claim 0 <= xs.sum() <= factor * ys.sum() <= factor * max_leaves * most

  prove every n in 0..xs.size + 1 { 0 <= xs[..n].sum() <= factor * ys[..n].sum() }
  prove every n in 0..ys.size + 1 { ys[..n].sum() <= n * most }
}

proof fn leaf_gain_is_bounded(layer: Layer, target: Target, from: Int, levels: Levels, most: Int) {
  require is_in_range(layer), every m in 0..leaf_size { levels[m] <= most }

  spec plain = leaf_gain(layer, target, from, [Level(1); leaf_size])

  claim 0 <= leaf_gain(layer, target, from, levels) <= most * plain
    and 0 <= plain <= leaf_size * max_units

  prove every m in 0..leaf_size {
    units = layer.units(target.cell(from, m))
    0 <= units < max_units and 0 <= units * level_at(levels, m) <= most * units
  }
}

pub proof fn outside_gains_nothing(layer: Layer, target: Target, levels: [Levels]) {
  spec leaves = if target.side is :rows { layer.rows } else { layer.columns }

  claim (has_bit(leaves, target.leaf) and 0 <= target.k < leaf_size)
    or gain(layer, target, levels) == 0

  if not (has_bit(leaves, target.leaf) and 0 <= target.k < leaf_size) {
    prove every from in 0..levels.size {
      every m in 0..leaf_size { layer.units(target.cell(from, m)) == 0 }
    } by {
      format.nothing_outside(layer, target.cell(from, m))
    }

    prove every from in 0..levels.size { leaf_gain(layer, target, from, levels[from]) == 0 }
  }
}

pub proof fn gain_is_linear(
  layer: Layer,
  target: Target,
  levels: [Levels],
  low: [Levels],
  high: [Levels],
  factor: Int,
) {
  require low.size == levels.size, high.size == levels.size
  require every from in 0..levels.size {
    every m in 0..leaf_size { levels[from][m] == low[from][m] + factor * high[from][m] }
  }

  claim gain(layer, target, levels) == gain(layer, target, low) + factor * gain(layer, target, high)

  leaves = range_list(0, levels.size)
  sums_combine(
    leaves.map(from => leaf_gain(layer, target, from, levels[from])),
    leaves.map(from => leaf_gain(layer, target, from, low[from])),
    leaves.map(from => leaf_gain(layer, target, from, high[from])),
    factor,
  )
}

proof fn sums_combine(all: [Int], rest: [Int], xs: [Int], factor: Int) {
  require rest.size == all.size,
    xs.size == all.size,
    every at in 0..all.size { all[at] == rest[at] + factor * xs[at] }

  claim all.sum() == rest.sum() + factor * xs.sum()
}

// The gains of a tile's first `count` layers, in quanta.
pub spec fn layers_gain(layers: [Layer], count: Int, target: Target, levels: [Levels]) -> Int {
  if not (0 < count <= layers.size) { return 0 }
  last = layers[count - 1]
  layers_gain(layers, count - 1, target, levels) + gain(last, target, levels) * (1 << last.shift)
}

pub spec fn tile_gain(layers: [Layer], target: Target, levels: [Levels]) -> Int {
  layers_gain(layers, layers.size, target, levels)
}

// A tile's entries against one leaf, in quanta, times its levels.
pub spec fn quanta_gain(layers: [Layer], target: Target, from: Int, levels: Levels) -> Int {
  opaque

  leaf_dot(levels, m => quanta_of(layers, target.cell(from, m)))
}

// The layers' gains add up to that of the entries which they make together.
pub proof fn layers_add_up(layers: [Layer], count: Int, target: Target, levels: [Levels]) {
  require 0 <= count <= layers.size
  decreases count

  claim layers_gain(layers, count, target, levels) == range_list(0, levels.size)
    .sum(from => quanta_gain(layers[..count], target, from, levels[from]))

  if count == 0 {
    prove every from in 0..levels.size { quanta_gain(layers[..0], target, from, levels[from]) == 0 }
  } else {
    layers_add_up(layers, count - 1, target, levels)
    (last, leaves) = (layers[count - 1], range_list(0, levels.size))
    prove every from in 0..levels.size {
      quanta_gain(layers[..count], target, from, levels[from])
        == quanta_gain(layers[..count - 1], target, from, levels[from])
          + (1 << last.shift) * leaf_gain(last, target, from, levels[from])
    } by {
      one_more_layer(layers, count, target, from, levels[from])
    }

    sums_combine(
      leaves.map(from => quanta_gain(layers[..count], target, from, levels[from])),
      leaves.map(from => quanta_gain(layers[..count - 1], target, from, levels[from])),
      leaves.map(from => leaf_gain(last, target, from, levels[from])),
      1 << last.shift,
    )
  }
}

proof fn one_more_layer(layers: [Layer], count: Int, target: Target, from: Int, levels: Levels) {
  require 0 < count <= layers.size

  spec last = layers[count - 1]

  claim quanta_gain(layers[..count], target, from, levels)
    == quanta_gain(layers[..count - 1], target, from, levels)
      + (1 << last.shift) * leaf_gain(last, target, from, levels)

  prove every cell: Cell {
    quanta_of(layers[..count], cell)
      == quanta_of(layers[..count - 1], cell) + (1 << last.shift) * last.units(cell)
  }
}
