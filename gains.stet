// What multiplying by a layer means, for the claims on the product. None of this is compiled.

import ./digits { Levels, sixteen }
import ./format { Cell, Kind, Layer, Side }
import ./grouping { leaf_size }

// A surface that receives a sum: one of a tile's rows or one of its columns.
pub spec data Target { side: Side, leaf: Int, k: Int }

// The entry between a target and a surface on the other side.
pub spec fn Target.cell(self, from: Int, m: Int) -> Cell {
  if @side is :rows {
    Cell { row: @leaf, i: @k, column: from, j: m }
  } else {
    Cell { row: from, i: m, column: @leaf, j: @k }
  }
}

pub spec fn other(side: Side) -> Side {
  if side is :rows { :columns } else { :rows }
}

// The sum, over one leaf's surfaces, of an entry times a level.
pub spec fn leaf_dot(levels: Levels, entry: fn(Int) -> Int) -> Int {
  sixteen(m => entry(m) * level_at(levels, m))
}

pub spec fn level_at(levels: Levels, m: Int) -> Int {
  if 0 <= m < leaf_size { levels[m] } else { 0 }
}

// The sum, over all the surfaces on the other side, of their entry in units times their level.
pub spec fn gain(layer: Layer, target: Target, levels: [Levels]) -> Int {
  opaque

  range_list(0, levels.size).sum(from => leaf_gain(layer, target, from, levels[from]))
}

pub spec fn leaf_gain(layer: Layer, target: Target, from: Int, levels: Levels) -> Int {
  opaque

  leaf_dot(levels, m => layer.units(target.cell(from, m)))
}

// The same for one block.
pub spec fn block_gain(layer: Layer, kind: Kind, at: Int, target: Target, levels: [Levels]) -> Int {
  opaque

  range_list(0, levels.size)
    .sum(from => block_leaf_gain(layer, kind, at, target, from, levels[from]))
}

pub spec fn block_leaf_gain(
  layer: Layer,
  kind: Kind,
  at: Int,
  target: Target,
  from: Int,
  levels: Levels,
) -> Int {
  opaque

  leaf_dot(levels, m => layer.block_units(kind, at, target.cell(from, m)))
}

// The same for the first `count` blocks of one kind.
pub spec fn gain_before(
  layer: Layer,
  kind: Kind,
  count: Int,
  target: Target,
  levels: [Levels],
) -> Int {
  if count <= 0 { return 0 }
  gain_before(layer, kind, count - 1, target, levels)
    + block_gain(layer, kind, count - 1, target, levels)
}

// The blocks' gains add up to the layer's.
pub proof fn blocks_add_up(layer: Layer, target: Target, levels: [Levels]) {
  claim gain(layer, target, levels)
    == gain_before(layer, :bytes, layer.count(:bytes), target, levels)
      + gain_before(layer, :words, layer.count(:words), target, levels)
      + gain_before(layer, :shaded, layer.count(:shaded), target, levels)
      + gain_before(layer, :patterns, layer.count(:patterns), target, levels)

  kind_adds_up(layer, :bytes, layer.count(:bytes), target, levels)
  kind_adds_up(layer, :words, layer.count(:words), target, levels)
  kind_adds_up(layer, :shaded, layer.count(:shaded), target, levels)
  kind_adds_up(layer, :patterns, layer.count(:patterns), target, levels)
  prove every from in 0..levels.size {
    leaf_gain(layer, target, from, levels[from])
      == kind_leaf_gain(layer, :bytes, layer.count(:bytes), target, from, levels[from])
        + kind_leaf_gain(layer, :words, layer.count(:words), target, from, levels[from])
        + kind_leaf_gain(layer, :shaded, layer.count(:shaded), target, from, levels[from])
        + kind_leaf_gain(layer, :patterns, layer.count(:patterns), target, from, levels[from])
  } by {
    kinds_add_up(layer, target, from, levels[from])
  }
}

spec fn kind_leaf_gain(
  layer: Layer,
  kind: Kind,
  count: Int,
  target: Target,
  from: Int,
  levels: Levels,
) -> Int {
  opaque

  leaf_dot(levels, m => layer.units_before(kind, count, target.cell(from, m)))
}

proof fn kinds_add_up(layer: Layer, target: Target, from: Int, levels: Levels) {
  claim leaf_gain(layer, target, from, levels)
    == kind_leaf_gain(layer, :bytes, layer.count(:bytes), target, from, levels)
      + kind_leaf_gain(layer, :words, layer.count(:words), target, from, levels)
      + kind_leaf_gain(layer, :shaded, layer.count(:shaded), target, from, levels)
      + kind_leaf_gain(layer, :patterns, layer.count(:patterns), target, from, levels)
}

proof fn kind_adds_up(layer: Layer, kind: Kind, count: Int, target: Target, levels: [Levels]) {
  require count >= 0
  decreases count

  claim gain_before(layer, kind, count, target, levels) == range_list(0, levels.size)
    .sum(from => kind_leaf_gain(layer, kind, count, target, from, levels[from]))

  prove every from in 0..levels.size {
    kind_leaf_gain(layer, kind, count, target, from, levels[from])
      == if count == 0 {
        0
      } else {
        kind_leaf_gain(layer, kind, count - 1, target, from, levels[from])
          + block_leaf_gain(layer, kind, count - 1, target, from, levels[from])
      }
  } by {
    one_more_block(layer, kind, count, target, from, levels[from])
  }

  if count > 0 { kind_adds_up(layer, kind, count - 1, target, levels) }
}

proof fn one_more_block(
  layer: Layer,
  kind: Kind,
  count: Int,
  target: Target,
  from: Int,
  levels: Levels,
) {
  require count >= 0

  claim kind_leaf_gain(layer, kind, count, target, from, levels)
    == if count == 0 {
      0
    } else {
      kind_leaf_gain(layer, kind, count - 1, target, from, levels)
        + block_leaf_gain(layer, kind, count - 1, target, from, levels)
    }
}

// A block of entries only has a gain for one leaf, and from one.
pub proof fn one_leaf_gains(
  layer: Layer,
  kind: Kind,
  at: Int,
  place: format.Place,
  target: Target,
  levels: [Levels],
) {
  spec from = place.leaf(other(target.side))

  require kind is not :patterns,
    0 <= at < layer.count(kind),
    place == layer.place(kind, at),
    from < levels.size

  claim block_gain(layer, kind, at, target, levels)
    == if target.leaf == place.leaf(target.side) {
      block_leaf_gain(layer, kind, at, target, from, levels[from])
    } else {
      0
    }

  prove every leaf in 0..levels.size {
    (leaf == from and target.leaf == place.leaf(target.side))
      or block_leaf_gain(layer, kind, at, target, leaf, levels[leaf]) == 0
  } by {
    uncovered_gains_nothing(layer, kind, at, target, leaf, levels[leaf])
  }

  sum_differs_at(
    range_list(0, levels.size),
    from,
    leaf => block_leaf_gain(layer, kind, at, target, leaf, levels.get(leaf) else [0; leaf_size]),
    _ => 0,
  )
}

pub proof fn uncovered_gains_nothing(
  layer: Layer,
  kind: Kind,
  at: Int,
  target: Target,
  from: Int,
  levels: Levels,
) {
  require 0 <= at < layer.count(kind)

  claim layer.covers(kind, at, target.cell(from, 0).row, target.cell(from, 0).column)
    or block_leaf_gain(layer, kind, at, target, from, levels) == 0
}
