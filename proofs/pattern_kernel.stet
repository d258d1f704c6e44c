part of kernels

spec fn are_within(lanes: Lanes, most: Int) -> Bool {
  every k in 0..leaf_size { -most <= lanes[k] <= most }
}

// The sum of one leaf's bytes in a plane, times their levels.
spec fn leaf_total(
  layer: Layer,
  block: Block,
  side: Side,
  plane: Int,
  leaf: Int,
  levels: Levels,
) -> Int {
  opaque

  gains.leaf_dot(levels, m => layer.plane_byte(block, side, plane, leaf, m))
}

// The same for a whole side.
spec fn plane_total(layer: Layer, block: Block, side: Side, plane: Int, levels: [Levels]) -> Int {
  opaque

  range_list(0, levels.size).sum(leaf => leaf_total(layer, block, side, plane, leaf, levels[leaf]))
}

spec fn total_among(
  leaves: Leaves,
  layer: Layer,
  block: Block,
  side: Side,
  plane: Int,
  levels: [Levels],
) -> Int {
  opaque

  range_list(0, levels.size)
    .sum(leaf => member_total(leaves, layer, block, side, plane, leaf, levels))
}

spec fn member_total(
  leaves: Leaves,
  layer: Layer,
  block: Block,
  side: Side,
  plane: Int,
  leaf: Int,
  levels: [Levels],
) -> Int {
  if has_bit(leaves, leaf) and leaf < levels.size {
    leaf_total(layer, block, side, plane, leaf, levels[leaf])
  } else {
    0
  }
}

// What each unit of a plane's byte receives from one side of a block.
spec fn drive(layer: Layer, block: Block, side: Side, plane: Int, levels: [Levels]) -> Int {
  if plane >= 2 * block.wide {
    return plane_total(layer, block, side, plane, levels) * layer.weight(block, plane)
  }

  first = plane / 2 * 2
  whole = 256 * plane_total(layer, block, side, first, levels)
    + plane_total(layer, block, side, first + 1, levels)
  whole * (if plane % 2 == 0 { 256 } else { 1 }) * layer.weight(block, first)
}

spec fn strength(words: Strengths, plane: Int) -> Int {
  opaque

  if not (0 <= plane < 4) { return 0 }
  in_bytes(digit => plain_byte(words[digit.clamp(0, 3)], plane))
    + (1 << 32) * in_bytes(digit => plain_byte(words[4 + digit.clamp(0, 3)], plane))
}

// The first so many quads' strengths are their planes' drives, modulo 2^64.
spec fn are_driven(
  strengths: [Strengths; max_quads],
  count: Int,
  layer: Layer,
  block: Block,
  side: Side,
  levels: [Levels],
) -> Bool {
  every q in 0..min(count, max_quads) {
    every k in 0..4 {
      agree(strength(strengths[q], k), drive(layer, block, side, 4 * q + k, levels))
    }
  }
}

// Measuring.

spec fn lanes_total(lanes: Lanes) -> Int {
  opaque

  four(part => in_bytes(digit => lanes[4 * part.clamp(0, 3) + digit.clamp(0, 3)]))
}

spec fn quad_total(codes: Quad, plane: Int, levels: Levels) -> Int {
  opaque

  require 0 <= plane < 4

  gains.leaf_dot(levels, m => codes[4 * m.clamp(0, 15) + plane])
}

spec fn four_surfaces(codes: Quad, plane: Int, digits: [u8; 64], k: Int) -> Int {
  opaque

  require 0 <= plane < 4, 0 <= k < leaf_size
  claim -(1 << 17) <= result <= 1 << 17

  first = k / 4 * 16 + plane
  digits[4 * k] * codes[first]
    + digits[4 * k + 1] * codes[first + 4]
    + digits[4 * k + 2] * codes[first + 8]
    + digits[4 * k + 3] * codes[first + 12]
}

proof fn lanes_add_up(next: Lanes, sums: Lanes, codes: Quad, plane: Int, levels: Digits) {
  require 0 <= plane < 4,
    every k in 0..leaf_size {
      next[k] == sums[k] + four_surfaces(codes, plane, levels.unsigned, k)
    }

  claim lanes_total(next) == lanes_total(sums) + quad_total(codes, plane, levels.levels)

  surfaces_add_up(codes, plane, levels, 0)
  surfaces_add_up(codes, plane, levels, 1)
  surfaces_add_up(codes, plane, levels, 2)
  surfaces_add_up(codes, plane, levels, 3)
}

proof fn surfaces_add_up(codes: Quad, plane: Int, levels: Digits, part: Int) {
  require 0 <= plane < 4, 0 <= part < 4

  claim in_bytes(
    digit => four_surfaces(codes, plane, levels.unsigned, 4 * part + digit.clamp(0, 3))
  )
    == four(
      s => codes[16 * part + 4 * s.clamp(0, 3) + plane]
        * gains.level_at(levels.levels, 4 * part + s)
    )
}

proof fn total_is_of_members(layer: Layer, block: Block, side: Side, levels: [Levels]) {
  claim every plane: Int {
    total_among(block.leaves(side), layer, block, side, plane, levels)
      == plane_total(layer, block, side, plane, levels)
  } by {
    prove every leaf in 0..levels.size {
      member_total(block.leaves(side), layer, block, side, plane, leaf, levels)
        == leaf_total(layer, block, side, plane, leaf, levels[leaf])
    }
  }
}

proof fn no_members(layer: Layer, block: Block, side: Side, levels: [Levels]) {
  claim every plane: Int { total_among(0, layer, block, side, plane, levels) == 0 }
}

// Taking a leaf out of a set takes its quad's total out of the set's.
proof fn one_member_less(
  layer: Layer,
  block: Block,
  side: Side,
  q: Int,
  leaf: LeafNumber,
  leaves: Leaves,
  rest: Leaves,
  levels: [Levels],
) {
  require layer.has_room_for(block),
    0 <= q < block.quads,
    has_bit(block.leaves(side), leaf),
    leaf < levels.size
  require has_bit(leaves, leaf),
    every other in 0..max_leaves {
      has_bit(rest, other) == (has_bit(leaves, other) and other != leaf)
    }

  claim every k in 0..4 {
    total_among(leaves, layer, block, side, 4 * q + k, levels)
      == total_among(rest, layer, block, side, 4 * q + k, levels)
        + quad_total(layer.quads[block.start(side, leaf) + q], k, levels[leaf])
  } by {
    sum_differs_at(
      range_list(0, levels.size),
      leaf,
      other => member_total(leaves, layer, block, side, 4 * q + k, other, levels),
      other => member_total(rest, layer, block, side, 4 * q + k, other, levels),
    )
    prove every m in 0..leaf_size {
      layer.plane_byte(block, side, 4 * q + k, leaf, m)
        == layer.quads[block.start(side, leaf) + q][4 * m + k]
    }

    prove leaf_total(layer, block, side, 4 * q + k, leaf, levels[leaf])
      == quad_total(layer.quads[block.start(side, leaf) + q], k, levels[leaf])
  }
}

proof fn products_agree(total: Int, exact: Int, weight: u32) {
  require Int.min_value() <= total <= Int.max_value(), agree(total, exact)

  claim agree(total *% Int(weight), exact * weight)
}

proof fn multiples_agree(a: Int, b: Int, factor: Int) {
  require agree(a, b)

  claim agree(a * factor, b * factor)
}

// Spreading.

spec fn spelled(by_digit: [Lanes; 8], k: Int) -> Int {
  opaque

  require 0 <= k < leaf_size

  in_bytes(digit => by_digit[digit.clamp(0, 3)][k])
    + (1 << 32) * in_bytes(digit => by_digit[4 + digit.clamp(0, 3)][k])
}

spec fn four_planes(codes: Quad, digits: u32, k: Int) -> Int {
  opaque

  require 0 <= k < leaf_size
  claim -(1 << 17) <= result <= 1 << 17

  plain_byte(digits, 0) * codes[4 * k]
    + plain_byte(digits, 1) * codes[4 * k + 1]
    + plain_byte(digits, 2) * codes[4 * k + 2]
    + plain_byte(digits, 3) * codes[4 * k + 3]
}

spec fn quad_sends(codes: Quad, strengths: Strengths, k: Int) -> Int {
  opaque

  require 0 <= k < leaf_size

  four(plane => codes[4 * k + plane.clamp(0, 3)] * strength(strengths, plane))
}

// What a surface receives through a block's first `count` quads.
spec fn received(
  layer: Layer,
  block: Block,
  target: Target,
  strengths: [Strengths; max_quads],
  count: Int,
) -> Int {
  if not (0 < count <= max_quads) { return 0 }
  q = count - 1
  received(layer, block, target, strengths, q) + four(
    k => layer.plane_byte(block, target.side, 4 * q + k, target.leaf, target.k)
      * strength(strengths[q], k)
  )
}

// Each of a block's leaves has what it receives, apart from those that are `left`.
spec fn has_spread(
  sums: PatchSums,
  before: PatchSums,
  left: Leaves,
  layer: Layer,
  block: Block,
  side: Side,
  strengths: [Strengths; max_quads],
) -> Bool {
  every leaf in 0..max_leaves {
    if has_bit(block.leaves(side), leaf) and not has_bit(left, leaf) {
      has_received(sums[leaf], before[leaf], leaf, layer, block, side, strengths)
    } else {
      sums[leaf] == before[leaf]
    }
  }
}

spec fn has_received(
  sums: LeafSums,
  before: LeafSums,
  leaf: Int,
  layer: Layer,
  block: Block,
  side: Side,
  strengths: [Strengths; max_quads],
) -> Bool {
  opaque

  every k in 0..leaf_size {
    agree(
      sums[lane_of(k)],
      before[lane_of(k)] + received(layer, block, Target { side, leaf, k }, strengths, block.quads),
    )
  }
}

proof fn strengths_add_up(
  next: [Lanes; 8],
  by_digit: [Lanes; 8],
  codes: Quad,
  strengths: Strengths,
  k: Int,
) {
  require 0 <= k < leaf_size,
    every digit in 0..8 {
      next[digit][k] == by_digit[digit][k] + four_planes(codes, strengths[digit], k)
    }

  claim spelled(next, k) == spelled(by_digit, k) + quad_sends(codes, strengths, k)
}

proof fn one_more_quad(
  layer: Layer,
  block: Block,
  side: Side,
  leaf: LeafNumber,
  strengths: [Strengths; max_quads],
  q: Int,
) {
  require layer.has_room_for(block), 0 <= q < block.quads, has_bit(block.leaves(side), leaf)

  claim every k in 0..leaf_size {
    received(layer, block, Target { side, leaf, k }, strengths, q + 1)
      == received(layer, block, Target { side, leaf, k }, strengths, q)
        + quad_sends(layer.quads[block.start(side, leaf) + q], strengths[q], k)
  } by {
    prove every plane in 0..4 {
      layer.plane_byte(block, side, 4 * q + plane, leaf, k)
        == layer.quads[block.start(side, leaf) + q][4 * k + plane]
    }
  }
}

proof fn carries_are_right(
  by_digit: [Lanes; 8],
  k: Int,
  low: i32,
  middle: i32,
  top: i32,
  bottom: u32,
) {
  require 0 <= k < leaf_size, every digit in 0..8 { are_within(by_digit[digit], 1 << 20) }
  require low == by_digit[0][k] +% (by_digit[1][k] <<% 8)
  require middle == by_digit[2][k] +% (by_digit[3][k] <<% 8) +% (low >> 16)
  require top
    == (middle >> 16)
      +% by_digit[4][k]
      +% (by_digit[5][k] <<% 8)
      +% (by_digit[6][k] <<% 16)
      +% (by_digit[7][k] <<% 24)
  require bottom == u32.wrap(low & 0xffff) | u32.wrap(middle <<% 16)

  claim agree(bottom + top * (1 << 32), spelled(by_digit, k))

  prove bottom == (low & 0xffff) + 65_536 * (middle & 0xffff)
}

proof fn halves_join(sum: Int, bottom: u32, top: i32) {
  require Int.min_value() <= sum <= Int.max_value()

  claim agree(
    sum +% Int.wrap(u64(bottom) | (u64(u32.wrap(top)) << 32)),
    sum + bottom + top * (1 << 32),
  )
}

// Measuring and then spreading gives each surface the block's gain.

proof fn patterns_are_added(
  sums: PatchSums,
  last: PatchSums,
  first: PatchSums,
  strengths: [Strengths; max_quads],
  layer: Layer,
  at: Int,
  side: Side,
  from: [Digits],
) {
  require 0 <= at < layer.blocks.size, has_gained(last, first, layer, :patterns, at, side, from)
  require are_driven(
    strengths,
    layer.blocks[at].quads,
    layer,
    layer.blocks[at],
    gains.other(side),
    levels_of(from),
  )
  require has_spread(sums, last, 0, layer, layer.blocks[at], side, strengths)

  claim has_gained(sums, first, layer, :patterns, at + 1, side, from)

  block = layer.blocks[at]
  prove every leaf in 0..max_leaves {
    every k in 0..leaf_size {
      agree(
        sum_at(sums, leaf, k),
        sum_at(last, leaf, k)
          + gains.block_gain(layer, :patterns, at, Target { side, leaf, k }, levels_of(from)),
      )
    }
  } by {
    target = Target { side, leaf, k }
    if has_bit(block.leaves(side), leaf) {
      unfold has_received(sums[leaf], last[leaf], leaf, layer, block, side, strengths)
      received_is_gain(layer, block, target, strengths, block.quads, levels_of(from))
      block_is_its_patterns(layer, at, target, levels_of(from))
    } else {
      others_gain_nothing(layer, at, target, levels_of(from))
    }
  }

  one_more_block(sums, last, first, layer, :patterns, at, side, from)
}

// The gain from the patterns that start in a block's first so many planes.
spec fn planes_gain(
  layer: Layer,
  block: Block,
  planes: Int,
  target: Target,
  levels: [Levels],
) -> Int {
  opaque

  range_list(0, levels.size)
    .sum(from => planes_leaf_gain(layer, block, planes, target, from, levels[from]))
}

spec fn planes_leaf_gain(
  layer: Layer,
  block: Block,
  planes: Int,
  target: Target,
  from: Int,
  levels: Levels,
) -> Int {
  opaque

  gains.leaf_dot(levels, m => layer.pattern_units(block, planes, target.cell(from, m)))
}

proof fn others_gain_nothing(layer: Layer, at: Int, target: Target, levels: [Levels]) {
  require 0 <= at < layer.blocks.size,
    not has_bit(layer.blocks[at].leaves(target.side), target.leaf)

  claim gains.block_gain(layer, :patterns, at, target, levels) == 0

  prove every from in 0..levels.size {
    gains.block_leaf_gain(layer, :patterns, at, target, from, levels[from]) == 0
  } by {
    gains.uncovered_gains_nothing(layer, :patterns, at, target, from, levels[from])
  }
}

proof fn block_is_its_patterns(layer: Layer, at: Int, target: Target, levels: [Levels]) {
  require 0 <= at < layer.blocks.size

  claim gains.block_gain(layer, :patterns, at, target, levels)
    == planes_gain(layer, layer.blocks[at], 4 * layer.blocks[at].quads, target, levels)

  block = layer.blocks[at]
  prove every cell: format.Cell {
    layer.block_units(:patterns, at, cell) == layer.pattern_units(block, 4 * block.quads, cell)
  } by {
    only_members_have_codes(layer, block, 4 * block.quads, cell)
  }

  prove every from in 0..levels.size {
    gains.block_leaf_gain(layer, :patterns, at, target, from, levels[from])
      == planes_leaf_gain(layer, block, 4 * block.quads, target, from, levels[from])
  }
}

proof fn only_members_have_codes(layer: Layer, block: Block, planes: Int, cell: format.Cell) {
  decreases planes

  claim layer.pattern_units(block, planes, cell) == 0
    or (has_bit(block.rows, cell.row)
      and has_bit(block.columns, cell.column)
      and 0 <= cell.i < leaf_size
      and 0 <= cell.j < leaf_size)

  if planes > 0 { only_members_have_codes(layer, block, planes - 1, cell) }
}

proof fn received_is_gain(
  layer: Layer,
  block: Block,
  target: Target,
  strengths: [Strengths; max_quads],
  count: Int,
  levels: [Levels],
) {
  require 0 <= count <= max_quads,
    are_driven(strengths, count, layer, block, gains.other(target.side), levels)
  decreases count

  claim agree(
    received(layer, block, target, strengths, count),
    planes_gain(layer, block, 4 * count, target, levels),
  )

  if count == 0 {
    prove every from in 0..levels.size {
      planes_leaf_gain(layer, block, 0, target, from, levels[from]) == 0
    }
  } else {
    q = count - 1
    received_is_gain(layer, block, target, strengths, q, levels)
    two_planes_gain(layer, block, 4 * q, target, levels)
    two_planes_gain(layer, block, 4 * q + 2, target, levels)
    prove every k in 0..4 {
      agree(
        layer.plane_byte(block, target.side, 4 * q + k, target.leaf, target.k)
          * strength(strengths[q], k),
        sent(layer, block, 4 * q + k, target, levels),
      )
    } by {
      multiples_agree(
        strength(strengths[q], k),
        drive(layer, block, gains.other(target.side), 4 * q + k, levels),
        layer.plane_byte(block, target.side, 4 * q + k, target.leaf, target.k),
      )
    }
  }
}

// What a surface receives through one plane.
spec fn sent(layer: Layer, block: Block, plane: Int, target: Target, levels: [Levels]) -> Int {
  opaque

  layer.plane_byte(block, target.side, plane, target.leaf, target.k)
    * drive(layer, block, gains.other(target.side), plane, levels)
}

// How much a target's entry changes with each unit of the other side's byte in a plane.
spec fn factor(layer: Layer, block: Block, plane: Int, target: Target) -> Int {
  opaque

  first = if plane < 2 * block.wide { plane / 2 * 2 } else { plane }
  scale = if plane < 2 * block.wide and plane == first { 256 } else { 1 }
  scale * layer.weight(block, first) * layer.code(block, target.side, first, target.leaf, target.k)
}

// Two planes are one wide pattern, or two narrow ones.
proof fn two_planes_gain(layer: Layer, block: Block, plane: Int, target: Target, levels: [Levels]) {
  require plane >= 0, plane % 2 == 0

  claim planes_gain(layer, block, plane + 2, target, levels)
    == planes_gain(layer, block, plane, target, levels)
      + sent(layer, block, plane, target, levels)
      + sent(layer, block, plane + 1, target, levels)

  (side, leaves) = (gains.other(target.side), range_list(0, levels.size))
  (a, b) = (factor(layer, block, plane, target), factor(layer, block, plane + 1, target))
  prove every from in 0..levels.size {
    planes_leaf_gain(layer, block, plane + 2, target, from, levels[from])
      == planes_leaf_gain(layer, block, plane, target, from, levels[from])
        + a * leaf_total(layer, block, side, plane, from, levels[from])
        + b * leaf_total(layer, block, side, plane + 1, from, levels[from])
  } by {
    two_planes_leaf_gain(layer, block, plane, target, from, levels[from])
  }

  prove planes_gain(layer, block, plane + 2, target, levels)
      == planes_gain(layer, block, plane, target, levels)
        + a * plane_total(layer, block, side, plane, levels)
        + b * plane_total(layer, block, side, plane + 1, levels) by {
    sums_combine(
      leaves.map(from => planes_leaf_gain(layer, block, plane + 2, target, from, levels[from])),
      leaves.map(from => planes_leaf_gain(layer, block, plane, target, from, levels[from])),
      leaves.map(from => leaf_total(layer, block, side, plane, from, levels[from])),
      leaves.map(from => leaf_total(layer, block, side, plane + 1, from, levels[from])),
      a,
      b,
    )
  }

  factors_give_sent(layer, block, plane, target, levels)
}

proof fn factors_give_sent(
  layer: Layer,
  block: Block,
  plane: Int,
  target: Target,
  levels: [Levels],
) {
  require plane >= 0, plane % 2 == 0

  claim sent(layer, block, plane, target, levels) + sent(layer, block, plane + 1, target, levels)
    == factor(layer, block, plane, target) * plane_total(
      layer,
      block,
      gains.other(target.side),
      plane,
      levels,
    )
      + factor(layer, block, plane + 1, target) * plane_total(
        layer,
        block,
        gains.other(target.side),
        plane + 1,
        levels,
      )
}

proof fn sums_combine(all: [Int], rest: [Int], xs: [Int], ys: [Int], a: Int, b: Int) {
  require rest.size == all.size, xs.size == all.size, ys.size == all.size
  require every at in 0..all.size { all[at] == rest[at] + a * xs[at] + b * ys[at] }

  claim all.sum() == rest.sum() + a * xs.sum() + b * ys.sum()
}

proof fn two_planes_leaf_gain(
  layer: Layer,
  block: Block,
  plane: Int,
  target: Target,
  from: Int,
  levels: Levels,
) {
  require plane >= 0, plane % 2 == 0

  claim planes_leaf_gain(layer, block, plane + 2, target, from, levels)
    == planes_leaf_gain(layer, block, plane, target, from, levels)
      + factor(layer, block, plane, target) * leaf_total(
        layer,
        block,
        gains.other(target.side),
        plane,
        from,
        levels,
      )
      + factor(layer, block, plane + 1, target) * leaf_total(
        layer,
        block,
        gains.other(target.side),
        plane + 1,
        from,
        levels,
      )

  prove every m in 0..leaf_size {
    layer.pattern_units(block, plane + 2, target.cell(from, m))
      == layer.pattern_units(block, plane, target.cell(from, m))
        + factor(layer, block, plane, target) * layer.plane_byte(
          block,
          gains.other(target.side),
          plane,
          from,
          m,
        )
        + factor(layer, block, plane + 1, target) * layer.plane_byte(
          block,
          gains.other(target.side),
          plane + 1,
          from,
          m,
        )
  } by {
    two_planes_units(layer, block, plane, target, from, m)
  }
}

proof fn two_planes_units(
  layer: Layer,
  block: Block,
  plane: Int,
  target: Target,
  from: Int,
  m: Int,
) {
  require plane >= 0, plane % 2 == 0

  claim layer.pattern_units(block, plane + 2, target.cell(from, m))
    == layer.pattern_units(block, plane, target.cell(from, m))
      + factor(layer, block, plane, target) * layer.plane_byte(
        block,
        gains.other(target.side),
        plane,
        from,
        m,
      )
      + factor(layer, block, plane + 1, target) * layer.plane_byte(
        block,
        gains.other(target.side),
        plane + 1,
        from,
        m,
      )

  // Taking the planes one at a time keeps the search short.
  one_plane_units(layer, block, plane, target, from, m)
  one_plane_units(layer, block, plane + 1, target, from, m)
  unfold factor(layer, block, plane, target)
  unfold factor(layer, block, plane + 1, target)
  cases plane < 2 * block.wide
}

proof fn one_plane_units(
  layer: Layer,
  block: Block,
  plane: Int,
  target: Target,
  from: Int,
  m: Int,
) {
  require plane >= 0

  claim layer.pattern_units(block, plane + 1, target.cell(from, m))
    == layer.pattern_units(block, plane, target.cell(from, m))
      + layer.weight(block, plane) * layer.code(block, target.side, plane, target.leaf, target.k)
        * layer.code(block, gains.other(target.side), plane, from, m)

  unfold layer.pattern_units(block, plane + 1, target.cell(from, m))
  cases target.side
}
