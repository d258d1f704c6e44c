part of kernels

// Two numbers are the same modulo 2^64.
pub spec fn agree(a: Int, b: Int) -> Bool { (a - b) % (1 << 64) == 0 }

pub spec fn sum_at(sums: PatchSums, leaf: Int, k: Int) -> Int {
  if 0 <= leaf < max_leaves and 0 <= k < leaf_size { sums[leaf][lane_of(k)] } else { 0 }
}

// One side's sums have gained what the first `count` blocks of a kind send them.
spec fn has_gained(
  sums: PatchSums,
  before: PatchSums,
  layer: Layer,
  kind: Kind,
  count: Int,
  side: Side,
  from: [Digits],
) -> Bool {
  opaque

  every leaf in 0..max_leaves {
    every k in 0..leaf_size {
      agree(
        sum_at(sums, leaf, k),
        sum_at(before, leaf, k)
          + gains.gain_before(layer, kind, count, Target { side, leaf, k }, levels_of(from)),
      )
    }
  }
}

// The same for one block.
spec fn has_block(
  sums: PatchSums,
  before: PatchSums,
  layer: Layer,
  kind: Kind,
  at: Int,
  side: Side,
  from: [Digits],
) -> Bool {
  opaque

  every leaf in 0..max_leaves {
    every k in 0..leaf_size {
      agree(
        sum_at(sums, leaf, k),
        sum_at(before, leaf, k)
          + gains.block_gain(layer, kind, at, Target { side, leaf, k }, levels_of(from)),
      )
    }
  }
}

proof fn one_more_block(
  sums: PatchSums,
  last: PatchSums,
  first: PatchSums,
  layer: Layer,
  kind: Kind,
  at: Int,
  side: Side,
  from: [Digits],
) {
  require at >= 0,
    has_gained(last, first, layer, kind, at, side, from),
    has_block(sums, last, layer, kind, at, side, from)

  claim has_gained(sums, first, layer, kind, at + 1, side, from)
}

// A leaf's sums have gained a weight times some totals.
spec fn has_added(sums: LeafSums, before: LeafSums, weight: Int, totals: [Int]) -> Bool {
  totals.size == leaf_size and every k in 0..leaf_size {
    agree(sums[lane_of(k)], before[lane_of(k)] + weight * totals[k])
  }
}

// The sum of each column of codes times its rows' levels.
spec fn column_totals(codes: [[Int]], levels: Levels) -> [Int] {
  opaque

  claim result.size == leaf_size
  claim every k in 0..leaf_size { result[k] == column_total(codes, levels, k) }

  range_list(0, leaf_size).map(k => column_total(codes, levels, k))
}

spec fn column_total(codes: [[Int]], levels: Levels, k: Int) -> Int {
  opaque

  gains.leaf_dot(levels, m => code_in(codes, m, k))
}

spec fn code_in(codes: [[Int]], m: Int, k: Int) -> Int {
  opaque

  if 0 <= m < codes.size and 0 <= k < codes[m].size { codes[m][k] } else { 0 }
}

// A leaf's codes, row by row.
spec fn byte_rows(codes: ByteCodes) -> [[Int]] {
  opaque

  claim every m in 0..leaf_size {
    every k in 0..leaf_size { code_in(result, m, k) == codes[m / 4][4 * k + m % 4] }
  }

  range_list(0, leaf_size)
    .map(m => range_list(0, leaf_size).map(k => Int(codes[m / 4][4 * k + m % 4])))
}

spec fn word_rows(codes: Words) -> [[Int]] {
  opaque

  claim every m in 0..leaf_size {
    every k in 0..leaf_size { code_in(result, m, k) == codes[m / 2][2 * k + m % 2] }
  }

  range_list(0, leaf_size)
    .map(m => range_list(0, leaf_size).map(k => Int(codes[m / 2][2 * k + m % 2])))
}

// The codes are those of a block of entries, with a column for each surface on one side.
spec fn are_codes(codes: [[Int]], layer: Layer, kind: Kind, at: Int, side: Side) -> Bool {
  place = layer.place(kind, at)
  every m in 0..leaf_size {
    every k in 0..leaf_size {
      layer.block_units(
        kind,
        at,
        Target { side, leaf: place.leaf(side), k }.cell(place.leaf(gains.other(side)), m),
      ) == place.weight * code_in(codes, m, k)
    }
  }
}

// Adding the totals of a block of entries to one leaf's sums gives every sum its gain.
proof fn entries_are_added(
  sums: PatchSums,
  last: PatchSums,
  first: PatchSums,
  codes: [[Int]],
  layer: Layer,
  kind: Kind,
  at: Int,
  side: Side,
  from: [Digits],
) {
  spec place = layer.place(kind, at)
  spec own = place.leaf(side)
  spec other = place.leaf(gains.other(side))

  require kind is not :patterns, 0 <= at < layer.count(kind), other < from.size
  require has_gained(last, first, layer, kind, at, side, from),
    are_codes(codes, layer, kind, at, side)
  require has_added(sums[own], last[own], place.weight, column_totals(codes, from[other].levels))
  require every leaf in 0..max_leaves { leaf == own or sums[leaf] == last[leaf] }

  claim has_gained(sums, first, layer, kind, at + 1, side, from)

  prove every leaf in 0..max_leaves {
    every k in 0..leaf_size {
      agree(
        sum_at(sums, leaf, k),
        sum_at(last, leaf, k)
          + gains.block_gain(layer, kind, at, Target { side, leaf, k }, levels_of(from)),
      )
    }
  } by {
    gains.one_leaf_gains(layer, kind, at, place, Target { side, leaf, k }, levels_of(from))
    codes_give_gain(
      codes,
      layer,
      kind,
      at,
      Target { side, leaf: own, k },
      other,
      place.weight,
      from[other].levels,
    )
  }
}

proof fn codes_give_gain(
  codes: [[Int]],
  layer: Layer,
  kind: Kind,
  at: Int,
  target: Target,
  other: Int,
  weight: Int,
  levels: Levels,
) {
  require every m in 0..leaf_size {
    layer.block_units(kind, at, target.cell(other, m)) == weight * code_in(codes, m, target.k)
  }

  claim gains.block_leaf_gain(layer, kind, at, target, other, levels)
    == weight * column_total(codes, levels, target.k)
}

// The sum of a column's first `count` fours of codes, times one digit of their rows' levels.
spec fn digit_total(codes: ByteCodes, levels: Digits, count: Int, digit: Int, k: Int) -> Int {
  require 0 <= count <= 4, 0 <= digit < 4, 0 <= k < leaf_size

  if count == 0 { return 0 }
  digit_total(codes, levels, count - 1, digit, k)
    + four_products(codes[count - 1], levels.signed[4 * (count - 1) + digit], k)
}

spec fn four_products(codes: [u8; 64], word: u32, k: Int) -> Int {
  opaque

  require 0 <= k < leaf_size
  claim -131_072 <= result <= 131_072

  codes[4 * k] * signed_byte(word, 0)
    + codes[4 * k + 1] * signed_byte(word, 1)
    + codes[4 * k + 2] * signed_byte(word, 2)
    + codes[4 * k + 3] * signed_byte(word, 3)
}

proof fn digits_add_up(codes: ByteCodes, levels: Digits, k: Int) {
  require 0 <= k < leaf_size

  claim column_total(byte_rows(codes), levels.levels, k)
    == in_bytes(digit => digit_total(codes, levels, 4, digit.clamp(0, 3), k))

  four_adds_up(codes, levels, 0, k)
  four_adds_up(codes, levels, 1, k)
  four_adds_up(codes, levels, 2, k)
  four_adds_up(codes, levels, 3, k)
}

proof fn four_adds_up(codes: ByteCodes, levels: Digits, q: Int, k: Int) {
  require 0 <= q < 4, 0 <= k < leaf_size

  claim four(
    s => code_in(byte_rows(codes), 4 * q + s, k) * gains.level_at(levels.levels, 4 * q + s)
  ) == in_bytes(digit => four_products(codes[q], levels.signed[4 * q + digit.clamp(0, 3)], k))

  cases q
}

// The same for twos of words, and one half of the levels.
spec fn half_total(codes: Words, levels: Digits, count: Int, half: Int, k: Int) -> Int {
  require 0 <= count <= 8, 0 <= half < 2, 0 <= k < leaf_size

  if count == 0 { return 0 }
  half_total(codes, levels, count - 1, half, k)
    + two_products(codes[count - 1], levels.halves[2 * (count - 1) + half], k)
}

spec fn two_products(codes: [u16; 32], word: u32, k: Int) -> Int {
  opaque

  require 0 <= k < leaf_size

  codes[2 * k] * signed_half(word, 0) + codes[2 * k + 1] * signed_half(word, 1)
}

proof fn halves_add_up(codes: Words, levels: Digits, k: Int) {
  require 0 <= k < leaf_size

  claim column_total(word_rows(codes), levels.levels, k)
    == half_total(codes, levels, 8, 0, k) + 65_536 * half_total(codes, levels, 8, 1, k)

  two_adds_up(codes, levels, 0, k)
  two_adds_up(codes, levels, 1, k)
  two_adds_up(codes, levels, 2, k)
  two_adds_up(codes, levels, 3, k)
  two_adds_up(codes, levels, 4, k)
  two_adds_up(codes, levels, 5, k)
  two_adds_up(codes, levels, 6, k)
  two_adds_up(codes, levels, 7, k)
}

proof fn two_adds_up(codes: Words, levels: Digits, pair: Int, k: Int) {
  require 0 <= pair < 8, 0 <= k < leaf_size

  claim code_in(word_rows(codes), 2 * pair, k) * levels.levels[2 * pair]
      + code_in(word_rows(codes), 2 * pair + 1, k) * levels.levels[2 * pair + 1]
    == two_products(codes[pair], levels.halves[2 * pair], k)
      + 65_536 * two_products(codes[pair], levels.halves[2 * pair + 1], k)

  cases pair
}

spec fn are_words(codes: Words) -> Bool {
  every pair in 0..8 {
    every k in 0..32 { codes[pair][k] <= max_word }
  }
}

proof fn kinds_make_layer(
  first: PatchSums,
  a: PatchSums,
  b: PatchSums,
  c: PatchSums,
  last: PatchSums,
  layer: Layer,
  side: Side,
  from: [Digits],
) {
  require has_gained(a, first, layer, :bytes, layer.count(:bytes), side, from)
  require has_gained(b, a, layer, :words, layer.count(:words), side, from)
  require has_gained(c, b, layer, :shaded, layer.count(:shaded), side, from)
  require has_gained(last, c, layer, :patterns, layer.count(:patterns), side, from)

  claim has_layer(last, first, layer, side, levels_of(from))

  prove every leaf in 0..max_leaves {
    every k in 0..leaf_size {
      agree(
        sum_at(last, leaf, k),
        sum_at(first, leaf, k) + gains.gain(layer, Target { side, leaf, k }, levels_of(from)),
      )
    }
  } by {
    gains.blocks_add_up(layer, Target { side, leaf, k }, levels_of(from))
  }
}
