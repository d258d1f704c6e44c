// Multiplies one layer by its leaves' levels. Each code is read once and used in both directions.
//
// Sums here are taken modulo 2^64, so a layer's sums are exact if their final values fit a u64,
// whatever they passed through. No 32-bit lane overflows unless a comment says so, and there `+%`
// only lets the compiler use a dot product.

import ./digits { Digits, Levels, four, in_bytes, levels_of, signed_byte, signed_half, word_of }
import ./format {
  Block, ByteCodes, Kind, Layer, LeafNumber, Leaves, Quad, ShadedCodes, Side, Words, max_leaves,
  max_quads, max_weight, max_word, members, shade,
}
import ./gains { Target }
import ./grouping { leaf_size }

part proofs/kernels, proofs/pattern_kernel

// A sum for each surface of a leaf: first the even ones, and then the odd.
pub type LeafSums = [Int; leaf_size]

pub fn lane_of(surface: Size) -> Size { surface % 2 * 8 + surface / 2 }

pub type PatchSums = [LeafSums; max_leaves]

type Lanes = [i32; leaf_size]

// How many bytes ahead of a kernel to ask memory for its codes.
const lead = 2048
const bytes_ahead = lead / 256
const words_ahead = lead / 384
const shaded_ahead = lead / 96
const quads_ahead = lead / 64

// `upcoming` has the quads of the next layer that has any, to ask memory for meanwhile.
internal fn add_layer(
  layer: Layer,
  upcoming: [Quad],
  rows: [Digits],
  columns: [Digits],
  edit to_rows: PatchSums,
  edit to_columns: PatchSums,
) {
  proved require layer.fits(rows.size, columns.size)

  claim has_layer(to_rows, old to_rows, layer, :rows, levels_of(columns))
  claim has_layer(to_columns, old to_columns, layer, :columns, levels_of(rows))

  add_bytes(layer, rows, columns, edit to_rows, edit to_columns)
  spec (rows_1, columns_1) = (to_rows, to_columns)
  add_words(layer, rows, columns, edit to_rows, edit to_columns)
  spec (rows_2, columns_2) = (to_rows, to_columns)
  add_shaded(layer, layer.shaded_codes, rows, columns, edit to_rows, edit to_columns)
  spec (rows_3, columns_3) = (to_rows, to_columns)
  add_patterns(layer, upcoming, rows, columns, edit to_rows, edit to_columns)
  proof kinds_make_layer(old to_rows, rows_1, rows_2, rows_3, to_rows, layer, :rows, columns)
  proof kinds_make_layer(
    old to_columns,
    columns_1,
    columns_2,
    columns_3,
    to_columns,
    layer,
    :columns,
    rows,
  )
}

// Each of one side's sums has gained its entries in the layer times the other side's levels.
pub spec fn has_layer(
  sums: PatchSums,
  before: PatchSums,
  layer: Layer,
  side: Side,
  levels: [Levels],
) -> Bool {
  opaque

  every leaf in 0..max_leaves {
    every k in 0..leaf_size {
      agree(
        sum_at(sums, leaf, k),
        sum_at(before, leaf, k) + gains.gain(layer, Target { side, leaf, k }, levels),
      )
    }
  }
}

simd fn add_bytes(
  layer: Layer,
  rows: [Digits],
  columns: [Digits],
  edit to_rows: PatchSums,
  edit to_columns: PatchSums,
) {
  proved require layer.fits(rows.size, columns.size)

  claim has_gained(to_rows, old to_rows, layer, :bytes, layer.count(:bytes), :rows, columns)
  claim has_gained(to_columns, old to_columns, layer, :bytes, layer.count(:bytes), :columns, rows)

  for at, place in layer.byte_places {
    invariant has_gained(to_rows, old to_rows, layer, :bytes, at, :rows, columns)
    invariant has_gained(to_columns, old to_columns, layer, :bytes, at, :columns, rows)

    spec last_rows = to_rows
    spec last_columns = to_columns
    layer.byte_codes.prefetch(at + bytes_ahead)
    codes = layer.byte_codes[at]
    turned = turn_bytes(codes)
    from_rows = dot_leaf(codes, rows[place.row])
    from_columns = dot_leaf(turned, columns[place.column])
    add_halves(edit to_columns[place.column], from_rows, i32(place.weight))
    add_halves(edit to_rows[place.row], from_columns, i32(place.weight))
    proof entries_are_added(
      to_columns,
      last_columns,
      old to_columns,
      byte_rows(codes),
      layer,
      :bytes,
      at,
      :columns,
      rows,
    )
    proof entries_are_added(
      to_rows,
      last_rows,
      old to_rows,
      byte_rows(turned),
      layer,
      :bytes,
      at,
      :rows,
      columns,
    )
  }
}

inline fn turn_bytes(codes: ByteCodes) -> ByteCodes {
  claim every m in 0..leaf_size {
    every k in 0..leaf_size { result[m / 4][4 * k + m % 4] == codes[k / 4][4 * m + k % 4] }
  }

  var turned = [[u8(0); 64]; 4]
  for q in 0..4 {
    for k in 0..64 { turned[q][k] = codes[k / 16][16 * q + k % 4 * 4 + k / 4 % 4] }
  }

  turned
}

simd fn add_words(
  layer: Layer,
  rows: [Digits],
  columns: [Digits],
  edit to_rows: PatchSums,
  edit to_columns: PatchSums,
) {
  proved require layer.fits(rows.size, columns.size)

  claim has_gained(to_rows, old to_rows, layer, :words, layer.count(:words), :rows, columns)
  claim has_gained(to_columns, old to_columns, layer, :words, layer.count(:words), :columns, rows)

  for at, place in layer.word_places {
    invariant has_gained(to_rows, old to_rows, layer, :words, at, :rows, columns)
    invariant has_gained(to_columns, old to_columns, layer, :words, at, :columns, rows)

    spec last_rows = to_rows
    spec last_columns = to_columns
    layer.word_codes.prefetch(at + words_ahead)
    codes = format.unpack_words(layer.word_codes[at])
    turned = turn_words(codes)
    (from_rows, from_columns) = dot_both(codes, rows[place.row], turned, columns[place.column])
    add_halves(edit to_columns[place.column], from_rows, i32(place.weight))
    add_halves(edit to_rows[place.row], from_columns, i32(place.weight))
    proof entries_are_added(
      to_columns,
      last_columns,
      old to_columns,
      word_rows(codes),
      layer,
      :words,
      at,
      :columns,
      rows,
    )
    proof entries_are_added(
      to_rows,
      last_rows,
      old to_rows,
      word_rows(turned),
      layer,
      :words,
      at,
      :rows,
      columns,
    )
  }
}

inline fn turn_words(codes: Words) -> Words {
  claim every m in 0..leaf_size {
    every k in 0..leaf_size { result[m / 2][2 * k + m % 2] == codes[k / 2][2 * m + k % 2] }
  }

  claim if are_words(codes) { are_words(result) }

  var turned = [[u16(0); 32]; 8]
  for pair in 0..8 {
    for k in 0..32 {
      turned[pair][k] = codes[k / 4][4 * pair + k % 2 * 2 + k / 2 % 2]
    }
  }

  turned
}

// A number for each lane, which is `low + high * 2^16`.
type Halves { low: Lanes, high: Lanes }

spec fn Halves.totals(self) -> [Int] {
  claim result.size == leaf_size
    and every k in 0..leaf_size { result[k] == @low[k] + 65_536 * @high[k] }

  range_list(0, leaf_size).map(k => @low[k] + 65_536 * @high[k])
}

// Returns the sums of two leaves' columns, times their rows' levels. The two take turns, so that no
// sum waits for its last product.
inline fn dot_both(codes: Words, row: Digits, turned: Words, column: Digits) -> (Halves, Halves) {
  proved require are_words(codes), are_words(turned)

  claim result.0.totals() == column_totals(word_rows(codes), row.levels)
  claim result.1.totals() == column_totals(word_rows(turned), column.levels)

  var a = [i32(0); leaf_size], b = a, c = a, d = a
  for pair in 0..8 {
    invariant every k in 0..leaf_size {
      a[k] == half_total(codes, row, pair, 0, k) and b[k] == half_total(codes, row, pair, 1, k)
    }

    invariant every k in 0..leaf_size {
      c[k] == half_total(turned, column, pair, 0, k)
        and d[k] == half_total(turned, column, pair, 1, k)
    }

    a = dot_words(a, codes[pair], row.halves[2 * pair], proof_only(pair))
    c = dot_words(c, turned[pair], column.halves[2 * pair], proof_only(pair))
    b = dot_words(b, codes[pair], row.halves[2 * pair + 1], proof_only(pair))
    d = dot_words(d, turned[pair], column.halves[2 * pair + 1], proof_only(pair))
  }

  prove every k in 0..leaf_size {
    a[k] + 65_536 * b[k] == column_total(word_rows(codes), row.levels, k)
  } by {
    halves_add_up(codes, row, k)
  }

  (Halves { low: a, high: b }, Halves { low: c, high: d })
}

// No lane is further from zero than so many pairs of words can take it. Eight of those fit.
spec fn are_small(sums: Lanes, pairs: Int) -> Bool {
  every k in 0..leaf_size {
    -pairs * 2 * max_word * 32_768 <= sums[k] <= pairs * 2 * max_word * 32_768
  }
}

// Adds, to each lane, its two codes times two halves.
inline fn dot_words(sums: Lanes, codes: [u16; 32], halves: u32, done: ProofOnly<Int>) -> Lanes {
  proved require 0 <= done < 8, are_small(sums, done), every k in 0..32 { codes[k] <= max_word }

  claim are_small(result, done + 1)
  claim every k in 0..leaf_size { result[k] == sums[k] + two_products(codes, halves, k) }

  (a, b) = (signed_half(halves, 0), signed_half(halves, 1))
  var next = [i32(0); leaf_size]
  for k in 0..leaf_size {
    next[k] = sums[k] +% (i32(i16.wrap(codes[2 * k])) * a +% i32(i16.wrap(codes[2 * k + 1])) * b)
  }

  next
}

// Parts are read both as vectors and word by word. If both came from one list, the compiler would
// pick the words out of the vectors, which is slower than loading them again.
simd fn add_shaded(
  layer: Layer,
  same_blocks: [ShadedCodes],
  rows: [Digits],
  columns: [Digits],
  edit to_rows: PatchSums,
  edit to_columns: PatchSums,
) {
  require same_blocks.size == layer.shaded_codes.size
  proved require identical(same_blocks, layer.shaded_codes[..]), layer.fits(rows.size, columns.size)

  claim has_gained(to_rows, old to_rows, layer, :shaded, layer.count(:shaded), :rows, columns)
  claim has_gained(to_columns, old to_columns, layer, :shaded, layer.count(:shaded), :columns, rows)

  for at, place in layer.shaded_places {
    invariant has_gained(to_rows, old to_rows, layer, :shaded, at, :rows, columns)
    invariant has_gained(to_columns, old to_columns, layer, :shaded, at, :columns, rows)

    spec last_rows = to_rows
    spec last_columns = to_columns
    layer.shaded_codes.prefetch(at + shaded_ahead)
    (block, same) = (layer.shaded_codes[at], same_blocks[at])
    codes = shade(block.masks, block.rows, same.columns)
    from_rows = dot_leaf(codes, rows[place.row])
    turned = shade(block.turned_masks, block.columns, same.rows)
    from_columns = dot_leaf(turned, columns[place.column])
    add_halves(edit to_columns[place.column], from_rows, i32(place.weight))
    add_halves(edit to_rows[place.row], from_columns, i32(place.weight))
    proof entries_are_added(
      to_columns,
      last_columns,
      old to_columns,
      byte_rows(codes),
      layer,
      :shaded,
      at,
      :columns,
      rows,
    )
    proof entries_are_added(
      to_rows,
      last_rows,
      old to_rows,
      byte_rows(turned),
      layer,
      :shaded,
      at,
      :rows,
      columns,
    )
  }
}

// Returns the sums of a leaf's columns, times its rows' levels.
inline fn dot_leaf(codes: ByteCodes, levels: Digits) -> Halves {
  claim result.totals() == column_totals(byte_rows(codes), levels.levels)

  var sums = [[i32(0); leaf_size]; 4]
  for q in 0..4 {
    invariant every digit in 0..4 {
      every k in 0..leaf_size {
        sums[digit][k] == digit_total(codes, levels, q, digit, k)
          and -q * 131_072 <= sums[digit][k] <= q * 131_072
      }
    }

    for digit in 0..4 {
      sums[digit] = dot_entries(sums[digit], codes[q], levels.signed[4 * q + digit])
    }
  }

  halves = as_halves(sums)
  prove every k in 0..leaf_size {
    halves.totals()[k] == column_total(byte_rows(codes), levels.levels, k)
  } by {
    digits_add_up(codes, levels, k)
  }

  halves
}

inline fn as_halves(by_digit: [Lanes; 4]) -> Halves {
  proved require every digit in 0..4 {
    every k in 0..leaf_size { -(1 << 20) <= by_digit[digit][k] <= 1 << 20 }
  }

  claim every k in 0..leaf_size {
    result.low[k] == by_digit[0][k] + 256 * by_digit[1][k]
      and result.high[k] == by_digit[2][k] + 256 * by_digit[3][k]
  }

  var low = [i32(0); leaf_size], high = [i32(0); leaf_size]
  for k in 0..leaf_size { low[k] = by_digit[0][k] +% (by_digit[1][k] <<% 8) }
  for k in 0..leaf_size { high[k] = by_digit[2][k] +% (by_digit[3][k] <<% 8) }
  Halves { low, high }
}

// Adds, to each lane, its four codes times four digits.
inline fn dot_entries(sums: Lanes, codes: [u8; 64], digits: u32) -> Lanes {
  proved require every k in 0..leaf_size { -(1 << 30) <= sums[k] <= 1 << 30 }

  claim every k in 0..leaf_size { result[k] == sums[k] + four_products(codes, digits, k) }

  (a, b, c, d) =
    (signed_byte(digits, 0), signed_byte(digits, 1), signed_byte(digits, 2), signed_byte(digits, 3))
  var next = [i32(0); leaf_size]
  for k in 0..leaf_size {
    next[k] = sums[k] +% (
      i32(codes[4 * k]) * a + i32(codes[4 * k + 1]) * b + i32(codes[4 * k + 2]) * c
        + i32(codes[4 * k + 3]) * d
    )
  }

  next
}

inline fn add_halves(edit sums: LeafSums, halves: Halves, weight: i32) {
  require 0 <= weight <= max_weight

  claim has_added(sums, old sums, weight, halves.totals())

  upper = weight << 16
  for odd in 0..2 {
    for k in 0..8 {
      sums[8 * odd + k] = sums[8 * odd + k]
        +% Int(halves.low[2 * k + odd]) * Int(weight)
        +% Int(halves.high[2 * k + odd]) * Int(upper)
    }
  }

  prove every k in 0..leaf_size {
    agree(sums[lane_of(k)], (old sums)[lane_of(k)] + weight * halves.totals()[k])
  }
}

// How strongly the four planes of a quad are driven by the levels on their other side: the lowest
// byte of each, then the next, and so on.
type Strengths = [u32; 8]

simd fn add_patterns(
  layer: Layer,
  upcoming: [Quad],
  rows: [Digits],
  columns: [Digits],
  edit to_rows: PatchSums,
  edit to_columns: PatchSums,
) {
  proved require layer.fits(rows.size, columns.size)

  claim has_gained(to_rows, old to_rows, layer, :patterns, layer.count(:patterns), :rows, columns)
  claim has_gained(
    to_columns,
    old to_columns,
    layer,
    :patterns,
    layer.count(:patterns),
    :columns,
    rows,
  )

  var on_rows = [[u32(0); 8]; max_quads], on_columns = [[u32(0); 8]; max_quads]
  for at, block in layer.blocks {
    spec (last_rows, last_columns) = (to_rows, to_columns)
    measure(layer, block, :rows, rows, edit on_columns)
    measure(layer, block, :columns, columns, edit on_rows)
    spread(layer, block, :rows, upcoming, on_rows, edit to_rows)
    spread(layer, block, :columns, upcoming, on_columns, edit to_columns)
    proof patterns_are_added(to_rows, last_rows, old to_rows, on_rows, layer, at, :rows, columns)
    proof patterns_are_added(
      to_columns,
      last_columns,
      old to_columns,
      on_columns,
      layer,
      at,
      :columns,
      rows,
    )
  }
}

// Works out how strongly one side of a block drives the other.
inline fn measure(
  layer: Layer,
  block: Block,
  side: Side,
  levels: [Digits],
  edit strengths: [Strengths; max_quads],
) {
  proved require layer.has_room_for(block), format.are_below(block.leaves(side), levels.size)

  claim are_driven(strengths, block.quads, layer, block, side, levels_of(levels))

  for q in 0..Int(block.quads) {
    invariant are_driven(strengths, q, layer, block, side, levels_of(levels))

    totals = plane_totals(layer, block, side, q, levels)
    first = Int(block.first_weight) + 4 * q
    driven = weighed(totals, layer.weights[first..first + 4], 2 * Int(block.wide) - 4 * q)
    prove every k in 0..4 {
      agree(driven[k], drive(layer, block, side, 4 * q + k, levels_of(levels)))
    }

    strengths[q] = as_strengths(driven)
  }
}

// Returns, for each plane of a quad, the sum of one side's bytes times their levels.
inline fn plane_totals(
  layer: Layer,
  block: Block,
  side: Side,
  q: Size,
  levels: [Digits],
) -> [Int; 4] {
  proved require layer.has_room_for(block),
    q < block.quads,
    format.are_below(block.leaves(side), levels.size)

  claim every k in 0..4 {
    result[k] == plane_total(layer, block, side, 4 * q + k, levels_of(levels))
  }

  // Each plane has a lane for each digit of each four surfaces.
  var sums = [[i32(0); leaf_size]; 4], at = block.first(side) + q
  spec var left = block.leaves(side)
  proof total_is_of_members(layer, block, side, levels_of(levels))
  for leaf in members(block.leaves(side)) {
    invariant _rest.rest == left
    invariant _rest.all == block.leaves(side)
      and 0 <= _rest.done()
      and at == block.first(side) + q + _rest.done() * block.quads
    invariant every k in 0..4 {
      are_within(sums[k], _rest.done() << 17)
        and lanes_total(sums[k])
            + total_among(_rest.rest, layer, block, side, 4 * q + k, levels_of(levels))
          == plane_total(layer, block, side, 4 * q + k, levels_of(levels))
    }

    layer.quads.prefetch(at + quads_ahead)
    (codes, digits) = (layer.quads[at], levels[leaf])
    prove at == block.start(side, leaf) + q
    proof one_member_less(layer, block, side, q, leaf, left, left & (left - 1), levels_of(levels))
    spec left = left & (left - 1)
    sums = dot_quad(sums, codes, digits)
    at += Int(block.quads)
  }

  proof no_members(layer, block, side, levels_of(levels))
  add_lanes(sums)
}

inline fn dot_quad(sums: [Lanes; 4], codes: Quad, levels: Digits) -> [Lanes; 4] {
  proved require every plane in 0..4 { are_within(sums[plane], 1 << 30) }

  claim every plane in 0..4 {
    lanes_total(result[plane]) == lanes_total(sums[plane]) + quad_total(codes, plane, levels.levels)
      and every k in 0..leaf_size { -(1 << 17) <= result[plane][k] - sums[plane][k] <= 1 << 17 }
  }

  var next = [[i32(0); leaf_size]; 4]
  for plane in 0..4 {
    invariant every done in 0..plane {
      every k in 0..leaf_size {
        next[done][k] == sums[done][k] + four_surfaces(codes, done, levels.unsigned, k)
      }
    }

    next[plane] = dot_plane(sums[plane], codes, plane, levels.unsigned)
  }

  prove every plane in 0..4 {
    lanes_total(next[plane]) == lanes_total(sums[plane]) + quad_total(codes, plane, levels.levels)
  } by {
    lanes_add_up(next[plane], sums[plane], codes, plane, levels)
  }

  next
}

// Adds, to each lane, one digit of four surfaces' levels times their codes in a plane.
inline fn dot_plane(sums: Lanes, codes: Quad, plane: Int, digits: [u8; 64]) -> Lanes {
  require 0 <= plane < 4
  proved require are_within(sums, 1 << 30)

  claim every k in 0..leaf_size {
    result[k] == sums[k] + four_surfaces(codes, plane, digits, k)
  }

  var spread_out = [i8(0); 64], next = [i32(0); leaf_size]
  for k in 0..64 { spread_out[k] = codes[k / 16 * 16 + k % 4 * 4 + plane] }
  for k in 0..leaf_size {
    next[k] = sums[k] +% (
      i32(digits[4 * k]) * i32(spread_out[4 * k])
        + i32(digits[4 * k + 1]) * i32(spread_out[4 * k + 1])
        + i32(digits[4 * k + 2]) * i32(spread_out[4 * k + 2])
        + i32(digits[4 * k + 3]) * i32(spread_out[4 * k + 3])
    )
  }

  next
}

inline fn add_lanes(sums: [Lanes; 4]) -> [Int; 4] {
  proved require every plane in 0..4 { are_within(sums[plane], 1 << 23) }

  claim every plane in 0..4 { result[plane] == lanes_total(sums[plane]) }

  var by_digit = [i32(0); leaf_size]
  for part in 0..4 {
    for k in 0..leaf_size { by_digit[k] = by_digit[k] +% sums[k / 4][4 * part + k % 4] }
  }

  prove every k in 0..leaf_size {
    by_digit[k] == four(part => sums[k / 4][4 * part.clamp(0, 3) + k % 4])
  } by {
    cases k
  }

  var totals = [0; 4]
  for digit in 0..4 {
    for k in 0..4 {
      totals[k] = totals[k] +% (Int(by_digit[4 * k + digit]) <<% (8 * digit))
    }
  }

  totals
}

// The two planes of a wide pattern share one total, and the first one's weight.
inline fn weighed(totals: [Int; 4], weights: [u32], wide_planes: Int) -> [Int; 4] {
  require weights.size == 4

  claim every k in 0..4 {
    agree(
      result[k],
      if k < wide_planes {
        (256 * totals[k / 2 * 2] + totals[k / 2 * 2 + 1]) * (if k % 2 == 0 { 256 } else { 1 })
          * weights[k / 2 * 2]
      } else {
        totals[k] * weights[k]
      },
    )
  }

  var driven = [0; 4]
  for k in 0..4 {
    whole = (totals[k / 2 * 2] <<% 8) +% totals[k / 2 * 2 + 1]
    total = if k < wide_planes { whole <<% (8 - k % 2 * 8) } else { totals[k] }
    weight = if k < wide_planes { weights[k / 2 * 2] } else { weights[k] }
    spec exact = if k < wide_planes {
      (256 * totals[k / 2 * 2] + totals[k / 2 * 2 + 1]) * (if k % 2 == 0 { 256 } else { 1 })
    } else {
      totals[k]
    }

    proof products_agree(total, exact, weight)
    driven[k] = total *% Int(weight)
  }

  driven
}

inline fn as_strengths(driven: [Int; 4]) -> Strengths {
  claim every k in 0..4 { agree(strength(result, k), driven[k]) }

  var bytes = [u8(0); 32]
  for k in 0..32 { bytes[k] = u8.wrap(driven[k / 8] >> (8 * (k % 8))) }
  var turned = [u8(0); 32], words = [u32(0); 8]
  for k in 0..32 { turned[k] = bytes[k % 4 * 8 + k / 4] }
  for k in 0..8 { words[k] = word_of(turned, k) }
  prove every k in 0..4 {
    every digit in 0..8 {
      plain_byte(words[digit], k) == u8.wrap(driven[k] >> (8 * digit))
    }
  } by {
    cases k
  }

  words
}

// Adds what the other side of a block sends to each surface of this one.
inline fn spread(
  layer: Layer,
  block: Block,
  side: Side,
  upcoming: [Quad],
  strengths: [Strengths; max_quads],
  edit sums: PatchSums,
) {
  proved require layer.has_room_for(block)

  claim has_spread(sums, old sums, 0, layer, block, side, strengths)

  var at = block.first(side)
  for leaf in members(block.leaves(side)) {
    invariant _rest.all == block.leaves(side)
      and at == block.first(side) + _rest.done() * block.quads
    invariant has_spread(sums, old sums, _rest.rest, layer, block, side, strengths)

    var by_digit = [[i32(0); leaf_size]; 8]
    for q in 0..Int(block.quads) {
      invariant at == block.start(side, leaf) + q
      invariant every digit in 0..8 { are_within(by_digit[digit], q << 17) }
      invariant every k in 0..leaf_size {
        spelled(by_digit, k) == received(layer, block, Target { side, leaf, k }, strengths, q)
      }

      upcoming.prefetch(at)
      proof one_more_quad(layer, block, side, leaf, strengths, q)
      by_digit = dot_strengths(by_digit, layer.quads[at], strengths[q])
      at += 1
    }

    (bottom, top) = carried(by_digit)
    add_joined(edit sums[leaf], bottom, top)
    prove has_received(sums[leaf], (old sums)[leaf], leaf, layer, block, side, strengths)
  }
}

inline fn dot_strengths(by_digit: [Lanes; 8], codes: Quad, strengths: Strengths) -> [Lanes; 8] {
  proved require every digit in 0..8 { are_within(by_digit[digit], 1 << 30) }

  claim every digit in 0..8 {
    every k in 0..leaf_size {
      -(1 << 17) <= result[digit][k] - by_digit[digit][k] <= 1 << 17
    }
  }

  claim every k in 0..leaf_size {
    spelled(result, k) == spelled(by_digit, k) + quad_sends(codes, strengths, k)
  }

  var next = [[i32(0); leaf_size]; 8]
  for digit in 0..8 {
    invariant every done in 0..digit {
      every k in 0..leaf_size {
        next[done][k] == by_digit[done][k] + four_planes(codes, strengths[done], k)
      }
    }

    next[digit] = dot_planes(by_digit[digit], codes, strengths[digit])
  }

  prove every k in 0..leaf_size {
    spelled(next, k) == spelled(by_digit, k) + quad_sends(codes, strengths, k)
  } by {
    strengths_add_up(next, by_digit, codes, strengths, k)
  }

  next
}

// Carries each lane's eight digits into a bottom and a top half.
inline fn carried(by_digit: [Lanes; 8]) -> ([u32; leaf_size], Lanes) {
  proved require every digit in 0..8 { are_within(by_digit[digit], 1 << 20) }

  claim every k in 0..leaf_size {
    agree(result.0[k] + result.1[k] * (1 << 32), spelled(by_digit, k))
  }

  // The top four digits only count modulo 2^32, and may wrap.
  var low = [i32(0); leaf_size], middle = [i32(0); leaf_size], top = [i32(0); leaf_size]
  for k in 0..leaf_size { low[k] = by_digit[0][k] +% (by_digit[1][k] <<% 8) }
  for k in 0..leaf_size {
    middle[k] = by_digit[2][k] +% (by_digit[3][k] <<% 8) +% (low[k] >> 16)
  }

  for k in 0..leaf_size {
    top[k] = (middle[k] >> 16)
      +% by_digit[4][k]
      +% (by_digit[5][k] <<% 8)
      +% (by_digit[6][k] <<% 16)
      +% (by_digit[7][k] <<% 24)
  }

  var bottom = [u32(0); leaf_size]
  for k in 0..leaf_size {
    bottom[k] = u32.wrap(low[k] & 0xffff) | u32.wrap(middle[k] <<% 16)
  }

  prove every k in 0..leaf_size { agree(bottom[k] + top[k] * (1 << 32), spelled(by_digit, k)) } by {
    carries_are_right(by_digit, k, low[k], middle[k], top[k], bottom[k])
  }

  (bottom, top)
}

// Adds `bottom + top * 2^32`.
inline fn add_joined(edit sums: LeafSums, bottom: [u32; leaf_size], top: Lanes) {
  claim every k in 0..leaf_size {
    agree(sums[lane_of(k)], (old sums)[lane_of(k)] + bottom[k] + top[k] * (1 << 32))
  }

  for odd in 0..2 {
    var words = [u32(0); leaf_size], bytes = [u8(0); 64]
    for k in 0..leaf_size {
      words[k] = if k % 2 == 0 { bottom[k / 2 * 2 + odd] } else { u32.wrap(top[k / 2 * 2 + odd]) }
    }

    for k in 0..64 { bytes[k] = u8.wrap(words[k / 4] >> (8 * (k % 4))) }
    for k in 0..8 {
      sums[8 * odd + k] = sums[8 * odd + k] +% Int.wrap(bytes.load_le64(8 * k))
    }
  }

  prove every k in 0..leaf_size {
    agree(sums[lane_of(k)], (old sums)[lane_of(k)] + bottom[k] + top[k] * (1 << 32))
  } by {
    halves_join((old sums)[lane_of(k)], bottom[k], top[k])
  }
}

// Adds, to each lane, its four codes times four digits.
inline fn dot_planes(sums: Lanes, codes: Quad, digits: u32) -> Lanes {
  proved require are_within(sums, 1 << 30)

  claim every k in 0..leaf_size { result[k] == sums[k] + four_planes(codes, digits, k) }

  (a, b, c, d) =
    (plain_byte(digits, 0), plain_byte(digits, 1), plain_byte(digits, 2), plain_byte(digits, 3))
  var next = [i32(0); leaf_size]
  for k in 0..leaf_size {
    next[k] = sums[k] +% (
      i32(a) * i32(codes[4 * k]) + i32(b) * i32(codes[4 * k + 1]) + i32(c) * i32(codes[4 * k + 2])
        + i32(d) * i32(codes[4 * k + 3])
    )
  }

  next
}

inline fn plain_byte(word: u32, at: Int) -> u8 {
  require 0 <= at < 4

  u8.wrap(word >> (8 * at))
}
