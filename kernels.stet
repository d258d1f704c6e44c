// Multiplies one layer by its leaves' levels. Each code is read once and used in both directions.
//
// Sums here are taken modulo 2^64, so a layer's sums are exact if their final values fit a u64,
// whatever they passed through. No 32-bit lane overflows unless a comment says so, and there `+%`
// only lets the compiler use a dot product.

import ./digits { Digits, word_of }
import ./format {
  Block, ByteCodes, Layer, Leaves, Place, Quad, ShadedCodes, WordCodes, max_leaves, max_quads,
  members, shade,
}
import ./grouping { leaf_size }

// A sum for each surface of a leaf: first the even ones, and then the odd.
pub type LeafSums = [Int; leaf_size]

pub fn lane_of(surface: Size) -> Size { surface % 2 * 8 + surface / 2 }

pub type PatchSums = [LeafSums; max_leaves]

type Lanes = [i32; leaf_size]

// How many bytes ahead of a kernel to ask memory for its codes.
const lead = 2048
const bytes_ahead = lead / 256
const words_ahead = lead / 384
const shaded_ahead = lead / 96
const quads_ahead = lead / 64

// `upcoming` has the quads of the next layer that has any, to ask memory for meanwhile.
pub fn add_layer(
  layer: Layer,
  upcoming: [Quad],
  rows: [Digits],
  columns: [Digits],
  edit to_rows: PatchSums,
  edit to_columns: PatchSums,
) {
  add_bytes(layer.byte_places, layer.byte_codes, rows, columns, edit to_rows, edit to_columns)
  add_words(layer.word_places, layer.word_codes, rows, columns, edit to_rows, edit to_columns)
  add_shaded(
    layer.shaded_places,
    layer.shaded_codes,
    layer.shaded_codes,
    rows,
    columns,
    edit to_rows,
    edit to_columns,
  )
  add_patterns(layer, upcoming, rows, columns, edit to_rows, edit to_columns)
}

simd fn add_bytes(
  places: [Place],
  blocks: [ByteCodes],
  rows: [Digits],
  columns: [Digits],
  edit to_rows: PatchSums,
  edit to_columns: PatchSums,
) {
  require places.size == blocks.size

  for at, place in places {
    blocks.prefetch(at + bytes_ahead)
    codes = blocks[at]
    var turned = [[u8(0); 64]; 4]
    for q in 0..4 {
      for k in 0..64 { turned[q][k] = codes[k / 16][16 * q + k % 4 * 4 + k / 4 % 4] }
    }

    from_rows = dot_leaf(codes, rows[place.row])
    from_columns = dot_leaf(turned, columns[place.column])
    add_digits(edit to_columns[place.column], from_rows, i32(place.weight))
    add_digits(edit to_rows[place.row], from_columns, i32(place.weight))
  }
}

simd fn add_words(
  places: [Place],
  blocks: [WordCodes],
  rows: [Digits],
  columns: [Digits],
  edit to_rows: PatchSums,
  edit to_columns: PatchSums,
) {
  require places.size == blocks.size

  for at, place in places {
    blocks.prefetch(at + words_ahead)
    codes = format.unpack_words(blocks[at])
    var turned = [[u16(0); 32]; 8]
    for pair in 0..8 {
      for k in 0..32 {
        turned[pair][k] = codes[k / 4][4 * pair + k % 2 * 2 + k / 2 % 2]
      }
    }

    // The two directions take turns, so that no sum waits for its last product.
    var sums = [[i32(0); leaf_size]; 4]
    (row, column) = (rows[place.row], columns[place.column])
    for pair in 0..8 {
      for half in 0..2 {
        sums[half] = dot_words(sums[half], codes[pair], row.halves[2 * pair + half])
        sums[2 + half] = dot_words(sums[2 + half], turned[pair], column.halves[2 * pair + half])
      }
    }

    add_halves(edit to_columns[place.column], sums[0], sums[1], i32(place.weight))
    add_halves(edit to_rows[place.row], sums[2], sums[3], i32(place.weight))
  }
}

// Adds, to each lane, its two codes times two halves.
inline fn dot_words(sums: Lanes, codes: [u16; 32], halves: u32) -> Lanes {
  (a, b) = (i32(i16.wrap(halves)), i32(i16.wrap(halves >> 16)))
  var next = [i32(0); leaf_size]
  for k in 0..leaf_size {
    next[k] = sums[k] +% (i32(i16.wrap(codes[2 * k])) * a +% i32(i16.wrap(codes[2 * k + 1])) * b)
  }

  next
}

// Parts are read both as vectors and word by word. If both came from one list, the compiler would
// pick the words out of the vectors, which is slower than loading them again.
simd fn add_shaded(
  places: [Place],
  blocks: [ShadedCodes],
  same_blocks: [ShadedCodes],
  rows: [Digits],
  columns: [Digits],
  edit to_rows: PatchSums,
  edit to_columns: PatchSums,
) {
  require places.size == blocks.size, places.size == same_blocks.size

  for at, place in places {
    blocks.prefetch(at + shaded_ahead)
    (block, same) = (blocks[at], same_blocks[at])
    from_rows = dot_leaf(shade(block.masks, block.rows, same.columns), rows[place.row])
    from_columns =
      dot_leaf(shade(block.turned_masks, block.columns, same.rows), columns[place.column])
    add_digits(edit to_columns[place.column], from_rows, i32(place.weight))
    add_digits(edit to_rows[place.row], from_columns, i32(place.weight))
  }
}

// Returns the sums of a leaf's columns, for each digit of its rows' levels.
inline fn dot_leaf(codes: ByteCodes, levels: Digits) -> [Lanes; 4] {
  var sums = [[i32(0); leaf_size]; 4]
  for q in 0..4 {
    for digit in 0..4 {
      sums[digit] = dot_entries(sums[digit], codes[q], levels.signed[4 * q + digit])
    }
  }

  sums
}

inline fn add_digits(edit sums: LeafSums, by_digit: [Lanes; 4], weight: i32) {
  var low = [i32(0); leaf_size], high = [i32(0); leaf_size]
  for k in 0..leaf_size { low[k] = by_digit[0][k] +% (by_digit[1][k] <<% 8) }
  for k in 0..leaf_size { high[k] = by_digit[2][k] +% (by_digit[3][k] <<% 8) }
  add_halves(edit sums, low, high, weight)
}

// Adds, to each lane, its four codes times four digits.
inline fn dot_entries(sums: Lanes, codes: [u8; 64], digits: u32) -> Lanes {
  (a, b, c, d) =
    (i8.wrap(digits), i8.wrap(digits >> 8), i8.wrap(digits >> 16), i8.wrap(digits >> 24))
  var next = [i32(0); leaf_size]
  for k in 0..leaf_size {
    next[k] = sums[k] +% (
      i32(codes[4 * k]) * i32(a) + i32(codes[4 * k + 1]) * i32(b) + i32(codes[4 * k + 2]) * i32(c)
        + i32(codes[4 * k + 3]) * i32(d)
    )
  }

  next
}

// Adds `weight * (low + high * 2^16)`.
inline fn add_halves(edit sums: LeafSums, low: Lanes, high: Lanes, weight: i32) {
  upper = weight << 16
  for odd in 0..2 {
    for k in 0..8 {
      sums[8 * odd + k] = sums[8 * odd + k]
        +% Int(low[2 * k + odd]) * Int(weight)
        +% Int(high[2 * k + odd]) * Int(upper)
    }
  }
}

// How strongly the four planes of a quad are driven by the levels on their other side: the lowest
// byte of each, then the next, and so on.
type Strengths = [u32; 8]

simd fn add_patterns(
  layer: Layer,
  upcoming: [Quad],
  rows: [Digits],
  columns: [Digits],
  edit to_rows: PatchSums,
  edit to_columns: PatchSums,
) {
  var weights = layer.weights[..], quads = layer.quads[..]
  var on_rows = [[u32(0); 8]; max_quads], on_columns = [[u32(0); 8]; max_quads]
  for block in layer.blocks {
    count = Int(block.quads)
    split = block.rows.count_ones() * count
    measure(block, block.rows, weights, quads, rows, edit on_columns)
    measure(block, block.columns, weights, quads[split..], columns, edit on_rows)
    first = layer.quads.size - quads.size
    spread(block.rows, quads, upcoming, first, on_rows[..count], edit to_rows)
    spread(
      block.columns,
      quads[split..],
      upcoming,
      first + split,
      on_columns[..count],
      edit to_columns,
    )
    weights = weights[4 * count..]
    quads = quads[block.size()..]
  }
}

// Works out how strongly one side of a block drives the other.
inline fn measure(
  block: Block,
  leaves: Leaves,
  weights: [u32],
  quads: [Quad],
  levels: [Digits],
  edit strengths: [Strengths; max_quads],
) {
  for q in 0..Int(block.quads) {
    // Each plane has a lane for each digit of each four surfaces.
    var sums = [[i32(0); leaf_size]; 4], at = q
    for leaf in members(leaves) {
      quads.prefetch(at + quads_ahead)
      (codes, digits) = (quads[at], levels[leaf].unsigned)
      for plane in 0..4 {
        var spread_out = [i8(0); 64]
        for k in 0..64 { spread_out[k] = codes[k / 16 * 16 + k % 4 * 4 + plane] }
        for k in 0..leaf_size {
          sums[plane][k] = sums[plane][k] +% (
            i32(digits[4 * k]) * i32(spread_out[4 * k])
              + i32(digits[4 * k + 1]) * i32(spread_out[4 * k + 1])
              + i32(digits[4 * k + 2]) * i32(spread_out[4 * k + 2])
              + i32(digits[4 * k + 3]) * i32(spread_out[4 * k + 3])
          )
        }
      }

      at += Int(block.quads)
    }

    var by_digit = [i32(0); leaf_size]
    for four in 0..4 {
      for k in 0..leaf_size { by_digit[k] = by_digit[k] +% sums[k / 4][4 * four + k % 4] }
    }

    var totals = [0; 4]
    for digit in 0..4 {
      for k in 0..4 {
        totals[k] = totals[k] +% (Int(by_digit[4 * k + digit]) <<% (8 * digit))
      }
    }

    // The two planes of a wide pattern share one total.
    wide_planes = 2 * Int(block.wide) - 4 * q
    plane_weights = weights[4 * q..4 * q + 4]
    var driven = [0; 4]
    for k in 0..4 {
      whole = (totals[k / 2 * 2] <<% 8) +% totals[k / 2 * 2 + 1]
      total = if k < wide_planes { whole <<% (8 - k % 2 * 8) } else { totals[k] }
      driven[k] = total *% Int(plane_weights[k])
    }

    var bytes = [u8(0); 32]
    for k in 0..32 { bytes[k] = u8.wrap(driven[k / 8] >> (8 * (k % 8))) }
    var turned = [u8(0); 32], words = [u32(0); 8]
    for k in 0..32 { turned[k] = bytes[k % 4 * 8 + k / 4] }
    for k in 0..8 { words[k] = word_of(turned, k) }
    strengths[q] = words
  }
}

// Adds what the other side of a block sends to each surface of this one.
inline fn spread(
  leaves: Leaves,
  quads: [Quad],
  upcoming: [Quad],
  first: Size,
  strengths: [Strengths],
  edit sums: PatchSums,
) {
  var at = 0
  for leaf in members(leaves) {
    var by_digit = [[i32(0); leaf_size]; 8]
    for digits in strengths {
      upcoming.prefetch(first + at)
      codes = quads[at]
      for digit in 0..8 {
        by_digit[digit] = dot_planes(by_digit[digit], codes, digits[digit])
      }

      at += 1
    }

    // The top four digits only count modulo 2^32, and may wrap.
    var low = [i32(0); leaf_size], middle = [i32(0); leaf_size], top = [i32(0); leaf_size]
    for k in 0..leaf_size { low[k] = by_digit[0][k] +% (by_digit[1][k] <<% 8) }
    for k in 0..leaf_size {
      middle[k] = by_digit[2][k] +% (by_digit[3][k] <<% 8) +% (low[k] >> 16)
    }

    for k in 0..leaf_size {
      top[k] = (middle[k] >> 16)
        +% by_digit[4][k]
        +% (by_digit[5][k] <<% 8)
        +% (by_digit[6][k] <<% 16)
        +% (by_digit[7][k] <<% 24)
    }

    var bottom = [u32(0); leaf_size]
    for k in 0..leaf_size {
      bottom[k] = u32.wrap(low[k] & 0xffff) | u32.wrap(middle[k] <<% 16)
    }

    add_joined(edit sums[leaf], bottom, top)
  }
}

// Adds `bottom + top * 2^32`.
inline fn add_joined(edit sums: LeafSums, bottom: [u32; leaf_size], top: Lanes) {
  for odd in 0..2 {
    var words = [u32(0); leaf_size], bytes = [u8(0); 64]
    for k in 0..leaf_size {
      words[k] = if k % 2 == 0 { bottom[k / 2 * 2 + odd] } else { u32.wrap(top[k / 2 * 2 + odd]) }
    }

    for k in 0..64 { bytes[k] = u8.wrap(words[k / 4] >> (8 * (k % 4))) }
    for k in 0..8 {
      sums[8 * odd + k] = sums[8 * odd + k] +% Int.wrap(bytes.load_le64(8 * k))
    }
  }
}

// Adds, to each lane, its four codes times four digits.
inline fn dot_planes(sums: Lanes, codes: Quad, digits: u32) -> Lanes {
  (a, b, c, d) =
    (u8.wrap(digits), u8.wrap(digits >> 8), u8.wrap(digits >> 16), u8.wrap(digits >> 24))
  var next = [i32(0); leaf_size]
  for k in 0..leaf_size {
    next[k] = sums[k] +% (
      i32(a) * i32(codes[4 * k]) + i32(b) * i32(codes[4 * k + 1]) + i32(c) * i32(codes[4 * k + 2])
        + i32(d) * i32(codes[4 * k + 3])
    )
  }

  next
}
