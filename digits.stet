// A leaf's levels, cut into digits that a processor's dot products can multiply by codes.

import ./grouping { leaf_size }

// The items of the vector that the table is multiplied by.
pub const max_level = 1 << 30
pub type Level = i32 where 0 <= it <= max_level
pub type Levels = [Level; leaf_size]

// A dot product of bytes needs one signed side and one unsigned, so the levels are kept both ways.
// Each array has, for each four surfaces, their lowest digits, then their next, and so on. The
// signed ones are packed four to a word.
pub data Digits { signed: [u32; leaf_size], unsigned: [u8; 64] }

// Adding this, and then taking 128 from each byte, gives digits from -128 to 127.
const byte_bias: u32 = 0x8080_8080

pub inline fn Digits.of(levels: Levels) -> Digits {
  var plain = [u8(0); 64], biased = [u8(0); 64]
  for k in 0..64 { plain[k] = u8.wrap(levels[k / 4] >> (8 * (k % 4))) }
  for k in 0..64 {
    biased[k] = u8.wrap((u32(levels[k / 4]) + byte_bias) >> (8 * (k % 4)))
  }

  var unsigned = [u8(0); 64], turned = [u8(0); 64], signed = [u32(0); leaf_size]
  for k in 0..64 { unsigned[k] = plain[k / 16 * 16 + k % 4 * 4 + k / 4 % 4] }
  for k in 0..64 { turned[k] = biased[k / 16 * 16 + k % 4 * 4 + k / 4 % 4] }
  for k in 0..leaf_size { signed[k] = word_of(turned, k) ^ byte_bias }
  Digits { signed, unsigned }
}

pub inline fn word_of<n>(bytes: [u8; n], k: Int) -> u32 {
  u32(bytes[4 * k])
    | (u32(bytes[4 * k + 1]) << 8)
    | (u32(bytes[4 * k + 2]) << 16)
    | (u32(bytes[4 * k + 3]) << 24)
}
