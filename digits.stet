// A leaf's levels, cut into digits that a processor's dot products can multiply by codes.

import ./grouping { leaf_size }

// The items of the vector that the table is multiplied by.
pub const max_level = 1 << 30
pub type Level = i32 where 0 <= it <= max_level
pub type Levels = [Level; leaf_size]

// A leaf's levels, in each of the ways that a kind of block needs. A dot product of bytes has one
// signed side and one unsigned.
pub type Digits {
  pub readonly levels: ProofOnly<Levels>,
  // For each four surfaces, a word of their lowest bytes, then of their next, and so on.
  pub readonly signed: [u32; leaf_size],
  pub readonly unsigned: [u8; 64],  // In the same order.
  // For each two surfaces, a word of their signed low halves, and then of their high halves.
  pub readonly halves: [u32; leaf_size],
}
  claim every k in 0..leaf_size {
    @levels[k] == in_bytes(digit => signed_byte(@signed[k / 4 * 4 + digit.clamp(0, 3)], k % 4))
  }
  claim every k in 0..leaf_size {
    @levels[k] == in_bytes(digit => @unsigned[k / 4 * 16 + 4 * digit.clamp(0, 3) + k % 4])
  }
  claim every k in 0..leaf_size {
    @levels[k]
      == signed_half(@halves[k / 2 * 2], k % 2)
        + 65_536 * signed_half(@halves[k / 2 * 2 + 1], k % 2)
  }

pub spec fn levels_of(digits: [Digits]) -> [Levels] { digits.map(leaf => leaf.levels) }

// The number that has these four digits, lowest first.
pub spec fn in_bytes(digit: fn(Int) -> Int) -> Int {
  digit(0) + 256 * digit(1) + 65_536 * digit(2) + 16_777_216 * digit(3)
}

pub spec fn four(term: fn(Int) -> Int) -> Int { term(0) + term(1) + term(2) + term(3) }

pub spec fn sixteen(term: fn(Int) -> Int) -> Int { four(q => four(s => term(4 * q + s))) }

pub inline fn signed_byte(word: u32, at: Int) -> i32 {
  require 0 <= at < 4

  i8.wrap(word >> (8 * at))
}

pub inline fn signed_half(word: u32, at: Int) -> i32 {
  require 0 <= at < 2

  i16.wrap(word >> (16 * at))
}

// Adding this, and then taking 128 from each byte, gives digits from -128 to 127.
const byte_bias: u32 = 0x8080_8080

pub inline fn Digits.of(levels: Levels) -> Digits {
  claim result.levels == levels

  var plain = [u8(0); 64], biased = [u8(0); 64]
  for k in 0..64 { plain[k] = u8.wrap(levels[k / 4] >> (8 * (k % 4))) }
  for k in 0..64 {
    biased[k] = u8.wrap((u32(levels[k / 4]) + byte_bias) >> (8 * (k % 4)))
  }

  var unsigned = [u8(0); 64], turned = [u8(0); 64], signed = [u32(0); leaf_size]
  for k in 0..64 { unsigned[k] = plain[k / 16 * 16 + k % 4 * 4 + k / 4 % 4] }
  for k in 0..64 { turned[k] = biased[k / 16 * 16 + k % 4 * 4 + k / 4 % 4] }
  for k in 0..leaf_size { signed[k] = word_of(turned, k) ^ byte_bias }

  // Each signed digit is a biased byte less 128, and those spell the level.
  prove every k in 0..leaf_size {
    every digit in 0..4 {
      signed_byte(signed[k / 4 * 4 + digit], k % 4) == biased[4 * k + digit] - 128
    }
  }

  prove every k in 0..leaf_size {
    levels[k] == in_bytes(digit => biased[4 * k + digit.clamp(0, 3)] - 128)
  }

  // Adding 2^15, and then taking it from the low half, makes that half signed.
  var words = [u32(0); leaf_size], halves = [u32(0); leaf_size]
  for k in 0..leaf_size { words[k] = (u32(levels[k]) + 0x8000) ^ 0x8000 }
  for k in 0..leaf_size {
    (first, second) = (words[k / 2 * 2] >> (16 * (k % 2)), words[k / 2 * 2 + 1] >> (16 * (k % 2)))
    halves[k] = (first & 0xffff) | (second <<% 16)
  }

  Digits { levels: proof_only(levels), signed, unsigned, halves }
}

pub inline fn word_of<n>(bytes: [u8; n], k: Int) -> u32 {
  require 0 <= k < n / 4

  u32(bytes[4 * k])
    | (u32(bytes[4 * k + 1]) << 8)
    | (u32(bytes[4 * k + 2]) << 16)
    | (u32(bytes[4 * k + 3]) << 24)
}
