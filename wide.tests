import big { Integer }
import random

fn Wide.to_big(self) -> Integer {
  Integer.from_i128(@high).shl(64).add(Integer.from_i128(@low))
}

// A word that's often all zeros or all ones, so that carries run on.
fn any_word(edit rng: random.Rng) -> u64 {
  match rng.below(4) {
    0 => 0
    1 => u64.wrap(-1)
    else => (u64(rng.below(1 << 32)) << 32) | u64(rng.below(1 << 32))
  }
}

fn any_wide(edit rng: random.Rng) -> Wide {
  high = i128(Int.wrap(any_word(edit rng))) * word + any_word(edit rng)
  Wide { high: high >> rng.between(3, 127), low: any_word(edit rng) }
}

test "a wide number holds any i128, and its product with any u32" (number: i128, factor: u32) {
  expect Wide.of(number).to_big() == Integer.from_i128(number)
  expect Wide.product(number, factor).to_big() == Integer.from_i128(number).mul_int(factor)
}

test "sums, signs and sizes are those of big integers" (seed: u32) {
  var rng = random.new(seed)
  (a, b) = (any_wide(edit rng), any_wide(edit rng))
  expect a.plus(b).to_big() == a.to_big().add(b.to_big())
  expect a.is_negative() == a.to_big().negative and a.abs().to_big() == a.to_big().abs()
}

test "scaling is exact at every shift, and only gives up from 2^64 on" (seed: u32) {
  var rng = random.new(seed)
  (number, factor) = (any_wide(edit rng).abs(), Int(any_word(edit rng) >> rng.between(1, 63)))
  for shift in 0..255 {
    exact = number.to_big().mul_int(factor).shr(shift)
    match number.scaled(factor, shift) {
      some(found) => expect Integer.from_i128(found) == exact
      none => expect exact.magnitude.bit_length() > 64
    }
  }
}
