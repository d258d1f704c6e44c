// Whole numbers of 192 bits, for the exact flows that are too large for an i128.

pub type Wide { high: i128, low: u64 }

const word = i128(1) << 64

pub spec fn Wide.value(self) -> Int { @high * word + @low }

pub spec fn values(numbers: [Wide]) -> [Int] { numbers.map(number => number.value()) }

pub spec fn fits(value: Int) -> Bool { value.abs() <= 1 << 190 }

pub inline fn Wide.of(number: i128) -> Wide {
  claim result.value() == number

  Wide { high: number >> 64, low: u64.wrap(number) }
}

pub inline fn Wide.product(number: i128, factor: u32) -> Wide {
  claim result.value() == number * factor and result.value().abs() <= 1 << 159

  low = i128(u64.wrap(number)) * factor
  Wide { high: (number >> 64) * factor + (low >> 64), low: u64.wrap(low) }
}

internal inline fn Wide.plus(self, other: Wide) -> Wide {
  proved require fits(@value() + other.value())

  claim result.value() == @value() + other.value()

  low = i128(@low) + other.low
  Wide { high: @high + other.high + (low >> 64), low: u64.wrap(low) }
}

pub inline fn Wide.is_negative(self) -> Bool {
  claim result == (@value() < 0)

  @high < 0
}

internal inline fn Wide.abs(self) -> Wide {
  proved require fits(@value())

  claim result.value() == @value().abs()

  if not @is_negative() { return self }
  low = -i128(@low)
  Wide { high: (low >> 64) - @high, low: u64.wrap(low) }
}

// Multiplies by `factor / 2^shift`, and rounds down. It may return none from 2^64 on.
internal inline fn Wide.scaled(self, factor: Int, shift: Int) -> i128? {
  proved require @value() >= 0, factor >= 0, 0 <= shift < 255

  claim if result is some(found) { found == (@value() * factor) >> shift }

  // The product has four words. Each of these holds one, and carries the rest into the next.
  first = i128(@low) * factor
  second = i128(u64.wrap(@high)) * factor + (first >> 64)
  third = (@high >> 64) * factor + (second >> 64)
  prove second == ((@value() * factor) >> 64) - (@high >> 64) * factor * word
  prove third == (@value() * factor) >> 128
  proof shifts_in_turn(@value() * factor, 64, shift)
  proof shifts_in_turn(@value() * factor, 128, shift)
  if shift >= 128 { return third >> (shift - 128) }
  if shift >= 64 {
    return if third < word / 2 { (third * word + u64.wrap(second)) >> (shift - 64) } else { none }
  }

  if third == 0 and second < word / 2 { (second * word + u64.wrap(first)) >> shift } else { none }
}

proof fn shifts_in_turn(number: Int, first: Int, shift: Int) {
  require number >= 0, first >= 0

  claim shift < first or number >> shift == number >> first >> (shift - first)

  if shift >= first { shift_of_sum(first, shift - first) }
}
