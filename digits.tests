test "all kinds of digits add up to their level" (levels: Levels) {
  digits = Digits.of(levels)
  for k, level in levels {
    var signed = 0, unsigned = 0
    for digit in reverse 0..4 {
      word = k / 4 * 4 + digit
      signed = 256 * signed + i8.wrap(digits.signed[word] >> (8 * (k % 4)))
      unsigned = 256 * unsigned + digits.unsigned[4 * word + k % 4]
    }

    (low, high) = (digits.halves[k / 2 * 2], digits.halves[k / 2 * 2 + 1])
    expect i16.wrap(low >> (16 * (k % 2))) + 65_536 * Int(i16.wrap(high >> (16 * (k % 2)))) == level
    expect signed == level and unsigned == level
  }
}
