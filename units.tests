import random

// Tenths of a unit whose nearest whole numbers don't sum to zero. The flow closest to a half moves.
expect convert([3, 4, -7], 10) == [0, 1, -1]
expect convert([-3, -4, 7], 10) == [0, -1, 1]
expect convert([17, 16, 0, -33], 10) == [2, 1, 0, -3]
expect convert([12, 24, -36], 10) == [1, 3, -4]
expect convert([2, 3, -5], 10) == [0, 0, 0]

// Of those that tie, the first move, and a whole number of units never does.
expect convert([4, 4, -8], 10) == [1, 0, -1]
expect convert([-20, 5, 5, 5, 5], 10) == [-2, 0, 0, 1, 1]
expect convert([3, 3, 3, 4, 3, 4, 3, 3, -26], 10) == [0, 0, 0, 1, 0, 1, 0, 0, -2]
expect convert([3, 3, 3, 4, 3, 4, 3, 3, 3, -29], 10) == [1, 0, 0, 1, 0, 1, 0, 0, 0, -3]

// These balance as they are, though rounding their running total would give 0, 1, -1 and 0.
expect convert([4, 4, -4, -4], 10) == [0, 0, 0, 0]

// Rounds in 128 bits, and then moves one flow at a time until they balance.
fn plain_converted(nanowatts: [Int], unit: Int) -> List<Int> {
  var flows = nanowatts.map(flow => flow.mul_div(1, unit, :half_up) else panic("it's no larger"))
  loop {
    step = Int(flows.sum(flow => i128(flow)).sign())
    if step == 0 { return flows }

    errors = List.filled_by(flows.size, at => (i128(flows[at]) * unit - nanowatts[at]) * step)
    first = errors.find(errors.max() else panic("there's a flow")) else panic("it's one of them")
    flows[first] -= step
  }
}

fn expect_converted(nanowatts: [Int], unit: Int) {
  flows = convert(nanowatts, unit)
  expect flows == plain_converted(nanowatts, unit)
  expect flows.sum(flow => i128(flow)) == 0
  expect convert(nanowatts.map(flow => -flow), unit) == flows.map(flow => -flow)
  for at, flow in flows {
    expect (i128(flow) * unit - nanowatts[at]).abs() < unit
    expect flow == 0 or flow.sign() == nanowatts[at].sign()
  }
}

test "every few small flows are rounded as the plain version does" {
  for unit in 1..=7 {
    for drawn in 0..11 * 11 * 11 {
      (a, b, c) = (drawn % 11 - 5, drawn / 11 % 11 - 5, drawn / 121 - 5)
      expect_converted([a, b, c, -a - b - c], unit)
    }
  }
}

test "flows of any size are rounded as the plain version does, with or without ties" (seed: u32) {
  var rng = random.new(seed)
  (bits, ties) = (rng.between(0, 54), each(0.0, 0.9))
  least = if rng.chance(0.5) { 0 } else { -1 << bits }
  var nanowatts = [rng.between(least, 1 << bits)] + List.filled(rng.below(200), 0)
  for at in 1..nanowatts.size {
    nanowatts[at] = if rng.chance(ties) {
      nanowatts[rng.below(at)]
    } else {
      rng.between(least, 1 << bits)
    }
  }

  nanowatts.push(-nanowatts.sum())
  rng.shuffle(edit nanowatts)
  expect_converted(nanowatts, rng.between(1, 1 << rng.between(0, bits + 8)))
}

test "the largest flows are rounded to the smallest and the largest units" {
  most = Int.max_value()
  unit = each(1, 2, 3, most / 2, most / 2 + 1, most / 3 * 2, most - 1, most)
  expect_converted([most, -most], unit)
  expect_converted([most / 2, most / 2 + 1, -most], unit)
  expect_converted([most, most, -most, -most / 3, -most / 3, -most / 3, -1], unit)
}
