import big { Integer }
import random

test "levels run from the coldest to the hottest, by fourth powers" {
  scale = Scale.of([200.0, 0.0, 100.0]) else panic("they differ")
  expect scale.levels([0.0, 100.0, 200.0]) == [0, 1 << 26, 1 << 30]
}

// Rounds the running total in one pass.
fn plain_rounded(exact: [i128], unit: F64) -> List<Int> {
  var flows = List<Int>(), total: i128 = 0, before = 0
  for flow in exact {
    total += flow
    after = (F64(total) * unit).round_half_even().to_int() else panic("the flows are small")
    flows.push(after - before)
    before = after
  }

  flows
}

// Rounding each of these alone would give 0, 0, 0 and -1.
expect to_nanowatts([4, 4, 4, -12], 0.1) == [0, 1, 0, -1]

expect to_nanowatts([1 << 62, -(1 << 62)], 1.0) fails :too_much_heat

test "rounding in chunks gives what one pass does" {
  var rng = random.new(1)
  (count, bits) = (each(chunk_size - 1, chunk_size, 2 * chunk_size + 5), each(0, 30, 70))
  var exact = List.filled_by(count, _ => i128(rng.between(-1 << 40, 1 << 40)) * (i128(1) << bits))
  exact.push(-exact.sum())
  expect to_nanowatts(exact, 0.3.ldexp(-bits)) == plain_rounded(exact, 0.3.ldexp(-bits))
}

test "rounded flows balance, keep their signs, and are each within a nanowatt" (
  some_flows: List<i32>,
  sixteenths: u8,
) {
  exact = some_flows.map(flow => i128(flow)) + [-i128(some_flows.sum(flow => Int(flow)))]
  unit = F64(sixteenths) / 16.0
  flows = to_nanowatts(exact, unit)
  expect flows.size == exact.size and flows.sum() == 0
  for at, flow in flows {
    expect flow == 0 or i128(flow).sign() == exact[at].sign()
    expect (F64(flow) - F64(exact[at]) * unit).abs() <= 1.0
  }
}

// Multiplies by 2^256, which makes a whole number of each float in these tests.
fn whole(value: F64) -> Integer {
  Integer.from_float(value.ldexp(256)) else panic("it's finite")
}

test "each flow is within a nanowatt, however large it and the ones before it are" (seed: u32) {
  // A few flows of each size up to `bits`, and a unit that takes their totals to under 2^61 nW.
  var rng = random.new(seed)
  bits = rng.between(1, 120)
  var exact = List.filled_by(15, _ => {
    wide = (i128(rng.between(-1 << 60, 1 << 60)) << 60) + rng.below(1 << 60)
    wide >> (120 - rng.between(1, bits))
  })

  exact.push(-exact.sum())
  unit = (1.0 + rng.float()).ldexp(56 - bits - if rng.chance(0.7) { 0 } else { rng.below(80) })
  flows = to_nanowatts(exact, unit)
  expect flows.size == exact.size and flows.sum() == 0
  for at, flow in flows {
    error = whole(1.0).mul_int(flow).sub(whole(unit).mul(Integer.from_i128(exact[at])))
    expect error.abs().compare(whole(1.0)) <= 0
    expect flow == 0 or i128(flow).sign() == exact[at].sign()
  }
}
