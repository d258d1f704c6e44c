import big { Integer }
import random
import ./helpers { exact_power, whole }

test "levels run from the coldest to the hottest, by fourth powers" {
  scale = Scale.of([200.0, 0.0, 100.0]) else panic("they differ")
  expect scale.levels([0.0, 100.0, 200.0]) == [0, 1 << 26, 1 << 30]
}

test "an ordinary model takes one product, even with space as a surface" {
  space = List.filled(each(0, 1, 3), each(0.0, 2.7))
  (coldest, at) = (each(0.7, 60.1, 2000.0), each(0, 1, 3))
  kelvins = [2.0 * coldest, coldest, 5.0 * coldest]
  scale = Scale.of(kelvins[..at] + space + kelvins[at..]) else panic("they differ")
  expect scale.top == max_level and scale.short_levels(kelvins) is not none
}

test "levels are long once the hottest has over 5.5 times the second lowest temperature" {
  expect Scale.of([2.7, 100.0, 550.0])?.top == max_level
  expect Scale.of([2.7, 100.0, 550.001])?.top == max_long_level

  scale = Scale.of([0.0, 1.0, 8192.0]) else panic("they differ")
  expect scale.levels([0.0, 1.0, 3.0, 8192.0]) == [0, 256, 81 * 256, 1 << 60]
}

test "a level is the nearest to its fourth power, however close the temperatures are" (seed: u32) {
  var rng = random.new(seed)
  width = 16.0.ldexp(-rng.below(57))
  base = (9999.0 / (1.0 + width) / (1.0 + rng.float())).ldexp(-rng.below(34))
  coldest = if rng.chance(0.1) { 0.0 } else { base }
  hottest = base + base * width
  kelvins = [hottest, coldest, base] + List.filled_by(20, _ => base + base * width * rng.float())
  scale = Scale.of(kelvins) else panic("they differ")

  spread = exact_power(hottest).sub(exact_power(coldest))
  for at, level in scale.levels(kelvins) {
    rise = exact_power(kelvins[at]).sub(exact_power(coldest))
    share = rise.divide_to_float(spread) else panic("it's from 0 to 1")

    // A long level has more bits than the floats that it's found from.
    ideal = share * F64(scale.top)
    expect (F64(level) - ideal).abs() <= 0.5 + 2e-15 * ideal
  }

  // The factor is the flow of one level through one quantum.
  powers = spread.divide_to_float(exact_power(1.0)) else panic("it's finite")
  wanted = (56.70374419 * powers).ldexp(-72) / F64(scale.top)
  found = F64(scale.factor().halves).ldexp(-scale.factor().shift - 1)
  expect (found - wanted).abs() <= 1e-14 * wanted + F64(1).ldexp(-max_shift)
}

fn nanowatts_of(exact: [i128], factor: Factor) -> List<Int> fails FlowError {
  to_nanowatts(exact.map(flow => Wide.of(flow)), factor)
}

// Rounds the running total in one pass.
fn plain_rounded(exact: [i128], factor: F64) -> List<Int> {
  var flows = List<Int>(), total: i128 = 0, before = 0
  for flow in exact {
    total += flow
    nearest = whole(factor).mul(Integer.from_i128(total)).div_rounded(whole(1.0), :half_up)
    after = nearest?.to_int() else panic("the flows are small")
    flows.push(after - before)
    before = after
  }

  flows
}

// Rounding each of these alone would give 0, 0, 0 and -1.
expect nanowatts_of([4, 4, 4, -12], Factor.of(0.1)) == [0, 1, 0, -1]

expect nanowatts_of([1 << 62, -(1 << 62)], Factor.of(1.0)) fails :too_much_heat

expect nanowatts_of([max_nanowatts, -max_nanowatts], Factor.of(1.0))
  == [max_nanowatts, -max_nanowatts]

test "a factor may be of any size" {
  (most, sign) = (i128(1) << 125, each(1, -1))
  expect nanowatts_of([sign * most, -sign * most], Factor.of(each(0.0, 5e-324, 1e-39))) == [0, 0]

  huge = Factor.of(each(F64(1).ldexp(62), 1e300))
  expect nanowatts_of([0, 0], huge) == [0, 0]
  expect nanowatts_of([sign * each(1, most), 0], huge) fails :too_much_heat
}

test "rounding in chunks gives what one pass does" {
  var rng = random.new(1)
  (count, bits) = (each(chunk_size - 1, chunk_size, 2 * chunk_size + 5), each(0, 30, 70))
  var exact = List.filled_by(count, _ => i128(rng.between(-1 << 40, 1 << 40)) * (i128(1) << bits))
  exact.push(-exact.sum())
  expect nanowatts_of(exact, Factor.of(0.3.ldexp(-bits))) == plain_rounded(exact, 0.3.ldexp(-bits))
}

test "rounded flows balance, keep their signs, and are each within a nanowatt" (
  some_flows: List<i32>,
  sixteenths: u8,
) {
  exact = some_flows.map(flow => i128(flow)) + [-i128(some_flows.sum(flow => Int(flow)))]
  factor = F64(sixteenths) / 16.0
  flows = nanowatts_of(exact, Factor.of(factor))
  expect flows.size == exact.size and flows.sum() == 0
  for at, flow in flows {
    expect flow == 0 or i128(flow).sign() == exact[at].sign()
    expect (F64(flow) - F64(exact[at]) * factor).abs() <= 1.0
  }
}

test "each flow is within a nanowatt, however large it and the ones before it are" (seed: u32) {
  // A few flows of each size up to `bits`, and a factor that takes their totals to under 2^61 nW.
  var rng = random.new(seed)
  bits = rng.between(1, 120)
  var exact = List.filled_by(15, _ => {
    drawn = (i128(rng.between(-1 << 60, 1 << 60)) << 60) + rng.below(1 << 60)
    drawn >> (120 - rng.between(1, bits))
  })

  exact.push(-exact.sum())

  // The multiple takes the largest past 128 bits.
  multiple = u32(each(1, rng.between(2, 1 << 31)))
  spare_bits = if rng.chance(0.7) { 0 } else { rng.below(80) }
  factor = (1.0 + rng.float()).ldexp(56 - bits - spare_bits) / F64(multiple)
  flows = to_nanowatts(exact.map(flow => Wide.product(flow, multiple)), Factor.of(factor))
  expect flows.size == exact.size and flows.sum() == 0
  for at, flow in flows {
    amount = Integer.from_i128(exact[at]).mul_int(multiple)
    error = whole(1.0).mul_int(flow).sub(whole(factor).mul(amount))
    expect error.abs().compare(whole(1.0)) <= 0
    expect flow == 0 or i128(flow).sign() == exact[at].sign()
  }
}
