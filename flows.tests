import big { Integer }
import random
import ./helpers {
  Model, Texture, any_case, boom, exact_power, finest, in_line, one_percent, origin, rough_boom,
  whole,
}

// The Stefan-Boltzmann law, in nanowatts for each square meter.
fn emitted(kelvin: F64) -> F64 { 5.670374419e-8 * kelvin.powi(4) * 1e9 }

test "heat flows from a warm plate to a cold one" {
  operator = compress([origin, origin], one_percent, (_, _) => 0.5)

  // Half of 5.670374419e-8 * (300^4 - 100^4) is 226.81497676 W.
  expect operator.net_flows([300.0, 100.0]) == [-226_814_976_760, 226_814_976_760]
}

test "flows balance, follow the packed table, and never run from cold to hot" (
  texture: Texture,
  seed: u32,
) {
  set_time_limit(120s)
  (model, allowed) = any_case(texture, seed)
  operator = packed(model, allowed)
  var rng = random.new(seed)
  kelvins = model.positions.map(_ => (40.0 + 400.0 * rng.float()).clamp(100.0, 400.0))
  flows = operator.net_flows(kelvins)
  expect flows.size == kelvins.size and flows.sum() == 0

  level_size = (emitted(400.0) - emitted(100.0)) / F64(1 << 30)
  for a, flow in flows {
    var expected = 0.0, total = 0.0
    for b, kelvin in kelvins {
      area = operator.exchange(a, b)
      expected += area * (emitted(kelvin) - emitted(kelvins[a]))
      total += area
    }

    expect (F64(flow) - expected).abs() <= 1.0 + total * level_size
    expect (kelvins[a] < 400.0 or flow <= 0) and (kelvins[a] > 100.0 or flow >= 0)
  }
}

test "a small flow is right to a nanowatt, between surfaces that exchange gigawatts" {
  (large, small) = (each(1.0, 1e5, 1e6), F64(1).ldexp(-35))
  operator = compress(List.filled(4, origin), finest, (a, b) => match (a, b) {
    (0, 3) => large
    (1, 2) => small
    else => 0.0
  })

  // 2^-35 times 5.670374419e-8 * 500^4 is 103.14 nW.
  flows = operator.net_flows([0.0, 0.0, 500.0, 500.0])
  expect 103 <= flows[1] <= 104 and flows[2] == -flows[1]
}

test "the flow between two temperatures that are almost equal is right to a nanowatt" {
  operator = compress([origin, origin], finest, (_, _) => 1e6)

  // 1e6 times 5.670374419e-8 * 4 * 300^3 * 2^-40 is 5569.75 nW.
  expect operator.net_flows([300.0, 300.0 + F64(1).ldexp(-40)]) == [5570, -5570]
}

test "a hot surface that nothing sees leaves the flow between 4 K and 20 K alone" {
  flows = cold_stage().net_flows([4.0, 20.0, each(5772.0, 1500.0)])
  expect 9_058_072 <= flows[0] <= 9_058_093
  expect flows[2] == 0 and flows.sum() == 0
}

test "a cold stage that loses more than the Sun gives it is shown as losing heat" {
  flows = cold_stage(leak: F64(1).ldexp(-33)).net_flows([4.0, 20.0, 5772.0])
  expect 1_731_049 <= -flows[1] <= 1_731_084
  expect 9_058_072 <= flows[0] <= 9_058_093
  expect 7_327_016 <= -flows[2] <= 7_327_017 and flows.sum() == 0
}

test "4 K is told from 6 K, beside a surface at up to 10,000 K" {
  flows = cold_stage().net_flows([4.0, 6.0, each(400.0, 1500.0, 10_000.0)])
  expect 58_970 <= flows[0] <= 58_973 and flows.sum() == 0
}

test "a pair at 1 K and 2 K and a pair at 300 K and 400 K each get their own flow" {
  operator = compress(in_line(4), finest, (a, b) => if a / 2 == b / 2 { 0.01 } else { 0.0 })
  flows = operator.net_flows([2.0, 1.0, 300.0, 400.0])
  expect 8 <= -flows[0] <= 9
  expect 9_923_155_219 <= flows[2] <= 9_923_155_247 and flows.sum() == 0
}

test "the warm end of a cold boom loses heat, with the Sun as a surface" {
  operator = compress(in_line(2001), one_percent, (a, b) => {
    if b < 2000 { 0.01 / F64((b - a) * (b - a)) } else { 0.0 }
  })

  flows = operator.net_flows([20.0] + List.filled(1999, 4.0) + [5772.0])
  expect (F64(-flows[0]) - 148_954.0).abs() <= 0.0101 * 148_954.0
  expect flows[2000] == 0 and flows.sum() == 0
}

test "two surfaces at 4 K have no flow, with the Sun as a surface" {
  expect cold_stage().net_flows([4.0, 4.0, 5772.0]) == [0, 0, 0]
}

// A pair's margin, in nanowatts for each square meter. It's the closer of README.md's two limits.
fn margin(warmer: F64, kelvins: [F64]) -> F64 {
  [coldest, .., hottest] = kelvins.sorted() else panic("there's a pair")
  powers = exact_power(hottest).sub(exact_power(coldest))
  spread = powers.divide_to_float(exact_power(1.0)) else panic("it's finite")
  min(1.0 + 1e-6 * emitted(warmer), 1.00002 * emitted(1.0) * spread.ldexp(-30))
}

// Checks each flow against the packed table's exact one, in big integers.
fn expect_true_flows(operator: Operator, kelvins: [F64]) {
  flows = operator.net_flows(kelvins)
  expect flows.size == kelvins.size and flows.sum() == 0

  (sigma, nanowatt) = (5_670_374_419, whole(1.0).pow(5).mul_int(100_000_000))
  powers = kelvins.map(exact_power)
  margins = kelvins.map(kelvin => margin(kelvin, kelvins))
  for a, own in kelvins {
    var exact = Integer.from_int(0), limit = 1.0, is_still = true
    for b, kelvin in kelvins {
      area = operator.exchange(a, b)
      if area == 0.0 or kelvin == own { continue }
      exact = exact.add(whole(area).mul(powers[b].sub(powers[a])).mul_int(sigma))
      limit += area * max(margins[a], margins[b])
      is_still = false
    }

    error = nanowatt.mul_int(flows[a]).sub(exact).divide_to_float(nanowatt)
    expect error is some(nanowatts) and nanowatts.abs() <= limit
    expect flows[a] == 0 or not is_still
    expect flows[a] <= 0 or kelvins.any(kelvin => kelvin > own)
    expect flows[a] >= 0 or kelvins.any(kelvin => kelvin < own)
  }
}

// Temperatures that span anything up to 20 octaves, with ties, near ties and a few for space.
fn any_kelvins(count: Size, edit rng: random.Rng) -> List<F64> {
  hottest = match rng.below(4) {
    0 => 10_000.0
    1 => (1.0 + rng.float()).ldexp(rng.between(-4, 27))
    else => 10_000.0 * (-8.0 * rng.float()).exp2()
  }

  octaves = rng.float() * if rng.chance(0.5) { 4.0 } else { 20.0 }
  space = if rng.chance(0.5) { 0.0 } else { hottest * 0.01 * rng.float() }
  var kelvins: List<F64> = [hottest]
  while kelvins.size < count {
    earlier = kelvins[rng.below(kelvins.size)]
    kelvins.push(match rng.below(10) {
      0 => space
      1 => earlier
      2 => earlier - earlier.ldexp(-rng.between(1, 53))
      else => hottest * (-octaves * rng.float()).exp2()
    })
  }

  rng.shuffle(edit kelvins)
  kelvins
}

test "every flow that's given is within its margin, whatever the temperatures are" (seed: u32) {
  set_time_limit(120s)
  var rng = random.new(seed)
  for _ in 0..10 {
    kelvins = any_kelvins(rng.between(2, 10), edit rng)

    // Few pairs see each other, so that a hot pair's margin doesn't hide a cold one's error.
    model = Model.of(in_line(kelvins.size), (a, b) => {
      most = min(1e5, 1e17 / emitted(max(kelvins[a], kelvins[b])))
      if rng.chance(0.3) { most * rng.float().powi(8) } else { 0.0 }
    })

    operator = packed(model, finest)
    _ = operator.net_flows(kelvins) catch :bad_temperature(surface) {
      expect kelvins.find_where(kelvin => kelvin > 10_000.0) == surface
      continue
    }

    expect_true_flows(operator, kelvins)
  }
}

test "every flow of an awkward table is within its margin, if a shield hides the cold surfaces" {
  set_time_limit(120s)
  rough = rough_boom(100, each(Texture.all), 1000.0, 1)
  var rng = random.new(1)
  hot = each(400.0, 5772.0)
  kelvins = rough.positions.map(at => (0.5 + rng.float()) * if at.x < 5.0 { 10.0 } else { hot })
  model = Model.of(rough.positions, (a, b) => {
    if (kelvins[a] < 100.0) == (kelvins[b] < 100.0) { rough.area(a, b) } else { 0.0 }
  })

  expect_true_flows(packed(model, one_percent), kelvins)
}

test "temperatures too low for their fourth powers to be floats produce no flow" {
  operator = compress([origin, origin], one_percent, (_, _) => 1e6)
  expect operator.net_flows([0.0, each(-0.0, 5e-324, 1e-90, 1e-80)]) == [0, 0]
}

test "equal temperatures produce no flow" {
  count = each(0, 1, 100)
  kelvins = List.filled(count, each(0.0, 2.7, 293.15, 10_000.0))
  expect packed(boom(count), one_percent).net_flows(kelvins) == List.filled(count, 0)
}

test "surfaces at one temperature have no flow, whatever goes on where they can't see" {
  plain = boom(200)
  model =
    Model.of(plain.positions, (a, b) => if (a < 150) == (b < 150) { plain.area(a, b) } else { 0.0 })
  kelvins = List.filled_by(200, i => if i < 150 { 293.15 } else { F64(2 * i) })
  flows = packed(model, Allowance { relative: 0.01, absolute: 1e-7 }).net_flows(kelvins)
  expect flows[..150].all(flow => flow == 0) and flows[199] < 0
}
