import big { Integer }
import math { pi }
import random
import sim
import ./helpers {
  Model, Texture, boom, borderline_case, exact_power, expect_allowed, finest, in_line, next_piece,
  one_percent, origin, rough_boom, whole,
}

// Small tiles let a small table have several.
fn packed(model: Model, allowed: Allowance, tile_size: TileSize = 64) -> Operator {
  compress_in_tiles(model.positions, allowed, tile_size, (a, b) => {
    if a >= b { panic("only pairs with a < b are asked for") }
    model.area(a, b)
  })
}

fn two_plates(area: F64 = 1.0) -> Operator { compress(in_line(2), finest, (_, _) => area) }

// Surfaces 0 and 1 exchange a square meter, and 1 and 2 exchange `leak`.
fn cold_stage(leak: F64 = 0.0) -> Operator {
  compress(in_line(3), finest, (a, b) => match (a, b) {
    (0, 1) => 1.0
    (1, 2) => leak
    else => 0.0
  })
}

// The exchanges fall with the square of the difference in the surfaces' numbers.
fn boom_at(positions: [Position]) -> Operator {
  compress(positions, one_percent, (a, b) => 1e-5 / F64(b - a).powi(2))
}

fn saved(operator: Operator, label: Str = "") -> List<u8> {
  var bytes = List<u8>()
  operator.save(label, piece => bytes.extend(piece))
  bytes
}

fn loaded(bytes: [u8], positions: [Position], piece_size: Size = 1 << 20) -> Operator {
  var at: Size = 0
  load(positions, () => next_piece(bytes, piece_size, edit at))
}

// An operator whose surfaces are in line, and the same once it has been saved and loaded.
fn fresh_and_loaded(operator: Operator) -> List<Operator> {
  [operator, loaded(saved(operator), in_line(operator.surface_count()))]
}

fn expect_within(operator: Operator, model: Model, allowed: Allowance) {
  expect operator.surface_count() == model.positions.size
  for a in 0..model.positions.size {
    expect operator.exchange(a, a) == 0.0
    for b in 0..a {
      expect_allowed(operator.exchange(a, b), model.area(a, b), allowed)
      expect operator.exchange(a, b) == operator.exchange(b, a)
    }
  }
}

// A table of some texture and scale, with an allowance from loose to nearly lossless.
fn any_case(texture: Texture, seed: Int) -> (Model, Allowance) {
  var rng = random.new(seed)
  scale = F64(1).ldexp(rng.between(-45, 15))
  allowed = Allowance {
    relative: if rng.chance(0.2) { 0.0 } else { F64(1).ldexp(-rng.between(1, 18)) },
    absolute: max(scale * 1e-5.ldexp(-rng.below(30)), 1e-21),
  }

  (rough_boom(rng.between(60, 170), texture, scale, seed), allowed)
}

test "every exchange is symmetric and within the allowance, at the edges of leaves and tiles" {
  model = boom(each(0, 1, 2, 15, 16, 17, 31, 32, 33, 64, 65, 129))
  expect_within(packed(model, one_percent), model, one_percent)
}

test "every exchange of an awkward table is within any allowance" (texture: Texture, seed: u32) {
  set_time_limit(120s)
  (model, allowed) = any_case(texture, seed)
  expect_within(packed(model, allowed), model, allowed)
}

test "a borderline table is packed within its allowance" (texture: Texture, seed: u32) {
  set_time_limit(120s)
  (model, allowed) = borderline_case(each(2, 20, 100), texture, seed)
  expect_within(packed(model, allowed), model, allowed)
}

test "entries that F32 can't hold are within the tightest allowance that's checked in it" (
  seed: u32,
) {
  set_time_limit(120s)
  var rng = random.new(seed)
  (plain, scale) = (boom(150, seed), F64(1).ldexp(rng.between(-60, 15)))
  model = Model.of(plain.positions, (a, b) => {
    if rng.chance(0.0005) { 5e-324.ldexp(rng.below(1000)) } else { scale * plain.area(a, b) }
  })

  allowed = Allowance { relative: 0.001, absolute: max(scale * 1e-5.ldexp(-rng.below(30)), 1e-21) }
  expect allowed.suits_f32()
  expect_within(packed(model, allowed, 256), model, allowed)
}

fn pair(area: F64) -> Model {
  Model.of([origin, Position { ..origin, x: 1.0 }], (_, _) => area)
}

test "an exchange at the absolute allowance, just under it or just over it is packed" {
  (model, allowed) =
    (pair(each(1e-9, 9.999e-10, 1.00000001e-9)), Allowance { relative: 0.01, absolute: 1e-9 })
  expect_within(packed(model, allowed), model, allowed)
}

test "an exchange that F32 rounds up to a power of two is packed" {
  model = pair(0.99999999.ldexp(each(-40, 0, 23)))
  expect_within(packed(model, one_percent), model, one_percent)
}

test "an exchange is within an allowance that's finer than its float" {
  (model, allowed) = (pair(7.77e-6), Allowance { relative: 0.0, absolute: 1e-21 })
  expect_within(packed(model, allowed), model, allowed)
}

// Packs a table that's too large to write out, and checks the rows of a few surfaces.
fn packed_large(
  positions: [Position],
  allowed: Allowance,
  area: pure fn(Int, Int) -> F64,
) -> Operator {
  operator = compress(positions, allowed, area)
  for a in 0..positions.size by positions.size / 7 {
    for b in a + 1..positions.size { expect_allowed(operator.exchange(a, b), area(a, b), allowed) }
  }

  operator
}

test "a long boom is packed, though its exchanges fall through the absolute allowance" {
  set_time_limit(120s)
  positions = List.filled_by(20_000, i => Position { ..origin, x: F64(i) / 100.0 })
  allowed = Allowance { relative: 0.01, absolute: 1e-13 }
  operator = packed_large(positions, allowed, (a, b) => 1e-5 / F64((b - a) * (b - a)))
  flows = operator.net_flows(List.filled_by(20_000, i => if i == 0 { 350.0 } else { 280.0 }))
  expect (F64(-flows[0]) - 8_263_529.0).abs() <= 0.011 * 8_263_529.0 and flows.sum() == 0
}

test "two plates at a right angle are packed, and exchange nothing within a plate" {
  set_time_limit(120s)
  positions = List.filled_by(5000, i => {
    (u, v) = ((F64(i % 50) + 0.5) / 50.0, (F64(i % 2500 / 50) + 0.5) / 50.0)
    if i < 2500 { Position { x: u, y: v, z: 0.0 } } else { Position { x: 0.0, y: v, z: u } }
  })

  _ = packed_large(positions, Allowance { relative: 0.01, absolute: 1e-8 }, (a, b) => {
    if (a < 2500) == (b < 2500) { return 0.0 }
    line = positions[a].minus(positions[b])
    positions[a].x * positions[b].z / (pi * line.dot(line).powi(2) * 50.0.powi(4))
  })
}

// A closure that's pure can't count its own calls, but a test records those of a port.
port Exchanges {
  area(a: Int, b: Int) pure -> F64
}

type SameAreas {}

SameAreas is Exchanges {
  fn area(self, _a: Int, _b: Int) -> F64 { 0.5 }
}

test "each pair is asked for exactly once, with the lower number first"
    with Exchanges = SameAreas {} {
  // The largest count takes two strips of one tile, and a line is asked for four rows at a time.
  (count, tile_size, is_line) = (each(0, 1, 2, 17, 65, 150), each(32, 256), each(false, true))
  line = List.filled_by(count, i => Position { ..origin, x: F64(count - i) })
  positions = if is_line { line } else { boom(count).positions }
  _ = compress_in_tiles(positions, one_percent, tile_size, (a, b) => Exchanges.area(a, b))

  var pairs = List<(Int, Int)>()
  for a in 0..count {
    for b in a + 1..count { pairs.push((a, b)) }
  }

  expect Exchanges.area.calls.map(call => (call.args.a, call.args.b)).sorted() == pairs
}

test "surfaces may all be in one place" {
  model = Model.of(List.filled(70, origin), (a, b) => F64(a + b))
  expect_within(packed(model, one_percent), model, one_percent)
}

test "a bad allowance or position is refused" {
  expect compress(
    [origin],
    Allowance { relative: 5.0, absolute: 1e-9 },
    (_, _) => 1.0,
  ) fails :bad_allowance
  lost = Position { ..origin, y: each(F64.nan(), F64.infinity()) }
  expect compress([origin, lost], one_percent, (_, _) => 1.0) fails :bad_position(1)
}

test "a bad allowance is refused first, then a bad position, a bad exchange and too much exchange" {
  lost = [origin, Position { ..origin, y: F64.infinity() }, Position { ..origin, x: F64.nan() }]
  expect compress(lost, Allowance { ..finest, relative: 1.0 }, (_, _) => -1.0) fails :bad_allowance
  expect compress(lost, finest, (_, _) => -1.0) fails :bad_position(1)
  expect compress(in_line(3), finest, (a, _) => if a == 1 {
    -1.0
  } else {
    1e7
  }) fails :bad_exchange(1, 2)
}

test "a table that's only filled in with the higher number first is packed as zeros" {
  operator = compress(in_line(2), finest, (a, b) => if a > b { 1.0 } else { 0.0 })
  expect operator.exchange(0, 1) == 0.0 and operator.exchange(1, 0) == 0.0
  expect operator.net_flows([300.0, 400.0]) == [0, 0]
}

test "a bad exchange is refused, with its pair" {
  bad = each(-1e-30, F64.nan(), F64.infinity(), 1.0001e7)
  expect compress(boom(40).positions, one_percent, (a, b) => if (a, b) == (3, 37) {
    bad
  } else {
    1.0
  }) fails :bad_exchange(3, 37)
}

type SomeBadAreas { bad: List<(Int, Int)> }

SomeBadAreas is Exchanges {
  fn area(self, a: Int, b: Int) -> F64 {
    if @bad.has((a, b)) { -1.0 } else { 0.5 }
  }
}

test "packing stops soon after it meets a bad exchange, wherever that is" (seed: u32) {
  set_time_limit(120s)
  var rng = random.new(seed)
  (count, tile_size) = (rng.between(2, 500), 16)
  bad = List.filled_by(rng.between(1, 3), _ => {
    b = rng.between(1, count - 1)
    (rng.below(b), b)
  })

  with Exchanges = SomeBadAreas { bad } {
    _ = compress_in_tiles(
      in_line(count),
      one_percent,
      tile_size,
      (a, b) => Exchanges.area(a, b),
    ) catch :bad_exchange(a, b) {
      expect bad.has((a, b))

      // README.md allows so many more tiles, after the one that has the first bad exchange.
      tiles = Exchanges.area.calls.map(call => (call.args.a / tile_size, call.args.b / tile_size))
      met = Exchanges.area.calls.find_where(call => call.result == -1.0) else panic("it was asked")
      before = Set.of(tiles[..=met]).size
      expect Set.of(tiles).size - before <= max(32, before / 4)
      return
    }
  }

  panic("it was packed")
}

// The Stefan-Boltzmann law, in nanowatts for each square meter.
fn emitted(kelvin: F64) -> F64 { 5.670374419e-8 * kelvin.powi(4) * 1e9 }

test "heat flows from a warm plate to a cold one" {
  operator = compress([origin, origin], one_percent, (_, _) => 0.5)

  // Half of 5.670374419e-8 * (300^4 - 100^4) is 226.81497676 W.
  expect operator.net_flows([300.0, 100.0]) == [-226_814_976_760, 226_814_976_760]
}

test "flows balance, follow the packed table, and never run from cold to hot" (
  texture: Texture,
  seed: u32,
) {
  set_time_limit(120s)
  (model, allowed) = any_case(texture, seed)
  operator = packed(model, allowed)
  var rng = random.new(seed)
  kelvins = model.positions.map(_ => (40.0 + 400.0 * rng.float()).clamp(100.0, 400.0))
  flows = operator.net_flows(kelvins)
  expect flows.size == kelvins.size and flows.sum() == 0

  level_size = (emitted(400.0) - emitted(100.0)) / F64(1 << 30)
  for a, flow in flows {
    var expected = 0.0, total = 0.0
    for b, kelvin in kelvins {
      area = operator.exchange(a, b)
      expected += area * (emitted(kelvin) - emitted(kelvins[a]))
      total += area
    }

    expect (F64(flow) - expected).abs() <= 1.0 + total * level_size
    expect (kelvins[a] < 400.0 or flow <= 0) and (kelvins[a] > 100.0 or flow >= 0)
  }
}

test "a small flow is right to a nanowatt, between surfaces that exchange gigawatts" {
  (large, small) = (each(1.0, 1e5, 1e6), F64(1).ldexp(-35))
  operator = compress(List.filled(4, origin), finest, (a, b) => match (a, b) {
    (0, 3) => large
    (1, 2) => small
    else => 0.0
  })

  // 2^-35 times 5.670374419e-8 * 500^4 is 103.14 nW.
  flows = operator.net_flows([0.0, 0.0, 500.0, 500.0])
  expect 103 <= flows[1] <= 104 and flows[2] == -flows[1]
}

test "the flow between two temperatures that are almost equal is right to a nanowatt" {
  operator = compress([origin, origin], finest, (_, _) => 1e6)

  // 1e6 times 5.670374419e-8 * 4 * 300^3 * 2^-40 is 5569.75 nW.
  expect operator.net_flows([300.0, 300.0 + F64(1).ldexp(-40)]) == [5570, -5570]
}

test "a hot surface that nothing sees leaves the flow between 4 K and 20 K alone" {
  flows = cold_stage().net_flows([4.0, 20.0, each(5772.0, 1500.0)])
  expect 9_058_072 <= flows[0] <= 9_058_093
  expect flows[2] == 0 and flows.sum() == 0
}

test "a cold stage that loses more than the Sun gives it is shown as losing heat" {
  flows = cold_stage(leak: F64(1).ldexp(-33)).net_flows([4.0, 20.0, 5772.0])
  expect 1_731_049 <= -flows[1] <= 1_731_084
  expect 9_058_072 <= flows[0] <= 9_058_093
  expect 7_327_016 <= -flows[2] <= 7_327_017 and flows.sum() == 0
}

test "4 K is told from 6 K, beside a surface at up to 10,000 K" {
  flows = cold_stage().net_flows([4.0, 6.0, each(400.0, 1500.0, 10_000.0)])
  expect 58_970 <= flows[0] <= 58_973 and flows.sum() == 0
}

test "a pair at 1 K and 2 K and a pair at 300 K and 400 K each get their own flow" {
  operator = compress(in_line(4), finest, (a, b) => if a / 2 == b / 2 { 0.01 } else { 0.0 })
  flows = operator.net_flows([2.0, 1.0, 300.0, 400.0])
  expect 8 <= -flows[0] <= 9
  expect 9_923_155_219 <= flows[2] <= 9_923_155_247 and flows.sum() == 0
}

test "the warm end of a cold boom loses heat, with the Sun as a surface" {
  operator = compress(in_line(2001), one_percent, (a, b) => {
    if b < 2000 { 0.01 / F64((b - a) * (b - a)) } else { 0.0 }
  })

  flows = operator.net_flows([20.0] + List.filled(1999, 4.0) + [5772.0])
  expect (F64(-flows[0]) - 148_954.0).abs() <= 0.0101 * 148_954.0
  expect flows[2000] == 0 and flows.sum() == 0
}

test "two surfaces at 4 K have no flow, with the Sun as a surface" {
  expect cold_stage().net_flows([4.0, 4.0, 5772.0]) == [0, 0, 0]
}

// A pair's margin, in nanowatts for each square meter. It's the closer of README.md's two limits.
fn margin(warmer: F64, kelvins: [F64]) -> F64 {
  [coldest, .., hottest] = kelvins.sorted() else panic("there's a pair")
  powers = exact_power(hottest).sub(exact_power(coldest))
  spread = powers.divide_to_float(exact_power(1.0)) else panic("it's finite")
  min(1.0 + 1e-6 * emitted(warmer), 1.00002 * emitted(1.0) * spread.ldexp(-30))
}

// Checks each flow against the packed table's exact one, in big integers.
fn expect_true_flows(operator: Operator, kelvins: [F64]) {
  flows = operator.net_flows(kelvins)
  expect flows.size == kelvins.size and flows.sum() == 0

  (sigma, nanowatt) = (5_670_374_419, whole(1.0).pow(5).mul_int(100_000_000))
  powers = kelvins.map(exact_power)
  margins = kelvins.map(kelvin => margin(kelvin, kelvins))
  for a, own in kelvins {
    var exact = Integer.from_int(0), limit = 1.0, is_still = true
    for b, kelvin in kelvins {
      area = operator.exchange(a, b)
      if area == 0.0 or kelvin == own { continue }
      exact = exact.add(whole(area).mul(powers[b].sub(powers[a])).mul_int(sigma))
      limit += area * max(margins[a], margins[b])
      is_still = false
    }

    error = nanowatt.mul_int(flows[a]).sub(exact).divide_to_float(nanowatt)
    expect error is some(nanowatts) and nanowatts.abs() <= limit
    expect flows[a] == 0 or not is_still
    expect flows[a] <= 0 or kelvins.any(kelvin => kelvin > own)
    expect flows[a] >= 0 or kelvins.any(kelvin => kelvin < own)
  }
}

// Temperatures that span anything up to 20 octaves, with ties, near ties and a few for space.
fn any_kelvins(count: Size, edit rng: random.Rng) -> List<F64> {
  hottest = match rng.below(4) {
    0 => 10_000.0
    1 => (1.0 + rng.float()).ldexp(rng.between(-4, 27))
    else => 10_000.0 * (-8.0 * rng.float()).exp2()
  }

  octaves = rng.float() * if rng.chance(0.5) { 4.0 } else { 20.0 }
  space = if rng.chance(0.5) { 0.0 } else { hottest * 0.01 * rng.float() }
  var kelvins: List<F64> = [hottest]
  while kelvins.size < count {
    earlier = kelvins[rng.below(kelvins.size)]
    kelvins.push(match rng.below(10) {
      0 => space
      1 => earlier
      2 => earlier - earlier.ldexp(-rng.between(1, 53))
      else => hottest * (-octaves * rng.float()).exp2()
    })
  }

  rng.shuffle(edit kelvins)
  kelvins
}

test "every flow that's given is within its margin, whatever the temperatures are" (seed: u32) {
  set_time_limit(120s)
  var rng = random.new(seed)
  for _ in 0..10 {
    kelvins = any_kelvins(rng.between(2, 10), edit rng)

    // Few pairs see each other, so that a hot pair's margin doesn't hide a cold one's error.
    model = Model.of(in_line(kelvins.size), (a, b) => {
      most = min(1e5, 1e17 / emitted(max(kelvins[a], kelvins[b])))
      if rng.chance(0.3) { most * rng.float().powi(8) } else { 0.0 }
    })

    operator = packed(model, finest)
    _ = operator.net_flows(kelvins) catch :bad_temperature(surface) {
      expect kelvins.find_where(kelvin => kelvin > 10_000.0) == surface
      continue
    }

    expect_true_flows(operator, kelvins)
  }
}

test "every flow of an awkward table is within its margin, if a shield hides the cold surfaces" {
  set_time_limit(120s)
  rough = rough_boom(100, each(Texture.all), 1000.0, 1)
  var rng = random.new(1)
  hot = each(400.0, 5772.0)
  kelvins = rough.positions.map(at => (0.5 + rng.float()) * if at.x < 5.0 { 10.0 } else { hot })
  model = Model.of(rough.positions, (a, b) => {
    if (kelvins[a] < 100.0) == (kelvins[b] < 100.0) { rough.area(a, b) } else { 0.0 }
  })

  expect_true_flows(packed(model, one_percent), kelvins)
}

test "temperatures too low for their fourth powers to be floats produce no flow" {
  operator = compress([origin, origin], one_percent, (_, _) => 1e6)
  expect operator.net_flows([0.0, each(-0.0, 5e-324, 1e-90, 1e-80)]) == [0, 0]
}

test "equal temperatures produce no flow" {
  count = each(0, 1, 100)
  kelvins = List.filled(count, each(0.0, 2.7, 293.15, 10_000.0))
  expect packed(boom(count), one_percent).net_flows(kelvins) == List.filled(count, 0)
}

test "surfaces at one temperature have no flow, whatever goes on where they can't see" {
  plain = boom(200)
  model =
    Model.of(plain.positions, (a, b) => if (a < 150) == (b < 150) { plain.area(a, b) } else { 0.0 })
  kelvins = List.filled_by(200, i => if i < 150 { 293.15 } else { F64(2 * i) })
  flows = packed(model, Allowance { relative: 0.01, absolute: 1e-7 }).net_flows(kelvins)
  expect flows[..150].all(flow => flow == 0) and flows[199] < 0
}

test "bad temperatures are refused" {
  operator = compress([origin, origin], one_percent, (_, _) => 1.0)
  expect operator.net_flows([300.0]) fails :wrong_count(1, 2)
  expect operator.net_flows([
    300.0,
    each(-1.0, F64.nan(), F64.infinity(), 1e80),
  ]) fails :bad_temperature(1)
  expect operator.net_flows([0.0, each(1e6, 1e77)]) fails :bad_temperature(1)
}

test "a temperature above 10,000 K is refused, even if nothing sees it, in any unit and once loaded" {
  kelvins = [300.0, 400.0, each(F64.from_bits(10_000.0.bits() + 1), 1e6, 1e8, 1e30)]
  for operator in fresh_and_loaded(cold_stage()) {
    expect operator.net_flows(kelvins) fails :bad_temperature(2)
    expect operator.net_flows_in(kelvins, 1000) fails FlowError.bad_temperature(2)
  }
}

test "a temperature of exactly 10,000 K is accepted, and leaves the other flows alone" {
  expect cold_stage().net_flows([300.0, 400.0, 10_000.0]) == [992_315_523_325, -992_315_523_325, 0]
  expect cold_stage().net_flows([4.0, 20.0, 10_000.0]) == [9_058_083, -9_058_083, 0]
  expect cold_stage().net_flows([10_000.0; 3]) == [0, 0, 0]
}

test "the lowest bad surface is named, after a bad unit or count and before too much heat" {
  expect cold_stage().net_flows([20_000.0; 3]) fails :bad_temperature(0)
  expect cold_stage().net_flows([300.0, 20_000.0, -1.0]) fails :bad_temperature(1)
  expect cold_stage().net_flows([300.0, 20_000.0]) fails :wrong_count(2, 3)
  expect cold_stage().net_flows_in([300.0, 20_000.0], 0) fails UnitError.bad_unit(0)

  unit = each(1, 1000, Int.max_value())
  expect two_plates().net_flows([0.0, 20_000.0]) fails :bad_temperature(1)
  expect two_plates().net_flows_in([0.0, 20_000.0], unit) fails FlowError.bad_temperature(1)
  expect two_plates(16.0).net_flows([0.0, 10_000.0]) fails :too_much_heat
}

// What 8 m² carries from 10,000 K to 0 K, which is just under the limit of 4.6 GW.
const largest_flow = 4_536_299_535_200_000_000

test "a flow just under the limit is given, and one just over it is too much heat" {
  expect two_plates(8.0).net_flows([0.0, 10_000.0]) == [largest_flow, -largest_flow]
  expect two_plates(8.25).net_flows([0.0, 10_000.0]) fails :too_much_heat
}

test "past the limit in all, the surfaces' numbers decide whether that's too much heat" {
  adjacent = compress(in_line(4), finest, (a, b) => if a / 2 == b / 2 { 8.0 } else { 0.0 })
  expect adjacent.net_flows([0.0, 10_000.0, 0.0, 10_000.0])
    == [largest_flow, -largest_flow, largest_flow, -largest_flow]

  crossed = compress(in_line(4), finest, (a, b) => if b == a + 2 { 8.0 } else { 0.0 })
  expect crossed.net_flows([0.0, 0.0, 10_000.0, 10_000.0]) fails :too_much_heat
}

test "flows come in the unit that's named" {
  (unit, flow) =
    each((1, 992_315_523_325), (1000, 992_315_523), (1_000_000, 992_316), (1_000_000_000, 992))

  expect two_plates().net_flows([300.0, 400.0]) == [992_315_523_325, -992_315_523_325]
  expect two_plates().net_flows_in([300.0, 400.0], unit) == [flow, -flow]
  expect two_plates().net_flows_in([300.0, 300.0], unit) == [0, 0]
}

test "half a unit goes away from zero" {
  expect two_plates().net_flows_in([300.0, 400.0], 2) == [496_157_761_663, -496_157_761_663]
  expect two_plates().net_flows_in([300.0, 400.0], 10) == [99_231_552_333, -99_231_552_333]
  expect two_plates().net_flows_in([400.0, 300.0], 10) == [-99_231_552_333, 99_231_552_333]
}

test "a unit may be larger than the flows" {
  expect two_plates().net_flows_in([300.0, 400.0], 1_984_631_046_650) == [1, -1]
  expect two_plates().net_flows_in([300.0, 400.0], 1_984_631_046_651) == [0, 0]
  expect two_plates().net_flows_in([300.0, 400.0], Int.max_value()) == [0, 0]
}

test "a cold stage's flows come in microwatts and milliwatts, packed or loaded" {
  for operator in fresh_and_loaded(cold_stage(leak: F64(1).ldexp(-33))) {
    expect operator.net_flows([4.0, 20.0, 5772.0]) == [9_058_083, -1_731_067, -7_327_016]
    expect operator.net_flows_in([4.0, 20.0, 5772.0], 1000) == [9058, -1731, -7327]
    expect operator.net_flows_in([4.0, 20.0, 5772.0], 1_000_000) == [9, -2, -7]
  }
}

test "flows whose nearest units balance are left at those" {
  operator = compress(in_line(5), finest, (a, b) => if a < 2 and b == a + 2 { 1.0 } else { 0.0 })
  expect operator.net_flows_in([300.0, 300.0, 400.0, 400.0, 350.0], 1_000_000_000)
    == [992, 992, -992, -992, 0]
}

test "flows whose nearest units would lose heat still balance" {
  // The nearest watts are 992, 992 and -1,985.
  operator = compress(in_line(3), finest, (_, b) => if b == 2 { 1.0 } else { 0.0 })
  expect operator.net_flows_in([300.0, 300.0, 400.0], 1_000_000_000) == [992, 992, -1984]
}

test "flows in any unit balance, and are less than a unit from those in nanowatts" (seed: u32) {
  set_time_limit(120s)
  var rng = random.new(seed)
  operator = packed(boom(rng.between(2, 40), seed), one_percent)
  kelvins = List.filled_by(operator.surface_count(), _ => F64(rng.between(1, 400)))
  nanowatts = operator.net_flows(kelvins)
  expect operator.net_flows_in(kelvins, 1) == nanowatts
  for bits in 1..40 {
    unit = rng.between(1, 1 << bits)
    flows = operator.net_flows_in(kelvins, unit)
    expect flows.size == nanowatts.size and flows.sum() == 0
    for a, flow in flows { expect (flow * unit - nanowatts[a]).abs() < unit }
  }
}

test "a unit below 1 is refused, before the temperatures are looked at" {
  unit = each(0, -1000, Int.min_value())
  expect two_plates()
    .net_flows_in([300.0, each(400.0, 300.0, -1.0)], unit) fails UnitError.bad_unit(unit)
  expect two_plates().net_flows_in([300.0, 400.0, 350.0], unit) fails UnitError.bad_unit(unit)
  expect "{UnitError.bad_unit(-1000)}" == "the unit is -1000 nanowatts, but has to be at least 1"
}

test "what's refused in nanowatts is refused in any unit" {
  unit = each(1, 1_000_000_000, Int.max_value())
  expect two_plates().net_flows_in([300.0, 400.0, 350.0], unit) fails FlowError.wrong_count(3, 2)
  expect two_plates().net_flows_in([300.0, -1.0], unit) fails FlowError.bad_temperature(1)
  expect two_plates(16.0).net_flows_in([0.0, 10_000.0], unit) fails FlowError.too_much_heat
}

test "no surfaces, or one, have no flow in a unit" {
  expect compress(in_line(0), finest, (_, _) => 1.0).net_flows_in([], 1000) == []
  expect compress(in_line(1), finest, (_, _) => 1.0).net_flows_in([300.0], 1000) == [0]
}

// This has to go on compiling, as the programs that were written before there were units do.
fn is_too_hot(operator: Operator, kelvins: [F64]) -> Bool {
  _ = operator.net_flows(kelvins) catch error {
    return match error {
      :wrong_count(_, _) | :bad_temperature(_) => false
      :too_much_heat => true
    }
  }

  false
}

expect is_too_hot(two_plates(16.0), [0.0, 10_000.0])

test "the largest table works, and a larger one is refused" {
  operator = compress([origin, origin], one_percent, (_, _) => 9.99e6)
  watts = F64(operator.net_flows([0.0, 100.0])[0]) / 1e9
  expect watts.is_near(operator.exchange(0, 1) * 5.670374419, 1e-6)
  expect compress([origin, origin, origin], one_percent, (_, _) => 4e6) fails :too_much_exchange

  // The most that a tile between two full patches can be given.
  clumps = List.filled_by(2048, i => Position { ..origin, x: F64(i % 2) * 1e4 + F64(i) })
  expect compress(clumps, one_percent, (_, _) => max_exchange) fails :too_much_exchange
}

test "a table of exactly 10 km² is packed, and one with the least bit more is refused" {
  operator = two_plates(1e7)
  expect operator.exchange(0, 1) == 1e7
  expect operator.net_flows([0.0, 1.0]) == [567_037_442, -567_037_442]
  expect compress(in_line(3), finest, (a, b) => match (a, b) {
    (0, 1) => 1e7
    (1, 2) => F64(1).ldexp(-60)
    else => 0.0
  }) fails :too_much_exchange
}

test "the unit of the positions changes neither the bytes nor the flows" {
  set_time_limit(120s)
  scale = each(1024.0, 1.0 / 1024.0)
  usual = boom_at(in_line(2000))
  scaled = boom_at(in_line(2000).map(at => Position { ..at, x: scale * at.x }))
  expect scaled.breakdown().total_bytes() == 370_236

  kelvins = [350.0] + List.filled(1999, 280.0)
  flows = scaled.net_flows(kelvins)
  expect flows == usual.net_flows(kelvins) and flows[0] == -8_261_491
}

test "two distant clumps take a block of patterns between them, and entries for nearby leaves" {
  positions = List.filled_by(128, i => Position { ..origin, x: F64(i % 2) * 100.0 + F64(i) / 64.0 })
  bytes = compress(positions, one_percent, (_, _) => 0.75).breakdown()
  expect "{bytes}" == """
    entries           3,584 bytes in 14 blocks
    patterns          1,104 bytes in 7 blocks
    headers             712 bytes
    surfaces          3,072 bytes
    total             8,472 bytes
    """
}

test "the breakdown accounts for every byte that a copy of the operator takes" {
  operator = packed(rough_boom(200, each(Texture.all), 1.0, 1), one_percent, each(32, 64))
  var twin: Operator? = none
  allocated = sim.bytes_allocated(() => { twin = copy operator })
  expect twin?.breakdown().total_bytes() == allocated
  expect operator.breakdown().surface_bytes == 200 * 8 + 200 * 16
}

test "a table that's within the allowance of zero has no blocks" {
  bytes = packed(boom(100), Allowance { relative: 0.0, absolute: 1e-3 }).breakdown()
  expect bytes.entry_blocks == 0 and bytes.pattern_blocks == 0
}

test "a smooth table takes under a byte for each pair, and more if the allowance is tighter" {
  model = boom(600)
  loose = packed(model, one_percent, 256).breakdown()
  tight = packed(model, Allowance { ..one_percent, relative: 1e-4 }, 256).breakdown()
  expect loose.total_bytes() < 600 * 599 / 2 and loose.total_bytes() < tight.total_bytes()
}

test "errors say which input was wrong" {
  expect "{TableError.bad_exchange(3, 37)}"
    == "the exchange between surfaces 3 and 37 isn't from 0 to 10000000 square meters"
  expect "{TableError.too_much_exchange}"
    == "the packed exchanges add up to more than 10000000 square meters"
  expect "{TableError.bad_allowance}"
    == "an allowance needs a relative part from 0 to below 1, and a finite absolute part of at least 1e-21"
  expect "{TableError.bad_position(4)}" == "the position of surface 4 isn't finite"
  expect "{FlowError.wrong_count(1, 2)}"
    == "the number of temperatures is 1, but the number of surfaces is 2"
  expect "{FlowError.bad_temperature(2)}" == "the temperature of surface 2 isn't from 0 to 10000 K"
  expect "{FlowError.too_much_heat}" == "the flows are too large to count in nanowatts"
  expect "{LoadError.damaged}" == "the saved operator is damaged"
  expect "{LoadError.not_an_operator}" == "the bytes aren't a saved operator"
}
