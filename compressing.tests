import math { pi }
import random
import ./helpers {
  Model, Texture, any_case, boom, borderline_case, expect_allowed, finest, in_line, one_percent,
  origin,
}

fn expect_within(operator: Operator, model: Model, allowed: Allowance) {
  expect operator.surface_count() == model.positions.size
  for a in 0..model.positions.size {
    expect operator.exchange(a, a) == 0.0
    for b in 0..a {
      expect_allowed(operator.exchange(a, b), model.area(a, b), allowed)
      expect operator.exchange(a, b) == operator.exchange(b, a)
    }
  }
}

test "every exchange is symmetric and within the allowance, at the edges of leaves and tiles" {
  model = boom(each(0, 1, 2, 15, 16, 17, 31, 32, 33, 64, 65, 129))
  expect_within(packed(model, one_percent), model, one_percent)
}

test "every exchange of an awkward table is within any allowance" (texture: Texture, seed: u32) {
  set_time_limit(120s)
  (model, allowed) = any_case(texture, seed)
  expect_within(packed(model, allowed), model, allowed)
}

test "a borderline table is packed within its allowance" (texture: Texture, seed: u32) {
  set_time_limit(120s)
  (model, allowed) = borderline_case(each(2, 20, 100), texture, seed)
  expect_within(packed(model, allowed), model, allowed)
}

test "entries that F32 can't hold are within the tightest allowance that's checked in it" (
  seed: u32,
) {
  set_time_limit(120s)
  var rng = random.new(seed)
  (plain, scale) = (boom(150, seed), F64(1).ldexp(rng.between(-60, 15)))
  model = Model.of(plain.positions, (a, b) => {
    if rng.chance(0.0005) { 5e-324.ldexp(rng.below(1000)) } else { scale * plain.area(a, b) }
  })

  allowed = Allowance { relative: 0.001, absolute: max(scale * 1e-5.ldexp(-rng.below(30)), 1e-21) }
  expect allowed.suits_f32()
  expect_within(packed(model, allowed, 256), model, allowed)
}

fn pair(area: F64) -> Model {
  Model.of([origin, Position { ..origin, x: 1.0 }], (_, _) => area)
}

test "an exchange at the absolute allowance, just under it or just over it is packed" {
  (model, allowed) =
    (pair(each(1e-9, 9.999e-10, 1.00000001e-9)), Allowance { relative: 0.01, absolute: 1e-9 })
  expect_within(packed(model, allowed), model, allowed)
}

test "an exchange that F32 rounds up to a power of two is packed" {
  model = pair(0.99999999.ldexp(each(-40, 0, 23)))
  expect_within(packed(model, one_percent), model, one_percent)
}

test "an exchange is within an allowance that's finer than its float" {
  (model, allowed) = (pair(7.77e-6), Allowance { relative: 0.0, absolute: 1e-21 })
  expect_within(packed(model, allowed), model, allowed)
}

// Packs a table that's too large to write out, and checks the rows of a few surfaces.
fn packed_large(
  positions: [Position],
  allowed: Allowance,
  area: pure fn(Int, Int) -> F64,
) -> Operator {
  operator = compress(positions, allowed, area)
  for a in 0..positions.size by positions.size / 7 {
    for b in a + 1..positions.size { expect_allowed(operator.exchange(a, b), area(a, b), allowed) }
  }

  operator
}

test "a long boom is packed, though its exchanges fall through the absolute allowance" {
  set_time_limit(120s)
  positions = List.filled_by(20_000, i => Position { ..origin, x: F64(i) / 100.0 })
  allowed = Allowance { relative: 0.01, absolute: 1e-13 }
  operator = packed_large(positions, allowed, (a, b) => 1e-5 / F64((b - a) * (b - a)))
  flows = operator.net_flows(List.filled_by(20_000, i => if i == 0 { 350.0 } else { 280.0 }))
  expect (F64(-flows[0]) - 8_263_529.0).abs() <= 0.011 * 8_263_529.0 and flows.sum() == 0
}

test "two plates at a right angle are packed, and exchange nothing within a plate" {
  set_time_limit(120s)
  positions = List.filled_by(5000, i => {
    (u, v) = ((F64(i % 50) + 0.5) / 50.0, (F64(i % 2500 / 50) + 0.5) / 50.0)
    if i < 2500 { Position { x: u, y: v, z: 0.0 } } else { Position { x: 0.0, y: v, z: u } }
  })

  _ = packed_large(positions, Allowance { relative: 0.01, absolute: 1e-8 }, (a, b) => {
    if (a < 2500) == (b < 2500) { return 0.0 }
    line = positions[a].minus(positions[b])
    positions[a].x * positions[b].z / (pi * line.dot(line).powi(2) * 50.0.powi(4))
  })
}

// A closure that's pure can't count its own calls, but a test records those of a port.
port Exchanges {
  area(a: Int, b: Int) pure -> F64
}

type SameAreas {}

SameAreas is Exchanges {
  fn area(self, _a: Int, _b: Int) -> F64 { 0.5 }
}

test "each pair is asked for exactly once, with the lower number first"
    with Exchanges = SameAreas {} {
  // The largest count takes two strips of one tile, and a line is asked for four rows at a time.
  (count, tile_size, is_line) = (each(0, 1, 2, 17, 65, 150), each(32, 256), each(false, true))
  line = List.filled_by(count, i => Position { ..origin, x: F64(count - i) })
  positions = if is_line { line } else { boom(count).positions }
  _ = compress_in_tiles(positions, one_percent, tile_size, (a, b) => Exchanges.area(a, b))

  var pairs = List<(Int, Int)>()
  for a in 0..count {
    for b in a + 1..count { pairs.push((a, b)) }
  }

  expect Exchanges.area.calls.map(call => (call.args.a, call.args.b)).sorted() == pairs
}

test "surfaces may all be in one place" {
  model = Model.of(List.filled(70, origin), (a, b) => F64(a + b))
  expect_within(packed(model, one_percent), model, one_percent)
}

test "a bad allowance or position is refused" {
  expect compress(
    [origin],
    Allowance { relative: 5.0, absolute: 1e-9 },
    (_, _) => 1.0,
  ) fails :bad_allowance
  lost = Position { ..origin, y: each(F64.nan(), F64.infinity()) }
  expect compress([origin, lost], one_percent, (_, _) => 1.0) fails :bad_position(1)
}

test "a bad allowance is refused first, then a bad position, a bad exchange and too much exchange" {
  lost = [origin, Position { ..origin, y: F64.infinity() }, Position { ..origin, x: F64.nan() }]
  expect compress(lost, Allowance { ..finest, relative: 1.0 }, (_, _) => -1.0) fails :bad_allowance
  expect compress(lost, finest, (_, _) => -1.0) fails :bad_position(1)
  expect compress(in_line(3), finest, (a, _) => if a == 1 {
    -1.0
  } else {
    1e7
  }) fails :bad_exchange(1, 2)
}

test "a table that's only filled in with the higher number first is packed as zeros" {
  operator = compress(in_line(2), finest, (a, b) => if a > b { 1.0 } else { 0.0 })
  expect operator.exchange(0, 1) == 0.0 and operator.exchange(1, 0) == 0.0
  expect operator.net_flows([300.0, 400.0]) == [0, 0]
}

test "a bad exchange is refused, with its pair" {
  bad = each(-1e-30, F64.nan(), F64.infinity(), 1.0001e7)
  expect compress(boom(40).positions, one_percent, (a, b) => if (a, b) == (3, 37) {
    bad
  } else {
    1.0
  }) fails :bad_exchange(3, 37)
}

type SomeBadAreas { bad: List<(Int, Int)> }

SomeBadAreas is Exchanges {
  fn area(self, a: Int, b: Int) -> F64 {
    if @bad.has((a, b)) { -1.0 } else { 0.5 }
  }
}

test "packing stops soon after it meets a bad exchange, wherever that is" (seed: u32) {
  set_time_limit(120s)
  var rng = random.new(seed)
  (count, tile_size) = (rng.between(2, 500), 16)
  bad = List.filled_by(rng.between(1, 3), _ => {
    b = rng.between(1, count - 1)
    (rng.below(b), b)
  })

  with Exchanges = SomeBadAreas { bad } {
    _ = compress_in_tiles(
      in_line(count),
      one_percent,
      tile_size,
      (a, b) => Exchanges.area(a, b),
    ) catch :bad_exchange(a, b) {
      expect bad.has((a, b))

      // README.md allows so many more tiles, after the one that has the first bad exchange.
      tiles = Exchanges.area.calls.map(call => (call.args.a / tile_size, call.args.b / tile_size))
      met = Exchanges.area.calls.find_where(call => call.result == -1.0) else panic("it was asked")
      before = Set.of(tiles[..=met]).size
      expect Set.of(tiles).size - before <= max(32, before / 4)
      return
    }
  }

  panic("it was packed")
}

test "the largest table works, and a larger one is refused" {
  operator = compress([origin, origin], one_percent, (_, _) => 9.99e6)
  watts = F64(operator.net_flows([0.0, 100.0])[0]) / 1e9
  expect watts.is_near(operator.exchange(0, 1) * 5.670374419, 1e-6)
  expect compress([origin, origin, origin], one_percent, (_, _) => 4e6) fails :too_much_exchange

  // The most that a tile between two full patches can be given.
  clumps = List.filled_by(2048, i => Position { ..origin, x: F64(i % 2) * 1e4 + F64(i) })
  expect compress(clumps, one_percent, (_, _) => max_exchange) fails :too_much_exchange
}

test "a table of exactly 10 km² is packed, and one with the least bit more is refused" {
  operator = two_plates(1e7)
  expect operator.exchange(0, 1) == 1e7
  expect operator.net_flows([0.0, 1.0]) == [567_037_442, -567_037_442]
  expect compress(in_line(3), finest, (a, b) => match (a, b) {
    (0, 1) => 1e7
    (1, 2) => F64(1).ldexp(-60)
    else => 0.0
  }) fails :too_much_exchange
}

test "the unit of the positions changes neither the bytes nor the flows" {
  set_time_limit(120s)
  scale = each(1024.0, 1.0 / 1024.0)
  usual = boom_at(in_line(2000))
  scaled = boom_at(in_line(2000).map(at => Position { ..at, x: scale * at.x }))
  expect scaled.breakdown().total_bytes() == 370_236

  kelvins = [350.0] + List.filled(1999, 280.0)
  flows = scaled.net_flows(kelvins)
  expect flows == usual.net_flows(kelvins) and flows[0] == -8_261_491
}
