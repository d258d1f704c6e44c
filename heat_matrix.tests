import random
import ./helpers { Model, Texture, boom, rough_boom }

const one_percent = Allowance { relative: 0.01, absolute: 1e-15 }
const origin = Position { x: 0.0, y: 0.0, z: 0.0 }

// Small tiles let a small table have several.
fn packed(model: Model, allowed: Allowance, tile_size: Span = 64) -> Operator {
  compress_in_tiles(model.positions, allowed, tile_size, (a, b) => {
    if a >= b { panic("only pairs with a < b are asked for") }
    model.area(a, b)
  })
}

fn expect_within(operator: Operator, model: Model, allowed: Allowance) {
  expect operator.surface_count() == model.positions.size
  for a in 0..model.positions.size {
    expect operator.exchange(a, a) == 0.0
    for b in 0..a {
      (found, exact) = (operator.exchange(a, b), model.area(a, b))
      expect found >= 0.0 and found == operator.exchange(b, a)
      expect (found - exact).abs() <= max(allowed.absolute, allowed.relative * exact)
    }
  }
}

// A table of some texture and scale, with an allowance from loose to nearly lossless.
fn any_case(texture: Texture, seed: Int) -> (Model, Allowance) {
  var rng = random.new(seed)
  scale = F64(1).ldexp(rng.between(-45, 15))
  allowed = Allowance {
    relative: if rng.chance(0.2) { 0.0 } else { F64(1).ldexp(-rng.between(1, 18)) },
    absolute: max(scale * 1e-5.ldexp(-rng.below(30)), 1e-21),
  }

  (rough_boom(rng.between(60, 170), texture, scale, seed), allowed)
}

test "every exchange is symmetric and within the allowance, at the edges of leaves and tiles" {
  model = boom(each(0, 1, 2, 31, 32, 33, 64, 65, 129))
  expect_within(packed(model, one_percent), model, one_percent)
}

test "every exchange of an awkward table is within any allowance" (texture: Texture, seed: u32) {
  set_time_limit(120s)
  (model, allowed) = any_case(texture, seed)
  expect_within(packed(model, allowed), model, allowed)
}

test "surfaces may all be in one place" {
  model = Model.of(List.filled(70, origin), (a, b) => F64(a + b))
  expect_within(packed(model, one_percent), model, one_percent)
}

test "a bad allowance or position is refused" {
  expect compress(
    [origin],
    Allowance { relative: 5.0, absolute: 1e-9 },
    (_, _) => 1.0,
  ) fails :bad_allowance
  lost = Position { ..origin, y: each(F64.nan(), F64.infinity()) }
  expect compress([origin, lost], one_percent, (_, _) => 1.0) fails :bad_position(1)
}

test "a bad exchange is refused, with its pair" {
  bad = each(-1e-30, F64.nan(), F64.infinity(), 1.0001e7)
  expect compress(boom(40).positions, one_percent, (a, b) => if (a, b) == (3, 37) {
    bad
  } else {
    1.0
  }) fails :bad_exchange(3, 37)
}
