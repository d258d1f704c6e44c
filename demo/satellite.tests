import heat_matrix { Allowance }
import random

test "in the empty box, a surface in the middle of a panel sees all of its surroundings" {
  surfaces = mesh(3000, has_tank: false)
  middle = surfaces.min_by(surface => dot(surface.center, surface.center)) else panic("not empty")
  seen = surfaces.sum(other => exchange_area(middle, other, has_tank: false))
  expect (seen / middle.area).is_near(1.0, 0.02)
}

test "the tank takes the place of what it hides" {
  surfaces = mesh(3000, has_tank: true)
  for from in [surfaces[surfaces.size - 1], surfaces[250]] {
    seen = surfaces.sum(other => exchange_area(from, other, has_tank: true))
    expect (seen / from.area).is_near(1.0, 0.03)
  }
}

// The allowance that README.md advises, for surfaces of these areas.
fn advised(relative: F64, areas: [F64]) -> Allowance {
  smallest = areas.min() else panic("there's a surface")
  Allowance { relative, absolute: relative * smallest / (20.0 * F64(areas.size)) }
}

test "a small sensor gains its heat, with the allowance that README.md advises" {
  set_time_limit(120s)
  (area, nanowatts) = each((1e-6, 267_626.0), (1e-7, 26_763.0))

  // As a part of the tank, it's at 280 K, and the tank hides nothing from it.
  sensor = Surface { part: :tank, center: [0.26, 0.0, 0.0], normal: [1.0, 0.0, 0.0], area }
  surfaces = mesh(3000, has_tank: true) + [sensor]
  operator = heat_matrix.compress(
    surfaces.map(surface => surface.position()),
    advised(0.01, surfaces.map(surface => surface.area)),
    (a, b) => exchange_area(surfaces[a], surfaces[b], has_tank: true),
  )

  gained = operator.net_flows(surfaces.map(surface => surface.part.kelvin))[surfaces.size - 1]
  expect (F64(gained) - nanowatts).abs() <= 0.012 * nanowatts
}

test "README.md's allowance keeps each surface's total exchange, for any mix of sizes" (seed: u32) {
  set_time_limit(120s)
  var rng = random.new(seed)
  (places, octaves) = (mesh(rng.between(1, 80), has_tank: true), rng.between(1, 30))
  areas = places.map(_ => (1.0 + rng.float()).ldexp(-rng.below(octaves)))
  allowed = advised(0.5.ldexp(-rng.below(12)), areas)

  // Each surface gives the largest just half of its own area, which is the least that README.md
  // covers. Its other exchanges go by size, or else are all just small enough to be dropped.
  largest = areas.find_max_by(area => area) else panic("a box has sides")
  is_faint = rng.chance(0.5)
  rows = List.filled_by(areas.size, b => List.filled_by(b, a => {
    if a == largest or b == largest { return 0.5 * min(areas[a], areas[b]) }
    if is_faint { 0.99 * allowed.absolute } else { rng.float() * areas[a] * areas[b] / areas.sum() }
  }))

  operator = heat_matrix.compress(places.map(at => at.position()), allowed, (a, b) => rows[b][a])
  for a in 0..areas.size {
    var total = 0.0, error = 0.0
    for b in 0..areas.size {
      exact = if a == b { 0.0 } else { rows[max(a, b)][min(a, b)] }
      total += exact
      error += (operator.exchange(a, b) - exact).abs()
    }

    expect error <= 1.1 * allowed.relative * total
  }
}
