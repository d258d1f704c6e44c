import heat_matrix { Allowance }

test "in the empty box, a surface in the middle of a panel sees all of its surroundings" {
  surfaces = mesh(3000, has_tank: false)
  middle = surfaces.min_by(surface => dot(surface.center, surface.center)) else panic("not empty")
  seen = surfaces.sum(other => exchange_area(middle, other, has_tank: false))
  expect (seen / middle.area).is_near(1.0, 0.02)
}

test "the tank takes the place of what it hides" {
  surfaces = mesh(3000, has_tank: true)
  for from in [surfaces[surfaces.size - 1], surfaces[250]] {
    seen = surfaces.sum(other => exchange_area(from, other, has_tank: true))
    expect (seen / from.area).is_near(1.0, 0.03)
  }
}

// The allowance that README.md advises, for surfaces of these areas.
fn advised(relative: F64, areas: [F64]) -> Allowance {
  Allowance { relative, absolute: 0.1 * relative * areas.sum() / F64(areas.size * areas.size) }
}

test "a small sensor gains its heat, with the allowance that README.md advises" {
  set_time_limit(120s)
  (area, nanowatts) = each((1e-6, 267_626.0), (1e-7, 26_763.0))

  // As a part of the tank, it's at 280 K, and the tank hides nothing from it.
  sensor = Surface { part: :tank, center: [0.26, 0.0, 0.0], normal: [1.0, 0.0, 0.0], area }
  surfaces = mesh(3000, has_tank: true) + [sensor]
  operator = heat_matrix.compress(
    surfaces.map(surface => surface.position()),
    advised(0.01, surfaces.map(surface => surface.area)),
    (a, b) => exchange_area(surfaces[a], surfaces[b], has_tank: true),
  )

  gained = operator.net_flows(surfaces.map(surface => surface.part.kelvin))[surfaces.size - 1]
  expect (F64(gained) - nanowatts).abs() <= 0.012 * nanowatts
}
