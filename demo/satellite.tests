test "in the empty box, a surface in the middle of a panel sees all of its surroundings" {
  surfaces = mesh(3000, has_tank: false)
  middle = surfaces.min_by(surface => dot(surface.center, surface.center)) else panic("not empty")
  seen = surfaces.sum(other => exchange_area(middle, other, has_tank: false))
  expect (seen / middle.area).is_near(1.0, 0.02)
}

test "the tank takes the place of what it hides" {
  surfaces = mesh(3000, has_tank: true)
  for from in [surfaces[surfaces.size - 1], surfaces[250]] {
    seen = surfaces.sum(other => exchange_area(from, other, has_tank: true))
    expect (seen / from.area).is_near(1.0, 0.03)
  }
}
