test "the tanks take the place of what they hide" {
  surfaces = mesh(6000)
  for from in [surfaces[surfaces.size - 1], surfaces[1300]] {
    seen = surfaces.sum(other => exchange_area(from, other))
    expect (seen / from.area).is_near(1.0, 0.03)
  }
}

test "the radiator has about four times as many surfaces as the panel that faces it" {
  surfaces = mesh(6000)
  fine = surfaces.count(surface => surface.part == :radiator)
  coarse = surfaces.count(surface => surface.part == :sunlit_panel)
  expect (F64(fine) / F64(coarse)).is_near(4.0, 0.2)
}
