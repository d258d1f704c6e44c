import heat_matrix { Allowance }

test "the tanks take the place of what they hide" {
  surfaces = mesh(6000)
  for from in [surfaces[surfaces.size - 1], surfaces[1300]] {
    seen = surfaces.sum(other => exchange_area(from, other))
    expect (seen / from.area).is_near(1.0, 0.03)
  }
}

test "the radiator has about four times as many surfaces as the panel that faces it" {
  surfaces = mesh(6000)
  fine = surfaces.count(surface => surface.part == :radiator)
  coarse = surfaces.count(surface => surface.part == :sunlit_panel)
  expect (F64(fine) / F64(coarse)).is_near(4.0, 0.2)
}

test "the packed satellite has the true exchanges, and the flows of a plain sum over them" {
  set_time_limit(120s)
  surfaces = mesh(900)
  operator = heat_matrix.compress(
    surfaces.map(surface => surface.position()),
    Allowance { relative: 0.01, absolute: 1e-8 },
    (a, b) => exchange_area(surfaces[a], surfaces[b]),
  )

  // In nanowatts for each square meter.
  emitted = surfaces.map(at => 56.70374419 * (at.part.kelvin + at.center[2]).powi(4))
  flows = operator.net_flows(surfaces.map(at => at.part.kelvin + at.center[2]))
  level_size = 56.70374419 * 331.0.powi(4) / F64(1 << 30)
  expect flows.sum() == 0
  for a in 0..surfaces.size by 7 {
    var expected = 0.0, total = 0.0
    for b in 0..surfaces.size {
      if b == a { continue }
      exact = exchange_area(surfaces[min(a, b)], surfaces[max(a, b)])
      packed = operator.exchange(a, b)
      expect (packed - exact).abs() <= if exact == 0.0 { 0.0 } else { max(1e-8, 0.01 * exact) }
      expected += packed * (emitted[b] - emitted[a])
      total += packed
    }

    expect (F64(flows[a]) - expected).abs() <= 1.0 + total * level_size
  }
}
