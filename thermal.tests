test "levels run from the coldest to the hottest, by fourth powers" {
  scale = Scale.of([200.0, 0.0, 100.0]) else panic("they differ")
  expect [0.0, 100.0, 200.0].map(kelvin => Int(scale.level(kelvin))) == [0, 1 << 26, 1 << 30]
}

// Rounding each of these alone would give 0, 0, 0 and -1.
expect to_nanowatts([4, 4, 4, -12], 0.1) == [0, 1, 0, -1]

expect to_nanowatts([1 << 62, -(1 << 62)], 1.0) fails :too_much_heat

test "rounded flows balance, keep their signs, and are each within a nanowatt" (
  some_flows: List<i32>,
  sixteenths: u8,
) {
  exact = some_flows.map(flow => i128(flow)) + [-i128(some_flows.sum(flow => Int(flow)))]
  unit = F64(sixteenths) / 16.0
  flows = to_nanowatts(exact, unit)
  expect flows.size == exact.size and flows.sum() == 0
  for at, flow in flows {
    expect flow == 0 or i128(flow).sign() == exact[at].sign()
    expect (F64(flow) - F64(exact[at]) * unit).abs() <= 1.0
  }
}
