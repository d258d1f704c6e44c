// `net_flows_in` on whole operators. units.tests has its rounding alone.

import random
import ./heat_matrix { cold_stage, compress, fresh_and_loaded, packed, two_plates }
import ./helpers { boom, finest, in_line, one_percent }

test "flows come in the unit that's named" {
  (unit, flow) =
    each((1, 992_315_523_325), (1000, 992_315_523), (1_000_000, 992_316), (1_000_000_000, 992))

  expect two_plates().net_flows([300.0, 400.0]) == [992_315_523_325, -992_315_523_325]
  expect two_plates().net_flows_in([300.0, 400.0], unit) == [flow, -flow]
  expect two_plates().net_flows_in([300.0, 300.0], unit) == [0, 0]
}

test "half a unit goes away from zero" {
  expect two_plates().net_flows_in([300.0, 400.0], 2) == [496_157_761_663, -496_157_761_663]
  expect two_plates().net_flows_in([300.0, 400.0], 10) == [99_231_552_333, -99_231_552_333]
  expect two_plates().net_flows_in([400.0, 300.0], 10) == [-99_231_552_333, 99_231_552_333]
}

test "a unit may be larger than the flows" {
  expect two_plates().net_flows_in([300.0, 400.0], 1_984_631_046_650) == [1, -1]
  expect two_plates().net_flows_in([300.0, 400.0], 1_984_631_046_651) == [0, 0]
  expect two_plates().net_flows_in([300.0, 400.0], Int.max_value()) == [0, 0]
}

test "a cold stage's flows come in microwatts and milliwatts, packed or loaded" {
  for operator in fresh_and_loaded(cold_stage(leak: F64(1).ldexp(-33))) {
    expect operator.net_flows([4.0, 20.0, 5772.0]) == [9_058_083, -1_731_067, -7_327_016]
    expect operator.net_flows_in([4.0, 20.0, 5772.0], 1000) == [9058, -1731, -7327]
    expect operator.net_flows_in([4.0, 20.0, 5772.0], 1_000_000) == [9, -2, -7]
  }
}

test "flows whose nearest units balance are left at those" {
  operator = compress(in_line(5), finest, (a, b) => if a < 2 and b == a + 2 { 1.0 } else { 0.0 })
  expect operator.net_flows_in([300.0, 300.0, 400.0, 400.0, 350.0], 1_000_000_000)
    == [992, 992, -992, -992, 0]
}

test "flows whose nearest units would lose heat still balance" {
  // The nearest watts are 992, 992 and -1,985.
  operator = compress(in_line(3), finest, (_, b) => if b == 2 { 1.0 } else { 0.0 })
  expect operator.net_flows_in([300.0, 300.0, 400.0], 1_000_000_000) == [992, 992, -1984]
}

test "flows in any unit balance, and are less than a unit from those in nanowatts" (seed: u32) {
  set_time_limit(120s)
  var rng = random.new(seed)
  operator = packed(boom(rng.between(2, 40), seed), one_percent)
  kelvins = List.filled_by(operator.surface_count(), _ => F64(rng.between(1, 400)))
  nanowatts = operator.net_flows(kelvins)
  expect operator.net_flows_in(kelvins, 1) == nanowatts
  for bits in 1..40 {
    unit = rng.between(1, 1 << bits)
    flows = operator.net_flows_in(kelvins, unit)
    expect flows.size == nanowatts.size and flows.sum() == 0
    for a, flow in flows { expect (flow * unit - nanowatts[a]).abs() < unit }
  }
}

test "no surfaces, or one, have no flow in a unit" {
  expect compress(in_line(0), finest, (_, _) => 1.0).net_flows_in([], 1000) == []
  expect compress(in_line(1), finest, (_, _) => 1.0).net_flows_in([300.0], 1000) == [0]
}
