// What `net_flows` and `net_flows_in` refuse, and in what order.

import ./heat_matrix {
  FlowError, Operator, UnitError, cold_stage, compress, fresh_and_loaded, two_plates,
}
import ./helpers { finest, in_line, one_percent, origin }

test "bad temperatures are refused" {
  operator = compress([origin, origin], one_percent, (_, _) => 1.0)
  expect operator.net_flows([300.0]) fails :wrong_count(1, 2)
  expect operator.net_flows([
    300.0,
    each(-1.0, F64.nan(), F64.infinity(), 1e80),
  ]) fails :bad_temperature(1)
  expect operator.net_flows([0.0, each(1e6, 1e77)]) fails :bad_temperature(1)
}

test "a temperature above 10,000 K is refused, even if nothing sees it, in any unit and once loaded" {
  kelvins = [300.0, 400.0, each(F64.from_bits(10_000.0.bits() + 1), 1e6, 1e8, 1e30)]
  for operator in fresh_and_loaded(cold_stage()) {
    expect operator.net_flows(kelvins) fails :bad_temperature(2)
    expect operator.net_flows_in(kelvins, 1000) fails FlowError.bad_temperature(2)
  }
}

test "a temperature of exactly 10,000 K is accepted, and leaves the other flows alone" {
  expect cold_stage().net_flows([300.0, 400.0, 10_000.0]) == [992_315_523_325, -992_315_523_325, 0]
  expect cold_stage().net_flows([4.0, 20.0, 10_000.0]) == [9_058_083, -9_058_083, 0]
  expect cold_stage().net_flows([10_000.0; 3]) == [0, 0, 0]
}

test "the lowest bad surface is named, after a bad unit or count and before too much heat" {
  expect cold_stage().net_flows([20_000.0; 3]) fails :bad_temperature(0)
  expect cold_stage().net_flows([300.0, 20_000.0, -1.0]) fails :bad_temperature(1)
  expect cold_stage().net_flows([300.0, 20_000.0]) fails :wrong_count(2, 3)
  expect cold_stage().net_flows_in([300.0, 20_000.0], 0) fails UnitError.bad_unit(0)

  unit = each(1, 1000, Int.max_value())
  expect two_plates().net_flows([0.0, 20_000.0]) fails :bad_temperature(1)
  expect two_plates().net_flows_in([0.0, 20_000.0], unit) fails FlowError.bad_temperature(1)
  expect two_plates(16.0).net_flows([0.0, 10_000.0]) fails :too_much_heat
}

// What 8 m² carries from 10,000 K to 0 K, which is just under the limit of 4.6 GW.
const largest_flow = 4_536_299_535_200_000_000

test "a flow just under the limit is given, and one just over it is too much heat" {
  expect two_plates(8.0).net_flows([0.0, 10_000.0]) == [largest_flow, -largest_flow]
  expect two_plates(8.25).net_flows([0.0, 10_000.0]) fails :too_much_heat
}

test "past the limit in all, the surfaces' numbers decide whether that's too much heat" {
  adjacent = compress(in_line(4), finest, (a, b) => if a / 2 == b / 2 { 8.0 } else { 0.0 })
  expect adjacent.net_flows([0.0, 10_000.0, 0.0, 10_000.0])
    == [largest_flow, -largest_flow, largest_flow, -largest_flow]

  crossed = compress(in_line(4), finest, (a, b) => if b == a + 2 { 8.0 } else { 0.0 })
  expect crossed.net_flows([0.0, 0.0, 10_000.0, 10_000.0]) fails :too_much_heat
}

test "a unit below 1 is refused, before the temperatures are looked at" {
  unit = each(0, -1000, Int.min_value())
  expect two_plates()
    .net_flows_in([300.0, each(400.0, 300.0, -1.0)], unit) fails UnitError.bad_unit(unit)
  expect two_plates().net_flows_in([300.0, 400.0, 350.0], unit) fails UnitError.bad_unit(unit)
  expect "{UnitError.bad_unit(-1000)}" == "the unit is -1000 nanowatts, but has to be at least 1"
}

test "what's refused in nanowatts is refused in any unit" {
  unit = each(1, 1_000_000_000, Int.max_value())
  expect two_plates().net_flows_in([300.0, 400.0, 350.0], unit) fails FlowError.wrong_count(3, 2)
  expect two_plates().net_flows_in([300.0, -1.0], unit) fails FlowError.bad_temperature(1)
  expect two_plates(16.0).net_flows_in([0.0, 10_000.0], unit) fails FlowError.too_much_heat
}

// This has to go on compiling, as the programs that were written before there were units do.
fn is_too_hot(operator: Operator, kelvins: [F64]) -> Bool {
  _ = operator.net_flows(kelvins) catch error {
    return match error {
      :wrong_count(_, _) | :bad_temperature(_) => false
      :too_much_heat => true
    }
  }

  false
}

expect is_too_hot(two_plates(16.0), [0.0, 10_000.0])
