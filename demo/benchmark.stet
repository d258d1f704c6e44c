// Times the package on the satellite, and checks a sample of its answers against the true table.
//
//     benchmark SURFACES RELATIVE_ALLOWANCE tank|empty

import heat_matrix { Operator }
import ./harness { Model, UsageError, median_time }
import ./satellite

const misuse = UsageError { usage: "benchmark SURFACES RELATIVE_ALLOWANCE tank|empty" }

fn main() -> u8 {
  model = Model.parse(Env.args()) else fail misuse
  count = model.surfaces.size

  start = Clock.monotonic()
  operator = model.pack()
  Console.print("{count.with_commas()} surfaces packed in {Clock.monotonic() - start}")

  bytes = operator.breakdown()
  ratio = 8.0 * F64(count * count) / F64(bytes.total_bytes())
  Console.print("{bytes}\nthat's {ratio.to_fixed(1)} times smaller than the full table")

  var worst = 0.0, is_sound = true
  for (name, kelvins) in [
    ("net flows", model.kelvins()),
    ("with a cold stage they", model.cooled_kelvins()),
  ] {
    var flows = List<Int>()
    time = median_time(() => { flows = operator.net_flows(kelvins) })
    Console.print("{name} take {time}, and sum to {flows.sum()} nW")
    if flows.sum() != 0 { is_sound = false }
    if not check_microwatts(operator, kelvins, flows) { is_sound = false }
    for a in 0..count by count.ceil_div(20) {
      worst = max(worst, share_of_allowance(operator, model, kelvins, a, flows[a]))
    }
  }

  Console.print("the worst sampled error is {worst.to_fixed(3)} of what's allowed")
  if worst <= 1.0 and is_sound { 0 } else { 1 }
}

// Times the flows in microwatts. Returns false unless they balance, and are each less than a
// microwatt from the same flow in nanowatts.
fn check_microwatts(operator: Operator, kelvins: [F64], nanowatts: [Int]) -> Bool {
  var flows = List<Int>()
  time = median_time(() => { flows = operator.net_flows_in(kelvins, 1000) })
  Console.print("  in microwatts they take {time}, and sum to {flows.sum()}")
  for a, flow in nanowatts {
    if (flows[a] * 1000 - flow).abs() >= 1000 { return false }
  }

  flows.sum() == 0
}

// Returns the largest error in one surface's exchanges and its flow, as a share of its limit.
fn share_of_allowance(operator: Operator, model: Model, kelvins: [F64], a: Size, flow: Int) -> F64 {
  (surfaces, allowed) = (model.surfaces[..], model.allowed)
  var worst = 0.0, true_flow = 0.0, flow_limit = 1.0
  for b in 0..surfaces.size {
    if b == a { continue }
    exact = satellite.exchange_area(surfaces[min(a, b)], surfaces[max(a, b)], model.has_tank)
    limit = max(allowed.absolute, allowed.relative * exact)
    worst = max(worst, (operator.exchange(a, b) - exact).abs() / limit)

    nanowatts_per_area = 56.70374419 * (kelvins[b].powi(4) - kelvins[a].powi(4))
    true_flow += exact * nanowatts_per_area
    flow_limit += limit * nanowatts_per_area.abs()
  }

  max(worst, (F64(flow) - true_flow).abs() / flow_limit)
}
