// Times the package on the satellite, and checks a sample of its answers against the true table.
//
//     benchmark SURFACES RELATIVE_ALLOWANCE tank|empty

import heat_matrix { Allowance, Operator }
import ./satellite { Surface }

type UsageError {}

UsageError is Shown {
  fn text(self) -> Text { "usage: benchmark SURFACES RELATIVE_ALLOWANCE tank|empty" }
}

fn main() -> u8 {
  [count_text, relative_text, contents] = Env.args() else fail UsageError {}
  count = count_text.to_int() else fail UsageError {}
  relative = relative_text.to_float() else fail UsageError {}
  if count < 1 or (contents != "tank" and contents != "empty") { fail UsageError {} }
  has_tank = contents == "tank"

  // The absolute part is a tenth of what the relative part allows an average entry. That would lose
  // a small surface's heat, so give your own model the one that README.md advises.
  surfaces = satellite.mesh(count, has_tank)
  mean_exchange = surfaces.sum(surface => surface.area) / F64(surfaces.size * surfaces.size)
  allowed = Allowance { relative, absolute: 0.1 * relative * mean_exchange }

  start = Clock.monotonic()
  operator = heat_matrix.compress(
    surfaces.map(surface => surface.position()),
    allowed,
    (a, b) => satellite.exchange_area(surfaces[a], surfaces[b], has_tank),
  )
  Console.print("{surfaces.size.with_commas()} surfaces packed in {Clock.monotonic() - start}")

  bytes = operator.breakdown()
  ratio = 8.0 * F64(surfaces.size * surfaces.size) / F64(bytes.total_bytes())
  Console.print("{bytes}\nthat's {ratio.to_fixed(1)} times smaller than the full table")

  ordinary =
    List.filled_by(surfaces.size, at => surfaces[at].part.kelvin + 10.0 * surfaces[at].center[2])

  // A cold stage makes `net_flows` take a second product.
  cooled = List.filled_by(surfaces.size, at => if at < 2 { 4.0 + F64(at) } else { ordinary[at] })
  var worst = 0.0, is_sound = true
  for (name, kelvins) in [("net flows", ordinary), ("with a cold stage they", cooled)] {
    var flows = List<Int>(), times = List<Duration>()
    for _ in 0..21 {
      before = Clock.monotonic()
      flows = operator.net_flows(kelvins)
      times.push(Clock.monotonic() - before)
    }

    Console.print("{name} take {times.sorted()[10]}, and sum to {flows.sum()} nW")
    if flows.sum() != 0 { is_sound = false }
    if not check_microwatts(operator, kelvins, flows) { is_sound = false }
    for a in 0..surfaces.size by surfaces.size.ceil_div(20) {
      worst =
        max(worst, share_of_allowance(operator, surfaces, has_tank, allowed, kelvins, a, flows[a]))
    }
  }

  Console.print("the worst sampled error is {worst.to_fixed(3)} of what's allowed")
  if worst <= 1.0 and is_sound { 0 } else { 1 }
}

// Times the flows in microwatts. Returns false unless they balance, and are each less than a
// microwatt from the same flow in nanowatts.
fn check_microwatts(operator: Operator, kelvins: [F64], nanowatts: [Int]) -> Bool {
  var flows = List<Int>(), times = List<Duration>()
  for _ in 0..21 {
    before = Clock.monotonic()
    flows = operator.net_flows_in(kelvins, 1000)
    times.push(Clock.monotonic() - before)
  }

  Console.print("  in microwatts they take {times.sorted()[10]}, and sum to {flows.sum()}")
  for a, flow in nanowatts {
    if (flows[a] * 1000 - flow).abs() >= 1000 { return false }
  }

  flows.sum() == 0
}

// Returns the largest error in one surface's exchanges and its flow, as a share of its limit.
fn share_of_allowance(
  operator: Operator,
  surfaces: [Surface],
  has_tank: Bool,
  allowed: Allowance,
  kelvins: [F64],
  a: Size,
  flow: Int,
) -> F64 {
  var worst = 0.0, true_flow = 0.0, flow_limit = 1.0
  for b in 0..surfaces.size {
    if b == a { continue }
    exact = satellite.exchange_area(surfaces[min(a, b)], surfaces[max(a, b)], has_tank)
    limit = max(allowed.absolute, allowed.relative * exact)
    worst = max(worst, (operator.exchange(a, b) - exact).abs() / limit)

    nanowatts_per_area = 56.70374419 * (kelvins[b].powi(4) - kelvins[a].powi(4))
    true_flow += exact * nanowatts_per_area
    flow_limit += limit * nanowatts_per_area.abs()
  }

  max(worst, (F64(flow) - true_flow).abs() / flow_limit)
}
