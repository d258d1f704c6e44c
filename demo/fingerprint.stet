// Prints a digest of everything that an operator answers, to compare one run or build with another.

import heat_matrix { Allowance }
import ./two_tanks

fn main() {
  surfaces = two_tanks.mesh(8000)
  for relative in [0.01, 1e-4, 1e-8] {
    operator = heat_matrix.compress(
      surfaces.map(surface => surface.position()),
      Allowance { relative, absolute: relative * 1e-8 },
      (a, b) => two_tanks.exchange_area(surfaces[a], surfaces[b]),
    )

    var exchanges: u64 = 0, flows: u64 = 0, microwatts: u64 = 0
    for a in 0..surfaces.size by 41 {
      for b in 0..surfaces.size by 43 {
        exchanges = mixed(exchanges, operator.exchange(a, b).bits())
      }
    }

    for round in 1..=6 {
      coldest = if round < 6 { 100.0 } else { 2.7 }  // The last round takes two products.
      kelvins = List.filled_by(surfaces.size, at => coldest + F64(at * at * round % 3001) / 10.0)
      for flow in operator.net_flows(kelvins) { flows = mixed(flows, u64.wrap(flow)) }
      for flow in operator.net_flows_in(kelvins, 1000) {
        microwatts = mixed(microwatts, u64.wrap(flow))
      }
    }

    Console.print("within {relative}: exchanges {exchanges}, flows {flows}\n{operator.breakdown()}")
    Console.print("in microwatts {microwatts}")
  }
}

// A change to any one word changes the digest.
fn mixed(digest: u64, word: u64) -> u64 { (digest ^ word) *% 0x100_0000_01b3 }
