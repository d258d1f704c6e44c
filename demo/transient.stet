// Times a transient run of the satellite with two tanks: it packs the table once, within 1%, and
// then steps the temperatures on from each set of flows to the next.
//
//     transient [SURFACES STEPS]

import heat_matrix { Allowance, Operator }
import ./harness { UsageError, unsafe_allowance }
import ./satellite { Part, Surface }
import ./two_tanks

// A step's seconds, over a panel's heat capacity in joules for each square meter and kelvin.
const kelvins_per_flux = 2.0 / 2400.0

const misuse = UsageError { usage: "transient [SURFACES STEPS]" }

fn main() -> u8 {
  (count, steps) = match Env.args() {
    [] => (50_000, 500)
    [count_text, steps_text] => (positive(count_text.to_int()), positive(steps_text.to_int()))
    else => fail misuse
  }

  surfaces = two_tanks.mesh(count)
  allowed = unsafe_allowance(surfaces, relative: 0.01)

  start = Clock.monotonic()
  operator = heat_matrix.compress(
    surfaces.map(surface => surface.position()),
    allowed,
    (a, b) => two_tanks.exchange_area(surfaces[a], surfaces[b]),
  )
  packed = Clock.monotonic()
  Console.print("{surfaces.size.with_commas()} surfaces packed in {packed - start}")
  Console.print("{operator.breakdown()}")

  var kelvins = surfaces.map(surface => surface.part.kelvin), is_balanced = true
  for _ in 0..steps {
    nanowatts = operator.net_flows(kelvins)
    if nanowatts.sum() != 0 { is_balanced = false }
    for at, surface in surfaces {
      kelvins[at] += kelvins_per_flux * 1e-9 * F64(nanowatts[at]) / surface.area
    }
  }

  Console.print("{steps} sets of flows took {Clock.monotonic() - packed}")
  for part in Part.all {
    Console.print(
      "{part.name.pad_end(12)} ends at {mean_kelvin(surfaces, kelvins, part).to_fixed(3)} K"
    )
  }

  worst = worst_sampled_error(operator, surfaces, allowed)
  Console.print("the worst sampled error is {worst.to_fixed(3)} of what's allowed")
  if is_balanced and worst <= 1.0 { 0 } else { 1 }
}

fn positive(number: Int?) -> Int {
  if number is some(found) and found > 0 { found } else { fail misuse }
}

fn mean_kelvin(surfaces: [Surface], kelvins: [F64], part: Part) -> F64 {
  var sum = 0.0, count = 0
  for at, surface in surfaces {
    if surface.part == part {
      sum += kelvins[at]
      count += 1
    }
  }

  sum / F64(count)
}

// Returns the largest error among some thousands of exchanges, as a share of its allowance.
fn worst_sampled_error(operator: Operator, surfaces: [Surface], allowed: Allowance) -> F64 {
  var worst = 0.0
  for a in 0..surfaces.size by surfaces.size.ceil_div(100) {
    for b in a + 1..surfaces.size by surfaces.size.ceil_div(100) {
      exact = two_tanks.exchange_area(surfaces[a], surfaces[b])
      limit = max(allowed.absolute, allowed.relative * exact)
      worst = max(worst, (operator.exchange(a, b) - exact).abs() / limit)
    }
  }

  worst
}
