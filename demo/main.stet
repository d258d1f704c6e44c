// Packs the exchange table of a small satellite, and prints where its heat goes. Its allowance
// only suits this mesh, so start your own program from example/main.stet.

import heat_matrix { Allowance }
import ./satellite { Part }

fn main() {
  surfaces = satellite.mesh(8000, has_tank: true)
  operator = heat_matrix.compress(
    surfaces.map(surface => surface.position()),
    Allowance { relative: 0.01, absolute: 1e-10 },
    (a, b) => satellite.exchange_area(surfaces[a], surfaces[b], has_tank: true),
  )

  count = operator.surface_count()
  Console.print(
    "{count.with_commas()} surfaces, whose full table takes {(8 * count * count).with_commas()} bytes"
  )
  Console.print("{operator.breakdown()}\n")

  nanowatts = operator.net_flows(surfaces.map(surface => surface.part.kelvin))
  for part in Part.all {
    var gained = 0
    for at, surface in surfaces {
      if surface.part == part { gained += nanowatts[at] }
    }

    Console.print(
      "{part.name.pad_end(12)} at {part.kelvin} K gains {(F64(gained) / 1e9).to_fixed(2).pad_start(7)} W"
    )
  }

  Console.print("the flows sum to {nanowatts.sum()} nW")
}
