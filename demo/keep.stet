// Packs the satellite and saves it, or loads it in another run. Either way, it prints how long that
// took, and a digest of the flows.
//
//     keep save|load FILE SURFACES RELATIVE_ALLOWANCE tank|empty

import crc
import heat_matrix { Allowance, Operator }
import io
import ./satellite { Surface }

type UsageError {}

UsageError is Shown {
  fn text(self) -> Text {
    "usage: keep save|load FILE SURFACES RELATIVE_ALLOWANCE tank|empty"
  }
}

fn main() {
  [action, file, count_text, relative_text, contents] = Env.args() else fail UsageError {}
  count = count_text.to_int() else fail UsageError {}
  relative = relative_text.to_float() else fail UsageError {}
  if count < 1 or (contents != "tank" and contents != "empty") { fail UsageError {} }
  if action != "save" and action != "load" { fail UsageError {} }
  has_tank = contents == "tank"

  surfaces = satellite.mesh(count, has_tank)
  operator = if action == "save" {
    pack_and_save("{file}", surfaces, relative, has_tank)
  } else {
    load("{file}", surfaces)
  }

  Console.print("{operator.breakdown()}")
  ordinary = surfaces.map(surface => surface.part.kelvin + 10.0 * surface.center[2])
  cooled = List.filled_by(surfaces.size, at => if at < 2 { 4.0 + F64(at) } else { ordinary[at] })
  for kelvins in [ordinary, cooled] {
    var digest: u32 = 0
    for flow in operator.net_flows(kelvins) {
      digest = crc.crc32(digest, u64.wrap(flow).le_bytes())
    }

    times = List.filled_by(21, _ => {
      start = Clock.monotonic()
      _ = operator.net_flows(kelvins)
      Clock.monotonic() - start
    })

    Console.print("the flows' digest is {digest}\nthey took {times.sorted()[10]}")
  }
}

fn pack_and_save(file: Path, surfaces: [Surface], relative: F64, has_tank: Bool) -> Operator {
  // This is the benchmark's allowance.
  mean_exchange = surfaces.sum(surface => surface.area) / F64(surfaces.size * surfaces.size)
  allowed = Allowance { relative, absolute: 0.1 * relative * mean_exchange }

  start = Clock.monotonic()
  operator = heat_matrix.compress(
    surfaces.map(surface => surface.position()),
    allowed,
    (a, b) => satellite.exchange_area(surfaces[a], surfaces[b], has_tank),
  )
  packed = Clock.monotonic()
  io.save_with(file, write => operator.save("the satellite", write))
  Console.print("packing took {packed - start}\nsaving took {Clock.monotonic() - packed}")
  operator
}

fn load(file: Path, surfaces: [Surface]) -> Operator {
  start = Clock.monotonic()
  var pieces = io.reader(file)
  operator = heat_matrix.load(surfaces.map(surface => surface.position()), () => pieces.next())
  Console.print("loading took {Clock.monotonic() - start}")
  operator
}
