// Packs the satellite and saves it, or loads it in another run. Either way, it prints how long that
// took, and a digest of the flows.
//
//     keep save|load FILE SURFACES RELATIVE_ALLOWANCE tank|empty

import crc
import heat_matrix { Operator }
import io
import ./harness { Model, UsageError, median_time }

const misuse = UsageError { usage: "keep save|load FILE SURFACES RELATIVE_ALLOWANCE tank|empty" }

fn main() {
  args = Env.args()
  [action, file, ..] = args else fail misuse
  if action != "save" and action != "load" { fail misuse }
  model = Model.parse(args[2..]) else fail misuse
  operator = if action == "save" { pack_and_save("{file}", model) } else { load("{file}", model) }

  Console.print("{operator.breakdown()}")
  for kelvins in [model.kelvins(), model.cooled_kelvins()] {
    var digest: u32 = 0
    for flow in operator.net_flows(kelvins) {
      digest = crc.crc32(digest, u64.wrap(flow).le_bytes())
    }

    time = median_time(() => { _ = operator.net_flows(kelvins) })
    Console.print("the flows' digest is {digest}\nthey took {time}")
  }
}

fn pack_and_save(file: Path, model: Model) -> Operator {
  start = Clock.monotonic()
  operator = model.pack()
  packed = Clock.monotonic()
  io.save_with(file, write => operator.save("the satellite", write))
  Console.print("packing took {packed - start}\nsaving took {Clock.monotonic() - packed}")
  operator
}

fn load(file: Path, model: Model) -> Operator {
  start = Clock.monotonic()
  var pieces = io.reader(file)
  operator = heat_matrix.load(model.positions(), () => pieces.next())
  Console.print("loading took {Clock.monotonic() - start}")
  operator
}
