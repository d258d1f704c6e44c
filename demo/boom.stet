// Calls the whole package, so that its `must` line has `stet prove` show that nothing there
// overflows or indexes out of range. In the package itself, that line would be asked of every
// user's release. To learn the package, read example/main.stet instead.
must only panic explicitly

import heat_matrix { Allowance, Position }
import streams

fn main() {
  // 2,000 small surfaces along a boom, of which the first is warm.
  positions = List.filled_by(2000, i => Position { x: F64(i) / 100.0, y: 0.0, z: 0.0 })
  kelvins = List.filled_by(2000, i => if i == 0 { 350.0 } else { 280.0 })

  // Each exchange has to be within 1%, or within 1e-15 m² if that's more.
  allowance = Allowance { relative: 0.01, absolute: 1e-15 }
  packed = heat_matrix.compress(positions, allowance, (a, b) => 1e-5 / (F64(b) - F64(a)).powi(2))

  var bytes = List<u8>(), at: Size = 0
  packed.save("a boom", piece => bytes.extend(piece))
  Console.print("{heat_matrix.read_header(bytes).label} is saved in {bytes.size} bytes")
  operator = heat_matrix.load(positions, () => streams.next_from(bytes, edit at))
  Console.print("the first two exchange {operator.exchange(0, 1)} m²")

  nanowatts = operator.net_flows(kelvins)
  Console.print("the first gains {nanowatts[0]} nW")
  Console.print("that's {operator.net_flows_in(kelvins, 1000)[0]} µW")
  Console.print("{operator.breakdown()}")
}
