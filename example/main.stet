// The example to learn from. README.md shows it, and test/example.sh keeps the two the same.

import heat_matrix { Allowance, Position }
import math { pi }

fn main() {
  // A black sphere with a radius of 1 m, seen from inside. Surface 0 is a sensor of 1 mm².
  (count, sphere) = (5000, 4.0 * pi)
  areas = List.filled_by(count, i => if i == 0 { 1e-6 } else { sphere / F64(count - 1) })
  positions = List.filled_by(count, i => {
    z = 1.0 - 2.0 * (F64(i) + 0.5) / F64(count)
    (ring, angle) = ((1.0 - z * z).sqrt(), 2.4 * F64(i))
    Position { x: ring * angle.cos(), y: ring * angle.sin(), z }
  })

  // Each exchange may be off by 1%. The absolute part is small enough for the smallest surface.
  (relative, smallest) = (0.01, areas.min() else panic("there are surfaces"))
  allowance = Allowance { relative, absolute: relative * smallest / (20.0 * F64(count)) }
  operator = heat_matrix.compress(positions, allowance, (a, b) => areas[a] * areas[b] / sphere)

  // The lower half is warmer than the upper half, where the sensor is.
  kelvins = positions.map(at => if at.z < 0.0 { 350.0 } else { 280.0 })
  nanowatts = operator.net_flows(kelvins)
  microwatts = operator.net_flows_in(kelvins, unit: 1000)
  Console.print("the sensor gains {nanowatts[0]} nW, or {microwatts[0]} µW")
  Console.print("the flows sum to {nanowatts.sum()}")
  Console.print("{operator.breakdown()}")
}
