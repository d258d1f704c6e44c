// Times the packing of a boom of 100,000 surfaces, whose table may have bad exchanges. Each surface
// from FIRST up to END, but not that one, has NaN for its exchange with the next.
//
//     refusal FIRST END

import heat_matrix { Allowance, Position }
import ./harness { UsageError }

const misuse = UsageError { usage: "refusal FIRST END" }

fn main() {
  [first_text, end_text] = Env.args() else fail misuse
  first = first_text.to_int() else fail misuse
  end = end_text.to_int() else fail misuse
  positions = List.filled_by(100_000, i => Position { x: F64(i) / 100.0, y: 0.0, z: 0.0 })

  start = Clock.monotonic()
  Console.print(outcome(positions, first, end))
  Console.print("that took {(Clock.monotonic() - start).ms()} ms")
}

fn outcome(positions: [Position], first: Int, end: Int) -> Text {
  allowed = Allowance { relative: 0.01, absolute: 1e-15 }
  _ = heat_matrix.compress(positions, allowed, (a, b) => {
    distance = F64(b) - F64(a)
    if distance == 1.0 and first <= a < end { F64.nan() } else { 1e-5 / distance.powi(2) }
  }) catch error {
    return "{error}"
  }

  "packed"
}
