// The two ends of a flow calculation, which are the only places where it rounds: temperatures to
// levels, and exact flows to nanowatts.

import parallel
import ./digits { Level, max_level }
import ./format

// The Stefan-Boltzmann constant, in nanowatts for each square meter and kelvin to the fourth.
const stefan_boltzmann = 56.70374419

// Flows are differences of running totals, so this is half the range of an Int.
const max_nanowatts = (1 << 62) - 1

// How many flows a core rounds at a time.
const chunk_size = 2048

pub type FlowError =
  | wrong_count(Size, Size)  // How many temperatures there were, and how many surfaces.
  | bad_temperature(Size)
  | too_much_heat

FlowError is Shown {
  fn text(self) -> Text {
    match self {
      :wrong_count(given, needed) =>
        "the number of temperatures is {given}, but the number of surfaces is {needed}"
      :bad_temperature(surface) =>
        "the temperature of surface {surface} is negative, too large or not a number"
      :too_much_heat => "the flows are too large to count in nanowatts"
    }
  }
}

fn fourth_power(kelvin: F64) -> F64 {
  claim if 0.0 <= kelvin <= 1e12 { 0.0 <= result <= 1e50 }

  square = kelvin * kelvin
  square * square
}

// All the temperatures are the same, and are in a range that takes in every real one.
pub spec fn is_uniform(kelvins: [F64]) -> Bool {
  every kelvin in kelvins { identical(kelvin, kelvins[0]) and 0.0 <= kelvin <= 1e12 }
}

// Spreads the levels evenly over the fourth powers from the coldest surface to the hottest.
pub type Scale { lowest: F64, spread: F64 }

// Returns none if no two temperatures differ.
pub fn Scale.of(kelvins: [F64]) -> Scale? fails FlowError {
  claim if is_uniform(kelvins) { succeeds and result is none }

  var lowest = F64.infinity(), highest = 0.0
  for surface, kelvin in kelvins {
    invariant if surface == 0 { lowest == F64.infinity() and highest == 0.0 }
    invariant if surface > 0 and is_uniform(kelvins) {
      lowest == fourth_power(kelvins[0]) and highest == lowest
    }

    power = fourth_power(kelvin)
    if not (kelvin >= 0.0 and power.is_finite()) { fail :bad_temperature(surface) }
    if power < lowest { lowest = power }
    if power > highest { highest = power }
  }

  if highest > lowest { Scale { lowest, spread: highest - lowest } } else { none }
}

// The scale was made from these temperatures, so each share is from 0 to 1, and nothing is clamped.
pub simd fn Scale.levels(self, kelvins: [F64]) -> List<Level> {
  kelvins.map(kelvin => {
    share = (fourth_power(kelvin) - @lowest) / @spread
    Level((share * F64(max_level)).round_half_even().to_int_clamped(0, max_level))
  })
}

// The flow through one quantum of exchange, between surfaces that are one level apart.
pub fn Scale.unit_in_nanowatts(self) -> F64 {
  @spread / F64(max_level) * format.square_meters(1) * stefan_boltzmann
}

// Rounds `count` exact flows that balance to whole nanowatts that balance too.
//
// Rounding each by itself would make or lose heat. So this rounds their running total, which
// starts and ends at zero, and returns its steps.
pub fn to_nanowatts(count: Size, unit: F64, exact: pure fn(Size) -> i128) -> List<Int>
    fails FlowError {
  claim if succeeds { result.size == count and result.sum() == 0 }

  // Each chunk has its own running totals, which start from the sum of the chunks before it.
  chunks = parallel.filled_by(count.ceil_div(chunk_size), number => {
    var total: i128 = 0
    List.filled_by(min(chunk_size, count - number * chunk_size), at => {
      total += exact(number * chunk_size + at)
      total
    })
  })

  var starts: List<i128> = [0]
  for number, totals in chunks { starts.push(starts[number] + totals[totals.size - 1]) }
  if starts[chunks.size] != 0 { panic("the flows through a symmetric table balance") }

  var flows = List.filled(count, 0)
  flows.parallel_chunks(chunk_size, (first, edit chunk) => {
    (start, totals) = (starts[first / chunk_size], chunks[first / chunk_size])
    var rounded = nearest_nanowatt(start, unit)
    for at, edit flow in chunk {
      next = nearest_nanowatt(start + totals[at], unit)
      flow = next - rounded
      rounded = next
    }
  })

  if flows.sum() != 0 { panic("each chunk starts from where the last one ended") }
  flows
}

fn nearest_nanowatt(amount: i128, unit: F64) -> Int fails FlowError {
  if amount == 0 { return 0 }
  (F64(amount) * unit).round_half_even().to_int(-max_nanowatts, max_nanowatts)
    else fail :too_much_heat
}
