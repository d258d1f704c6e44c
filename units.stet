// Rounds flows from nanowatts to a caller's own unit, without making or losing heat.

// Returns each flow's nearest whole number of units, if those sum to zero. Otherwise as few as it
// takes go to the whole number on their other side. They're the ones that were closest to a half,
// and the first of any that tie.
internal fn convert(take nanowatts: List<Int>, unit: Int) -> List<Int> {
  proved require unit >= 1, nanowatts.sum() == 0

  // Equal temperatures skip the product, so dividing their zeros would take most of the time.
  if unit == 1 or are_zeros(nanowatts) { return nanowatts }

  var flows = nanowatts, errors = List.filled(flows.size, 0), excess: i128 = 0
  for at in 0..flows.size {
    (flows[at], errors[at]) = nearest_and_error(flows[at], unit)
    excess += flows[at]
  }

  if excess == 0 { return flows }
  if excess < 0 {
    for edit error in errors { error = -error }
  }

  move_back(edit flows, errors, Int(excess.abs()), Int(excess.sign()), unit)
  flows
}

simd fn are_zeros(flows: [Int]) -> Bool { flows.count(flow => flow != 0) == 0 }

// The error is how many nanowatts the rounding added.
inline fn nearest_and_error(flow: Int, unit: Int) -> (Int, Int) {
  (whole, rest) = (flow / unit, flow % unit)
  away = Int(rest > (unit - 1) / 2) - Int(-rest > (unit - 1) / 2)
  (whole + away, away * unit - rest)
}

// Takes `step` from the `count` flows with the largest errors.
fn move_back(edit flows: [Int], errors: [Int], count: Int, step: Int, unit: Int) {
  cutoff = cutoff_for(errors, count, unit / 2)
  var ties = count - count_over(errors, cutoff)
  for at, error in errors {
    if error > cutoff {
      flows[at] -= step
    } else if error == cutoff and ties > 0 {
      flows[at] -= step
      ties -= 1
    }
  }
}

// Finds where the `count` largest errors end, by bisection. Each pass is vector code, where a sort
// could take longer than the flows did.
fn cutoff_for(errors: [Int], count: Int, most: Int) -> Int {
  positive = errors.filter(error => error > 0)
  var low = 1, high = most
  while low < high {
    middle = low + (high - low) / 2
    over = count_over(positive, middle)
    if over == count { return middle }
    if over > count { low = middle + 1 } else { high = middle }
  }

  low
}

simd fn count_over(errors: [Int], limit: Int) -> Size { errors.count(error => error > limit) }
