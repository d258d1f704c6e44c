// Rounds flows from nanowatts to a caller's own unit, without making or losing heat.

// The nearest whole number of units to a flow. A half goes away from zero.
pub spec fn nearest(flow: Int, unit: Int) -> Int {
  opaque

  if unit < 1 { return 0 }
  size = (2 * flow.abs() + unit) / (2 * unit)
  if flow < 0 { -size } else { size }
}

pub spec fn all_nearest(nanowatts: [Int], unit: Int) -> [Int] {
  nanowatts.map(flow => nearest(flow, unit))
}

// Each flow is less than a unit from the same one in nanowatts.
pub spec fn are_close(flows: [Int], nanowatts: [Int], unit: Int) -> Bool {
  flows.size == nanowatts.size
    and every at, flow in nanowatts { (flows[at] * unit - flow).abs() < unit }
}

// Each flow is the nearest, or is one from that in the direction that makes up for their sum. So
// if they balance, as few have moved as can be, and that's none if the nearest balance too.
pub spec fn are_nearest_or_moved(flows: [Int], nanowatts: [Int], unit: Int) -> Bool {
  excess = all_nearest(nanowatts, unit).sum()
  flows.size == nanowatts.size and every at, flow in nanowatts {
    flows[at] == nearest(flow, unit) or flows[at] == nearest(flow, unit) - excess.sign()
  }
}

// Returns each flow's nearest whole number of units, if those sum to zero. Otherwise as few as it
// takes go to the whole number on their other side. They're the ones that were closest to a half,
// and the first of any that tie.
internal fn convert(take nanowatts: List<Int>, unit: Int) -> List<Int> {
  spec given = old nanowatts

  proved require unit >= 1, nanowatts.sum() == 0

  claim result.sum() == 0
  claim are_close(result, given, unit)
  claim are_nearest_or_moved(result, given, unit)

  // Equal temperatures skip the product, so dividing their zeros would take most of the time.
  if unit == 1 or are_zeros(nanowatts) { return nanowatts }

  var flows = nanowatts, errors = List.filled(flows.size, 0), excess: i128 = 0
  for at in 0..flows.size {
    invariant every done in 0..at {
      flows[done] == nearest(given[done], unit)
        and errors[done] == flows[done] * unit - given[done]
        and 2 * errors[done].abs() <= unit
    }

    invariant excess == flows[..at].sum() and excess.abs() <= at * (1 << 63)

    (flows[at], errors[at]) = nearest_and_error(flows[at], unit)
    excess += flows[at]
  }

  if excess == 0 { return flows }
  proof errors_add_up(flows, errors, given, unit)

  // Only a flow that was rounded in the excess's direction can move, so make those errors positive.
  if excess < 0 {
    for edit error in errors { error = -error }
  }

  proof enough_can_move(errors, excess.abs(), unit)
  move_back(edit flows, errors, Int(excess.abs()), Int(excess.sign()), unit)
  flows
}

simd fn are_zeros(flows: [Int]) -> Bool {
  claim result == flows.all(flow => flow == 0)

  flows.count(flow => flow != 0) == 0
}

// The error is how many nanowatts the rounding added.
inline fn nearest_and_error(flow: Int, unit: Int) -> (Int, Int) {
  proved require unit >= 2

  claim result.0 == nearest(flow, unit) and result.0.abs() <= 1 << 62
  claim result.1 == result.0 * unit - flow and 2 * result.1.abs() <= unit

  (whole, rest) = (flow / unit, flow % unit)
  away = Int(rest > (unit - 1) / 2) - Int(-rest > (unit - 1) / 2)
  (whole + away, away * unit - rest)
}

// Takes `step` from the `count` flows with the largest errors.
fn move_back(edit flows: [Int], errors: [Int], count: Int, step: Int, unit: Int) {
  proved require flows.size == errors.size,
    step.abs() == 1,
    flows.all(flow => flow.abs() <= 1 << 62)
  proved require errors.all(error => 2 * error <= unit), 0 < count <= over(errors, 0)

  claim flows.sum() == (old flows).sum() - count * step
  claim every at, error in errors {
    flows[at] == (old flows)[at] or (error > 0 and flows[at] == (old flows)[at] - step)
  }

  cutoff = cutoff_for(errors, count, unit / 2)
  var ties = count - count_over(errors, cutoff)
  spec all_ties = ties
  for at, error in errors {
    // The ties are used up in order, and each flow that has moved has changed the sum by a step.
    invariant ties
      == max(0, all_ties - (over(errors[..at], cutoff - 1) - over(errors[..at], cutoff)))
    invariant flows.sum()
      == (old flows).sum() - (over(errors[..at], cutoff) + all_ties - ties) * step

    if error > cutoff {
      flows[at] -= step
    } else if error == cutoff and ties > 0 {
      flows[at] -= step
      ties -= 1
    }
  }
}

// Finds where the `count` largest errors end, by bisection. Each pass is vector code, where a sort
// could take longer than the flows did.
fn cutoff_for(errors: [Int], count: Int, most: Int) -> Int {
  proved require errors.all(error => error <= most), 0 < count <= over(errors, 0)

  claim result > 0 and over(errors, result) <= count <= over(errors, result - 1)

  positive = errors.filter(error => error > 0)
  var low = 1, high = most
  while low < high {
    invariant 0 < low <= high and over(errors, high) <= count <= over(errors, low - 1)
    decreases high - low

    middle = low + (high - low) / 2
    found = count_over(positive, middle)
    if found == count { return middle }
    if found > count { low = middle + 1 } else { high = middle }
  }

  low
}

// How many of the errors are over a limit.
spec fn over(errors: [Int], limit: Int) -> Int { errors.count(error => error > limit) }

simd fn count_over(errors: [Int], limit: Int) -> Size {
  claim result == over(errors, limit)

  errors.count(error => error > limit)
}

proof fn errors_add_up(flows: [Int], errors: [Int], nanowatts: [Int], unit: Int) {
  require flows.size == nanowatts.size, errors.size == nanowatts.size
  require every at, flow in nanowatts { errors[at] == flows[at] * unit - flow }

  claim errors.sum() == flows.sum() * unit - nanowatts.sum()
}

// No flow was rounded up by more than half a unit, so there are always enough to move back.
proof fn enough_can_move(errors: [Int], count: Int, unit: Int) {
  require unit >= 1, errors.all(error => 2 * error <= unit), errors.sum() == count * unit

  claim count <= over(errors, 0)

  sum_is_limited(errors, unit)
}

proof fn sum_is_limited(errors: [Int], most: Int) {
  require most >= 0, errors.all(error => error <= most)
  decreases errors.size

  claim errors.sum() <= over(errors, 0) * most

  if errors.size > 0 { sum_is_limited(errors[..errors.size - 1], most) }
}
