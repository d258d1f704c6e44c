// The two ends of a flow calculation: rounding temperatures to levels, and exact flows to
// nanowatts. The product between them is exact. units.stet rounds once more, if a caller asks for
// another unit.

import parallel
import ./digits { Level, max_level }
import ./format
import ./wide { Wide, values }

part proofs/thermal

// The Stefan-Boltzmann constant, in nanowatts for each square meter and kelvin to the fourth.
const stefan_boltzmann = 56.70374419

// The levels reach up to the hottest surface, so a hotter one would make them too coarse for the
// others' margins.
const max_kelvin = 10_000.0

// Flows are differences of running totals, so this is half the range of an Int.
const max_nanowatts = (1 << 62) - 1

// How many flows a core rounds at a time.
const chunk_size = 2048

pub type FlowError =
  | wrong_count(Size, Size)  // How many temperatures there were, and how many surfaces.
  | bad_temperature(Size)
  | too_much_heat

FlowError is Shown {
  fn text(self) -> Text {
    match self {
      :wrong_count(given, needed) =>
        "the number of temperatures is {given}, but the number of surfaces is {needed}"
      :bad_temperature(surface) =>
        "the temperature of surface {surface} isn't from 0 to {max_kelvin} K"
      :too_much_heat => "the flows are too large to count in nanowatts"
    }
  }
}

// Returns `kelvin^4 - coldest^4`. Taking one rounded power from the other would leave little but
// their rounding if the two are close, so this multiplies the factors.
inline fn rise(coldest: F64, kelvin: F64) -> F64 {
  (kelvin - coldest) * (kelvin + coldest) * (kelvin * kelvin + coldest * coldest)
}

// README.md's limits. They're written out so that the claims don't take them from the code.
spec fn is_valid(kelvin: F64) -> Bool { 0.0 <= kelvin <= 10_000.0 }

pub spec fn are_valid(kelvins: [F64]) -> Bool {
  every kelvin in kelvins { is_valid(kelvin) }
}

pub spec fn first_bad(kelvins: [F64]) -> Int? { kelvins.find_where(kelvin => not is_valid(kelvin)) }

pub spec fn are_equal(kelvins: [F64]) -> Bool {
  every kelvin in kelvins { kelvin == kelvins[0] }
}

// A long level has twice the bits that one product with the table takes. From 0 to 10,000 K, these
// are 0.49 nW apart for each square meter.
pub const max_long_level = max_level * max_level
pub type LongLevel = Int where 0 <= it <= max_long_level

// A pair's flow may be off by a millionth of what the warmer one emits. `max_level` levels are
// enough for that if the hottest surface has at most this many times its temperature, since 5.5^4 /
// 2^30 is 0.85 millionths.
const max_short_ratio = 5.5

// Spreads the levels evenly over the fourth powers, from 0 for the coldest surface to `top` for the
// hottest.
pub type Scale { coldest: F64, spread: F64, top: LongLevel }

// Returns none if no two temperatures differ.
pub fn Scale.of(kelvins: [F64]) -> Scale? fails FlowError {
  claim succeeds == are_valid(kelvins)
  claim if first_bad(kelvins) is some(surface) { fails :bad_temperature(surface) }
  claim if succeeds { (result is none) == are_equal(kelvins) }
  claim if succeeds and result is some(scale) {
    every own in kelvins { scale.level(own) == 0 or kelvins.any(kelvin => kelvin < own) }
  }

  var coldest = F64.infinity(), hottest = 0.0
  for surface, kelvin in kelvins {
    invariant if surface == 0 { coldest == F64.infinity() and hottest == 0.0 }
    invariant every done in 0..surface { 0.0 <= coldest <= kelvins[done] <= hottest <= max_kelvin }
    invariant surface == 0 or any done in 0..surface { kelvins[done] == coldest }
    invariant surface == 0 or any done in 0..surface { kelvins[done] == hottest }

    if not (0.0 <= kelvin <= max_kelvin) { fail :bad_temperature(surface) }
    if kelvin < coldest { coldest = kelvin }
    if kelvin > hottest { hottest = kelvin }
  }

  if not (hottest > coldest) { return none }
  top = top_level(kelvins, coldest, hottest)
  scale = Scale { coldest, spread: rise(coldest, hottest), top }
  proof coldest_has_level_zero(scale)
  scale
}

// Long levels take twice the time, so they're only used where they're needed. The coldest surfaces
// don't count, since they're never the warmer of a pair.
simd fn top_level(kelvins: [F64], coldest: F64, hottest: F64) -> LongLevel {
  // `count` is vector code, where `any` would go one at a time.
  too_cold = kelvins.count(kelvin => coldest < kelvin and max_short_ratio * kelvin < hottest)
  if too_cold == 0 { max_level } else { max_long_level }
}

// The scale was made from these temperatures, so each share is from 0 to 1, and nothing is clamped.
// The exception is a spread too small for an F64, which puts every surface at level 0.
pub simd fn Scale.levels(self, kelvins: [F64]) -> List<LongLevel> {
  claim result.size == kelvins.size and every at, kelvin in kelvins { result[at] == @level(kelvin) }

  kelvins.map(kelvin => @level(kelvin))
}

// The same levels, ready for a product, if one is enough.
pub simd fn Scale.short_levels(self, kelvins: [F64]) -> List<Level>? {
  claim if result is some(levels) { levels == @levels(kelvins) }

  if @top > max_level { return none }
  kelvins.map(kelvin => Level(@level(kelvin)))
}

pub inline fn Scale.level(self, kelvin: F64) -> LongLevel {
  claim result <= @top

  share = rise(@coldest, kelvin) / @spread
  (share * F64(@top)).round_half_even().to_int_clamped(0, @top)
}

// The flow through one quantum of exchange, between surfaces that are one level apart.
pub fn Scale.factor(self) -> Factor {
  Factor.of(@spread / F64(@top) * format.square_meters(1) * stefan_boltzmann)
}

// Converts an exact flow, in quanta times levels, to nanowatts. One is worth `halves / 2^shift`
// half nanowatts. That's kept as whole numbers because a running total has more bits than a float.
pub type Factor { halves: Int where it >= 0, shift: Int where 0 <= it <= max_shift }

const max_shift = 254

// This is exact, except for a factor so small that every total rounds to zero, or so large that an
// exact flow of 1 is too much heat.
fn Factor.of(nanowatts: F64) -> Factor {
  (_, exponent) = nanowatts.frexp()
  shift = (62 - exponent).clamp(0, max_shift)
  Factor { halves: nanowatts.ldexp(shift + 1).to_int_clamped(0, Int.max_value()), shift }
}

// Rounds exact flows to whole nanowatts, which balance if they do.
//
// Rounding each by itself would make or lose heat. So this rounds their running total, which
// starts and ends at zero, and returns its steps.
internal fn to_nanowatts(exact: [Wide], factor: Factor) -> List<Int> fails FlowError {
  spec amounts = values(exact)

  proved require wide.fits(size_of(amounts))

  claim if succeeds { are_steps(result, 0, amounts, factor) }
  claim if succeeds { result.size == exact.size }
  claim if succeeds {
    every at, flow in amounts { is_close(result[at], flow, factor) }
  }

  claim if succeeds and amounts.sum() == 0 { result.sum() == 0 }
  claim if succeeds {
    every at, flow in amounts { flow != 0 or result[at] == 0 }
  }

  starts = chunk_starts(exact)
  chunks =
    parallel.filled_by(starts.size, number => chunk_steps(exact, number, starts[number], factor))

  // Each chunk is rounded from its own start. An importer's proof needn't search for that.
  prove every number in 0..starts.size {
    if chunks[number] is some(chunk) {
      are_steps(chunk, starts[number].value(), values(chunk_of(exact, number)), factor)
    }
  }

  var flows = List<Int>()
  flows.reserve_exact(exact.size)
  for number, found in chunks {
    spec done = amounts[..min(number * chunk_size, exact.size)]

    // The chunks join up as if they were rounded in one pass.
    invariant are_steps(flows, 0, done, factor)

    chunk = found else fail :too_much_heat
    proof steps_join(flows, chunk, done, values(chunk_of(exact, number)), factor)
    flows.extend(chunk)
  }

  proof steps_add_up(flows, amounts, factor)
  proof steps_are_close(flows, amounts, factor)
  flows
}

// Each chunk's running total starts from the sum of the chunks before it.
fn chunk_starts(exact: [Wide]) -> List<Wide> {
  spec amounts = values(exact)

  proved require wide.fits(size_of(amounts))

  claim result.size == exact.size.ceil_div(chunk_size)
  claim every k, start in result { start.value() == amounts[..k * chunk_size].sum() }

  count = exact.size.ceil_div(chunk_size)
  sums = parallel.filled_by(count, number => chunk_sum(exact, number))
  prove every number in 0..count {
    sums[number].value() == values(chunk_of(exact, number)).sum()
  }

  var starts = List<Wide>(), total = Wide.of(0)
  for number, sum in sums {
    invariant starts.size == number
      and total.value() == amounts[..min(number * chunk_size, exact.size)].sum()
    invariant every k, start in starts { start.value() == amounts[..k * chunk_size].sum() }

    starts.push(total)
    proof chunk_adds_on(exact, number)
    total = total.plus(sum)
  }

  starts
}

// This and `chunk_steps` each show that their own chunk fits. If that's shown of all the chunks
// before a parallel loop, an importer's proof gives up on finding it there.
fn chunk_sum(exact: [Wide], number: Size) -> Wide {
  proved require wide.fits(size_of(values(exact))), number * chunk_size < exact.size

  claim result.value() == values(chunk_of(exact, number)).sum()

  proof chunk_fits(exact, number)
  sum_of(chunk_of(exact, number))
}

fn chunk_steps(exact: [Wide], number: Size, start: Wide, factor: Factor) -> List<Int>? {
  proved require wide.fits(size_of(values(exact))), number * chunk_size < exact.size
  proved require start.value() == values(exact)[..number * chunk_size].sum()

  claim if result is some(flows) {
    are_steps(flows, start.value(), values(chunk_of(exact, number)), factor)
  }

  proof chunk_fits(exact, number)
  steps(start, chunk_of(exact, number), factor)
}

// A flow is within a nanowatt of the exact one, and doesn't run the other way.
pub spec fn is_close(flow: Int, exact: Int, factor: Factor) -> Bool {
  nanowatt = 2 * (1 << factor.shift)
  (flow * nanowatt - exact * factor.halves).abs() <= nanowatt
    and (flow <= 0 or exact > 0)
    and (flow >= 0 or exact < 0)
}

pub spec fn size_of(flows: [Int]) -> Int { flows.sum(flow => flow.abs()) }

fn sum_of(exact: [Wide]) -> Wide {
  proved require are_in_range(0, values(exact))

  claim result.value() == values(exact).sum()

  var total = Wide.of(0)
  for at, flow in exact {
    invariant total.value() == values(exact)[..at].sum()

    total = total.plus(flow)
  }

  total
}

// A running total from `start` always fits in a Wide.
spec fn are_in_range(start: Int, exact: [Int]) -> Bool {
  opaque

  every at in 0..exact.size + 1 { wide.fits(start + exact[..at].sum()) }
}

inline fn chunk_of(exact: [Wide], number: Size) -> [Wide] {
  exact[number * chunk_size..min((number + 1) * chunk_size, exact.size)]
}

// Each flow is the step that the exact ones' running total takes from `start`, once it's rounded.
pub spec fn are_steps(flows: [Int], start: Int, exact: [Int], factor: Factor) -> Bool {
  opaque

  flows.size == exact.size and every at in 0..flows.size {
    flows[at]
      == rounded(start + exact[..at + 1].sum(), factor) - rounded(start + exact[..at].sum(), factor)
  }
}

// The nearest whole nanowatt to an exact flow.
spec fn rounded(amount: Int, factor: Factor) -> Int {
  opaque

  claim amount != 0 or result == 0

  size = (((amount.abs() * factor.halves) >> factor.shift) + 1) / 2
  if amount < 0 { -size } else { size }
}

// Returns none if a running total is too large.
fn steps(start: Wide, exact: [Wide], factor: Factor) -> List<Int>? {
  proved require are_in_range(start.value(), values(exact))

  claim if result is some(flows) { are_steps(flows, start.value(), values(exact), factor) }

  var flows = List<Int>(), total = start
  var before = nearest_nanowatt(start, factor) else return none
  flows.reserve_exact(exact.size)
  for at, flow in exact {
    invariant total.value() == start.value() + values(exact)[..at].sum()
    invariant before == rounded(total.value(), factor)

    // The flows so far are the steps of the rounded total.
    invariant are_steps(flows, start.value(), values(exact)[..at], factor)

    total = total.plus(flow)
    after = nearest_nanowatt(total, factor) else return none
    flows.push(after - before)
    before = after
  }

  flows
}

fn nearest_nanowatt(amount: Wide, factor: Factor) -> Int? {
  proved require wide.fits(amount.value())

  claim if result is some(nanowatts) {
    nanowatts == rounded(amount.value(), factor) and nanowatts.abs() <= max_nanowatts
  }

  halves = try amount.abs().scaled(factor.halves, factor.shift)
  if halves > 2 * max_nanowatts { return none }
  size = (Int(halves) + 1) >> 1
  if amount.is_negative() { -size } else { size }
}
