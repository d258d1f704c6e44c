// Compresses a table of radiant heat exchange, and calculates net heat flows from the packed form.
//
//     operator = heat_matrix.compress(positions, allowance, (a, b) => exchange_area(a, b))
//     nanowatts = operator.net_flows(kelvins)
//
// Surfaces are numbered by their places in `positions`.
//
// The public calls are here, apart from those that save and load, which are in saving.stet.

pub module

import parallel
import ./allowance
import ./audit
import ./breakdown
import ./digits { Level, Levels, max_level }
import ./encoding
import ./format { Layer, Table, Tile, max_leaves, triangle }
import ./grouping { Grouping, leaf_size }
import ./header { MeshDigest }
import ./packing
import ./passes
import ./position { Bounds }
import ./product { Plan }
import ./sections { Reader, Writer }
import ./sheet { BadEntry, LeafCount, Sheet, Source, Truth, truth_of }
import ./slotting
import ./sums { Sums, agree_wide }
import ./thermal { LongLevel, Scale, max_long_level }
import ./units
import ./wide { Wide }

part assembling, compressing, flows, saving
part proofs/compressing, proofs/flows, proofs/saving

pub type Allowance = allowance.Allowance
pub type Breakdown = breakdown.Breakdown
pub type FlowError = thermal.FlowError
pub type Header = header.Header
pub type LoadError = sections.LoadError
pub type Position = position.Position

// The most exchange that a table may hold, in square meters. It keeps exact sums within 128 bits.
pub const max_exchange: F64 = F64(max_square_meters)
const max_square_meters = 10_000_000

// The same in quanta, and doubled, since each pair is in the totals of both its surfaces.
const max_sum_of_totals = i128(2 * max_square_meters) << -format.quantum_exponent

// Far more than there's memory for. It keeps a surface's total within 128 bits until it's checked.
pub const max_surfaces = grouping.max_surfaces

pub type TableError =
  | bad_allowance
  | bad_position(Size)
  | bad_exchange(Size, Size)
  | too_much_exchange

TableError is Shown {
  fn text(self) -> Text {
    match self {
      :bad_allowance => "an allowance needs a relative part from 0 to below 1, and a finite absolute part of at least 1e-21"
      :bad_position(surface) => "the position of surface {surface} isn't finite"
      :bad_exchange(a, b) =>
        "the exchange between surfaces {a} and {b} isn't from 0 to {max_exchange} square meters"
      :too_much_exchange => "the packed exchanges add up to more than {max_exchange} square meters"
    }
  }
}

pub type UnitError = bad_unit(Int)

UnitError is Shown {
  fn text(self) -> Text {
    match self {
      :bad_unit(unit) => "the unit is {unit} nanowatts, but has to be at least 1"
    }
  }
}

// A packed table.
pub type Operator {
  slots: List<Size>,  // Each surface's slot.
  table: Table,
  plan: Plan,
  totals: List<i128>,  // Each surface's exchange with all the others, in quanta.
  allowed: Allowance,  // What it was packed with. Only a save uses these two.
  mesh: MeshDigest,
}
  claim @slots.size == @totals.size
  claim @slots.all(slot => slot < @table.leaf_count() * leaf_size)
  claim are_distinct(@slots) and @plan.suits(@table)
  claim @totals.all(total => 0 <= total <= max_sum_of_totals) and @totals.sum() <= max_sum_of_totals
  claim every surface, slot in @slots {
    @totals[surface] == seen(@table, slot, @slots, ones(@slots.size))
  }

// Packs the table whose entries `exchange` gives, as exchange areas in square meters.
//
// `exchange(a, b)` is called once for each pair with `a < b`, on several cores and in no fixed
// order. So the whole table never has to exist, and every entry is checked against the allowance.
// If an exchange is bad, this fails soon after it's met, and doesn't ask for the rest.
pub fn compress(
  positions: [Position],
  allowed: Allowance,
  exchange: pure fn(Int, Int) -> F64,
) -> Operator fails TableError {
  require positions.size <= max_surfaces

  claim if succeeds {
    result.surface_count() == positions.size and result.is_within(allowed, truth_of(exchange))
  }

  compress_in_tiles(positions, allowed, max_tile_size, exchange)
}

pub fn Operator.surface_count(self) -> Size { @slots.size }

// Returns the packed exchange area between two surfaces, in square meters. A surface's exchange
// with itself moves no heat, so it isn't stored, and is 0.
pub fn Operator.exchange(self, a: Size, b: Size) -> F64 {
  require a < @surface_count(), b < @surface_count()

  claim never panics
  claim identical(result, @area(a, b))

  format.square_meters(@table.quanta_at(@slots[a], @slots[b]))
}

// Returns the heat that each surface gains, in nanowatts, given each one's temperature in kelvins.
// For surface a, that's the sum over b of `exchange(a, b) * σ * (kelvins[b]^4 - kelvins[a]^4)`.
pub fn Operator.net_flows(self, kelvins: [F64]) -> List<Int> fails FlowError {
  claim never panics
  claim if succeeds { result.size == @surface_count() and result.sum() == 0 }
  claim if kelvins.size == @surface_count()
      and thermal.are_valid(kelvins)
      and thermal.are_equal(kelvins) {
    succeeds and result.all(flow => flow == 0)
  }

  claim if succeeds { thermal.are_valid(kelvins) }
  claim if kelvins.size == @surface_count() and thermal.first_bad(kelvins) is some(surface) {
    fails :bad_temperature(surface)
  }

  // Unless the temperatures are equal, they have a scale, and the flows are those of its levels.
  claim if succeeds and Scale.of(kelvins) returns some(scale) {
    every a, gain in @gains(scale.levels(kelvins)) {
      thermal.is_close(result[a], gain, scale.factor())
    }
  }

  claim if succeeds and Scale.of(kelvins) returns some(scale) {
    thermal.are_steps(result, 0, @gains(scale.levels(kelvins)), scale.factor())
  }

  claim if succeeds {
    every a in 0..result.size { result[a] == 0 or not @sees_only_its_like(a, kelvins) }
  }

  // The coldest surface never loses heat.
  claim if succeeds {
    every a, own in kelvins { result[a] >= 0 or kelvins.any(kelvin => kelvin < own) }
  }

  if kelvins.size != @slots.size { fail :wrong_count(kelvins.size, @slots.size) }
  scale = Scale.of(kelvins) else return List.filled(kelvins.size, 0)

  spec levels = scale.levels(kelvins)
  exact = @exact_flows(scale, kelvins)
  proof flows_balance(self, levels)
  proof flows_are_bounded(self, levels)
  proof alike_is_still(self, kelvins, levels)
  thermal.to_nanowatts(exact, scale.factor())
}

// The same flows, in a unit of so many nanowatts. Each is rounded to the nearest whole number, with
// a half going away from zero, except where that would keep them from summing to zero.
pub fn Operator.net_flows_in(self, kelvins: [F64], unit: Int) -> List<Int>
    fails UnitError | FlowError {
  claim never panics
  claim if succeeds { result.size == @surface_count() and result.sum() == 0 }
  claim if unit < 1 { fails UnitError.bad_unit(unit) }
  claim if succeeds { @net_flows(kelvins) returns _ }
  claim if unit >= 1 and @net_flows(kelvins) returns nanowatts {
    succeeds
      and units.are_close(result, nanowatts, unit)
      and units.are_nearest_or_moved(result, nanowatts, unit)
  }

  claim if unit == 1 and @net_flows(kelvins) returns nanowatts { succeeds and result == nanowatts }

  // No flow appears from nothing, or runs the other way.
  claim if succeeds and @net_flows(kelvins) returns nanowatts {
    every a, flow in nanowatts { result[a] == 0 or result[a].sign() == flow.sign() }
  }

  if unit < 1 { fail UnitError.bad_unit(unit) }
  units.convert(@net_flows(kelvins), unit)
}

// Says how many bytes of data the operator holds, and what for.
pub fn Operator.breakdown(self) -> Breakdown {
  // A slot is an Int, and a total is an i128.
  breakdown.count(@table, @plan, surface_bytes: 8 * @slots.size + 16 * @totals.size)
}

// The rest of this file is for the claims above, and never runs.

// Every packed exchange is within the allowance of the true one. None is negative, a zero stays
// zero, and a surface has no exchange with itself.
spec fn Operator.is_within(self, allowed: Allowance, truth: Truth) -> Bool {
  every b in 0..@slots.size {
    @area(b, b) == 0.0 and every a in 0..b { is_faithful(@area(a, b), truth.at(a, b), allowed) }
  }
}

spec fn is_faithful(packed: F64, exact: F64, allowed: Allowance) -> Bool {
  opaque

  error = (packed - exact).abs()
  packed >= 0.0
    and (exact > 0.0 or packed == 0.0)
    and (error <= allowed.absolute or error <= allowed.relative * exact)
}

// The packed exchange between two surfaces, in square meters and in quanta.
pub spec fn Operator.area(self, a: Int, b: Int) -> F64 { format.square_meters(i128(@quanta(a, b))) }

pub spec fn Operator.quanta(self, a: Int, b: Int) -> Int {
  if 0 <= a < @slots.size and 0 <= b < @slots.size {
    @table.quanta(@slots[a], @slots[b])
  } else {
    0
  }
}

pub proof fn exchange_is_symmetric(operator: Operator, a: Int, b: Int) {
  claim operator.quanta(a, b) == operator.quanta(b, a) >= 0
  claim identical(operator.area(a, b), operator.area(b, a))
}

// All that a surface can see is at its own temperature.
spec fn Operator.sees_only_its_like(self, a: Int, kelvins: [F64]) -> Bool {
  0 <= a < kelvins.size
    and every b, kelvin in kelvins { @quanta(a, b) == 0 or identical(kelvin, kelvins[a]) }
}

spec fn are_distinct(slots: [Size]) -> Bool {
  every b in 0..slots.size {
    every a in 0..b { slots[a] != slots[b] }
  }
}
