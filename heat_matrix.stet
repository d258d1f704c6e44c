// Compresses a table of radiant heat exchange, and calculates net heat flows from the packed form.
//
//     operator = heat_matrix.compress(positions, allowance, (a, b) => exchange_area(a, b))
//     nanowatts = operator.net_flows(kelvins)
//
// Surfaces are numbered by their places in `positions`.

pub module

import parallel
import ./allowance
import ./audit
import ./breakdown
import ./digits { Level, Levels, max_level }
import ./encoding
import ./format { Layer, Table, Tile, max_leaves, triangle }
import ./grouping { Grouping, leaf_size }
import ./header { MeshDigest }
import ./packing
import ./passes
import ./position { Bounds }
import ./product { Plan }
import ./sections { Reader, Writer }
import ./sheet { BadEntry, LeafCount, Sheet, Source, Truth, truth_of }
import ./slotting
import ./sums { Sums, agree_wide }
import ./thermal { LongLevel, Scale, max_long_level }
import ./units
import ./wide { Wide }

part saving, proofs/heat_matrix, proofs/flows, proofs/saving

pub type Allowance = allowance.Allowance
pub type Breakdown = breakdown.Breakdown
pub type FlowError = thermal.FlowError
pub type Header = header.Header
pub type LoadError = sections.LoadError
pub type Position = position.Position

// The most exchange that a table may hold, in square meters. It keeps exact sums within 128 bits.
pub const max_exchange: F64 = F64(max_square_meters)
const max_square_meters = 10_000_000

// The same in quanta, and doubled, since each pair is in the totals of both its surfaces.
const max_sum_of_totals = i128(2 * max_square_meters) << -format.quantum_exponent

// Far more than there's memory for. It keeps a surface's total within 128 bits until it's checked.
pub const max_surfaces = grouping.max_surfaces

pub type TableError =
  | bad_allowance
  | bad_position(Size)
  | bad_exchange(Size, Size)
  | too_much_exchange

TableError is Shown {
  fn text(self) -> Text {
    match self {
      :bad_allowance => "an allowance needs a relative part from 0 to below 1, and a finite absolute part of at least 1e-21"
      :bad_position(surface) => "the position of surface {surface} isn't finite"
      :bad_exchange(a, b) =>
        "the exchange between surfaces {a} and {b} isn't from 0 to {max_exchange} square meters"
      :too_much_exchange => "the packed exchanges add up to more than {max_exchange} square meters"
    }
  }
}

const max_tile_size = max_leaves * leaf_size
type TileSize = Int where leaf_size <= it <= max_tile_size and it % leaf_size == 0

// A packed table.
pub type Operator {
  slots: List<Size>,  // Each surface's slot.
  table: Table,
  plan: Plan,
  totals: List<i128>,  // Each surface's exchange with all the others, in quanta.
  allowed: Allowance,  // What it was packed with. Only a save uses these two.
  mesh: MeshDigest,
}
  claim @slots.size == @totals.size
  claim @slots.all(slot => slot < @table.leaf_count() * leaf_size)
  claim are_distinct(@slots) and @plan.suits(@table)
  claim @totals.all(total => 0 <= total <= max_sum_of_totals) and @totals.sum() <= max_sum_of_totals
  claim every surface, slot in @slots {
    @totals[surface] == seen(@table, slot, @slots, ones(@slots.size))
  }

spec fn are_distinct(slots: [Size]) -> Bool {
  every b in 0..slots.size {
    every a in 0..b { slots[a] != slots[b] }
  }
}

// Packs the table whose entries `exchange` gives, as exchange areas in square meters.
//
// `exchange(a, b)` is called once for each pair with `a < b`, on several cores and in no fixed
// order. So the whole table never has to exist, and every entry is checked against the allowance.
// If an exchange is bad, this fails soon after it's met, and doesn't ask for the rest.
pub fn compress(
  positions: [Position],
  allowed: Allowance,
  exchange: pure fn(Int, Int) -> F64,
) -> Operator fails TableError {
  require positions.size <= max_surfaces

  claim if succeeds {
    result.surface_count() == positions.size and result.is_within(allowed, truth_of(exchange))
  }

  compress_in_tiles(positions, allowed, max_tile_size, exchange)
}

// Every packed exchange is within the allowance of the true one. None is negative, a zero stays
// zero, and a surface has no exchange with itself.
spec fn Operator.is_within(self, allowed: Allowance, truth: Truth) -> Bool {
  every b in 0..@slots.size {
    @area(b, b) == 0.0 and every a in 0..b { is_faithful(@area(a, b), truth.at(a, b), allowed) }
  }
}

spec fn is_faithful(packed: F64, exact: F64, allowed: Allowance) -> Bool {
  opaque

  error = (packed - exact).abs()
  packed >= 0.0
    and (exact > 0.0 or packed == 0.0)
    and (error <= allowed.absolute or error <= allowed.relative * exact)
}

// The packed exchange between two surfaces, in square meters and in quanta.
pub spec fn Operator.area(self, a: Int, b: Int) -> F64 { format.square_meters(i128(@quanta(a, b))) }

pub spec fn Operator.quanta(self, a: Int, b: Int) -> Int {
  if 0 <= a < @slots.size and 0 <= b < @slots.size {
    @table.quanta(@slots[a], @slots[b])
  } else {
    0
  }
}

fn compress_in_tiles(
  positions: [Position],
  allowed: Allowance,
  tile_size: TileSize,
  exchange: pure fn(Int, Int) -> F64,
) -> Operator fails TableError {
  require tile_size.is_power_of_two(), positions.size <= max_surfaces

  claim if succeeds {
    result.surface_count() == positions.size and result.is_within(allowed, truth_of(exchange))
  }

  if not allowed.is_valid() { fail :bad_allowance }
  if positions.find_where(at => not at.is_finite()) is some(surface) { fail :bad_position(surface) }

  groups = grouping.group(positions, tile_size)
  starts = slotting.starts_of(groups)
  slots = slotting.assign(groups, starts)
  tiles = pack_tiles(positions, groups, starts, allowed, exchange)
  table = Table(starts, tiles)
  plan = Plan(table)
  proof slots_differ(slots, table, groups)
  totals = totals_of(table, plan, slots)
  if is_too_much(totals) { fail :too_much_exchange }

  mesh = header.digest_of(positions)
  operator = Operator { slots, table, plan, totals, allowed, mesh }
  proof tiles_make_operator(operator, groups, allowed, truth_of(exchange))
  operator
}

fn pack_tiles(
  positions: [Position],
  groups: Grouping,
  starts: [Size],
  allowed: Allowance,
  exchange: pure fn(Int, Int) -> F64,
) -> List<Tile> fails TableError {
  proved require allowed.is_valid(),
    slotting.suits(starts, groups),
    positions.size == groups.order.size,
    groups.fits(max_tile_size)

  claim if succeeds {
    result.size == triangle(starts.size - 1) and format.are_tiles(result, starts)
  }

  claim if succeeds { are_packed(result, groups, allowed, truth_of(exchange)) }

  boxes =
    List.filled_by(groups.patch_count(), number => boxes_around(groups.patch(number), positions))
  pairs = patch_pairs(groups.patch_count())

  var tiles = List<Tile>()
  tiles.reserve_exact(pairs.size)
  while tiles.size < pairs.size {
    // Each round starts with the tile after the last one's.
    invariant are_in_place(tiles, pairs, groups, allowed, truth_of(exchange))
    decreases pairs.size - tiles.size

    first = tiles.size
    count = min(round_size(first), pairs.size - first)

    // With `parallel.map` here, an importer's proofs couldn't meet `pack_pair`'s `proved require`.
    outcomes = parallel.filled_by(count, at => {
      (row, column) = pairs[first + at]
      pack_pair(groups, boxes, row, column, allowed, exchange)
    })

    for at, outcome in take outcomes {
      invariant tiles.size == first + at
        and are_in_place(tiles, pairs, groups, allowed, truth_of(exchange))

      match take outcome {
        :packed(tile) => tiles.push(tile)
        :refused(bad) => fail :bad_exchange(bad.a, bad.b)
      }
    }
  }

  proof pairs_make_table(tiles, pairs, starts, groups, allowed, truth_of(exchange))
  tiles
}

// A parallel loop can't be stopped, so tiles are packed in rounds, and a bad exchange ends the work
// with its round. Cores wait for each other between rounds, so those grow with the work that's
// done.
fn round_size(tiles_done: Size) -> Size { max(32, tiles_done / 4) }

// Returns the box around each of a patch's leaves.
fn boxes_around(patch: [Size], positions: [Position]) -> List<Bounds> {
  proved require patch.all(surface => surface < positions.size)

  claim result.size == patch.size.ceil_div(leaf_size)

  List.filled_by(patch.size.ceil_div(leaf_size), number => {
    leaf = patch[number * leaf_size..].first_items(leaf_size)
    Bounds.around(leaf.map(surface => positions[surface]))
  })
}

// Returns the row patch and the column patch of each tile, in the order that a table keeps them.
fn patch_pairs(patches: Size) -> List<(Size, Size)> {
  claim result.size == triangle(patches)
  claim result.all(((row, column)) => row <= column < patches)
  claim every column in 0..patches { has_column(result, column, column + 1) }

  var found = List<(Size, Size)>()
  for column in 0..patches {
    for row in 0..column + 1 { found.push((row, column)) }
  }

  found
}

// A proof can follow a parallel loop that returns this, where it can't follow one that fails.
type Outcome = packed(Tile) | refused(BadEntry)

spec fn Outcome.is_for(
  self,
  groups: Grouping,
  row: Int,
  column: Int,
  allowed: Allowance,
  truth: Truth,
) -> Bool {
  if self is :packed(tile) { is_packed(tile, groups, row, column, allowed, truth) } else { true }
}

fn pack_pair(
  groups: Grouping,
  boxes: [List<Bounds>],
  row: Size,
  column: Size,
  allowed: Allowance,
  exchange: pure fn(Int, Int) -> F64,
) -> Outcome {
  proved require allowed.is_valid()
  proved require groups.fits(max_tile_size),
    row <= column < boxes.size,
    boxes.size == groups.patch_count()
  proved require every at, around in boxes {
    around.size == groups.patch_size(at).ceil_div(leaf_size)
  }

  claim result.is_for(groups, row, column, allowed, truth_of(exchange))

  if allowed.suits_f32() {
    pack_tile<F32>(groups, boxes, row, column, allowed, exchange)
  } else {
    pack_tile<F64>(groups, boxes, row, column, allowed, exchange)
  }
}

// Asks for the exchanges between two patches, and packs them. `boxes` is around each of their
// leaves.
fn pack_tile<T: Float + Ordered>(
  groups: Grouping,
  boxes: [List<Bounds>],
  row: Size,
  column: Size,
  allowed: Allowance,
  exchange: pure fn(Int, Int) -> F64,
) -> Outcome {
  proved require allowed.is_valid(), allowed.suits<T>()
  proved require groups.fits(max_tile_size),
    row <= column < boxes.size,
    boxes.size == groups.patch_count()
  proved require every at, around in boxes {
    around.size == groups.patch_size(at).ceil_div(leaf_size)
  }

  claim result.is_for(groups, row, column, allowed, truth_of(exchange))

  (rows, columns) = (groups.patch(row), groups.patch(column))
  sheet = Sheet<T>.read(rows, columns, row == column, max_exchange, exchange) catch bad {
    return :refused(bad)
  }

  tile = packing.pack(sheet, boxes[row], boxes[column], allowed)
  proof good_leaves_are_packed(tile, sheet, groups, row, column, allowed, truth_of(exchange))
  :packed(tile)
}

// Returns each surface's exchange with all the others, in quanta.
fn totals_of(table: Table, plan: Plan, slots: [Size]) -> List<i128> {
  proved require plan.suits(table), are_slots(slots, table), slots.size <= max_surfaces

  claim result.size == slots.size and result.all(total => total >= 0)
  claim every surface, slot in slots {
    result[surface] == seen(table, slot, slots, ones(slots.size))
  }

  levels = List<Level>.filled(slots.size, 1)
  received = receive(table, plan, slots, levels)
  totals = slots.map(slot => received[slot / leaf_size].at(slot % leaf_size))
  prove every surface, slot in slots {
    totals[surface] == seen(table, slot, slots, levels) >= 0
  } by {
    seen_is_bounded(table, slot, slots, levels, slots.size)
  }

  totals
}

fn is_too_much(totals: [i128]) -> Bool {
  proved require totals.all(total => total >= 0)

  claim result
    or (totals.sum() <= max_sum_of_totals and totals.all(total => total <= max_sum_of_totals))

  var room = max_sum_of_totals
  for at, total in totals {
    invariant 0 <= room <= max_sum_of_totals
      and room == max_sum_of_totals - totals[..at].sum()
      and totals[..at].all(done => done <= max_sum_of_totals)

    if total > room { return true }
    room -= total
  }

  false
}

// Multiplies the table by a level for each surface, and returns the sums leaf by leaf.
fn receive(table: Table, plan: Plan, slots: [Size], by_surface: [Level]) -> List<Sums> {
  proved require plan.suits(table), are_slots(slots, table), by_surface.size == slots.size

  claim result.size == table.leaf_count()
  claim every slot in slots {
    agree_wide(
      result[slot / leaf_size].value(slot % leaf_size),
      seen(table, slot, slots, by_surface),
    )
  }

  product.multiply(table, plan, spread_out(table, slots, by_surface))
}

// Puts each surface's level in its slot, and zero in the padding.
fn spread_out(table: Table, slots: [Size], by_surface: [Level]) -> List<Levels> {
  proved require are_slots(slots, table), by_surface.size == slots.size

  claim result.size == table.leaf_count()
  claim every slot: Size {
    product.weighed(table, slot, result) == seen(table, slot, slots, by_surface)
  }

  var levels = List<Levels>.filled(table.leaf_count(), [0; leaf_size])
  proof zeros_weigh_nothing(table, levels)
  for surface, filled in slots {
    invariant every later in surface..slots.size {
      levels[slots[later] / leaf_size][slots[later] % leaf_size] == 0
    }

    // The slots so far weigh what their surfaces do.
    invariant every slot: Size {
      product.weighed(table, slot, levels) == seen_before(table, slot, slots, by_surface, surface)
    }

    spec before = levels
    levels[filled / leaf_size][filled % leaf_size] = by_surface[surface]
    proof one_more_level(table, levels, before, filled)
  }

  levels
}

pub fn Operator.surface_count(self) -> Size { @slots.size }

// Returns the packed exchange area between two surfaces, in square meters. A surface's exchange
// with itself moves no heat, so it isn't stored, and is 0.
pub fn Operator.exchange(self, a: Size, b: Size) -> F64 {
  require a < @surface_count(), b < @surface_count()

  claim never panics
  claim identical(result, @area(a, b))

  format.square_meters(@table.quanta_at(@slots[a], @slots[b]))
}

pub proof fn exchange_is_symmetric(operator: Operator, a: Int, b: Int) {
  claim operator.quanta(a, b) == operator.quanta(b, a) >= 0
  claim identical(operator.area(a, b), operator.area(b, a))
}

// Returns the heat that each surface gains, in nanowatts, given each one's temperature in kelvins.
// For surface a, that's the sum over b of `exchange(a, b) * σ * (kelvins[b]^4 - kelvins[a]^4)`.
pub fn Operator.net_flows(self, kelvins: [F64]) -> List<Int> fails FlowError {
  claim never panics
  claim if succeeds { result.size == @surface_count() and result.sum() == 0 }
  claim if kelvins.size == @surface_count()
      and thermal.are_valid(kelvins)
      and thermal.are_equal(kelvins) {
    succeeds and result.all(flow => flow == 0)
  }

  claim if succeeds { thermal.are_valid(kelvins) }
  claim if kelvins.size == @surface_count() and thermal.first_bad(kelvins) is some(surface) {
    fails :bad_temperature(surface)
  }

  // Unless the temperatures are equal, they have a scale, and the flows are those of its levels.
  claim if succeeds and Scale.of(kelvins) returns some(scale) {
    every a, gain in @gains(scale.levels(kelvins)) {
      thermal.is_close(result[a], gain, scale.factor())
    }
  }

  claim if succeeds and Scale.of(kelvins) returns some(scale) {
    thermal.are_steps(result, 0, @gains(scale.levels(kelvins)), scale.factor())
  }

  claim if succeeds {
    every a in 0..result.size { result[a] == 0 or not @sees_only_its_like(a, kelvins) }
  }

  // The coldest surface never loses heat.
  claim if succeeds {
    every a, own in kelvins { result[a] >= 0 or kelvins.any(kelvin => kelvin < own) }
  }

  if kelvins.size != @slots.size { fail :wrong_count(kelvins.size, @slots.size) }
  scale = Scale.of(kelvins) else return List.filled(kelvins.size, 0)

  spec levels = scale.levels(kelvins)
  exact = @exact_flows(scale, kelvins)
  proof flows_balance(self, levels)
  proof flows_are_bounded(self, levels)
  proof alike_is_still(self, kelvins, levels)
  thermal.to_nanowatts(exact, scale.factor())
}

pub type UnitError = bad_unit(Int)

UnitError is Shown {
  fn text(self) -> Text {
    match self {
      :bad_unit(unit) => "the unit is {unit} nanowatts, but has to be at least 1"
    }
  }
}

// The same flows, in a unit of so many nanowatts. Each is rounded to the nearest whole number, with
// a half going away from zero, except where that would keep them from summing to zero.
pub fn Operator.net_flows_in(self, kelvins: [F64], unit: Int) -> List<Int>
    fails UnitError | FlowError {
  claim never panics
  claim if succeeds { result.size == @surface_count() and result.sum() == 0 }
  claim if unit < 1 { fails UnitError.bad_unit(unit) }
  claim if succeeds { @net_flows(kelvins) returns _ }
  claim if unit >= 1 and @net_flows(kelvins) returns nanowatts {
    succeeds
      and units.are_close(result, nanowatts, unit)
      and units.are_nearest_or_moved(result, nanowatts, unit)
  }

  claim if unit == 1 and @net_flows(kelvins) returns nanowatts { succeeds and result == nanowatts }

  // No flow appears from nothing, or runs the other way.
  claim if succeeds and @net_flows(kelvins) returns nanowatts {
    every a, flow in nanowatts { result[a] == 0 or result[a].sign() == flow.sign() }
  }

  if unit < 1 { fail UnitError.bad_unit(unit) }
  units.convert(@net_flows(kelvins), unit)
}

// What each surface gains through the packed table, in quanta times levels.
spec fn Operator.gains(self, levels: [Int]) -> [Int] {
  claim result.size == levels.size

  range_list(0, levels.size).map(a => @gain(a, levels))
}

spec fn Operator.gain(self, a: Int, levels: [Int]) -> Int {
  opaque

  require 0 <= a < levels.size

  range_list(0, levels.size).sum(b => @quanta(a, b) * (levels[b] - levels[a]))
}

// All that a surface can see is at its own temperature.
spec fn Operator.sees_only_its_like(self, a: Int, kelvins: [F64]) -> Bool {
  0 <= a < kelvins.size
    and every b, kelvin in kelvins { @quanta(a, b) == 0 or identical(kelvin, kelvins[a]) }
}

fn Operator.exact_flows(self, scale: Scale, kelvins: [F64]) -> List<Wide> {
  spec levels = scale.levels(kelvins)

  proved require kelvins.size == @slots.size

  claim wide.values(result) == @gains(levels)

  // A surface at the highest level gains no heat, and one at the lowest loses none.
  claim every a, own in levels {
    (result[a].value() <= 0 or levels.any(level => level > own))
      and (result[a].value() >= 0 or levels.any(level => level < own))
  } by {
    heat_runs_downhill(self, a, levels)
  }

  if scale.short_levels(kelvins) is some(short) { return @flows_in_one_product(short) }
  @flows_in_two_products(scale.levels(kelvins))
}

fn Operator.flows_in_one_product(self, levels: [Level]) -> List<Wide> {
  proved require levels.size == @slots.size

  claim wide.values(result) == @gains(levels)

  received = receive(@table, @plan, @slots, levels)
  flows =
    parallel.filled_by(@slots.size, surface => Wide.of(@exact_flow(surface, received, levels)))
  prove every surface in 0..levels.size { flows[surface].value() == @gain(surface, levels) }
  flows
}

// Multiplies by the high and the low half of each level, and joins the two flows without rounding.
fn Operator.flows_in_two_products(self, levels: [LongLevel]) -> List<Wide> {
  proved require levels.size == @slots.size

  claim wide.values(result) == @gains(levels)

  highs = levels.map(level => Level(level / max_level))
  lows = levels.map(level => Level(level % max_level))
  (from_highs, from_lows) = (@half_flows(highs), @half_flows(lows))
  flows =
    List.filled_by(@slots.size, surface => flow_of_halves(from_highs[surface], from_lows[surface]))
  proof halves_make_gains(self, flows, levels, highs, lows)
  flows
}

fn Operator.half_flows(self, halves: [Level]) -> List<i128> {
  proved require halves.size == @slots.size

  claim result.size == halves.size and every a, flow in result { flow == @gain(a, halves) }

  received = receive(@table, @plan, @slots, halves)
  flows = parallel.filled_by(@slots.size, surface => @exact_flow(surface, received, halves))
  prove every surface in 0..halves.size { flows[surface] == @gain(surface, halves) }
  flows
}

inline fn flow_of_halves(high: i128, low: i128) -> Wide {
  claim result.value() == high * max_level + low

  Wide.product(high, max_level).plus(Wide.of(low))
}

inline fn Operator.exact_flow(self, surface: Size, received: [Sums], levels: [Level]) -> i128 {
  proved require surface < levels.size == @slots.size, received.size == @table.leaf_count()
  proved require every slot in @slots {
    agree_wide(
      received[slot / leaf_size].value(slot % leaf_size),
      seen(@table, slot, @slots, levels),
    )
  }

  claim result == @gain(surface, levels)

  slot = @slots[surface]
  proof seen_is_bounded(@table, slot, @slots, levels, levels.size)
  proof gain_is_seen_less_sent(self, surface, levels)
  received[slot / leaf_size].at(slot % leaf_size) - @totals[surface] * levels[surface]
}

// Says how many bytes of data the operator holds, and what for.
pub fn Operator.breakdown(self) -> Breakdown {
  // A slot is an Int, and a total is an i128.
  breakdown.count(@table, @plan, surface_bytes: 8 * @slots.size + 16 * @totals.size)
}
