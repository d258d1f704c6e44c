// The work behind `net_flows`: each surface's exact flow, from one product with the table or two.

part of heat_matrix

// What each surface gains through the packed table, in quanta times levels.
spec fn Operator.gains(self, levels: [Int]) -> [Int] {
  claim result.size == levels.size

  range_list(0, levels.size).map(a => @gain(a, levels))
}

spec fn Operator.gain(self, a: Int, levels: [Int]) -> Int {
  opaque

  require 0 <= a < levels.size

  range_list(0, levels.size).sum(b => @quanta(a, b) * (levels[b] - levels[a]))
}

fn Operator.exact_flows(self, scale: Scale, kelvins: [F64]) -> List<Wide> {
  spec levels = scale.levels(kelvins)

  proved require kelvins.size == @slots.size

  claim wide.values(result) == @gains(levels)

  // A surface at the highest level gains no heat, and one at the lowest loses none.
  claim every a, own in levels {
    (result[a].value() <= 0 or levels.any(level => level > own))
      and (result[a].value() >= 0 or levels.any(level => level < own))
  } by {
    heat_runs_downhill(self, a, levels)
  }

  if scale.short_levels(kelvins) is some(short) { return @flows_in_one_product(short) }
  @flows_in_two_products(scale.levels(kelvins))
}

fn Operator.flows_in_one_product(self, levels: [Level]) -> List<Wide> {
  proved require levels.size == @slots.size

  claim wide.values(result) == @gains(levels)

  received = receive(@table, @plan, @slots, levels)
  flows =
    parallel.filled_by(@slots.size, surface => Wide.of(@exact_flow(surface, received, levels)))
  prove every surface in 0..levels.size { flows[surface].value() == @gain(surface, levels) }
  flows
}

// Multiplies by the high and the low half of each level, and joins the two flows without rounding.
fn Operator.flows_in_two_products(self, levels: [LongLevel]) -> List<Wide> {
  proved require levels.size == @slots.size

  claim wide.values(result) == @gains(levels)

  highs = levels.map(level => Level(level / max_level))
  lows = levels.map(level => Level(level % max_level))
  from_highs = receive(@table, @plan, @slots, highs)
  from_lows = receive(@table, @plan, @slots, lows)
  flows = parallel.filled_by(@slots.size, surface => {
    flow_of_halves(@exact_flow(surface, from_highs, highs), @exact_flow(surface, from_lows, lows))
  })

  proof halves_make_gains(self, flows, levels, highs, lows)
  flows
}

inline fn flow_of_halves(high: i128, low: i128) -> Wide {
  claim result.value() == high * max_level + low

  Wide.product(high, max_level).plus(Wide.of(low))
}

// What a surface receives from the others, less what it sends them.
inline fn Operator.exact_flow(self, surface: Size, received: [Sums], levels: [Level]) -> i128 {
  proved require surface < levels.size == @slots.size,
    are_received(received, @table, @slots, levels)

  claim result == @gain(surface, levels)

  slot = @slots[surface]
  proof seen_is_bounded(@table, slot, @slots, levels, levels.size)
  proof gain_is_seen_less_sent(self, surface, levels)
  received[slot / leaf_size].at(slot % leaf_size) - @totals[surface] * levels[surface]
}

// Multiplies the table by a level for each surface, and returns the sums leaf by leaf.
fn receive(table: Table, plan: Plan, slots: [Size], by_surface: [Level]) -> List<Sums> {
  proved require plan.suits(table), are_slots(slots, table), by_surface.size == slots.size

  claim are_received(result, table, slots, by_surface)

  product.multiply(table, plan, spread_out(table, slots, by_surface))
}

// Puts each surface's level in its slot, and zero in the padding.
fn spread_out(table: Table, slots: [Size], by_surface: [Level]) -> List<Levels> {
  proved require are_slots(slots, table), by_surface.size == slots.size

  claim result.size == table.leaf_count()
  claim every slot: Size {
    product.weighed(table, slot, result) == seen(table, slot, slots, by_surface)
  }

  var levels = List<Levels>.filled(table.leaf_count(), [0; leaf_size])
  proof zeros_weigh_nothing(table, levels)
  for surface, filled in slots {
    invariant every later in surface..slots.size {
      levels[slots[later] / leaf_size][slots[later] % leaf_size] == 0
    }

    // The slots so far weigh what their surfaces do.
    invariant every slot: Size {
      product.weighed(table, slot, levels) == seen_before(table, slot, slots, by_surface, surface)
    }

    spec before = levels
    levels[filled / leaf_size][filled % leaf_size] = by_surface[surface]
    proof one_more_level(table, levels, before, filled)
  }

  levels
}
