part of heat_matrix

spec fn are_slots(slots: [Size], table: Table) -> Bool {
  slots.all(slot => slot < table.leaf_count() * leaf_size) and are_distinct(slots)
}

spec fn ones(count: Int) -> [Level] {
  opaque

  claim result.size == max(count, 0) and result.all(level => level == 1)

  range_list(0, count).map(_ => Level(1))
}

// The sum, over all surfaces, of their exchange with a slot times their level.
spec fn seen(table: Table, slot: Int, slots: [Size], levels: [Level]) -> Int {
  seen_before(table, slot, slots, levels, slots.size)
}

spec fn seen_before(table: Table, slot: Int, slots: [Size], levels: [Level], count: Int) -> Int {
  if not (0 < count <= min(slots.size, levels.size)) { return 0 }
  seen_before(table, slot, slots, levels, count - 1)
    + table.quanta(slot, slots[count - 1]) * levels[count - 1]
}

// The sums are what each surface sees, modulo 2^128.
spec fn are_received(sums: [Sums], table: Table, slots: [Size], levels: [Level]) -> Bool {
  sums.size == table.leaf_count() and every slot in slots {
    slot / leaf_size < sums.size
      and agree_wide(
        sums[slot / leaf_size].value(slot % leaf_size),
        seen(table, slot, slots, levels),
      )
  }
}

proof fn seen_is_bounded(table: Table, slot: Int, slots: [Size], levels: [Level], count: Int) {
  require 0 <= count <= slots.size == levels.size
  decreases count

  spec total = seen_before(table, slot, slots, ones(slots.size), count)

  claim 0 <= seen_before(table, slot, slots, levels, count) <= max_level * total
  claim 0 <= total <= count * 2 * format.max_quanta

  if count > 0 { seen_is_bounded(table, slot, slots, levels, count - 1) }
}

proof fn zeros_weigh_nothing(table: Table, levels: [Levels]) {
  require levels.all(leaf => leaf == [Level(0); leaf_size])

  claim every slot: Size { product.weighed(table, slot, levels) == 0 } by {
    prove every from in 0..levels.size {
      product.leaf_weighed(table, slot, from, levels[from]) == 0
    }
  }
}

// Setting a level that was zero adds its term to every slot's sum.
proof fn one_more_level(table: Table, levels: [Levels], before: [Levels], filled: Size) {
  spec leaf = filled / leaf_size
  spec lane = filled % leaf_size

  require leaf < levels.size == before.size, before[leaf][lane] == 0
  require every other in 0..levels.size { other == leaf or levels[other] == before[other] }
  require every k in 0..leaf_size { k == lane or levels[leaf][k] == before[leaf][k] }

  claim every slot: Size {
    product.weighed(table, slot, levels)
      == product.weighed(table, slot, before) + table.quanta(slot, filled) * levels[leaf][lane]
  } by {
    one_more_lane(table, slot, leaf, lane, levels[leaf], before[leaf])
    sum_differs_at(
      range_list(0, levels.size),
      leaf,
      from => product.leaf_weighed(table, slot, from, levels.get(from) else [0; leaf_size]),
      from => product.leaf_weighed(table, slot, from, before.get(from) else [0; leaf_size]),
    )
  }
}

proof fn one_more_lane(
  table: Table,
  slot: Int,
  leaf: Int,
  lane: Int,
  levels: Levels,
  before: Levels,
) {
  require 0 <= lane < leaf_size,
    before[lane] == 0,
    every k in 0..leaf_size { k == lane or levels[k] == before[k] }

  claim product.leaf_weighed(table, slot, leaf, levels)
    == product.leaf_weighed(table, slot, leaf, before)
      + table.quanta(slot, leaf * leaf_size + lane) * levels[lane]
}

proof fn gain_is_seen_less_sent(operator: Operator, a: Int, levels: [Level]) {
  spec (table, slots) = (operator.table, operator.slots)

  require 0 <= a < levels.size == slots.size

  claim operator.gain(a, levels)
    == seen(table, slots[a], slots, levels) - operator.totals[a] * levels[a]

  prove every count in 0..levels.size + 1 {
    range_list(0, count).sum(b => operator.quanta(a, b) * (levels[b] - levels[a]))
      == seen_before(table, slots[a], slots, levels, count)
        - seen_before(table, slots[a], slots, ones(slots.size), count) * levels[a]
  }
}

proof fn halves_make_gains(
  operator: Operator,
  flows: [Wide],
  levels: [Int],
  highs: [Int],
  lows: [Int],
) {
  require flows.size == levels.size == highs.size == lows.size
  require every b, level in levels { level == highs[b] * max_level + lows[b] }
  require every a in 0..levels.size {
    flows[a].value() == operator.gain(a, highs) * max_level + operator.gain(a, lows)
  }

  claim wide.values(flows) == operator.gains(levels)

  prove every a in 0..levels.size { wide.values(flows)[a] == operator.gains(levels)[a] } by {
    halves_make_gain(operator, a, levels, highs, lows)
  }
}

proof fn halves_make_gain(operator: Operator, a: Int, levels: [Int], highs: [Int], lows: [Int]) {
  require 0 <= a < levels.size, levels.size == highs.size == lows.size
  require every b, level in levels { level == highs[b] * max_level + lows[b] }

  claim operator.gain(a, levels) == operator.gain(a, highs) * max_level + operator.gain(a, lows)

  prove every count in 0..levels.size + 1 {
    range_list(0, count).sum(b => operator.quanta(a, b) * (levels[b] - levels[a]))
      == range_list(0, count).sum(b => operator.quanta(a, b) * (highs[b] - highs[a])) * max_level
        + range_list(0, count).sum(b => operator.quanta(a, b) * (lows[b] - lows[a]))
  }
}

// What one surface gains from another, the other loses.
proof fn flows_balance(operator: Operator, levels: [LongLevel]) {
  claim operator.gains(levels).sum() == 0

  surfaces = range_list(0, levels.size)
  prove every a in 0..levels.size {
    surfaces.sum(b => flow(operator, a, b, levels)) == gain_or_zero(operator, a, levels)
  }

  prove every b in 0..levels.size {
    surfaces.sum(a => flow(operator, a, b, levels)) == -gain_or_zero(operator, b, levels)
  } by {
    prove every a in surfaces {
      flow(operator, a, b, levels) == -flow(operator, b, a, levels)
    }

    sum_scaled(surfaces, -1, a => flow(operator, b, a, levels), a => flow(operator, a, b, levels))
  }

  sum_by_rows_or_columns(
    surfaces,
    surfaces,
    (a, b) => flow(operator, a, b, levels),
    a => gain_or_zero(operator, a, levels),
    b => -gain_or_zero(operator, b, levels),
  )
  sum_scaled(
    surfaces,
    -1,
    a => gain_or_zero(operator, a, levels),
    b => -gain_or_zero(operator, b, levels),
  )
  prove operator.gains(levels).sum() == surfaces.sum(a => gain_or_zero(operator, a, levels))
}

spec fn flow(operator: Operator, a: Int, b: Int, levels: [LongLevel]) -> Int {
  if 0 <= a < levels.size and 0 <= b < levels.size {
    operator.quanta(a, b) * (levels[b] - levels[a])
  } else {
    0
  }
}

spec fn gain_or_zero(operator: Operator, a: Int, levels: [LongLevel]) -> Int {
  if 0 <= a < levels.size { operator.gain(a, levels) } else { 0 }
}

proof fn alike_is_still(operator: Operator, kelvins: [F64], levels: [LongLevel]) {
  require levels.size == kelvins.size
  require every a in 0..levels.size {
    every b in 0..levels.size {
      levels[a] == levels[b] or not identical(kelvins[a], kelvins[b])
    }
  }

  claim every a in 0..levels.size {
    operator.gain(a, levels) == 0 or not operator.sees_only_its_like(a, kelvins)
  } by {
    if operator.sees_only_its_like(a, kelvins) {
      prove every b in 0..levels.size { operator.quanta(a, b) * (levels[b] - levels[a]) == 0 }
    }
  }
}

proof fn heat_runs_downhill(operator: Operator, a: Int, levels: [LongLevel]) {
  require 0 <= a < levels.size

  claim if levels.all(level => level <= levels[a]) { operator.gain(a, levels) <= 0 }

  claim if levels.all(level => level >= levels[a]) { operator.gain(a, levels) >= 0 } by {
    prove every b in 0..levels.size { operator.quanta(a, b) * (levels[b] - levels[a]) >= 0 }
  }
}

proof fn flows_are_bounded(operator: Operator, levels: [LongLevel]) {
  require levels.size == operator.slots.size

  claim 0 <= thermal.size_of(operator.gains(levels)) <= max_long_level * max_sum_of_totals

  gains = operator.gains(levels)
  prove every a in 0..levels.size { gains[a].abs() <= max_long_level * operator.totals[a] } by {
    gain_is_bounded(operator, a, levels, levels.size)
  }

  prove every count in 0..levels.size + 1 {
    0 <= thermal.size_of(gains[..count]) <= max_long_level * operator.totals[..count].sum()
  }
}

proof fn gain_is_bounded(operator: Operator, a: Int, levels: [LongLevel], count: Int) {
  spec (table, slots) = (operator.table, operator.slots)

  require 0 <= a < levels.size == slots.size, 0 <= count <= levels.size
  decreases count

  claim range_list(0, count).sum(b => operator.quanta(a, b) * (levels[b] - levels[a])).abs()
    <= max_long_level * seen_before(table, slots[a], slots, ones(slots.size), count)

  if count > 0 {
    gain_is_bounded(operator, a, levels, count - 1)
    flow_is_bounded(operator.quanta(a, count - 1), levels[count - 1] - levels[a])
    prove seen_before(table, slots[a], slots, ones(slots.size), count)
      == seen_before(table, slots[a], slots, ones(slots.size), count - 1)
        + operator.quanta(a, count - 1)
  }
}

proof fn flow_is_bounded(quanta: Int, difference: Int) {
  require quanta >= 0, difference.abs() <= max_long_level
  claim (quanta * difference).abs() <= max_long_level * quanta
}
