part of passes

spec fn Pending.at(self, leaf: Int, k: Int) -> Int { u64.wrap(sum_at(@sums, leaf, k)) }

spec fn Pending.is_tidy(self) -> Bool {
  every leaf in 0..max_leaves { has_bit(@leaves, leaf) or @sums[leaf] == [0; leaf_size] }
}

spec fn leaves_of(layer: Layer, side: Side) -> Leaves {
  if side is :rows { layer.rows } else { layer.columns }
}

// Adding a layer's gains wouldn't take any sum past 64 bits.
spec fn Pending.can_add(self, layer: Layer, side: Side, levels: [Levels]) -> Bool {
  opaque

  @is_tidy() and every leaf in 0..max_leaves {
    every k in 0..leaf_size {
      0 <= gain(layer, Target { side, leaf, k }, levels) <= u64.max_value() - @at(leaf, k)
    }
  }
}

// The sums have gained exactly what a layer sends them.
spec fn Pending.has_added(
  self,
  before: Pending,
  layer: Layer,
  side: Side,
  levels: [Levels],
) -> Bool {
  @is_tidy() and @leaves == before.leaves | leaves_of(layer, side) and every leaf in 0..max_leaves {
    every k in 0..leaf_size {
      @at(leaf, k) == before.at(leaf, k) + gain(layer, Target { side, leaf, k }, levels)
    }
  }
}

spec fn Pending.is_raised(self, before: Pending, bits: Int) -> Bool {
  0 <= bits < 64 and @leaves == before.leaves and every leaf in 0..max_leaves {
    every k in 0..leaf_size { @sums[leaf][k] == before.sums[leaf][k] <<% bits }
  }
}

spec fn has_drained(sums: [Sums], before: [Sums], pending: Pending, shift: Int) -> Bool {
  opaque

  shift >= 0 and sums.size == before.size and every leaf in 0..sums.size {
    every k in 0..leaf_size {
      agree_wide(
        sum_in(sums, leaf, k),
        sum_in(before, leaf, k) + pending.at(leaf, k) * (1 << shift),
      )
    }
  }
}

// The sums have gained what a layer sends them, as units of 2^shift quanta.
spec fn has_share(
  sums: [Sums],
  before: [Sums],
  layer: Layer,
  shift: Int,
  side: Side,
  levels: [Levels],
) -> Bool {
  opaque

  shift >= 0 and sums.size == before.size and every leaf in 0..sums.size {
    every k in 0..leaf_size {
      agree_wide(
        sum_in(sums, leaf, k),
        sum_in(before, leaf, k) + gain(layer, Target { side, leaf, k }, levels) * (1 << shift),
      )
    }
  }
}

spec fn halves_of(levels: [Levels], half: Half) -> [Levels] {
  levels.map(leaf => half_of(leaf, half))
}

// The most units that are carried into a layer, for each level.
spec fn carried_into(tile: Tile, at: Int) -> Int {
  if 0 < at <= min(tile.endings.size, tile.bounds.size) and tile.endings[at - 1] is :carried(bits) {
    tile.bounds[at - 1].total * (1 << bits)
  } else {
    0
  }
}

spec fn unit_at(tile: Tile, at: Int) -> Int {
  if 0 <= at < tile.layers.size { 1 << tile.layers[at].shift } else { 0 }
}

// The first `done` layers' gains are in the sums, or are pending in the unit of layer `at`. None of
// those is over `most` for each level.
spec fn Pending.holds(
  self,
  sums: [Sums],
  before: [Sums],
  tile: Tile,
  done: Int,
  unit: Int,
  most: Int,
  side: Side,
  levels: [Levels],
) -> Bool {
  opaque

  @is_tidy()
    and are_below(@leaves, sums.size)
    and sums.size == before.size
    and (every leaf in 0..max_leaves {
      every k in 0..leaf_size { @at(leaf, k) <= most * max_level }
    })
    and every leaf in 0..sums.size {
      every k in 0..leaf_size {
        agree_wide(
          sum_in(sums, leaf, k) + @at(leaf, k) * unit,
          sum_in(before, leaf, k)
            + gains.layers_gain(tile.layers, done, Target { side, leaf, k }, levels),
        )
      }
    }
}

// How things stand before a layer.
spec fn Pending.is_at(
  self,
  sums: [Sums],
  before: [Sums],
  tile: Tile,
  at: Int,
  side: Side,
  levels: [Levels],
) -> Bool {
  @holds(sums, before, tile, at, unit_at(tile, at), carried_into(tile, at), side, levels)
    and (@is_clear() or (0 < at <= tile.endings.size and tile.endings[at - 1] is :carried(_)))
}

// How things stand once its gains are pending.
spec fn Pending.is_past(
  self,
  sums: [Sums],
  before: [Sums],
  tile: Tile,
  at: Int,
  side: Side,
  levels: [Levels],
) -> Bool {
  0 <= at < tile.bounds.size
    and @holds(sums, before, tile, at + 1, unit_at(tile, at), tile.bounds[at].total, side, levels)
}

spec fn is_ready_for(tile: Tile, side: Side, own: Int, other: Int) -> Bool {
  if side is :rows { tile.is_ready(own, other) } else { tile.is_ready(other, own) }
}

proof fn totals_are_exact(
  layer: Layer,
  to_rows: PatchSums,
  to_columns: PatchSums,
  zeros: PatchSums,
  most: Int,
) {
  require gains.is_in_range(layer), most >= 0, zeros == [[0; leaf_size]; max_leaves]
  require has_layer(to_rows, zeros, layer, :rows, gains.ones()),
    has_layer(to_columns, zeros, layer, :columns, gains.ones())
  require every leaf in 0..max_leaves {
    every k in 0..leaf_size { to_rows[leaf][k] <= most and to_columns[leaf][k] <= most }
  }

  claim is_bounded(layer, most)

  prove every target: Target { gain(layer, target, gains.ones()) <= most } by {
    gains.gain_is_bounded(layer, target, gains.ones(), 1)
    gains.outside_gains_nothing(layer, target, gains.ones())
  }
}

// Sums that are right modulo 2^64 are exactly right if there was room for them.
proof fn sums_are_exact(
  pending: Pending,
  before: Pending,
  layer: Layer,
  side: Side,
  levels: [Levels],
) {
  require before.can_add(layer, side, levels),
    has_layer(pending.sums, before.sums, layer, side, levels)
  require pending.leaves == before.leaves | leaves_of(layer, side)

  claim pending.has_added(before, layer, side, levels)

  unfold has_layer(pending.sums, before.sums, layer, side, levels)

  prove every leaf in 0..max_leaves {
    every lane in 0..leaf_size {
      has_bit(pending.leaves, leaf) or pending.sums[leaf][lane] == 0
    }
  } by {
    k = lane % 8 * 2 + lane / 8
    gains.outside_gains_nothing(layer, Target { side, leaf, k }, levels)
  }
}

proof fn clear_is_zero(pending: Pending) {
  require pending.is_clear()

  claim every leaf in 0..max_leaves {
    every k in 0..leaf_size { pending.at(leaf, k) == 0 }
  }
}

proof fn starts_clear(pending: Pending, sums: [Sums], tile: Tile, side: Side, levels: [Levels]) {
  require pending.is_clear(), is_ready_for(tile, side, sums.size, levels.size)

  claim pending.is_at(sums, sums, tile, 0, side, levels)
}

proof fn ends_clear(
  pending: Pending,
  sums: [Sums],
  before: [Sums],
  tile: Tile,
  side: Side,
  levels: [Levels],
) {
  require pending.is_at(sums, before, tile, tile.layers.size, side, levels),
    is_ready_for(tile, side, sums.size, levels.size)

  claim pending.is_clear() and has_tile(sums, before, tile, side, levels)
}

// All that a ready tile says of one layer.
proof fn layer_is_ready(tile: Tile, at: Int, side: Side, own: Int, other: Int) {
  require is_ready_for(tile, side, own, other), 0 <= at < tile.layers.size

  claim tile.endings.size == tile.layers.size and tile.bounds.size == tile.layers.size
  claim format.is_safe(tile.layers, tile.endings, tile.bounds, at)
    and (at == 0 or format.is_safe(tile.layers, tile.endings, tile.bounds, at - 1))
  claim is_bounded(tile.layers[at], tile.bounds[at].own) and gains.is_in_range(tile.layers[at])
  claim are_below(leaves_of(tile.layers[at], side), own)
    and 0 <= own <= max_leaves
    and 0 <= other <= max_leaves
  claim carried_into(tile, at) + tile.bounds[at].own <= tile.bounds[at].total
}

proof fn gains_fit(layer: Layer, own: Int, side: Side, levels: [Levels]) {
  require gains.is_in_range(layer), is_bounded(layer, own), levels.size <= max_leaves

  claim every leaf in 0..max_leaves {
    every k in 0..leaf_size {
      0 <= gain(layer, Target { side, leaf, k }, levels) <= own * max_level
    }
  } by {
    gains.gain_is_bounded(layer, Target { side, leaf, k }, levels, max_level)
  }
}

proof fn may_add(
  pending: Pending,
  sums: [Sums],
  before: [Sums],
  tile: Tile,
  at: Int,
  side: Side,
  levels: [Levels],
) {
  require pending.is_at(sums, before, tile, at, side, levels),
    is_ready_for(tile, side, sums.size, levels.size),
    0 <= at < tile.layers.size

  claim at < tile.endings.size
    and gains.is_in_range(tile.layers[at])
    and are_below(leaves_of(tile.layers[at], side), sums.size)
    and sums.size <= max_leaves
  claim if tile.endings[at] is :in_halves {
    pending.is_clear()
  } else {
    pending.can_add(tile.layers[at], side, levels)
  }

  claim if tile.endings[at] is :carried(bits) { bits < 64 }

  gains_fit(tile.layers[at], tile.bounds[at].own, side, levels)
}

proof fn has_room(
  pending: Pending,
  last: Pending,
  sums: [Sums],
  before: [Sums],
  tile: Tile,
  at: Int,
  side: Side,
  levels: [Levels],
) {
  require last.is_at(sums, before, tile, at, side, levels),
    is_ready_for(tile, side, sums.size, levels.size),
    0 <= at < tile.layers.size
  require pending.has_added(last, tile.layers[at], side, levels)

  claim pending.is_past(sums, before, tile, at, side, levels)
    and are_below(pending.leaves, sums.size)

  layer_is_ready(tile, at, side, sums.size, levels.size)
  gains_fit(tile.layers[at], tile.bounds[at].own, side, levels)
  unfold last.holds(sums, before, tile, at, unit_at(tile, at), carried_into(tile, at), side, levels)
  prove every leaf in 0..sums.size {
    every k in 0..leaf_size {
      pending.at(leaf, k) * unit_at(tile, at)
          - gains.layers_gain(tile.layers, at + 1, Target { side, leaf, k }, levels)
        == last.at(leaf, k) * unit_at(tile, at)
          - gains.layers_gain(tile.layers, at, Target { side, leaf, k }, levels)
    }
  }
}

proof fn carry_is_done(
  pending: Pending,
  last: Pending,
  sums: [Sums],
  before: [Sums],
  tile: Tile,
  at: Int,
  bits: Int,
  side: Side,
  levels: [Levels],
) {
  require last.is_past(sums, before, tile, at, side, levels),
    is_ready_for(tile, side, sums.size, levels.size),
    0 <= at < tile.layers.size
  require at < tile.endings.size,
    tile.endings[at] is :carried(own_bits) and own_bits == bits,
    pending.is_raised(last, bits)

  claim pending.is_at(sums, before, tile, at + 1, side, levels)

  layer_is_ready(tile, at, side, sums.size, levels.size)
  layer_is_ready(tile, at + 1, side, sums.size, levels.size)
  shift_of_sum(tile.layers[at + 1].shift, bits)
  prove every leaf in 0..max_leaves {
    every k in 0..leaf_size {
      pending.at(leaf, k)
        == last.at(leaf, k) * (1 << bits)
        <= carried_into(tile, at + 1) * max_level
    }
  } by {
    raise_is_exact(sum_at(last.sums, leaf, k), bits, tile.bounds[at].total)
  }

  prove every leaf in 0..sums.size {
    every k in 0..leaf_size {
      pending.at(leaf, k) * unit_at(tile, at + 1) == last.at(leaf, k) * unit_at(tile, at)
    }
  }

  prove pending.is_tidy()
}

proof fn raise_is_exact(sum: Int, bits: Int, total: Int) {
  require Int.min_value() <= sum <= Int.max_value(),
    0 <= bits < 64,
    u64.wrap(sum) <= total * max_level,
    total * (1 << bits) <= max_surface_units

  claim u64.wrap(sum <<% bits) == u64.wrap(sum) * (1 << bits) <= total * (1 << bits) * max_level
}

proof fn drain_is_done(
  pending: Pending,
  sums: [Sums],
  last: Pending,
  last_sums: [Sums],
  before: [Sums],
  tile: Tile,
  at: Int,
  side: Side,
  levels: [Levels],
) {
  require last.is_past(last_sums, before, tile, at, side, levels),
    is_ready_for(tile, side, sums.size, levels.size),
    0 <= at < tile.layers.size
  require at < tile.endings.size,
    tile.endings[at] is :once,
    pending.is_clear(),
    has_drained(sums, last_sums, last, tile.layers[at].shift)

  claim pending.is_at(sums, before, tile, at + 1, side, levels)

  layer_is_ready(tile, at, side, sums.size, levels.size)
  clear_is_zero(pending)
}

proof fn halves_are_done(
  pending: Pending,
  sums: [Sums],
  last: Pending,
  last_sums: [Sums],
  before: [Sums],
  tile: Tile,
  at: Int,
  side: Side,
  levels: [Levels],
) {
  require last.is_at(last_sums, before, tile, at, side, levels),
    is_ready_for(tile, side, sums.size, levels.size),
    0 <= at < tile.layers.size
  require at < tile.endings.size,
    tile.endings[at] is :in_halves,
    pending.is_clear(),
    last.is_clear()
  require has_share(sums, last_sums, tile.layers[at], tile.layers[at].shift, side, levels)

  claim pending.is_at(sums, before, tile, at + 1, side, levels)

  layer_is_ready(tile, at, side, sums.size, levels.size)
  clear_is_zero(pending)
  clear_is_zero(last)
}

proof fn half_fits(pending: Pending, layer: Layer, side: Side, levels: [Levels], half: Half) {
  require pending.is_clear(), gains.is_in_range(layer), levels.size <= max_leaves

  claim pending.can_add(layer, side, halves_of(levels, half))

  prove every leaf in 0..max_leaves {
    every k in 0..leaf_size {
      0 <= gain(layer, Target { side, leaf, k }, halves_of(levels, half)) <= 1 << 63
    }
  } by {
    gains.gain_is_bounded(layer, Target { side, leaf, k }, halves_of(levels, half), 1 << half_bits)
  }
}

proof fn halves_make_whole(
  sums: [Sums],
  low: [Sums],
  before: [Sums],
  layer: Layer,
  side: Side,
  levels: [Levels],
) {
  require has_share(low, before, layer, layer.shift, side, halves_of(levels, 0))
  require has_share(sums, low, layer, layer.shift + half_bits, side, halves_of(levels, 1))

  claim has_share(sums, before, layer, layer.shift, side, levels)

  prove every leaf in 0..sums.size {
    every k in 0..leaf_size {
      target = Target { side, leaf, k }
      gain(layer, target, levels) * (1 << layer.shift)
        == gain(layer, target, halves_of(levels, 0)) * (1 << layer.shift)
          + gain(layer, target, halves_of(levels, 1)) * (1 << (layer.shift + half_bits))
    }
  } by {
    gains.gain_is_linear(
      layer,
      Target { side, leaf, k },
      levels,
      halves_of(levels, 0),
      halves_of(levels, 1),
      1 << half_bits,
    )
  }
}
