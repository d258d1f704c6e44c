import random
import ./digits { Level, max_level }
import ./format {
  Block, Ending, Layer, LeafNumber, Place, Quad, QuadCount, ShadedCodes, Tile, max_leaves,
  max_quads, max_weight, only,
}

// Unpacks every entry, and multiplies in the obvious way.
fn plain_multiply(table: Table, levels: [Levels]) -> List<i128> {
  var sums = List<i128>.filled(levels.size * leaf_size, 0)
  for across in 0..table.patch_count() {
    for down in 0..=across {
      (top, left) = (table.starts[down] * leaf_size, table.starts[across] * leaf_size)
      for row in top..table.starts[down + 1] * leaf_size {
        for column in left..table.starts[across + 1] * leaf_size {
          quanta = table.tile(down, across).quanta_at(row - top, column - left)
          sums[row] += quanta * levels[column / leaf_size][column % leaf_size]
          sums[column] += quanta * levels[row / leaf_size][row % leaf_size]
        }
      }
    }
  }

  sums
}

fn fast_multiply(table: Table, levels: [Levels]) -> List<i128> {
  sums = multiply(table, Plan(table), levels)
  List.filled_by(levels.size * leaf_size, slot => sums[slot / leaf_size].at(slot % leaf_size))
}

// A table whose patches all have the same number of leaves.
fn table_of(patches: Size, leaves: Size, tile: fn(Int) -> Tile) -> Table {
  tiles = List.filled_by(patches * (patches + 1) / 2, at => {
    passes.prepare(tile(at).layers.sorted_by(layer => -layer.shift), leaves, leaves)
  })

  Table(List<Size>.filled_by(patches + 1, patch => patch * leaves), tiles)
}

fn add_any_entries(edit layer: Layer, edit rng: random.Rng) {
  var codes = [[u8(0); 64]; 4]
  for edit four in codes { four.copy_from(rng.bytes(64)) }
  (row, column) = (LeafNumber(rng.below(3)), LeafNumber(rng.below(3)))
  place = Place { row, column, weight: u16(rng.between(1, max_weight)) }
  var words = [[u16(0); 32]; 6]
  for edit line in words {
    line.copy_from(List.filled_by(32, _ => u16.wrap(rng.next())))
  }

  match rng.below(3) {
    0 => layer.add_bytes(place, codes)
    1 => layer.add_words(place, words)
    else => layer.add_shaded(place, any_shaded(edit rng))
  }
}

fn any_shaded(edit rng: random.Rng) -> ShadedCodes {
  var masks = [u64(0); 4], turned_masks = [u64(0); 4], rows = [u32(0); 4], columns = [u32(0); 4]
  for i in 0..leaf_size {
    for j in 0..leaf_size {
      bit = u64(rng.below(2))
      masks[i / 4] |= bit << (4 * j + i % 4)
      turned_masks[j / 4] |= bit << (4 * i + j % 4)
    }
  }

  for q in 0..4 {
    (rows[q], columns[q]) = (u32.wrap(rng.next()), u32.wrap(rng.next()))
  }

  ShadedCodes(masks, turned_masks, rows, columns)
}

// The first pattern is wide and positive, and outweighs the others, so no entry is negative.
fn add_any_patterns(edit layer: Layer, edit rng: random.Rng) {
  count = rng.between(1, 3)
  block = Block {
    rows: u64(rng.between(1, 7)),
    columns: u64(rng.between(1, 7)),
    quads: QuadCount(count),
    wide: u32(rng.between(1, 2 * count)),
  }

  var quads = List<Quad>.filled(block.size(), [0; 64])
  for at, edit quad in quads {
    for k, edit code in quad {
      plane = at % count * 4 + k % 4
      is_high = plane < 2 * Int(block.wide) and plane % 2 == 0
      code = i8(
        if plane == 0 {
          rng.between(100, 127)
        } else if is_high {
          rng.between(-9, 9)
        } else {
          rng.between(-128, 127)
        }
      )
    }
  }

  scale = rng.between(1, 200)
  var weights = List.filled_by(4 * count, _ => u32(rng.between(0, 1000 * scale) / 100))
  weights[..2 * Int(block.wide)].fill(u32(scale))
  layer.add_patterns(block, weights, quads)
}

test "random blocks multiply as their entries do" (seed: u32) {
  var rng = random.new(seed)
  table = table_of(2, 3, _ => {
    var tile = Tile {}
    for _ in 0..rng.below(5) {
      edit layer = tile.layer([0, 2, 23, 46][rng.below(4)])
      if rng.chance(0.5) {
        add_any_entries(edit layer, edit rng)
      } else {
        add_any_patterns(edit layer, edit rng)
      }
    }

    tile
  })

  var levels = List<Levels>.filled(6, [0; leaf_size])
  for edit leaf in levels {
    for edit level in leaf { level = Level(rng.between(0, max_level)) }
  }

  expect fast_multiply(table, levels) == plain_multiply(table, levels)
}

// Between them, these have the largest and the smallest of each digit.
fn extreme_levels(leaves: Size) -> List<Levels> {
  level = each(max_level, max_level - 1, 0x3f7f_7f7f, 0x3f7f_7f80, 0x3fff_7fff, 0x3fff_8000)
  List<Levels>.filled(leaves, [Level(level); leaf_size])
}

test "the largest entries and levels don't overflow, in more patches than there are bands" {
  var tile = Tile {}
  tile.layer(63).add_bytes(Place { row: 0, column: 0, weight: max_weight }, [[255; 64]; 4])
  tile.layer(60).add_words(Place { row: 0, column: 0, weight: max_weight }, [[65_535; 32]; 6])
  table = table_of(max_bands + 3, 1, _ => tile)
  levels = extreme_levels(max_bands + 3)
  expect fast_multiply(table, levels) == plain_multiply(table, levels)
}

test "the most patterns, with the largest codes and levels, don't overflow, however heavy" {
  (wide, code, weight) = (each(0, 2 * max_quads), each(127, -128), each(1, 15))
  block = Block {
    rows: u64.max_value(),
    columns: u64.max_value(),
    quads: max_quads,
    wide: u32(wide),
  }

  var tile = Tile {}
  tile.layer(0).add_patterns(
    block,
    List.filled(4 * max_quads, u32(if wide == 0 { weight << 15 } else { weight })),
    List<Quad>.filled(block.size(), [i8(code); 64]),
  )

  units = tile.quanta_at(0, 0)
  expect units > 1 << 33 and units < format.max_units
  levels = extreme_levels(2 * max_leaves)
  sums = fast_multiply(table_of(2, max_leaves, at => if at == 1 { tile } else { Tile {} }), levels)
  expect sums.all(sum => sum == units * max_leaves * leaf_size * levels[0][0])
}

test "a layer is taken in halves just when a sum of the largest levels would pass 64 bits" {
  weight = each((1 << 30) - 1, 1 << 30)
  var tile = Tile {}
  block = Block { rows: only(0), columns: only(0), quads: 1, wide: 0 }
  tile.layer(0).add_patterns(block, [u32(weight), 0, 0, 0], List<Quad>.filled(2, [1; 64]))
  table = table_of(2, 1, _ => tile)
  expect table.tiles[0].endings[0] == if weight == 1 << 30 { Ending.in_halves } else { :once }
  levels = extreme_levels(2)
  expect fast_multiply(table, levels) == plain_multiply(table, levels)
}

test "sums are carried into the next layer just when they'd still fit" {
  weight = each((1 << 29) - 1, 1 << 29)
  var tile = Tile {}
  for (shift, leaf, units) in [(5, 0, weight), (8, 1, 1 << 25)] {
    block = Block { rows: only(0) | only(LeafNumber(leaf)), columns: only(0), quads: 1, wide: 0 }
    quads = List<Quad>.filled(block.size(), [1; 64])
    tile.layer(shift).add_patterns(block, [u32(units), 0, 0, 0], quads)
  }

  table = table_of(2, 2, _ => tile)
  expect table.tiles[0].endings[0] == if weight == 1 << 29 { Ending.once } else { :carried(3) }
  levels = extreme_levels(4)
  expect fast_multiply(table, levels) == plain_multiply(table, levels)
}
