import random
import ./format { Form, Header, Region, Tile }

// Unpacks every entry, and multiplies in the obvious way.
fn plain_multiply(tiles: [PlacedTile], tile_size: Size, levels: [Level]) -> List<i128> {
  var sums = List<i128>.filled(levels.size, 0)
  for placed in tiles {
    for i in 0..tile_size {
      for j in 0..tile_size {
        quanta = placed.tile.quanta_at(i, j)
        sums[placed.row + i] += quanta * levels[placed.column + j]
        sums[placed.column + j] += quanta * levels[placed.row + i]
      }
    }
  }

  sums
}

fn add_any_block(edit tile: Tile, edit rng: random.Rng) {
  leaf = Region { row: 32 * rng.below(2), column: 32 * rng.below(2), rows: 32, columns: 32 }
  shift = rng.below(50)
  if rng.chance(0.5) {
    header = Header { region: leaf, shift, form: :entries(rng.between(1, 2)) }
    tile.add(header, rng.bytes(header.body_size()))
    return
  }

  region = Region { ..leaf, rows: 64 - leaf.row, columns: 64 - leaf.column }
  (wide, narrow) = (rng.below(4), rng.below(4))
  var body = List<u8>()
  for p in 0..wide + narrow {
    width = if p < wide { 2 } else { 1 }
    body.put_le16(u16(rng.between(1, format.max_weight(width))))
    body.extend(rng.bytes((region.rows + region.columns) * width))
  }

  tile.add(Header { region, shift, form: :patterns(wide, narrow) }, body)
}

test "random blocks multiply as their entries do" (seed: u32) {
  var rng = random.new(seed), tiles = List<PlacedTile>()
  for (row, column) in [(0, 0), (0, 64), (64, 64)] {
    var tile = Tile.new()
    for _ in 0..rng.below(4) { add_any_block(edit tile, edit rng) }

    tiles.push(PlacedTile { row, column, tile })
  }

  levels = List<Level>.filled_by(128, _ => Level(rng.between(-max_level, max_level)))
  expect multiply(tiles, levels) == plain_multiply(tiles, 64, levels)
}

test "the largest entries and levels don't overflow, in more tiles than there are parts" {
  var tile = Tile.new()
  region = Region { row: 0, column: 0, rows: 32, columns: 32 }
  tile.add(Header { region, shift: 63, form: :entries(2) }, List.filled(2048, u8(255)))
  tiles = List.filled_by(max_parts + 3, k => PlacedTile { row: 0, column: 32 * k, tile })
  levels = List<Level>.filled(32 * tiles.size, Level(each(max_level, -max_level)))
  expect multiply(tiles, levels) == plain_multiply(tiles, 32, levels)
}

test "the most patterns, with the largest weights, codes and levels, don't overflow" {
  (width, level) = (each(1, 2), each(max_level, -max_level))
  (weight, code) = (format.max_weight(width), format.max_code(width))
  size = format.max_tile_size
  var body = List<u8>(), tile = Tile.new()
  for _ in 0..max_patterns {
    body.put_le16(u16(weight))
    for _ in 0..2 * size { body.extend(u16(code).le_bytes()[..width]) }
  }

  form: Form = if width == 2 { :patterns(max_patterns, 0) } else { :patterns(0, max_patterns) }
  tile.add(
    Header { region: Region { row: 0, column: 0, rows: size, columns: size }, shift: 0, form },
    body,
  )
  sums = multiply(
    [PlacedTile { row: 0, column: size, tile }],
    List<Level>.filled(2 * size, Level(level)),
  )
  expect sums.all(sum => sum == i128(max_patterns) * weight * code * code * size * level)
}
