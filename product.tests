import random
import ./format { Form, Header, Region, Tile }

// Unpacks every entry, and multiplies in the obvious way.
fn plain_multiply(tiles: [PlacedTile], tile_size: Size, levels: [Level]) -> List<i128> {
  var sums = List<i128>.filled(levels.size, 0)
  for placed in tiles {
    for i in 0..tile_size {
      for j in 0..tile_size {
        quanta = placed.tile.quanta_at(i, j)
        sums[placed.row + i] += quanta * levels[placed.column + j]
        sums[placed.column + j] += quanta * levels[placed.row + i]
      }
    }
  }

  sums
}

fn any_header(edit rng: random.Rng) -> Header {
  region = Region { row: 32 * rng.below(2), column: 32 * rng.below(2), rows: 32, columns: 32 }
  Header { region, shift: rng.below(70), form: :entries(rng.between(1, 2)) }
}

test "random blocks multiply as their entries do" (seed: u32) {
  var rng = random.new(seed), tiles = List<PlacedTile>()
  for (row, column) in [(0, 0), (0, 64), (64, 64)] {
    var tile = Tile.new()
    for _ in 0..rng.below(4) {
      header = any_header(edit rng)
      tile.add(header, rng.bytes(header.body_size()))
    }

    tiles.push(PlacedTile { row, column, tile })
  }

  levels = List<Level>.filled_by(128, _ => Level(rng.between(-max_level, max_level)))
  expect multiply(tiles, levels) == plain_multiply(tiles, 64, levels)
}

test "the largest entries and levels don't overflow, in more tiles than there are parts" {
  var tile = Tile.new()
  region = Region { row: 0, column: 0, rows: 32, columns: 32 }
  tile.add(Header { region, shift: 63, form: :entries(2) }, List.filled(2048, u8(255)))
  tiles = List.filled_by(max_parts + 3, k => PlacedTile { row: 0, column: 32 * k, tile })
  levels = List<Level>.filled(32 * tiles.size, Level(each(max_level, -max_level)))
  expect multiply(tiles, levels) == plain_multiply(tiles, 32, levels)
}
