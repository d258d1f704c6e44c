// The work behind `compress`: it groups the surfaces, and packs the tiles in rounds on all cores.

part of heat_matrix

const max_tile_size = max_leaves * leaf_size
type TileSize = Int where leaf_size <= it <= max_tile_size and it % leaf_size == 0

fn compress_in_tiles(
  positions: [Position],
  allowed: Allowance,
  tile_size: TileSize,
  exchange: pure fn(Int, Int) -> F64,
) -> Operator fails TableError {
  require tile_size.is_power_of_two(), positions.size <= max_surfaces

  claim if succeeds {
    result.surface_count() == positions.size and result.is_within(allowed, truth_of(exchange))
  }

  if not allowed.is_valid() { fail :bad_allowance }
  if positions.find_where(at => not at.is_finite()) is some(surface) { fail :bad_position(surface) }

  groups = grouping.group(positions, tile_size)
  starts = slotting.starts_of(groups)
  slots = slotting.assign(groups, starts)
  tiles = pack_tiles(positions, groups, starts, allowed, exchange)
  table = Table(starts, tiles)
  proof slots_differ(slots, table, groups)
  mesh = header.digest_of(positions)
  operator = assemble(table, slots, allowed, mesh) else fail :too_much_exchange
  proof tiles_make_operator(operator, groups, allowed, truth_of(exchange))
  operator
}

fn pack_tiles(
  positions: [Position],
  groups: Grouping,
  starts: [Size],
  allowed: Allowance,
  exchange: pure fn(Int, Int) -> F64,
) -> List<Tile> fails TableError {
  proved require allowed.is_valid(),
    slotting.suits(starts, groups),
    positions.size == groups.order.size,
    groups.fits(max_tile_size)

  claim if succeeds {
    result.size == triangle(starts.size - 1) and format.are_tiles(result, starts)
  }

  claim if succeeds { are_packed(result, groups, allowed, truth_of(exchange)) }

  boxes =
    List.filled_by(groups.patch_count(), number => boxes_around(groups.patch(number), positions))
  job = Job { groups, boxes, allowed }
  pairs = patch_pairs(groups.patch_count())

  var tiles = List<Tile>()
  tiles.reserve_exact(pairs.size)
  while tiles.size < pairs.size {
    // Each round starts with the tile after the last one's.
    invariant are_in_place(tiles, pairs, groups, allowed, truth_of(exchange))
    decreases pairs.size - tiles.size

    first = tiles.size
    count = min(round_size(first), pairs.size - first)

    // With `parallel.map` here, an importer's proofs couldn't meet `Job.pack`'s `proved require`.
    outcomes = parallel.filled_by(count, at => {
      (row, column) = pairs[first + at]
      if allowed.suits_f32() {
        job.pack<F32>(row, column, exchange)
      } else {
        job.pack<F64>(row, column, exchange)
      }
    })

    for at, outcome in take outcomes {
      invariant tiles.size == first + at
        and are_in_place(tiles, pairs, groups, allowed, truth_of(exchange))

      match take outcome {
        :packed(tile) => tiles.push(tile)
        :refused(bad) => fail :bad_exchange(bad.a, bad.b)
      }
    }
  }

  proof pairs_make_table(tiles, pairs, starts, groups, allowed, truth_of(exchange))
  tiles
}

// A parallel loop can't be stopped, so tiles are packed in rounds, and a bad exchange ends the work
// with its round. Cores wait for each other between rounds, so those grow with the work that's
// done.
fn round_size(tiles_done: Size) -> Size { max(32, tiles_done / 4) }

// Returns the box around each of a patch's leaves.
fn boxes_around(patch: [Size], positions: [Position]) -> List<Bounds> {
  proved require patch.all(surface => surface < positions.size)

  claim result.size == patch.size.ceil_div(leaf_size)

  List.filled_by(patch.size.ceil_div(leaf_size), number => {
    leaf = patch[number * leaf_size..].first_items(leaf_size)
    Bounds.around(leaf.map(surface => positions[surface]))
  })
}

// Returns the row patch and the column patch of each tile, in the order that a table keeps them.
fn patch_pairs(patches: Size) -> List<(Size, Size)> {
  claim result.size == triangle(patches)
  claim result.all(((row, column)) => row <= column < patches)
  claim every column in 0..patches { has_column(result, column, column + 1) }

  var found = List<(Size, Size)>()
  for column in 0..patches {
    for row in 0..column + 1 { found.push((row, column)) }
  }

  found
}

// A proof can follow a parallel loop that returns this, where it can't follow one that fails.
type Outcome = packed(Tile) | refused(BadEntry)

// What every tile is packed from.
type Job {
  groups: read Grouping,
  boxes: List<List<Bounds>>,  // The box around each leaf of each patch.
  allowed: Allowance,
}
  claim @allowed.is_valid() and @groups.fits(max_tile_size) and @boxes.size == @groups.patch_count()
  claim every at, around in @boxes { around.size == @groups.patch_size(at).ceil_div(leaf_size) }

// Asks for the exchanges between two patches, holds them as T, and packs them.
fn Job.pack<T: Float + Ordered>(
  self,
  row: Size,
  column: Size,
  exchange: pure fn(Int, Int) -> F64,
) -> Outcome {
  proved require @allowed.suits<T>(), row <= column < @boxes.size

  claim if result is :packed(tile) {
    is_packed(tile, @groups, row, column, @allowed, truth_of(exchange))
  }

  (rows, columns) = (@groups.patch(row), @groups.patch(column))
  sheet = Sheet<T>.read(rows, columns, row == column, max_exchange, exchange) catch bad {
    return :refused(bad)
  }

  tile = packing.pack(sheet, @boxes[row], @boxes[column], @allowed)
  proof good_leaves_are_packed(tile, sheet, @groups, row, column, @allowed, truth_of(exchange))
  :packed(tile)
}
