// Saves an operator as bytes, and loads it again. FORMAT.md gives the layout.

part of heat_matrix

pub const max_label_bytes = header.max_label_bytes

// The header is always within so many bytes of the start.
pub const max_header_bytes = 2048

pub type SaveError = label_too_long(Size)  // The label's size in bytes.

SaveError is Shown {
  fn text(self) -> Text {
    match self {
      :label_too_long(size) => "the label has {size} bytes, but may only have {max_label_bytes}"
    }
  }
}

// Hands the operator's bytes to `write`, a piece at a time. If that fails, so does this.
pub fn Operator.save<E>(self, label: Str = "", write: fn([u8]) fails E) fails SaveError | E {
  claim never panics

  if label.size > max_label_bytes { fail SaveError.label_too_long(label.size) }

  var writer = Writer.new()
  described = Header { surface_count: @slots.size, allowance: @allowed, label }
  writer.add_section(header.encode(described, @mesh))
  writer.add_checksum()
  writer.add_section(encoding.encode_sizes(@table.starts))
  writer.add_section(encoding.encode_sizes(@slots))
  for tile in @table.tiles {
    writer.flush(write)
    writer.add_section(encoding.encode_layers(tile.layers))
  }

  writer.add_checksum()
  writer.flush(write)
}

// Reads the header from the start of a save. It checks nothing that comes after that.
pub fn read_header(start: [u8]) -> Header fails LoadError {
  claim never panics

  var piece: List<u8>? = copy start.first_items(max_header_bytes)
  var reader = Reader.new(() => piece.take())
  next_header(edit reader, () => piece.take()).0
}

// Loads an operator that was packed for exactly these positions. `read` returns the next piece of
// its bytes, of any size, or none at the end. If that fails, so does this.
pub fn load<E>(positions: [Position], read: fn() -> List<u8>? fails E) -> Operator
    fails LoadError | E {
  claim never panics
  claim if succeeds {
    result.is_plausible() and result.surface_count() == positions.size
  }

  // The mesh is compared last, so that damage is never blamed on it.
  operator = load_without_positions(read)
  if positions.size != operator.slots.size or header.digest_of(positions) != operator.mesh {
    fail LoadError.different_mesh(operator.slots.size, positions.size)
  }

  operator
}

// The same, for a mesh that has been rounded since. Nothing then stops a stale table from giving
// believable wrong flows, so prefer `load`.
pub fn load_without_positions<E>(read: fn() -> List<u8>? fails E) -> Operator fails LoadError | E {
  claim never panics
  claim if succeeds { result.is_plausible() }

  var reader = Reader.new(read)
  (described, mesh) = next_header(edit reader, read)
  starts = encoding.decode_starts(reader.section(read))
  slots = encoding.decode_sizes(reader.section(read))
  var tiles = List<List<Layer>>()
  for column in 0..starts.size - 1 {
    for row in 0..column + 1 {
      invariant tiles.size == triangle(column) + row

      tiles.push(encoding.decode_layers(reader.section(read)))
    }
  }

  reader.verify_checksum(read)
  reader.verify_end(read)
  rebuild(described, mesh, starts, slots, tiles)
}

// All that `compress` promises, apart from what only the true table could show. The rest of the
// rules are claims on Operator, so they hold however one was made.
spec fn Operator.is_plausible(self) -> Bool {
  @slots.size <= max_surfaces and every b in 0..@slots.size {
    @area(b, b) == 0.0 and every a in 0..@slots.size { @area(a, b) >= 0.0 }
  }
}

fn next_header<E>(edit reader: Reader, read: fn() -> List<u8>? fails E) -> (Header, MeshDigest)
    fails LoadError | E {
  claim if succeeds { result.0.surface_count <= max_surfaces }

  bytes = reader.section(read)
  reader.verify_checksum(read)
  header.decode(bytes)
}

// The bytes may have been made by hand, so this checks every rule that `compress` would have kept.
fn rebuild(
  described: Header,
  mesh: MeshDigest,
  take starts: List<Size>,
  take slots: List<Size>,
  take tiles: List<List<Layer>>,
) -> Operator fails LoadError {
  proved require described.surface_count <= max_surfaces
  proved require format.are_starts(starts), tiles.size == triangle(starts.size - 1)

  claim if succeeds { result.is_plausible() }

  if slots.size != described.surface_count or not slotting.are_possible(slots, starts) {
    fail :damaged
  }

  table = Table(starts, audited(tiles, starts))
  if slots.any(slot => table.quanta_at(slot, slot) != 0) { fail :damaged }

  operator = assemble(table, slots, described.allowance, mesh) else fail :damaged
  proof areas_are_plausible(operator)
  operator
}

// Checks every entry on all cores, and makes the tiles ready for a product.
fn audited(take tiles: List<List<Layer>>, starts: [Size]) -> List<Tile> fails LoadError {
  proved require format.are_starts(starts), tiles.size == triangle(starts.size - 1)

  claim if succeeds {
    result.size == triangle(starts.size - 1) and format.are_tiles(result, starts)
  }

  pairs = patch_pairs(starts.size - 1)
  verdicts = parallel.filled_by(pairs.size, at => {
    (row, column) = pairs[at]
    audit.passes_alone(tiles[at], leaves_in(starts, row), leaves_in(starts, column))
  })

  var ready = List<Tile>()
  ready.reserve_exact(tiles.size)
  for at, layers in take tiles {
    invariant ready.size == at
      and every done in 0..at { is_ready_at(ready[done], pairs[done], starts) }

    if not verdicts[at] { fail :damaged }
    (row, column) = pairs[at]
    ready.push(passes.prepare(layers, leaves_in(starts, row), leaves_in(starts, column)))
  }

  proof pairs_are_ready(ready, pairs, starts)
  ready
}

fn leaves_in(starts: [Size], patch: Size) -> LeafCount {
  require patch + 1 < starts.size, 0 < starts[patch + 1] - starts[patch] <= max_leaves

  claim result == starts[patch + 1] - starts[patch]

  starts[patch + 1] - starts[patch]
}
