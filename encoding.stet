// Turns the parts of a packed table into the sections of a save, and back. FORMAT.md gives the
// layout.
//
// What can be worked out again isn't saved, so hand-made bytes can't get it wrong. Nothing is
// allocated for a count, but only for the items that turn out to be there.

import cursor { Cursor }
import ./format {
  Block, ByteCodes, Layer, LeafNumber, Place, Quad, QuadCount, ShadedCodes, Shift, WordCodes,
  max_weight,
}
import ./sections { LoadError }

pub fn encode_sizes(sizes: [Size]) -> List<u8> {
  var bytes = List<u8>()
  for size in sizes { bytes.put_le64(u64(size)) }
  bytes
}

pub fn decode_sizes(bytes: [u8]) -> List<Size> fails LoadError {
  if bytes.size % 8 != 0 { fail :damaged }
  bytes.load_le64s(number => Size.of(number) else fail LoadError.damaged)
}

// Reads the number of each patch's first leaf, and then the number of leaves.
pub fn decode_starts(bytes: [u8]) -> List<Size> fails LoadError {
  claim if succeeds { format.are_starts(result) }

  starts = decode_sizes(bytes)
  if starts.first() != 0 { fail :damaged }
  for k in 1..starts.size {
    if not (0 < starts[k] - starts[k - 1] <= format.max_leaves) { fail :damaged }
  }

  starts
}

pub fn encode_layers(layers: [Layer]) -> List<u8> {
  var bytes = List<u8>()
  for layer in layers { put_layer(edit bytes, layer) }
  bytes
}

// The layers' blocks are well formed, but their entries haven't been checked.
pub fn decode_layers(bytes: [u8]) -> List<Layer> fails LoadError {
  var from = cursor.new(bytes), layers = List<Layer>()
  while not from.is_at_end() {
    decreases from.rest.size

    // Bytes that run out, and a layer that outgrows the packed form, are damage too.
    layer = next_layer(edit from) catch _ { fail :damaged }

    // The coarsest comes first, and no two share a unit, which limits how many there are.
    if layers.last() is some(last) and layer.shift >= last.shift { fail :damaged }
    layers.push(layer)
  }

  layers.shrink_to_fit()
  layers
}

fn put_layer(edit bytes: List<u8>, layer: Layer) {
  bytes.push(u8(layer.shift))
  bytes.put_le64(u64(layer.byte_places.size))
  for at, place in layer.byte_places {
    put_place(edit bytes, place)
    for line in layer.byte_codes[at] { bytes.extend(line) }
  }

  bytes.put_le64(u64(layer.word_places.size))
  for at, place in layer.word_places {
    put_place(edit bytes, place)
    put_words(edit bytes, layer.word_codes[at])
  }

  bytes.put_le64(u64(layer.shaded_places.size))
  for at, place in layer.shaded_places {
    put_place(edit bytes, place)
    put_shaded(edit bytes, layer.shaded_codes[at])
  }

  bytes.put_le64(u64(layer.blocks.size))
  for block in layer.blocks { put_patterns(edit bytes, layer, block) }
}

fn next_layer(edit from: Cursor) -> Layer {
  claim if succeeds { from.rest.size < old from.rest.size }

  var layer = Layer.new(Shift.of(from.u8()) else fail LoadError.damaged)
  for _ in 0..from.le64() {
    layer.add_bytes(next_place(edit from), next_bytes(edit from))
  }

  for _ in 0..from.le64() {
    layer.add_words(next_place(edit from), next_words(edit from))
  }

  for _ in 0..from.le64() {
    layer.add_shaded(next_place(edit from), next_shaded(edit from))
  }

  for _ in 0..from.le64() { add_next_patterns(edit layer, edit from) }
  layer.finish()
  layer
}

fn put_place(edit bytes: List<u8>, place: Place) {
  bytes.push(place.row)
  bytes.push(place.column)
  bytes.put_le16(place.weight)
}

fn next_place(edit from: Cursor) -> Place {
  row = LeafNumber.of(from.u8()) else fail LoadError.damaged
  column = LeafNumber.of(from.u8()) else fail LoadError.damaged
  weight = from.le16()
  if weight > max_weight { fail LoadError.damaged }
  Place { row, column, weight }
}

fn next_bytes(edit from: Cursor) -> ByteCodes {
  var codes = [[u8(0); 64]; 4]
  for edit line in codes { line.copy_from(from.bytes(64)) }
  codes
}

fn put_words(edit bytes: List<u8>, codes: WordCodes) {
  for line in codes {
    var halves = [u8(0); 64]
    for k in 0..32 { halves.store_le16(2 * k, line[k]) }
    bytes.extend(halves)
  }
}

fn next_words(edit from: Cursor) -> WordCodes {
  var codes = [[u16(0); 32]; 6]
  for edit line in codes {
    halves = from.bytes(64)
    for k in 0..32 { line[k] = halves.load_le16(2 * k) }
  }

  codes
}

fn put_shaded(edit bytes: List<u8>, codes: ShadedCodes) {
  for mask in codes.masks { bytes.put_le64(mask) }
  for parts in codes.rows { bytes.put_le32(parts) }
  for parts in codes.columns { bytes.put_le32(parts) }
}

fn next_shaded(edit from: Cursor) -> ShadedCodes {
  var masks = [u64(0); 4], rows = [u32(0); 4], columns = [u32(0); 4]
  for edit mask in masks { mask = from.le64() }
  for edit parts in rows { parts = from.le32() }
  for edit parts in columns { parts = from.le32() }
  ShadedCodes(masks, format.turn_masks(masks), rows, columns)
}

fn put_patterns(edit bytes: List<u8>, layer: Layer, block: Block) {
  proved require layer.has_room_for(block)

  bytes.put_le64(block.rows)
  bytes.put_le64(block.columns)
  bytes.put_le32(block.quads)
  bytes.put_le32(block.wide)
  for weight in layer.weights[Int(block.first_weight)..][..4 * Int(block.quads)] {
    bytes.put_le32(weight)
  }

  for quad in layer.quads[Int(block.first_quad)..][..block.size()] {
    var codes = [u8(0); 64]
    for k in 0..64 { codes[k] = u8.wrap(quad[k]) }
    bytes.extend(codes)
  }
}

fn add_next_patterns(edit layer: Layer, edit from: Cursor) {
  (rows, columns) = (from.le64(), from.le64())
  count = QuadCount.of(from.le32()) else fail LoadError.damaged

  // The packer never makes a block of no patterns. With one, a few bytes could have the audit
  // unpack a whole tile.
  if count == 0 { fail LoadError.damaged }
  wide = from.le32()
  if wide > 2 * count { fail LoadError.damaged }
  block = Block { rows, columns, quads: count, wide }
  weights = List.filled_by(4 * Int(count), _ => from.le32())
  layer.add_patterns(block, weights, List.filled_by(block.size(), _ => next_quad(edit from)))
}

fn next_quad(edit from: Cursor) -> Quad {
  codes = from.bytes(64)
  var quad = [i8(0); 64]
  for k in 0..64 { quad[k] = i8.wrap(codes[k]) }
  quad
}
