import random
import sim
import ./format { Tile, only }

test "sizes come back as they were" (sizes: List<Size>) {
  expect decode_sizes(encode_sizes(sizes)) == sizes
}

test "part of a number, or one that's too large for a size, is damaged" {
  expect decode_sizes([0; 9]) fails :damaged
  expect decode_sizes([255; 8]) fails :damaged
}

test "patches start from leaf 0, and have from 1 to 64 leaves" {
  expect decode_starts(encode_sizes([0, 1, 65])) == [0, 1, 65]
  bad: List<List<Size>> = [[], [1], [0, 0], [0, 65], [0, 5, 4]]
  for starts in bad { expect decode_starts(encode_sizes(starts)) fails :damaged }
}

// Two layers, with a few blocks of every kind that are filled with noise.
fn any_layers(seed: Int) -> List<Layer> {
  var rng = random.new(seed), tile = Tile {}
  for _ in 0..12 {
    edit layer = tile.layer(if rng.chance(0.5) { 95 } else { 0 })
    (row, column) = (LeafNumber(rng.below(64)), LeafNumber(rng.below(64)))
    place = Place { row, column, weight: u16(rng.between(0, max_weight)) }
    noise = rng.bytes(384)
    var from = cursor.new(noise)
    match rng.below(4) {
      0 => layer.add_bytes(place, next_bytes(edit from))
      1 => layer.add_words(place, next_words(edit from))
      2 => layer.add_shaded(place, next_shaded(edit from))
      else => {
        block = Block {
          rows: only(row) | 5,
          columns: only(column),
          quads: 2,
          wide: u32(rng.below(5)),
        }

        quads = List.filled_by(block.size(), at => {
          var codes = cursor.new(noise[at..])
          next_quad(edit codes)
        })

        layer.add_patterns(block, List.filled_by(8, _ => u32.wrap(rng.next())), quads)
      }
    }
  }

  tile.layers.sorted_by(layer => -layer.shift)
}

test "layers come back as they were" (seed: u32) {
  layers = any_layers(seed)
  expect decode_layers(encode_layers(layers)) == layers
}

test "a layer that's cut short is damaged" {
  bytes = encode_layers(any_layers(1)[..1])
  for size in 1..bytes.size { expect decode_layers(bytes[..size]) fails :damaged }
}

test "a shift, a leaf or a weight that's out of range is damaged" {
  var layer = Layer.new(95)
  layer.add_bytes(Place { row: 63, column: 63, weight: max_weight }, [[1; 64]; 4])
  var bytes = encode_layers([layer])
  expect decode_layers(bytes) == [layer]
  bytes[each(0, 9, 10, 12)] += 1
  expect decode_layers(bytes) fails :damaged
}

test "layers that are out of order, or share a unit, are damaged" {
  expect decode_layers(encode_layers([Layer.new(7), Layer.new(6)])).size == 2
  expect decode_layers(encode_layers([Layer.new(7), Layer.new(each(7, 8))])) fails :damaged
}

test "a block of no patterns, or of too many, is damaged" {
  quads = each(0, 1, 8, 9)
  var bytes = List.filled(25, u8(0))
  for number in [1, 1, 1, quads] { bytes.put_le64(u64(number)) }
  bytes.grow_by(quads * (16 + 2 * 64), 0)
  if 1 <= quads <= 8 {
    expect encode_layers(decode_layers(bytes)) == bytes
  } else {
    expect decode_layers(bytes) fails :damaged
  }
}

test "a block may have a wide pattern for each pair of its planes, and no more" {
  (quads, extra) = (each(1..=8), each(0, 1, 1 << 31))
  var bytes = List.filled(25, u8(0))
  for _ in 0..3 { bytes.put_le64(1) }
  bytes.put_le32(u32(quads))
  bytes.put_le32(u32(2 * quads + extra))
  bytes.grow_by(quads * (16 + 2 * 64), 0)
  if extra == 0 {
    expect encode_layers(decode_layers(bytes)) == bytes
  } else {
    expect decode_layers(bytes) fails :damaged
  }
}

test "a count of blocks that aren't there doesn't get the memory" {
  var bytes = encode_layers([Layer.new(0)])
  bytes.store_le64(1 + 8 * each(0..4), each(u64(1) << 20, u64.max_value()))
  expect decode_layers(bytes) fails :damaged
  expect sim.bytes_allocated(() => {
    _ = decode_layers(bytes) catch _ { List<Layer>() }
  }) < 1000
}
