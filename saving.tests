import crc
import sim
import ./format { Block, Quad, only }
import ./helpers {
  Texture, borderline_case, finest, in_line, next_piece, one_percent, rough_boom, with_bit_flipped,
}

fn a_boom(count: Size) -> Operator { boom_at(in_line(count)) }

test "the first bytes give the number of surfaces, the allowance and the label" {
  expect read_header(saved(two_plates(), "bus rev C").first_items(2048))
    == Header { surface_count: 2, allowance: finest, label: "bus rev C" }

  label = "é".repeat(500)
  bytes = saved(a_boom(40), label)
  expect bytes.size > 2048
  expect read_header(bytes[..each(2048, bytes.size)])
    == Header { surface_count: 40, allowance: one_percent, label }
}

test "damage to the header is refused there too" {
  bytes = saved(a_boom(40), "bus rev C")[..2048]
  header_size = 16 + 8 + 56 + "bus rev C".size + 4
  expect read_header(bytes[..header_size]).label == "bus rev C"
  for size in 0..header_size { expect read_header(bytes[..size]) fails :damaged }
  for bit in 0..8 * header_size {
    expect read_header(with_bit_flipped(bytes, bit)) fails :damaged
  }

  expect read_header("hello, this is not a packed table") fails :not_an_operator
}

test "a label of over 1,000 bytes is refused before any are handed over" {
  var pieces = 0
  expect two_plates().save("é".repeat(500) + "x", _ => { pieces += 1 }) fails :label_too_long(1001)
  expect pieces == 0
  expect "{SaveError.label_too_long(1001)}" == "the label has 1001 bytes, but may only have 1000"
}

type DiskFailed { piece: Int }

test "saving stops at the piece that can't be written, with that failure" {
  last = each(1, 2, 4)
  var pieces = 0
  expect a_boom(2000).save(_ => {
    pieces += 1
    if pieces == last { fail DiskFailed { piece: pieces } }
  }) fails DiskFailed { piece: last }

  expect pieces == last
}

test "the bytes number at most the breakdown's total plus 2,048" {
  operator = a_boom(each(0, 1, 2, 40, 2000))
  expect saved(operator, "x".repeat(1000)).size <= operator.breakdown().total_bytes() + 2048
}

fn loaded_alone(bytes: [u8]) -> Operator {
  var at: Size = 0
  load_without_positions(() => next_piece(bytes, bytes.size, edit at))
}

// Operators with the same fields answer alike in every way, and do the same work.
fn expect_same(found: Operator, wanted: Operator) {
  expect found.slots == wanted.slots and found.totals == wanted.totals and found.plan == wanted.plan
  expect found.allowed == wanted.allowed and found.mesh == wanted.mesh
  expect found.table.starts == wanted.table.starts and found.breakdown() == wanted.breakdown()
  for at, tile in wanted.table.tiles {
    expect found.table.tiles[at].layers == tile.layers
    expect found.table.tiles[at].endings == tile.endings
  }
}

test "the pair is loaded, and answers as it did" {
  operator = loaded(saved(two_plates(), "bus rev C"), in_line(2))
  expect operator.exchange(0, 1) == 1.0 and operator.exchange(1, 0) == 1.0
  expect operator.net_flows([300.0, 400.0]) == [992_315_523_325, -992_315_523_325]
  expect operator.net_flows([300.0, 300.0]) == [0, 0]
  expect operator.net_flows([300.0, 300.0, 300.0]) fails :wrong_count(3, 2)
}

test "damage to the last byte leaves the header readable, and is refused in loading" {
  bytes = saved(two_plates(), "bus rev C")
  expect bytes.size == 446

  damaged = with_bit_flipped(bytes, 8 * 445)
  expect read_header(damaged) == Header { surface_count: 2, allowance: finest, label: "bus rev C" }
  expect loaded(damaged, in_line(2)) fails :damaged
  expect loaded("hello, this is not a packed table", in_line(2)) fails :not_an_operator
}

test "an operator that's loaded without positions is saved again with its mesh, but not its label" {
  bytes = saved(loaded_alone(saved(two_plates(), "bus rev C")))
  expect bytes.size == 437 and read_header(bytes).label == ""
  expect loaded(bytes, in_line(2)).net_flows([300.0, 400.0]) == [992_315_523_325, -992_315_523_325]
  expect loaded(bytes, in_line(2).reversed()) fails :different_mesh(2, 2)
}

test "a boom is loaded from pieces of any size" {
  set_time_limit(120s)
  boom = a_boom(2000)
  expect boom.breakdown().total_bytes() == 370_236
  bytes = saved(boom, "boom")
  operator = loaded(bytes, in_line(2000), each(1, 7, bytes.size))
  expect_same(operator, boom)
  for b in 0..2000 {
    for a in 0..b { expect operator.exchange(a, b) == boom.exchange(a, b) }
  }

  expect saved(operator, "boom") == bytes
  expect operator.net_flows([350.0] + List.filled(1999, 280.0))[0] == -8_261_491
}

test "a cold stage beside the Sun is loaded with its flows" {
  operator = loaded(saved(cold_stage(leak: F64(1).ldexp(-33))), in_line(3))
  expect operator.net_flows([4.0, 20.0, 5772.0]) == [9_058_083, -1_731_067, -7_327_016]
  expect operator.exchange(0, 2) == 0.0
}

test "a save with the longest label is loaded" {
  expect_same(loaded(saved(two_plates(), "é".repeat(500)), in_line(2)), two_plates())
}

test "operators of no surfaces and of one are loaded" {
  expect loaded(saved(a_boom(0)), []).net_flows([]) == []
  expect loaded(saved(a_boom(1)), in_line(1)).net_flows([300.0]) == [0]
}

test "an awkward table is loaded as the very same operator" (texture: Texture, seed: u32) {
  set_time_limit(120s)
  (model, allowed) = if seed % 2 == 0 {
    borderline_case(100, texture, seed)
  } else {
    (
      rough_boom(170, texture, 1.0, seed),
      Allowance { ..one_percent, relative: 0.1.powi(seed % 7 + 1) },
    )
  }

  tile_size = TileSize(16 << (seed / 2 % 4))
  operator = compress_in_tiles(model.positions, allowed, tile_size, (a, b) => model.area(a, b))
  bytes = saved(operator)
  expect bytes.size <= operator.breakdown().total_bytes() + 2048 - max_label_bytes
  expect_same(loaded(bytes, model.positions), operator)
}

test "a different mesh is refused, unless it's loaded without positions" {
  (boom, mesh) = (a_boom(2000), in_line(2000))
  bytes = saved(boom)
  expect loaded(bytes, mesh[..1999]) fails :different_mesh(2000, 1999)
  expect loaded(bytes, in_line(2001)) fails :different_mesh(2000, 2001)

  var swapped = copy mesh, moved = copy mesh
  swapped.swap(5, 6)
  moved[7].x = F64.from_bits(mesh[7].x.bits() + 1)
  expect loaded(bytes, swapped) fails :different_mesh(2000, 2000)
  expect loaded(bytes, moved) fails :different_mesh(2000, 2000)

  expect_same(loaded(bytes, mesh.map(at => Position { ..at, y: -0.0 })), boom)
  expect_same(loaded_alone(bytes), boom)
}

test "a mesh that was packed with minus zero is loaded with zero" {
  operator = compress(in_line(2).map(at => Position { ..at, z: -0.0 }), finest, (_, _) => 1.0)
  expect saved(loaded(saved(operator), in_line(2))) == saved(two_plates())
}

test "bytes that are cut short, changed or followed by more are damaged, whatever the mesh" {
  set_time_limit(120s)
  (bytes, mesh) = (saved(a_boom(40)), in_line(each(40, 39)))
  for size in 0..bytes.size { expect loaded(bytes[..size], mesh) fails :damaged }
  for bit in 0..8 * bytes.size {
    expect loaded(with_bit_flipped(bytes, bit), mesh) fails :damaged
  }

  expect loaded(bytes + [0], mesh) fails :damaged
  expect loaded("hello, this is not a packed table", mesh) fails :not_an_operator
}

test "loading stops at the piece that can't be read, with that failure and not damage" {
  bytes = saved(a_boom(2000))
  last = each(0, bytes.size / 2000, bytes.size.ceil_div(1000))
  var at: Size = 0, pieces = 0
  expect load(in_line(2000), () => {
    pieces += 1
    if pieces > last { fail DiskFailed { piece: pieces } }
    next_piece(bytes, 1000, edit at)
  }) fails DiskFailed { piece: last + 1 }
}

// Puts the checksums right as FORMAT.md gives them, as far as the header's size lets it find them.
fn resealed(take bytes: List<u8>) -> List<u8> {
  var checksum = crc.crc32(0, bytes[..12])
  bytes.store_le32(12, checksum)
  if bytes.load_le64(16) > bytes.size - 32 { return bytes }

  (header_end, end) = (24 + Int(bytes.load_le64(16)), bytes.size - 4)
  checksum = crc.crc32(checksum, bytes[16..header_end])
  bytes.store_le32(header_end, checksum)
  bytes.store_le32(end, crc.crc32(checksum, bytes[header_end + 4..end]))
  bytes
}

fn expect_rules_kept(operator: Operator) {
  count = operator.surface_count()
  var total = 0.0
  for b in 0..count {
    expect operator.exchange(b, b) == 0.0
    for a in 0..b {
      area = operator.exchange(a, b)
      expect area >= 0.0 and area == operator.exchange(b, a)
      total += area
    }
  }

  expect total <= max_exchange and operator.allowed.is_valid()
  expect operator.net_flows(List.filled(count, 300.0)) == List.filled(count, 0)

  // The two sets take one product and two. Neither is too much heat for the largest table.
  for coldest in [100.0, 1.0] {
    flows = operator.net_flows(List.filled_by(count, at => coldest + F64(at)))
    expect flows.sum() == 0 and (count == 0 or (flows[0] >= 0 and flows[count - 1] <= 0))
  }
}

// Sets one byte and puts the checksums right. Returns whether the copy loads.
fn try_by_hand(bytes: [u8], at: Size, byte: u8) -> Bool {
  var changed = copy bytes
  changed[at] = byte
  changed = resealed(changed)
  operator = loaded_alone(changed) catch _ { return false }
  expect_rules_kept(operator)
  expect saved(operator, read_header(changed).label) == changed
  true
}

test "a save with any one byte set by hand is refused, or keeps the rules" {
  set_time_limit(120s)
  (bytes, byte) = (saved(a_boom(40)), u8(each(0, 127, 128, 255)))
  expect resealed(bytes) == bytes
  loads = List.filled_by(bytes.size, at => try_by_hand(bytes, at, byte))
  expect loads.count(it_loads => it_loads) > bytes.size / 2 and loads.has(false)
}

test "a save whose version is raised by one is a later version" {
  var bytes = saved(a_boom(40))
  bytes[8] += 1
  expect loaded_alone(resealed(bytes)) fails :later_version(2, 1)
  expect read_header(resealed(bytes)) fails :later_version(2, 1)
}

test "a save that promises 2^28 surfaces doesn't get the memory" {
  var bytes = saved(a_boom(40))
  bytes.store_le64(24, 1 << 28)
  bytes = resealed(bytes)
  expect read_header(bytes).surface_count == max_surfaces
  expect loaded(bytes, in_line(40)) fails :damaged
  expect sim.bytes_allocated(() => { expect loaded_alone(bytes) fails :damaged }) < 100_000
}

// A save whose first tile has these layers, and whose others have none.
fn by_hand(starts: [Size], slots: [Size], layers: [Layer] = []) -> List<u8> {
  var writer = Writer.new(), bytes = List<u8>()
  described = Header { surface_count: slots.size, allowance: finest, label: "" }
  writer.add_section(header.encode(described, [0; 32]))
  writer.add_checksum()
  writer.add_section(encoding.encode_sizes(starts))
  writer.add_section(encoding.encode_sizes(slots))
  for at in 0..starts.size * (starts.size - 1) / 2 {
    writer.add_section(encoding.encode_layers(if at == 0 { layers } else { [] }))
  }

  writer.add_checksum()
  writer.flush(piece => bytes.extend(piece))
  bytes
}

// One pattern, which stores so many square meters at one row and column of the first leaf.
fn one_entry(row: Size, column: Size, area: Int) -> List<Layer> {
  var layer = Layer.new(72), down = [i8(0); 64], across = [i8(0); 64]
  (down[4 * row], across[4 * column]) = (i8(area.sign()), 1)
  block = Block { rows: only(0), columns: only(0), quads: 1, wide: 0 }
  layer.add_patterns(block, [u32(area.abs()), 0, 0, 0], [down, across])
  [layer]
}

test "a hand-made exchange can't be negative, with its own surface, or over the limit" {
  largest = loaded_alone(by_hand([0, 1], [0, 1], one_entry(0, 1, 10_000_000)))
  expect largest.exchange(0, 1) == max_exchange
  expect_rules_kept(largest)

  layers = each(one_entry(0, 1, -1), one_entry(1, 1, 1), one_entry(0, 1, 10_000_001))
  expect loaded_alone(by_hand([0, 1], [0, 1], layers)) fails :damaged
}

test "a hand-made entry below the diagonal counts both ways, and one in the padding counts for none" {
  below = loaded_alone(by_hand([0, 1], [0, 1], one_entry(1, 0, 1)))
  expect below.net_flows([300.0, 400.0]) == two_plates().net_flows([300.0, 400.0])
  padded = loaded_alone(by_hand([0, 1], [0, 1], one_entry(each(0, 9), 9, 16_000_000)))
  expect padded.net_flows([300.0, 400.0]) == [0, 0]
}

// Two leaves and a block of one quad between them, in which every weight and every byte is 1.
fn with_wide_patterns(count: u32) -> List<u8> {
  var layer = Layer.new(40)
  block = Block { rows: only(0), columns: only(1), quads: 1, wide: 0 }
  layer.add_patterns(block, [1; 4], List<Quad>.filled(2, [1; 64]))
  var bytes = by_hand([0, 2], List<Size>.filled_by(32, slot => slot), [layer])

  // W comes before the weights, the two quads and the last checksum.
  bytes.store_le32(bytes.size - (4 + 16 + 2 * 64 + 4), count)
  resealed(bytes)
}

test "a hand-made block can't have more wide patterns than it has planes for" {
  expect loaded_alone(with_wide_patterns(2)).exchange(0, 16) == 132_098.0.ldexp(-32)
  expect loaded_alone(with_wide_patterns(each(3, u32.max_value()))) fails :damaged
}

test "hand-made slots can't be shared, or outside the table, or leave whole leaves empty" {
  full = List<Size>.filled_by(17, slot => slot)
  expect_rules_kept(loaded_alone(by_hand([0, 2], full)))
  expect_rules_kept(loaded_alone(by_hand([0, 1, 2], [16, 0])))

  expect loaded_alone(by_hand([0, 1], [1, 1])) fails :damaged
  expect loaded_alone(by_hand([0, 1], [0, 16])) fails :damaged
  expect loaded_alone(by_hand([0], [0])) fails :damaged
  expect loaded_alone(by_hand([0, 2], full[1..])) fails :damaged
  expect loaded_alone(by_hand([0, 64, 128], [0, 1024])) fails :damaged
}

// This was saved by version 1, and every later one has to load it, so never write it again. It has
// three tiles of several layers, and every kind of block.
const sample: [u8] = embed "samples/version_1.heat"

test "the sample that version 1 saved is loaded, and answers as it did then" {
  mesh = List.filled_by(120, i => Position {
    x: F64(i % 2 * 64) + F64(i / 2) / 64.0,
    y: -F64(i % 3) / 128.0,
    z: 0.0,
  })

  expect read_header(sample)
    == Header { surface_count: 120, allowance: one_percent, label: "sample é" }
  operator = loaded(sample, mesh)
  var exchanges: u32 = 0
  for a in 0..120 {
    for b in 0..120 {
      exchanges = crc.crc32(exchanges, operator.exchange(a, b).bits().le_bytes())
    }
  }

  expect exchanges == 2_141_178_671 and operator.exchange(0, 1) == 0.00002002716064453125
  flows = operator.net_flows(List.filled_by(120, i => 250.0 + F64(i)))
  expect flows[..3] == [266_439_745, 401_102_975, 347_452_142]
  expect saved(operator, "sample é") == sample
}

// The boom of 40 has no patterns, and only one tile.
test "the sample with any one byte set by hand is refused, or keeps the rules" (at: u16, byte: u8) {
  _ = try_by_hand(sample, Int(at) % sample.size, byte)
}
