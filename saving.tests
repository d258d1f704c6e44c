import ./helpers { with_bit_flipped }

const exactly = Allowance { relative: 0.0, absolute: 1e-21 }
const loosely = Allowance { relative: 0.01, absolute: 1e-15 }

// Surfaces along a line, a centimeter apart.
fn line_of(count: Size) -> List<Position> {
  List.filled_by(count, i => Position { x: F64(i) / 100.0, y: 0.0, z: 0.0 })
}

fn the_pair() -> Operator { compress(line_of(2), exactly, (_, _) => 1.0) }

fn a_boom(count: Size) -> Operator {
  compress(line_of(count), loosely, (a, b) => 1e-5 / F64(b - a).powi(2))
}

fn saved(operator: Operator, label: Str = "") -> List<u8> {
  var bytes = List<u8>()
  operator.save(label, piece => bytes.extend(piece))
  bytes
}

test "the first bytes give the number of surfaces, the allowance and the label" {
  expect read_header(saved(the_pair(), "bus rev C").first_items(2048))
    == Header { surface_count: 2, allowance: exactly, label: "bus rev C" }

  label = "é".repeat(500)
  bytes = saved(a_boom(40), label)
  expect bytes.size > 2048
  expect read_header(bytes[..each(2048, bytes.size)])
    == Header { surface_count: 40, allowance: loosely, label }
}

test "damage to the header is refused there too" {
  bytes = saved(a_boom(40), "bus rev C")[..2048]
  header_size = 16 + 8 + 56 + "bus rev C".size + 4
  expect read_header(bytes[..header_size]).label == "bus rev C"
  for size in 0..header_size { expect read_header(bytes[..size]) fails :damaged }
  for bit in 0..8 * header_size {
    expect read_header(with_bit_flipped(bytes, bit)) fails :damaged
  }

  expect read_header("hello, this is not a packed table") fails :not_an_operator
}

test "a label of over 1,000 bytes is refused before any are handed over" {
  var pieces = 0
  expect the_pair().save("é".repeat(500) + "x", _ => { pieces += 1 }) fails :label_too_long(1001)
  expect pieces == 0
  expect "{SaveError.label_too_long(1001)}" == "the label has 1001 bytes, but may only have 1000"
}

type DiskFailed { piece: Int }

test "saving stops at the piece that can't be written, with that failure" {
  last = each(1, 2, 4)
  var pieces = 0
  expect a_boom(2000).save(_ => {
    pieces += 1
    if pieces == last { fail DiskFailed { piece: pieces } }
  }) fails DiskFailed { piece: last }

  expect pieces == last
}

test "the bytes number at most the breakdown's total plus 2,048" {
  operator = a_boom(each(0, 1, 2, 40, 2000))
  expect saved(operator, "x".repeat(1000)).size <= operator.breakdown().total_bytes() + 2048
}
