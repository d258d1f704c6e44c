import sim
import ./helpers { next_piece, with_bit_flipped }

// Each section has a checksum after it.
fn framed(sections: [Str]) -> List<u8> {
  var writer = Writer.new(), bytes = List<u8>()
  for section in sections {
    writer.add_section(section)
    writer.add_checksum()
    writer.flush(piece => bytes.extend(piece))
  }

  bytes
}

fn two_sections(read: fn() -> List<u8>?) -> List<Text> {
  var reader = Reader.new(read), sections = List<Text>()
  for _ in 0..2 {
    sections.push(reader.section(read).utf8_lossy())
    reader.verify_checksum(read)
  }

  reader.verify_end(read)
  sections
}

fn unframed(bytes: [u8], piece_size: Size = 5) -> List<Text> {
  var at: Size = 0
  two_sections(() => next_piece(bytes, piece_size, edit at))
}

test "sections come back from pieces of any size" {
  first = each("", "the first")
  expect unframed(framed([first, "the second"]), each(1, 7, 16, 1000)) == [first, "the second"]
}

test "an empty piece isn't the end" {
  bytes = framed(["one", "two"])
  var at: Size = 0, calls = 0
  expect two_sections(() => {
    calls += 1
    next_piece(bytes, if calls % 3 == 0 { 4 } else { 0 }, edit at)
  }) == ["one", "two"]
}

test "bytes that are cut short, changed or followed by more are damaged, even in the preamble" {
  bytes = framed(["one", "two"])
  for size in 0..bytes.size { expect unframed(bytes[..size]) fails :damaged }
  for bit in 0..8 * bytes.size { expect unframed(with_bit_flipped(bytes, bit)) fails :damaged }
  expect unframed(bytes + [0], each(1, bytes.size, 1000)) fails :damaged
}

test "the start of one file and the rest of another are damaged" {
  (first, second) = (framed(["one", "two"]), framed(["uno", "two"]))
  cut = framed(["one"]).size
  expect unframed(first[..cut] + second[cut..]) fails :damaged
}

test "other bytes aren't an operator" {
  expect unframed(each("hello, this is not a packed table", "x", "HEATMTR!")) fails :not_an_operator
}

fn preamble_of(number: u32) -> List<u8> {
  start = concat([magic, number.le_bytes()])
  concat([start, crc.crc32(0, start).le_bytes()])
}

test "a later version is known by its preamble alone, and there's no version 0" {
  expect unframed(preamble_of(2)) fails :later_version(2, 1)
  expect unframed(preamble_of(u32.max_value())) fails :later_version(0xffff_ffff, 1)
  expect check_preamble(preamble_of(0)) fails :damaged
}

test "a section that promises more than it holds doesn't get the memory" {
  size = each(u64(1) << 20, u64(1) << 40, u64.max_value())
  bytes = concat([preamble_of(1), size.le_bytes(), "a few bytes"])
  expect unframed(bytes) fails :damaged
  expect sim.bytes_allocated(() => {
    _ = unframed(bytes) catch _ { List<Text>() }
  }) < 2000
}

test "errors say what was wrong with the bytes" {
  expect "{LoadError.later_version(2, 1)}"
    == "the operator was saved in version 2 of the format, but the latest that's known here is 1"
  expect "{LoadError.different_mesh(2000, 1999)}"
    == "the operator was packed for a different mesh: the number of surfaces is 2000, but the number of positions is 1999"
  expect "{LoadError.different_mesh(7, 7)}"
    == "the operator was packed for a different mesh: the positions or their order differ"
}
