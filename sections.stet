// The frame around a saved operator: a preamble that names the format, and then sections and
// checksums. FORMAT.md gives the layout.

import crc

const magic = "HEATMTRX"
const preamble_size = 16

// The version that's written. Every earlier one has to go on loading.
pub const version: u32 = 1

pub type LoadError =
  | not_an_operator
  | later_version(u32, u32)  // The bytes' version, and the latest that this package reads.
  | damaged
  // How many surfaces were saved, and how many positions were given. They may be equal.
  | different_mesh(Size, Size)

pub LoadError is Shown {
  fn text(self) -> Text {
    match self {
      :not_an_operator => "the bytes aren't a saved operator"
      :later_version(found, latest) => "the operator was saved in version {found} of the format, but the latest that's known here is {latest}"
      :damaged => "the saved operator is damaged"
      :different_mesh(saved, given) if saved == given =>
        "the operator was packed for a different mesh: the positions or their order differ"
      :different_mesh(saved, given) => "the operator was packed for a different mesh: the number of surfaces is {saved}, but the number of positions is {given}"
    }
  }
}

// A checksum leaves out the earlier ones. Any bytes followed by their own CRC have the same CRC, so
// it would otherwise miss a header that was swapped for another file's.
pub type Writer { piece: List<u8> = [], checksum: u32 = 0 }

pub fn Writer.new() -> Writer {
  var writer = Writer {}
  writer.add(magic)
  writer.add(version.le_bytes())
  writer.add_checksum()
  writer
}

fn Writer.add(edit self, bytes: [u8]) {
  @checksum = crc.crc32(@checksum, bytes)
  @piece.extend(bytes)
}

pub fn Writer.add_section(edit self, contents: [u8]) {
  @add(u64(contents.size).le_bytes())
  @add(contents)
}

pub fn Writer.add_checksum(edit self) { @piece.put_le32(@checksum) }

// Hands over all that was added since the last time.
pub fn Writer.flush<E>(edit self, write: fn([u8]) fails E) fails E {
  write(@piece)
  @piece.clear()
}

// Each method takes the caller's `read`, which returns the next piece, or none at the end.
pub type Reader { piece: List<u8> = [], at: Size = 0, checksum: u32 = 0 } where at <= piece.size

// Reads the preamble.
pub fn Reader.new<E>(read: fn() -> List<u8>? fails E) -> Reader fails LoadError | E {
  var reader = Reader {}
  reader.checksum = check_preamble(reader.up_to(preamble_size, read))
  reader
}

// Returns the preamble's checksum. That tells an accident to the magic or the version from another
// kind of file, or a later version.
fn check_preamble(bytes: [u8]) -> u32 fails LoadError {
  has_magic = magic.bytes.starts_with(bytes.first_items(magic.size))
  if bytes.size < preamble_size {
    if has_magic { fail :damaged } else { fail :not_an_operator }
  }

  (found, checksum) = (bytes.load_le32(8), bytes.load_le32(12))
  has_checksum = checksum == crc.crc32(crc.crc32(0, magic), found.le_bytes())
  if not has_magic and not has_checksum { fail :not_an_operator }
  if not has_magic or not has_checksum or found == 0 { fail :damaged }
  if found > version { fail :later_version(found, version) }
  checksum
}

// Returns fewer bytes only at the end. The list grows as they arrive, since `count` may be a lie.
fn Reader.up_to<E>(edit self, count: Size, read: fn() -> List<u8>? fails E) -> List<u8> fails E {
  var bytes = List<u8>()
  while bytes.size < count {
    if @at == @piece.size {
      next = read() else break
      @at = 0
      @piece = next
    }

    more = @piece[@at..].first_items(count - bytes.size)
    bytes.extend(more)
    @at += more.size
  }

  bytes
}

fn Reader.exactly<E>(edit self, count: Size, read: fn() -> List<u8>? fails E) -> List<u8>
    fails LoadError | E {
  claim if succeeds { result.size == count }

  bytes = @up_to(count, read)
  if bytes.size != count { fail LoadError.damaged }
  bytes
}

pub fn Reader.section<E>(edit self, read: fn() -> List<u8>? fails E) -> List<u8>
    fails LoadError | E {
  prefix = @exactly(8, read)
  size = Size.of(prefix.load_le64(0)) else fail LoadError.damaged
  contents = @exactly(size, read)
  @checksum = crc.crc32(crc.crc32(@checksum, prefix), contents)
  contents
}

pub fn Reader.verify_checksum<E>(edit self, read: fn() -> List<u8>? fails E) fails LoadError | E {
  if @exactly(4, read).load_le32(0) != @checksum { fail LoadError.damaged }
}

pub fn Reader.verify_end<E>(edit self, read: fn() -> List<u8>? fails E) fails LoadError | E {
  if not @up_to(1, read).is_empty() { fail LoadError.damaged }
}
