// Saves an operator as bytes, and loads it again. FORMAT.md gives the layout.

part of heat_matrix

pub const max_label_bytes = header.max_label_bytes

// The header is always within so many bytes of the start.
pub const max_header_bytes = 2048

pub type SaveError = label_too_long(Size)  // The label's size in bytes.

SaveError is Shown {
  fn text(self) -> Text {
    match self {
      :label_too_long(size) => "the label has {size} bytes, but may only have {max_label_bytes}"
    }
  }
}

// Hands the operator's bytes to `write`, a piece at a time. If that fails, so does this.
pub fn Operator.save<E>(self, label: Str = "", write: fn([u8]) fails E) fails SaveError | E {
  if label.size > max_label_bytes { fail SaveError.label_too_long(label.size) }

  var writer = Writer.new()
  described = Header { surface_count: @slots.size, allowance: @allowed, label }
  writer.add_section(header.encode(described, @mesh))
  writer.add_checksum()
  writer.add_section(encoding.encode_sizes(@table.starts))
  writer.add_section(encoding.encode_sizes(@slots))
  for tile in @table.tiles {
    writer.flush(write)
    writer.add_section(encoding.encode_layers(tile.layers))
  }

  writer.add_checksum()
  writer.flush(write)
}

// Reads the header from the start of a save. It checks nothing that comes after that.
pub fn read_header(start: [u8]) -> Header fails LoadError {
  var piece: List<u8>? = copy start.first_items(max_header_bytes)
  var reader = Reader.new(() => piece.take())
  next_header(edit reader, () => piece.take()).0
}

fn next_header<E>(edit reader: Reader, read: fn() -> List<u8>? fails E) -> (Header, MeshDigest)
    fails LoadError | E {
  bytes = reader.section(read)
  reader.verify_checksum(read)
  header.decode(bytes)
}
