// The packed form.
//
// The half of the table above its diagonal is cut into square *tiles*, and a tile is a run of
// *blocks*. Each block is a header and then its codes, in little-endian order. An exchange is the
// sum of what the blocks that cover it say, so a region with no block is zero and costs nothing.
//
// Every packed exchange is a whole number of quanta. That's what lets the flows be exact.

import ./grouping { leaf_size }

// One quantum is 2^-72 square meters.
pub const quantum_exponent = -72

// The most slots along a tile's side.
pub const max_tile_size = 1024

// A block's codes count steps of 2^shift quanta.
pub type Shift = Int where 0 <= it < 96

// Returns the size of a step in square meters.
pub fn step_of(shift: Shift) -> F64 { F64(1).ldexp(shift + quantum_exponent) }

pub type Span = Int where 0 <= it <= max_tile_size

// A rectangle in a tile. All four numbers count slots, and are multiples of `leaf_size`.
pub data Region { row: Span, column: Span, rows: Span, columns: Span }

pub fn Region.has(self, row: Int, column: Int) -> Bool {
  @row <= row < @row + @rows and @column <= column < @column + @columns
}

// The number of bytes in a code.
pub type Width = Int where 1 <= it <= 2

// A block that needs more patterns than this usually packs smaller once it is split.
pub const max_patterns = 24
pub type PatternCount = Int where 0 <= it <= max_patterns

// What follows a block's header.
pub type Form =
  // An unsigned code for each entry of one leaf against another, row by row.
  | entries(Width)
  // So many patterns with codes of two bytes, and then so many with codes of one. A pattern is a
  // weight of two bytes, a signed code for each row, and a signed code for each column. It adds
  // the product of those three to each entry.
  | patterns(PatternCount, PatternCount)

pub const weight_size = 2

// A weight times a code is below 2^23, so that a product with a tile of levels fits in an Int.
pub fn max_weight(width: Width) -> Int {
  if width == 1 { 65_535 } else { 255 }
}

pub fn max_code(width: Width) -> Int {
  if width == 1 { 127 } else { 32_767 }
}

pub inline fn Region.pattern_size(self, width: Width) -> Size {
  weight_size + (@rows + @columns) * width
}

pub data Header { region: Region, shift: Shift, form: Form }

pub const header_size = 8

fn Header.bytes(self) -> List<u8> {
  Region { row, column, rows, columns } = @region
  form: [Int; 3] = match @form {
    :entries(width) => [width, 0, 0]
    :patterns(wide, narrow) => [0, wide, narrow]
  }

  fields = [
    row / leaf_size,
    column / leaf_size,
    rows / leaf_size,
    columns / leaf_size,
    @shift,
    form[0],
    form[1],
    form[2],
  ]
  fields.map(field => u8(field))
}

inline fn Header.read(bytes: [u8]) -> Header {
  require bytes.size == header_size

  region = Region {
    row: Int(bytes[0]) * leaf_size,
    column: Int(bytes[1]) * leaf_size,
    rows: Int(bytes[2]) * leaf_size,
    columns: Int(bytes[3]) * leaf_size,
  }

  form: Form = if bytes[5] == 0 { :patterns(bytes[6], bytes[7]) } else { :entries(bytes[5]) }
  Header { region, shift: bytes[4], form }
}

// The number of bytes that follow this header.
pub fn Header.body_size(self) -> Size {
  match @form {
    :entries(width) => leaf_size * leaf_size * width
    :patterns(wide, narrow) => wide * @region.pattern_size(2) + narrow * @region.pattern_size(1)
  }
}

pub data Block { header: Header, body: [u8] }

pub inline fn unsigned_code<width>(codes: [u8], at: Size) -> Int {
  require (at + 1) * width <= codes.size

  if width == 1 { codes[at] } else { codes.load_le16(2 * at) }
}

pub inline fn signed_code<width>(codes: [u8], at: Size) -> Int {
  require (at + 1) * width <= codes.size

  if width == 1 { i8.wrap(codes[at]) } else { i16.wrap(codes.load_le16(2 * at)) }
}

// Returns what this block adds to one entry, in steps. The position is within the block.
fn Block.steps_at(self, row: Size, column: Size) -> Int {
  match @header.form {
    :entries(1) => unsigned_code<1>(@body, row * leaf_size + column)
    :entries(_) => unsigned_code<2>(@body, row * leaf_size + column)
    :patterns(wide, _) => {
      region = @header.region
      split = wide * region.pattern_size(2)
      pattern_steps<2>(@body[..split], region, row, column)
        + pattern_steps<1>(@body[split..], region, row, column)
    }
  }
}

fn pattern_steps<width>(patterns: [u8], region: Region, row: Size, column: Size) -> Int {
  var steps = 0
  for pattern in patterns.chunks(region.pattern_size(width)) {
    codes = pattern[weight_size..]
    steps += Int(pattern.load_le16(0)) * signed_code<width>(codes, row)
      * signed_code<width>(codes, region.rows + column)
  }

  steps
}

pub type Tile { bytes: List<u8> = [] }

pub fn Tile.new() -> Tile { Tile {} }

pub fn Tile.add(edit self, header: Header, body: [u8]) {
  require body.size == header.body_size()

  @bytes.extend(header.bytes())
  @bytes.extend(body)
}

// Gives back the memory that was set aside for more blocks.
pub fn Tile.finish(edit self) { @bytes.shrink_to_fit() }

pub fn Tile.size(self) -> Size { @bytes.size }

pub type Blocks { rest: [u8] }

pub Blocks is Iterator {
  fn next(edit self) -> Block? {
    claim result is none or @rest.size < old @rest.size

    if @rest.is_empty() { return none }
    header = Header.read(@rest[..header_size])
    end = header_size + header.body_size()
    block = Block { header, body: @rest[header_size..end] }
    @rest = @rest[end..]
    block
  }
}

pub fn Tile.blocks(self) -> Blocks { Blocks { rest: @bytes } }

// Unpacks one entry.
pub fn Tile.quanta_at(self, row: Size, column: Size) -> i128 {
  var quanta: i128 = 0
  for block in @blocks() {
    region = block.header.region
    if region.has(row, column) {
      steps = block.steps_at(row - region.row, column - region.column)
      quanta += i128(steps) * (i128(1) << block.header.shift)
    }
  }

  quanta
}

// A tile, and the slots of its first row and first column.
pub data PlacedTile { row: Size, column: Size, tile: Tile }

pub fn square_meters(quanta: i128) -> F64 { F64(quanta) * step_of(0) }
