// The packed form.
//
// The half of the table above its diagonal is cut into *tiles*, one for each pair of patches. A
// tile is a few *layers*, each of which counts in a unit of its own and holds *blocks* of codes. An
// exchange is the sum of what the blocks that cover it say, so a part with no block is zero and
// costs nothing.
//
// Every packed exchange is a whole number of quanta. That's what lets the flows be exact. Codes are
// laid out in fours, because that's how a processor's dot products of bytes read them.

import ./grouping { leaf_size }

// One quantum is 2^-72 square meters.
pub const quantum_exponent = -72

// The most leaves in a patch.
pub const max_leaves = 64

pub type LeafNumber = u8 where it < max_leaves

// Some of a patch's leaves, with a bit for each.
pub type Leaves = u64

pub fn only(leaf: LeafNumber) -> Leaves { u64(1) << leaf }

pub type Members { rest: Leaves }

pub Members is Iterator {
  inline fn next(edit self) -> LeafNumber? {
    if @rest == 0 { return none }
    leaf = LeafNumber(@rest.trailing_zeros())
    @rest &= @rest - 1
    leaf
  }
}

pub fn members(leaves: Leaves) -> Members { Members { rest: leaves } }

// A layer's unit is 2^shift quanta.
pub type Shift = Int where 0 <= it < 96

// Returns the size of a unit in square meters.
pub fn unit_of(shift: Shift) -> F64 { F64(1).ldexp(shift + quantum_exponent) }

pub fn square_meters(quanta: i128) -> F64 { F64(quanta) * unit_of(0) }

pub const max_weight = 32_767

// Which leaf against which a block of entries covers, and how many units each of its codes counts.
pub data Place { row: LeafNumber, column: LeafNumber, weight: u16 where it <= max_weight }

// A code for each entry of one leaf against another.
pub type ByteCodes = [[u8; 64]; 4]

// The same with codes of 12 bits, which are laid out in twos. A leaf's products with half a level
// then add up within 32 bits.
pub type Words = [[u16; 32]; 8]
pub const word_bits = 12
pub const max_word = (1 << word_bits) - 1

// The last two rows of the words are kept in the spare top bits of the other six.
pub type WordCodes = [[u16; 32]; 6]

pub inline fn pack_words(words: Words) -> WordCodes {
  var codes = [[u16(0); 32]; 6]
  for at in 0..6 {
    for k in 0..32 {
      codes[at][k] = words[at][k] | (words[6 + at / 3][k] >> (4 * (at % 3)) <<% 12)
    }
  }

  codes
}

pub inline fn unpack_words(codes: WordCodes) -> Words {
  var words = [[u16(0); 32]; 8]
  for at in 0..6 {
    for k in 0..32 { words[at][k] = codes[at][k] & max_word }
  }

  for last in 0..2 {
    for k in 0..32 {
      (low, middle, high) = (codes[3 * last][k], codes[3 * last + 1][k], codes[3 * last + 2][k])
      words[6 + last][k] = (low >> 12) | ((middle >> 8) & 0xf0) | ((high >> 4) & 0xf00)
    }
  }

  words
}

// A byte for each surface of a leaf, four to a word.
pub type Parts = [u32; 4]

pub inline fn part_of(parts: Parts, surface: Int) -> u8 {
  u8.wrap(parts[surface / 4] >> (8 * (surface % 4)))
}

// A leaf whose codes are each a part for their row plus a part for their column, modulo 256, or
// else zero. It has a bit for each code that isn't zero, and those again with rows and columns
// swapped.
pub data ShadedCodes { masks: [u64; 4], turned_masks: [u64; 4], rows: Parts, columns: Parts }

fn ShadedCodes.code(self, row: Size, column: Size) -> u8 {
  if (@masks[row / 4] >> (4 * column + row % 4)) & 1 == 0 { return 0 }
  part_of(@rows, row) +% part_of(@columns, column)
}

// Patterns that cover some row leaves against some column leaves. A pattern is a weight, a code for
// each row and a code for each column, and adds the product of those three to each entry.
//
// Codes are kept in *planes* of signed bytes. The first `wide` patterns have two planes each, of
// which the first counts 256 times the second, and the rest have one. Four planes are a *quad*.
pub data Block { rows: Leaves, columns: Leaves, quads: QuadCount, wide: u32 }

// A block that needs more planes than this usually packs smaller once it is split.
pub const max_quads = 8
pub type QuadCount = u32 where it <= max_quads

// The codes of one leaf in one quad: four for its first surface, then four for the next, and so on.
pub type Quad = [i8; 64]

// A block has the quads of each of its row leaves in turn, and then those of its column leaves.
pub fn Block.size(self) -> Size { (@rows.count_ones() + @columns.count_ones()) * Int(@quads) }

// No block's entries may reach this many units, so that a layer's sums fit in 64 bits.
pub const max_units = 1 << 38

// How a product finishes with a layer's sums.
pub type Ending =
  | once
  // It takes the levels in two halves, since the sums could otherwise pass 64 bits.
  | in_halves
  // It carries the sums on into the next layer, whose unit is finer by so many bits.
  | carried(u32)

pub data Layer {
  shift: Shift,
  rows: Leaves = 0,  // The leaves that have sums, including any that are carried in.
  columns: Leaves = 0,
  ending: Ending = :in_halves,
  byte_places: List<Place> = [],
  byte_codes: List<ByteCodes> = [],
  word_places: List<Place> = [],
  word_codes: List<WordCodes> = [],
  shaded_places: List<Place> = [],
  shaded_codes: List<ShadedCodes> = [],
  blocks: List<Block> = [],
  weights: List<u32> = [],  // One for each plane of each block.
  quads: List<Quad> = [],
}

fn Layer.cover(edit self, rows: Leaves, columns: Leaves) {
  @rows |= rows
  @columns |= columns
}

pub fn Layer.add_bytes(edit self, place: Place, codes: ByteCodes) {
  @cover(only(place.row), only(place.column))
  @byte_places.push(place)
  @byte_codes.push(codes)
}

pub fn Layer.add_words(edit self, place: Place, codes: WordCodes) {
  @cover(only(place.row), only(place.column))
  @word_places.push(place)
  @word_codes.push(codes)
}

pub fn Layer.add_shaded(edit self, place: Place, codes: ShadedCodes) {
  @cover(only(place.row), only(place.column))
  @shaded_places.push(place)
  @shaded_codes.push(codes)
}

pub fn Layer.add_patterns(edit self, block: Block, weights: [u32], quads: [Quad]) {
  require weights.size == 4 * Int(block.quads), quads.size == block.size()

  @cover(block.rows, block.columns)
  @blocks.push(block)
  @weights.extend(weights)
  @quads.extend(quads)
}

// Gives back the memory that was set aside for more blocks.
pub fn Layer.finish(edit self) {
  @byte_places.shrink_to_fit()
  @byte_codes.shrink_to_fit()
  @word_places.shrink_to_fit()
  @word_codes.shrink_to_fit()
  @shaded_places.shrink_to_fit()
  @shaded_codes.shrink_to_fit()
  @blocks.shrink_to_fit()
  @weights.shrink_to_fit()
  @quads.shrink_to_fit()
}

// Unpacks one entry, given its place in the tile.
fn Layer.units_at(self, row: Size, column: Size) -> i128 {
  (row_leaf, column_leaf) = (LeafNumber(row / leaf_size), LeafNumber(column / leaf_size))
  (i, j) = (row % leaf_size, column % leaf_size)
  var units: i128 = 0, weights = @weights[..], quads = @quads[..]
  for at, place in @byte_places {
    if place.row == row_leaf and place.column == column_leaf {
      units += i128(place.weight) * @byte_codes[at][i / 4][4 * j + i % 4]
    }
  }

  for at, place in @word_places {
    if place.row == row_leaf and place.column == column_leaf {
      units += i128(place.weight) * unpack_words(@word_codes[at])[i / 2][2 * j + i % 2]
    }
  }

  for at, place in @shaded_places {
    if place.row == row_leaf and place.column == column_leaf {
      units += i128(place.weight) * @shaded_codes[at].code(i, j)
    }
  }

  for block in @blocks {
    count = Int(block.quads)
    if block.rows & only(row_leaf) != 0 and block.columns & only(column_leaf) != 0 {
      row_quads = quads[count * rank(block.rows, row_leaf)..]
      column_quads = quads[count * (block.rows.count_ones() + rank(block.columns, column_leaf))..]
      for plane in 0..4 * count {
        units += i128(weights[plane]) * block.code(row_quads, plane, i)
          * block.code(column_quads, plane, j)
      }
    }

    weights = weights[4 * count..]
    quads = quads[block.size()..]
  }

  units
}

// Returns how many of some leaves come before one.
fn rank(leaves: Leaves, leaf: LeafNumber) -> Size { (leaves & (only(leaf) - 1)).count_ones() }

// Returns a surface's code in the pattern that starts at a plane, or 0 if none starts there.
fn Block.code(self, quads: [Quad], plane: Size, surface: Size) -> Int {
  first = Int(quads[plane / 4][4 * surface + plane % 4])
  if plane >= 2 * Int(@wide) { return first }
  if plane % 2 == 0 { 256 * first + quads[plane / 4][4 * surface + plane % 4 + 1] } else { 0 }
}

pub data Tile { layers: List<Layer> = [] }

// Returns the layer that has a shift, and adds it if it's new.
pub fn Tile.layer(edit self, shift: Shift) -> edit Layer {
  at = @layers.find_where(layer => layer.shift == shift) else @layers.size
  if at == @layers.size { @layers.push(Layer { shift }) }
  @layers[at]
}

pub fn Tile.quanta_at(self, row: Size, column: Size) -> i128 {
  @layers.sum(layer => layer.units_at(row, column) * (i128(1) << layer.shift))
}

// A packed table. A surface's *slot* is its leaf's number times `leaf_size`, plus its place there.
pub data Table {
  starts: List<Size>,  // The number of each patch's first leaf, and then the number of leaves.
  tiles: List<Tile>,   // Those on and above the diagonal, column by column.
}

pub fn Table.patch_count(self) -> Size { @starts.size - 1 }

pub fn Table.tile(self, row: Size, column: Size) -> read Tile {
  @tiles[column * (column + 1) / 2 + row]
}

// Unpacks the entry of two slots.
pub fn Table.quanta_at(self, row: Size, column: Size) -> i128 {
  require row < column

  down = @starts.partition_point(start => start <= row / leaf_size) - 1
  across = @starts.partition_point(start => start <= column / leaf_size) - 1
  @tile(down, across)
    .quanta_at(row - @starts[down] * leaf_size, column - @starts[across] * leaf_size)
}
