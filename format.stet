// The packed form.
//
// The half of the table above its diagonal is cut into *tiles*, one for each pair of patches. A
// tile is a few *layers*, each of which counts in a unit of its own and holds *blocks* of codes. An
// exchange is the sum of what the blocks that cover it say, so a part with no block is zero and
// costs nothing.
//
// Every packed exchange is a whole number of quanta. That's what lets the flows be exact. Codes are
// laid out in fours, because that's how a processor's dot products of bytes read them.

import ./digits { max_level }
import ./grouping { leaf_size }
import ./passes

part proofs/format

// One quantum is 2^-72 square meters.
pub const quantum_exponent = -72

// The most leaves in a patch.
pub const max_leaves = 64

pub type LeafNumber = u8 where it < max_leaves

// Some of a patch's leaves, with a bit for each.
pub type Leaves = u64

pub fn only(leaf: LeafNumber) -> Leaves { u64(1) << leaf }

pub inline fn has(leaves: Leaves, leaf: LeafNumber) -> Bool {
  claim result == has_bit(leaves, leaf)

  leaves & only(leaf) != 0
}

// Returns how many of some leaves come before one.
pub fn rank(leaves: Leaves, leaf: LeafNumber) -> Size {
  claim if has_bit(leaves, leaf) { result < leaves.count_ones() }

  (leaves & (only(leaf) - 1)).count_ones()
}

// A surface's place in its leaf.
pub type Lane = Int where 0 <= it < leaf_size

pub type Members { pub readonly rest: Leaves, pub readonly all: ProofOnly<Leaves> }
  claim is_tail(@rest, @all)

// What's left of some leaves once the first few are taken.
spec fn is_tail(rest: Leaves, all: Leaves) -> Bool {
  opaque

  rest == all & ~(~rest & (rest -% 1))
}

// How many leaves have been taken.
pub spec fn Members.done(self) -> Int { @all.count_ones() - @rest.count_ones() }

pub Members is Iterator {
  inline fn next(edit self) -> LeafNumber? {
    claim @all == old @all and (result is none) == (old @rest == 0)
    claim if result is some(leaf) {
      has_bit(@all, leaf)
        and has_bit(old @rest, leaf)
        and rank(@all, leaf) == (old self).done()
        and @done() == (old self).done() + 1
        and @rest == old @rest & (old @rest - 1)
        and every other in 0..max_leaves {
          has_bit(@rest, other) == (has_bit(old @rest, other) and other != leaf)
        }
    } else {
      @rest == 0
    }

    if @rest == 0 { return none }
    leaf = LeafNumber(@rest.trailing_zeros())
    proof first_of_tail(@rest, @all, leaf)
    @rest &= @rest - 1
    leaf
  }
}

// Returns the numbers of some leaves, in order.
pub fn listed(leaves: Leaves) -> List<LeafNumber> {
  claim result.size == leaves.count_ones()

  var found = List<LeafNumber>()
  found.reserve_exact(leaves.count_ones())
  for leaf in members(leaves) {
    invariant _rest.all == leaves and found.size == _rest.done()

    found.push(leaf)
  }

  found
}

pub inline fn members(leaves: Leaves) -> Members {
  claim result.rest == leaves and result.all == leaves

  Members { rest: leaves, all: proof_only(leaves) }
}

// A layer's unit is 2^shift quanta.
pub type Shift = Int where 0 <= it < 96

// Returns the size of a unit in square meters.
pub fn unit_of(shift: Shift) -> F64 { F64(1).ldexp(shift + quantum_exponent) }

// Every packed entry is less than this, which is about 33 km².
pub const max_quanta: i128 = 1 << 97

// Quanta are converted in two parts, which floats hold exactly, so only their sum is rounded.
pub const low_bits = 48
const low_unit = 1.0 / 4722366482869645213696.0
const high_unit = 1.0 / 16777216.0

pub fn square_meters(quanta: i128) -> F64 {
  require 0 <= quanta <= 2 * max_quanta

  square_meters_of_parts(Int(quanta >> low_bits), Int(quanta & ((1 << low_bits) - 1)))
}

pub inline fn square_meters_of_parts(high: Int, low: Int) -> F64 {
  F64(high).mul_add(high_unit, F64(low) * low_unit)
}

// A number that the packed form has no room for. If the packer comes up with one, which no table is
// known to cause, its tile is stored in whole quanta. If a save's layer is too large, that's
// damage.
pub data DoesNotFit {}

pub const max_weight = 32_767

// Which leaf against which a block of entries covers, and how many units each of its codes counts.
pub data Place { row: LeafNumber, column: LeafNumber, weight: u16 where it <= max_weight }

pub spec fn Place.leaf(self, side: Side) -> Int {
  if side is :rows { @row } else { @column }
}

pub inline fn Place.columns_in(self, row: LeafNumber) -> Leaves {
  claim every column in 0..max_leaves {
    has_bit(result, column) == (@row == row and @column == column)
  }

  if @row == row { only(@column) } else { 0 }
}

// A code for each entry of one leaf against another.
pub type ByteCodes = [[u8; 64]; 4]

// The same with codes of 12 bits, which are laid out in twos. A leaf's products with half a level
// then add up within 32 bits.
pub type Words = [[u16; 32]; 8]
pub const word_bits = 12
pub const max_word = (1 << word_bits) - 1

// The last two rows of the words are kept in the spare top bits of the other six.
pub type WordCodes = [[u16; 32]; 6]

pub inline fn pack_words(words: Words) -> WordCodes {
  var codes = [[u16(0); 32]; 6]
  for at in 0..6 {
    for k in 0..32 {
      codes[at][k] = words[at][k] | (words[6 + at / 3][k] >> (4 * (at % 3)) <<% 12)
    }
  }

  codes
}

pub inline fn unpack_words(codes: WordCodes) -> Words {
  claim every pair in 0..8 {
    every k in 0..32 { result[pair][k] <= max_word }
  }

  claim every i in 0..leaf_size {
    every j in 0..leaf_size { result[i / 2][2 * j + i % 2] == word_code(codes, i, j) }
  }

  var words = [[u16(0); 32]; 8]
  for at in 0..6 {
    for k in 0..32 { words[at][k] = codes[at][k] & max_word }
  }

  for last in 0..2 {
    for k in 0..32 {
      (low, middle, high) = (codes[3 * last][k], codes[3 * last + 1][k], codes[3 * last + 2][k])
      words[6 + last][k] = (low >> 12) | ((middle >> 8) & 0xf0) | ((high >> 4) & 0xf00)
    }
  }

  words
}

// A byte for each surface of a leaf, four to a word.
pub type Parts = [u32; 4]

pub inline fn part_of(parts: Parts, surface: Lane) -> u8 {
  u8.wrap(parts[surface / 4] >> (8 * (surface % 4)))
}

// A leaf whose codes are each a part for their row plus a part for their column, modulo 256, or
// else zero. It has a bit for each code that isn't zero, and those again with rows and columns
// swapped.
pub type ShadedCodes {
  pub readonly masks: Masks,
  pub readonly turned_masks: Masks,
  pub readonly rows: Parts,
  pub readonly columns: Parts,
}
  claim are_turned(@masks, @turned_masks)

pub type Masks = [u64; 4]

pub inline fn is_lit(masks: Masks, i: Lane, j: Lane) -> Bool {
  (masks[i / 4] >> (4 * j + i % 4)) & 1 != 0
}

pub spec fn are_turned(masks: Masks, turned: Masks) -> Bool {
  opaque

  every i in 0..leaf_size {
    every j in 0..leaf_size { is_lit(masks, i, j) == is_lit(turned, j, i) }
  }
}

internal inline fn ShadedCodes.new(
  masks: Masks,
  turned_masks: Masks,
  rows: Parts,
  columns: Parts,
) -> ShadedCodes {
  proved require are_turned(masks, turned_masks)

  ShadedCodes { masks, turned_masks, rows, columns }
}

// Swaps rows and columns. Each quarter of a word is a square of four entries by four, so this turns
// each square, and then the squares.
pub fn turn_masks(masks: Masks) -> Masks {
  claim are_turned(masks, result)

  var turned = [u64(0); 4]
  for q in 0..4 {
    ones = (masks[q] ^ (masks[q] >> 3)) & 0x0a0a_0a0a_0a0a_0a0a
    halfway = masks[q] ^ ones ^ (ones <<% 3)
    twos = (halfway ^ (halfway >> 6)) & 0x00cc_00cc_00cc_00cc
    squares = halfway ^ twos ^ (twos <<% 6)
    for p in 0..4 { turned[p] |= ((squares >> (16 * p)) & 0xffff) <<% (16 * q) }
  }

  turned
}

pub inline fn ShadedCodes.code(self, row: Lane, column: Lane) -> u8 {
  shaded_code(@masks, @rows, @columns, row, column)
}

pub inline fn shaded_code(masks: Masks, lines: Parts, lanes: Parts, i: Lane, j: Lane) -> u8 {
  if not is_lit(masks, i, j) { return 0 }
  part_of(lines, i) +% part_of(lanes, j)
}

// Unpacks all of a shaded leaf's codes.
pub inline fn shade(masks: Masks, lines: Parts, lanes: Parts) -> ByteCodes {
  claim every i in 0..leaf_size {
    every j in 0..leaf_size {
      byte_code(result, i, j) == shaded_code(masks, lines, lanes, i, j)
    }
  }

  var bytes = [u8(0); leaf_size], across = [u8(0); 64], codes = [[u8(0); 64]; 4]
  for k in 0..leaf_size { bytes[k] = part_of(lanes, k) }
  for k in 0..64 { across[k] = bytes[k / 4] }
  for q in 0..4 {
    words = [lines[q]; leaf_size]
    var down = [u8(0); 64]
    for k in 0..64 { down[k] = u8.wrap(words[k / 4] >> (8 * (k % 4))) }
    mask = masks[q]
    for k in 0..64 {
      codes[q][k] = if (mask >> k) & 1 != 0 { down[k] +% across[k] } else { 0 }
    }
  }

  codes
}

// Patterns that cover some row leaves against some column leaves. A pattern is a weight, a code for
// each row and a code for each column, and adds the product of those three to each entry.
//
// Codes are kept in *planes* of signed bytes. The first `wide` patterns have two planes each, of
// which the first counts 256 times the second, and the rest have one. Four planes are a *quad*.
pub data Block {
  rows: Leaves,
  columns: Leaves,
  quads: QuadCount,
  wide: u32,
  first_weight: u32 = 0,  // Where its weights and its quads start, once it's in a layer.
  first_quad: u32 = 0,
} where wide <= 2 * quads

// A block that needs more planes than this usually packs smaller once it is split.
pub const max_quads = 8
pub type QuadCount = u32 where it <= max_quads

// A pattern's weight times any of its codes fits in an i32.
pub inline fn max_pattern_weight(is_wide: Bool) -> u32 {
  if is_wide { 65_000 } else { 16_000_000 }
}

// The codes of one leaf in one quad: four for its first surface, then four for the next, and so on.
pub type Quad = [i8; 64]

// A block has the quads of each of its row leaves in turn, and then those of its column leaves.
pub fn Block.size(self) -> Size { (@rows.count_ones() + @columns.count_ones()) * Int(@quads) }

// A tile's rows, or its columns.
pub type Side = rows | columns

pub inline fn Block.leaves(self, side: Side) -> Leaves {
  if side is :rows { @rows } else { @columns }
}

// Returns where the quads of one side of a block start in its layer.
pub inline fn Block.first(self, side: Side) -> Int {
  Int(@first_quad) + if side is :rows { 0 } else { @rows.count_ones() * Int(@quads) }
}

// The same for one of its leaves.
pub inline fn Block.start(self, side: Side, leaf: LeafNumber) -> Int {
  claim if has_bit(@leaves(side), leaf) { 0 <= result <= @first_quad + @size() - @quads }

  @first(side) + rank(@leaves(side), leaf) * Int(@quads)
}

// No block's entries may reach this many units, so that a layer's sums fit in 64 bits.
pub const max_units = 1 << 38

// How a product finishes with a layer's sums.
pub type Ending =
  | once
  // It takes the levels in two halves, since the sums could otherwise pass 64 bits.
  | in_halves
  // It carries the sums on into the next layer, whose unit is finer by so many bits.
  | carried(u32)

pub type Layer {
  pub readonly shift: Shift,
  pub readonly rows: Leaves = 0,  // The leaves that its blocks cover.
  pub readonly columns: Leaves = 0,
  pub readonly byte_places: List<Place> = [],
  pub readonly byte_codes: List<ByteCodes> = [],
  pub readonly word_places: List<Place> = [],
  pub readonly word_codes: List<WordCodes> = [],
  pub readonly shaded_places: List<Place> = [],
  pub readonly shaded_codes: List<ShadedCodes> = [],
  pub readonly blocks: List<Block> = [],
  pub readonly weights: List<u32> = [],  // One for each plane of each block.
  pub readonly quads: List<Quad> = [],
}
  claim @byte_places.size == @byte_codes.size
  claim @word_places.size == @word_codes.size
  claim @shaded_places.size == @shaded_codes.size
  claim @byte_places.all(place => place.is_in(@rows, @columns))
  claim @word_places.all(place => place.is_in(@rows, @columns))
  claim @shaded_places.all(place => place.is_in(@rows, @columns))
  claim @blocks.all(block => block.rows & ~@rows == 0 and block.columns & ~@columns == 0)
  claim @blocks.all(block => block.first_weight + 4 * block.quads <= @weights.size)
  claim @blocks.all(block => block.first_quad + block.size() <= @quads.size)

pub fn Layer.new(shift: Shift) -> Layer { Layer { shift } }

pub spec fn Layer.has_room_for(self, block: Block) -> Bool {
  block.first_weight + 4 * block.quads <= @weights.size
    and block.first_quad + block.size() <= @quads.size
}

// The layer's blocks are all inside a tile of so many leaves.
pub spec fn Layer.fits(self, rows: Int, columns: Int) -> Bool {
  are_below(@rows, rows) and are_below(@columns, columns)
}

pub spec fn are_below(leaves: Leaves, count: Int) -> Bool {
  every leaf in count..max_leaves { not has_bit(leaves, leaf) }
}

// Returns the number of the last of some leaves, plus one.
pub fn end_of(leaves: Leaves) -> Size {
  claim are_below(leaves, result)

  max_leaves - leaves.leading_zeros()
}

pub spec fn Place.is_in(self, rows: Leaves, columns: Leaves) -> Bool {
  has_bit(rows, @row) and has_bit(columns, @column)
}

fn Layer.cover(edit self, rows: Leaves, columns: Leaves) {
  claim identical(self, Layer { ..old self, rows: @rows, columns: @columns })
  claim rows & ~@rows == 0 and columns & ~@columns == 0

  @rows |= rows
  @columns |= columns
}

pub fn Layer.add_bytes(edit self, place: Place, codes: ByteCodes) {
  @cover(only(place.row), only(place.column))
  @byte_places.push(place)
  @byte_codes.push(codes)
}

pub fn Layer.add_words(edit self, place: Place, codes: WordCodes) {
  @cover(only(place.row), only(place.column))
  @word_places.push(place)
  @word_codes.push(codes)
}

pub fn Layer.add_shaded(edit self, place: Place, codes: ShadedCodes) {
  @cover(only(place.row), only(place.column))
  @shaded_places.push(place)
  @shaded_codes.push(codes)
}

pub fn Layer.add_patterns(edit self, block: Block, weights: [u32], quads: [Quad]) {
  require weights.size == 4 * Int(block.quads), quads.size == block.size()

  @cover(block.rows, block.columns)
  @blocks.push(Block {
    ..block,
    first_weight: as_start(@weights.size),
    first_quad: as_start(@quads.size),
  })

  @weights.extend(weights)
  @quads.extend(quads)
}

inline fn as_start(size: Size) -> u32 { u32.of(size) else fail DoesNotFit {} }

// Gives back the memory that was set aside for more blocks.
pub fn Layer.finish(edit self) {
  @byte_places.shrink_to_fit()
  @byte_codes.shrink_to_fit()
  @word_places.shrink_to_fit()
  @word_codes.shrink_to_fit()
  @shaded_places.shrink_to_fit()
  @shaded_codes.shrink_to_fit()
  @blocks.shrink_to_fit()
  @weights.shrink_to_fit()
  @quads.shrink_to_fit()
}

// An entry of a tile, by the leaves of its row and its column and its places in those.
pub spec data Cell { row: Int, i: Int, column: Int, j: Int }

pub spec fn cell_at(row: Int, column: Int) -> Cell {
  Cell {
    row: row / leaf_size,
    i: row % leaf_size,
    column: column / leaf_size,
    j: column % leaf_size,
  }
}

pub type Kind = bytes | words | shaded | patterns

pub inline fn Layer.count(self, kind: Kind) -> Size {
  match kind {
    :bytes => @byte_places.size
    :words => @word_places.size
    :shaded => @shaded_places.size
    :patterns => @blocks.size
  }
}

// What the packed form means. The claims on `exchange`, on the check of a packed tile and on the
// product are all in these terms.
pub spec fn Tile.quanta(self, cell: Cell) -> Int { quanta_of(@layers, cell) }

pub spec fn quanta_of(layers: [Layer], cell: Cell) -> Int {
  opaque

  layers.sum(layer => layer.units(cell) * (1 << layer.shift))
}

pub spec fn Layer.units(self, cell: Cell) -> Int {
  opaque

  @units_before(:bytes, @count(:bytes), cell)
    + @units_before(:words, @count(:words), cell)
    + @units_before(:shaded, @count(:shaded), cell)
    + @units_before(:patterns, @count(:patterns), cell)
}

// What the first `count` blocks of one kind add to an entry.
pub spec fn Layer.units_before(self, kind: Kind, count: Int, cell: Cell) -> Int {
  if count <= 0 { return 0 }
  @units_before(kind, count - 1, cell) + @block_units(kind, count - 1, cell)
}

pub spec fn Layer.block_units(self, kind: Kind, at: Int, cell: Cell) -> Int {
  opaque

  if not (0 <= at < @count(kind) and 0 <= cell.i < leaf_size and 0 <= cell.j < leaf_size) {
    return 0
  }

  if not @covers(kind, at, cell.row, cell.column) { return 0 }
  (i, j) = (cell.i, cell.j)
  match kind {
    :bytes => @byte_places[at].weight * byte_code(@byte_codes[at], i, j)
    :words => @word_places[at].weight * word_code(@word_codes[at], i, j)
    :shaded => @shaded_places[at].weight * @shaded_codes[at].code(i, j)
    :patterns => @pattern_units(@blocks[at], 4 * @blocks[at].quads, cell)
  }
}

pub spec fn Layer.place(self, kind: Kind, at: Int) -> Place {
  places = if kind is :bytes {
    @byte_places
  } else if kind is :words {
    @word_places
  } else {
    @shaded_places
  }

  places.get(at) else Place { row: 0, column: 0, weight: 0 }
}

pub spec fn Layer.covers(self, kind: Kind, at: Int, row: Int, column: Int) -> Bool {
  require 0 <= at < @count(kind)

  match kind {
    :bytes => @byte_places[at].row == row and @byte_places[at].column == column
    :words => @word_places[at].row == row and @word_places[at].column == column
    :shaded => @shaded_places[at].row == row and @shaded_places[at].column == column
    :patterns => has_bit(@blocks[at].rows, row) and has_bit(@blocks[at].columns, column)
  }
}

// What the patterns that start in a block's first `planes` add to an entry that it covers.
pub spec fn Layer.pattern_units(self, block: Block, planes: Int, cell: Cell) -> Int {
  if planes <= 0 { return 0 }
  plane = planes - 1
  @pattern_units(block, plane, cell)
    + @weight(block, plane) * @code(block, :rows, plane, cell.row, cell.i)
      * @code(block, :columns, plane, cell.column, cell.j)
}

pub spec fn Layer.weight(self, block: Block, plane: Int) -> Int {
  claim 0 <= result <= u32.max_value()

  at = block.first_weight + plane
  if 0 <= at < @weights.size { @weights[at] } else { 0 }
}

// A surface's code in the pattern that starts at a plane, or 0 if none starts there.
pub spec fn Layer.code(self, block: Block, side: Side, plane: Int, leaf: Int, k: Int) -> Int {
  first = @plane_byte(block, side, plane, leaf, k)
  if plane >= 2 * block.wide { return first }
  if plane % 2 == 0 { 256 * first + @plane_byte(block, side, plane + 1, leaf, k) } else { 0 }
}

pub spec fn Layer.plane_byte(self, block: Block, side: Side, plane: Int, leaf: Int, k: Int) -> Int {
  opaque

  claim -128 <= result <= 127

  if not (has_bit(block.leaves(side), leaf) and 0 <= k < leaf_size and 0 <= plane) { return 0 }
  at = block.start(side, LeafNumber(leaf)) + plane / 4
  if at < @quads.size { @quads[at][4 * k + plane % 4] } else { 0 }
}

pub inline fn byte_code(codes: ByteCodes, i: Lane, j: Lane) -> u8 { codes[i / 4][4 * j + i % 4] }

pub fn word_code(codes: WordCodes, i: Lane, j: Lane) -> u16 {
  (pair, k) = (i / 2, 2 * j + i % 2)
  if pair < 6 { return codes[pair][k] & max_word }
  first = 3 * (pair - 6)
  (codes[first][k] >> 12)
    | ((codes[first + 1][k] >> 8) & 0xf0)
    | ((codes[first + 2][k] >> 4) & 0xf00)
}

// Unpacks one entry.
fn Layer.units_at(self, row: LeafNumber, i: Lane, column: LeafNumber, j: Lane) -> i128 {
  spec cell = Cell { row, i, column, j }

  claim result == @units(cell)

  var units: i128 = 0
  for at, place in @byte_places {
    invariant units == @units_before(:bytes, at, cell)

    if place.row == row and place.column == column {
      units += i128(place.weight) * byte_code(@byte_codes[at], i, j)
    }
  }

  spec bytes = units
  for at, place in @word_places {
    invariant units == bytes + @units_before(:words, at, cell)

    if place.row == row and place.column == column {
      units += i128(place.weight) * word_code(@word_codes[at], i, j)
    }
  }

  spec words = units
  for at, place in @shaded_places {
    invariant units == words + @units_before(:shaded, at, cell)

    if place.row == row and place.column == column {
      units += i128(place.weight) * @shaded_codes[at].code(i, j)
    }
  }

  spec entries = units
  for at, block in @blocks {
    invariant units == entries + @units_before(:patterns, at, cell)

    // Without this bound, an importer can't prove that the sum never overflows.
    invariant units.abs() <= (1 << 90) + at * (1 << 68)

    if not (has(block.rows, row) and has(block.columns, column)) { continue }
    spec before = units
    for plane in 0..4 * Int(block.quads) {
      invariant units == before + @pattern_units(block, plane, cell)

      // The same, partway through a block.
      invariant units.abs() <= (1 << 90) + at * (1 << 68) + plane * (1 << 63)

      units += i128(@weights[Int(block.first_weight) + plane])
        * @code_at(block, :rows, plane, row, i) * @code_at(block, :columns, plane, column, j)
    }
  }

  units
}

inline fn Layer.code_at(
  self,
  block: Block,
  side: Side,
  plane: Size,
  leaf: LeafNumber,
  k: Lane,
) -> i32 {
  proved require has_bit(block.leaves(side), leaf), @has_room_for(block), plane < 4 * block.quads

  claim result == @code(block, side, plane, leaf, k)

  quad = @quads[block.start(side, leaf) + plane / 4]
  first = i32(quad[4 * k + plane % 4])
  if plane >= 2 * Int(block.wide) { return first }
  if plane % 2 == 0 { 256 * first + quad[4 * k + plane % 4 + 1] } else { 0 }
}

// In each of the first so many layers, an entry isn't negative and isn't too large for a product.
pub spec fn are_in_range(layers: [Layer], count: Int, cell: Cell) -> Bool {
  every at in 0..min(count, layers.size) { 0 <= layers[at].units(cell) < max_units }
}

// The layers are inside a tile of so many leaves, and no entry is negative or too large.
pub spec fn are_sound(layers: [Layer], rows: Int, columns: Int) -> Bool {
  opaque

  0 <= rows <= max_leaves
    and 0 <= columns <= max_leaves
    and layers.all(layer => layer.fits(rows, columns))
    and every cell: Cell {
      are_in_range(layers, layers.size, cell) and 0 <= quanta_of(layers, cell) < max_quanta
    }
}

// `endings` and `bounds` have one for each layer, once the tile is ready for a product.
pub data Tile {
  layers: List<Layer> = [],
  endings: List<Ending> = [],
  bounds: ProofOnly<[Bound]> = proof_only([]),
}

// The most units that any surface's entries in a layer add up to, and the same with what's carried
// into it.
pub data Bound { own: Int, total: Int }

// The most units that a surface's entries can add up to, if their product is to fit in 64 bits.
pub const max_surface_units = Int(u64.max_value() / max_level)

// The tile is sound, and its endings keep a product's sums within 64 bits.
pub spec fn Tile.is_ready(self, rows: Int, columns: Int) -> Bool {
  are_sound(@layers, rows, columns)
    and @endings.size == @layers.size
    and @bounds.size == @layers.size
    and (every at, layer in @layers { passes.is_bounded(layer, @bounds[at].own) })
    and every at in 0..@layers.size { is_safe(@layers, @endings, @bounds, at) }
}

pub spec fn is_safe(layers: [Layer], endings: [Ending], bounds: [Bound], at: Int) -> Bool {
  require 0 <= at < endings.size, endings.size == bounds.size <= layers.size

  bound = bounds[at]
  0 <= bound.own <= bound.total and match endings[at] {
    :in_halves => true
    :once => bound.total <= max_surface_units
    :carried(bits) => bound.total <= max_surface_units
      and at + 1 < endings.size
      and bits < 64
      and layers[at].shift == layers[at + 1].shift + bits
      and endings[at + 1] is not :in_halves
      and bound.total * (1 << bits) + bounds[at + 1].own <= bounds[at + 1].total
  }
}

// Returns the layer that has a shift, and adds it if it's new.
pub fn Tile.layer(edit self, shift: Shift) -> edit Layer {
  at = @layers.find_where(layer => layer.shift == shift) else @layers.size
  if at == @layers.size { @layers.push(Layer { shift }) }
  @layers[at]
}

internal fn Tile.quanta_at(self, row: Size, column: Size) -> i128 {
  require row < max_leaves * leaf_size, column < max_leaves * leaf_size

  spec cell = cell_at(row, column)

  proved require are_in_range(@layers, @layers.size, cell), @quanta(cell) < max_quanta

  claim result == @quanta(cell)

  (row_leaf, column_leaf) = (LeafNumber(row / leaf_size), LeafNumber(column / leaf_size))
  var quanta: i128 = 0
  for at, layer in @layers {
    invariant quanta == @layers[..at].sum(done => done.units(cell) * (1 << done.shift))

    units = layer.units_at(row_leaf, row % leaf_size, column_leaf, column % leaf_size)
    proof some_layers_have_less(@layers, at + 1, cell)
    prove 0 <= quanta <= quanta + units * (1 << layer.shift) < max_quanta by {
      some_layers_have_less(@layers, at, cell)
    }

    quanta += units * (i128(1) << layer.shift)
  }

  quanta
}

// A packed table. A surface's *slot* is its leaf's number times `leaf_size`, plus its place there.
pub type Table {
  // The number of each patch's first leaf, and then the number of leaves.
  pub readonly starts: List<Size>,
  pub readonly tiles: List<Tile>,  // Those on and above the diagonal, column by column.
} where starts.size > 0
  claim are_starts(@starts)
  claim @tiles.size == triangle(@starts.size - 1)
  claim are_tiles(@tiles, @starts)

// Each tile is sound, for the leaves of its two patches.
pub spec fn are_tiles(tiles: [Tile], starts: [Size]) -> Bool {
  every across in 0..starts.size - 1 {
    every down in 0..across + 1 {
      tile_in(tiles, down, across)
        .is_ready(starts[down + 1] - starts[down], starts[across + 1] - starts[across])
    }
  }
}

// They rise from zero, by at most a patch's leaves at a time.
pub spec fn are_starts(starts: [Size]) -> Bool {
  starts.size > 0
    and starts[0] == 0
    and (every k in 1..starts.size { starts[k] - starts[k - 1] <= max_leaves })
    and every k in 0..starts.size {
      every earlier in 0..k { starts[earlier] < starts[k] }
    }
}

// The number of tiles between so many patches.
pub spec fn triangle(patches: Int) -> Int {
  claim result >= 0

  if patches <= 0 { 0 } else { triangle(patches - 1) + patches }
}

internal fn Table.new(take starts: List<Size>, take tiles: List<Tile>) -> Table {
  require starts.size > 0
  proved require are_starts(starts),
    tiles.size == triangle(starts.size - 1),
    are_tiles(tiles, starts)

  claim identical(result.starts, starts) and identical(result.tiles, tiles)

  Table { starts, tiles }
}

pub fn Table.patch_count(self) -> Size { @starts.size - 1 }

pub fn Table.leaf_count(self) -> Size { @starts[@starts.size - 1] }

pub fn Table.tile(self, row: Size, column: Size) -> read Tile {
  require row <= column < @patch_count()

  claim identical(result, @tile_at(row, column))

  proof tile_is_listed(row, column, @patch_count())
  @tiles[column * (column + 1) / 2 + row]
}

pub spec fn Table.tile_at(self, row: Int, column: Int) -> Tile { tile_in(@tiles, row, column) }

// There's nothing below the diagonal.
pub spec fn tile_in(tiles: [Tile], row: Int, column: Int) -> Tile {
  at = triangle(column) + row
  if 0 <= row <= column and at < tiles.size { tiles[at] } else { Tile {} }
}

// The number of the patch that has a leaf.
pub spec fn patch_of(starts: [Size], leaf: Int) -> Int {
  opaque

  claim if are_starts(starts) and 0 <= leaf < starts[starts.size - 1] {
    0 <= result < starts.size - 1 and starts[result] <= leaf < starts[result + 1]
  }

  if starts.size <= 1 { return -1 }
  if starts[starts.size - 2] <= leaf {
    starts.size - 2
  } else {
    patch_of(starts[..starts.size - 1], leaf)
  }
}

// The exchange between two slots, in quanta. Each pair is stored once, and counts both ways.
pub spec fn Table.quanta(self, a: Int, b: Int) -> Int { @stored(a, b) + @stored(b, a) }

pub spec fn Table.stored(self, row: Int, column: Int) -> Int {
  opaque

  claim 0 <= result < max_quanta

  (down, across) = (patch_of(@starts, row / leaf_size), patch_of(@starts, column / leaf_size))
  if not (0 <= down <= across < @starts.size - 1) { return 0 }
  @tile_at(down, across)
    .quanta(cell_at(row - @starts[down] * leaf_size, column - @starts[across] * leaf_size))
}

// Unpacks the exchange between two slots.
pub fn Table.quanta_at(self, a: Size, b: Size) -> i128 {
  require a < @leaf_count() * leaf_size, b < @leaf_count() * leaf_size

  claim result == @quanta(a, b)

  @stored_at(a, b) + @stored_at(b, a)
}

fn Table.stored_at(self, row: Size, column: Size) -> i128 {
  require row < @leaf_count() * leaf_size, column < @leaf_count() * leaf_size

  claim result == @stored(row, column)

  (down, across) = (@patch_with(row / leaf_size), @patch_with(column / leaf_size))
  if down > across { return 0 }
  @tile(down, across)
    .quanta_at(row - @starts[down] * leaf_size, column - @starts[across] * leaf_size)
}

fn Table.patch_with(self, leaf: Size) -> Size {
  require leaf < @leaf_count()

  claim result < @patch_count() and @starts[result] <= leaf < @starts[result + 1]
  claim result == patch_of(@starts, leaf)

  patch = @starts.partition_point(start => start <= leaf) - 1
  patch
}
