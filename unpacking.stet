// Unpacks a layer's blocks a leaf at a time, as whole units.

import ./format {
  Block, Cell, Kind, Layer, LeafNumber, Leaves, Place, Side, max_leaves, max_quads, only,
}
import ./grouping { leaf_size }

// A number for each entry of one leaf against another, row by row.
pub type Grid = [[Int; leaf_size]; leaf_size]

// One of a layer's blocks, and the column leaves that it covers in some row.
pub data Piece { kind: Kind, at: Size, columns: Leaves }

pub spec fn Piece.is_in(self, layer: Layer, row: Int) -> Bool {
  @at < layer.count(@kind) and every column in 0..max_leaves {
    has_bit(@columns, column) == layer.covers(@kind, @at, row, column)
  }
}

// What the first `count` pieces add to an entry.
pub spec fn units_of(pieces: [Piece], count: Int, layer: Layer, cell: Cell) -> Int {
  if not (0 < count <= pieces.size) { return 0 }
  units_of(pieces, count - 1, layer, cell)
    + layer.block_units(pieces[count - 1].kind, pieces[count - 1].at, cell)
}

// The pieces add up to all that a layer has in a row of leaves.
pub spec fn are_all(pieces: [Piece], layer: Layer, row: Int) -> Bool {
  pieces.all(piece => piece.is_in(layer, row)) and every cell: Cell {
    cell.row != row or units_of(pieces, pieces.size, layer, cell) == layer.units(cell)
  }
}

pub fn pieces_in(layer: Layer, row: LeafNumber) -> List<Piece> {
  claim are_all(result, layer, row)

  var pieces = List<Piece>()
  add_pieces(edit pieces, layer, :bytes, row)
  add_pieces(edit pieces, layer, :words, row)
  add_pieces(edit pieces, layer, :shaded, row)
  add_pieces(edit pieces, layer, :patterns, row)
  pieces
}

inline fn add_pieces(edit pieces: List<Piece>, layer: Layer, kind: Kind, row: LeafNumber) {
  proved require pieces.all(piece => piece.is_in(layer, row))

  claim pieces.all(piece => piece.is_in(layer, row))
  claim every cell: Cell {
    cell.row != row
      or units_of(pieces, pieces.size, layer, cell)
        == units_of(old pieces, (old pieces).size, layer, cell)
          + layer.units_before(kind, layer.count(kind), cell)
  }

  for at in 0..layer.count(kind) {
    invariant every cell: Cell {
      cell.row != row
        or units_of(pieces, pieces.size, layer, cell)
          == units_of(old pieces, (old pieces).size, layer, cell)
            + layer.units_before(kind, at, cell)
    }

    columns = columns_in(layer, kind, at, row)
    if columns == 0 { continue }
    proof more_pieces(pieces, Piece { kind, at, columns }, layer)
    pieces.push(Piece { kind, at, columns })
  }
}

// The blocks that cover one leaf against another. If there's one, it has its layer's number.
pub type Cover = nothing | one(Size, Piece) | several

internal inline fn cover_of(
  layers: [Layer],
  pieces: [List<Piece>],
  row: LeafNumber,
  column: LeafNumber,
) -> Cover {
  proved require pieces.size == layers.size
  proved require every at, layer in layers { are_all(pieces[at], layer, row) }

  claim if result is :one(at, piece) {
    at < layers.size and piece.is_in(layers[at], row) and has_bit(piece.columns, column)
  }

  claim result is :several or every at, layer in layers {
    every cell: Cell {
      if cell.row == row and cell.column == column {
        layer.units(cell) == result.units(at, layer, cell)
      }
    }
  }

  var cover: Cover = :nothing
  for number, in_layer in pieces {
    invariant if cover is :one(at, piece) {
      at < number and piece.is_in(layers[at], row) and has_bit(piece.columns, column)
    }

    invariant every at in 0..number {
      every cell: Cell {
        if cell.row == row and cell.column == column {
          layers[at].units(cell) == cover.units(at, layers[at], cell)
        }
      }
    }

    for count, next in in_layer {
      invariant every cell: Cell {
        if cell.row == row and cell.column == column {
          units_of(in_layer, count, layers[number], cell)
            == cover.units(number, layers[number], cell)
        }
      }

      if not format.has(next.columns, column) { continue }
      if cover is not :nothing { return :several }
      cover = :one(number, next)
    }
  }

  cover
}

pub spec fn Cover.units(self, number: Int, layer: Layer, cell: Cell) -> Int {
  if self is :one(at, piece) and at == number {
    layer.block_units(piece.kind, piece.at, cell)
  } else {
    0
  }
}

proof fn more_pieces(pieces: [Piece], piece: Piece, layer: Layer) {
  claim every cell: Cell {
    units_of(pieces + [piece], pieces.size + 1, layer, cell)
      == units_of(pieces, pieces.size, layer, cell) + layer.block_units(piece.kind, piece.at, cell)
  }
}

inline fn columns_in(layer: Layer, kind: Kind, at: Size, row: LeafNumber) -> Leaves {
  require at < layer.count(kind)

  claim Piece { kind, at, columns: result }.is_in(layer, row)

  match kind {
    :bytes => layer.byte_places[at].columns_in(row)
    :words => layer.word_places[at].columns_in(row)
    :shaded => layer.shaded_places[at].columns_in(row)
    :patterns => if format.has(layer.blocks[at].rows, row) { layer.blocks[at].columns } else { 0 }
  }
}

// Unpacks what a piece adds to one leaf against another. Returns false if a pattern is too heavy.
internal inline fn Piece.unpack(
  self,
  layer: Layer,
  row: LeafNumber,
  column: LeafNumber,
  edit units: Grid,
) -> Bool {
  proved require @is_in(layer, row), has_bit(@columns, column)

  claim if result {
    every i in 0..leaf_size {
      every j in 0..leaf_size {
        units[i][j] == layer.block_units(@kind, @at, Cell { row, i, column, j })
      }
    }
  }

  match @kind {
    :bytes => unpack_bytes(layer.byte_codes[@at], layer.byte_places[@at].weight, edit units)
    :words => unpack_words(layer.word_codes[@at], layer.word_places[@at].weight, edit units)
    :shaded => unpack_shaded(layer.shaded_codes[@at], layer.shaded_places[@at].weight, edit units)
    :patterns => return unpack_patterns(layer, layer.blocks[@at], row, column, edit units)
  }

  true
}

inline fn unpack_bytes(codes: format.ByteCodes, weight: u16, edit units: Grid) {
  claim every i in 0..leaf_size {
    every j in 0..leaf_size { units[i][j] == weight * format.byte_code(codes, i, j) }
  }

  for i in 0..leaf_size {
    for j in 0..leaf_size {
      units[i][j] = u32(weight) * u32(format.byte_code(codes, i, j))
    }
  }
}

inline fn unpack_words(codes: format.WordCodes, weight: u16, edit units: Grid) {
  claim every i in 0..leaf_size {
    every j in 0..leaf_size { units[i][j] == weight * format.word_code(codes, i, j) }
  }

  words = format.unpack_words(codes)
  for i in 0..leaf_size {
    for j in 0..leaf_size { units[i][j] = u32(weight) * u32(words[i / 2][2 * j + i % 2]) }
  }
}

inline fn unpack_shaded(shaded: format.ShadedCodes, weight: u16, edit units: Grid) {
  claim every i in 0..leaf_size {
    every j in 0..leaf_size { units[i][j] == weight * shaded.code(i, j) }
  }

  unpack_bytes(format.shade(shaded.masks, shaded.rows, shaded.columns), weight, edit units)
}

type Codes = [i32; leaf_size]

inline fn unpack_patterns(
  layer: Layer,
  block: Block,
  row: LeafNumber,
  column: LeafNumber,
  edit units: Grid,
) -> Bool {
  proved require has_bit(block.rows, row), has_bit(block.columns, column), layer.has_room_for(block)

  claim if result {
    every i in 0..leaf_size {
      every j in 0..leaf_size {
        units[i][j] == layer.pattern_units(block, 4 * block.quads, Cell { row, i, column, j })
      }
    }
  }

  (row_start, column_start) = (block.start(:rows, row), block.start(:columns, column))
  for i in 0..leaf_size { units[i] = [0; leaf_size] }
  for plane in 0..4 * Int(block.quads) {
    invariant every i in 0..leaf_size {
      every j in 0..leaf_size {
        units[i][j] == layer.pattern_units(block, plane, Cell { row, i, column, j })
          and -(plane << 47) <= units[i][j] <= plane << 47
      }
    }

    (weight, is_wide) =
      (layer.weights[Int(block.first_weight) + plane], plane < 2 * Int(block.wide))
    if weight == 0 or (is_wide and plane % 2 == 1) { continue }
    if weight > format.max_pattern_weight(is_wide) { return false }
    down = codes_of(layer.quads[row_start + plane / 4], plane % 4, is_wide)
    across = codes_of(layer.quads[column_start + plane / 4], plane % 4, is_wide)
    prove every k in 0..leaf_size {
      down[k] == layer.code(block, :rows, plane, row, k)
        and across[k] == layer.code(block, :columns, plane, column, k)
    }

    add_pattern(edit units, i32(weight), down, across)
  }

  true
}

// The codes of the pattern that starts at one of a quad's planes.
inline fn codes_of(quad: format.Quad, plane: Int, is_wide: Bool) -> Codes {
  require 0 <= plane < 4, not is_wide or plane % 2 == 0

  claim every k in 0..leaf_size {
    result[k]
      == if is_wide {
        256 * quad[4 * k + plane] + quad[4 * k + plane + 1]
      } else {
        quad[4 * k + plane]
      }
  }

  var words = [u32(0); leaf_size], codes = [i32(0); leaf_size]
  for k in 0..leaf_size {
    words[k] = u32(u8.wrap(quad[4 * k]))
      | (u32(u8.wrap(quad[4 * k + 1])) << 8)
      | (u32(u8.wrap(quad[4 * k + 2])) << 16)
      | (u32(u8.wrap(quad[4 * k + 3])) << 24)
  }

  for k in 0..leaf_size { codes[k] = i32(i8.wrap(words[k] >> (8 * plane))) }
  if is_wide {
    for k in 0..leaf_size {
      codes[k] = (codes[k] <<% 8) +% i32(i8.wrap(words[k] >> (8 * plane) >> 8))
    }
  }

  codes
}

inline fn add_pattern(edit units: Grid, weight: i32, down: Codes, across: Codes) {
  proved require every k in 0..leaf_size {
    -(1 << 31) < weight * down[k] < 1 << 31 and -(1 << 16) < across[k] < 1 << 16
  }

  proved require every i in 0..leaf_size {
    every j in 0..leaf_size { -(1 << 60) <= units[i][j] <= 1 << 60 }
  }

  claim every i in 0..leaf_size {
    every j in 0..leaf_size {
      units[i][j] == (old units)[i][j] + weight * down[i] * across[j]
        and -(1 << 47) <= units[i][j] - (old units)[i][j] <= 1 << 47
    }
  }

  var parts = [i32(0); leaf_size]
  for k in 0..leaf_size { parts[k] = weight *% down[k] }
  prove every k in 0..leaf_size { parts[k] == weight * down[k] }
  prove every i in 0..leaf_size {
    every j in 0..leaf_size {
      parts[i] * across[j] == weight * down[i] * across[j]
        and -(1 << 47) <= parts[i] * across[j] <= 1 << 47
    }
  }

  for i in 0..leaf_size {
    invariant every done in 0..leaf_size {
      every j in 0..leaf_size {
        units[done][j] == (old units)[done][j] + if done < i { parts[done] * across[j] } else { 0 }
      }
    }

    for j in 0..leaf_size { units[i][j] = units[i][j] +% Int(parts[i]) * Int(across[j]) }
  }
}
