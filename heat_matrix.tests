// The operators that several files of tests share, and the errors' words.

import ./helpers { Model, finest, in_line, next_piece, one_percent }

// Small tiles let a small table have several.
pub fn packed(model: Model, allowed: Allowance, tile_size: TileSize = 64) -> Operator
    fails TableError {
  compress_in_tiles(model.positions, allowed, tile_size, (a, b) => {
    if a >= b { panic("only pairs with a < b are asked for") }
    model.area(a, b)
  })
}

pub fn two_plates(area: F64 = 1.0) -> Operator fails TableError {
  compress(in_line(2), finest, (_, _) => area)
}

// Surfaces 0 and 1 exchange a square meter, and 1 and 2 exchange `leak`.
pub fn cold_stage(leak: F64 = 0.0) -> Operator fails TableError {
  compress(in_line(3), finest, (a, b) => match (a, b) {
    (0, 1) => 1.0
    (1, 2) => leak
    else => 0.0
  })
}

// The exchanges fall with the square of the difference in the surfaces' numbers.
fn boom_at(positions: [Position]) -> Operator {
  compress(positions, one_percent, (a, b) => 1e-5 / F64(b - a).powi(2))
}

fn saved(operator: Operator, label: Str = "") -> List<u8> {
  var bytes = List<u8>()
  operator.save(label, piece => bytes.extend(piece))
  bytes
}

fn loaded(bytes: [u8], positions: [Position], piece_size: Size = 1 << 20) -> Operator {
  var at: Size = 0
  load(positions, () => next_piece(bytes, piece_size, edit at))
}

// An operator whose surfaces are in line, and the same once it has been saved and loaded.
pub fn fresh_and_loaded(operator: Operator) -> List<Operator> fails SaveError | LoadError {
  [operator, loaded(saved(operator), in_line(operator.surface_count()))]
}

test "errors say which input was wrong" {
  expect "{TableError.bad_exchange(3, 37)}"
    == "the exchange between surfaces 3 and 37 isn't from 0 to 10000000 square meters"
  expect "{TableError.too_much_exchange}"
    == "the packed exchanges add up to more than 10000000 square meters"
  expect "{TableError.bad_allowance}"
    == "an allowance needs a relative part from 0 to below 1, and a finite absolute part of at least 1e-21"
  expect "{TableError.bad_position(4)}" == "the position of surface 4 isn't finite"
  expect "{FlowError.wrong_count(1, 2)}"
    == "the number of temperatures is 1, but the number of surfaces is 2"
  expect "{FlowError.bad_temperature(2)}" == "the temperature of surface 2 isn't from 0 to 10000 K"
  expect "{FlowError.too_much_heat}" == "the flows are too large to count in nanowatts"
  expect "{LoadError.damaged}" == "the saved operator is damaged"
  expect "{LoadError.not_an_operator}" == "the bytes aren't a saved operator"
}
