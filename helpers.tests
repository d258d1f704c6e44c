// Tables and exact numbers for the tests.

import big { Integer }
import random
import ./allowance { Allowance, min_absolute }
import ./position { Position }

pub const one_percent = Allowance { relative: 0.01, absolute: 1e-15 }
pub const finest = Allowance { relative: 0.0, absolute: 1e-21 }
pub const origin = Position { x: 0.0, y: 0.0, z: 0.0 }

// Surfaces along a line, a centimeter apart.
pub fn in_line(count: Size) -> List<Position> {
  List.filled_by(count, i => Position { ..origin, x: F64(i) / 100.0 })
}

// What a user is promised of each packed exchange.
pub fn expect_allowed(found: F64, exact: F64, allowed: Allowance) {
  expect found >= 0.0 and (exact > 0.0 or found == 0.0)
  expect (found - exact).abs() <= max(allowed.absolute, allowed.relative * exact)
}

// Multiplies by 2^256, which makes a whole number of each float in the tests.
pub fn whole(value: F64) -> Integer {
  Integer.from_float(value.ldexp(256)) else panic("it's finite")
}

pub fn exact_power(kelvin: F64) -> Integer { whole(kelvin).pow(4) }

// The entries of a smooth tile.
pub fn falling(row: Int, column: Int) -> F64 { 1e-3 / F64(100 + row + column).powi(2) }

// A table that's written out in full, row by row.
pub data Model { positions: List<Position>, areas: List<F64> }

pub fn Model.area(self, a: Int, b: Int) -> F64 { @areas[a * @positions.size + b] }

pub fn Model.of(take positions: List<Position>, area: fn(Int, Int) -> F64) -> Model {
  count = positions.size
  var areas = List.filled(count * count, 0.0)
  for a in 0..count {
    for b in a + 1..count {
      areas[a * count + b] = area(a, b)
      areas[b * count + a] = areas[a * count + b]
    }
  }

  Model { positions, areas }
}

// Surfaces scattered along a boom, whose exchange falls with the square of their distance.
pub fn boom(count: Size, seed: Int = 1) -> Model {
  var rng = random.new(seed)
  positions = List.filled_by(count, _ => Position {
    x: rng.float() * 8.0,
    y: rng.float() * 0.2,
    z: rng.float() * 0.2,
  })

  Model.of(positions, (a, b) => {
    (p, q) = (positions[a], positions[b])
    1e-5 / ((p.x - q.x).powi(2) + (p.y - q.y).powi(2) + (p.z - q.z).powi(2) + 0.01)
  })
}

pub type Texture = smooth | noisy | shadowed | two_sided | spiked | uneven | sparse

// A boom whose table is roughened in one of the ways that real ones are, and scaled.
pub fn rough_boom(count: Size, texture: Texture, scale: F64, seed: Int) -> Model {
  var rng = random.new(seed)
  plain = boom(count, seed)
  sizes = List.filled_by(count, _ => F64(1).ldexp(-rng.below(14)))
  Model.of(plain.positions, (a, b) => {
    factor = match texture {
      :smooth => 1.0
      :noisy => rng.float()
      :shadowed => if plain.positions[a].y + plain.positions[b].y > 0.25 { 0.0 } else { 1.0 }
      :two_sided => if a % 2 == b % 2 { 0.0 } else { 1.0 }
      :spiked => if rng.chance(0.001) { 100.0 } else { 1.0 }
      :uneven => sizes[a] * sizes[b]
      :sparse => if rng.chance(0.01) { 1.0 } else { 0.0 }
    }

    plain.area(a, b) * factor * scale
  })
}

// A table of some texture and scale, with an allowance from loose to nearly lossless.
pub fn any_case(texture: Texture, seed: Int) -> (Model, Allowance) {
  var rng = random.new(seed)
  scale = F64(1).ldexp(rng.between(-45, 15))
  allowed = Allowance {
    relative: if rng.chance(0.2) { 0.0 } else { F64(1).ldexp(-rng.between(1, 18)) },
    absolute: max(scale * 1e-5.ldexp(-rng.below(30)), 1e-21),
  }

  (rough_boom(rng.between(60, 170), texture, scale, seed), allowed)
}

// Returns a number that's the same, or differs by anything from a half down to its last bit.
fn near(value: F64, edit rng: random.Rng) -> F64 {
  if rng.chance(0.1) { return value }
  value * (1.0 + (rng.float() - 0.5).ldexp(-rng.below(if rng.chance(0.7) { 30 } else { 54 })))
}

// A table and an allowance that are close to where the packer changes its mind, since that's where
// two roundings disagree. The table is cut off at a ceiling, so that many leaves peak right there.
pub fn borderline_case(count: Size, texture: Texture, seed: Int) -> (Model, Allowance) {
  var rng = random.new(seed)
  fraction = if rng.chance(0.5) { near(1.0, edit rng) } else { 1.0 + rng.float() }
  ceiling = fraction.ldexp(rng.between(-72, 8))
  rough = rough_boom(count, texture, ceiling * 1e4.ldexp(rng.below(12)), seed)
  model = Model { ..rough, areas: rough.areas.map(area => min(area, ceiling)) }

  relative = match rng.below(5) {
    0 => 0.0
    1 => near(0.001, edit rng)
    2 => 1.0 - F64(1).ldexp(-rng.between(1, 53))
    3 => rng.float().ldexp(-rng.below(60))
    else => rng.float().ldexp(-rng.below(10))
  }

  edge = match rng.below(4) {
    0 => ceiling.ldexp(-rng.below(70))
    1 => model.areas[rng.below(model.areas.size)]
    else => ceiling
  }

  (model, Allowance { relative, absolute: max(near(edge, edit rng), min_absolute) })
}

// Three square panels that meet at a corner, turned about z. Surface i is on panel `i % 3`.
pub fn corner(side: Size, turn: F64) -> List<Position> {
  List.filled_by(3 * side * side, i => {
    var at = [0.0; 3]
    at[(i + 1) % 3] = F64(i / 3 % side) + 0.5
    at[(i + 2) % 3] = F64(i / 3 / side) + 0.5
    (cos, sin) = (turn.cos(), turn.sin())
    Position { x: cos * at[0] - sin * at[1], y: sin * at[0] + cos * at[1], z: at[2] }
  })
}

// Returns the next so many bytes, as a caller's own reading would.
pub fn next_piece(bytes: [u8], size: Size, edit at: Size) -> List<u8>? {
  if at == bytes.size { return none }
  piece = bytes[at..].first_items(size)
  at += piece.size
  copy piece
}

pub fn with_bit_flipped(bytes: [u8], bit: Size) -> List<u8> {
  var changed = copy bytes
  changed[bit / 8] ^= u8(1) << (bit % 8)
  changed
}
