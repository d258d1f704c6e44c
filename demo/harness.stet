// What the timed demos share. Don't copy from here, but from example/main.stet.

import heat_matrix { Allowance, Operator, Position, TableError }
import ./satellite { Surface }

pub data UsageError { usage: Text }

pub UsageError is Shown {
  fn text(self) -> Text { "usage: {@usage}" }
}

// The absolute part is a tenth of what the relative part allows an average entry. That would lose
// a small surface's heat, so give your own model the one that README.md advises. The demos keep
// this one so that their answers and bytes can be compared from version to version.
pub fn unsafe_allowance(surfaces: [Surface], relative: F64) -> Allowance {
  mean_exchange = surfaces.sum(surface => surface.area) / F64(surfaces.size * surfaces.size)
  Allowance { relative, absolute: 0.1 * relative * mean_exchange }
}

// The satellite that a command line asks for.
pub data Model { surfaces: List<Surface>, has_tank: Bool, allowed: Allowance }

// Reads `SURFACES RELATIVE_ALLOWANCE tank|empty`. Returns none for anything else.
pub fn Model.parse(args: [Setting]) -> Model? {
  [count_text, relative_text, contents] = args else return none
  (count, relative) = (try count_text.to_int(), try relative_text.to_float())
  if count < 1 or (contents != "tank" and contents != "empty") { return none }

  has_tank = contents == "tank"
  surfaces = satellite.mesh(count, has_tank)
  allowed = unsafe_allowance(surfaces, relative)
  Model { surfaces, has_tank, allowed }
}

pub fn Model.positions(self) -> List<Position> { @surfaces.map(surface => surface.position()) }

pub fn Model.pack(self) -> Operator fails TableError {
  (surfaces, has_tank) = (@surfaces[..], @has_tank)
  heat_matrix.compress(
    @positions(),
    @allowed,
    (a, b) => satellite.exchange_area(surfaces[a], surfaces[b], has_tank),
  )
}

pub fn Model.kelvins(self) -> List<F64> {
  @surfaces.map(surface => surface.part.kelvin + 10.0 * surface.center[2])
}

// The same with a cold stage, which makes `net_flows` take a second product.
pub fn Model.cooled_kelvins(self) -> List<F64> {
  var kelvins = @kelvins()
  (kelvins[0], kelvins[1]) = (4.0, 5.0)
  kelvins
}

pub fn median_time<E>(work: fn() fails E) -> Duration fails E {
  times = List.filled_by(21, _ => {
    start = Clock.monotonic()
    work()
    Clock.monotonic() - start
  })

  times.sorted()[times.size / 2]
}
