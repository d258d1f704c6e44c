#!/bin/sh
# A program that adds the package has to be able to prove a claim that relies on it. That proves
# most of the package again, which takes minutes, and can fail where the package's own proofs pass.
set -e
package=$PWD
work=$(mktemp -d)
trap 'rm -rf "$work"' EXIT

# A proof that's cached on this machine would hide one that a fresh search can't find.
export STET_CACHE="$work/cache"
mkdir "$work/importer"
cd "$work/importer"
stet new . tool empty > /dev/null
stet add "$package" thermal/heat_matrix

cat > src/main.stet <<'END'
import thermal/heat_matrix { Allowance, FlowError, Operator, Position }

fn flows(operator: Operator, kelvins: [F64]) -> List<Int> fails FlowError {
  claim if succeeds { result.sum() == 0 }

  operator.net_flows(kelvins)
}

fn microwatts(operator: Operator, kelvins: [F64]) -> List<Int> {
  claim if succeeds { result.sum() == 0 }

  operator.net_flows_in(kelvins, 1000)
}

fn main() {
  positions = List.filled_by(2000, i => Position { x: F64(i) / 100.0, y: 0.0, z: 0.0 })
  kelvins = List.filled_by(2000, i => if i == 0 { 350.0 } else { 280.0 })
  allowance = Allowance { relative: 0.01, absolute: 1e-15 }
  operator = heat_matrix.compress(positions, allowance, (a, b) => 1e-5 / F64(b - a).powi(2))
  Console.print("{flows(operator, kelvins)[0]} {microwatts(operator, kelvins)[0]}")
}
END

stet prove

# The same for a program that only loads its operator, and never packs one.
export STET_CACHE="$work/second_cache"
rm -rf proofs/found
cat > src/main.stet <<'END'
import io
import thermal/heat_matrix { Position }

fn flows(file: Path, positions: [Position], kelvins: [F64]) -> List<Int> {
  claim if succeeds { result.size == positions.size and result.sum() == 0 }

  var pieces = io.reader(file)
  heat_matrix.load(positions, () => pieces.next()).net_flows(kelvins)
}

fn main() {
  positions = List.filled_by(2000, i => Position { x: F64(i) / 100.0, y: 0.0, z: 0.0 })
  kelvins = List.filled_by(2000, i => if i == 0 { 350.0 } else { 280.0 })
  Console.print("{flows("boom.heat", positions, kelvins)[0]}")
}
END

stet needs src/main.stet --fix
stet prove

# A program has to be able to prove the same of each call that README.md says never panics, or it
# can't be released.
export STET_CACHE="$work/third_cache"
rm -rf proofs/found
cat > src/main.stet <<'END'
import io
import streams
import thermal/heat_matrix { Operator, Position }

fn flows(operator: Operator, kelvins: [F64]) -> List<Int> {
  claim never panics

  operator.net_flows(kelvins)
}

fn microwatts(operator: Operator, kelvins: [F64]) -> List<Int> {
  claim never panics

  operator.net_flows_in(kelvins, 1000)
}

fn loaded(bytes: [u8], positions: [Position]) -> Operator {
  claim never panics

  var at: Size = 0
  heat_matrix.load(positions, () => streams.next_from(bytes, edit at))
}

fn first_exchange(operator: Operator) -> F64 {
  claim never panics

  if operator.surface_count() < 2 { 0.0 } else { operator.exchange(0, 1) }
}

fn any_exchange(operator: Operator, a: Size, b: Size) -> F64? {
  claim never panics

  if max(a, b) < operator.surface_count() { operator.exchange(a, b) } else { none }
}

fn in_any_unit(operator: Operator, kelvins: [F64], unit: Int) -> List<Int> {
  claim never panics

  operator.net_flows_in(kelvins, unit)
}

fn saved_again(bytes: [u8]) -> List<u8> {
  claim never panics

  var at: Size = 0, again = List<u8>()
  operator = heat_matrix.load_without_positions(() => streams.next_from(bytes, edit at))
  operator.save(heat_matrix.read_header(bytes).label, piece => again.extend(piece))
  again
}

fn main() {
  positions = List.filled_by(2000, i => Position { x: F64(i) / 100.0, y: 0.0, z: 0.0 })
  kelvins = List.filled_by(2000, i => if i == 0 { 350.0 } else { 280.0 })
  bytes = io.read("boom.heat")
  operator = loaded(bytes, positions)
  Console.print("{flows(operator, kelvins)[0]} {microwatts(operator, kelvins)[0]}")
  Console.print("{first_exchange(operator)} {any_exchange(operator, 5, 3) else 0.0}")
  Console.print("{in_any_unit(operator, kelvins, 7)[0]} {saved_again(bytes).size}")
}
END

stet prove
