# heat_matrix

A Stet package that compresses a table of radiant heat exchange, and calculates net heat flows
directly from the packed form. A satellite of 100,000 surfaces has a table of 81 GB. Within 1%, it
packs into 93 to 260 MB, and a set of flows takes 9 to 17 ms, or twice that with a cold stage.

## Using it
Add it to your project with `stet add PATH_TO_THIS_FOLDER thermal/heat_matrix`.

```stet
import thermal/heat_matrix { Allowance, Position }

fn main() {
  // 2,000 small surfaces along a boom, of which the first is warm.
  positions = List.filled_by(2000, i => Position { x: F64(i) / 100.0, y: 0.0, z: 0.0 })
  kelvins = List.filled_by(2000, i => if i == 0 { 350.0 } else { 280.0 })

  // Each exchange has to be within 1%, or within 1e-15 m² if that's more.
  allowance = Allowance { relative: 0.01, absolute: 1e-15 }
  operator = heat_matrix.compress(positions, allowance, (a, b) => 1e-5 / F64(b - a).powi(2))

  nanowatts = operator.net_flows(kelvins)
  Console.print("the first gains {nanowatts[0]} nW, and together they gain {nanowatts.sum()}")
  microwatts = operator.net_flows_in(kelvins, unit: 1000)
  Console.print("to a whole microwatt, the first gains {microwatts[0]}")
  Console.print("{operator.breakdown()}")
}
```

| Call | What it does |
|-|-|
| `compress(positions, allowance, exchange)` | Packs the table, on all cores. It calls `exchange(a, b)` once for each pair with `a < b`, for their exchange area in m² (for black surfaces, a's area times its view factor to b). The table can be calculated on demand, since each core only holds 4 MB of it at a time, or 8 MB if `relative` is under 0.1%. |
| `operator.net_flows(kelvins)` | Returns the whole nanowatts that each surface gains. For surface a, that's the sum over b of `exchange(a, b) × σ × (Tb⁴ − Ta⁴)`. |
| `operator.net_flows_in(kelvins, unit)` | Returns the same flows in a unit of so many nanowatts, such as 1,000 for microwatts or 1,000,000 for milliwatts. It can be any whole number from 1 up. |
| `operator.exchange(a, b)` | Unpacks one exchange area. It's for inspection, and is slow beside `net_flows`. |
| `operator.breakdown()` | Counts the bytes of entries, patterns, headers and data for each surface. |
| `operator.surface_count()` | Returns the number of surfaces. |

`compress` fails with a `TableError`, and `net_flows` with a `FlowError`, which names the bad input.
`net_flows_in` fails with `UnitError.bad_unit(unit)` if the unit is below 1, before it looks at the
temperatures. Otherwise it fails just as `net_flows` does, so a coarse unit doesn't allow more heat.

**A bad exchange** is one that's negative, above 10 km² or not a number. `compress` stops soon after it
meets one. It asks for the table in *tiles* of up to 1,024 surfaces by 1,024, and goes on for at most
32 more of those, or a quarter as many as it has done if that's more. Of several bad pairs it names
one, which is the same in every run and on any number of cores.

**Fill in the side with the lower number first.** Your closure is never called with `a > b`, so a
table that's filled in only on that other side packs as zeros, with no error.

**Temperatures** are from 0 to 10,000 K. Any other is refused with `bad_temperature`, which names the
lowest numbered such surface. That's so even if nothing sees it, or if all the temperatures are equal.
A `wrong_count` of temperatures is reported before that, and `too_much_heat` after it.

**Choosing an allowance.** `relative` is from 0 to below 1, and `absolute` is at least 1e-21 m². An
exchange under `absolute` may be dropped, so for any mix of sizes, take

    absolute = relative × the smallest surface's area / (20 × the number of surfaces)

Each surface's total exchange is then within 1.1 × `relative` of its true total. That's because the
absolute parts of all its pairs add up to less than a tenth of `relative` times that total, so long as
the total is at least half the smallest area. In a closed model of black surfaces, each total is the
surface's own area.

The rule stops working in three places:
- **A total that's under half the smallest area,** as it can be if a small surface is shiny, or mostly
  sees itself or space that isn't a surface. In place of the smallest area, use twice a number that no
  total is below. A total of zero doesn't count, since it stays zero.
- **An `absolute` below 1e-21 m²,** which is refused. At 1% and 100,000 surfaces, that takes a surface
  of under 2e-13 m². If you use 1e-21 instead, the promise only covers totals of at least 1e-20 m² ×
  the number of surfaces / `relative`. With a `relative` of 0, it covers none.
- **A net flow isn't a total.** It can be off by a larger share if gains and losses nearly cancel, or
  if it comes through a faint exchange with something as hot as the Sun. With any allowance, a flow is
  off by at most the sum, over the other surfaces, of that pair's allowance times `σ × |Tb⁴ − Ta⁴|`,
  plus the rounding below.

A small surface costs bytes throughout the table, since the others' faint exchanges are then kept too.
That levels off once `absolute` is below nearly all of them. It can cost much more than here if most
exchanges are faint, but not zero. These are for the demo's satellite with its tank, at 1%.

| Surfaces | By the rule | With a sensor of 0.1 mm² | With one of 1 µm² |
|-:|-:|-:|-:|
| 3,171 | 2.9 MB | 3.2 MB | 3.2 MB |
| 30,335 | 53 MB | 60 MB | 61 MB |
| 100,567 | 273 MB | 317 MB | 320 MB |

**Making it fast.** Most of `compress`'s time is spent in `exchange`, so keep that short. It does
best as plain arithmetic on two items of a list, which the compiler can turn into vector code.

**Rounding.** Take a surface's exact flow through the packed table, with σ as 56.70374419 nW for each
m² and K⁴. The flow that you get is within 1 nW of that, plus a margin for each other surface:

    exchange(a, b) × (1 nW/m² + σT⁴ / 1,000,000), where T is the warmer of a and b

No third surface comes into it, so a cold stage can share a model with the Sun.

The margin for each m² is also never more than about 2⁻³⁰ of the difference in σT⁴ between the
hottest surface and the coldest. So a model of nearly equal temperatures gets much closer flows.

**What that costs.** Leave aside the lowest temperature, such as that of space. If the hottest surface
has at most 5.5 times the lowest that's left, `net_flows` multiplies by the table once. Otherwise it
does so twice, and takes about twice as long.

**Rounding to your unit.** `net_flows_in` starts from the whole nanowatts that `net_flows` returns.
1. It divides each by the unit, and rounds to the nearest whole number. A half goes away from zero.
   If these sum to zero, they're your flows.
2. If they sum to k above zero, they'd make heat. So k of the flows that were rounded up are rounded
   down instead. They're the k that were closest to a half, and the lowest numbered of any that tie.
   If the sum is k below zero, k that were rounded down are rounded up, and are chosen in the same way.

So with a unit of 1,000, flows of 300, 400 and −700 nW come as 0, 1 and −1, and not as 0, 0 and −1.
Step 2 moves a few flows of most large models, and two equal flows can then differ by one. Every
flow is still less than one unit from the same flow in nanowatts, which adds to the margin above. A
zero stays zero, and a gain never becomes a loss or the reverse.

A unit of 1 changes nothing. Any other usually adds 5 to 10 ns for each surface, which is under a
tenth of the satellite's time. The worst that was found took 1.9 times as long, with an almost empty
table, a huge unit and thousands of flows that tie.

**Limits.** The packed exchanges can add up to 10 km², and the surfaces that gain heat can gain 4.6 GW
in all. `compress` takes up to 2²⁸ surfaces, and panics if it's given more.

## Saving and loading
Pack once, and save the operator. The package touches no files, so you pass it the writing:

```stet
io.save_with("boom.heat", write => operator.save("bus rev C", write))
```

Another run loads it, with the positions that it was packed for:

```stet
import io
import thermal/heat_matrix { Position }

fn main() {
  positions = List.filled_by(2000, i => Position { x: F64(i) / 100.0, y: 0.0, z: 0.0 })
  var pieces = io.reader("boom.heat")
  operator = heat_matrix.load(positions, () => pieces.next())

  kelvins = List.filled_by(2000, i => if i == 0 { 350.0 } else { 280.0 })
  Console.print("the first gains {operator.net_flows(kelvins)[0]} nW")
}
```

| Call | What it does |
|-|-|
| `operator.save(label, write)` | Hands the bytes to `write`, a piece at a time. They number at most the breakdown's total plus 2,048, and are the same in any run. The label can be left out. One of over 1,000 bytes fails with a `SaveError`, before anything is written. |
| `load(positions, read)` | Calls `read` for pieces of any size, until it returns none. The operator answers exactly as the saved one did, and is as fast. The positions have to be the very same, in the same order, though zero and minus zero count as one. |
| `load_without_positions(read)` | The same, for a mesh that has been rounded since. Nothing then stops a stale table from giving believable wrong flows. |
| `read_header(start)` | Returns the `surface_count`, `allowance` and `label`, from the first 2,048 bytes (`max_header_bytes`), or all if there are fewer. It doesn't check the table that follows. |

If `write` or `read` fails, the call stops and fails in the same way. Bytes are refused with a
`LoadError`:

| Error | What it means |
|-|-|
| `not_an_operator` | They're some other kind of file. |
| `later_version(found, latest)` | A later version of this package saved them. |
| `damaged` | They're cut short, changed or followed by more, or were made by hand and break a rule. |
| `different_mesh(saved, given)` | They're sound, but were packed for other positions. It gives the numbers of surfaces and of positions, which are equal if a position moved or their order changed. |

**Bytes from others.** Loading checks every entry, so whatever loads keeps every rule and limit of a
freshly packed operator. The exception is the allowance, which only the true table could show. The
checksums only catch accidents, so you have the sender's word that it's the right table.
Only the positions are compared, so use the label to tell that a coating has changed.
[FORMAT.md](FORMAT.md) gives the layout and the checksums, for another program to check a file.

**What it costs.** These are for the demo's satellite, on four cores with AVX-512 that pack about
twice as fast as those in the next table. Saving includes syncing the file, and loading reads it from
the system's cache. Peak memory is the whole program's.

| Surfaces | Model | Allowance | File | `compress` | `save` | `load` | Peak to pack | To pack and save | To load |
|-:|-|-:|-:|-:|-:|-:|-:|-:|-:|
| 100,567 | tank | 1% | 238 MB | 2.8 s | 0.2 s | 0.6 s | 324 MB | 324 MB | 316 MB |
| 100,454 | empty | 1% | 90 MB | 2.7 s | 0.05 s | 0.5 s | 137 MB | 136 MB | 127 MB |
| 100,454 | empty | 0.01% | 270 MB | 4.9 s | 0.2 s | 1.3 s | 367 MB | 367 MB | 322 MB |

## The demo
demo/main.stet packs the inside of a satellite, which is a box around a fuel tank, and prints where
its heat goes. demo/benchmark.stet times the same model at any size. demo/transient.stet packs a
box with two tanks and one finely meshed wall, and steps its temperatures on 500 times, in 5.8 s.
demo/fingerprint.stet prints a digest of an operator's answers, to compare runs or builds.
demo/keep.stet saves the satellite to a file or loads it, and times that. demo/refusal.stet times how
long a bad exchange takes to refuse.

    stet build demo/main.stet -o tmp/demo && tmp/demo
    stet build demo/benchmark.stet -o tmp/benchmark && tmp/benchmark 30000 0.01 tank
    stet build demo/transient.stet -o tmp/transient && tmp/transient
    stet build demo/keep.stet -o tmp/keep && tmp/keep save tmp/bay.heat 100000 0.01 tank
    tmp/keep load tmp/bay.heat 100000 0.01 tank

These were measured on four cores with AVX-512. The full table has 8 bytes for each entry, in both
halves. The edges of a tank's shadows aren't smooth, so they take most of the space. Here and under
"Saving and loading", `absolute` is a tenth of `relative` times an average entry. That saves about 5%
of the satellite's bytes, but isn't safe for a small surface, so follow "Choosing an allowance".

| Surfaces | Model | Allowance | Full table | Packed | Peak memory | `compress` | `net_flows` |
|-:|-|-:|-:|-:|-:|-:|-:|
| 30,335 | tank | 1% | 7.4 GB | 50 MB | 84 MB | 0.7 s | 4 ms |
| 50,507 | two tanks | 1% | 20 GB | 120 MB | 180 MB | 1.7 s | 8 ms |
| 100,567 | tank | 1% | 81 GB | 260 MB | 322 MB | 5.4 s | 17 ms |
| 100,454 | empty | 1% | 81 GB | 93 MB | 134 MB | 5.4 s | 9 ms |
| 100,454 | empty | 0.01% | 81 GB | 273 MB | 366 MB | 8.4 s | 21 ms |
| 200,686 | empty | 1% | 322 GB | 245 MB | 329 MB | 24 s | 23 ms |

`compress` checks every entry, so its time grows with the square of the number of surfaces. With
AVX-512 turned off, `net_flows` takes about half as long again. Its times here are for one product,
and the benchmark also times a model that needs two.

## How it works
1. Surfaces are sorted by the flat panel that they lie on (panels.stet), and then by position, into
   patches of up to 1,024 and leaves of 16 (grouping.stet).
2. Only one half of the table is stored, as a tile for each pair of patches (format.stet). A core
   asks for one tile at a time (sheet.stet), and decides how to store it (packing.stet). The
   tiles are packed in rounds, so that a bad exchange can stop the work (heat_matrix.stet).
3. Distant leaves in full view of each other are gathered into large blocks (cover.stet), and so are
   those whose zeros are regular, as on a panel with two faces (zeros.stet). A block is tried as a
   few rounded row and column patterns (patterns.stet), and is split if that fails its error check.
4. A distant leaf that's left over, as on a shadow's edge, is tried as a mask over one row pattern
   and one column pattern (shading.stet).
5. A leaf that's nearby or still fails keeps individually rounded entries, with as many bits as it
   takes to pass (entries.stet).
6. The finished tile is unpacked again (unpacking.stet), and every entry is checked against the true
   one (audit.stet). If any misses, the tile is stored again in whole quanta of 2⁻⁷² m², which is
   finer than any allowance and takes up to 12 bytes an entry. No table is known to need that.
7. `net_flows` rounds the temperatures' fourth powers to 2³⁰ levels between the coldest and the
   hottest, or to 2⁶⁰ if they're far apart (thermal.stet). A product takes 30 bits of each level.
8. The product with the packed table is exact integer arithmetic. It's shared among the cores
   (product.stet), and done a layer of a tile at a time (passes.stet), with dot products of bytes
   (kernels.stet). If there are two products, they're joined exactly, in 192 bits (wide.stet).
9. The flows' running total is rounded, so that no heat is made or lost (thermal.stet).
   `net_flows_in` then rounds those nanowatts to your unit (units.stet).
10. A save has the slots and the blocks (encoding.stet) and a digest of the positions (header.stet),
    in sections with checksums (sections.stet). Loading checks the tiles as step 6 does, apart from
    the allowance, and works out the rest again (saving.stet).

## What's proved, and what isn't
The claims are on `compress`, `exchange`, `net_flows` and `net_flows_in` in heat_matrix.stet, and on
loading in saving.stet. The longer steps are in proofs/.

**Proved,** of every operator that's packed or loaded, whatever bytes it came from:
- `exchange(a, b)` is exactly `exchange(b, a)`, and never panics for two of the operator's surfaces.
- Every surface has exactly one place in the packed table.
- Equal temperatures, from 0 to 10,000 K, are accepted and produce no flow.
- Given one temperature for each surface, `net_flows` refuses any that's negative, above 10,000 K or
  not a number, and names the lowest numbered such surface.
- `net_flows` and `save` never panic, unless your `write` does.

**Proved,** whenever `net_flows` returns flows, at any spread of temperatures:
- There's one for each surface, and they sum to exactly zero. No check at run time is behind that.
- A surface that sees only surfaces at its own temperature has a flow of exactly zero.
- The coldest surface never loses heat.

**How accurate the flows are is only partly proved.** `net_flows` first rounds each temperature's
fourth power to a whole number, called its *level*. From there on, this is proved:
- The flows are those of the very table that `exchange` reports. Each is worked out exactly, as the
  sum of its surface's exchanges times the differences in level.
- The last rounding, to whole nanowatts, moves each flow by at most one, and never turns a gain into
  a loss or the reverse.
- A surface at the highest level never gains heat.

It's only tested that each temperature gets the right level, that the levels are fine enough, and that
one is worth the right number of nanowatts. Rounding to levels can move a flow by much more than a
nanowatt, up to the margin under "Rounding" above.

**Proved** of `net_flows_in`, for every operator and unit:
- It never panics. It refuses a unit below 1 with an error that gives it, whatever the temperatures.
  With any other unit, it returns flows exactly when `net_flows` does.
- There's one for each surface, and they sum to exactly zero.
- Each is less than one unit from the same flow in nanowatts, and is zero or has the same sign. A unit
  of 1 gives exactly the same flows.
- If the nearest whole numbers sum to zero, you get those, with a half going away from zero. Otherwise
  as few of them as possible are moved, each by one. Which ones move is only tested.

**Checked on every call, by a check that's proved:**
- Every exchange is within the allowance, none is negative, and a zero stays exactly zero.
  `compress` reads each tile back and compares it with what your closure answered, as F64s. If an
  entry misses, it stores the tile again at the finest precision (*whole quanta*), and panics if that
  misses too. So it never returns an operator that breaks the allowance.
- Whatever loads has no negative exchange and none between a surface and itself, and is within the
  limits of 10 km² and 2²⁸ surfaces. No block has more wide patterns than it has planes for. If it's
  loaded with positions, it has one surface for each.

**Proved of the code:**
- Nothing overflows by accident, divides by zero or indexes out of range, and the recursions that
  split groups and blocks come to an end. That they fit on the stack isn't proved.
- No bytes make `load`, `load_without_positions` or `read_header` panic.
- Packing a tile comes to an end, and only panics if the tile misses the allowance in whole quanta.
- The package has two other calls of `panic`, which aren't proved to be out of reach. One is where
  `compress` names a bad exchange, and the other is where `breakdown` adds up its bytes.

`stet add` still counts over 100 unproved guards, since it only tries a quick check. The `must` line
in demo/boom.stet has `stet prove` prove them here.

**Where all the proofs stop.** They take the standard library at its word, as on sorting and parallel
loops. `compress`, `save` and the two ways to load each take a closure, and are proved here just for
the closures that this project passes them. If your program has claims of its own, its `stet prove`
proves much of the package again, which takes a few minutes the first time.

**Your program can prove `claim never panics`** of a function that calls `net_flows`, `net_flows_in`,
`save`, `load`, `load_without_positions` or `read_header`, so long as its own closures don't panic. It
can for `exchange` too, once it has tested that both surfaces are below `surface_count()`. It can't for
`compress` or `breakdown`, because of the recursions and the calls of `panic` above. So call those from
a function that has no such claim, and the program can be released. slow/importer.sh tests these proofs
from an empty cache, along with claims on the flows of a program that packs and one that loads.

**Only tested:**
- That whole quanta meet every allowance. That's tested at the tightest, on floats of every size.
- That a valid table is accepted, and that its tiles pass their check the first time. That's tested
  on the satellite, and on smooth, noisy, shadowed, two-sided and spiked tables, with peaks that are
  close to the absolute allowance or to a power of two.
- That unequal temperatures are accepted, that a bad table is refused, and the errors' words.
- That every flow is within its margin, and that the hottest surface never gains heat. That's tested
  against exact sums in big integers, on drawn temperatures up to a million times apart.
- That temperatures which `net_flows` refuses get the very same error in a unit.
- That the rule for `absolute` keeps each surface's total exchange. That's tested on a sensor in the
  satellite, and on drawn surfaces whose sizes are up to 2³⁰ apart.
- That an ordinary model takes only one product.
- That each pair is asked for exactly once, with the lower number first.
- That packing stops soon after a bad exchange, and names the same pair on 1, 2, 3, 4 and 16 cores
  (test/refusal.sh).
- That an operator and its flows, in nanowatts and in microwatts, are the same on 1, 2, 3, 4 and 16
  cores (test/cores.sh).
- That a save is accepted, and loads as the very same operator. That's tested on awkward tables, on
  the satellite across runs and cores (test/saved_satellite.sh), and on a sample of version 1.
- That damage, a later version and a moved position are refused, each with its own error. That's
  tested on every shorter beginning of a small save, and with each of its bits flipped.
- The limits on a save's size and label, and that your own failures come back to you.
- That bytes which promise more than they hold don't get the memory.
- The breakdown, which leaves out the allocator's overhead and the Operator's own record. That record
  has the allowance and the positions' digest.
- How well tables compress.

Time and peak memory were measured by hand.
