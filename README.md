# heat_matrix

A thermal model records how strongly each of its surfaces exchanges radiant heat with every other,
and that table soon outgrows memory. This Stet package packs the table to within an error that you
allow, and calculates net heat flows directly from the packed form. A satellite of 100,000 surfaces
has a table of 81 GB. Within 1%, it packs into 93 to 260 MB, and a set of flows takes milliseconds.

[DESIGN.md](DESIGN.md) has the measurements and the inner workings, and [FORMAT.md](FORMAT.md) has
the layout of a saved table.

## An example
Add the package to your project with `stet add PATH_TO_THIS_FOLDER thermal/heat_matrix`. This
program packs a table into an *operator*, and asks that for the flows. To try it from this folder,
run `stet run example/main.stet`.

```stet
import thermal/heat_matrix { Allowance, Position }
import math { pi }

fn main() {
  // A black sphere with a radius of 1 m, seen from inside. Surface 0 is a sensor of 1 mm².
  (count, sphere) = (5000, 4.0 * pi)
  areas = List.filled_by(count, i => if i == 0 { 1e-6 } else { sphere / F64(count - 1) })
  positions = List.filled_by(count, i => {
    z = 1.0 - 2.0 * (F64(i) + 0.5) / F64(count)
    (ring, angle) = ((1.0 - z * z).sqrt(), 2.4 * F64(i))
    Position { x: ring * angle.cos(), y: ring * angle.sin(), z }
  })

  // Each exchange may be off by 1%. The absolute part is small enough for the smallest surface.
  (relative, smallest) = (0.01, areas.min() else panic("there are surfaces"))
  allowance = Allowance { relative, absolute: relative * smallest / (20.0 * F64(count)) }
  operator = heat_matrix.compress(positions, allowance, (a, b) => areas[a] * areas[b] / sphere)

  // The lower half is warmer than the upper half, where the sensor is.
  kelvins = positions.map(at => if at.z < 0.0 { 350.0 } else { 280.0 })
  nanowatts = operator.net_flows(kelvins)
  microwatts = operator.net_flows_in(kelvins, unit: 1000)
  Console.print("the sensor gains {nanowatts[0]} nW, or {microwatts[0]} µW")
  Console.print("the flows sum to {nanowatts.sum()}")
  Console.print("{operator.breakdown()}")
}
```

It prints:

```text
the sensor gains 251315 nW, or 251 µW
the flows sum to 0
entries         870,400 bytes in 3,382 blocks
patterns        433,792 bytes in 1,869 blocks
headers          35,772 bytes
surfaces        120,000 bytes
total         1,459,964 bytes
```

## Packing a table
`compress(positions, allowance, exchange)` packs the table on all cores. Surfaces are numbered by
their places in `positions`. It calls `exchange(a, b)` once for each pair with `a < b`, for their
exchange area in m². For black surfaces, that's a's area times its view factor to b. It never asks
with `a > b`, so **a table that's filled in only on that other side packs as zeros,** with no error.

The table can be calculated on demand, since each core only holds 4 MB of it at a time, or 8 MB if
`relative` is under 0.1%. Most of the time is spent in `exchange`, so keep that short. It does best
as plain arithmetic on two items of a list, which the compiler can turn into vector code.

`compress` takes up to 2²⁸ surfaces, and panics if it's given more. It fails with a `TableError`,
which is the first of these that applies.

| Error | What it means |
|-|-|
| `bad_allowance` | `relative` isn't from 0 to below 1, or `absolute` isn't finite and at least 1e-21 m². |
| `bad_position(surface)` | That surface's position isn't finite. |
| `bad_exchange(a, b)` | That pair's exchange is negative, above 10 km² or not a number. |
| `too_much_exchange` | The packed exchanges add up to more than 10 km². |

Packing stops soon after it meets a bad exchange. It asks for the table in *tiles* of up to 1,024
surfaces by 1,024, and goes on for at most 32 more, or a quarter as many as it has done if that's
more. So a model of under about 7,000 surfaces may be asked for in full. Of several bad pairs it
names one, which is the same in every run and on any number of cores.

The operator's `surface_count()` returns the number of surfaces, and `breakdown()` counts its bytes
of entries, patterns, headers and data for each surface. `exchange(a, b)` unpacks one exchange area.
That's for inspection, and is slow beside `net_flows`.

### Choosing an allowance
Each packed exchange is within `relative` times the true one, or within `absolute` if that's more. A
zero stays exactly zero. An exchange under `absolute` may be dropped, so for any mix of sizes, take

    absolute = relative × the smallest surface's area / (20 × the number of surfaces)

Each surface's total exchange is then within 1.1 × `relative` of its true total. That's because the
absolute parts of all its pairs add up to less than a tenth of `relative` times that total, so long
as the total is at least half the smallest area. In a closed model of black surfaces, each total is
the surface's own area.

The rule stops working in three places:
- **A total that's under half the smallest area,** as it can be if a small surface is shiny, or
  mostly sees itself or space that isn't a surface. In place of the smallest area, use twice a
  number that no total is below. A total of zero doesn't count, since it stays zero.
- **An `absolute` below 1e-21 m²,** which is refused. At 1% and 100,000 surfaces, that takes a
  surface of under 2e-13 m². If you use 1e-21 instead, the promise only covers totals of at least
  1e-20 m² × the number of surfaces / `relative`. With a `relative` of 0, it covers none.
- **A net flow isn't a total.** It can be off by a larger share if gains and losses nearly cancel,
  or if it comes through a faint exchange with something as hot as the Sun. With any allowance, a
  flow is off by at most the sum, over the other surfaces, of that pair's allowance times
  `σ × |Tb⁴ − Ta⁴|`, plus the rounding below.

A small surface costs bytes throughout the table, since the others' faint exchanges are then kept
too. That levels off once `absolute` is below nearly all of them. It costs most if many are faint,
but not zero. The programs in demo/ don't follow the rule, so don't copy their allowances.

## Calculating flows
`operator.net_flows(kelvins)` returns the whole nanowatts that each surface gains, so a loss is
negative. For surface a, that's the sum over b of `exchange(a, b) × σ × (Tb⁴ − Ta⁴)`. Neither the
operator nor its flows depend on the number of cores. The call fails with a `FlowError`, which is
the first of these that applies.

| Error | What it means |
|-|-|
| `wrong_count(given, needed)` | There isn't one temperature for each surface. |
| `bad_temperature(surface)` | This is the lowest numbered surface that isn't from 0 to 10,000 K. It's refused even if nothing sees it, or if all the temperatures are equal. |
| `too_much_heat` | The flows are too large to count. The surfaces that gain heat can always gain up to 4.6 GW in all. |

### Rounding
Take a surface's exact flow through the packed table, with σ as 56.70374419 nW for each m² and K⁴.
The flow that you get is within 1 nW of that, plus a margin for each other surface:

    exchange(a, b) × (1 nW/m² + σT⁴ / 1,000,000), where T is the warmer of a and b

No third surface comes into it, so a cold stage can share a model with the Sun. The margin for each
m² is also never more than about 2⁻³⁰ of the difference in σT⁴ between the hottest surface and the
coldest. So a model of nearly equal temperatures gets much closer flows.

A wide spread of temperatures takes longer. Leave aside the lowest, such as that of space. If the
hottest surface has at most 5.5 times the lowest that's left, `net_flows` multiplies by the table
once. Otherwise it does so twice, and takes about twice as long.

### Other units
`operator.net_flows_in(kelvins, unit)` returns the same flows in a unit of so many nanowatts, such
as 1,000 for microwatts. The unit can be any whole number from 1 up. One below 1 fails with
`UnitError.bad_unit(unit)`, before the temperatures are looked at. Otherwise the call fails just as
`net_flows` does, so a coarse unit doesn't allow more heat. It starts from the whole nanowatts.

1. It divides each by the unit, and rounds to the nearest whole number. A half goes away from zero.
   If these sum to zero, they're your flows.
2. If they sum to k above zero, they'd make heat. So k of the flows that were rounded up are rounded
   down instead. They're the k that were closest to a half, and the lowest numbered of any that tie.
   If the sum is k below zero, k that were rounded down are rounded up, and are chosen in the same
   way.

So with a unit of 1,000, flows of 300, 400 and −700 nW come as 0, 1 and −1, and not as 0, 0 and −1.
Step 2 moves a few flows of most large models, and two equal flows can then differ by one. Every
flow is still less than one unit from the same flow in nanowatts, which adds to the margin above. A
zero stays zero, and a gain never becomes a loss or the reverse. A unit of 1 changes nothing.

## Saving and loading
You can pack once, and load the operator in later runs. The package touches no files, so you pass it
the writing and the reading. With `import io`, these lines do that for the example.

```stet
io.save_with("sphere.heat", write => operator.save("rev C", write))

var pieces = io.reader("sphere.heat")
loaded = heat_matrix.load(positions, () => pieces.next())
```

| Call | What it does |
|-|-|
| `operator.save(label, write)` | Hands the bytes to `write`, a piece at a time. They number at most the breakdown's total plus 2,048, and are the same in any run. The label can be left out. One of over 1,000 bytes fails with a `SaveError`, before anything is written. |
| `load(positions, read)` | Calls `read` for pieces of any size, until it returns none. The operator answers exactly as the saved one did, and is as fast. The positions have to be the very same, in the same order, though zero and minus zero count as one. |
| `load_without_positions(read)` | The same, for a mesh that has been rounded since. Nothing then stops a stale table from giving believable wrong flows. |
| `read_header(start)` | Returns the `surface_count`, `allowance` and `label`, from the first 2,048 bytes (`max_header_bytes`), or all if there are fewer. It doesn't check the table that follows. |

If `write` or `read` fails, the call stops and fails in the same way. Bytes are refused with a
`LoadError`:

| Error | What it means |
|-|-|
| `not_an_operator` | They're some other kind of file. |
| `later_version(found, latest)` | A later version of this package saved them. |
| `damaged` | They're cut short, changed or followed by more, or were made by hand and break a rule. |
| `different_mesh(saved, given)` | They're sound, but were packed for other positions. It gives the numbers of surfaces and of positions, which are equal if a position moved or their order changed. |

Loading checks every entry, so bytes from others keep every rule and limit of a freshly packed
operator. The exception is the allowance, which only the true table could show. The checksums only
catch accidents, so you have the sender's word that it's the right table. Only the positions are
compared, so use the label to tell that a coating has changed.

## What's proved
The claims are on the public calls in heat_matrix.stet and saving.stet. Those on an operator hold
whether it was packed or loaded, whatever bytes it came from.

- **The table is symmetric.** `exchange(a, b)` is exactly `exchange(b, a)`, and every surface has
  exactly one place in the packed table.
- **No heat is made or lost.** Whenever flows are returned, in any unit, there's one for each
  surface, and they sum to exactly zero. No check at run time is behind that.
- **Equal temperatures produce no flow,** and are accepted from 0 to 10,000 K. A surface that sees
  only its own temperature has a flow of exactly zero, and the coldest surface never loses heat.
- **A bad temperature is refused.** Given one temperature for each surface, `net_flows` refuses any
  that's negative, above 10,000 K or not a number, and names the lowest numbered such surface.
- **The flows are accurate from their levels on.** `net_flows` first rounds each temperature's
  fourth power to a whole number, called its *level*. Each flow is then worked out exactly, from the
  differences in level and the very table that `exchange` reports. A surface at the highest level
  never gains heat. The last rounding moves each flow by at most a nanowatt, and never turns a gain
  into a loss or the reverse. The levels themselves are only tested.
- **A unit only rounds.** `net_flows_in` refuses a unit below 1 with an error that gives it, and
  otherwise returns flows exactly when `net_flows` does. Each is less than one unit from the same
  flow in nanowatts, and is zero or has the same sign. If the nearest whole numbers sum to zero, you
  get those. Otherwise as few as possible are moved, each by one.
- **Flows, saving and loading never panic,** unless your own closure does. Nor does `exchange`, for
  two of the operator's surfaces. Nothing in the package overflows by accident, divides by zero or
  indexes out of range. Packing a tile comes to an end, and so do the recursions that split groups
  and blocks.

Two rules are checked on every call, by a check that's proved.
- **Every exchange is within the allowance,** none is negative, and a zero stays exactly zero.
  `compress` reads each tile back and compares it with what your closure answered, as F64s. If an
  entry misses, it stores the tile again at the finest precision, and panics if that misses too.
- **Whatever loads is sound.** It has no negative exchange and none between a surface and itself,
  and is within the limits of 10 km² and 2²⁸ surfaces. No block has more wide patterns than it has
  planes for. If it's loaded with positions, it has one surface for each.

It isn't proved that the recursions fit on the stack, or that three calls of `panic` are out of
reach. They are the one above, one where `compress` names a bad exchange, and one where `breakdown`
adds up its bytes. The proofs take the standard library at its word, as on sorting and parallel
loops. The calls that take a closure are proved here just for the closures that this project passes
them. `stet add` counts over 100 unproved guards, since it only tries a quick check, but
`stet prove` proves them here.

**Your own program can prove `claim never panics`** of a function that calls `net_flows`,
`net_flows_in`, `save`, `load`, `load_without_positions` or `read_header`, so long as its own
closures don't panic. It can for `exchange` too, once it has tested that both surfaces are below
`surface_count()`. It can't for `compress` or `breakdown`, so call those from a function that has no
such claim, and the program can be released. If it has claims of its own, its `stet prove` proves
much of the package again, which takes a few minutes the first time.

## What's only tested
- **Packing.** Tests show that a valid table is accepted, that its tiles pass their check the first
  time, and that the finest precision meets every allowance. They use the satellite, and smooth,
  noisy, shadowed, two-sided and spiked tables. They also show that each pair is asked for once,
  that a bad table is refused and how soon, how well tables compress, and that the rule for
  `absolute` keeps each surface's total.
- **The flows' margin.** It's only tested that each temperature gets the right level, that the
  levels are fine enough, and that one is worth the right number of nanowatts. So the margin under
  "Rounding" is only tested, and so is the rule that the hottest surface never gains heat. Both are
  compared with exact sums in big integers, on drawn temperatures up to a million times apart.
- **The rest of the flows' rules.** Tests show that unequal temperatures are accepted, that an
  ordinary model takes one product, which flows a unit moves, and that a unit gives the same errors.
- **Saving.** Tests show that a save loads as the very same operator, as does a sample of version 1.
  They show that damage, a later version and a moved position each get their own error, and that
  bytes which promise more than they hold don't get the memory. They also cover the limits on a
  save's size and label, and that your own failures come back to you.
- **Cores.** An operator, its flows and the bad pair that's named are compared on 1, 2, 3, 4 and 16
  cores.
- **The errors' words and the breakdown.** The breakdown leaves out the allocator's overhead and the
  operator's own record, which has the allowance and a digest of the positions.

Time and peak memory were measured by hand.
