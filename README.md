# heat_matrix

A Stet package that compresses a table of radiant heat exchange, and calculates net heat flows
directly from the packed form. A satellite of 100,000 surfaces has a table of 81 GB. Within 1%, it
packs into 94 to 426 MB, and a set of flows takes 16 to 59 ms.

## Using it
Add it to your project with `stet add PATH_TO_THIS_FOLDER thermal/heat_matrix`.

```stet
import thermal/heat_matrix { Allowance, Position }

fn main() {
  // 2,000 small surfaces along a boom, of which the first is warm.
  positions = List.filled_by(2000, i => Position { x: F64(i) / 100.0, y: 0.0, z: 0.0 })
  kelvins = List.filled_by(2000, i => if i == 0 { 350.0 } else { 280.0 })

  // Each exchange has to be within 1%, or within 1e-15 m² if that's more.
  allowance = Allowance { relative: 0.01, absolute: 1e-15 }
  operator = heat_matrix.compress(positions, allowance, (a, b) => 1e-5 / F64(b - a).powi(2))

  nanowatts = operator.net_flows(kelvins)
  Console.print("the first gains {nanowatts[0]} nW, and together they gain {nanowatts.sum()}")
  Console.print("{operator.breakdown()}")
}
```

| Call | What it does |
|-|-|
| `compress(positions, allowance, exchange)` | Packs the table, on all cores. It calls `exchange(a, b)` once for each pair with `a < b`, for their exchange area in m² (for black surfaces, a's area times its view factor to b). The table can be calculated on demand, since each core only holds 8 MB of it at a time. |
| `operator.net_flows(kelvins)` | Returns the whole nanowatts that each surface gains. For surface a, that's the sum over b of `exchange(a, b) × σ × (Tb⁴ − Ta⁴)`. |
| `operator.exchange(a, b)` | Unpacks one exchange area. It's for inspection, and is slow beside `net_flows`. |
| `operator.breakdown()` | Counts the bytes of entries, patterns, headers and data for each surface. |
| `operator.surface_count()` | Returns the number of surfaces. |

`compress` fails with a `TableError`, and `net_flows` with a `FlowError`, which names the bad input.

**Choosing an allowance.** `relative` is from 0 to below 1, and `absolute` is at least 1e-21 m². A
tenth of `relative` times an average entry is a good start for `absolute`. Exchanges that small may
be dropped, so keep it well under any that matter. A surface's flow is then off by at most the sum,
over the other surfaces, of that pair's allowance times `σ × |Tb⁴ − Ta⁴|`, plus the rounding below.

**Rounding and limits.** `net_flows` rounds the fourth powers to 2³⁰ levels between the coldest
surface and the hottest. From 0 to 400 K, a level is 1.4 µW for each m² of exchange. With the Sun as
a surface it's 60 mW, so add sunlight separately. Each flow is then rounded to within about a
nanowatt. The packed exchanges can add up to 10 km², and the flows to about 4.6 GW.

## The demo
demo/main.stet packs the inside of a satellite, which is a box around a fuel tank, and prints where
its heat goes. demo/benchmark.stet times the same model at any size.

    stet build demo/main.stet -o tmp/demo && tmp/demo
    stet build demo/benchmark.stet -o tmp/benchmark && tmp/benchmark 30000 0.01 tank

These were measured on four cores with AVX-512. The full table has 8 bytes for each entry, in both
halves. The edges of the tank's shadows aren't smooth, so they take most of the space.

| Surfaces | Model | Allowance | Full table | Packed | Peak memory | `compress` | `net_flows` |
|-:|-|-:|-:|-:|-:|-:|-:|
| 30,335 | tank | 1% | 7.4 GB | 84 MB | 142 MB | 1.9 s | 11 ms |
| 100,567 | tank | 1% | 81 GB | 426 MB | 528 MB | 18 s | 59 ms |
| 100,454 | empty | 1% | 81 GB | 94 MB | 165 MB | 11 s | 16 ms |
| 100,454 | empty | 0.01% | 81 GB | 285 MB | 383 MB | 14 s | 36 ms |
| 200,686 | empty | 1% | 322 GB | 255 MB | 387 MB | 43 s | 44 ms |

`compress` checks every entry, so its time grows with the square of the number of surfaces.

## How it works
1. Surfaces are sorted into nested groups by position, down to leaves of 32 (grouping.stet).
2. Only one half of the table is stored, in tiles of up to 1,024 by 1,024 (format.stet).
3. A block between distant groups is tried as a few rounded row and column patterns
   (patterns.stet). If that fails its error check, it's split in four (packing.stet).
4. A leaf's block that's nearby or still fails keeps individually rounded entries, with as many
   bytes as it takes to pass (entries.stet).
5. The product with the packed table is exact integer arithmetic (product.stet), and its running
   total is rounded, so that no heat is made or lost (thermal.stet).

## What's proved, and what isn't
**Proved,** for calls that return:
- `exchange(a, b)` is exactly `exchange(b, a)`.
- Equal temperatures, from 0 to 10¹² K, are accepted and produce no flow.
- Rounding flows that balance to nanowatts gives flows that balance, and leaves a zero as zero.
- Grouping gives every surface exactly one place in the order.

**Checked on every call:**
- The flows sum to exactly zero. `net_flows` would panic if the exact flows didn't balance before
  rounding, and it's proved that it never returns flows with another sum.
- Every entry is within the allowance, isn't negative, and is zero if the true one is. `compress`
  checks the rounded values before it writes their bytes.

**Only tested:**
- That those bytes read back within the allowance, on smooth, noisy, shadowed and spiked tables.
- That the flows are those of the packed table, against a plain sum over its entries.
- That the hottest surface never gains heat, and the coldest never loses any.
- The breakdown, which leaves out the Operator's own record and the allocator's overhead.
- That nothing overflows or panics, and how well tables compress.

Time and peak memory were measured by hand.
