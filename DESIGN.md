# Design
This page is for someone who changes the package, or wants its measurements. README.md says what it
promises, and NOTES.md has the rules that must always hold.

## Where things are
- heat_matrix.stet and saving.stet have the public calls and their claims. compressing.stet,
  assembling.stet and flows.stet are parts of the same module, and do the work behind those calls.
- proofs/ has the longer lemmas, in a file for each module or part.
- Each file's tests are beside it. flows_in_units.tests and flow_errors.tests have no file of their
  own. The tests share the tables in helpers.tests, and the operators in heat_matrix.tests.
- example/ has the program to learn from, and demo/ has those that test and time the package.
- test/ has the scripts that run optimized builds. `.ci/run` runs them, with the proofs and the
  other tests.
- slow/importer.sh checks that a program which imports the package can prove its own claims, from an
  empty cache. It takes about five minutes and isn't in `.ci/run`, so run it after any change to the
  proofs. That includes `stet prove --prune`, which doesn't know what an importer needs.

## How it works
1. Surfaces are sorted by the flat panel that they lie on (panels.stet), and then by position, into
   patches of up to 1,024 and leaves of 16 (grouping.stet). Each then gets its *slot* in the table
   (slotting.stet).
2. Only one half of the table is stored, as a tile for each pair of patches (format.stet). A core
   asks for one tile at a time (sheet.stet), and decides how to store it (packing.stet). The tiles
   are packed in rounds, so that a bad exchange can stop the work (compressing.stet).
3. Distant leaves in full view of each other are gathered into large blocks (cover.stet), and so are
   those whose zeros are regular, as on a panel with two faces (zeros.stet). A block is tried as a
   few rounded row and column patterns (patterns.stet), and is split if that fails its error check.
4. A distant leaf that's left over, as on a shadow's edge, is tried as a mask over one row pattern
   and one column pattern (shading.stet).
5. A leaf that's nearby or still fails keeps individually rounded entries, with as many bits as it
   takes to pass (entries.stet).
6. The finished tile is unpacked again (unpacking.stet, quanta.stet), and every entry is checked
   against the true one (audit.stet). If any misses, the tile is stored again in whole quanta of
   2⁻⁷² m², which is finer than any allowance and takes up to 12 bytes an entry. No table is known
   to need that. allowance.stet says how much of the allowance each check uses.
7. `net_flows` rounds the temperatures' fourth powers to 2³⁰ levels between the coldest and the
   hottest, or to 2⁶⁰ if they're far apart (thermal.stet). A product takes 30 bits of each level.
8. The product with the packed table is exact integer arithmetic. It's shared among the cores
   (product.stet), and done a layer of a tile at a time (passes.stet), with dot products of bytes
   (kernels.stet). If there are two products, they're joined exactly, in 192 bits (flows.stet,
   wide.stet).
9. The flows' running total is rounded, so that no heat is made or lost (thermal.stet).
   `net_flows_in` then rounds those nanowatts to your unit (units.stet).
10. A save has the slots and the blocks (encoding.stet) and a digest of the positions (header.stet),
    in sections with checksums (sections.stet). Loading checks the tiles as step 6 does, apart from
    the allowance (saving.stet). It then works out the rest just as packing does (assembling.stet).

## The demos
Their arguments, allowances and output are kept the same from version to version, so that their
answers can be compared. Build one with a command such as `stet build demo/keep.stet -o tmp/keep`.

| Program | Its arguments | What it does |
|-|-|-|
| main | | Packs the inside of a satellite, which is a box around a fuel tank, and prints where its heat goes. |
| benchmark | `SURFACES RELATIVE_ALLOWANCE tank\|empty` | Times that model at any size, and checks a sample of its answers. |
| keep | `save\|load FILE`, and then the same | Saves that model to a file or loads it, and times that. |
| transient | `[SURFACES STEPS]` | Packs a box with two tanks and one finely meshed wall, and steps its temperatures on 500 times. |
| refusal | `FIRST END` | Times how long a bad exchange takes to refuse. |
| fingerprint | | Prints a digest of an operator's answers, to compare runs or builds. |
| boom | | Makes every call, so that its `must` line has `stet prove` prove all of the package's guards. |

## Measurements
These are from demo/keep.stet, on four cores with AVX-512, and each is the median of three runs.
Another such machine took twice as long to pack. The full table has 8 bytes for each entry, in both
halves. The edges of the tank's shadows aren't smooth, so they take most of the space.

| Surfaces | Model | Allowance | Full table | Packed | File | `compress` | `net_flows` | `save` | `load` | Peak to pack | Peak to load |
|-:|-|-:|-:|-:|-:|-:|-:|-:|-:|-:|-:|
| 30,335 | tank | 1% | 7.4 GB | 50 MB | 46 MB | 0.3 s | 2 ms | 0.03 s | 0.1 s | 85 MB | 72 MB |
| 100,567 | tank | 1% | 81 GB | 260 MB | 238 MB | 2.8 s | 9 ms | 0.1 s | 0.5 s | 327 MB | 316 MB |
| 100,454 | empty | 1% | 81 GB | 93 MB | 90 MB | 2.7 s | 6 ms | 0.05 s | 0.5 s | 137 MB | 127 MB |
| 100,454 | empty | 0.01% | 81 GB | 273 MB | 270 MB | 5.1 s | 11 ms | 0.1 s | 1.2 s | 367 MB | 322 MB |
| 200,686 | empty | 1% | 322 GB | 245 MB | 237 MB | 10 s | 11 ms | 0.1 s | 1.4 s | 331 MB | 317 MB |

Saving includes syncing the file, and loading reads it from the system's cache. Peak memory is the
whole program's, and saving adds nothing to it. demo/transient.stet packs its 50,507 surfaces into
120 MB in 0.8 s, and takes about 2 s for its 500 steps.

`compress` checks every entry, so its time grows with the square of the number of surfaces. The
times for `net_flows` are for one product, and a cold stage doubles them. With AVX-512 turned off,
it takes about half as long again.

A unit other than 1 usually adds 5 to 10 ns for each surface, which is under a tenth of the
satellite's time. The worst that was found took 1.9 times as long, with an almost empty table, a
huge unit and thousands of flows that tie.

### What the absolute part costs
Above, `absolute` is a tenth of `relative` times an average entry. That saves about 5% of the
satellite's bytes, but isn't safe for a small surface. These are its sizes with the tank, at 1%, by
README.md's rule. A small surface can cost much more than here if most exchanges are faint, but not
zero.

| Surfaces | By the rule | With a sensor of 0.1 mm² | With one of 1 µm² |
|-:|-:|-:|-:|
| 3,171 | 2.9 MB | 3.2 MB | 3.2 MB |
| 30,335 | 53 MB | 60 MB | 61 MB |
| 100,567 | 273 MB | 317 MB | 320 MB |
