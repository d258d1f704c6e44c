# Reviews
The owner has since decided all eight of the questions below. Numbers 2, 6, 7 and 8 were mended, and
the rest stand as they are. README.md says what holds today.

## 2027-01-09: the whole package, with saving and units (e5e43bd)
**No bug was found.**

### What was tried
All of it was from a program that imports the package, in the optimized build.
- README.md's examples, a release of the first, and the errors' words.
- 2,650 drawn tables of up to 15,000 surfaces, in 15 textures and 7 layouts, with allowances from the
  tightest to the loosest. Each was saved, loaded and saved again. Sampled rows were within the
  allowance, and their flows were within the margin of exact fractions. Some 4,700 sets of flows in a
  unit matched a separate version of README.md's two steps.
- 600 of those again, on three cores and without AVX-512. They gave the same answers.
- The satellite of 30,335 surfaces with ten allowances, and in millimeters, turned, shuffled, with
  rounded positions and with the Sun as a surface. None took 2 s to pack.
- 20,000 saves that were changed by hand, with their checksums put right. Each was refused, or gave
  flows that balance and match its sampled rows. Saves of 16 MB that were made of tiny patches, empty
  layers or overlapping blocks loaded in under 1 s and 180 MB. A save that's empty, cut short or
  doubled was refused as damaged.

### For the owner to decide
README.md or NOTES.md names each of these gaps, but each could hurt a user.
1. **A flow in a unit isn't always the nearest, though the ticket says that it is.** Surfaces 0 and 1
   at 300 K each exchange 1 m² with surface 2 at 400 K. In watts they get [992, 992, −1984], where the
   nearest are [992, 992, −1985]. That keeps SPEC.md's sum of zero, and suits the simulator. It's less
   suited to reports. Ten like surfaces that each lose 0.46 mW are given as five of −1 and five of 0.
   On the satellite, about 445 of 30,335 flows in milliwatts aren't the nearest. With the Sun added,
   12,433 flows in watts aren't. Should reports have a call that doesn't balance?
2. **One surface far above 10,000 K spoils the other flows without warning, even if nothing sees it.**
   Two surfaces exchange 1 m², and a third exchanges nothing. At [4, 20, 10⁴] K the first gains
   9,058,083 nW, and at [4, 20, 10⁶] K it gains 0. At [300, 400, 10⁸] K it gains 0, and not 992 W. So a
   placeholder such as 1e30, or one temperature that has run away, can make other flows zero. Should
   temperatures that high be refused? Today the limit is 10⁷⁷ K.
3. **A table that's only filled in below its diagonal is packed as zeros.** With
   `(a, b) => if a > b { 1.0 } else { 0.0 }`, a pair at [300, 400] K gets [0, 0], with no error.
4. **A wrong table can load.** Three quarters of the saves that were changed by hand loaded. The
   ticket accepts that. `load` also only compares positions, so it can't tell that a coating has
   changed. That's left to the label.
5. **A unit's cost has no room left under the ticket's limit of twice.** With 200,000 to 400,000
   surfaces at 300 K, each seeing only one at 3 K, milliwatts took 1.7 to 1.8 times as long as
   nanowatts. Kilowatts took 1.8 to 2.03 times, so on a noisy machine that isn't clearly over.
   README.md gives 1.9 as the worst.

## 2027-01-09: a second look, where the first didn't go (78da629)
**No bug was found.**

### What was tried
- A reader written from FORMAT.md alone, on 400 saves with every kind of block. All 20 million
  exchanges were within the allowance, and every flow was within README.md's margins of exact fractions.
- The same 400 tables at 2678f3f and ebe212f, which are from before units, and in `--dev`, `--min` and
  `--no-avx512` builds on seven cores. The saved bytes and the flows were identical.
- 5,000 tables of extreme floats, with 2,000 exchanges sampled from each: positions from 5e-324 to
  1.7e308 or all in one place, exchanges that span 40 decades or are minus zero, and relative parts
  from 0 to just under 1. Three were refused, and could have been over 10 km².
- Known answers. Two hemispheres and two facing plates gave the textbook's heat at five allowances.
- Large inputs. A table that packs to 5.1 GB, and one of 1,050,000 surfaces, gave the same flows after
  being saved into a pipe and loaded from it.
- Files. Loading worked through a link and a byte at a time. With a file that kept being replaced or
  overwritten, each of 800 loads gave one whole table or said that it was damaged. A label that was too
  long left the old file as it was.
- 64 callers of one operator at once, eight packings at once, an operator packed from another's
  `exchange`, and calls after a packing was stopped by a time limit or by its closure's panic.
- A release of an importer that packs, saves and loads, with its own claims of balance, symmetry and
  no flow at equal temperatures.
- A unit's cost again, up to units of 10¹⁵. Of 90 timings, 89 were under 1.8 times that of nanowatts.
  The other was 2.3 and looked like noise, since the same case took 1.2 to 1.4 elsewhere. Item 5 stands.

Nothing was run on ARM, Windows, a Mac, JavaScript or Wasm.

### For the owner to decide
These are as well as the five above.

6. **An importer can't prove that its calls never panic,** though the package proves that of itself.
   Put `claim never panics` on a function that only calls `net_flows`, `net_flows_in`, `load` or, with
   its bounds tested, `exchange`. `stet prove --thorough` says that it isn't proved, which bars a
   release. It passes for `save` and `read_header`. `must not panic` is refused too, and so is
   demo/boom.stet if it's copied into an importer, for three guards in its own `main`. No panic was
   seen, and README.md doesn't promise these proofs. Should importers have them, or be told?
7. **A small surface can lose most of its heat without warning.** Take the demo's satellite for 3,000
   surfaces, at 1%, with the `absolute` that README.md suggests first (1.04e-9 m²). Add a sensor at
   (0.26, 0, 0) that faces along x, at 280 K. At 1 mm² it gains 240,646 nW, where the true table gives
   267,626. At 0.1 mm² it gains 870, and not 26,763. That's within the allowance, and README.md warns of
   it, but nothing says afterward what was dropped. Should an operator report that?
8. **One bad exchange can take as long to refuse as a whole table takes to pack.** The satellite of
   200,386 surfaces packs in 10 s. With surface 0 listed twice, and NaN for that pair, the error also
   takes 10 s. With a slow closure, such as a ray tracer, each such mistake costs a whole run, and only
   one is named. Should `compress` stop early, even if the pair that it names then varies between runs?
