# Reviews

## 2027-01-09: the whole package, with saving and units (e5e43bd)
**No bug was found.**

### What was tried
All of it was from a program that imports the package, in the optimized build.
- README.md's examples, a release of the first, and the errors' words.
- 2,650 drawn tables of up to 15,000 surfaces, in 15 textures and 7 layouts, with allowances from the
  tightest to the loosest. Each was saved, loaded and saved again. Sampled rows were within the
  allowance, and their flows were within the margin of exact fractions. Some 4,700 sets of flows in a
  unit matched a separate version of README.md's two steps.
- 600 of those again, on three cores and without AVX-512. They gave the same answers.
- The satellite of 30,335 surfaces with ten allowances, and in millimeters, turned, shuffled, with
  rounded positions and with the Sun as a surface. None took 2 s to pack.
- 20,000 saves that were changed by hand, with their checksums put right. Each was refused, or gave
  flows that balance and match its sampled rows. Saves of 16 MB that were made of tiny patches, empty
  layers or overlapping blocks loaded in under 1 s and 180 MB. A save that's empty, cut short or
  doubled was refused as damaged.

### For the owner to decide
README.md or NOTES.md names each of these gaps, but each could hurt a user.
1. **A flow in a unit isn't always the nearest, though the ticket says that it is.** Surfaces 0 and 1
   at 300 K each exchange 1 m² with surface 2 at 400 K. In watts they get [992, 992, −1984], where the
   nearest are [992, 992, −1985]. That keeps SPEC.md's sum of zero, and suits the simulator. It's less
   suited to reports. Ten like surfaces that each lose 0.46 mW are given as five of −1 and five of 0.
   On the satellite, about 445 of 30,335 flows in milliwatts aren't the nearest. With the Sun added,
   12,433 flows in watts aren't. Should reports have a call that doesn't balance?
2. **One surface far above 10,000 K spoils the other flows without warning, even if nothing sees it.**
   Two surfaces exchange 1 m², and a third exchanges nothing. At [4, 20, 10⁴] K the first gains
   9,058,083 nW, and at [4, 20, 10⁶] K it gains 0. At [300, 400, 10⁸] K it gains 0, and not 992 W. So a
   placeholder such as 1e30, or one temperature that has run away, can make other flows zero. Should
   temperatures that high be refused? Today the limit is 10⁷⁷ K.
3. **A table that's only filled in below its diagonal is packed as zeros.** With
   `(a, b) => if a > b { 1.0 } else { 0.0 }`, a pair at [300, 400] K gets [0, 0], with no error.
4. **A wrong table can load.** Three quarters of the saves that were changed by hand loaded. The
   ticket accepts that. `load` also only compares positions, so it can't tell that a coating has
   changed. That's left to the label.
5. **A unit's cost has no room left under the ticket's limit of twice.** With 200,000 to 400,000
   surfaces at 300 K, each seeing only one at 3 K, milliwatts took 1.7 to 1.8 times as long as
   nanowatts. Kilowatts took 1.8 to 2.03 times, so on a noisy machine that isn't clearly over.
   README.md gives 1.9 as the worst.
