# Notes

## Open questions
SPEC.md is a short brief, so these were decided here.

- **How soon is "soon" after a bad exchange?** Within 32 tiles, or a quarter of those done so far.
  Stopping sooner would keep cores waiting for each other while a sound table is packed. So a model of
  under about 7,000 surfaces may be asked for in full. Would the owner trade speed for a sooner stop?
- **Should the timed demos follow the rule for the absolute part?** They don't, so that their answers
  and bytes stay as they were. They and README.md say not to copy their allowance.
- **What does the error allowance apply to?** To each entry of the table, as a relative part and an
  absolute part, of which the larger counts. It isn't an average, and isn't a limit on the flows,
  though a limit on those follows from it.
- **What are the units?** Exchange areas are in square meters, temperatures in kelvins, and the
  integer flows in nanowatts, unless another unit is named. A positive flow heats its surface.
- **May a faster version round an exchange differently?** Yes, since only the allowance is promised.
  So flows can differ between versions, within the limit that follows from it.
- **What if the bytes are damaged and the mesh differs too?** That's damage. The positions are only
  compared once all the bytes have passed, so a stale table takes as long to refuse as to load.

## Rules that must always hold
1. The exchange between two surfaces is exactly the same in both directions.
2. No heat is made or lost: the net flows sum to exactly zero, in any unit.
3. Equal temperatures from 0 to 10,000 K are accepted and produce no flow, and a surface that sees
   only its own temperature has none.
4. Every packed exchange is within my allowance. A block that fails its check is split or stored
   more precisely.
5. Heat never runs from cold to hot: no packed exchange is negative, so the hottest surface never
   gains heat and the coldest never loses any.
6. The flows are those of the packed table, and the whole table is never held in memory.
7. The breakdown accounts for every byte of data that the operator keeps.
8. A valid table with a valid allowance is always packed, and never causes a panic.
9. Every flow in nanowatts is within README.md's margin of the packed table's exact flow, whatever
   the other surfaces' temperatures are.
10. What I load answers exactly as what I saved did, and saves as the same bytes.
11. No bytes make loading, or the operator that it returns, panic. Bytes that promise more than they
    hold don't get the memory that they ask for.
12. Whatever loads keeps every rule and limit of a freshly packed operator, apart from the allowance.
13. Bytes that are cut short, changed by accident or followed by more are refused, and never blamed
    on my mesh. Loading with positions refuses any but those that were packed, in their order.
14. Later versions go on loading the bytes that earlier ones saved.
15. A flow in my unit is less than one unit away from the same flow in nanowatts.
16. A unit of 1 gives exactly the flows in nanowatts.
17. No unit causes a panic.
18. README.md's rule for the absolute part keeps each surface's total exchange within 1.1 times the
    relative part of its true total, apart from where README.md says that the rule stops working.
19. A program that imports the package can prove that its calls for flows, exchanges and loading never
    panic, from a fresh start.

## Other rules
- A zero in the table stays exactly zero, whatever the allowance, so surfaces that can't see each
  other exchange nothing.
- With a relative part of 0.1% or more, an exchange in the last 0.02% below the absolute part isn't
  dropped.
- An operator doesn't depend on the number of cores, and nor do its flows.
- Renumbering the surfaces can change the rounding, within the allowance.
- The limit of 10 km² is on the packed table. So one that's within its allowance of the limit may be
  refused with `too_much_exchange`, as 9,999,000 m² is at 1%, and one that's as far over it may be
  packed.
- Past 4.6 GW in all, whether flows are refused with `too_much_heat` depends on how the surfaces are
  numbered. Any that are returned are as accurate as ever.
- If several exchanges are bad, the pair that the error names may not be the lowest.
- The breakdown counts a leaf that's stored as a shadow's mask as a block of patterns.
- No bytes at all count as a save that was cut short, so they're damage.
- An accident to the first bytes, which name the format and its version, is damage too. It isn't
  taken for another kind of file, or for a later version.
- Hand-made bytes that break a rule or a limit are refused as damage.
- An operator that's loaded without positions still belongs to the mesh that it was packed for, and
  is saved again as that mesh's.
