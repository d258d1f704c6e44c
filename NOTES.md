# Notes
There are no open questions.

## Rules that must always hold
1. The exchange between two surfaces is exactly the same in both directions.
2. No heat is made or lost: the net flows sum to exactly zero, in any unit.
3. Equal temperatures from 0 to 10,000 K are accepted and produce no flow, and a surface that sees
   only its own temperature has none.
4. A valid table with a valid allowance is always packed, and every packed exchange is within that
   allowance. A block that fails its check is split or stored more precisely.
5. README.md's rule for the absolute part keeps each surface's total exchange within 1.1 times the
   relative part of its true total, apart from where README.md says that the rule stops working.
6. Heat never runs from cold to hot: no packed exchange is negative, so the hottest surface never
   gains heat and the coldest never loses any.
7. Every flow in nanowatts is within README.md's margin of the packed table's exact flow, whatever
   the other surfaces' temperatures are.
8. A flow in any unit is less than one unit away from the same flow in nanowatts, so a unit of 1 gives
   exactly that flow.
9. The whole table is never held in memory, and the breakdown accounts for every byte of data that the
   operator keeps.
10. No valid table, no unit and no bytes cause a panic, in loading or in the operator that's loaded. A
    program that imports the package can prove that of its calls for flows, exchanges and loading,
    from a fresh start.
11. What's loaded answers exactly as what was saved did, and saves as the same bytes. Later versions go
    on loading the bytes that earlier ones saved.
12. Whatever loads keeps every rule and limit of a freshly packed operator, apart from the allowance.
    Bytes that promise more than they hold don't get the memory that they ask for.
13. Bytes that are cut short, changed by accident or followed by more are refused, and never blamed
    on the mesh. Loading with positions refuses any but those that were packed, in their order.

## Other rules
- With a relative part of 0.1% or more, an exchange in the last 0.02% below the absolute part isn't
  dropped.
- Only the allowance is promised. So renumbering the surfaces can change how an exchange is rounded,
  and so can a later version. The flows then differ within the limit that follows from the allowance.
- The limit of 10 km² is on the packed table. So one that's within its allowance of the limit may be
  refused with `too_much_exchange`, as 9,999,000 m² is at 1%, and one that's as far over it may be
  packed.
- Past 4.6 GW in all, whether flows are refused with `too_much_heat` depends on how the surfaces are
  numbered. Any that are returned are as accurate as ever.
- If several exchanges are bad, the pair that the error names may not be the lowest.
- The breakdown counts a leaf that's stored as a shadow's mask as a block of patterns.
- An empty save is damage, and so is an accident to the first bytes, which name the format and its
  version. Neither is taken for another kind of file, or for a later version.
- The positions are only compared once all the bytes have passed, so a stale table takes as long to
  refuse as to load.
- An operator that's loaded without positions still belongs to the mesh that it was packed for, and
  is saved again as that mesh's.
