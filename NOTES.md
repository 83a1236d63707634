# Notes

## Open questions
- **What can be bought?** The spec doesn't say. The sheet may list the shop's sizes. If it doesn't,
  shims are taken to come in every multiple of 0.05 mm, and the shopping list says so.
- **What if some valve can't be put in tolerance?** The plan first solves as many valves as it can,
  and only then counts purchases. An unsolved valve keeps its shim, since its gap can't be measured
  again without one.
- **Which gaps are "worth measuring again"?** Those whose gauges don't give a range, and those where
  a closer reading of that one gap could give a better plan.
- **Do all shims have the same diameter?** They're taken to. An engine with two diameters needs a
  sheet for each.

## Rules that must always hold
1. No physical shim is put in two valves.
2. A shim is accepted only if every gap that it could leave is within tolerance.
3. I'm never told to buy more shims than I need, or a size that the shop doesn't sell.
4. Among the plans with that few purchases, mine disturbs the fewest valves.
5. A valve that can't be put in tolerance is reported, and its shim stays where it is.
6. Mixing inches and millimeters never changes a measurement, and a printed gap is never narrower
   than the real range.
