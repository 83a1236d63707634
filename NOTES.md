# Notes

## Open questions
- **What can be bought?** The spec doesn't say. The sheet may list the shop's sizes. If it doesn't,
  shims are taken to come in every multiple of 0.05 mm, and the shopping list says so if anything is
  bought or left unsolved.
- **What if some valve can't be put in tolerance?** The plan first solves as many valves as it can,
  and only then counts purchases. An unsolved valve keeps its shim, since its gap can't be measured
  again without one.
- **Which gaps are "worth measuring again"?** Those whose gauges don't give a range, and those where
  a closer reading of that one gap could give a better plan.
  - **Should two gaps be listed if it takes both to gain?** They aren't. With a clearance of
    0.10-0.20mm and a 2.72mm spare, a 2.75mm shim at 0.02-0.05mm and a 2.68mm one at 0.13-0.18mm
    need a purchase, and nothing is listed. Readings of 0.03-0.05mm and 0.15-0.18mm would save it.
  - **Is a range ever too narrow to be worth it?** None is taken to be, so the list may ask for
    0.1000-0.1016mm. The alternative is a least width, or a line that lists the mechanic's gauges.
- **Is it a mistake if inexact gauges overlap?** It's taken as a snug fit, so `go 0.13+-0.005mm no-go
  0.13+-0.005mm` is a gap of 0.125-0.135mm. The alternative is to have it measured again, as it is
  with exact gauges.
- **How large can an engine be?** A sheet may have 65,534 valves, but the time grows with about the
  cube of their number, and 1,000 already take about a minute. No real engine is near that.
- **Do all shims have the same diameter?** They're taken to. An engine with two diameters needs a
  sheet for each.

## Rules that must always hold
1. No physical shim is put in two valves.
2. A shim is accepted only if every gap that it could leave is within tolerance.
3. I'm never told to buy more shims than I need, or a size that the shop doesn't sell.
4. Among the plans with that few purchases, mine disturbs the fewest valves.
5. A valve that can't be put in tolerance is reported, and its shim stays where it is.
6. Mixing inches and millimeters never changes a measurement, and a printed gap is never narrower
   than the real range.
7. A reading within the range that I'm told to aim for gives the gain that I was promised.

## Other rules
- A gap is between the thickest gauge that went in and the thinnest that didn't. It may touch the
  limits of its clearance.
- If no gauge went in, the gap isn't taken to start at 0, since the shim may be holding the valve
  open. Write `go 0mm` if you know that it isn't.
- A valve with no `go`, no `no-go`, or a `go` that's sure to be at least as thick as a `no-go` is left
  unsolved and listed to measure again. The rest of the engine is still planned.
- The range that an unsolved valve needs has to hold all of a shim's own range, or its `within`. So
  2.64-2.67mm "isn't sold" by a shop whose 2.65mm is within 0.02mm.
- Doubt about a shim's thickness doesn't count while it stays in its own valve.
- The size to buy is the one that leaves the gap nearest the middle of its clearance, and the thinner
  of two that tie. Other ties between plans are settled arbitrarily, but the same way each time.
- A shim to buy is named by its size. If another shop line has that size with a wider `within`, the
  lists give the `within` that the plan counts on too, as in `2.65mm within 0.005mm`.
- Each gain in the list to measure again supposes that only that gap's reading changes, so the gains
  may not add up. A gain is only the first of these that changes: valves solved, purchases, swaps. So
  solving a valve may take a purchase, and saving a purchase may take more swaps. Of the readings
  that gain the most, the widest is named.
- A gap is printed in the unit of the thickest gauge that went in. Inches that don't come out even are
  rounded to 0.0001in: outward for a gap, and inward for a range to aim for, which is printed in
  millimeters if that leaves nothing. The plan itself uses no rounded number.
- A length is refused, and never rounded, if it's over 1000mm or needs more than nine decimal places
  in millimeters. So is a sheet with no valves, or more than 65,534.
- Names are single words, and can't contain `#`, which starts a comment.
- A line, and its comment, ends at any of Unicode's line breaks, such as a lone CR.
