# Notes

## Rules that must always hold
1. No physical shim is put in two valves.
2. A shim is accepted only if every gap that it could leave is within tolerance.
3. I'm never told to buy more shims than I need, or a size that the shop doesn't sell. Among the
   plans with that few purchases, mine disturbs the fewest valves.
4. A valve that can't be put in tolerance is reported, and its shim stays where it is.
5. Mixing inches and millimeters never changes a measurement, and a printed gap is never narrower
   than the real range.
6. If a new reading of a gap, or the thickness of a good valve's shim, is one that was named, I get
   the gain that I was promised. Unless I was warned, it leaves no more scrap shims in.
7. The plan never moves a shim that I haven't read, and is safe whatever that shim turns out to be.
8. If a good valve's unread shim isn't listed, reading it alone couldn't have solved a valve or
   saved a purchase.
9. Every scrap shim is called scrap, in the swap list or under NOT SOLVED. It's never put in another
   valve, and I'm never told to leave its valve alone.
10. The shopping list never looks final while an unsolved valve's shim is unread.

## Other rules
These are the ones that neither SPEC.md nor README.md gives.

### The sheet
- A length is refused, and never rounded, if it's over 1000mm or needs more than nine decimal places
  in millimeters. So is a sheet with no valves, or more than 65,534.
- Names are single words, and can't contain `#`. A valve or a clearance may be named `scrap`, but a
  shim can only be marked `scrap` once.
- A line, and its comment, ends at any of Unicode's line breaks, such as a lone CR.
- All shims are taken to have the same diameter. An engine with two needs a sheet for each.

### Gaps
- A gap is between the thickest gauge that went in and the thinnest that didn't. It may touch the
  limits of its clearance.
- If no gauge went in, the gap isn't taken to start at 0, since the shim may be holding the valve
  open. Write `go 0mm` if you know that it isn't.
- A valve with no `go`, no `no-go`, or a `go` that's sure to be at least as thick as a `no-go` is
  left unsolved and listed to measure again. The rest of the engine is still planned.
- Inexact gauges that overlap are a snug fit, so `go 0.13+-0.005mm no-go 0.13+-0.005mm` is a gap of
  0.125-0.135mm.
- Doubt about a shim's thickness doesn't count while it stays in its own valve.

### The plan and the shopping list
- Replacing a scrap shim counts as a swap, and as a purchase if the new one is bought.
- A tie between plans that take out as much scrap is settled arbitrarily, but the same way each time.
- A shim to buy is named by its size. If another shop line has that size with a wider `within`, the
  lists give the `within` that the plan counts on too, as in `2.65mm within 0.005mm`.
- With no shop line, the shopping list says that it assumed steps of 0.05mm if anything is bought or
  left unsolved.
- The range that an unsolved valve needs has to hold all of a shim's own range, or its `within`. So
  2.64-2.67mm "isn't sold" by a shop whose 2.65mm is within 0.02mm. The words "aren't exact enough"
  go by the exact range, ends included.

### Measuring again and pulling
- Each gain supposes that nothing else changes, so the gains may not add up. Solving a valve may take
  a purchase, and saving a purchase may take more swaps.
- No range is too narrow to ask for, so the list may name 0.1000-0.1016mm.
- If an unread valve's gap is a wider range than its clearance, its line to measure again always
  asks for gauges within the clearance's width of each other, and it isn't listed to pull. Any other
  unread, unsolved valve is listed to pull if its gauges give a range.
- A valve is only to be measured "as closely as you can" if it has no other line to measure again.
  That goes by its exact range of changes.
- "Pull and read" is the last section of any sheet with an unread shim, and is in the sheet's order.
  If it lists any valve, even a good one, the shopping list says to read those shims first.
- If an unread scrap shim's gap is in tolerance, the change that it needs may go both ways, as in
  "0.00-0.02mm thinner or 0.00-0.05mm thicker".
- A good valve's thicknesses are listed thinnest first, and ranges that touch or overlap are one.
  They're all printed, even if a shop's fine steps make that dozens or millions.
- Only thicknesses that a sheet could have are counted: over 0, and up to 1000mm. A range that has no
  other lower end is printed from 0.
- The warning about scrap goes by the range as it's printed, so a length that was rounded out of it
  doesn't count. It also goes by how many scrap shims stay in, and not by which.

### Units
- A gap is printed in the unit of the thickest gauge that went in. The widths, changes and
  thicknesses for an unread shim are in the unit of its valve's clearance.
- Inches that don't come out even are rounded to 0.0001in. A gap is rounded outward. A range to aim
  for, which includes those for an unread shim, is rounded inward, and is printed in millimeters if
  that leaves nothing.

### Time
- A sheet of 32 valves, half of them unread, with 100 spares takes at most two seconds.
- The time may grow with about the cube of the number of valves, or the fourth power if many shims
  are unread.
- A long list of thicknesses takes time and memory to match. Deciding the warning about scrap can
  cost as much for a short list, but only with steps under 0.000001mm and a `within` that uses up all
  the room.
