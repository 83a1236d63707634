# Notes

## Open questions
None.

## Rules that must always hold
1. No physical shim is put in two valves.
2. A shim is accepted only if every gap that it could leave is within tolerance.
3. I'm never told to buy more shims than I need, or a size that the shop doesn't sell.
4. Among the plans with that few purchases, mine disturbs the fewest valves.
5. A valve that can't be put in tolerance is reported, and its shim stays where it is.
6. Mixing inches and millimeters never changes a measurement, and a printed gap is never narrower
   than the real range.
7. A reading within the range that I'm told to aim for gives the gain that I was promised.
8. The plan never moves a shim that I haven't read, and is safe whatever that shim turns out to be.
9. If I read a good valve's shim and it's a thickness that was named, I get the gain that I was
   promised.
10. If a good valve's unread shim isn't listed, reading it alone couldn't have solved a valve or
    saved a purchase.
11. A scrap shim is never put in another valve.
12. I'm never told to leave alone a valve whose shim is scrap.
13. Every scrap shim is called scrap, in the swap list or under NOT SOLVED.
14. A gain that's promised with no warning never leaves more scrap shims in.
15. The shopping list never looks final while an unsolved valve's shim is unread.

## Other rules
- With no shop line, the shopping list says that it assumed steps of 0.05mm if anything is bought or
  left unsolved.
- The plan first solves as many valves as it can, and only then counts purchases.
- All shims are taken to have the same diameter. An engine with two needs a sheet for each.
- A gap is between the thickest gauge that went in and the thinnest that didn't. It may touch the
  limits of its clearance.
- If no gauge went in, the gap isn't taken to start at 0, since the shim may be holding the valve
  open. Write `go 0mm` if you know that it isn't.
- A valve with no `go`, no `no-go`, or a `go` that's sure to be at least as thick as a `no-go` is
  left unsolved and listed to measure again. The rest of the engine is still planned.
- Inexact gauges that overlap are a snug fit, so `go 0.13+-0.005mm no-go 0.13+-0.005mm` is a gap of
  0.125-0.135mm.
- The range that an unsolved valve needs has to hold all of a shim's own range, or its `within`. So
  2.64-2.67mm "isn't sold" by a shop whose 2.65mm is within 0.02mm. If a marked size is in the
  exact range, ends included, the line goes on ". The shop's sizes in that range aren't exact enough".
- Doubt about a shim's thickness doesn't count while it stays in its own valve.
- The size to buy is the one that leaves the gap nearest the middle of its clearance, and the thinner
  of two that tie.
- Of the plans that tie on valves solved, purchases and swaps, it's one that takes out the most scrap
  shims. Other ties are settled arbitrarily, but the same way each time.
- A shim to buy is named by its size. If another shop line has that size with a wider `within`, the
  lists give the `within` that the plan counts on too, as in `2.65mm within 0.005mm`.
- A gap is worth measuring again if its gauges give no range, or if a closer reading of that one gap
  could give a better plan. Two gaps aren't listed if it takes both to gain. No range is too narrow
  to ask for, so the list may name 0.1000-0.1016mm.
- Each gain in the list to measure again supposes that only that gap's reading changes, so the gains
  may not add up. A gain is only the first of these that changes: valves solved, purchases, swaps. So
  solving a valve may take a purchase, and saving a purchase may take more swaps. Of the readings
  that gain the most, the widest is named.
- A gap is printed in the unit of the thickest gauge that went in. Inches that don't come out even
  are rounded to 0.0001in: outward for a gap, and inward for a range to aim for, which is printed in
  millimeters if that leaves nothing. The plan itself uses no rounded number.
- A length is refused, and never rounded, if it's over 1000mm or needs more than nine decimal places
  in millimeters. So is a sheet with no valves, or more than 65,534. The time grows with about
  the cube of their number, or the fourth power if many shims are unread. That's accepted, since no
  real engine is near that.
- Names are single words, and can't contain `#`, which starts a comment.
- A line, and its comment, ends at any of Unicode's line breaks, such as a lone CR.

### Scrap shims
- `scrap` is only accepted once, straight after a valve's shim, or as the name of a valve or a
  clearance.
- A valve whose shim is scrap isn't a good valve, even if its gap is in tolerance. It's only solved by
  another shim, which may be just as thick, and that counts as a swap, and as a purchase if it's bought.
- A scrap shim with no safe replacement stays in, and its valve is reported under NOT SOLVED.
- If there aren't enough shims to go round, a scrap valve counts as one like any other, and only wins
  a tie. So it goes without if that solves more valves, or saves a purchase or a swap.
- `shim ? scrap` is allowed. The shim stays in until it's read, so the valve is unsolved and is listed
  to pull like any other. If its gap is in tolerance, the change that it needs may read
  "0.00-0.02mm thinner or 0.00-0.05mm thicker".
- "Take out" gives the word after the thickness, as in `2.75mm scrap`.
- Under NOT SOLVED, a scrap valve's line ends with ". The shim in it is scrap", whatever its reason,
  and after anything about the shop's sizes.
- No gain in the lists to measure again and to pull counts on reusing a scrap shim, or on calling its
  valve good. But a gain may come from solving another valve in that one's place. Its line ends with
  ", but could leave a scrap shim in", exactly when some reading or exact thickness that it names gives
  a plan that leaves more scrap shims in than the printed plan does.
- That warning goes by the range as it's printed, so a length that was rounded out of it doesn't
  count. It also goes by how many scrap shims stay in, and not by which.

### Unread shims
- `?` is only accepted as a valve's shim. Such a valve is left alone if its gap is in tolerance and
  the shim isn't scrap, and is otherwise unsolved.
- If an unread valve's gap is a wider range than its clearance, its line to measure again always
  asks for gauges within the clearance's width of each other, and it isn't listed to pull.
- An unsolved valve that's listed to pull is also listed to measure "as closely as you can", if its
  exact range of changes is narrower than the step plus twice the `within` on every shop line, or than
  0.05mm with none. If it has another line to measure again, that one is kept instead.
- "Pull and read" is the last section of any sheet with an unread shim. In the sheet's order, it
  lists:
  - A valve that's out of tolerance or whose shim is scrap, with a gap range no wider than its
    clearance. It's given every change of thickness that puts the whole gap in tolerance.
  - A good valve, if some exact thickness of its shim would solve more valves or save a purchase,
    supposing that no other shim is read. Gains are counted as for measuring again, and saving only
    swaps doesn't count. It's given the greatest gain and all the thicknesses that have it, thinnest
    first. Ranges that touch or overlap are one.
- A list of thicknesses is never too long. They're all printed, even if a shop's fine steps make that
  dozens or millions, with the time and memory to match. Deciding the warning about scrap can cost as
  much for a short list, but only with steps under 0.000001mm and a `within` that uses up all the room.
- If that section lists a valve, the shopping list ends by saying that it isn't final. If it lists
  none, but an unsolved valve's shim is unread, the shopping list ends with "Not final: measure the
  gaps listed below first."
- Those widths, changes and thicknesses are in the unit of the valve's clearance, and are rounded
  like a range to aim for.
- Only thicknesses that a sheet could have are counted: over 0, and up to 1000mm. A range that has no
  other lower end is printed from 0.
- A sheet of 32 valves, half of them unread, with 100 spares takes at most two seconds.
