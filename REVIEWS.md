# Reviews

## 2027-01-07, at e7f2c96

**Tried**
- 12,000 drawn sheets of up to 6 valves, with mixed units, inexact shims, counted spares, several
  shops, and unread and scrap shims. The printed lists were carried out and compared with a separate
  search of every plan, as were the readings and thicknesses that they name. All agreed.
- `scrap` in each place and as a name, a byte order mark, odd spaces and names, lengths at the limits,
  counts of 0 and 15 digits, a repeated valve, a sheet cut short, UTF-16, a folder, a link to the
  program, a full disk, and its own output as input. Each was planned rightly or refused.
- Time. The slowest sheet that a search found with 32 valves, half unread, and 100 spares took 0.6 s.
  64 valves, half unread, with 100 spares `x99` took 8 s, and 1,000 valves 51 s. 65,535 are refused.

### Bug: a promised saving can come from leaving a scrap shim in

NOTES.md says, "No gain in the lists to measure again and to pull counts on keeping or reusing a scrap
shim." Both lists name such gains, with no warning. It was only seen where some valve is unsolved.

    clearance i 0.11-0.20mm
    valve s i shim 2.73mm scrap go 0.11mm no-go 0.18mm
    valve x i shim 2.78mm go 0.06mm no-go 0.13mm
    valve g i shim 2.72mm go 0.15mm no-go 0.18mm

The plan takes out the scrap shim, buys one shim and leaves x unsolved. It also says
`g: a reading within 0.17-0.18mm would save 1 purchase`. With `go 0.17mm` for g, the purchase is
indeed gone, but x and g trade shims, and **the scrap shim stays in s**, under NOT SOLVED.

The list to pull does the same:

    clearance i 0.11-0.20mm
    valve s i shim 2.73mm scrap go 0.11mm no-go 0.18mm
    valve x i shim 2.76mm go 0.03mm no-go 0.05mm
    valve g i shim 2.72mm go 0.15mm no-go 0.18mm
    valve d i shim ? go 0.15mm no-go 0.18mm
    shop 2.75-3.00mm step 0.05mm

The plan takes out the scrap shim, and says `d: a shim of 2.68mm would save 1 purchase`. With 2.68mm
for d, nothing is bought, and the scrap shim stays in s.

**The right answer** is that neither line is printed, since every plan that takes the scrap shim out
still needs the purchase. The later plans themselves do follow the answer that NOTES.md gives to its
second open question, so the owner may want to settle that first (1, below).

### For the owner to decide

Each of these was seen, and follows NOTES.md. The clearance is 0.11-0.20mm.

1. **Should a scrap shim stay in just to save a swap or a purchase?** The ticket says that it "always
   comes out". Here it stays, though s could have g's shim and g the spare. The spare goes to x
   instead, which is one swap fewer. Either way, one valve is unsolved.

       valve s i shim 2.70mm scrap go 0.11mm no-go 0.20mm
       valve g i shim 2.70mm go 0.15mm no-go 0.18mm
       valve x i shim 2.83mm go 0.03mm no-go 0.10mm
       spares 2.73mm
       shop 1mm step 1mm

2. **Should NOT SOLVED say that a shim is scrap?** For `shim 2.72mm scrap go 0.11mm no-go 0.18mm` and
   `shop 2.50-3.00mm step 0.25mm`, it says "its gap is 0.11-0.18mm, and it needs a shim of
   2.70-2.72mm, which isn't sold or free". The word "scrap" is nowhere in the output. The gap is good
   and the shim that's in there is in that range, so a mechanic could well close the engine up.
3. **Should the shopping list say "Not final" whenever an unsolved valve's shim is unread?** With
   `shim ? go 0.05mm no-go 0.15mm`, it doesn't, and the output ends "Pull and read: nothing". That
   valve is under NOT SOLVED and is to be measured again, but README.md says to go on only while the
   list says "Not final". So he may order before he knows what that valve needs.
4. **Should "Pull and read: nothing" warn that two shims together might save a purchase?** Take
   `shim 2.75mm go 0.03mm no-go 0.05mm`, and two valves with `shim ? go 0.15mm no-go 0.18mm`. He's told
   to buy a shim and pull none. If they're 2.67mm and 2.71mm, there's nothing to buy.
5. **Is "it needs a shim that's 0.00mm thicker" clear enough?** That's the line to pull for
   `shim ? scrap go 0.11mm no-go 0.20mm`, and it means one of the very same thickness.

## 2027-01-07, second review, at 7951cf9

**No new bug was found.** The code hasn't changed since the review above, so its bug is still open.

**Tried**
- 8,000 drawn sheets of 7 to 14 valves, with several gauges to a gap in any order, clearances in
  inches or with `±`, and unread and scrap shims. A separate solver agreed with the plans, the ties
  over scrap, the reasons under NOT SOLVED and the rounded ranges. Shuffling the lines changed no
  count and no gain.
- README.md's passes, followed until the list was final, on 2,000 drawn engines of 16 unread shims.
  They always ended, but usually took three runs or more. See 6, below.
- The Python side: a hostile PYTHONPATH, PYTHONHOME or working folder, an empty environment, other
  locales, a moved program, 24 runs at once, and lengths of 20 million digits. Each was planned
  rightly or refused. With `main.foreign` missing, or Python killed during a run, it says so and
  prints no plan. The exit codes are then 2, as for bad input, and 101.
- A named pipe, a slow pipe, closed standard streams, Latin-1 text, and odd file and valve names.
- Time, with 60 shop lines, a kit of 47 sizes `x3`, and sheets built to slow the list to pull. With up
  to 64 valves and 500 spares, none took over 0.4 s.

### For the owner to decide

These go on from the five above. Each was seen, and follows NOTES.md.

6. **Should the first pass warn that a gap may be too rough for the shop's steps?** It can't be
   measured once the shim is out, and that's when he's first asked to.

       clearance i 0.10-0.15mm
       valve a i shim ? go 0.05mm no-go 0.08mm
       shop 1.20-3.50mm step 0.05mm

   This says "Measure again: nothing", and to pull a. If its shim is 2.73mm, the second pass leaves
   it unsolved and asks for "a reading within 0.05-0.07mm", so the shim and the camshaft have to go
   back in. The first pass could have known, since its range of "0.05-0.07mm thinner" is narrower than
   the shop's step. With that clearance and shop, gauges 0.02-0.03mm apart and shims read to 0.01mm,
   it happened to 164 of 500 engines. With 0.11-0.20mm, it happened to none.
7. **Should NOT SOLVED say when it's the `within` that rules a size out?**

       clearance i 0.11-0.20mm
       valve a i shim 2.75mm go 0.04mm no-go 0.10mm
       shop 1.20-3.50mm step 0.05mm within 0.01mm

   This says "it needs a shim of 2.65-2.68mm, which isn't sold or free". He can see that 2.65mm is
   sold, so he may take that for a slip and fit one, which could leave a gap of 0.21mm.
