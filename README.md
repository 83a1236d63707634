# Valve Shim Shuffle

This program plans a valve adjustment on an engine that uses shims. It reuses the engine's own shims
and your spares, so that you buy as few new ones as possible.

Each valve needs a small space between it and its cam, which is called its *gap*. You measure the gap
with feeler gauges, and it's *in tolerance* if it lies in the range that the engine's maker permits,
which is called the *clearance*. A *shim* is a metal disk that sits above the valve and sets the gap.
A thinner shim leaves a wider gap, so the shim that's wrong for one valve is often right for another.

You write your measurements in a text file, which is called the *sheet*. The program prints which
shims to swap, which to buy, and which gaps are worth measuring again.

## The sheet

This sheet is examples/twin.txt:

    # An eight-valve twin, measured cold with a mix of metric and inch gauges.
    clearance intake   0.11-0.20mm
    clearance exhaust  0.21-0.30mm

    valve L-in1  intake   shim 2.75mm  go 0.05mm   no-go 0.08mm
    valve L-in2  intake   shim 2.70mm  go 0.13mm   no-go 0.15mm
    valve L-ex1  exhaust  shim 2.80mm  go 0.006in  no-go 0.007in
    valve L-ex2  exhaust  shim 2.65mm  go 0.009in  no-go 0.010in
    valve R-in1  intake   shim 2.68mm  go 0.20mm   no-go 0.23mm
    valve R-in2  intake   shim 2.60mm  go 0.10mm   no-go 0.15mm
    valve R-ex1  exhaust  shim 2.55mm  go 0.15mm   no-go 0.18mm
    valve R-ex2  exhaust  shim 2.85mm  go 0.23mm   no-go 0.25mm

    spares 2.72+-0.005mm 2.90mm x2
    shop 1.20-3.50mm step 0.05mm

It has four kinds of line, and `#` starts a comment.

- A `clearance` line gives a name and the permitted range.
- A `valve` line gives the valve's name, a clearance from an earlier line, and the thickness of the
  shim that's in it now. The gauges after `go` went into the gap, and those after `no-go` didn't. You
  may list several of each, as in `go 0.05mm 0.003in no-go 0.004in`.
- A `spares` line lists your loose shims, and `x2` after one means that you have two of it.
- A `shop` line gives the sizes that you can buy. It may end with something like `within 0.005mm`,
  which says how far a new shim may be from its size. The sizes themselves can't have `+-`. You can
  have several shop lines. With none, every multiple of 0.05mm is taken to be on sale.

Every length ends in `mm` or `in`, and you can mix them. A single number is taken as exact. A shim or
a gauge may also be a range, as in `2.74-2.76mm`, `2.75+-0.01mm` or `2.75±0.01mm`.

## Running it

To build the program, you need Stet, Python 3.11 or later, and a C compiler. Run these commands from
the top of the project:

    stet build
    tmp/main examples/twin.txt

The second one prints this plan:

    Swap list: 5 of 8 valves
      Valve  Gap now        Take out  Put in         From         Gap after
      L-in1  0.05-0.08mm    2.75mm    2.68mm         valve R-in1  0.12-0.15mm
      L-ex1  0.006-0.007in  2.80mm    2.72+-0.005mm  spares       0.0089-0.0104in
      R-in1  0.20-0.23mm    2.68mm    2.75mm         valve L-in1  0.13-0.16mm
      R-in2  0.10-0.15mm    2.60mm    2.55mm         valve R-ex1  0.15-0.20mm
      R-ex1  0.15-0.18mm    2.55mm    2.45mm         shop         0.25-0.28mm
      Leave alone: L-in2, L-ex2, R-ex2

    Shopping list: 1 shim
      1 x 2.45mm for R-ex1

    Measure again, before you swap or buy:
      R-in2: a reading within 0.11-0.15mm would save 1 swap

Each row of the swap list says which shim comes out of a valve, which goes in, and where that one
comes from. Take out all the shims on the list before you put any in. The last line says that if finer
gauges put R-in2's gap within 0.11-0.15mm, there would be one swap fewer.

The plan puts as many valves in tolerance as it can. Then it buys as few shims as it can, and then it
disturbs as few valves as it can. A valve that it can't solve keeps its shim, and is listed under NOT
SOLVED with the reason. If that says that the shop's sizes "aren't exact enough", then a size is in
the range that the valve needs, but its `within` isn't. Don't fit one.

If you name no file, the sheet is read from standard input. If you move the program, keep
`main.foreign` beside it. The exit code is 0 if every valve is solved, 1 if some valve is left
unsolved, 2 for bad input, and 3 if the output was lost.

## If you haven't read every shim

To *read* a shim is to find its thickness, and for that you have to pull it out. You can pull fewer
shims by running the program in two passes.

**First,** measure the gaps with the camshafts in, and write `shim ?` for each shim that you haven't
read. That may be all of them, but no other length may be `?`. This is examples/first-pass.txt:

    # The gaps, measured with the camshafts in. Only 1a's shim is known, from the last service.
    clearance intake 0.11-0.20mm

    valve 1a intake shim 2.75mm go 0.05mm no-go 0.08mm
    valve 1b intake shim ?      go 0.15mm no-go 0.18mm
    valve 2a intake shim ?      go 0.11mm no-go 0.13mm
    valve 2b intake shim ?      go 0.23mm no-go 0.25mm

    spares 2.70mm
    shop 1.20-3.50mm step 0.05mm

The plan leaves unread shims where they are, and ends with the ones that are worth pulling:

    Swap list: 1 of 4 valves
      Valve  Gap now      Take out  Put in  From  Gap after
      1a     0.05-0.08mm  2.75mm    2.65mm  shop  0.15-0.18mm
      Leave alone: 1b, 2a

    Shopping list: 1 shim
      1 x 2.65mm for 1a
      Not final: read the shims listed below first.

    NOT SOLVED: 1 valve, left with the same shim
      2b: its gap is 0.23-0.25mm, and its shim hasn't been read

    Measure again, before you swap or buy:
      1a: a reading within 0.06-0.08mm would save 1 purchase

    Pull and read, once the gaps are measured:
      1b: a shim of 2.66-2.69mm would save 1 purchase
      2b: it needs a shim that's 0.05-0.12mm thicker

The last list has two kinds of line.

- Valve 1b is *good*, which means that it can be left alone. It's listed because its shim could
  solve another valve or save a purchase. Saving only swaps wouldn't be enough. Such a line supposes
  that only this one shim is read, and is for an exact thickness.
- Valve 2b is unsolved, and its line says how much thinner or thicker its next shim has to be. The
  words "0.00mm thicker" mean a shim of the same thickness.

Take any new readings of the gaps now, since you can't once the shims are out. For that reason, an
unsolved valve's line to measure again may say "measure it as closely as you can before you pull its
shim". That means that the shop may have no size for it, because its range of "thinner" or "thicker"
is narrower than the step plus twice the `within` on every shop line, or than 0.05mm with none. This
rule ignores the spares, where the shop's sizes end, and doubt in reading the shim.

**Then** pull the shims that are listed, write each thickness in place of its `?`, and run it again.
In examples/second-pass.txt, 1b turned out to be 2.60mm and 2b 2.68mm, and 2a is never pulled:

    Swap list: 2 of 4 valves
      Valve  Gap now      Take out  Put in  From      Gap after
      1a     0.05-0.08mm  2.75mm    2.68mm  valve 2b  0.12-0.15mm
      2b     0.23-0.25mm  2.68mm    2.75mm  valve 1a  0.16-0.18mm
      Leave alone: 1b, 2a

    Shopping list: nothing to buy

    Measure again: nothing

    Pull and read: nothing

What you read can make another shim worth pulling, so go on while the shopping list says "Not final".
It says so at least until every unsolved valve's shim is read. If none can be pulled yet, it says
"Not final: measure the gaps listed below first."

The list to pull goes by one shim at a time. So even if it says "nothing", two unread shims might
save a purchase together, and the program doesn't warn you of that.

## If a shim is scrap

If a valve's shim is pitted or dished, write `scrap` straight after it. A gauge or a spare can't be
marked that way.

    valve 1a intake shim 2.75mm scrap go 0.13mm no-go 0.18mm

The shim comes out even if its gap is in tolerance, and goes in no other valve. Its valve gets a
spare, a shim from another valve or a new one, which may be just as thick. "Take out" shows what to
throw away:

    Swap list: 1 of 1 valve
      Valve  Gap now      Take out      Put in  From  Gap after
      1a     0.13-0.18mm  2.75mm scrap  2.75mm  shop  0.13-0.18mm

If the plan has no other shim for that valve, it's listed under NOT SOLVED, and its line ends with
**"The shim in it is scrap".** The same goes for one that you wrote as `shim ? scrap`, until you've
read it, since its thickness decides its replacement's.

If there aren't enough shims to go round, a scrap shim's valve counts like any other, and only wins a
tie. So a new reading can give a better plan that solves another valve in its place. A line to measure
again or to pull warns you if any reading or thickness that it names would leave more scrap shims in
than the printed plan does:

    g: a reading within 0.17-0.18mm would save 1 purchase, but could leave a scrap shim in

## How long it takes

A real engine is usually planned in well under a second. These times were measured on drawn sheets,
on a machine with four cores.

| Valves | Unread shims | Spares | Seconds |
|-:|-|-|-:|
| 16 | none | 10 | 0.04 |
| 32 | half | 100 | 0.06 |
| 64 | none | 500 | 0.15 |
| 64 | half | 100 | 0.15 |
| 64 | half | 100, each `x99` | 4.5 |
| 320 | half | 10 | 23 |
| 1,000 | none | 10 | 36 |

Large counts of spares are slower, because every copy is planned for, up to one for each valve. How
much slower depends on the sheet. Others with 64 valves, half unread, and 100 spares `x99` have taken
3 and 8 seconds. One that was built so that every unread shim could help every tight valve took 38.

## What's proved, and what's only tested

The program is written in Stet, whose compiler can prove a rule for every input. Only the conversion
of lengths is in Python (src/lengths.py), which uses its decimal module.

In short, it's proved that the plan only fits shims that are safe. That it's the best plan, and that
the gains it promises are real, is checked on every run. Reading the sheet and printing the lists are
only tested, so the rules below are about the plan's exact numbers, in millimeters.

They use two more words. A shim is *safe* for a valve if the gap will be in tolerance, whatever the
old gap and the shims really measure within their ranges. A *gain* is more valves solved, or else
fewer purchases, or else fewer swaps.

### Proved

**The swaps**
- The plan only fits a shim that's safe, and only leaves a valve alone as good if its whole gap is in
  tolerance.
- "Gap after" leaves out no gap that the swap could give.
- The plan is made from no more of a spare than you have. A large count, such as `x99`, is cut down
  first, and that never makes the plan worse.

**The shop**
- Only sizes that the shop sells are bought. Of those that are safe, it's the one that leaves the gap
  nearest the middle of its clearance, and the thinner of two that tie.
- The search for a marked size in the range that a valve needs finds one exactly if the shop has one.

**Unread and scrap shims**
- The plan never moves an unread shim, so it's safe whatever that shim turns out to be.
- For an unread shim, the range of "thinner" or "thicker" is exactly the changes that put the whole
  gap in tolerance. If that range isn't too narrow for the shop, some shop line has a safe size for
  every exact thickness, as far as its sizes go.
- The plan never puts a scrap shim in another valve, and never leaves its valve alone as good. The
  shim comes out, or else the valve is unsolved.

### Checked on every run

The search for a plan isn't proved. Instead, each plan has to pass a check, which is proved to be
enough for the rules below. That goes for the printed plan, and for each plan behind the lists to
measure again and to pull. If one failed, the program would stop without printing a plan.

**The plan**
- No shim is put in two valves, or taken from a valve that isn't getting another.
- No safe plan leaves fewer valves unsolved. None that solves as many needs fewer purchases, and none
  that also buys as few disturbs fewer valves. Plans that move an unread shim, reuse a scrap one, or
  take the shim from an unsolved valve aren't considered.
- An engine that's in tolerance and has no scrap shim is left alone.

**Measuring one gap again**
- Any reading within the named range gives exactly the named gain.
- No other reading inside the old gap gains more, and no wider one gains as much.
- If a gap has a range and isn't listed, no reading inside it gains anything.
- Nothing is promised about two new readings together, or a reading that falls outside the old gap.

**Reading one good valve's shim**
- An exact thickness in the named ranges gives the named gain, and any other gives less.
- If the valve isn't listed, reading its shim can't solve a valve or save a purchase.
- The full gain isn't promised for a shim that's read with doubt, such as 2.68+-0.005mm, and nothing
  is promised about reading two shims together.

**Scrap shims**
- A scrap shim that's been read only stays in if no size on sale, and no spare that's left over, is
  safe for its valve.
- If a gain has no warning about scrap, then for each reading or exact thickness that's named, one of
  the best plans leaves no more scrap shims in. That the tie goes to such a plan is only tested.
- It isn't promised that a scrap shim comes out whenever it could. If there aren't enough shims to go
  round, the plan may leave its valve unsolved to save a purchase or a swap. A gain that's named with
  a warning may depend on that.

### Only tested

- Reading the sheet is only tested, and so is converting between inches and millimeters.
- So is printing, which takes in the words, the exit code, counting a gain, and rounding to inches. A
  range to aim for is rounded inward, so a length just outside it may do as well.
- So is choosing what to say. That's which line an unread valve gets, which gauges give no range or
  too wide a one, and when to print "scrap", "Not final", "aren't exact enough", a shim's `within` or
  that the shop's sizes were assumed.
- These four rules are only tested too:
  - The search always finds a plan that passes the check.
  - A tie between plans goes to one that takes out the most scrap.
  - A gain only has the warning about scrap if it needs it.
  - The named thicknesses stop at 0 and 1000mm.

The tests draw sheets with mixed units, counted spares, several shop lines, unsolved valves, and
unread and scrap shims. They check the answers in two ways.

- For small engines, a model tries every plan, every closer reading and every thickness
  (src/model.tests). The plan, the list to measure again, the good valves' thicknesses and the
  warnings about scrap are all compared with it.
- For up to 256 valves, test/large.py carries out the printed lists, and compares their counts with
  the best that another algorithm finds. For up to 16, it also takes each reading that's asked for,
  and for up to 32 it tries both ends of each change and thickness that's named.

To run the proofs and the tests, use `stet prove --thorough` and `stet test --thorough --scripts`.
