# Valve Shim Shuffle

Works out how to reuse an engine's valve shims and your spares, so that every gap is in tolerance
with the fewest purchases. It prints a swap list, a shopping list and any gaps worth measuring again.
If you haven't read every shim, it tells you which ones to pull.

## Running it

Building needs Python 3.11 or later and a C compiler. Keep `main.foreign` beside the program.

    stet build
    tmp/main examples/twin.txt

That prints:

    Swap list: 5 of 8 valves
      Valve  Gap now        Take out  Put in         From         Gap after
      L-in1  0.05-0.08mm    2.75mm    2.68mm         valve R-in1  0.12-0.15mm
      L-ex1  0.006-0.007in  2.80mm    2.72+-0.005mm  spares       0.0089-0.0104in
      R-in1  0.20-0.23mm    2.68mm    2.75mm         valve L-in1  0.13-0.16mm
      R-in2  0.10-0.15mm    2.60mm    2.55mm         valve R-ex1  0.15-0.20mm
      R-ex1  0.15-0.18mm    2.55mm    2.45mm         shop         0.25-0.28mm
      Leave alone: L-in2, L-ex2, R-ex2

    Shopping list: 1 shim
      1 x 2.45mm for R-ex1

    Measure again, before you swap or buy:
      R-in2: a reading within 0.11-0.15mm would save 1 swap

Take out all the shims on the swap list before you put any in. With no file, the sheet is read from
standard input. The exit code is 0 if the plan puts every gap in tolerance and takes out every scrap
shim, 1 if some valve is left unsolved, 2 for bad input and 3 if the output was lost.

## Two passes, to pull fewer shims

**First,** measure the gaps with the camshafts in, and write `shim ?` for each shim that you haven't
read. That may be all of them. This is examples/first-pass.txt:

    clearance intake 0.11-0.20mm
    valve 1a intake shim 2.75mm go 0.05mm no-go 0.08mm
    valve 1b intake shim ?      go 0.15mm no-go 0.18mm
    valve 2a intake shim ?      go 0.11mm no-go 0.13mm
    valve 2b intake shim ?      go 0.23mm no-go 0.25mm
    spares 2.70mm
    shop 1.20-3.50mm step 0.05mm

The plan leaves unread shims where they are, and ends with the ones that are worth pulling:

    Swap list: 1 of 4 valves
      Valve  Gap now      Take out  Put in  From  Gap after
      1a     0.05-0.08mm  2.75mm    2.65mm  shop  0.15-0.18mm
      Leave alone: 1b, 2a

    Shopping list: 1 shim
      1 x 2.65mm for 1a
      Not final: read the shims listed below first.

    NOT SOLVED: 1 valve, left with the same shim
      2b: its gap is 0.23-0.25mm, and its shim hasn't been read

    Measure again, before you swap or buy:
      1a: a reading within 0.06-0.08mm would save 1 purchase

    Pull and read, once the gaps are measured:
      1b: a shim of 2.66-2.69mm would save 1 purchase
      2b: it needs a shim that's 0.05-0.12mm thicker

Take any new readings of the gaps now, since you can't once the shims are out.

For that reason, an unsolved valve's line may say "measure it as closely as you can before you pull
its shim". That means its range of "thinner" or "thicker" is narrower than the step plus twice the
`within` on every shop line, or than 0.05mm with none, so the shop may have no size for it. This rule
ignores the spares, where the shop's sizes end, and doubt in reading the shim.

**Then** pull the shims that are listed, write each thickness in place of its `?`, and run it again.
In examples/second-pass.txt, 1b turned out to be 2.60mm and 2b 2.68mm, and 2a is never pulled:

    Swap list: 2 of 4 valves
      Valve  Gap now      Take out  Put in  From      Gap after
      1a     0.05-0.08mm  2.75mm    2.68mm  valve 2b  0.12-0.15mm
      2b     0.23-0.25mm  2.68mm    2.75mm  valve 1a  0.16-0.18mm
      Leave alone: 1b, 2a

    Shopping list: nothing to buy

    Measure again: nothing

    Pull and read: nothing

A good valve's line supposes that only its shim is read, and is for an exact thickness. What you read
can make another shim worth pulling, so go on while the shopping list says "Not final". It does
until every unsolved valve's shim is read. If none can be pulled yet, it tells you to measure first.

The words "0.00mm thicker" mean a shim of the same thickness. "Pull and read: nothing" means that no
one shim is worth reading by itself. Two unread shims might still save a purchase together, and the
program doesn't warn you of that.

## Scrap shims

If a shim is pitted or dished, write `scrap` straight after it:

    valve 1a intake shim 2.75mm scrap go 0.13mm no-go 0.18mm

It comes out even if its gap is in tolerance, and goes in no other valve. Its valve gets a spare, a
shim from another valve or a new one, which may be just as thick. "Take out" shows what to throw away:

    Swap list: 1 of 1 valve
      Valve  Gap now      Take out      Put in  From  Gap after
      1a     0.13-0.18mm  2.75mm scrap  2.75mm  shop  0.13-0.18mm

If the plan has no safe shim for that valve, it's listed under NOT SOLVED, and its line ends with
**"The shim in it is scrap".** The same goes for one that you wrote as `shim ? scrap`, until you've
read it, since its thickness decides its replacement's.

If there aren't enough shims to go round, a new reading can give a better plan that solves another
valve in place of a scrap one. A line to measure again or to pull warns you if any reading or
thickness that it names would leave more scrap shims in than the printed plan does:

    g: a reading within 0.17-0.18mm would save 1 purchase, but could leave a scrap shim in

## The sheet

    clearance intake 0.11-0.20mm    # a name, and the permitted range
    valve 1a intake shim 2.75mm go 0.05mm 0.003in no-go 0.004in
    spares 2.70mm 2.65+-0.005mm x2
    shop 1.20-3.50mm step 0.05mm within 0.005mm

- Every length ends in `mm` or `in`, and you can mix them. A shim or a gauge may be a range, as in
  `2.74-2.76mm`, `2.75+-0.01mm` or `2.75±0.01mm`. A single number is taken as exact.
- `valve` gives a name, a clearance from an earlier line and the shim that's in it now. The gauges
  after `go` went into the gap, and those after `no-go` didn't. The shim may be `?` if you haven't
  read it, but no other length may. It may be followed by `scrap`, but a gauge or a spare may not.
- `spares` lists loose shims, and `x2` after one means that you have two of it.
- `shop` gives the sizes that you can buy, and `within`, which is optional, how far a new shim may be
  from its size. The sizes themselves can't have `+-`. You can have several shop lines. With none,
  every multiple of 0.05mm is taken to be on sale. If a size is in the range that a valve needs, but
  its `within` isn't, NOT SOLVED says that the shop's sizes "aren't exact enough". Don't fit one.

## What's proved, and what isn't

Python's decimal module (src/lengths.py) converts the ranges, and the rest is Stet. The rules below
are about the plan's exact numbers, in millimeters. Reading the sheet and printing are only tested.

A shim is *safe* for a valve if the gap will be in tolerance, whatever the old gap and the shims really
measure within their ranges. A *gain* is more valves solved, or else fewer purchases, or else fewer
swaps.

**Proved**
- The plan only fits a shim that's safe, and only leaves a valve alone as good if its whole gap is in
  tolerance.
- The plan never moves an unread shim, so it's safe whatever that shim turns out to be.
- The plan never puts a scrap shim in another valve, and never leaves its valve alone as good. The
  shim comes out, or else the valve is unsolved.
- For an unread shim, the range of "thinner" or "thicker" is exactly the changes that put the whole
  gap in tolerance.
- "Gap after" leaves out no gap that the swap could give.
- Only sizes that the shop sells are bought. Of those that are safe, it's the one that leaves the gap
  nearest the middle of its clearance, and the thinner of two that tie.
- The plan is made from no more of a spare than you have. A large count, such as `x99`, is cut down
  first, and that never makes the plan worse.
- If a range of changes isn't too narrow for the shop, some shop line has a safe size for every exact
  thickness, as far as its sizes go.
- The search for a marked size in the range that a valve needs finds one exactly if the shop has one.

**Checked on every run,** by a check that's proved to be enough. The printed plan has to pass it, and
so does each plan behind the lists to measure again and to pull. If one failed, the program would
stop without printing a plan.
- No shim is put in two valves, or taken from a valve that isn't getting another.
- No safe plan leaves fewer valves unsolved. None that solves as many needs fewer purchases, and none
  that also buys as few disturbs fewer valves. So an engine that's in tolerance and has no scrap
  shim is left alone. Plans that move an unread shim, reuse a scrap one, or take the shim from an
  unsolved valve aren't considered.
- A scrap shim that's been read only stays in if no size on sale, and no spare that's left over, is
  safe for its valve.
- If you measure one gap again, any reading within the named range gives exactly the named gain. No
  other reading inside the old gap gains more, and no wider one gains as much. If a gap has a range
  and isn't listed, no reading inside it gains anything.
- If you read one good valve's shim, an exact thickness in the named ranges gives the named gain, and
  any other gives less. If the valve isn't listed, reading its shim can't solve a valve or save a
  purchase.
- If a gain has no warning about scrap, then for each reading or exact thickness that's named, one of
  the best plans leaves no more scrap shims in. That the tie goes to such a plan is only tested.

**What those rules don't promise**
- That a scrap shim comes out whenever it could. If there aren't enough shims to go round, its valve
  counts like any other. So the plan may leave it unsolved to save a purchase or a swap, and a gain
  that's named with a warning may depend on leaving it unsolved.
- Anything about two new readings together, or a reading that falls outside the old gap.
- The full gain from a shim that's read with doubt, such as 2.68+-0.005mm.

**Only tested**
- Reading the sheet, and converting between inches and millimeters.
- Printing: the words, the exit code, counting a gain, and rounding to inches. A range to aim for is
  rounded inward, so a length just outside it may do as well.
- Choosing what to say: which line an unread valve gets, which gauges give no range or too wide a
  one, and when to print "scrap", "Not final", "aren't exact enough", a shim's `within` or that the
  shop's sizes were assumed.
- That a gain only has the warning about scrap if it needs it.
- That the named thicknesses stop at 0 and 1000mm.
- That a tie between plans goes to one that takes out the most scrap.
- That the search always finds a plan that passes the check.

Those are tested on drawn sheets with mixed units, counted spares, several shop lines, unsolved
valves, and unread and scrap shims. For small engines, the plan, the list to measure again and the
good valves' thicknesses are compared with a model that tries every plan, every closer reading and
every thickness (src/model.tests). So are the warnings about scrap. For up to 256 valves,
test/large.py carries out the printed lists and compares their counts with the best that another
algorithm finds. For up to 16, it also takes each reading that's asked for, and for up to 32 it tries
both ends of each change and thickness that's named.

An engine with 64 valves and 500 spares takes under a second. One with 1,000 valves takes a minute.
With half the shims unread, 32 valves and 100 spares take about half a second, and 320 valves take
up to a minute.
