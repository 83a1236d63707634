// Whole runs on sheets where the shop's sizes decide what's said.
import server/scenarios
import ../main { run_sheet, solved, unsolved }

with scenarios

test "a gap that may be too rough for the shop is measured before its shim is pulled" {
  expect run_sheet("""
    clearance i 0.10-0.15mm
    clearance e 0.21-0.29mm
    valve a i shim ? go 0.05mm no-go 0.08mm
    valve b i shim ? go 0.08mm no-go 0.13mm
    valve c i shim ? go 0.10mm no-go 0.13mm
    valve d e shim ? go 0.15mm no-go 0.18mm
    valve f e shim ? scrap go 0.23mm no-go 0.28mm
    """)
    == unsolved("""
      Swap list: nothing to swap
        Leave alone: c

      Shopping list: nothing to buy
        This assumes steps of 0.05mm. Add a shop line to the sheet for other sizes.
        Not final: read the shims listed below first.

      NOT SOLVED: 4 valves, left with the same shim
        a: its gap is 0.05-0.08mm, and its shim hasn't been read
        b: its gap is 0.08-0.13mm, and its shim hasn't been read
        d: its gap is 0.15-0.18mm, and its shim hasn't been read
        f: its gap is 0.23-0.28mm, and its shim hasn't been read. The shim in it is scrap

      Measure again, before you swap or buy:
        a: measure it as closely as you can before you pull its shim, or the shop may have no size for it
        b: a reading within 0.10-0.13mm would solve 1 more valve
        f: measure it as closely as you can before you pull its shim, or the shop may have no size for it

      Pull and read, once the gaps are measured:
        a: it needs a shim that's 0.05-0.07mm thinner
        b: it needs a shim that's 0.02mm thinner
        d: it needs a shim that's 0.06-0.11mm thinner
        f: it needs a shim that's 0.00-0.01mm thinner or 0.00-0.02mm thicker

      """)
}

test "a gap may be too rough if it is for every shop line, with its within" {
  expect run_sheet("""
    clearance i 0.11-0.20mm
    valve a i shim ? go 0.05mm no-go 0.08mm
    valve b i shim ? go 0.23mm no-go 0.25mm
    shop 1.20-3.50mm step 0.10mm
    shop 1.20-3.50mm step 0.05mm within 0.01mm
    """)
    == unsolved("""
      Swap list: nothing to swap

      Shopping list: nothing to buy
        Not final: read the shims listed below first.

      NOT SOLVED: 2 valves, left with the same shim
        a: its gap is 0.05-0.08mm, and its shim hasn't been read
        b: its gap is 0.23-0.25mm, and its shim hasn't been read

      Measure again, before you swap or buy:
        a: measure it as closely as you can before you pull its shim, or the shop may have no size for it

      Pull and read, once the gaps are measured:
        a: it needs a shim that's 0.06-0.12mm thinner
        b: it needs a shim that's 0.05-0.12mm thicker

      """)
}

test "a size that's on sale, and ruled out by its within, isn't just called unsold" {
  expect run_sheet("""
    clearance i 0.11-0.20mm
    valve a i shim 2.75mm go 0.04mm no-go 0.10mm
    valve b i shim 2.40mm scrap go 0.11mm no-go 0.18mm
    valve c i shim 3.08mm go 0.03mm no-go 0.10mm
    valve d i shim 1.92mm go 0.03mm no-go 0.10mm
    shop 1.20-3.50mm step 0.05mm within 0.01mm
    """)
    == unsolved("""
      Swap list: nothing to swap

      Shopping list: nothing to buy

      NOT SOLVED: 4 valves, left with the same shim
        a: its gap is 0.04-0.10mm, and it needs a shim of 2.65-2.68mm, which isn't sold or free. The shop's sizes in that range aren't exact enough
        b: its gap is 0.11-0.18mm, and it needs a shim of 2.38-2.40mm, which isn't sold or free. The shop's sizes in that range aren't exact enough. The shim in it is scrap
        c: its gap is 0.03-0.10mm, and it needs a shim of 2.98-3.00mm, which isn't sold or free. The shop's sizes in that range aren't exact enough
        d: its gap is 0.03-0.10mm, and it needs a shim of 1.82-1.84mm, which isn't sold or free

      Measure again, before you swap or buy:
        a: a reading within 0.04-0.09mm would solve 1 more valve
        b: a reading within 0.12-0.18mm would solve 1 more valve
        c: a reading within 0.04-0.10mm would solve 1 more valve
        d: a reading within 0.05-0.10mm would solve 1 more valve

      """)
}

test "counted spares go where the shop has no size, and the shopping list adds up the rest" {
  expect run_sheet("""
    clearance i 0.11-0.20mm
    valve a i shim 2.75mm go 0.05mm no-go 0.08mm
    valve b i shim 2.76mm go 0.03mm no-go 0.10mm
    valve c i shim 2.75mm go 0.05mm no-go 0.08mm
    valve d i shim 2.76mm go 0.03mm no-go 0.10mm
    valve e i shim 2.25mm go 0.05mm no-go 0.08mm
    spares 2.66mm x2 2.15mm x0
    shop 1.20-3.50mm step 0.05mm
    """)
    == solved("""
      Swap list: 5 of 5 valves
        Valve  Gap now      Take out  Put in  From    Gap after
        a      0.05-0.08mm  2.75mm    2.65mm  shop    0.15-0.18mm
        b      0.03-0.10mm  2.76mm    2.66mm  spares  0.13-0.20mm
        c      0.05-0.08mm  2.75mm    2.65mm  shop    0.15-0.18mm
        d      0.03-0.10mm  2.76mm    2.66mm  spares  0.13-0.20mm
        e      0.05-0.08mm  2.25mm    2.15mm  shop    0.15-0.18mm

      Shopping list: 3 shims
        1 x 2.15mm for e
        2 x 2.65mm for a, c

      Measure again: nothing

      """)
}

test "only a size that's on two shop lines is named with its within" {
  expect run_sheet("""
    clearance i 0.11-0.20mm
    valve a i shim 2.75mm go 0.05mm no-go 0.08mm
    valve b i shim 2.20mm go 0.07mm no-go 0.09mm
    shop 2.00-3.00mm step 0.05mm within 0.005mm
    shop 2.50-3.00mm step 0.05mm within 0.03mm
    """)
    == solved("""
      Swap list: 2 of 2 valves
        Valve  Gap now      Take out  Put in                 From  Gap after
        a      0.05-0.08mm  2.75mm    2.65mm within 0.005mm  shop  0.145-0.185mm
        b      0.07-0.09mm  2.20mm    2.10mm                 shop  0.165-0.195mm

      Shopping list: 2 shims
        1 x 2.10mm for b
        1 x 2.65mm within 0.005mm for a

      Measure again: nothing

      """)
}
