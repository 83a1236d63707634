// Whole runs on sheets with unread shims: which to pull, and when the shopping list isn't final.
import server/scenarios
import ../main { run_sheet, solved, unsolved }

with scenarios

test "from the gaps alone, it says which shims to pull and how each has to change" {
  expect run_sheet("""
    clearance intake 0.11-0.20mm
    clearance exhaust 0.21-0.30mm
    valve 1a intake shim ? go 0.05mm no-go 0.08mm
    valve 1b intake shim ? go 0.13mm no-go 0.15mm
    valve 2a exhaust shim ? go 0.20mm no-go 0.23mm
    valve 2b exhaust shim ? go 0.33mm no-go 0.35mm
    spares 2.70mm
    """)
    == unsolved("""
      Swap list: nothing to swap
        Leave alone: 1b

      Shopping list: nothing to buy
        This assumes steps of 0.05mm. Add a shop line to the sheet for other sizes.
        Not final: read the shims listed below first.

      NOT SOLVED: 3 valves, left with the same shim
        1a: its gap is 0.05-0.08mm, and its shim hasn't been read
        2a: its gap is 0.20-0.23mm, and its shim hasn't been read
        2b: its gap is 0.33-0.35mm, and its shim hasn't been read

      Measure again, before you swap or buy:
        2a: a reading within 0.21-0.23mm would solve 1 more valve

      Pull and read, once the gaps are measured:
        1a: it needs a shim that's 0.06-0.12mm thinner
        2a: it needs a shim that's 0.01-0.07mm thinner
        2b: it needs a shim that's 0.05-0.12mm thicker

      """)
}

test "a shim isn't pulled until its gap is known well enough" {
  expect run_sheet("""
    clearance intake 0.11-0.20mm
    valve a intake shim ? go 0.05mm no-go 0.15mm
    valve b intake shim ? no-go 0.04mm
    valve c intake shim ? go 0.25mm no-go 0.34mm
    shop 1.20-3.50mm step 0.05mm
    """)
    == unsolved("""
      Swap list: nothing to swap

      Shopping list: nothing to buy
        Not final: read the shims listed below first.

      NOT SOLVED: 3 valves, left with the same shim
        a: its gap is 0.05-0.15mm, and its shim hasn't been read
        b: the gauges don't give a range for its gap
        c: its gap is 0.25-0.34mm, and its shim hasn't been read

      Measure again, before you swap or buy:
        a: get its gauges within 0.09mm of each other before you pull its shim
        b: no gauge went in. If not even the thinnest does, measure with a thinner shim
        c: measure it as closely as you can before you pull its shim, or the shop may have no size for it

      Pull and read, once the gaps are measured:
        c: it needs a shim that's 0.14mm thicker

      """)
}

test "a shim isn't pulled just to save swaps" {
  expect run_sheet("""
    clearance intake 0.10-0.20mm
    valve a intake shim 2.75mm go 0.05mm no-go 0.08mm
    valve b intake shim 2.69mm go 0.15mm no-go 0.18mm
    valve c intake shim 2.73mm go 0.15mm no-go 0.18mm
    valve d intake shim ? go 0.17mm no-go 0.20mm
    """)
    == solved("""
      Swap list: 3 of 4 valves
        Valve  Gap now      Take out  Put in  From     Gap after
        a      0.05-0.08mm  2.75mm    2.69mm  valve b  0.11-0.14mm
        b      0.15-0.18mm  2.69mm    2.73mm  valve c  0.11-0.14mm
        c      0.15-0.18mm  2.73mm    2.75mm  valve a  0.13-0.16mm
        Leave alone: d

      Shopping list: nothing to buy

      Measure again, before you swap or buy:
        b: a reading within 0.16-0.18mm would save 1 swap

      Pull and read: nothing

      """)
}

test "a good valve is listed with every thickness that would save a purchase" {
  expect run_sheet("""
    clearance intake 0.11-0.20mm
    valve a intake shim 2.75mm go 0.05mm no-go 0.08mm
    valve b intake shim 2.50mm go 0.05mm no-go 0.08mm
    valve c intake shim ? go 0.15mm no-go 0.18mm
    valve d intake shim ? go 0.11mm no-go 0.13mm
    spares 2.70mm 2.45mm
    """)
    == solved("""
      Swap list: 2 of 4 valves
        Valve  Gap now      Take out  Put in  From  Gap after
        a      0.05-0.08mm  2.75mm    2.65mm  shop  0.15-0.18mm
        b      0.05-0.08mm  2.50mm    2.40mm  shop  0.15-0.18mm
        Leave alone: c, d

      Shopping list: 2 shims
        1 x 2.40mm for b
        1 x 2.65mm for a
        This assumes steps of 0.05mm. Add a shop line to the sheet for other sizes.
        Not final: read the shims listed below first.

      Measure again, before you swap or buy:
        a: a reading within 0.06-0.08mm would save 1 purchase
        b: a reading within 0.06-0.08mm would save 1 purchase

      Pull and read, once the gaps are measured:
        c: a shim of 2.41-2.44mm or 2.66-2.69mm would save 1 purchase

      """)
}

test "a range of thicknesses may be a single one" {
  expect run_sheet("""
    clearance intake 0.11-0.20mm
    valve a intake shim 2.75mm go 0.03mm no-go 0.10mm
    valve b intake shim ? go 0.13mm no-go 0.15mm
    shop 2.50-3.00mm step 0.10mm
    """)
    == unsolved("""
      Swap list: nothing to swap
        Leave alone: b

      Shopping list: nothing to buy
        Not final: read the shims listed below first.

      NOT SOLVED: 1 valve, left with the same shim
        a: its gap is 0.03-0.10mm, and it needs a shim of 2.65-2.67mm, which isn't sold or free

      Measure again, before you swap or buy:
        a: a reading within 0.06-0.10mm would solve 1 more valve

      Pull and read, once the gaps are measured:
        b: a shim of 2.65mm would solve 1 more valve

      """)
}

test "changes and thicknesses are in the unit of the clearance" {
  expect run_sheet("""
    clearance intake 0.004-0.008in
    valve a intake shim 0.110in go 0.002in no-go 0.003in
    valve b intake shim ? go 0.006in no-go 0.007in
    valve c intake shim ? go 0.23mm no-go 0.25mm
    spares 0.109in
    shop 0.100-0.120in step 0.002in
    """)
    == unsolved("""
      Swap list: 1 of 3 valves
        Valve  Gap now        Take out  Put in   From  Gap after
        a      0.002-0.003in  0.110in   0.106in  shop  0.006-0.007in
        Leave alone: b

      Shopping list: 1 shim
        1 x 0.106in for a
        Not final: read the shims listed below first.

      NOT SOLVED: 1 valve, left with the same shim
        c: its gap is 0.23-0.25mm, and its shim hasn't been read

      Measure again: nothing

      Pull and read, once the gaps are measured:
        b: a shim of 0.107-0.108in would save 1 purchase
        c: it needs a shim that's 0.0019-0.0050in thicker

      """)
}

test "one shim may solve a chain of valves" {
  expect run_sheet("""
    clearance intake 0.10-0.20mm
    valve a intake shim 2.75mm go 0.03mm no-go 0.05mm
    valve b intake shim 2.68mm go 0.03mm no-go 0.05mm
    valve c intake shim 2.61mm go 0.03mm no-go 0.05mm
    valve d intake shim ? go 0.10mm no-go 0.12mm
    shop 2.40-2.45mm step 0.05mm
    """)
    == unsolved("""
      Swap list: nothing to swap
        Leave alone: d

      Shopping list: nothing to buy
        Not final: read the shims listed below first.

      NOT SOLVED: 3 valves, left with the same shim
        a: its gap is 0.03-0.05mm, and it needs a shim of 2.60-2.68mm, which isn't sold or free
        b: its gap is 0.03-0.05mm, and it needs a shim of 2.53-2.61mm, which isn't sold or free
        c: its gap is 0.03-0.05mm, and it needs a shim of 2.46-2.54mm, which isn't sold or free

      Measure again, before you swap or buy:
        c: a reading within 0.03-0.04mm would solve 3 more valves

      Pull and read, once the gaps are measured:
        d: a shim of 2.46-2.53mm would solve 3 more valves

      """)
}

test "the shopping list isn't final while an unread valve has to be measured again" {
  expect run_sheet("""
    clearance i 0.11-0.20mm
    valve a i shim ? go 0.05mm no-go 0.15mm
    valve b i shim 2.75mm go 0.05mm no-go 0.08mm
    """)
    == unsolved("""
      Swap list: 1 of 2 valves
        Valve  Gap now      Take out  Put in  From  Gap after
        b      0.05-0.08mm  2.75mm    2.65mm  shop  0.15-0.18mm

      Shopping list: 1 shim
        1 x 2.65mm for b
        This assumes steps of 0.05mm. Add a shop line to the sheet for other sizes.
        Not final: measure the gaps listed below first.

      NOT SOLVED: 1 valve, left with the same shim
        a: its gap is 0.05-0.15mm, and its shim hasn't been read

      Measure again, before you swap or buy:
        a: get its gauges within 0.09mm of each other before you pull its shim

      Pull and read: nothing

      """)
}

test "the shopping list isn't final while an unread valve's gauges give no range" {
  expect run_sheet("""
    clearance i 0.11-0.20mm
    valve s i shim 2.70mm scrap go 0.11mm no-go 0.20mm
    valve g i shim 2.70mm go 0.15mm no-go 0.18mm
    valve x i shim 2.83mm go 0.03mm no-go 0.10mm
    valve u i shim ? no-go 0.04mm
    spares 2.73mm
    shop 1.20-2.50mm step 0.05mm
    """)
    == unsolved("""
      Swap list: 1 of 4 valves
        Valve  Gap now      Take out  Put in  From    Gap after
        x      0.03-0.10mm  2.83mm    2.73mm  spares  0.13-0.20mm
        Leave alone: g

      Shopping list: nothing to buy
        Not final: measure the gaps listed below first.

      NOT SOLVED: 2 valves, left with the same shim
        s: its gap is 0.11-0.20mm, and it needs a shim of 2.70mm, which isn't sold or free. The shim in it is scrap
        u: the gauges don't give a range for its gap

      Measure again, before you swap or buy:
        u: no gauge went in. If not even the thinnest does, measure with a thinner shim

      Pull and read: nothing

      """)
}

test "a shim that needs the very same thickness is said to need 0.00mm more" {
  expect run_sheet("""
    clearance i 0.11-0.20mm
    valve a i shim ? scrap go 0.11mm no-go 0.20mm
    shop 1.20-3.50mm step 0.05mm
    """)
    == unsolved("""
      Swap list: nothing to swap

      Shopping list: nothing to buy
        Not final: read the shims listed below first.

      NOT SOLVED: 1 valve, left with the same shim
        a: its gap is 0.11-0.20mm, and its shim hasn't been read. The shim in it is scrap

      Measure again, before you swap or buy:
        a: measure it as closely as you can before you pull its shim, or the shop may have no size for it

      Pull and read, once the gaps are measured:
        a: it needs a shim that's 0.00mm thicker

      """)
}
