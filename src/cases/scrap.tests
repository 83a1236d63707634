// Whole runs on sheets with scrap shims: how they're replaced, and when a gain has a warning.
import server/scenarios
import ../main { run_sheet, solved, unsolved }

with scenarios

test "a scrap shim comes out though its gap is good, and the same size may be bought" {
  expect run_sheet("""
    clearance intake 0.11-0.20mm
    valve 1a intake shim 2.75mm scrap go 0.13mm no-go 0.18mm
    valve 1b intake shim 2.60mm go 0.15mm no-go 0.18mm
    shop 1.20-3.50mm step 0.05mm
    """)
    == solved("""
      Swap list: 1 of 2 valves
        Valve  Gap now      Take out      Put in  From  Gap after
        1a     0.13-0.18mm  2.75mm scrap  2.75mm  shop  0.13-0.18mm
        Leave alone: 1b

      Shopping list: 1 shim
        1 x 2.75mm for 1a

      Measure again: nothing

      """)
}

test "a scrap shim isn't handed to a valve that it would fit" {
  expect run_sheet("""
    clearance intake 0.11-0.20mm
    valve 1a intake shim 2.75mm go 0.05mm no-go 0.08mm
    valve 2b intake shim 2.68mm scrap go 0.23mm no-go 0.25mm
    shop 1.20-3.50mm step 0.05mm
    """)
    == solved("""
      Swap list: 2 of 2 valves
        Valve  Gap now      Take out      Put in  From      Gap after
        1a     0.05-0.08mm  2.75mm        2.65mm  shop      0.15-0.18mm
        2b     0.23-0.25mm  2.68mm scrap  2.75mm  valve 1a  0.16-0.18mm

      Shopping list: 1 shim
        1 x 2.65mm for 1a

      Measure again: nothing

      """)
}

test "a good valve is disturbed to save buying a scrap shim's replacement" {
  expect run_sheet("""
    clearance intake 0.11-0.20mm
    valve 1a intake shim 2.75mm scrap go 0.13mm no-go 0.15mm
    valve 1b intake shim 2.72mm go 0.11mm no-go 0.13mm
    valve 2a intake shim 2.50mm go 0.13mm no-go 0.15mm
    spares 2.66mm
    shop 1.20-3.50mm step 0.05mm
    """)
    == solved("""
      Swap list: 2 of 3 valves
        Valve  Gap now      Take out      Put in  From      Gap after
        1a     0.13-0.15mm  2.75mm scrap  2.72mm  valve 1b  0.16-0.18mm
        1b     0.11-0.13mm  2.72mm        2.66mm  spares    0.17-0.19mm
        Leave alone: 2a

      Shopping list: nothing to buy

      Measure again: nothing

      """)
}

test "spares of the same thickness replace scrap shims" {
  expect run_sheet("""
    clearance exhaust 0.008-0.012in
    valve 1x exhaust shim 0.108+-0.0002in scrap go 0.009in no-go 0.010in
    valve 2x exhaust shim 0.108+-0.0002in scrap go 0.010in no-go 0.011in
    spares 0.108in x2
    """)
    == solved("""
      Swap list: 2 of 2 valves
        Valve  Gap now        Take out               Put in   From    Gap after
        1x     0.009-0.010in  0.108+-0.0002in scrap  0.108in  spares  0.0088-0.0102in
        2x     0.010-0.011in  0.108+-0.0002in scrap  0.108in  spares  0.0098-0.0112in

      Shopping list: nothing to buy

      Measure again: nothing

      """)
}

test "a scrap shim with no replacement is reported, and never left alone" {
  expect run_sheet("""
    clearance intake 0.11-0.20mm
    valve 1a intake shim 2.75mm scrap go 0.13mm no-go 0.18mm
    shop 1.20-2.50mm step 0.05mm
    """)
    == unsolved("""
      Swap list: nothing to swap

      Shopping list: nothing to buy

      NOT SOLVED: 1 valve, left with the same shim
        1a: its gap is 0.13-0.18mm, and it needs a shim of 2.73-2.77mm, which isn't sold or free. The shim in it is scrap

      Measure again: nothing

      """)
}

test "a closer reading may find a scrap shim's replacement, but never keeps it" {
  expect run_sheet("""
    clearance intake 0.11-0.20mm
    valve 1a intake shim 2.75mm scrap go 0.10mm no-go 0.13mm
    valve 1b intake shim 2.40mm scrap go 0.10mm no-go 0.15mm
    spares 2.42mm
    shop 1.20-3.50mm step 0.05mm
    """)
    == solved("""
      Swap list: 2 of 2 valves
        Valve  Gap now      Take out      Put in  From  Gap after
        1a     0.10-0.13mm  2.75mm scrap  2.70mm  shop  0.15-0.18mm
        1b     0.10-0.15mm  2.40mm scrap  2.35mm  shop  0.15-0.20mm

      Shopping list: 2 shims
        1 x 2.35mm for 1b
        1 x 2.70mm for 1a

      Measure again, before you swap or buy:
        1b: a reading within 0.13-0.15mm would save 1 purchase

      """)
}

test "an unread shim may be worth pulling to replace a scrap one" {
  expect run_sheet("""
    clearance intake 0.11-0.20mm
    valve 1a intake shim 2.75mm scrap go 0.13mm no-go 0.15mm
    valve 1b intake shim ? go 0.11mm no-go 0.13mm
    spares 2.66mm
    shop 1.20-3.50mm step 0.05mm
    """)
    == solved("""
      Swap list: 1 of 2 valves
        Valve  Gap now      Take out      Put in  From  Gap after
        1a     0.13-0.15mm  2.75mm scrap  2.75mm  shop  0.13-0.15mm
        Leave alone: 1b

      Shopping list: 1 shim
        1 x 2.75mm for 1a
        Not final: read the shims listed below first.

      Measure again: nothing

      Pull and read, once the gaps are measured:
        1b: a shim of 2.70-2.73mm would save 1 purchase

      """)
}

test "a scrap shim that stays in is called scrap, whatever the reason" {
  expect run_sheet("""
    clearance i 0.11-0.20mm
    valve a i shim 2.77mm scrap go 0.13mm no-go 0.20mm
    valve b i shim ? scrap go 0.13mm no-go 0.15mm
    valve c i shim 2.60mm scrap go 0.13mm
    valve d i shim 2.50mm scrap go 0.05mm no-go 0.18mm
    shop 2.70-3.00mm step 0.05mm
    """)
    == unsolved("""
      Swap list: nothing to swap

      Shopping list: nothing to buy
        Not final: read the shims listed below first.

      NOT SOLVED: 4 valves, left with the same shim
        a: its gap is 0.13-0.20mm, and it needs a shim of 2.77-2.79mm, which isn't sold or free. The shim in it is scrap
        b: its gap is 0.13-0.15mm, and its shim hasn't been read. The shim in it is scrap
        c: the gauges don't give a range for its gap. The shim in it is scrap
        d: a gap of 0.05-0.18mm with a shim of 2.50mm is too uncertain for any swap. The shim in it is scrap

      Measure again, before you swap or buy:
        a: a reading within 0.14-0.20mm would solve 1 more valve
        c: try thicker gauges until one doesn't go in

      Pull and read, once the gaps are measured:
        b: it needs a shim that's 0.00-0.05mm thinner or 0.00-0.02mm thicker

      """)
}

test "a reading whose saving could leave a scrap shim in says so" {
  expect run_sheet("""
    clearance i 0.11-0.20mm
    valve s i shim 2.73mm scrap go 0.11mm no-go 0.18mm
    valve x i shim 2.78mm go 0.06mm no-go 0.13mm
    valve g i shim 2.72mm go 0.15mm no-go 0.18mm
    """)
    == unsolved("""
      Swap list: 2 of 3 valves
        Valve  Gap now      Take out      Put in  From     Gap after
        s      0.11-0.18mm  2.73mm scrap  2.72mm  valve g  0.12-0.19mm
        g      0.15-0.18mm  2.72mm        2.75mm  shop     0.12-0.15mm

      Shopping list: 1 shim
        1 x 2.75mm for g
        This assumes steps of 0.05mm. Add a shop line to the sheet for other sizes.

      NOT SOLVED: 1 valve, left with the same shim
        x: its gap is 0.06-0.13mm, and it needs a shim of 2.71-2.73mm, which isn't sold or free

      Measure again, before you swap or buy:
        s: a reading within 0.11-0.17mm would solve 1 more valve
        x: a reading within 0.06-0.12mm would solve 1 more valve
        g: a reading within 0.17-0.18mm would save 1 purchase, but could leave a scrap shim in

      """)
}

test "a thickness whose saving could leave a scrap shim in says so" {
  expect run_sheet("""
    clearance i 0.11-0.20mm
    valve s i shim 2.73mm scrap go 0.11mm no-go 0.18mm
    valve x i shim 2.76mm go 0.03mm no-go 0.05mm
    valve g i shim 2.72mm go 0.15mm no-go 0.18mm
    valve d i shim ? go 0.15mm no-go 0.18mm
    shop 2.75-3.00mm step 0.05mm
    """)
    == unsolved("""
      Swap list: 2 of 4 valves
        Valve  Gap now      Take out      Put in  From     Gap after
        s      0.11-0.18mm  2.73mm scrap  2.72mm  valve g  0.12-0.19mm
        g      0.15-0.18mm  2.72mm        2.75mm  shop     0.12-0.15mm
        Leave alone: d

      Shopping list: 1 shim
        1 x 2.75mm for g
        Not final: read the shims listed below first.

      NOT SOLVED: 1 valve, left with the same shim
        x: its gap is 0.03-0.05mm, and it needs a shim of 2.61-2.68mm, which isn't sold or free

      Measure again, before you swap or buy:
        s: a reading within 0.13-0.18mm would save 1 swap

      Pull and read, once the gaps are measured:
        d: a shim of 2.68mm would save 1 purchase, but could leave a scrap shim in

      """)
}

test "a scrap valve wins a tie for the last spare" {
  expect run_sheet("""
    clearance i 0.11-0.20mm
    valve t i shim 3.60mm go 0.05mm no-go 0.08mm
    valve s i shim 3.50mm scrap go 0.13mm no-go 0.15mm
    spares 3.50mm
    shop 2.00-3.00mm step 0.05mm
    """)
    == unsolved("""
      Swap list: 1 of 2 valves
        Valve  Gap now      Take out      Put in  From    Gap after
        s      0.13-0.15mm  3.50mm scrap  3.50mm  spares  0.13-0.15mm

      Shopping list: nothing to buy

      NOT SOLVED: 1 valve, left with the same shim
        t: its gap is 0.05-0.08mm, and it needs a shim of 3.48-3.54mm, which isn't sold or free

      Measure again: nothing

      """)
}

test "a reading that solves one more valve may still leave a scrap shim in" {
  expect run_sheet("""
    clearance i 0.11-0.20mm
    valve s i shim 2.73mm scrap go 0.12mm no-go 0.18mm
    valve g i shim 2.72mm go 0.15mm no-go 0.18mm
    valve x i shim 2.78mm go 0.06mm no-go 0.13mm
    valve h i shim 2.66mm go 0.18mm no-go 0.25mm
    shop 1.20-3.50mm step 0.05mm
    """)
    == unsolved("""
      Swap list: 2 of 4 valves
        Valve  Gap now      Take out      Put in  From     Gap after
        s      0.12-0.18mm  2.73mm scrap  2.72mm  valve g  0.13-0.19mm
        g      0.15-0.18mm  2.72mm        2.75mm  shop     0.12-0.15mm

      Shopping list: 1 shim
        1 x 2.75mm for g

      NOT SOLVED: 2 valves, left with the same shim
        x: its gap is 0.06-0.13mm, and it needs a shim of 2.71-2.73mm, which isn't sold or free
        h: its gap is 0.18-0.25mm, and it needs a shim of 2.71-2.73mm, which isn't sold or free

      Measure again, before you swap or buy:
        s: a reading within 0.12-0.17mm would solve 1 more valve
        g: a reading within 0.17-0.18mm would save 1 purchase, but could leave a scrap shim in
        x: a reading within 0.06-0.12mm would solve 1 more valve, but could leave a scrap shim in
        h: a reading within 0.18-0.24mm would solve 1 more valve, but could leave a scrap shim in

      """)
}
