// Whole runs on sheets whose gauges are out of order, inexact or at odds.
import server/scenarios
import ../main { run_sheet, solved, unsolved }

with scenarios

test "a valve's gauges may come in any order, among comments and blank lines" {
  expect run_sheet("""
    # Measured cold.
    clearance i 0.11-0.20mm

    valve a i shim 2.75mm go 0.002in 0.0015in no-go 0.004in 0.003in  # tight
    valve b i shim 2.60mm no-go 0.15mm go 0.13mm
    spares 2.65±0.005mm
    """)
    == solved("""
      Swap list: 1 of 2 valves
        Valve  Gap now        Take out  Put in        From    Gap after
        a      0.002-0.003in  2.75mm    2.65±0.005mm  spares  0.0057-0.0072in
        Leave alone: b

      Shopping list: nothing to buy

      Measure again: nothing

      """)
}

test "gauges that meet give a range only if they're inexact, and a gap may be too tight to solve" {
  expect run_sheet("""
    clearance i 0.11-0.20mm
    valve a i shim 2.75mm go 0.005in no-go 0.127mm
    valve b i shim 2.60mm go 0.13+-0.005mm no-go 0.13+-0.005mm
    valve c i shim 0.05mm go 0.01mm no-go 0.02mm
    """)
    == unsolved("""
      Swap list: nothing to swap
        Leave alone: b

      Shopping list: nothing to buy
        This assumes steps of 0.05mm. Add a shop line to the sheet for other sizes.

      NOT SOLVED: 2 valves, left with the same shim
        a: the gauges don't give a range for its gap
        c: its gap is 0.01-0.02mm, and no shim is thin enough

      Measure again, before you swap or buy:
        a: a gauge went in, and one that's no thicker didn't

      """)
}
