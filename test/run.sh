#!/bin/sh
# Runs the built program, $PROGRAM, with the Python that it ships with. It starts in an empty folder.
set -eu

cat > sheet <<'END'
clearance intake 0.11-0.20mm
valve a intake shim 2.75mm go 0.002in no-go 0.003in
spares 2.65±0.005mm
END

"$PROGRAM" sheet > out
diff - out <<'END'
Swap list: 1 of 1 valve
  Valve  Gap now        Take out  Put in        From    Gap after
  a      0.002-0.003in  2.75mm    2.65±0.005mm  spares  0.0057-0.0072in

Shopping list: nothing to buy

Measure again: nothing
END

code=0
"$PROGRAM" missing 2> err || code=$?
test "$code" = 2
grep -q 'no such file or folder' err
