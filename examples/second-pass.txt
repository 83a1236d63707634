# The same engine, after pulling the two shims that the first pass listed.
clearance intake 0.11-0.20mm

valve 1a intake shim 2.75mm go 0.05mm no-go 0.08mm
valve 1b intake shim 2.60mm go 0.15mm no-go 0.18mm
valve 2a intake shim ?      go 0.11mm no-go 0.13mm
valve 2b intake shim 2.68mm go 0.23mm no-go 0.25mm

spares 2.70mm
shop 1.20-3.50mm step 0.05mm
