# The gaps, measured with the camshafts in. Only 1a's shim is known, from the last service.
clearance intake 0.11-0.20mm

valve 1a intake shim 2.75mm go 0.05mm no-go 0.08mm
valve 1b intake shim ?      go 0.15mm no-go 0.18mm
valve 2a intake shim ?      go 0.11mm no-go 0.13mm
valve 2b intake shim ?      go 0.23mm no-go 0.25mm

spares 2.70mm
shop 1.20-3.50mm step 0.05mm
