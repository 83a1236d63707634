# An eight-valve twin, measured cold with a mix of metric and inch gauges.
clearance intake   0.11-0.20mm
clearance exhaust  0.21-0.30mm

valve L-in1  intake   shim 2.75mm  go 0.05mm   no-go 0.08mm
valve L-in2  intake   shim 2.70mm  go 0.13mm   no-go 0.15mm
valve L-ex1  exhaust  shim 2.80mm  go 0.006in  no-go 0.007in
valve L-ex2  exhaust  shim 2.65mm  go 0.009in  no-go 0.010in
valve R-in1  intake   shim 2.68mm  go 0.20mm   no-go 0.23mm
valve R-in2  intake   shim 2.60mm  go 0.10mm   no-go 0.15mm
valve R-ex1  exhaust  shim 2.55mm  go 0.15mm   no-go 0.18mm
valve R-ex2  exhaust  shim 2.85mm  go 0.23mm   no-go 0.25mm

spares 2.72+-0.005mm 2.90mm x2
shop 1.20-3.50mm step 0.05mm
