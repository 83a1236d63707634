import ./lengths { exactly }

const start = "clearance in 0.11-0.20mm\nvalve a in shim 2.75mm\n"

test "every kind of line is read" {
  job = read("""
    # Comments and blank lines are skipped.

    clearance intake 0.11-0.20mm
    valve 1a  intake  shim 2.75+-0.005mm  no-go 0.15mm 0.13mm  go 0.004in  # cold
    spares 2.70mm 0.1in
    shop 1.20-3.50mm step 0.05mm
    shop 0.1-0.12in step 0.001in within 0.0001in
    """)

  inch_gauge = Measurement { low: 0.1016, high: 0.1016, unit: :inch }
  valve = Valve {
    name: "1a",
    clearance: Measurement { low: 0.11, high: 0.2 },
    shim: Shim { thickness: Measurement { low: 2.745, high: 2.755 }, label: "2.75+-0.005mm" },
    go: [inch_gauge],
    no_go: [exactly(0.15), exactly(0.13)],
  }

  expect job.valves == [valve]
  expect job.spares.map(spare => spare.thickness.low) == [2.7, 2.54]
  expect job.shop == [
    Sizes { thinnest: 1.2, thickest: 3.5, step: 0.05 },
    Sizes { thinnest: 2.54, thickest: 3.048, step: 0.0254, error: 0.00254, unit: :inch },
  ]
}

test "a valve's shim may be unread" {
  valve = read("{start}valve b in shim ? go 0.1mm").valves[1]
  expect valve.shim is none and valve.go == [exactly(0.1)]
}

test "no other length may be unread" {
  line = each(
    "clearance ex ?",
    "valve b in shim ? go ?",
    "valve b in shim 2mm no-go ?",
    "spares ?",
    "shop ? step 1mm",
    "shop 2-3mm step ?",
    "shop 2-3mm step 1mm within ?",
  )

  expect read(start + line) fails Mistake {
    message: "'?' isn't a length such as 2.75mm, 0.004in, 0.11-0.20mm or 2.75+-0.005mm",
    line: 3,
  }
}

test "a valve's shim may be scrap, whether or not it's been read" {
  (shim, gauges) = (each("2mm", "?"), each("", "go 0.1mm no-go 0.2mm"))
  sound = read("{start}valve b in shim {shim} {gauges}").valves[1]
  expect not sound.is_scrap
  expect read("{start}valve b in shim {shim} scrap {gauges}").valves[1]
    == Valve { ..sound, is_scrap: true }
}

test "nothing else may be scrap" {
  line = each(
    "valve b in shim scrap",
    "valve b in shim scrap 2mm",
    "valve b in shim 2mm scrap scrap",
    "valve b in shim 2mm go scrap 0.1mm",
    "valve b in shim 2mm go 0.1mm scrap no-go 0.2mm",
    "spares scrap",
    "spares 2mm x2 scrap",
  )

  expect read(start + line) fails Mistake { line: 3, .. }
}

test "scrap is still a name for a valve or a clearance" {
  valve = read("clearance scrap 0.1-0.2mm\nvalve scrap scrap shim 2mm").valves[0]
  expect valve.name == "scrap" and not valve.is_scrap
}

test "a sheet from Windows is read" {
  expect read("\u{feff}{start.replace("\n", "\r\n")}") == read(start)
}

test "a comment doesn't hide the valve after a lone carriage return" {
  expect read("{start}valve b in shim 2mm # cold\rvalve c in shim 2mm\r").valves.size == 3
}

// Everything that Unicode says must end a line.
fn any_line_end() -> Str {
  each("\n", "\r\n", "\r", "\x0b", "\x0c", "\u{85}", "\u{2028}", "\u{2029}")
}

test "every line is read and counted, however the lines end" {
  (first_end, second_end) = (any_line_end(), any_line_end())
  comment = each("", " # cold")
  text = "{start}valve b in shim 2mm{comment}{first_end}spares 1mm{comment}{second_end}"
  expect read("{text}valve c in shim 3mm")
    == read("{start}valve b in shim 2mm\nspares 1mm\nvalve c in shim 3mm")
  expect read("{text}valve c") fails Mistake { line: 5, .. }
}

test "the usual sizes are on sale if the sheet doesn't say" {
  expect read(start).shop == [usual_sizes]
}

test "a shop that mixes its units sells in millimeters" {
  expect read("{start}shop 0.1-0.12in step 0.05mm").shop[0].unit == :mm
}

test "a shop's size with a doubt isn't taken for a range of exact sizes" {
  expect read("{start}shop 2.66+-0.01mm step 0.05mm") fails Mistake {
    message: "a shop's sizes can't have +-. Write that as in: shop 2.65mm step 0.05mm within 0.005mm",
    line: 3,
  }
}

test "a shop line is refused, or else has the very size, step and doubt that are written first" {
  unit = each("mm", "in")
  [size, step, error] = ["0.1", "0.002", "0.001"].map(number => {
    "{number}{each("", "-0.2", "+-0.0005", "±0.0005")}{unit}"
  }) else panic("there are three numbers")

  job = read("{start}shop {size} step {step} within {error}") catch _ {
    // A line in one of the forms that README.md gives has to be accepted.
    expect not ["0.1{unit}", "0.1-0.2{unit}"].has(size)
      or (step, error) != ("0.002{unit}", "0.001{unit}")
    return
  }

  sizes = job.shop[0]
  expect [sizes.thinnest, sizes.step, sizes.error]
    == ["0.1", "0.002", "0.001"].map(number => Lengths.read("{number}{unit}").low)
}

test "a count repeats a spare, up to once for each valve" {
  job = read(
    "{start}spares 1mm x2 2mm 3mm x0 4mm x99999999999\nvalve b in shim 2mm\nvalve c in shim 2mm"
  )
  expect job.spares.map(spare => spare.label) == ["1mm", "1mm", "2mm", "4mm", "4mm", "4mm"]
}

test "a name can't control the terminal" {
  expect read("{start}valve \x1b[2J in shim 2mm").valves[1].name == "\u{fffd}[2J"
}

test "a sheet needs a valve" {
  expect read(each("", "clearance in 0.1-0.2mm")) fails Mistake { line: none, .. }
}

test "a mistake is reported with its line" {
  (line, message) = each(
    ("valves", "expected clearance, valve, spares or shop, not 'valves'"),
    ("clearance ex", "expected a line like: clearance intake 0.11-0.20mm"),
    ("clearance in 0.1-0.2mm", "there's already a clearance 'in'"),
    ("clearance ex 0.2mm", "a clearance needs both its limits, as in 0.11-0.20mm"),
    ("valve b in", "expected a line like: valve 1a intake shim 2.75mm go 0.10mm no-go 0.13mm"),
    ("valve a in shim 2mm", "there's already a valve 'a'"),
    ("valve b ex shim 2mm", "there's no clearance 'ex' above this line"),
    ("valve b in shim 0mm", "a shim has to be thicker than 0"),
    ("valve b in shim 2mm 0.1mm", "expected go or no-go, not '0.1mm'"),
    ("valve b in shim 2mm go 0.1 mm", "'0.1' needs mm or in after it, with no space"),
    ("spares 2mm x-1", "'x-1' isn't a count such as x3"),
    ("spares 2mm x99999999999999999999", "'x99999999999999999999' isn't a count such as x3"),
    ("spares 2750mm", "'2750mm' isn't between 0 and 1000mm"),
    ("shop 2-3mm", "expected a line like: shop 1.20-3.50mm step 0.05mm"),
    ("shop 2-3mm step 0mm", "the step has to be more than 0"),
    ("shop 2-3mm step 1-2mm", "'1-2mm' can't be a range"),
    ("shop 2-3mm step 1mm within 2mm", "a shim has to be thicker than 0"),
  )

  _ = read(start + line) catch mistake {
    expect mistake == Mistake { message, line: 3 }
    return
  }

  panic("the mistake wasn't noticed")
}
