// These tests run the real main, and the real Python, on a simulated machine.
import server/scenarios { CommandResult, run_command, start_command }

const good_sheet = "clearance in 0.1-0.2mm\nvalve a in shim 2.75mm go 0.1mm no-go 0.2mm\n"
const good_plan = """
  Swap list: nothing to swap
    Leave alone: a

  Shopping list: nothing to buy

  Measure again: nothing

  """

fn with_tool(scene: fn()) {
  scenarios.run(main, autostart: false, files: [("sheet", good_sheet)], scene)
}

test "the sheet is a file or standard input" with scenarios {
  with_tool(() => {
    expect run_command("sheet") == CommandResult { stdout: good_plan }
    expect run_command("", input: good_sheet) == CommandResult { stdout: good_plan }
    expect run_command("-", input: good_sheet) == CommandResult { stdout: good_plan }
    expect run_command("--help").stdout.contains("usage")
  })
}

test "the help says how to mark a shim as scrap" with scenarios {
  with_tool(() => {
    expect run_command("--help").stdout.contains("shim 2.70mm scrap go")
  })
}

test "an unsolved valve gives exit code 1" with scenarios {
  with_tool(() => {
    result = run_command("", input: good_sheet + "valve b in shim 2.75mm go 0.1mm")
    expect result.exit_code == 1 and result.stdout.contains("NOT SOLVED: 1 valve")
  })
}

fn refused(message: Str) -> CommandResult {
  CommandResult { exit_code: 2, stderr: "shim-shuffle: {message}\n" }
}

test "bad input gives exit code 2, and no plan" with scenarios {
  with_tool(() => {
    scenarios.write_file("latin1", concat([good_sheet, [0xb1]]))
    expect run_command("x") == refused("\"x\": no such file or folder")
    expect run_command("latin1") == refused("the sheet isn't UTF-8 text")
    expect run_command("", input: "") == refused("the sheet has no valves")
    expect run_command("", input: good_sheet + "spares 2.70")
      == refused("line 3: '2.70' needs mm or in after it, with no space")
    expect run_command("", input: good_sheet + "spares ?")
      == refused("line 3: '?' isn't a length such as 2.75mm, 0.004in, 0.11-0.20mm or 2.75+-0.005mm")
  })
}

test "lost output gives exit code 3" with scenarios {
  with_tool(() => {
    process = start_command("sheet")
    process.close_output()
    expect process.wait_for_exit(1m) == 3
  })
}

test "from the gaps alone, it says which shims to pull and how each has to change" with scenarios {
  sheet_text = """
    clearance intake 0.11-0.20mm
    clearance exhaust 0.21-0.30mm
    valve 1a intake shim ? go 0.05mm no-go 0.08mm
    valve 1b intake shim ? go 0.13mm no-go 0.15mm
    valve 2a exhaust shim ? go 0.20mm no-go 0.23mm
    valve 2b exhaust shim ? go 0.33mm no-go 0.35mm
    spares 2.70mm
    """

  stdout = """
    Swap list: nothing to swap
      Leave alone: 1b

    Shopping list: nothing to buy
      This assumes steps of 0.05mm. Add a shop line to the sheet for other sizes.
      Not final: read the shims listed below first.

    NOT SOLVED: 3 valves, left with the same shim
      1a: its gap is 0.05-0.08mm, and its shim hasn't been read
      2a: its gap is 0.20-0.23mm, and its shim hasn't been read
      2b: its gap is 0.33-0.35mm, and its shim hasn't been read

    Measure again, before you swap or buy:
      2a: a reading within 0.21-0.23mm would solve 1 more valve

    Pull and read, once the gaps are measured:
      1a: it needs a shim that's 0.06-0.12mm thinner
      2a: it needs a shim that's 0.01-0.07mm thinner
      2b: it needs a shim that's 0.05-0.12mm thicker

    """

  with_tool(() => {
    expect run_command("", input: sheet_text) == CommandResult { exit_code: 1, stdout }
  })
}

test "a shim isn't pulled until its gap is known well enough" with scenarios {
  sheet_text = """
    clearance intake 0.11-0.20mm
    valve a intake shim ? go 0.05mm no-go 0.15mm
    valve b intake shim ? no-go 0.04mm
    valve c intake shim ? go 0.25mm no-go 0.34mm
    shop 1.20-3.50mm step 0.05mm
    """

  stdout = """
    Swap list: nothing to swap

    Shopping list: nothing to buy
      Not final: read the shims listed below first.

    NOT SOLVED: 3 valves, left with the same shim
      a: its gap is 0.05-0.15mm, and its shim hasn't been read
      b: the gauges don't give a range for its gap
      c: its gap is 0.25-0.34mm, and its shim hasn't been read

    Measure again, before you swap or buy:
      a: get its gauges within 0.09mm of each other before you pull its shim
      b: no gauge went in. If not even the thinnest does, measure with a thinner shim
      c: measure it as closely as you can before you pull its shim, or the shop may have no size for it

    Pull and read, once the gaps are measured:
      c: it needs a shim that's 0.14mm thicker

    """

  with_tool(() => {
    expect run_command("", input: sheet_text) == CommandResult { exit_code: 1, stdout }
  })
}

test "a shim isn't pulled just to save swaps" with scenarios {
  sheet_text = """
    clearance intake 0.10-0.20mm
    valve a intake shim 2.75mm go 0.05mm no-go 0.08mm
    valve b intake shim 2.69mm go 0.15mm no-go 0.18mm
    valve c intake shim 2.73mm go 0.15mm no-go 0.18mm
    valve d intake shim ? go 0.17mm no-go 0.20mm
    """

  stdout = """
    Swap list: 3 of 4 valves
      Valve  Gap now      Take out  Put in  From     Gap after
      a      0.05-0.08mm  2.75mm    2.69mm  valve b  0.11-0.14mm
      b      0.15-0.18mm  2.69mm    2.73mm  valve c  0.11-0.14mm
      c      0.15-0.18mm  2.73mm    2.75mm  valve a  0.13-0.16mm
      Leave alone: d

    Shopping list: nothing to buy

    Measure again, before you swap or buy:
      b: a reading within 0.16-0.18mm would save 1 swap

    Pull and read: nothing

    """

  with_tool(() => {
    expect run_command("", input: sheet_text) == CommandResult { stdout }
  })
}

test "a good valve is listed with every thickness that would save a purchase" with scenarios {
  sheet_text = """
    clearance intake 0.11-0.20mm
    valve a intake shim 2.75mm go 0.05mm no-go 0.08mm
    valve b intake shim 2.50mm go 0.05mm no-go 0.08mm
    valve c intake shim ? go 0.15mm no-go 0.18mm
    valve d intake shim ? go 0.11mm no-go 0.13mm
    spares 2.70mm 2.45mm
    """

  stdout = """
    Swap list: 2 of 4 valves
      Valve  Gap now      Take out  Put in  From  Gap after
      a      0.05-0.08mm  2.75mm    2.65mm  shop  0.15-0.18mm
      b      0.05-0.08mm  2.50mm    2.40mm  shop  0.15-0.18mm
      Leave alone: c, d

    Shopping list: 2 shims
      1 x 2.40mm for b
      1 x 2.65mm for a
      This assumes steps of 0.05mm. Add a shop line to the sheet for other sizes.
      Not final: read the shims listed below first.

    Measure again, before you swap or buy:
      a: a reading within 0.06-0.08mm would save 1 purchase
      b: a reading within 0.06-0.08mm would save 1 purchase

    Pull and read, once the gaps are measured:
      c: a shim of 2.41-2.44mm or 2.66-2.69mm would save 1 purchase

    """

  with_tool(() => {
    expect run_command("", input: sheet_text) == CommandResult { stdout }
  })
}

test "a range of thicknesses may be a single one" with scenarios {
  sheet_text = """
    clearance intake 0.11-0.20mm
    valve a intake shim 2.75mm go 0.03mm no-go 0.10mm
    valve b intake shim ? go 0.13mm no-go 0.15mm
    shop 2.50-3.00mm step 0.10mm
    """

  stdout = """
    Swap list: nothing to swap
      Leave alone: b

    Shopping list: nothing to buy
      Not final: read the shims listed below first.

    NOT SOLVED: 1 valve, left with the same shim
      a: its gap is 0.03-0.10mm, and it needs a shim of 2.65-2.67mm, which isn't sold or free

    Measure again, before you swap or buy:
      a: a reading within 0.06-0.10mm would solve 1 more valve

    Pull and read, once the gaps are measured:
      b: a shim of 2.65mm would solve 1 more valve

    """

  with_tool(() => {
    expect run_command("", input: sheet_text) == CommandResult { exit_code: 1, stdout }
  })
}

test "changes and thicknesses are in the unit of the clearance" with scenarios {
  sheet_text = """
    clearance intake 0.004-0.008in
    valve a intake shim 0.110in go 0.002in no-go 0.003in
    valve b intake shim ? go 0.006in no-go 0.007in
    valve c intake shim ? go 0.23mm no-go 0.25mm
    spares 0.109in
    shop 0.100-0.120in step 0.002in
    """

  stdout = """
    Swap list: 1 of 3 valves
      Valve  Gap now        Take out  Put in   From  Gap after
      a      0.002-0.003in  0.110in   0.106in  shop  0.006-0.007in
      Leave alone: b

    Shopping list: 1 shim
      1 x 0.106in for a
      Not final: read the shims listed below first.

    NOT SOLVED: 1 valve, left with the same shim
      c: its gap is 0.23-0.25mm, and its shim hasn't been read

    Measure again: nothing

    Pull and read, once the gaps are measured:
      b: a shim of 0.107-0.108in would save 1 purchase
      c: it needs a shim that's 0.0019-0.0050in thicker

    """

  with_tool(() => {
    expect run_command("", input: sheet_text) == CommandResult { exit_code: 1, stdout }
  })
}

test "one shim may solve a chain of valves" with scenarios {
  sheet_text = """
    clearance intake 0.10-0.20mm
    valve a intake shim 2.75mm go 0.03mm no-go 0.05mm
    valve b intake shim 2.68mm go 0.03mm no-go 0.05mm
    valve c intake shim 2.61mm go 0.03mm no-go 0.05mm
    valve d intake shim ? go 0.10mm no-go 0.12mm
    shop 2.40-2.45mm step 0.05mm
    """

  stdout = """
    Swap list: nothing to swap
      Leave alone: d

    Shopping list: nothing to buy
      Not final: read the shims listed below first.

    NOT SOLVED: 3 valves, left with the same shim
      a: its gap is 0.03-0.05mm, and it needs a shim of 2.60-2.68mm, which isn't sold or free
      b: its gap is 0.03-0.05mm, and it needs a shim of 2.53-2.61mm, which isn't sold or free
      c: its gap is 0.03-0.05mm, and it needs a shim of 2.46-2.54mm, which isn't sold or free

    Measure again, before you swap or buy:
      c: a reading within 0.03-0.04mm would solve 3 more valves

    Pull and read, once the gaps are measured:
      d: a shim of 2.46-2.53mm would solve 3 more valves

    """

  with_tool(() => {
    expect run_command("", input: sheet_text) == CommandResult { exit_code: 1, stdout }
  })
}

test "a scrap shim comes out though its gap is good, and the same size may be bought"
    with scenarios {
  sheet_text = """
    clearance intake 0.11-0.20mm
    valve 1a intake shim 2.75mm scrap go 0.13mm no-go 0.18mm
    valve 1b intake shim 2.60mm go 0.15mm no-go 0.18mm
    shop 1.20-3.50mm step 0.05mm
    """

  stdout = """
    Swap list: 1 of 2 valves
      Valve  Gap now      Take out      Put in  From  Gap after
      1a     0.13-0.18mm  2.75mm scrap  2.75mm  shop  0.13-0.18mm
      Leave alone: 1b

    Shopping list: 1 shim
      1 x 2.75mm for 1a

    Measure again: nothing

    """

  with_tool(() => {
    expect run_command("", input: sheet_text) == CommandResult { stdout }
  })
}

test "a scrap shim isn't handed to a valve that it would fit" with scenarios {
  sheet_text = """
    clearance intake 0.11-0.20mm
    valve 1a intake shim 2.75mm go 0.05mm no-go 0.08mm
    valve 2b intake shim 2.68mm scrap go 0.23mm no-go 0.25mm
    shop 1.20-3.50mm step 0.05mm
    """

  stdout = """
    Swap list: 2 of 2 valves
      Valve  Gap now      Take out      Put in  From      Gap after
      1a     0.05-0.08mm  2.75mm        2.65mm  shop      0.15-0.18mm
      2b     0.23-0.25mm  2.68mm scrap  2.75mm  valve 1a  0.16-0.18mm

    Shopping list: 1 shim
      1 x 2.65mm for 1a

    Measure again: nothing

    """

  with_tool(() => {
    expect run_command("", input: sheet_text) == CommandResult { stdout }
  })
}

test "a good valve is disturbed to save buying a scrap shim's replacement" with scenarios {
  sheet_text = """
    clearance intake 0.11-0.20mm
    valve 1a intake shim 2.75mm scrap go 0.13mm no-go 0.15mm
    valve 1b intake shim 2.72mm go 0.11mm no-go 0.13mm
    valve 2a intake shim 2.50mm go 0.13mm no-go 0.15mm
    spares 2.66mm
    shop 1.20-3.50mm step 0.05mm
    """

  stdout = """
    Swap list: 2 of 3 valves
      Valve  Gap now      Take out      Put in  From      Gap after
      1a     0.13-0.15mm  2.75mm scrap  2.72mm  valve 1b  0.16-0.18mm
      1b     0.11-0.13mm  2.72mm        2.66mm  spares    0.17-0.19mm
      Leave alone: 2a

    Shopping list: nothing to buy

    Measure again: nothing

    """

  with_tool(() => {
    expect run_command("", input: sheet_text) == CommandResult { stdout }
  })
}

test "spares of the same thickness replace scrap shims" with scenarios {
  sheet_text = """
    clearance exhaust 0.008-0.012in
    valve 1x exhaust shim 0.108+-0.0002in scrap go 0.009in no-go 0.010in
    valve 2x exhaust shim 0.108+-0.0002in scrap go 0.010in no-go 0.011in
    spares 0.108in x2
    """

  stdout = """
    Swap list: 2 of 2 valves
      Valve  Gap now        Take out               Put in   From    Gap after
      1x     0.009-0.010in  0.108+-0.0002in scrap  0.108in  spares  0.0088-0.0102in
      2x     0.010-0.011in  0.108+-0.0002in scrap  0.108in  spares  0.0098-0.0112in

    Shopping list: nothing to buy

    Measure again: nothing

    """

  with_tool(() => {
    expect run_command("", input: sheet_text) == CommandResult { stdout }
  })
}

test "scrap is bad input among the gauges or the spares" with scenarios {
  start = "clearance intake 0.11-0.20mm\n"
  in_gauges = "valve 1a intake shim 2.75mm go 0.13mm no-go 0.15mm scrap\n"
  in_spares = "valve scrap intake shim 2.75mm scrap go 0.13mm no-go 0.15mm\nspares 2.70mm scrap\n"
  message = "'scrap' isn't a length such as 2.75mm, 0.004in, 0.11-0.20mm or 2.75+-0.005mm"
  with_tool(() => {
    expect run_command("", input: start + in_gauges) == refused("line 2: {message}")
    expect run_command("", input: start + in_spares) == refused("line 3: {message}")
  })
}

test "a scrap shim with no replacement is reported, and never left alone" with scenarios {
  sheet_text = """
    clearance intake 0.11-0.20mm
    valve 1a intake shim 2.75mm scrap go 0.13mm no-go 0.18mm
    shop 1.20-2.50mm step 0.05mm
    """

  stdout = """
    Swap list: nothing to swap

    Shopping list: nothing to buy

    NOT SOLVED: 1 valve, left with the same shim
      1a: its gap is 0.13-0.18mm, and it needs a shim of 2.73-2.77mm, which isn't sold or free. The shim in it is scrap

    Measure again: nothing

    """

  with_tool(() => {
    expect run_command("", input: sheet_text) == CommandResult { exit_code: 1, stdout }
  })
}

test "a closer reading may find a scrap shim's replacement, but never keeps it" with scenarios {
  sheet_text = """
    clearance intake 0.11-0.20mm
    valve 1a intake shim 2.75mm scrap go 0.10mm no-go 0.13mm
    valve 1b intake shim 2.40mm scrap go 0.10mm no-go 0.15mm
    spares 2.42mm
    shop 1.20-3.50mm step 0.05mm
    """

  stdout = """
    Swap list: 2 of 2 valves
      Valve  Gap now      Take out      Put in  From  Gap after
      1a     0.10-0.13mm  2.75mm scrap  2.70mm  shop  0.15-0.18mm
      1b     0.10-0.15mm  2.40mm scrap  2.35mm  shop  0.15-0.20mm

    Shopping list: 2 shims
      1 x 2.35mm for 1b
      1 x 2.70mm for 1a

    Measure again, before you swap or buy:
      1b: a reading within 0.13-0.15mm would save 1 purchase

    """

  with_tool(() => {
    expect run_command("", input: sheet_text) == CommandResult { stdout }
  })
}

test "an unread shim may be worth pulling to replace a scrap one" with scenarios {
  sheet_text = """
    clearance intake 0.11-0.20mm
    valve 1a intake shim 2.75mm scrap go 0.13mm no-go 0.15mm
    valve 1b intake shim ? go 0.11mm no-go 0.13mm
    spares 2.66mm
    shop 1.20-3.50mm step 0.05mm
    """

  stdout = """
    Swap list: 1 of 2 valves
      Valve  Gap now      Take out      Put in  From  Gap after
      1a     0.13-0.15mm  2.75mm scrap  2.75mm  shop  0.13-0.15mm
      Leave alone: 1b

    Shopping list: 1 shim
      1 x 2.75mm for 1a
      Not final: read the shims listed below first.

    Measure again: nothing

    Pull and read, once the gaps are measured:
      1b: a shim of 2.70-2.73mm would save 1 purchase

    """

  with_tool(() => {
    expect run_command("", input: sheet_text) == CommandResult { stdout }
  })
}

test "a scrap shim that stays in is called scrap, whatever the reason" with scenarios {
  sheet_text = """
    clearance i 0.11-0.20mm
    valve a i shim 2.77mm scrap go 0.13mm no-go 0.20mm
    valve b i shim ? scrap go 0.13mm no-go 0.15mm
    valve c i shim 2.60mm scrap go 0.13mm
    valve d i shim 2.50mm scrap go 0.05mm no-go 0.18mm
    shop 2.70-3.00mm step 0.05mm
    """

  stdout = """
    Swap list: nothing to swap

    Shopping list: nothing to buy
      Not final: read the shims listed below first.

    NOT SOLVED: 4 valves, left with the same shim
      a: its gap is 0.13-0.20mm, and it needs a shim of 2.77-2.79mm, which isn't sold or free. The shim in it is scrap
      b: its gap is 0.13-0.15mm, and its shim hasn't been read. The shim in it is scrap
      c: the gauges don't give a range for its gap. The shim in it is scrap
      d: a gap of 0.05-0.18mm with a shim of 2.50mm is too uncertain for any swap. The shim in it is scrap

    Measure again, before you swap or buy:
      a: a reading within 0.14-0.20mm would solve 1 more valve
      c: try thicker gauges until one doesn't go in

    Pull and read, once the gaps are measured:
      b: it needs a shim that's 0.00-0.05mm thinner or 0.00-0.02mm thicker

    """

  with_tool(() => {
    expect run_command("", input: sheet_text) == CommandResult { exit_code: 1, stdout }
  })
}

test "a gap that may be too rough for the shop is measured before its shim is pulled"
    with scenarios {
  sheet_text = """
    clearance i 0.10-0.15mm
    clearance e 0.21-0.29mm
    valve a i shim ? go 0.05mm no-go 0.08mm
    valve b i shim ? go 0.08mm no-go 0.13mm
    valve c i shim ? go 0.10mm no-go 0.13mm
    valve d e shim ? go 0.15mm no-go 0.18mm
    valve f e shim ? scrap go 0.23mm no-go 0.28mm
    """

  stdout = """
    Swap list: nothing to swap
      Leave alone: c

    Shopping list: nothing to buy
      This assumes steps of 0.05mm. Add a shop line to the sheet for other sizes.
      Not final: read the shims listed below first.

    NOT SOLVED: 4 valves, left with the same shim
      a: its gap is 0.05-0.08mm, and its shim hasn't been read
      b: its gap is 0.08-0.13mm, and its shim hasn't been read
      d: its gap is 0.15-0.18mm, and its shim hasn't been read
      f: its gap is 0.23-0.28mm, and its shim hasn't been read. The shim in it is scrap

    Measure again, before you swap or buy:
      a: measure it as closely as you can before you pull its shim, or the shop may have no size for it
      b: a reading within 0.10-0.13mm would solve 1 more valve
      f: measure it as closely as you can before you pull its shim, or the shop may have no size for it

    Pull and read, once the gaps are measured:
      a: it needs a shim that's 0.05-0.07mm thinner
      b: it needs a shim that's 0.02mm thinner
      d: it needs a shim that's 0.06-0.11mm thinner
      f: it needs a shim that's 0.00-0.01mm thinner or 0.00-0.02mm thicker

    """

  with_tool(() => {
    expect run_command("", input: sheet_text) == CommandResult { exit_code: 1, stdout }
  })
}

test "a gap may be too rough if it is for every shop line, with its within" with scenarios {
  sheet_text = """
    clearance i 0.11-0.20mm
    valve a i shim ? go 0.05mm no-go 0.08mm
    valve b i shim ? go 0.23mm no-go 0.25mm
    shop 1.20-3.50mm step 0.10mm
    shop 1.20-3.50mm step 0.05mm within 0.01mm
    """

  stdout = """
    Swap list: nothing to swap

    Shopping list: nothing to buy
      Not final: read the shims listed below first.

    NOT SOLVED: 2 valves, left with the same shim
      a: its gap is 0.05-0.08mm, and its shim hasn't been read
      b: its gap is 0.23-0.25mm, and its shim hasn't been read

    Measure again, before you swap or buy:
      a: measure it as closely as you can before you pull its shim, or the shop may have no size for it

    Pull and read, once the gaps are measured:
      a: it needs a shim that's 0.06-0.12mm thinner
      b: it needs a shim that's 0.05-0.12mm thicker

    """

  with_tool(() => {
    expect run_command("", input: sheet_text) == CommandResult { exit_code: 1, stdout }
  })
}

test "a reading whose saving could leave a scrap shim in says so" with scenarios {
  sheet_text = """
    clearance i 0.11-0.20mm
    valve s i shim 2.73mm scrap go 0.11mm no-go 0.18mm
    valve x i shim 2.78mm go 0.06mm no-go 0.13mm
    valve g i shim 2.72mm go 0.15mm no-go 0.18mm
    """

  stdout = """
    Swap list: 2 of 3 valves
      Valve  Gap now      Take out      Put in  From     Gap after
      s      0.11-0.18mm  2.73mm scrap  2.72mm  valve g  0.12-0.19mm
      g      0.15-0.18mm  2.72mm        2.75mm  shop     0.12-0.15mm

    Shopping list: 1 shim
      1 x 2.75mm for g
      This assumes steps of 0.05mm. Add a shop line to the sheet for other sizes.

    NOT SOLVED: 1 valve, left with the same shim
      x: its gap is 0.06-0.13mm, and it needs a shim of 2.71-2.73mm, which isn't sold or free

    Measure again, before you swap or buy:
      s: a reading within 0.11-0.17mm would solve 1 more valve
      x: a reading within 0.06-0.12mm would solve 1 more valve
      g: a reading within 0.17-0.18mm would save 1 purchase, but could leave a scrap shim in

    """

  with_tool(() => {
    expect run_command("", input: sheet_text) == CommandResult { exit_code: 1, stdout }
  })
}

test "a thickness whose saving could leave a scrap shim in says so" with scenarios {
  sheet_text = """
    clearance i 0.11-0.20mm
    valve s i shim 2.73mm scrap go 0.11mm no-go 0.18mm
    valve x i shim 2.76mm go 0.03mm no-go 0.05mm
    valve g i shim 2.72mm go 0.15mm no-go 0.18mm
    valve d i shim ? go 0.15mm no-go 0.18mm
    shop 2.75-3.00mm step 0.05mm
    """

  stdout = """
    Swap list: 2 of 4 valves
      Valve  Gap now      Take out      Put in  From     Gap after
      s      0.11-0.18mm  2.73mm scrap  2.72mm  valve g  0.12-0.19mm
      g      0.15-0.18mm  2.72mm        2.75mm  shop     0.12-0.15mm
      Leave alone: d

    Shopping list: 1 shim
      1 x 2.75mm for g
      Not final: read the shims listed below first.

    NOT SOLVED: 1 valve, left with the same shim
      x: its gap is 0.03-0.05mm, and it needs a shim of 2.61-2.68mm, which isn't sold or free

    Measure again, before you swap or buy:
      s: a reading within 0.13-0.18mm would save 1 swap

    Pull and read, once the gaps are measured:
      d: a shim of 2.68mm would save 1 purchase, but could leave a scrap shim in

    """

  with_tool(() => {
    expect run_command("", input: sheet_text) == CommandResult { exit_code: 1, stdout }
  })
}

test "a size that's on sale, and ruled out by its within, isn't just called unsold" with scenarios {
  sheet_text = """
    clearance i 0.11-0.20mm
    valve a i shim 2.75mm go 0.04mm no-go 0.10mm
    valve b i shim 2.40mm scrap go 0.11mm no-go 0.18mm
    valve c i shim 3.08mm go 0.03mm no-go 0.10mm
    valve d i shim 1.92mm go 0.03mm no-go 0.10mm
    shop 1.20-3.50mm step 0.05mm within 0.01mm
    """

  stdout = """
    Swap list: nothing to swap

    Shopping list: nothing to buy

    NOT SOLVED: 4 valves, left with the same shim
      a: its gap is 0.04-0.10mm, and it needs a shim of 2.65-2.68mm, which isn't sold or free. The shop's sizes in that range aren't exact enough
      b: its gap is 0.11-0.18mm, and it needs a shim of 2.38-2.40mm, which isn't sold or free. The shop's sizes in that range aren't exact enough. The shim in it is scrap
      c: its gap is 0.03-0.10mm, and it needs a shim of 2.98-3.00mm, which isn't sold or free. The shop's sizes in that range aren't exact enough
      d: its gap is 0.03-0.10mm, and it needs a shim of 1.82-1.84mm, which isn't sold or free

    Measure again, before you swap or buy:
      a: a reading within 0.04-0.09mm would solve 1 more valve
      b: a reading within 0.12-0.18mm would solve 1 more valve
      c: a reading within 0.04-0.10mm would solve 1 more valve
      d: a reading within 0.05-0.10mm would solve 1 more valve

    """

  with_tool(() => {
    expect run_command("", input: sheet_text) == CommandResult { exit_code: 1, stdout }
  })
}

test "the shopping list isn't final while an unread valve has to be measured again" with scenarios {
  sheet_text = """
    clearance i 0.11-0.20mm
    valve a i shim ? go 0.05mm no-go 0.15mm
    valve b i shim 2.75mm go 0.05mm no-go 0.08mm
    """

  stdout = """
    Swap list: 1 of 2 valves
      Valve  Gap now      Take out  Put in  From  Gap after
      b      0.05-0.08mm  2.75mm    2.65mm  shop  0.15-0.18mm

    Shopping list: 1 shim
      1 x 2.65mm for b
      This assumes steps of 0.05mm. Add a shop line to the sheet for other sizes.
      Not final: measure the gaps listed below first.

    NOT SOLVED: 1 valve, left with the same shim
      a: its gap is 0.05-0.15mm, and its shim hasn't been read

    Measure again, before you swap or buy:
      a: get its gauges within 0.09mm of each other before you pull its shim

    Pull and read: nothing

    """

  with_tool(() => {
    expect run_command("", input: sheet_text) == CommandResult { exit_code: 1, stdout }
  })
}

test "nor is it final if that valve's gauges give no range" with scenarios {
  sheet_text = """
    clearance i 0.11-0.20mm
    valve s i shim 2.70mm scrap go 0.11mm no-go 0.20mm
    valve g i shim 2.70mm go 0.15mm no-go 0.18mm
    valve x i shim 2.83mm go 0.03mm no-go 0.10mm
    valve u i shim ? no-go 0.04mm
    spares 2.73mm
    shop 1.20-2.50mm step 0.05mm
    """

  stdout = """
    Swap list: 1 of 4 valves
      Valve  Gap now      Take out  Put in  From    Gap after
      x      0.03-0.10mm  2.83mm    2.73mm  spares  0.13-0.20mm
      Leave alone: g

    Shopping list: nothing to buy
      Not final: measure the gaps listed below first.

    NOT SOLVED: 2 valves, left with the same shim
      s: its gap is 0.11-0.20mm, and it needs a shim of 2.70mm, which isn't sold or free. The shim in it is scrap
      u: the gauges don't give a range for its gap

    Measure again, before you swap or buy:
      u: no gauge went in. If not even the thinnest does, measure with a thinner shim

    Pull and read: nothing

    """

  with_tool(() => {
    expect run_command("", input: sheet_text) == CommandResult { exit_code: 1, stdout }
  })
}
