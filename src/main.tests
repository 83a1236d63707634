// Tests of the command itself: its input, its help and its exit codes. They run the real main, and
// the real Python, on a simulated machine. The sheets in cases/ are run the same way.
import server/scenarios { CommandResult, run_command, start_command }

const good_sheet = "clearance in 0.1-0.2mm\nvalve a in shim 2.75mm go 0.1mm no-go 0.2mm\n"
const good_plan = """
  Swap list: nothing to swap
    Leave alone: a

  Shopping list: nothing to buy

  Measure again: nothing

  """

fn with_tool(scene: fn()) {
  scenarios.run(main, autostart: false, files: [("sheet", good_sheet)], scene)
}

// Runs the command with a sheet as its standard input.
pub fn run_sheet(sheet_text: Str) -> CommandResult {
  var ended: CommandResult? = none
  with_tool(() => { ended = run_command("", input: sheet_text) })
  ended else panic("the command was run")
}

// How the command ends if it prints this plan, and solves every valve.
pub fn solved(stdout: Str) -> CommandResult { CommandResult { exit_code: 0, stdout } }

// How it ends if the plan leaves some valve unsolved.
pub fn unsolved(stdout: Str) -> CommandResult { CommandResult { exit_code: 1, stdout } }

fn refused(message: Str) -> CommandResult {
  CommandResult { exit_code: 2, stderr: "shim-shuffle: {message}\n" }
}

test "the sheet is a file or standard input" with scenarios {
  with_tool(() => {
    expect run_command("sheet") == CommandResult { stdout: good_plan }
    expect run_command("", input: good_sheet) == CommandResult { stdout: good_plan }
    expect run_command("-", input: good_sheet) == CommandResult { stdout: good_plan }
    expect run_command("--help").stdout.contains("usage")
  })
}

test "the help says how to mark a shim as scrap" with scenarios {
  with_tool(() => {
    expect run_command("--help").stdout.contains("shim 2.70mm scrap go")
  })
}

test "an unsolved valve gives exit code 1" with scenarios {
  with_tool(() => {
    result = run_command("", input: good_sheet + "valve b in shim 2.75mm go 0.1mm")
    expect result.exit_code == 1 and result.stdout.contains("NOT SOLVED: 1 valve")
  })
}

test "bad input gives exit code 2, and no plan" with scenarios {
  with_tool(() => {
    scenarios.write_file("latin1", concat([good_sheet, [0xb1]]))
    expect run_command("x") == refused("\"x\": no such file or folder")
    expect run_command("latin1") == refused("the sheet isn't UTF-8 text")
    expect run_command("", input: "") == refused("the sheet has no valves")
    expect run_command("", input: good_sheet + "spares 2.70")
      == refused("line 3: '2.70' needs mm or in after it, with no space")
    expect run_command("", input: good_sheet + "spares ?")
      == refused("line 3: '?' isn't a length such as 2.75mm, 0.004in, 0.11-0.20mm or 2.75+-0.005mm")
  })
}

test "lost output gives exit code 3" with scenarios {
  with_tool(() => {
    process = start_command("sheet")
    process.close_output()
    expect process.wait_for_exit(1m) == 3
  })
}

test "scrap is bad input among the gauges or the spares" with scenarios {
  start = "clearance intake 0.11-0.20mm\n"
  in_gauges = "valve 1a intake shim 2.75mm go 0.13mm no-go 0.15mm scrap\n"
  in_spares = "valve scrap intake shim 2.75mm scrap go 0.13mm no-go 0.15mm\nspares 2.70mm scrap\n"
  message = "'scrap' isn't a length such as 2.75mm, 0.004in, 0.11-0.20mm or 2.75+-0.005mm"
  with_tool(() => {
    expect run_command("", input: start + in_gauges) == refused("line 2: {message}")
    expect run_command("", input: start + in_spares) == refused("line 3: {message}")
  })
}

test "a shop's sizes with +- are bad input, and the message points to within" with scenarios {
  sheet_text = """
    clearance i 0.11-0.20mm
    valve a i shim 2.75mm go 0.05mm no-go 0.08mm
    shop 2.65+-0.005mm step 0.05mm
    """

  example = "shop 2.65mm step 0.05mm within 0.005mm"
  expect run_sheet(sheet_text)
    == refused("line 3: a shop's sizes can't have +-. Write that as in: {example}")
}
