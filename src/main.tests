// These tests run the real main, and the real Python, on a simulated machine.
import server/scenarios { CommandResult, run_command, start_command }

const good_sheet = "clearance in 0.1-0.2mm\nvalve a in shim 2.75mm go 0.1mm no-go 0.2mm\n"
const good_plan = """
  Swap list: nothing to swap
    Leave alone: a

  Shopping list: nothing to buy

  Measure again: nothing

  """

fn with_tool(scene: fn()) {
  scenarios.run(main, autostart: false, files: [("sheet", good_sheet)], scene)
}

test "the sheet is a file or standard input" with scenarios {
  with_tool(() => {
    expect run_command("sheet") == CommandResult { stdout: good_plan }
    expect run_command("", input: good_sheet) == CommandResult { stdout: good_plan }
    expect run_command("-", input: good_sheet) == CommandResult { stdout: good_plan }
    expect run_command("--help").stdout.contains("usage")
  })
}

test "an unsolved valve gives exit code 1" with scenarios {
  with_tool(() => {
    result = run_command("", input: good_sheet + "valve b in shim 2.75mm go 0.1mm")
    expect result.exit_code == 1 and result.stdout.contains("NOT SOLVED: 1 valve")
  })
}

fn refused(message: Str) -> CommandResult {
  CommandResult { exit_code: 2, stderr: "shim-shuffle: {message}\n" }
}

test "bad input gives exit code 2, and no plan" with scenarios {
  with_tool(() => {
    scenarios.write_file("latin1", concat([good_sheet, [0xb1]]))
    expect run_command("x") == refused("\"x\": no such file or folder")
    expect run_command("latin1") == refused("the sheet isn't UTF-8 text")
    expect run_command("", input: "") == refused("the sheet has no valves")
    expect run_command("", input: good_sheet + "spares 2.70")
      == refused("line 3: '2.70' needs mm or in after it, with no space")
  })
}

test "lost output gives exit code 3" with scenarios {
  with_tool(() => {
    process = start_command("sheet")
    process.close_output()
    expect process.wait_for_exit(1m) == 3
  })
}
