// shim-shuffle [SHEET]
//
// Reads the mechanic's sheet, or standard input if none is named, and prints the plan.
import cli
import io
import system
import ./plan { Plan }
import ./report
import ./sheet

// Plans how to reuse an engine's valve shims and your spares, with the fewest purchases.
// The sheet has lines like these:
//   clearance intake 0.11-0.20mm
//   valve 1a intake shim 2.75mm go 0.003in no-go 0.004in
//   valve 1b intake shim ? go 0.13mm no-go 0.15mm
//   valve 2a intake shim 2.70mm scrap go 0.13mm no-go 0.18mm
//   spares 2.70mm 2.65+-0.005mm x2
//   shop 1.20-3.50mm step 0.05mm
// Write `shim ?` for a shim that you haven't read. Read those that it lists, and run it again.
// Write `scrap` straight after a valve's shim to have it replaced, and put in no other valve.
data Options {
  sheet: cli.FileOrDash?,  // the measurements (standard input, if it's left out)
}

Options is cli.Cli { sheet as "SHEET" }

table Exit    | code: u8 {
  solved      | 0
  unsolved    | 1
  bad_input   | 2
  output_lost | 3
}

fn read_sheet(file: cli.FileOrDash?) -> Text {
  bytes = io.reader_or_stdin(file?.path()).read_all()
  bytes.into_text() else fail sheet.Mistake { message: "the sheet isn't UTF-8 text" }
}

fn stop(exit: Exit, message: Str) -> u8 {
  io.report(exit.code, "shim-shuffle: {system.unquoted_line(message)}")
}

fn main() -> u8 {
  options = cli.read<Options>("shim-shuffle") catch e { return cli.report(e) }
  job = sheet.read(read_sheet(options.sheet)) catch e {
    return stop(:bad_input, match e {
      io.Error(reason) => "{reason}"
      sheet.Mistake(mistake) => if mistake.line is some(line) {
        "line {line}: {mistake.message}"
      } else {
        mistake.message
      }
    })
  }

  plan = Plan(job)
  io.write_stdout(report.write(plan)) catch e {
    return stop(:output_lost, "the output is incomplete: {e}")
  }

  if plan.score().unsolved == 0 { Exit.solved.code } else { Exit.unsolved.code }
}
