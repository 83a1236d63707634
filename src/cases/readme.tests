// The examples in README.md run as they're shown.
import server/scenarios
import ../main { run_sheet }

with scenarios

const readme: [u8] = embed "../../README.md"
const twin: [u8] = embed "../../examples/twin.txt"
const first_pass: [u8] = embed "../../examples/first-pass.txt"
const second_pass: [u8] = embed "../../examples/second-pass.txt"

// Whether README.md has this text as an indented block.
fn is_shown(text: Str) -> Bool {
  block = text.lines().map(line => if line.is_empty() { "" } else { "    {line}" }).join("\n")
  not text.is_empty() and readme.contains("\n\n{block}\n\n")
}

test "README.md shows its sheets as they are in examples/" {
  expect is_shown(twin.utf8_lossy()) and is_shown(first_pass.utf8_lossy())
}

test "README.md shows the plan that each example prints" {
  example = each(twin, first_pass, second_pass)
  expect is_shown(run_sheet(example.utf8_lossy()).stdout)
}
