// Reads the sheet that the mechanic fills in. README.md describes its lines.
import printf
import ./job { Job, max_valves }
import ./lengths { Length, Lengths, Measurement }
import ./shop { Sizes, usual_sizes }
import ./spares { Stock }
import ./valve { Shim, Valve }

// `line` is none if the mistake is in the sheet as a whole.
pub data Mistake { message: Text, line: Int? = none }

// What has been read so far.
type Sheet {
  clearances: Map<Text, Measurement> = Map(),
  valves: Map<Text, Valve> = Map(),
  spares: List<Stock> = [],
  shop: List<Sizes> = [],
}

pub fn read(text: Str) -> Job {
  var sheet = Sheet {}
  for index, line in with_plain_line_ends(text).lines() {
    (content, _comment) = line.cut('#')
    sheet.add_line(content.words().list()) catch mistake {
      fail Mistake { ..mistake, line: index + 1 }
    }
  }

  valves = sheet.valves.values()
  if valves.is_empty() { fail Mistake { message: "the sheet has no valves" } }
  if valves.size > max_valves {
    fail Mistake { message: "the sheet has more than {max_valves.with_commas()} valves" }
  }

  shop: List<Sizes> = if sheet.shop.is_empty() { [usual_sizes] } else { sheet.shop }
  spares.job_with(valves, sheet.spares, shop)
}

// The line breaks that Unicode has besides LF. CR LF is first, so that it counts as one.
const other_line_ends: List<Text> = ["\r\n", "\r", "\x0b", "\x0c", "\u{85}", "\u{2028}", "\u{2029}"]

// Pasted text may have any of those, and a comment that ran past one would hide the next line.
fn with_plain_line_ends(text: Str) -> Text {
  var plain: Text = text
  for line_end in other_line_ends { plain = plain.replace(line_end, "\n") }
  plain
}

fn Sheet.add_line(edit self, words: [Str]) {
  keyword = words.first() else return
  match keyword {
    "clearance" => @add_clearance(words[1..])
    "valve" => @add_valve(words[1..])
    "spare" | "spares" => @add_spares(words[1..])
    "shop" => @shop.push(read_sizes(words[1..]))
    else => fail Mistake { message: "expected clearance, valve, spares or shop, not '{keyword}'" }
  }
}

fn Sheet.add_clearance(edit self, words: [Str]) {
  [name, range] = words else fail expected("clearance intake 0.11-0.20mm")
  if @clearances.has(name) {
    fail Mistake { message: "there's already a clearance '{name}'" }
  }

  clearance = read_length(range)
  if clearance.low == clearance.high {
    fail Mistake { message: "a clearance needs both its limits, as in 0.11-0.20mm" }
  }

  @clearances[name] = clearance
}

fn Sheet.add_valve(edit self, words: [Str]) {
  [written_name, kind, "shim", thickness, ..] =
    words else fail expected("valve 1a intake shim 2.75mm go 0.10mm no-go 0.13mm")
  name = printf.replace_control_chars(written_name)
  if @valves.has(name) { fail Mistake { message: "there's already a valve '{name}'" } }
  clearance = @clearances.get(kind)
    else fail Mistake { message: "there's no clearance '{kind}' above this line" }

  shim: Shim? = if thickness == "?" { none } else { read_shim(thickness) }
  is_scrap = words.get(4) == "scrap"
  var valve = Valve { name, clearance, shim, is_scrap, go: [], no_go: [] }
  var went_in: Bool? = none
  for word in words[if is_scrap { 5 } else { 4 }..] {
    match word {
      "go" => went_in = true
      "no-go" => went_in = false
      else => {
        is_go = went_in else fail Mistake { message: "expected go or no-go, not '{word}'" }
        edit gauges = if is_go { valve.go } else { valve.no_go }
        gauges.push(read_length(word))
      }
    }
  }

  @valves[name] = valve
}

fn Sheet.add_spares(edit self, words: [Str]) {
  var at = 0
  while at < words.size {
    var stock = Stock { shim: read_shim(words[at]), count: 1 }
    at += 1
    if words.get(at) is some(word) and word.strip_prefix("x") is some(digits) {
      stock.count = read_count(digits)
        else fail Mistake { message: "'{word}' isn't a count such as x3" }
      at += 1
    }

    @spares.push(stock)
  }
}

fn read_count(digits: Str) -> Size? { Size.of(try digits.parse_digits(10)) }

fn read_sizes(words: [Str]) -> Sizes {
  (range, step, error) = match words {
    [range, "step", step] => (read_size_range(range), read_single_length(step), Length(0))
    [range, "step", step, "within", error] =>
      (read_size_range(range), read_single_length(step), read_single_length(error).low)
    else => fail expected("shop 1.20-3.50mm step 0.05mm")
  }

  if step.low == 0 { fail Mistake { message: "the step has to be more than 0" } }
  if range.low <= error { fail Mistake { message: "a shim has to be thicker than 0" } }

  // The sizes only come out even in inches if the first one and the step both do.
  unit = if range.unit == step.unit { range.unit } else { :mm }
  Sizes { thinnest: range.low, thickest: range.high, step: step.low, error, unit }
}

// Elsewhere 2.65+-0.005mm is one shim, with some doubt. Here it would be exact sizes from 2.645mm.
fn read_size_range(word: Str) -> Measurement {
  range = read_length(word)
  if word.contains("+-") or word.contains("±") {
    example = "shop 2.65mm step 0.05mm within 0.005mm"
    fail Mistake { message: "a shop's sizes can't have +-. Write that as in: {example}" }
  }

  range
}

fn read_shim(word: Str) -> Shim {
  thickness = read_length(word)
  if thickness.low == 0 { fail Mistake { message: "a shim has to be thicker than 0" } }
  Shim { thickness, label: word }
}

fn read_single_length(word: Str) -> Measurement {
  length = read_length(word)
  if length.low != length.high { fail Mistake { message: "'{word}' can't be a range" } }
  length
}

fn read_length(word: Str) -> Measurement {
  Lengths.read(word) catch bad { fail Mistake { message: "'{word}' {bad.message}" } }
}

fn expected(example: Str) -> Mistake { Mistake { message: "expected a line like: {example}" } }
