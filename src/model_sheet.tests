// Writes a model's garage as a sheet for the program to read, and converts between their lengths.
import ./job { Job }
import ./lengths { Mm, Span, Unit }
import ./model { Garage, Range, thou }
import ./sheet

pub fn nanometers(length: Mm) -> Int { length.units / 1000 }

pub fn span_from_nanometers(low: Int, high: Int) -> Span {
  Span { low: Mm.units(low * 1000), high: Mm.units(high * 1000) }
}

fn number_text(length: Int, unit: Unit) -> Text {
  match unit {
    :mm => "{length / 1_000_000}.{(length % 1_000_000).zero_pad(6)}"
    :inch => "0.{(length * 10 / thou).zero_pad(4)}"
  }
}

fn Range.text(self) -> Text {
  high = if @low == @high { "" } else { "-{number_text(@high, @unit)}" }
  "{number_text(@low, @unit)}{high}{if @unit is :inch { "in" } else { "mm" }}"
}

// The same garage, as the program reads it from a sheet. The valves are v0, v1 and so on.
pub fn job_for(garage: Garage) -> Job {
  if garage.valves.is_empty() { return Job { valves: [], spares: [], shop: [] } }

  var text = ""
  for at, valve in garage.valves {
    text.add("clearance c{at} {valve.clearance.text()}\n")
    text.add("valve v{at} c{at} shim {valve.shim?.text() else "?"} ")
    if valve.is_scrap { text.add("scrap ") }
    text.add("go {valve.go.text()} no-go {valve.no_go.text()}\n")
  }

  for spare in garage.spares { text.add("spares {spare.shim.text()} x{spare.count}\n") }
  for line in garage.shop {
    step = Range { ..line.sizes, low: line.step, high: line.step }
    error = if line.error.low == 0 { "" } else { " within {line.error.text()}" }
    text.add("shop {line.sizes.text()} step {step.text()}{error}\n")
  }

  sheet.read(text)
}
