// Short ways for tests to make their inputs.
import ./lengths { Length, Measurement }
import ./valve { Shim, Valve }

pub fn exactly(length: Length) -> Measurement { Measurement { low: length, high: length } }

// A valve whose clearance is 0.10 to 0.20 mm.
pub fn measured(shim: Length, go: Length, no_go: Length) -> Valve {
  Valve {
    clearance: Measurement { low: 0.1, high: 0.2 },
    shim: Shim { thickness: exactly(shim) },
    go: [exactly(go)],
    no_go: [exactly(no_go)],
  }
}
