// Short ways for tests to make their inputs.
import ./job { Job }
import ./lengths { Length, Measurement, exactly }
import ./shop { Sizes }
import ./valve { Shim, Valve }

// A valve whose clearance is 0.10 to 0.20 mm.
pub fn measured(shim: Length, go: Length, no_go: Length) -> Valve {
  Valve {
    clearance: Measurement { low: 0.1, high: 0.2 },
    shim: Shim { thickness: exactly(shim) },
    go: [exactly(go)],
    no_go: [exactly(no_go)],
  }
}

pub fn unread(go: Length, no_go: Length) -> Valve { Valve { ..measured(0, go, no_go), shim: none } }

pub fn scrapped(valve: Valve) -> Valve { Valve { ..valve, is_scrap: true } }

// Sizes from 2.00 to 3.00 mm are on sale, in steps of 0.05.
pub fn job_of(take valves: List<Valve>, spares: [Length] = []) -> Job {
  Job {
    valves,
    spares: spares.map(thickness => Shim { thickness: exactly(thickness) }),
    shop: [Sizes { thinnest: 2, thickest: 3, step: 0.05 }],
  }
}
