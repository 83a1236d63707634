import ./lengths { Length }
import ./garages
import ./model { Garage, no_gain }
import ./model_sheet { job_for, nanometers }
import ./samples { job_of, measured, scrapped, unread }

fn range(low: Length, high: Length) -> Span { Span { low, high } }

test "a good valve's shim is worth reading if a spare could take its place" {
  job = job_of([measured(2.75, 0.05, 0.08), unread(0.15, 0.18)], [2.72])
  expect best_prospect(Plan(job), 1)
    == Prospect { thicknesses: [range(2.67, 2.7)], gain: Gain { purchases: 1 } }
}

test "buying its replacement saves nothing" {
  expect best_prospect(Plan(job_of([measured(2.75, 0.03, 0.05), unread(0.15, 0.18)])), 1) is none
}

test "only the thicknesses with the greatest gain are named" {
  // The shop has nothing as thick as the second valve needs.
  valves = [measured(2.75, 0.05, 0.08), measured(3.25, 0.05, 0.08), unread(0.15, 0.18)]
  expect best_prospect(Plan(job_of(valves, [2.72, 3.22])), 2)
    == Prospect { thicknesses: [range(3.17, 3.2)], gain: Gain { solved: 1 } }
}

test "a thickness that no sheet can have isn't named, and gains nothing" {
  expect best_prospect(Plan(job_of([measured(0.09, 0.01, 0.02), unread(0.18, 0.2)], [0.05])), 1)
    is none
  expect best_prospect(Plan(job_of([measured(0.1, 0.01, 0.02), unread(0.18, 0.2)], [0.05])), 1)
    == Prospect { thicknesses: [range(0, 0.01)], gain: Gain { solved: 1 } }
  expect best_prospect(Plan(job_of([measured(999.9, 0.28, 0.3), unread(0.1, 0.12)], [999.95])), 1)
    == Prospect { thicknesses: [range(1000, 1000)], gain: Gain { solved: 1 } }
}

test "a scrap shim can't take the unread one's place" {
  tight = measured(2.75, 0.05, 0.08)
  expect best_prospect(Plan(job_of([tight, unread(0.18, 0.2)])), 1) is not none
  expect best_prospect(Plan(job_of([scrapped(tight), unread(0.18, 0.2)])), 1) is none
}

// Returns the prospects of the garage's unread shims.
fn compare_with_model(garage: Garage) -> List<Prospect> {
  plan = Plan(job_for(garage))
  var prospects = List<Prospect>()
  for at, valve in garage.valves {
    if valve.shim is not none or not valve.is_good() { continue }
    (best, ranges) = garage.best_thicknesses(at)
    prospect = best_prospect(plan, at) else {
      expect (best.0, best.1) == (0, 0)
      continue
    }

    expect (prospect.gain.solved, prospect.gain.purchases, 0) == best and best > no_gain
    expect prospect.thicknesses.map(span => (nanometers(span.low), nanometers(span.high))) == ranges
    prospects.push(prospect)
  }

  prospects
}

test "it agrees with trying every thickness in the model" {
  var prospects = List<Prospect>()
  for seed in 0..600 {
    prospects += compare_with_model(garages.partly_read_garage(u64(seed), 2 + seed % 4))
  }

  expect prospects.count(prospect => prospect.gain.solved > 0) > 30
  expect prospects.count(prospect => prospect.gain.purchases > 0) > 30
  expect prospects.count(prospect => prospect.thicknesses.size > 1) > 10
}

test "it agrees with the model when some shims are scrap" {
  var prospects = List<Prospect>()
  for seed in 0..1000 {
    prospects += compare_with_model(garages.worn_garage(u64(seed), 2 + seed % 4))
  }

  expect prospects.count(prospect => prospect.gain.solved > 0) > 20
  expect prospects.count(prospect => prospect.gain.purchases > 0) > 20
}
