import ./garages { Kind }
import ./model { Garage, Reading, no_gain }
import ./model_sheet { job_for, nanometers }
import ./samples { job_of, measured, scrapped }

test "a gap that straddles a limit may not need its swap" {
  expect best_chance(Plan(job_of([measured(2.75, 0.08, 0.13)])), 0)
    == Chance { gap: Span { low: 0.1, high: 0.13 }, gain: Gain { purchases: 1 } }
}

test "no reading saves the swap of a scrap shim" {
  expect best_chance(Plan(job_of([scrapped(measured(2.75, 0.08, 0.13))])), 0) is none
}

test "of two spares that might save a purchase, the likelier is named" {
  expect best_chance(Plan(job_of([measured(2.75, 0.03, 0.08)], [2.72, 2.69, 2.5])), 0)
    == Chance { gap: Span { low: 0.04, high: 0.08 }, gain: Gain { purchases: 1 } }
}

test "a gap isn't worth measuring if no answer would help" {
  expect best_chance(Plan(job_of([measured(2.75, 0.05, 0.1)], [2.65, 2.72])), 0) is none
}

// Returns how many of the garage's gaps are worth measuring again.
fn compare_with_model(garage: Garage) -> Size {
  plan = Plan(job_for(garage))
  var chance_count = 0
  for at in 0..garage.valves.size {
    Reading { gain: best, width: widest } = garage.best_reading(at)
    chance = best_chance(plan, at) else {
      expect best == no_gain
      continue
    }

    Gain { solved, purchases, swaps } = chance.gain
    expect (solved, purchases, swaps) == best and best > no_gain

    // The whole range that's named has to deliver what's promised, and no wider one may.
    (low, high) = (nanometers(chance.gap.low), nanometers(chance.gap.high))
    expect garage.gain_if(at, low, high) == best and high - low == widest
    chance_count += 1
  }

  chance_count
}

test "it agrees with trying every closer reading in the model" {
  (kind, too_few_chances) =
    each((Kind.plain, 100), (Kind.mixed, 400), (Kind.partly_read, 200), (Kind.worn, 200))

  var chance_count = 0
  for seed in 0..500 {
    chance_count += compare_with_model(garages.garage_of(kind, u64(seed), 1 + seed % 4))
  }

  expect chance_count > too_few_chances
}
