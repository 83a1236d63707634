import ./garages
import ./model { hundredth }
import ./model_sheet { job_for, span_from_nanometers }

// These try many more ranges than the lists would name, so that the answer often hangs on a single
// reading or thickness.

test "it agrees with trying every reading in the model" {
  set_time_limit(120s)
  var found_count = 0
  for garage in garages.risky_garages(1000, is_first_unread: false) {
    (plan, left_now) = (Plan(job_for(garage)), garage.best_outcome().scrap_left)
    for at, valve in garage.valves {
      gap = valve.gap()
      if gap.low >= gap.high { continue }
      expected = garage.scrap_left_by_readings(at, gap.low, gap.high).any(count => count > left_now)
      expect some_reading_leaves_more(plan, at, span_from_nanometers(gap.low, gap.high)) == expected
      expect is_at_stake(plan) or not expected
      if expected { found_count += 1 }
    }
  }

  expect found_count > 300
}

test "it agrees with trying every thickness in the model" {
  set_time_limit(120s)
  var found_count = 0
  for garage in garages.risky_garages(1000, is_first_unread: true) {
    if not garage.valves[0].is_good() { continue }
    (plan, left_now) = (Plan(job_for(garage)), garage.best_outcome().scrap_left)
    for low in 255 * hundredth..285 * hundredth by 3 * hundredth {
      high = low + 3 * hundredth
      expected = garage.scrap_left_by_thicknesses(0, low, high).any(count => count > left_now)
      expect some_thickness_leaves_more(plan, 0, [span_from_nanometers(low, high)]) == expected
      expect is_at_stake(plan) or not expected
      if expected { found_count += 1 }
    }
  }

  expect found_count > 300
}
