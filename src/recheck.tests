import ./model { Garage, Range }
import ./samples { job_of, measured }

test "a gap that straddles a limit may not need its swap" {
  expect best_chance(Plan(job_of([measured(2.75, 0.08, 0.13)])), 0)
    == Chance { gap: Span { low: 0.1, high: 0.13 }, score: score([:keep]) }
}

test "of two spares that might save a purchase, the likelier is named" {
  expect best_chance(Plan(job_of([measured(2.75, 0.03, 0.08)], [2.72, 2.69, 2.5])), 0)
    == Chance { gap: Span { low: 0.04, high: 0.08 }, score: score([:reuse(2)]) }
}

test "a gap isn't worth measuring if no answer would help" {
  expect best_chance(Plan(job_of([measured(2.75, 0.05, 0.1)], [2.65, 2.72])), 0) is none
}

fn score_if(garage: Garage, at: Size, gap: Range) -> Score {
  var remeasured = copy garage
  remeasured.valves[at].gap = gap
  (unsolved, purchases, disturbed) = remeasured.best_score()
  Score { unsolved, purchases, disturbed }
}

test "it agrees with trying every closer reading in the model" {
  var chance_count = 0
  for seed in 0..500 {
    garage = model.random_garage(u64(seed), 1 + seed % 4)
    plan = Plan(garage.job())
    for at, valve in garage.valves {
      var best = plan.score()
      for go in valve.gap.low..valve.gap.high {
        best = min(best, score_if(garage, at, Range { low: go, high: go + 1 }))
      }

      chance = best_chance(plan, at) else {
        expect best == plan.score()
        continue
      }

      // The whole range that's named has to deliver what's promised.
      hundredth = model.hundredths(1).units
      named = Range {
        low: chance.gap.low.units / hundredth,
        high: chance.gap.high.units / hundredth,
      }

      expect chance.score == best and best < plan.score() and score_if(garage, at, named) == best
      chance_count += 1
    }
  }

  expect chance_count > 100
}
