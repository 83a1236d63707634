import ./garages { Kind }
import ./model { Outcome }
import ./model_sheet { job_for }
import ./samples { job_of, measured, scrapped, unread }
import ./shop { NewShim }

test "a tight valve and a loose one trade shims" {
  expect Plan(job_of([measured(2.75, 0.05, 0.08), measured(2.68, 0.2, 0.23)])).choices
    == [:reuse(1), :reuse(0)]
}

test "a good valve is disturbed to save a purchase, and for nothing less" {
  valves = [measured(2.75, 0.05, 0.08), measured(2.7, 0.15, 0.18)]
  expect Plan(job_of(valves)).choices == [:reuse(1), :reuse(0)]
  expect Plan(job_of(valves, [2.65])).choices == [:reuse(2), :keep]
}

test "one spare serves only one of two valves that it fits" {
  tight = measured(2.75, 0.05, 0.08)
  choices = Plan(job_of([tight, tight], [2.65])).choices
  expect choices.has(:reuse(2)) and choices.has(:buy(NewShim { size: 2.65 }))
}

test "an unsolved valve keeps its shim, even if another valve could use it" {
  expect Plan(job_of([measured(2.75, 0.05, 0.08), measured(2.65, 0.15, 0.13)])).choices
    == [:buy(NewShim { size: 2.65 }), :unsolved]
}

test "an unread shim stays where it is, and the other valves are planned as usual" {
  valves = [measured(2.75, 0.05, 0.08), unread(0.15, 0.18), unread(0.05, 0.08)]
  expect Plan(job_of(valves, [2.5])).choices == [:buy(NewShim { size: 2.65 }), :keep, :unsolved]
}

test "a scrap shim that can't be replaced stays, and its valve is unsolved" {
  valve = scrapped(each(measured(3.5, 0.13, 0.15), measured(2.7, 0.15, 0.13), unread(0.13, 0.15)))
  expect Plan(job_of([valve], [2.7])).choices == [:unsolved]
}

test "two scrap valves don't trade shims" {
  valve = scrapped(measured(2.7, 0.14, 0.16))
  buy = Choice.buy(NewShim { size: 2.7 })
  expect Plan(job_of([valve, valve])).choices == [buy, buy]
}

test "a scrap valve gets the last spare, unless another would make a better plan with it" {
  // The shop has nothing this thick.
  (worn, tight) = (scrapped(measured(3.5, 0.13, 0.15)), measured(3.6, 0.05, 0.08))
  expect Plan(job_of([worn, tight], [3.5])).choices == [:reuse(2), :unsolved]
  expect Plan(job_of([tight, worn], [3.5])).choices == [:unsolved, :reuse(2)]
  expect Plan(job_of([worn, tight, measured(3.7, 0.05, 0.08)], [3.5])).choices
    == [:unsolved, :reuse(3), :reuse(1)]
}

test "a spare goes to the valve that the shop can't serve" {
  expect Plan(job_of([measured(2.75, 0.05, 0.08), measured(2.72, 0.05, 0.14)], [2.665])).choices
    == [:buy(NewShim { size: 2.65 }), :reuse(2)]
}

test "a long chain of swaps beats one purchase" {
  // Each valve could take the next one's shim, and only the first has to change.
  var valves = List.filled_by(12, at => measured(2.9 - Mm(0.05) * at, 0.1, 0.15))
  valves[0] = measured(2.9, 0.05, 0.15)
  expect Plan(job_of(valves, [2.3])).score() == Score { unsolved: 0, purchases: 0, disturbed: 12 }
}

test "the check sees a shim that's in two valves" {
  expect shares_a_shim([:keep, :reuse(0)]) and shares_a_shim([:reuse(1), :unsolved])
  expect shares_a_shim([:reuse(2), :reuse(2)]) and not shares_a_shim([:reuse(1), :reuse(0)])
}

test "no plan that the model tries is better, and its best is as good" {
  (kind, seed_count, fewest_valves) = each(
    (Kind.plain, 1500, 0),
    (Kind.mixed, 1000, 1),
    (Kind.partly_read, 1000, 1),
    (Kind.worn, 1000, 1),
  )

  for seed in 0..seed_count {
    // A garage has up to six valves.
    garage = garages.garage_of(kind, u64(seed), fewest_valves + seed % (7 - fewest_valves))
    Score { unsolved, purchases, disturbed } = Plan(job_for(garage)).score()
    expect (unsolved, purchases, disturbed) == garage.best_score()
  }
}

test "no plan that ties in the model takes out more scrap" {
  for seed in 0..2000 {
    // With only one size on sale, valves often go without.
    var garage = garages.worn_garage(u64(seed), 2 + seed % 5)
    for edit line in garage.shop { line.sizes.high = line.sizes.low }
    plan = Plan(job_for(garage))
    var left_in = 0
    for at, valve in garage.valves {
      if valve.is_scrap and plan.choices[at] is :unsolved { left_in += 1 }
    }

    Score { unsolved, purchases, disturbed } = plan.score()
    expect Outcome { score: (unsolved, purchases, disturbed), scrap_left: left_in }
      == garage.best_outcome()
  }
}

test "no prices support a plan that isn't the best" (a: u8, b: u8, c: u8) {
  job = job_of([measured(2.75, 0.05, 0.08), measured(2.7, 0.15, 0.18)], [2.65])
  prices: List<Size> = [a % 6, b % 6, c % 6]
  expect not prices_support(job, job.menus(), [:reuse(1), :reuse(0)], prices)
  expect not prices_support(job, job.menus(), [:buy(NewShim { size: 2.65 }), :keep], prices)
  expect not prices_support(job, job.menus(), [:unsolved, :keep], prices)
}

test "a choice that's added to a menu is taken if it helps, and the check counts it" {
  job = job_of([measured(2.75, 0.05, 0.08), measured(2.7, 0.15, 0.18)], [2.65])
  var menus = job.menus()
  expect prices_support(job, menus, [:reuse(2), :keep], [0, 0, 0])

  menus[0].push(:keep)
  expect best_from(job, menus) == [:keep, :keep]
  expect not prices_support(job, menus, [:reuse(2), :keep], [each(0..3), each(0..3), each(0..3)])
}

test "large plans pass their check" {
  for seed in 0..40 {
    expect Plan(job_for(garages.random_garage(u64(seed), 16 + 2 * seed))).choices.size
      == 16 + 2 * seed
  }
}
