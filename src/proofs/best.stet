// Why a plan that some prices support is the best one. This is weak duality, for an assignment.
part of plan

spec fn price_of(prices: [Size], shim: Size?) -> Int {
  if shim is some(number) and number < prices.size { prices[number] } else { 0 }
}

// What all the valves pay for their shims.
spec fn rent(prices: [Size], choices: [Choice]) -> Int {
  last = choices.last() else return 0
  rent(prices, choices[..choices.size - 1]) + price_of(prices, last.shim(choices.size - 1))
}

spec fn total_cost(job: Job, choices: [Choice]) -> Int { choices.sum(choice => job.cost(choice)) }

spec fn outlay_of(job: Job, prices: [Size], at: Size, choice: Choice) -> Int {
  job.cost(choice) + price_of(prices, choice.shim(at))
}

// Whether a valve has no choice that's cheaper than its own, at these prices.
spec fn is_content(job: Job, menu: [Choice], prices: [Size], at: Size, choice: Choice) -> Bool {
  every other in menu {
    outlay_of(job, prices, at, choice) <= outlay_of(job, prices, at, other)
  }
}

spec fn is_supported(job: Job, menus: [List<Choice>], choices: [Choice], prices: [Size]) -> Bool {
  choices.size == menus.size
    and rent(prices, choices) == prices.sum()
    and every at, choice in choices { is_content(job, menus[at], prices, at, choice) }
}

proof fn supported_is_best(job: Job, menus: [List<Choice>], choices: [Choice], prices: [Size]) {
  require menus.size == job.valves.size, is_supported(job, menus, choices, prices)
  claim every other: List<Choice> {
    if follows(menus, other) { score(choices) <= score(other) }
  }

  prove every other: List<Choice> {
    if follows(menus, other) { score(choices) <= score(other) }
  } by {
    outlays_add_up(job, prices, choices, other)
    rent_is_at_most_all_prices(prices, other)
    cheaper_scores_better(job, choices, other)
  }
}

proof fn outlays_add_up(job: Job, prices: [Size], ours: [Choice], theirs: [Choice]) {
  require ours.size == theirs.size <= job.valves.size
  require every at in 0..ours.size {
    outlay_of(job, prices, at, ours[at]) <= outlay_of(job, prices, at, theirs[at])
  }

  claim total_cost(job, ours) + rent(prices, ours) <= total_cost(job, theirs) + rent(prices, theirs)

  if ours.size > 0 {
    outlays_add_up(job, prices, ours[..ours.size - 1], theirs[..ours.size - 1])
  }
}

// No shim is paid for twice, so the earlier valves would pay the same if the last one's shim were
// free.
proof fn rent_is_at_most_all_prices(prices: [Size], choices: [Choice]) {
  require uses_shims_once(choices)
  decreases choices.size
  claim rent(prices, choices) <= prices.sum()

  if choices.last() is some(last) {
    before = choices[..choices.size - 1]
    if last.shim(before.size) is some(shim) and shim < prices.size {
      rent_is_at_most_all_prices(prices.with_item_at(shim, 0), before)
    } else {
      rent_is_at_most_all_prices(prices, before)
    }
  }
}

proof fn cheaper_scores_better(job: Job, ours: [Choice], theirs: [Choice]) {
  require ours.size == theirs.size == job.valves.size
  require total_cost(job, ours) <= total_cost(job, theirs)
  claim score(ours) <= score(theirs)

  cost_follows_score(job, ours)
  cost_follows_score(job, theirs)
}

// The total cost has the score's three counts as its digits.
proof fn cost_follows_score(job: Job, choices: [Choice]) {
  spec base = job.valves.size + 1
  claim total_cost(job, choices)
    == choices.count(choice => choice is :unsolved) * base * base
      + choices.count(choice => choice is :buy(_)) * base
      + choices.count(choice => choice is :reuse(_) | :buy(_))

  if choices.size > 0 { cost_follows_score(job, choices[..choices.size - 1]) }
}

proof fn good_engine_is_left_alone(job: Job, choices: [Choice]) {
  require is_sound(job, choices)
  require every other: List<Choice> {
    if is_sound(job, other) { score(choices) <= score(other) }
  }

  claim if job.valves.all(valve => valve.is_good()) {
    every choice in choices { choice is :keep }
  }

  if job.valves.all(valve => valve.is_good()) {
    untouched = choices.map(_ => Choice.keep)
    prove score(choices) <= score(untouched)
  }
}
