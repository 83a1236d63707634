// What to do at each valve. The matching proposes a plan, and it's checked here before anyone sees
// it.
//
// The check that it's the best plan uses a price for each shim. Suppose that each valve paid for
// the shim that it ends up with, on top of its choice's cost. If no valve could then do better by
// itself, and the plan pays for every shim that has a price, no other plan costs less.
// proofs/best.stet has the argument.
part proofs/best

import ./job { Choice, Job, Score, is_on, score }
import ./lengths { Mm, Span }
import ./matching
import ./shop

// No physical shim ends up in two valves.
pub spec fn uses_shims_once(choices: [Choice]) -> Bool {
  every a in 0..choices.size {
    every b in 0..a {
      choices[a].shim(a) is none or choices[a].shim(a) != choices[b].shim(b)
    }
  }
}

// Whether no valve ends up with this shim.
pub spec fn is_left_over(choices: [Choice], shim: Size) -> Bool {
  every valve, choice in choices { choice.shim(valve) != shim }
}

// Whether these choices could be carried out, and every shim that they accept would be in
// tolerance.
pub spec fn is_sound(job: Job, choices: [Choice]) -> Bool {
  choices.size == job.valves.size
    and uses_shims_once(choices)
    and every at, choice in choices { job.allows(at, choice) }
}

// Whether these choices could be carried out, and each is on its valve's menu.
pub spec fn follows(menus: [List<Choice>], choices: [Choice]) -> Bool {
  choices.size == menus.size
    and uses_shims_once(choices)
    and every at, choice in choices { is_on(menus[at], choice) }
}

pub type Plan { pub readonly job: Job, pub readonly choices: List<Choice> }
  claim is_sound(@job, @choices)

  // No sound plan is better.
  claim every other: List<Choice> {
    if is_sound(@job, other) { score(@choices) <= score(other) }
  }

// At the bench, a shim that's to be fitted is a spare or has come out of its valve, and it's wanted
// nowhere else. This doesn't use `Choice.shim`, so a slip there can't hide a shim that's used
// twice.
pub proof fn every_shim_is_on_the_bench(plan: Plan, at: Size, shim: Size) {
  require at < plan.choices.size, plan.choices[at] == :reuse(shim)
  claim shim < plan.job.valves.size + plan.job.spares.size
  claim if shim < plan.choices.size { plan.choices[shim] is :reuse(_) | :buy(_) }
  claim every other, choice in plan.choices { other == at or choice != :reuse(shim) }
}

// A shim that hasn't been read isn't taken out, and isn't counted on for another valve.
pub proof fn unread_shim_stays(plan: Plan, at: Size) {
  require at < plan.job.valves.size, plan.job.valves[at].shim is none
  claim plan.choices[at] is :keep | :unsolved
  claim not plan.choices.has(:reuse(at))
}

// A scrap shim goes in no other valve. It comes out of its own, unless that's reported as unsolved.
pub proof fn scrap_shim_is_finished(plan: Plan, at: Size) {
  require at < plan.job.valves.size, plan.job.valves[at].is_scrap
  claim not plan.choices.has(:reuse(at))
  claim plan.choices[at] is not :keep
}

// A scrap shim only stays in if its valve would accept nothing that's on sale, and no spare that's
// left over.
pub proof fn scrap_shim_is_replaced(plan: Plan, at: Size, choice: Choice) {
  require at < plan.job.valves.size, plan.job.valves[at].is_scrap
  require match choice {
    :buy(shim) =>
      shop.is_sold(plan.job.shop, shim) and plan.job.valves[at].accepts(shim.thickness())
    :reuse(number) => plan.job.spares.get(number - plan.job.valves.size) is some(spare)
      and not plan.choices.has(choice)
      and plan.job.valves[at].accepts(spare.thickness.span())
    :keep | :unsolved => false
  }

  claim plan.choices[at] is :reuse(_) | :buy(_)

  prove is_sound(plan.job, plan.choices.with_item_at(at, choice))
}

// Unless a valve is reported as unsolved, its gap ends up in tolerance, whatever it really was and
// whatever the two shims really measure, even if one is unread. This reads the measurements
// themselves, so a slip in `Job.shim` or `NewShim.thickness` can't hide a bad gap.
pub proof fn every_gap_ends_in_tolerance(plan: Plan, at: Size, gap: Mm, removed: Mm, fitted: Mm) {
  require at < plan.job.valves.size

  spec valves = plan.job.valves
  spec valve = valves[at]

  require valve.could_have(gap), valve.could_hold(removed)
  require match plan.choices[at] {
    :unsolved => false
    :keep => fitted == removed
    :reuse(number) => if number < valves.size {
      valves[number].could_hold(fitted)
    } else {
      spare = plan.job.spares[number - valves.size]
      spare.thickness.low <= fitted <= spare.thickness.high
    }
    :buy(shim) => shim.size - shim.error <= fitted <= shim.size + shim.error
  }

  claim valve.clearance.low <= gap + removed - fitted <= valve.clearance.high
}

// Whether a mechanic could carry out one valve's choice, given the others, and fit no unsafe shim.
spec fn is_workable(job: Job, choices: [Choice], at: Size) -> Bool {
  valves = job.valves
  at < choices.size == valves.size and match choices[at] {
    :keep => valves[at].is_in_tolerance() and not valves[at].is_scrap
    :unsolved => not valves[at].is_in_tolerance() or valves[at].is_scrap
    :reuse(number) => (if number < valves.size {
      valves[number].shim
    } else {
      job.spares.get(number - valves.size)
    }) is some(shim)
      and number != at
      and (number >= valves.size
        or (not valves[number].is_scrap and choices[number] is :reuse(_) | :buy(_)))
      and (every other, choice in choices { other == at or choice != :reuse(number) })
      and valves[at].accepts(Span { low: shim.thickness.low, high: shim.thickness.high })
    :buy(shim) => shop.is_sold(job.shop, shim)
      and valves[at].accepts(Span { low: shim.size - shim.error, high: shim.size + shim.error })
  }
}

// Nothing that could be done at the bench is better. A slip in `Choice.shim`, `Job.shim_count` or
// `NewShim.thickness` could make `is_sound` pass over a good plan, so this doesn't use them.
pub proof fn no_workable_plan_is_better(plan: Plan, rival: List<Choice>) {
  require rival.size == plan.job.valves.size
  require every at in 0..rival.size { is_workable(plan.job, rival, at) }
  claim plan.score() <= score(rival)

  // It's one of the rivals that a Plan is already claimed to match or beat.
  prove is_sound(plan.job, rival)
}

pub fn Plan.new(job: Job) -> Plan {
  claim result.job == job

  // Each shim that's bought is the safe one that's nearest the middle.
  claim every at, choice in result.choices {
    if choice is :buy(shim) { job.is_best_buy(at, shim) }
  }

  // An engine that needs nothing is left alone.
  claim if job.valves.all(valve => valve.is_good()) {
    every choice in result.choices { choice is :keep }
  }

  choices = best_from(job, job.menus())
  proof good_engine_is_left_alone(job, choices)
  Plan { job, choices }
}

pub fn Plan.score(self) -> Score { score(@choices) }

// Picks one choice from each valve's menu, for the best score. There has to be some way to serve
// every valve, as there is if each may keep its own shim.
pub fn best_from(job: Job, menus: [List<Choice>]) -> List<Choice> {
  require menus.size == job.valves.size
  claim result.size == menus.size and uses_shims_once(result)
  claim every at, choice in result { menus[at].has(choice) }
  claim every other: List<Choice> {
    if follows(menus, other) { score(result) <= score(other) }
  }

  offers = List.filled_by(menus.size, at => job.offers(at, menus[at]))
  cheapest = matching.cheapest(offers, job.shim_count())
  prices = matching.prices(offers, cheapest, job.shim_count())
  picks = matching.with_least_scrap(offers, cheapest, prices)
  choices = List.filled_by(menus.size, at => menus[at][picks[at]])
  if shares_a_shim(choices) { panic("the matching gives no shim to two valves") }
  if not prices_support(job, menus, choices, prices) { panic("the matching is the cheapest") }
  proof supported_is_best(job, menus, choices, prices)
  choices
}

// Whether `other` is the valve's choice already, or a shim that the plan leaves over.
pub fn could_stand_in(choices: [Choice], at: Size, other: Choice) -> Bool {
  require at < choices.size
  claim result
    == (other == choices[at] or (other is :reuse(number) and is_left_over(choices, number)))

  if other == choices[at] { return true }
  :reuse(number) = other else return false
  for valve, choice in choices {
    if choice.shim(valve) == number { return false }
  }

  true
}

fn shares_a_shim(choices: [Choice]) -> Bool {
  claim result == not uses_shims_once(choices)

  for a in 0..choices.size {
    shim = choices[a].shim(a) else continue
    for b in 0..a {
      if choices[b].shim(b) == shim { return true }
    }
  }

  false
}

fn price(prices: [Size], shim: Size?) -> Size {
  if shim is some(number) { prices[number] } else { 0 }
}

fn prices_support(job: Job, menus: [List<Choice>], choices: [Choice], prices: [Size]) -> Bool {
  require choices.size == menus.size
  claim if result { is_supported(job, menus, choices, prices) }

  var total_paid = 0
  for at, choice in choices {
    invariant total_paid == rent(prices, choices[..at])
    invariant every done in 0..at { is_content(job, menus[done], prices, done, choices[done]) }

    if has_better_choice(job, menus[at], prices, at, choice) { return false }
    total_paid += price(prices, choice.shim(at))
  }

  total_paid == prices.sum()
}

fn has_better_choice(job: Job, menu: [Choice], prices: [Size], at: Size, choice: Choice) -> Bool {
  claim if not result { is_content(job, menu, prices, at, choice) }

  outlay = job.cost(choice) + price(prices, choice.shim(at))
  for other in menu {
    if job.cost(other) + price(prices, other.shim(at)) < outlay { return true }
  }

  false
}
