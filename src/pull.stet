// Finds the good valves whose unread shims are worth pulling: those where some thickness would
// solve more valves or save a purchase.
//
// A good valve needs nothing for itself, so its shim only helps if another valve takes it, and the
// good valve is refilled with something else. Each taker is tried in turn.
import ./job { Choice, Job, Score, score }
import ./lengths { Span, merged }
import ./plan { Plan, best_from }
import ./recheck { Gain, gain }
import ./shop

// If the shim is exactly one of these thicknesses, the best plan has this gain.
pub data Prospect { thicknesses: List<Span>, gain: Gain }

// The unread shim of `donor` could go to `taker` if its thickness is in `wanted`. A refill would
// then have to be thicker than it by one of `changes`.
data Trade { donor: Size, taker: Size, wanted: Span, changes: Span }

// The most that reading this one shim could gain, and every thickness that gains it.
pub fn best_prospect(plan: Plan, at: Size) -> Prospect? {
  require at < plan.job.valves.size
  require plan.job.valves[at].shim is none, plan.job.valves[at].is_in_tolerance()

  // Saving only swaps isn't worth pulling a shim, so it takes at least this much.
  var best = Gain { purchases: 1 }, thicknesses = List<Span>()
  for taker in 0..plan.job.valves.size {
    trade = trade_with(plan.job, at, taker) else continue
    refills = refills_for(plan.job, trade)
    if refills.is_empty() { continue }

    // A valve takes only one choice, so a single plan can try all the refills at once.
    most = gain(plan.score(), score(choices_with(plan.job, trade, refills)))
    if most < best { continue }
    if most > best { thicknesses.clear() }
    best = most
    for refill in refills_that_gain(plan, trade, refills, best) {
      thicknesses += thicknesses_for(plan.job, trade, refill)
    }
  }

  if thicknesses.is_empty() { return none }
  Prospect { thicknesses: merged(thicknesses), gain: best }
}

// It's none if the taker couldn't use any thickness that a sheet can have.
fn trade_with(job: Job, donor: Size, taker: Size) -> Trade? {
  needed = try job.valves[taker].needs()
  wanted = try needed.part(0, 1000)
  if wanted.high == 0 { return none }
  Trade { donor, taker, wanted, changes: try job.valves[donor].changes() }
}

// The thicknesses of the unread shim for which the trade works with this shim as its refill.
fn Trade.part_for(self, refill: Span) -> Span? {
  @wanted.part(refill.high - @changes.high, refill.low - @changes.low)
}

// Whatever could refill the donor, for some thickness. Purchases all count the same, so one is
// enough.
fn refills_for(job: Job, trade: Trade) -> List<Choice> {
  var refills = List<Choice>()
  for number in 0..job.shim_count() {
    shim = job.shim(number) else continue
    if trade.part_for(shim.thickness.span()) is not none { refills.push(:reuse(number)) }
  }

  possible = Span {
    low: trade.wanted.low + trade.changes.low,
    high: trade.wanted.high + trade.changes.high,
  }

  for sizes in job.shop {
    shim = shop.best_within([sizes], possible) else continue
    if trade.part_for(shim.thickness()) is not none { return refills + [Choice.buy(shim)] }
  }

  refills
}

// The best plan if the taker could have the unread shim, and the donor any of these refills.
fn choices_with(job: Job, trade: Trade, refills: [Choice]) -> List<Choice> {
  var menus = job.menus()
  menus[trade.taker].push(:reuse(trade.donor))
  menus[trade.donor] += refills
  best_from(job, menus)
}

// The refills with which the trade gains at least `target`.
fn refills_that_gain(plan: Plan, trade: Trade, refills: [Choice], target: Gain) -> List<Choice> {
  var untried = copy refills, found = List<Choice>()
  while not untried.is_empty() {
    choices = choices_with(plan.job, trade, untried)
    if gain(plan.score(), score(choices)) < target { break }

    // This settles most of the spares at once, so that they don't take a plan each.
    found += untried.filter(refill => could_stand_in(choices, trade.donor, refill))
    untried.retain(refill => not could_stand_in(choices, trade.donor, refill))
  }

  found
}

// Whether this is the valve's choice already, or a shim that the plan leaves over.
fn could_stand_in(choices: [Choice], at: Size, refill: Choice) -> Bool {
  if refill == choices[at] { return true }
  :reuse(number) = refill else return false
  for valve, choice in choices {
    if choice.shim(valve) == number { return false }
  }

  true
}

// The thicknesses of the unread shim for which the trade works with this refill. A purchase stands
// for everything in the shop.
fn thicknesses_for(job: Job, trade: Trade, refill: Choice) -> List<Span> {
  match refill {
    :reuse(number) => {
      shim = job.shim(number) else panic("a refill has been read")
      part = trade.part_for(shim.thickness.span()) else panic("a refill suits some thickness")
      [part]
    }
    :buy(_) => job.shop.flat_map(sizes => sizes.replaceable(trade.wanted, trade.changes))
    :keep | :unsolved => panic("a refill is another shim")
  }
}
