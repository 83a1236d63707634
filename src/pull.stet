// Finds the good valves whose unread shims are worth pulling: those where some thickness would
// solve more valves or save a purchase.
//
// A good valve needs nothing for itself, so its shim only helps if another valve takes it, and the
// good valve is refilled with something else. Each taker is tried in turn.
part proofs/trades

import ./findings { is_exact, is_read, is_unread_and_good, read_shim_adds_choices, thinnest }
import ./job { Choice, Gain, Job, gain, is_like, is_on, score }
import ./lengths { Mm, Span, are_apart, covers, merged }
import ./plan { Plan, best_from, could_stand_in, follows, is_left_over, is_sound, uses_shims_once }
import ./shop { NewShim, replaceable_by, replaces }

// If the shim is exactly one of these thicknesses, the best plan has this gain.
pub data Prospect { thicknesses: List<Span>, gain: Gain }

// The unread shim of `donor` could go to `taker` if its thickness is in `wanted`. A refill would
// then have to be thicker than it by one of `changes`.
data Trade { donor: Size, taker: Size, wanted: Span, changes: Span }

// The most that reading this one shim could gain, and every thickness that gains it.
pub fn best_prospect(plan: Plan, at: Size) -> Prospect? {
  require at < plan.job.valves.size
  require plan.job.valves[at].shim is none, plan.job.valves[at].is_good()

  // It's more than a saving in swaps, and its ranges are in order and don't touch.
  claim if result is some(prospect) {
    prospect.gain >= Gain { purchases: 1 }
      and prospect.thicknesses.size > 0
      and are_apart(prospect.thicknesses)
  }

  // An exact thickness gives that very gain if it's named, and not otherwise.
  claim every later: Plan {
    if result is some(prospect)
        and is_read(plan.job, at, later.job)
        and later.job.valves[at].shim is some(shim)
        and shim.thickness.low == shim.thickness.high {
      covers(prospect.thicknesses, shim.thickness.low)
        == (gain(plan.score(), later.score()) == prospect.gain)
    }
  }

  // No reading gains more. If there's no prospect, none solves a valve or saves a purchase.
  claim every later: Plan {
    if is_read(plan.job, at, later.job) {
      if result is some(prospect) {
        gain(plan.score(), later.score()) <= prospect.gain
      } else {
        (plan.score().unsolved, plan.score().purchases)
          <= (later.score().unsolved, later.score().purchases)
      }
    }
  }

  // Saving only swaps isn't worth pulling a shim, so it takes at least this much.
  var best = Prospect { thicknesses: [], gain: Gain { purchases: 1 } }
  for taker in 0..plan.job.valves.size {
    invariant best.gain >= Gain { purchases: 1 }
    invariant best.gain == Gain { purchases: 1 } or best.thicknesses.size > 0
    invariant delivers(plan, at, best)
    invariant every done in 0..taker { accounts_for(plan, at, done, best) }

    found = prospect_with(plan, at, taker, best.gain)
    if found.gain > best.gain { best = found } else { best.thicknesses += found.thicknesses }
  }

  prove every later: Plan {
    if is_read(plan.job, at, later.job) { is_within_prospect(plan, at, best, later) }
  } by {
    if not later.choices.has(:reuse(at)) { unwanted_shim_gains_nothing(plan, at, later) }
  }

  if best.thicknesses.is_empty() { return none }
  Prospect { ..best, thicknesses: merged(best.thicknesses) }
}

// The most that the shim could gain by going to one taker. It has no thicknesses if that's less
// than `least`.
fn prospect_with(plan: Plan, at: Size, taker: Size, least: Gain) -> Prospect {
  proved require is_unread_and_good(plan.job, at), taker < plan.job.valves.size, least > Gain {}
  claim result.gain == least or (result.gain > least and result.thicknesses.size > 0)
  claim delivers(plan, at, result)
  claim accounts_for(plan, at, taker, result)

  nothing = Prospect { thicknesses: [], gain: least }
  trade = trade_with(plan.job, at, taker) else return nothing
  refills = refills_for(plan.job, trade)

  // A valve takes only one choice, so a single plan can try all the refills at once.
  most = if refills.is_empty() {
    Gain {}
  } else {
    gain(plan.score(), score(choices_with(plan, trade, refills)))
  }

  if most < least {
    proof trade_is_accounted_for(plan, trade, refills, [], nothing)
    return nothing
  }

  best = refills_that_reach(plan, trade, refills, most)
  prospect = Prospect { thicknesses: thicknesses_for(plan.job, trade, best), gain: most }
  proof trade_delivers(plan, trade, best, prospect)
  proof trade_is_accounted_for(plan, trade, refills, best, prospect)
  prospect
}

// It's none if the taker couldn't use any thickness that a sheet can have.
fn trade_with(job: Job, donor: Size, taker: Size) -> Trade? {
  needed = try job.valves[taker].needs()
  wanted = try needed.part(0, 1000)
  if wanted.high == 0 { return none }
  Trade { donor, taker, wanted, changes: try job.valves[donor].changes() }
}

// The thicknesses of the unread shim for which the trade works with this shim as its refill.
fn Trade.part_for(self, refill: Span) -> Span? { replaceable_by(refill, @wanted, @changes) }

// Whatever could refill the donor, for some thickness. Purchases all count the same, so one is
// enough.
fn refills_for(job: Job, trade: Trade) -> List<Choice> {
  claim every refill in result { could_work(job, trade, refill) }
  claim are_all_refills(job, trade, result)

  var refills = List<Choice>()
  for number in 0..job.shim_count() {
    invariant every done in 0..number {
      if could_work(job, trade, :reuse(done)) { refills.has(:reuse(done)) }
    }

    shim = job.shim(number) else continue
    if trade.part_for(shim.thickness.span()) is some(part) {
      prove works(job, trade, :reuse(number), part.low)
      refills.push(:reuse(number))
    }
  }

  if new_refill(job, trade) is some(shim) { refills.push(:buy(shim)) }
  refills
}

// A shim on sale that could refill the donor, for some thickness.
fn new_refill(job: Job, trade: Trade) -> NewShim? {
  claim if result is some(shim) { could_work(job, trade, :buy(shim)) }
  claim every shim: NewShim {
    if could_work(job, trade, :buy(shim)) { result is not none }
  }

  possible = Span {
    low: trade.wanted.low + trade.changes.low,
    high: trade.wanted.high + trade.changes.high,
  }

  // Any shim in that range works for some thickness, unless its line's `within` is too wide.
  for sizes in job.shop {
    shim = shop.best_within([sizes], possible) else continue
    if trade.part_for(shim.thickness()) is some(part) {
      prove works(job, trade, :buy(shim), part.low)
      return shim
    }
  }

  none
}

// The best plan if the taker could have the unread shim, and the donor any of these refills.
fn choices_with(plan: Plan, trade: Trade, refills: [Choice]) -> List<Choice> {
  proved require is_real_trade(plan.job, trade)
  claim is_traded(plan.job, trade, result)
  claim is_ceiling(plan, trade, refills, gain(plan.score(), score(result)))
  claim refills.has(result[trade.donor]) or plan.score() <= score(result)

  var menus = plan.job.menus()
  menus[trade.taker].push(:reuse(trade.donor))
  menus[trade.donor] += refills
  choices = best_from(plan.job, menus)
  prove every other: List<Choice> {
    if is_traded(plan.job, trade, other) and is_on(refills, other[trade.donor]) {
      follows(menus, other)
    }
  }

  prove refills.has(choices[trade.donor]) or is_sound(plan.job, choices)

  choices
}

// The refills with which the trade gains at least `target`.
fn refills_that_reach(plan: Plan, trade: Trade, refills: [Choice], target: Gain) -> List<Choice> {
  proved require is_real_trade(plan.job, trade), target > Gain {}
  proved require every refill in refills { refill is :reuse(_) | :buy(_) }
  claim every refill in result {
    refills.has(refill) and refill_reaches(plan, trade, refill, target)
  }

  claim every refill in refills {
    if refill_reaches(plan, trade, refill, target) { result.has(refill) }
  }

  var untried = copy refills, found = List<Choice>()
  while not untried.is_empty() {
    invariant every refill in untried { refills.has(refill) }
    invariant every refill in found {
      refills.has(refill) and refill_reaches(plan, trade, refill, target)
    }

    invariant every refill in refills { untried.has(refill) or found.has(refill) }

    choices = choices_with(plan, trade, untried)
    if gain(plan.score(), score(choices)) < target { break }

    // This settles most of the spares at once, so that they don't take a plan each.
    settled = untried.filter(refill => could_stand_in(choices, trade.donor, refill))
    prove every refill in settled { refill_reaches(plan, trade, refill, target) } by {
      stand_in_reaches(plan, trade, choices, refill, target)
    }

    found += settled
    untried.retain(refill => not settled.has(refill))
  }

  found
}

// The thicknesses of the unread shim for which the trade works with one of these refills. A
// purchase stands for everything in the shop.
fn thicknesses_for(job: Job, trade: Trade, refills: [Choice]) -> List<Span> {
  claim every own: Mm { covers(result, own) == has_refill(job, trade, refills, own) }

  var thicknesses = List<Span>()
  for refill in refills {
    match refill {
      :reuse(number) => {
        shim = job.shim(number) else panic("a refill has been read")
        part = trade.part_for(shim.thickness.span()) else panic("a refill suits some thickness")
        thicknesses.push(part)
      }
      :buy(_) => thicknesses += shop_thicknesses(job, trade)
      :keep | :unsolved => panic("a refill is another shim")
    }
  }

  thicknesses
}

fn shop_thicknesses(job: Job, trade: Trade) -> List<Span> {
  claim every own: Mm {
    covers(result, own) == any shim: NewShim { works(job, trade, :buy(shim), own) }
  }

  job.shop.flat_map(sizes => sizes.replaceable(trade.wanted, trade.changes))
}
