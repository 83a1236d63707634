// Why the trades account for every thickness. Reading a shim only lets other valves take it, and
// its own valve take others. So a plan that gains by it is a plan for the old job, with one trade.
part of pull

// Whether each of the prospect's thicknesses gains at least as much as it says.
spec fn delivers(plan: Plan, at: Size, prospect: Prospect) -> Bool {
  every later: Plan {
    if is_read(plan.job, at, later.job)
        and is_exact(later.job, at)
        and covers(prospect.thicknesses, thinnest(later.job, at)) {
      gain(plan.score(), later.score()) >= prospect.gain
    }
  }
}

// Whether a plan gains less than the prospect, or as much with a thickness that it names.
spec fn is_within_prospect(plan: Plan, at: Size, prospect: Prospect, later: Plan) -> Bool {
  gained = gain(plan.score(), later.score())
  gained < prospect.gain
    or (gained == prospect.gain and covers(prospect.thicknesses, thinnest(later.job, at)))
}

// Whether that goes for every plan in which `taker` gets the shim.
spec fn accounts_for(plan: Plan, at: Size, taker: Size, prospect: Prospect) -> Bool {
  every later: Plan {
    if is_read(plan.job, at, later.job)
        and taker < later.choices.size
        and later.choices[taker] == :reuse(at) {
      is_within_prospect(plan, at, prospect, later)
    }
  }
}

// Whether a trade's ranges are those of its two valves.
spec fn is_real_trade(job: Job, trade: Trade) -> Bool {
  is_unread_and_good(job, trade.donor)
    and trade.taker < job.valves.size
    and job.valves[trade.donor].changes() == trade.changes
    and job.valves[trade.taker].needs() is some(needed)
    and trade.wanted.low == max(needed.low, 0)
    and trade.wanted.high == min(needed.high, 1000)
}

// Whether both valves would be in tolerance after the trade, if the unread shim was `own` thick.
spec fn works(job: Job, trade: Trade, refill: Choice, own: Mm) -> Bool {
  trade.wanted.low <= own <= trade.wanted.high and match refill {
    :reuse(number) => number < job.shim_count()
      and job.shim(number) is some(shim)
      and replaces(shim.thickness.span(), own, trade.changes)
    :buy(shim) => shop.is_sold(job.shop, shim) and replaces(shim.thickness(), own, trade.changes)
    :keep | :unsolved => false
  }
}

spec fn could_work(job: Job, trade: Trade, refill: Choice) -> Bool {
  any own: Mm { works(job, trade, refill, own) }
}

spec fn has_refill(job: Job, trade: Trade, refills: [Choice], own: Mm) -> Bool {
  any refill: Choice { is_on(refills, refill) and works(job, trade, refill, own) }
}

spec fn are_all_refills(job: Job, trade: Trade, refills: [Choice]) -> Bool {
  every refill: Choice {
    if could_work(job, trade, refill) { is_on(refills, refill) }
  }
}

// Whether these choices would be sound if the taker could have the unread shim, and the donor
// anything.
spec fn is_traded(job: Job, trade: Trade, choices: [Choice]) -> Bool {
  trade.donor < choices.size == job.valves.size
    and uses_shims_once(choices)
    and every valve, choice in choices {
      job.allows(valve, choice)
        or valve == trade.donor
        or (valve == trade.taker and choice == :reuse(trade.donor))
    }
}

// Whether some plan with the trade and this refill gains at least `target`.
spec fn refill_reaches(plan: Plan, trade: Trade, refill: Choice, target: Gain) -> Bool {
  any choices: List<Choice> {
    is_traded(plan.job, trade, choices)
      and choices[trade.donor] == refill
      and gain(plan.score(), score(choices)) >= target
  }
}

// Whether no plan with the trade and one of these refills gains more than `most`.
spec fn is_ceiling(plan: Plan, trade: Trade, refills: [Choice], most: Gain) -> Bool {
  every choices: List<Choice> {
    if is_traded(plan.job, trade, choices) and is_on(refills, choices[trade.donor]) {
      gain(plan.score(), score(choices)) <= most
    }
  }
}

// A shim that's only known to be in a range suits no more than its thinnest would.
proof fn later_trade_works(job: Job, trade: Trade, later: Plan) {
  require is_real_trade(job, trade), is_read(job, trade.donor, later.job)
  require later.choices[trade.taker] == :reuse(trade.donor)
  claim is_traded(job, trade, later.choices)
  claim works(job, trade, later.choices[trade.donor], thinnest(later.job, trade.donor))
}

proof fn unwanted_shim_gains_nothing(plan: Plan, at: Size, later: Plan) {
  require is_unread_and_good(plan.job, at), is_read(plan.job, at, later.job)
  require every choice in later.choices { choice != :reuse(at) }
  claim plan.score() <= later.score()

  // Nobody else has the shim, so its valve may as well keep it, as it could before it was read.
  kept = later.choices.with_item_at(at, :keep)
  prove is_sound(plan.job, kept)
}

proof fn stand_in_reaches(
  plan: Plan,
  trade: Trade,
  choices: List<Choice>,
  refill: Choice,
  target: Gain,
) {
  require is_traded(plan.job, trade, choices), choices[trade.donor] is :reuse(_) | :buy(_)
  require gain(plan.score(), score(choices)) >= target
  require is_like(refill, choices[trade.donor])
    or (refill is :reuse(number) and is_left_over(choices, number))
  claim refill_reaches(plan, trade, refill, target)

  refilled = choices.with_item_at(trade.donor, refill)
  prove is_traded(plan.job, trade, refilled)
}

proof fn working_refill_delivers(
  plan: Plan,
  trade: Trade,
  choices: List<Choice>,
  refill: Choice,
  later: Plan,
) {
  require is_real_trade(plan.job, trade),
    is_read(plan.job, trade.donor, later.job),
    is_exact(later.job, trade.donor)
  require is_traded(plan.job, trade, choices), is_like(refill, choices[trade.donor])
  require works(plan.job, trade, refill, thinnest(later.job, trade.donor))
  claim later.score() <= score(choices)

  read_shim_adds_choices(plan.job, trade.donor, later.job)
  prove is_sound(later.job, choices.with_item_at(trade.donor, refill))
}

proof fn trade_delivers(plan: Plan, trade: Trade, refills: [Choice], prospect: Prospect) {
  require is_real_trade(plan.job, trade)
  require every refill in refills { refill_reaches(plan, trade, refill, prospect.gain) }
  require every own: Mm {
    if covers(prospect.thicknesses, own) { has_refill(plan.job, trade, refills, own) }
  }

  claim delivers(plan, trade.donor, prospect)

  prove every later: Plan {
    every refill: Choice {
      every choices: List<Choice> {
        if is_read(plan.job, trade.donor, later.job)
            and is_exact(later.job, trade.donor)
            and is_traded(plan.job, trade, choices)
            and is_like(refill, choices[trade.donor])
            and works(plan.job, trade, refill, thinnest(later.job, trade.donor)) {
          later.score() <= score(choices)
        }
      }
    }
  } by {
    working_refill_delivers(plan, trade, choices, refill, later)
  }
}

proof fn trade_is_accounted_for(
  plan: Plan,
  trade: Trade,
  refills: [Choice],
  best: [Choice],
  prospect: Prospect,
) {
  require is_real_trade(plan.job, trade), are_all_refills(plan.job, trade, refills)
  require is_ceiling(plan, trade, refills, prospect.gain)
  require every refill in refills {
    if refill_reaches(plan, trade, refill, prospect.gain) { best.has(refill) }
  }

  require every own: Mm {
    if has_refill(plan.job, trade, best, own) { covers(prospect.thicknesses, own) }
  }

  claim accounts_for(plan, trade.donor, trade.taker, prospect)

  prove every later: Plan {
    if is_read(plan.job, trade.donor, later.job)
        and later.choices[trade.taker] == :reuse(trade.donor) {
      is_within_prospect(plan, trade.donor, prospect, later)
    }
  } by {
    later_trade_works(plan.job, trade, later)
    if gain(plan.score(), later.score()) >= prospect.gain {
      prove every like in refills {
        if is_like(like, later.choices[trade.donor]) {
          refill_reaches(plan, trade, like, prospect.gain)
        }
      } by {
        stand_in_reaches(plan, trade, later.choices, like, prospect.gain)
      }

      prove is_on(best, later.choices[trade.donor])
    }
  }
}
