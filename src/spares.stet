// Turns the sheet's counted spares, such as `2.70mm x3`, into a job's physical shims.
part proofs/enough

import ./job { Choice, Job, score }
import ./plan { Plan, is_sound, uses_shims_once }
import ./shop { Sizes }
import ./valve { Shim, Valve }

pub data Stock { shim: Shim, count: Size }

// How many of a shim the mechanic has. It may be listed more than once.
pub spec fn owned(stocks: [Stock], shim: Shim) -> Int {
  stocks.sum(stock => if stock.shim == shim { stock.count } else { 0 })
}

// Whether a job is for this engine and this shop, and has only spares that the mechanic has.
pub spec fn is_job_for(job: Job, valves: [Valve], stocks: [Stock], shop: [Sizes]) -> Bool {
  job.valves == valves
    and job.shop == shop
    and every shim: Shim { job.spares.count_of(shim) <= owned(stocks, shim) }
}

pub fn job_with(valves: [Valve], stocks: [Stock], shop: [Sizes]) -> Job {
  claim is_job_for(result, valves, stocks, shop)

  // The spares that are left out couldn't have given a better plan.
  claim every plan: Plan {
    every rival: Plan {
      if plan.job == result and is_job_for(rival.job, valves, stocks, shop) {
        plan.score() <= rival.score()
      }
    }
  } by {
    enough_spares_do_as_well(plan, rival)
  }

  // No plan can use more spares of one size than there are valves.
  var spares = List<Shim>()
  for at, stock in stocks {
    invariant every shim: Shim {
      min(owned(stocks[..at], shim), valves.size)
        <= spares.count_of(shim)
        <= owned(stocks[..at], shim)
    }

    spares.grow_by(min(stock.count, valves.size), stock.shim)
  }

  Job { valves, spares, shop }
}
