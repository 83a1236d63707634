// How a job changes when the mechanic finds out more about one valve, by measuring its gap again or
// by reading its shim. These are the terms in which recheck.stet, pull.stet and scrap_warning.stet
// make their claims. Nothing here runs.
import ./job { Choice, Job }
import ./lengths { Mm, Span }
import ./shop
import ./valve { Valve }

// Whether `later` is the same job, except that one valve has new gauges, which put its gap
// somewhere in `range`.
pub spec fn is_remeasured(job: Job, at: Size, range: Span, later: Job) -> Bool {
  at < job.valves.size == later.valves.size
    and (every other in 0..job.valves.size {
      other == at or later.valves[other] == job.valves[other]
    })
    and later.spares == job.spares
    and later.shop == job.shop
    and later.valves[at].shim == job.valves[at].shim
    and later.valves[at].is_scrap == job.valves[at].is_scrap
    and later.valves[at].clearance == job.valves[at].clearance
    and later.valves[at].gap() is :between(reading)
    and range.low <= reading.low
    and reading.high <= range.high
}

// Whether another shim would be safe in a valve whose gap was in `reading`.
spec fn suits(valve: Valve, reading: Span, thickness: Span) -> Bool {
  valve.shim is some(own)
    and reading.low + own.thickness.low - thickness.high >= valve.clearance.low
    and reading.high + own.thickness.high - thickness.low <= valve.clearance.high
}

// Whether a choice would solve a valve, if its gap was in `reading`.
pub spec fn would_solve(job: Job, at: Size, reading: Span, choice: Choice) -> Bool {
  at < job.valves.size and match choice {
    :keep => not job.valves[at].is_scrap and job.valves[at].clearance.span().contains(reading)
    :unsolved => false
    :reuse(number) => number != at
      and number < job.shim_count()
      and job.shim(number) is some(shim)
      and suits(job.valves[at], reading, shim.thickness.span())
    :buy(shim) => shop.is_sold(job.shop, shim) and suits(job.valves[at], reading, shim.thickness())
  }
}

// Whether two gauges could show this reading, inside the gap that was measured.
pub spec fn is_closer(job: Job, at: Size, reading: Span) -> Bool {
  at < job.valves.size
    and job.valves[at].gap() is :between(gap)
    and gap.low <= reading.low < reading.high <= gap.high
}

// A new reading changes nothing at the other valves, and only adds choices at its own.
pub proof fn reading_changes_one_valve(job: Job, at: Size, range: Span, later: Job) {
  require is_remeasured(job, at, range, later)
  claim every valve in 0..job.valves.size {
    every choice: Choice {
      valve == at or later.allows(valve, choice) == job.allows(valve, choice)
    }
  }

  claim every choice: Choice {
    if later.valves[at].gap() is :between(reading) and choice is not :unsolved {
      later.allows(at, choice) == would_solve(job, at, reading.span(), choice)
    }
  }
}

// Whether `later` is the same job, except that one valve's shim is now known, if only to a range.
pub spec fn is_read(job: Job, at: Size, later: Job) -> Bool {
  at < job.valves.size == later.valves.size
    and (every other in 0..job.valves.size {
      other == at or later.valves[other] == job.valves[other]
    })
    and later.spares == job.spares
    and later.shop == job.shop
    and later.valves[at].is_scrap == job.valves[at].is_scrap
    and later.valves[at].clearance == job.valves[at].clearance
    and later.valves[at].go == job.valves[at].go
    and later.valves[at].no_go == job.valves[at].no_go
    and later.valves[at].shim is some(shim)
    and shim.thickness.low > 0
}

pub spec fn is_unread_and_good(job: Job, at: Size) -> Bool {
  at < job.valves.size and job.valves[at].shim is none and job.valves[at].is_good()
}

// The least that a valve's shim could measure, which is its thickness if that's exact.
pub spec fn thinnest(job: Job, at: Size) -> Mm {
  valve = job.valves.get(at) else return 0
  shim = valve.shim else return 0
  shim.thickness.low
}

pub spec fn is_exact(job: Job, at: Size) -> Bool {
  at < job.valves.size
    and job.valves[at].shim is some(shim)
    and shim.thickness.low == shim.thickness.high
}

// At the other valves, reading a shim only adds the choice of taking it.
pub proof fn read_shim_adds_choices(job: Job, at: Size, later: Job) {
  require is_unread_and_good(job, at), is_read(job, at, later)
  claim every valve in 0..job.valves.size {
    every choice: Choice {
      valve == at
        or choice == :reuse(at)
        or later.allows(valve, choice) == job.allows(valve, choice)
    }
  }

  claim later.valves[at].gap() == job.valves[at].gap()
}
