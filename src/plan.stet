// What to do at each valve. The matching proposes a plan, and it's checked here before anyone sees
// it.
import ./job { Choice, Job, Score }
import ./matching

// No physical shim ends up in two valves.
pub spec fn uses_shims_once(choices: [Choice]) -> Bool {
  every a in 0..choices.size {
    every b in 0..a {
      choices[a].shim(a) is none or choices[a].shim(a) != choices[b].shim(b)
    }
  }
}

// Whether these choices could be carried out, and every shim that they accept would be in
// tolerance.
pub spec fn is_sound(job: Job, choices: [Choice]) -> Bool {
  choices.size == job.valves.size
    and uses_shims_once(choices)
    and every at, choice in choices { job.allows(at, choice) }
}

pub type Plan { pub readonly job: Job, pub readonly choices: List<Choice> }
  claim is_sound(@job, @choices)

pub fn Plan.new(job: Job) -> Plan {
  claim result.job == job

  offers = List.filled_by(job.valves.size, at => job.offers(at, job.choices(at)))
  picks = matching.cheapest(offers, job.shim_count())
  choices = List.filled_by(job.valves.size, at => job.choices(at)[picks[at]])
  if shares_a_shim(choices) { panic("the matching gives no shim to two valves") }
  Plan { job, choices }
}

pub fn Plan.score(self) -> Score { job.score(@choices) }

fn shares_a_shim(choices: [Choice]) -> Bool {
  claim result == not uses_shims_once(choices)

  for a in 0..choices.size {
    shim = choices[a].shim(a) else continue
    for b in 0..a {
      if choices[b].shim(b) == shim { return true }
    }
  }

  false
}
