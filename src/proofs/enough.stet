// Why a job needs no more of one spare than it has valves. Any plan that was made with more can be
// renumbered to use that job's spares.
part of spares

// Whether `job` is like `other`, and of each spare has as many, or else one for every valve.
spec fn has_enough(job: Job, other: Job) -> Bool {
  job.valves == other.valves and job.shop == other.shop and every shim: Shim {
    job.spares.count_of(shim) >= min(other.spares.count_of(shim), job.valves.size)
  }
}

// Where the copy of a shim is that has `rank` other copies before it.
spec fn position(shims: [Shim], shim: Shim, rank: Int) -> Int {
  claim 0 <= result <= shims.size
  claim if 0 <= rank < shims.count_of(shim) {
    result < shims.size and shims[result] == shim and shims[..result].count_of(shim) == rank
  }

  if shims.size == 0 { return 0 }
  before = shims[..shims.size - 1]
  if rank < before.count_of(shim) { position(before, shim, rank) } else { before.size }
}

// Which of `job`'s copies stands in for a spare that the valve `at` takes in `other`. If there's
// one for every valve, each valve has its own. Otherwise they're paired off in order.
spec fn rank_of(job: Job, other: Job, at: Size, spare: Int) -> Int {
  shim = other.spares.get(spare) else return 0
  if job.spares.count_of(shim) >= job.valves.size {
    at
  } else {
    other.spares[..spare].count_of(shim)
  }
}

spec fn renumbered(job: Job, other: Job, at: Size, choice: Choice) -> Choice {
  :reuse(number) = choice else return choice
  spare = number - job.valves.size
  shim = other.spares.get(spare) else return choice
  :reuse(job.valves.size + position(job.spares, shim, rank_of(job, other, at, spare)))
}

proof fn later_copy_has_higher_rank(shims: [Shim], first: Size, later: Size) {
  require first < later <= shims.size
  claim shims[..first].count_of(shims[first]) < shims[..later].count_of(shims[first])
}

proof fn stand_in_exists(job: Job, other: Job, at: Size, spare: Size) {
  require has_enough(job, other), at < job.valves.size, spare < other.spares.size
  claim 0 <= rank_of(job, other, at, spare) < job.spares.count_of(other.spares[spare])
}

proof fn renumbered_stay_apart(
  job: Job,
  other: Job,
  a: Size,
  b: Size,
  first: Choice,
  second: Choice,
) {
  require has_enough(job, other), a != b, other.allows(a, first), other.allows(b, second)
  require first.shim(a) is none or first.shim(a) != second.shim(b)
  claim renumbered(job, other, a, first).shim(a) is none
    or renumbered(job, other, a, first).shim(a) != renumbered(job, other, b, second).shim(b)

  count = job.valves.size
  if first is :reuse(x) and x >= count and second is :reuse(y) and y >= count {
    // Both stand-ins exist, so they could only be one spare if they had the same rank.
    stand_in_exists(job, other, a, x - count)
    stand_in_exists(job, other, b, y - count)
    later_copy_has_higher_rank(other.spares, min(x, y) - count, max(x, y) - count)
  }
}

proof fn same_kinds_score_the_same(ours: [Choice], theirs: [Choice]) {
  require ours.size == theirs.size
  require every at, choice in ours {
    choice == theirs[at] or (choice is :reuse(_) and theirs[at] is :reuse(_))
  }

  claim score(ours) == score(theirs)

  if ours.size > 0 {
    same_kinds_score_the_same(ours[..ours.size - 1], theirs[..ours.size - 1])
  }
}

proof fn enough_spares_do_as_well(plan: Plan, rival: Plan) {
  require has_enough(plan.job, rival.job)
  claim plan.score() <= rival.score()

  count = rival.choices.size
  choices = range_list(0, count).map(at => renumbered(plan.job, rival.job, at, rival.choices[at]))
  prove every at in 0..count { plan.job.allows(at, choices[at]) }

  prove every a in 0..count {
    every b in 0..a {
      choices[a].shim(a) is none or choices[a].shim(a) != choices[b].shim(b)
    }
  } by {
    renumbered_stay_apart(plan.job, rival.job, a, b, rival.choices[a], rival.choices[b])
  }

  same_kinds_score_the_same(choices, rival.choices)
}
