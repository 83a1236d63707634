// Why the hopes account for every closer reading. A reading only changes which choices its own
// valve has, so a plan that's made after one is a plan for the old job with one hope come true.
part of recheck

// How much of `gap` another shim would be safe for. It's negative if that's none of it.
spec fn suited_width(valve: Valve, gap: Span, thickness: Span) -> Int {
  own = valve.shim else return -1
  low = valve.clearance.low.units - own.thickness.low.units + thickness.high.units
  high = valve.clearance.high.units - own.thickness.high.units + thickness.low.units
  min(gap.high.units, high) - max(gap.low.units, low)
}

// Whether the valve has a choice like this already, or a hope like it that's at least as wide.
spec fn is_choice_foreseen(
  job: Job,
  at: Size,
  hopes: [Hope],
  reading: Span,
  choice: Choice,
) -> Bool {
  (any known: Choice { is_like(known, choice) and job.allows(at, known) }) or any hope in hopes {
    is_like(hope.choice, choice) and width(reading) <= width(hope.gap)
  }
}

// Whether a hope's range is a closer reading, and its choice would then solve the valve.
spec fn is_real_hope(job: Job, at: Size, hope: Hope) -> Bool {
  is_closer(job, at, hope.gap) and would_solve(job, at, hope.gap, hope.choice)
}

spec fn foresees(job: Job, at: Size, hopes: [Hope], choice: Choice) -> Bool {
  every reading: Span {
    if is_closer(job, at, reading) and would_solve(job, at, reading, choice) {
      is_choice_foreseen(job, at, hopes, reading, choice)
    }
  }
}

// Whether the valve has this choice already, or a hope for it that takes in every reading it suits.
pub spec fn spans_readings(job: Job, at: Size, hopes: [Hope], choice: Choice) -> Bool {
  every reading: Span {
    if is_closer(job, at, reading) and would_solve(job, at, reading, choice) {
      job.allows(at, choice)
        or any hope in hopes { hope.choice == choice and hope.gap.contains(reading) }
    }
  }
}

spec fn are_all_hopes(job: Job, at: Size, hopes: [Hope]) -> Bool {
  (every hope in hopes { is_real_hope(job, at, hope) })
    and every choice: Choice { foresees(job, at, hopes, choice) }
}

// Whether these choices would be sound if the valve `at` had these hopes too.
spec fn is_hoped(job: Job, at: Size, hopes: [Hope], choices: [Choice]) -> Bool {
  choices.size == job.valves.size and uses_shims_once(choices) and every valve, choice in choices {
    job.allows(valve, choice) or (valve == at and any hope in hopes { hope.choice == choice })
  }
}

// Whether some plan with these hopes scores as well as `target`.
spec fn hopes_reach(job: Job, at: Size, hopes: [Hope], target: Score) -> Bool {
  any choices: List<Choice> {
    is_hoped(job, at, hopes, choices) and score(choices) <= target
  }
}

spec fn is_floor(job: Job, at: Size, hopes: [Hope], floor: Score) -> Bool {
  every choices: List<Choice> {
    if is_hoped(job, at, hopes, choices) { floor <= score(choices) }
  }
}

proof fn like_choice_stands_in(choices: List<Choice>, at: Size, like: Choice) {
  require at < choices.size, is_like(like, choices[at]), uses_shims_once(choices)
  claim uses_shims_once(choices.with_item_at(at, like))
  claim score(choices.with_item_at(at, like)) == score(choices)
}

// The first `count` hopes do as well as the plan after a reading, if the rest are narrower than it.
proof fn later_plan_is_reached(
  job: Job,
  at: Size,
  hopes: [Hope],
  count: Int,
  reading: Span,
  later: Plan,
) {
  require are_all_hopes(job, at, hopes), 0 <= count <= hopes.size
  require is_closer(job, at, reading), is_remeasured(job, at, reading, later.job)
  require later.job.valves[at].gap() is :between(gap) and gap.span() == reading
  require every hope in hopes[count..] { width(hope.gap) < width(reading) }
  claim hopes_reach(job, at, hopes[..count], later.score())

  // Only this valve's choice can be one that the old job didn't allow.
  reading_changes_one_valve(job, at, reading, later.job)
  choice = later.choices[at]

  // The valve's new choice was foreseen, and the one that's like it can take its place.
  prove is_choice_foreseen(job, at, hopes, reading, choice)
  prove every like: Choice {
    if is_like(like, choice)
        and (job.allows(at, like) or any hope in hopes[..count] { hope.choice == like }) {
      hopes_reach(job, at, hopes[..count], later.score())
    }
  } by {
    like_choice_stands_in(later.choices, at, like)
  }
}

proof fn no_reading_does_better(job: Job, at: Size, hopes: [Hope], floor: Score) {
  require at < job.valves.size, are_all_hopes(job, at, hopes), is_floor(job, at, hopes, floor)
  claim every later: Plan {
    if job.valves[at].gap() is :between(gap) and is_remeasured(job, at, gap.span(), later.job) {
      floor <= later.score()
    }
  } by {
    if job.valves[at].gap() is :between(gap)
        and is_remeasured(job, at, gap.span(), later.job)
        and later.job.valves[at].gap() is :between(reading) {
      later_plan_is_reached(job, at, hopes, hopes.size, reading.span(), later)
    }
  }
}

proof fn wider_reading_does_worse(job: Job, at: Size, hopes: [Hope], index: Size, target: Score) {
  require at < job.valves.size, are_all_hopes(job, at, hopes), index < hopes.size
  require every hope in hopes[index..] { width(hope.gap) <= width(hopes[index].gap) }
  require not hopes_reach(job, at, hopes[..index], target)
  claim every later: Plan {
    if job.valves[at].gap() is :between(gap)
        and is_remeasured(job, at, gap.span(), later.job)
        and later.job.valves[at].gap() is :between(reading)
        and width(reading.span()) > width(hopes[index].gap) {
      target < later.score()
    }
  } by {
    if later.job.valves[at].gap() is :between(reading) {
      later_plan_is_reached(job, at, hopes, index, reading.span(), later)
    }
  }
}

// If a score takes one more hope to reach, its plan uses that hope, and is sound once it comes
// true.
proof fn reading_delivers(job: Job, at: Size, hopes: [Hope], index: Size, target: Score) {
  require index < hopes.size, is_real_hope(job, at, hopes[index])
  require hopes_reach(job, at, hopes[..index + 1], target),
    not hopes_reach(job, at, hopes[..index], target)
  claim every later: Plan {
    if is_remeasured(job, at, hopes[index].gap, later.job) { later.score() <= target }
  } by {
    reading_changes_one_valve(job, at, hopes[index].gap, later.job)
  }
}
