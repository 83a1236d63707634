// Finds the gaps that are worth measuring again: those where a closer reading of that one gap could
// give a better plan.
part proofs/chances

import ./findings { is_closer, is_remeasured, reading_changes_one_valve, would_solve }
import ./job { Choice, Gain, Job, Score, gain, is_like, score }
import ./lengths { Mm, Span }
import ./plan { Plan, best_from, follows, is_sound, uses_shims_once }
import ./shop { NewShim, Sizes }
import ./valve { Valve }

pub spec fn width(range: Span) -> Int { range.high.units - range.low.units }

// If a new reading lies within `gap`, the best plan has this gain.
pub data Chance { gap: Span, gain: Gain }

// A choice that isn't safe yet, but would be if a new reading lay within `gap`.
pub data Hope { choice: Choice, gap: Span }

// The most that a closer reading of this valve could gain. If several readings gain that much, this
// is the widest.
pub fn best_chance(plan: Plan, at: Size) -> Chance? {
  require at < plan.job.valves.size

  // It's a real gain, and the range is a part of the gap that two gauges could show.
  claim if result is some(chance) {
    chance.gain > Gain {}
      and plan.job.valves[at].gap() is :between(gap)
      and gap.low <= chance.gap.low < chance.gap.high <= gap.high
  }

  // Any reading in that range gives exactly that gain.
  claim every later: Plan {
    if result is some(chance) and is_remeasured(plan.job, at, chance.gap, later.job) {
      gain(plan.score(), later.score()) == chance.gain
    }
  }

  // No closer reading gains more, and none that's wider gains as much. If there's no chance, none
  // gains anything.
  claim every later: Plan {
    if plan.job.valves[at].gap() is :between(gap)
        and is_remeasured(plan.job, at, gap.span(), later.job)
        and later.job.valves[at].gap() is :between(reading) {
      if result is some(chance) {
        (gain(plan.score(), later.score()), width(reading.span()))
          <= (chance.gain, width(chance.gap))
      } else {
        plan.score() <= later.score()
      }
    }
  }

  hopes = hopes_for(plan.job, at).sorted_by(hope => hope.gap.low - hope.gap.high)

  // A valve takes only one choice, so a single plan can try all of its hopes at once.
  best = if hopes.is_empty() { plan.score() } else { score_with(plan.job, at, hopes) }
  prove is_hoped(plan.job, at, hopes, plan.choices)
  proof no_reading_does_better(plan.job, at, hopes, best)
  if best == plan.score() { return none }

  target = worst_with_same_gain(plan.score(), best)
  index = first_that_reaches(plan.job, at, hopes, target)
  proof reading_delivers(plan.job, at, hopes, index, target)
  proof wider_reading_does_worse(plan.job, at, hopes, index, target)
  Chance { gap: hopes[index].gap, gain: gain(plan.score(), best) }
}

// Any score from `best` to this one has the same gain, since they only differ in later counts.
fn worst_with_same_gain(before: Score, best: Score) -> Score {
  if best.unsolved != before.unsolved {
    Score { ..best, purchases: Int.max_value(), disturbed: Int.max_value() }
  } else if best.purchases != before.purchases {
    Score { ..best, disturbed: Int.max_value() }
  } else {
    best
  }
}

// The position of the hope that ends the shortest run of them that reaches `target`.
fn first_that_reaches(job: Job, at: Size, hopes: [Hope], target: Score) -> Size {
  proved require hopes.size > 0,
    hopes_reach(job, at, hopes, target),
    not hopes_reach(job, at, [], target)
  claim result < hopes.size
  claim hopes_reach(job, at, hopes[..result + 1], target)
    and not hopes_reach(job, at, hopes[..result], target)

  var too_few = 0, enough = hopes.size
  while too_few + 1 < enough {
    // The answer stays between the two ends.
    invariant hopes_reach(job, at, hopes[..enough], target)
      and not hopes_reach(job, at, hopes[..too_few], target)

    count = (too_few + enough) / 2
    if score_with(job, at, hopes[..count]) > target { too_few = count } else { enough = count }
  }

  too_few
}

// The best score if the valve `at` had these hopes as well as its choices.
fn score_with(job: Job, at: Size, hopes: [Hope]) -> Score {
  claim hopes_reach(job, at, hopes, result)
  claim is_floor(job, at, hopes, result)

  var menus = job.menus()
  menus[at] += hopes.map(hope => hope.choice)
  choices = best_from(job, menus)
  prove every other: List<Choice> {
    if is_hoped(job, at, hopes, other) { follows(menus, other) }
  }

  score(choices)
}

pub fn hopes_for(job: Job, at: Size) -> List<Hope> {
  require at < job.valves.size
  claim every hope in result { is_real_hope(job, at, hope) }
  claim every choice: Choice { foresees(job, at, result, choice) }
  claim every choice: Choice { choice is :buy(_) or spans_readings(job, at, result, choice) }

  valve = job.valves[at]
  :between(measured) = valve.gap() else return []
  gap = measured.span()

  var hopes = List<Hope>()
  if not valve.is_scrap
      and doubtful_part(gap, valve.clearance.low, valve.clearance.high) is some(part) {
    hopes.push(Hope { choice: :keep, gap: part })
  }

  for number in 0..job.shim_count() {
    invariant every done in 0..number { foresees(job, at, hopes, :reuse(done)) }
    invariant every done in 0..number { spans_readings(job, at, hopes, :reuse(done)) }

    shim = job.shim(number) else continue
    if number != at and suited_part(valve, gap, shim.thickness.span()) is some(part) {
      hopes.push(Hope { choice: :reuse(number), gap: part })
    }
  }

  for line, sizes in job.shop {
    // One hope stands for every size on its line.
    invariant every shim: NewShim {
      if shop.is_sold(job.shop[..line], shim) { foresees(job, at, hopes, :buy(shim)) }
    }

    shim = likeliest_size(valve, gap, sizes) else continue
    if suited_part(valve, gap, shim.thickness()) is some(part) {
      hopes.push(Hope { choice: :buy(shim), gap: part })
    } else {
      prove suited_width(valve, gap, shim.thickness()) <= 0 or job.allows(at, :buy(shim))
    }
  }

  hopes
}

// The shim on one shop line that suits the most of the measured gap.
fn likeliest_size(valve: Valve, gap: Span, sizes: Sizes) -> NewShim? {
  claim if result is some(shim) { sizes.has(shim) }
  claim every other: NewShim {
    if sizes.has(other) and suited_width(valve, gap, other.thickness()) > 0 {
      result is some(shim)
        and suited_width(valve, gap, other.thickness())
          <= suited_width(valve, gap, shim.thickness())
    }
  }

  // These are the thicknesses that suit some part of the gap.
  own = try valve.shim
  possible = Span {
    low: gap.low + own.thickness.low - valve.clearance.high,
    high: gap.high + own.thickness.high - valve.clearance.low,
  }

  shop.best_within([sizes], possible)
}

// The part of the measured gap for which another shim would be safe, if that's only a part.
fn suited_part(valve: Valve, gap: Span, thickness: Span) -> Span? {
  own = try valve.shim
  doubtful_part(
    gap,
    valve.clearance.low - own.thickness.low + thickness.high,
    valve.clearance.high - own.thickness.high + thickness.low,
  )
}

// The part of a gap from `low` to `high`. It's none if that's all of it, since there's nothing to
// find out, or a single width, since no pair of gauges can show that.
fn doubtful_part(gap: Span, low: Mm, high: Mm) -> Span? {
  part = try gap.part(low, high)
  if part == gap or part.low == part.high { none } else { part }
}
