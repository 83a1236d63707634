// Finds the gaps that are worth measuring again: those where a closer reading of that one gap could
// give a better plan.
import ./job { Choice, Job, Score, score }
import ./lengths { Mm, Span }
import ./plan { Plan, best_from }
import ./shop
import ./valve { Valve }

// If a new reading lies within `gap`, the best plan has this score.
pub data Chance { gap: Span, score: Score }

// A choice that isn't safe yet, but would be if a new reading lay within `gap`.
data Hope { choice: Choice, gap: Span }

// The most that a closer reading of this valve could gain. If several readings gain that much, this
// is the widest.
pub fn best_chance(plan: Plan, at: Size) -> Chance? {
  hopes = hopes_for(plan.job, at).sorted_by(hope => hope.gap.low - hope.gap.high)
  if hopes.is_empty() { return none }

  // A valve takes only one choice, so a single plan can try all of its hopes at once.
  best = score_with(plan.job, at, hopes)
  if best == plan.score() { return none }

  // The hope that we want ends the shortest run of the widest ones that does as well.
  counts = List.filled_by(hopes.size, index => index + 1)
  index = counts.partition_point(count => score_with(plan.job, at, hopes[..count]) > best)
  Chance { gap: hopes[index].gap, score: best }
}

// The best score if the valve `at` had these hopes as well as its choices.
fn score_with(job: Job, at: Size, hopes: [Hope]) -> Score {
  var menus = job.menus()
  menus[at] += hopes.map(hope => hope.choice)
  score(best_from(job, menus))
}

fn hopes_for(job: Job, at: Size) -> List<Hope> {
  valve = job.valves[at]
  :between(measured) = valve.gap() else return []
  gap = measured.span()

  var hopes = List<Hope>()
  if doubtful_part(gap, valve.clearance.low, valve.clearance.high) is some(part) {
    hopes.push(Hope { choice: :keep, gap: part })
  }

  for shim in 0..job.shim_count() {
    if shim != at and suited_part(valve, gap, job.shim(shim).thickness.span()) is some(part) {
      hopes.push(Hope { choice: :reuse(shim), gap: part })
    }
  }

  // These are the thicknesses that suit some part of the gap.
  possible = Span {
    low: gap.low + valve.shim.thickness.low - valve.clearance.high,
    high: gap.high + valve.shim.thickness.high - valve.clearance.low,
  }

  for sizes in job.shop {
    if shop.best_within([sizes], possible) is some(shim)
        and suited_part(valve, gap, shim.thickness()) is some(part) {
      hopes.push(Hope { choice: :buy(shim), gap: part })
    }
  }

  hopes
}

// The part of the measured gap for which another shim would be safe, if that's only a part.
fn suited_part(valve: Valve, gap: Span, thickness: Span) -> Span? {
  doubtful_part(
    gap,
    valve.clearance.low - valve.shim.thickness.low + thickness.high,
    valve.clearance.high - valve.shim.thickness.high + thickness.low,
  )
}

// The part of a gap from `low` to `high`. It's none if that's all of it, since there's nothing to
// find out, or a single width, since no pair of gauges can show that.
fn doubtful_part(gap: Span, low: Mm, high: Mm) -> Span? {
  (from, to) = (max(gap.low, low), min(gap.high, high))
  if from >= to or (from, to) == (gap.low, gap.high) { return none }
  Span { low: from, high: to }
}
