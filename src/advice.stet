// Decides what the mechanic is told besides his swaps and purchases: why a valve is unsolved, which
// gaps to measure again and which shims to pull. Each case here is one line, which report.stet
// puts into words.
import ./job { Gain, Job }
import ./lengths { Length, Lengths, Span, Unit }
import ./plan { Plan }
import ./pull
import ./recheck
import ./scrap_warning
import ./shop { usual_sizes }
import ./valve { Valve }

// What each valve gets in the two lists, in the sheet's order, and what that means for shopping.
pub data Advice { rechecks: List<Recheck?>, pulls: List<Pull?>, shopping: Shopping }

// Why a gap is to be measured again.
pub type Recheck =
  | nothing_went_in
  | everything_went_in
  | contradictory
  | too_wide_to_pull(Length)  // The gauges have to come within this much of each other.
  | could_gain(Promise)
  | too_rough_for_shop

// Why a shim is to be pulled and read.
pub type Pull =
  | needs_change(Span)  // Its replacement has to be this much thicker.
  | could_gain(Promise)

// Whether the shopping list can be acted on.
pub type Shopping = final | waits_for_shims | waits_for_gaps

// A new reading or a thickness that's in one of these ranges gives this gain.
pub data Promise { ranges: List<Span>, unit: Unit, gain: Gain, could_leave_scrap: Bool }

// What a promise's ranges are for: a new reading of a gap, or an unread shim.
type Finding = reading | thickness

// Why a valve is unsolved.
pub type Obstacle =
  | no_gap_range
  | unread
  | too_uncertain
  | none_thin_enough
  | not_sold(Span)          // It needs a shim in this range.
  | not_exact_enough(Span)  // A size in that range is sold, but its `within` is too wide.

pub fn Advice.new(plan: Plan) -> Advice {
  valves = plan.job.valves
  rechecks = List.filled_by(valves.size, at => recheck_for(plan, at))
  pulls = List.filled_by(valves.size, at => pull_for(plan, at))
  Advice { rechecks, pulls, shopping: shopping_for(valves, pulls) }
}

fn recheck_for(plan: Plan, at: Size) -> Recheck? {
  valve = plan.job.valves[at]
  match valve.gap() {
    :nothing_went_in => :nothing_went_in
    :everything_went_in => :everything_went_in
    :contradictory => :contradictory
    :between(gap) => if is_too_wide_to_pull(valve) {
      :too_wide_to_pull(valve.clearance.high - valve.clearance.low)
    } else if recheck.best_chance(plan, at) is some(chance) {
      :could_gain(promise(plan, at, :reading, [chance.gap], gap.unit, chance.gain))
    } else if is_too_rough_for_shop(plan.job, valve) {
      :too_rough_for_shop
    } else {
      none
    }
  }
}

// No shim could be chosen for such a gap, and it can't be measured once its own is out.
fn is_too_wide_to_pull(valve: Valve) -> Bool {
  valve.is_unread_and_unsolved() and valve.changes() is none
}

// Once the shim is out, it's too late to find that the shop needs a closer reading.
fn is_too_rough_for_shop(job: Job, valve: Valve) -> Bool {
  valve.is_unread_and_unsolved()
    and valve.changes() is some(changes)
    and shop.is_too_coarse(job.shop, changes)
}

fn pull_for(plan: Plan, at: Size) -> Pull? {
  valve = plan.job.valves[at]
  if valve.is_unread_and_unsolved() {
    :needs_change(try valve.changes())
  } else if valve.shim is none {
    prospect = try pull.best_prospect(plan, at)
    unit = valve.clearance.unit
    :could_gain(promise(plan, at, :thickness, prospect.thicknesses, unit, prospect.gain))
  } else {
    none
  }
}

fn promise(
  plan: Plan,
  at: Size,
  finding: Finding,
  take ranges: List<Span>,
  unit: Unit,
  gain: Gain,
) -> Promise {
  could_leave_scrap = could_leave_more_scrap(plan, at, finding, ranges, unit)
  Promise { ranges, unit, gain, could_leave_scrap }
}

// This goes by the ranges as they're shown, so a length that's rounded out of one doesn't count.
fn could_leave_more_scrap(
  plan: Plan,
  at: Size,
  finding: Finding,
  ranges: [Span],
  unit: Unit,
) -> Bool {
  if not scrap_warning.is_at_stake(plan) { return false }
  shown = ranges.map(range => Lengths.as_shown(range, unit, :inward))
  match finding {
    :reading => shown.any(range => scrap_warning.some_reading_leaves_more(plan, at, range))
    :thickness => scrap_warning.some_thickness_leaves_more(plan, at, shown)
  }
}

fn shopping_for(valves: [Valve], pulls: [Pull?]) -> Shopping {
  if pulls.any(reason => reason is not none) {
    :waits_for_shims
  } else if valves.any(valve => valve.is_unread_and_unsolved()) {
    :waits_for_gaps
  } else {
    :final
  }
}

// Whether the plan depends on sizes that the sheet didn't give. What's on sale matters unless the
// garage's own shims solve every valve.
pub fn assumes_sizes(plan: Plan) -> Bool {
  score = plan.score()
  plan.job.shop == [usual_sizes] and (score.purchases > 0 or score.unsolved > 0)
}

// What's in the way at a valve that the plan leaves unsolved.
pub fn obstacle(job: Job, valve: Valve) -> Obstacle {
  if valve.gap() is not :between(_) { return :no_gap_range }
  if valve.shim is none { return :unread }
  needed = valve.needs() else return :too_uncertain
  if needed.high <= 0 { return :none_thin_enough }

  // A thickness can't be negative.
  useful = Span { ..needed, low: max(needed.low, 0) }
  if shop.has_size_in(job.shop, needed) { :not_exact_enough(useful) } else { :not_sold(useful) }
}
