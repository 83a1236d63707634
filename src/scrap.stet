// Finds whether a gain could cost a scrap valve its new shim. That valve counts as one like any
// other, so the plan that's made after a new reading may solve another in its place.
//
// There are too many readings and thicknesses to plan for each, so a few stand for the rest.
import ./job { Choice, Job }
import ./lengths { Length, Measurement, Mm, Span }
import ./plan { Plan, best_from }
import ./pull { could_stand_in }
import ./recheck { hopes_for }
import ./valve { Shim }

// The least that two lengths can differ by.
const hair: Mm = 0.000000001

// How many scrap shims these choices leave in.
fn left_in(job: Job, choices: [Choice]) -> Size {
  var count = 0
  for at, choice in choices {
    if choice is :unsolved and job.valves[at].is_scrap { count += 1 }
  }

  count
}

// Whether a plan that solves as many valves could leave more scrap in. For that, this one has to
// take some out, and leave a valve unsolved whose shim isn't scrap.
pub fn is_at_stake(plan: Plan) -> Bool {
  scrap_count = plan.job.valves.count(valve => valve.is_scrap)
  left_in(plan.job, plan.choices) < min(scrap_count, plan.score().unsolved)
}

// Whether some reading of one gap within `range` gives a plan that leaves more scrap in.
pub fn some_reading_leaves_more(plan: Plan, at: Size, range: Span) -> Bool {
  require at < plan.job.valves.size, range.low < range.high
  require plan.job.valves[at].gap() is :between(gap) and gap.span().contains(range)

  var later = copy plan.job, options = List<List<Choice>>()
  for reading in readings_to_try(plan.job, at, range) {
    later.valves[at].go = [exactly(reading.low)]
    later.valves[at].no_go = [exactly(reading.high)]
    options.push(later.choices(at))
  }

  some_option_leaves_more(plan, plan.job.menus(), at, options)
}

// A wider reading has fewer choices, so the widest that has a plan's choice gets as good a plan and
// no better. The shop's sizes needn't all be tried, since a purchase takes no other valve's shim.
fn readings_to_try(job: Job, at: Size, range: Span) -> List<Span> {
  parts = hopes_for(job, at).filter_map(hope => range.part(hope.gap.low, hope.gap.high))
  [range] + parts.filter(part => part.low < part.high)
}

// Whether some exact thickness of an unread shim in `ranges` gives a plan that leaves more scrap
// in.
pub fn some_thickness_leaves_more(plan: Plan, at: Size, ranges: [Span]) -> Bool {
  require at < plan.job.valves.size
  require plan.job.valves[at].shim is none, plan.job.valves[at].is_good()

  thicknesses = ranges.flat_map(range => thicknesses_to_try(plan.job, at, range))
  needs = plan.job.valves.filter_map(valve => valve.needs())

  // Where the same valves could take the shim, only its own valve's choices differ.
  for _, group in thicknesses.group_by(
    own => needs.map(needed => needed.low <= own <= needed.high)
  ) {
    var later = copy plan.job, options = List<List<Choice>>()
    for own in group {
      later.valves[at].shim = Shim { thickness: exactly(own) }
      options.push(later.choices(at))
    }

    if some_option_leaves_more(plan, later.menus(), at, options) { return true }
  }

  false
}

// The thinnest shim in the range, and each one at which a valve gains or loses a choice.
fn thicknesses_to_try(job: Job, at: Size, range: Span) -> List<Mm> {
  changes = job.valves[at].changes() else panic("a good valve's gap is narrow enough")
  var spans = job.valves.filter_map(valve => valve.needs())
  for number in 0..job.shim_count() {
    refill = (job.shim(number) else continue).thickness
    if range.part(refill.high - changes.high, refill.low - changes.low) is some(part) {
      spans.push(part)
    }
  }

  spans += job.shop.flat_map(sizes => sizes.replaceable(range, changes))
  first = max(range.low, hair)
  ([first] + spans.flat_map(span => [span.low, span.high + hair])).filter(
    own => first <= own <= range.high
  )
}

// Whether the best plan leaves more scrap in, if the valve `at` has some one of `options` for its
// menu.
fn some_option_leaves_more(
  plan: Plan,
  take menus: List<List<Choice>>,
  at: Size,
  take options: List<List<Choice>>,
) -> Bool {
  while not options.is_empty() {
    // A valve takes only one choice, so a single plan can try all the options at once. It's the
    // best plan for each option that has its choice, or one that's as good.
    menus[at] = Set.of(options.flat_map(option => option)).keys()
    choices = best_from(plan.job, menus)
    if left_in(plan.job, choices) > left_in(plan.job, plan.choices) { return true }
    settled = Set.of(menus[at].filter(choice => is_as_good(choices, at, choice)))
    options.retain(option => not option.any(choice => settled.has(choice)))
  }

  false
}

// Whether this could take the place of a valve's choice, and leave the score as it is.
fn is_as_good(choices: [Choice], at: Size, choice: Choice) -> Bool {
  match choices[at] {
    :reuse(_) => could_stand_in(choices, at, choice)
    :buy(_) => choice is :buy(_)
    :keep | :unsolved => choice == choices[at]
  }
}

fn exactly(length: Length) -> Measurement { Measurement { low: length, high: length } }
