// Finds whether a gain needs the warning that it could leave a scrap shim in. A scrap valve counts
// as one like any other, so the plan that's made after a new reading may solve another in its
// place. The rules for scrap shims themselves are in `Valve.is_good`, `Job.shim` and `Job.offers`.
//
// There are too many readings and thicknesses to plan for each, so a few stand for the rest. Each
// of those gives its valve a new menu.
part proofs/menus

import ./findings {
  is_closer, is_exact, is_read, is_remeasured, is_unread_and_good, thinnest, would_solve,
}
import ./job { Choice, Job, is_like, is_on, score }
import ./lengths { Mm, Span, covers, exactly }
import ./plan { Plan, best_from, could_stand_in, follows, is_left_over, is_sound, uses_shims_once }
import ./recheck { hopes_for }
import ./shop { NewShim, replaceable_by, replaces }
import ./valve { Shim }

// The least that two lengths can differ by.
const hair: Mm = 0.000000001

// Whether `later` has a best plan that leaves no more scrap in than `plan` does. The matching gives
// a tie to the one that leaves the least, which is only tested.
pub spec fn is_as_clean(plan: Plan, later: Plan) -> Bool {
  any choices: List<Choice> {
    is_sound(later.job, choices)
      and score(choices) <= later.score()
      and scrap_left(plan.job, choices) <= scrap_left(plan.job, plan.choices)
  }
}

// How many scrap shims these choices leave in.
fn left_in(job: Job, choices: [Choice]) -> Size {
  claim result == scrap_left(job, choices)

  var count = 0
  for at, choice in choices {
    if choice is :unsolved and job.valves[at].is_scrap { count += 1 }
  }

  count
}

// Whether a plan that solves as many valves could leave more scrap in. For that, this one has to
// take some out, and leave a valve unsolved whose shim isn't scrap.
pub fn is_at_stake(plan: Plan) -> Bool {
  claim every later: Plan {
    if not result and later.choices.size == plan.choices.size and later.score() <= plan.score() {
      is_as_clean(plan, later)
    }
  } by {
    scrap_left_is_bounded(plan.job, later.choices)
  }

  scrap_count = plan.job.valves.count(valve => valve.is_scrap)
  left_in(plan.job, plan.choices) < min(scrap_count, plan.score().unsolved)
}

// Whether some reading of one gap within `range` gives a plan that leaves more scrap in.
pub fn some_reading_leaves_more(plan: Plan, at: Size, range: Span) -> Bool {
  require at < plan.job.valves.size, range.low < range.high
  require plan.job.valves[at].gap() is :between(gap) and gap.span().contains(range)
  claim every later: Plan {
    if not result and is_remeasured(plan.job, at, range, later.job) { is_as_clean(plan, later) }
  }

  readings = readings_to_try(plan.job, at, range)
  var later = copy plan.job, new_menus = List<List<Choice>>()
  for index, reading in readings {
    invariant new_menus.size == index

    // Each menu is the one that the valve would have after its reading.
    invariant every done in 0..index {
      is_menu_after(plan.job, at, readings[done], new_menus[done])
    }

    later.valves[at].go = [exactly(reading.low)]
    later.valves[at].no_go = [exactly(reading.high)]
    new_menus.push(later.choices(at))
  }

  menus = plan.job.menus()
  prove every other: Plan {
    if is_remeasured(plan.job, at, range, other.job) {
      is_as_clean(plan, other)
        or any new_menu in new_menus { stands_for(menus, at, new_menu, other) }
    }
  } by {
    reading_is_stood_for(plan, at, range, readings, menus, new_menus, other)
  }

  some_menu_leaves_more(plan, menus, at, new_menus)
}

// A wider reading has fewer choices, so the widest that has a plan's choice gets as good a plan and
// no better. The shop's sizes needn't all be tried, since a purchase takes no other valve's shim.
fn readings_to_try(job: Job, at: Size, range: Span) -> List<Span> {
  proved require is_closer(job, at, range)
  claim result.has(range) and every reading in result { is_closer(job, at, reading) }
  claim has_widest_readings(job, at, range, result)

  parts = hopes_for(job, at).filter_map(hope => range.part(hope.gap.low, hope.gap.high))
  [range] + parts.filter(part => part.low < part.high)
}

// Whether some exact thickness of an unread shim in `ranges` gives a plan that leaves more scrap
// in.
pub fn some_thickness_leaves_more(plan: Plan, at: Size, ranges: [Span]) -> Bool {
  require at < plan.job.valves.size
  require plan.job.valves[at].shim is none, plan.job.valves[at].is_good()
  claim every later: Plan {
    if not result
        and is_read(plan.job, at, later.job)
        and is_exact(later.job, at)
        and covers(ranges, thinnest(later.job, at)) {
      is_as_clean(plan, later)
    }
  }

  thicknesses = ranges.flat_map(range => thicknesses_to_try(plan.job, at, range))
  prove every own: Mm {
    if own > 0 and covers(ranges, own) {
      any tried in thicknesses { is_alike(plan.job, at, tried, own) }
    }
  }

  needs = plan.job.valves.filter_map(valve => valve.needs())
  groups =
    thicknesses.group_by(own => needs.map(needed => needed.low <= own <= needed.high)).values()
  prove every own in thicknesses {
    any group in groups { group.has(own) }
  }

  prove every group in groups {
    every own in group { own > 0 and are_in_same_spans(needs, own, group[0]) }
  }

  prove marks_takers(plan.job, needs)
  for index, group in groups {
    invariant every done in groups[..index] { is_group_cleared(plan, at, done) }

    if some_in_group_leaves_more(plan, at, group) { return true }
  }

  false
}

// These thicknesses have the same takers, so only the choices at the shim's own valve differ.
fn some_in_group_leaves_more(plan: Plan, at: Size, group: [Mm]) -> Bool {
  proved require is_unread_and_good(plan.job, at)
  proved require every own in group { own > 0 and has_same_takers(plan.job, own, group[0]) }
  claim result or is_group_cleared(plan, at, group)

  var later = copy plan.job, new_menus = List<List<Choice>>()
  for index, own in group {
    invariant index == 0 or is_read_as(plan.job, at, group[index - 1], later)
    invariant new_menus.size == index
    invariant every done in 0..index { is_menu_if_read(plan.job, at, group[done], new_menus[done]) }

    later.valves[at].shim = Shim { thickness: exactly(own) }
    proof read_valve_choices(plan.job, at, own, later)
    new_menus.push(later.choices(at))
  }

  menus = later.menus()
  prove every other: Plan {
    every index, own in group {
      if is_read_like(plan.job, at, own, other.job) {
        stands_for(menus, at, new_menus[index], other)
      }
    }
  } by {
    thickness_is_stood_for(plan.job, at, later, menus, own, new_menus[index], other)
  }

  some_menu_leaves_more(plan, menus, at, new_menus)
}

// The thinnest shim in the range, and each one at which a valve gains or loses a choice.
fn thicknesses_to_try(job: Job, at: Size, range: Span) -> List<Mm> {
  claim every own in result { own > 0 }
  claim every own: Mm {
    if own > 0 and range.low <= own <= range.high {
      any tried in result { is_alike(job, at, tried, own) }
    }
  }

  changes = job.valves[at].changes() else panic("a good valve's gap is narrow enough")
  var spans = job.valves.filter_map(valve => valve.needs())
  spans += job.shop.flat_map(sizes => sizes.replaceable(range, changes))
  for number in 0..job.shim_count() {
    invariant marks_takers(job, spans) and marks_shop(job, range, changes, spans)

    refill = job.shim(number) else continue
    if replaceable_by(refill.thickness.span(), range, changes) is some(part) { spans.push(part) }
  }

  tried = edges(max(range.low, hair), range.high, spans)
  prove every own: Mm {
    every edge in tried {
      if range.low <= own <= range.high and are_in_same_spans(spans, edge, own) {
        is_alike(job, at, edge, own)
      }
    }
  } by {
    same_spans_are_alike(job, at, range, changes, spans, edge, own)
  }

  tried
}

// Going from `low` to `high`, the first length and each that enters or leaves one of the spans.
fn edges(low: Mm, high: Mm, spans: [Span]) -> List<Mm> {
  claim every edge in result { low <= edge <= high }
  claim every length: Mm {
    if low <= length <= high {
      any edge in result { are_in_same_spans(spans, edge, length) }
    }
  } by {
    last_edge_is_in_same_spans(low, high, spans, result, length)
  }

  ([low] + spans.flat_map(span => [span.low, span.high + hair])).filter(edge => low <= edge <= high)
}

// Whether the best plan leaves more scrap in, if the valve `at` has some one of `new_menus` in
// place of its own.
fn some_menu_leaves_more(
  plan: Plan,
  menus: [List<Choice>],
  at: Size,
  new_menus: [List<Choice>],
) -> Bool {
  require at < menus.size == plan.job.valves.size
  claim result or every new_menu in new_menus { is_cleared(plan, menus, at, new_menu) }

  var untried = copy new_menus, joined = copy menus
  while not untried.is_empty() {
    invariant joined.size == menus.size
    invariant every valve in 0..menus.size { valve == at or joined[valve] == menus[valve] }
    invariant every new_menu in new_menus {
      untried.has(new_menu) or is_cleared(plan, menus, at, new_menu)
    }

    // A valve takes only one choice, so a single plan can try all the new menus at once. It's the
    // best plan for each one that has its choice, or one that's as good.
    joined[at] = Set.of(untried.flat_map(new_menu => new_menu)).keys()

    // No choice is lost in joining them. Without this step, the proof below takes a long search.
    prove every new_menu in untried {
      every choice in new_menu { joined[at].has(choice) }
    }

    choices = best_from(plan.job, joined)
    if left_in(plan.job, choices) > left_in(plan.job, plan.choices) { return true }
    settled = Set.of(joined[at].filter(choice => is_as_good(choices, at, choice)))
    prove every new_menu in untried {
      every choice in new_menu {
        if settled.has(choice) { is_cleared(plan, menus, at, new_menu) }
      }
    } by {
      menu_is_cleared(plan, menus, joined, choices, at, new_menu, choice)
    }

    untried.retain(new_menu => not new_menu.any(choice => settled.has(choice)))
  }

  false
}

// Whether this could take the place of a valve's choice, and leave the score as it is.
fn is_as_good(choices: [Choice], at: Size, choice: Choice) -> Bool {
  claim if result { can_replace_choice(choices, at, choice) }

  match choices[at] {
    :reuse(_) => could_stand_in(choices, at, choice)
    :buy(_) => choice is :buy(_)
    :keep | :unsolved => choice == choices[at]
  }
}
