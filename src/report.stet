// Writes a plan out for the mechanic. A gap is shown in its gauge's unit, and a shim in its own.
import unicode
import ./job { Job, Score }
import ./lengths { Lengths, Measurement, Span }
import ./plan { Plan }
import ./pull
import ./recheck { Gain }
import ./scrap
import ./shop { NewShim, usual_sizes }
import ./valve { Valve }

pub fn write(plan: Plan) -> Text {
  pulls = advice_lines(plan.job, at => pull_advice(plan, at))
  sections = [
    swap_list(plan),
    shopping_list(plan, has_pulls: not pulls.is_empty()),
    unsolved_list(plan),
    recheck_list(plan),
    pull_list(plan.job, pulls),
  ]

  sections.filter(section => not section.is_empty()).join("\n")
}

fn swap_list(plan: Plan) -> Text {
  var rows = List<List<Text>>(), kept = List<Text>()
  for at, valve in plan.job.valves {
    match plan.choices[at] {
      :keep => kept.push(valve.name)
      :unsolved => {}
      :reuse(number) => {
        shim = plan.job.shim(number) else panic("no unread or scrap shim is fitted")
        rows.push(swap_row(valve, shim.label, source(plan.job, number), shim.thickness.span()))
      }
      :buy(shim) =>
        rows.push(swap_row(valve, new_shim_text(plan.job, shim), "shop", shim.thickness()))
    }
  }

  var text = "Swap list: nothing to swap\n"
  if not rows.is_empty() {
    text = "Swap list: {rows.size} of {plan.job.valves.size.with_noun("valve")}\n"
    rows.insert(0, ["Valve", "Gap now", "Take out", "Put in", "From", "Gap after"])
    text.add(indented(unicode.format_table(rows, [])))
  }

  if not kept.is_empty() { text.add("  Leave alone: {kept.join(", ")}\n") }
  text
}

fn swap_row(valve: Valve, label: Str, from: Str, thickness: Span) -> List<Text> {
  after = valve.gap_with(thickness) else panic("a valve that accepts a shim has a known gap")
  own = valve.shim else panic("only a shim that's been read is taken out")
  removed = if valve.is_scrap { "{own.label} scrap" } else { own.label }
  [valve.name, gap_now(valve), removed, label, from, gap_text(valve, after)]
}

fn shopping_list(plan: Plan, has_pulls: Bool) -> Text {
  var buyers = Map<NewShim, List<Text>>()
  for at, valve in plan.job.valves {
    if plan.choices[at] is :buy(shim) { buyers.get_or_insert(shim, []).push(valve.name) }
  }

  Score { unsolved, purchases, .. } = plan.score()
  var text = "Shopping list: nothing to buy\n"
  if purchases > 0 { text = "Shopping list: {purchases.with_noun("shim")}\n" }
  for entry in buyers.entry_list().sorted_by(entry => entry.key.size) {
    label = new_shim_text(plan.job, entry.key)
    text.add("  {entry.value.size} x {label} for {entry.value.join(", ")}\n")
  }

  // What's on sale matters unless the garage's own shims solve every valve.
  if plan.job.shop == [usual_sizes] and (purchases > 0 or unsolved > 0) {
    text.add("  This assumes steps of 0.05mm. Add a shop line to the sheet for other sizes.\n")
  }

  if has_pulls {
    text.add("  Not final: read the shims listed below first.\n")
  } else if plan.job.valves.any(valve => valve.shim is none and not valve.is_good()) {
    text.add("  Not final: measure the gaps listed below first.\n")
  }

  text
}

fn unsolved_list(plan: Plan) -> Text {
  var lines = ""
  for at, valve in plan.job.valves {
    if plan.choices[at] is not :unsolved { continue }
    ending = if valve.is_scrap { ". The shim in it is scrap" } else { "" }
    lines.add("  {valve.name}: {why_unsolved(plan.job, valve)}{ending}\n")
  }

  if lines.is_empty() { return "" }
  "NOT SOLVED: {plan.score().unsolved.with_noun("valve")}, left with the same shim\n{lines}"
}

fn why_unsolved(job: Job, valve: Valve) -> Text {
  if valve.gap() is not :between(_) { return "the gauges don't give a range for its gap" }
  own = valve.shim else return "its gap is {gap_now(valve)}, and its shim hasn't been read"
  needed = valve.needs()
    else return "a gap of {gap_now(valve)} with a shim of {own.label} is too uncertain for any swap"

  if needed.high <= 0 {
    return "its gap is {gap_now(valve)}, and no shim is thin enough"
  }

  // A thickness can't be negative.
  useful = Span { ..needed, low: max(needed.low, 0) }
  range = Lengths.show(useful, own.thickness.unit, :inward)
  why = "its gap is {gap_now(valve)}, and it needs a shim of {range}, which isn't sold or free"
  if not shop.has_size_in(job.shop, needed) { return why }
  "{why}. The shop's sizes in that range aren't exact enough"
}

fn recheck_list(plan: Plan) -> Text {
  lines = advice_lines(plan.job, at => recheck_advice(plan, at))
  if lines.is_empty() { return "Measure again: nothing\n" }
  "Measure again, before you swap or buy:\n{lines}"
}

fn recheck_advice(plan: Plan, at: Size) -> Text? {
  valve = plan.job.valves[at]
  match valve.gap() {
    :nothing_went_in =>
      "no gauge went in. If not even the thinnest does, measure with a thinner shim"
    :everything_went_in => "try thicker gauges until one doesn't go in"
    :contradictory => "a gauge went in, and one that's no thicker didn't"
    // No shim could be chosen for such a gap, and it can't be measured once its own is out.
    :between(_) if valve.shim is none and valve.changes() is none => {
      width = valve.clearance.high - valve.clearance.low
      limit = aim_text(valve, Span { low: width, high: width })
      "get its gauges within {limit} of each other before you pull its shim"
    }
    :between(gap) => {
      chance = recheck.best_chance(plan, at) else return advice_before_pulling(plan.job, valve)
      range = Lengths.show(chance.gap, gap.unit, :inward)
      is_risky = scrap.is_at_stake(plan)
        and scrap.some_reading_leaves_more(
          plan,
          at,
          Lengths.as_shown(chance.gap, gap.unit, :inward),
        )
      "a reading within {range} would {promise_text(chance.gain, is_risky)}"
    }
  }
}

// Once an unsolved valve's shim is out, it's too late to find that the shop needs a closer reading.
fn advice_before_pulling(job: Job, valve: Valve) -> Text? {
  if valve.shim is not none or valve.is_good() { return none }
  if not shop.is_too_coarse(job.shop, try valve.changes()) { return none }
  "measure it as closely as you can before you pull its shim, or the shop may have no size for it"
}

fn pull_list(job: Job, lines: Str) -> Text {
  if job.valves.all(valve => valve.shim is not none) { return "" }
  if lines.is_empty() { return "Pull and read: nothing\n" }
  "Pull and read, once the gaps are measured:\n{lines}"
}

fn pull_advice(plan: Plan, at: Size) -> Text? {
  valve = plan.job.valves[at]
  if valve.shim is not none { return none }
  if valve.is_good() {
    prospect = try pull.best_prospect(plan, at)
    thicknesses = prospect.thicknesses.map(range => aim_text(valve, range))
    is_risky = scrap.is_at_stake(plan)
      and scrap.some_thickness_leaves_more(
        plan,
        at,
        prospect.thicknesses.map(range => Lengths.as_shown(range, valve.clearance.unit, :inward)),
      )
    return "a shim of {thicknesses.join(" or ")} would {promise_text(prospect.gain, is_risky)}"
  }

  "it needs a shim that's {changes_text(valve, try valve.changes())}"
}

fn changes_text(valve: Valve, changes: Span) -> Text {
  if changes.low >= 0 { return "{aim_text(valve, changes)} thicker" }
  if changes.high <= 0 {
    return "{aim_text(valve, Span { low: -changes.high, high: -changes.low })} thinner"
  }

  // The gap is in tolerance, and only needs a shim because its own is scrap.
  (thinning, thickening) = (Span { low: 0, high: -changes.low }, Span { ..changes, low: 0 })
  "{aim_text(valve, thinning)} thinner or {aim_text(valve, thickening)} thicker"
}

// A line for each valve that there's advice for, in the sheet's order.
fn advice_lines(job: Job, advise: fn(Size) -> Text?) -> Text {
  var lines = ""
  for at, valve in job.valves {
    if advise(at) is some(advice) { lines.add("  {valve.name}: {advice}\n") }
  }

  lines
}

fn promise_text(gain: Gain, could_leave_scrap: Bool) -> Text {
  gain_text(gain) + if could_leave_scrap { ", but could leave a scrap shim in" } else { "" }
}

fn gain_text(gain: Gain) -> Text {
  if gain.solved > 0 {
    "solve {gain.solved.with_noun("more valve")}"
  } else if gain.purchases > 0 {
    "save {gain.purchases.with_noun("purchase")}"
  } else {
    "save {gain.swaps.with_noun("swap")}"
  }
}

fn source(job: Job, shim: Size) -> Text {
  if job.valves.get(shim) is some(valve) { "valve {valve.name}" } else { "spares" }
}

fn new_shim_text(job: Job, shim: NewShim) -> Text {
  size = Lengths.show(Span { low: shim.size, high: shim.size }, shim.unit, :outward)
  if not shop.has_rougher_twin(job.shop, shim) { return size }

  // Rounding inward never changes a single length. It falls back to millimeters instead.
  error = Lengths.show(Span { low: shim.error, high: shim.error }, shim.unit, :inward)
  "{size} within {error}"
}

fn gap_now(valve: Valve) -> Text { gap_text(valve, known_gap(valve).span()) }

fn gap_text(valve: Valve, gap: Span) -> Text { Lengths.show(gap, known_gap(valve).unit, :outward) }

// An unread shim has no unit of its own, so what's said of it is in its clearance's.
fn aim_text(valve: Valve, range: Span) -> Text {
  Lengths.show(range, valve.clearance.unit, :inward)
}

fn known_gap(valve: Valve) -> Measurement {
  :between(gap) = valve.gap() else panic("only a known gap is shown")
  gap
}

fn indented(text: Str) -> Text { text.lines().map(line => "  {line}\n").join("") }
