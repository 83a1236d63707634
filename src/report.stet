// Writes a plan out for the mechanic. advice.stet decides which lines he gets, and this only words
// them. A gap is shown in its gauge's unit, and a shim in its own.
import unicode
import ./advice { Advice, Obstacle, Promise, Pull, Recheck, Shopping }
import ./job { Gain, Job }
import ./lengths { Length, Lengths, Measurement, Span, Unit, exactly }
import ./plan { Plan }
import ./shop { NewShim }
import ./valve { Shim, Valve }

pub fn write(plan: Plan) -> Text {
  Advice { rechecks, pulls, shopping } = Advice(plan)
  sections = [
    swap_list(plan),
    shopping_list(plan, shopping),
    unsolved_list(plan),
    recheck_list(plan.job, rechecks),
    pull_list(plan.job, pulls),
  ]

  sections.filter(section => not section.is_empty()).join("\n")
}

fn swap_list(plan: Plan) -> Text {
  var rows = List<List<Text>>(), kept = List<Text>()
  for at, valve in plan.job.valves {
    match plan.choices[at] {
      :keep => kept.push(valve.name)
      :unsolved => {}
      :reuse(number) => {
        shim = plan.job.shim(number) else panic("no unread or scrap shim is fitted")
        rows.push(swap_row(valve, shim.label, source(plan.job, number), shim.thickness.span()))
      }
      :buy(shim) =>
        rows.push(swap_row(valve, new_shim_text(plan.job, shim), "shop", shim.thickness()))
    }
  }

  var text = "Swap list: nothing to swap\n"
  if not rows.is_empty() {
    text = "Swap list: {rows.size} of {plan.job.valves.size.with_noun("valve")}\n"
    rows.insert(0, ["Valve", "Gap now", "Take out", "Put in", "From", "Gap after"])
    text.add(indented(unicode.format_table(rows, [])))
  }

  if not kept.is_empty() { text.add("  Leave alone: {kept.join(", ")}\n") }
  text
}

fn swap_row(valve: Valve, label: Str, from: Str, thickness: Span) -> List<Text> {
  after = valve.gap_with(thickness) else panic("a valve that accepts a shim has a known gap")
  own = known_shim(valve)
  removed = if valve.is_scrap { "{own.label} scrap" } else { own.label }
  [valve.name, gap_now(valve), removed, label, from, gap_text(valve, after)]
}

fn shopping_list(plan: Plan, shopping: Shopping) -> Text {
  var buyers = Map<NewShim, List<Text>>()
  for at, valve in plan.job.valves {
    if plan.choices[at] is :buy(shim) { buyers.get_or_insert(shim, []).push(valve.name) }
  }

  purchases = plan.score().purchases
  var text = "Shopping list: nothing to buy\n"
  if purchases > 0 { text = "Shopping list: {purchases.with_noun("shim")}\n" }
  for entry in buyers.entry_list().sorted_by(entry => entry.key.size) {
    label = new_shim_text(plan.job, entry.key)
    text.add("  {entry.value.size} x {label} for {entry.value.join(", ")}\n")
  }

  if advice.assumes_sizes(plan) {
    text.add("  This assumes steps of 0.05mm. Add a shop line to the sheet for other sizes.\n")
  }

  match shopping {
    :final => {}
    :waits_for_shims => text.add("  Not final: read the shims listed below first.\n")
    :waits_for_gaps => text.add("  Not final: measure the gaps listed below first.\n")
  }

  text
}

fn unsolved_list(plan: Plan) -> Text {
  var lines = ""
  for at, valve in plan.job.valves {
    if plan.choices[at] is not :unsolved { continue }
    why = obstacle_text(valve, advice.obstacle(plan.job, valve))
    ending = if valve.is_scrap { ". The shim in it is scrap" } else { "" }
    lines.add("  {valve.name}: {why}{ending}\n")
  }

  if lines.is_empty() { return "" }
  "NOT SOLVED: {plan.score().unsolved.with_noun("valve")}, left with the same shim\n{lines}"
}

fn obstacle_text(valve: Valve, obstacle: Obstacle) -> Text {
  match obstacle {
    :no_gap_range => "the gauges don't give a range for its gap"
    :unread => "its gap is {gap_now(valve)}, and its shim hasn't been read"
    :too_uncertain => {
      own = known_shim(valve)
      "a gap of {gap_now(valve)} with a shim of {own.label} is too uncertain for any swap"
    }
    :none_thin_enough => "its gap is {gap_now(valve)}, and no shim is thin enough"
    :not_sold(needed) => not_sold_text(valve, needed)
    :not_exact_enough(needed) =>
      "{not_sold_text(valve, needed)}. The shop's sizes in that range aren't exact enough"
  }
}

fn not_sold_text(valve: Valve, needed: Span) -> Text {
  range = Lengths.show(needed, known_shim(valve).thickness.unit, :inward)
  "its gap is {gap_now(valve)}, and it needs a shim of {range}, which isn't sold or free"
}

fn recheck_list(job: Job, rechecks: [Recheck?]) -> Text {
  lines = advice_lines(job, rechecks, recheck_text)
  if lines.is_empty() { return "Measure again: nothing\n" }
  "Measure again, before you swap or buy:\n{lines}"
}

fn recheck_text(valve: Valve, reason: Recheck) -> Text {
  match reason {
    :nothing_went_in =>
      "no gauge went in. If not even the thinnest does, measure with a thinner shim"
    :everything_went_in => "try thicker gauges until one doesn't go in"
    :contradictory => "a gauge went in, and one that's no thicker didn't"
    :too_wide_to_pull(width) => {
      limit = length_text(width, valve.clearance.unit)
      "get its gauges within {limit} of each other before you pull its shim"
    }
    :could_gain(promise) => "a reading within {promise_text(promise)}"
    :too_rough_for_shop => "measure it as closely as you can before you pull its shim, or the shop may have no size for it"
  }
}

fn pull_list(job: Job, pulls: [Pull?]) -> Text {
  if job.valves.all(valve => valve.shim is not none) { return "" }
  lines = advice_lines(job, pulls, pull_text)
  if lines.is_empty() { return "Pull and read: nothing\n" }
  "Pull and read, once the gaps are measured:\n{lines}"
}

fn pull_text(valve: Valve, reason: Pull) -> Text {
  match reason {
    :needs_change(changes) => "it needs a shim that's {changes_text(valve, changes)}"
    :could_gain(promise) => "a shim of {promise_text(promise)}"
  }
}

fn changes_text(valve: Valve, changes: Span) -> Text {
  if changes.low >= 0 { return "{aim_text(valve, changes)} thicker" }
  if changes.high <= 0 {
    return "{aim_text(valve, Span { low: -changes.high, high: -changes.low })} thinner"
  }

  // The gap is in tolerance, and only needs a shim because its own is scrap.
  (thinning, thickening) = (Span { low: 0, high: -changes.low }, Span { ..changes, low: 0 })
  "{aim_text(valve, thinning)} thinner or {aim_text(valve, thickening)} thicker"
}

// A line for each valve that has a reason to be listed.
fn advice_lines<T>(job: Job, reasons: [T?], words_for: fn(Valve, T) -> Text) -> Text {
  var lines = ""
  for at, valve in job.valves {
    if reasons[at] is some(reason) { lines.add("  {valve.name}: {words_for(valve, reason)}\n") }
  }

  lines
}

fn promise_text(promise: Promise) -> Text {
  ranges = promise.ranges.map(range => Lengths.show(range, promise.unit, :inward))
  warning = if promise.could_leave_scrap { ", but could leave a scrap shim in" } else { "" }
  "{ranges.join(" or ")} would {gain_text(promise.gain)}{warning}"
}

fn gain_text(gain: Gain) -> Text {
  if gain.solved > 0 {
    "solve {gain.solved.with_noun("more valve")}"
  } else if gain.purchases > 0 {
    "save {gain.purchases.with_noun("purchase")}"
  } else {
    "save {gain.swaps.with_noun("swap")}"
  }
}

fn source(job: Job, shim: Size) -> Text {
  if job.valves.get(shim) is some(valve) { "valve {valve.name}" } else { "spares" }
}

fn new_shim_text(job: Job, shim: NewShim) -> Text {
  size = length_text(shim.size, shim.unit)
  if not shop.has_rougher_twin(job.shop, shim) { return size }
  "{size} within {length_text(shim.error, shim.unit)}"
}

// Rounding inward never changes a single length. It falls back to millimeters instead.
fn length_text(length: Length, unit: Unit) -> Text {
  Lengths.show(exactly(length).span(), unit, :inward)
}

fn gap_now(valve: Valve) -> Text { gap_text(valve, known_gap(valve).span()) }

fn gap_text(valve: Valve, gap: Span) -> Text { Lengths.show(gap, known_gap(valve).unit, :outward) }

// An unread shim has no unit of its own, so what's said of it is in its clearance's.
fn aim_text(valve: Valve, range: Span) -> Text {
  Lengths.show(range, valve.clearance.unit, :inward)
}

fn known_gap(valve: Valve) -> Measurement {
  :between(gap) = valve.gap() else panic("only a known gap is shown")
  gap
}

fn known_shim(valve: Valve) -> read Shim {
  valve.shim else panic("only a shim that's been read is shown")
}

fn indented(text: Str) -> Text { text.lines().map(line => "  {line}\n").join("") }
